// Staff take an overdue lease through its notices, the lockout, the lien steps and the sale, and
// record the day that each notice was mailed. arrears.stet decides what's allowed.
import error
import json { Json }
import sql { Row }
import time { Date }
import server/db { Page, Tx }
import server/http { Created, MaybeStaff }
import server/row
import server/row_ids { Id }
import server/verbs { Verbs }
import ./access { Identity, Leases, LockedLease, Staff, StepsTaken }
import ./arrears { Refusal }
import ./cases { CaseStatus }
import ./fields { Paging }
import ./policy { StepKind }
import ./tenancy

pub fn add_routes(edit router: http.Router<Identity>) {
  router.query("GET /leases/:id/steps", list_steps)
  router.change("POST /leases/:id/steps", take_step)
  router.change("POST /leases/:id/steps/:step_id/mailed", record_mailing)
}

// The balance and the address are as they were that day.
data StepTaken is Row {
  id: Id<StepsTaken>,
  case_id: Int,
  case_status: CaseStatus,
  number: Int,
  kind: StepKind,
  name: Text,
  taken_on: Date,
  wait_days: Int,
  balance_cents: Int,
  address: Text,
  taken_by: Int,
  is_lapsed: Bool,
  mailed_on: Date?,
  mailing_recorded_by: Int?,
}

StepTaken is Json { writes_null = true }

fn history(lease: sql.Rows<Leases>) -> sql.Rows<StepTaken> {
  """
    select taken.id, taken.case_id, arrears_case.status as case_status, taken.number, step.kind,
      step.name, taken.taken_on, step.wait_days, taken.balance_cents, taken.address, taken.taken_by,
      taken.is_lapsed, taken.mailed_on, taken.mailing_recorded_by
    from {access.steps_of(lease)} taken
    join {access.cases_of(lease)} on arrears_case.id = taken.case_id
    join {access.policy_steps()} step
      on step.policy_id = taken.policy_id and step.number = taken.number
    """
}

fn list_steps(user: MaybeStaff<Identity>, edit tx: Tx, id: Int, paging: Paging) -> Page<StepTaken> {
  lease = access.visible_lease(edit tx, user, id)
  tx.page<StepTaken>(history(lease), "id", paging.page())
}

// The request names the step, so that a manager with an old list can't take one by surprise.
data WantedStep is Json { number: Int }

data Owed is Row { cents: Int, since: Date? }

fn take_step(staff: Staff, edit tx: Tx, id: Int, wanted: WantedStep) -> Created<StepTaken> {
  lease = tenancy.lock(edit tx, staff, id)
  tenancy.check_active(lease)
  owed = row.required(tx.one<Owed>("""
    select coalesce(sum(unpaid_cents), 0)::bigint as cents, min(due_on) as since
    from {lease.charges()} where unpaid_cents > 0
    """))

  // If the step is refused, a case that was opened here is rolled back.
  opened = cases.find_or_open(edit tx, lease)
  case = cases.load(edit tx, lease, opened)
  step = case.allowed_step(wanted.number, owed.since, lease.today) catch refusal {
    fail explain(refusal)
  }

  address =
    row.required(tx.one<Text>("select address from {access.tenants_of(lease.row().read_only())}"))
  step_id = row.required(tx.execute_one<Int>("""
    insert into {lease.steps()}
      (lease_id, case_id, policy_id, number, taken_on, balance_cents, address, taken_by,
        last_charge_id)
    values ({lease.id}, {opened.id}, {opened.policy_id}, {wanted.number}, {lease.today},
      {owed.cents}, {address}, {staff.id}, (select max(charge.id) from {lease.charges()}))
    returning id
    """))

  if step.kind == :sale { tenancy.end(edit tx, lease, :sale) }
  Created(row.required(tx.find<StepTaken>(history(lease.row().read_only()), step_id)))
}

fn explain(refusal: Refusal) -> error.Error {
  match refusal {
    :nothing_owed => error.conflict("Nothing is owed on this lease.", code: "nothing_owed")
    :not_next => error.conflict("That isn't this lease's next step.", code: "not_next")
    :not_overdue => error.conflict("No charge is past its grace period.", code: "not_overdue")
    :still_waiting => error.conflict("The last step's wait isn't over.", code: "still_waiting")
  }
}

data Mailing is Json { mailed_on: Date }

// Postal receipts come back late, so the notice's case may be closed, and its lease ended.
fn record_mailing(staff: Staff, edit tx: Tx, id: Int, step_id: Int, mailing: Mailing) -> StepTaken {
  lease = tenancy.lock(edit tx, staff, id)
  steps = history(lease.row().read_only())
  notice = error.found(tx.find<StepTaken>(steps, step_id))
  if notice.kind != :notice {
    fail error.conflict("Only a notice has a mailing day.", code: "not_a_notice")
  }

  if not (notice.taken_on <= mailing.mailed_on <= lease.today) {
    fail error.conflict(
      "The day has to be from the notice's own day through today.",
      code: "bad_mailing_day",
    )
  }

  // An earlier day takes back time that the tenant had been given.
  if notice.mailed_on is some(recorded) and mailing.mailed_on < recorded and not staff.is_owner() {
    fail error.new(403, "Only the owner may replace a mailing day with an earlier one.")
  }

  // No lockout, lien or sale may rest on a notice that didn't get its whole wait.
  saved = cases.find(edit tx, lease, notice.case_id)
  case = cases.load(edit tx, lease, saved)
  match case.fit_mailing(notice.number, mailing.mailed_on, is_open: notice.case_status == :open) {
    :fits => {}
    :lapses_lockout => cases.lapse_lockout(edit tx, lease, saved.id)
    :clashes => fail error.conflict(
      "That day would put a step inside the wait of the one before it.",
      code: "bad_mailing_day",
    )
  }

  tx.must_change("""
    update {lease.steps()} set mailed_on = {mailing.mailed_on}, mailing_recorded_by = {staff.id}
    where id = {step_id}
    """)

  row.required(tx.find<StepTaken>(steps, step_id))
}
