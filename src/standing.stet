// Where a lease stands: what it owes, how far its case has got, and what comes next.
import json { Json }
import sql { Row }
import time { Date }
import server/db { Tx }
import server/row
import server/row_ids { Id }
import ./access { Leases, LockedLease }
import ./policy { StepKind }

// The last notice may be from a case that has closed. The `next_step` fields are none if nothing is
// owed, or the lease has ended.
pub data Standing is Row {
  id: Id<Leases>,
  unit_id: Int,
  unit: Text,
  tenant_id: Int,
  tenant: Text,
  rent_cents: Int,
  starts_on: Date,
  ended_on: Date?,
  balance_cents: Int,
  credit_cents: Int,
  is_locked_out: Bool,
  last_notice: Text?,
  last_notice_on: Date?,
  next_step: Text?,
  next_step_kind: StepKind?,
  next_step_number: Int?,
  next_step_on: Date?,
}

pub Standing is Json { writes_null = true }

// `next_step_on` is the first day on which `Case.allowed_step` allows that step. It's worked out
// again here so that the database can pick out the leases that are due, and it decides nothing.
//
// Each subquery names the lease, even where the case would do. Otherwise Postgres may search all of
// `leases` for each row, to see whether the caller may read it.
pub fn of(leases: sql.Rows<Leases>) -> sql.Rows<Standing> {
  steps: sql.Rows<StepOfCase> = """
    select taken.id, taken.lease_id, taken.case_id, taken.number,
      coalesce(taken.mailed_on, taken.taken_on) as done_on, step.kind, step.name, step.wait_days
    from {access.steps_of(leases)} taken
    join {access.policy_steps()} step
      on step.policy_id = taken.policy_id and step.number = taken.number
    where not taken.is_lapsed
    """

  """
    select lease.id, lease.unit_id, unit.label as unit, lease.tenant_id, tenant.name as tenant,
      lease.rent_cents, lease.starts_on, lease.ended_on,
      owed.cents as balance_cents, credit.cents as credit_cents,
      coalesce(last_step.kind <> 'notice', false) as is_locked_out,
      notice.name as last_notice, notice.done_on as last_notice_on,
      next_step.name as next_step, next_step.kind as next_step_kind,
      next_step.number as next_step_number, next_step.due_on as next_step_on
    from {leases}
    join {access.units_of(leases)} unit on unit.id = lease.unit_id
    join {access.tenants_of(leases)} tenant on tenant.id = lease.tenant_id
    cross join lateral (
      select coalesce(sum(charge.unpaid_cents), 0)::bigint as cents, min(charge.due_on) as since
      from {access.charges_of(leases)} where charge.lease_id = lease.id and charge.unpaid_cents > 0
    ) owed
    cross join lateral (
      select coalesce(sum(payment.credit_cents), 0)::bigint as cents
      from {access.payments_of(leases)}
      where payment.lease_id = lease.id and payment.credit_cents > 0
    ) credit
    left join {access.cases_of(leases)} open_case
      on open_case.lease_id = lease.id and open_case.status = 'open'
    left join lateral (
      select * from {steps} step where step.lease_id = lease.id and step.case_id = open_case.id
      order by step.number desc limit 1
    ) last_step on true
    left join lateral (
      select * from {steps} step where step.lease_id = lease.id and step.kind = 'notice'
      order by step.id desc limit 1
    ) notice on true
    left join lateral (
      select step.name, step.kind, step.number,
        greatest(owed.since + policy.grace_days, last_step.done_on + last_step.wait_days) + 1
          as due_on
      from {access.policies()} join {access.policy_steps()} step on step.policy_id = policy.id
      where policy.id = coalesce(open_case.policy_id, (select max(id) from {access.policies()}))
        and step.number = coalesce(last_step.number, 0) + 1
        and owed.cents > 0 and lease.ended_on is null
      limit 1
    ) next_step on true
    """
}

data StepOfCase is Row {
  id: Int,
  lease_id: Int,
  case_id: Int,
  number: Int,
  done_on: Date,
  kind: StepKind,
  name: Text,
  wait_days: Int,
}

pub fn of_locked(edit tx: Tx, lease: LockedLease) -> Standing {
  row.required(tx.find<Standing>(of(lease.row().read_only()), lease.id))
}
