// What the tests of upgrades share. Each file beside this one starts today's server on a database
// from just before one release.
import sql
import time { Date }
import server/scenarios { becomes_true, start }
import server/test_db
import ../database { Release }
import ../main
import ../raw_sql { commit }
import ../scenes { owner }

// Something that happened to a lease, while an older build was serving.
pub type Event =
  | rent             // $100. The lease starts on the day of its first.
  | fee(Int)         // Its kind is `other`.
  | step(Int)        // The step with this number, in the lease's only case.
  | pay(Int)         // It goes to the oldest charges.
  | waive(Int)       // All of the lease's first charge, or its second, and so on.
  | reverse_payment  // The lease's only one.
  | move_out

// A lease's events in their true order, each with its month and day in 2027.
pub type History = List<(Text, Event)>

// A lease from January 1 that had each of these on its first day.
pub const late_notice: History = [("01-01", :rent), ("01-07", :step(1))]
pub const both_notices: History = late_notice + [("01-18", :step(2))]
pub const lockout: History = both_notices + [("02-01", :rent), ("02-02", :step(3))]
pub const lien: History = lockout + [("02-10", :step(4))]

// Makes a database that has run only the releases `before` this one, and upgrades it on `day`. It
// has README.md's policy, a tenant with the id 2, a lease for each history, and then any `rows`.
pub fn upgrade(
  before: Release,
  day: Str,
  leases: [History] = [],
  rows: [sql.Statement] = [],
  scene: fn(),
) {
  migrations = Release.all[..Int(before)].flat_map(release => release.steps())
  test_db.run(main.main, migrations, autostart: false, inserts: [tenant_and_policy], () => {
    for i, history in leases { OlderLease { id: i + 1, before }.save(history) }
    commit(rows)
    scenes.set_date(day)

    // A scene only waits 10 s for its server, and each migration takes about 0.2 s of its time.
    start([])
    expect becomes_true(1m, () => owner().get("/healthz").end is :status(200))
    scene()
  })
}

const tenant_and_policy: Sql = """
  do $$ begin
  insert into account (name, role, address) values ('Ann', 'tenant', '2 Elm Road');
  insert into policy (grace_days, payment_order) values (5, '\{late_fee,rent,lien_fee,other}');
  insert into policy_step values (1, 1, 'notice', 'Late notice', 10),
    (1, 2, 'notice', 'Final notice', 14), (1, 3, 'lockout', 'Lockout', 7),
    (1, 4, 'lien', 'Lien filed', 30), (1, 5, 'sale', 'Sale', 0);
  end $$
  """

// ## Saving events as an older build did

data OlderLease { id: Int, before: Release }
type Part = sql.Fragment<OlderLease>

fn OlderLease.has(self, release: Release) -> Bool { Int(release) < Int(@before) }

// Each event is a transaction, so that database's own rules check it.
fn OlderLease.save(self, history: History) {
  commit([
    "insert into unit (label, rent_cents) values ({@id}::bigint, 10000)",
    """
      insert into lease (unit_id, tenant_id, rent_cents, starts_on)
      values ({@id}, 2, 10000, {in_2027(history[0].0)})
      """,
  ])

  for (month_and_day, event) in history {
    day = in_2027(month_and_day)
    commit(match event {
      :rent => @charge_rent(day)
      :fee(cents) => @add_fee(day, cents)
      :step(number) => @take_step(day, number)
      :pay(cents) => @pay(day, cents)
      :waive(position) => @waive(day, position)
      :reverse_payment => @reverse_payment(day)
      :move_out => @move_out(day)
    })
  }
}

fn in_2027(month_and_day: Str) -> Date { scenes.on("2027-{month_and_day}") }

fn OlderLease.charge_rent(self, day: Date) -> List<sql.Statement> {
  [
    """
      insert into charge (lease_id, kind, cents, unpaid_cents, due_on, rent_month)
      select id, 'rent', 10000, 10000, {day}, months_charged from lease where id = {@id}
      """,
    """
      update lease
      set months_charged = months_charged + 1, next_rent_at = {day}::date + interval '1 month'
      where id = {@id}
      """,
  ]
}

fn OlderLease.add_fee(self, day: Date, cents: Int) -> List<sql.Statement> {
  [
    """
      insert into charge (lease_id, kind, cents, unpaid_cents, due_on)
      values ({@id}, 'other', {cents}, {cents}, {day})
      """,
  ]
}

fn OlderLease.take_step(self, day: Date, number: Int) -> List<sql.Statement> {
  (column, value): (Part, Part) = if @has(:reversals) {
    (", last_charge_id", ", max(id)")
  } else {
    ("", "")
  }

  [
    "insert into arrears_case (lease_id, policy_id) select {@id}, 1 where {number == 1}",
    """
      insert into step_taken
        (lease_id, case_id, policy_id, number, taken_on, balance_cents, address, taken_by {column})
      select {@id}, (select id from arrears_case where lease_id = {@id}), 1, {number}, {day},
        sum(unpaid_cents), '2 Elm Road', 1 {value}
      from charge where lease_id = {@id}
      """,
  ]
}

fn OlderLease.latest_step(self) -> Part {
  "(select max(id) from step_taken where lease_id = {@id})"
}

// Paying in full closes the case, as it did before a case could reopen.
fn OlderLease.pay(self, day: Date, cents: Int) -> List<sql.Statement> {
  (column, value): (Part, Part) = if @has(:cures) {
    (", after_step_id", ", {@latest_step()}")
  } else {
    ("", "")
  }

  payment: Part = "(select max(id) from payment where lease_id = {@id})"
  [
    """
      insert into payment (lease_id, cents, credit_cents, received_on, memo, recorded_by {column})
      select {@id}, {cents}, greatest({cents} - sum(unpaid_cents), 0), {day}, '', 1 {value}
      from charge where lease_id = {@id}
      """,
    """
      insert into allocation (lease_id, payment_id, charge_id, cents)
      select lease_id, {payment}, id, least(unpaid_cents, {cents} - cents_ahead)
      from (
        select *, sum(unpaid_cents) over (order by id) - unpaid_cents as cents_ahead
        from charge where lease_id = {@id} and unpaid_cents > 0
      ) debt where cents_ahead < {cents}
      """,
    """
      update charge set unpaid_cents = unpaid_cents - allocation.cents
      from allocation where payment_id = {payment} and charge_id = charge.id
      """,
    """
      update arrears_case set status = 'paid', closed_on = {day}
      where lease_id = {@id} and (select sum(unpaid_cents) from charge where lease_id = {@id}) = 0
      """,
  ]
}

fn OlderLease.waive(self, day: Date, position: Int) -> List<sql.Statement> {
  charge_id = scenes.id_in("/leases/{@id}", position)
  [
    """
      insert into waiver (lease_id, charge_id, cents, reason, waived_on, waived_by, after_step_id)
      select lease_id, id, cents, 'x', {day}, 1, {@latest_step()} from charge where id = {charge_id}
      """,
    "update charge set unpaid_cents = 0, waived_cents = cents where id = {charge_id}",
  ]
}

fn OlderLease.reverse_payment(self, day: Date) -> List<sql.Statement> {
  [
    """
      update payment set reversed_on = {day}, reversed_by = 1, reversal_reason = 'x'
      where lease_id = {@id}
      """,
    "update charge set unpaid_cents = cents where lease_id = {@id}",
  ]
}

fn OlderLease.move_out(self, day: Date) -> List<sql.Statement> {
  [
    "update lease set ended_on = {day}, next_rent_at = null where id = {@id}",
    "update arrears_case set status = 'moved_out', closed_on = {day} where lease_id = {@id}",
  ]
}
