// Reversals and waivers on rows that were saved before there were any.
import keys
import sql
import server/db { Schema }
import server/scenarios { move_clock }
import server/test_db
import ./database
import ./main
import ./scenes { balance_and_credit, case_statuses, lapsed_steps, owner, reverse_payment, waive }

with scenarios
with Keys, keys.KeyChecks = scenes.server_keys()

// Three leases began on January 1.
// 1. It had a lien filed, and a check for $250 closed its case on February 15.
// 2. It has a lien filed. Fees of $30 were added later on its final notice's day, and on the next.
// 3. Its final notice went out on February 20, the day of the upgrade.
const older_rows: Sql = """
  do $$ begin
  insert into account (name, role, address) values ('Ann', 'tenant', '2 Elm Road');
  insert into unit (label, rent_cents) select generate_series(1, 3), 10000;
  insert into policy (grace_days, payment_order) values (5, '\{late_fee,rent,lien_fee,other}');
  insert into policy_step values (1, 1, 'notice', 'Late notice', 10),
    (1, 2, 'notice', 'Final notice', 14), (1, 3, 'lockout', 'Lockout', 7),
    (1, 4, 'lien', 'Lien filed', 30), (1, 5, 'sale', 'Sale', 0);
  insert into lease (unit_id, tenant_id, rent_cents, starts_on, months_charged, next_rent_at)
  select generate_series(1, 3), 2, 10000, '2027-01-01', 2, '2027-03-01';
  insert into charge (lease_id, kind, cents, unpaid_cents, due_on, rent_month)
  select id, 'rent', 10000, 10000, '2027-01-01', 0 from lease;
  insert into charge (lease_id, kind, cents, unpaid_cents, due_on)
  values (2, 'late_fee', 3000, 3000, '2027-01-18'), (2, 'late_fee', 3000, 3000, '2027-01-19');
  insert into charge (lease_id, kind, cents, unpaid_cents, due_on, rent_month)
  select id, 'rent', 10000, 10000, '2027-02-01', 1 from lease;
  insert into arrears_case (lease_id, policy_id) select id, 1 from lease;
  insert into step_taken
    (lease_id, case_id, policy_id, number, taken_on, balance_cents, address, taken_by)
  select lease_id, id, 1, number, ('2027-' || day)::date, cents, '2 Elm Road', 1
  from arrears_case join (values
    (1, 1, '01-07', 10000), (1, 2, '01-18', 10000), (1, 3, '02-02', 20000), (1, 4, '02-10', 20000),
    (2, 1, '01-07', 10000), (2, 2, '01-18', 10000), (2, 3, '02-02', 26000), (2, 4, '02-10', 26000),
    (3, 1, '01-07', 10000), (3, 2, '02-20', 20000)
  ) steps (lease_id, number, day, cents) using (lease_id)
  order by number;
  set constraints all immediate;
  set constraints all deferred;

  insert into payment (lease_id, cents, credit_cents, received_on, memo, recorded_by, after_step_id)
  values (1, 25000, 5000, '2027-02-15', '', 1, 1000000004);
  insert into allocation (lease_id, payment_id, charge_id, cents)
  select 1, 1000000001, id, cents from charge where lease_id = 1;
  update charge set unpaid_cents = 0 where lease_id = 1;
  update arrears_case set status = 'paid', closed_on = '2027-02-15' where lease_id = 1;
  end $$
  """

fn after_upgrade(scene: fn()) {
  last_release = database.Migrations.steps[..54]
  test_db.run(main.main, last_release, autostart: false, inserts: [older_rows], () => {
    move_clock(scenes.on("2027-02-20").start_of_day() - Clock.now())
    scenes.start_and_migrate()
    scene()
  })
}

test "a case that closed before the upgrade never reopens" {
  after_upgrade(() => {
    lease = "/leases/1"
    charges = owner().get("{lease}/charges")
    for i in 0..2 { expect charges.int_at("items.{i}.waived_cents") == 0 }
    expect balance_and_credit(lease) == (0, 5_000) and lapsed_steps(lease) == []

    expect reverse_payment(owner(), lease, 1).text_at("payment.reversed_on") == "2027-02-20"
    expect balance_and_credit(lease) == (20_000, 0) and lapsed_steps(lease) == []
    expect case_statuses(lease) == List.filled(4, Text("paid")) and scenes.due_steps() == [1]
  })
}

test "an older case that closes after the upgrade can reopen" {
  after_upgrade(() => {
    lease = "/leases/2"
    _ = scenes.pay(owner(), lease, 20_000)
    expect case_statuses(lease)[0] == "cured"
    _ = reverse_payment(owner(), lease, 1)
    expect case_statuses(lease)[0] == "open" and lapsed_steps(lease) == [3, 4]
  })
}

test "an older charge counts as before a notice of the same day, and not one of the day before" {
  after_upgrade(() => {
    lease = "/leases/2"
    for position in [2, 3] { _ = waive(owner(), lease, position, 3_000) }
    _ = scenes.pay(owner(), lease, 6_999)
    expect case_statuses(lease)[0] == "open"
    _ = scenes.pay(owner(), lease, 1)
    expect case_statuses(lease)[0] == "cured"
  })
}

test "a new charge comes after an older notice, even on the same day" {
  after_upgrade(() => {
    lease = "/leases/3"
    _ = scenes.charge(owner(), lease, "other", 20_000)
    expect waive(owner(), lease, 3, 20_000).status() == 200
    expect case_statuses(lease)[0] == "open"
  })
}
