// Cases that were saved while the sum to meet was the latest step's.
import keys
import sql
import server/db { Schema }
import server/scenarios { move_clock }
import server/test_db
import ./database
import ./main
import ./scenes { balance_and_lockout, case_statuses, lapsed_steps, owner, pay, reverse_payment }

with scenarios
with Keys, keys.KeyChecks = scenes.server_keys()

// Each lease began on January 1. All but the last had both notices, and a lockout on February 2.
// 1. It paid $100 that day.
// 2. It paid $60 before the lockout, and $39.99 after.
// 3. January's rent was waived.
// 4. February's rent was waived.
// 5. It paid $100, which was reversed.
// 6. It paid $60 before the lockout, which was reversed, and then $40.
// 7. It paid $100, and the owner then recorded its move-out.
// 8. Just before its only notice, it paid $30. Two fees and a waiver left the balance at $100, as
//    if the payment had come after the notice.
const older_rows: Sql = """
  do $$ declare event record; latest bigint; paid_by bigint; begin
  insert into account (name, role, address) values ('Ann', 'tenant', '2 Elm Road');
  insert into unit (label, rent_cents) select generate_series(1, 8), 10000;
  insert into policy (grace_days, payment_order) values (5, '\{late_fee,rent,lien_fee,other}');
  insert into policy_step values (1, 1, 'notice', 'Late notice', 10),
    (1, 2, 'notice', 'Final notice', 14), (1, 3, 'lockout', 'Lockout', 7),
    (1, 4, 'lien', 'Lien filed', 30), (1, 5, 'sale', 'Sale', 0);
  insert into lease (unit_id, tenant_id, rent_cents, starts_on, months_charged, next_rent_at)
  select generate_series(1, 8), 2, 10000, '2027-01-01', 2, '2027-03-01';

  for event in
    select id as lease, id * 1000000000 as base, ('2027-' || day)::timestamp as at, kind, n
    from lease join (values
      (1, 8, '01-01', 'rent', 0), (8, 8, '01-07 8:00', 'fee', 5000),
      (8, 8, '01-07 9:00', 'pay', 3000), (8, 8, '01-07 10:00', 'waive', 2),
      (8, 8, '01-07 11:00', 'fee', 3000), (1, 8, '01-07 12:00', 'step', 1),
      (1, 7, '01-18', 'step', 2), (2, 2, '01-20', 'pay', 6000), (6, 6, '01-20', 'pay', 6000),
      (1, 8, '02-01', 'rent', 1), (1, 7, '02-02', 'step', 3), (1, 1, '02-02 9:00', 'pay', 10000),
      (2, 2, '02-02 9:00', 'pay', 3999), (3, 3, '02-02 9:00', 'waive', 1),
      (4, 4, '02-02 9:00', 'waive', 2), (5, 5, '02-02 9:00', 'pay', 10000),
      (5, 6, '02-02 10:00', 'reverse', 1), (6, 6, '02-02 11:00', 'pay', 4000),
      (7, 7, '02-02 9:00', 'pay', 10000), (7, 7, '02-02 10:00', 'move out', 0)
    ) events (low, high, day, kind, n) on id between low and high order by at
  loop
    latest := (select max(id) from step_taken where lease_id = event.lease);
    case event.kind
    when 'rent' then
      insert into charge (lease_id, kind, cents, unpaid_cents, due_on, rent_month)
      values (event.lease, 'rent', 10000, 10000, event.at, event.n);
    when 'fee' then
      insert into charge (lease_id, kind, cents, unpaid_cents, due_on)
      values (event.lease, 'other', event.n, event.n, event.at);
    when 'step' then
      insert into arrears_case (lease_id, policy_id) select event.lease, 1 where event.n = 1;
      insert into step_taken (lease_id, case_id, policy_id, number, taken_on, balance_cents,
        address, taken_by, last_charge_id)
      select event.lease, event.base + 1, 1, event.n, event.at, sum(unpaid_cents), '2 Elm Road', 1,
        max(id)
      from charge where lease_id = event.lease;
    when 'pay' then
      insert into payment
        (lease_id, cents, credit_cents, received_on, memo, recorded_by, after_step_id)
      values (event.lease, event.n, 0, event.at, '', 1, latest) returning id into paid_by;
      insert into allocation (lease_id, payment_id, charge_id, cents)
      values (event.lease, paid_by, event.base + 1, event.n);
      update charge set unpaid_cents = unpaid_cents - event.n where id = event.base + 1;
    when 'waive' then
      insert into waiver (lease_id, charge_id, cents, reason, waived_on, waived_by, after_step_id)
      select lease_id, id, cents, 'x', event.at, 1, latest from charge where id = event.base + event.n;
      update charge set unpaid_cents = 0, waived_cents = cents where id = event.base + event.n;
    when 'reverse' then
      update payment set reversed_on = event.at, reversed_by = 1, reversal_reason = 'x'
      where lease_id = event.lease;
      update charge set unpaid_cents = cents where lease_id = event.lease;
    when 'move out' then
      update lease set ended_on = event.at, next_rent_at = null where id = event.lease;
      update arrears_case set status = 'moved_out', closed_on = event.at where lease_id = event.lease;
    end case;
    set constraints all immediate;
    set constraints all deferred;
  end loop;
  end $$
  """

fn after_upgrade(day: Str, scene: fn()) {
  last_release = database.Migrations.steps[..88]
  test_db.run(main.main, last_release, autostart: false, inserts: [older_rows], () => {
    move_clock(scenes.on(day).start_of_day() - Clock.now())
    scenes.start_and_migrate()
    scene()
  })
}

test "the upgrade lets in a tenant who had paid what the notices named" {
  after_upgrade("2027-02-02", () => {
    lease = "/leases/1"
    expect case_statuses(lease) == List.filled(3, Text("cured"))
    expect balance_and_lockout(lease) == (10_000, false)
    expect owner().get("{lease}/steps").int_at("items.2.balance_cents") == 20_000
    expect scenes.next_step(lease) == (1, "2027-02-07")
    scenes.skip_to("2027-02-10")
    expect scenes.advance(owner(), lease, 4).text_at("code") == "not_next"

    expect reverse_payment(owner(), lease, 1).status() == 200
    expect case_statuses(lease)[0] == "open" and lapsed_steps(lease) == [3]
  })
}

test "the upgrade cures just the open cases whose notice's sum is met" {
  after_upgrade("2027-02-03", () => {
    expect List.filled_by(8, i => case_statuses("/leases/{i + 1}")[0])
      == ["cured", "open", "cured", "open", "open", "open", "moved_out", "open"]

    for (id, cents_short) in [(2, 1), (6, 6_000), (8, 10_000)] {
      lease = "/leases/{id}"
      if cents_short > 1 { _ = pay(owner(), lease, cents_short - 1) }
      expect case_statuses(lease)[0] == "open"
      _ = pay(owner(), lease, 1)
      expect case_statuses(lease)[0] == "cured"
    }
  })
}

test "a case that the upgrade cured can reopen for 60 days from the upgrade" {
  (day, status) = each(("2027-04-21", "open"), ("2027-04-22", "cured"))
  after_upgrade("2027-02-20", () => {
    scenes.skip_to(day)
    expect reverse_payment(owner(), "/leases/1", 1).status() == 200
    expect case_statuses("/leases/1")[0] == status
  })
}
