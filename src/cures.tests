// A case closes once the sum that its latest notice named has been paid.
import keys
import sql
import server/scenarios
import ./policy { Policy }
import ./scenes {
  advance, balance_and_lockout, case_statuses, lease_from_january, lease_with_lien, next_step,
  owner, pay, pay_on, skip_to, step_on, with_server,
}

with scenarios
with Keys, keys.KeyChecks = scenes.server_keys()

test "paying what the notices named lifts a lockout that named more" {
  with_server(() => {
    lease = scenes.lease_with_notices()
    expect step_on("2027-02-02", lease, 3) == 20_000
    _ = pay(owner(), lease, 10_000)
    expect case_statuses(lease) == List.filled(3, Text("cured"))
    expect balance_and_lockout(lease) == (10_000, false)
    expect owner().get("{lease}/steps").int_at("items.2.balance_cents") == 20_000
    expect next_step(lease) == (1, "2027-02-07")

    skip_to("2027-02-10")
    refused = advance(owner(), lease, 4)
    expect refused.status() == 409 and refused.text_at("code") == "not_next"
  })
}

test "payments count from the latest notice, whatever steps came or lapsed in between" {
  with_server(() => {
    lease = scenes.lease_with_notices()
    pay_on("2027-01-20", lease, 6_000)
    expect step_on("2027-02-02", lease, 3) == 14_000
    expect step_on("2027-02-10", lease, 4) == 14_000
    pay_on("2027-02-11", lease, 3_999)
    expect balance_and_lockout(lease) == (10_001, true)
    _ = pay(owner(), lease, 1)
    expect case_statuses(lease)[0] == "cured" and balance_and_lockout(lease) == (10_000, false)

    skip_to("2027-02-13")
    expect scenes.reverse_payment(owner(), lease, 1).status() == 200
    expect case_statuses(lease)[0] == "open" and scenes.lapsed_steps(lease) == [3, 4]
    expect balance_and_lockout(lease) == (16_000, false)
    expect advance(owner(), lease, 3).status() == 201
    _ = pay(owner(), lease, 6_000)
    expect case_statuses(lease)[0] == "cured" and balance_and_lockout(lease) == (10_000, false)
  })
}

test "after a lien, waiving the rent that the notices named cures the case, and later rent doesn't" {
  (rent, status, is_locked_out) = each((1, "cured", false), (2, "open", true))
  with_server(() => {
    lease = lease_with_lien()
    expect scenes.waive(owner(), lease, rent, 10_000).status() == 200
    expect case_statuses(lease)[0] == status
    expect balance_and_lockout(lease) == (10_000, is_locked_out)
  })
}

fn expect_fresh_start_for_one_cent(lease: Str) {
  expect balance_and_lockout(lease) == (1, false)
  expect case_statuses(lease) == List.filled(4, Text("cured"))
  expect next_step(lease) == (1, "2027-03-07")
  skip_to("2027-03-13")
  expect advance(owner(), lease, 5).text_at("code") == "not_next"
}

test "goods aren't sold over a cent that no step named" {
  with_server(() => {
    lease = lease_with_lien()
    pay_on("2027-03-01", lease, 29_999)
    expect_fresh_start_for_one_cent(lease)
  })
}

test "payments add up toward the named sum, and its last cent cures the case" {
  with_server(() => {
    lease = lease_with_lien()
    pay_on("2027-02-20", lease, 5_000)
    pay_on("2027-03-02", lease, 4_999)
    expect balance_and_lockout(lease) == (20_001, true)
    expect next_step(lease) == (5, "2027-03-13")

    pay_on("2027-03-03", lease, 1)
    expect balance_and_lockout(lease) == (20_000, false)
    expect case_statuses(lease) == List.filled(4, Text("cured"))
  })
}

test "a payment counts even if it went to a later fee, and the rent that's left is due a notice" {
  with_server(() => {
    lease = lease_from_january()
    expect step_on("2027-01-07", lease, 1) == 10_000
    expect scenes.charge(owner(), lease, "late_fee", 2_000).status() == 201
    skip_to("2027-01-08")
    receipt = pay(owner(), lease, 10_000)
    expect receipt.int_at("allocations.0.cents") == 2_000
    expect receipt.int_at("allocations.1.cents") == 8_000

    expect case_statuses(lease) == ["cured"]
    due = owner().get("/due")
    expect due.int_at("items.0.next_step_number") == 1
    expect due.int_at("items.0.balance_cents") == 2_000
  })
}

test "each notice names a new sum, and earlier payments don't count toward it" {
  with_server(() => {
    lease = lease_from_january()
    expect step_on("2027-01-07", lease, 1) == 10_000
    pay_on("2027-01-10", lease, 6_000)
    expect step_on("2027-01-18", lease, 2) == 4_000
    pay_on("2027-02-01", lease, 3_900)
    expect case_statuses(lease) == ["open", "open"]
    expect step_on("2027-02-02", lease, 3) == 10_100

    pay_on("2027-02-03", lease, 99)
    expect balance_and_lockout(lease) == (10_001, true)
    _ = pay(owner(), lease, 10_001)
    expect case_statuses(lease) == ["paid", "paid", "paid"]
  })
}

test "what's left after a cure starts again under the policy of that day" {
  with_server(() => {
    lease = lease_with_lien()
    scenes.set_policy(Policy { ..scenes.policy_with_one_notice(wait_days: 3), grace_days: 9 })
    pay_on("2027-03-01", lease, 20_000)
    expect next_step(lease) == (1, "2027-03-11")

    skip_to("2027-03-11")
    expect advance(owner(), lease, 1).text_at("name") == "Only notice"
    _ = pay(owner(), lease, 9_999)
    expect case_statuses(lease) == ["cured", "cured", "cured", "cured", "open"]
  })
}

// Leases as the last release saved them, each at $100 a month. The events are in their true order,
// and the database's rules are checked after each. A payment goes to the oldest charges.
const last_release_rows: Sql = """
  do $$ declare event record; debt record; paid_by bigint; share bigint; begin
  insert into account (name, role, address) values ('Ann', 'tenant', '2 Elm Road');
  insert into unit (label, rent_cents) select unnest('\{A1,a1,B,C,D,E,F,G}'::text[]), 10000;
  insert into policy (grace_days, payment_order) values (5, '\{rent,late_fee,lien_fee,other}');
  insert into policy_step values (1, 1, 'notice', 'Late notice', 10),
    (1, 2, 'notice', 'Final notice', 14), (1, 3, 'lockout', 'Lockout', 7),
    (1, 4, 'lien', 'Lien filed', 30), (1, 5, 'sale', 'Sale', 0);
  insert into lease (unit_id, tenant_id, rent_cents, starts_on, months_charged, next_rent_at)
  values (1, 2, 10000, '2027-01-01', 3, '2027-04-01');
  insert into lease (unit_id, tenant_id, rent_cents, starts_on, months_charged, next_rent_at)
  select generate_series(2, 5), 2, 10000, '2027-02-05', 1, '2027-03-05';
  insert into lease (unit_id, tenant_id, rent_cents, starts_on, months_charged, next_rent_at)
  select generate_series(6, 8), 2, 10000, '2027-01-05', 2, '2027-03-05';

  for event in select lease, ('2027-' || day)::date as day, kind, n from (values
    (1, '01-01', 'rent', 0), (1, '01-07', 'step', 1), (1, '01-18', 'step', 2),
    (1, '02-01', 'rent', 1), (1, '02-02', 'step', 3), (1, '02-10', 'step', 4),
    (1, '03-01', 'rent', 2), (1, '03-01', 'pay', 29999),
    (2, '02-05', 'rent', 0), (2, '02-11', 'step', 1), (2, '02-12', 'pay', 5000),
    (2, '02-22', 'step', 2), (2, '02-23', 'fee', 2000), (2, '02-24', 'pay', 3000),
    (3, '02-05', 'rent', 0), (3, '02-11', 'pay', 6000), (3, '02-11', 'step', 1),
    (4, '02-05', 'rent', 0), (4, '02-11', 'step', 1), (4, '02-11', 'fee', 2000),
    (4, '02-11', 'pay', 1000), (4, '02-11', 'pay', 9000),
    (5, '02-05', 'rent', 0), (5, '02-11', 'step', 1), (5, '02-11', 'fee', 10000),
    (5, '02-11', 'pay', 10000),
    (6, '01-05', 'rent', 0), (6, '01-11', 'step', 1), (6, '01-22', 'step', 2),
    (6, '01-25', 'pay', 6000), (6, '02-05', 'rent', 1), (6, '02-06', 'step', 3),
    (6, '02-07', 'pay', 4000),
    (7, '01-05', 'rent', 0), (7, '01-11', 'step', 1), (7, '01-22', 'pay', 3000),
    (7, '01-22', 'step', 2), (7, '01-22', 'pay', 2000), (7, '02-05', 'rent', 1),
    (7, '02-06', 'step', 3),
    (8, '01-05', 'rent', 0), (8, '01-11', 'step', 1), (8, '01-22', 'step', 2),
    (8, '02-05', 'rent', 1), (8, '02-06', 'pay', 10000), (8, '02-11', 'step', 3)
  ) events (lease, day, kind, n) loop
    case event.kind
    when 'rent' then
      insert into charge (lease_id, kind, cents, unpaid_cents, due_on, rent_month)
      values (event.lease, 'rent', 10000, 10000, event.day, event.n);
    when 'fee' then
      insert into charge (lease_id, kind, cents, unpaid_cents, due_on)
      values (event.lease, 'late_fee', event.n, event.n, event.day);
    when 'step' then
      insert into arrears_case (lease_id, policy_id) select event.lease, 1 where event.n = 1;
      insert into step_taken
        (lease_id, case_id, policy_id, number, taken_on, balance_cents, address, taken_by)
      select event.lease, id, 1, event.n, event.day,
        (select sum(unpaid_cents) from charge where lease_id = event.lease), '2 Elm Road', 1
      from arrears_case where lease_id = event.lease;
    when 'pay' then
      insert into payment (lease_id, cents, credit_cents, received_on, memo, recorded_by)
      values (event.lease, event.n, 0, event.day, '', 1) returning id into paid_by;
      for debt in select * from charge where lease_id = event.lease order by id loop
        share := least(event.n, debt.unpaid_cents);
        continue when share = 0;
        event.n := event.n - share;
        update charge set unpaid_cents = unpaid_cents - share where id = debt.id;
        insert into allocation (lease_id, payment_id, charge_id, cents)
        values (event.lease, paid_by, debt.id, share);
      end loop;
    end case;
    set constraints all immediate;
    set constraints all deferred;
  end loop;
  end $$
  """

fn after_upgrade(scene: fn()) { scenes.with_upgraded_server(last_release_rows, scene) }

test "a tenant whom the last release left locked out for one cent is let back in" {
  after_upgrade(() => {
    units = owner().get("/units")
    expect units.text_at("items.0.label") == "A1" and units.text_at("items.1.label") == "a1"
    expect_fresh_start_for_one_cent("/leases/1")
  })
}

test "older payments count toward the latest notice's sum, if they came after it" {
  after_upgrade(() => {
    _ = pay(owner(), "/leases/2", 1_999)
    expect case_statuses("/leases/2") == ["open", "open"]
    _ = pay(owner(), "/leases/2", 1)
    expect case_statuses("/leases/2") == ["cured", "cured"]
  })
}

test "an older payment on a step's own day counts only if the step's sum shows that it was later" {
  after_upgrade(() => {
    expect case_statuses("/leases/3") == ["open"]
    expect case_statuses("/leases/4") == ["cured"]

    // The notice would name the same sum if the fee and the payment had both come before it.
    expect case_statuses("/leases/5") == ["open"]
  })
}

test "older payments from between the latest notice and the lockout count too" {
  after_upgrade(() => {
    for lease in ["/leases/6", "/leases/8"] {
      expect case_statuses(lease)[0] == "cured" and balance_and_lockout(lease) == (10_000, false)
    }

    // Of the two payments on the notice's own day, its sum shows that just the $20 came later.
    _ = pay(owner(), "/leases/7", 4_999)
    expect case_statuses("/leases/7")[0] == "open"
    _ = pay(owner(), "/leases/7", 1)
    expect case_statuses("/leases/7")[0] == "cured"
  })
}
