// No route should be able to break the database's own rules, so these tests write past the routes.
import keys
import sql
import server/scenarios
import server/test_db
import ./raw_sql { commit, expect_refusal }
import ./scenes { advance_through, new_lease, new_tenant, owner, pay, usual_lease, with_desk }

with scenarios
with Keys, keys.KeyChecks = scenes.server_keys()

// A step of the only case. Unless it's given another, it names the latest charge, as it should.
fn insert_step(
  number: Int,
  taken_on: Str,
  last_charge_id: Int? = none,
  mailed_on: Text? = none,
) -> sql.Statement {
  """
    insert into step_taken
      (lease_id, case_id, policy_id, number, taken_on, balance_cents, address, taken_by,
        last_charge_id, mailed_on, mailing_recorded_by)
    values (1, (select id from arrears_case), 1, {number}, {taken_on}::text::date, 1, 'x', 1,
      coalesce({last_charge_id}, (select max(id) from charge)), {mailed_on}::text::date,
      {mailed_on.map(_ => 1)})
    """
}

const rules_source: Str = embed "database_rules.stet"

test "database_rules.stet has just the rules that the database checks" {
  with_desk(() => {
    listed = rules_source.lines().filter_map(line => line.strip_prefix("pub const "))

    // Each rule has a function, and the library begins the names of its own with "st_rule_".
    checked = test_db.rows("""
      select replace(proname, 'st_rule_', '') from pg_proc
      where (proname ~ '^st_rule_'
        or oid in (select tgfoid from pg_trigger where tgdeferrable and tgname !~ '^st_rule_'))
      """)
    expect checked.map(row => row[0] else panic("a function has a name")).sorted()
      == listed.map(line => Text(line.cut(' ').0)).sorted()
  })
}

test "the database refuses a step that's early, out of order, repeated or after payment" {
  with_desk(() => {
    lease = usual_lease()
    advance_through(lease, 1)
    expect_refusal("step_follows_its_wait_as_mailed", [insert_step(2, "2027-01-17")])
    expect_refusal("step_follows_its_wait_as_mailed", [insert_step(3, "2028-01-01")])
    expect_refusal("step_is_taken_once", [insert_step(1, "2028-01-01")])
    expect_refusal("step_is_final_unless_lapsed_or_mailed", [
      "update step_taken set taken_on = '2027-01-01'",
    ])
    expect_refusal("step_is_kept", ["delete from step_taken"])
    expect_refusal("policy_step_is_final", ["update policy_step set wait_days = 0"])

    _ = pay(owner(), lease, 10_000)
    expect_refusal("step_needs_an_open_case", [insert_step(2, "2027-01-18")])
    expect_refusal("open_case_needs_a_debt", [
      "insert into arrears_case (lease_id, policy_id) values (1, 1)",
    ])

    _ = scenes.charge(owner(), lease, "other", 1)
    expect_refusal("closed_case_is_final_unless_reopened", [close_case("cured")])
    expect_refusal("case_follows_its_notice", [reopen_case()])
  })
}

test "the database refuses a cent that's lost, made up or left unused" {
  with_desk(() => {
    _ = pay(owner(), usual_lease(), 4_000)
    expect_refusal("payment_adds_up_until_reversed", ["update payment set cents = cents + 1"])
    expect_refusal("payment_adds_up_until_reversed", ["update payment set refunded_cents = 1"])
    expect_refusal("charge_adds_up_as_it_stands", [
      "update charge set unpaid_cents = unpaid_cents - 1",
    ])
    expect_refusal("credit_is_used", ["update payment set cents = cents + 1, credit_cents = 1"])
  })
}

fn mark_reversed(day: Str = "2027-04-01") -> sql.Statement {
  """
    update payment
    set credit_cents = 0, reversed_on = {day}::text::date, reversed_by = 1, reversal_reason = 'x'
    """
}

fn owe_everything() -> sql.Statement { "update charge set unpaid_cents = cents" }

test "the database has a reversal take back just what its payment gave, for good" {
  with_desk(() => {
    _ = pay(owner(), usual_lease(), 4_000)
    expect_refusal("charge_adds_up_as_it_stands", [mark_reversed()])
    expect_refusal("charge_adds_up_as_it_stands", [owe_everything()])
    expect_refusal("charge_adds_up_as_it_stands", [
      mark_reversed(),
      "update charge set unpaid_cents = 9999",
    ])
    expect_refusal("reversal_is_whole", ["update payment set reversed_on = '2027-04-01'"])

    commit([mark_reversed(), owe_everything()])
    expect_refusal("reversal_leaves_no_credit", ["update payment set credit_cents = 1"])
    expect_refusal("reversed_payment_is_final", [mark_reversed()])
    expect_refusal("share_is_final", ["update allocation set cents = 1"])
    expect_refusal("share_is_kept", ["delete from allocation"])
  })
}

test "the database has a charge's waived cents match its waivers, which are kept as they are" {
  with_desk(() => {
    _ = scenes.waive(owner(), usual_lease(), 1, 500)
    expect_refusal("charge_adds_up_as_it_stands", [
      "update charge set waived_cents = 501, unpaid_cents = 9499",
    ])
    expect_refusal("charge_adds_up_as_it_stands", [owe_everything()])
    expect_refusal("waiver_is_final", ["update waiver set reason = 'x'"])
    expect_refusal("waiver_is_kept", [
      "delete from waiver",
      "update charge set waived_cents = 0, unpaid_cents = cents",
    ])
  })
}

fn reopen_case() -> sql.Statement {
  """
    update arrears_case set status = 'open', closed_on = null, can_reopen = false
    where id = 1000000001
    """
}

fn lapse_from(number: Int) -> sql.Statement {
  "update step_taken set is_lapsed = true where number >= {number}"
}

test "the database reopens a case with only its notices, and lets no step follow a lapsed one" {
  scenes.with_two_liens(() => {
    lease = usual_lease()
    advance_through(lease, 5)
    _ = pay(owner(), lease, 30_000)
    reopening: List<sql.Statement> = [mark_reversed(), owe_everything(), reopen_case()]
    expect_refusal("reopening_leaves_only_notices", reopening + [lapse_from(4)])
    expect_refusal("step_is_final_unless_lapsed_or_mailed", reopening + [lapse_from(2)])
    commit(reopening + [lapse_from(3)])

    expect_refusal("step_is_final_unless_lapsed_or_mailed", [
      "update step_taken set is_lapsed = false where number = 3",
    ])
    expect_refusal("step_is_final_unless_lapsed_or_mailed", [
      "update step_taken set balance_cents = 1 where number = 5",
    ])
    expect_refusal("step_follows_its_wait_as_mailed", [insert_step(4, "2028-01-01")])
    expect_refusal("step_follows_its_wait_as_mailed", [
      insert_step(6, "2028-01-01"),
      close_case("sold"),
      end_lease(),
    ])

    commit([insert_step(3, "2028-01-01")])
    expect_refusal("step_is_taken_once", [insert_step(3, "2028-01-02")])
    expect_refusal("step_follows_its_wait_as_mailed", [insert_step(4, "2028-01-08")])
  })
}

fn set_mailing(number: Int, day: Str, recorded_by: Int = 1) -> sql.Statement {
  """
    update step_taken set mailed_on = {day}::text::date, mailing_recorded_by = {recorded_by}
    where number = {number}
    """
}

test "the database keeps a mailing day only on a notice, and lets nothing else of it change" {
  with_desk(() => {
    lease = usual_lease()
    advance_through(lease, 3)
    expect_refusal("mailing_is_whole", ["update step_taken set mailed_on = taken_on"])
    expect_refusal("mailing_follows_its_notice", [set_mailing(1, "2027-01-06")])
    expect_refusal("step_is_final_unless_lapsed_or_mailed", [set_mailing(3, "2027-02-02")])
    expect_refusal("step_is_final_unless_lapsed_or_mailed", [
      lapse_from(3),
      set_mailing(3, "2027-02-02"),
    ])
    expect_refusal("step_begins_unmailed", [insert_step(4, "2027-02-10", mailed_on: "2027-02-10")])

    commit([set_mailing(1, "2027-01-07")])
    expect_refusal("step_is_final_unless_lapsed_or_mailed", [
      "update step_taken set mailed_on = null, mailing_recorded_by = null where number = 1",
    ])
    expect_refusal("step_is_final_unless_lapsed_or_mailed", [
      "update step_taken set taken_on = '2027-01-06' where number = 1",
    ])
    expect_refusal("step_is_final_unless_lapsed_or_mailed", [
      "update step_taken set balance_cents = 1 where number = 1",
    ])
    expect_refusal("step_is_final_unless_lapsed_or_mailed", [
      "update step_taken set is_lapsed = true where number = 1",
    ])
  })
}

test "the database counts a wait from the mailing day, and lets no mailing day cut one short" {
  with_desk(() => {
    advance_through(usual_lease(), 1)
    commit([set_mailing(1, "2027-01-09")])
    expect_refusal("step_follows_its_wait_as_mailed", [insert_step(2, "2027-01-19")])
    commit([insert_step(2, "2027-01-20")])

    expect_refusal("mailing_keeps_each_wait", [set_mailing(1, "2027-01-10")])
    commit([set_mailing(2, "2027-01-21"), set_mailing(1, "2027-01-10")])
    expect_refusal("mailing_keeps_each_wait", [set_mailing(2, "2027-01-20")])

    commit([insert_step(3, "2027-02-05")])
    expect_refusal("mailing_keeps_each_wait", [set_mailing(2, "2027-01-22")])
  })
}

test "the database lets only the owner move a mailing day earlier" {
  with_desk(() => {
    advance_through(usual_lease(), 1)
    meg = scenes.new_manager("meg").id
    for day in ["2027-01-08", "2027-01-08", "2027-01-09"] { commit([set_mailing(1, day, meg)]) }
    expect_refusal("only_owner_moves_mailing_earlier", [set_mailing(1, "2027-01-08", meg)])
    commit([set_mailing(1, "2027-01-07")])
  })
}

test "the database lets a mailing day cut a wait short only if every later step lapses" {
  with_desk(() => {
    advance_through(usual_lease(), 4)
    late = set_mailing(2, "2027-01-19")
    expect_refusal("mailing_keeps_each_wait", [copy late, lapse_from(4)])
    expect_refusal("later_steps_lapse_too", [
      copy late,
      "update step_taken set is_lapsed = true where number = 3",
    ])

    commit([late, lapse_from(3)])
  })
}

test "the database reopens no case more than 60 days after it closed" {
  with_desk(() => {
    lease = usual_lease()
    _ = pay(owner(), lease, scenes.step_on("2027-01-07", lease, 1))
    reopening: List<sql.Statement> = [owe_everything(), reopen_case()]
    expect_refusal("case_reopens_within_60_days", reopening + [mark_reversed("2027-03-09")])
    commit(reopening + [mark_reversed("2027-03-08")])
  })
}

test "the database reopens no case but a lease's latest" {
  with_desk(() => {
    lease = usual_lease()
    for day in ["2027-01-07", "2027-02-07"] {
      _ = pay(owner(), lease, scenes.step_on(day, lease, 1))
    }

    expect_refusal("closed_case_is_final_unless_reopened", [
      mark_reversed(),
      owe_everything(),
      reopen_case(),
    ])
  })
}

test "the database refuses a second lease on a unit, and rent that's repeated or outlasts a lease" {
  with_desk(() => {
    _ = usual_lease()
    expect_refusal("unit_is_rented_once", [
      "insert into lease (unit_id, tenant_id, rent_cents, starts_on) values (1, 2, 1, '2027-01-01')",
    ])
    expect_refusal("rent_is_charged_once", [
      """
        insert into charge (lease_id, kind, cents, unpaid_cents, due_on, rent_month)
        values (1, 'rent', 1, 1, '2027-01-02', 0)
        """,
    ])
    expect_refusal("rent_ends_with_lease", ["update lease set ended_on = '2027-01-01'"])
  })
}

fn close_case(status: Str) -> sql.Statement {
  "update arrears_case set status = {status}, closed_on = '2027-04-01'"
}

fn end_lease() -> sql.Statement {
  "update lease set ended_on = '2027-04-01', next_rent_at = null"
}

test "the database refuses to close a case as paid while a cent is owed" {
  with_desk(() => {
    lease = usual_lease()
    advance_through(lease, 1)
    _ = pay(owner(), lease, 9_999)
    expect_refusal("paid_case_owes_nothing", [close_case("paid")])
    expect_refusal("case_begins_open", [
      """
        insert into arrears_case (lease_id, policy_id, status, closed_on)
        values (1, 1, 'paid', '2027-01-07')
        """,
    ])
  })
}

// A payment toward the lease's first charge, which says that it followed this step.
fn insert_payment(cents: Int, after_step_id: Int?) -> List<sql.Statement> {
  [
    """
      insert into payment (lease_id, cents, credit_cents, received_on, memo, recorded_by, after_step_id)
      values (1, {cents}, 0, '2027-01-18', '', 1, {after_step_id})
      """,
    """
      insert into allocation (lease_id, payment_id, charge_id, cents)
      select 1, max(id), 1000000001, {cents} from payment
      """,
    "update charge set unpaid_cents = unpaid_cents - {cents} where id = 1000000001",
  ]
}

test "the database has a case cured just when its latest notice's sum is paid and more is owed" {
  with_desk(() => {
    lease = usual_lease()
    advance_through(lease, 2)
    (first, latest) = (scenes.id_in(lease, 1), scenes.id_in(lease, 2))
    (rule, cure) = ("case_follows_its_notice", close_case("cured"))
    expect_refusal(rule, insert_payment(10_000, latest) + [copy cure])

    _ = scenes.charge(owner(), lease, "other", 1)
    expect_refusal("payment_follows_latest_step", insert_payment(1, none))
    expect_refusal("payment_follows_latest_step", insert_payment(1, first))
    expect_refusal("payment_closes_a_met_case", insert_payment(10_000, latest))
    expect_refusal(rule, insert_payment(9_999, latest) + [copy cure])
    commit(insert_payment(10_000, latest) + [cure])
  })
}

fn count_payments_after(step_id: Int) -> sql.Statement {
  "update payment set after_step_id = {step_id}"
}

test "the database refuses an edit of a saved payment that leaves a case open with its sum met" {
  with_desk(() => {
    lease = usual_lease()
    scenes.pay_on("2027-03-01", lease, 20_000)
    expect scenes.step_on("2027-03-07", lease, 1) == 10_000
    edit_payment = count_payments_after(scenes.id_in(lease, 1))
    expect_refusal("payment_edit_closes_a_met_case", [copy edit_payment])
    expect scenes.case_statuses(lease) == ["open"]
    expect scenes.balance_and_credit(lease) == (10_000, 0)

    commit([edit_payment, close_case("cured")])
  })
}

// Has the only payment give this many more cents to the lease's first charge.
fn raise_payment(cents: Int) -> List<sql.Statement> {
  [
    "update payment set cents = cents + {cents}",
    """
      insert into allocation (lease_id, payment_id, charge_id, cents)
      values (1, 1000000001, 1000000001, {cents})
      """,
    "update charge set unpaid_cents = unpaid_cents - {cents} where id = 1000000001",
  ]
}

test "the database lets an edit of a payment come a cent short of the latest notice's sum" {
  with_desk(() => {
    lease = scenes.lease_with_lien()
    expect scenes.waive(owner(), lease, 1, 1_000).status() == 200
    expect scenes.waive(owner(), lease, 2, 1_000).status() == 200  // This one doesn't count.
    _ = pay(owner(), lease, 4_000)
    commit(raise_payment(4_999))
    expect_refusal("payment_edit_closes_a_met_case", raise_payment(1))
  })
}

// A waiver of the charge with this id, which says that it followed this step.
fn insert_waiver(charge_id: Int, cents: Int, after_step_id: Int?) -> List<sql.Statement> {
  [
    """
      insert into waiver (lease_id, charge_id, cents, reason, waived_on, waived_by, after_step_id)
      values (1, {charge_id}, {cents}, 'x', '2027-01-18', 1, {after_step_id})
      """,
    """
      update charge set unpaid_cents = unpaid_cents - {cents}, waived_cents = {cents}
      where id = {charge_id}
      """,
  ]
}

test "the database counts a waiver toward a notice's sum just if its charge came before it" {
  with_desk(() => {
    lease = usual_lease()
    advance_through(lease, 1)
    (rent, step) = (scenes.id_in(lease, 1), scenes.id_in(lease, 1))
    fee = scenes.charge(owner(), lease, "other", 10_000).int_at("id")
    expect_refusal("step_follows_latest_charge", [
      insert_step(2, "2027-01-18", last_charge_id: rent),
    ])
    expect_refusal("waiver_follows_latest_step", insert_waiver(rent, 1, none))
    expect_refusal("waiver_closes_a_met_case", insert_waiver(rent, 10_000, step))
    cure: List<sql.Statement> = [close_case("cured")]
    expect_refusal("case_follows_its_notice", insert_waiver(fee, 10_000, step) + cure)
    expect_refusal("case_follows_its_notice", insert_waiver(rent, 9_999, step) + cure)
    commit(insert_waiver(rent, 10_000, step) + cure)
  })
}

test "the database goes by the latest notice's sum, whatever a lockout has named since" {
  with_desk(() => {
    lease = usual_lease()
    advance_through(lease, 2)
    _ = pay(owner(), lease, 6_000)
    expect scenes.step_on("2027-02-02", lease, 3) == 14_000
    (february_rent, lockout) = (scenes.id_in(lease, 2), scenes.id_in(lease, 3))
    (rule, cure) = ("case_follows_its_notice", close_case("cured"))
    expect_refusal("payment_closes_a_met_case", insert_payment(4_000, lockout))
    expect_refusal(rule, insert_payment(3_999, lockout) + [copy cure])
    expect_refusal(rule, insert_waiver(february_rent, 10_000, lockout) + [copy cure])
    commit(insert_payment(4_000, lockout) + [cure])
  })
}

test "the database keeps a sale, its case and the end of its lease together" {
  scenes.with_two_liens(() => {
    lease = usual_lease()
    advance_through(lease, 5)
    sale = insert_step(6, "2027-03-29")
    expect_refusal("sold_case_has_its_sale", [close_case("sold"), end_lease()])
    expect_refusal("sale_closes_its_case", [sale])
    expect_refusal("emptied_unit_ends_its_lease", [sale, close_case("sold")])
    expect_refusal("emptied_unit_ends_its_lease", [close_case("moved_out")])
    expect_refusal("ended_lease_has_no_open_case", [end_lease()])

    expect scenes.move_out(owner(), lease).status() == 200
    expect_refusal("ended_lease_is_final", ["update lease set ended_on = null"])
    expect_refusal("ended_lease_has_no_open_case", [
      "insert into arrears_case (lease_id, policy_id) values (1, 1)",
    ])
  })
}

test "the database refuses a step unless an unpaid charge is past its grace" {
  with_desk(() => {
    lease = new_lease(new_tenant("ann"), "A1", starts_on: "2026-12-01")
    _ = pay(owner(), lease, 10_000)  // This leaves only the rent of January 1.
    open_case: sql.Statement = "insert into arrears_case (lease_id, policy_id) values (1, 1)"
    expect_refusal("step_waits_for_grace", [copy open_case, insert_step(1, "2027-01-06")])
    commit([open_case, insert_step(1, "2027-01-07")])
  })
}

// A second policy, whose steps have these kinds. A "-" leaves its number out.
fn insert_policy(kinds: Str) -> List<sql.Statement> {
  [
    """
      insert into policy (id, grace_days, payment_order)
      select 2, grace_days, payment_order from policy
      """,
    """
      insert into policy_step (policy_id, number, kind, name, wait_days)
      select 2, number, kind, kind, 0
      from unnest(string_to_array({kinds}, ' ')) with ordinality step (kind, number) where kind <> '-'
      """,
  ]
}

test "the database refuses a policy unless it goes from notices to a lockout, liens and a sale" {
  with_desk(() => {
    for kinds in [
      "",
      "lockout lien sale",
      "- notice lockout lien sale",
      "notice - notice lockout lien sale",
      "notice lockout notice lien sale",
      "notice lockout notice lockout lien sale",
      "notice lockout lockout lien sale",
      "notice lien lockout lien sale",
      "notice lien sale",
      "notice lockout sale",
      "notice lockout lien",
      "notice lockout lien sale lien",
    ] {
      expect_refusal("policy_steps_are_in_order", insert_policy(kinds))
    }

    commit(insert_policy("notice notice lockout lien lien sale"))
    expect_refusal("policy_is_final", ["update policy set grace_days = 0"])
    expect_refusal("policy_step_is_kept", [
      "delete from policy_step where policy_id = 2 and number = 1",
      "insert into policy_step values (2, 1, 'notice', 'No wait', 0)",
    ])
  })
}

fn insert_rent(month: Int, cents: Int, due_on: Str) -> sql.Statement {
  """
    insert into charge (lease_id, kind, cents, unpaid_cents, due_on, rent_month)
    values (1, 'rent', {cents}, {cents}, {due_on}::text::date, {month})
    """
}

fn count_months(months: Int) -> sql.Statement { "update lease set months_charged = {months}" }

test "the database refuses rent of the wrong amount, on the wrong day or for the wrong month" {
  with_desk(() => {
    scenes.set_date("2027-03-01")
    _ = new_lease(new_tenant("ann"), "A1", starts_on: "2027-01-31")
    rule = "rent_follows_its_lease"
    expect_refusal(rule, [insert_rent(2, 10_001, "2027-03-31"), count_months(3)])
    expect_refusal(rule, [insert_rent(2, 10_000, "2027-03-28"), count_months(3)])
    expect_refusal(rule, [insert_rent(3, 10_000, "2027-04-30"), count_months(3)])
    expect_refusal(rule, [
      insert_rent(2, 10_000, "2027-03-31"),
      "update lease set months_charged = 3, ended_on = '2027-03-30', next_rent_at = null",
    ])

    expect_refusal("no_month_is_skipped", [count_months(3)])
    commit([insert_rent(2, 10_000, "2027-03-31"), count_months(3)])
  })
}

test "the database refuses a lease that starts before the unit's last one ended" {
  with_desk(() => {
    lease = new_lease(new_tenant("ann"), "A1", starts_on: "2026-12-01")
    expect scenes.move_out(owner(), lease).status() == 200
    expect_refusal("lease_follows_the_last", [
      "insert into lease (unit_id, tenant_id, rent_cents, starts_on) values (1, 2, 1, '2026-12-31')",
    ])
  })
}

test "the database keeps every charge and payment, even one that nothing refers to" {
  with_desk(() => {
    ann = new_tenant("ann")
    _ = new_lease(ann, "A1")
    _ = pay(owner(), new_lease(ann, "A2", starts_on: "2027-02-01"), 500)
    expect_refusal("charge_is_kept", ["delete from charge"])
    expect_refusal("payment_is_kept", ["delete from payment"])
  })
}
