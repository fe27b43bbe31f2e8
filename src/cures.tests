// A case closes once the sum that its latest step named has been paid.
import keys
import server/scenarios { move_clock }
import ./policy { NamedWait, Policy }
import ./scenes { advance, case_statuses, new_lease, new_tenant, owner, pay, skip_to, with_server }

with scenarios
with Keys, keys.KeyChecks = scenes.server_keys()

// Sets README.md's policy, and goes back to January 1 to rent a unit.
fn lease_from_january() -> Text {
  move_clock(scenes.on("2027-01-01").start_of_day() - Clock.now())
  lien_steps: List<NamedWait> = [NamedWait { name: "Lien filed", wait_days: 30 }]
  scenes.set_policy(Policy { ..scenes.usual_policy(), lien_steps })
  new_lease(new_tenant("ann"), "A1", starts_on: "2027-01-01")
}

// Returns the sum that the step names.
fn step_on(day: Str, lease: Str, number: Int) -> Int {
  skip_to(day)
  advance(owner(), lease, number).int_at("balance_cents")
}

fn pay_on(day: Str, lease: Str, cents: Int) {
  skip_to(day)
  expect pay(owner(), lease, cents).status() == 201
}

fn lease_with_lien() -> Text {
  lease = lease_from_january()
  expect step_on("2027-01-07", lease, 1) == 10_000
  expect step_on("2027-01-18", lease, 2) == 10_000
  expect step_on("2027-02-02", lease, 3) == 20_000
  expect step_on("2027-02-10", lease, 4) == 20_000
  lease
}

// The balance, and whether the tenant is locked out.
fn position(lease: Str) -> (Int, Bool) {
  seen = owner().get(lease)
  (seen.int_at("balance_cents"), seen.json_at("is_locked_out") == "true")
}

fn next_step(lease: Str) -> (Int, Text) {
  seen = owner().get(lease)
  (seen.int_at("next_step_number"), seen.text_at("next_step_on"))
}

fn expect_fresh_start_for_one_cent(lease: Str) {
  expect position(lease) == (1, false)
  expect case_statuses(lease) == List.filled(4, Text("cured"))
  expect next_step(lease) == (1, "2027-03-07")
  skip_to("2027-03-13")
  expect advance(owner(), lease, 5).text_at("code") == "not_next"
}

test "goods aren't sold over a cent that no step named" {
  with_server(() => {
    lease = lease_with_lien()
    pay_on("2027-03-01", lease, 29_999)
    expect_fresh_start_for_one_cent(lease)
  })
}

test "payments add up toward the named sum, and its last cent cures the case" {
  with_server(() => {
    lease = lease_with_lien()
    pay_on("2027-02-20", lease, 15_000)
    pay_on("2027-03-02", lease, 4_999)
    expect position(lease) == (10_001, true)
    expect next_step(lease) == (5, "2027-03-13")

    pay_on("2027-03-03", lease, 1)
    expect position(lease) == (10_000, false)
    expect case_statuses(lease) == List.filled(4, Text("cured"))
  })
}

test "a payment counts even if it went to a later fee, and the rent that's left is due a notice" {
  with_server(() => {
    lease = lease_from_january()
    expect step_on("2027-01-07", lease, 1) == 10_000
    expect scenes.charge(owner(), lease, "late_fee", 2_000).status() == 201
    skip_to("2027-01-08")
    receipt = pay(owner(), lease, 10_000)
    expect receipt.int_at("allocations.0.cents") == 2_000
    expect receipt.int_at("allocations.1.cents") == 8_000

    expect case_statuses(lease) == ["cured"]
    due = owner().get("/due")
    expect due.int_at("items.0.next_step_number") == 1
    expect due.int_at("items.0.balance_cents") == 2_000
  })
}

test "each step names a new sum, and earlier payments don't count toward it" {
  with_server(() => {
    lease = lease_from_january()
    expect step_on("2027-01-07", lease, 1) == 10_000
    pay_on("2027-01-10", lease, 6_000)
    expect step_on("2027-01-18", lease, 2) == 4_000
    pay_on("2027-02-01", lease, 3_900)
    expect case_statuses(lease) == ["open", "open"]
    expect step_on("2027-02-02", lease, 3) == 10_100

    pay_on("2027-02-03", lease, 100)
    expect position(lease) == (10_000, true)
    _ = pay(owner(), lease, 10_000)
    expect case_statuses(lease) == ["paid", "paid", "paid"]
  })
}

test "what's left after a cure starts again under the policy of that day" {
  with_server(() => {
    lease = lease_with_lien()
    notices: List<NamedWait> = [NamedWait { name: "Only notice", wait_days: 3 }]
    scenes.set_policy(Policy { ..scenes.usual_policy(), grace_days: 9, notices })
    pay_on("2027-03-01", lease, 20_000)
    expect next_step(lease) == (1, "2027-03-11")

    skip_to("2027-03-11")
    expect advance(owner(), lease, 1).text_at("name") == "Only notice"
    _ = pay(owner(), lease, 9_999)
    expect case_statuses(lease) == ["cured", "cured", "cured", "cured", "open"]
  })
}
