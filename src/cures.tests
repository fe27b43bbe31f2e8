// A case closes once the sum that its latest notice named has been paid.
import keys
import server/scenarios
import ./policy { Policy }
import ./scenes {
  advance, balance_and_lockout, case_statuses, lease_with_lien, next_step, owner, pay, pay_on,
  skip_to, step_on, usual_lease, with_desk,
}

with scenarios
with Keys, keys.KeyChecks = scenes.server_keys()

test "paying what the notices named lifts a lockout that named more" {
  with_desk(() => {
    lease = scenes.lease_with_notices()
    expect step_on("2027-02-02", lease, 3) == 20_000
    _ = pay(owner(), lease, 10_000)
    expect case_statuses(lease) == List.filled(3, Text("cured"))
    expect balance_and_lockout(lease) == (10_000, false)
    expect owner().get("{lease}/steps").int_at("items.2.balance_cents") == 20_000
    expect next_step(lease) == (1, "2027-02-07")

    skip_to("2027-02-10")
    refused = advance(owner(), lease, 4)
    expect refused.status() == 409 and refused.text_at("code") == "not_next"
  })
}

test "payments count from the latest notice, whatever steps came or lapsed in between" {
  with_desk(() => {
    lease = scenes.lease_with_notices()
    pay_on("2027-01-20", lease, 6_000)
    expect step_on("2027-02-02", lease, 3) == 14_000
    expect step_on("2027-02-10", lease, 4) == 14_000
    pay_on("2027-02-11", lease, 3_999)
    expect balance_and_lockout(lease) == (10_001, true)
    _ = pay(owner(), lease, 1)
    expect case_statuses(lease)[0] == "cured" and balance_and_lockout(lease) == (10_000, false)

    skip_to("2027-02-13")
    expect scenes.reverse_payment(owner(), lease, 1).status() == 200
    expect case_statuses(lease)[0] == "open" and scenes.lapsed_steps(lease) == [3, 4]
    expect balance_and_lockout(lease) == (16_000, false)
    expect advance(owner(), lease, 3).status() == 201
    _ = pay(owner(), lease, 6_000)
    expect case_statuses(lease)[0] == "cured" and balance_and_lockout(lease) == (10_000, false)
  })
}

test "after a lien, waiving the rent that the notices named cures the case, and later rent doesn't" {
  (rent, status, is_locked_out) = each((1, "cured", false), (2, "open", true))
  with_desk(() => {
    lease = lease_with_lien()
    expect scenes.waive(owner(), lease, rent, 10_000).status() == 200
    expect case_statuses(lease)[0] == status
    expect balance_and_lockout(lease) == (10_000, is_locked_out)
  })
}

test "goods aren't sold over a cent that no notice named" {
  with_desk(() => {
    lease = lease_with_lien()
    pay_on("2027-03-01", lease, 29_999)
    scenes.expect_fresh_start_for_one_cent(lease)
  })
}

test "payments add up toward the named sum, and its last cent cures the case" {
  with_desk(() => {
    lease = lease_with_lien()
    pay_on("2027-02-20", lease, 5_000)
    pay_on("2027-03-02", lease, 4_999)
    expect balance_and_lockout(lease) == (20_001, true)
    expect next_step(lease) == (5, "2027-03-13")

    pay_on("2027-03-03", lease, 1)
    expect balance_and_lockout(lease) == (20_000, false)
    expect case_statuses(lease) == List.filled(4, Text("cured"))
  })
}

test "a payment counts even if it went to a later fee, and the rent that's left is due a notice" {
  with_desk(() => {
    lease = usual_lease()
    expect step_on("2027-01-07", lease, 1) == 10_000
    expect scenes.charge(owner(), lease, "late_fee", 2_000).status() == 201
    skip_to("2027-01-08")
    receipt = pay(owner(), lease, 10_000)
    expect receipt.int_at("allocations.0.cents") == 2_000
    expect receipt.int_at("allocations.1.cents") == 8_000

    expect case_statuses(lease) == ["cured"]
    due = owner().get("/due")
    expect due.int_at("items.0.next_step_number") == 1
    expect due.int_at("items.0.balance_cents") == 2_000
  })
}

test "each notice names a new sum, and earlier payments don't count toward it" {
  with_desk(() => {
    lease = usual_lease()
    expect step_on("2027-01-07", lease, 1) == 10_000
    pay_on("2027-01-10", lease, 6_000)
    expect step_on("2027-01-18", lease, 2) == 4_000
    pay_on("2027-02-01", lease, 3_900)
    expect case_statuses(lease) == ["open", "open"]
    expect step_on("2027-02-02", lease, 3) == 10_100

    pay_on("2027-02-03", lease, 99)
    expect balance_and_lockout(lease) == (10_001, true)
    _ = pay(owner(), lease, 10_001)
    expect case_statuses(lease) == ["paid", "paid", "paid"]
  })
}

test "what's left after a cure starts again under the policy of that day" {
  with_desk(() => {
    lease = lease_with_lien()
    scenes.set_policy(Policy { ..scenes.policy_with_one_notice(wait_days: 3), grace_days: 9 })
    pay_on("2027-03-01", lease, 20_000)
    expect next_step(lease) == (1, "2027-03-11")

    skip_to("2027-03-11")
    expect advance(owner(), lease, 1).text_at("name") == "Only notice"
    _ = pay(owner(), lease, 9_999)
    expect case_statuses(lease) == ["cured", "cured", "cured", "cured", "open"]
  })
}
