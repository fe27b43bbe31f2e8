// A reversal within 60 days reopens the latest case, if its latest notice's sum is no longer met.
import keys
import server/scenarios
import ./scenes {
  advance, balance_and_credit, balance_and_lockout, case_statuses, debts, due_steps, lapsed_steps,
  lease_with_lien, next_step, owner, pay, pay_on, reverse_payment, skip_to, step_on, usual_lease,
  with_desk,
}

with scenarios
with Keys, keys.KeyChecks = scenes.server_keys()

fn reverse_on(day: Str, lease: Str, position: Int) {
  skip_to(day)
  expect reverse_payment(scenes.new_manager("meg").client, lease, position).status() == 200
}

fn lease_with_bounced_check() -> Text {
  lease = lease_with_lien()
  pay_on("2027-02-15", lease, 25_000)
  expect balance_and_credit(lease) == (0, 5_000) and case_statuses(lease)[0] == "paid"
  reverse_on("2027-02-20", lease, 1)
  lease
}

test "a bounced check reopens its case, whose lockout and lien are taken again with whole waits" {
  with_desk(() => {
    lease = lease_with_bounced_check()
    expect debts(lease) == ["10000 rent 2027-01-01", "10000 rent 2027-02-01"]
    expect balance_and_credit(lease) == (20_000, 0)
    expect balance_and_lockout(lease) == (20_000, false)
    expect case_statuses(lease) == List.filled(4, Text("open"))
    expect lapsed_steps(lease) == [3, 4] and due_steps() == [3]
    for number in [4, 5] {
      expect advance(owner(), lease, number).text_at("code") == "not_next"
    }

    expect advance(owner(), lease, 3).status() == 201
    expect balance_and_lockout(lease) == (20_000, true)
    for (number, day_before, day) in [
      (4, "2027-02-27", "2027-02-28"),
      (5, "2027-03-30", "2027-03-31"),
    ] {
      expect next_step(lease) == (number, day)
      skip_to(day_before)
      expect advance(owner(), lease, number).text_at("code") == "still_waiting"
      _ = step_on(day, lease, number)
    }

    expect case_statuses(lease) == List.filled(7, Text("sold")) and lapsed_steps(lease) == [3, 4]
  })
}

test "its notice's sum cures a reopened case, which can then reopen again" {
  with_desk(() => {
    lease = lease_with_bounced_check()
    pay_on("2027-03-01", lease, 9_999)
    expect case_statuses(lease)[0] == "open"
    _ = pay(owner(), lease, 1)
    expect case_statuses(lease)[0] == "cured" and balance_and_credit(lease) == (20_000, 0)

    reverse_on("2027-03-02", lease, 3)
    expect case_statuses(lease)[0] == "open" and due_steps() == [3]
  })
}

test "a case stays closed if another payment meets its sum, unless that was refunded" {
  is_refunded = each(false, true)
  with_desk(() => {
    lease = lease_with_lien()
    pay_on("2027-02-15", lease, 20_000)
    pay_on("2027-02-18", lease, 20_000)
    skip_to("2027-02-19")
    if is_refunded { expect scenes.refund(lease, 2, 20_000).status() == 200 }
    reverse_on("2027-02-20", lease, 1)

    if is_refunded {
      expect balance_and_credit(lease) == (20_000, 0)
      expect case_statuses(lease)[0] == "open" and lapsed_steps(lease) == [3, 4]
    } else {
      expect balance_and_credit(lease) == (0, 0)
      expect case_statuses(lease)[0] == "paid" and lapsed_steps(lease) == []
    }
  })
}

test "a case stays closed if the reversed payment came before its latest notice" {
  with_desk(() => {
    lease = usual_lease()
    pay_on("2027-01-02", lease, 4_000)
    expect step_on("2027-01-07", lease, 1) == 6_000
    pay_on("2027-01-08", lease, 6_000)
    reverse_on("2027-01-09", lease, 1)
    expect case_statuses(lease) == ["paid"] and due_steps() == [1]
  })
}

test "no step lapses if the reversed payment never closed the case" {
  with_desk(() => {
    lease = lease_with_lien()
    pay_on("2027-02-11", lease, 6_000)
    reverse_on("2027-02-12", lease, 1)
    expect case_statuses(lease)[0] == "open" and lapsed_steps(lease) == []
    expect balance_and_lockout(lease) == (20_000, true) and next_step(lease) == (5, "2027-03-13")
  })
}

test "a paid case doesn't reopen once the tenant has moved out" {
  with_desk(() => {
    lease = lease_with_lien()
    pay_on("2027-02-15", lease, 20_000)
    expect scenes.move_out(owner(), lease).status() == 200
    reverse_on("2027-02-20", lease, 1)
    expect balance_and_credit(lease) == (20_000, 0)
    expect case_statuses(lease)[0] == "paid" and lapsed_steps(lease) == [] and due_steps() == []
  })
}

test "a case reopens under its own policy, and its last notice keeps its whole wait" {
  with_desk(() => {
    lease = usual_lease()
    _ = step_on("2027-01-07", lease, 1)
    pay_on("2027-01-08", lease, 10_000)
    scenes.set_policy(scenes.policy_with_one_notice(wait_days: 0))
    reverse_on("2027-01-17", lease, 1)
    expect advance(owner(), lease, 2).text_at("code") == "still_waiting"
    skip_to("2027-01-18")
    expect advance(owner(), lease, 2).text_at("name") == "Final notice"
  })
}

test "a reversal reopens a case only through the 60th day after it closed" {
  (day, status, number) = each(("2027-03-19", "open", 3), ("2027-03-20", "paid", 1))
  with_desk(() => {
    lease = scenes.lease_with_notices()
    _ = pay(owner(), lease, 120_000)
    expect case_statuses(lease) == ["paid", "paid"]
    reverse_on(day, lease, 1)
    expect case_statuses(lease)[0] == status and due_steps() == [number]
    expect balance_and_lockout(lease) == (30_000, false)
    expect advance(owner(), lease, 3).status() == if number == 3 { 201 } else { 409 }
  })
}

test "the 60 days count from the last time that a case closed, and not from any payment" {
  (day, status) = each(("2027-04-30", "open"), ("2027-05-01", "cured"))
  with_desk(() => {
    lease = lease_with_bounced_check()
    pay_on("2027-02-21", lease, 9_000)
    pay_on("2027-03-01", lease, 1_000)
    pay_on("2027-04-15", lease, 1)
    reverse_on(day, lease, 2)
    expect case_statuses(lease)[0] == status
  })
}
