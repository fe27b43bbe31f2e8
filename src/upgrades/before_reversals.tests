// Reversals and waivers on rows that were saved before there were any.
import keys
import server/scenarios
import ../scenes { balance_and_credit, case_statuses, lapsed_steps, owner, reverse_payment, waive }
import ./older_database { History, both_notices, late_notice, lien, upgrade }

with scenarios
with Keys, keys.KeyChecks = scenes.server_keys()

const leases: List<History> = [
  // A check closed lease 1's case.
  lien + [("02-15", :pay(25_000))],

  // Lease 2 had a fee later on its final notice's day, and another on the next.
  both_notices
    + [("01-18", :fee(3_000)), ("01-19", :fee(3_000))]
    + [("02-01", :rent), ("02-02", :step(3)), ("02-10", :step(4))],

  // Lease 3's final notice went out on the day of the upgrade.
  late_notice + [("02-01", :rent), ("02-20", :step(2))],
]

test "a case that closed before the upgrade never reopens" {
  upgrade(before: :reversals, day: "2027-02-20", leases: leases, () => {
    lease = "/leases/1"
    charges = owner().get("{lease}/charges")
    for i in 0..2 { expect charges.int_at("items.{i}.waived_cents") == 0 }
    expect balance_and_credit(lease) == (0, 5_000) and lapsed_steps(lease) == []

    expect reverse_payment(owner(), lease, 1).text_at("payment.reversed_on") == "2027-02-20"
    expect balance_and_credit(lease) == (20_000, 0) and lapsed_steps(lease) == []
    expect case_statuses(lease) == List.filled(4, Text("paid")) and scenes.due_steps() == [1]
  })
}

test "an older case that closes after the upgrade can reopen" {
  upgrade(before: :reversals, day: "2027-02-20", leases: leases, () => {
    lease = "/leases/2"
    _ = scenes.pay(owner(), lease, 20_000)
    expect case_statuses(lease)[0] == "cured"
    _ = reverse_payment(owner(), lease, 1)
    expect case_statuses(lease)[0] == "open" and lapsed_steps(lease) == [3, 4]
  })
}

test "an older charge counts as before a notice of the same day, and not one of the day before" {
  upgrade(before: :reversals, day: "2027-02-20", leases: leases, () => {
    lease = "/leases/2"
    for position in [2, 3] { _ = waive(owner(), lease, position, 3_000) }
    _ = scenes.pay(owner(), lease, 6_999)
    expect case_statuses(lease)[0] == "open"
    _ = scenes.pay(owner(), lease, 1)
    expect case_statuses(lease)[0] == "cured"
  })
}

test "a new charge comes after an older notice, even on the same day" {
  upgrade(before: :reversals, day: "2027-02-20", leases: leases, () => {
    lease = "/leases/3"
    _ = scenes.charge(owner(), lease, "other", 20_000)
    expect waive(owner(), lease, 3, 20_000).status() == 200
    expect case_statuses(lease)[0] == "open"
  })
}
