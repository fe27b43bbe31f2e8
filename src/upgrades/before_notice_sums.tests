// Cases that were saved while the sum to meet was the latest step's.
import keys
import server/scenarios
import ../scenes { balance_and_lockout, case_statuses, lapsed_steps, owner, pay, reverse_payment }
import ./older_database { History, both_notices, lockout, upgrade }

with scenarios
with Keys, keys.KeyChecks = scenes.server_keys()

const lockout_after_paying_60: History =
  both_notices + [("01-20", :pay(6_000)), ("02-01", :rent), ("02-02", :step(3))]

const leases: List<History> = [
  // Lease 1 paid what the notices named, and lease 2 is a cent short.
  lockout + [("02-02", :pay(10_000))],
  lockout_after_paying_60 + [("02-02", :pay(3_999))],

  // Lease 3 had January's rent waived, and lease 4 had February's.
  lockout + [("02-02", :waive(1))],
  lockout + [("02-02", :waive(2))],

  // Leases 5 and 6 had a payment reversed, and lease 7 has ended.
  lockout + [("02-02", :pay(10_000)), ("02-02", :reverse_payment)],
  lockout_after_paying_60 + [("02-02", :reverse_payment), ("02-02", :pay(4_000))],
  lockout + [("02-02", :pay(10_000)), ("02-02", :move_out)],

  // Lease 8's notice names $100, just as if the payment had come after it.
  [
    ("01-01", :rent),
    ("01-07", :fee(5_000)),
    ("01-07", :pay(3_000)),
    ("01-07", :waive(2)),
    ("01-07", :fee(3_000)),
    ("01-07", :step(1)),
    ("02-01", :rent),
  ],
]

test "the upgrade lets in a tenant who had paid what the notices named" {
  upgrade(before: :notice_sums, day: "2027-02-02", leases: leases, () => {
    lease = "/leases/1"
    expect case_statuses(lease) == List.filled(3, Text("cured"))
    expect balance_and_lockout(lease) == (10_000, false)
    expect owner().get("{lease}/steps").int_at("items.2.balance_cents") == 20_000
    expect scenes.next_step(lease) == (1, "2027-02-07")
    scenes.skip_to("2027-02-10")
    expect scenes.advance(owner(), lease, 4).text_at("code") == "not_next"

    expect reverse_payment(owner(), lease, 1).status() == 200
    expect case_statuses(lease)[0] == "open" and lapsed_steps(lease) == [3]
  })
}

test "the upgrade cures just the open cases whose notice's sum is met" {
  upgrade(before: :notice_sums, day: "2027-02-03", leases: leases, () => {
    expect List.filled_by(8, i => case_statuses("/leases/{i + 1}")[0])
      == ["cured", "open", "cured", "open", "open", "open", "moved_out", "open"]

    for (id, cents_short) in [(2, 1), (6, 6_000), (8, 10_000)] {
      lease = "/leases/{id}"
      if cents_short > 1 { _ = pay(owner(), lease, cents_short - 1) }
      expect case_statuses(lease)[0] == "open"
      _ = pay(owner(), lease, 1)
      expect case_statuses(lease)[0] == "cured"
    }
  })
}

test "a case that the upgrade cured can reopen for 60 days from the upgrade" {
  (day, status) = each(("2027-04-21", "open"), ("2027-04-22", "cured"))
  upgrade(before: :notice_sums, day: "2027-02-20", leases: leases, () => {
    scenes.skip_to(day)
    expect reverse_payment(owner(), "/leases/1", 1).status() == 200
    expect case_statuses("/leases/1")[0] == status
  })
}
