// Rows from the first release, whose ids came from counters that all leases shared.
import keys
import server/scenarios
import ../scenes { advance, owner, pay }
import ./older_database { History, upgrade }

with scenarios
with Keys, keys.KeyChecks = scenes.server_keys()

test "a case from the first release goes on, and its rows keep their ids and their order" {
  history: History = [
    ("01-01", :rent),
    ("01-01", :pay(1_000)),
    ("01-07", :step(1)),
    ("01-18", :step(2)),
  ]
  upgrade(before: :ids_in_lease, day: "2027-02-02", leases: [history], () => {
    expect advance(owner(), "/leases/1", 3).text_at("kind") == "lockout"
    expect pay(owner(), "/leases/1", 19_000).int_at("allocations.0.charge_id") == 1

    payments = owner().get("/leases/1/payments")
    expect payments.int_at("items.0.id") == 1 and payments.int_at("items.1.id") == 1_000_000_001
    expect scenes.case_statuses("/leases/1") == List.filled(3, Text("paid"))
  })
}
