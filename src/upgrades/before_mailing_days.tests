// Notices that were saved before they could have a mailing day.
import keys
import server/scenarios
import ../scenes { expect_first_allowed, mail, new_manager, next_step, owner }
import ./older_database { late_notice, upgrade }

with scenarios
with Keys, keys.KeyChecks = scenes.server_keys()

test "a notice from before the upgrade counts from its own day, until it's given a mailing day" {
  upgrade(before: :mailing_days, day: "2027-01-10", leases: [late_notice], () => {
    lease = "/leases/1"
    history = owner().get("{lease}/steps")
    expect history.json_at("items.0.mailed_on") == "null"
    expect history.json_at("items.0.mailing_recorded_by") == "null"
    expect next_step(lease) == (2, "2027-01-18")

    expect mail(new_manager("meg").client, lease, 1, "2027-01-09").status() == 200
    expect_first_allowed(lease, 2, "2027-01-20")
  })
}
