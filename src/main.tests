import keys
import server/access_test { Customer }
import server/request_search
import server/scenarios { anonymous }
import ./scenes { owner, with_desk, with_server, with_token }

with scenarios
with Keys, keys.KeyChecks = scenes.server_keys()

test "the owner signs in by their token, and a stranger doesn't" {
  with_server(() => {
    expect owner().get("/me").text_at("role") == "owner"
    expect anonymous().get("/me").status() == 401
    expect with_token("eve", "a guess at the owner's token").get("/me").status() == 401
  })
}

// A tenant with a case that was paid with credit to spare, one that's open, and a lease that ended.
fn set_up_tenant(name: Str) -> Customer {
  (tenant, manager) = (scenes.new_tenant(name), scenes.new_manager("manager of {name}").client)
  leases = ["A", "B", "C"].map(label => scenes.new_lease(tenant, "{name} {label}", "2026-12-01"))
  for lease in leases[..2] {
    _ = scenes.advance(owner(), lease, 1)
    _ = scenes.mail(manager, lease, 1, "2027-01-01")
    _ = manager.post(
      "{lease}/charges",
      "\{\"kind\":\"other\",\"cents\":5,\"memo\":\"{name}'s lock\"}",
    )
    _ = manager.post("{lease}/payments", "\{\"cents\":5,\"memo\":\"{name}'s check\"}")
  }

  payment_id = scenes.pay(manager, leases[0], 20_002).int_at("payment.id")
  _ = tenant.client.get("{leases[0]}/payments/{payment_id}")
  _ = owner().post("{leases[0]}/payments/{payment_id}/refund", `{"cents":2}`)
  _ = scenes.reverse_payment(manager, leases[1], 1, "{name}'s check bounced")
  _ = scenes.waive(manager, leases[1], 3, 1, "{name}'s lock was ours")
  expect tenant.client.get("{leases[1]}/waivers").int_at("items.size") == 1
  _ = scenes.move_out(manager, leases[2])

  Customer {
    people: [tenant.client],
    staff: [owner(), manager],
    staff_only: [
      "/managers",
      "/accounts/*",
      "/units",
      "/policy",
      "/due",
      "POST /leases/*",
      "POST PUT /tenants/*",
    ],
    refused: [
      (tenant.client, "POST PUT PATCH DELETE /*"),
      (manager, "PUT /policy"),
      (manager, "GET POST /managers"),
    ],
  }
}

// This finds each route by itself, including any that are added later.
test "each route keeps tenants apart, and none lets a tenant change anything" {
  set_time_limit(5m)
  access_test.run(with_desk, set_up_tenant)
}

test "no sequence of requests breaks a rule of the database's or gets a 500" (
  seed: request_search.Seed,
) {
  set_time_limit(5m)
  request_search.run(with_desk, seed, set_up_tenant, requests: 250)
}
