// Each of these plays a scene twice, with something different in Ann's account, and fails if Bo or
// a stranger is sent a byte that differs, by any route.
import keys
import server/scenarios { Reply, anonymous }
import server/two_worlds
import ./scenes { advance, charge, new_lease, new_tenant, owner, pay, with_desk }

with scenarios
with Keys, keys.KeyChecks = scenes.server_keys()

// Gives a lease that began on February 1 two of each kind of row, so that each list has a `next`.
fn add_history(lease: Str) -> Reply {
  expect advance(owner(), lease, 1).status() == 201
  expect scenes.mail(owner(), lease, 1, "2027-01-01").status() == 200
  payment_id = pay(owner(), lease, 20_005).int_at("payment.id")
  expect owner().post("{lease}/payments/{payment_id}/refund", `{"cents":5}`).status() == 200
  expect scenes.reverse_payment(owner(), lease, 1).status() == 200
  expect charge(owner(), lease, "late_fee", 700).status() == 201
  for position in [1, 2] {
    expect scenes.waive(owner(), lease, position, 9).status() == 200
  }

  pay(owner(), lease, 300)
}

// The first page of each of a lease's lists, which has a `next` if there's more.
fn short_pages(lease: Str) -> List<Text> {
  ["charges", "payments", "steps", "waivers"].map(list => "{lease}/{list}?limit=1")
}

test "a tenant can't tell whether another was charged, paid, was sent a notice or moved out" {
  set_time_limit(5m)
  two_worlds.run(with_desk, worlds => {
    (ann, bo) = (new_tenant("ann"), new_tenant("bo"))
    (anns, bos) = (new_lease(ann, "A1", "2026-12-01"), new_lease(bo, "B1", "2026-12-01"))
    _ = worlds.secretly(owner: ann.client, outsiders: [bo.client, anonymous()], () => {
      payment = add_history(anns)
      expect scenes.move_out(owner(), anns).status() == 200
      payment
    })

    // Bo's rows come after Ann's, where a shared counter would show in their ids.
    _ = add_history(bos)
    worlds.also_get(short_pages(anns) + short_pages(bos))
  })
}

test "a tenant can't tell whether another has a lease, or what their name and address are" {
  set_time_limit(5m)
  two_worlds.run(with_desk, worlds => {
    (bo, ann) = (new_tenant("bo"), new_tenant("ann"))
    _ = new_lease(bo, "B1")
    _ = worlds.secretly(owner: ann.client, outsiders: [bo.client, anonymous()], () => {
      _ = owner().put("/tenants/{ann.id}", `{"name":"Ann Lee","address":"2 Elm Road"}`)
      owner().get(new_lease(ann, "A1"))
    })

    worlds.also_get([
      "/leases?limit=1",
      "/leases?tenant_id={ann.id}",
      "/leases?unit_id=2",
      "/tenants?limit=1",
    ])
  })
}
