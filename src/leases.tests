import json
import keys
import tasks
import server/scenarios { Reply, TestClient }
import ./scenes {
  new_lease, new_manager, new_tenant, new_unit, owner, usual_lease, with_desk, with_server,
}

with scenarios
with Keys, keys.KeyChecks = scenes.server_keys()

fn rent(client: TestClient, unit_id: Int, tenant_id: Int, starts_on: Str = "2027-01-01") -> Reply {
  body = json.object().put("unit_id", unit_id).put("tenant_id", tenant_id)
  client.post("/leases", body.put("starts_on", starts_on).finish())
}

test "a lease starts today at the unit's rent, unless it says otherwise" {
  with_desk(() => {
    (ann, _, _) = (new_tenant("ann"), new_unit("A1"), new_unit("A2"))
    plain = owner().post("/leases", `{"unit_id":1,"tenant_id":2}`)
    expect plain.text_at("starts_on") == "2027-01-01" and plain.int_at("rent_cents") == 10_000
    expect plain.text_at("unit") == "A1" and plain.text_at("tenant") == "ann"

    _ = owner().post("/leases", `{"unit_id":2,"tenant_id":2,"rent_cents":750}`)
    expect ann.client.get("/leases?unit_id=2").int_at("items.0.rent_cents") == 750
  })
}

test "a lease needs a policy, a unit, a tenant and a start within a year" {
  with_server(() => {
    (meg, ann, unit_id) = (new_manager("meg"), new_tenant("ann"), new_unit("A1"))
    expect rent(meg.client, unit_id, ann.id).text_at("code") == "no_policy"
    scenes.set_policy(scenes.usual_policy())

    expect rent(ann.client, unit_id, ann.id).status() == 403
    expect rent(meg.client, 99, ann.id).status() == 404
    expect rent(meg.client, unit_id, meg.id).status() == 404
    for starts_on in ["2025-12-30", "2028-01-03", "9999-12-31"] {
      expect rent(meg.client, unit_id, ann.id, starts_on).text_at("code") == "bad_start"
    }

    expect rent(meg.client, unit_id, ann.id, "2025-12-31").status() == 201
  })
}

test "when two managers rent a unit at once, only one tenant gets it" {
  with_desk(() => {
    managers = [new_manager("meg").client, new_manager("max").client]
    (tenant_ids, unit_id) = ([new_tenant("ann").id, new_tenant("bo").id], new_unit("A1"))
    statuses = tasks.map_index(2, i => rent(managers[i], unit_id, tenant_ids[i]).status())
    expect statuses.sorted() == [201, 409]
  })
}

test "a tenant sees only their own leases" {
  with_desk(() => {
    (ann, bo) = (new_tenant("ann"), new_tenant("bo"))
    (anns, bos) = (new_lease(ann, "A1"), new_lease(bo, "B1"))
    expect owner().get("/leases").int_at("items.size") == 2
    expect ann.client.get("/leases").int_at("items.size") == 1
    expect ann.client.get("/leases?tenant_id={bo.id}").int_at("items.size") == 0
    expect ann.client.get(anns).status() == 200 and ann.client.get(bos).status() == 404
  })
}

test "moving out stops the rent and the case, keeps the debt and frees the unit" {
  with_desk(() => {
    (ann, bo) = (new_tenant("ann"), new_tenant("bo"))
    lease = new_lease(ann, "A1")
    scenes.advance_through(lease, 1)
    expect owner().get("/units?vacant=true").int_at("items.size") == 0
    expect owner().get("/units?vacant=false").int_at("items.size") == 1
    expect scenes.move_out(ann.client, lease).status() == 403
    expect scenes.move_out(owner(), lease).text_at("ended_on") == "2027-01-07"
    expect scenes.move_out(owner(), lease).text_at("code") == "lease_ended"

    scenes.skip_to("2027-02-20")
    expect owner().get(lease).int_at("balance_cents") == 10_000
    expect owner().get("/due").int_at("items.size") == 0
    expect scenes.advance(owner(), lease, 2).text_at("code") == "lease_ended"
    expect owner().get("{lease}/steps").text_at("items.0.case_status") == "moved_out"

    expect owner().get("/units?vacant=true").text_at("items.0.label") == "A1"
    expect rent(owner(), 1, bo.id, "2027-01-06").text_at("code") == "unit_taken"
    expect rent(owner(), 1, bo.id, "2027-01-07").status() == 201
    expect bo.client.get(lease).status() == 404
  })
}

test "a move-out takes no body or an empty object, and refuses a date" {
  with_desk(() => {
    lease = usual_lease()
    other = new_lease(new_tenant("bo"), "B1")
    scenes.skip_to("2027-01-07")
    for body in [`{"ended_on": "2027-02-01"}`, `{"ended_on": "2027-01-07"}`, "nonsense"] {
      expect owner().post("{lease}/move-out", body).status() == 400
      expect owner().get(lease).json_at("ended_on") == "null"
    }

    expect owner().post("{lease}/move-out", `{}`).text_at("ended_on") == "2027-01-07"
    expect scenes.move_out(owner(), other).text_at("ended_on") == "2027-01-07"
  })
}

test "a lease that's ended before it starts is never charged" {
  with_desk(() => {
    lease = new_lease(new_tenant("ann"), "A1", starts_on: "2027-01-10")
    expect scenes.move_out(owner(), lease).status() == 200
    scenes.skip_to("2027-01-11")
    expect scenes.pay(owner(), lease, 1).int_at("payment.credit_cents") == 1
  })
}

test "only the owner records the move-out of a tenant who is locked out" {
  with_desk(() => {
    (meg, lease) = (new_manager("meg").client, usual_lease())
    scenes.advance_through(lease, 4)
    before = owner().get(lease)
    expect before.json_at("is_locked_out") == "true" and before.json_at("ended_on") == "null"
    expect scenes.move_out(meg, lease).status() == 403
    expect owner().get(lease).body == before.body

    expect scenes.move_out(owner(), lease).text_at("ended_on") == "2027-02-10"
    expect scenes.case_statuses(lease) == List.filled(4, Text("moved_out"))
  })
}

test "a manager records the move-out of a tenant who has only had notices" {
  with_desk(() => {
    (meg, lease) = (new_manager("meg").client, usual_lease())
    scenes.advance_through(lease, 2)
    expect scenes.move_out(meg, lease).text_at("ended_on") == "2027-01-18"
  })
}

test "a manager records a move-out once a mailing day has lapsed the lockout" {
  with_desk(() => {
    (lease, meg) = (scenes.lease_with_lien(), new_manager("meg").client)
    scenes.skip_to("2027-02-11")
    expect scenes.move_out(meg, lease).status() == 403
    expect scenes.mail(meg, lease, 2, "2027-01-19").status() == 200
    expect scenes.move_out(meg, lease).status() == 200
    expect scenes.case_statuses(lease) == List.filled(4, Text("moved_out"))
    expect scenes.lapsed_steps(lease) == [3, 4] and scenes.balance_and_credit(lease) == (20_000, 0)
  })
}

test "a manager can still end a locked-out lease by the sale" {
  with_desk(() => {
    (meg, lease) = (new_manager("meg").client, usual_lease())
    scenes.advance_through(lease, 4)
    scenes.skip_to("2027-03-13")
    expect scenes.advance(meg, lease, 5).text_at("case_status") == "sold"
  })
}
