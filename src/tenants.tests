import json
import keys
import server/scenarios
import ./scenes { new_manager, new_tenant, owner, with_server }

with scenarios
with Keys, keys.KeyChecks = scenes.server_keys()

test "staff see every tenant, and a tenant only themselves" {
  with_server(() => {
    (meg, ann, bo) = (new_manager("meg").client, new_tenant("ann"), new_tenant("bo"))
    expect meg.get("/tenants").int_at("items.size") == 2
    expect ann.client.get("/tenants").int_at("items.size") == 1
    expect ann.client.get("/tenants/{ann.id}").text_at("address") == "1 ann Street"
    expect ann.client.get("/tenants/{bo.id}").status() == 404
  })
}

test "staff change a tenant's details, and nobody else's" {
  with_server(() => {
    (meg, ann) = (new_manager("meg"), new_tenant("ann"))
    moved = `{"name":"Ann Lee","address":"2 Elm Road"}`
    expect ann.client.put("/tenants/{ann.id}", moved).status() == 403
    expect meg.client.put("/tenants/1", moved).status() == 404
    expect meg.client.put("/tenants/{ann.id}", `{"name":"Ann","address":" "}`).status() == 400
    expect meg.client.put("/tenants/{ann.id}", moved).status() == 200
    expect ann.client.get("/tenants/{ann.id}").text_at("address") == "2 Elm Road"
  })
}

test "a name has up to 200 characters, and an address up to 1,000 that aren't all blank" {
  with_server(() => {
    for (name, address, status) in [
      ("é".repeat(200), "é".repeat(1000), 201),
      ("é".repeat(201), "1 Elm", 400),
      ("Ann", "é".repeat(1001), 400),
      ("Ann", " ", 400),
    ] {
      body = json.object().put("name", name).put("address", address).finish()
      expect owner().post("/tenants", body).status() == status
    }
  })
}
