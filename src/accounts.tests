import keys
import tasks
import server/scenarios { wait }
import ./scenes { new_lease, new_manager, new_tenant, owner, pay, with_desk, with_server }

with scenarios
with Keys, keys.KeyChecks = scenes.server_keys()

test "only the owner adds and lists managers" {
  with_server(() => {
    (meg, _) = (new_manager("meg").client, new_tenant("ann"))
    expect meg.get("/me").text_at("role") == "manager"
    expect meg.post("/managers", `{"name":"max"}`).status() == 403
    expect meg.get("/managers").status() == 403
    expect owner().get("/managers").json_at("items") == `[{"id":2,"name":"meg","role":"manager"}]`
  })
}

test "staff hand out and revoke tokens only for those below them" {
  with_server(() => {
    (meg, max, ann) = (new_manager("meg").client, new_manager("max"), new_tenant("ann"))
    for id in [1, max.id] {
      expect meg.post("/accounts/{id}/token", "").status() == 404
      expect meg.delete("/accounts/{id}/token").status() == 404
    }

    expect owner().post("/accounts/1/token", "").status() == 404
    expect ann.client.post("/accounts/{ann.id}/token", "").status() == 403

    expect meg.post("/accounts/{ann.id}/token", "").status() == 201
    expect ann.client.get("/me").status() == 401
    expect owner().delete("/accounts/{max.id}/token").status() == 204
    expect max.client.get("/me").status() == 401
  })
}

test "a payment that's still being sent when its manager's token is revoked isn't saved" {
  with_desk(() => {
    (meg, lease) = (new_manager("meg"), new_lease(new_tenant("ann"), "A1"))
    (payment, _) = tasks.all(
      () => pay(meg.client.with_slow_body(2s), lease, 10_000),
      () => {
        wait(500ms)
        expect owner().delete("/accounts/{meg.id}/token").status() == 204
        expect owner().get(lease).int_at("balance_cents") == 10_000
      },
    )

    expect owner().get(lease).int_at("balance_cents") == 10_000
    expect payment.status() == 401
  })
}
