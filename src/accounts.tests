import keys
import tasks
import server/scenarios { TestClient, wait }
import ./scenes {
  give_token, hand_token, new_lease, new_manager, new_tenant, owner, pay, usual_lease, with_desk,
  with_server,
}

with scenarios
with Keys, keys.KeyChecks = scenes.server_keys()

test "only the owner adds and lists managers" {
  with_server(() => {
    (meg, _) = (new_manager("meg").client, new_tenant("ann"))
    expect meg.get("/me").text_at("role") == "manager"
    expect meg.post("/managers", `{"name":"max"}`).status() == 403
    expect meg.get("/managers").status() == 403
    expect owner().get("/managers").json_at("items") == `[{"id":2,"name":"meg","role":"manager"}]`
  })
}

test "staff hand out and revoke tokens only for those below them" {
  with_server(() => {
    (meg, max, ann) = (new_manager("meg").client, new_manager("max"), new_tenant("ann"))
    for id in [1, max.id] {
      expect give_token(meg, id).status() == 404
      expect meg.delete("/accounts/{id}/token").status() == 404
    }

    expect give_token(owner(), 1).status() == 404
    expect give_token(ann.client, ann.id).status() == 403

    expect give_token(meg, ann.id).status() == 201
    expect ann.client.get("/me").status() == 401
    expect owner().delete("/accounts/{max.id}/token").status() == 200
    expect max.client.get("/me").status() == 401
  })
}

test "a payment that's still being sent when its manager's token is revoked isn't saved" {
  with_desk(() => {
    (meg, lease) = (new_manager("meg"), usual_lease())
    (payment, _) = tasks.all(
      () => pay(meg.client.with_slow_body(2s), lease, 10_000),
      () => {
        wait(500ms)
        expect owner().delete("/accounts/{meg.id}/token").status() == 200
        expect owner().get(lease).int_at("balance_cents") == 10_000
      },
    )

    expect owner().get(lease).int_at("balance_cents") == 10_000
    expect payment.status() == 401
  })
}

// Each change that a manager can make, with the status that it gets when it goes through. Lease 1
// is overdue, lease 2 has credit, lease 3 has had a notice, a payment and a fee, and unit 4 is
// vacant.
const managers_changes: List<(Text, Text, Text, Int)> = [
  ("POST", "/tenants", `{"name":"Bo","address":"2 Elm Road"}`, 201),
  ("PUT", "/tenants/2", `{"name":"Ann","address":"2 Elm Road"}`, 200),
  ("POST", "/accounts/2/token", `{}`, 201),
  ("DELETE", "/accounts/2/token", `{}`, 200),
  ("POST", "/units", `{"label":"B1","rent_cents":1}`, 201),
  ("POST", "/leases", `{"unit_id":4,"tenant_id":2}`, 201),
  ("POST", "/leases/1/charges", `{"kind":"other","cents":1}`, 201),
  ("POST", "/leases/1/payments", `{"cents":1}`, 201),
  ("POST", "/leases/1/steps", `{"number":1}`, 201),
  ("POST", "/leases/2/payments/2000000001/refund", `{"cents":5}`, 200),
  ("POST", "/leases/2/move-out", `{}`, 200),
  ("POST", "/leases/3/steps/3000000001/mailed", `{"mailed_on":"2027-01-01"}`, 200),
  ("POST", "/leases/3/payments/3000000001/reverse", `{"reason":"Bounced"}`, 200),
  ("POST", "/leases/3/charges/3000000003/waive", `{"cents":1,"reason":"Goodwill"}`, 200),
]

// Sends them all at once, and returns their statuses.
fn send_each_change(manager: TestClient) -> List<Int> {
  tasks.map_index(managers_changes.size, i => {
    (method, path, body, _) = managers_changes[i]
    manager.call(method, path, body).status()
  })
}

test "any change that's still being sent is refused once its token is revoked or replaced" {
  (method, status) = each(("DELETE", 200), ("POST", 201))
  with_desk(() => {
    (ann, meg, max) = (new_tenant("ann"), new_manager("meg"), new_manager("max"))
    _ = new_lease(ann, "A1", starts_on: "2026-12-01")
    _ = pay(owner(), new_lease(ann, "A2"), 10_005)
    noticed = new_lease(ann, "A3", starts_on: "2026-12-01")
    _ = scenes.advance(owner(), noticed, 1)
    _ = pay(owner(), noticed, 1)
    _ = scenes.charge(owner(), noticed, "other", 1)
    _ = scenes.new_unit("A4")

    (megs, maxs, _) = tasks.all(
      () => send_each_change(meg.client.with_slow_body(1s)),
      () => send_each_change(max.client.with_slow_body(2s)),
      () => {
        wait(200ms)
        expect owner().call(method, "/accounts/{meg.id}/token", "").status() == status
      },
    )

    expect megs == List.filled(managers_changes.size, 401)
    expect maxs == managers_changes.map(change => change.3)
  })
}

// Returns the JSON of those who were signed out.
fn revoke(staff: TestClient, id: Int) -> Text {
  reply = staff.delete("/accounts/{id}/token")
  expect reply.status() == 200
  reply.json_at("signed_out")
}

fn sign_in_statuses(clients: [TestClient]) -> List<Int> {
  clients.map(client => client.get("/me").status())
}

test "a dismissed manager can't read accounts with the tokens that they handed out" {
  with_server(() => {
    (meg, ned) = (new_manager("meg"), new_manager("ned"))
    (a, b, c) = (new_tenant("ann").id, new_tenant("bo").id, new_tenant("cy").id)
    (cy, ann, _) = (hand_token(meg.client, c), hand_token(meg.client, a), hand_token(meg.client, b))
    bo = hand_token(ned.client, b)
    _ = hand_token(owner(), meg.id)
    expect sign_in_statuses([ann, bo, cy]) == [200, 200, 200]

    revoked = owner().delete("/accounts/{meg.id}/token")
    expect sign_in_statuses([ann, bo, cy]) == [401, 200, 401]
    expect revoked.status() == 200 and revoked.json_at("signed_out") == "[{a},{c}]"

    expect revoke(owner(), meg.id) == "[]"
    _ = hand_token(owner(), meg.id)
    expect sign_in_statuses([ann, bo, cy]) == [401, 200, 401]
  })
}

// Positions in a list of people: the owner, two managers and three tenants.
type Giver = Int where 0 <= it <= 2
type Holder = Int where 1 <= it <= 5

data TokenChange { giver: Giver, holder: Holder, is_revocation: Bool }
type TokenChanges = List<TokenChange> where it.size <= 12

data Token { client: TestClient, giver: Giver, holder: Holder, works: Bool = true }

test "a token works until it's replaced or revoked, or its giver's is revoked" (
  changes: TokenChanges,
) {
  set_time_limit(5m)
  dismissals: List<TokenChange> = [
    TokenChange { giver: 0, holder: 1, is_revocation: true },
    TokenChange { giver: 0, holder: 2, is_revocation: true },
  ]

  with_server(() => {
    var people: List<scenes.Person> = [scenes.Person { id: 1, client: owner() }]
    var tokens = List<Token>()
    for holder in 1..=5 {
      people.push(if holder <= 2 { new_manager("{holder}") } else { new_tenant("{holder}") })
      tokens.push(Token { client: people[holder].client, giver: 0, holder })
    }

    for change in changes + dismissals {
      holder = change.holder
      may_act = holder > 2 and tokens.any(token => token.works and token.holder == change.giver)
      giver: Giver = if may_act { change.giver } else { 0 }

      var signed_out = List<Int>()
      for edit token in tokens {
        if token.works and change.is_revocation and token.giver == holder {
          signed_out.push(people[token.holder].id)
          token.works = false
        }

        if token.holder == holder { token.works = false }
      }

      if change.is_revocation {
        expect revoke(people[giver].client, people[holder].id) == json.encode(signed_out.sorted())
      } else {
        people[holder].client = hand_token(people[giver].client, people[holder].id)
        tokens.push(Token { client: people[holder].client, giver, holder })
      }

      expect sign_in_statuses(tokens.map(token => token.client))
        == tokens.map(token => if token.works { 200 } else { 401 })
    }
  })
}
