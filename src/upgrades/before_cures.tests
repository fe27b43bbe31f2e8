// Rows that were saved before a payment named its step, a token named who gave it, or labels had to
// differ by more than case and spaces.
import json
import keys
import sql
import server/scenarios
import ../scenes { balance_and_lockout, case_statuses, owner, pay }
import ./older_database { History, lien, upgrade }

with scenarios
with Keys, keys.KeyChecks = scenes.server_keys()

const notice_in_february: History = [("02-05", :rent), ("02-11", :step(1))]
const notice_in_january: History = [("01-05", :rent), ("01-11", :step(1))]

const leases: List<History> = [
  // Lease 1 paid all but a cent.
  lien + [("03-01", :rent), ("03-01", :pay(29_999))],

  // Lease 2 paid after each notice.
  notice_in_february
    + [("02-12", :pay(5_000)), ("02-22", :step(2)), ("02-23", :fee(2_000)), ("02-24", :pay(3_000))],

  // Leases 3 to 5 paid on their notice's own day.
  [("02-05", :rent), ("02-11", :pay(6_000)), ("02-11", :step(1))],
  notice_in_february + [("02-11", :fee(2_000)), ("02-11", :pay(1_000)), ("02-11", :pay(9_000))],
  notice_in_february + [("02-11", :fee(10_000)), ("02-11", :pay(10_000))],

  // Leases 6 to 8 paid between their final notice and their lockout.
  notice_in_january
    + [("01-22", :step(2)), ("01-25", :pay(6_000))]
    + [("02-05", :rent), ("02-06", :step(3)), ("02-07", :pay(4_000))],
  notice_in_january
    + [("01-22", :pay(3_000)), ("01-22", :step(2)), ("01-22", :pay(2_000))]
    + [("02-05", :rent), ("02-06", :step(3))],
  notice_in_january
    + [("01-22", :step(2)), ("02-05", :rent), ("02-06", :pay(10_000)), ("02-11", :step(3))],
]

test "a tenant whom an older build left locked out for one cent is let back in" {
  labels: List<sql.Statement> = ["update unit set label = (array['A1', 'a1'])[id] where id <= 2"]
  upgrade(before: :cures, day: "2027-03-01", leases: leases, rows: labels, () => {
    units = owner().get("/units")
    expect units.text_at("items.0.label") == "A1" and units.text_at("items.1.label") == "a1"
    scenes.expect_fresh_start_for_one_cent("/leases/1")
  })
}

test "older payments count toward the latest notice's sum, if they came after it" {
  upgrade(before: :cures, day: "2027-03-01", leases: leases, () => {
    _ = pay(owner(), "/leases/2", 1_999)
    expect case_statuses("/leases/2") == ["open", "open"]
    _ = pay(owner(), "/leases/2", 1)
    expect case_statuses("/leases/2") == ["cured", "cured"]
  })
}

test "an older payment on a step's own day counts only if the step's sum shows that it was later" {
  upgrade(before: :cures, day: "2027-03-01", leases: leases, () => {
    expect case_statuses("/leases/3") == ["open"]
    expect case_statuses("/leases/4") == ["cured"]

    // The notice would name the same sum if the fee and the payment had both come before it.
    expect case_statuses("/leases/5") == ["open"]
  })
}

test "older payments from between the latest notice and the lockout count too" {
  upgrade(before: :cures, day: "2027-03-01", leases: leases, () => {
    for lease in ["/leases/6", "/leases/8"] {
      expect case_statuses(lease)[0] == "cured" and balance_and_lockout(lease) == (10_000, false)
    }

    // Of the two payments on the notice's own day, its sum shows that just the $20 came later.
    _ = pay(owner(), "/leases/7", 4_999)
    expect case_statuses("/leases/7")[0] == "open"
    _ = pay(owner(), "/leases/7", 1)
    expect case_statuses("/leases/7")[0] == "cured"
  })
}

test "an older token keeps working, whoever is revoked" {
  tokens: List<sql.Statement> = [
    "update account set token_hash = sha256('anns-token-from-an-older-build') where id = 2",
    """
      insert into account (name, role, token_hash)
      values ('Meg', 'manager', sha256('megs-token-from-an-older-build'))
      """,
  ]

  upgrade(before: :cures, day: "2027-03-01", rows: tokens, () => {
    clients =
      ["meg", "ann"].map(name => scenes.with_token(name, "{name}s-token-from-an-older-build"))
    expect clients.map(client => client.get("/me").status()) == [200, 200]
    revoked = owner().delete("/accounts/3/token")
    expect revoked.status() == 200 and revoked.json_at("signed_out") == "[]"
    expect clients.map(client => client.get("/me").status()) == [401, 200]
  })
}

test "older units whose labels clash can each be rented, and no more like them can be added" {
  units: List<sql.Statement> = [
    "insert into unit (label, rent_cents) values ('A1', 1), ('a1', 1), ('A1 ', 1)",
  ]
  upgrade(before: :cures, day: "2027-03-01", rows: units, () => {
    for i, label in ["A1", "a1", "A1 "] {
      body = json.object().put("unit_id", i + 1).put("tenant_id", 2).finish()
      expect owner().post("/leases", body).text_at("unit") == label
      expect scenes.post_unit(label).status() == 409
        and scenes.post_unit(" {label}").status() == 409
    }
  })
}
