// Staff record the day that a notice was really mailed.
import keys
import server/scenarios { TestClient }
import ./scenes {
  balance_and_credit, case_statuses, mail, new_manager, owner, pay, pay_on, skip_to, step_on,
  with_server,
}

with scenarios
with Keys, keys.KeyChecks = scenes.server_keys()

fn lease_with_notice() -> Text {
  lease = scenes.lease_from_january()
  expect step_on("2027-01-07", lease, 1) == 10_000
  lease
}

// The tenant of `lease_with_notice`.
fn tenant() -> TestClient {
  scenes.with_token("ann", owner().post("/accounts/2/token", "").text_at("token"))
}

fn expect_bad_day(lease: Str, position: Int, day: Str) {
  seen_before = [owner().get(lease).body, owner().get("{lease}/steps").body]
  reply = mail(owner(), lease, position, day)
  expect reply.status() == 409 and reply.text_at("code") == "bad_mailing_day"
  expect [owner().get(lease).body, owner().get("{lease}/steps").body] == seen_before
}

test "a notice shows its mailing day and who recorded it, which are null until then" {
  with_server(() => {
    (lease, meg) = (lease_with_notice(), new_manager("meg"))
    history = owner().get("{lease}/steps")
    expect history.json_at("items.0.mailed_on") == "null"
    expect history.json_at("items.0.mailing_recorded_by") == "null"

    skip_to("2027-01-10")
    step = mail(meg.client, lease, 1, "2027-01-09")
    expect step.status() == 200 and step.text_at("taken_on") == "2027-01-07"
    expect step.text_at("mailed_on") == "2027-01-09"
    expect step.int_at("mailing_recorded_by") == meg.id
    expect owner().get("{lease}/steps").json_at("items.0") == step.body
  })
}

test "a mailing day is from the notice's own day through today, and can be corrected" {
  with_server(() => {
    (lease, meg) = (lease_with_notice(), new_manager("meg"))
    skip_to("2027-01-10")
    for day in ["2027-01-06", "2027-01-11", "0001-01-01", "9999-12-31"] {
      expect_bad_day(lease, 1, day)
    }

    expect mail(meg.client, lease, 1, "2027-02-30").status() == 400
    for body in [`{}`, `{"mailed_on":null}`] {
      expect meg.client.post("{lease}/steps/{scenes.id_in(lease, 1)}/mailed", body).status() == 400
    }

    expect mail(meg.client, lease, 1, "2027-01-10").text_at("mailed_on") == "2027-01-10"

    step = mail(owner(), lease, 1, "2027-01-07")
    expect step.text_at("mailed_on") == "2027-01-07" and step.int_at("mailing_recorded_by") == 1
  })
}

test "a payment from before the mailing day still counts toward the notice's sum" {
  with_server(() => {
    (lease, meg) = (lease_with_notice(), new_manager("meg").client)
    pay_on("2027-01-08", lease, 6_000)
    skip_to("2027-01-10")
    expect mail(meg, lease, 1, "2027-01-09").status() == 200
    expect scenes.charge(meg, lease, "other", 2_000).status() == 201
    expect owner().get("{lease}/steps").int_at("items.0.balance_cents") == 10_000

    expect pay(meg, lease, 4_000).status() == 201
    expect case_statuses(lease) == ["cured"] and balance_and_credit(lease) == (2_000, 0)
  })
}

test "only staff record a mailing day, and only for a notice of that lease" {
  with_server(() => {
    lease = scenes.lease_with_lien()
    expect mail(owner(), lease, 3, "2027-02-02").text_at("code") == "not_a_notice"
    expect mail(tenant(), lease, 1, "2027-01-07").status() == 403

    other = scenes.new_lease(scenes.new_tenant("bo"), "B1")
    path = "{other}/steps/{scenes.id_in(lease, 1)}/mailed"
    expect owner().post(path, `{"mailed_on":"2027-01-07"}`).status() == 404
    expect mail(owner(), lease, 5, "2027-02-10").status() == 404

    _ = step_on("2027-03-13", lease, 5)
    for position in 3..=5 {
      reply = mail(owner(), lease, position, "2027-03-13")
      expect reply.status() == 409 and reply.text_at("code") == "not_a_notice"
    }
  })
}

test "an ended lease takes a mailing day, and its tenant sees it" {
  with_server(() => {
    lease = lease_with_notice()
    skip_to("2027-01-09")
    expect owner().post("{lease}/move-out", "").status() == 200
    skip_to("2027-01-12")
    expect mail(new_manager("meg").client, lease, 1, "2027-01-08").status() == 200

    expect tenant().get("{lease}/steps").text_at("items.0.mailed_on") == "2027-01-08"
    expect balance_and_credit(lease) == (10_000, 0)
    expect owner().get(lease).json_at("next_step") == "null"
  })
}
