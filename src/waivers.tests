// A waiver forgives part of a charge, for good.
import keys
import server/scenarios
import ./scenes {
  balance_and_credit, balance_and_lockout, case_statuses, charge, id_in, new_lease, new_manager,
  new_tenant, owner, pay, skip_to, usual_lease, waive, with_desk,
}

with scenarios
with Keys, keys.KeyChecks = scenes.server_keys()

test "a charge shows its total waived, and only its tenant and staff see each waiver" {
  with_desk(() => {
    (meg, ann, bo) = (new_manager("meg"), new_tenant("ann"), new_tenant("bo"))
    lease = new_lease(ann, "A1")
    _ = charge(owner(), lease, "late_fee", 2_000)
    skip_to("2027-01-02")
    _ = waive(meg.client, lease, 2, 500, "First time")
    waived = waive(owner(), lease, 2, 300)
    expect waived.status() == 200 and waived.int_at("cents") == 2_000
    expect waived.int_at("waived_cents") == 800 and waived.int_at("unpaid_cents") == 1_200

    seen = ann.client.get("{lease}/waivers")
    expect seen.int_at("items.0.id") == id_in(lease, 1)
    expect seen.int_at("items.0.charge_id") == id_in(lease, 2)
    expect seen.int_at("items.0.cents") == 500 and seen.int_at("items.1.cents") == 300
    expect seen.text_at("items.0.reason") == "First time"
    expect seen.text_at("items.0.waived_on") == "2027-01-02"
    expect seen.int_at("items.0.waived_by") == meg.id
    expect bo.client.get("{lease}/waivers").status() == 404
  })
}

test "a waiver needs the right rank, its own lease, a reason and an amount that's unpaid" {
  with_desk(() => {
    (meg, ann) = (new_manager("meg").client, new_tenant("ann"))
    (lease, other_lease) = (new_lease(ann, "A1"), new_lease(ann, "A2"))
    _ = pay(owner(), lease, 4_000)
    expect waive(ann.client, lease, 1, 1).status() == 403
    expect waive(meg, lease, 1, 1).status() == 403
    expect waive(owner(), lease, 2, 1).status() == 404
    elsewhere = "{other_lease}/charges/{id_in(lease, 1)}/waive"
    expect owner().post(elsewhere, `{"cents":1,"reason":"x"}`).status() == 404
    for cents in [0, -1] { expect waive(owner(), lease, 1, cents).status() == 400 }
    for reason in ["", " ", "x".repeat(1001), "a\u{0}b"] {
      expect waive(owner(), lease, 1, 1, reason).status() == 400
    }

    expect waive(owner(), lease, 1, 6_001).text_at("code") == "wrong_amount"
    expect waive(owner(), lease, 1, 6_000).int_at("unpaid_cents") == 0
  })
}

test "a mistyped fee that credit has paid is waived once that payment is reversed" {
  with_desk(() => {
    lease = usual_lease()
    _ = pay(owner(), lease, 60_000)
    _ = charge(owner(), lease, "other", 200_000)
    refused = waive(owner(), lease, 2, 198_000)
    expect refused.status() == 409 and refused.text_at("code") == "wrong_amount"

    expect scenes.reverse_payment(owner(), lease, 1).status() == 200
    expect waive(owner(), lease, 2, 198_000).status() == 200
    expect pay(owner(), lease, 60_000).status() == 201
    expect balance_and_credit(lease) == (0, 48_000)
  })
}

test "a waiver on an ended lease is recorded once under its key, even if a reply is lost" {
  with_desk(() => {
    lease = usual_lease()
    expect scenes.move_out(owner(), lease).status() == 200
    client = owner().with_header("idempotency-key", "half of January")
    _ = simulate(only: [:lost_reply], () => waive(client, lease, 1, 5_000))
    expect waive(client, lease, 1, 5_000).status() == 200
    expect balance_and_credit(lease) == (5_000, 0)
  })
}

test "waiving all that's owed closes the case, and the waivers outlast a reversal" {
  with_desk(() => {
    lease = scenes.lease_with_lien()
    scenes.pay_on("2027-02-11", lease, 6_000)
    _ = waive(owner(), lease, 2, 10_000)
    expect balance_and_lockout(lease) == (4_000, true)
    _ = waive(owner(), lease, 1, 4_000)
    expect case_statuses(lease)[0] == "paid" and balance_and_lockout(lease) == (0, false)

    skip_to("2027-02-16")
    _ = scenes.reverse_payment(owner(), lease, 1)
    expect scenes.debts(lease) == ["6000 rent 2027-01-01"]
    expect case_statuses(lease)[0] == "open" and scenes.due_steps() == [3]
    skip_to("2027-03-01")
    expect balance_and_lockout(lease) == (16_000, false)
  })
}

test "a waiver counts toward a notice's sum only on a charge that was added before the notice" {
  with_desk(() => {
    lease = usual_lease()
    meg = new_manager("meg").client
    skip_to("2027-01-07")
    _ = charge(meg, lease, "late_fee", 2_000)
    expect scenes.advance(meg, lease, 1).int_at("balance_cents") == 12_000
    _ = charge(meg, lease, "other", 1_500)
    (rent, late_fee, other) = (1, 2, 3)

    skip_to("2027-01-08")
    expect waive(meg, lease, late_fee, 1_000).status() == 200
    expect waive(meg, lease, other, 500).status() == 200
    _ = pay(meg, lease, 10_999)
    expect waive(meg, lease, rent, 1).status() == 403
    expect case_statuses(lease) == ["open"]

    expect waive(owner(), lease, rent, 1).status() == 200
    expect case_statuses(lease) == ["cured"] and balance_and_credit(lease) == (1_000, 0)
    too_much = waive(meg, lease, other, 1_001)
    expect too_much.status() == 409 and too_much.text_at("code") == "wrong_amount"

    ann = scenes.tenant_of(lease)
    expect ann.get("{lease}/waivers").int_at("items.size") == 3
    expect waive(ann, lease, other, 1).status() == 403
    expect scenes.reverse_payment(ann, lease, 1).status() == 403
    expect new_tenant("bo").client.get("{lease}/waivers").status() == 404
  })
}

test "a waiver from before the latest notice doesn't count toward its sum, even on the same day" {
  with_desk(() => {
    lease = usual_lease()
    scenes.advance_through(lease, 1)
    skip_to("2027-01-18")
    _ = waive(owner(), lease, 1, 6_000)
    expect scenes.advance(owner(), lease, 2).int_at("balance_cents") == 4_000
    _ = pay(owner(), lease, 3_999)
    expect case_statuses(lease) == ["open", "open"]
  })
}
