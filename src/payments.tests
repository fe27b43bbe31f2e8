import json
import keys
import tasks
import server/scenarios
import ./policy { Policy }
import ./scenes {
  balance_and_credit, charge, get_receipt, id_in, new_lease, new_manager, new_tenant, owner, pay,
  shares, skip_to, usual_lease, with_desk,
}

with scenarios
with Keys, keys.KeyChecks = scenes.server_keys()

test "a partial payment is split in the order that the owner has set by then" {
  with_desk(() => {
    lease = new_lease(new_tenant("ann"), "A1", starts_on: "2026-12-01")
    (december, january) = (id_in(lease, 1), id_in(lease, 2))
    other = charge(owner(), lease, "other", 700).int_at("id")
    late_fee = charge(owner(), lease, "late_fee", 2_000).int_at("id")
    expect shares(pay(owner(), lease, 12_501))
      == [(late_fee, 2_000), (december, 10_000), (january, 501)]

    scenes.set_policy(Policy {
      ..scenes.usual_policy(),
      payment_order: [:other, :late_fee, :lien_fee, :rent],
    })

    expect shares(pay(owner(), lease, 701)) == [(other, 700), (january, 1)]
    expect balance_and_credit(lease) == (9_498, 0)
  })
}

test "an overpayment is credit, and later charges use the oldest credit first" {
  with_desk(() => {
    lease = usual_lease()
    expect pay(owner(), lease, 13_000).int_at("payment.credit_cents") == 3_000
    expect shares(pay(owner(), lease, 9_000)).is_empty()
    expect charge(owner(), lease, "other", 500).int_at("unpaid_cents") == 0
    expect balance_and_credit(lease) == (0, 11_500)

    skip_to("2027-02-01")
    (january, fee, february) = (id_in(lease, 1), id_in(lease, 2), id_in(lease, 3))
    expect shares(get_receipt(lease, 1)) == [(january, 10_000), (fee, 500), (february, 2_500)]
    expect shares(get_receipt(lease, 2)) == [(february, 7_500)]
    skip_to("2027-03-01")
    expect balance_and_credit(lease) == (8_500, 0)
  })
}

test "only staff record a payment, and only that tenant sees it" {
  with_desk(() => {
    (meg, ann, bo) = (new_manager("meg"), new_tenant("ann"), new_tenant("bo"))
    (anns, bos) = (new_lease(ann, "A1"), new_lease(bo, "B1"))
    expect pay(ann.client, anns, 100).status() == 403
    expect pay(meg.client, anns, -100).status() == 400
    expect pay(meg.client, anns, 100).status() == 201

    expect ann.client.get("{anns}/payments").int_at("items.0.recorded_by") == meg.id
    expect bo.client.get("{anns}/payments").status() == 404
    expect ann.client.get("{anns}/payments/{id_in(anns, 1)}").status() == 200
    expect bo.client.get("{bos}/payments/{id_in(anns, 1)}").status() == 404
  })
}

test "a payment's memo has up to 1,000 characters, and may be empty" {
  with_desk(() => {
    lease = usual_lease()
    for (size, status) in [(0, 201), (1000, 201), (1001, 400)] {
      body = json.object().put("cents", 1).put("memo", "é".repeat(size)).finish()
      expect owner().post("{lease}/payments", body).status() == status
    }
  })
}

test "payments and a fee that arrive at once lose no cent" {
  with_desk(() => {
    lease = usual_lease()
    statuses = simulate(only: [], () => tasks.map_index(4, i => {
      if i == 0 { return charge(owner(), lease, "late_fee", 1_500).status() }
      pay(owner(), lease, 4_000).status()
    }))

    expect statuses.all(status => status == 201)
    expect balance_and_credit(lease) == (0, 500)
  })
}

test "a payment that's sent again under its key is recorded once, even if a reply is lost" {
  with_desk(() => {
    lease = usual_lease()
    client = owner().with_header("idempotency-key", "check 1041")
    _ = simulate(only: [:lost_reply], () => pay(client, lease, 4_000))
    expect pay(client, lease, 4_000).status() == 201
    expect balance_and_credit(lease) == (6_000, 0)
  })
}

test "what's left of a payment is refunded once, even if two managers ask at once" {
  with_desk(() => {
    ann = new_tenant("ann")
    (lease, other_lease) = (new_lease(ann, "A1"), new_lease(ann, "A2"))
    id = pay(owner(), lease, 13_000).int_at("payment.id")
    (path, body) = ("{lease}/payments/{id}/refund", `{"cents":3000}`)
    expect ann.client.post(path, body).status() == 403
    expect owner().post("{other_lease}/payments/{id}/refund", body).status() == 404
    expect owner().post(path, `{"cents":3001}`).text_at("code") == "wrong_amount"

    statuses = simulate(only: [], () => tasks.map_index(2, _ => owner().post(path, body).status()))
    expect statuses.sorted() == [200, 409]
    expect get_receipt(lease, 1).int_at("payment.refunded_cents") == 3_000
    expect balance_and_credit(lease) == (0, 0)
  })
}
