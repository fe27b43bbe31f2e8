// A reversal takes back all that a payment gave, and nothing else.
import keys
import tasks
import server/scenarios
import ./policy { Policy }
import ./scenes {
  balance_and_credit, case_statuses, debts, due_steps, get_receipt, id_in, new_lease, new_manager,
  new_tenant, next_step, owner, pay, refund, reverse_payment, shares, skip_to, step_on, usual_lease,
  with_desk,
}

with scenarios
with Keys, keys.KeyChecks = scenes.server_keys()

test "a reversed payment stays in the history, with its shares and who reversed it, when and why" {
  with_desk(() => {
    (meg, ann) = (new_manager("meg"), new_tenant("ann"))
    lease = new_lease(ann, "A1")
    paid = pay(owner(), lease, 13_000)
    for field in ["reversed_on", "reversed_by", "reversal_reason"] {
      expect paid.json_at("payment.{field}") == "null"
    }

    skip_to("2027-01-04")
    reversed = reverse_payment(meg.client, lease, 1, "No funds")
    expect reversed.status() == 200 and reversed.body == get_receipt(lease, 1).body
    expect shares(reversed) == shares(paid)

    seen = ann.client.get("{lease}/payments")
    expect seen.int_at("items.0.cents") == 13_000
    expect seen.text_at("items.0.reversed_on") == "2027-01-04"
    expect seen.int_at("items.0.reversed_by") == meg.id
    expect seen.text_at("items.0.reversal_reason") == "No funds"

    expect reverse_payment(owner(), lease, 1).text_at("code") == "already_reversed"
    expect refund(lease, 1, 3_000).text_at("code") == "wrong_amount"
    expect balance_and_credit(lease) == (10_000, 0)
  })
}

test "only staff reverse a payment, on its own lease and with a reason" {
  with_desk(() => {
    ann = new_tenant("ann")
    (lease, other_lease) = (new_lease(ann, "A1"), new_lease(ann, "A2"))
    id = pay(owner(), lease, 500).int_at("payment.id")
    expect reverse_payment(ann.client, lease, 1).status() == 403
    expect reverse_payment(owner(), lease, 2).status() == 404
    expect owner().post("{other_lease}/payments/{id}/reverse", `{"reason":"x"}`).status() == 404
    expect owner().post("{lease}/payments/{id}/reverse", `{}`).status() == 400
    for reason in ["", " \n", "\u{3000}", "x".repeat(1001)] {
      expect reverse_payment(owner(), lease, 1, reason).status() == 400
    }

    expect reverse_payment(owner(), lease, 1, "é".repeat(1000)).status() == 200
  })
}

test "the part that was refunded is owed as a new charge" {
  with_desk(() => {
    lease = usual_lease()
    _ = pay(owner(), lease, 15_000)
    skip_to("2027-01-02")
    expect refund(lease, 1, 5_000).status() == 200
    skip_to("2027-01-10")
    expect shares(reverse_payment(owner(), lease, 1)) == [(id_in(lease, 1), 10_000)]
    expect debts(lease) == ["10000 rent 2027-01-01", "5000 other 2027-01-10"]
    expect due_steps() == [1]
  })
}

test "other credit pays what's owed again in the owner's order, including the refund's charge" {
  with_desk(() => {
    scenes.set_policy(Policy {
      ..scenes.usual_policy(),
      payment_order: [:other, :late_fee, :lien_fee, :rent],
    })

    lease = usual_lease()
    for cents in [15_000, 6_000] { _ = pay(owner(), lease, cents) }
    _ = refund(lease, 1, 5_000)
    _ = reverse_payment(owner(), lease, 1)
    expect shares(get_receipt(lease, 2)) == [(id_in(lease, 2), 5_000), (id_in(lease, 1), 1_000)]
  })
}

test "a payment that has two shares of one charge gives both back" {
  with_desk(() => {
    lease = usual_lease()
    for cents in [4_000, 9_000] { _ = pay(owner(), lease, cents) }
    _ = reverse_payment(owner(), lease, 1)
    expect balance_and_credit(lease) == (1_000, 0)

    rent = id_in(lease, 1)
    expect shares(reverse_payment(owner(), lease, 2)) == [(rent, 6_000), (rent, 3_000)]
    expect balance_and_credit(lease) == (10_000, 0)
  })
}

test "a reversal changes no notice's sum or wait, and reopens no case but the latest" {
  with_desk(() => {
    lease = usual_lease()
    _ = pay(owner(), lease, 10_000)
    expect step_on("2027-02-07", lease, 1) == 10_000
    skip_to("2027-02-08")
    _ = reverse_payment(owner(), lease, 1)
    expect balance_and_credit(lease) == (20_000, 0)
    expect owner().get("{lease}/steps").int_at("items.0.balance_cents") == 10_000
    expect next_step(lease) == (2, "2027-02-18")

    skip_to("2027-02-09")
    expect shares(pay(owner(), lease, 10_000)) == [(id_in(lease, 1), 10_000)]
    expect case_statuses(lease) == ["cured"]
    expect scenes.advance(owner(), lease, 1).status() == 201

    skip_to("2027-02-10")
    _ = reverse_payment(owner(), lease, 2)
    expect case_statuses(lease) == ["cured", "open"]
    expect balance_and_credit(lease) == (20_000, 0)
    expect next_step(lease) == (2, "2027-02-20")
  })
}

test "a sale's proceeds are reversed once, even if two managers ask at once, and the sale stands" {
  set_time_limit(2m)
  with_desk(() => {
    lease = scenes.lease_with_lien()
    expect step_on("2027-03-13", lease, 5) == 30_000
    expect pay(owner(), lease, 50_000).int_at("payment.credit_cents") == 20_000

    replies = simulate(only: [], () => tasks.map_index(2, _ => reverse_payment(owner(), lease, 1)))
    [first, second] = replies.sorted_by(reply => reply.status()) else panic("two were sent")
    expect first.status() == 200
    expect second.status() == 409 and second.text_at("code") == "already_reversed"
    expect balance_and_credit(lease) == (30_000, 0)
    expect case_statuses(lease) == List.filled(5, Text("sold"))
    expect owner().get(lease).json_at("next_step") == "null"
  })
}

test "a reversal that's sent again under its key gets its receipt, even if a reply is lost" {
  with_desk(() => {
    lease = usual_lease()
    _ = pay(owner(), lease, 15_000)
    _ = refund(lease, 1, 5_000)
    client = owner().with_header("idempotency-key", "check 1041 bounced")
    _ = simulate(only: [:lost_reply], () => reverse_payment(client, lease, 1))
    expect reverse_payment(client, lease, 1).body == get_receipt(lease, 1).body
    expect balance_and_credit(lease) == (15_000, 0)
  })
}
