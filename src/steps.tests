import keys
import tasks
import server/scenarios
import ./scenes {
  advance, advance_through, new_lease, new_manager, new_tenant, owner, pay, skip_to, usual_lease,
  with_desk,
}

with scenarios
with Keys, keys.KeyChecks = scenes.server_keys()

fn refusal(lease: Str, number: Int) -> Text { advance(owner(), lease, number).text_at("code") }

test "each step is refused until its day, and none can be skipped or repeated" {
  scenes.with_two_liens(() => {
    lease = usual_lease()
    for i, (day_before, name) in [
      ("2027-01-06", "Late notice"),
      ("2027-01-17", "Final notice"),
      ("2027-02-01", "Lockout"),
      ("2027-02-09", "Lien filed"),
      ("2027-03-12", "Sale advertised"),
      ("2027-03-28", "Sale"),
    ] {
      skip_to(day_before)
      expect refusal(lease, i + 1) == if i == 0 { "not_overdue" } else { "still_waiting" }
      skip_to(scenes.step_days[i])
      expect refusal(lease, i) == "not_next" and refusal(lease, i + 2) == "not_next"
      expect advance(owner(), lease, i + 1).text_at("name") == name
    }

    // The sale ends the lease, and its rent. The proceeds are recorded as a payment.
    expect refusal(lease, 7) == "lease_ended"
    skip_to("2027-04-02")
    expect pay(owner(), lease, 45_000).int_at("payment.credit_cents") == 15_000
    expect owner().get(lease).text_at("ended_on") == "2027-03-29"
    expect owner().get("{lease}/steps").text_at("items.5.case_status") == "sold"
  })
}

test "a notice records its day, balance and address, and only that tenant sees it" {
  with_desk(() => {
    (meg, ann, bo) = (new_manager("meg"), new_tenant("ann"), new_tenant("bo"))
    lease = new_lease(ann, "A1", starts_on: "2026-12-01")
    expect advance(ann.client, lease, 1).status() == 403
    expect advance(meg.client, lease, 1).status() == 201
    _ = pay(owner(), lease, 500)
    _ = owner().put("/tenants/{ann.id}", `{"name":"ann","address":"2 Elm Road"}`)

    seen = ann.client.get("{lease}/steps")
    expect seen.text_at("items.0.taken_on") == "2027-01-01"
    expect seen.int_at("items.0.balance_cents") == 20_000
    expect seen.text_at("items.0.address") == "1 ann Street"
    expect seen.int_at("items.0.taken_by") == meg.id
    expect bo.client.get("{lease}/steps").status() == 404
  })
}

test "notices still count once their address is corrected, and the lockout shows the new one" {
  with_desk(() => {
    lease = scenes.lease_with_notices()
    skip_to("2027-01-20")
    expect owner().put("/tenants/2", `{"name":"ann","address":"9 Oak"}`).status() == 200
    expect scenes.step_on("2027-02-02", lease, 3) == 20_000

    history = owner().get("{lease}/steps")
    expect List.filled_by(3, i => history.text_at("items.{i}.address"))
      == ["1 ann Street", "1 ann Street", "9 Oak"]
  })
}

test "a case that's a cent short stays open, and once it's paid a later debt starts afresh" {
  with_desk(() => {
    lease = usual_lease()
    advance_through(lease, 4)
    _ = pay(owner(), lease, 9_999)
    expect owner().get("{lease}/steps").text_at("items.3.case_status") == "open"
    _ = pay(owner(), lease, 10_001)
    expect owner().get("{lease}/steps").text_at("items.3.case_status") == "paid"
    expect refusal(lease, 5) == "nothing_owed"

    skip_to("2027-03-13")
    expect refusal(lease, 5) == "not_next"
    expect advance(owner(), lease, 1).text_at("name") == "Late notice"
  })
}

test "a case waits while nothing that's still owed is past its grace" {
  with_desk(() => {
    scenes.set_policy(scenes.policy_with_one_notice(wait_days: 0))
    lease = new_lease(new_tenant("ann"), "A1", starts_on: "2026-12-01")
    expect advance(owner(), lease, 1).int_at("balance_cents") == 20_000
    skip_to("2027-01-02")
    _ = pay(owner(), lease, 10_000)  // This leaves only yesterday's rent.
    expect refusal(lease, 2) == "not_overdue"
    skip_to("2027-01-07")
    expect advance(owner(), lease, 2).text_at("kind") == "lockout"
  })
}

test "a new policy doesn't shorten a case that's open" {
  with_desk(() => {
    ann = new_tenant("ann")
    (early, late) = (new_lease(ann, "A1"), new_lease(ann, "A2"))
    advance_through(early, 1)
    scenes.set_policy(scenes.policy_with_one_notice(wait_days: 0))
    expect advance(owner(), late, 1).text_at("name") == "Only notice"
    expect refusal(late, 2) == "still_waiting"

    skip_to("2027-01-08")
    expect advance(owner(), late, 2).text_at("kind") == "lockout"
    expect refusal(early, 2) == "still_waiting"
  })
}

test "paying in full closes the case, even as two managers take its next step" {
  set_time_limit(2m)
  payment_delay = each(0ms, 1ms, 20ms)  // With no delay, the payment nearly always comes first.
  with_desk(() => {
    managers = [new_manager("meg").client, new_manager("max").client]
    lease = usual_lease()
    advance_through(lease, 3)
    skip_to(scenes.step_days[3])

    statuses = simulate(only: [], () => tasks.map_index(3, i => {
      if i != 1 { return advance(managers[i / 2], lease, 4).status() }
      if payment_delay > 0ms { scenarios.wait(payment_delay) }
      pay(owner(), lease, 20_000).status()
    }))

    // A step that came first was taken once, and while the money was still owed.
    history = owner().get("{lease}/steps")
    if history.int_at("items.size") == 3 {
      expect statuses == [409, 201, 409]
    } else {
      expect statuses == [201, 201, 409] or statuses == [409, 201, 201]
      expect history.int_at("items.size") == 4 and history.int_at("items.3.balance_cents") == 20_000
    }

    expect history.text_at("items.2.case_status") == "paid"
    expect refusal(lease, 4) == "nothing_owed" and refusal(lease, 5) == "nothing_owed"
  })
}
