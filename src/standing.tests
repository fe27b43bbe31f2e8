import keys
import server/scenarios
import ./scenes {
  advance, advance_through, new_lease, new_manager, new_tenant, owner, pay, skip_to, with_desk,
}

with scenarios
with Keys, keys.KeyChecks = scenes.server_keys()

fn due_units() -> List<Text> {
  reply = owner().get("/due")
  List.filled_by(reply.int_at("items.size"), i => reply.text_at("items.{i}.unit"))
}

test "the due list has each unit whose next step may be taken, with its balance and last notice" {
  with_desk(() => {
    (meg, ann) = (new_manager("meg").client, new_tenant("ann"))
    (noticed, paid, _) = (new_lease(ann, "A1"), new_lease(ann, "A2"), new_lease(ann, "A3"))
    _ = pay(meg, paid, 10_000)
    skip_to("2027-01-06")
    expect due_units().is_empty()
    skip_to("2027-01-07")
    expect due_units() == ["A1", "A3"]

    _ = advance(meg, noticed, 1)
    _ = pay(meg, noticed, 2_500)
    skip_to("2027-01-17")
    expect due_units() == ["A3"]

    skip_to("2027-01-18")
    due = meg.get("/due")
    expect due.int_at("items.0.balance_cents") == 7_500
    expect due.text_at("items.0.last_notice") == "Late notice"
    expect due.text_at("items.0.last_notice_on") == "2027-01-07"
    expect due.text_at("items.0.next_step") == "Final notice"
    expect due.int_at("items.0.next_step_number") == 2
    expect due.json_at("items.1.last_notice") == "null"
    expect due.text_at("items.1.next_step_on") == "2027-01-07"

    second_page = meg.get("/due?after={meg.get("/due?limit=1").text_at("next")}")
    expect second_page.text_at("items.0.unit") == "A3"
    expect ann.client.get("/due").status() == 403
  })
}

test "a tenant is locked out until the last cent that the notices named is paid" {
  with_desk(() => {
    ann = new_tenant("ann")
    lease = new_lease(ann, "A1")
    advance_through(lease, 4)
    _ = pay(owner(), lease, 9_999)
    locked = ann.client.get(lease)
    expect locked.json_at("is_locked_out") == "true"
    expect locked.text_at("last_notice") == "Final notice"
    expect locked.text_at("next_step_on") == "2027-03-13"

    _ = pay(owner(), lease, 1)
    expect ann.client.get(lease).json_at("is_locked_out") == "false"
    _ = pay(owner(), lease, 10_000)
    paid = ann.client.get(lease)
    expect paid.json_at("is_locked_out") == "false" and paid.json_at("next_step") == "null"
  })
}
