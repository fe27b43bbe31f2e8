import keys
import server/scenarios { becomes_true, kill, start, wait }
import ./scenes { charge, new_lease, new_tenant, owner, skip_to, with_desk }

with scenarios
with Keys, keys.KeyChecks = scenes.server_keys()

fn due_days(lease: Str) -> List<Text> {
  reply = owner().get("{lease}/charges")
  List.filled_by(reply.int_at("items.size"), i => reply.text_at("items.{i}.due_on"))
}

test "rent is charged once for each month, even for those that the server was off" {
  with_desk(() => {
    scenes.set_date("2027-03-01")
    lease = new_lease(new_tenant("ann"), "A1", starts_on: "2027-01-31")
    expect due_days(lease) == ["2027-01-31", "2027-02-28"]

    skip_to("2027-05-30")
    expect due_days(lease) == ["2027-01-31", "2027-02-28", "2027-03-31", "2027-04-30"]
    expect owner().get(lease).int_at("balance_cents") == 40_000
  })
}

test "rent from the 31st is due on February 29 in a leap year, and then on the 31st again" {
  with_desk(() => {
    lease = new_lease(new_tenant("ann"), "A1", starts_on: "2027-12-31")
    skip_to("2028-03-31")
    expect due_days(lease) == ["2027-12-31", "2028-01-31", "2028-02-29", "2028-03-31"]
    expect owner().get(lease).int_at("balance_cents") == 40_000
  })
}

test "a lease's first rent is charged as its day begins in the business's time zone" {
  with_desk(() => {
    start(["TIME_ZONE=America/Chicago"])
    lease = new_lease(new_tenant("ann"), "A1", starts_on: "2027-01-02")
    kill()
    wait(20h + 58m)  // It's now two minutes to midnight in Chicago.
    start([])
    wait(1m)
    expect due_days(lease).is_empty()
    expect becomes_true(2m, () => due_days(lease) == ["2027-01-02"])
  })
}

test "staff add fees, which only that tenant sees" {
  with_desk(() => {
    (ann, bo) = (new_tenant("ann"), new_tenant("bo"))
    lease = new_lease(ann, "A1")
    expect charge(owner(), lease, "late_fee", 2_000).int_at("unpaid_cents") == 2_000
    expect charge(owner(), lease, "rent", 2_000).status() == 400
    expect charge(owner(), "/leases/99", "other", 2_000).status() == 404
    expect charge(ann.client, lease, "other", 2_000).status() == 403

    expect ann.client.get(lease).int_at("balance_cents") == 12_000
    expect ann.client.get("{lease}/charges").text_at("items.1.kind") == "late_fee"
    expect bo.client.get("{lease}/charges").status() == 404
  })
}
