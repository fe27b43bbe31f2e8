// What the tests of the routes share. They run the real server beside an empty database, on a
// simulated network and clock.
//
// There's one calendar. Each scene starts on January 1, 2027, at 09:00 UTC. Most begin with
// `with_desk`, which sets README.md's example policy, and `usual_lease`, whose rent is $100 from
// that day. `step_days` says when each of its steps is first allowed.
import json
import keys { FakeKeys }
import time { Date }
import server/db { Schema }
import server/scenarios { Reply, TestClient, as_user, kill, move_clock, start, wait }
import server/test_db
import ./database
import ./main
import ./policy { Days, NamedWait, Policy }

// ## Starting a scene

const owner_token: Str = "the owner's token for tests"

// The test database accepts any client, so its password is empty.
pub fn server_keys() -> FakeKeys {
  FakeKeys.with_keys([("DATABASE_URL", "".bytes), ("OWNER_TOKEN", owner_token.bytes)])
}

// The owner hasn't set a policy yet.
pub fn with_server(scene: fn()) {
  test_db.run(main.main, database.Migrations.steps, () => {
    set_date("2027-01-01")
    scene()
  })
}

fn with_policy(wanted: Policy, scene: fn()) {
  with_server(() => {
    set_policy(wanted)
    scene()
  })
}

pub fn with_desk(scene: fn()) { with_policy(usual_policy(), scene) }

pub fn with_two_liens(scene: fn()) { with_policy(policy_with_two_liens(), scene) }

// ## The calendar

pub fn on(day: Str) -> Date { Date.parse(day) else panic("that isn't a date") }

// Changes the date before there are any leases. After that, use `skip_to`.
pub fn set_date(day: Str) { move_clock(on(day).start_of_day() + 9h - Clock.now()) }

// Moves the clock to a later day, and gives the rent job its turn. Time passes quickest while the
// server is off.
pub fn skip_to(day: Str, at: Duration = 12h) {
  kill()
  wait(on(day).start_of_day() + at - Clock.now())
  start([])
  wait(2s)
}

// The first day of each step, if no rent is paid. The fifth is the usual policy's sale. With two
// lien steps it's the second of those, and the sale is the sixth.
pub const step_days: [Str; 6] = [
  "2027-01-07", "2027-01-18", "2027-02-02", "2027-02-10", "2027-03-13", "2027-03-29",
]

// ## People and tokens

pub fn with_token(name: Str, token: Str) -> TestClient {
  as_user(name).with_header("authorization", "Bearer {token}")
}

pub fn owner() -> TestClient { with_token("owner", owner_token) }

// Asks for a new token for this account.
pub fn give_token(staff: TestClient, id: Int) -> Reply { staff.post("/accounts/{id}/token", "") }

// Signs in with the token in a reply of `give_token`.
pub fn holder_of(given: Reply, name: Str = "holder") -> TestClient {
  with_token(name, given.text_at("token"))
}

// Has staff hand this account a new token, and signs in with it.
pub fn hand_token(staff: TestClient, id: Int) -> TestClient {
  holder_of(give_token(staff, id), "account {id}")
}

pub fn tenant_of(lease: Str) -> TestClient {
  hand_token(owner(), owner().get(lease).int_at("tenant_id"))
}

pub data Person { id: Int, client: TestClient }

fn new_person(name: Str, path: Str, body: Str) -> Person {
  id = owner().post(path, body).int_at("id")
  Person { id, client: holder_of(give_token(owner(), id), name) }
}

pub fn new_manager(name: Str) -> Person {
  new_person(name, "/managers", json.object().put("name", name).finish())
}

pub fn new_tenant(name: Str) -> Person {
  body = json.object().put("name", name).put("address", "1 {name} Street").finish()
  new_person(name, "/tenants", body)
}

// ## Policies

// README.md's example.
pub fn usual_policy() -> Policy {
  Policy {
    grace_days: 5,
    notices: [
      NamedWait { name: "Late notice", wait_days: 10 },
      NamedWait { name: "Final notice", wait_days: 14 },
    ],
    lockout_wait_days: 7,
    lien_steps: [NamedWait { name: "Lien filed", wait_days: 30 }],
    payment_order: [:late_fee, :rent, :lien_fee, :other],
  }
}

// The usual policy, with a second lien step before the sale.
pub fn policy_with_two_liens() -> Policy {
  var wanted = usual_policy()
  wanted.lien_steps.push(NamedWait { name: "Sale advertised", wait_days: 15 })
  wanted
}

// The usual policy, but for having just one notice.
pub fn policy_with_one_notice(wait_days: Days) -> Policy {
  Policy { ..usual_policy(), notices: [NamedWait { name: "Only notice", wait_days }] }
}

pub fn set_policy(wanted: Policy) {
  expect owner().put("/policy", json.encode(wanted)).status() == 204
}

// ## Units and leases

// It rents for $100 a month.
pub fn post_unit(label: Str) -> Reply {
  owner().post("/units", json.object().put("label", label).put("rent_cents", 10_000).finish())
}

pub fn new_unit(label: Str) -> Int { post_unit(label).int_at("id") }

// Rents a new unit, and returns the lease's path.
pub fn new_lease(tenant: Person, label: Str, starts_on: Str = "2027-01-01") -> Text {
  body = json.object().put("unit_id", new_unit(label)).put("tenant_id", tenant.id)
  "/leases/{owner().post("/leases", body.put("starts_on", starts_on).finish()).int_at("id")}"
}

pub fn usual_lease() -> Text { new_lease(new_tenant("ann"), "A1") }

// The usual lease on January 18, once it has had its late notice and its final notice.
pub fn lease_with_notices() -> Text {
  lease = usual_lease()
  advance_through(lease, 2)
  lease
}

// The usual lease on February 10, once it has also had its lockout and its lien.
pub fn lease_with_lien() -> Text {
  lease = usual_lease()
  advance_through(lease, 4)
  lease
}

// The id of a lease's first charge, payment, case or step, or its second, and so on.
pub fn id_in(lease: Str, position: Int) -> Int {
  lease_id = lease.trim_prefix("/leases/").to_int() else panic("that isn't a lease's path")
  lease_id * 1_000_000_000 + position
}

// ## Changing a lease

pub fn charge(client: TestClient, lease: Str, kind: Str, cents: Int) -> Reply {
  client.post("{lease}/charges", json.object().put("kind", kind).put("cents", cents).finish())
}

// Waives some of the lease's first charge, or its second, and so on.
pub fn waive(
  client: TestClient,
  lease: Str,
  position: Int,
  cents: Int,
  reason: Str = "Goodwill",
) -> Reply {
  body = json.object().put("cents", cents).put("reason", reason).finish()
  client.post("{lease}/charges/{id_in(lease, position)}/waive", body)
}

pub fn pay(client: TestClient, lease: Str, cents: Int) -> Reply {
  client.post("{lease}/payments", json.object().put("cents", cents).finish())
}

pub fn pay_on(day: Str, lease: Str, cents: Int) {
  skip_to(day)
  expect pay(owner(), lease, cents).status() == 201
}

pub fn refund(lease: Str, position: Int, cents: Int) -> Reply {
  body = json.object().put("cents", cents).finish()
  owner().post("{lease}/payments/{id_in(lease, position)}/refund", body)
}

// Reverses the lease's first payment, or its second, and so on.
pub fn reverse_payment(
  client: TestClient,
  lease: Str,
  position: Int,
  reason: Str = "Bounced",
) -> Reply {
  body = json.object().put("reason", reason).finish()
  client.post("{lease}/payments/{id_in(lease, position)}/reverse", body)
}

pub fn advance(client: TestClient, lease: Str, number: Int) -> Reply {
  client.post("{lease}/steps", json.object().put("number", number).finish())
}

// Returns the sum that the step names.
pub fn step_on(day: Str, lease: Str, number: Int) -> Int {
  skip_to(day)
  advance(owner(), lease, number).int_at("balance_cents")
}

// Takes a lease's first steps, each on its first day. Each names the rent of every month so far.
pub fn advance_through(lease: Str, last_number: Int) {
  for i, day in step_days[..last_number] {
    expect step_on(day, lease, i + 1) == 10_000 * on(day).month
  }
}

// Records a mailing day for the lease's first step, or its second, and so on.
pub fn mail(client: TestClient, lease: Str, position: Int, day: Str) -> Reply {
  body = json.object().put("mailed_on", day).finish()
  client.post("{lease}/steps/{id_in(lease, position)}/mailed", body)
}

pub fn move_out(client: TestClient, lease: Str) -> Reply { client.post("{lease}/move-out", "") }

// ## Reading a lease

pub fn balance_and_credit(lease: Str) -> (Int, Int) {
  reply = owner().get(lease)
  (reply.int_at("balance_cents"), reply.int_at("credit_cents"))
}

pub fn balance_and_lockout(lease: Str) -> (Int, Bool) {
  seen = owner().get(lease)
  (seen.int_at("balance_cents"), seen.json_at("is_locked_out") == "true")
}

// Each charge that isn't paid off, as in "10000 rent 2027-01-01".
pub fn debts(lease: Str) -> List<Text> {
  seen = owner().get("{lease}/charges")
  var owed = List<Text>()
  for i in 0..seen.int_at("items.size") {
    cents = seen.int_at("items.{i}.unpaid_cents")
    if cents > 0 {
      owed.push("{cents} {seen.text_at("items.{i}.kind")} {seen.text_at("items.{i}.due_on")}")
    }
  }

  owed
}

pub fn get_receipt(lease: Str, position: Int) -> Reply {
  owner().get("{lease}/payments/{id_in(lease, position)}")
}

// Each charge that the receipt names, with what it got.
pub fn shares(reply: Reply) -> List<(Int, Int)> {
  List.filled_by(reply.int_at("allocations.size"), i => {
    (reply.int_at("allocations.{i}.charge_id"), reply.int_at("allocations.{i}.cents"))
  })
}

pub fn next_step(lease: Str) -> (Int, Text) {
  seen = owner().get(lease)
  (seen.int_at("next_step_number"), seen.text_at("next_step_on"))
}

// The next step's number, for each lease on the due list.
pub fn due_steps() -> List<Int> {
  due = owner().get("/due")
  List.filled_by(due.int_at("items.size"), i => due.int_at("items.{i}.next_step_number"))
}

// The status of each step's case, in the order that the steps were taken.
pub fn case_statuses(lease: Str) -> List<Text> {
  history = owner().get("{lease}/steps")
  List.filled_by(history.int_at("items.size"), i => history.text_at("items.{i}.case_status"))
}

// The number of each step that has lapsed, in the order that they were taken.
pub fn lapsed_steps(lease: Str) -> List<Int> {
  history = owner().get("{lease}/steps")
  var numbers = List<Int>()
  for i in 0..history.int_at("items.size") {
    if json.decode<Bool>(history.json_at("items.{i}.is_lapsed")) {
      numbers.push(history.int_at("items.{i}.number"))
    }
  }

  numbers
}

// ## Checks that the upgrade tests repeat

// The lease, the due list and taking the step all agree that this is its first day.
pub fn expect_first_allowed(lease: Str, number: Int, day: Str) {
  expect next_step(lease) == (number, day)
  skip_to("{on(day).plus_days(-1) else panic("it's in range")}")
  expect due_steps() == [] and advance(owner(), lease, number).text_at("code") == "still_waiting"
  skip_to(day)
  expect due_steps() == [number]
  step = advance(owner(), lease, number)
  expect step.status() == 201 and step.json_at("mailed_on") == "null"
}

// The case that had a lien is cured, and the cent that's left of March's rent is due a first
// notice.
pub fn expect_fresh_start_for_one_cent(lease: Str) {
  expect balance_and_lockout(lease) == (1, false)
  expect case_statuses(lease) == List.filled(4, Text("cured"))
  expect next_step(lease) == (1, "2027-03-07")
  skip_to("2027-03-13")
  expect advance(owner(), lease, 5).text_at("code") == "not_next"
}
