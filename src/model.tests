// Runs generated actions on the server and on a plain model of one lease, and compares them after
// each. The model is written from the rules, and shares no code with the server.
import json
import keys
import time { Date }
import server/scenarios
import ./scenes { owner }

with scenarios
with Keys, keys.KeyChecks = scenes.server_keys()

// A policy with one lien step. `waits` has each notice's, then the lockout's and the lien's.
data Rules { grace: Int, waits: List<Int>, order: List<Text> }

const all_rules: List<Rules> = [
  Rules { grace: 2, waits: [3, 0, 4, 1], order: ["late_fee", "rent", "lien_fee", "other"] },
  Rules { grace: 0, waits: [1, 2, 9], order: ["other", "lien_fee", "rent", "late_fee"] },
]

fn Rules.notices(self) -> Int { @waits.size - 2 }

fn Rules.send(self) {
  steps = @waits.map(days => "\{\"name\":\"Step\",\"wait_days\":{days}}")
  reply = owner().put(
    "/policy",
    """
      \{"grace_days": {@grace}, "notices": [{steps[..@notices()].join(",")}],
        "lockout_wait_days": {@waits[@notices()]}, "lien_steps": [{steps[@notices() + 1]}],
        "payment_order": {json.encode(@order)}}
      """,
  )
  expect reply.status() == 204
}

// Days count from March 1, when the lease starts.
fn date_of(day: Int) -> Date {
  Date.parse("2027-03-01")?.plus_days(day) else panic("it's in range")
}

const rent = 30

data Owed { kind: Text, day: Int, unpaid: Int }

data Model {
  today: Int = 0,
  rules: Rules,
  charges: List<Owed>,
  credit: Int = 0,
  case_rules: Rules? = none,
  step_days: List<Int> = [],
  has_ended: Bool = false,
}

fn Model.balance(self) -> Int { @charges.sum(charge => charge.unpaid) }

fn Model.close_case(edit self) {
  @case_rules = none
  @step_days = []
}

// Spends the credit a cent at a time.
fn Model.spend(edit self) {
  for kind in copy @rules.order {
    for edit charge in @charges {
      while charge.kind == kind and charge.unpaid > 0 and @credit > 0 {
        charge.unpaid -= 1
        @credit -= 1
      }
    }
  }

  if @balance() == 0 { @close_case() }
}

fn Model.charge(edit self, kind: Str, cents: Int) {
  @charges.push(Owed { kind, day: @today, unpaid: cents })
  @spend()
}

fn Model.allows_step_on(self, day: Int) -> Bool {
  rules = @case_rules else @rules
  not @has_ended
    and @charges.any(charge => charge.unpaid > 0 and day > charge.day + rules.grace)
    and every i in 0..@step_days.size { day > @step_days[i] + rules.waits[i] }
}

fn Model.next_step_day(self) -> Int? {
  for day in 0..@today + 20 {
    if @allows_step_on(day) { return day }
  }

  none
}

fn skip_to(edit model: Model, day: Int) {
  if day <= model.today { return }
  while model.today < day {
    model.today += 1
    if date_of(model.today).day == 1 and not model.has_ended { model.charge("rent", rent) }
  }

  scenes.skip_to("{date_of(day)}")
}

fn pay(edit model: Model, lease: Str, cents: Int) {
  expect scenes.pay(owner(), lease, cents).status() == 201
  model.credit += cents
  model.spend()
}

fn try_step(edit model: Model, lease: Str) {
  is_allowed = model.allows_step_on(model.today)
  status = scenes.advance(owner(), lease, model.step_days.size + 1).status()
  expect status == if is_allowed { 201 } else { 409 }
  if not is_allowed { return }

  rules = copy model.case_rules else model.rules
  model.step_days.push(model.today)
  model.case_rules = rules
  if model.step_days.size > rules.waits.size {
    model.has_ended = true
    model.close_case()
  }
}

fn compare(model: Model, lease: Str) {
  seen = owner().get(lease)
  expect seen.int_at("balance_cents") == model.balance()
  expect seen.int_at("credit_cents") == model.credit
  is_locked_out = model.case_rules is some(rules) and model.step_days.size > rules.notices()
  expect seen.json_at("is_locked_out") == "{is_locked_out}"
  expect seen.json_at("next_step_on") == json.encode(model.next_step_day().map(date_of))
  expect (owner().get("/due").int_at("items.size") == 1) == model.allows_step_on(model.today)

  charges = owner().get("{lease}/charges")
  expect charges.int_at("items.size") == model.charges.size
  for i, charge in model.charges {
    expect charges.int_at("items.{i}.unpaid_cents") == charge.unpaid
  }
}

type Amount = Int where 1 <= it <= 40
type Count = Int where 1 <= it <= 4
type Fee = late_fee | lien_fee | other

type Action =
  | wait_days(Amount)
  | pay(Amount)
  | pay_in_full
  | fee(Fee, Amount)
  | try_step
  | take_steps(Count)  // Each is tried the day before it's due, and then on its day.
  | switch_policy

type Actions = List<Action> where it.size <= 14

fn act(edit model: Model, lease: Str, action: Action) {
  match action {
    :wait_days(days) => skip_to(edit model, model.today + days)
    :pay(cents) => pay(edit model, lease, cents)
    :pay_in_full => if model.balance() > 0 { pay(edit model, lease, model.balance()) }
    :fee(kind, cents) => {
      expect scenes.charge(owner(), lease, kind.name, cents).status() == 201
      model.charge(kind.name, cents)
    }
    :try_step => try_step(edit model, lease)
    :take_steps(count) => for _ in 0..count {
      due = model.next_step_day() else break
      for day in [due - 1, due] {
        skip_to(edit model, day)
        try_step(edit model, lease)
        compare(model, lease)
      }
    }
    :switch_policy => {
      model.rules = all_rules[if model.rules == all_rules[0] { 1 } else { 0 }]
      model.rules.send()
    }
  }
}

test "the server agrees with a plain model of a lease" (actions: Actions) {
  set_time_limit(5m)
  scenes.with_server(() => {
    var model = Model { rules: all_rules[0], charges: [] }
    model.rules.send()
    body = json.object().put("unit_id", scenes.new_unit("A1")).put("rent_cents", rent)
    added = owner().post("/leases", body.put("tenant_id", scenes.new_tenant("ann").id).finish())
    lease = "/leases/{added.int_at("id")}"
    model.charge("rent", rent)

    for action in actions {
      act(edit model, lease, action)
      compare(model, lease)
    }
  })
}
