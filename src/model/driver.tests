// Does each action to the server and to the model, and compares them after each.
import json
import server/scenarios { Reply, TestClient }
import ../scenes { owner }
import ./model { Answer, Lease, Model, Rank, Rules, UnitName, all_rules, date_of }

// ## The actions

pub type Amount = Int where 1 <= it <= 40
pub type Shortfall = Int where 0 <= it <= 1
pub type Count = Int where 1 <= it <= 7
pub type Fee = late_fee | lien_fee | other
pub type PolicyNumber = Int where 0 <= it <= 2
pub type DaysFromToday = Int where -3 <= it <= 3
pub type FromLatest = Int where 0 <= it <= 2  // It picks a payment, a charge or a step.
pub type DaysLate = Int where -1 <= it <= 3

// Each is done to the unit's latest lease, even if that has ended.
pub type Action =
  | wait_days(Amount)
  | pay(UnitName, Amount)
  | pay_in_full(UnitName)
  | pay_named_sum(UnitName, Shortfall)
  | fee(UnitName, Fee, Amount)
  | refund(UnitName)
  | reverse_payment(UnitName, FromLatest)
  | waive(UnitName, Rank, FromLatest, Amount)
  | try_step(UnitName)
  | take_steps(UnitName, Count)  // Each is tried the day before it's due, and then on its day.
  | mail(UnitName, Rank, FromLatest, DaysLate)
  | move_out(UnitName, Rank)
  | rent_again(UnitName, DaysFromToday)
  | set_policy(PolicyNumber)

// The only tenant is the first account after the owner's.
const tenant_id = 2

// Unit A's lease starts on March 1, and unit B's on January 31.
pub fn play(policy: PolicyNumber, actions: [Action]) {
  scenes.with_server(() => {
    scenes.set_date("{date_of(0)}")
    expect scenes.new_tenant("ann").id == tenant_id
    var model = Model { rules: all_rules[policy] }
    set_rules(edit model, all_rules[policy])
    for unit in UnitName.all { _ = scenes.new_unit(unit.name) }
    rent(edit model, :a, 0)
    rent(edit model, :b, -29)

    for action in actions {
      act(edit model, action)
      compare_lists(model)
      for lease in model.leases { compare_history(lease) }
    }
  })
}

fn act(edit model: Model, action: Action) {
  (rules, today) = (copy model.rules, model.today)
  match action {
    :wait_days(days) => skip_to(edit model, today + days)
    :pay(unit, cents) => pay(edit model.lease(unit), rules, cents)
    :pay_in_full(unit) => {
      balance = model.lease(unit).balance()
      if balance > 0 { pay(edit model.lease(unit), rules, balance) }
    }
    :pay_named_sum(unit, shortfall) => {
      left = model.lease(unit).left_of_named_sum() else return
      if left > shortfall { pay(edit model.lease(unit), rules, left - shortfall) }
    }
    :fee(unit, kind, cents) => add_fee(edit model.lease(unit), rules, today, kind, cents)
    :refund(unit) => refund_latest(edit model.lease(unit))
    :reverse_payment(unit, back) => reverse_payment(edit model.lease(unit), rules, today, back)
    :waive(unit, rank, back, cents) => waive(edit model.lease(unit), rank, back, cents)
    :try_step(unit) => try_step(edit model.lease(unit), rules, today)
    :take_steps(unit, count) => for _ in 0..count {
      due = model.lease(unit).next_step_day(rules, model.today) else break
      for day in [due - 1, due] {
        skip_to(edit model, day)
        compare_lists(model)
        now = model.today
        try_step(edit model.lease(unit), rules, now)
      }
    }
    :mail(unit, rank, back, days_late) => mail(edit model.lease(unit), today, rank, back, days_late)
    :move_out(unit, rank) => move_out(edit model.lease(unit), today, rank)
    :rent_again(unit, days) => rent(edit model, unit, today + days)
    :set_policy(number) => set_rules(edit model, all_rules[number])
  }
}

// ## Doing each thing to both

fn path_of(lease: Lease) -> Text { "/leases/{lease.id}" }

fn client(rank: Rank) -> TestClient {
  if rank == :owner { owner() } else { scenes.new_manager("meg").client }
}

fn expect_answer(reply: Reply, answer: Answer) {
  expect reply.status() == match answer {
    :ok => 200
    :created => 201
    :forbidden => 403
    :not_found => 404
    :conflict | :not_a_notice | :bad_mailing_day => 409
  }

  if answer is :not_a_notice | :bad_mailing_day { expect reply.text_at("code") == answer.name }
}

fn set_rules(edit model: Model, rules: Rules) {
  model.rules = rules
  list = ["notice", "lien"].map(kind => {
    stages = rules.stages().filter(stage => stage.kind == kind)
    stages.map(stage => "\{\"name\":\"{stage.name}\",\"wait_days\":{stage.wait}}").join(",")
  })

  body = """
    \{"grace_days": {rules.grace}, "notices": [{list[0]}], "lockout_wait_days": {rules.lockout},
      "lien_steps": [{list[1]}], "payment_order": {json.encode(rules.order)}}
    """
  expect owner().put("/policy", body).status() == 204
}

fn rent(edit model: Model, unit: UnitName, start_day: Int) {
  cents = 30 + model.leases.size
  body =
    json.object().put("unit_id", Int(unit) + 1).put("tenant_id", tenant_id).put("rent_cents", cents)
  reply = owner().post("/leases", body.put("starts_on", "{date_of(start_day)}").finish())
  expect_answer(reply, model.rent(unit, start_day, cents))
}

fn skip_to(edit model: Model, day: Int) {
  if day <= model.today { return }
  model.skip_to(day)
  scenes.skip_to("{date_of(day)}")
}

fn pay(edit lease: Lease, rules: Rules, cents: Int) {
  reply = scenes.pay(owner(), path_of(lease), cents)
  expect_answer(reply, lease.pay(rules, cents))
}

fn add_fee(edit lease: Lease, rules: Rules, today: Int, kind: Fee, cents: Int) {
  reply = scenes.charge(owner(), path_of(lease), kind.name, cents)
  expect_answer(reply, lease.add_fee(rules, today, kind.name, cents))
}

// If nothing is left of the latest payment, this asks for a cent.
fn refund_latest(edit lease: Lease) {
  if lease.payments.is_empty() { return }
  at = lease.payments.size - 1
  cents = max(lease.payments[at].credit, 1)
  reply = scenes.refund(path_of(lease), at + 1, cents)
  expect_answer(reply, lease.refund(at, cents))
}

fn reverse_payment(edit lease: Lease, rules: Rules, today: Int, back: FromLatest) {
  at = lease.payments.size - 1 - back
  reply = scenes.reverse_payment(owner(), path_of(lease), at + 1)
  expect_answer(reply, lease.reverse_payment(rules, today, at))
}

fn waive(edit lease: Lease, rank: Rank, back: FromLatest, cents: Int) {
  at = lease.charges.size - 1 - back
  reply = scenes.waive(client(rank), path_of(lease), at + 1, cents)
  expect_answer(reply, lease.waive(rank, at, cents))
}

fn move_out(edit lease: Lease, today: Int, rank: Rank) {
  reply = scenes.move_out(client(rank), path_of(lease))
  expect_answer(reply, lease.move_out(today, rank))
}

fn try_step(edit lease: Lease, rules: Rules, today: Int) {
  reply = scenes.advance(owner(), path_of(lease), lease.open_steps().size + 1)
  expect_answer(reply, lease.take_next_step(rules, today))
}

fn mail(edit lease: Lease, today: Int, rank: Rank, back: FromLatest, days_late: DaysLate) {
  at = lease.history.size - 1 - back
  day = (lease.history.get(at)?.day else today) + days_late
  reply = scenes.mail(client(rank), path_of(lease), at + 1, "{date_of(day)}")
  expect_answer(reply, lease.mail(today, rank, at, day))
}

// ## Comparing them

fn day_json(day: Int?) -> Text { json.encode(day.map(date_of)) }

// `at` is where the lease is in the reply.
fn compare_standing(model: Model, lease: Lease, seen: Reply, at: Str) {
  expect seen.int_at("{at}.id") == lease.id
  expect seen.json_at("{at}.ended_on") == day_json(lease.end_day)
  expect seen.int_at("{at}.balance_cents") == lease.balance()
  expect seen.int_at("{at}.credit_cents") == lease.payments.sum(payment => payment.credit)

  expect seen.json_at("{at}.is_locked_out") == "{lease.is_locked_out()}"

  notice = lease.last_notice()
  expect seen.json_at("{at}.last_notice") == json.encode(notice?.stage.name)
  expect seen.json_at("{at}.last_notice_on") == day_json(notice.map(taken => taken.counts_from()))

  next_day = lease.next_step_day(model.rules, model.today)
  next = next_day.map(_ => lease.next_stage(model.rules))
  expect seen.json_at("{at}.next_step_on") == day_json(next_day)
  expect seen.json_at("{at}.next_step") == json.encode(next?.name)
  expect seen.json_at("{at}.next_step_kind") == json.encode(next?.kind)
  expect seen.json_at("{at}.next_step_number")
    == json.encode(next_day.map(_ => lease.open_steps().size + 1))
}

fn compare_list(model: Model, path: Str, leases: [Lease]) {
  seen = owner().get(path)
  expect seen.int_at("items.size") == leases.size
  for i, lease in leases { compare_standing(model, lease, seen, "items.{i}") }
}

fn compare_lists(model: Model) {
  compare_list(model, "/leases", model.leases)
  compare_list(
    model,
    "/due",
    model.leases.filter(lease => lease.allows_step_on(model.rules, model.today)),
  )
}

fn compare_history(lease: Lease) {
  charges = owner().get("{path_of(lease)}/charges")
  expect charges.int_at("items.size") == lease.charges.size
  for i, charge in lease.charges {
    expect charges.json_at("items.{i}.due_on") == day_json(charge.day)
    expect charges.int_at("items.{i}.unpaid_cents") == charge.unpaid
    expect charges.int_at("items.{i}.waived_cents") == charge.waived
  }

  payments = owner().get("{path_of(lease)}/payments")
  expect payments.int_at("items.size") == lease.payments.size
  for i, payment in lease.payments {
    expect payments.int_at("items.{i}.credit_cents") == payment.credit
    expect payments.int_at("items.{i}.refunded_cents") == payment.refunded
    expect (payments.json_at("items.{i}.reversed_on") != "null") == payment.is_reversed
  }

  steps = owner().get("{path_of(lease)}/steps")
  expect steps.int_at("items.size") == lease.history.size
  for i, taken in lease.history {
    expect steps.text_at("items.{i}.name") == taken.stage.name
    expect steps.json_at("items.{i}.taken_on") == day_json(taken.day)
    expect steps.int_at("items.{i}.balance_cents") == taken.balance
    expect steps.text_at("items.{i}.case_status") == taken.status
    expect steps.json_at("items.{i}.is_lapsed") == "{taken.is_lapsed}"
    expect steps.json_at("items.{i}.mailed_on") == day_json(taken.mailed_day)
  }
}
