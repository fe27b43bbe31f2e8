// Runs actions on the server and on a plain model of its leases, and compares them after each. The
// model is written from the rules, and shares no code with the server.
import json
import keys
import time { Date }
import server/scenarios { Reply, TestClient }
import ./scenes { owner }

with scenarios
with Keys, keys.KeyChecks = scenes.server_keys()

// ## The model

// `notices` and `liens` have the wait after each of those steps.
data Rules { grace: Int, notices: List<Int>, lockout: Int, liens: List<Int>, order: List<Text> }

const all_rules: List<Rules> = [
  Rules {
    grace: 2,
    notices: [3, 0],
    lockout: 4,
    liens: [1, 6, 2],
    order: ["late_fee", "rent", "lien_fee", "other"],
  },
  Rules {
    grace: 0,
    notices: [1],
    lockout: 2,
    liens: [9],
    order: ["other", "lien_fee", "rent", "late_fee"],
  },
  Rules {
    grace: 7,
    notices: [0, 5, 2],
    lockout: 0,
    liens: [8, 0],
    order: ["rent", "other", "late_fee", "lien_fee"],
  },
]

data Stage { kind: Text, name: Text, wait: Int }

fn Rules.stages(self) -> List<Stage> {
  var stages = List<Stage>()
  for i, wait in @notices {
    stages.push(Stage { kind: "notice", name: "Notice {i + 1}", wait })
  }

  stages.push(Stage { kind: "lockout", name: "Lockout", wait: @lockout })
  for i, wait in @liens {
    stages.push(Stage { kind: "lien", name: "Lien {i + 1}", wait })
  }

  stages.push(Stage { kind: "sale", name: "Sale", wait: 0 })
  stages
}

// Days count from March 1, so that a lease can have begun on January 31.
fn date_of(day: Int) -> Date {
  scenes.on("2027-03-01").plus_days(day) else panic("it's in range")
}

type UnitName = a | b
type Rank = manager | owner

data Owed { kind: Text, day: Int, unpaid: Int, waived: Int = 0, is_before_notice: Bool = false }

// `spent_on` has the position of the charge that each cent went to.
data Paid {
  credit: Int,
  refunded: Int = 0,
  spent_on: List<Int> = [],
  is_reversed: Bool = false,
  is_before_notice: Bool = false,
}

data Taken {
  stage: Stage,
  day: Int,
  balance: Int,
  case_number: Int,
  status: Text = "open",
  is_lapsed: Bool = false,
  mailed_day: Int? = none,
}

fn Taken.counts_from(self) -> Int { @mailed_day else @day }

// True if no step that stands came before the wait of an earlier one in its case was over.
fn gives_every_wait(history: [Taken]) -> Bool {
  standing = history.filter(taken => not taken.is_lapsed)
  for i, earlier in standing {
    for later in standing[i + 1..] {
      is_early = later.counts_from() <= earlier.counts_from() + earlier.stage.wait
      if later.case_number == earlier.case_number and is_early { return false }
    }
  }

  true
}

data Lease {
  path: Text,
  unit: UnitName,
  rent: Int,
  start_day: Int,
  end_day: Int? = none,
  charges: List<Owed> = [],
  payments: List<Paid> = [],
  history: List<Taken> = [],
  rules_of_cases: List<Rules> = [],
  waived_since_notice: Int = 0,
  days_closed: Int = 0,  // It's how many days have begun since a case was last open.
}

fn Lease.balance(self) -> Int { @charges.sum(charge => charge.unpaid) }

fn Lease.open_steps(self) -> List<Taken> {
  @history.filter(taken => taken.status == "open" and not taken.is_lapsed)
}

fn Lease.case_rules(self) -> Rules? {
  if @open_steps().is_empty() { none } else { @rules_of_cases.last() }
}

fn Lease.is_locked_out(self) -> Bool { @open_steps().any(taken => taken.stage.kind == "lockout") }

fn Lease.last_notice(self) -> Taken? { @history.last_where(taken => taken.stage.kind == "notice") }

fn Lease.left_of_named_sum(self) -> Int? {
  counted = @payments.filter(payment => not payment.is_before_notice and not payment.is_reversed)
  paid = counted.sum(payment => payment.spent_on.size + payment.credit)
  @last_notice().map(notice => notice.balance - paid - @waived_since_notice)
}

fn Lease.close_case(edit self, status: Str) {
  for edit taken in @history {
    if taken.status == "open" {
      taken.status = status
      @days_closed = 0
    }
  }
}

fn Lease.cure_if_met(edit self) {
  if @left_of_named_sum() is some(left) and left <= 0 { @close_case("cured") }
}

fn Lease.reopen_if_unmet(edit self) {
  left = @left_of_named_sum() else return
  if left <= 0 or @end_day is not none or @days_closed > 60 { return }
  latest = @rules_of_cases.size
  for edit taken in @history {
    if taken.case_number == latest and taken.status is "paid" | "cured" {
      taken.status = "open"
      taken.is_lapsed = taken.stage.kind != "notice"
    }
  }
}

fn Lease.end(edit self, today: Int, status: Str) {
  @end_day = today
  @close_case(status)
}

// Spends the credit a cent at a time.
fn Lease.spend(edit self, rules: Rules) {
  for edit payment in @payments {
    for kind in rules.order {
      for i, edit charge in @charges {
        while charge.kind == kind and charge.unpaid > 0 and payment.credit > 0 {
          charge.unpaid -= 1
          payment.credit -= 1
          payment.spent_on.push(i)
        }
      }
    }
  }

  if @balance() == 0 { @close_case("paid") }
}

fn Lease.charge(edit self, rules: Rules, kind: Str, day: Int, cents: Int) {
  @charges.push(Owed { kind, day, unpaid: cents })
  @spend(rules)
}

fn Lease.begin_day(edit self, rules: Rules, day: Int) {
  @days_closed += 1
  (wanted, date) = (date_of(@start_day).day, date_of(day).day)
  is_rent_day = date == wanted or (date < wanted and date_of(day + 1).day == 1)
  if is_rent_day and day >= @start_day and @end_day is none { @charge(rules, "rent", day, @rent) }
}

fn Lease.allows_step_on(self, rules: Rules, day: Int) -> Bool {
  grace = @case_rules()?.grace else rules.grace
  @end_day is none
    and @charges.any(charge => charge.unpaid > 0 and day > charge.day + grace)
    and @open_steps().all(taken => day > taken.counts_from() + taken.stage.wait)
}

fn Lease.next_stage(self, rules: Rules) -> Stage {
  (@case_rules() else rules).stages()[@open_steps().size]
}

// No wait is over 9 days.
fn Lease.next_step_day(self, rules: Rules, today: Int) -> Int? {
  for day in min(@start_day, 0)..=today + 10 {
    if @allows_step_on(rules, day) { return day }
  }

  none
}

data Model { today: Int = 0, rules: Rules, leases: List<Lease> = [], tenant_id: Int }

// The unit's latest lease.
fn Model.lease(self, unit: UnitName) -> edit Lease {
  @leases.last_where(lease => lease.unit == unit) else panic("each unit starts with a lease")
}

// ## Doing each thing to both

fn Model.set_rules(edit self, rules: Rules) {
  @rules = rules
  list = ["notice", "lien"].map(kind => {
    stages = rules.stages().filter(stage => stage.kind == kind)
    stages.map(stage => "\{\"name\":\"{stage.name}\",\"wait_days\":{stage.wait}}").join(",")
  })

  body = """
    \{"grace_days": {rules.grace}, "notices": [{list[0]}], "lockout_wait_days": {rules.lockout},
      "lien_steps": [{list[1]}], "payment_order": {json.encode(rules.order)}}
    """
  expect owner().put("/policy", body).status() == 204
}

fn Model.rent(edit self, unit: UnitName, start_day: Int) {
  rent = 30 + @leases.size
  body =
    json.object().put("unit_id", Int(unit) + 1).put("tenant_id", @tenant_id).put("rent_cents", rent)
  reply = owner().post("/leases", body.put("starts_on", "{date_of(start_day)}").finish())
  is_free =
    @leases.all(other => other.unit != unit or (other.end_day is some(day) and day <= start_day))
  expect reply.status() == if is_free { 201 } else { 409 }
  if not is_free { return }

  var lease = Lease { path: "/leases/{reply.int_at("id")}", unit, rent, start_day }
  for day in min(start_day, @today)..=@today { lease.begin_day(@rules, day) }
  @leases.push(lease)
}

fn Model.skip_to(edit self, day: Int) {
  if day <= @today { return }
  while @today < day {
    @today += 1
    for edit lease in @leases { lease.begin_day(@rules, @today) }
  }

  scenes.skip_to("{date_of(day)}")
}

fn Lease.pay(edit self, rules: Rules, cents: Int) {
  expect scenes.pay(owner(), @path, cents).status() == 201
  @payments.push(Paid { credit: cents })
  @spend(rules)
  @cure_if_met()
}

fn Lease.reverse_payment(edit self, rules: Rules, today: Int, back: Int) {
  at = @payments.size - 1 - back
  status = if at < 0 { 404 } else if @payments[at].is_reversed { 409 } else { 200 }
  expect scenes.reverse_payment(owner(), @path, at + 1).status() == status
  if status != 200 { return }

  @payments[at].is_reversed = true
  @payments[at].credit = 0
  for i in @payments[at].spent_on { @charges[i].unpaid += 1 }
  refunded = @payments[at].refunded
  if refunded > 0 {
    @charges.push(Owed { kind: "other", day: today, unpaid: refunded })
  }

  @spend(rules)
  @reopen_if_unmet()
}

fn Rank.client(self) -> TestClient {
  if self == :owner { owner() } else { scenes.new_manager("meg").client }
}

fn Lease.waive(edit self, rank: Rank, back: Int, cents: Int) {
  at = @charges.size - 1 - back
  status = match @charges.get(at) {
    none => 404
    some(charge) if charge.kind == "rent" and rank == :manager => 403
    some(charge) if cents > charge.unpaid => 409
    else => 200
  }

  expect scenes.waive(rank.client(), @path, at + 1, cents).status() == status
  if status != 200 { return }

  @charges[at].unpaid -= cents
  @charges[at].waived += cents
  if @charges[at].is_before_notice { @waived_since_notice += cents }
  if @balance() == 0 { @close_case("paid") }
  @cure_if_met()
}

// Refunds the latest payment. If nothing is left of it, asking for a cent is refused.
fn Lease.refund(edit self) {
  if @payments.is_empty() { return }
  path = "{@path}/payments/{scenes.id_in(@path, @payments.size)}/refund"
  edit payment = @payments[@payments.size - 1]
  reply = owner().post(path, json.object().put("cents", max(payment.credit, 1)).finish())
  expect reply.status() == if payment.credit > 0 { 200 } else { 409 }
  payment.refunded += payment.credit
  payment.credit = 0
}

fn Lease.move_out(edit self, today: Int, rank: Rank) {
  is_forbidden = rank == :manager and @is_locked_out()
  status = if @end_day is not none { 409 } else if is_forbidden { 403 } else { 200 }
  expect scenes.move_out(rank.client(), @path).status() == status
  if status == 200 { @end(today, "moved_out") }
}

fn Lease.try_step(edit self, rules: Rules, today: Int) {
  is_allowed = @allows_step_on(rules, today)
  status = scenes.advance(owner(), @path, @open_steps().size + 1).status()
  expect status == if is_allowed { 201 } else { 409 }
  if not is_allowed { return }

  stage = @next_stage(rules)
  if @case_rules() is none { @rules_of_cases.push(rules) }
  case_number = @rules_of_cases.size
  @history.push(Taken { stage: copy stage, day: today, balance: @balance(), case_number })
  if stage.kind == "notice" {
    for edit charge in @charges { charge.is_before_notice = true }
    for edit payment in @payments { payment.is_before_notice = true }
    @waived_since_notice = 0
  }

  if stage.kind == "sale" { @end(today, "sold") }
}

fn Lease.mail(edit self, today: Int, rank: Rank, back: Int, days_late: Int) {
  at = @history.size - 1 - back
  day = (@history.get(at)?.day else today) + days_late
  reply = scenes.mail(rank.client(), @path, at + 1, "{date_of(day)}")
  if at < 0 {
    expect reply.status() == 404
    return
  }

  var changed = copy @history
  changed[at].mailed_day = day

  // If an open case no longer gives every wait, it may have to go back to its notices.
  if @history[at].status == "open" and not gives_every_wait(changed) {
    for edit taken in changed {
      if taken.status == "open" and taken.stage.kind != "notice" { taken.is_lapsed = true }
    }
  }

  if @history[at].stage.kind != "notice" {
    expect reply.text_at("code") == "not_a_notice"
  } else if days_late < 0 or day > today {
    expect reply.text_at("code") == "bad_mailing_day"
  } else if rank == :manager and day < @history[at].counts_from() {
    expect reply.status() == 403
  } else if not gives_every_wait(changed) {
    expect reply.text_at("code") == "bad_mailing_day"
  } else {
    expect reply.status() == 200
    @history = changed
  }
}

// ## Comparing them

fn day_json(day: Int?) -> Text { json.encode(day.map(date_of)) }

// `at` is where the lease is in the reply.
fn Model.compare_standing(self, lease: Lease, seen: Reply, at: Str) {
  expect "/leases/{seen.int_at("{at}.id")}" == lease.path
  expect seen.json_at("{at}.ended_on") == day_json(lease.end_day)
  expect seen.int_at("{at}.balance_cents") == lease.balance()
  expect seen.int_at("{at}.credit_cents") == lease.payments.sum(payment => payment.credit)

  expect seen.json_at("{at}.is_locked_out") == "{lease.is_locked_out()}"

  notice = lease.last_notice()
  expect seen.json_at("{at}.last_notice") == json.encode(notice?.stage.name)
  expect seen.json_at("{at}.last_notice_on") == day_json(notice.map(taken => taken.counts_from()))

  next_day = lease.next_step_day(@rules, @today)
  next = next_day.map(_ => lease.next_stage(@rules))
  expect seen.json_at("{at}.next_step_on") == day_json(next_day)
  expect seen.json_at("{at}.next_step") == json.encode(next?.name)
  expect seen.json_at("{at}.next_step_kind") == json.encode(next?.kind)
  expect seen.json_at("{at}.next_step_number")
    == json.encode(next_day.map(_ => lease.open_steps().size + 1))
}

fn Model.compare_list(self, path: Str, leases: [Lease]) {
  seen = owner().get(path)
  expect seen.int_at("items.size") == leases.size
  for i, lease in leases { @compare_standing(lease, seen, "items.{i}") }
}

fn Model.compare_lists(self) {
  @compare_list("/leases", @leases)
  @compare_list("/due", @leases.filter(lease => lease.allows_step_on(@rules, @today)))
}

fn Lease.compare_history(self) {
  charges = owner().get("{@path}/charges")
  expect charges.int_at("items.size") == @charges.size
  for i, charge in @charges {
    expect charges.json_at("items.{i}.due_on") == day_json(charge.day)
    expect charges.int_at("items.{i}.unpaid_cents") == charge.unpaid
    expect charges.int_at("items.{i}.waived_cents") == charge.waived
  }

  payments = owner().get("{@path}/payments")
  expect payments.int_at("items.size") == @payments.size
  for i, payment in @payments {
    expect payments.int_at("items.{i}.credit_cents") == payment.credit
    expect payments.int_at("items.{i}.refunded_cents") == payment.refunded
    expect (payments.json_at("items.{i}.reversed_on") != "null") == payment.is_reversed
  }

  steps = owner().get("{@path}/steps")
  expect steps.int_at("items.size") == @history.size
  for i, taken in @history {
    expect steps.text_at("items.{i}.name") == taken.stage.name
    expect steps.json_at("items.{i}.taken_on") == day_json(taken.day)
    expect steps.int_at("items.{i}.balance_cents") == taken.balance
    expect steps.text_at("items.{i}.case_status") == taken.status
    expect steps.json_at("items.{i}.is_lapsed") == "{taken.is_lapsed}"
    expect steps.json_at("items.{i}.mailed_on") == day_json(taken.mailed_day)
  }
}

// ## The actions

type Amount = Int where 1 <= it <= 40
type Shortfall = Int where 0 <= it <= 1
type Count = Int where 1 <= it <= 7
type Fee = late_fee | lien_fee | other
type PolicyNumber = Int where 0 <= it <= 2
type DaysFromToday = Int where -3 <= it <= 3
type FromLatest = Int where 0 <= it <= 2  // It picks a payment, a charge or a step.
type DaysLate = Int where -1 <= it <= 3

// Each is done to the unit's latest lease, even if that has ended.
type Action =
  | wait_days(Amount)
  | pay(UnitName, Amount)
  | pay_in_full(UnitName)
  | pay_named_sum(UnitName, Shortfall)
  | fee(UnitName, Fee, Amount)
  | refund(UnitName)
  | reverse_payment(UnitName, FromLatest)
  | waive(UnitName, Rank, FromLatest, Amount)
  | try_step(UnitName)
  | take_steps(UnitName, Count)  // Each is tried the day before it's due, and then on its day.
  | mail(UnitName, Rank, FromLatest, DaysLate)
  | move_out(UnitName, Rank)
  | rent_again(UnitName, DaysFromToday)
  | set_policy(PolicyNumber)

type Actions = List<Action> where it.size <= 14

fn Model.act(edit self, action: Action) {
  (rules, today) = (copy @rules, @today)
  match action {
    :wait_days(days) => @skip_to(today + days)
    :pay(unit, cents) => @lease(unit).pay(rules, cents)
    :pay_in_full(unit) => {
      balance = @lease(unit).balance()
      if balance > 0 { @lease(unit).pay(rules, balance) }
    }
    :pay_named_sum(unit, shortfall) => {
      left = @lease(unit).left_of_named_sum() else return
      if left > shortfall { @lease(unit).pay(rules, left - shortfall) }
    }
    :fee(unit, kind, cents) => {
      expect scenes.charge(owner(), @lease(unit).path, kind.name, cents).status() == 201
      @lease(unit).charge(rules, kind.name, today, cents)
    }
    :refund(unit) => @lease(unit).refund()
    :reverse_payment(unit, back) => @lease(unit).reverse_payment(rules, today, back)
    :waive(unit, rank, back, cents) => @lease(unit).waive(rank, back, cents)
    :try_step(unit) => @lease(unit).try_step(rules, today)
    :take_steps(unit, count) => for _ in 0..count {
      due = @lease(unit).next_step_day(rules, @today) else break
      for day in [due - 1, due] {
        @skip_to(day)
        @compare_lists()
        now = @today
        @lease(unit).try_step(rules, now)
      }
    }
    :mail(unit, rank, back, days_late) => @lease(unit).mail(today, rank, back, days_late)
    :move_out(unit, rank) => @lease(unit).move_out(today, rank)
    :rent_again(unit, days) => @rent(unit, today + days)
    :set_policy(number) => @set_rules(all_rules[number])
  }
}

// Unit A's lease starts on March 1, and unit B's on January 31.
fn play(policy: PolicyNumber, actions: [Action]) {
  scenes.with_server(() => {
    scenes.set_date("{date_of(0)}")
    var model = Model { rules: all_rules[policy], tenant_id: scenes.new_tenant("ann").id }
    model.set_rules(all_rules[policy])
    for unit in UnitName.all { _ = scenes.new_unit(unit.name) }
    model.rent(:a, 0)
    model.rent(:b, -29)

    for action in actions {
      model.act(action)
      model.compare_lists()
      for lease in model.leases { lease.compare_history() }
    }
  })
}

test "the server agrees with a plain model of its leases" (policy: PolicyNumber, actions: Actions) {
  set_time_limit(5m)
  play(policy, actions)
}

// Generated actions seldom get far into a case, so these are written out.
test "they agree at every step up to the sale, under each policy" {
  play(each(0, 1, 2), [
    :take_steps(:a, 2),
    :take_steps(:b, 7),
    :take_steps(:a, 7),
    :pay(:a, 40),
    :rent_again(:a, -1),
    :rent_again(:a, 0),
    :wait_days(40),
  ])
}

test "they agree when a case is interrupted after any of its steps" {
  set_time_limit(2m)
  interruptions: List<List<Action>> = [
    [:pay_in_full(:b), :fee(:b, :lien_fee, 5)],
    [:wait_days(31), :pay(:b, 40), :pay(:b, 22)],
    [:set_policy(1), :take_steps(:a, 1)],
    [:move_out(:b, :owner), :try_step(:b), :rent_again(:b, 2), :wait_days(2)],
  ]

  start: List<Action> = [:take_steps(:b, each(1..7))]
  play(0, start + interruptions[each(0..interruptions.size)] + [:take_steps(:b, 2)])
}

test "they agree when the notice's sum is paid after any step, though more is owed by then" {
  set_time_limit(2m)
  play(0, [
    :pay(:b, 9),
    :take_steps(:b, each(1..7)),
    :fee(:b, :late_fee, 5),
    :pay_named_sum(:b, 1),
    :pay_named_sum(:b, 0),
    :take_steps(:b, 1),
    :pay_named_sum(:b, 1),
    :take_steps(:b, 1),
  ])
}

test "they agree on a manager's move-out after any step, and once the case is cured" {
  set_time_limit(2m)
  play(0, [
    :take_steps(:b, each(1..=7)),
    :move_out(:b, :manager),
    :fee(:b, :other, 5),
    :pay_named_sum(:b, 0),
    :move_out(:b, :manager),
  ])
}

test "they agree on credit, refunds and rent at the end of a short month" {
  play(1, [
    :fee(:b, :other, 9),
    :pay(:b, 40),
    :pay(:b, 40),
    :pay(:b, 40),
    :refund(:b),
    :refund(:b),
    :pay(:b, 40),
    :wait_days(30),
    :refund(:b),
    :wait_days(30),
    :take_steps(:b, 2),
    :wait_days(30),
  ])
}

test "they agree when the payment that closed a case is reversed, after any step and then again" {
  set_time_limit(2m)
  play(0, [
    :take_steps(:b, each(1..7)),
    :pay_in_full(:b),
    :set_policy(1),
    :reverse_payment(:b, 0),
    :take_steps(:b, 1),
    :fee(:b, :other, 9),
    :waive(:b, :manager, 0, 4),
    :waive(:b, :owner, 1, 3),
    :pay_named_sum(:b, 1),
    :pay_named_sum(:b, 0),
    :reverse_payment(:b, 1),
    :take_steps(:b, 2),
  ])
}

// These all go to one lease, so that a short list can close its case and reopen it.
type Entry =
  | pay(Amount)
  | pay_named_sum
  | fee(Fee, Amount)
  | refund
  | reverse_payment(FromLatest)
  | waive(FromLatest, Amount)
  | take_step

table Entry.action(self) -> Action {
  :pay(cents)            => :pay(:b, cents)
  :pay_named_sum         => :pay_named_sum(:b, 0)
  :fee(kind, cents)      => :fee(:b, kind, cents)
  :refund                => :refund(:b)
  :reverse_payment(back) => :reverse_payment(:b, back)
  :waive(back, cents)    => :waive(:b, :owner, back, cents)
  :take_step             => :take_steps(:b, 1)
}

type Entries = List<Entry> where it.size <= 14

test "they agree on reversals and waivers after a lockout that was paid off" (entries: Entries) {
  set_time_limit(5m)
  start: List<Action> = [:pay(:b, 9), :take_steps(:b, 2), :pay(:b, 40), :pay(:b, 20)]
  play(1, start + entries.map(entry => entry.action()))
}

type AroundTwoMonths = Int where 58 <= it <= 63

test "they agree on reversals about 60 days after a case closed" (
  days: AroundTwoMonths,
  entries: Entries,
) {
  set_time_limit(5m)
  start: List<Action> = [
    :take_steps(:b, 2),
    :pay(:b, 40),
    :pay_in_full(:b),
    :wait_days(30),
    :wait_days(days - 30),
  ]

  play(1, start + entries.map(entry => entry.action()) + [:reverse_payment(:b, 0), :try_step(:b)])
}

test "they agree on what meets a notice's sum, once a lockout has named more" (entries: Entries) {
  set_time_limit(5m)
  start: List<Action> = [:take_steps(:b, 1), :pay(:b, 9), :fee(:b, :other, 40), :take_steps(:b, 1)]
  play(1, start + entries.map(entry => entry.action()) + [:pay_named_sum(:b, 0)])
}

test "they agree when a notice is mailed late, before or after any later step" {
  set_time_limit(2m)
  play(2, [
    :take_steps(:b, each(1..=5)),
    :wait_days(2),
    :mail(:b, :owner, 1, 1),
    :mail(:b, :owner, 0, 3),
    :mail(:b, :owner, 0, 2),
    :mail(:b, :owner, 1, 2),
    :mail(:b, :owner, 2, 1),
    :mail(:b, :owner, 0, 1),
    :pay_in_full(:b),
    :reverse_payment(:b, 0),
    :mail(:b, :owner, 2, 2),
    :take_steps(:b, 2),
  ])
}

// These all go to one lease too, so that its notices' mailing days get in each other's way.
type Errand =
  | mail(Rank, FromLatest, DaysLate)
  | wait_a_day
  | take_step
  | pay_in_full
  | reverse_payment

table Errand.action(self) -> Action {
  :mail(rank, back, days_late) => :mail(:b, rank, back, days_late)
  :wait_a_day                  => :wait_days(1)
  :take_step                   => :take_steps(:b, 1)
  :pay_in_full                 => :pay_in_full(:b)
  :reverse_payment             => :reverse_payment(:b, 0)
}

type Errands = List<Errand> where it.size <= 14

test "they agree on mailing days in a case that has had two notices" (errands: Errands) {
  set_time_limit(5m)
  start: List<Action> = [:take_steps(:b, 1), :wait_days(2), :take_steps(:b, 1), :wait_days(2)]
  play(2, start + errands.map(errand => errand.action()))
}

test "they agree on mailing days once the tenant is locked out" (errands: Errands) {
  set_time_limit(5m)
  start: List<Action> = [:take_steps(:b, 2), :wait_days(2), :take_steps(:b, 2)]
  play(0, start + errands.map(errand => errand.action()) + [:mail(:b, :owner, 2, 3)])
}

test "they agree on who may replace a late postmark" (errands: Errands) {
  set_time_limit(5m)
  start: List<Action> = [:take_steps(:b, 1), :wait_days(3), :mail(:b, :owner, 0, 2)]
  play(1, start + errands.map(errand => errand.action()) + [:mail(:b, :manager, 0, 1)])
}
