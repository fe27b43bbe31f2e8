// A plain model of the desk's leases. It's written from the rules, and shares no code with the
// server. It makes no calls: driver.tests does each thing to both, and compares them.
import time { Date }

// ## Policies, days and records

// `notices` and `liens` have the wait after each of those steps.
pub data Rules { grace: Int, notices: List<Int>, lockout: Int, liens: List<Int>, order: List<Text> }

pub const all_rules: List<Rules> = [
  Rules {
    grace: 2,
    notices: [3, 0],
    lockout: 4,
    liens: [1, 6, 2],
    order: ["late_fee", "rent", "lien_fee", "other"],
  },
  Rules {
    grace: 0,
    notices: [1],
    lockout: 2,
    liens: [9],
    order: ["other", "lien_fee", "rent", "late_fee"],
  },
  Rules {
    grace: 7,
    notices: [0, 5, 2],
    lockout: 0,
    liens: [8, 0],
    order: ["rent", "other", "late_fee", "lien_fee"],
  },
]

pub data Stage { kind: Text, name: Text, wait: Int }

pub fn Rules.stages(self) -> List<Stage> {
  var stages = List<Stage>()
  for i, wait in @notices {
    stages.push(Stage { kind: "notice", name: "Notice {i + 1}", wait })
  }

  stages.push(Stage { kind: "lockout", name: "Lockout", wait: @lockout })
  for i, wait in @liens {
    stages.push(Stage { kind: "lien", name: "Lien {i + 1}", wait })
  }

  stages.push(Stage { kind: "sale", name: "Sale", wait: 0 })
  stages
}

// Days count from March 1, so that a lease can have begun on January 31.
pub fn date_of(day: Int) -> Date {
  first = Date.parse("2027-03-01") else panic("it's a date")
  first.plus_days(day) else panic("it's in range")
}

pub type UnitName = a | b
pub type Rank = manager | owner

pub data Owed { kind: Text, day: Int, unpaid: Int, waived: Int = 0, is_before_notice: Bool = false }

// `spent_on` has the position of the charge that each cent went to.
pub data Paid {
  credit: Int,
  refunded: Int = 0,
  spent_on: List<Int> = [],
  is_reversed: Bool = false,
  is_before_notice: Bool = false,
}

pub data Taken {
  stage: Stage,
  day: Int,
  balance: Int,
  case_number: Int,
  status: Text = "open",
  is_lapsed: Bool = false,
  mailed_day: Int? = none,
}

pub fn Taken.counts_from(self) -> Int { @mailed_day else @day }

// True if no step that stands came before the wait of an earlier one in its case was over.
fn gives_every_wait(history: [Taken]) -> Bool {
  standing = history.filter(taken => not taken.is_lapsed)
  for i, earlier in standing {
    for later in standing[i + 1..] {
      is_early = later.counts_from() <= earlier.counts_from() + earlier.stage.wait
      if later.case_number == earlier.case_number and is_early { return false }
    }
  }

  true
}

// ## A lease

pub data Lease {
  id: Int,
  unit: UnitName,
  rent: Int,
  start_day: Int,
  end_day: Int? = none,
  charges: List<Owed> = [],
  payments: List<Paid> = [],
  history: List<Taken> = [],
  rules_of_cases: List<Rules> = [],
  waived_since_notice: Int = 0,
  days_closed: Int = 0,  // It's how many days have begun since a case was last open.
}

pub fn Lease.balance(self) -> Int { @charges.sum(charge => charge.unpaid) }

pub fn Lease.open_steps(self) -> List<Taken> {
  @history.filter(taken => taken.status == "open" and not taken.is_lapsed)
}

fn Lease.case_rules(self) -> Rules? {
  if @open_steps().is_empty() { none } else { @rules_of_cases.last() }
}

pub fn Lease.is_locked_out(self) -> Bool {
  @open_steps().any(taken => taken.stage.kind == "lockout")
}

pub fn Lease.last_notice(self) -> Taken? {
  @history.last_where(taken => taken.stage.kind == "notice")
}

pub fn Lease.left_of_named_sum(self) -> Int? {
  counted = @payments.filter(payment => not payment.is_before_notice and not payment.is_reversed)
  paid = counted.sum(payment => payment.spent_on.size + payment.credit)
  @last_notice().map(notice => notice.balance - paid - @waived_since_notice)
}

fn Lease.close_case(edit self, status: Str) {
  for edit taken in @history {
    if taken.status == "open" {
      taken.status = status
      @days_closed = 0
    }
  }
}

fn Lease.cure_if_met(edit self) {
  if @left_of_named_sum() is some(left) and left <= 0 { @close_case("cured") }
}

fn Lease.reopen_if_unmet(edit self) {
  left = @left_of_named_sum() else return
  if left <= 0 or @end_day is not none or @days_closed > 60 { return }
  latest = @rules_of_cases.size
  for edit taken in @history {
    if taken.case_number == latest and taken.status is "paid" | "cured" {
      taken.status = "open"
      taken.is_lapsed = taken.stage.kind != "notice"
    }
  }
}

fn Lease.end(edit self, today: Int, status: Str) {
  @end_day = today
  @close_case(status)
}

// Spends the credit a cent at a time.
fn Lease.spend(edit self, rules: Rules) {
  for edit payment in @payments {
    for kind in rules.order {
      for i, edit charge in @charges {
        while charge.kind == kind and charge.unpaid > 0 and payment.credit > 0 {
          charge.unpaid -= 1
          payment.credit -= 1
          payment.spent_on.push(i)
        }
      }
    }
  }

  if @balance() == 0 { @close_case("paid") }
}

fn Lease.charge(edit self, rules: Rules, kind: Str, day: Int, cents: Int) {
  @charges.push(Owed { kind, day, unpaid: cents })
  @spend(rules)
}

fn Lease.begin_day(edit self, rules: Rules, day: Int) {
  @days_closed += 1
  (wanted, date) = (date_of(@start_day).day, date_of(day).day)
  is_rent_day = date == wanted or (date < wanted and date_of(day + 1).day == 1)
  if is_rent_day and day >= @start_day and @end_day is none { @charge(rules, "rent", day, @rent) }
}

pub fn Lease.allows_step_on(self, rules: Rules, day: Int) -> Bool {
  grace = @case_rules()?.grace else rules.grace
  @end_day is none
    and @charges.any(charge => charge.unpaid > 0 and day > charge.day + grace)
    and @open_steps().all(taken => day > taken.counts_from() + taken.stage.wait)
}

pub fn Lease.next_stage(self, rules: Rules) -> Stage {
  (@case_rules() else rules).stages()[@open_steps().size]
}

// No wait is over 9 days.
pub fn Lease.next_step_day(self, rules: Rules, today: Int) -> Int? {
  for day in min(@start_day, 0)..=today + 10 {
    if @allows_step_on(rules, day) { return day }
  }

  none
}

// ## What staff ask of a lease
// `at` is the position of a charge, a payment or a step, counting from 0. It's below 0 if there's
// none.

// What the server should answer. Anything but `ok` or `created` changes nothing.
pub type Answer = ok | created | forbidden | not_found | conflict | not_a_notice | bad_mailing_day

pub fn Lease.pay(edit self, rules: Rules, cents: Int) -> Answer {
  @payments.push(Paid { credit: cents })
  @spend(rules)
  @cure_if_met()
  :created
}

pub fn Lease.add_fee(edit self, rules: Rules, today: Int, kind: Str, cents: Int) -> Answer {
  @charge(rules, kind, today, cents)
  :created
}

pub fn Lease.refund(edit self, at: Int, cents: Int) -> Answer {
  edit payment = @payments[at]
  if cents != payment.credit { return :conflict }
  payment.refunded += payment.credit
  payment.credit = 0
  :ok
}

pub fn Lease.reverse_payment(edit self, rules: Rules, today: Int, at: Int) -> Answer {
  if at < 0 { return :not_found }
  if @payments[at].is_reversed { return :conflict }

  @payments[at].is_reversed = true
  @payments[at].credit = 0
  for i in @payments[at].spent_on { @charges[i].unpaid += 1 }
  refunded = @payments[at].refunded
  if refunded > 0 {
    @charges.push(Owed { kind: "other", day: today, unpaid: refunded })
  }

  @spend(rules)
  @reopen_if_unmet()
  :ok
}

pub fn Lease.waive(edit self, rank: Rank, at: Int, cents: Int) -> Answer {
  if at < 0 { return :not_found }
  if @charges[at].kind == "rent" and rank == :manager { return :forbidden }
  if cents > @charges[at].unpaid { return :conflict }

  @charges[at].unpaid -= cents
  @charges[at].waived += cents
  if @charges[at].is_before_notice { @waived_since_notice += cents }
  if @balance() == 0 { @close_case("paid") }
  @cure_if_met()
  :ok
}

pub fn Lease.move_out(edit self, today: Int, rank: Rank) -> Answer {
  if @end_day is not none { return :conflict }
  if rank == :manager and @is_locked_out() { return :forbidden }
  @end(today, "moved_out")
  :ok
}

pub fn Lease.take_next_step(edit self, rules: Rules, today: Int) -> Answer {
  if not @allows_step_on(rules, today) { return :conflict }

  stage = @next_stage(rules)
  if @case_rules() is none { @rules_of_cases.push(rules) }
  case_number = @rules_of_cases.size
  @history.push(Taken { stage: copy stage, day: today, balance: @balance(), case_number })
  if stage.kind == "notice" {
    for edit charge in @charges { charge.is_before_notice = true }
    for edit payment in @payments { payment.is_before_notice = true }
    @waived_since_notice = 0
  }

  if stage.kind == "sale" { @end(today, "sold") }
  :created
}

pub fn Lease.mail(edit self, today: Int, rank: Rank, at: Int, day: Int) -> Answer {
  if at < 0 { return :not_found }
  if @history[at].stage.kind != "notice" { return :not_a_notice }
  if day < @history[at].day or day > today { return :bad_mailing_day }
  if rank == :manager and day < @history[at].counts_from() { return :forbidden }

  var changed = copy @history
  changed[at].mailed_day = day

  // If an open case no longer gives every wait, it may have to go back to its notices.
  if @history[at].status == "open" and not gives_every_wait(changed) {
    for edit taken in changed {
      if taken.status == "open" and taken.stage.kind != "notice" { taken.is_lapsed = true }
    }
  }

  if not gives_every_wait(changed) { return :bad_mailing_day }
  @history = changed
  :ok
}

// ## All of the leases

pub data Model { today: Int = 0, rules: Rules, leases: List<Lease> = [] }

// The unit's latest lease.
pub fn Model.lease(self, unit: UnitName) -> edit Lease {
  @leases.last_where(lease => lease.unit == unit) else panic("each unit starts with a lease")
}

pub fn Model.rent(edit self, unit: UnitName, start_day: Int, rent: Int) -> Answer {
  is_free =
    @leases.all(other => other.unit != unit or (other.end_day is some(day) and day <= start_day))
  if not is_free { return :conflict }

  var lease = Lease { id: @leases.size + 1, unit, rent, start_day }
  for day in min(start_day, @today)..=@today { lease.begin_day(@rules, day) }
  @leases.push(lease)
  :created
}

pub fn Model.skip_to(edit self, day: Int) {
  while @today < day {
    @today += 1
    for edit lease in @leases { lease.begin_day(@rules, @today) }
  }
}
