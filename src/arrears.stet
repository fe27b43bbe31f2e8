// Decides when an overdue lease may be taken to its next step, and which mailing days fit its case.
import time { Date }
import ./policy { Policy, Step }

// A case before its sale: the policy that it follows, and the day on which each of its steps was
// done. That's a notice's mailing day if it has one, and otherwise the day that the step was taken.
pub data Case { policy: Policy, done_on: List<Date> }
  where done_on.size < policy.step_count() and every i in 1..done_on.size {
    has_waited(done_on[i - 1], policy.step_after(i - 1).wait_days, done_on[i])
  }

// Only the whole days in between count, so a notice that's sent late in the day loses no time.
fn has_waited(since: Date, wait_days: Int, today: Date) -> Bool {
  today.day_number() - since.day_number() > wait_days
}

pub type Refusal = nothing_owed | not_next | not_overdue | still_waiting

spec fn whole_days_between(first: Date, last: Date) -> Int {
  last.day_number() - first.day_number() - 1
}

// True if the step at this position has been taken, and the tenant then had `days` whole days
// before any later step, and before today.
spec fn gave_time(case: Case, at: Int, days: Int, today: Date) -> Bool {
  0 <= at < case.done_on.size
    and whole_days_between(case.done_on[at], today) >= days
    and every later in at + 1..case.done_on.size {
      whole_days_between(case.done_on[at], case.done_on[later]) >= days
    }
}

// Returns the step with this number, counting from 1, if it may be taken today. `unpaid_since` is
// when the oldest unpaid charge fell due, or none if nothing is owed.
pub fn Case.allowed_step(self, number: Int, unpaid_since: Date?, today: Date) -> Step {
  spec notices = @policy.notices
  spec liens = @policy.lien_steps
  spec taken = @done_on.size

  // The next step, and no other, is allowed once a charge is past its grace and the wait is over.
  claim succeeds
    == (number == taken + 1
      and unpaid_since is some(due_on)
      and whole_days_between(due_on, today) >= @policy.grace_days
      and (taken == 0
        or gave_time(self, taken - 1, @policy.step_after(taken - 1).wait_days, today)))
  claim if succeeds { result == @policy.step_after(taken) }

  // Nothing is done to someone who has paid in full.
  claim if unpaid_since is none { fails }

  // Nobody loses access or goods until each notice has gone out in order, with its whole wait.
  claim if succeeds and result.kind != :notice {
    every i, notice in notices { gave_time(self, i, notice.wait_days, today) }
  }

  // A lien waits for the lockout, and a sale waits for each lien step.
  claim if succeeds and result.kind is :lien | :sale {
    gave_time(self, notices.size, @policy.lockout_wait_days, today)
  }

  claim if succeeds and result.kind == :sale {
    every i, lien in liens { gave_time(self, notices.size + 1 + i, lien.wait_days, today) }
  }

  due_on = unpaid_since else fail Refusal.nothing_owed
  if number != @done_on.size + 1 { fail Refusal.not_next }
  if not has_waited(due_on, @policy.grace_days, today) { fail Refusal.not_overdue }
  if @done_on.last() is some(last_on) {
    wait_days = @policy.step_after(@done_on.size - 1).wait_days
    if not has_waited(last_on, wait_days, today) { fail Refusal.still_waiting }
  }

  prove every at in 0..taken { gave_time(self, at, @policy.step_after(at).wait_days, today) } by {
    waits_add_up(self, at, today)
  }

  @policy.step_after(@done_on.size)
}

// Each step waited for the one before it, so once the last wait is over, every earlier one is.
proof fn waits_add_up(case: Case, at: Int, today: Date) {
  require 0 <= at < case.done_on.size

  spec last = case.done_on.size - 1

  require has_waited(case.done_on[last], case.policy.step_after(last).wait_days, today)

  claim gave_time(case, at, case.policy.step_after(at).wait_days, today)

  decreases last - at

  if at < last { waits_add_up(case, at + 1, today) }
}

// What a notice's mailing day does to its case. The lien steps lapse with the lockout.
pub type Fit = fits | lapses_lockout | clashes

// True if the case's first `count` steps would each have their whole wait before the next, had the
// one with this number been done on `day`.
spec fn keeps_waits(case: Case, count: Int, number: Int, day: Date) -> Bool {
  every i in 1..count {
    whole_days_between(
      if i == number { day } else { case.done_on[i - 1] },
      if i + 1 == number { day } else { case.done_on[i] },
    ) >= case.policy.step_after(i - 1).wait_days
  }
}

// Tries `day` for the notice with this number. A later day shortens its own wait, and an earlier
// one shortens the wait before it.
pub fn Case.fit_mailing(self, number: Int, day: Date, is_open: Bool) -> Fit {
  require 1 <= number <= @done_on.size

  spec notices = @policy.notices.size

  // The case is left as it is just if no step would lose any of its wait.
  claim (result == :fits) == keeps_waits(self, @done_on.size, number, day)

  // Otherwise, an open case goes back to its notices if the day is the last one's, and they fit.
  claim (result == :lapses_lockout)
    == (result != :fits
      and is_open
      and number == notices
      and keeps_waits(self, notices, number, day))

  // While the goods can still be sold, a later postmark for the last notice is never turned away.
  claim if is_open and number == notices and day.day_number() >= @done_on[number - 1].day_number() {
    result != :clashes
  }

  at = number - 1
  if at > 0 and not has_waited(@done_on[at - 1], @policy.step_after(at - 1).wait_days, day) {
    return :clashes
  }

  if number == @done_on.size
      or has_waited(day, @policy.step_after(at).wait_days, @done_on[at + 1]) {
    return :fits
  }

  if is_open and number == @policy.notices.size { :lapses_lockout } else { :clashes }
}
