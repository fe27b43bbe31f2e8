// The server and the model have to agree after each of these actions.
import keys
import server/scenarios
import ../scenes
import ./driver { Action, Amount, DaysLate, Fee, FromLatest, PolicyNumber, play }
import ./model { Rank }

with scenarios
with Keys, keys.KeyChecks = scenes.server_keys()

type Actions = List<Action> where it.size <= 14

test "the server agrees with a plain model of its leases" (policy: PolicyNumber, actions: Actions) {
  set_time_limit(5m)
  play(policy, actions)
}

// ## Written-out actions
// Drawn actions seldom get far into a case.

test "they agree at every step up to the sale, under each policy" {
  play(each(0, 1, 2), [
    :take_steps(:a, 2),
    :take_steps(:b, 7),
    :take_steps(:a, 7),
    :pay(:a, 40),
    :rent_again(:a, -1),
    :rent_again(:a, 0),
    :wait_days(40),
  ])
}

test "they agree when a case is interrupted after any of its steps" {
  set_time_limit(2m)
  interruptions: List<List<Action>> = [
    [:pay_in_full(:b), :fee(:b, :lien_fee, 5)],
    [:wait_days(31), :pay(:b, 40), :pay(:b, 22)],
    [:set_policy(1), :take_steps(:a, 1)],
    [:move_out(:b, :owner), :try_step(:b), :rent_again(:b, 2), :wait_days(2)],
  ]

  start: List<Action> = [:take_steps(:b, each(1..7))]
  play(0, start + interruptions[each(0..interruptions.size)] + [:take_steps(:b, 2)])
}

test "they agree when the notice's sum is paid after any step, though more is owed by then" {
  set_time_limit(2m)
  play(0, [
    :pay(:b, 9),
    :take_steps(:b, each(1..7)),
    :fee(:b, :late_fee, 5),
    :pay_named_sum(:b, 1),
    :pay_named_sum(:b, 0),
    :take_steps(:b, 1),
    :pay_named_sum(:b, 1),
    :take_steps(:b, 1),
  ])
}

test "they agree on a manager's move-out after any step, and once the case is cured" {
  set_time_limit(2m)
  play(0, [
    :take_steps(:b, each(1..=7)),
    :move_out(:b, :manager),
    :fee(:b, :other, 5),
    :pay_named_sum(:b, 0),
    :move_out(:b, :manager),
  ])
}

test "they agree on credit, refunds and rent at the end of a short month" {
  play(1, [
    :fee(:b, :other, 9),
    :pay(:b, 40),
    :pay(:b, 40),
    :pay(:b, 40),
    :refund(:b),
    :refund(:b),
    :pay(:b, 40),
    :wait_days(30),
    :refund(:b),
    :wait_days(30),
    :take_steps(:b, 2),
    :wait_days(30),
  ])
}

test "they agree when the payment that closed a case is reversed, after any step and then again" {
  set_time_limit(2m)
  play(0, [
    :take_steps(:b, each(1..7)),
    :pay_in_full(:b),
    :set_policy(1),
    :reverse_payment(:b, 0),
    :take_steps(:b, 1),
    :fee(:b, :other, 9),
    :waive(:b, :manager, 0, 4),
    :waive(:b, :owner, 1, 3),
    :pay_named_sum(:b, 1),
    :pay_named_sum(:b, 0),
    :reverse_payment(:b, 1),
    :take_steps(:b, 2),
  ])
}

test "they agree when a notice is mailed late, before or after any later step" {
  set_time_limit(2m)
  play(2, [
    :take_steps(:b, each(1..=5)),
    :wait_days(2),
    :mail(:b, :owner, 1, 1),
    :mail(:b, :owner, 0, 3),
    :mail(:b, :owner, 0, 2),
    :mail(:b, :owner, 1, 2),
    :mail(:b, :owner, 2, 1),
    :mail(:b, :owner, 0, 1),
    :pay_in_full(:b),
    :reverse_payment(:b, 0),
    :mail(:b, :owner, 2, 2),
    :take_steps(:b, 2),
  ])
}

// ## Drawn changes to one lease's money

// With just these to draw from, a short list can close a case and reopen it.
type MoneyAction =
  | pay(Amount)
  | pay_named_sum
  | fee(Fee, Amount)
  | refund
  | reverse_payment(FromLatest)
  | waive(FromLatest, Amount)
  | take_step

table MoneyAction.on_unit_b(self) -> Action {
  :pay(cents)            => :pay(:b, cents)
  :pay_named_sum         => :pay_named_sum(:b, 0)
  :fee(kind, cents)      => :fee(:b, kind, cents)
  :refund                => :refund(:b)
  :reverse_payment(back) => :reverse_payment(:b, back)
  :waive(back, cents)    => :waive(:b, :owner, back, cents)
  :take_step             => :take_steps(:b, 1)
}

type MoneyActions = List<MoneyAction> where it.size <= 14

test "they agree on reversals and waivers after a lockout that was paid off" (drawn: MoneyActions) {
  set_time_limit(5m)
  start: List<Action> = [:pay(:b, 9), :take_steps(:b, 2), :pay(:b, 40), :pay(:b, 20)]
  play(1, start + drawn.map(each => each.on_unit_b()))
}

type AroundTwoMonths = Int where 58 <= it <= 63

test "they agree on reversals about 60 days after a case closed" (
  days: AroundTwoMonths,
  drawn: MoneyActions,
) {
  set_time_limit(5m)
  start: List<Action> = [
    :take_steps(:b, 2),
    :pay(:b, 40),
    :pay_in_full(:b),
    :wait_days(30),
    :wait_days(days - 30),
  ]

  play(1, start + drawn.map(each => each.on_unit_b()) + [:reverse_payment(:b, 0), :try_step(:b)])
}

test "they agree on what meets a notice's sum, once a lockout has named more" (
  drawn: MoneyActions,
) {
  set_time_limit(5m)
  start: List<Action> = [:take_steps(:b, 1), :pay(:b, 9), :fee(:b, :other, 40), :take_steps(:b, 1)]
  play(1, start + drawn.map(each => each.on_unit_b()) + [:pay_named_sum(:b, 0)])
}

// ## Drawn mailing days on one lease

// With just these to draw from, a case's mailing days get in each other's way.
type MailingAction =
  | mail(Rank, FromLatest, DaysLate)
  | wait_a_day
  | take_step
  | pay_in_full
  | reverse_payment

table MailingAction.on_unit_b(self) -> Action {
  :mail(rank, back, days_late) => :mail(:b, rank, back, days_late)
  :wait_a_day                  => :wait_days(1)
  :take_step                   => :take_steps(:b, 1)
  :pay_in_full                 => :pay_in_full(:b)
  :reverse_payment             => :reverse_payment(:b, 0)
}

type MailingActions = List<MailingAction> where it.size <= 14

test "they agree on mailing days in a case that has had two notices" (drawn: MailingActions) {
  set_time_limit(5m)
  start: List<Action> = [:take_steps(:b, 1), :wait_days(2), :take_steps(:b, 1), :wait_days(2)]
  play(2, start + drawn.map(each => each.on_unit_b()))
}

test "they agree on mailing days once the tenant is locked out" (drawn: MailingActions) {
  set_time_limit(5m)
  start: List<Action> = [:take_steps(:b, 2), :wait_days(2), :take_steps(:b, 2)]
  play(0, start + drawn.map(each => each.on_unit_b()) + [:mail(:b, :owner, 2, 3)])
}

test "they agree on who may replace a late postmark" (drawn: MailingActions) {
  set_time_limit(5m)
  start: List<Action> = [:take_steps(:b, 1), :wait_days(3), :mail(:b, :owner, 0, 2)]
  play(1, start + drawn.map(each => each.on_unit_b()) + [:mail(:b, :manager, 0, 1)])
}
