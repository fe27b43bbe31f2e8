// The owner's policy: the steps that an overdue lease goes through, and which charges are paid
// first. Its shape keeps the notices ahead of the lockout, and the lockout ahead of the lien.
import json { Json }
import sql { Row }
import ./fields { Name }

pub type ChargeKind = rent | late_fee | lien_fee | other
pub ChargeKind is Json
pub ChargeKind is Row

pub type PaymentOrder = List<ChargeKind>
  where it.size == ChargeKind.all.size and ChargeKind.all.all(kind => it.has(kind)),
    "has to list each of rent, late_fee, lien_fee and other once"

// A number of whole days, which start the day after a charge falls due or a step is taken.
pub type Days = Int where 0 <= it <= 3650

// `wait_days` is how long the tenant has after this step, before the next may be taken.
pub data NamedWait is Json { name: Name, wait_days: Days }
pub type NamedWaits = List<NamedWait> where 1 <= it.size <= 50, "has to have 1 to 50 steps"

pub data Policy is Json {
  grace_days: Days,
  notices: NamedWaits,
  lockout_wait_days: Days,
  lien_steps: NamedWaits,
  payment_order: PaymentOrder,
}

pub type StepKind = notice | lockout | lien | sale
pub StepKind is Json
pub StepKind is Row

pub data Step { kind: StepKind, name: Name, wait_days: Days }

pub fn Policy.step_count(self) -> Int { @notices.size + 1 + @lien_steps.size + 1 }

// The step that comes once `taken` others have been taken.
pub fn Policy.step_after(self, taken: Int) -> Step {
  require 0 <= taken < @step_count()
  claim every i, notice in @notices {
    if taken == i { is_step(result, :notice, notice) }
  }

  claim (result.kind == :lockout) == (taken == @notices.size)
  claim if result.kind == :lockout { result.wait_days == @lockout_wait_days }
  claim every i, lien in @lien_steps {
    if taken == @notices.size + 1 + i { is_step(result, :lien, lien) }
  }

  claim (result.kind == :sale) == (taken == @step_count() - 1)

  if taken < @notices.size { return @notices[taken].as_step(:notice) }
  if taken == @notices.size {
    return Step { kind: :lockout, name: "Lockout", wait_days: @lockout_wait_days }
  }

  liens_taken = taken - @notices.size - 1
  if liens_taken < @lien_steps.size { return @lien_steps[liens_taken].as_step(:lien) }
  Step { kind: :sale, name: "Sale", wait_days: 0 }
}

fn NamedWait.as_step(self, kind: StepKind) -> Step {
  Step { kind, name: @name, wait_days: @wait_days }
}

spec fn is_step(step: Step, kind: StepKind, wanted: NamedWait) -> Bool {
  step.kind == kind and step.name == wanted.name and step.wait_days == wanted.wait_days
}
