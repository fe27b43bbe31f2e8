// Rules that no longer hold. They stay because each is a migration that has run, so never edit one.
// database_rules.stet has those that replaced them.
import server/db_rules

// ## Replaced by `payment_adds_up_until_reversed`

pub const payment_adds_up = db_rules.always(
  "payment_adds_up",
  "payment",
  """
    cents = credit_cents
      + (select coalesce(sum(cents), 0) from allocation where payment_id = payment.id)
    """,
)

pub const payment_adds_up_with_refund = db_rules.always(
  "payment_adds_up_with_refund",
  "payment",
  """
    cents = credit_cents + refunded_cents
      + (select coalesce(sum(cents), 0) from allocation where payment_id = payment.id)
    """,
)

// ## Replaced by `charge_adds_up_as_it_stands`

pub const charge_adds_up = db_rules.always(
  "charge_adds_up",
  "charge",
  """
    cents = unpaid_cents
      + (select coalesce(sum(cents), 0) from allocation where charge_id = charge.id)
    """,
)

// ## Replaced by `closed_case_is_final_unless_reopened`

pub const closed_case_is_final =
  db_rules.on_update("closed_case_is_final", "arrears_case", "old.status = 'open'")

// ## Replaced by `step_follows_its_wait_as_mailed`

pub const step_follows_its_wait = db_rules.on_insert(
  "step_follows_its_wait",
  "step_taken",
  """
    new.number = 1 or exists (
      select 1 from step_taken last
      join policy_step on policy_step.policy_id = last.policy_id
        and policy_step.number = last.number
      where last.case_id = new.case_id and last.number = new.number - 1
        and last.taken_on + policy_step.wait_days < new.taken_on)
    """,
)

pub const step_follows_its_wait_unlapsed = db_rules.on_insert(
  "step_follows_its_wait_unlapsed",
  "step_taken",
  """
    new.number = 1 or exists (
      select 1 from step_taken last
      join policy_step on policy_step.policy_id = last.policy_id
        and policy_step.number = last.number
      where last.case_id = new.case_id and last.number = new.number - 1 and not last.is_lapsed
        and last.taken_on + policy_step.wait_days < new.taken_on)
    """,
)

// ## Replaced by `step_is_final_unless_lapsed_or_mailed`

pub const step_is_final = db_rules.on_update("step_is_final", "step_taken", "false")

pub const step_is_final_unless_it_lapses = db_rules.on_update(
  "step_is_final_unless_it_lapses",
  "step_taken",
  """
    new.is_lapsed
      and (new.id, new.lease_id, new.case_id, new.policy_id, new.number, new.taken_on,
          new.balance_cents, new.address, new.taken_by, new.last_charge_id)
        = (old.id, old.lease_id, old.case_id, old.policy_id, old.number, old.taken_on,
          old.balance_cents, old.address, old.taken_by, old.last_charge_id)
      and (select kind from policy_step where policy_id = new.policy_id and number = new.number)
        in ('lockout', 'lien')
    """,
)

// ## Replaced by the rules about a notice's sum

pub const paid_step_closes_its_case = db_rules.always(
  "paid_step_closes_its_case",
  "step_taken",
  """
    balance_cents > (select coalesce(sum(cents), 0) from payment where after_step_id = step_taken.id)
      or exists (select 1 from arrears_case where id = step_taken.case_id and status <> 'open')
    """,
)

pub const paid_step_closes_its_case_while_met = db_rules.always(
  "paid_step_closes_its_case_while_met",
  "step_taken",
  """
    exists (select 1 from arrears_case where id = step_taken.case_id and status <> 'open')
      or balance_cents >
        (select coalesce(sum(cents - refunded_cents), 0) from payment
          where after_step_id = step_taken.id and reversed_on is null)
        + (select coalesce(sum(cents), 0) from waiver
          where after_step_id = step_taken.id and charge_id <= step_taken.last_charge_id)
    """,
)

// ## Replaced by `case_follows_its_notice`

pub const cured_case_met_its_sum = db_rules.on_update(
  "cured_case_met_its_sum",
  "arrears_case",
  """
    new.status <> 'cured' or (
      exists (select 1 from charge where lease_id = new.lease_id and unpaid_cents > 0)
      and exists (
        select 1 from step_taken
        where case_id = new.id
          and balance_cents <= (select sum(cents) from payment where after_step_id = step_taken.id)))
    """,
)

pub const cured_case_met_its_sum_as_it_stands = db_rules.on_update(
  "cured_case_met_its_sum_as_it_stands",
  "arrears_case",
  """
    new.status <> 'cured' or (
      exists (select 1 from charge where lease_id = new.lease_id and unpaid_cents > 0)
      and exists (
        select 1 from step_taken
        where case_id = new.id and balance_cents <=
          (select coalesce(sum(cents - refunded_cents), 0) from payment
            where after_step_id = step_taken.id and reversed_on is null)
          + (select coalesce(sum(cents), 0) from waiver
            where after_step_id = step_taken.id and charge_id <= step_taken.last_charge_id)))
    """,
)
