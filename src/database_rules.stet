// The rules that Postgres checks before each commit today, whichever route or job made it. Each
// heading also names the constraints on its subject, which are with their tables in database.stet.
//
// Each rule is a migration that has run, so never edit one. To change it, move it to
// dropped_rules.stet, and have database.stet drop it and add another under a new name.
import server/db
import server/db_rules

// ## Policies

// Steps are taken in the order of their numbers, so this is what puts the notices first.
pub const policy_steps_are_in_order = db_rules.always(
  "policy_steps_are_in_order",
  "policy",
  """
    exists (select 1 from policy_step where policy_id = policy.id and number = 1 and kind = 'notice')
      and exists (select 1 from policy_step where policy_id = policy.id and kind = 'sale')
      and not exists (
        select 1 from policy_step step
        where step.policy_id = policy.id and step.number > 1 and not exists (
          select 1 from policy_step last
          where last.policy_id = policy.id and last.number = step.number - 1
            and last.kind || ', ' || step.kind in
              ('notice, notice', 'notice, lockout', 'lockout, lien', 'lien, lien', 'lien, sale')))
    """,
)

pub const policy_is_final = db_rules.on_update("policy_is_final", "policy", "false")

pub const policy_step_is_final = db_rules.on_update("policy_step_is_final", "policy_step", "false")

pub const policy_step_is_kept = db_rules.on_delete("policy_step_is_kept", "policy_step", "false")

// ## Leases and rent
// Constraints: `unit_is_rented_once`, `rent_is_charged_once`, `rent_ends_with_lease` and
// `label_is_used_once`.

pub const lease_follows_the_last = db_rules.on_insert(
  "lease_follows_the_last",
  "lease",
  """
    not exists (
      select 1 from lease where unit_id = new.unit_id and id <> new.id and ended_on > new.starts_on)
    """,
)

pub const ended_lease_is_final =
  db_rules.on_update("ended_lease_is_final", "lease", "old.ended_on is null")

pub const rent_follows_its_lease = db_rules.on_insert(
  "rent_follows_its_lease",
  "charge",
  """
    new.kind <> 'rent' or exists (
      select 1 from lease
      where id = new.lease_id and new.cents = rent_cents
        and new.rent_month between 0 and months_charged - 1
        and new.due_on = (starts_on + new.rent_month * interval '1 month')::date
        and (ended_on is null or new.due_on <= ended_on))
    """,
)

pub const no_month_is_skipped = db_rules.on_update(
  "no_month_is_skipped",
  "lease",
  "new.months_charged = (select count(rent_month) from charge where lease_id = new.id)",
)

// ## Money
// Constraints: `reversal_is_whole` and `reversal_leaves_no_credit`.

pub const payment_adds_up_until_reversed = db_rules.always(
  "payment_adds_up_until_reversed",
  "payment",
  """
    reversed_on is not null or cents = credit_cents + refunded_cents
      + (select coalesce(sum(cents), 0) from allocation where payment_id = payment.id)
    """,
)

pub const charge_adds_up_as_it_stands = db_rules.always(
  "charge_adds_up_as_it_stands",
  "charge",
  """
    waived_cents = (select coalesce(sum(cents), 0) from waiver where charge_id = charge.id)
      and cents = unpaid_cents + waived_cents + (
        select coalesce(sum(allocation.cents), 0) from allocation
        join payment on payment.id = allocation.payment_id
        where allocation.charge_id = charge.id and payment.reversed_on is null)
    """,
)

pub const credit_is_used = db_rules.always(
  "credit_is_used",
  "lease",
  """
    not exists (select 1 from payment where lease_id = lease.id and credit_cents > 0)
      or not exists (select 1 from charge where lease_id = lease.id and unpaid_cents > 0)
    """,
)

pub const reversed_payment_is_final =
  db_rules.on_update("reversed_payment_is_final", "payment", "old.reversed_on is null")

pub const share_is_final = db_rules.on_update("share_is_final", "allocation", "false")

pub const waiver_is_final = db_rules.on_update("waiver_is_final", "waiver", "false")

pub const charge_is_kept = db_rules.on_delete("charge_is_kept", "charge", "false")

pub const payment_is_kept = db_rules.on_delete("payment_is_kept", "payment", "false")

pub const share_is_kept = db_rules.on_delete("share_is_kept", "allocation", "false")

pub const waiver_is_kept = db_rules.on_delete("waiver_is_kept", "waiver", "false")

// ## Steps
// Constraint: `step_is_taken_once`, which leaves out lapsed steps.

// A sale closes its own case before the commit.
pub const step_needs_an_open_case = db_rules.on_insert(
  "step_needs_an_open_case",
  "step_taken",
  """
    exists (select 1 from arrears_case where id = new.case_id and status in ('open', 'sold'))
    """,
)

pub const step_waits_for_grace = db_rules.on_insert(
  "step_waits_for_grace",
  "step_taken",
  """
    exists (
      select 1 from charge
      where lease_id = new.lease_id and unpaid_cents > 0
        and due_on + (select grace_days from policy where id = new.policy_id) < new.taken_on)
    """,
)

pub const step_follows_its_wait_as_mailed = db_rules.on_insert(
  "step_follows_its_wait_as_mailed",
  "step_taken",
  """
    new.number = 1 or exists (
      select 1 from step_taken last
      join policy_step on policy_step.policy_id = last.policy_id
        and policy_step.number = last.number
      where last.case_id = new.case_id and last.number = new.number - 1 and not last.is_lapsed
        and coalesce(last.mailed_on, last.taken_on) + policy_step.wait_days < new.taken_on)
    """,
)

pub const step_is_final_unless_lapsed_or_mailed = db_rules.on_update(
  "step_is_final_unless_lapsed_or_mailed",
  "step_taken",
  """
    (new.id, new.lease_id, new.case_id, new.policy_id, new.number, new.taken_on,
        new.balance_cents, new.address, new.taken_by, new.last_charge_id)
      = (old.id, old.lease_id, old.case_id, old.policy_id, old.number, old.taken_on,
        old.balance_cents, old.address, old.taken_by, old.last_charge_id)
      and exists (
        select 1 from policy_step where policy_id = new.policy_id and number = new.number
          and ((kind = 'notice' and not new.is_lapsed and new.mailed_on is not null)
            or (kind in ('lockout', 'lien') and new.is_lapsed and new.mailed_on is null)))
    """,
)

// `mailing_keeps_each_wait` compares neighbors, so it would miss a lien whose lockout had
// lapsed.
pub const later_steps_lapse_too = db_rules.on_update(
  "later_steps_lapse_too",
  "step_taken",
  """
    not new.is_lapsed or not exists (
      select 1 from step_taken where case_id = new.case_id and number > new.number and not is_lapsed)
    """,
)

pub const step_is_kept = db_rules.on_delete("step_is_kept", "step_taken", "false")

// ## Mailing days
// Constraints: `mailing_is_whole` and `mailing_follows_its_notice`.

pub const step_begins_unmailed =
  db_rules.on_insert("step_begins_unmailed", "step_taken", "new.mailed_on is null")

pub const mailing_keeps_each_wait = db_rules.on_update(
  "mailing_keeps_each_wait",
  "step_taken",
  """
    new.mailed_on is null or not exists (
      select 1 from step_taken earlier
      join policy_step on policy_step.policy_id = earlier.policy_id
        and policy_step.number = earlier.number
      join step_taken later on later.case_id = earlier.case_id
        and later.number = earlier.number + 1
      where earlier.case_id = new.case_id and not earlier.is_lapsed and not later.is_lapsed
        and coalesce(earlier.mailed_on, earlier.taken_on) + policy_step.wait_days
          >= coalesce(later.mailed_on, later.taken_on))
    """,
)

pub const only_owner_moves_mailing_earlier = db_rules.on_update(
  "only_owner_moves_mailing_earlier",
  "step_taken",
  """
    (new.mailed_on < old.mailed_on) is not true
      or (select role from account where id = new.mailing_recorded_by) = 'owner'
    """,
)

// ## Opening and closing a case
// Constraint: `one_open_case`.

pub const case_begins_open =
  db_rules.on_insert("case_begins_open", "arrears_case", "new.status = 'open'")

pub const open_case_needs_a_debt = db_rules.always(
  "open_case_needs_a_debt",
  "arrears_case",
  """
    status <> 'open'
      or exists (select 1 from charge where lease_id = arrears_case.lease_id and unpaid_cents > 0)
    """,
)

pub const paid_case_owes_nothing = db_rules.on_update(
  "paid_case_owes_nothing",
  "arrears_case",
  """
    new.status <> 'paid'
      or not exists (select 1 from charge where lease_id = new.lease_id and unpaid_cents > 0)
    """,
)

pub const sold_case_has_its_sale = db_rules.on_update(
  "sold_case_has_its_sale",
  "arrears_case",
  """
    new.status <> 'sold' or exists (
      select 1 from step_taken
      join policy_step on policy_step.policy_id = step_taken.policy_id
        and policy_step.number = step_taken.number
      where step_taken.case_id = new.id and policy_step.kind = 'sale')
    """,
)

pub const sale_closes_its_case = db_rules.on_insert(
  "sale_closes_its_case",
  "step_taken",
  """
    (select status from arrears_case where id = new.case_id) = 'sold'
      or (select kind from policy_step where policy_id = new.policy_id and number = new.number)
        <> 'sale'
    """,
)

pub const emptied_unit_ends_its_lease = db_rules.on_update(
  "emptied_unit_ends_its_lease",
  "arrears_case",
  """
    new.status not in ('sold', 'moved_out')
      or (select ended_on from lease where id = new.lease_id) is not null
    """,
)

pub const ended_lease_has_no_open_case = db_rules.always(
  "ended_lease_has_no_open_case",
  "lease",
  """
    ended_on is null
      or not exists (select 1 from arrears_case where lease_id = lease.id and status = 'open')
    """,
)

// ## A notice's sum

pub const step_follows_latest_charge = db_rules.on_insert(
  "step_follows_latest_charge",
  "step_taken",
  "new.last_charge_id = (select max(id) from charge where lease_id = new.lease_id)",
)

pub const payment_follows_latest_step = db_rules.on_insert(
  "payment_follows_latest_step",
  "payment",
  """
    new.after_step_id is not distinct from
      (select max(id) from step_taken where lease_id = new.lease_id)
    """,
)

pub const waiver_follows_latest_step = db_rules.on_insert(
  "waiver_follows_latest_step",
  "waiver",
  """
    new.after_step_id is not distinct from
      (select max(id) from step_taken where lease_id = new.lease_id)
    """,
)

// This rule and the next three keep a case from being open while its latest notice's sum is met.
// They would be one `always` rule, but policy_step has no lease to tie it to, so each write would
// check every lease.
pub const payment_closes_a_met_case = db_rules.on_insert(
  "payment_closes_a_met_case",
  "payment",
  """
    not exists (
      select 1 from arrears_case where lease_id = new.lease_id and status = 'open' and (
        select notice.balance_cents <=
          (select coalesce(sum(cents - refunded_cents), 0) from payment
            where lease_id = new.lease_id and after_step_id >= notice.id
              and reversed_on is null)
          + (select coalesce(sum(cents), 0) from waiver
            where lease_id = new.lease_id and after_step_id >= notice.id
              and charge_id <= notice.last_charge_id)
        from step_taken notice
        join policy_step on policy_step.policy_id = notice.policy_id
          and policy_step.number = notice.number
        where notice.case_id = arrears_case.id and policy_step.kind = 'notice'
        order by notice.number desc limit 1))
    """,
)

// This is a trigger of our own, since db_rules has all leases take turns at a rule that reads
// policy_step. It locks just the payment's lease, as a route does. It only runs for an edit that
// could make a payment count for more, which no route makes.
pub const payment_edit_closes_a_met_case = db.step(
  "payment_edit_closes_a_met_case",
  """
    create function payment_edit_closes_a_met_case() returns trigger language plpgsql as $$
    begin
      perform from lease where id = new.lease_id for no key update;
      if exists (
        select 1 from arrears_case where lease_id = new.lease_id and status = 'open' and (
          select notice.balance_cents <=
            (select coalesce(sum(cents - refunded_cents), 0) from payment
              where lease_id = new.lease_id and after_step_id >= notice.id
                and reversed_on is null)
            + (select coalesce(sum(cents), 0) from waiver
              where lease_id = new.lease_id and after_step_id >= notice.id
                and charge_id <= notice.last_charge_id)
          from step_taken notice join policy_step using (policy_id, number)
          where notice.case_id = arrears_case.id and policy_step.kind = 'notice'
          order by notice.number desc limit 1))
      then
        raise check_violation using constraint = tg_name,
          message = 'the transaction would break the rule ' || tg_name;
      end if;
      return null;
    end $$;
    create constraint trigger payment_edit_closes_a_met_case after update on payment
      deferrable initially deferred for each row
      when ((new.lease_id, new.after_step_id) is distinct from (old.lease_id, old.after_step_id)
        or new.cents - new.refunded_cents > old.cents - old.refunded_cents)
      execute function payment_edit_closes_a_met_case()
    """,
)

pub const waiver_closes_a_met_case = db_rules.on_insert(
  "waiver_closes_a_met_case",
  "waiver",
  """
    not exists (
      select 1 from arrears_case where lease_id = new.lease_id and status = 'open' and (
        select notice.balance_cents <=
          (select coalesce(sum(cents - refunded_cents), 0) from payment
            where lease_id = new.lease_id and after_step_id >= notice.id
              and reversed_on is null)
          + (select coalesce(sum(cents), 0) from waiver
            where lease_id = new.lease_id and after_step_id >= notice.id
              and charge_id <= notice.last_charge_id)
        from step_taken notice
        join policy_step on policy_step.policy_id = notice.policy_id
          and policy_step.number = notice.number
        where notice.case_id = arrears_case.id and policy_step.kind = 'notice'
        order by notice.number desc limit 1))
    """,
)

pub const case_follows_its_notice = db_rules.on_update(
  "case_follows_its_notice",
  "arrears_case",
  """
    new.status not in ('open', 'cured') or (
      exists (select 1 from charge where lease_id = new.lease_id and unpaid_cents > 0)
      and (new.status = 'cured') = (
        select notice.balance_cents <=
          (select coalesce(sum(cents - refunded_cents), 0) from payment
            where lease_id = new.lease_id and after_step_id >= notice.id
              and reversed_on is null)
          + (select coalesce(sum(cents), 0) from waiver
            where lease_id = new.lease_id and after_step_id >= notice.id
              and charge_id <= notice.last_charge_id)
        from step_taken notice
        join policy_step on policy_step.policy_id = notice.policy_id
          and policy_step.number = notice.number
        where notice.case_id = new.id and policy_step.kind = 'notice'
        order by notice.number desc limit 1))
    """,
)

// ## Reopening a case

pub const closed_case_is_final_unless_reopened = db_rules.on_update(
  "closed_case_is_final_unless_reopened",
  "arrears_case",
  """
    old.status = 'open' or (old.can_reopen and new.status = 'open'
      and not exists (select 1 from arrears_case where lease_id = new.lease_id and id > new.id))
    """,
)

pub const reopening_leaves_only_notices = db_rules.on_update(
  "reopening_leaves_only_notices",
  "arrears_case",
  """
    old.status = 'open' or not exists (
      select 1 from step_taken
      join policy_step on policy_step.policy_id = step_taken.policy_id
        and policy_step.number = step_taken.number
      where step_taken.case_id = new.id and policy_step.kind <> 'notice'
        and not step_taken.is_lapsed)
    """,
)

// A case reopens in the transaction of its lease's latest reversal.
pub const case_reopens_within_60_days = db_rules.on_update(
  "case_reopens_within_60_days",
  "arrears_case",
  """
    old.status = 'open' or not exists (
      select 1 from payment where lease_id = new.lease_id and reversed_on > old.closed_on + 60)
    """,
)
