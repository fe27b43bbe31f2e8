// A case is one run of an overdue lease through a policy's steps. Its first notice opens it. It
// closes once the lease is paid up, its latest notice's sum is met, or the lease ends, and a
// reversal may reopen it. Every change to a case's status is made here.
import json { Json }
import sql { Row }
import time { Date }
import server/db { Tx }
import server/row
import ./access { LockedLease }
import ./arrears { Case }
import ./policies

// A case is cured if its latest notice's sum was met, and something else is still owed.
pub type CaseStatus = open | paid | cured | moved_out | sold
pub CaseStatus is Json
pub CaseStatus is Row

// ## Opening and loading

pub data SavedCase is Row { id: Int, policy_id: Int }

// A case keeps the policy that it was opened under, so a deadline that was given never moves.
pub fn find_or_open(edit tx: Tx, lease: LockedLease) -> SavedCase {
  found = tx.one<SavedCase>("select id, policy_id from {lease.cases()} where status = 'open'")
  if found is some(opened) { return opened }

  policy_id = policies.latest(edit tx).id
  row.required(tx.execute_one<SavedCase>("""
    insert into {lease.cases()} (lease_id, policy_id) values ({lease.id}, {policy_id})
    returning id, policy_id
    """))
}

pub fn find(edit tx: Tx, lease: LockedLease, id: Int) -> SavedCase {
  row.required(tx.one<SavedCase>("select id, policy_id from {lease.cases()} where id = {id}"))
}

// Leaves out the steps that have lapsed, and any sale.
pub fn load(edit tx: Tx, lease: LockedLease, saved: SavedCase) -> Case {
  case_policy = policies.load(edit tx, saved.policy_id)
  done_on = tx.all<Date>("""
    select coalesce(mailed_on, taken_on) from {lease.steps()}
    where case_id = {saved.id} and not is_lapsed and number < {case_policy.step_count()}
    order by number
    """)

  // allow(slow-guard): It checks the saved history, which has about a hundred steps at most.
  Case { policy: case_policy, done_on }
}

// ## Closing

// Closes any open case that a payment or a waiver has paid or cured. No other change can: credit
// only pays a new charge or a reversed share when nothing was owed, and then no case is open.
pub fn close_if_met(edit tx: Tx, lease: LockedLease, has_debt: Bool) {
  status = status_by_money(edit tx, lease, has_debt)
  if status != :open { close(edit tx, lease, status) }
}

// What the lease's payments and waivers make of its latest case.
fn status_by_money(edit tx: Tx, lease: LockedLease, has_debt: Bool) -> CaseStatus {
  if not has_debt { :paid } else if has_met_notice(edit tx, lease) { :cured } else { :open }
}

data NamedSum is Row { id: Int, balance_cents: Int, last_charge_id: Int }

// True if what has come since the lease's latest notice adds up to the balance that it named,
// whatever steps came in between. A payment counts whichever charges it went to, except for what
// was refunded or reversed. A waiver counts only on a charge from before the notice, or adding a
// fee and waiving it would cure a case.
fn has_met_notice(edit tx: Tx, lease: LockedLease) -> Bool {
  notice = tx.one<NamedSum>("""
    select id, balance_cents, last_charge_id
    from {lease.steps()} join {access.policy_steps()} using (policy_id, number)
    where kind = 'notice' order by id desc limit 1
    """)
    else return false
  met_cents = row.required(tx.one<Int>("""
    select
      (select coalesce(sum(payment.cents - payment.refunded_cents), 0) from {lease.payments()}
        where payment.after_step_id >= {notice.id} and payment.reversed_on is null)::bigint
      + (select coalesce(sum(waiver.cents), 0) from {lease.waivers()}
        where waiver.after_step_id >= {notice.id}
          and waiver.charge_id <= {notice.last_charge_id})::bigint
    """))

  met_cents >= notice.balance_cents
}

// How a lease ends, and the status that any open case of it is left with.
pub table Ending | status: CaseStatus {
  move_out       | :moved_out
  sale           | :sold
}

pub fn close_with_lease(edit tx: Tx, lease: LockedLease, ending: Ending) {
  close(edit tx, lease, ending.status)
}

// A step that hasn't been taken has no row, and only an open case locks a tenant out. So this
// cancels the rest of its steps and lifts any lockout, in the caller's own transaction.
fn close(edit tx: Tx, lease: LockedLease, status: CaseStatus) {
  tx.execute("""
    update {lease.cases()} set status = {status}, closed_on = {lease.today},
      can_reopen = {status is :paid | :cured}
    where status = 'open'
    """)
}

// ## Going back to the notices

// After this many days closed, a case's notices are too old to lock anyone out on.
const max_days_to_reopen = 60

// Reopens the latest case if a reversal has left it neither paid nor cured, and it closed recently
// enough. The tenant was let back in, so only its notices stand.
pub fn reopen_if_unmet(edit tx: Tx, lease: LockedLease, has_debt: Bool) {
  proved require lease.is_active

  if status_by_money(edit tx, lease, has_debt) != :open { return }
  case_id = tx.execute_one<Int>("""
    update {lease.cases()} set status = 'open', closed_on = null, can_reopen = false
    where can_reopen and {lease.today}::date - closed_on <= {max_days_to_reopen}::bigint
      and id = (select max(latest.id) from {lease.cases()} latest)
    returning id
    """)
    else return

  lapse_lockout(edit tx, lease, case_id)
}

// Takes a case back to its notices. Its lockout and its lien steps stay in the history.
pub fn lapse_lockout(edit tx: Tx, lease: LockedLease, case_id: Int) {
  tx.execute("""
    update {lease.steps()} set is_lapsed = true
    where case_id = {case_id} and not is_lapsed and number in (
      select step.number from {access.policy_steps()} step
      where step.policy_id = step_taken.policy_id and step.kind <> 'notice')
    """)
}
