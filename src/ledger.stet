// Every change to what a lease owes goes through here, under the lease's lock.
import error
import json { Json }
import sql { Row }
import time { Date }
import server/db { Tx }
import server/row
import server/row_ids { Id }
import ./access { Charges, LockedLease, Staff }
import ./calendar
import ./cases { CaseStatus }
import ./fields { Cents, Reason }
import ./policies
import ./policy { ChargeKind }
import ./split { Debt }
import ./standing

// Locks a lease for a change, and first charges any rent that has fallen due. So what a change
// decides never depends on how far the rent job has got.
pub fn open(edit tx: Tx, staff: Staff, lease_id: Int) -> LockedLease {
  lease = access.lock_lease(edit tx, staff, lease_id)
  if lease.is_active and rent_day(lease.starts_on, lease.months_charged) <= lease.today {
    charge_rent(edit tx, lease)
  }

  lease
}

// Rent is due on the lease's day of the month, or on the last day of a month that's too short.
fn rent_day(starts_on: Date, month: Int) -> Date {
  starts_on.plus_months(month) else panic("rent is only charged up to today")
}

// Charges each month that has begun, and sets the time at which the rent job next looks.
pub fn charge_rent(edit tx: Tx, lease: LockedLease) {
  proved require lease.is_active

  var month = lease.months_charged
  while rent_day(lease.starts_on, month) <= lease.today {
    tx.execute("""
      insert into {lease.charges()} (lease_id, kind, cents, unpaid_cents, due_on, rent_month)
      values ({lease.id}, {ChargeKind.rent}, {lease.rent_cents}, {lease.rent_cents},
        {rent_day(lease.starts_on, month)}, {month})
      """)
    month += 1
  }

  settle(edit tx, lease)

  next_rent_at = calendar.start_of(rent_day(lease.starts_on, month))
  tx.must_change("""
    update {lease.row()} set months_charged = {month}, next_rent_at = {next_rent_at}
    where id = {lease.id}
    """)
}

pub data Charge is Json, Row {
  id: Id<Charges>,
  kind: ChargeKind,
  cents: Int,
  unpaid_cents: Int,
  waived_cents: Int,
  due_on: Date,
  memo: Text,
}

// The charge is due today.
pub fn add_charge(
  edit tx: Tx,
  lease: LockedLease,
  kind: ChargeKind,
  cents: Cents,
  memo: Str,
) -> Charge {
  id = row.required(tx.execute_one<Int>("""
    insert into {lease.charges()} (lease_id, kind, cents, unpaid_cents, due_on, memo)
    values ({lease.id}, {kind}, {cents}, {cents}, {lease.today}, {memo}) returning id
    """))

  settle(edit tx, lease)
  row.required(tx.find<Charge>(lease.charges(), id))
}

// Forgives this much of a charge, for good.
pub fn waive_charge(
  edit tx: Tx,
  staff: Staff,
  lease: LockedLease,
  charge_id: Int,
  cents: Cents,
  reason: Reason,
) -> Charge {
  charge = error.found(tx.find<Charge>(lease.charges(), charge_id))
  if charge.kind == :rent and not staff.is_owner() {
    fail error.new(403, "Only the owner may waive rent.")
  }

  if cents > charge.unpaid_cents {
    fail error.conflict("That's more than is unpaid on this charge.", code: "wrong_amount")
  }

  tx.execute("""
    insert into {lease.waivers()}
      (lease_id, charge_id, cents, reason, waived_on, waived_by, after_step_id)
    values ({lease.id}, {charge_id}, {cents}, {reason}, {lease.today}, {staff.id},
      (select max(step_taken.id) from {lease.steps()}))
    """)
  tx.must_change("""
    update {lease.charges()}
    set unpaid_cents = unpaid_cents - {cents}, waived_cents = waived_cents + {cents}
    where id = {charge_id}
    """)

  cases.close_if_met(edit tx, lease, has_debt(edit tx, lease))
  row.required(tx.find<Charge>(lease.charges(), charge_id))
}

// Returns the payment's id. It starts as credit, and is then spent like any other.
pub fn add_payment(
  edit tx: Tx,
  lease: LockedLease,
  cents: Cents,
  memo: Str,
  recorded_by: Int,
) -> Int {
  id = row.required(tx.execute_one<Int>("""
    insert into {lease.payments()}
      (lease_id, cents, credit_cents, received_on, memo, recorded_by, after_step_id)
    values ({lease.id}, {cents}, {cents}, {lease.today}, {memo}, {recorded_by},
      (select max(step_taken.id) from {lease.steps()}))
    returning id
    """))

  credits = load_credits(edit tx, lease)
  debts_left = spend(edit tx, lease, credits)
  cases.close_if_met(edit tx, lease, has_debt: not debts_left.is_empty())
  id
}

// Gives back all that's left of a payment. Credit never grows, so that can only happen once.
pub fn refund_credit(
  edit tx: Tx,
  lease: LockedLease,
  payment_id: Int,
  cents: Cents,
  refunded_by: Int,
) {
  credit_cents =
    error.found(tx.one<Int>("select credit_cents from {lease.payments()} where id = {payment_id}"))
  if cents != credit_cents {
    fail error.conflict("That isn't the credit that's left of this payment.", code: "wrong_amount")
  }

  tx.must_change("""
    update {lease.payments()} set credit_cents = 0, refunded_cents = {cents},
      refunded_on = {lease.today}, refunded_by = {refunded_by}
    where id = {payment_id}
    """)
}

data Reversible is Row { refunded_cents: Int, reversed_on: Date? }

// Takes back all that a payment gave: its shares, its credit and its refund.
pub fn reverse_payment(
  edit tx: Tx,
  staff: Staff,
  lease: LockedLease,
  payment_id: Int,
  reason: Reason,
) {
  payment = error.found(
    tx.one<Reversible>(
      "select refunded_cents, reversed_on from {lease.payments()} where id = {payment_id}"
    )
  )
  if payment.reversed_on is not none {
    fail error.conflict("This payment has already been reversed.", code: "already_reversed")
  }

  tx.must_change("""
    update {lease.payments()} set credit_cents = 0, reversed_on = {lease.today},
      reversed_by = {staff.id}, reversal_reason = {reason}
    where id = {payment_id}
    """)

  // After an earlier reversal, a payment may have several shares of one charge.
  shares = lease.allocations().where("payment_id = {payment_id}")
  tx.execute("""
    update {lease.charges()} set unpaid_cents = unpaid_cents
      + (select sum(allocation.cents) from {shares} where allocation.charge_id = charge.id)
    where id in (select allocation.charge_id from {shares})
    """)

  // Other payments' credit is spent once all of it is owed again, so it follows the owner's order.
  if payment.refunded_cents > 0 {
    memo = "Refunded from payment {payment_id}, which was reversed"
    _ = add_charge(edit tx, lease, :other, payment.refunded_cents, memo)
  } else {
    settle(edit tx, lease)
  }

  if lease.is_active {
    cases.reopen_if_unmet(edit tx, lease, has_debt(edit tx, lease))
  }
}

fn has_debt(edit tx: Tx, lease: LockedLease) -> Bool {
  tx.one<Int>("select id from {lease.charges()} where unpaid_cents > 0 limit 1") is not none
}

data Credit is Row { id: Int, credit_cents: Cents }
data NewAllocation is Row { lease_id: Int, payment_id: Int, charge_id: Int, cents: Int }

// Spends any credit that the lease has on its unpaid charges.
fn settle(edit tx: Tx, lease: LockedLease) {
  credits = load_credits(edit tx, lease)
  if not credits.is_empty() { _ = spend(edit tx, lease, credits) }
}

// The oldest payment's comes first.
fn load_credits(edit tx: Tx, lease: LockedLease) -> List<Credit> {
  tx.all<Credit>(
    "select id, credit_cents from {lease.payments()} where credit_cents > 0 order by id"
  )
}

// Spends each credit in turn, until they or the unpaid charges run out. Returns what's still owed.
fn spend(edit tx: Tx, lease: LockedLease, credits: [Credit]) -> List<Debt> {
  order = policies.latest(edit tx).payment_order
  var debts = tx.all<Debt>(
    "select id, kind, due_on, unpaid_cents from {lease.charges()} where unpaid_cents > 0"
  )

  for credit in credits {
    if debts.is_empty() { break }
    shared = split.split(credit.credit_cents, debts, order)
    save_split(edit tx, lease, credit.id, shared)
    debts = shared.debts_left()
  }

  debts
}

fn save_split(edit tx: Tx, lease: LockedLease, payment_id: Int, shared: split.Split) {
  var allocations = List<NewAllocation>()
  for share in shared.shares.filter(each => each.cents > 0) {
    (charge_id, cents) = (share.debt.id, share.cents)
    allocations.push(NewAllocation { lease_id: lease.id, payment_id, charge_id, cents })
    tx.must_change(
      "update {lease.charges()} set unpaid_cents = unpaid_cents - {cents} where id = {charge_id}"
    )
  }

  _ = tx.insert_all(lease.allocations(), allocations)
  tx.must_change(
    "update {lease.payments()} set credit_cents = {shared.credit_cents} where id = {payment_id}"
  )
}

pub fn check_active(lease: LockedLease) {
  if not lease.is_active {
    fail error.conflict("This lease has ended.", code: "lease_ended")
  }
}

// Stops the rent, frees the unit and closes any open case. The balance or the credit stays.
pub fn end_lease(edit tx: Tx, staff: Staff, lease: LockedLease, reason: CaseStatus) {
  proved require lease.is_active and reason is :moved_out | :sold

  // A tenant who is locked out can't have emptied the unit, so this would skip the lien steps.
  if reason != :sold and not staff.is_owner() and standing.of_locked(edit tx, lease).is_locked_out {
    fail error.new(403, "Only the owner may record a move-out while the tenant is locked out.")
  }

  tx.must_change(
    "update {lease.row()} set ended_on = {lease.today}, next_rent_at = null where id = {lease.id}"
  )
  cases.close(edit tx, lease, reason)
}
