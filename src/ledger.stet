// A lease's money: its fees, waivers, payments, refunds and reversals, and how its credit is spent.
// Each change is made under the lease's lock, and tells cases.stet if it may have changed a case.
import error
import json { Json }
import sql { Row }
import time { Date }
import server/db { Tx }
import server/row
import server/row_ids { Id }
import ./access { Charges, LockedLease, Staff }
import ./cases
import ./fields { Cents, Reason }
import ./policies
import ./policy { ChargeKind }
import ./split { Debt }

pub data Charge is Json, Row {
  id: Id<Charges>,
  kind: ChargeKind,
  cents: Int,
  unpaid_cents: Int,
  waived_cents: Int,
  due_on: Date,
  memo: Text,
}

// The charge is due today.
pub fn add_charge(
  edit tx: Tx,
  lease: LockedLease,
  kind: ChargeKind,
  cents: Cents,
  memo: Str,
) -> Charge {
  id = row.required(tx.execute_one<Int>("""
    insert into {lease.charges()} (lease_id, kind, cents, unpaid_cents, due_on, memo)
    values ({lease.id}, {kind}, {cents}, {cents}, {lease.today}, {memo}) returning id
    """))

  settle(edit tx, lease)
  row.required(tx.find<Charge>(lease.charges(), id))
}

// Forgives this much of a charge, for good.
pub fn waive_charge(
  edit tx: Tx,
  staff: Staff,
  lease: LockedLease,
  charge_id: Int,
  cents: Cents,
  reason: Reason,
) -> Charge {
  charge = error.found(tx.find<Charge>(lease.charges(), charge_id))
  if charge.kind == :rent and not staff.is_owner() {
    fail error.new(403, "Only the owner may waive rent.")
  }

  if cents > charge.unpaid_cents {
    fail error.conflict("That's more than is unpaid on this charge.", code: "wrong_amount")
  }

  tx.execute("""
    insert into {lease.waivers()}
      (lease_id, charge_id, cents, reason, waived_on, waived_by, after_step_id)
    values ({lease.id}, {charge_id}, {cents}, {reason}, {lease.today}, {staff.id},
      (select max(step_taken.id) from {lease.steps()}))
    """)
  tx.must_change("""
    update {lease.charges()}
    set unpaid_cents = unpaid_cents - {cents}, waived_cents = waived_cents + {cents}
    where id = {charge_id}
    """)

  cases.close_if_met(edit tx, lease, has_debt(edit tx, lease))
  row.required(tx.find<Charge>(lease.charges(), charge_id))
}

// Returns the payment's id. It starts as credit, and is then spent like any other.
pub fn add_payment(edit tx: Tx, staff: Staff, lease: LockedLease, cents: Cents, memo: Str) -> Int {
  id = row.required(tx.execute_one<Int>("""
    insert into {lease.payments()}
      (lease_id, cents, credit_cents, received_on, memo, recorded_by, after_step_id)
    values ({lease.id}, {cents}, {cents}, {lease.today}, {memo}, {staff.id},
      (select max(step_taken.id) from {lease.steps()}))
    returning id
    """))

  credits = load_credits(edit tx, lease)
  debts_left = spend(edit tx, lease, credits)
  cases.close_if_met(edit tx, lease, has_debt: not debts_left.is_empty())
  id
}

// Gives back all that's left of a payment. Credit never grows, so that can only happen once.
pub fn refund_credit(edit tx: Tx, staff: Staff, lease: LockedLease, payment_id: Int, cents: Cents) {
  credit_cents =
    error.found(tx.one<Int>("select credit_cents from {lease.payments()} where id = {payment_id}"))
  if cents != credit_cents {
    fail error.conflict("That isn't the credit that's left of this payment.", code: "wrong_amount")
  }

  tx.must_change("""
    update {lease.payments()} set credit_cents = 0, refunded_cents = {cents},
      refunded_on = {lease.today}, refunded_by = {staff.id}
    where id = {payment_id}
    """)
}

data Reversible is Row { refunded_cents: Int, reversed_on: Date? }

// Takes back all that a payment gave: its shares, its credit and its refund.
pub fn reverse_payment(
  edit tx: Tx,
  staff: Staff,
  lease: LockedLease,
  payment_id: Int,
  reason: Reason,
) {
  payment = error.found(
    tx.one<Reversible>(
      "select refunded_cents, reversed_on from {lease.payments()} where id = {payment_id}"
    )
  )
  if payment.reversed_on is not none {
    fail error.conflict("This payment has already been reversed.", code: "already_reversed")
  }

  tx.must_change("""
    update {lease.payments()} set credit_cents = 0, reversed_on = {lease.today},
      reversed_by = {staff.id}, reversal_reason = {reason}
    where id = {payment_id}
    """)

  // After an earlier reversal, a payment may have several shares of one charge.
  shares = lease.allocations().where("payment_id = {payment_id}")
  tx.execute("""
    update {lease.charges()} set unpaid_cents = unpaid_cents
      + (select sum(allocation.cents) from {shares} where allocation.charge_id = charge.id)
    where id in (select allocation.charge_id from {shares})
    """)

  // Other payments' credit is spent once all of it is owed again, so it follows the owner's order.
  if payment.refunded_cents > 0 {
    memo = "Refunded from payment {payment_id}, which was reversed"
    _ = add_charge(edit tx, lease, :other, payment.refunded_cents, memo)
  } else {
    settle(edit tx, lease)
  }

  if lease.is_active {
    cases.reopen_if_unmet(edit tx, lease, has_debt(edit tx, lease))
  }
}

fn has_debt(edit tx: Tx, lease: LockedLease) -> Bool {
  tx.one<Int>("select id from {lease.charges()} where unpaid_cents > 0 limit 1") is not none
}

data Credit is Row { id: Int, credit_cents: Cents }
data NewAllocation is Row { lease_id: Int, payment_id: Int, charge_id: Int, cents: Int }

// Spends any credit that the lease has on its unpaid charges.
pub fn settle(edit tx: Tx, lease: LockedLease) {
  credits = load_credits(edit tx, lease)
  if not credits.is_empty() { _ = spend(edit tx, lease, credits) }
}

// The oldest payment's comes first.
fn load_credits(edit tx: Tx, lease: LockedLease) -> List<Credit> {
  tx.all<Credit>(
    "select id, credit_cents from {lease.payments()} where credit_cents > 0 order by id"
  )
}

// Spends each credit in turn, until they or the unpaid charges run out. Returns what's still owed.
fn spend(edit tx: Tx, lease: LockedLease, credits: [Credit]) -> List<Debt> {
  order = policies.latest(edit tx).payment_order
  var debts = tx.all<Debt>(
    "select id, kind, due_on, unpaid_cents from {lease.charges()} where unpaid_cents > 0"
  )

  for credit in credits {
    if debts.is_empty() { break }
    shared = split.split(credit.credit_cents, debts, order)
    save_split(edit tx, lease, credit.id, shared)
    debts = shared.debts_left()
  }

  debts
}

fn save_split(edit tx: Tx, lease: LockedLease, payment_id: Int, shared: split.Split) {
  var allocations = List<NewAllocation>()
  for share in shared.shares.filter(each => each.cents > 0) {
    (charge_id, cents) = (share.debt.id, share.cents)
    allocations.push(NewAllocation { lease_id: lease.id, payment_id, charge_id, cents })
    tx.must_change(
      "update {lease.charges()} set unpaid_cents = unpaid_cents - {cents} where id = {charge_id}"
    )
  }

  _ = tx.insert_all(lease.allocations(), allocations)
  tx.must_change(
    "update {lease.payments()} set credit_cents = {shared.credit_cents} where id = {payment_id}"
  )
}
