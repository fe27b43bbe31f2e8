// Staff record payments. Each has a receipt that says where every cent of it went.
import error
import json { Json }
import sql { Row }
import time { Date }
import server/db { Page, Tx }
import server/http { Created, MaybeStaff }
import server/row_ids { Id }
import server/verbs { Verbs }
import ./access { Identity, Leases, Payments, Staff }
import ./fields { Cents, Memo, Paging, Reason }
import ./ledger
import ./policy { ChargeKind }
import ./tenancy

pub fn add_routes(edit router: http.Router<Identity>) {
  router.query("GET /leases/:id/payments", list_payments)
  router.query("GET /leases/:id/payments/:payment_id", show_payment)
  router.change("POST /leases/:id/payments", record_payment)
  router.change("POST /leases/:id/payments/:payment_id/refund", record_refund)
  router.change("POST /leases/:id/payments/:payment_id/reverse", reverse_payment)
}

// `credit_cents` is the part that no charge has needed yet.
data Payment is Row {
  id: Id<Payments>,
  cents: Int,
  credit_cents: Int,
  received_on: Date,
  memo: Text,
  recorded_by: Int,
  refunded_cents: Int,
  refunded_on: Date?,
  refunded_by: Int?,
  reversed_on: Date?,
  reversed_by: Int?,
  reversal_reason: Text?,
}

Payment is Json { writes_null = true }

data Allocation is Json, Row { charge_id: Int, kind: ChargeKind, cents: Int }
data Receipt is Json { payment: Payment, allocations: List<Allocation> }

fn receipt(edit tx: Tx, lease: sql.Rows<Leases>, payment_id: Int) -> Receipt {
  payment = error.found(tx.find<Payment>(access.payments_of(lease), payment_id))
  allocations = tx.all<Allocation>("""
    select allocation.charge_id, charge.kind, allocation.cents
    from {access.allocations_of(lease)}
    join {access.charges_of(lease)} on charge.id = allocation.charge_id
    where allocation.payment_id = {payment_id} order by allocation.id
    """)

  Receipt { payment, allocations }
}

fn list_payments(
  user: MaybeStaff<Identity>,
  edit tx: Tx,
  id: Int,
  paging: Paging,
) -> Page<Payment> {
  lease = access.visible_lease(edit tx, user, id)
  tx.page<Payment>(access.payments_of(lease), "id", paging.page())
}

fn show_payment(user: MaybeStaff<Identity>, edit tx: Tx, id: Int, payment_id: Int) -> Receipt {
  lease = access.visible_lease(edit tx, user, id)
  receipt(edit tx, lease, payment_id)
}

data NewPayment is Json { cents: Cents, memo: Memo = "" }

fn record_payment(staff: Staff, edit tx: Tx, id: Int, new: NewPayment) -> Created<Receipt> {
  lease = tenancy.lock(edit tx, staff, id)
  payment_id = ledger.add_payment(edit tx, staff, lease, new.cents, new.memo)
  Created(receipt(edit tx, lease.row().read_only(), payment_id))
}

// The request names the amount, in case rent has used some of the credit since the manager looked.
data Refund is Json { cents: Cents }

fn record_refund(staff: Staff, edit tx: Tx, id: Int, payment_id: Int, refund: Refund) -> Receipt {
  lease = tenancy.lock(edit tx, staff, id)
  ledger.refund_credit(edit tx, staff, lease, payment_id, refund.cents)
  receipt(edit tx, lease.row().read_only(), payment_id)
}

data Reversal is Json { reason: Reason }

fn reverse_payment(
  staff: Staff,
  edit tx: Tx,
  id: Int,
  payment_id: Int,
  reversal: Reversal,
) -> Receipt {
  lease = tenancy.lock(edit tx, staff, id)
  ledger.reverse_payment(edit tx, staff, lease, payment_id, reversal.reason)
  receipt(edit tx, lease.row().read_only(), payment_id)
}
