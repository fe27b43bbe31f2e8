// The routes for a lease's charges. Rent is charged by itself, and staff add fees and waivers.
import json { Json }
import sql { Row }
import time { Date }
import server/db { Page, Tx }
import server/http { Created, MaybeStaff }
import server/verbs { Verbs }
import ./access { Identity, Staff }
import ./fields { Cents, Memo, Paging, Reason }
import ./ledger { Charge }
import ./policy { ChargeKind }
import ./tenancy

pub fn add_routes(edit router: http.Router<Identity>) {
  router.query("GET /leases/:id/charges", list_charges)
  router.change("POST /leases/:id/charges", add_fee)
  router.change("POST /leases/:id/charges/:charge_id/waive", waive_charge)
  router.query("GET /leases/:id/waivers", list_waivers)
}

fn list_charges(user: MaybeStaff<Identity>, edit tx: Tx, id: Int, paging: Paging) -> Page<Charge> {
  lease = access.visible_lease(edit tx, user, id)
  tx.page<Charge>(access.charges_of(lease), "id", paging.page())
}

type FeeKind = ChargeKind where it != :rent, "has to be late_fee, lien_fee or other"
data NewFee is Json { kind: FeeKind, cents: Cents, memo: Memo = "" }

fn add_fee(staff: Staff, edit tx: Tx, id: Int, new: NewFee) -> Created<Charge> {
  lease = tenancy.lock(edit tx, staff, id)
  Created(ledger.add_charge(edit tx, lease, new.kind, new.cents, new.memo))
}

data NewWaiver is Json { cents: Cents, reason: Reason }

fn waive_charge(staff: Staff, edit tx: Tx, id: Int, charge_id: Int, new: NewWaiver) -> Charge {
  lease = tenancy.lock(edit tx, staff, id)
  ledger.waive_charge(edit tx, staff, lease, charge_id, new.cents, new.reason)
}

data Waiver is Json, Row {
  id: Int,
  charge_id: Int,
  cents: Int,
  reason: Text,
  waived_on: Date,
  waived_by: Int,
}

fn list_waivers(user: MaybeStaff<Identity>, edit tx: Tx, id: Int, paging: Paging) -> Page<Waiver> {
  lease = access.visible_lease(edit tx, user, id)
  tx.page<Waiver>(access.waivers_of(lease), "id", paging.page())
}
