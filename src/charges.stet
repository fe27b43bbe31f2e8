// The routes for a lease's charges. Rent is charged by itself, and staff add the fees.
import json { Json }
import server/db { Page, Tx }
import server/http { Created, MaybeStaff }
import server/verbs { Verbs }
import ./access { Identity, Staff }
import ./fields { Cents, Memo, Paging }
import ./ledger { Charge }
import ./policy { ChargeKind }

pub fn add_routes(edit router: http.Router<Identity>) {
  router.query("GET /leases/:id/charges", list_charges)
  router.change("POST /leases/:id/charges", add_fee)
}

fn list_charges(user: MaybeStaff<Identity>, edit tx: Tx, id: Int, paging: Paging) -> Page<Charge> {
  lease = access.visible_lease(edit tx, user, id)
  tx.page<Charge>(access.charges_of(lease), "id", paging.page())
}

type FeeKind = ChargeKind where it != :rent, "has to be late_fee, lien_fee or other"
data NewFee is Json { kind: FeeKind, cents: Cents, memo: Memo = "" }

fn add_fee(staff: Staff, edit tx: Tx, id: Int, new: NewFee) -> Created<Charge> {
  lease = ledger.open(edit tx, staff, id)
  Created(ledger.add_charge(edit tx, lease, new.kind, new.cents, new.memo))
}
