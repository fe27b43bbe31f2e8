// How each change to a lease begins, and how a lease ends.
import error
import server/db { Tx }
import ./access { LockedLease, Staff }
import ./cases { Ending }
import ./rent

// Locks a lease for a change, and first charges any rent that has fallen due. So what a change
// decides never depends on how far the rent job has got.
pub fn lock(edit tx: Tx, staff: Staff, lease_id: Int) -> LockedLease {
  lease = access.lock_lease(edit tx, staff, lease_id)
  if lease.is_active and rent.is_due(lease) { rent.charge(edit tx, lease) }
  lease
}

pub fn check_active(lease: LockedLease) {
  if not lease.is_active {
    fail error.conflict("This lease has ended.", code: "lease_ended")
  }
}

// Stops the rent, frees the unit and closes any open case. The balance or the credit stays.
pub fn end(edit tx: Tx, lease: LockedLease, ending: Ending) {
  proved require lease.is_active

  tx.must_change(
    "update {lease.row()} set ended_on = {lease.today}, next_rent_at = null where id = {lease.id}"
  )
  cases.close_with_lease(edit tx, lease, ending)
}
