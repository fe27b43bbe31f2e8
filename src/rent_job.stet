// Charges each lease's rent as its day begins. One copy of the server takes each lease.
import server/db { Tx }
import server/jobs_sql
import ./access
import ./rent

pub fn run() {
  jobs_sql.times(access.leases_for_job(), "next_rent_at", key: "id").when_due(charge_rent)
}

fn charge_rent(_: Text, edit tx: Tx, key: Str) {
  lease = access.lock_lease_for_job(edit tx, key.to_int() else panic("a lease's id is a number"))

  // Ending a lease also clears its time, but a proof can't see that.
  if lease.is_active { rent.charge(edit tx, lease) }
}
