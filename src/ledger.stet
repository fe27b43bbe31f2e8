// Every change to what a lease owes goes through here, under the lease's lock.
import json { Json }
import sql { Row }
import time { Date }
import server/db { Tx }
import server/http { Staff }
import server/row
import server/row_ids { Id }
import ./access { Charges, LockedLease }
import ./calendar
import ./fields { Cents }
import ./policy { ChargeKind }

// Locks a lease for a change, and first charges any rent that has fallen due. So what a change
// decides never depends on how far the rent job has got.
pub fn open(edit tx: Tx, staff: Staff<Text>, lease_id: Int) -> LockedLease {
  lease = access.lock_lease(edit tx, staff, lease_id)
  if lease.is_active and rent_day(lease.starts_on, lease.months_charged) <= lease.today {
    charge_rent(edit tx, lease)
  }

  lease
}

// Rent is due on the lease's day of the month, or on the last day of a month that's too short.
fn rent_day(starts_on: Date, month: Int) -> Date {
  starts_on.plus_months(month) else panic("rent is only charged up to today")
}

// Charges each month that has begun, and sets the time at which the rent job next looks.
pub fn charge_rent(edit tx: Tx, lease: LockedLease) {
  var month = lease.months_charged
  while rent_day(lease.starts_on, month) <= lease.today {
    tx.execute("""
      insert into {lease.charges()} (lease_id, kind, cents, unpaid_cents, due_on, rent_month)
      values ({lease.id}, {ChargeKind.rent}, {lease.rent_cents}, {lease.rent_cents},
        {rent_day(lease.starts_on, month)}, {month})
      """)
    month += 1
  }

  next_rent_at = calendar.start_of(rent_day(lease.starts_on, month))
  tx.must_change("""
    update {lease.row()} set months_charged = {month}, next_rent_at = {next_rent_at}
    where id = {lease.id}
    """)
}

pub data Charge is Json, Row {
  id: Id<Charges>,
  kind: ChargeKind,
  cents: Int,
  unpaid_cents: Int,
  due_on: Date,
  memo: Text,
}

// The charge is due today.
pub fn add_charge(
  edit tx: Tx,
  lease: LockedLease,
  kind: ChargeKind,
  cents: Cents,
  memo: Str,
) -> Charge {
  row.required(tx.execute_one<Charge>("""
    insert into {lease.charges()} (lease_id, kind, cents, unpaid_cents, due_on, memo)
    values ({lease.id}, {kind}, {cents}, {cents}, {lease.today}, {memo}) returning *
    """))
}
