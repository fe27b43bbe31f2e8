// Charges a lease's rent, once for each month.
import time { Date }
import server/db { Tx }
import ./access { LockedLease }
import ./calendar
import ./ledger
import ./policy { ChargeKind }

// True if a month has begun that hasn't been charged.
pub fn is_due(lease: LockedLease) -> Bool {
  due_day(lease.starts_on, lease.months_charged) <= lease.today
}

// Rent is due on the lease's day of the month, or on the last day of a month that's too short.
fn due_day(starts_on: Date, month: Int) -> Date {
  starts_on.plus_months(month) else panic("rent is only charged up to today")
}

// Charges each month that has begun, and sets the time at which the rent job next looks.
pub fn charge(edit tx: Tx, lease: LockedLease) {
  proved require lease.is_active

  var month = lease.months_charged
  while due_day(lease.starts_on, month) <= lease.today {
    tx.execute("""
      insert into {lease.charges()} (lease_id, kind, cents, unpaid_cents, due_on, rent_month)
      values ({lease.id}, {ChargeKind.rent}, {lease.rent_cents}, {lease.rent_cents},
        {due_day(lease.starts_on, month)}, {month})
      """)
    month += 1
  }

  ledger.settle(edit tx, lease)

  next_rent_at = calendar.start_of(due_day(lease.starts_on, month))
  tx.must_change("""
    update {lease.row()} set months_charged = {month}, next_rent_at = {next_rent_at}
    where id = {lease.id}
    """)
}
