// Where a lease stands, as the routes show it.
import json { Json }
import sql { Row }
import time { Date }
import server/db { Tx }
import server/row
import server/row_ids { Id }
import ./access { Leases, LockedLease }

pub data Standing is Row {
  id: Id<Leases>,
  unit_id: Int,
  unit: Text,
  tenant_id: Int,
  tenant: Text,
  rent_cents: Int,
  starts_on: Date,
  ended_on: Date?,
  balance_cents: Int,
  credit_cents: Int,
}

pub Standing is Json { writes_null = true }

pub fn of(leases: sql.Rows<Leases>) -> sql.Rows<Standing> {
  """
    select lease.id, lease.unit_id, unit.label as unit, lease.tenant_id, tenant.name as tenant,
      lease.rent_cents, lease.starts_on, lease.ended_on, owed.cents as balance_cents,
      credit.cents as credit_cents
    from {leases}
    join {access.units_of(leases)} unit on unit.id = lease.unit_id
    join {access.tenants_of(leases)} tenant on tenant.id = lease.tenant_id
    cross join lateral (
      select coalesce(sum(charge.unpaid_cents), 0)::bigint as cents
      from {access.charges_of(leases)} where charge.lease_id = lease.id and charge.unpaid_cents > 0
    ) owed
    cross join lateral (
      select coalesce(sum(payment.credit_cents), 0)::bigint as cents
      from {access.payments_of(leases)}
      where payment.lease_id = lease.id and payment.credit_cents > 0
    ) credit
    """
}

pub fn of_locked(edit tx: Tx, lease: LockedLease) -> Standing {
  row.required(tx.find<Standing>(of(lease.row().read_only()), lease.id))
}
