// Where a lease stands, as the routes show it.
import json { Json }
import sql { Row }
import time { Date }
import server/row_ids { Id }
import ./access { Leases }

pub data Standing is Row {
  id: Id<Leases>,
  unit_id: Int,
  unit: Text,
  tenant_id: Int,
  tenant: Text,
  rent_cents: Int,
  starts_on: Date,
  ended_on: Date?,
}

pub Standing is Json { writes_null = true }

pub fn of(leases: sql.Rows<Leases>) -> sql.Rows<Standing> {
  """
    select lease.id, lease.unit_id, unit.label as unit, lease.tenant_id, tenant.name as tenant,
      lease.rent_cents, lease.starts_on, lease.ended_on
    from {leases}
    join {access.units_of(leases)} unit on unit.id = lease.unit_id
    join {access.tenants_of(leases)} tenant on tenant.id = lease.tenant_id
    """
}
