// Staff rent units to tenants, and see where each lease stands.
import error
import json { Json }
import time { Date }
import server/db { Page, Tx }
import server/http { Created, MaybeStaff }
import server/row
import server/verbs { Verbs }
import ./access { Identity, Staff }
import ./calendar
import ./fields { Cents, Paging }
import ./policies
import ./standing { Standing }
import ./tenancy
import ./tenants { Tenant }
import ./units { Unit }

pub fn add_routes(edit router: http.Router<Identity>) {
  router.read("GET /leases", list_leases)
  router.query("GET /leases/:id", show_lease)
  router.change("POST /leases", rent_unit)
  router.change("POST /leases/:id/move-out", move_out)
  router.read("GET /due", list_due)
}

data Filter is http.Query { tenant_id: Int? = none, unit_id: Int? = none }

fn list_leases(user: MaybeStaff<Identity>, filter: Filter, paging: Paging) -> Page<Standing> {
  var rows = standing.of(access.visible_leases(user))
  if filter.tenant_id is some(id) { rows = rows.where("tenant_id = {id}") }
  if filter.unit_id is some(id) { rows = rows.where("unit_id = {id}") }
  db.page<Standing>(rows, "id", paging.page())
}

fn show_lease(user: MaybeStaff<Identity>, edit tx: Tx, id: Int) -> Standing {
  error.found(tx.find<Standing>(standing.of(access.visible_leases(user)), id))
}

// The leases whose next step may be taken today, including those that have waited longer.
fn list_due(staff: Staff, paging: Paging) -> Page<Standing> {
  active = access.leases(staff).read_only().where("ended_on is null")
  due = standing.of(active).where("next_step_on <= {calendar.today()}")
  db.page<Standing>(due, "id", paging.page())
}

// A lease may start in the past, so that a tenant who is already there can be entered. This limit
// catches a mistyped year, which would otherwise be charged as rent.
const max_days_from_start = 366

data NewLease is Json {
  unit_id: Int,
  tenant_id: Int,
  starts_on: Date? = none,
  rent_cents: Cents? = none,
}

fn rent_unit(staff: Staff, edit tx: Tx, new: NewLease) -> Created<Standing> {
  today = calendar.today()
  starts_on = new.starts_on else today
  if time.days_between(today, starts_on).abs() > max_days_from_start {
    fail error.bad_request("A lease has to start within a year of today.", code: "bad_start")
  }

  _ = policies.latest(edit tx)  // No payment could be split without one.
  tenant = error.found(tx.find<Tenant>(access.tenants(staff), new.tenant_id))

  // Locking the unit has those who rent it take turns.
  unit = error.found(tx.find_for_update<Unit>(access.units(staff), new.unit_id))
  leases = access.leases(staff)
  in_the_way = tx.one<Int>("""
    select id from {leases}
    where unit_id = {unit.id} and (ended_on is null or ended_on > {starts_on}) limit 1
    """)

  if in_the_way is not none {
    fail error.conflict("That unit is rented to someone for that time.", code: "unit_taken")
  }

  id = row.required(tx.execute_one<Int>("""
    insert into {leases} (unit_id, tenant_id, rent_cents, starts_on, next_rent_at)
    values ({unit.id}, {tenant.id}, {new.rent_cents else unit.rent_cents}, {starts_on},
      {calendar.start_of(starts_on)})
    returning id
    """))

  lease = tenancy.lock(edit tx, staff, id)
  Created(standing.of_locked(edit tx, lease))
}

data NoFields is Json {}

// Records that the tenant has emptied the unit. With no goods left, there's nothing to take a lien
// on, so any case is closed.
fn move_out(staff: Staff, edit tx: Tx, id: Int, body: http.Body) -> Standing {
  if not body.bytes.is_empty() {
    _ = json.decode_strict<NoFields>(body.bytes) catch _ {
      fail error.bad_request("A move-out ends the lease today. Send no body, or an empty object.")
    }
  }

  lease = tenancy.lock(edit tx, staff, id)
  tenancy.check_active(lease)

  // A tenant who is locked out can't have emptied the unit, so this would skip the lien steps.
  if not staff.is_owner() and standing.of_locked(edit tx, lease).is_locked_out {
    fail error.new(403, "Only the owner may record a move-out while the tenant is locked out.")
  }

  tenancy.end(edit tx, lease, :move_out)
  standing.of_locked(edit tx, lease)
}
