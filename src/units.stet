// The storage units, and what each rents for.
import error
import json { Json }
import sql { Row }
import server/db { Page, Tx }
import server/http { Created }
import server/row_ids { Id }
import server/verbs { Verbs }
import ./access { Identity, Staff, Units }
import ./fields { Cents, Name, Paging }

pub fn add_routes(edit router: http.Router<Identity>) {
  router.read("GET /units", list_units)
  router.change("POST /units", add_unit)
}

pub data Unit is Json, Row { id: Id<Units>, label: Text, rent_cents: Cents }

data Filter is http.Query { vacant: Bool? = none }

fn list_units(staff: Staff, filter: Filter, paging: Paging) -> Page<Unit> {
  var rows = access.units(staff)
  if filter.vacant is some(vacant) {
    rows = rows.where("""
      {vacant} = not exists (
        select 1 from {access.leases(staff)} where lease.unit_id = unit.id and lease.ended_on is null)
      """)
  }

  db.page<Unit>(rows, "id", paging.page())
}

data NewUnit is Json { label: Name, rent_cents: Cents }

fn add_unit(staff: Staff, edit tx: Tx, new: NewUnit) -> Created<Unit> {
  added = tx.execute_one<Unit>("""
    insert into {access.units(staff)} (label, rent_cents) values ({new.label}, {new.rent_cents})
    on conflict do nothing returning *
    """)
    else fail error.conflict("Another unit has that label.", code: "label_taken")

  Created(added)
}
