// Staff keep each tenant's name, and the address that their notices go to.
import error
import json { Json }
import sql { Row }
import server/db { Page, Tx }
import server/http { Created, MaybeStaff }
import server/row
import server/row_ids { Id }
import server/verbs { Verbs }
import ./access { Accounts, Identity, Role, Staff }
import ./fields { Name, Paging }

pub fn add_routes(edit router: http.Router<Identity>) {
  router.read("GET /tenants", list_tenants)
  router.query("GET /tenants/:id", show_tenant)
  router.change("POST /tenants", add_tenant)
  router.change("PUT /tenants/:id", update_tenant)
}

pub data Tenant is Json, Row { id: Id<Accounts>, name: Text, address: Text }

fn list_tenants(user: MaybeStaff<Identity>, paging: Paging) -> Page<Tenant> {
  db.page<Tenant>(access.visible_tenants(user), "id", paging.page())
}

fn show_tenant(user: MaybeStaff<Identity>, edit tx: Tx, id: Int) -> Tenant {
  error.found(tx.find<Tenant>(access.visible_tenants(user), id))
}

type Address = Text
  where not it.is_blank() and it.char_count() <= 1000, "has to be 1 to 1000 characters"

data Details is Json { name: Name, address: Address }

fn add_tenant(staff: Staff, edit tx: Tx, new: Details) -> Created<Tenant> {
  Created(row.required(tx.execute_one<Tenant>("""
    insert into {access.tenants(staff)} (name, role, address)
    values ({new.name}, {Role.tenant}, {new.address})
    returning id, name, address
    """)))
}

fn update_tenant(staff: Staff, edit tx: Tx, id: Int, new: Details) -> Tenant {
  error.found(tx.execute_one<Tenant>("""
    update {access.tenants(staff)} set name = {new.name}, address = {new.address} where id = {id}
    returning id, name, address
    """))
}
