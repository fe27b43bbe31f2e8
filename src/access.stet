// Who is calling, and which rows they may reach. A statement takes each table from one of these
// functions, so a handler can't forget whose the rows are.

import error
import json { Json }
import keys
import sql { Row }
import time { Date }
import server/auth
import server/db { Tx }
import server/http { MaybeStaff, SignedIn }
import server/owned
import server/row_ids
import server/tables
import server/verbs
import ./calendar

// ## Callers

// In order of rank, since the library knows a role by its number. Managers and the owner are staff.
pub type Role = tenant | manager | owner
pub Role is Json
pub Role is Row

pub type Owner = verbs.HasRole<Identity, 2>
expect Int(Role.owner) == 2

// The first migration adds this account.
const owner_id = 1

// An account, and the token that it signed in with. The owner's token is a setting. Every other is
// stored, as its hash.
pub type Identity { account_id: Int, token_hash: [u8; 32]? }

data TokenHolder is Row { id: Int, role: Role }

pub fn sign_in(request: http.SignInRequest, owner_token: keys.Key) -> auth.SignIn<Identity> {
  proof = auth.verify_key("OWNER_TOKEN", request.bearer(), owner_token) catch e {
    return auth.key_unavailable(e)
  }

  if proof is not none {
    owner = Identity { account_id: owner_id, token_hash: none }
    return auth.by_proof_lookup_with_id(proof, _ => :found(owner, Int(Role.owner)), id_text)
  }

  auth.by_hash_with_id(request.bearer(), find_holder, id_text)
}

fn find_holder(hash: [u8; 32]) -> auth.LookupResult<Identity> {
  holder = Accounts.whole().find_by_token<TokenHolder>("token_hash", hash) else return :unknown
  :found(Identity { account_id: holder.id, token_hash: hash }, Int(holder.role))
}

fn id_text(identity: Identity) -> Text { "{identity.account_id}" }

// A manager or the owner, whose token is still theirs. In a change, it stays so until the commit.
pub check Staff { pub readonly id: Int, role: Int }

pub Staff is verbs.Caller<Identity> {
  checks = ["current token"]
  role = Int(Role.manager)

  fn admit(take by: SignedIn<Identity>, _given: (), edit tx: Tx) -> Staff {
    if by.id.token_hash is some(hash) { hold_token(edit tx, by.id.account_id, hash) }
    Staff { id: by.id.account_id, role: by.role }
  }
}

pub fn Staff.is_owner(self) -> Bool { @role == Int(Role.owner) }

// An account's requests share this advisory lock, and a change to its token takes it alone. Unlike
// a row's lock it's granted in order, so a stream of requests can't put off a revocation.
fn lock_name(account_id: Int) -> Text { "token of account {account_id}" }

fn hold_token(edit tx: Tx, id: Int, hash: [u8; 32]) {
  _ = tx.one<Int>(
    "select 1 from pg_advisory_xact_lock_shared(hashtextextended({lock_name(id)}, 0))"
  )
  holder = tx.one<Int>("select id from {Accounts.rows()} where id = {id} and token_hash = {hash}")
  if holder is none {
    fail error.new(401, "This token has been revoked or replaced.")
  }
}

// ## People

pub type Accounts {}

Accounts is tables.Shared {
  name = "account"
  fixed = ["role"]
}

pub Accounts is row_ids.Table {
  Key = Int
  fn column() -> row_ids.Column { Accounts.whole().ids_in("id") }
}

type AllRows<T> = sql.Writable<T, sql.Everyone>

pub fn own_account(user: SignedIn<Identity>) -> sql.Rows<Accounts> {
  Accounts.rows().where("id = {user.id.account_id}").read_only()
}

pub fn managers(_: Owner) -> AllRows<Accounts> { Accounts.rows().restrict_to("role = 'manager'") }

fn all_tenants() -> AllRows<Accounts> { Accounts.rows().restrict_to("role = 'tenant'") }

pub fn tenants(_: Staff) -> AllRows<Accounts> { all_tenants() }

pub fn visible_tenants(user: MaybeStaff<Identity>) -> sql.Rows<Accounts> {
  if user.staff is not none { all_tenants().read_only() } else { own_account(user.caller) }
}

// Returns an account whose token is to be changed, once the changes that it's making have ended.
// Whoever hands out a token can sign in with it, so it's a 404 for their own rank or above.
pub fn lock_token(edit tx: Tx, staff: Staff, id: Int) -> AllRows<Accounts> {
  below = Role.all.filter(role => Int(role) < staff.role)
  account = Accounts.rows().where("id = {id} and role = any({below}::text[])")
  _ = error.found(tx.one<Int>("select id from {account}"))
  _ = tx.one<Int>("select 1 from pg_advisory_xact_lock(hashtextextended({lock_name(id)}, 0))")
  account
}

// ## Units

pub type Units {}
Units is tables.Shared { name = "unit" }

pub Units is row_ids.Table {
  Key = Int
  fn column() -> row_ids.Column { Units.whole().ids_in("id") }
}

pub fn units(_: Staff) -> AllRows<Units> { Units.rows() }

// ## The policy
// It's nobody's private data, and a tenant's own lease is shown by it.

pub type Policies {}
Policies is tables.Shared { name = "policy" }

pub type PolicySteps {}
PolicySteps is tables.Shared { name = "policy_step" }

pub fn policies() -> sql.Rows<Policies> { Policies.rows().read_only() }
pub fn policy_steps() -> sql.Rows<PolicySteps> { PolicySteps.rows().read_only() }
pub fn policies_to_add(_: Owner) -> AllRows<Policies> { Policies.rows() }
pub fn policy_steps_to_add(_: Owner) -> AllRows<PolicySteps> { PolicySteps.rows() }

// ## Leases

pub type Leases {}

Leases is tables.Shared {
  name = "lease"
  fixed = ["unit_id", "tenant_id", "starts_on"]
}

pub Leases is row_ids.Table {
  Key = Int
  fn column() -> row_ids.Column { Leases.whole().ids_in("id") }
}

// Staff see every lease, and a tenant only their own.
pub fn visible_leases(user: MaybeStaff<Identity>) -> sql.Rows<Leases> {
  if user.staff is not none { return Leases.rows().read_only() }
  Leases.rows().where("tenant_id = {user.caller.id.account_id}").read_only()
}

// One lease, or a 404 if the caller may not see it.
pub fn visible_lease(edit tx: Tx, user: MaybeStaff<Identity>, id: Int) -> sql.Rows<Leases> {
  lease = visible_leases(user).where("id = {id}")
  _ = error.found(tx.one<Int>("select id from {lease}"))
  lease
}

pub fn leases(_: Staff) -> AllRows<Leases> { Leases.rows() }

// Whoever may see a lease may see its unit and its tenant.
pub fn units_of(leases: sql.Rows<Leases>) -> sql.Rows<Units> {
  Units.rows().where("id in (select lease.unit_id from {leases})").read_only()
}

pub fn tenants_of(leases: sql.Rows<Leases>) -> sql.Rows<Accounts> {
  Accounts.rows().where("id in (select lease.tenant_id from {leases})").read_only()
}

// ## The rows under a lease
// Whoever may see a lease may read these. Only a LockedLease can write them.

pub type Charges {}

Charges is tables.Shared {
  name = "charge"
  fixed = ["lease_id", "kind", "cents", "due_on"]
}

pub Charges is row_ids.Table {
  Key = Int
  fn column() -> row_ids.Column { Charges.whole().ids_in("id") }
}

pub fn charges_of(leases: sql.Rows<Leases>) -> sql.Rows<Charges> {
  Charges.rows().where("lease_id in (select lease.id from {leases})").read_only()
}

pub type Payments {}

Payments is tables.Shared {
  name = "payment"
  fixed = ["lease_id", "cents", "received_on"]
}

pub Payments is row_ids.Table {
  Key = Int
  fn column() -> row_ids.Column { Payments.whole().ids_in("id") }
}

pub fn payments_of(leases: sql.Rows<Leases>) -> sql.Rows<Payments> {
  Payments.rows().where("lease_id in (select lease.id from {leases})").read_only()
}

pub type Allocations {}
Allocations is tables.Shared { name = "allocation" }

pub fn allocations_of(leases: sql.Rows<Leases>) -> sql.Rows<Allocations> {
  Allocations.rows().where("lease_id in (select lease.id from {leases})").read_only()
}

pub type Waivers {}
Waivers is tables.Shared { name = "waiver" }

pub fn waivers_of(leases: sql.Rows<Leases>) -> sql.Rows<Waivers> {
  Waivers.rows().where("lease_id in (select lease.id from {leases})").read_only()
}

pub type Cases {}

Cases is tables.Shared {
  name = "arrears_case"
  fixed = ["lease_id", "policy_id"]
}

pub fn cases_of(leases: sql.Rows<Leases>) -> sql.Rows<Cases> {
  Cases.rows().where("lease_id in (select lease.id from {leases})").read_only()
}

pub type StepsTaken {}
StepsTaken is tables.Shared { name = "step_taken" }

pub StepsTaken is row_ids.Table {
  Key = Int
  fn column() -> row_ids.Column { StepsTaken.whole().ids_in("id") }
}

pub fn steps_of(leases: sql.Rows<Leases>) -> sql.Rows<StepsTaken> {
  StepsTaken.rows().where("lease_id in (select lease.id from {leases})").read_only()
}

// ## Changing a lease

// A lease whose row this transaction has locked, with its terms as they were then. All of a lease's
// changes take turns at that lock, so what one has read is still true when it commits.
pub type LockedLease {
  pub readonly id: Int,
  pub readonly rent_cents: Int,
  pub readonly starts_on: Date,
  pub readonly months_charged: Int,
  pub readonly is_active: Bool,
  pub readonly today: Date,
}

data Terms is Row {
  id: Int,
  rent_cents: Int,
  starts_on: Date,
  months_charged: Int,
  ended_on: Date?,
}

fn lock(edit tx: Tx, id: Int) -> LockedLease {
  terms = error.found(tx.find_for_update<Terms>(Leases.rows(), id))
  LockedLease {
    id,
    rent_cents: terms.rent_cents,
    starts_on: terms.starts_on,
    months_charged: terms.months_charged,
    is_active: terms.ended_on is none,
    today: calendar.today(),  // This is read after the wait for the lock, which may pass midnight.
  }
}

// package.stet says which modules may call these three.
pub fn lock_lease(edit tx: Tx, _: Staff, id: Int) -> LockedLease { lock(edit tx, id) }
pub fn lock_lease_for_job(edit tx: Tx, id: Int) -> LockedLease { lock(edit tx, id) }
pub fn leases_for_job() -> owned.Whole<Leases, tables.Nobody> { Leases.whole() }

pub fn LockedLease.row(self) -> AllRows<Leases> { Leases.rows().where("id = {@id}") }

pub fn LockedLease.charges(self) -> AllRows<Charges> {
  Charges.rows().restrict_to("lease_id = {@id}")
}

pub fn LockedLease.payments(self) -> AllRows<Payments> {
  Payments.rows().restrict_to("lease_id = {@id}")
}

pub fn LockedLease.allocations(self) -> AllRows<Allocations> {
  Allocations.rows().restrict_to("lease_id = {@id}")
}

pub fn LockedLease.waivers(self) -> AllRows<Waivers> {
  Waivers.rows().restrict_to("lease_id = {@id}")
}

pub fn LockedLease.cases(self) -> AllRows<Cases> { Cases.rows().restrict_to("lease_id = {@id}") }

pub fn LockedLease.steps(self) -> AllRows<StepsTaken> {
  StepsTaken.rows().restrict_to("lease_id = {@id}")
}
