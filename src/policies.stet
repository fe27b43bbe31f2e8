// Saves and loads the policy. Each change is a new version, and the old ones stay as they were.
import error
import sql { Row }
import server/db { Tx }
import server/http
import server/row
import server/verbs { Verbs }
import ./access { Identity, Owner, Staff }
import ./policy { Days, NamedWait, PaymentOrder, Policy, StepKind }

pub fn add_routes(edit router: http.Router<Identity>) {
  router.query("GET /policy", show_policy)
  router.change("PUT /policy", set_policy)
}

pub data Version is Row { id: Int, grace_days: Days, payment_order: PaymentOrder }
data StepRow is Row { policy_id: Int, number: Int, kind: StepKind, name: Text, wait_days: Days }

// There's no default, since the law on these waits differs from place to place.
pub fn latest(edit tx: Tx) -> Version {
  tx.one<Version>("select * from {access.policies()} order by id desc limit 1")
    else fail error.conflict("The owner hasn't set a policy yet.", code: "no_policy")
}

pub fn load(edit tx: Tx, id: Int) -> Policy {
  version = row.required(tx.find<Version>(access.policies(), id))
  steps =
    tx.all<StepRow>("select * from {access.policy_steps()} where policy_id = {id} order by number")
  lockout = steps.first_where(step => step.kind == :lockout) else panic("a policy has a lockout")

  Policy {
    grace_days: version.grace_days,
    notices: waits_of(steps, :notice),
    lockout_wait_days: lockout.wait_days,
    lien_steps: waits_of(steps, :lien),
    payment_order: version.payment_order,
  }
}

fn waits_of(steps: [StepRow], kind: StepKind) -> List<NamedWait> {
  steps
    .filter(step => step.kind == kind)
    .map(step => NamedWait { name: step.name, wait_days: step.wait_days })
}

fn show_policy(_: Staff, edit tx: Tx) -> Policy {
  version = latest(edit tx)
  load(edit tx, version.id)
}

fn set_policy(owner: Owner, edit tx: Tx, new: Policy) {
  policy_id = row.required(tx.execute_one<Int>("""
    insert into {access.policies_to_add(owner)} (grace_days, payment_order)
    values ({new.grace_days}, {new.payment_order}::text[]) returning id
    """))

  for taken in 0..new.step_count() {
    step = new.step_after(taken)
    tx.insert(access.policy_steps_to_add(owner), StepRow {
      policy_id,
      number: taken + 1,
      kind: step.kind,
      name: step.name,
      wait_days: step.wait_days,
    })
  }
}
