// Changes to one lease that overlap. Each test holds the first of them up partway through, starts
// the second, and then lets both go. So the order is known, and each has one right outcome.
import keys
import tasks
import server/db { Tx }
import server/scenarios { Reply, wait }
import server/test_db
import ./scenes {
  advance, advance_through, new_lease, new_tenant, owner, pay, skip_to, step_days, with_desk,
}

with scenarios
with Keys, keys.KeyChecks = scenes.server_keys()

// Returns once this many of the database's sessions are waiting for a lock.
fn await_blocked(edit tx: Tx, sessions: Int) {
  deadline = Clock.now() + 2s
  loop {
    blocked = tx.one<Int>("""
      select count(*) from pg_locks where not granted and pid in (
        select pid from pg_locks join pg_database on pg_database.oid = database
        where datname = current_database())
      """)

    if blocked == sessions { return }
    if Clock.now() > deadline { panic("the changes didn't overlap") }
  }
}

// Lets a change lock its lease and read, but not write, until a second one is waiting too.
fn hold_up_writes(edit tx: Tx) {
  tx.execute("lock table charge, arrears_case, step_taken in share mode")
  await_blocked(edit tx, 2)
}

// Starts `second` once `first` has done its reading, and before it has committed.
fn overlap<A, B>(first: concurrent fn() -> A, second: concurrent fn() -> B) -> (A, B) {
  with db.Pool = db.new_pool(), db.Db = test_db.of_scene() {
    (_, results) = tasks.all(
      () => db.transaction(hold_up_writes),
      () => {
        wait(20ms)  // The tables are locked by then.
        tasks.all(first, () => {
          db.transaction(tx => await_blocked(edit tx, 1))
          second()
        })
      },
    )

    results
  }
}

// The usual policy's first notice, its lockout, its first lien step and its sale.
fn each_kind_of_step() -> Int { each(1, 3, 4, 6) }

// Returns a lease whose step with this number is due today.
fn lease_due_for(number: Int) -> Text {
  lease = new_lease(new_tenant("ann"), "A1")
  advance_through(lease, number - 1)
  skip_to(step_days[number - 1])
  lease
}

fn case_statuses(lease: Str) -> List<Text> {
  history = owner().get("{lease}/steps")
  List.filled_by(history.int_at("items.size"), i => history.text_at("items.{i}.case_status"))
}

fn expect_paid_up(lease: Str) {
  seen = owner().get(lease)
  expect seen.int_at("balance_cents") == 0 and seen.int_at("credit_cents") == 0
  expect seen.json_at("is_locked_out") == "false" and seen.json_at("next_step") == "null"
}

test "a payment in full that's being saved stops any step" {
  number = each_kind_of_step()
  with_desk(() => {
    lease = lease_due_for(number)
    balance = owner().get(lease).int_at("balance_cents")
    (payment, step) =
      overlap(() => pay(owner(), lease, balance), () => advance(owner(), lease, number))

    expect payment.status() == 201 and step.text_at("code") == "nothing_owed"
    expect case_statuses(lease) == List.filled(number - 1, Text("paid"))
    expect owner().get(lease).json_at("ended_on") == "null"
    expect_paid_up(lease)
  })
}

test "a payment in full closes the case of a step that's being saved, unless that's the sale" {
  number = each_kind_of_step()
  is_sale = number == step_days.size
  with_desk(() => {
    lease = lease_due_for(number)
    balance = owner().get(lease).int_at("balance_cents")
    (step, payment) =
      overlap(() => advance(owner(), lease, number), () => pay(owner(), lease, balance))

    expect step.int_at("balance_cents") == balance and payment.status() == 201
    status: Text = if is_sale { "sold" } else { "paid" }
    expect case_statuses(lease) == List.filled(number, status)
    expect (owner().get(lease).json_at("ended_on") != "null") == is_sale
    expect_paid_up(lease)
  })
}

test "a step that's being saved isn't taken again by a second manager" {
  number = each_kind_of_step()
  with_desk(() => {
    lease = lease_due_for(number)
    (first, second) =
      overlap(() => advance(owner(), lease, number), () => advance(owner(), lease, number))

    expect first.status() == 201
    expect second.text_at("code")
      == if number == step_days.size { "lease_ended" } else { "not_next" }
    expect case_statuses(lease).size == number
  })
}

test "a move-out that's being saved stops any step" {
  number = each_kind_of_step()
  with_desk(() => {
    lease = lease_due_for(number)
    (move_out, step) =
      overlap(() => owner().post("{lease}/move-out", ""), () => advance(owner(), lease, number))

    expect move_out.status() == 200 and step.text_at("code") == "lease_ended"
    expect case_statuses(lease) == List.filled(number - 1, Text("moved_out"))
  })
}
