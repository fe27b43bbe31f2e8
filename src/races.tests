// Changes that overlap. Each test holds the first of them up partway through, starts the second,
// and then lets both go. So the order is known, and each has one right outcome.
import keys
import sql
import tasks
import server/db { Tx }
import server/scenarios { Checkpoint, Reply, checkpoint, wait }
import server/test_db
import ./raw_sql
import ./scenes {
  advance, advance_through, case_statuses, move_out, new_lease, new_tenant, owner, pay,
  reverse_payment, skip_to, step_days, usual_lease, waive, with_desk,
}

with scenarios
with Keys, keys.KeyChecks = scenes.server_keys()

// Returns once it's `until`, and this many of the database's sessions are waiting for a lock. A
// transaction can't sleep, so it keeps asking.
fn await_blocked(edit tx: Tx, sessions: Int, until: Moment) {
  loop {
    blocked = tx.one<Int>("""
      select count(*) from pg_locks where not granted and pid in (
        select pid from pg_locks join pg_database on pg_database.oid = database
        where datname = current_database())
      """)

    if blocked == sessions and Clock.now() >= until { return }
    if Clock.now() > until + 2s { panic("the changes didn't overlap") }
  }
}

type Tables = ledger | payments | accounts | units

// Runs `work`, whose changes can take their locks and read. They can't write to `tables` until this
// many sessions are waiting, and `at_least` has passed.
fn with_writes_held<R>(
  sessions: Int,
  at_least: Duration = 0s,
  tables: Tables = :ledger,
  work: concurrent fn() -> R,
) -> R {
  until = Clock.now() + at_least
  with db.Pool = db.new_pool(), db.Db = test_db.of_scene() {
    (_, result) = tasks.all(
      () => db.transaction(tx => {
        match tables {
          :ledger => tx.execute("lock table charge, arrears_case, step_taken in share mode")
          :payments => tx.execute("lock table payment in share mode")
          :accounts => tx.execute("lock table account in share mode")
          :units => tx.execute("lock table unit in share mode")
        }

        await_blocked(edit tx, sessions, until)
      }),
      () => {
        wait(20ms)  // The tables are locked by then.
        work()
      },
    )

    result
  }
}

fn wait_until_blocked(sessions: Int) {
  with db.Pool = db.new_pool(), db.Db = test_db.of_scene() {
    db.transaction(tx => await_blocked(edit tx, sessions, Clock.now()))
  }
}

// Starts `second` once `first` has done its reading, and before it has committed.
fn overlap<A, B>(
  first: concurrent fn() -> A,
  second: concurrent fn() -> B,
  tables: Tables = :ledger,
) -> (A, B) {
  with_writes_held(sessions: 2, tables: tables, () => tasks.all(first, () => {
    wait_until_blocked(1)
    second()
  }))
}

// The replies are in the order of the arguments, whichever change goes first.
fn overlap_either_way(
  is_in_order: Bool,
  one: concurrent fn() -> Reply,
  other: concurrent fn() -> Reply,
  tables: Tables = :ledger,
) -> (Reply, Reply) {
  if is_in_order { return overlap(one, other, tables) }
  (first, second) = overlap(other, one, tables)
  (second, first)
}

// The first notice, the lockout, the first lien step and the sale.
fn each_kind_of_step() -> Int { each(1, 3, 4, 6) }

// Returns a lease whose step with this number is due today. It has two lien steps, so the sale
// is 6.
fn lease_due_for(number: Int) -> Text {
  scenes.set_policy(scenes.policy_with_two_liens())
  lease = usual_lease()
  advance_through(lease, number - 1)
  skip_to(step_days[number - 1])
  lease
}

fn expect_paid_up(lease: Str) {
  seen = owner().get(lease)
  expect seen.int_at("balance_cents") == 0 and seen.int_at("credit_cents") == 0
  expect seen.json_at("is_locked_out") == "false" and seen.json_at("next_step") == "null"
}

test "a payment in full that's being saved stops any step" {
  number = each_kind_of_step()
  with_desk(() => {
    lease = lease_due_for(number)
    balance = owner().get(lease).int_at("balance_cents")
    (payment, step) =
      overlap(() => pay(owner(), lease, balance), () => advance(owner(), lease, number))

    expect payment.status() == 201 and step.text_at("code") == "nothing_owed"
    expect case_statuses(lease) == List.filled(number - 1, Text("paid"))
    expect owner().get(lease).json_at("ended_on") == "null"
    expect_paid_up(lease)
  })
}

test "a payment in full closes the case of a step that's being saved, unless that's the sale" {
  number = each_kind_of_step()
  is_sale = number == step_days.size
  with_desk(() => {
    lease = lease_due_for(number)
    balance = owner().get(lease).int_at("balance_cents")
    (step, payment) =
      overlap(() => advance(owner(), lease, number), () => pay(owner(), lease, balance))

    expect step.int_at("balance_cents") == balance and payment.status() == 201
    status: Text = if is_sale { "sold" } else { "paid" }
    expect case_statuses(lease) == List.filled(number, status)
    expect (owner().get(lease).json_at("ended_on") != "null") == is_sale
    expect_paid_up(lease)
  })
}

// Returns a lease whose step with this number is due today, and the sum that its notices named.
// A fee has been added since, so paying that sum leaves overdue rent.
fn lease_owing_more_than_named(number: Int) -> (Text, Int) {
  lease = lease_due_for(number)
  expect scenes.charge(owner(), lease, "late_fee", 2_000).status() == 201
  named = owner().get("{lease}/steps").int_at("items.{min(number - 2, 1)}.balance_cents")
  (lease, named)
}

test "a payment of the named sum that's being saved stops any later step" {
  number = each(2, 3, 4, 6)
  with_desk(() => {
    (lease, named) = lease_owing_more_than_named(number)
    (payment, step) =
      overlap(() => pay(owner(), lease, named), () => advance(owner(), lease, number))

    expect payment.status() == 201 and step.status() == 409 and step.text_at("code") == "not_next"
    expect case_statuses(lease) == List.filled(number - 1, Text("cured"))
    expect owner().get(lease).json_at("is_locked_out") == "false"
  })
}

test "a notice that's being saved becomes the latest, and a payment then counts toward its sum" {
  with_desk(() => {
    (lease, named) = lease_owing_more_than_named(2)
    (notice, payment) = overlap(() => advance(owner(), lease, 2), () => pay(owner(), lease, named))

    expect payment.status() == 201 and case_statuses(lease) == ["open", "open"]
    _ = scenes.charge(owner(), lease, "other", 1)
    _ = pay(owner(), lease, notice.int_at("balance_cents") - named)
    expect case_statuses(lease) == ["cured", "cured"]
  })
}

test "a payment of the notice's sum cures the case of a lockout or a lien that's being saved" {
  number = each(3, 4, 5)
  with_desk(() => {
    (lease, named) = lease_owing_more_than_named(number)
    (step, payment) =
      overlap(() => advance(owner(), lease, number), () => pay(owner(), lease, named))

    expect step.int_at("balance_cents") > named and payment.status() == 201
    expect case_statuses(lease) == List.filled(number, Text("cured"))
    expect owner().get(lease).json_at("is_locked_out") == "false"
  })
}

test "a step that's being saved isn't taken again by a second manager" {
  number = each_kind_of_step()
  with_desk(() => {
    lease = lease_due_for(number)
    (first, second) =
      overlap(() => advance(owner(), lease, number), () => advance(owner(), lease, number))

    expect first.status() == 201
    expect second.text_at("code")
      == if number == step_days.size { "lease_ended" } else { "not_next" }
    expect case_statuses(lease).size == number
  })
}

test "a move-out that's being saved stops any step" {
  number = each_kind_of_step()
  with_desk(() => {
    lease = lease_due_for(number)
    (moved, step) = overlap(() => move_out(owner(), lease), () => advance(owner(), lease, number))

    expect moved.status() == 200 and step.text_at("code") == "lease_ended"
    expect case_statuses(lease) == List.filled(number - 1, Text("moved_out"))
  })
}

test "a lockout that's being saved stops a manager's move-out" {
  with_desk(() => {
    (meg, lease) = (scenes.new_manager("meg").client, lease_due_for(3))
    (step, moved) = overlap(() => advance(owner(), lease, 3), () => move_out(meg, lease))

    expect step.status() == 201 and moved.status() == 403
    expect owner().get(lease).json_at("ended_on") == "null"
  })
}

test "a reversal that's being saved isn't made again" {
  with_desk(() => {
    lease = usual_lease()
    for cents in [6_000, 4_000] { _ = pay(owner(), lease, cents) }
    (first, second) =
      overlap(() => reverse_payment(owner(), lease, 2), () => reverse_payment(owner(), lease, 2))

    expect first.status() == 200 and second.text_at("code") == "already_reversed"
    expect scenes.balance_and_credit(lease) == (4_000, 0)
  })
}

test "a reversal takes back a refund that's being saved, and stops one that comes second" {
  is_refund_first = each(true, false)
  with_desk(() => {
    lease = usual_lease()
    _ = pay(owner(), lease, 15_000)
    (refund, reversal) = overlap_either_way(
      is_refund_first,
      () => scenes.refund(lease, 1, 5_000),
      () => reverse_payment(owner(), lease, 1),
      :payments,
    )

    expect reversal.status() == 200
    expect (refund.status(), scenes.balance_and_credit(lease))
      == if is_refund_first { (200, (15_000, 0)) } else { (409, (10_000, 0)) }
  })
}

test "a fee that's added during a reversal isn't left paid by that payment's credit" {
  is_fee_first = each(true, false)
  with_desk(() => {
    lease = usual_lease()
    _ = pay(owner(), lease, 15_000)
    _ = overlap_either_way(
      is_fee_first,
      () => scenes.charge(owner(), lease, "other", 700),
      () => reverse_payment(owner(), lease, 1),
    )

    expect scenes.balance_and_credit(lease) == (10_700, 0)
  })
}

test "a cent isn't both paid and waived" {
  is_waiver_first = each(true, false)
  with_desk(() => {
    lease = usual_lease()
    (waiver, _) = overlap_either_way(
      is_waiver_first,
      () => waive(owner(), lease, 1, 6_000),
      () => pay(owner(), lease, 5_000),
    )

    expect (waiver.status(), scenes.balance_and_credit(lease))
      == if is_waiver_first { (200, (0, 1_000)) } else { (409, (5_000, 0)) }
  })
}

test "a waiver of the named sum stops a lockout, or lifts one that's saved first" {
  is_waiver_first = each(true, false)
  with_desk(() => {
    (lease, named) = lease_owing_more_than_named(3)
    (waiver, step) = overlap_either_way(
      is_waiver_first,
      () => waive(owner(), lease, 1, named),
      () => advance(owner(), lease, 3),
    )

    expect waiver.status() == 200
    expect step.status() == if is_waiver_first { 409 } else { 201 }
    expect case_statuses(lease)[0] == "cured"
    expect owner().get(lease).json_at("is_locked_out") == "false"
  })
}

test "a sale that's asked for during a reversal doesn't follow from the steps that lapse" {
  is_sale_first = each(true, false)
  with_desk(() => {
    lease = lease_due_for(6)
    _ = pay(owner(), lease, 30_000)
    (sale, _) = overlap_either_way(
      is_sale_first,
      () => advance(owner(), lease, 6),
      () => reverse_payment(owner(), lease, 1),
    )

    expect sale.text_at("code") == if is_sale_first { "nothing_owed" } else { "not_next" }
    expect scenes.lapsed_steps(lease) == [3, 4, 5]
    expect scenes.balance_and_lockout(lease) == (30_000, false)
  })
}

test "a later mailing day that's being saved stops the next notice, and is refused if it's second" {
  is_mailing_first = each(true, false)
  with_desk(() => {
    lease = lease_due_for(2)
    (mailing, step) = overlap_either_way(
      is_mailing_first,
      () => scenes.mail(owner(), lease, 1, step_days[1]),
      () => advance(owner(), lease, 2),
    )

    if is_mailing_first {
      expect mailing.status() == 200 and step.text_at("code") == "still_waiting"
    } else {
      expect step.status() == 201 and mailing.text_at("code") == "bad_mailing_day"
    }
  })
}

test "a late postmark stops a lockout, a lien or a sale, or lapses any but a sale that's first" {
  number = each(3, 4, 6)
  is_mailing_first = each(true, false)
  with_desk(() => {
    lease = lease_due_for(number)
    (mailing, step) = overlap_either_way(
      is_mailing_first,
      () => scenes.mail(owner(), lease, 2, "2027-01-19"),
      () => advance(owner(), lease, number),
    )

    if is_mailing_first {
      expect step.text_at("code") == if number == 3 { "still_waiting" } else { "not_next" }
    } else {
      expect step.status() == 201
    }

    if number == step_days.size and not is_mailing_first {
      expect mailing.text_at("code") == "bad_mailing_day" and scenes.lapsed_steps(lease) == []
    } else {
      taken = if is_mailing_first { number - 1 } else { number }
      expect mailing.status() == 200 and owner().get(lease).json_at("is_locked_out") == "false"
      expect scenes.lapsed_steps(lease) == List.filled_by(taken - 2, i => i + 3)
    }
  })
}

test "of two notices' mailing days that don't fit together, the second is refused" {
  is_in_order = each(true, false)
  with_desk(() => {
    lease = lease_due_for(3)
    expect scenes.mail(owner(), lease, 2, "2027-01-20").status() == 200
    (earlier, later) = overlap_either_way(
      is_in_order,
      () => scenes.mail(owner(), lease, 1, "2027-01-09"),
      () => scenes.mail(owner(), lease, 2, "2027-01-19"),
    )

    expect (earlier.status(), later.status()) == if is_in_order { (200, 409) } else { (409, 200) }
  })
}

test "a manager can't move a day earlier than one that's being saved" {
  with_desk(() => {
    (meg, lease) = (scenes.new_manager("meg").client, lease_due_for(3))
    (later, earlier) = overlap(
      () => scenes.mail(owner(), lease, 2, "2027-01-28"),
      () => scenes.mail(meg, lease, 2, "2027-01-18"),
    )

    expect later.status() == 200 and earlier.status() == 403
    expect owner().get(lease).text_at("last_notice_on") == "2027-01-28"
  })
}

// Returns a lease whose notice named $60, since it had paid $40 just before. It also owes a fee.
fn lease_paid_before_notice() -> Text {
  lease = lease_due_for(1)
  _ = pay(owner(), lease, 4_000)
  expect advance(owner(), lease, 1).int_at("balance_cents") == 6_000
  expect scenes.charge(owner(), lease, "other", 5_000).status() == 201
  lease
}

// An edit by hand, after which that $40 counts toward the notice's sum.
fn count_first_payment() -> sql.Statement {
  "update payment set after_step_id = 1000000001 where id = 1000000001"
}

test "an edit of a payment is refused if it meets the sum along with one that's being saved" {
  with_desk(() => {
    lease = lease_paid_before_notice()
    (payment, _) = overlap(
      () => pay(owner(), lease, 2_000),
      () => raw_sql.expect_refusal("payment_edit_closes_a_met_case", [count_first_payment()]),
    )

    expect payment.status() == 201 and case_statuses(lease) == ["open"]
  })
}

test "the check on an edit of a payment holds up that lease's changes, and no other lease's" {
  with_desk(() => {
    (lease, other) = (lease_paid_before_notice(), new_lease(new_tenant("bo"), "B1"))
    with db.Pool = db.new_pool(), db.Db = test_db.of_scene() {
      _ = tasks.all(
        () => db.read_committed(tx => {
          tx.execute(count_first_payment())
          tx.execute("set constraints payment_edit_closes_a_met_case immediate")
          await_blocked(edit tx, 1, Clock.now())
        }),
        () => {
          wait(100ms)  // The check has its lock by then, and keeps it until a session is waiting.
          expect pay(owner(), other, 1).status() == 201
          expect test_db.rows("select 1 from payment where after_step_id is not null") == []
          expect pay(owner(), lease, 2_000).status() == 201
        },
      )
    }

    expect case_statuses(lease) == ["cured"]
  })
}

test "revoking or replacing a token waits for its change that's being saved, and for no later one" {
  method = each("DELETE", "POST")
  with_desk(() => {
    (meg, lease) = (scenes.new_manager("meg"), usual_lease())
    (earlier, balance_then, later) = with_writes_held(
      sessions: 3,
      () => tasks.all(
        () => pay(meg.client, lease, 1_000),
        () => {
          wait_until_blocked(1)
          _ = owner().call(method, "/accounts/{meg.id}/token", "")
          owner().get(lease).int_at("balance_cents")
        },
        () => {
          wait_until_blocked(2)
          pay(meg.client, lease, 2_000)
        },
      ),
    )

    expect earlier.status() == 201 and later.status() == 401
    expect balance_then == 9_000 and owner().get(lease).int_at("balance_cents") == 9_000
  })
}

fn sign_in_status(handed: Reply) -> Int { scenes.holder_of(handed).get("/me").status() }

test "a token that's being handed out ends when its manager's is revoked" {
  with_desk(() => {
    (meg, ann) = (scenes.new_manager("meg"), new_tenant("ann"))
    (handed, revoked) = overlap(
      () => scenes.give_token(meg.client, ann.id),
      () => owner().delete("/accounts/{meg.id}/token"),
      :accounts,
    )

    expect sign_in_status(handed) == 401 and revoked.json_at("signed_out") == "[{ann.id}]"
  })
}

test "a manager whose token is being revoked can't hand one out" {
  with_desk(() => {
    (meg, ann) = (scenes.new_manager("meg"), new_tenant("ann"))
    (revoked, handed) = overlap(
      () => owner().delete("/accounts/{meg.id}/token"),
      () => scenes.give_token(meg.client, ann.id),
      :accounts,
    )

    expect handed.status() == 401 and revoked.json_at("signed_out") == "[]"
    expect ann.client.get("/me").status() == 200
  })
}

test "a token that another manager is handing out outlasts the revocation" {
  with_desk(() => {
    (meg, ned, ann) = (scenes.new_manager("meg"), scenes.new_manager("ned"), new_tenant("ann"))
    megs = scenes.give_token(meg.client, ann.id)
    (neds, _) = overlap(
      () => scenes.give_token(ned.client, ann.id),
      () => owner().delete("/accounts/{meg.id}/token"),
      :accounts,
    )

    expect sign_in_status(megs) == 401 and sign_in_status(neds) == 200
  })
}

test "of two spellings of a label that are sent at once, just one is accepted" {
  with_desk(() => {
    (first, second) = overlap(
      () => owner().post("/units", `{"label":"B2","rent_cents":1}`),
      () => owner().post("/units", `{"label":"b2","rent_cents":1}`),
      :units,
    )

    expect [first.status(), second.status()].sorted() == [201, 409]
  })
}

type Change = pay_march_balance | move_out | sell

fn Change.send(self, lease: Str) -> Reply {
  match self {
    :pay_march_balance => pay(owner(), lease, 30_000)
    :move_out => move_out(owner(), lease)
    :sell => advance(owner(), lease, step_days.size)
  }
}

// Returns a lease that's due for its sale, a moment before April's rent falls due.
fn lease_at_end_of_march() -> Text {
  lease = lease_due_for(step_days.size)
  skip_to("2027-03-31", at: 24h - 5s)
  wait(scenes.on("2027-04-01").start_of_day() - Clock.now() - 100ms)
  lease
}

// The lease's balance, how many months it has been charged, its case's status and its last day.
fn outcome(lease: Str) -> (Int, Int, Text, Text) {
  wait(2s)  // The job finishes.
  seen = owner().get(lease)
  months = owner().get("{lease}/charges").int_at("items.size")
  (seen.int_at("balance_cents"), months, case_statuses(lease)[0], seen.json_at("ended_on"))
}

// A step of the job that fails is only logged.
fn expect_no_errors(since: Checkpoint) {
  expect since.log_lines().filter(line => not line.starts_with("audit:")) == []
}

test "the rent job takes its turn after a change that began before midnight" {
  change = each(Change.all)
  with_desk(() => {
    lease = lease_at_end_of_march()
    since = checkpoint()

    // The job looks every half second, and passes over a lease that's locked.
    _ = with_writes_held(sessions: 1, at_least: 1s, () => change.send(lease))

    expect outcome(lease) == match change {
      :pay_march_balance => (10_000, 4, "paid", "null")
      :move_out => (30_000, 3, "moved_out", `"2027-03-31"`)
      :sell => (30_000, 3, "sold", `"2027-03-31"`)
    }

    expect_no_errors(since)
  })
}

test "a change takes its turn after the rent job, and doesn't charge the month again" {
  change = each(Change.all)
  with_desk(() => {
    lease = lease_at_end_of_march()
    since = checkpoint()
    _ = overlap(() => {}, () => change.send(lease))  // The job starts by itself.

    expect outcome(lease) == match change {
      :pay_march_balance => (10_000, 4, "cured", "null")
      :move_out => (40_000, 4, "moved_out", `"2027-04-01"`)
      :sell => (40_000, 4, "sold", `"2027-04-01"`)
    }

    expect_no_errors(since)
  })
}
