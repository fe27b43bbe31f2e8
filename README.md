# Storage unit arrears desk

This is an HTTP service for a self-storage business, and it keeps its data in Postgres. Managers use it to rent out units and record payments. When a tenant falls behind, it takes them through dated notices, a lockout, a lien on their goods and finally a sale, and it refuses any of those that would come too soon. The owner sets the rules, and each tenant can read their own account. The service sends no mail, so a manager records each notice and mails it.

## The words that it uses
- A **lease** rents one unit to one tenant. Its **charges** are its monthly rent and any fees, and its **balance** is what's unpaid of them. A payment is split into **shares**, one for each charge that it pays, and anything left over is **credit**.
- The owner's **policy** lists the **steps** that an overdue lease goes through. They're numbered from 1: the notices, the lockout, the lien steps, and last the sale. A step's `wait_days` is how long the tenant has *after* it. No step is taken until a charge has been unpaid for the policy's `grace_days`.
- A **case** is one run of a lease through those steps, and its first notice opens it. It closes as `paid` when nothing is owed, or as `cured` when the sum that its latest notice named has been met but something else is still owed. It closes as `moved_out` or `sold` if the lease ends first.
- A lockout or a lien step **lapses** when it stops counting, because the case has gone back to its notices. The tenant is let in, and staff have to take that step again. It stays in the history, with `is_lapsed` true.
- A **waiver** forgives some of a charge. A **reversal** undoes a payment, such as a check that bounced.
- **Staff** are the managers and the owner.

## Trying it
You need Stet, Postgres 14 or later, and curl 7.82 or later. Run these lines in bash, from the project's folder. They build the server, start it on a development database that's kept in data/, and wait until it answers.

    stet build
    export OWNER_TOKEN=$(openssl rand -hex 16)
    kit/bin/with-database tmp/main > server.log 2>&1 &
    curl -s --retry 60 --retry-delay 1 --retry-connrefused 127.0.0.1:8080/healthz; echo

In the same shell, sign in as the owner, set a policy, and rent out a unit from ten days ago. The ids here are those of a new database.

    api() { curl -s "127.0.0.1:8080$1" -H "Authorization: Bearer $OWNER_TOKEN" "${@:2}"; echo; }

    api /policy -X PUT --json '{
      "grace_days": 5,
      "notices": [{"name": "Late notice", "wait_days": 10}, {"name": "Final notice", "wait_days": 14}],
      "lockout_wait_days": 7,
      "lien_steps": [{"name": "Lien filed", "wait_days": 30}],
      "payment_order": ["late_fee", "rent", "lien_fee", "other"]}'
    api /units --json '{"label": "A1", "rent_cents": 10000}'
    api /tenants --json '{"name": "Ann Lee", "address": "2 Elm Road"}'
    ten_days_ago=$(date -d '10 days ago' +%F 2> /dev/null || date -v-10d +%F)
    api /leases --json '{"unit_id": 1, "tenant_id": 2, "starts_on": "'$ten_days_ago'"}'

The desk's daily job is to ask which leases are due for a step, take those steps, and record payments.

    api /due                                         # A1 is due its late notice.
    api /leases/1/steps --json '{"number": 1}'       # The notice went out today, and opens a case.
    api /leases/1/steps --json '{"number": 2}'       # This is too soon, and gets still_waiting.
    api /leases/1/payments --json '{"cents": 12000}' # This closes the case, and leaves $20 of credit.
    kill $!                                          # This stops the server.

## Running it on your own database
Run tmp/main with these environment variables. It makes its own tables, and any number of copies can share the database.

| Variable | What it's for |
|-|-|
| `DATABASE_URL` | It names the database, as in `postgres://user@localhost/desk`. |
| `OWNER_TOKEN` | The owner signs in with it. It has to have at least 16 bytes. |
| `TIME_ZONE` | Days are counted in this zone, such as `America/Chicago`. It's UTC if it isn't set. |
| `HOST`, `PORT` | The server listens there. They're 127.0.0.1 and 8080 if they aren't set. |
| `HOSTS` | It lists any names that the server should answer to. |

## Routes
Send a token as `Authorization: Bearer …`. "Own" means staff, or the tenant whose it is, and another tenant gets 404.

| Route | Who | Body or result |
|-|-|-|
| `GET /me` | Anyone signed in | Their id, name and role |
| `GET, POST /managers` | Owner | `name` |
| `POST, DELETE /accounts/:id/token` | Staff, for someone of a lower rank | Replaces or revokes a token. A new one is shown once. Revoking a manager's also ends each tenant's current token that they handed out, and replacing it doesn't. Every revocation returns `signed_out`, which has those tenants' ids, lowest first |
| `PUT /policy`, `GET /policy` | Owner, staff | The policy, as in the example above |
| `POST /tenants`, `PUT /tenants/:id` | Staff | `name`, `address` |
| `GET /tenants`, `/tenants/:id` | Own | |
| `POST /units`, `GET /units?vacant=` | Staff | `label`, `rent_cents`. A label is shown as entered. It gets 409 `label_taken` if it matches another but for the case of A to Z, or spaces at either end |
| `POST /leases` | Staff | `unit_id`, `tenant_id`, and optionally `starts_on` and `rent_cents` |
| `GET /leases?tenant_id=&unit_id=`, `/leases/:id` | Own | Balance, credit, `is_locked_out`, last notice, and the next step with its first day |
| `GET /due` | Staff | The same, for each lease whose next step may be taken today |
| `POST /leases/:id/charges` | Staff | `kind` (`late_fee`, `lien_fee` or `other`), `cents`, and optionally `memo`. Rent is charged by itself |
| `POST /leases/:id/charges/:charge_id/waive` | Staff, but only the owner for rent | `cents`, `reason`. Forgives that much for good, and returns the charge with its total `waived_cents`. More than its `unpaid_cents` gets 409 `wrong_amount`, so to waive what has been paid, first reverse that payment |
| `POST /leases/:id/payments` | Staff | `cents`, and optionally `memo`. Returns a receipt with each charge's share |
| `POST /leases/:id/payments/:payment_id/refund` | Staff | `cents`, which has to be that payment's `credit_cents` |
| `POST /leases/:id/payments/:payment_id/reverse` | Staff | `reason`. Undoes the whole payment, and returns its receipt. A second try gets 409 `already_reversed` |
| `POST /leases/:id/steps` | Staff | `number`, which has to be the lease's `next_step_number` |
| `POST /leases/:id/steps/:step_id/mailed` | Staff, but only the owner for an earlier day | `mailed_on`. Records or replaces a notice's mailing day, and returns the step. A lockout, a lien step or a sale gets 409 `not_a_notice` |
| `POST /leases/:id/move-out` | Staff | Ends the lease today. It takes no body or `{}`, and any other gets 400. While it's locked out only the owner may, and a manager gets 403 |
| `GET /leases/:id/charges`, `/payments`, `/payments/:payment_id`, `/waivers`, `/steps` | Own | The lease's history, oldest first |
| `GET /healthz` | Anyone | 200 while the server is up, even if the database isn't |

A list is `{"items": […], "next": …}`, with up to 200 items. Pass `next` as `?after=` for more, or `?limit=` for fewer. An error is `{"error": …}`, and a 409 also has a `code`. **Send an `idempotency-key` header with a payment, a fee, a waiver or a reversal,** so that a retry within a day gets the first reply, and doesn't record it again. A `reason` has 1 to 1,000 characters, and can't be blank.

## Meeting a notice's sum
Each step shows the balance as it was taken, its `balance_cents`, which never changes. The sum to meet is that of the case's latest *notice*. A lockout's, a lien step's or a sale's decides nothing. These count toward it, whatever steps came in between:
- Payments recorded after that notice and not reversed, less what was refunded of them, whichever charges they went to. One counts even if it makes good an earlier check that bounced.
- Waivers recorded after that notice, on charges that were added before it.

Once they meet it, the case closes and any lockout is lifted. Its `case_status` is then `paid` if nothing is owed, and otherwise `cured`.

## Recording a mailing day
A notice's wait counts from its `taken_on`, unless staff record the day that it was really mailed. It then counts from `mailed_on`. Taking a step, `next_step_on` and the due list all follow that, and `last_notice_on` shows it for the lease's last notice. The step shows `mailed_on` and `mailing_recorded_by`, which are null until then. Sending another day replaces it. That works on any notice, even in a closed case or on an ended lease, and changes nothing about what's owed or the notice's sum.

A day gets 409 `bad_mailing_day` if it's before the notice's `taken_on`, or after today, whoever sends it. Otherwise, only the owner may replace a recorded day with an earlier one, and a manager gets 403.

In an open case, a day for the policy's last notice is accepted even if it puts the lockout inside that notice's wait. The lockout and any lien steps then lapse at once, for good, and the tenant is let in. Staff take them again, each with its whole wait. A day that leaves the wait whole lapses nothing.

**A clash between two notices, or any clash in a closed case, gets 409 `bad_mailing_day`.** A day clashes if it would put a step inside the wait of the step before it. A lapsed step is left out, and the next notice goes by its own mailing day. Say that a notice with a 10-day wait was recorded on January 7, and the next notice on January 19. January 8 is then accepted, and January 9 isn't. So record a late postmark before the next notice, and before the sale.

## Reversing a payment
A reversal undoes a whole payment, such as a check that bounced. The payment stays in the history, with `reversed_on`, `reversed_by` and `reversal_reason`, and its receipt still lists its shares. Each share is owed again on its own charge, with the original due date. The payment's credit becomes 0, and any part that was refunded becomes an `other` charge, due today. Other payments' shares don't move, and their credit then pays what's owed.

If that leaves the latest notice's sum unmet, the lease is active, and its latest case is `paid` or `cured`, that case is `open` again, under its own policy. Its notices stand. Any lockout and lien steps lapse. Staff take them again from the lockout, each with its whole wait. No other case reopens, and a sale or a move-out stands.

A case reopens only through the 60th day after the day that it last closed. After that it stays closed, and what's owed starts again from the first notice.

## Upgrading
Stop every copy of the older build first. A build from before cases went by their latest notice's sum doesn't keep today's rules, and won't start again on an upgraded database.
- An open case is cured at the upgrade if its latest notice's sum is already met. Its 60 days for reopening count from the day of the upgrade, in UTC. Closed cases stay as they are, and count theirs from the day that they closed.
- Rows that were saved before each lease numbered its own keep their ids.
- Older notices have no mailing day, and can be given one.
- A case that closed before reversals were added never reopens. If its payment is reversed, what's owed starts again from the first notice.
- Where a charge and a notice from before waivers were added share a day, the charge is treated as added first. So waiving it counts toward that notice's sum.

A database from before cases could be `cured` also gets these:
- Its records have only the day of a payment or a notice. If both are on the same day, the payment counts as after the notice where the notice's sum shows that it was. Where that can't tell, the payment is treated as before the notice, and doesn't count toward its sum.
- Its tokens keep working, even once the manager who handed them out is revoked, since nothing recorded who that was. To end one, replace or revoke that tenant's token.
- Units whose labels differ only in case or in spaces at their ends, such as "A1" and "a1", all keep working.

## What's proved, and what's tested
In short, it's proved that the decision to take a step never cuts a wait short, going by the days that it's given, and that the split of a payment loses no cent. Postgres checks the saved rows as they change. Everything else is only tested, including who may do what and changes that come at the same moment.

**These are proved, for every input:**
- The function that allows a step (src/arrears.stet) allows a lockout only after each of the policy's notices, in order and with its whole wait. A lien step also waits for the lockout, and the sale for each lien step. It allows nothing when nothing is owed or nothing is past its grace, and always allows the next step once that's due. For the waits between steps already taken, the proof relies on a check of the saved history, which runs on every call.
- The function that fits a mailing day into a case (src/arrears.stet) leaves the case as it is exactly when each step would still come after the whole wait of the one before. Otherwise it has the lockout lapse exactly when the case is open, the day is for the policy's last notice, and the notices keep their waits. So in an open case it never refuses to move that notice later. That the day is from `taken_on` through today isn't proved.
- The function that splits a payment (src/split.stet) gives each cent to a charge or to credit, and no charge more than is owed on it. A charge gets nothing until those ahead of it in the owner's order are paid off.
- What that split leaves owing is the balance less the payment. It leaves no debt exactly when the payment covers the balance.
- The functions that charge rent, reopen a case and end a lease (src/rent.stet, src/cases.stet and src/tenancy.stet) are only called for a lease that was read as active.

**A wait is only as right as the days that staff recorded.** If a notice was mailed late, and its postmark was never recorded, was refused or was replaced by the owner with an earlier day, the tenant may get less than the whole wait. A postmark that's refused for a clash between two notices doesn't lift a lockout, or stop a lien or a sale.

The proofs stop at SQL, and at the calendar. So these aren't proved, and are left to the checks and tests below:
- That those functions are given the right rows and today's date, and that their answers are saved.
- That a notice's wait counts from its mailing day, that the lockout and the lien steps are the ones that lapse, and that lapsed steps are left out.
- That paying in full, or meeting a notice's sum, closes a case.
- What a reversal or a waiver does, including the 60 days for reopening.
- Who may replace a mailing day.

**These are checked as the server runs.** Postgres refuses a commit that breaks one of these, whichever route or job made it (src/database_rules.stet):
- A policy goes from its notices to one lockout, its lien steps and one sale, and never changes once it's saved.
- A step follows the one before it, which mustn't have lapsed, and its wait, which counts from any mailing day. It needs an unpaid charge that's past its grace. It's never deleted or changed, except that a lockout or a lien step may lapse, for good and with every step after it, and a notice's mailing day may be recorded or replaced.
- A mailing day isn't before its notice's `taken_on`, and puts no step that hasn't lapsed inside the wait of the one before. One that replaces a later day is recorded as the owner's.
- A case is open only while something is owed and its lease is active, and is closed as paid only if nothing is owed. A sale, its case's closing and the end of its lease are saved together. An ended lease stays that way.
- A closed case stays closed, unless it's the lease's latest and was paid or cured since reversals were added. It then reopens only with its notice's sum unmet, its lockout and lien steps lapsed, and no reversal dated more than 60 days after it closed.
- A payment or a waiver records its lease's latest step, and a step its latest charge. A case can't be open while the payments and waivers that count meet its latest notice's sum, even if a saved payment is edited by hand. It's closed as cured only if they do and something is still owed.
- Every cent of a charge is unpaid, waived, or paid by a payment that stands. Each payment that stands adds up, and a reversed one has no credit and never changes again. No credit sits beside an unpaid charge.
- No charge, payment, share or waiver is deleted, and no share or waiver is changed.
- Rent is charged once for each month, for the lease's amount and on its day. No month is skipped over, and none is charged after the lease ends.
- A unit has one active lease, which doesn't start before the last one ended. A new unit's label differs from every other by more than the case of A to Z, or spaces at its ends.

Most of those look at a row only as it's added or closed. They don't check rows from an earlier release, or a charge's amount and day if someone edits those by hand.

The server also checks that a case's saved history kept its waits, before it adds a step or a mailing day.

**These are only tested:**
- **Changes at the same moment.** A payment in full is overlapped with the first notice, the lockout, a lien step and the sale, in both orders. So is a payment of the named sum, with later steps, and the rent job, with a payment, a move-out and a sale. A reversal is overlapped with another, a refund, a fee and a sale, and a waiver with a payment and a lockout. A mailing day is overlapped with the next notice, the lockout, a lien step, the sale, and another mailing day. An edit of a saved payment is overlapped with a new one. Two spellings of a label are sent at once (src/races.tests). test/race.py races two real servers.
- **The due list and `is_locked_out`,** which SQL works out a second time. They're compared with a plain model at every stage of a case (src/model/). So are the order in which saved charges are paid, refunds, move-outs, mailing days and the steps that they lapse, that a reversal charges for its refund and reopens a case when it should, and that rent is charged when it falls due.
- **Who may see and do what,** on every route (src/main.tests), and that only the owner waives rent (src/waivers.tests) or moves a mailing day earlier (src/model/).
- **That no change to a lease ignores a field in its body** (src/bodies.tests).
- **That a manager can't record a move-out during a lockout,** even one that's being saved at that moment (src/model/ and src/races.tests).
- **That nothing is saved with a token once it's revoked or replaced,** even by a request that had begun, and **that a manager's revocation ends the tokens they handed out,** even one that they were handing out then (src/accounts.tests, src/races.tests and test/race.py).
- **That a tenant's replies don't depend on another tenant's account,** even through a refusal, a page's `next` or an id (src/access.tests). That leaves out how long a reply takes, and the ids of accounts and leases, which do show how many came before (NOTES.md).
- **The upgrade** of older cases, notices, charges, tokens and labels (src/upgrades/).

To run all of it, use `stet prove --thorough`, and then `stet test --thorough --scripts`. The scripts in test/ need Python 3 and psql. NOTES.md has the rules that must always hold and the finer ones, and AGENTS.md says how to change the code.
