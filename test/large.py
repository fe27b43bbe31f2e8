#!/usr/bin/env python3
"""Runs the largest policy, a business of 10,000 leases, and a lease with thousands of entries."""
import sys
import time

sys.dont_write_bytecode = True
import desk

LEASES = 10_000
ENTRIES = 2_000
MOST_CENTS = 1_000_000_000
LONGEST_REASON = "\N{PACKAGE}" * 1000

# The first two leases have thousands of entries each.
MANY_FEES, MANY_CREDITS = 1, 2

# The rest owe $1 each. One in twenty is due its first notice, and the others have just had it.
DUE_A_NOTICE, LONGEST_POSTMARKED, LONGEST_SOLD, ONLY_READ = 20, 40, 60, 9000
PAID_THEN_REOPENED, MOVED_OUT, CURED = 9001, 9002, 9003


def timed(server, method, path, body=None):
    started = time.monotonic()
    reply = server.call(method, path, body)
    print(f"{time.monotonic() - started:6.3f} s  {method} {path[:50]}")
    return reply


def id_in(lease, position):
    """The id of a lease's first charge, payment, case or step, or its second, and so on."""
    return lease * 1_000_000_000 + position


def steps_of(server, lease):
    return server.call("GET", f"/leases/{lease}/steps")["items"]


def case_status(server, lease):
    return steps_of(server, lease)[0]["case_status"]


def reverse_first_payment(server, lease):
    path = f"/leases/{lease}/payments/{id_in(lease, 1)}/reverse"
    timed(server, "POST", path, {"reason": LONGEST_REASON})


def set_largest_policy(server):
    steps = [{"name": "n" * 200, "wait_days": 3650}] * 50
    largest = {**desk.POLICY, "notices": steps, "lien_steps": steps}
    timed(server, "PUT", "/policy", largest)
    assert timed(server, "GET", "/policy") == largest


def add_leases(server):
    """The tables aren't analyzed afterward, since the due list has to be quick even then."""
    assert [server.new_lease(label, days_ago=0) for label in "AB"] == [MANY_FEES, MANY_CREDITS]
    server.call("POST", f"/leases/{MANY_CREDITS}/payments", {"cents": 10000})
    desk.sql(f"""
        insert into unit (label, rent_cents) select n, 100 from generate_series(1, {LEASES}) n;
        insert into account (name, role, address)
        select n, 'tenant', '1 Elm' from generate_series(1, {LEASES}) n;
        insert into lease (unit_id, tenant_id, rent_cents, starts_on)
        select id, id + 1, 100, current_date + 30 from unit where id > 2;
        insert into charge (lease_id, kind, cents, unpaid_cents, due_on)
        select id, 'other', 100, 100, current_date - 20 from lease where id > 2;
        insert into charge (lease_id, kind, cents, unpaid_cents, due_on)
        select {MANY_FEES}, 'late_fee', 1000, 1000, current_date from generate_series(1, {ENTRIES});
        insert into payment (lease_id, cents, credit_cents, received_on, memo, recorded_by)
        select {MANY_CREDITS}, 1000, 1000, current_date, '', 1 from generate_series(1, {ENTRIES});
        insert into arrears_case (lease_id, policy_id)
        select id, 1 from lease where id > 2 and id % 20 <> 0;
        insert into step_taken
          (lease_id, case_id, policy_id, number, taken_on, balance_cents, address, taken_by,
            last_charge_id)
        select lease_id, id, 1, 1, current_date, 100, '1 Elm', 1,
          (select max(id) from charge where lease_id = arrears_case.lease_id)
        from arrears_case
    """)


def read_lists(server):
    due, after = [], ""
    while after is not None:
        page = timed(server, "GET", f"/due?after={after}")
        due += page["items"]
        after = page.get("next")
    assert len(due) == LEASES // 20

    for path in [
        "/leases",
        f"/leases?tenant_id={ONLY_READ + 1}",
        f"/leases/{ONLY_READ}",
        "/tenants",
        "/units?vacant=true",
    ]:
        timed(server, "GET", path)


def open_and_close_cases(server):
    """Each of these sets off the database's rules about cases, rent and units."""
    timed(server, "POST", f"/leases/{DUE_A_NOTICE}/steps", {"number": 1})

    timed(server, "POST", f"/leases/{PAID_THEN_REOPENED}/payments", {"cents": 100})
    assert case_status(server, PAID_THEN_REOPENED) == "paid"

    server.call("POST", f"/leases/{CURED}/charges", {"kind": "late_fee", "cents": 5})
    timed(server, "POST", f"/leases/{CURED}/payments", {"cents": 100})
    assert case_status(server, CURED) == "cured"

    ended = timed(server, "POST", f"/leases/{MOVED_OUT}/move-out")
    again = timed(server, "POST", "/leases", {"unit_id": ended["unit_id"], "tenant_id": 2})
    assert again["balance_cents"] == 100


def reopen_and_waive(server):
    """A case reopens, and is then waived a cent at a time until it's paid."""
    lease = PAID_THEN_REOPENED
    reverse_first_payment(server, lease)
    for _ in range(100):
        assert case_status(server, lease) == "open"
        waiver = {"cents": 1, "reason": LONGEST_REASON}
        server.call("POST", f"/leases/{lease}/charges/{id_in(lease, 1)}/waive", waiver)
    assert case_status(server, lease) == "paid"
    assert len(timed(server, "GET", f"/leases/{lease}/waivers")["items"]) == 100


def pay_many_fees(server):
    """One payment pays them all. Once it's reversed, a second one's credit pays them again."""
    lease = f"/leases/{MANY_FEES}"
    receipt = timed(server, "POST", f"{lease}/payments", {"cents": MOST_CENTS})
    assert len(receipt["allocations"]) == ENTRIES + 1
    assert receipt["payment"]["credit_cents"] == MOST_CENTS - ENTRIES * 1000 - 10000

    server.call("POST", f"{lease}/payments", {"cents": ENTRIES * 1000})
    reverse_first_payment(server, MANY_FEES)
    assert server.call("GET", lease)["balance_cents"] == 10000


def spend_many_credits(server):
    """One fee takes them all. The rent's payment is then reversed, and the fee's rest is waived."""
    lease = f"/leases/{MANY_CREDITS}"
    fee = timed(server, "POST", f"{lease}/charges", {"kind": "other", "cents": MOST_CENTS})
    assert fee["unpaid_cents"] == MOST_CENTS - ENTRIES * 1000

    reverse_first_payment(server, MANY_CREDITS)
    assert server.call("GET", lease)["balance_cents"] == fee["unpaid_cents"] + 10000

    waiver = {"cents": fee["unpaid_cents"], "reason": LONGEST_REASON}
    assert timed(server, "POST", f"{lease}/charges/{fee['id']}/waive", waiver)["unpaid_cents"] == 0


def add_longest_case(lease):
    """Gives a lease every step but the sale: 50 notices, the lockout and 50 lien steps."""
    desk.sql(f"""
        insert into charge (lease_id, kind, cents, unpaid_cents, due_on)
        values ({lease}, 'other', 100, 100, current_date - 103 * 3651);
        insert into arrears_case (lease_id, policy_id) values ({lease}, 1);
        insert into step_taken
          (lease_id, case_id, policy_id, number, taken_on, balance_cents, address, taken_by,
            last_charge_id)
        select {lease}, {id_in(lease, 1)}, 1, number, current_date - (102 - number) * 3651, 200,
          '1 Elm', 1, {id_in(lease, 2)}
        from generate_series(1, 101) number order by number
    """)


def lapse_longest_case(server):
    """A late postmark lapses the lockout and all 50 lien steps."""
    lease = LONGEST_POSTMARKED
    add_longest_case(lease)
    notice, lockout = steps_of(server, lease)[49:51]
    mailed = f"/leases/{lease}/steps/{notice['id']}/mailed"
    timed(server, "POST", mailed, {"mailed_on": lockout["taken_on"]})
    assert [each["is_lapsed"] for each in steps_of(server, lease)] == [False] * 50 + [True] * 51


def sell_longest_case(server):
    """After the sale, its first and its last notice get mailing days."""
    lease = LONGEST_SOLD
    add_longest_case(lease)
    timed(server, "POST", f"/leases/{lease}/steps", {"number": 102})
    history = steps_of(server, lease)
    for notice, following in [history[0:2], history[49:51]]:
        mailed = f"/leases/{lease}/steps/{notice['id']}/mailed"
        timed(server, "POST", mailed, {"mailed_on": notice["taken_on"]})
        status, refusal = server.send("POST", mailed, {"mailed_on": following["taken_on"]})
        assert (status, refusal["code"]) == (409, "bad_mailing_day"), refusal


def add_longest_label(server):
    timed(server, "POST", "/units", {"label": "\N{PACKAGE}" * 200, "rent_cents": 100})


def revoke_every_token(server):
    """One manager handed out every tenant's token."""
    manager = server.call("POST", "/managers", {"name": "Meg"})["id"]
    desk.sql(f"""
        update account set token_hash = sha256(id::text::bytea), token_given_by = {manager}
        where role = 'tenant'
    """)
    revoked = timed(server, "DELETE", f"/accounts/{manager}/token")
    assert revoked["signed_out"] == list(range(2, manager))


with desk.running() as server:
    set_largest_policy(server)
    add_leases(server)
    read_lists(server)
    open_and_close_cases(server)
    reopen_and_waive(server)
    pay_many_fees(server)
    spend_many_credits(server)
    lapse_longest_case(server)
    sell_longest_case(server)
    add_longest_label(server)
    revoke_every_token(server)
