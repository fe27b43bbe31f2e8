#!/usr/bin/env python3
"""Runs the largest policy, a business of 10,000 leases, and a lease with thousands of entries."""
import sys
import time

sys.dont_write_bytecode = True
import desk

LEASES = 10_000
ENTRIES = 2_000


def timed(server, method, path, body=None):
    started = time.monotonic()
    reply = server.call(method, path, body)
    print(f"{time.monotonic() - started:6.3f} s  {method} {path[:50]}")
    return reply


with desk.running() as server:
    steps = [{"name": "n" * 200, "wait_days": 3650}] * 50
    largest = {**desk.POLICY, "notices": steps, "lien_steps": steps}
    timed(server, "PUT", "/policy", largest)
    assert timed(server, "GET", "/policy") == largest

    many_fees, many_credits = server.new_lease("A", days_ago=0), server.new_lease("B", days_ago=0)
    server.call("POST", f"/leases/{many_credits}/payments", {"cents": 10000})

    # Every lease is overdue. One in twenty is due its first notice, and the rest have just had it.
    # The tables aren't analyzed, since the due list has to be quick even then.
    desk.sql(f"""
        insert into unit (label, rent_cents) select n, 100 from generate_series(1, {LEASES}) n;
        insert into account (name, role, address)
        select n, 'tenant', '1 Elm' from generate_series(1, {LEASES}) n;
        insert into lease (unit_id, tenant_id, rent_cents, starts_on)
        select id, id + 1, 100, current_date + 30 from unit where id > 2;
        insert into charge (lease_id, kind, cents, unpaid_cents, due_on)
        select id, 'other', 100, 100, current_date - 20 from lease where id > 2;
        insert into charge (lease_id, kind, cents, unpaid_cents, due_on)
        select {many_fees}, 'late_fee', 1000, 1000, current_date from generate_series(1, {ENTRIES});
        insert into payment (lease_id, cents, credit_cents, received_on, memo, recorded_by)
        select {many_credits}, 1000, 1000, current_date, '', 1 from generate_series(1, {ENTRIES});
        insert into arrears_case (lease_id, policy_id)
        select id, 1 from lease where id > 2 and id % 20 <> 0;
        insert into step_taken
          (lease_id, case_id, policy_id, number, taken_on, balance_cents, address, taken_by,
            last_charge_id)
        select lease_id, id, 1, 1, current_date, 100, '1 Elm', 1,
          (select max(id) from charge where lease_id = arrears_case.lease_id)
        from arrears_case
    """)

    due, after = [], ""
    while after is not None:
        page = timed(server, "GET", f"/due?after={after}")
        due += page["items"]
        after = page.get("next")
    assert len(due) == LEASES // 20

    timed(server, "POST", f"/leases/{due[0]['id']}/steps", {"number": 1})
    for path in ["/leases", "/leases?tenant_id=9000", "/leases/9000", "/tenants", "/units?vacant=true"]:
        timed(server, "GET", path)

    # Each of these sets off the database's rules about cases, rent and units.
    timed(server, "POST", "/leases/9001/payments", {"cents": 100})
    assert server.call("GET", "/leases/9001/steps")["items"][0]["case_status"] == "paid"
    server.call("POST", "/leases/9003/charges", {"kind": "late_fee", "cents": 5})
    timed(server, "POST", "/leases/9003/payments", {"cents": 100})
    assert server.call("GET", "/leases/9003/steps")["items"][0]["case_status"] == "cured"
    ended = timed(server, "POST", "/leases/9002/move-out")
    again = timed(server, "POST", "/leases", {"unit_id": ended["unit_id"], "tenant_id": 2})
    assert again["balance_cents"] == 100

    receipt = timed(server, "POST", f"/leases/{many_fees}/payments", {"cents": 1_000_000_000})
    assert len(receipt["allocations"]) == ENTRIES + 1
    assert receipt["payment"]["credit_cents"] == 1_000_000_000 - ENTRIES * 1000 - 10000

    fee = {"kind": "other", "cents": 1_000_000_000}
    charge = timed(server, "POST", f"/leases/{many_credits}/charges", fee)
    assert charge["unpaid_cents"] == 1_000_000_000 - ENTRIES * 1000

    # All of the first payment's shares are owed again, and a second payment's credit pays them.
    reason = "\N{PACKAGE}" * 1000
    server.call("POST", f"/leases/{many_fees}/payments", {"cents": ENTRIES * 1000})
    for lease, balance in [(many_fees, 10000), (many_credits, charge["unpaid_cents"] + 10000)]:
        first_payment = f"/leases/{lease}/payments/{lease}000000001"
        timed(server, "POST", f"{first_payment}/reverse", {"reason": reason})
        assert server.call("GET", f"/leases/{lease}")["balance_cents"] == balance

    waiver = {"cents": charge["unpaid_cents"], "reason": reason}
    waived = timed(server, "POST", f"/leases/{many_credits}/charges/{charge['id']}/waive", waiver)
    assert waived["unpaid_cents"] == 0

    # A case reopens, and is then waived a cent at a time until it's paid.
    timed(server, "POST", "/leases/9001/payments/9001000000001/reverse", {"reason": reason})
    for _ in range(100):
        assert server.call("GET", "/leases/9001/steps")["items"][0]["case_status"] == "open"
        server.call("POST", "/leases/9001/charges/9001000000001/waive", {"cents": 1, "reason": reason})
    assert server.call("GET", "/leases/9001/steps")["items"][0]["case_status"] == "paid"
    assert len(timed(server, "GET", "/leases/9001/waivers")["items"]) == 100

    # The two longest cases have had every step but the sale.
    longest, postmarked = due[1]["id"], due[2]["id"]
    for lease in [longest, postmarked]:
        desk.sql(f"""
            insert into charge (lease_id, kind, cents, unpaid_cents, due_on)
            values ({lease}, 'other', 100, 100, current_date - 103 * 3651);
            insert into arrears_case (lease_id, policy_id) values ({lease}, 1);
            insert into step_taken
              (lease_id, case_id, policy_id, number, taken_on, balance_cents, address, taken_by,
                last_charge_id)
            select {lease}, {lease}000000001, 1, number, current_date - (102 - number) * 3651, 200,
              '1 Elm', 1, {lease}000000002
            from generate_series(1, 101) number order by number
        """)

    # In one, a late postmark lapses the lockout and all 50 lien steps.
    path = f"/leases/{postmarked}/steps"
    notice, lockout = server.call("GET", path)["items"][49:51]
    timed(server, "POST", f"{path}/{notice['id']}/mailed", {"mailed_on": lockout["taken_on"]})
    lapsed = [each["is_lapsed"] for each in server.call("GET", path)["items"]]
    assert lapsed == [False] * 50 + [True] * 51

    # Once the other is sold, its notices get mailing days.
    timed(server, "POST", f"/leases/{longest}/steps", {"number": 102})
    history = server.call("GET", f"/leases/{longest}/steps")["items"]
    for notice, following in [history[0:2], history[49:51]]:
        mailed = f"/leases/{longest}/steps/{notice['id']}/mailed"
        timed(server, "POST", mailed, {"mailed_on": notice["taken_on"]})
        status, refusal = server.send("POST", mailed, {"mailed_on": following["taken_on"]})
        assert (status, refusal["code"]) == (409, "bad_mailing_day"), refusal

    timed(server, "POST", "/units", {"label": "\N{PACKAGE}" * 200, "rent_cents": 100})

    # One manager handed out every tenant's token.
    manager = server.call("POST", "/managers", {"name": "Meg"})["id"]
    desk.sql(f"""
        update account set token_hash = sha256(id::text::bytea), token_given_by = {manager}
        where role = 'tenant'
    """)
    revoked = timed(server, "DELETE", f"/accounts/{manager}/token")
    assert revoked["signed_out"] == list(range(2, manager))
