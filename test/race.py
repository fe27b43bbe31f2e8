#!/usr/bin/env python3
"""Two copies of the server share a database, and race each other over the same leases."""
import datetime
import sys
import time
from concurrent.futures import ThreadPoolExecutor

sys.dont_write_bytecode = True
import desk

RACES = 100
SALE = 4  # The policy's steps are a notice, the lockout, a lien step and the sale.
BALANCE = 30000  # A lease that began 75 days ago owes three months.


def add_steps(ids, count):
    """Gives each lease its first steps, long enough ago that the next is due."""
    desk.sql(f"""
        insert into arrears_case (lease_id, policy_id) select unnest(array{ids}), 1 where {count} > 0;
        insert into step_taken
          (lease_id, case_id, policy_id, number, taken_on, balance_cents, address, taken_by,
            last_charge_id)
        select lease_id, id, 1, number, current_date - 80 + 13 * number, 10000, '1 Elm', 1,
          (select max(id) from charge where lease_id = arrears_case.lease_id)
        from arrears_case, generate_series(1, {count}) number
        where lease_id = any(array{ids}) order by number
    """)


def case_statuses(server, id):
    return [each["case_status"] for each in server.call("GET", f"/leases/{id}/steps")["items"]]


def race_step_and_payment(first, second, pool, number):
    """One copy takes a step as the other is paid in full."""
    ids = [first.new_lease(f"{number}-{n}", days_ago=75) for n in range(RACES)]
    add_steps(ids, number - 1)
    assert [each["next_step_number"] for each in second.call("GET", "/due")["items"]] == [number] * RACES

    steps_taken = 0
    for id in ids:
        lease = f"/leases/{id}"
        step = pool.submit(first.send, "POST", f"{lease}/steps", {"number": number})
        payment = pool.submit(second.call, "POST", f"{lease}/payments", {"cents": BALANCE})
        (status, reply), _ = step.result(), payment.result()

        is_taken = status == 201
        if is_taken:
            assert reply["balance_cents"] == BALANCE, reply
            steps_taken += 1
        else:
            assert (status, reply["code"]) == (409, "nothing_owed"), reply

        is_sold = is_taken and number == SALE
        standing = first.call("GET", lease)
        assert standing["balance_cents"] == standing["credit_cents"] == 0, standing
        assert not standing["is_locked_out"] and standing["next_step"] is None, standing
        assert (standing["ended_on"] is not None) == is_sold, standing
        assert case_statuses(first, id) == ["sold" if is_sold else "paid"] * (number - 1 + is_taken)

    assert second.call("GET", "/due")["items"] == []
    print(f"step {number} came first in {steps_taken} of {RACES} races")


def race_reversals(first, second, pool):
    """Both copies reverse the check that closed a case, as its credit is refunded and a sale is tried."""
    ids = [first.new_lease(f"bounced-{n}", days_ago=75) for n in range(RACES)]
    add_steps(ids, SALE - 1)

    for id in ids:
        lease = f"/leases/{id}"
        check = first.call("POST", f"{lease}/payments", {"cents": BALANCE + 500})["payment"]
        path = f"{lease}/payments/{check['id']}"
        sent = [
            pool.submit(first.send, "POST", f"{path}/reverse", {"reason": "Bounced"}),
            pool.submit(second.send, "POST", f"{path}/refund", {"cents": 500}),
            pool.submit(second.send, "POST", f"{path}/reverse", {"reason": "Bounced"}),
            pool.submit(first.send, "POST", f"{lease}/steps", {"number": SALE}),
        ]
        one, refund, other, sale = (each.result()[0] for each in sent)
        assert sorted([one, other]) == [200, 409] and sale == 409, (one, other, sale)

        standing = first.call("GET", lease)
        assert standing["balance_cents"] == BALANCE + {200: 500, 409: 0}[refund], standing
        assert not standing["is_locked_out"] and standing["next_step_kind"] == "lockout", standing


def race_mailings(first, second, pool):
    """One copy records that a notice wasn't mailed until today, as the other takes the lockout."""
    ids = [first.new_lease(f"mailed-{n}", days_ago=75) for n in range(RACES)]
    add_steps(ids, 1)
    today = str(datetime.datetime.now(datetime.timezone.utc).date())

    for id in ids:
        lease = f"/leases/{id}"
        sent = [
            pool.submit(first.send, "POST", f"{lease}/steps/{id}000000001/mailed", {"mailed_on": today}),
            pool.submit(second.send, "POST", f"{lease}/steps", {"number": 2}),
        ]
        (mailing, _), (status, step) = (each.result() for each in sent)
        assert mailing == 200 and (status == 201 or step["code"] == "still_waiting"), (mailing, step)

        standing = first.call("GET", lease)
        assert standing["last_notice_on"] == today and not standing["is_locked_out"], standing
        lapsed = [each["is_lapsed"] for each in first.call("GET", f"{lease}/steps")["items"]]
        assert lapsed == ([False, True] if status == 201 else [False]), lapsed


def race_rent_jobs(servers, pool):
    """Both copies' jobs catch up on two months' rent, as each lease is paid, emptied or sold."""
    first_id = servers[0].new_lease("last", days_ago=0) + 1
    ids = list(range(first_id, first_id + RACES))
    desk.sql(f"""
        with added as (
          insert into unit (label, rent_cents)
          select 'rent-' || n, 10000 from generate_series(1, {RACES}) n returning id)
        insert into lease (unit_id, tenant_id, rent_cents, starts_on, months_charged)
        select id, 2, 10000, current_date - 75, 1 from added;
        insert into charge (lease_id, kind, cents, unpaid_cents, due_on, rent_month)
        select id, 'rent', 10000, 10000, starts_on, 0 from lease where id >= {first_id}
    """)
    add_steps(ids, SALE - 1)

    # Each has its path, its body, and the case's status and the balance that it should leave.
    changes = [
        ("payments", {"cents": BALANCE}, "paid", 0),
        ("move-out", None, "moved_out", BALANCE),
        ("steps", {"number": SALE}, "sold", BALANCE),
    ]

    def change(id):
        path, body, _, _ = changes[id % 3]
        servers[id % 2].call("POST", f"/leases/{id}/{path}", body)

    # The requests start once a job has reached the first lease.
    desk.sql(f"update lease set next_rent_at = now() where id >= {first_id}")
    deadline = time.monotonic() + 60
    while servers[0].call("GET", f"/leases/{first_id}")["balance_cents"] != BALANCE:
        assert time.monotonic() < deadline, "no job charged the rent"
    list(pool.map(change, ids))

    for id in ids:
        _, _, status, balance = changes[id % 3]
        charges = servers[0].call("GET", f"/leases/{id}/charges")["items"]
        assert len(charges) == 3 and sum(each["unpaid_cents"] for each in charges) == balance, charges
        assert set(case_statuses(servers[0], id)) == {status}


def race_revocation(first, second, pool):
    """One copy revokes a manager's token, as they keep the other busy with payments."""
    lease = f"/leases/{first.new_lease('revoked', days_ago=0)}"
    token_path = f"/accounts/{first.call('POST', '/managers', {'name': 'Meg'})['id']}/token"
    token = first.call("POST", token_path)["token"]
    deadline = time.monotonic() + 60

    def cents_paid():
        return 10000 - first.call("GET", lease)["balance_cents"]

    def pay_until_refused():
        paid = 0
        while (status := second.send("POST", f"{lease}/payments", {"cents": 1}, token)[0]) == 201:
            assert time.monotonic() < deadline, "the token still works"
            paid += 1
        assert status == 401, status
        return paid

    payers = [pool.submit(pay_until_refused) for _ in range(8)]
    while cents_paid() < RACES:
        assert time.monotonic() < deadline, "the payments weren't saved"
    first.call("DELETE", token_path)
    paid_by_then = cents_paid()
    assert sum(payer.result() for payer in payers) == paid_by_then == cents_paid()


def race_hand_outs(first, second, pool):
    """One copy revokes Meg's token, as she and Ned keep the other busy handing out tenants'."""
    meg, ned = (first.call("POST", "/managers", {"name": name})["id"] for name in ["Meg", "Ned"])
    tenants = [first.call("POST", "/tenants", {"name": "T", "address": "1 Elm"})["id"] for _ in range(6)]
    neds = first.call("POST", f"/accounts/{ned}/token")["token"]

    def hand_out(id, giver_token):
        return second.send("POST", f"/accounts/{id}/token", token=giver_token)

    def works(reply):
        return first.send("GET", "/me", token=reply["token"])[0] == 200

    for _ in range(RACES):
        megs = first.call("POST", f"/accounts/{meg}/token")["token"]
        by_meg = [hand_out(id, megs) for id in tenants]
        sent = [pool.submit(hand_out, id, token) for id, token in zip(tenants, [megs, neds] * 3)]
        signed_out = first.call("DELETE", f"/accounts/{meg}/token")["signed_out"]
        replies = [each.result() for each in sent]

        assert set(tenants[::2]) <= set(signed_out), signed_out
        assert all(status == 401 or not works(reply) for status, reply in by_meg + replies[::2])
        assert all(works(reply) for _, reply in replies[1::2])


with desk.running() as first, desk.running(1) as second, ThreadPoolExecutor(8) as pool:
    first.call("PUT", "/policy", desk.POLICY)
    for number in range(1, SALE + 1):
        race_step_and_payment(first, second, pool, number)
    race_reversals(first, second, pool)
    race_mailings(first, second, pool)
    race_rent_jobs([first, second], pool)
    race_revocation(first, second, pool)
    race_hand_outs(first, second, pool)
