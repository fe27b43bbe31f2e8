#!/usr/bin/env python3
"""Two copies of the server share a database. One takes a lien step as the other is paid in full."""
import sys
from concurrent.futures import ThreadPoolExecutor

sys.dont_write_bytecode = True
import desk

with desk.running() as first, desk.running(1) as second, ThreadPoolExecutor(2) as pool:
    first.call("PUT", "/policy", desk.POLICY)
    ids = [first.new_lease(f"A{n}", days_ago=45) for n in range(100)]

    # Each has had its notice and its lockout, so its lien step is due.
    desk.sql("""
        insert into arrears_case (lease_id, policy_id) select id, 1 from lease;
        insert into step_taken
          (lease_id, case_id, policy_id, number, taken_on, balance_cents, address, taken_by)
        select lease_id, id, 1, number, current_date - 50 + 15 * number, 10000, '1 Elm', 1
        from arrears_case, generate_series(1, 2) number order by number
    """)
    assert len(second.call("GET", "/due")["items"]) == len(ids)

    steps_taken = 0
    for id in ids:
        lease = f"/leases/{id}"
        step = pool.submit(first.send, "POST", f"{lease}/steps", {"number": 3})
        payment = pool.submit(second.call, "POST", f"{lease}/payments", {"cents": 20000})
        (status, reply), _ = step.result(), payment.result()

        if status == 201:
            assert reply["balance_cents"] == 20000, reply
            steps_taken += 1
        else:
            assert (status, reply["code"]) == (409, "nothing_owed"), reply

        standing = first.call("GET", lease)
        assert standing["balance_cents"] == standing["credit_cents"] == 0, standing
        assert not standing["is_locked_out"] and standing["next_step"] is None, standing
        history = first.call("GET", f"{lease}/steps")["items"]
        assert [each["case_status"] for each in history] == ["paid"] * (3 if status == 201 else 2)

    assert second.call("GET", "/due")["items"] == []
    print(f"the step came first in {steps_taken} of {len(ids)} races")
