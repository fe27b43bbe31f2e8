# Reviews
The owner has settled every question from the reviews at 44c5c8a and 872cd2a. README.md and NOTES.md say what holds today.

## 2027-01-06, at 44c5c8a
**No bug found.**

### What was tried
All of it ran against the built server on Postgres. Days were made to pass by moving the saved dates back.
- 17,250 random steps, payments, fees, waivers, refunds, reversals, mailing days and move-outs, over 337 days with changing policies, including waits of 0. Balances, cases, lockouts, next steps and the due list all matched a separate model.
- Odd dates, amounts, ids, text, paging and idempotency keys. A stranger, a tenant asking for another's account, and a manager changing another's token. A mailing day's limits in time zones 14 hours ahead of UTC and 11 behind.
- On two servers, a lockout raced with a mailing day and with a payment in full, 75 times each. Both orders came up. The lockout and the day that forbids it were never both saved, and nobody who paid stayed locked out.
- 1,500 payments, each sent to both servers under one key, while one server was killed three times. Each was recorded once.
- 10,000 leases. A page of the due list took under half a second, and charging them all rent on one day took 32 seconds.
- An upgrade of 150 leases, made by the real build from before cases could be `cured`. It cured just the 47 whose sums were met. Their older notices took mailing days, and their older payments could be reversed.

### For the owner to decide
Each of these follows README.md and NOTES.md, and could hurt a tenant. They use README.md's example policy and $100 of rent, worst first.
1. **A sale can go ahead after a postmark shows that the lockout came too soon.** The lockout is taken 15 days after the final notice was recorded. The receipt then shows that the notice was mailed 2 days late, so the tenant had 12 of their 14 days. That day gets 409 `bad_mailing_day`, even from the owner, and isn't saved. The tenant stays locked out, and the lien and the sale are each allowed on their first day. Should such a postmark stop the case? This is the open question in NOTES.md.
2. **A manager can bring a lockout forward by replacing a mailing day, and the owner can't put it back.** The final notice was recorded 15 days ago, and the owner records that it was mailed 5 days ago, so the lockout gets 409 `still_waiting`. A manager replaces that day with the notice's `taken_on`, and locks the tenant out at once. The owner's day now gets 409 `bad_mailing_day`. The step shows the manager's id, but not that it ever had another day. Should replaced days be kept, or only the owner move one earlier?
3. **A reversal brings back notices of any age.** A tenant pays $1,200 on the day of their final notice. It's reversed 300 days later, and they can be locked out that day for $1,100, on notices that named $100. Should notices expire?
4. **Recording a wrongly reversed payment again may not lift the lockout.** A tenant pays their whole $100 after the final notice. It's reversed by mistake 20 days later, and a lockout names $200, with the next month's rent. Once the $100 is recorded again, as NOTES.md says to, they're still locked out, for rent that no notice named. Should staff be able to undo that?

## 2027-01-07, at 872cd2a
**No bug found.** This review looked where the last one didn't.

### What was tried
All of it ran against the built server on Postgres. Apart from the first, days were made to pass by moving the saved dates back.
- A real midnight in America/Halifax, as rent fell due on 400 leases with two servers. 300 lockouts, payments, move-outs and mailing days were sent from a second before it to a second after. Each went by the right day, and rent was charged once.
- A database that was unreachable for 30 seconds, silent for 40, and had 828 connections cut, some just after a commit. 2,240 changes were retried under their keys, and each was recorded once. Rent that fell due during the outage was charged afterward, and credit paid it.
- 15 years of history, loaded by SQL: 25,000 leases, 900,000 charges and 209,500 steps. Each list took under a second, and each change under a tenth of one.
- 56,000 requests from 40 callers at once on two servers, on a few leases, while tokens were replaced and revoked and the policy changed. There was no 5xx or deadlock, and the money added up. Once the managers were revoked, none of the 3,559 tokens that they'd handed out worked.
- 150 leases taken through the real builds from before reversals and from before mailing days, then this one, then a dump and restore, with 11,500 random changes along the way. Nothing shown was lost or changed by an upgrade or the restore, and each older build then refused to start.
- A payment's key sent again with a replaced token, a new OWNER_TOKEN, a tenant's token, on another lease, and after a reversal. None recorded it twice.

### For the owner to decide
These are besides the four above. None breaks README.md or NOTES.md. They use README.md's example policy and $100 of rent, worst first.
1. **Goods can be sold though every notice went to the wrong address.** Both notices are recorded to 1 Elm, and staff then correct the address to 9 Oak. The lockout, the lien and the sale are each allowed on their first day. Should a corrected address start the notices again?
2. **A tenant who pays all that their notices named can stay locked out, and be sold up.** This needs no mistake by staff. With each step on its first day, both notices name $100, and the lockout names $200, since the next rent fell due the day before. The tenant pays $100 that day, and stays locked out for rent that's still in its grace. The lien and the sale go ahead on their first days, with no notice for that rent. Should paying the last notice's sum be enough?
3. **A mistyped fee takes a tenant's credit, and a waiver can't give it back.** A tenant has $500 of credit, and a $20 fee is entered as $2,000. The credit pays it at once, so even the owner can waive only $1,500. The tenant's next rent goes unpaid, and they're due a late notice. It can be mended only by reversing their good payment, waiving the rest, and recording the payment again. Should staff be able to cancel a fee that has been paid?
4. **A move-out ignores a date that's sent with it.** `POST /leases/:id/move-out` with `{"ended_on": "2027-02-01"}` on January 7 gets 200, and ends the lease on January 7, for good. A payment with a field that it doesn't know gets 400. Should a move-out refuse one too?
5. **Making good a bounced check can close a case whose sum is still owed.** This one costs the business. A tenant owes $200 and pays $100 by check, and both notices name the other $100. The check is reversed, and they pay that $100 again. The case is `cured` with all of the named $100 unpaid, and staff start again from the first notice. Should a payment that replaces one from before the step count toward its sum?
