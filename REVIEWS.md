# Reviews

## 2027-01-06, at 44c5c8a
**No bug found.**

### What was tried
All of it ran against the built server on Postgres. Days were made to pass by moving the saved dates back.
- 17,250 random steps, payments, fees, waivers, refunds, reversals, mailing days and move-outs, over 337 days with changing policies, including waits of 0. Balances, cases, lockouts, next steps and the due list all matched a separate model.
- Odd dates, amounts, ids, text, paging and idempotency keys. A stranger, a tenant asking for another's account, and a manager changing another's token. A mailing day's limits in time zones 14 hours ahead of UTC and 11 behind.
- On two servers, a lockout raced with a mailing day and with a payment in full, 75 times each. Both orders came up. The lockout and the day that forbids it were never both saved, and nobody who paid stayed locked out.
- 1,500 payments, each sent to both servers under one key, while one server was killed three times. Each was recorded once.
- 10,000 leases. A page of the due list took under half a second, and charging them all rent on one day took 32 seconds.
- An upgrade of 150 leases, made by the real build from before cases could be `cured`. It cured just the 47 whose sums were met. Their older notices took mailing days, and their older payments could be reversed.

### For the owner to decide
Each of these follows README.md and NOTES.md, and could hurt a tenant. They use README.md's example policy and $100 of rent, worst first.
1. **A sale can go ahead after a postmark shows that the lockout came too soon.** The lockout is taken 15 days after the final notice was recorded. The receipt then shows that the notice was mailed 2 days late, so the tenant had 12 of their 14 days. That day gets 409 `bad_mailing_day`, even from the owner, and isn't saved. The tenant stays locked out, and the lien and the sale are each allowed on their first day. Should such a postmark stop the case? This is the open question in NOTES.md.
2. **A manager can bring a lockout forward by replacing a mailing day, and the owner can't put it back.** The final notice was recorded 15 days ago, and the owner records that it was mailed 5 days ago, so the lockout gets 409 `still_waiting`. A manager replaces that day with the notice's `taken_on`, and locks the tenant out at once. The owner's day now gets 409 `bad_mailing_day`. The step shows the manager's id, but not that it ever had another day. Should replaced days be kept, or only the owner move one earlier?
3. **A reversal brings back notices of any age.** A tenant pays $1,200 on the day of their final notice. It's reversed 300 days later, and they can be locked out that day for $1,100, on notices that named $100. Should notices expire?
4. **Recording a wrongly reversed payment again may not lift the lockout.** A tenant pays their whole $100 after the final notice. It's reversed by mistake 20 days later, and a lockout names $200, with the next month's rent. Once the $100 is recorded again, as NOTES.md says to, they're still locked out, for rent that no notice named. Should staff be able to undo that?
