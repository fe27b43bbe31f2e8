# Notes

## Rules that must always hold
1. No lockout, lien step or sale comes until every step before it has been taken, in order, and has had its whole wait. A lapsed step never counts, and nor does a wait that a recorded mailing day cuts short, even if the next step was being taken as that day was recorded. A reversal never locks me out by itself.
2. While I've paid my whole balance, or the payments that stand and the waivers that count meet my latest notice's sum, that case stays closed: I'm not locked out, and it takes no further step, even if a manager was taking one at that moment. The whole balance includes rent that fell due after the notices, a reversed payment doesn't count, and a notice that was saved first becomes the latest.
3. Every cent is accounted for. Each cent of a payment that stands goes to one of my charges, or stays mine as credit until it's refunded. Each cent of a charge is unpaid, waived, or paid by a payment that stands, so no charge takes more than is owed on it. A reversal takes back exactly what its payment gave me, once, whatever else happens at that moment.
4. A partial payment goes to my charges in the owner's order.
5. I'm charged each month's rent once, and my unit isn't rented to anyone else.
6. No other tenant sees my account, or can tell that I was charged, paid or was sent a notice. Only staff change it, and only the owner sets the policy.
7. Once a manager's token has been revoked or replaced, nothing more is saved with it, even by a request that had already begun. Once it's revoked, no token that they're recorded as having handed out works, even one that they were handing out at that moment.
8. No manager ends my lease while I'm locked out, except by the sale.
9. Recording a mailing day never changes what I owe, a step's `taken_on`, the sum that it named, or what counts toward that sum. No manager moves a recorded mailing day earlier.
10. My lease is on the due list exactly when its next step may be taken.

## Other rules

### The policy and its steps
- There's no policy until the owner sets one, and no unit can be rented until then. It needs 1 to 50 notices and 1 to 50 lien steps, and each wait is 0 to 3,650 days. Nothing checks it against the law.
- An open case keeps the steps and waits that were in force at its first notice, so a new policy never moves a deadline that a tenant was given. A new payment order applies to every lease at once.
- A step's own day doesn't count toward its wait. A notice sent on March 1 with a 10-day wait allows the next step on March 12.
- No step is taken unless some unpaid charge is past the grace period, even in an open case. That pause doesn't lift a lockout.
- A step shows the tenant's address as it was that day, and a notice still counts if that's corrected afterward.
- A step adds no fee, so a manager who takes one can't make a payment in full fall short. Staff add fees separately.
- When a step and a payment arrive together, whichever locks the lease first goes first. If that's the step, it stays in the history, and the payment counts toward the latest notice's sum. A sale that came first stands, and the payment is taken too.
- Unless a reversal reopens a closed case, whatever is owed then or later starts again from the first notice, under the current policy. Its grace counts from the day that it fell due, so that notice may be due at once.
- A reopened case's waits count from its notices' own dates or mailing days, including the days that it was closed. So its next step's first day may be in the past.
- A mailing day can't be removed, and only the latest one is kept. If two notices were both mailed late, the later one's day may have to be recorded first.
- A lease's "last notice" is the last of the policy's notices that it was sent, even in an earlier case. The lockout and the lien steps are in its history.

### Money
- Rent is due monthly on the day that the lease started, or on the last day of a shorter month. It's fixed for the lease, and isn't prorated. A fee is due on the day that it's added.
- A balance that's shown can lack rent that has just fallen due, though a payment or a step always counts it. That lasts seconds, or once for each lease, as many hours as TIME_ZONE has been moved east.
- Among charges of one kind, the oldest is paid first.
- An overpayment is credit on that lease alone, and never pays the same tenant's debt on another. It pays later charges as they come, the oldest payment's first, until staff record its refund.
- Payments, reversals, waivers and steps are dated the day that they're recorded, and can't be backdated.
- A reversal or a waiver can't be undone. A payment that was reversed by mistake is recorded again, as a new one.
- When a payment's credit pays a charge that a reversal made owed again, that's a new share. So a receipt can list one charge twice.

### Starting and ending a lease
- A lease may start up to 366 days before or after today, but not before the unit's last lease ended. Past months are charged at once.
- A mistaken lease can only be ended, and even if it hadn't started, the unit's next lease can't start before that day.
- The sale ends the lease. Staff record its proceeds as a payment, and any surplus is the tenant's credit.
- A move-out is the staff's word that the unit is empty, so it needs no notices. It closes any case, and the debt stays. An ended lease still takes payments, fees, reversals and waivers, but no steps.
- A manager may record a move-out as soon as a payment has lifted the lockout, or a mailing day has lapsed it. It stands even if they then reverse that payment, since a check can bounce after the tenant has left.

### Tokens, ids and sizes
- Replacing or revoking a token ignores any body, since nothing should hold up a revocation.
- Revoking or replacing a manager's token first waits for any change of theirs that's being saved. A read that began up to 3 seconds earlier, with their token or one that they handed out, may still be answered.
- Accounts and leases are numbered 1, 2, 3 and so on, so a tenant can tell how many came before theirs.
- Each lease numbers its own charges, payments, waivers, cases and steps, so lease 12's first payment has the id 12000000001.
- A name has up to 200 characters, and an address or a memo up to 1,000. A request's body, including a whole policy, has up to 64 KiB.
- An amount is from one cent to $10,000,000.
