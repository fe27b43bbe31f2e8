# Notes

## Open questions for the owner
- **Should a change of policy reach cases that are already open?** Today it doesn't. A case keeps the steps and waits that were in force at its first notice, so a deadline that a tenant was given never moves. A new payment order applies to every lease at once.
- **Is "in full" the whole balance, or only what the notices named?** Today it's the whole balance, including rent that fell due after the notices. Anything less leaves the case open.
- **Does the day that a notice is sent count toward its wait?** Today it doesn't. A notice sent on March 1 with a 10-day wait allows the next step on March 12.
- **Who sends the notices?** Today a manager does, and records it that day. The service sends no mail.
- **How is a mistake or a bounced check undone?** Today nothing is edited or deleted. A manager offsets a payment with a charge, or a charge with a payment, and a case that was closed starts again from its first notice.

## Rules that must always hold
1. I'm never locked out until every required notice has gone out, in order, and each one's waiting period has passed. The same goes for each lien step, and for the sale.
2. Every cent that I pay goes to one of my charges or stays mine as credit, and no charge takes more than is owed on it.
3. A partial payment goes to my charges in the owner's order.
4. Once I've paid in full, my lockout is lifted and no further step is taken, even if a manager was taking one at that moment.
5. I'm charged each month's rent once, and my unit isn't rented to anyone else.
6. No other tenant sees my account. Only staff change it, and only the owner sets the policy.
