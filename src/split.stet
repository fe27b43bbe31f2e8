// How a payment is shared among a lease's unpaid charges.
import sql { Row }
import time { Date }
import ./fields { Cents }
import ./policy { ChargeKind, PaymentOrder }

// A charge that isn't fully paid.
pub data Debt is Row { id: Int, kind: ChargeKind, due_on: Date, unpaid_cents: Cents }

pub data Share { debt: Debt, cents: Int }

// Each debt has a share, which may be zero. What no debt needs is the tenant's credit.
pub data Split { shares: List<Share>, credit_cents: Int }

// What's still owed once the shares are paid. A case is closed as paid when this is empty.
pub fn Split.debts_left(self) -> List<Debt> {
  proved require every share in @shares { 0 <= share.cents <= share.debt.unpaid_cents }

  // A debt is left out only if it's paid off, and the rest are lower by just their shares.
  claim result.is_empty() == every share in @shares { is_paid_off(share) }
  claim every share in @shares {
    is_paid_off(share) or any left in result { is_rest_of(left, share) }
  }

  claim every left in result {
    any share in @shares { is_rest_of(left, share) }
  }

  claim total(result) == @shares.sum(share => share.debt.unpaid_cents - share.cents)

  @shares
    .filter(share => share.cents < share.debt.unpaid_cents)
    .map(share => Debt { ..share.debt, unpaid_cents: share.debt.unpaid_cents - share.cents })
}

// The owner's order decides between kinds. Within a kind, the oldest goes first.
spec fn goes_before(a: Debt, b: Debt, order: [ChargeKind]) -> Bool {
  if a.kind == b.kind {
    a.due_on.day_number() < b.due_on.day_number()
      or (a.due_on.day_number() == b.due_on.day_number() and a.id < b.id)
  } else {
    any at in 0..order.size { order[at] == a.kind and not order[..at].has(b.kind) }
  }
}

spec fn is_paid_off(share: Share) -> Bool { share.cents == share.debt.unpaid_cents }

spec fn is_rest_of(left: Debt, share: Share) -> Bool {
  left.id == share.debt.id
    and left.kind == share.debt.kind
    and left.due_on == share.debt.due_on
    and left.unpaid_cents == share.debt.unpaid_cents - share.cents
}

spec fn total(debts: [Debt]) -> Int { debts.sum(debt => debt.unpaid_cents) }

// A payment lowers the balance by just what was paid. So one that's a cent short leaves a debt, and
// one in full leaves none.
pub proof fn payment_lowers_balance(cents: Cents, debts: [Debt], order: PaymentOrder) {
  claim total(split(cents, debts, order).debts_left()) == max(total(debts) - cents, 0)
  claim split(cents, debts, order).debts_left().is_empty() == (cents >= total(debts))

  shares = split(cents, debts, order).shares
  permutation_sum(shares.map(share => share.debt), debts, debt => debt.unpaid_cents)
}

pub fn split(cents: Cents, debts: [Debt], order: PaymentOrder) -> Split {
  claim is_permutation(result.shares.map(share => share.debt), debts)

  // Every cent is accounted for, and no charge takes more than is owed on it.
  claim result.shares.sum(share => share.cents) + result.credit_cents == cents
  claim result.credit_cents >= 0
  claim every share in result.shares { 0 <= share.cents <= share.debt.unpaid_cents }

  // A charge gets nothing until all that go before it are paid off.
  claim every first in result.shares {
    every later in result.shares {
      if goes_before(first.debt, later.debt, order) and later.cents > 0 { is_paid_off(first) }
    }
  }

  // Money never sits as credit while a charge is unpaid, and paying the balance leaves no debt.
  claim if result.credit_cents > 0 {
    every share in result.shares { is_paid_off(share) }
  }

  claim if cents >= debts.sum(debt => debt.unpaid_cents) {
    every share in result.shares { is_paid_off(share) }
  }

  queue = debts.sorted_by(debt => (rank(debt.kind, order), debt.due_on.day_number(), debt.id))
  var shares = List<Share>(), left: Int = cents
  for at, debt in queue {
    invariant shares.map(share => share.debt) == queue[..at]
    invariant left == max(cents - queue[..at].sum(each => each.unpaid_cents), 0)
    invariant if cents >= queue[..at].sum(each => each.unpaid_cents) {
      every share in shares { is_paid_off(share) }
    }

    invariant every i in 0..at {
      every j in i + 1..at {
        if shares[j].cents > 0 { is_paid_off(shares[i]) }
      }
    }

    paid = min(left, debt.unpaid_cents)
    shares.push(Share { debt, cents: paid })
    left -= paid
  }

  Split { shares, credit_cents: left }
}

fn rank(kind: ChargeKind, order: PaymentOrder) -> Int {
  order.find(kind) else panic("a payment order has every kind")
}
