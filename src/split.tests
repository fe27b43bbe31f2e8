const fees_first: PaymentOrder = [:late_fee, :rent, :lien_fee, :other]
const rent_first: PaymentOrder = [:rent, :other, :lien_fee, :late_fee]

fn debt(id: Int, kind: ChargeKind, due_on: Str, unpaid_cents: Cents) -> Debt {
  Debt { id, kind, due_on: Date.parse(due_on) else panic("that isn't a date"), unpaid_cents }
}

// Returns each charge's id and share in the order that they're paid, and then the credit.
fn split_of(cents: Cents, order: PaymentOrder) -> (List<(Int, Int)>, Int) {
  debts = [
    debt(4, :late_fee, "2027-03-07", 20),
    debt(1, :rent, "2027-04-01", 100),
    debt(3, :late_fee, "2027-03-07", 10),
    debt(2, :rent, "2027-03-01", 100),
  ]

  found = split(cents, debts, order)
  (found.shares.map(share => (share.debt.id, share.cents)), found.credit_cents)
}

expect split_of(15, fees_first) == ([(3, 10), (4, 5), (2, 0), (1, 0)], 0)
expect split_of(150, fees_first) == ([(3, 10), (4, 20), (2, 100), (1, 20)], 0)
expect split_of(150, rent_first) == ([(2, 100), (1, 50), (3, 0), (4, 0)], 0)
expect split_of(231, rent_first) == ([(2, 100), (1, 100), (3, 10), (4, 20)], 1)
expect split(7, [], rent_first) == Split { shares: [], credit_cents: 7 }

// What's left of a fee of 20 and a rent of 100.
fn left_after(cents: Cents) -> List<Debt> {
  debts = [debt(1, :rent, "2027-03-01", 100), debt(2, :late_fee, "2027-03-07", 20)]
  split(cents, debts, fees_first).debts_left()
}

expect left_after(19) == [debt(2, :late_fee, "2027-03-07", 1), debt(1, :rent, "2027-03-01", 100)]
expect left_after(119) == [debt(1, :rent, "2027-03-01", 1)]
expect left_after(120).is_empty() and left_after(121).is_empty()
