import ./samples { day }

test "the edges of each band of dates" {
  bands = [-1, 0, 22, 23, 37, 38, 900_000].map(on => timing(day(on), day(0), day(30)))
  expect bands == [:early, :within_terms, :within_terms, :near_due, :near_due, :late, :late]
}

fn by_payer(fit: Fit, guesses: Size, when: Timing = :near_due) -> Evidence {
  Evidence { payer: :customer, reference: :names_none, fit, timing: when, guesses }
}

test "a customer's reference outweighs any guess from the amount" (fit: Fit, when: Timing) {
  named = Evidence { payer: :customer, reference: :names_these, fit, timing: when, guesses: 0 }
  expect named.rank() < by_payer(:exact, 1).rank()
}

test "an exact amount comes first, then fewer guesses, and then the date" {
  best_first = [
    by_payer(:exact, 1),
    by_payer(:exact, 1, :late),
    by_payer(:exact, 2, :late),
    by_payer(:exact, 3),
    by_payer(:less_fee, 1),
    by_payer(:less_fee, 2),
    by_payer(:part_payment, 1),
  ]
  for at in 1..best_first.size { expect best_first[at - 1].rank() < best_first[at].rank() }
}

expect by_payer(:exact, 1, :late).reason()
  == "the payer is the customer, the reference names none of the invoices, the amount is exact, and it came late"
