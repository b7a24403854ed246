// Why the same records sort alike in any order. None of this is run.
part of ordering

pub proof fn sorts_alike(a: Books, b: Books) {
  require has_same_records(a, b),
    has_unique_ids(a),
    a.decisions.all_distinct(decision => decision.receipt)

  claim identical(in_date_order(a), in_date_order(b))

  spec x = in_date_order(a)
  spec y = in_date_order(b)
  prove identical(x.invoices, y.invoices) by {
    prove is_permutation(x.invoices, y.invoices) and y.invoices.all_distinct(one => one.id)
    permutation_sorted(x.invoices, y.invoices, (p, q) => (p.due, p.id[..]) < (q.due, q.id[..]))
  }

  prove identical(x.receipts, y.receipts) by {
    prove is_permutation(x.receipts, y.receipts) and y.receipts.all_distinct(one => one.id)
    permutation_sorted(x.receipts, y.receipts, (p, q) => (p.date, p.id[..]) < (q.date, q.id[..]))
  }

  prove identical(x.credits, y.credits) by {
    prove is_permutation(x.credits, y.credits) and y.credits.all_distinct(one => one.id)
    permutation_sorted(x.credits, y.credits, (p, q) => (p.issued, p.id[..]) < (q.issued, q.id[..]))
  }

  prove identical(x.decisions, y.decisions) by {
    prove is_permutation(x.decisions, y.decisions) and y.decisions.all_distinct(one => one.receipt)
    permutation_sorted(x.decisions, y.decisions, (p, q) => p.receipt[..] < q.receipt[..])
  }

  prove identical(x.posted, y.posted) by {
    permutation_sorted(x.posted, y.posted, (p, q) => listing_key(p) < listing_key(q))
  }

  payers_sort_alike(a.payers, b.payers)
}

proof fn payers_sort_alike(a: List<ListedPayer>, b: List<ListedPayer>) {
  require is_permutation(a, b)

  claim identical(in_name_order(a), in_name_order(b))

  spec x = in_name_order(a)
  spec y = in_name_order(b)
  prove is_permutation(x, y)
  permutation_sorted(x, y, (p, q) => (p.customer[..], p.payer[..]) < (q.customer[..], q.payer[..]))
}
