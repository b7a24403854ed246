// Leaves a shortfall open, and doesn't write it off, where a later receipt pays it along with other
// invoices. That shortfall is the "rest to come".
part of search

// Returns the same allocations with no fee, if a later receipt makes up what any of them lacks.
// Each of `short_by_fee` is a choice of items that needs a fee, and has `support` for its evidence.
fn Search.leave_rest_to_come(
  self,
  short_by_fee: [List<OpenItem>],
  support: Evidence,
) -> Shortlist? {
  proved require @settings.fee_allowance == 0
  proved require every items in short_by_fee { @knows(items) and allocation.go_together(items) }
  claim if result is some(best) { @is_sound(best) }

  if short_by_fee.all(items => @places_for_rest(items).is_empty()) { return none }

  var best = Shortlist.new(:payer_only, @settings.options_shown)
  for items in short_by_fee {
    for order in @orders_for_rest(items) { @offer_with_rest_to_come(edit best, order, support) }
  }

  best
}

fn Search.offer_with_rest_to_come(
  self,
  edit best: Shortlist,
  items: [OpenItem],
  with_fee: Evidence,
) {
  proved require @knows(items) and allocation.go_together(items)
  claim if @is_sound(old best) { @is_sound(best) }

  support = Evidence {
    ..@evidence(items, with_fee.reference, with_fee.guesses),
    fit: :rest_to_come,
  }

  best.offer(@allocate(items, support), items)
}

// Puts last an invoice whose shortfall a later receipt makes up, so that it's the one left open.
fn Search.orders_for_rest(self, items: [OpenItem]) -> List<List<OpenItem>> {
  claim every order in result { is_permutation(order, items) }

  places = @places_for_rest(items)
  if places.is_empty() { return allocation.oldest_first_orders(@receipt, items) }

  // A decision never ties.
  chosen = if @clues.is_decided { places.last_items(1) } else { places[..] }
  chosen.map(at => items[..at] + items[at + 1..] + items[at..at + 1])
}

// Returns the positions of the invoices on which a later receipt could pay the shortfall, in rising
// order. Of those that the very same receipts could pay, it's only the last, as for a fee.
fn Search.places_for_rest(self, items: [OpenItem]) -> List<Size> {
  var later = Set<Text>()
  for item in items.filter(one => one.is_invoice()) {
    for candidate in @catalog.rest_candidates_after(item.document.id, @receipt.date) {
      later.add(candidate.receipt)
    }
  }

  if later.is_empty() { return [] }

  shortfall = allocation.shortfall(@receipt, items)
  taken = Set.of(items.map(item => item.document.key()))
  var receipts_by_item = Map<DocumentKey, List<Text>>()
  for id in later {
    for item in @invoices_for_rest(id, taken, shortfall) {
      receipts_by_item.get_or_insert(item.document.key(), []).push(id)
    }
  }

  var last_by_receipts = Map<List<Text>, Size>()
  for at, item in items {
    receipts = receipts_by_item.get(item.document.key()) else continue
    if item.balance >= shortfall { last_by_receipts[receipts] = at }
  }

  last_by_receipts.values().sorted()
}

// If the later receipt is exactly the shortfall plus the others that it names, this returns the
// invoices among `taken` on which it could pay that.
fn Search.invoices_for_rest(
  self,
  later: Str,
  taken: Set<DocumentKey>,
  shortfall: Money,
) -> List<OpenItem> {
  account = @ledger.account_of(later)
  if account.remaining != account.opening { return [] }

  named = @listed_items(later)
  others = named.filter(item => not taken.has(item.document.key()))
  invoiced = allocation.total(others, :invoice)

  // It may or may not have deducted the credit notes that it names.
  deducted = invoiced + shortfall - account.opening
  is_exact = deducted == 0
    or (deducted == allocation.total(others, :credit) and allocation.can_go_together(named))
  if invoiced == 0 or not is_exact { return [] }

  clues = @catalog.clues_of(later)
  named.filter(
    item => item.is_invoice()
      and taken.has(item.document.key())
      and item.balance >= shortfall
      and (clues.is_decided or clues.could_be_for(item.document.customer))
  )
}
