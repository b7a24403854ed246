// Looks for a better explanation of a shortfall, before it's written off as a bank fee.
part of search

// Says whether another receipt, none of which has been applied, could pay what this one lacks.
fn Search.awaits_installment(self, items: [OpenItem]) -> Bool {
  shortfall = allocation.shortfall(@receipt, items)
  items.any(
    item => item.is_invoice()
      and @catalog.installments_up_to(item.document.id, shortfall).any(
        other => other.receipt != @receipt.id and @ledger.receipts.get(other.receipt)?.applied == 0
      )
  )
}

fn Search.without_allowance(self) -> Search {
  Search { ..self, settings: Settings { ..@settings, fee_allowance: 0 } }
}

// Returns the allocations in which credit notes make the amount exact, if there are any. Each of
// `short_by_fee` is a choice of items that needs a fee, and has `support` for its evidence.
fn Search.credit_for_fee(self, short_by_fee: [List<OpenItem>], support: Evidence) -> Shortlist? {
  if @clues.is_decided { return none }

  // A guess at several documents has had as many credit notes tried with it as the search limit
  // allows. An exact match beyond that would too often be chance.
  if support.needs_confirming() { return none }

  // Credit that explains all that the reference names goes first, as it would with no allowance.
  var best = Shortlist.new(:payer_only, @settings.options_shown)
  named = @trusted(@open_items(@clues.named))
  if allocation.shortfall(@receipt, named) > 0 {
    @without_allowance().offer_named_and_more(edit best, named)
    if not best.options.is_empty() { return best }
  }

  for of_one_customer in short_by_fee.group_by(items => items[0].document.customer).values() {
    @offer_with_credit(edit best, of_one_customer, support)
  }

  if best.options.is_empty() { none } else { best }
}

// Offers each of one customer's choices with the fewest credit notes that add up to its fee.
fn Search.offer_with_credit(
  self,
  edit best: Shortlist,
  short_by_fee: [List<OpenItem>],
  support: Evidence,
) {
  customer = short_by_fee[0][0].document.customer
  if not @clues.could_be_for(customer) { return }

  credits = @catalog.credits_of(customer)
  (pool, reference) = if support.reference is :names_none {
    (@guessable(credits), Reference.names_none)
  } else {
    (@addable(credits), Reference.names_part)
  }

  largest = combinations.largest_size(pool.size, @settings.search_limit)

  // Choices that already have a credit note each can be completed with each other's.
  var offered = Set<List<(Bool, Text)>>()
  for items in short_by_fee {
    fee = allocation.shortfall(@receipt, items)
    unused = pool.filter(credit => credit.balance <= fee and not items.has(credit))
    for size in 1..=min(largest, unused.size) {
      choices = @choices(items, unused, :exact, size)
      for exact in choices {
        if offered.add(exact.map(item => (item.is_invoice(), item.document.id)).sorted()) {
          @offer(edit best, exact, reference, support.guesses + size)
        }
      }

      if not choices.is_empty() { break }
    }
  }
}
