// Looks for a better explanation of a shortfall, before it's written off as a bank fee.
part of search

// Says whether another receipt, none of which has been applied, could pay what this one lacks.
fn Search.awaits_installment(self, items: [OpenItem]) -> Bool {
  proved require @is_consistent()
  claim every entries: List<Entry> {
    if @settles(entries, items)
        and fee_rules.leaves_an_installment(@catalog, @ledger, @receipt.id, entries) {
      result
    }
  }

  shortfall = allocation.shortfall(@receipt, items)
  items.any(
    item => item.is_invoice()
      and @catalog.installments_up_to(item.document.id, shortfall).any(
        other => other.receipt != @receipt.id and @ledger.receipts.get(other.receipt)?.applied == 0
      )
  )
}

fn Search.without_allowance(self) -> Search {
  Search { ..self, settings: Settings { ..@settings, fee_allowance: 0 } }
}

// Returns the allocations in which credit notes make the amount exact, if there are any. Each of
// `short_by_fee` is a choice of items that needs a fee, and has `support` for its evidence.
fn Search.credit_for_fee(self, short_by_fee: [List<OpenItem>], support: Evidence) -> Shortlist? {
  proved require @settings.fee_allowance == 0 and every items in short_by_fee { @knows(items) }
  claim if result is some(best) { @is_sound(best) }

  if @clues.is_decided { return none }

  // A guess at several documents has had as many credit notes tried with it as the search limit
  // allows. An exact match beyond that would too often be chance.
  if support.needs_confirming() { return none }

  // Credit that explains all that the reference names goes first, as it would with no allowance.
  var best = Shortlist.new(:payer_only, @settings.options_shown)
  named = @trusted(@open_items(@clues.named))
  if allocation.shortfall(@receipt, named) > 0 {
    @offer_named_and_more(edit best, named)
    if not best.options.is_empty() { return best }
  }

  reference: Reference = if support.reference is :names_none { :names_none } else { :names_part }

  // Choices that already have a credit note each can be completed with each other's.
  var offered = Set<List<(Bool, Text)>>()

  // A tie can have thousands of options, but those with the same gap need only one search.
  for gap, alike in short_by_fee.group_by(items => @gap(items)) {
    for credits in @credits_to_fill(gap, reference) {
      for items in alike {
        exact = items + credits
        if offered.add(exact.map(item => (item.is_invoice(), item.document.id)).sorted()) {
          @offer(edit best, exact, reference, support.guesses + credits.size)
        }
      }
    }
  }

  if best.options.is_empty() { none } else { best }
}

// What a choice of items lacks, and the credit notes that it has used already.
type Gap { customer: Text, fee: Money, used_credits: List<Text> }

fn Search.gap(self, items: [OpenItem]) -> Gap {
  Gap {
    customer: items[0].document.customer,
    fee: allocation.shortfall(@receipt, items),
    used_credits: items.filter_map(item => if item.is_invoice() { none } else { item.document.id }),
  }
}

// Returns each smallest choice of the credit notes that the receipt may use that adds up to the
// fee.
fn Search.credits_to_fill(self, gap: Gap, reference: Reference) -> List<List<OpenItem>> {
  claim every credits in result { @knows(credits) }

  if not @clues.could_be_for(gap.customer) { return [] }

  credits = @catalog.credits_of(gap.customer)
  var pool = if reference is :names_none { @guessable(credits) } else { @addable(credits) }
  largest = combinations.largest_size(pool.size, @settings.search_limit)
  pool.retain(credit => credit.balance <= gap.fee and not gap.used_credits.has(credit.document.id))
  balances = pool.map(credit => Money(credit.balance))
  for size in 1..=min(largest, pool.size) {
    found = combinations.with_sum(balances, size, gap.fee, gap.fee)
    if not found.is_empty() { return found.map(positions => positions.map(at => pool[at])) }
  }

  []
}
