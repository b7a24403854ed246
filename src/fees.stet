// Looks for a better explanation of a shortfall, before it's written off as a bank fee.
part of search

// A receipt's best allocations, once any fee in them has been questioned.
type Finding {
  best: Shortlist,
  short_by_fee: List<List<OpenItem>> = [],  // The choices of items that needed a fee at first.
  before_credit: Evidence? = none,          // If credit replaced that fee, this is its evidence.
}

// If the allocations need a fee, this tries three other explanations of the shortfall, in order.
// Explaining one option's rules out the fee for all, since dropping that option alone would break a
// tie in favor of another fee.
fn Search.explain_shortfall(self, take found: Shortlist) -> Finding {
  proved require @is_consistent() and @is_sound(found)

  short_by_fee = found.take_short_by_fee()
  if short_by_fee.is_empty() { return Finding { best: found } }

  support = found.options[0].evidence
  no_fee = Search { ..self, settings: Settings { ..@settings, fee_allowance: 0 } }

  // The rest is to come with a later receipt, which pays other invoices too.
  if no_fee.leave_rest_to_come(short_by_fee, support) is some(best) {
    return Finding { best, short_by_fee }
  }

  // The receipt is an installment, and is ranked afresh as one.
  if short_by_fee.any(items => @awaits_installment(items)) {
    return Finding { best: no_fee.shortlist(found.weakest), short_by_fee }
  }

  // The customer deducted credit notes.
  if no_fee.credit_for_fee(short_by_fee, support) is some(best) {
    return Finding { best, short_by_fee, before_credit: support }
  }

  Finding { best: found, short_by_fee }
}

// Says whether another receipt, which this run hasn't applied, could pay what this one lacks.
fn Search.awaits_installment(self, items: [OpenItem]) -> Bool {
  proved require @is_consistent()
  claim every entries: List<Entry> {
    if @settles(entries, items)
        and fee_rules.leaves_an_installment(@catalog, @ledger, @receipt.id, entries) {
      result
    }
  }

  shortfall = allocation.shortfall(@receipt, items)
  prove every id, account in @ledger.receipts {
    every item in items {
      if @could_pay(id, item) and account.opening <= shortfall {
        @catalog.installments_up_to(item.document.id, shortfall)
          .has(Installment { receipt: id, amount: account.opening })
      }
    }
  }

  items.any(
    item => item.is_invoice()
      and @catalog.installments_up_to(item.document.id, shortfall).any(
        other => other.receipt != @receipt.id
          and @ledger.receipts.get(other.receipt)?.remaining == other.amount
      )
  )
}

// Returns the allocations in which credit notes make the amount exact, if there are any. Each of
// `short_by_fee` is a choice of items that needs a fee, and has `support` for its evidence.
fn Search.credit_for_fee(self, short_by_fee: [List<OpenItem>], support: Evidence) -> Shortlist? {
  proved require @settings.fee_allowance == 0 and every items in short_by_fee { @knows(items) }
  proved require @is_consistent()
  claim if result is some(best) { @is_sound(best) }
  claim if short_by_fee is [items]
      and @is_explained(items, support.reference)
      and not support.could_be_chance() {
    result is not none
  }

  if @clues.is_decided { return none }

  // A guess at several documents has had as many credit notes tried with it as the search limit
  // allows. An exact match beyond that would too often be chance.
  if support.could_be_chance() { return none }

  // Credit that explains all that the reference names goes first, unless an installment could.
  named = @trusted(@open_items(@clues.named))
  if allocation.shortfall(@receipt, named) > 0 and not @awaits_installment(named) {
    var whole = Shortlist.new(:payer_only, @settings.options_shown)
    @offer_named_and_more(edit whole, named)
    if not whole.options.is_empty() { return whole }
  }

  reference: Reference = if support.reference is :names_none { :names_none } else { :names_part }
  var best = Shortlist.new(:payer_only, @settings.options_shown), offered = Set<List<DocumentKey>>()

  // A tie can have thousands of options, but those with the same gap need only one search.
  groups = @group_by_gap(short_by_fee)
  spec must_find = short_by_fee is [items] and @is_explained(items, reference)
  for gap, alike in groups {
    invariant @is_sound(best) and best.weakest is :payer_only
    invariant if must_find and best.options.is_empty() {
      offered.is_empty() and _rest.size() == groups.size
    }

    fillings = @credits_to_fill(gap, reference)
    prove if must_find {
      alike == short_by_fee and are_all_for(alike[0], gap.customer) and not fillings.is_empty()
    }

    for at, credits in fillings {
      invariant if must_find and best.options.is_empty() { offered.is_empty() and at == 0 }

      for done, items in alike {
        invariant if must_find and best.options.is_empty() { offered.is_empty() and done == 0 }

        // Choices that already have a credit note each can be completed with each other's.
        exact = items + copy credits
        prove if must_find { allocation.go_together(exact) }
        if offered.add(sorted_keys(exact)) {
          @offer(edit best, exact, reference, support.guesses + credits.size)
        }
      }
    }
  }

  if best.options.is_empty() { none } else { best }
}

fn sorted_keys(items: [OpenItem]) -> List<DocumentKey> {
  var keys = items.map(item => item.document.key())
  keys.sort_by(key => (Int(key.0), key.1[..]))
  keys
}

// What a choice of items lacks, and the credit notes that it has used already.
type Gap { customer: Text, fee: Money, used_credits: List<Text> }

fn Search.group_by_gap(self, choices: [List<OpenItem>]) -> Map<Gap, List<List<OpenItem>>> {
  claim every _, alike in result {
    every items in alike { choices.has(items) }
  }

  claim if choices is [items] {
    not result.is_empty()
      and every gap, alike in result { alike == choices and @is_gap_of(gap, items) }
  }

  var groups = Map<Gap, List<List<OpenItem>>>()
  for at, items in choices {
    invariant groups.is_empty() == (at == 0)
    invariant if at == 1 {
      every gap, alike in groups { alike == choices[..1] and @is_gap_of(gap, choices[0]) }
    }

    groups.get_or_insert(@gap(items), []).push(items)
  }

  groups
}

fn Search.gap(self, items: [OpenItem]) -> Gap {
  claim @is_gap_of(result, items)

  gap = Gap {
    customer: items[0].document.customer,
    fee: allocation.shortfall(@receipt, items),
    used_credits: items.filter_map(item => if item.is_invoice() { none } else { item.document.id }),
  }

  proof @gap_is_right(gap, items)
  gap
}

// Returns each smallest choice of the credit notes that the receipt may use that adds up to the
// fee.
fn Search.credits_to_fill(self, gap: Gap, reference: Reference) -> List<List<OpenItem>> {
  claim every credits in result { @knows(credits) and are_all_for(credits, gap.customer) }
  claim every ids: List<Text> {
    if @can_fill(gap, reference, ids) { not result.is_empty() }
  }

  if not @clues.could_be_for(gap.customer) { return [] }

  credits = @catalog.credits_of(gap.customer)
  var pool = if reference is :names_none { @guessable(credits) } else { @addable(credits) }
  largest = combinations.largest_size(pool.size, @settings.search_limit)
  prove every ids: List<Text> {
    if @can_fill(gap, reference, ids) {
      cents_with_ids(pool, ids) == gap.fee.units
        and count_with_ids(pool, ids) <= largest
        and every item in pool {
          if ids.has(item.document.id) {
            item.balance <= gap.fee and not gap.used_credits.has(item.document.id)
          }
        }
    }
  } by {
    combinations.fewer_are_searched_too(
      credits.size,
      credits.count(index => is_chosen(@catalog, ids, index)),
      pool.size,
      count_with_ids(pool, ids),
      @settings.search_limit,
    )
  }

  pool.retain(credit => credit.balance <= gap.fee and not gap.used_credits.has(credit.document.id))
  fewest_with_sum(pool, gap.fee, largest)
}

// Returns each smallest choice of up to `most` items whose balances add up to the sum.
fn fewest_with_sum(pool: [OpenItem], sum: Money, most: Size) -> List<List<OpenItem>> {
  claim every chosen in result {
    every item in chosen { pool.has(item) }
  }

  claim every ids: List<Text> {
    if 0 < sum.units == cents_with_ids(pool, ids) and count_with_ids(pool, ids) <= most {
      not result.is_empty()
    }
  }

  balances = pool.map(item => Money(item.balance))
  for size in 1..min(most, pool.size) + 1 {
    invariant every ids: List<Text> {
      if 0 < sum.units == cents_with_ids(pool, ids) { count_with_ids(pool, ids) >= size }
    }

    found = combinations.with_sum(balances, size, sum, sum)
    prove every ids: List<Text> {
      if sum.units == cents_with_ids(pool, ids) and count_with_ids(pool, ids) == size {
        not found.is_empty()
      }
    } by {
      spec picks = pool.map(item => ids.has(item.document.id))
      prove combinations.count_picked(picks, range_list(0, pool.size)) == size
      prove combinations.cents_picked(balances, picks, range_list(0, pool.size)) == sum.units
    }

    if not found.is_empty() { return found.map(positions => positions.map(at => pool[at])) }
  }

  []
}
