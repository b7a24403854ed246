// Looks for reasons to leave a receipt's best allocation to a person.
part of search

// A number in a reference may be a year, or an order's. So if the amount doesn't match the invoices
// that numbers alone name, this returns the best of the single invoices that it's exact for.
fn Search.other_reading(self, support: Evidence) -> Shortlist? {
  if support.strength() != :named or @clues.spells_an_invoice { return none }

  var exact = Shortlist.new(:one_exact, @settings.options_shown)
  @search_by_payer(edit exact)
  if exact.options.is_empty() { none } else { exact }
}

// `found` is the best evidence, and `short_by_fee` has the choices that needed a fee, before credit
// was looked for in its place.
fn Search.limit_may_hide_a_match(
  self,
  only: Allocation,
  found: Evidence,
  short_by_fee: [List<OpenItem>],
) -> Bool {
  if @clues.is_decided { return false }

  Evidence { reference, fit, guesses, .. } = only.evidence
  if (fit is :part_payment or short_by_fee.any(items => @fee_swallows_one(items, items)))
      and not @can_search_all(@open_items(@clues.named)) {
    return true
  }

  if @names_an_invoice() and @has_untried_better(only, found, short_by_fee) { return true }

  // One document at a time is always tried.
  if not fit.matches or guesses <= 1 { return false }

  paid = @ledger.invoices.get(only.entries[0].invoice) else panic("every invoice has an account")
  namesakes = @clues.customers.filter(customer => customer != paid.invoice.customer)
  if reference is :names_none {
    namesakes.any(customer => @has_untried_guess(customer, guesses))
  } else {
    namesakes.any(customer => @has_untried_credit(customer, guesses, short_by_fee))
  }
}

// Says whether the amount doesn't match what the reference names, and the limit left untried a
// combination that could go before the allocation.
fn Search.has_untried_better(
  self,
  only: Allocation,
  found: Evidence,
  short_by_fee: [List<OpenItem>],
) -> Bool {
  named = @open_items(@clues.named)
  if found.reference is :names_none {
    return found.strength() != :one_exact
      and (@has_untried_choice(named) or @has_untried_exact_guess(found))
  }

  if @fit(named).matches and allocation.can_go_together(named) { return false }

  trusted = @trusted(named)
  if found.fit is :less_fee and @has_untried_credit_for_fee(only, found, trusted, short_by_fee) {
    return true
  }

  // A match among the named items goes before any addition, and was chosen from all of them.
  if found.fit.matches and found.guesses == 0 { return false }
  @has_untried_choice(named) or @has_untried_addition(only, found, trusted)
}

// Says whether the choices among the named items were left untried, and one of them could match.
fn Search.has_untried_choice(self, named: [OpenItem]) -> Bool {
  not @can_search_all(named)
    and combinations.could_reach(
      named.map(item => item.net()),
      1,
      named.size - 1,
      @receipt.amount,
      @receipt.amount + @settings.fee_allowance,
    )
}

// Says whether adding more to the reference than the limit lets be tried could rank higher.
fn Search.has_untried_addition(
  self,
  only: Allocation,
  found: Evidence,
  trusted: [OpenItem],
) -> Bool {
  // More guesses only go first if they take away the need for a fee, or if nothing else matches.
  if found.fit is :exact or not @may_add_to_reference() { return false }
  may_be_short = not found.fit.matches and @payer(trusted) is :customer
  fee: Money = if may_be_short { @settings.fee_allowance } else { 0 }

  // If credit has replaced a fee, the whole pool is either that very allocation or isn't exact.
  pool = @pool_to_add(trusted)
  most = if only.evidence.fit is :exact { pool.size - 1 } else { pool.size }
  @could_match_untried(trusted, pool, most, fee)
}

// Says whether a guess from the payer and the amount that was left untried could rank higher.
fn Search.has_untried_exact_guess(self, found: Evidence) -> Bool {
  @accounts().any(account => {
    most = if found.fit is :exact { found.guesses - 1 } else { account.pool.size }
    @could_match_untried(account.named_credits, account.pool, most)
  })
}

// Says whether credit notes that were left untried could replace the fee, in a way that would go
// before the allocation or tie with it.
fn Search.has_untried_credit_for_fee(
  self,
  only: Allocation,
  found: Evidence,
  trusted: [OpenItem],
  short_by_fee: [List<OpenItem>],
) -> Bool {
  // Credit that explains all that the reference names goes first, however many notes it takes.
  paid = Set.of(only.entries.map(entry => entry.invoice))
  leaves_some = trusted.any(item => item.is_invoice() and not paid.has(item.document.id))
  if leaves_some and @could_credit_fill(trusted) { return true }

  most: Int? = if only.evidence.fit is :exact {
    only.evidence.guesses - found.guesses
  } else {
    none
  }

  short_by_fee.any(items => @could_credit_fill(items, most))
}

fn Search.could_credit_fill(self, items: [OpenItem], most: Int? = none) -> Bool {
  if allocation.shortfall(@receipt, items) <= 0 or @payer(items) is :other_customer { return false }

  credits = @pool_to_add(items)
  @could_match_untried(items, credits, most else credits.size)
}

// Says whether adding up to `most` of the pool to `known` could leave the receipt short by no more
// than `fee`, with more of the pool than the limit lets be tried.
fn Search.could_match_untried(
  self,
  known: [OpenItem],
  pool: [OpenItem],
  most: Int,
  fee: Money = 0,
) -> Bool {
  missing = -allocation.shortfall(@receipt, known)
  combinations.could_reach(
    pool.map(item => item.net()),
    combinations.largest_size(pool.size, @settings.search_limit) + 1,
    min(most, pool.size),
    missing,
    missing + fee,
  )
}

// Says whether any combination of up to `most` of the customer's documents was left untried.
fn Search.has_untried_guess(self, customer: Str, most: Size) -> Bool {
  count = @guessable(@catalog.documents_of(customer)).size

  // The only combination of them all is the whole account, which is always tried.
  combinations.largest_size(count, @settings.search_limit) < min(most, count - 1)
}

// Says whether the customer's invoices were as well supported with a fee, which up to `most` of
// their credit notes might explain in a combination that was left untried.
fn Search.has_untried_credit(
  self,
  customer: Str,
  most: Size,
  short_by_fee: [List<OpenItem>],
) -> Bool {
  count = @addable(@catalog.credits_of(customer)).size
  combinations.largest_size(count, @settings.search_limit) < min(most, count)
    and short_by_fee.any(items => items.all(item => item.document.customer == customer))
}
