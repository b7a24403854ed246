// Looks for reasons to leave a receipt's best allocation to a person.
part of search

// A number in a reference may be a year, or an order's. So if the amount doesn't match the invoices
// that numbers alone name, this returns the best of the single invoices that it's exact for.
fn Search.other_reading(self, support: Evidence) -> Shortlist? {
  if support.strength() != :named or @clues.spells_an_invoice { return none }

  var exact = Shortlist.new(:one_exact, @settings.options_shown)
  @search_by_payer(edit exact)
  if exact.options.is_empty() { none } else { exact }
}

// Says whether the limit may hide a match that is as good as the only best allocation, or better.
fn Search.limit_may_hide_a_match(self, finding: Finding) -> Bool {
  [only] = finding.best.options else return false
  if @clues.is_decided { return false }

  check = LimitCheck {
    search: self,
    allocation: only,
    before_credit: finding.before_credit else only.evidence,
    short_by_fee: finding.short_by_fee,
  }

  // These are README.md's four cases, in its order. The first three only count combinations. The
  // fourth also compares sums, in the functions that are named `could_…_add_up`.
  check.may_hide_namesakes_match()
    or check.may_hide_namesakes_credit()
    or check.may_hide_choice_in_long_reference()
    or check.may_hide_match_for_wrong_amount()
}

// The allocation that is in question, and how the search came to it.
type LimitCheck {
  search: read Search,
  allocation: read Allocation,
  before_credit: Evidence,         // This is the allocation's own, unless credit replaced a fee.
  short_by_fee: [List<OpenItem>],  // The choices of items that needed a fee at first.
}

// Case 1. The match is by payer and amount, and a namesake has an untried combination that is no
// larger.
fn LimitCheck.may_hide_namesakes_match(self) -> Bool {
  Evidence { reference, fit, guesses, .. } = @allocation.evidence
  reference is :names_none and fit.matches and guesses > 1 and @namesakes().any(customer => {
    count = @search.guessable(@search.catalog.documents_of(customer)).size

    // The only combination of them all is the whole account, which is always tried.
    @largest_tried(count) < min(guesses, count - 1)
  })
}

// Case 2. Credit replaced a fee that tied with a namesake's, who has an untried combination of
// credit notes that is no larger.
fn LimitCheck.may_hide_namesakes_credit(self) -> Bool {
  Evidence { reference, guesses, .. } = @allocation.evidence
  reference != :names_none and guesses > 1 and @namesakes().any(customer => {
    count = @search.addable(@search.catalog.credits_of(customer)).size
    @largest_tried(count) < min(guesses, count)
      and @short_by_fee.any(items => items.all(item => item.document.customer == customer))
  })
}

// Case 3. It's a part payment, or had a fee as large as an invoice, and the reference names too
// many documents to try each choice of them.
fn LimitCheck.may_hide_choice_in_long_reference(self) -> Bool {
  could_be_for_fewer = @allocation.evidence.fit is :part_payment
    or @short_by_fee.any(items => @search.fee_swallows_one(items, items))
  could_be_for_fewer and not @search.can_search_all(@search.open_items(@search.clues.named))
}

// Case 4. The amount doesn't match the invoices that the reference names, and something untried
// could add up to it and rank higher.
fn LimitCheck.may_hide_match_for_wrong_amount(self) -> Bool {
  if not @search.names_an_invoice() { return false }

  named = @search.open_items(@search.clues.named)
  Evidence { reference, fit, guesses, .. } = @before_credit
  if reference is :names_none {
    return @before_credit.strength() != :one_exact
      and (@could_choice_add_up(named) or @could_guess_add_up())
  }

  if @search.fit(named).matches and allocation.can_go_together(named) { return false }

  trusted = @search.trusted(named)
  if fit is :less_fee and @could_credit_add_up(trusted) { return true }

  // A match among the named items goes before any addition, and was chosen from all of them.
  if fit.matches and guesses == 0 { return false }
  @could_choice_add_up(named) or @could_addition_add_up(trusted)
}

// Says whether the choices among the named items were left untried, and one of them could match.
fn LimitCheck.could_choice_add_up(self, named: [OpenItem]) -> Bool {
  amount = @search.receipt.amount
  not @search.can_search_all(named)
    and combinations.could_reach(
      named.map(item => item.net()),
      1,
      named.size - 1,
      amount,
      amount + @search.settings.fee_allowance,
    )
}

// Says whether an untried guess from the payer and the amount could be exact, and rank higher.
fn LimitCheck.could_guess_add_up(self) -> Bool {
  @search.accounts().any(account => {
    most = if @before_credit.fit is :exact { @before_credit.guesses - 1 } else { account.pool.size }
    @could_untried_add_up(account.named_credits, account.pool, most)
  })
}

// Says whether an untried addition to the reference could match, and rank higher.
fn LimitCheck.could_addition_add_up(self, trusted: [OpenItem]) -> Bool {
  // More guesses only go first if they take away the need for a fee, or if nothing else matches.
  if @before_credit.fit is :exact or not @search.may_add_to_reference() { return false }
  may_be_short = not @before_credit.fit.matches and @search.payer(trusted) is :customer
  fee: Money = if may_be_short { @search.settings.fee_allowance } else { 0 }

  // If credit has replaced a fee, the whole pool is either that very allocation or isn't exact.
  pool = @search.pool_to_add(trusted)
  most = if @allocation.evidence.fit is :exact { pool.size - 1 } else { pool.size }
  @could_untried_add_up(trusted, pool, most, fee)
}

// Says whether untried credit notes could replace the fee, and rank higher or tie.
fn LimitCheck.could_credit_add_up(self, trusted: [OpenItem]) -> Bool {
  // Credit that explains all that the reference names goes first, however many notes it takes.
  paid = Set.of(@allocation.entries.map(entry => entry.invoice))
  leaves_some = trusted.any(item => item.is_invoice() and not paid.has(item.document.id))
  if leaves_some and @could_notes_add_up(trusted) { return true }

  Evidence { fit, guesses, .. } = @allocation.evidence
  notes_used: Int? = if fit is :exact { guesses - @before_credit.guesses } else { none }
  @short_by_fee.any(items => @could_notes_add_up(items, notes_used))
}

// Says whether an untried choice of up to `most` credit notes could be just what the items lack.
fn LimitCheck.could_notes_add_up(self, items: [OpenItem], most: Int? = none) -> Bool {
  if allocation.shortfall(@search.receipt, items) <= 0 or @search.payer(items) is :other_customer {
    return false
  }

  credits = @search.pool_to_add(items)
  @could_untried_add_up(items, credits, most else credits.size)
}

// Says whether adding up to `most` of the pool to `known` could leave the receipt short by no more
// than `fee`, with more of the pool than the limit lets be tried.
fn LimitCheck.could_untried_add_up(
  self,
  known: [OpenItem],
  pool: [OpenItem],
  most: Int,
  fee: Money = 0,
) -> Bool {
  missing = -allocation.shortfall(@search.receipt, known)
  combinations.could_reach(
    pool.map(item => item.net()),
    @largest_tried(pool.size) + 1,
    min(most, pool.size),
    missing,
    missing + fee,
  )
}

// Returns how many of `count` documents are tried at a time. Single ones always are.
fn LimitCheck.largest_tried(self, count: Size) -> Size {
  combinations.largest_size(count, @search.settings.search_limit)
}

// Returns the customers that the payer could be, apart from the one who is paid.
fn LimitCheck.namesakes(self) -> List<Text> {
  paid = @search.ledger.invoices.get(@allocation.entries[0].invoice)
    else panic("every invoice has an account")
  @search.clues.customers.filter(customer => customer != paid.invoice.customer)
}
