// Looks for reasons to leave a receipt's best allocation to a person.
part of search

// A number in a reference may be a year, or an order's. So if the amount doesn't match the invoices
// that numbers alone name, this returns the best of the single invoices that it's exact for.
fn Search.other_reading(self, support: Evidence) -> Shortlist? {
  if support.strength() != :named or @clues.spells_an_invoice { return none }

  var exact = Shortlist.new(:one_exact, @settings.options_shown)
  @search_by_payer(edit exact)
  if exact.options.is_empty() { none } else { exact }
}

// `short_by_fee` has the choices that needed a fee, before credit was looked for in its place.
fn Search.limit_may_hide_a_match(self, only: Allocation, short_by_fee: [List<OpenItem>]) -> Bool {
  if @clues.is_decided { return false }

  Evidence { reference, fit, guesses, .. } = only.evidence
  if (fit is :part_payment or @writes_off_an_invoice(only))
      and not @can_search_all(@open_items(@clues.named)) {
    return true
  }

  // One document at a time is always tried.
  if not fit.matches or guesses <= 1 { return false }

  paid = @ledger.invoices.get(only.entries[0].invoice) else panic("every invoice has an account")
  namesakes = @clues.customers.filter(customer => customer != paid.invoice.customer)
  if reference is :names_none {
    namesakes.any(customer => @has_untried_guess(customer, guesses))
  } else {
    namesakes.any(customer => @has_untried_credit(customer, guesses, short_by_fee))
  }
}

fn Search.writes_off_an_invoice(self, option: Allocation) -> Bool {
  fee: Money = option.entries.sum(entry => if entry.source is :fee { entry.amount } else { 0 })
  option.entries.any(entry => allocation.balance(@ledger, :invoice, entry.invoice) <= fee)
}

// Says whether any combination of up to `most` of the customer's documents was left untried.
fn Search.has_untried_guess(self, customer: Str, most: Size) -> Bool {
  count = @guessable(@catalog.documents_of(customer)).size

  // The only combination of them all is the whole account, which is always tried.
  combinations.largest_size(count, @settings.search_limit) < min(most, count - 1)
}

// Says whether the customer's invoices were as well supported with a fee, which up to `most` of
// their credit notes might explain in a combination that was left untried.
fn Search.has_untried_credit(
  self,
  customer: Str,
  most: Size,
  short_by_fee: [List<OpenItem>],
) -> Bool {
  count = @addable(@catalog.credits_of(customer)).size
  combinations.largest_size(count, @settings.search_limit) < min(most, count)
    and short_by_fee.any(items => items.all(item => item.document.customer == customer))
}
