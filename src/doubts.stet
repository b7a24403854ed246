// Looks for reasons to leave a receipt's best allocation to a person.
part of search

// A number in a reference may be a year, or an order's. So if the amount doesn't match the invoices
// that numbers alone name, this returns the best of the single invoices that it's exact for.
fn Search.other_reading(self, support: Evidence) -> Shortlist? {
  if support.strength() != :named or @clues.spells_an_invoice { return none }

  var exact = Shortlist.new(:one_exact, @settings.options_shown)
  @search_by_payer(edit exact)
  if exact.options.is_empty() { none } else { exact }
}
