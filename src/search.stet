// Finds the best supported allocations of one receipt, given what is open in the ledger now.
part doubts, fees, guessing, rest_to_come, proofs/search

import ./allocation { OpenItem }
import ./catalog { Catalog, Clues, DocumentIndex, Installment, credits_among }
import ./combinations
import ./evidence { Evidence, Fit, Payer, Reference, Strength }
import ./fee_rules { cents_chosen, fee_cents, is_chosen }
import ./ledger { Ledger }
import ./outcome { Allocation, NoMatch }
import ./records { Amount, Balance, DocumentKey, Entry, Money, Receipt, Settings }
import ./shortlist { Shortlist }
import ./words

pub data Search {
  catalog: read Catalog,
  ledger: read Ledger,
  settings: Settings,
  receipt: read Receipt,  // If it's posted, this has only the amount that remains.
  posted: List<Entry>,
  clues: read Clues,
}

// Returns none if there's no allocation whose strength is at least `weakest`.
pub fn Search.best(self, weakest: Strength) -> Shortlist? {
  proved require @is_consistent()
  claim if result is some(best)
      and best.options is [only]
      and not only.evidence.needs_confirming() {
    @catalog.allows(only.entries, @receipt.id, @receipt.amount, @settings.fee_allowance)
      and fee_rules.is_fair(@catalog, @ledger, @settings.search_limit, @receipt.id, only.entries)
  }

  var finding = @explain_shortfall(@shortlist(weakest))

  // Guessing at credit is weaker evidence than the fee was, so it may have to wait for its turn.
  first = try finding.best.options.first()
  if not first.evidence.strength().is_at_least(weakest) { return none }

  if @other_reading(first.evidence) is some(exact) { return finding.best.tied_with(exact) }
  if @limit_may_hide_a_match(finding) { finding.best.doubt_search_limit() }
  finding.best
}

// Ranks the allocations as though any shortfall within the allowance could be a fee.
fn Search.shortlist(self, weakest: Strength) -> Shortlist {
  claim @is_sound(result)

  var best = Shortlist.new(weakest, @settings.options_shown)
  if @clues.is_decided {
    @offer(edit best, @listed_items(@receipt.id), :overruled)
  } else {
    @search_by_reference(edit best)
    if not @names_only_paid_invoices() { @search_by_payer(edit best) }
  }

  best
}

// Returns what a receipt names, with no more open on each than any amount that its decision gives.
fn Search.listed_items(self, receipt_id: Str) -> List<OpenItem> {
  claim @knows(result)

  @open_items(@catalog.clues_of(receipt_id).named).map(item => {
    cap = @catalog.cap(receipt_id, item.document) else return item
    OpenItem { ..item, balance: min(item.balance, cap) }
  })
}

// Says why `best` finds nothing at any strength.
pub fn Search.why_unmatched(self) -> NoMatch {
  if @clues.is_decided {
    return if @clues.named.is_empty() { :set_aside } else { :already_paid }
  }

  if @names_only_paid_invoices() { return :already_paid }
  if @clues.customers.is_empty() { return :unknown_payer }
  if @names_an_invoice() { return :other_customer }
  if @accounts().all(account => @can_search_all(account.pool)) { :no_fit } else { :search_limit }
}

fn Search.search_by_reference(self, edit best: Shortlist) {
  claim if @is_sound(old best) { @is_sound(best) }

  named = @open_items(@clues.named)
  if @fit(named).matches and not @has_better_choice(named, named) {
    @offer(edit best, named, :names_these)
  }

  @offer_some_of_named(edit best, named)

  // If the named items match, they were dealt with above, and must not be offered twice.
  trusted = @trusted(named)
  if (trusted.size < named.size or not @fit(named).matches)
      and not @has_better_choice(trusted, named) {
    @offer_oldest_first(edit best, trusted, :names_these)
  }

  if @may_add_to_reference() { @offer_named_and_more(edit best, trusted) }
}

// If another receipt names the same invoice, this one is more likely an installment.
fn Search.may_add_to_reference(self) -> Bool {
  @clues.named.all(index => @catalog.times_named[index] == 1)
}

// If the fee would cover a whole invoice, a smaller choice of the named items matches without it.
fn Search.has_better_choice(self, items: [OpenItem], named: [OpenItem]) -> Bool {
  @fit(items).matches and @fee_swallows_one(items, items) and @can_search_all(named)
}

// Returns the named items that can be paid even if the amount doesn't match. Those are the payer's
// own. If the payer is unknown they're the ones with more than a number for an id, since a number
// can be in a stranger's reference by chance.
fn Search.trusted(self, named: [OpenItem]) -> List<OpenItem> {
  claim every item in result { named.has(item) } and is_empty_or_has_invoice(result)

  invoices = named.filter(
    item => item.is_invoice()
      and if @clues.customers.is_empty() {
        not words.split(item.document.id).all(word => words.is_number(word))
      } else {
        @clues.customers.has(item.document.customer)
      }
  )
  if not allocation.has_one_customer(invoices) { return invoices }
  invoices + named.filter(
    item => not item.is_invoice() and item.document.customer == invoices[0].document.customer
  )
}

fn Search.names_an_invoice(self) -> Bool {
  @clues.named.any(index => @catalog.documents[index].kind is :invoice)
}

fn Search.names_only_paid_invoices(self) -> Bool {
  own = @catalog.belonging_to(@clues.named, @clues.customers)
  meant = if @clues.customers.is_empty() { @clues.named } else { own }
  invoices = meant.filter(index => @catalog.documents[index].kind is :invoice)
  not invoices.is_empty() and @open_items(invoices).is_empty()
}

fn Search.open_items(self, indexes: [DocumentIndex]) -> List<OpenItem> {
  claim @come_from(result, indexes)
  claim every ids: List<Text> {
    if @are_unused(indexes, ids) { @keeps_chosen(result, indexes, ids) }
  }

  claim @knows(result)
  claim if every index in indexes { @clues.named.has(index) } { @are_named(result) }

  indexes.filter_map(index => {
    document = @catalog.documents[index]
    OpenItem {
      document,
      balance: try Amount.of(allocation.balance(@ledger, document.kind, document.id)),
    }
  })
}

fn Search.offer_oldest_first(
  self,
  edit best: Shortlist,
  items: [OpenItem],
  reference: Reference,
  guesses: Size = 0,
) {
  proved require @knows(items)
  proved require @settings.fee_allowance == 0 or @is_honest(items, reference, guesses)
  claim if @is_sound(old best) { @is_sound(best) }

  if @fit(items).matches { return @offer(edit best, items, reference, guesses) }
  for order in allocation.oldest_first_orders(@receipt, items) {
    @offer(edit best, order, reference, guesses)
  }
}

fn Search.offer(
  self,
  edit best: Shortlist,
  items: [OpenItem],
  reference: Reference,
  guesses: Size = 0,
) {
  proved require @knows(items)
  proved require @settings.fee_allowance == 0 or @is_honest(items, reference, guesses)
  claim if @is_sound(old best) { @is_sound(best) }

  // Items that are as well supported as the best so far make a tie.
  claim if allocation.go_together(items)
      and (old best).options.first() is some(first)
      and @evidence(items, reference, guesses).rank() == first.evidence.rank() {
    best.options.size >= 2
  }

  claim best.weakest == old best.weakest
  claim if (old best).weakest is :payer_only
      and (allocation.go_together(items) or not (old best).options.is_empty()) {
    not best.options.is_empty()
  }

  if not allocation.can_go_together(items) { return }
  support = @evidence(items, reference, guesses)
  if best.would_keep(support) { best.offer(@allocate(items, support), items) }
}

// Divides the receipt among the items, with a fee if the evidence has one.
fn Search.allocate(self, items: [OpenItem], take support: Evidence) -> Allocation {
  fee = Balance(if support.fit is :less_fee { allocation.shortfall(@receipt, items) } else { 0 })
  entries = allocation.entries(@receipt, items, fee)
  if support.payer is :customer and @rests_on_list(entries) { support.payer = :listed }
  Allocation { entries, evidence: support, posted: @posted }
}

// Says whether the payer is listed, and is by name none of the customers who are paid. This goes by
// the entries, since a part payment may not reach every customer whose invoice is named.
fn Search.rests_on_list(self, entries: [Entry]) -> Bool {
  not @clues.only_listed_for.is_empty() and entries.all(entry => {
    paid = @ledger.invoices.get(entry.invoice) else panic("every invoice has an account")
    customer = paid.invoice.customer
    @clues.only_listed_for.has(customer) or not @clues.customers.has(customer)
  })
}

fn Search.fit(self, items: [OpenItem]) -> Fit {
  shortfall = allocation.shortfall(@receipt, items)
  if shortfall == 0 { return :exact }
  if shortfall > @settings.fee_allowance { return :part_payment }
  if shortfall > 0 { return :less_fee }
  if @receipt.amount > allocation.total(items, :invoice) { :overpayment } else { :credit_left }
}

fn Search.evidence(self, items: [OpenItem], reference: Reference, guesses: Size) -> Evidence {
  timings = items.filter(item => item.is_invoice()).map(item => {
    evidence.timing(@receipt.date, item.document.issued, item.document.due)
  })

  fit = @fit(items)
  Evidence {
    payer: @payer(items),
    reference,
    fit,
    timing: timings.max_by(timing => Int(timing)) else panic("an allocation has an invoice"),
    guesses,
    adds_to_reference: guesses > 0 and @names_an_invoice(),
    has_outsize_fee: fit is :less_fee
      and not @clues.is_decided
      and allocation.shortfall(@receipt, items) > @receipt.amount,
  }
}

// A listed payer is the customer here, so that the search can't treat them differently.
fn Search.payer(self, items: [OpenItem]) -> Payer {
  if @clues.customers.is_empty() { return :unknown }
  is_own = items.any(item => @clues.customers.has(item.document.customer))
  if is_own { :customer } else { :other_customer }
}
