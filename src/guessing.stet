// Infers from the amount which documents a receipt is for, where its reference doesn't say.
part of search

// What a customer could be settling: credit notes that the reference names, and a pool to guess
// from.
type Account { named_credits: List<OpenItem>, pool: List<OpenItem> }

fn Search.accounts(self) -> List<Account> {
  claim every account in result { @can_guess_from(account) }

  @clues.customers.map(customer => {
    named = @open_items(@catalog.belonging_to(@clues.named, [customer]))
    Account {
      named_credits: named.filter(item => not item.is_invoice()),
      pool: @guessable(@catalog.documents_of(customer)),
    }
  })
}

// Nobody pays an invoice or deducts a credit note that they haven't been sent yet.
fn Search.guessable(self, indexes: [DocumentIndex]) -> List<OpenItem> {
  claim @come_from(result, indexes)
  claim every ids: List<Text> {
    if @are_guessable(indexes, ids) { @keeps_chosen(result, indexes, ids) }
  }

  claim @knows(result)

  @open_items(indexes.filter(index => {
    @catalog.documents[index].issued <= @receipt.date and not @clues.named.has(index)
  }))
}

// A reference may list more than the receipt pays. Every choice among the named items that matches
// is as likely as another, whatever its size, so none is offered unless all can be tried.
fn Search.offer_some_of_named(self, edit best: Shortlist, named: [OpenItem]) {
  proved require @are_named(named)
  claim if @is_sound(old best) { @is_sound(best) }

  if not best.wants(:some_named_and_matching) { return }
  if not @can_search_all(named) {
    // If the invoices are exact without any of the credit notes, no other choice can be.
    invoices = named.filter(item => item.is_invoice())
    if invoices.size < named.size and @fit(invoices) is :exact {
      @offer(edit best, invoices, :names_more)
    }

    return
  }

  for fit in [Fit.exact, Fit.less_fee] {
    for size in 1..named.size {
      for items in @choices([], named, fit, size) { @offer(edit best, items, :names_more) }
    }
  }
}

// A bank may cut a reference short, and a customer may deduct a credit note without saying so.
fn Search.offer_named_and_more(self, edit best: Shortlist, named: [OpenItem]) {
  proved require is_empty_or_has_invoice(named)
  proved require @are_named(named)
  claim if @is_sound(old best) { @is_sound(best) }

  if not best.wants(:partly_named_and_matching) { return }

  pool = @pool_to_add(named)
  if pool.is_empty() { return }

  largest = combinations.largest_size(pool.size, @settings.search_limit)
  @offer_fewest_guesses(edit best, named, pool, :exact, largest, :names_part)

  // Customers often pay a whole statement, so that's tried whatever its size.
  if pool[0].is_invoice() and pool.size > largest {
    statement = copy named + pool
    if @fit(statement) is :exact { @offer(edit best, statement, :names_part, pool.size) }
  }

  if @payer(named) is :customer {
    @offer_fewest_guesses(edit best, named, pool, :less_fee, largest, :names_part)
  }
}

// Returns the invoices that may be added to the items if the receipt is more than they come to, and
// otherwise the credit notes.
fn Search.pool_to_add(self, items: [OpenItem]) -> List<OpenItem> {
  claim @knows(result) and (result.is_empty() or not items.is_empty())

  if not allocation.has_one_customer(items) { return [] }

  customer = items[0].document.customer
  is_over = allocation.shortfall(@receipt, items) < 0

  // For a payer who isn't recognized, the only guess is credit that makes the amount exact.
  if is_over and @payer(items) != :customer { return [] }

  documents = if is_over { @catalog.documents_of(customer) } else { @catalog.credits_of(customer) }
  @addable(documents).filter(item => item.is_invoice() == is_over)
}

// Returns those of the documents that may be added to what the reference names.
fn Search.addable(self, indexes: [DocumentIndex]) -> List<OpenItem> {
  claim @come_from(result, indexes)
  claim every ids: List<Text> {
    if @are_guessable(indexes, ids) and @are_addable(indexes, ids) {
      @keeps_chosen(result, indexes, ids)
    }
  }

  claim @knows(result)

  @guessable(indexes.filter(index => @catalog.times_named[index] == 0))
}

fn Search.search_by_payer(self, edit best: Shortlist) {
  claim if @is_sound(old best) { @is_sound(best) }

  if not best.wants(:one_exact) { return }

  accounts = @accounts()
  for account in accounts {
    Account { named_credits, pool } = account
    largest = combinations.largest_size(pool.size, @settings.search_limit)
    for fit in [Fit.exact, Fit.less_fee] {
      (one, several) = if fit is :exact {
        (Strength.one_exact, Strength.several_exact)
      } else {
        (Strength.one_less_fee, Strength.several_less_fee)
      }

      if not best.wants(one) { continue }
      most = if best.wants(several) { largest } else { 1 }
      @offer_fewest_guesses(edit best, named_credits, pool, fit, most, :names_none)
    }

    @offer_whole_account(edit best, account, largest)
  }

  // A part payment is only a fair guess once every combination has been ruled out.
  if best.wants(:payer_only)
      and not @names_an_invoice()
      and accounts.all(account => @can_search_all(account.pool)) {
    for account in accounts { @offer_by_payer_alone(edit best, account) }
  }
}

fn Search.can_search_all(self, pool: [OpenItem]) -> Bool {
  combinations.largest_size(pool.size, @settings.search_limit) == pool.size
}

// Offers `known` with each smallest choice from the pool that gives this fit.
fn Search.offer_fewest_guesses(
  self,
  edit best: Shortlist,
  known: [OpenItem],
  pool: [OpenItem],
  fit: Fit,
  most: Size,
  reference: Reference,
) {
  proved require @are_named(known) and @knows(pool)
  proved require reference is :names_none
    or (reference is :names_part and known.any(item => item.document.kind is :invoice))
  claim if @is_sound(old best) { @is_sound(best) }

  for size in 1..=most {
    choices = @choices(known, pool, fit, size)
    for items in choices { @offer(edit best, items, reference, size) }
    if not choices.is_empty() { return }
  }
}

// Returns each way to add `size` items of the pool to `known` so that the amount is exact, or is
// short by a fee.
fn Search.choices(
  self,
  known: [OpenItem],
  pool: [OpenItem],
  fit: Fit,
  size: Size,
) -> List<List<OpenItem>> {
  claim every items in result {
    known.is_prefix_of(items) and (size != 1 or items.size == known.size + 1)
  }

  claim every items in result {
    every item in items { known.has(item) or pool.has(item) }
  }

  missing = -allocation.shortfall(@receipt, known)
  (low, high) = if fit is :exact {
    (missing, missing)
  } else {
    (missing + 0.01, missing + @settings.fee_allowance)
  }

  if high < low { return [] }

  combinations.with_sum(pool.map(item => item.net()), size, low, high).filter_map(positions => {
    chosen = positions.map(at => pool[at])
    items = known + chosen
    if allocation.can_go_together(items) and not @fee_swallows_one(items, chosen) {
      items
    } else {
      none
    }
  })
}

// An invoice that is no larger than the fee could be added to any match, and written off unpaid.
fn Search.fee_swallows_one(self, items: [OpenItem], chosen: [OpenItem]) -> Bool {
  fee = allocation.shortfall(@receipt, items)
  chosen.any(item => item.is_invoice() and item.balance <= fee)
}

// Customers often pay a whole statement, so that's tried even if it's larger than `searched`.
fn Search.offer_whole_account(self, edit best: Shortlist, account: Account, searched: Size) {
  proved require @can_guess_from(account)
  claim if @is_sound(old best) { @is_sound(best) }

  invoices = account.pool.filter(item => item.is_invoice())
  var statements: List<List<OpenItem>> = [account.pool]
  if invoices.size < account.pool.size { statements.push(invoices) }
  for chosen in statements {
    items = copy account.named_credits + chosen
    if chosen.size > searched and @fit(items).matches and not @fee_swallows_one(items, chosen) {
      @offer(edit best, items, :names_none, chosen.size)
    }
  }
}

// The receipt could be part of any invoice that is large enough, or else pay them all with some
// over.
fn Search.offer_by_payer_alone(self, edit best: Shortlist, account: Account) {
  proved require @can_guess_from(account)
  claim if @is_sound(old best) { @is_sound(best) }

  invoices = account.pool.filter(item => item.is_invoice())
  large_enough = invoices.filter(item => item.balance >= @receipt.amount)
  for item in large_enough {
    @offer_oldest_first(edit best, copy account.named_credits + [item], :names_none, 1)
  }

  if large_enough.is_empty() and @receipt.amount >= allocation.total(invoices, :invoice) {
    @offer(edit best, invoices, :names_none, invoices.size)
  }
}
