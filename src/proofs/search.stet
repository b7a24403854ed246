// What the search guarantees of each allocation that it proposes. None of this is ever run.
part of search

spec fn Search.is_sound(self, best: Shortlist) -> Bool {
  every option in best.options {
    @is_sound_option(option)
      and if fee_cents(option.entries) > 0 {
        any items in best.short_by_fee { @settles(option.entries, items) }
      }
  } and every items in best.short_by_fee { @knows(items) and allocation.go_together(items) }
}

spec fn Search.is_sound_option(self, option: Allocation) -> Bool {
  @catalog.allows(option.entries, @receipt.id, @receipt.amount, @settings.fee_allowance)
    and if fee_cents(option.entries) > 0 and not option.evidence.needs_confirming() {
      not fee_rules.is_guessed_combination(@catalog, @clues, option.entries)
        and not fee_rules.adds_to_reference(@catalog, @clues, option.entries)
        and (@clues.is_decided or fee_cents(option.entries) <= @receipt.amount.units)
        and (@clues.is_decided
          or option.evidence.reference is :names_none
          or fee_rules.names_an_invoice(@catalog, @clues, option.entries))
    }
}

// The entries close just these items, and their fee is all that the receipt lacks.
spec fn Search.settles(self, entries: [Entry], items: [OpenItem]) -> Bool {
  allocation.stay_within(entries, @receipt, items)
    and allocation.use_all(entries, items)
    and allocation.go_together(items)
    and fee_cents(entries) == allocation.cents_short(@receipt, items)
}

// The catalog and the clues are those of the ledger's records.
pub spec fn Search.is_consistent(self) -> Bool {
  @catalog.clues_by_receipt.get(@receipt.id) == @clues
    and @ledger.receipts.get(@receipt.id)?.receipt.date == @receipt.date
    and @ledger.receipts.get(@receipt.id)?.opening == @receipt.amount
    and every id, account in @ledger.receipts { @catalog.lists_as_installment(id, account.opening) }
}

spec fn Search.could_pay(self, receipt: Text, item: OpenItem) -> Bool {
  @catalog.clues_by_receipt.get(receipt) is some(clues) and any index in clues.named {
    @catalog.documents.get(index) is some(document)
      and fee_rules.could_pay(clues, document)
      and document.id == item.document.id
  }
}

spec fn Search.knows(self, items: [OpenItem]) -> Bool {
  every item in items { @catalog.documents.has(item.document) }
}

spec fn Search.is_named(self, item: OpenItem) -> Bool {
  fee_rules.names(@catalog, @clues, item.document.kind, item.document.id)
}

spec fn Search.are_named(self, items: [OpenItem]) -> Bool {
  @knows(items) and every item in items { @is_named(item) }
}

// The evidence doesn't make the items look less of a guess than they are.
spec fn Search.is_honest(self, items: [OpenItem], reference: Reference, guesses: Size) -> Bool {
  match reference {
    :overruled => @clues.is_decided
    :names_these | :names_more => @are_named(items)
    :names_part => guesses > 0
      and any item in items { item.document.kind is :invoice and @is_named(item) }
    :names_none => (guesses > 0 or @are_named(items))
      and (guesses != 1 or every a in items {
        every b in items { @is_named(a) or @is_named(b) or a == b }
      })
  }
}

spec fn Search.can_guess_from(self, account: Account) -> Bool {
  @are_named(account.named_credits) and @knows(account.pool)
}

spec fn is_empty_or_has_invoice(items: [OpenItem]) -> Bool {
  items.is_empty() or items.any(item => item.document.kind is :invoice)
}

// The rest is for the rule on credit notes. `ids` are those of some notes that might explain a fee.

// Settling the items with a fee would break that rule.
spec fn Search.is_explained(self, items: [OpenItem], reference: Reference) -> Bool {
  any entries: List<Entry> {
    @settles(entries, items)
      and fee_cents(entries) > 0
      and (reference is :names_none or fee_rules.names_an_invoice(@catalog, @clues, entries))
      and fee_rules.leaves_credit(@catalog, @ledger, @settings.search_limit, @receipt.id, entries)
  }
}

// Credit that explains the items' shortfall also fills the gap.
spec fn Search.is_gap_of(self, gap: Gap, items: [OpenItem]) -> Bool {
  every reference: Reference {
    if @is_consistent() and @knows(items) and @is_explained(items, reference) {
      are_all_for(items, gap.customer) and any ids: List<Text> { @can_fill(gap, reference, ids) }
    }
  }
}

proof fn Search.gap_is_right(self, gap: Gap, items: [OpenItem]) {
  require items.size > 0, gap.customer == items[0].document.customer
  require gap.fee.units == allocation.cents_short(@receipt, items)
  require every id in gap.used_credits { allocation.has_item(items, :credit, id) }

  claim @is_gap_of(gap, items)

  prove every reference: Reference {
    every entries: List<Entry> {
      every customer: Text {
        every ids: List<Text> {
          if @is_consistent()
              and @knows(items)
              and @settles(entries, items)
              and fee_cents(entries) > 0
              and (reference is :names_none
                or fee_rules.names_an_invoice(@catalog, @clues, entries))
              and fee_rules.is_explained_by(
                @catalog, @ledger, @settings.search_limit, @receipt.id, entries, customer, ids,
              ) {
            are_all_for(items, gap.customer) and @can_fill(gap, reference, ids)
          }
        }
      }
    }
  } by {
    prove are_all_for(items, customer)
  }
}

spec fn Search.can_fill(self, gap: Gap, reference: Reference, ids: [Text]) -> Bool {
  notes = credits_among(@catalog.documents, gap.customer)
  fee_rules.is_from(@clues, gap.customer)
    and @are_guessable(notes, ids)
    and (reference is :names_none or @are_addable(notes, ids))
    and every index in notes {
      if is_chosen(@catalog, ids, index) { not gap.used_credits.has(@catalog.documents[index].id) }
    }
    and 0 < gap.fee.units == cents_chosen(@catalog, @ledger, ids, notes)
    and combinations.is_searched(
      notes.size,
      notes.count(index => is_chosen(@catalog, ids, index)),
      @settings.search_limit,
    )
}

spec fn Search.are_unused(self, indexes: [Int], ids: [Text]) -> Bool {
  every index in indexes {
    if is_chosen(@catalog, ids, index) {
      @catalog.documents[index].kind is :credit
        and @ledger.credits.get(@catalog.documents[index].id)?.used == 0
    }
  }
}

spec fn Search.are_guessable(self, indexes: [Int], ids: [Text]) -> Bool {
  @are_unused(indexes, ids) and every index in indexes {
    if is_chosen(@catalog, ids, index) {
      @catalog.documents[index].issued <= @receipt.date and not @clues.named.has(index)
    }
  }
}

spec fn Search.are_addable(self, indexes: [Int], ids: [Text]) -> Bool {
  every index in indexes {
    if is_chosen(@catalog, ids, index) { @catalog.times_named.get(index) == 0 }
  }
}

// The pool has all that the chosen notes among these documents are worth.
spec fn Search.keeps_chosen(self, pool: [OpenItem], indexes: [Int], ids: [Text]) -> Bool {
  cents_with_ids(pool, ids) == cents_chosen(@catalog, @ledger, ids, indexes)
    and count_with_ids(pool, ids) <= indexes.count(index => is_chosen(@catalog, ids, index))
}

spec fn Search.come_from(self, pool: [OpenItem], indexes: [Int]) -> Bool {
  pool.size <= indexes.size and every item in pool {
    any index in indexes { @catalog.documents.get(index) == item.document }
  }
}

spec fn cents_with_ids(pool: [OpenItem], ids: [Text]) -> Int {
  pool.sum(item => if ids.has(item.document.id) { item.balance.units } else { 0 })
}

spec fn count_with_ids(pool: [OpenItem], ids: [Text]) -> Int {
  pool.count(item => ids.has(item.document.id))
}

spec fn are_all_for(items: [OpenItem], customer: Text) -> Bool {
  every item in items { item.document.customer == customer }
}
