// What the search guarantees of each allocation that it proposes. None of this is ever run.
part of search

spec fn Search.is_sound(self, best: Shortlist) -> Bool {
  every option in best.options {
    @is_sound_option(option)
      and if fee_cents(option.entries) > 0 {
        any items in best.short_by_fee { @settles(option.entries, items) }
      }
  } and every items in best.short_by_fee { @knows(items) }
}

spec fn Search.is_sound_option(self, option: Allocation) -> Bool {
  @catalog.allows(option.entries, @receipt, @settings.fee_allowance)
    and if fee_cents(option.entries) > 0 and not option.evidence.needs_confirming() {
      not fee_rules.is_guessed_combination(@catalog, @clues, option.entries)
    }
}

// The entries close just these items, and their fee is all that the receipt lacks.
spec fn Search.settles(self, entries: [Entry], items: [OpenItem]) -> Bool {
  allocation.stay_within(entries, @receipt, items)
    and allocation.use_all(entries, items)
    and allocation.go_together(items)
    and fee_cents(entries) == allocation.cents_short(@receipt, items)
}

// The catalog and the clues are those of the ledger's records.
pub spec fn Search.is_consistent(self) -> Bool {
  @catalog.clues_by_receipt.get(@receipt.id) == @clues and every id, account in @ledger.receipts {
    account.receipt.id == id and @catalog.lists_as_installment(account.receipt)
  }
}

spec fn Search.knows(self, items: [OpenItem]) -> Bool {
  every item in items { @catalog.documents.has(item.document) }
}

spec fn Search.is_named(self, item: OpenItem) -> Bool {
  fee_rules.names(@catalog, @clues, item.document.kind, item.document.id)
}

spec fn Search.are_named(self, items: [OpenItem]) -> Bool {
  @knows(items) and every item in items { @is_named(item) }
}

// The evidence doesn't make the items look less of a guess than they are.
spec fn Search.is_honest(self, items: [OpenItem], reference: Reference, guesses: Size) -> Bool {
  match reference {
    :overruled => @clues.is_decided
    :names_these | :names_more => @are_named(items)
    :names_part => any item in items { item.document.kind is :invoice and @is_named(item) }
    :names_none => guesses != 1 or every a in items {
      every b in items { @is_named(a) or @is_named(b) or a == b }
    }
  }
}

spec fn Search.can_guess_from(self, account: Account) -> Bool {
  @are_named(account.named_credits) and @knows(account.pool)
}

spec fn is_empty_or_has_invoice(items: [OpenItem]) -> Bool {
  items.is_empty() or items.any(item => item.document.kind is :invoice)
}
