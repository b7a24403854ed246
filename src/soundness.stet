// What the search guarantees of each allocation that it proposes. None of this is ever run.
part of search

spec fn Search.is_sound(self, best: Shortlist) -> Bool {
  every option in best.options { @is_sound_option(option) }
    and every items in best.short_by_fee { @knows(items) }
}

spec fn Search.is_sound_option(self, option: Allocation) -> Bool {
  @catalog.allows(option.entries, @receipt, @settings.fee_allowance)
}

spec fn Search.knows(self, items: [OpenItem]) -> Bool {
  every item in items { @catalog.documents.has(item.document) }
}
