// What holds between the turns of a run. None of this is run.
part of settlement

// Each receipt either has an outcome or is pending, once, unless it's posted.
spec fn Run.is_waiting_for(self, pending: [Receipt]) -> Bool {
  pending.all_distinct(waiting => waiting.id)
    and every waiting in pending { @is_open(waiting) }
    and every id, account in @ledger.receipts {
      account.is_posted() or @outcomes.has(id) or pending.any(waiting => waiting.id == id)
    }
}

spec fn Run.is_open(self, waiting: Receipt) -> Bool {
  journal.is_part_of(waiting, @ledger) and not @outcomes.has(waiting.id)
}

spec fn Run.can_decide(self, proposal: Proposal) -> Bool {
  @ledger.receipts.get(proposal.receipt) is some(account)
    and @catalog.clues_by_receipt.has(proposal.receipt)
    and not @outcomes.has(proposal.receipt)
    and if proposal.best.options is [only] and not only.evidence.needs_confirming() {
      @catalog.allows(
        only.entries,
        proposal.receipt,
        account.opening,
        account.allowance(@settings.fee_allowance),
      ) and is_fair(@catalog, @ledger, @settings.search_limit, proposal.receipt, only.entries)
    }
}

spec fn Proposal.is_tie(self) -> Bool { @best.options.size + @best.not_shown >= 2 }

spec fn Run.shows_tie(self, proposal: Proposal) -> Bool {
  @outcomes.get(proposal.receipt) is some(:tied(tie))
    and tie.options == proposal.best.options
    and tie.not_shown == proposal.best.not_shown
}

// The runs are of the same books, with the same settings.
spec fn Run.continues(self, earlier: Run) -> Bool {
  identical(@books, earlier.books)
    and identical(@catalog, earlier.catalog)
    and @settings == earlier.settings
    and @ledger.comes_after(earlier.ledger)
}

// No outcome has been lost, and any new one is for one of the proposals.
spec fn Run.adds_outcomes(self, earlier: Run, proposals: [Proposal]) -> Bool {
  every id, _ in earlier.outcomes { @outcomes.has(id) } and every id, _ in @outcomes {
    earlier.outcomes.has(id) or proposals.any(proposal => proposal.receipt == id)
  }
}

spec fn cents_demanded(proposals: [Proposal], key: DocumentKey) -> Int {
  claim result >= 0

  proposals.sum(proposal => proposal.best.demands.cents(key))
}

proof fn Run.has_room(self, receipt: Text, entries: [Entry], demands: Demands) {
  require @ledger.receipts.get(receipt) is some(account)
    and @catalog.allows(
      entries,
      receipt,
      account.opening,
      account.allowance(@settings.fee_allowance),
    )
  require not @outcomes.has(receipt), demands.cover(entries), demands.fit_in(@ledger)

  claim @ledger.has_room_for(entries)

  prove every entry in entries { @ledger.has_accounts_for(entry) }
  prove every entry in @ledger.entries { entry.receipt != receipt }

  @ledger.is_untouched(receipt)
}
