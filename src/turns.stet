// Runs the matching: who gets a turn when, and whether a proposal is applied.
part of settlement

type Proposal { receipt: Text, best: Shortlist }

type Run {
  books: read Books,
  ledger: Ledger,
  catalog: Catalog,
  settings: Settings,
  holds: Holds = Holds.new(),
  outcomes: Map<Text, Outcome> = Map(),
}
  claim @ledger.has_records(@books) and @ledger.fee_allowance == @settings.fee_allowance
  claim @catalog.lists_only(@books)
  claim every id, account in @ledger.receipts { @catalog.lists_as_installment(id, account.opening) }
  claim agree(@outcomes, @ledger)
  claim every id, outcome in @outcomes {
    if outcome is :applied(_) { @catalog.clues_by_receipt.has(id) }
  }
  claim fees_are_fair(@outcomes, @catalog, @ledger, @settings)
  claim every key: DocumentKey { @holds.cents(key) >= 0 }

fn Run.search(self, receipt: Receipt) -> Search {
  account = @ledger.account_of(receipt.id)
  Search {
    catalog: @catalog,
    ledger: @ledger,
    settings: Settings { ..@settings, fee_allowance: account.allowance(@settings.fee_allowance) },
    receipt,
    posted: account.posted_entries(),
    clues: @catalog.clues_of(receipt.id),
  }
}

// Gives every receipt its outcome, with the strongest evidence first.
fn Run.match_all(edit self, take pending: List<Receipt>) {
  proved require @is_waiting_for(pending)
  claim Ledger.post_all never failed
  claim @continues(old self) and every id, _ in @ledger.receipts { @outcomes.has(id) }

  for strength in Strength.all {
    invariant @is_waiting_for(pending) and @continues(old self)

    @take_turns(edit pending, strength)
  }

  // A receipt that was passed over may match what later ones have left.
  loop {
    invariant @is_waiting_for(pending) and @continues(old self)

    count_before = pending.size
    @take_turns(edit pending, :payer_only)
    if pending.size == count_before { break }
  }

  @end(pending)
}

// Gives an outcome to each pending receipt that has evidence of this strength, earliest day first.
// The receipts of one day all search the same ledger, so that none gains from being listed first.
fn Run.take_turns(edit self, edit pending: List<Receipt>, strength: Strength) {
  proved require @is_waiting_for(pending)
  claim Ledger.post_all never failed
  claim @is_waiting_for(pending) and @continues(old self)

  days = pending.chunks_by(waiting => waiting.date)
  spec var done = 0
  for at, same_day in days {
    invariant 0 <= done <= pending.size and @continues(old self)
    invariant identical(days[at..], pending[done..].chunks_by(waiting => waiting.date))
    invariant every i in done..pending.size { not @outcomes.has(pending[i].id) }
    invariant every id, _ in old @outcomes { @outcomes.has(id) }

    prove identical(same_day, pending[done..done + same_day.size])
    @decide(@propose(same_day, strength))
    spec done += same_day.size
  }

  pending.retain(waiting => not @outcomes.has(waiting.id))
}

// Gives an outcome to each receipt that had nothing to propose.
fn Run.end(edit self, pending: [Receipt]) {
  proved require @is_waiting_for(pending)
  claim @continues(old self) and every id, _ in @ledger.receipts { @outcomes.has(id) }

  for at, waiting in pending {
    invariant @is_waiting_for(pending[at..]) and @continues(old self)

    if @ledger.account_of(waiting.id).is_posted() { continue }
    @outcomes[waiting.id] = :unmatched(@search(waiting).why_unmatched())
  }

  for id, account in @ledger.receipts {
    if account.is_posted() and not @outcomes.has(id) { @outcomes[id] = :posted }
  }
}

fn Run.propose(self, same_day: [Receipt], strength: Strength) -> List<Proposal> {
  proved require same_day.all_distinct(waiting => waiting.id)
  proved require every waiting in same_day { @is_open(waiting) }
  claim result.all_distinct(proposal => proposal.receipt)
  claim every proposal in result {
    @can_decide(proposal) and same_day.any(waiting => waiting.id == proposal.receipt)
  }

  var proposals = List<Proposal>()
  for at, waiting in same_day {
    invariant every proposal in proposals {
      @can_decide(proposal) and same_day[..at].any(done => done.id == proposal.receipt)
    }

    best = @search(waiting).best(strength) else continue
    proposals.push(Proposal { receipt: waiting.id, best })
  }

  proposals
}

fn Run.decide(edit self, proposals: [Proposal]) {
  proved require proposals.all_distinct(proposal => proposal.receipt)
  proved require every proposal in proposals { @can_decide(proposal) }
  claim Ledger.post_all never failed
  claim @continues(old self) and @adds_outcomes(old self, proposals)

  // A receipt with several best options stays unresolved, and they're shown.
  claim every proposal in proposals {
    if proposal.is_tie() { @shows_tie(proposal) }
  }

  for at, proposal in proposals {
    invariant every key: DocumentKey { @holds.cents(key) >= cents_demanded(proposals[..at], key) }

    @holds.hold(proposal.best.demands)
  }

  // Applying a receipt lowers a balance and what is held of it by the same amount, so the order of
  // this loop makes no difference to `can_meet`.
  for at, Proposal { receipt, best } in proposals {
    invariant @continues(old self) and every later in proposals[at..] { @can_decide(later) }
    invariant @adds_outcomes(old self, proposals[..at])
    invariant every one in proposals {
      if one.is_tie() { not @outcomes.has(one.receipt) }
    }

    invariant every key: DocumentKey { @holds.cents(key) >= cents_demanded(proposals[at..], key) }

    prove every key: DocumentKey {
      cents_demanded(proposals[at..], key)
        == best.demands.cents(key) + cents_demanded(proposals[at + 1..], key)
    }

    prove every key: DocumentKey { best.demands.cents(key) <= @holds.cents(key) }
    if best.options is [only]
        and not only.evidence.needs_confirming()
        and @holds.can_meet(best.demands, @ledger) {
      proof @has_room(receipt, only.entries, best.demands)
      @holds.release(best.demands)
      @apply(receipt, only)
    } else {
      @holds.mark_unresolved(receipt, best.demands)
    }
  }

  for at, Proposal { receipt, best } in proposals {
    invariant @continues(old self) and @adds_outcomes(old self, proposals)
    invariant every i, one in proposals {
      if one.is_tie() {
        if i < at { @shows_tie(one) } else { not @outcomes.has(one.receipt) }
      }
    }

    if @outcomes.has(receipt) { continue }
    @outcomes[receipt] = match best.options {
      [only] if only.evidence.needs_confirming() => :unconfirmed(only)
      [only] => :contested(Contest {
        allocation: only,
        rivals: @holds.rivals(receipt, best.demands, @ledger),
      })
      else => :tied(Tie { options: best.options, not_shown: best.not_shown })
    }
  }
}

fn Run.apply(edit self, receipt: Str, allocation: Allocation) {
  proved require @ledger.receipts.has(receipt) and not @outcomes.has(receipt)
  proved require @catalog.clues_by_receipt.has(receipt)
  proved require every entry in allocation.entries { entry.receipt == receipt }
  proved require @ledger.has_room_for(allocation.entries)
  proved require is_fair(@catalog, @ledger, @settings.search_limit, receipt, allocation.entries)
  claim Ledger.post_all never failed
  claim @continues(old self) and identical(@holds, old @holds)
  claim keeps_fair(@catalog, old @ledger, @ledger, @settings.search_limit)
  claim every id: Text {
    @outcomes.get(id) == if id == receipt { :applied(allocation) } else { (old @outcomes).get(id) }
  }

  @ledger.post_all(allocation.entries) catch _ { panic("an allocation takes only what is open") }
  proof fees_stay_fair(@catalog, old @ledger, @ledger, @settings.search_limit)
  @outcomes[receipt] = :applied(allocation)
}
