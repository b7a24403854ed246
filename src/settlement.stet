// Runs the matching: who gets a turn when, and whether a proposal is applied.
part proofs/settlement

import ./catalog { Catalog }
import ./decisions { InvalidDecision }
import ./evidence { Strength }
import ./fee_rules { fees_stay_fair, is_fair, keeps_fair }
import ./holds { Demands, Holds }
import ./journal
import ./ledger { DuplicateId, InvalidPosting, Ledger }
import ./ordering { in_date_order, sorts_alike }
import ./outcome { Allocation, Contest, NoMatch, Outcome, Tie, applied_entries }
import ./records {
  Books, DocumentKey, Entry, Posting, Receipt, Settings, has_countable_total, has_same_records,
  has_unique_ids,
}
import ./search { Search }
import ./shortlist { Shortlist }
import ./total { TotalTooLarge, check_total }

pub data Settlement {
  ledger: Ledger,
  outcomes: Map<Text, Outcome>,  // There's one for each receipt, by its id.
  // For an unmatched receipt that could have paid posted fees, the receipts that they're posted
  // with.
  missed_fees: Map<Text, List<Text>> = Map(),
}

pub fn Settlement.outcome(self, receipt_id: Str) -> read Outcome {
  require @outcomes.has(receipt_id)

  @outcomes.get(receipt_id) else panic("that was required")
}

// Gives an unmatched receipt's whole reason, which names any posted fee that it could have paid.
pub fn Settlement.explain(self, receipt_id: Str, why: NoMatch) -> Text {
  with_fees = @missed_fees.get(receipt_id) else return why.reason
  "{why.reason}, and it could have paid the fee posted with {with_fees.join(" or with ")}"
}

pub data BatchTooLarge {}

BatchTooLarge is Shown {
  fn text(self) -> Text {
    "the highest batch's number is too large to have one after it"
  }
}

// Returns what this run applied as the journal's next batch, in the report's order.
pub fn Settlement.new_postings(self) -> List<Posting> fails BatchTooLarge {
  // The batch has each of the ledger's new entries once, and nothing else.
  claim if succeeds and @shows_the_ledger() {
    every id: Text {
      result.map(posting => posting.entry).filter(entry => entry.receipt == id)
        == @ledger.entries.filter(entry => entry.receipt == id)
    }
  }

  if @ledger.entries.is_empty() { return [] }

  highest = @ledger.posted.map(posting => Int(posting.batch)).max() else 0
  batch = highest.checked_add(1) else fail BatchTooLarge {}
  var postings = List<Posting>()
  for id, account in @ledger.receipts {
    invariant if @shows_the_ledger() {
      every other: Text {
        postings.map(posting => posting.entry).filter(entry => entry.receipt == other)
          == if _rest.has(other) { [] } else { applied_entries(@outcomes.get(other)) }
      }
    }

    :applied(allocation) = @outcome(id) else continue
    added = allocation.entries.map(entry => {
      paid = @ledger.invoices.get(entry.invoice) else panic("every invoice has an account")
      Posting { batch, date: account.receipt.date, customer: paid.invoice.customer, entry }
    })

    prove added.map(posting => posting.entry) == allocation.entries
    prove if @shows_the_ledger() {
      every entry in allocation.entries { entry.receipt == id }
    }

    postings.append(added)
  }

  postings
}

// Each receipt has an outcome, and nothing else has one. Its new entries in the ledger are those of
// its applied allocation, so a receipt that is unresolved, unmatched or just posted has none.
pub spec fn Settlement.shows_the_ledger(self) -> Bool {
  agree(@outcomes, @ledger) and every id, _ in @ledger.receipts { @outcomes.has(id) }
}

spec fn agree(outcomes: Map<Text, Outcome>, ledger: Ledger) -> Bool {
  every id, _ in outcomes { ledger.receipts.has(id) } and every id: Text {
    ledger.entries.filter(entry => entry.receipt == id) == applied_entries(outcomes.get(id))
  }
}

// More of a posted receipt is applied only if it has a decision.
pub spec fn Settlement.respects_posted(self, books: Books) -> Bool {
  every id, outcome in @outcomes {
    if outcome is :applied(_) and @ledger.receipts.get(id)?.is_posted() == true {
      books.decisions.any(decision => decision.receipt == id)
    }
  }
}

// Each new fee keeps the rules in fee_rules.stet.
pub spec fn Settlement.keeps_fee_rules(self, books: Books, settings: Settings) -> Bool {
  if catalog_of(books, settings) returns catalog {
    fees_are_fair(@outcomes, catalog, @ledger, settings)
  }
}

fn catalog_of(books: Books, settings: Settings) -> Catalog {
  catalog_in_order(in_date_order(books), settings)
}

fn catalog_in_order(books: Books, settings: Settings) -> Catalog {
  Catalog.new(journal.left_to_match(books, Ledger.open(books, settings.fee_allowance)))
}

spec fn fees_are_fair(
  outcomes: Map<Text, Outcome>,
  catalog: Catalog,
  ledger: Ledger,
  settings: Settings,
) -> Bool {
  every id, outcome in outcomes {
    if outcome is :applied(allocation) {
      is_fair(catalog, ledger, settings.search_limit, id, allocation.entries)
    }
  }
}

pub fn settle(books: Books, settings: Settings = Settings {}) -> Settlement
    fails TotalTooLarge | DuplicateId | InvalidPosting | InvalidDecision {
  claim if books.decisions.is_empty() and books.posted.is_empty() {
    succeeds == (has_unique_ids(books) and has_countable_total(books, settings))
  }

  claim if succeeds {
    result.ledger.has_records(books) and result.ledger.fee_allowance == settings.fee_allowance
  }

  claim if succeeds { is_permutation(result.ledger.posted, books.posted) }
  claim if succeeds { result.shows_the_ledger() and result.respects_posted(books) }
  claim Ledger.post_all never failed
  claim if succeeds { result.keeps_fee_rules(books, settings) }

  settle_in_order(in_date_order(books), settings)
}

// Books that are accepted in one order are accepted in any, with the very same settlement.
pub proof fn order_is_ignored(a: Books, b: Books, settings: Settings) {
  require has_same_records(a, b)

  claim if settle(a, settings) returns settled {
    settle(b, settings) returns _ and identical(settle(b, settings), settled)
  }

  if settle(a, settings) returns _ { sorts_alike(a, b) }
}

fn settle_in_order(books: Books, settings: Settings) -> Settlement
    fails TotalTooLarge | DuplicateId | InvalidPosting | InvalidDecision {
  claim Ledger.post_all never failed
  claim if books.decisions.is_empty()
      and books.posted.is_empty()
      and has_unique_ids(books)
      and has_countable_total(books, settings) {
    succeeds
  }

  claim if succeeds {
    has_unique_ids(books)
      and has_countable_total(books, settings)
      and books.decisions.all_distinct(decision => decision.receipt)
      and result.ledger.has_records(books)
      and result.ledger.fee_allowance == settings.fee_allowance
      and result.ledger.posted == books.posted
      and result.shows_the_ledger()
      and result.respects_posted(books)
      and if catalog_in_order(books, settings) returns catalog {
        fees_are_fair(result.outcomes, catalog, result.ledger, settings)
      }
  }

  check_total(books, settings)
  ledger = Ledger.open(books, settings.fee_allowance)
  decisions.validate(books.decisions, ledger)

  to_match = journal.left_to_match(books, ledger)
  var run = Run { books, ledger, catalog: Catalog.new(to_match), settings }
  var pending = copy to_match.receipts
  spec at_first = run
  for strength in Strength.all {
    invariant run.is_waiting_for(pending) and run.continues(at_first)

    run.take_turns(edit pending, strength)
  }

  // A receipt that was passed over may match what later ones have left.
  loop {
    invariant run.is_waiting_for(pending) and run.continues(at_first)

    count_before = pending.size
    run.take_turns(edit pending, :payer_only)
    if pending.size == count_before { break }
  }

  run.end(pending)
  var missed_fees = journal.payable_fees(run.catalog, run.ledger)
  missed_fees.retain((id, _) => run.outcomes.get(id) is some(:unmatched(_)))
  Settlement { ledger: run.ledger, outcomes: run.outcomes, missed_fees }
}

type Proposal { receipt: Text, best: Shortlist }

type Run {
  books: read Books,
  ledger: Ledger,
  catalog: Catalog,
  settings: Settings,
  holds: Holds = Holds.new(),
  outcomes: Map<Text, Outcome> = Map(),
}
  claim @ledger.has_records(@books) and @ledger.fee_allowance == @settings.fee_allowance
  claim @catalog.lists_only(@books)
  claim every id, account in @ledger.receipts { @catalog.lists_as_installment(id, account.opening) }
  claim agree(@outcomes, @ledger)
  claim every id, outcome in @outcomes {
    if outcome is :applied(_) { @catalog.clues_by_receipt.has(id) }
  }
  claim fees_are_fair(@outcomes, @catalog, @ledger, @settings)
  claim every key: DocumentKey { @holds.cents(key) >= 0 }

fn Run.search(self, receipt: Receipt) -> Search {
  account = @ledger.account_of(receipt.id)
  Search {
    catalog: @catalog,
    ledger: @ledger,
    settings: Settings { ..@settings, fee_allowance: account.allowance(@settings.fee_allowance) },
    receipt,
    posted: account.posted_entries(),
    clues: @catalog.clues_of(receipt.id),
  }
}

// Gives an outcome to each pending receipt that has evidence of this strength, earliest day first.
// The receipts of one day all search the same ledger, so that none gains from being listed first.
fn Run.take_turns(edit self, edit pending: List<Receipt>, strength: Strength) {
  proved require @is_waiting_for(pending)
  claim Ledger.post_all never failed
  claim @is_waiting_for(pending) and @continues(old self)

  days = pending.chunks_by(waiting => waiting.date)
  spec var done = 0
  for at, same_day in days {
    invariant 0 <= done <= pending.size and @continues(old self)
    invariant identical(days[at..], pending[done..].chunks_by(waiting => waiting.date))
    invariant every i in done..pending.size { not @outcomes.has(pending[i].id) }
    invariant every id, _ in old @outcomes { @outcomes.has(id) }

    prove identical(same_day, pending[done..done + same_day.size])
    @decide(@propose(same_day, strength))
    spec done += same_day.size
  }

  pending.retain(waiting => not @outcomes.has(waiting.id))
}

// Gives an outcome to each receipt that had nothing to propose.
fn Run.end(edit self, pending: [Receipt]) {
  proved require @is_waiting_for(pending)
  claim @continues(old self) and every id, _ in @ledger.receipts { @outcomes.has(id) }

  for at, waiting in pending {
    invariant @is_waiting_for(pending[at..]) and @continues(old self)

    if @ledger.account_of(waiting.id).is_posted() { continue }
    @outcomes[waiting.id] = :unmatched(@search(waiting).why_unmatched())
  }

  for id, account in @ledger.receipts {
    if account.is_posted() and not @outcomes.has(id) { @outcomes[id] = :posted }
  }
}

fn Run.propose(self, same_day: [Receipt], strength: Strength) -> List<Proposal> {
  proved require same_day.all_distinct(waiting => waiting.id)
  proved require every waiting in same_day { @is_open(waiting) }
  claim result.all_distinct(proposal => proposal.receipt)
  claim every proposal in result {
    @can_decide(proposal) and same_day.any(waiting => waiting.id == proposal.receipt)
  }

  var proposals = List<Proposal>()
  for at, waiting in same_day {
    invariant every proposal in proposals {
      @can_decide(proposal) and same_day[..at].any(done => done.id == proposal.receipt)
    }

    best = @search(waiting).best(strength) else continue
    proposals.push(Proposal { receipt: waiting.id, best })
  }

  proposals
}

fn Run.decide(edit self, proposals: [Proposal]) {
  proved require proposals.all_distinct(proposal => proposal.receipt)
  proved require every proposal in proposals { @can_decide(proposal) }
  claim Ledger.post_all never failed
  claim @continues(old self) and @adds_outcomes(old self, proposals)

  // A receipt with several best options stays unresolved, and they're shown.
  claim every proposal in proposals {
    if proposal.is_tie() { @shows_tie(proposal) }
  }

  for at, proposal in proposals {
    invariant every key: DocumentKey { @holds.cents(key) >= cents_demanded(proposals[..at], key) }

    @holds.hold(proposal.best.demands)
  }

  // Applying a receipt lowers a balance and what is held of it by the same amount, so the order of
  // this loop makes no difference to `can_meet`.
  for at, Proposal { receipt, best } in proposals {
    invariant @continues(old self) and every later in proposals[at..] { @can_decide(later) }
    invariant @adds_outcomes(old self, proposals[..at])
    invariant every one in proposals {
      if one.is_tie() { not @outcomes.has(one.receipt) }
    }

    invariant every key: DocumentKey { @holds.cents(key) >= cents_demanded(proposals[at..], key) }

    prove every key: DocumentKey {
      cents_demanded(proposals[at..], key)
        == best.demands.cents(key) + cents_demanded(proposals[at + 1..], key)
    }

    prove every key: DocumentKey { best.demands.cents(key) <= @holds.cents(key) }
    if best.options is [only]
        and not only.evidence.needs_confirming()
        and @holds.can_meet(best.demands, @ledger) {
      proof @has_room(receipt, only.entries, best.demands)
      @holds.release(best.demands)
      @apply(receipt, only)
    } else {
      @holds.mark_unresolved(receipt, best.demands)
    }
  }

  for at, Proposal { receipt, best } in proposals {
    invariant @continues(old self) and @adds_outcomes(old self, proposals)
    invariant every i, one in proposals {
      if one.is_tie() {
        if i < at { @shows_tie(one) } else { not @outcomes.has(one.receipt) }
      }
    }

    if @outcomes.has(receipt) { continue }
    @outcomes[receipt] = match best.options {
      [only] if only.evidence.needs_confirming() => :unconfirmed(only)
      [only] => :contested(Contest {
        allocation: only,
        rivals: @holds.rivals(receipt, best.demands, @ledger),
      })
      else => :tied(Tie { options: best.options, not_shown: best.not_shown })
    }
  }
}

fn Run.apply(edit self, receipt: Str, allocation: Allocation) {
  proved require @ledger.receipts.has(receipt) and not @outcomes.has(receipt)
  proved require @catalog.clues_by_receipt.has(receipt)
  proved require every entry in allocation.entries { entry.receipt == receipt }
  proved require @ledger.has_room_for(allocation.entries)
  proved require is_fair(@catalog, @ledger, @settings.search_limit, receipt, allocation.entries)
  claim Ledger.post_all never failed
  claim @continues(old self) and identical(@holds, old @holds)
  claim keeps_fair(@catalog, old @ledger, @ledger, @settings.search_limit)
  claim every id: Text {
    @outcomes.get(id) == if id == receipt { :applied(allocation) } else { (old @outcomes).get(id) }
  }

  @ledger.post_all(allocation.entries) catch _ { panic("an allocation takes only what is open") }
  proof fees_stay_fair(@catalog, old @ledger, @ledger, @settings.search_limit)
  @outcomes[receipt] = :applied(allocation)
}
