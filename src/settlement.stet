// Runs the matching: who gets a turn when, and whether a proposal is applied.
import ./catalog { Catalog, Clues }
import ./decisions { InvalidDecision }
import ./evidence { Strength }
import ./holds { Holds }
import ./ledger { DuplicateId, Ledger }
import ./outcome { Allocation, Contest, Outcome, Tie }
import ./records {
  Amount, Books, Money, Receipt, Settings, has_countable_total, has_same_records, has_unique_ids,
}
import ./search { Search }
import ./shortlist { Shortlist }

pub data Settlement {
  ledger: Ledger,
  outcomes: Map<Text, Outcome>,  // There's one for each receipt, by its id.
}

pub fn Settlement.outcome(self, receipt_id: Str) -> read Outcome {
  require @outcomes.has(receipt_id)

  @outcomes.get(receipt_id) else panic("that was required")
}

pub data TotalTooLarge {}

TotalTooLarge is Shown {
  fn text(self) -> Text { "the amounts add up to more than can be counted" }
}

pub fn settle(books: Books, settings: Settings = Settings {}) -> Settlement
    fails TotalTooLarge | DuplicateId | InvalidDecision {
  claim if books.decisions.is_empty() {
    succeeds == (has_unique_ids(books) and has_countable_total(books, settings))
  }

  claim if succeeds {
    result.ledger.has_records(books) and result.ledger.fee_allowance == settings.fee_allowance
  }

  check_total(books, settings)
  sorted = in_date_order(books)
  ledger = Ledger.open(sorted, settings.fee_allowance)
  proof ledger.has_records_in_any_order(sorted, books)
  decisions.validate(sorted.decisions, ledger)

  var run = Run { books, ledger, catalog: Catalog.new(sorted), settings }
  var pending =
    sorted.receipts.map(receipt => Pending { receipt, clues: run.catalog.clues(receipt) })
  for strength in Strength.all { run.take_turns(edit pending, strength) }

  // A receipt that was passed over may match what later ones have left.
  loop {
    count_before = pending.size
    run.take_turns(edit pending, :payer_only)
    if pending.size == count_before { break }
  }

  for waiting in pending {
    run.outcomes[waiting.receipt.id] = :unmatched(run.search(waiting).why_unmatched())
  }

  Settlement { ledger: run.ledger, outcomes: run.outcomes }
}

type Pending { receipt: Receipt, clues: Clues }
type Proposal { receipt: Text, best: Shortlist }

type Run {
  books: read Books,
  ledger: Ledger,
  catalog: Catalog,
  settings: Settings,
  holds: Holds = Holds.new(),
  outcomes: Map<Text, Outcome> = Map(),
}
  claim @ledger.has_records(@books) and @ledger.fee_allowance == @settings.fee_allowance

fn Run.search(self, waiting: Pending) -> Search {
  Search {
    catalog: @catalog,
    ledger: @ledger,
    settings: @settings,
    receipt: waiting.receipt,
    clues: waiting.clues,
  }
}

// Gives an outcome to each pending receipt that has evidence of this strength, earliest day first.
// The receipts of one day all search the same ledger, so that none gains from being listed first.
fn Run.take_turns(edit self, edit pending: List<Pending>, strength: Strength) {
  for same_day in pending.chunks_by(waiting => waiting.receipt.date) {
    proposals = same_day.filter_map(waiting => {
      Proposal { receipt: waiting.receipt.id, best: try @search(waiting).best(strength) }
    })

    @decide(proposals)
  }

  pending.retain(waiting => not @outcomes.has(waiting.receipt.id))
}

fn Run.decide(edit self, proposals: [Proposal]) {
  for proposal in proposals { @holds.hold(proposal.best.demands) }

  // Applying a receipt lowers a balance and what is held of it by the same amount, so the order of
  // this loop makes no difference to `can_meet`.
  for Proposal { receipt, best } in proposals {
    if best.options is [only]
        and not only.evidence.needs_confirming()
        and @holds.can_meet(best.demands, @ledger) {
      @holds.release(best.demands)
      @apply(receipt, only)
    } else {
      @holds.mark_unresolved(receipt, best.demands)
    }
  }

  for Proposal { receipt, best } in proposals {
    if @outcomes.has(receipt) { continue }
    @outcomes[receipt] = match best.options {
      [only] if only.evidence.needs_confirming() => :unconfirmed(only)
      [only] => :contested(Contest {
        allocation: only,
        rivals: @holds.rivals(receipt, best.demands, @ledger),
      })
      else => :tied(Tie { options: best.options, not_shown: best.not_shown })
    }
  }
}

fn Run.apply(edit self, receipt: Str, allocation: Allocation) {
  for entry in allocation.entries {
    @ledger.post(entry) catch _ { panic("an allocation takes only what is open") }
  }

  @outcomes[receipt] = :applied(allocation)
}

// Once the total is known to fit, no sum of some of the amounts can overflow.
fn check_total(books: Books, settings: Settings) {
  claim succeeds == has_countable_total(books, settings)

  var total: Money = settings.fee_allowance
  total = add_up(total, books.invoices.map(invoice => invoice.amount))
  total = add_up(total, books.receipts.map(receipt => receipt.amount))
  _ = add_up(total, books.credits.map(credit => credit.amount))
}

fn add_up(start: Money, amounts: [Amount]) -> Money {
  spec cents = start.units + amounts.sum(amount => amount.units)

  claim if cents < 1 << 63 { succeeds and result.units == cents } else { fails }

  var total = start
  for at, amount in amounts {
    invariant total.units == start.units + amounts[..at].sum(one => one.units)

    total = total.checked_add(amount) else fail TotalTooLarge {}
  }

  total
}

// The ids only decide the order in which things are listed, and never who is paid.
fn in_date_order(books: Books) -> Books {
  claim has_unique_ids(result) == has_unique_ids(books) and has_same_records(result, books)

  Books {
    invoices: books.invoices.sorted_by(invoice => (invoice.due, invoice.id[..])),
    receipts: books.receipts.sorted_by(receipt => (receipt.date, receipt.id[..])),
    credits: books.credits.sorted_by(credit => (credit.issued, credit.id[..])),
    decisions: books.decisions.sorted_by(decision => decision.receipt[..]),
  }
}
