// Settles the books, and says what can be relied on in the result.
part turns, proofs/turns

import ./catalog { Catalog }
import ./decisions { InvalidDecision }
import ./evidence { Strength }
import ./fee_rules { fees_stay_fair, is_fair, keeps_fair }
import ./holds { Demands, Holds }
import ./journal
import ./ledger { DuplicateId, InvalidPosting, Ledger }
import ./ordering { in_date_order, sorts_alike }
import ./outcome { Allocation, Contest, NoMatch, Outcome, Tie, applied_entries }
import ./records {
  Books, DocumentKey, Entry, Posting, Receipt, Settings, has_countable_total, has_same_records,
  has_unique_ids,
}
import ./search { Search }
import ./shortlist { Shortlist }
import ./total { TotalTooLarge, check_total }

pub data Settlement {
  ledger: Ledger,
  outcomes: Map<Text, Outcome>,  // There's one for each receipt, by its id.
  // For an unmatched receipt that could have paid posted fees, the receipts that they're posted
  // with.
  missed_fees: Map<Text, List<Text>> = Map(),
}

pub fn Settlement.outcome(self, receipt_id: Str) -> read Outcome {
  require @outcomes.has(receipt_id)

  @outcomes.get(receipt_id) else panic("that was required")
}

// Gives an unmatched receipt's whole reason, which names any posted fee that it could have paid.
pub fn Settlement.explain(self, receipt_id: Str, why: NoMatch) -> Text {
  with_fees = @missed_fees.get(receipt_id) else return why.reason
  "{why.reason}, and it could have paid the fee posted with {with_fees.join(" or with ")}"
}

pub data BatchTooLarge {}

BatchTooLarge is Shown {
  fn text(self) -> Text {
    "the highest batch's number is too large to have one after it"
  }
}

// Returns what this run applied as the journal's next batch, in the report's order.
pub fn Settlement.new_postings(self) -> List<Posting> fails BatchTooLarge {
  // The batch has each of the ledger's new entries once, and nothing else.
  claim if succeeds and @shows_the_ledger() {
    every id: Text {
      result.map(posting => posting.entry).filter(entry => entry.receipt == id)
        == @ledger.entries.filter(entry => entry.receipt == id)
    }
  }

  if @ledger.entries.is_empty() { return [] }

  highest = @ledger.posted.map(posting => Int(posting.batch)).max() else 0
  batch = highest.checked_add(1) else fail BatchTooLarge {}
  var postings = List<Posting>()
  for id, account in @ledger.receipts {
    invariant if @shows_the_ledger() {
      every other: Text {
        postings.map(posting => posting.entry).filter(entry => entry.receipt == other)
          == if _rest.has(other) { [] } else { applied_entries(@outcomes.get(other)) }
      }
    }

    :applied(allocation) = @outcome(id) else continue
    added = allocation.entries.map(entry => {
      paid = @ledger.invoices.get(entry.invoice) else panic("every invoice has an account")
      Posting { batch, date: account.receipt.date, customer: paid.invoice.customer, entry }
    })

    prove added.map(posting => posting.entry) == allocation.entries
    prove if @shows_the_ledger() {
      every entry in allocation.entries { entry.receipt == id }
    }

    postings.append(added)
  }

  postings
}

// Each receipt has an outcome, and nothing else has one. Its new entries in the ledger are those of
// its applied allocation, so a receipt that is unresolved, unmatched or just posted has none.
pub spec fn Settlement.shows_the_ledger(self) -> Bool {
  agree(@outcomes, @ledger) and every id, _ in @ledger.receipts { @outcomes.has(id) }
}

spec fn agree(outcomes: Map<Text, Outcome>, ledger: Ledger) -> Bool {
  every id, _ in outcomes { ledger.receipts.has(id) } and every id: Text {
    ledger.entries.filter(entry => entry.receipt == id) == applied_entries(outcomes.get(id))
  }
}

// More of a posted receipt is applied only if it has a decision.
pub spec fn Settlement.respects_posted(self, books: Books) -> Bool {
  every id, outcome in @outcomes {
    if outcome is :applied(_) and @ledger.receipts.get(id)?.is_posted() == true {
      books.decisions.any(decision => decision.receipt == id)
    }
  }
}

// Each new fee keeps the rules in fee_rules.stet.
pub spec fn Settlement.keeps_fee_rules(self, books: Books, settings: Settings) -> Bool {
  if catalog_of(books, settings) returns catalog {
    fees_are_fair(@outcomes, catalog, @ledger, settings)
  }
}

fn catalog_of(books: Books, settings: Settings) -> Catalog {
  catalog_in_order(in_date_order(books), settings)
}

fn catalog_in_order(books: Books, settings: Settings) -> Catalog {
  Catalog.new(journal.left_to_match(books, Ledger.open(books, settings.fee_allowance)))
}

spec fn fees_are_fair(
  outcomes: Map<Text, Outcome>,
  catalog: Catalog,
  ledger: Ledger,
  settings: Settings,
) -> Bool {
  every id, outcome in outcomes {
    if outcome is :applied(allocation) {
      is_fair(catalog, ledger, settings.search_limit, id, allocation.entries)
    }
  }
}

pub fn settle(books: Books, settings: Settings = Settings {}) -> Settlement
    fails TotalTooLarge | DuplicateId | InvalidPosting | InvalidDecision {
  claim if books.decisions.is_empty() and books.posted.is_empty() {
    succeeds == (has_unique_ids(books) and has_countable_total(books, settings))
  }

  claim if succeeds {
    result.ledger.has_records(books) and result.ledger.fee_allowance == settings.fee_allowance
  }

  claim if succeeds { is_permutation(result.ledger.posted, books.posted) }
  claim if succeeds { result.shows_the_ledger() and result.respects_posted(books) }
  claim Ledger.post_all never failed
  claim if succeeds { result.keeps_fee_rules(books, settings) }

  settle_in_order(in_date_order(books), settings)
}

// Books that are accepted in one order are accepted in any, with the very same settlement.
pub proof fn order_is_ignored(a: Books, b: Books, settings: Settings) {
  require has_same_records(a, b)

  claim if settle(a, settings) returns settled {
    settle(b, settings) returns _ and identical(settle(b, settings), settled)
  }

  if settle(a, settings) returns _ { sorts_alike(a, b) }
}

fn settle_in_order(books: Books, settings: Settings) -> Settlement
    fails TotalTooLarge | DuplicateId | InvalidPosting | InvalidDecision {
  claim Ledger.post_all never failed
  claim if books.decisions.is_empty()
      and books.posted.is_empty()
      and has_unique_ids(books)
      and has_countable_total(books, settings) {
    succeeds
  }

  claim if succeeds {
    has_unique_ids(books)
      and has_countable_total(books, settings)
      and books.decisions.all_distinct(decision => decision.receipt)
      and result.ledger.has_records(books)
      and result.ledger.fee_allowance == settings.fee_allowance
      and result.ledger.posted == books.posted
      and result.shows_the_ledger()
      and result.respects_posted(books)
      and if catalog_in_order(books, settings) returns catalog {
        fees_are_fair(result.outcomes, catalog, result.ledger, settings)
      }
  }

  check_total(books, settings)
  ledger = Ledger.open(books, settings.fee_allowance)
  decisions.validate(books.decisions, ledger)

  to_match = journal.left_to_match(books, ledger)
  var run = Run { books, ledger, catalog: Catalog.new(to_match), settings }
  run.match_all(to_match.receipts)

  var missed_fees = journal.payable_fees(run.catalog, run.ledger)
  missed_fees.retain((id, _) => run.outcomes.get(id) is some(:unmatched(_)))
  Settlement { ledger: run.ledger, outcomes: run.outcomes, missed_fees }
}
