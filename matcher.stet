// Matches bank receipts to invoices, through part payments, bank fees and credit notes.
//
//     settled = matcher.settle(Books { invoices, receipts }, Settings { fee_allowance: 15.00 })
//     if settled.outcome("R-1") is :tied(tie) { … }
pub module

import ./src/decisions
import ./src/evidence
import ./src/ledger
import ./src/outcome
import ./src/records
import ./src/report
import ./src/settlement
import ./src/total

// What goes in.
pub type Books = records.Books
pub type Invoice = records.Invoice
pub type Receipt = records.Receipt
pub type CreditNote = records.CreditNote
pub type ListedPayer = records.ListedPayer
pub type Decision = records.Decision
pub type Cap = records.Cap
pub type Posting = records.Posting
pub type Batch = records.Batch
pub type Settings = records.Settings
pub type Money = records.Money
pub type Amount = records.Amount
pub type Balance = records.Balance
pub type Name = records.Name
pub type PayerName = records.PayerName
pub type OptionCount = records.OptionCount

// What became of each receipt, and why.
pub type Settlement = settlement.Settlement
pub type Outcome = outcome.Outcome
pub type Allocation = outcome.Allocation
pub type Tie = outcome.Tie
pub type Contest = outcome.Contest
pub type Rival = outcome.Rival
pub type NoMatch = outcome.NoMatch
pub type DocumentKind = records.DocumentKind
pub type Evidence = evidence.Evidence
pub type Payer = evidence.Payer
pub type Reference = evidence.Reference
pub type Fit = evidence.Fit
pub type Timing = evidence.Timing
pub type Doubt = evidence.Doubt
pub type ReasonToWait = evidence.ReasonToWait
pub type Strength = evidence.Strength

// Where every cent went.
pub type Ledger = ledger.Ledger
pub type InvoiceAccount = ledger.InvoiceAccount
pub type ReceiptAccount = ledger.ReceiptAccount
pub type CreditAccount = ledger.CreditAccount
pub type Entry = records.Entry
pub type Source = records.Source
pub type Refusal = ledger.Refusal

// Why books can be refused.
pub type DuplicateId = ledger.DuplicateId
pub type RecordKind = records.RecordKind
pub type InvalidPosting = ledger.InvalidPosting
pub type InvalidDecision = decisions.InvalidDecision
pub type Problem = decisions.Problem
pub type TotalTooLarge = total.TotalTooLarge
pub type BatchTooLarge = settlement.BatchTooLarge

// Proposes an allocation for each receipt that has a clear one, and leaves the rest unapplied.
pub fn settle(books: Books, settings: Settings = Settings {}) -> Settlement
    fails DuplicateId | InvalidPosting | InvalidDecision | TotalTooLarge {
  // Decisions and posted entries can name what isn't there. Books with neither are only refused for
  // these reasons.
  claim if books.decisions.is_empty() and books.posted.is_empty() {
    succeeds == (records.has_unique_ids(books) and records.has_countable_total(books, settings))
  }

  // The ledger's own claims, which account for every cent, are about these records and this
  // allowance.
  claim if succeeds {
    result.ledger.has_records(books) and result.ledger.fee_allowance == settings.fee_allowance
  }

  // No posted entry is changed or dropped, and the accounts count each of them once.
  claim if succeeds { is_permutation(result.ledger.posted, books.posted) }

  // A posted receipt isn't matched again, unless a person decides what the rest of it pays.
  claim if succeeds { result.respects_posted(books) }

  // What is shown for each receipt is what the ledger did with it.
  claim if succeeds { result.shows_the_ledger() }

  // No new fee is written off that an installment explains. Unless a person decides on it, nor is
  // one that credit notes explain, that is on a guessed combination, that comes with a document
  // added to a reference, or that is larger than its receipt. These are rules 7 to 9 in NOTES.md.
  // - What a reference names, and which customer a payer is, are taken as the matcher reads them.
  claim if succeeds { result.keeps_fee_rules(books, settings) }

  // The ledger never refuses an allocation that the matcher applies.
  claim ledger.Ledger.post_all never failed

  settlement.settle(books, settings)
}

// Books that are accepted in one order are accepted in any, with the very same settlement.
pub proof fn order_is_ignored(a: Books, b: Books, settings: Settings) {
  require records.has_same_records(a, b)

  claim if settle(a, settings) returns settled {
    settle(b, settings) returns _ and identical(settle(b, settings), settled)
  }

  settlement.order_is_ignored(a, b, settings)
}

// Writes a settlement for a bookkeeper to read.
pub fn report_text(settled: Settlement) -> Text { report.text(settled) }
