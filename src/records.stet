// The records that the matcher takes in.
import csv { Csv }
import time { Date }
import unicode

pub type Money = Decimal(2)
pub type Amount = Money where it > 0, "must be more than zero"
pub type Balance = Money where it >= 0, "can't be negative"
pub type Name = Text where not it.is_blank(), "can't be blank"
pub type PayerName = Text where has_letter_or_digit(it), "must have a letter or a digit"

fn has_letter_or_digit(text: Str) -> Bool {
  text.chars.any(char => unicode.is_letter(char) or unicode.is_digit(char))
}

// `amount` is what was open on the invoice before any entries in the journal.
pub data Invoice { id: Name, customer: Name, issued: Date, due: Date, amount: Amount }

// `payer` and `reference` are as the bank gives them, and may be empty.
pub data Receipt { id: Name, payer: Text, reference: Text, date: Date, amount: Amount }

// An amount that the business owes back to a customer.
pub data CreditNote { id: Name, customer: Name, issued: Date, amount: Amount }

// Another name that a customer pays under. `customer` is the exact text on their documents.
pub data ListedPayer { payer: PayerName, customer: Name }

pub Invoice is Csv
pub Receipt is Csv
pub CreditNote is Csv
pub ListedPayer is Csv

// A person's choice of what a receipt pays, by id, which is followed in the order given. With no
// invoices, the receipt is left unapplied.
pub data Decision {
  receipt: Name,
  invoices: List<Text>,
  credits: List<Text> = [],
  caps: List<Cap> = [],
}

// The amount that a decision gives for one of its documents. The decision is followed as if no more
// than that were open, so an invoice's covers payment, credit and fee together.
pub data Cap { kind: DocumentKind, id: Text, amount: Amount }

pub fn Cap.key(self) -> DocumentKey { (@kind, @id) }

// What reduces an invoice: the receipt's money, a fee that the bank took from it, or a credit note.
pub type Source = payment | fee | credit(Text)

// One amount that is set against an invoice when a receipt is applied.
pub data Entry { receipt: Text, invoice: Text, source: Source, amount: Amount }

pub type Batch = Int where it >= 1, "must be at least 1"

// An entry in the journal. The date is its receipt's, and the customer is its invoice's.
pub data Posting { batch: Batch, date: Date, customer: Text, entry: Entry }

pub data Books {
  invoices: List<Invoice> = [],
  receipts: List<Receipt> = [],
  credits: List<CreditNote> = [],
  decisions: List<Decision> = [],
  posted: List<Posting> = [],
  payers: List<ListedPayer> = [],
}

pub table RecordKind | noun: Str {
  invoice            | "invoice"
  receipt            | "receipt"
  credit             | "credit note"
}

// The kinds of record that a receipt can be set against.
pub table DocumentKind | noun: Str {
  invoice              | "invoice"
  credit               | "credit note"
}

// Ids are only unique within one kind of record, so it takes both to say which document is meant.
pub type DocumentKey = (DocumentKind, Text)

pub type OptionCount = Int where it >= 2, "must be at least 2"

pub data Settings {
  fee_allowance: Balance = 0,       // The most that a bank may have taken from one receipt.
  search_limit: Size = 100_000,     // How many combinations to consider for one receipt.
  options_shown: OptionCount = 10,  // How many allocations of a tie are spelled out.
}

// All the amounts and the allowance together come to less than 2^63 cents.
pub spec fn has_countable_total(books: Books, settings: Settings) -> Bool {
  settings.fee_allowance.units
      + books.invoices.sum(invoice => invoice.amount.units)
      + books.receipts.sum(receipt => receipt.amount.units)
      + books.credits.sum(credit => credit.amount.units)
    < 1 << 63
}

// No two records of one kind have the same id.
pub spec fn has_unique_ids(books: Books) -> Bool {
  books.invoices.all_distinct(invoice => invoice.id)
    and books.receipts.all_distinct(receipt => receipt.id)
    and books.credits.all_distinct(credit => credit.id)
}

// The books differ only in the order of their records.
pub spec fn has_same_records(a: Books, b: Books) -> Bool {
  is_permutation(a.invoices, b.invoices)
    and is_permutation(a.receipts, b.receipts)
    and is_permutation(a.credits, b.credits)
    and is_permutation(a.decisions, b.decisions)
    and is_permutation(a.posted, b.posted)
    and is_permutation(a.payers, b.payers)
}
