// The accounts of one run. Money moves only through `Ledger.post`, so the claims here hold whatever
// the matching code proposes.
import ./records { Amount, Balance, Books, CreditNote, Invoice, Money, Receipt, RecordKind }

// What reduces an invoice: the receipt's money, a fee that the bank took from it, or a credit note.
pub type Source = payment | fee | credit(Text)

// One amount that is set against an invoice when a receipt is applied.
pub data Entry { receipt: Text, invoice: Text, source: Source, amount: Amount }

pub data InvoiceAccount {
  invoice: Invoice,
  paid: Balance = 0,
  credited: Balance = 0,
  fees: Balance = 0,
  unpaid: Balance,
}

// `fees` never reached the bank account, so they aren't part of the receipt's amount.
pub data ReceiptAccount {
  receipt: Receipt,
  applied: Balance = 0,
  remaining: Balance,
  fees: Balance = 0,
}

pub data CreditAccount { credit: CreditNote, used: Balance = 0, remaining: Balance }

// Each Map's key is the record's id.
pub type Ledger {
  pub readonly fee_allowance: Balance,
  pub readonly invoices: Map<Text, InvoiceAccount>,
  pub readonly receipts: Map<Text, ReceiptAccount>,
  pub readonly credits: Map<Text, CreditAccount>,
  pub readonly entries: List<Entry> = [],
}
  // Each invoice equals its payments, credits, fees and unpaid balance.
  claim every id, account in @invoices {
    account.invoice.amount == account.paid + account.credited + account.fees + account.unpaid
      and account.paid.units
        == @entries.sum(e => cents_if(e.invoice == id and e.source is :payment, e))
      and account.credited.units
        == @entries.sum(e => cents_if(e.invoice == id and e.source is :credit(_), e))
      and account.fees.units == @entries.sum(e => cents_if(e.invoice == id and e.source is :fee, e))
  }
  // Each receipt equals what was applied plus what remains.
  claim every id, account in @receipts {
    account.receipt.amount == account.applied + account.remaining
      and account.applied.units
        == @entries.sum(e => cents_if(e.receipt == id and e.source is :payment, e))
  }
  // A receipt's fees are within the allowance.
  claim every id, account in @receipts {
    account.fees <= @fee_allowance
      and account.fees.units == @entries.sum(e => cents_if(e.receipt == id and e.source is :fee, e))
  }
  // No credit is spent twice.
  claim every id, account in @credits {
    account.credit.amount == account.used + account.remaining
      and account.used.units == @entries.sum(e => cents_if(e.source == :credit(id), e))
  }
  // No money comes from nowhere, or goes nowhere.
  claim every entry in @entries {
    @invoices.has(entry.invoice) and @receipts.has(entry.receipt)
  }
  // No credit is given to another customer.
  claim every entry in @entries {
    if entry.source is :credit(id) {
      @credits.get(id) is some(from)
        and @invoices.get(entry.invoice) is some(to)
        and from.credit.customer == to.invoice.customer
    }
  }

spec fn cents_if(counts: Bool, entry: Entry) -> Int {
  if counts { entry.amount.units } else { 0 }
}

// Every record of the books has an account under its id, which holds that record unchanged.
pub spec fn Ledger.has_records(self, books: Books) -> Bool {
  books.invoices.all(invoice => @invoices.get(invoice.id)?.invoice == invoice)
    and books.receipts.all(receipt => @receipts.get(receipt.id)?.receipt == receipt)
    and books.credits.all(credit => @credits.get(credit.id)?.credit == credit)
}

pub data DuplicateId { kind: RecordKind, id: Text }

DuplicateId is Shown {
  fn text(self) -> Text { "more than one {@kind.noun} has the id {@id}" }
}

// Opens an account for each record, in the order given, with nothing applied.
pub fn Ledger.open(books: Books, fee_allowance: Balance) -> Ledger fails DuplicateId {
  claim if succeeds {
    result.has_records(books) and result.fee_allowance == fee_allowance
  }

  var invoices = Map<Text, InvoiceAccount>()
  for invoice in books.invoices {
    if invoices.has(invoice.id) { fail DuplicateId { kind: :invoice, id: invoice.id } }
    invoices[invoice.id] = InvoiceAccount { invoice, unpaid: invoice.amount }
  }

  var receipts = Map<Text, ReceiptAccount>()
  for receipt in books.receipts {
    if receipts.has(receipt.id) { fail DuplicateId { kind: :receipt, id: receipt.id } }
    receipts[receipt.id] = ReceiptAccount { receipt, remaining: receipt.amount }
  }

  var credits = Map<Text, CreditAccount>()
  for credit in books.credits {
    if credits.has(credit.id) { fail DuplicateId { kind: :credit, id: credit.id } }
    credits[credit.id] = CreditAccount { credit, remaining: credit.amount }
  }

  Ledger { fee_allowance, invoices, receipts, credits }
}

pub type Refusal =
  | unknown_record
  | invoice_overpaid
  | receipt_overspent
  | fee_too_large
  | credit_overspent
  | another_customers_credit

// Records the entry, or fails and changes nothing.
pub fn Ledger.post(edit self, entry: Entry) fails Refusal {
  claim if succeeds { @entries == old @entries + [entry] } else { identical(self, old self) }

  edit to = @invoices.get(entry.invoice) else fail Refusal.unknown_record
  edit from = @receipts.get(entry.receipt) else fail Refusal.unknown_record
  amount = entry.amount
  if amount > to.unpaid { fail Refusal.invoice_overpaid }

  match entry.source {
    :payment => {
      if amount > from.remaining { fail Refusal.receipt_overspent }
      from.remaining -= amount
      from.applied += amount
      to.paid += amount
    }
    :fee => {
      if amount > @fee_allowance - from.fees { fail Refusal.fee_too_large }
      from.fees += amount
      to.fees += amount
    }
    :credit(id) => {
      edit note = @credits.get(id) else fail Refusal.unknown_record
      if note.credit.customer != to.invoice.customer { fail Refusal.another_customers_credit }
      if amount > note.remaining { fail Refusal.credit_overspent }
      note.remaining -= amount
      note.used += amount
      to.credited += amount
    }
  }

  to.unpaid -= amount
  @entries.push(entry)
}
