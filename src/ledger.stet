// The accounts of one run. Money moves only through `move_money`, so the claims here hold whatever
// the journal has, and whatever the matching code proposes.
part proofs/ledger

import ./records {
  Amount, Balance, Books, CreditNote, DocumentKind, Entry, Invoice, Money, Posting, Receipt,
  RecordKind, Source, has_same_records, has_unique_ids,
}

pub data InvoiceAccount {
  invoice: Invoice,
  paid: Balance = 0,
  credited: Balance = 0,
  fees: Balance = 0,
  unpaid: Balance,
}

// `fees` never reached the bank account, so they aren't part of the receipt's amount.
pub data ReceiptAccount {
  receipt: Receipt,
  applied: Balance = 0,
  remaining: Balance,
  fees: Balance = 0,
  posted: List<Posting> = [],
  opening: Balance,  // What remained after the posted entries, when the run began.
}

pub fn ReceiptAccount.is_posted(self) -> Bool { not @posted.is_empty() }

pub fn ReceiptAccount.posted_entries(self) -> List<Entry> { @posted.map(posting => posting.entry) }

pub data CreditAccount { credit: CreditNote, used: Balance = 0, remaining: Balance }

// Each Map's key is the record's id. The accounts include both lists of entries.
pub type Ledger {
  pub readonly fee_allowance: Balance,
  pub readonly invoices: Map<Text, InvoiceAccount>,
  pub readonly receipts: Map<Text, ReceiptAccount>,
  pub readonly credits: Map<Text, CreditAccount>,
  pub readonly posted: List<Posting> = [],  // These come from the journal.
  pub readonly entries: List<Entry> = [],   // These are new in this run.
}
  // Each invoice equals its payments, credits, fees and unpaid balance.
  claim every id, account in @invoices {
    all = all_entries(@posted, @entries)
    account.invoice.amount == account.paid + account.credited + account.fees + account.unpaid
      and account.paid.units == all.sum(e => cents_if(e.invoice == id and e.source is :payment, e))
      and account.credited.units
        == all.sum(e => cents_if(e.invoice == id and e.source is :credit(_), e))
      and account.fees.units == all.sum(e => cents_if(e.invoice == id and e.source is :fee, e))
  }
  // Each receipt equals what was applied plus what remains.
  claim every id, account in @receipts {
    account.receipt.amount == account.applied + account.remaining
      and account.applied.units == cents_paid(all_entries(@posted, @entries), id, :payment)
      and account.opening.units == account.remaining.units + cents_paid(@entries, id, :payment)
  }
  // A receipt opens with its whole amount unless it's posted, and never gains.
  claim every _, account in @receipts {
    account.remaining <= account.opening
      and (account.is_posted() or account.opening == account.receipt.amount)
  }
  // A receipt's new fees are within the allowance, and a posted receipt has none.
  claim every id, account in @receipts {
    account.fees.units == cents_paid(all_entries(@posted, @entries), id, :fee)
      and account.posted == @posted.filter(posting => posting.entry.receipt == id)
      and if account.is_posted() {
        cents_paid(@entries, id, :fee) == 0
      } else {
        account.fees <= @fee_allowance
      }
  }
  // No credit is spent twice.
  claim every id, account in @credits {
    account.credit.amount == account.used + account.remaining
      and account.used.units == cents_from(all_entries(@posted, @entries), :credit(id))
  }
  // No money comes from nowhere, or goes nowhere.
  claim every entry in all_entries(@posted, @entries) {
    @invoices.has(entry.invoice) and @receipts.has(entry.receipt)
  }
  // No credit is given to another customer.
  claim every entry in all_entries(@posted, @entries) {
    if entry.source is :credit(id) {
      @credits.get(id) is some(from)
        and @invoices.get(entry.invoice) is some(to)
        and from.credit.customer == to.invoice.customer
    }
  }

spec fn all_entries(posted: [Posting], entries: [Entry]) -> [Entry] {
  posted.map(posting => posting.entry) + entries
}

pub spec fn cents_if(counts: Bool, entry: Entry) -> Int {
  if counts { entry.amount.units } else { 0 }
}

pub spec fn cents_from(entries: [Entry], source: Source) -> Int {
  entries.sum(entry => cents_if(entry.source == source, entry))
}

// Every record of the books has an account under its id, which holds that record unchanged, and
// there are no other accounts.
pub spec fn Ledger.has_records(self, books: Books) -> Bool {
  holds_invoices(@invoices, books.invoices)
    and holds_receipts(@receipts, books.receipts)
    and holds_credits(@credits, books.credits)
}

spec fn holds_invoices(accounts: Map<Text, InvoiceAccount>, invoices: [Invoice]) -> Bool {
  invoices.all(invoice => accounts.get(invoice.id)?.invoice == invoice)
    and every id, account in accounts { account.invoice.id == id and invoices.has(account.invoice) }
}

spec fn holds_receipts(accounts: Map<Text, ReceiptAccount>, receipts: [Receipt]) -> Bool {
  receipts.all(receipt => accounts.get(receipt.id)?.receipt == receipt)
    and every id, account in accounts { account.receipt.id == id and receipts.has(account.receipt) }
}

spec fn holds_credits(accounts: Map<Text, CreditAccount>, credits: [CreditNote]) -> Bool {
  credits.all(credit => accounts.get(credit.id)?.credit == credit)
    and every id, account in accounts { account.credit.id == id and credits.has(account.credit) }
}

pub data DuplicateId { kind: RecordKind, id: Text }

DuplicateId is Shown {
  fn text(self) -> Text { "more than one {@kind.noun} has the id {@id}" }
}

pub data InvalidPosting { posting: Posting, problem: Refusal }

InvalidPosting is Shown {
  fn text(self) -> Text {
    Posting { batch, entry, .. } = @posting
    "the entry posted for {entry.receipt} to {entry.invoice} in batch {batch} {@problem.phrase}"
  }
}

// Opens an account for each record, in the order given, with only the posted entries applied.
pub fn Ledger.open(books: Books, fee_allowance: Balance) -> Ledger
    fails DuplicateId | InvalidPosting {
  claim if books.posted.is_empty() and has_unique_ids(books) { succeeds }
  claim if succeeds {
    has_unique_ids(books)
      and result.has_records(books)
      and result.fee_allowance == fee_allowance
      and result.posted == books.posted
      and result.entries.is_empty()
  }

  var ledger = Ledger {
    fee_allowance,
    invoices: open_invoices(books.invoices),
    receipts: open_receipts(books.receipts),
    credits: open_credits(books.credits),
  }

  for posting in books.posted {
    ledger.bring_forward(posting) catch problem { fail InvalidPosting { posting, problem } }
  }

  ledger
}

pub fn Ledger.account_of(self, receipt_id: Str) -> read ReceiptAccount {
  @receipts.get(receipt_id) else panic("every receipt has an account")
}

fn open_invoices(invoices: [Invoice]) -> Map<Text, InvoiceAccount> fails DuplicateId {
  claim succeeds == invoices.all_distinct(invoice => invoice.id)
  claim if succeeds {
    holds_invoices(result, invoices) and every _, account in result {
      account == InvoiceAccount { invoice: account.invoice, unpaid: account.invoice.amount }
    }
  }

  var accounts = Map<Text, InvoiceAccount>()
  for at, invoice in invoices {
    invariant holds_invoices(accounts, invoices[..at])
      and invoices[..at].all_distinct(one => one.id)

    if accounts.has(invoice.id) { fail DuplicateId { kind: :invoice, id: invoice.id } }
    accounts[invoice.id] = InvoiceAccount { invoice, unpaid: invoice.amount }
  }

  accounts
}

fn open_receipts(receipts: [Receipt]) -> Map<Text, ReceiptAccount> fails DuplicateId {
  claim succeeds == receipts.all_distinct(receipt => receipt.id)
  claim if succeeds {
    holds_receipts(result, receipts) and every _, account in result {
      amount = account.receipt.amount
      account == ReceiptAccount { receipt: account.receipt, remaining: amount, opening: amount }
    }
  }

  var accounts = Map<Text, ReceiptAccount>()
  for at, receipt in receipts {
    invariant holds_receipts(accounts, receipts[..at])
      and receipts[..at].all_distinct(one => one.id)

    if accounts.has(receipt.id) { fail DuplicateId { kind: :receipt, id: receipt.id } }
    accounts[receipt.id] = ReceiptAccount {
      receipt,
      remaining: receipt.amount,
      opening: receipt.amount,
    }
  }

  accounts
}

fn open_credits(credits: [CreditNote]) -> Map<Text, CreditAccount> fails DuplicateId {
  claim succeeds == credits.all_distinct(credit => credit.id)
  claim if succeeds {
    holds_credits(result, credits) and every _, account in result {
      account == CreditAccount { credit: account.credit, remaining: account.credit.amount }
    }
  }

  var accounts = Map<Text, CreditAccount>()
  for at, credit in credits {
    invariant holds_credits(accounts, credits[..at]) and credits[..at].all_distinct(one => one.id)

    if accounts.has(credit.id) { fail DuplicateId { kind: :credit, id: credit.id } }
    accounts[credit.id] = CreditAccount { credit, remaining: credit.amount }
  }

  accounts
}

pub table Refusal          | phrase: Str {
  unknown_record           | "names a receipt, invoice or credit note that doesn't exist"
  invoice_overpaid         | "takes more than is left of the invoice"
  receipt_overspent        | "takes more than is left of the receipt"
  fee_too_large            | "writes off more than is allowed"
  credit_overspent         | "takes more than is left of the credit note"
  another_customers_credit | "uses another customer's credit note"
  different_date           | "has a different date from the receipt"
  different_customer       | "has a different customer from the invoice"
}

// The ledgers have accounts for the same records, and the same allowance.
pub spec fn Ledger.has_same_terms(self, other: Ledger) -> Bool {
  @fee_allowance == other.fee_allowance
    and every id: Text {
      @invoices.get(id)?.invoice == other.invoices.get(id)?.invoice
    }
    and every id: Text {
      @receipts.get(id)?.receipt == other.receipts.get(id)?.receipt
    }
    and every id: Text { @credits.get(id)?.credit == other.credits.get(id)?.credit }
}

// This ledger is the earlier one, with any more money applied and credit used.
pub spec fn Ledger.comes_after(self, earlier: Ledger) -> Bool {
  @has_same_terms(earlier)
    and @posted == earlier.posted
    and every id, account in @receipts {
      earlier.receipts.get(id) is some(was)
        and was.applied <= account.applied
        and was.opening == account.opening
        and was.posted == account.posted
    }
    and every id, account in @credits {
      earlier.credits.get(id) is some(was) and was.used <= account.used
    }
}

// How much the entries take from one document.
pub spec fn cents_taken(entries: [Entry], kind: DocumentKind, id: Text) -> Int {
  if kind is :credit { return cents_from(entries, :credit(id)) }
  entries.sum(entry => cents_if(entry.invoice == id, entry))
}

pub spec fn cents_paid(entries: [Entry], receipt: Text, source: Source) -> Int {
  entries.sum(entry => cents_if(entry.receipt == receipt and entry.source == source, entry))
}

// Together, the entries break none of the ledger's rules.
pub spec fn Ledger.has_room_for(self, entries: [Entry]) -> Bool {
  every entry in entries { @has_accounts_for(entry) }
    and every id, account in @invoices {
      cents_taken(entries, :invoice, id) <= account.unpaid.units
    }
    and every id, account in @credits {
      cents_taken(entries, :credit, id) <= account.remaining.units
    }
    and every id, account in @receipts {
      cents_paid(entries, id, :payment) <= account.remaining.units
        and cents_paid(entries, id, :fee) <= account.fee_room(@fee_allowance).units
    }
}

pub spec fn Ledger.has_accounts_for(self, entry: Entry) -> Bool {
  @receipts.has(entry.receipt)
    and @invoices.get(entry.invoice) is some(to)
    and if entry.source is :credit(id) { @credits.get(id)?.credit.customer == to.invoice.customer }
}

// Records the entries in order, and stops at one that is refused.
pub fn Ledger.post_all(edit self, entries: [Entry]) fails Refusal {
  claim if (old self).has_room_for(entries) { succeeds }
  claim if succeeds { @entries == old @entries + entries }
  claim @comes_after(old self)

  for at, entry in entries {
    invariant @entries == old @entries + entries[..at] and @comes_after(old self)
    invariant if (old self).has_room_for(entries) { @has_room_for(entries[at..]) }

    spec before = self
    proof if (old self).has_room_for(entries) { @has_room_for_first(entries[at..]) }
    @post(entry)
    proof if (old self).has_room_for(entries) { @has_room_for_rest(before, entries[at..]) }
  }
}

// Records the entry, or fails and changes nothing.
pub fn Ledger.post(edit self, entry: Entry) fails Refusal {
  claim if succeeds { @entries == old @entries + [entry] } else { identical(self, old self) }
  claim @comes_after(old self)
  claim if (old self).has_room_for([entry]) { succeeds }
  claim if succeeds { @has_balances_after(old self, [entry]) }

  edit to = @invoices.get(entry.invoice) else fail Refusal.unknown_record
  edit from = @receipts.get(entry.receipt) else fail Refusal.unknown_record
  if entry.source is :fee and entry.amount > from.fee_room(@fee_allowance) {
    fail Refusal.fee_too_large
  }

  move_money(entry, edit to, edit from, edit @credits)
  @entries.push(entry)
}

// How much this run may write off for the receipt.
pub fn ReceiptAccount.allowance(self, fee_allowance: Balance) -> Balance {
  if @is_posted() { 0 } else { fee_allowance }
}

// How much of that is left.
pub fn ReceiptAccount.fee_room(self, fee_allowance: Balance) -> Money {
  if @is_posted() { 0 } else { fee_allowance - @fees }
}

// Records an entry of the journal, or fails and changes nothing. A fee stands whatever the
// allowance is now.
fn Ledger.bring_forward(edit self, posting: Posting) fails Refusal {
  require @entries.is_empty()
  claim if succeeds { @posted == old @posted + [posting] } else { identical(self, old self) }
  claim @entries.is_empty() and @has_same_terms(old self)

  edit to = @invoices.get(posting.entry.invoice) else fail Refusal.unknown_record
  edit from = @receipts.get(posting.entry.receipt) else fail Refusal.unknown_record
  if posting.date != from.receipt.date { fail Refusal.different_date }
  if posting.customer != to.invoice.customer { fail Refusal.different_customer }

  move_money(posting.entry, edit to, edit from, edit @credits)
  from.opening = from.remaining
  from.posted.push(posting)
  @posted.push(posting)
}

fn move_money(
  entry: Entry,
  edit to: InvoiceAccount,
  edit from: ReceiptAccount,
  edit credits: Map<Text, CreditAccount>,
) fails Refusal {
  amount = entry.amount
  if amount > to.unpaid { fail Refusal.invoice_overpaid }

  match entry.source {
    :payment => {
      if amount > from.remaining { fail Refusal.receipt_overspent }
      from.remaining -= amount
      from.applied += amount
      to.paid += amount
    }
    :fee => {
      from.fees += amount
      to.fees += amount
    }
    :credit(id) => {
      edit note = credits.get(id) else fail Refusal.unknown_record
      if note.credit.customer != to.invoice.customer { fail Refusal.another_customers_credit }
      if amount > note.remaining { fail Refusal.credit_overspent }
      note.remaining -= amount
      note.used += amount
      to.credited += amount
    }
  }

  to.unpaid -= amount
}
