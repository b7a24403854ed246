// The invoices and credit notes of a run, and the ways to find them from what a receipt says.
part proofs/catalog

import time { Date }
import ./fee_rules { could_pay }
import ./ledger { cents_from }
import ./payers
import ./records {
  Amount, Balance, Books, CreditNote, Decision, DocumentKey, DocumentKind, Entry, Invoice, Money,
  Receipt,
}
import ./references { Reading }

// An invoice or a credit note. A credit note is due on the day that it's issued.
pub data Document { kind: DocumentKind, id: Text, customer: Text, issued: Date, due: Date }

pub fn Document.key(self) -> DocumentKey { (@kind, @id) }

// A position in `Catalog.documents`.
pub type DocumentIndex = Size

// What a receipt's payer and reference point to. If a person has decided what it pays, `named` has
// their choice, in their order, and the reference is ignored.
pub data Clues {
  customers: List<Text>,
  only_listed_for: List<Text> = [],  // Those of the customers that only the list of payers gives.
  named: List<DocumentIndex>,
  is_decided: Bool = false,
  spells_an_invoice: Bool = false,  // It names one of the payer's invoices by more than a number.
}

// A receipt that names an invoice, and could be paying it.
pub data Installment { receipt: Text, amount: Balance }

// A receipt that names several invoices, and so could bring the rest of one along with the others.
pub data RestCandidate { receipt: Text, date: Date }

// A decision's receipt, and one of its documents.
type CapKey = (Text, DocumentKey)

pub type Catalog {
  pub readonly documents: List<Frozen<Document>>,  // These are in order of due date.
  pub readonly times_named: List<Int> = [],        // How many receipts name each document.
  pub readonly clues_by_receipt: Map<Text, Clues> = Map(),
  directory: payers.Directory,
  by_customer: Map<Text, List<DocumentIndex>> = Map(),
  credits_by_customer: Map<Text, List<DocumentIndex>>,
  decided: Map<Text, List<DocumentIndex>> = Map(),          // The key is a receipt's id.
  installments: Map<Text, List<Installment>> = Map(),       // The key is an invoice's id.
  rest_candidates: Map<Text, List<RestCandidate>> = Map(),  // The key is an invoice's id.
  caps: Map<CapKey, Amount>,
  ids: references.Ids = references.Ids.new(),
}
  claim every _, of_one in @installments { is_smallest_first(of_one) }
  claim every customer: Text {
    (@credits_by_customer.get(customer) else []) == credits_among(@documents, customer)
  }

// The positions of a customer's credit notes.
pub spec fn credits_among(documents: [Frozen<Document>], customer: Text) -> [Int] {
  range_list(0, documents.size).filter(
    at => documents.get(at) is some(one) and one.kind is :credit and one.customer == customer
  )
}

pub spec fn Catalog.lists_only(self, books: Books) -> Bool {
  every document in @documents { is_in(books, document) }
}

// If the receipt is one to match, it's listed with this amount under each invoice that it names and
// could pay.
pub spec fn Catalog.lists_as_installment(self, receipt: Text, amount: Balance) -> Bool {
  if @clues_by_receipt.get(receipt) is some(clues) {
    is_listed(@installments, @documents, Installment { receipt, amount }, clues)
  }
}

// The decisions have to be valid.
pub fn Catalog.new(books: Books) -> Catalog {
  claim every receipt in books.receipts {
    result.clues_by_receipt.has(receipt.id)
      and result.lists_as_installment(receipt.id, receipt.amount)
  }

  claim result.lists_only(books) and lists_all(result.documents, books)

  // The rules on fees read these, so they're only as true as these are.
  claim every id, clues in result.clues_by_receipt {
    books.receipts.any(receipt => receipt.id == id)
      and clues.is_decided == books.decisions.any(decision => decision.receipt == id)
  }

  claim are_mentions(result.times_named, result.documents.size, result.clues_by_receipt)

  documents = list_documents(books)
  directory = payers.Directory.new(documents.map(document => document.customer), books.payers)
  var catalog = Catalog {
    documents,
    directory,
    credits_by_customer: list_credits(documents),
    caps: list_caps(books.decisions),
  }

  for index, document in documents {
    catalog.by_customer.get_or_insert(document.customer, []).push(index)
    catalog.ids.add(document.key())
  }

  catalog.decided = list_decided(documents, books.decisions)
  catalog.clues_by_receipt = Map.of(books.receipts, receipt => (receipt.id, catalog.clues(receipt)))
  catalog.times_named = count_mentions(documents.size, catalog.clues_by_receipt)
  catalog.installments =
    list_installments(catalog.documents, books.receipts, catalog.clues_by_receipt)
  catalog.rest_candidates = catalog.list_rest_candidates(books.receipts)
  catalog
}

fn list_documents(books: Books) -> List<Frozen<Document>> {
  claim lists_all(result, books) and every document in result { is_in(books, document) }

  var documents = books.invoices.map(invoice => invoice_document(invoice))
    + books.credits.map(credit => credit_document(credit))
  documents.sort_by(document => (document.due, document.id[..]))
  documents.map(document => Frozen.of(document))
}

fn invoice_document(invoice: Invoice) -> Document {
  Invoice { id, customer, issued, due, .. } = invoice
  Document { kind: :invoice, id, customer, issued, due }
}

fn credit_document(credit: CreditNote) -> Document {
  CreditNote { id, customer, issued, .. } = credit
  Document { kind: :credit, id, customer, issued, due: issued }
}

fn list_credits(documents: [Frozen<Document>]) -> Map<Text, List<DocumentIndex>> {
  claim every customer: Text {
    (result.get(customer) else []) == credits_among(documents, customer)
  }

  var credits = Map<Text, List<DocumentIndex>>()
  for index, document in documents {
    invariant every customer: Text {
      (credits.get(customer) else []) == range_list(0, index).filter(
        at => documents.get(at) is some(one) and one.kind is :credit and one.customer == customer
      )
    }

    if document.kind is :credit { credits.get_or_insert(document.customer, []).push(index) }
  }

  credits
}

// Returns the documents that each decision lists, by its receipt's id.
fn list_decided(
  documents: [Frozen<Document>],
  decisions: [Decision],
) -> Map<Text, List<DocumentIndex>> {
  claim every id: Text {
    result.has(id) == decisions.any(decision => decision.receipt == id)
  }

  var by_key = Map<DocumentKey, DocumentIndex>()
  for index, document in documents { by_key[document.key()] = index }

  var decided = Map<Text, List<DocumentIndex>>()
  for decision in decisions {
    keys = decision.invoices.map(id => (DocumentKind.invoice, id))
      + decision.credits.map(id => (DocumentKind.credit, id))
    decided[decision.receipt] =
      keys.map(key => by_key.get(key) else panic("a decision's documents exist"))
  }

  decided
}

fn list_caps(decisions: [Decision]) -> Map<CapKey, Amount> {
  var caps = Map<CapKey, Amount>()
  for decision in decisions {
    for cap in decision.caps { caps[(decision.receipt, cap.key())] = cap.amount }
  }

  caps
}

fn count_mentions(document_count: Size, clues_by_receipt: Map<Text, Clues>) -> List<Int> {
  claim are_mentions(result, document_count, clues_by_receipt)

  var counts = List.filled(document_count, 0)
  for _, clues in clues_by_receipt {
    for index in clues.named { counts[index] += 1 }
  }

  counts
}

// Returns the receipts that could be paying each invoice, smallest first.
fn list_installments(
  documents: [Frozen<Document>],
  receipts: [Receipt],
  clues_by_receipt: Map<Text, Clues>,
) -> Map<Text, List<Installment>> {
  claim every _, of_one in result { is_smallest_first(of_one) }
  claim every receipt in receipts {
    clues_by_receipt.get(receipt.id) is some(clues)
      and is_listed(
        result,
        documents,
        Installment { receipt: receipt.id, amount: receipt.amount },
        clues,
      )
  }

  var installments = Map<Text, List<Installment>>()
  for receipt in receipts {
    clues = clues_by_receipt.get(receipt.id) else panic("each receipt has clues")
    for index in clues.named {
      named = documents[index]
      if named.kind is :invoice and (clues.is_decided or clues.could_be_for(named.customer)) {
        installments.get_or_insert(named.id, [])
          .push(Installment { receipt: receipt.id, amount: receipt.amount })
      }
    }
  }

  for _, edit of_one in installments { of_one.sort_by_int(one => one.amount.units) }
  installments
}

// Returns the receipts that name each invoice with others, earliest first.
fn Catalog.list_rest_candidates(self, receipts: [Receipt]) -> Map<Text, List<RestCandidate>> {
  var candidates = Map<Text, List<RestCandidate>>()
  for receipt in receipts {
    invoices = @clues_of(receipt.id).named.filter(index => @documents[index].kind is :invoice)
    if invoices.size < 2 { continue }
    for index in invoices {
      candidates.get_or_insert(@documents[index].id, [])
        .push(RestCandidate { receipt: receipt.id, date: receipt.date })
    }
  }

  for _, edit of_one in candidates { of_one.sort_by(one => one.date) }
  candidates
}

// The entries are this receipt's, and are for documents of the catalog. They pay no more than the
// amount, write off no more than the allowance, and give no credit to another customer.
pub spec fn Catalog.allows(
  self,
  entries: [Entry],
  receipt: Text,
  amount: Balance,
  allowance: Balance,
) -> Bool {
  cents_from(entries, :payment) <= amount.units
    and cents_from(entries, :fee) <= allowance.units
    and every entry in entries { entry.receipt == receipt and @has_documents_for(entry) }
}

pub spec fn Catalog.has_documents_for(self, entry: Entry) -> Bool {
  any to in @documents {
    to.kind is :invoice
      and to.id == entry.invoice
      and if entry.source is :credit(id) {
        any from in @documents {
          from.kind is :credit and from.id == id and from.customer == to.customer
        }
      }
  }
}

// A payer who isn't recognized could be paying for anyone.
pub fn Clues.could_be_for(self, customer: Str) -> Bool {
  @customers.is_empty() or @customers.has(customer)
}

pub fn Catalog.documents_of(self, customer: Str) -> [DocumentIndex] {
  @by_customer.get(customer) else panic("a customer is only known from their documents")
}

pub fn Catalog.credits_of(self, customer: Str) -> [DocumentIndex] {
  claim result == credits_among(@documents, customer)

  @credits_by_customer.get(customer) else return []
}

pub fn Catalog.installments_up_to(self, invoice: Str, most: Money) -> [Installment] {
  smallest_first = @installments.get(invoice) else return []
  smallest_first[..smallest_first.partition_point(one => one.amount <= most)]
}

pub fn Catalog.rest_candidates_after(self, invoice: Str, date: Date) -> [RestCandidate] {
  earliest_first = @rest_candidates.get(invoice) else return []
  earliest_first[earliest_first.partition_point(one => one.date <= date)..]
}

// Returns the amount that the receipt's decision gives for the document, if it gives one.
pub fn Catalog.cap(self, receipt_id: Str, document: Document) -> Amount? {
  @caps.get((receipt_id, document.key()))
}

pub fn Catalog.clues_of(self, receipt_id: Str) -> read Clues {
  @clues_by_receipt.get(receipt_id) else panic("each receipt has clues")
}

fn Catalog.clues(self, receipt: Receipt) -> Clues {
  claim result.is_decided == @decided.has(receipt.id)

  customers = @directory.customers_for(receipt.payer)
  only_listed_for = @directory.only_listed_for(receipt.payer)
  if @decided.get(receipt.id) is some(named) {
    return Clues { customers, only_listed_for, named, is_decided: true }
  }

  Reading { mentions, spells_an_invoice } =
    @ids.read(receipt.reference, index => customers.has(@documents[index].customer))
  var named = mentions.flat_map(alike => @likeliest(alike, customers))
  named.sort()
  named.dedup()
  Clues { customers, only_listed_for, named, spells_an_invoice }
}

// Of documents whose ids read alike, prefers the payer's own, and then invoices to credit notes.
fn Catalog.likeliest(self, matches: [DocumentIndex], customers: [Text]) -> List<DocumentIndex> {
  var likeliest = @belonging_to(matches, customers)
  if likeliest.is_empty() { likeliest = copy matches }
  invoices = likeliest.filter(index => @documents[index].kind is :invoice)
  if invoices.is_empty() { likeliest } else { invoices }
}

pub fn Catalog.belonging_to(
  self,
  indexes: [DocumentIndex],
  customers: [Text],
) -> List<DocumentIndex> {
  indexes.filter(index => customers.has(@documents[index].customer))
}
