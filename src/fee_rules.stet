// The rules in NOTES.md on when a shortfall isn't written off, stated for the proofs. They're about
// an allocation's entries, and use none of the search's evidence or lookups. What they take from
// the catalog is its documents, and the clues that say what each receipt names and who its payer
// is.
import time { Date }
import ./catalog { Catalog, Clues, Document, credits_among }
import ./combinations
import ./ledger { Ledger, cents_from }
import ./records { DocumentKind, Entry }

// If the entries of this receipt write off a fee, they break none of the rules below.
pub spec fn is_fair(
  catalog: Catalog,
  ledger: Ledger,
  search_limit: Int,
  receipt: Text,
  entries: [Entry],
) -> Bool {
  opaque

  catalog.clues_by_receipt.get(receipt) is some(clues)
    and if fee_cents(entries) > 0 {
      not leaves_an_installment(catalog, ledger, receipt, entries)
        and not leaves_credit(catalog, ledger, search_limit, receipt, entries)
        and not is_guessed_combination(catalog, clues, entries)
        and not adds_to_reference(catalog, clues, entries)
        and not outweighs_receipt(ledger, clues, receipt, entries)
    }
}

pub spec fn fee_cents(entries: [Entry]) -> Int { cents_from(entries, :fee) }

pub spec fn names(catalog: Catalog, clues: Clues, kind: DocumentKind, id: Text) -> Bool {
  any index in clues.named {
    catalog.documents.get(index) is some(document) and document.kind == kind and document.id == id
  }
}

pub spec fn names_an_invoice(catalog: Catalog, clues: Clues, entries: [Entry]) -> Bool {
  any entry in entries { names(catalog, clues, :invoice, entry.invoice) }
}

// Rule 7. Another receipt, which is no larger than the fee and hasn't been applied anywhere, names
// one of the invoices and could pay it. What remains of a posted receipt counts as one, if its
// decision names the invoice.
pub spec fn leaves_an_installment(
  catalog: Catalog,
  ledger: Ledger,
  receipt: Text,
  entries: [Entry],
) -> Bool {
  any id, other in ledger.receipts {
    id != receipt
      and other.opening.units <= fee_cents(entries)
      and other.remaining == other.opening
      and catalog.clues_by_receipt.get(id) is some(clues)
      and any index in clues.named {
        catalog.documents.get(index) is some(document)
          and could_pay(clues, document)
          and entries.any(entry => entry.invoice == document.id)
      }
  }
}

pub spec fn could_pay(clues: Clues, document: Document) -> Bool {
  document.kind is :invoice and (clues.is_decided or is_from(clues, document.customer))
}

// The payer is this customer, or isn't recognized.
pub spec fn is_from(clues: Clues, customer: Text) -> Bool {
  clues.customers.is_empty() or clues.customers.has(customer)
}

// Rule 8. Nobody has decided on the entries, and some credit notes add up to their fee. The receipt
// may use each, none has been used at all, and the search limit reaches that many of the
// customer's.
pub spec fn leaves_credit(
  catalog: Catalog,
  ledger: Ledger,
  search_limit: Int,
  receipt: Text,
  entries: [Entry],
) -> Bool {
  any customer: Text {
    any ids: List<Text> {
      is_explained_by(catalog, ledger, search_limit, receipt, entries, customer, ids)
    }
  }
}

pub spec fn is_explained_by(
  catalog: Catalog,
  ledger: Ledger,
  search_limit: Int,
  receipt: Text,
  entries: [Entry],
  customer: Text,
  ids: [Text],
) -> Bool {
  notes = credits_among(catalog.documents, customer)
  catalog.clues_by_receipt.get(receipt) is some(clues)
    and ledger.receipts.get(receipt) is some(account)
    and not clues.is_decided
    and is_from(clues, customer)
    and every document in catalog.documents {
      if document.kind is :invoice and entries.any(entry => entry.invoice == document.id) {
        document.customer == customer
      }
    }
    and every index in notes {
      if is_chosen(catalog, ids, index) {
        may_use(catalog, ledger, clues, account.receipt.date, entries, index)
      }
    }
    and cents_chosen(catalog, ledger, ids, notes) == fee_cents(entries)
    and combinations.is_searched(
      notes.size,
      notes.count(index => is_chosen(catalog, ids, index)),
      search_limit,
    )
}

pub spec fn is_chosen(catalog: Catalog, ids: [Text], index: Int) -> Bool {
  catalog.documents.get(index) is some(note) and ids.has(note.id)
}

pub spec fn cents_chosen(catalog: Catalog, ledger: Ledger, ids: [Text], notes: [Int]) -> Int {
  notes.sum(index => if is_chosen(catalog, ids, index) {
    cents_issued(catalog, ledger, index)
  } else {
    0
  })
}

pub spec fn cents_issued(catalog: Catalog, ledger: Ledger, index: Int) -> Int {
  note = catalog.documents.get(index) else return 0
  ledger.credits.get(note.id)?.credit.amount.units else 0
}

// The credit note is unused, was issued by the receipt's date, and isn't one that the receipt
// names. If that names one of the invoices, then no receipt names the credit note.
pub spec fn may_use(
  catalog: Catalog,
  ledger: Ledger,
  clues: Clues,
  date: Date,
  entries: [Entry],
  index: Int,
) -> Bool {
  catalog.documents.get(index) is some(note)
    and ledger.credits.get(note.id)?.used == 0
    and not entries.any(entry => entry.source == :credit(note.id))
    and note.issued <= date
    and not clues.named.has(index)
    and if names_an_invoice(catalog, clues, entries) { catalog.times_named.get(index) == 0 }
}

// Rule 9. Nobody has decided on the entries, the reference names none of their invoices, and they
// have a second invoice, or a credit note that it doesn't name either.
pub spec fn is_guessed_combination(catalog: Catalog, clues: Clues, entries: [Entry]) -> Bool {
  not clues.is_decided and not names_an_invoice(catalog, clues, entries) and any entry in entries {
    entry.invoice != entries[0].invoice
      or (entry.source is :credit(id) and not names(catalog, clues, :credit, id))
  }
}

// Rule 9. Nobody has decided on the entries, the reference names some invoice, and they have an
// invoice or a credit note that it doesn't name.
pub spec fn adds_to_reference(catalog: Catalog, clues: Clues, entries: [Entry]) -> Bool {
  not clues.is_decided
    and any index in clues.named { catalog.documents.get(index)?.kind == :invoice }
    and any entry in entries {
      not names(catalog, clues, :invoice, entry.invoice)
        or (entry.source is :credit(id) and not names(catalog, clues, :credit, id))
    }
}

// Rule 9. Nobody has decided on the entries, and their fee is larger than the receipt. `opening`
// is its whole amount, since a posted receipt gets no fee.
pub spec fn outweighs_receipt(
  ledger: Ledger,
  clues: Clues,
  receipt: Text,
  entries: [Entry],
) -> Bool {
  not clues.is_decided
    and ledger.receipts.get(receipt) is some(account)
    and fee_cents(entries) > account.opening.units
}

pub spec fn keeps_fair(catalog: Catalog, before: Ledger, after: Ledger, search_limit: Int) -> Bool {
  every id: Text {
    every entries: List<Entry> {
      if is_fair(catalog, before, search_limit, id, entries) {
        is_fair(catalog, after, search_limit, id, entries)
      }
    }
  }
}

// Applying more receipts can't make a fee unfair.
pub proof fn fees_stay_fair(catalog: Catalog, before: Ledger, after: Ledger, search_limit: Int) {
  require after.comes_after(before)

  claim keeps_fair(catalog, before, after, search_limit)

  prove every id: Text {
    every entries: List<Entry> {
      if is_fair(catalog, before, search_limit, id, entries) {
        is_fair(catalog, after, search_limit, id, entries)
      }
    }
  } by {
    stays_fair(catalog, before, after, search_limit, id, entries)
  }
}

proof fn stays_fair(
  catalog: Catalog,
  before: Ledger,
  after: Ledger,
  search_limit: Int,
  receipt: Text,
  entries: [Entry],
) {
  claim if after.comes_after(before) and is_fair(catalog, before, search_limit, receipt, entries) {
    is_fair(catalog, after, search_limit, receipt, entries)
  }

  prove every customer: Text {
    every ids: List<Text> {
      if after.comes_after(before)
          and is_explained_by(catalog, after, search_limit, receipt, entries, customer, ids) {
        is_explained_by(catalog, before, search_limit, receipt, entries, customer, ids)
      }
    }
  } by {
    spec notes = credits_among(catalog.documents, customer)
    prove every index: Int {
      cents_issued(catalog, before, index) == cents_issued(catalog, after, index)
    }

    prove cents_chosen(catalog, before, ids, notes) == cents_chosen(catalog, after, ids, notes)
  }
}
