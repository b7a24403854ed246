// The rules in NOTES.md on when a shortfall isn't written off, stated for the proofs. They're about
// an allocation's entries, and use none of the search's evidence or lookups. What they take from
// the catalog is its documents, and the clues that say what each receipt names and who its payer
// is.
import ./catalog { Catalog, Clues, Document }
import ./ledger { Entry, Ledger, cents_from }
import ./records { DocumentKind }

// If the entries of this receipt write off a fee, they break none of the rules below.
pub spec fn is_fair(catalog: Catalog, ledger: Ledger, receipt: Text, entries: [Entry]) -> Bool {
  catalog.clues_by_receipt.get(receipt) is some(clues)
    and if fee_cents(entries) > 0 {
      not leaves_an_installment(catalog, ledger, receipt, entries)
        and not is_guessed_combination(catalog, clues, entries)
    }
}

// Applying more receipts can't make a fee unfair.
pub proof fn stays_fair(
  catalog: Catalog,
  before: Ledger,
  after: Ledger,
  receipt: Text,
  entries: [Entry],
) {
  require after.comes_after(before), is_fair(catalog, before, receipt, entries)

  claim is_fair(catalog, after, receipt, entries)
}

pub spec fn fee_cents(entries: [Entry]) -> Int { cents_from(entries, :fee) }

pub spec fn names(catalog: Catalog, clues: Clues, kind: DocumentKind, id: Text) -> Bool {
  any index in clues.named {
    catalog.documents.get(index) is some(document) and document.kind == kind and document.id == id
  }
}

pub spec fn names_an_invoice(catalog: Catalog, clues: Clues, entries: [Entry]) -> Bool {
  any entry in entries { names(catalog, clues, :invoice, entry.invoice) }
}

// Rule 8. Another receipt, which is no larger than the fee and hasn't been applied anywhere, names
// one of the invoices and could pay it.
pub spec fn leaves_an_installment(
  catalog: Catalog,
  ledger: Ledger,
  receipt: Text,
  entries: [Entry],
) -> Bool {
  any id, other in ledger.receipts {
    id != receipt
      and other.receipt.amount.units <= fee_cents(entries)
      and other.applied == 0
      and catalog.clues_by_receipt.get(id) is some(clues)
      and any index in clues.named {
        catalog.documents.get(index) is some(document)
          and could_pay(clues, document)
          and entries.any(entry => entry.invoice == document.id)
      }
  }
}

pub spec fn could_pay(clues: Clues, document: Document) -> Bool {
  document.kind is :invoice and (clues.is_decided or is_from(clues, document.customer))
}

// The payer is this customer, or isn't recognized.
pub spec fn is_from(clues: Clues, customer: Text) -> Bool {
  clues.customers.is_empty() or clues.customers.has(customer)
}

// Rule 10. Nobody has decided on the entries, the reference names none of their invoices, and they
// have a second invoice, or a credit note that it doesn't name either.
pub spec fn is_guessed_combination(catalog: Catalog, clues: Clues, entries: [Entry]) -> Bool {
  not clues.is_decided and not names_an_invoice(catalog, clues, entries) and any entry in entries {
    entry.invoice != entries[0].invoice
      or (entry.source is :credit(id) and not names(catalog, clues, :credit, id))
  }
}
