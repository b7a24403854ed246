// The rules in NOTES.md on when a shortfall isn't written off, stated for the proofs. They're about
// an allocation's entries, and use none of the search's evidence or lookups. What they take from
// the catalog is its documents, and the clues that say what each receipt names and who its payer
// is.
import ./catalog { Catalog, Clues }
import ./ledger { Entry, cents_from }
import ./records { DocumentKind }

pub spec fn fee_cents(entries: [Entry]) -> Int { cents_from(entries, :fee) }

pub spec fn names(catalog: Catalog, clues: Clues, kind: DocumentKind, id: Text) -> Bool {
  any index in clues.named {
    catalog.documents.get(index) is some(document) and document.kind == kind and document.id == id
  }
}

pub spec fn names_an_invoice(catalog: Catalog, clues: Clues, entries: [Entry]) -> Bool {
  any entry in entries { names(catalog, clues, :invoice, entry.invoice) }
}

// Rule 10. Nobody has decided on the entries, the reference names none of their invoices, and they
// have a second invoice, or a credit note that it doesn't name either.
pub spec fn is_guessed_combination(catalog: Catalog, clues: Clues, entries: [Entry]) -> Bool {
  not clues.is_decided and not names_an_invoice(catalog, clues, entries) and any entry in entries {
    entry.invoice != entries[0].invoice
      or (entry.source is :credit(id) and not names(catalog, clues, :credit, id))
  }
}
