// What can become of a receipt.
import ./evidence { Evidence }
import ./ledger { cents_taken }
import ./records { Cap, Decision, DocumentKey, DocumentKind, Entry, Money }

pub data Allocation {
  entries: List<Entry>,
  evidence: Evidence,
  posted: List<Entry> = [],  // What the journal already has for the same receipt.
}

// Returns the decision that applies this allocation. It gives every amount, since a decision goes
// before the receipts that had already paid part of the same invoices. Each includes what this
// receipt has posted to that document.
pub fn Allocation.decision(self) -> Decision {
  posted = totals_taken(@posted)
  caps = totals_taken(@entries)
    .map((key, amount) => Cap { kind: key.0, id: key.1, amount: amount + (posted.get(key) else 0) })

  invoices = caps.filter(cap => cap.kind is :invoice)
  credits = caps.filter(cap => cap.kind is :credit)
  Decision {
    receipt: @entries[0].receipt,
    invoices: invoices.map(cap => cap.id),
    credits: credits.map(cap => cap.id),
    caps: invoices + credits,
  }
}

// Returns how much the entries take from each document, in the order that they first do.
pub fn totals_taken(entries: [Entry]) -> Map<DocumentKey, Money> {
  claim every key: DocumentKey {
    (result.get(key)?.units else 0) == cents_taken(entries, key.0, key.1)
  }

  var totals = Map<DocumentKey, Money>()
  for at, entry in entries {
    invariant every key: DocumentKey {
      (totals.get(key)?.units else 0) == cents_taken(entries[..at], key.0, key.1)
    }

    totals.get_or_insert((:invoice, entry.invoice), 0) += entry.amount
    if entry.source is :credit(id) { totals.get_or_insert((:credit, id), 0) += entry.amount }
  }

  totals
}

// Allocations that are equally well supported. `not_shown` counts those past `options_shown`.
pub data Tie { options: List<Allocation>, not_shown: Size }

// Another unresolved receipt, which had its turn no later, and also needs the document.
pub data Rival { receipt: Text, kind: DocumentKind, document: Text }

// A receipt's best allocation, which can't be applied without deciding against its rivals.
pub data Contest { allocation: Allocation, rivals: List<Rival> }

pub table NoMatch | reason: Str {
  set_aside       | "a person chose to leave it unapplied"
  already_paid    | "the invoices that it names are already paid"
  unknown_payer   | "the payer isn't recognized, and the reference isn't enough"
  other_customer  | "it names another customer's invoice, and the amount doesn't match"
  no_fit          | "the amount doesn't match the customer's open invoices"
  search_limit    | "no match was found, but there are too many combinations to try them all"
}

// Only an applied allocation adds to the ledger.
pub type Outcome =
  | applied(Allocation)
  | tied(Tie)
  | contested(Contest)
  | unconfirmed(Allocation)  // It waits for a decision, and its evidence has the reasons to wait.
  | unmatched(NoMatch)
  | posted  // Its account has entries from the journal, and this run adds none.

// The new entries that the ledger should have for a receipt with this outcome, or with none yet.
pub spec fn applied_entries(outcome: Outcome?) -> [Entry] {
  if outcome is some(:applied(allocation)) { allocation.entries } else { [] }
}
