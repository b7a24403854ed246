// What the posted entries leave for a run to do.
import ./allocation
import ./catalog { Catalog }
import ./ledger { Ledger }
import ./outcome { totals_taken }
import ./records { Amount, Books, Cap, Decision, DocumentKind, Receipt }

// Returns the books as the search sees them. A posted receipt is only there if its decision can
// apply more of it, and then it has the amount that remains. The decisions have to be valid.
pub fn left_to_match(books: Books, ledger: Ledger) -> Books {
  decisions = books.decisions.filter_map(decision => left_to_follow(decision, ledger))
  decided = Set.of(decisions.map(decision => Text(decision.receipt)))
  receipts = books.receipts.filter_map(receipt => {
    account = ledger.account_of(receipt.id)
    if account.is_posted() and not decided.has(receipt.id) { return none }
    Receipt { ..receipt, amount: try Amount.of(account.opening) }
  })

  Books { invoices: books.invoices, receipts, credits: books.credits, decisions }
}

// Takes what the receipt has posted off the decision's amounts, and drops the documents that have
// nothing left for it. So an old decision has no effect on the other receipts.
fn left_to_follow(decision: Decision, ledger: Ledger) -> Decision? {
  account = ledger.account_of(decision.receipt)
  if not account.is_posted() { return decision }
  if account.opening == 0 { return none }

  posted = totals_taken(account.posted_entries())
  var caps = List<Cap>(), used_up = Set<(DocumentKind, Text)>()
  for cap in decision.caps {
    if Amount.of(cap.amount - (posted.get((cap.kind, cap.id)) else 0)) is some(amount) {
      caps.push(Cap { ..cap, amount })
    } else {
      used_up.add((cap.kind, cap.id))
    }
  }

  invoices = still_open(:invoice, decision.invoices, used_up, ledger)
  credits = still_open(:credit, decision.credits, used_up, ledger)
  if invoices.is_empty() { none } else { Decision { ..decision, invoices, credits, caps } }
}

fn still_open(
  kind: DocumentKind,
  ids: [Text],
  used_up: Set<(DocumentKind, Text)>,
  ledger: Ledger,
) -> List<Text> {
  ids.filter(id => not used_up.has((kind, id)) and allocation.balance(ledger, kind, id) > 0)
}

// Returns, for each receipt that would have held off a posted fee, the receipts with those fees.
pub fn payable_fees(catalog: Catalog, ledger: Ledger) -> Map<Text, List<Text>> {
  var found = Map<Text, List<Text>>()
  for id, account in ledger.receipts {
    if not account.is_posted() { continue }
    for entry in account.posted_entries() {
      // A posted receipt gets no new fee, so these are all in the journal.
      for other in catalog.installments_up_to(entry.invoice, account.fees) {
        edit with_fees = found.get_or_insert(other.receipt, [])
        if with_fees.last() != id { with_fees.push(id) }
      }
    }
  }

  found
}
