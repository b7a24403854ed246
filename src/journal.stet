// What the posted entries leave for a run to do.
import ./allocation
import ./catalog { Catalog }
import ./ledger { Ledger }
import ./outcome { totals_taken }
import ./records { Amount, Books, Cap, Decision, DocumentKey, DocumentKind, Receipt }

// Returns the books as the search sees them. A posted receipt is only there if its decision can
// apply more of it, and then it has the amount that remains. The decisions have to be valid.
pub fn left_to_match(books: Books, ledger: Ledger) -> Books {
  proved require ledger.has_records(books)
  claim result.invoices == books.invoices and result.credits == books.credits
  claim if books.receipts.all_distinct(one => one.id) {
    result.receipts.all_distinct(one => one.id)
  }

  claim every receipt in result.receipts { is_part_of(receipt, ledger) }

  // A receipt that isn't posted is left as it is, and so is its decision.
  claim every receipt in books.receipts {
    if is_new(receipt.id, ledger) { result.receipts.has(receipt) }
  }

  claim every decision in books.decisions {
    if is_new(decision.receipt, ledger) { result.decisions.has(decision) }
  }

  // Nobody is taken to have decided what they haven't, and a posted receipt needs a decision.
  claim every left in result.decisions { books.decisions.any(one => one.receipt == left.receipt) }
  claim every receipt in result.receipts {
    if not is_new(receipt.id, ledger) { books.decisions.any(one => one.receipt == receipt.id) }
  }

  decisions = books.decisions.filter_map(decision => left_to_follow(decision, ledger))
  decided = Set.of(decisions.map(decision => Text(decision.receipt)))
  Books {
    invoices: books.invoices,
    receipts: left_to_apply(books.receipts, decided, ledger),
    credits: books.credits,
    decisions,
    payers: books.payers,
  }
}

fn left_to_apply(receipts: [Receipt], decided: Set<Text>, ledger: Ledger) -> List<Receipt> {
  proved require every one in receipts { ledger.receipts.get(one.id)?.receipt == one }
  claim if receipts.all_distinct(one => one.id) { result.all_distinct(one => one.id) }
  claim every one in result {
    is_part_of(one, ledger) and (is_new(one.id, ledger) or decided.has(one.id))
  }

  claim every one in receipts {
    if is_new(one.id, ledger) { result.has(one) }
  }

  var left = List<Receipt>()
  for at, receipt in receipts {
    invariant every one in left { receipts[..at].any(done => done.id == one.id) }

    account = ledger.account_of(receipt.id)
    if account.is_posted() and not decided.has(receipt.id) { continue }
    if Amount.of(account.opening) is some(amount) { left.push(Receipt { ..receipt, amount }) }
  }

  left
}

spec fn is_new(receipt_id: Text, ledger: Ledger) -> Bool {
  ledger.receipts.get(receipt_id) is some(account) and not account.is_posted()
}

// The receipt is one of the ledger's, with the amount that its posted entries left.
pub spec fn is_part_of(receipt: Receipt, ledger: Ledger) -> Bool {
  ledger.receipts.get(receipt.id) is some(account)
    and account.opening == receipt.amount
    and account.receipt.date == receipt.date
}

// Takes what the receipt has posted off the decision's amounts, and drops the documents that have
// nothing left for it. So an old decision has no effect on the other receipts.
fn left_to_follow(decision: Decision, ledger: Ledger) -> Decision? {
  claim if is_new(decision.receipt, ledger) { result == decision }
  claim if result is some(left) { left.receipt == decision.receipt }

  account = ledger.account_of(decision.receipt)
  if not account.is_posted() { return decision }
  if account.opening == 0 { return none }

  posted = totals_taken(account.posted_entries())
  var caps = List<Cap>(), used_up = Set<DocumentKey>()
  for cap in decision.caps {
    if Amount.of(cap.amount - (posted.get(cap.key()) else 0)) is some(amount) {
      caps.push(Cap { ..cap, amount })
    } else {
      used_up.add(cap.key())
    }
  }

  invoices = still_open(:invoice, decision.invoices, used_up, ledger)
  credits = still_open(:credit, decision.credits, used_up, ledger)
  if invoices.is_empty() { none } else { Decision { ..decision, invoices, credits, caps } }
}

fn still_open(
  kind: DocumentKind,
  ids: [Text],
  used_up: Set<DocumentKey>,
  ledger: Ledger,
) -> List<Text> {
  ids.filter(id => not used_up.has((kind, id)) and allocation.balance(ledger, kind, id) > 0)
}

// Returns, for each receipt that would have held off a posted fee, the receipts with those fees.
pub fn payable_fees(catalog: Catalog, ledger: Ledger) -> Map<Text, List<Text>> {
  var found = Map<Text, List<Text>>()
  for id, account in ledger.receipts {
    if not account.is_posted() { continue }
    for entry in account.posted_entries() {
      // A posted receipt gets no new fee, so these are all in the journal.
      for other in catalog.installments_up_to(entry.invoice, account.fees) {
        edit with_fees = found.get_or_insert(other.receipt, [])
        if with_fees.last() != id { with_fees.push(id) }
      }
    }
  }

  found
}
