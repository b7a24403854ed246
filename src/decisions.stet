// Checks the decisions by which a person resolves ties and overrules the matcher.
import ./ledger { Ledger }
import ./records { Amount, Decision, DocumentKey }

pub table Problem   | phrase: Str {
  unknown_receipt   | "is for a receipt that doesn't exist"
  repeated_receipt  | "is given more than once"
  unknown_invoice   | "names an invoice that doesn't exist"
  unknown_credit    | "names a credit note that doesn't exist"
  repeated_document | "names something twice"
  misplaced_credit  | "uses a credit note, so its invoices must all be that customer's"
  invalid_amount    | "gives an amount that isn't more than zero, in whole cents"
  stray_amount      | "gives an amount for something that it doesn't list"
  amount_too_large  | "gives an amount that is more than the invoice or credit note itself"
  already_posted    | "would overrule the journal, where it's posted in full"
}

pub data InvalidDecision { receipt: Text, problem: Problem }

InvalidDecision is Shown {
  fn text(self) -> Text { "the decision for {@receipt} {@problem.phrase}" }
}

pub fn validate(decisions: [Decision], ledger: Ledger) fails InvalidDecision {
  claim if decisions.is_empty() { succeeds }
  claim if succeeds { decisions.all_distinct(decision => decision.receipt) }

  // Repeats are looked for first, or the problem would depend on which of two was listed first.
  var seen = Set<Text>()
  for Decision { receipt, .. } in decisions {
    if not seen.add(receipt) { fail InvalidDecision { receipt, problem: :repeated_receipt } }
  }

  for decision in decisions {
    if problem_with(decision, ledger) is some(problem) {
      fail InvalidDecision { receipt: decision.receipt, problem }
    }
  }
}

fn problem_with(decision: Decision, ledger: Ledger) -> Problem? {
  receipt = ledger.receipts.get(decision.receipt) else return :unknown_receipt
  if has_repeat(decision.invoices) or has_repeat(decision.credits) { return :repeated_document }

  var customers = Set<Text>(), amounts = Map<DocumentKey, Amount>()
  for id in decision.invoices {
    account = ledger.invoices.get(id) else return :unknown_invoice
    customers.add(account.invoice.customer)
    amounts[(:invoice, id)] = account.invoice.amount
  }

  for id in decision.credits {
    account = ledger.credits.get(id) else return :unknown_credit
    if customers.size != 1 or not customers.has(account.credit.customer) {
      return :misplaced_credit
    }

    amounts[(:credit, id)] = account.credit.amount
  }

  if has_repeat(decision.caps.map(cap => cap.key())) { return :repeated_document }
  for cap in decision.caps {
    own_amount = amounts.get(cap.key()) else return :stray_amount
    if cap.amount > own_amount { return :amount_too_large }
  }

  if receipt.remaining == 0
      and not receipt.posted.any(posting => amounts.has((:invoice, posting.entry.invoice))) {
    return :already_posted
  }

  none
}

fn has_repeat<T: Key + Copy>(ids: [T]) -> Bool { Set.of(ids).size < ids.size }
