// Settles the books of an example, and says in a few words what became of each receipt.
import ../matcher { settle }
import ./outcome { Outcome }
import ./records {
  Amount, Balance, Books, CreditNote, Decision, Invoice, ListedPayer, Receipt, Settings,
}
import ./samples { invoice, receipt, show_entries }

pub fn show(outcome: Outcome) -> Text {
  match outcome {
    :applied(allocation) => show_entries(allocation.entries)
    :tied(tie) => "tie: {tie.options.map(option => show_entries(option.entries)).join(" | ")}"
    :contested(contest) =>
      "contested: {contest.rivals.map(rival => "{rival.document} by {rival.receipt}").join(", ")}"
    :unconfirmed(allocation) => {
      reasons = allocation.evidence.reasons_to_wait().map(reason => reason.name)
      "confirm ({reasons.join(", ")}): {show_entries(allocation.entries)}"
    }
    :unmatched(why) => why.name
    :posted => "posted"
  }
}

// Returns what became of each receipt, in the order given. If a receipt on its own waits, this also
// checks that nothing is applied, and that its decision applies what was shown.
pub fn run(
  invoices: List<Invoice>,
  receipts: List<Receipt>,
  credits: List<CreditNote> = [],
  fee: Balance = 0,
  decided: List<Decision> = [],
  payers: List<ListedPayer> = [],
  limit: Size = Settings {}.search_limit,
) -> List<Text> {
  books = Books { invoices, receipts, credits, decisions: decided, payers }
  settings = Settings { fee_allowance: fee, search_limit: limit }
  settled = settle(books, settings)
  if receipts is [only] and settled.outcome(only.id) is :unconfirmed(shown) {
    expect settled.new_postings().is_empty()
    confirmed = Books { ..books, decisions: [shown.decision()] }
    expect settle(confirmed, settings).ledger.entries == shown.entries
  }

  receipts.map(one => show(settled.outcome(one.id)))
}

// Many examples are about one invoice of 1,000.00, and a receipt for it that is 15.00 short.
pub const only_1001: List<Invoice> = [invoice("INV-1001", 1000)]
pub const paid_less_fee = "INV-1001 payment 985.00, INV-1001 fee 15.00"

pub fn for_1001(id: Str, amount: Amount, payer: Str = "Acme", on: Int = 30) -> Receipt {
  receipt(id, amount, "INV-1001", payer, on)
}

pub fn to_1001(receipt_id: Str) -> Decision {
  Decision { receipt: receipt_id, invoices: ["INV-1001"] }
}
