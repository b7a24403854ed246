// What the generated tests look up in a settlement, with none of the matcher's own code.
import ../matcher { Settlement }
import ./outcome { Allocation, Outcome }
import ./records { Books, Entry, Money }

pub fn sum_where(entries: [Entry], counts: fn(Entry) -> Bool) -> Money {
  entries.sum(entry => if counts(entry) { entry.amount } else { 0 })
}

// Checks that each balance is its record's amount, less what the entries take from it.
pub fn expect_accounts_to_match(books: Books, entries: [Entry], settled: Settlement) {
  for one in books.invoices {
    unpaid = one.amount - sum_where(entries, entry => entry.invoice == one.id)
    expect settled.ledger.invoices.get(one.id)?.unpaid == unpaid
  }

  for one in books.credits {
    remaining = one.amount - sum_where(entries, entry => entry.source == :credit(one.id))
    expect settled.ledger.credits.get(one.id)?.remaining == remaining
  }

  for one in books.receipts {
    paid = sum_where(entries, entry => entry.receipt == one.id and entry.source is :payment)
    expect settled.ledger.account_of(one.id).remaining == one.amount - paid
  }
}

pub fn open_options(outcome: Outcome) -> List<Allocation> {
  match outcome {
    :tied(tie) => tie.options
    :contested(contest) => [contest.allocation]
    :unconfirmed(chosen) => [chosen]
    :applied(_) | :unmatched(_) | :posted => []
  }
}

pub fn best_options(outcome: Outcome) -> List<Allocation> {
  if outcome is :applied(chosen) { [chosen] } else { open_options(outcome) }
}

pub fn ids_in(option: Allocation) -> List<Text> {
  var ids = Set.of(option.entries.map(entry => entry.invoice))
  for entry in option.entries {
    if entry.source is :credit(id) { ids.add(id) }
  }

  ids.keys().sorted()
}

pub fn customers_of(books: Books, option: Allocation) -> List<Text> {
  books.invoices.filter(one => ids_in(option).has(one.id)).map(one => Text(one.customer))
}
