// The library's entry point, `settle`, which matches receipts to invoices.
pub module

import ./catalog { Catalog, Clues }
import ./evidence { Strength }
import ./ledger { Ledger }
import ./outcome { Outcome, Tie }
import ./records { Books, Money, Receipt, Settings }
import ./search { Search }

pub data Settlement {
  ledger: Ledger,
  outcomes: Map<Text, Outcome>,  // There's one for each receipt, by its id.
}

pub data TotalTooLarge {}

TotalTooLarge is Shown {
  fn text(self) -> Text { "the amounts add up to more than can be counted" }
}

// Proposes an allocation for each receipt that has a clear one, and leaves the rest unapplied.
pub fn settle(books: Books, settings: Settings = Settings {}) -> Settlement
    fails TotalTooLarge | ledger.DuplicateId {
  check_total(books, settings)
  sorted = in_date_order(books)
  var ledger = Ledger.open(sorted, settings.fee_allowance)
  catalog = Catalog.new(sorted)
  var pending = sorted.receipts.map(receipt => Pending { receipt, clues: catalog.clues(receipt) })
  var outcomes = Map<Text, Outcome>()
  for strength in Strength.all {
    for Pending { receipt, clues } in pending {
      best = Search { catalog, ledger, settings, receipt, clues }.best(strength) else continue
      outcomes[receipt.id] = if best.options is [only] {
        for entry in only.entries {
          ledger.post(entry) catch _ { panic("an allocation takes only what is open") }
        }

        :applied(only)
      } else {
        :tied(Tie { options: best.options, not_shown: best.not_shown })
      }
    }

    pending.retain(waiting => not outcomes.has(waiting.receipt.id))
  }

  for Pending { receipt, clues } in pending {
    outcomes[receipt.id] =
      :unmatched(Search { catalog, ledger, settings, receipt, clues }.why_unmatched())
  }

  Settlement { ledger, outcomes }
}

type Pending { receipt: Receipt, clues: Clues }

// Once the total is known to fit, no sum of some of the amounts can overflow.
fn check_total(books: Books, settings: Settings) {
  amounts = books.invoices.map(invoice => invoice.amount)
    + books.receipts.map(receipt => receipt.amount)
    + books.credits.map(credit => credit.amount)
  var total: Money = settings.fee_allowance
  for amount in amounts { total = total.checked_add(amount) else fail TotalTooLarge {} }
}

// The ids only decide the order in which things are listed, and never who is paid.
fn in_date_order(books: Books) -> Books {
  Books {
    invoices: books.invoices.sorted_by(invoice => (invoice.due, invoice.id[..])),
    receipts: books.receipts.sorted_by(receipt => (receipt.date, receipt.id[..])),
    credits: books.credits.sorted_by(credit => (credit.issued, credit.id[..])),
  }
}
