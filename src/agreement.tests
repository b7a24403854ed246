// Compares the matcher with the plain one in model.tests, on generated books.
import ../matcher { settle }
import ./generated { random_books, random_settings, seeds }
import ./model { View }
import ./outcome { Allocation, Outcome }
import ./records { Books, Money, Settings }

fn lines(option: Allocation) -> List<(Text, Text, Money)> {
  option.entries.map(entry => {
    source: Text = match entry.source {
      :payment => "payment"
      :fee => "fee"
      :credit(id) => id
    }

    (entry.invoice, source, Money(entry.amount))
  })
}

fn options(outcome: Outcome) -> List<Allocation> {
  match outcome {
    :applied(chosen) | :unconfirmed(chosen) => [chosen]
    :tied(tie) => tie.options
    :contested(contest) => [contest.allocation]
    :unmatched(_) => []
  }
}

fn unlimited(seed: Int) -> Settings {
  Settings { fee_allowance: random_settings(seed).fee_allowance, options_shown: 1000 }
}

test "a receipt on its own gets every one of the best allocations, and no other" (first: u32) {
  for seed in seeds(first) {
    all = random_books(seed)
    settings = unlimited(seed)
    for receipt in all.receipts {
      decisions = all.decisions.filter(one => one.receipt == receipt.id)
      books = Books { ..all, receipts: [receipt], decisions }
      view = View {
        books,
        papers: model.papers_of(books),
        unapplied: [],
        receipt,
        allowance: settings.fee_allowance,
      }

      found =
        options(settle(books, settings).outcome(receipt.id)).map(option => lines(option)).sorted()
      expected = view.best().map(choice => choice.lines(receipt.amount)).sorted()
      expect found == expected
    }
  }
}
