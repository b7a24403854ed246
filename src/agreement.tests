// Compares the matcher with the plain one in model.tests, on generated books.
import ../matcher { settle }
import ./generated { random_books, random_settings, seeds, unlimited }
import ./model { View }
import ./model_turns { Ending }
import ./outcome { Allocation, Outcome, Tie }
import ./records { Books, Money, Settings }

fn lines(option: Allocation) -> List<(Text, Text, Money)> {
  option.entries.map(entry => {
    source: Text = match entry.source {
      :payment => "payment"
      :fee => "fee"
      :credit(id) => id
    }

    (entry.invoice, source, Money(entry.amount))
  })
}

fn ending(outcome: Outcome) -> Ending {
  match outcome {
    :applied(chosen) => Ending { status: :applied, options: [lines(chosen)] }
    :tied(tie) => Ending { status: :tied, options: tie.options.map(one => lines(one)).sorted() }
    :contested(contest) => Ending { status: :contested, options: [lines(contest.allocation)] }
    :unconfirmed(chosen) => Ending { status: :unconfirmed, options: [lines(chosen)] }
    :unmatched(_) => Ending { status: :unmatched }
    :posted => Ending { status: :posted }
  }
}

test "a receipt on its own gets every one of the best allocations, and no other" (first: u32) {
  for seed in seeds(first) {
    all = random_books(seed)
    settings = unlimited(seed)
    for receipt in all.receipts {
      decisions = all.decisions.filter(one => one.receipt == receipt.id)
      books = Books { ..all, receipts: [receipt], decisions }
      view = View {
        books,
        papers: model.papers_of(books),
        unapplied: [],
        receipt,
        allowance: settings.fee_allowance,
      }

      found = ending(settle(books, settings).outcome(receipt.id)).options
      expected = view.best().map(choice => choice.lines(receipt.amount)).sorted()
      expect found == expected
    }
  }
}

type BooksKind = plain | posted | listed | rest_to_come

test "receipts take their turns as they do in the plain matcher" (first: u32) {
  kind = each(BooksKind.all)
  for seed in seeds(first) {
    books = match kind {
      :plain => random_books(seed)
      :posted => generated.posted_books(seed)
      :listed => generated.listed_books(seed)
      :rest_to_come => generated.muddled_rest_books(seed)
    }

    settings = unlimited(seed)
    settled = settle(books, settings)
    for id, expected in model_turns.settle(books, settings.fee_allowance) {
      expect ending(settled.outcome(id)) == expected
    }
  }
}

test "a tie that is cut short shows as many as it may, counts the rest and changes nothing else" (
  first: u32,
) {
  for seed in seeds(first) {
    books = random_books(seed)
    settings = random_settings(seed)
    cut = settle(books, Settings { ..settings, options_shown: 2 })
    for id, outcome in settle(books, Settings { ..settings, options_shown: 1000 }).outcomes {
      expect cut.outcome(id) == match outcome {
        :tied(tie) => :tied(Tie { options: copy tie.options[..2], not_shown: tie.options.size - 2 })
        else => outcome
      }
    }
  }
}
