// Compares the matcher with the plain one in model.tests, on generated books.
import ../matcher { settle }
import ./evidence { Evidence }
import ./generated { random_books, random_settings, seeds }
import ./model { Paper, View }
import ./model_turns { Ending }
import ./outcome { Allocation, Outcome, Tie }
import ./records { Books, Money, Settings }

fn lines(option: Allocation) -> List<(Text, Text, Money)> {
  option.entries.map(entry => {
    source: Text = match entry.source {
      :payment => "payment"
      :fee => "fee"
      :credit(id) => id
    }

    (entry.invoice, source, Money(entry.amount))
  })
}

fn ending(outcome: Outcome) -> Ending {
  match outcome {
    :applied(chosen) => Ending { status: :applied, options: [lines(chosen)] }
    :tied(tie) => Ending { status: :tied, options: tie.options.map(one => lines(one)).sorted() }
    :contested(contest) => Ending { status: :contested, options: [lines(contest.allocation)] }
    :unconfirmed(chosen) => Ending { status: :unconfirmed, options: [lines(chosen)] }
    :unmatched(_) => Ending { status: :unmatched }
    :posted => Ending { status: :posted }
  }
}

fn unlimited(seed: Int) -> Settings {
  Settings { fee_allowance: random_settings(seed).fee_allowance, options_shown: 1000 }
}

test "a receipt on its own gets every one of the best allocations, and no other" (first: u32) {
  for seed in seeds(first) {
    all = random_books(seed)
    settings = unlimited(seed)
    for receipt in all.receipts {
      decisions = all.decisions.filter(one => one.receipt == receipt.id)
      books = Books { ..all, receipts: [receipt], decisions }
      view = View {
        books,
        papers: model.papers_of(books),
        unapplied: [],
        receipt,
        allowance: settings.fee_allowance,
      }

      found = ending(settle(books, settings).outcome(receipt.id)).options
      expected = view.best().map(choice => choice.lines(receipt.amount)).sorted()
      expect found == expected
    }
  }
}

type BooksKind = plain | posted | listed | rest_to_come

test "receipts take their turns as they do in the plain matcher" (first: u32) {
  kind = each(BooksKind.all)
  for seed in seeds(first) {
    books = match kind {
      :plain => random_books(seed)
      :posted => generated.posted_books(seed)
      :listed => generated.listed_books(seed)
      :rest_to_come => generated.muddled_rest_books(seed)
    }

    settings = unlimited(seed)
    settled = settle(books, settings)
    for id, expected in model_turns.settle(books, settings.fee_allowance) {
      expect ending(settled.outcome(id)) == expected
    }
  }
}

test "a tie that is cut short shows as many as it may, counts the rest and changes nothing else" (
  first: u32,
) {
  for seed in seeds(first) {
    books = random_books(seed)
    settings = random_settings(seed)
    cut = settle(books, Settings { ..settings, options_shown: 2 })
    for id, outcome in settle(books, Settings { ..settings, options_shown: 1000 }).outcomes {
      expect cut.outcome(id) == match outcome {
        :tied(tie) => :tied(Tie { options: copy tie.options[..2], not_shown: tie.options.size - 2 })
        else => outcome
      }
    }
  }
}

// Counts the ways to choose from 1 to `most` of `count` things.
fn combination_count(count: Size, most: Size) -> Int {
  List.filled_by(1 << count, mask => u64(mask).count_ones()).count(size => 1 <= size <= most)
}

// Says whether, for some size, the smallest and the largest of the amounts leave room for a sum in
// the range.
fn has_room(amounts: [Money], sizes: [Int], low: Money, high: Money) -> Bool {
  rising = amounts.sorted()
  sizes.any(size => rising.first_items(size).sum() <= high and low <= rising.last_items(size).sum())
}

// Says whether the limit leaves untried some additions to the invoices that could bring the receipt
// within `fee` of them.
fn could_add(books: Books, limit: Size, invoices: [Paper], fee: Money) -> Bool {
  if invoices.any(paper => paper.customer != invoices[0].customer) { return false }

  missing = books.receipts[0].amount - invoices.sum(paper => paper.left)
  amounts = model.papers_of(books)
    .filter(paper => paper.customer == invoices[0].customer and not invoices.has(paper))
    .filter(paper => paper.is_invoice == (missing > 0))
    .map(paper => if paper.is_invoice { paper.left } else { -paper.left })
  sizes = List
    .filled_by(amounts.size, at => at + 1)
    .filter(size => size > 1 and combination_count(amounts.size, size) > limit)
  has_room(amounts, sizes, missing, missing + fee)
}

// Says whether the limit leaves a doubt about the only best allocation of a namesake's receipt.
fn is_in_doubt(books: Books, settings: Settings, option: Allocation) -> Bool {
  (limit, allowance) = (settings.search_limit, settings.fee_allowance)
  Evidence { reference, fit, guesses, .. } = option.evidence
  papers = model.papers_of(books)
  named = papers.filter(paper => books.receipts[0].reference.words().has(paper.id))
  paid = papers.filter(paper => option.entries.any(entry => entry.invoice == paper.id))
  fee: Money = option.entries.sum(entry => if entry.source is :fee { entry.amount } else { 0 })
  others = papers.count(paper => paper.customer != paid[0].customer and not named.has(paper))

  is_long = named.size > 1 and combination_count(named.size, named.size) > limit
  is_cut = any size in 2..guesses + 1 { size < others and combination_count(others, size) > limit }
  if is_long and (fit is :part_payment or paid.any(paper => paper.left <= fee)) { return true }

  amount = books.receipts[0].amount
  fewer = List.filled_by(named.size, at => at)
  could_choose =
    is_long and has_room(named.map(paper => paper.left), fewer, amount, amount + allowance)
  match reference {
    :names_none => is_cut and fit.matches
    :names_these => not fit.matches and (could_choose or could_add(books, limit, named, allowance))
    :names_part => could_choose
      or could_add(books, limit, named, 0)
      or (paid.size > named.size and could_add(books, limit, paid, 0))
    else => fee > 0
      and named.sum(paper => paper.left) > amount + allowance
      and (could_add(books, limit, named, 0) or could_add(books, limit, paid, 0))
  }
}

test "a receipt waits because of the search limit just when README.md says so" (first: u32) {
  for seed in seeds(first) {
    books = generated.namesake_books(seed)
    for search_limit in [0, 3, 7, 20] {
      settings = Settings { ..unlimited(seed), search_limit }
      option = match settle(books, settings).outcome("R") {
        :applied(only) | :unconfirmed(only) => only
        else => continue
      }

      // Credit in place of a fee is left to the test of ties between two customers.
      if option.evidence.reference is :names_part and option.evidence.fit is :exact { continue }
      expect (option.evidence.doubt == :search_limit) == is_in_doubt(books, settings, option)
    }
  }
}

test "a low search limit misses an option of a tie only if it has too many combinations" (
  first: u32,
) {
  for seed in seeds(first) {
    all = random_books(seed)
    settings = unlimited(seed)
    papers = model.papers_of(all)
    for receipt in all.receipts {
      books = Books { ..all, receipts: [receipt], decisions: [] }
      :tied(tie) = settle(books, settings).outcome(receipt.id) else continue
      for search_limit in [0, 3, 7, 20] {
        found =
          ending(settle(books, Settings { ..settings, search_limit }).outcome(receipt.id)).options
        if not tie.options.any(option => found.has(lines(option))) { continue }
        for missed in tie.options.filter(option => not found.has(lines(option))) {
          // Choices among what the reference names are all tried, or else none is.
          if missed.evidence.reference is :names_more {
            named = receipt.reference.words().filter(word => word != "and").size
            expect combination_count(named, named) > search_limit
            continue
          }

          customer = papers.first_where(paper => paper.id == missed.entries[0].invoice)?.customer
          count = papers.count(paper => paper.customer == customer)
          expect missed.evidence.guesses > 1
            and combination_count(count, missed.evidence.guesses) > search_limit
        }
      }
    }
  }
}
