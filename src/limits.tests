// Tries the rules on the search limit, by settling the same books with a low limit and with one
// that reaches every combination.
import ../matcher { settle }
import ./evidence { Evidence }
import ./generated { misnamed_books, random_books, random_settings, seeds, unlimited }
import ./lookups { best_options, customers_of, sum_where }
import ./model { Paper }
import ./outcome { Allocation, totals_taken }
import ./records { Books, DocumentKind, Money, Settings }

// Returns what the books' one receipt takes from each document, which is nothing unless it's
// applied.
fn taken(
  books: Books,
  fee_allowance: Money,
  search_limit: Size,
) -> Map<(DocumentKind, Text), Money> {
  totals_taken(settle(books, Settings { fee_allowance, search_limit }).ledger.entries)
}

const low_limits: List<Size> = [0, 3, 7, 20]
const high_limit = 100_000

test "if the amount doesn't match the reference, a low limit applies what a high one does, or nothing" (
  first: u32,
) {
  for seed in seeds(first) {
    books = misnamed_books(seed)
    allowance = random_settings(seed).fee_allowance
    paid = books.receipts[0]
    named = model.papers_of(books).filter(paper => paid.reference.words().has(paper.id))
    owed: Money = named.sum(paper => if paper.is_invoice { paper.left } else { -paper.left })
    if 0 <= owed - paid.amount <= allowance { continue }

    expected = taken(books, allowance, high_limit)
    for limit in low_limits {
      found = taken(books, allowance, limit)
      expect found.is_empty() or found == expected
    }
  }
}

test "a receipt that is exact for all of the customer's invoices pays them, whatever the limit" (
  first: u32,
) {
  for seed in seeds(first) {
    var books = misnamed_books(seed)
    for edit one in books.invoices { one.customer = "Acme" }
    for edit one in books.credits { one.customer = "Acme" }
    books.receipts[0].payer = "Acme"
    books.receipts[0].amount = books.invoices.sum(one => one.amount)

    // Invoices are only added to a reference less the credit notes that it names.
    named = books.receipts[0].reference.words().list()
    if books.credits.any(one => named.has(one.id))
        and not books.invoices.all(one => named.has(one.id)) {
      continue
    }

    all = Map.of(books.invoices, one => ((DocumentKind.invoice, Text(one.id)), Money(one.amount)))
    for limit in low_limits + [high_limit] {
      expect taken(books, random_settings(seed).fee_allowance, limit) == all
    }
  }
}

test "the search limit never breaks a tie between two customers that a payer could be" (
  first: u32,
) {
  for seed in seeds(first) {
    books = generated.namesake_books(seed)
    settings = unlimited(seed)
    :tied(tie) = settle(books, settings).outcome("R") else continue
    if Set.of(tie.options.flat_map(option => customers_of(books, option))).size < 2 { continue }
    for search_limit in low_limits {
      :applied(chosen) =
        settle(books, Settings { ..settings, search_limit }).outcome("R") else continue

      // One invoice less a fee is applied even if exact combinations lie past the limit.
      expect chosen.evidence.strength() is :one_less_fee and tie.options[0].evidence.fit is :exact
    }
  }
}

test "the search limit never has the wrong one of the named invoices left or written off" (
  first: u32,
) {
  for seed in seeds(first) {
    all = random_books(seed)
    settings = Settings { fee_allowance: random_settings(seed).fee_allowance }
    for paid in all.receipts {
      books = Books { ..all, receipts: [paid], decisions: [] }
      best = best_options(settle(books, settings).outcome(paid.id))
      if best.first()?.evidence.reference != :names_more { continue }
      for search_limit in low_limits {
        settled = settle(books, Settings { ..settings, search_limit })
        for entry in settled.ledger.entries {
          account = settled.ledger.invoices.get(entry.invoice) else panic("it has an entry")
          expect account.unpaid == 0
            and account.invoice.amount
              > sum_where(settled.ledger.entries, one => one.source is :fee)
        }
      }
    }
  }
}

// Counts the ways to choose from 1 to `most` of `count` things.
fn combination_count(count: Size, most: Size) -> Int {
  List.filled_by(1 << count, mask => u64(mask).count_ones()).count(size => 1 <= size <= most)
}

// Says whether, for some size, the smallest and the largest of the amounts leave room for a sum in
// the range.
fn has_room(amounts: [Money], sizes: [Int], low: Money, high: Money) -> Bool {
  rising = amounts.sorted()
  sizes.any(size => rising.first_items(size).sum() <= high and low <= rising.last_items(size).sum())
}

// Says whether the limit leaves untried some additions to the invoices that could bring the receipt
// within `fee` of them.
fn could_add(books: Books, limit: Size, invoices: [Paper], fee: Money) -> Bool {
  if invoices.any(paper => paper.customer != invoices[0].customer) { return false }

  missing = books.receipts[0].amount - invoices.sum(paper => paper.left)
  amounts = model.papers_of(books)
    .filter(paper => paper.customer == invoices[0].customer and not invoices.has(paper))
    .filter(paper => paper.is_invoice == (missing > 0))
    .map(paper => if paper.is_invoice { paper.left } else { -paper.left })
  sizes = List
    .filled_by(amounts.size, at => at + 1)
    .filter(size => size > 1 and combination_count(amounts.size, size) > limit)
  has_room(amounts, sizes, missing, missing + fee)
}

// Says whether the limit leaves a doubt about the only best allocation of a namesake's receipt.
fn is_in_doubt(books: Books, settings: Settings, option: Allocation) -> Bool {
  (limit, allowance) = (settings.search_limit, settings.fee_allowance)
  Evidence { reference, fit, guesses, .. } = option.evidence
  papers = model.papers_of(books)
  named = papers.filter(paper => books.receipts[0].reference.words().has(paper.id))
  paid = papers.filter(paper => option.entries.any(entry => entry.invoice == paper.id))
  fee: Money = option.entries.sum(entry => if entry.source is :fee { entry.amount } else { 0 })
  others = papers.count(paper => paper.customer != paid[0].customer and not named.has(paper))

  is_long = named.size > 1 and combination_count(named.size, named.size) > limit
  is_cut = any size in 2..guesses + 1 { size < others and combination_count(others, size) > limit }
  if is_long and (fit is :part_payment or paid.any(paper => paper.left <= fee)) { return true }

  amount = books.receipts[0].amount
  fewer = List.filled_by(named.size, at => at)
  could_choose =
    is_long and has_room(named.map(paper => paper.left), fewer, amount, amount + allowance)
  match reference {
    :names_none => is_cut and fit.matches
    :names_these => not fit.matches and (could_choose or could_add(books, limit, named, allowance))
    :names_part => could_choose
      or could_add(books, limit, named, 0)
      or (paid.size > named.size and could_add(books, limit, paid, 0))
    else => fee > 0
      and named.sum(paper => paper.left) > amount + allowance
      and (could_add(books, limit, named, 0) or could_add(books, limit, paid, 0))
  }
}

test "a receipt waits because of the search limit just when README.md says so" (first: u32) {
  for seed in seeds(first) {
    books = generated.namesake_books(seed)
    for search_limit in low_limits {
      settings = Settings { ..unlimited(seed), search_limit }
      option = match settle(books, settings).outcome("R") {
        :applied(only) | :unconfirmed(only) => only
        else => continue
      }

      // Credit in place of a fee is left to the test of ties between two customers.
      if option.evidence.reference is :names_part and option.evidence.fit is :exact { continue }
      expect (option.evidence.doubt == :search_limit) == is_in_doubt(books, settings, option)
    }
  }
}

test "a low search limit misses an option of a tie only if it has too many combinations" (
  first: u32,
) {
  for seed in seeds(first) {
    all = random_books(seed)
    settings = unlimited(seed)
    papers = model.papers_of(all)
    for receipt in all.receipts {
      books = Books { ..all, receipts: [receipt], decisions: [] }
      :tied(tie) = settle(books, settings).outcome(receipt.id) else continue
      for search_limit in low_limits {
        limited = settle(books, Settings { ..settings, search_limit }).outcome(receipt.id)
        found = best_options(limited).map(option => option.entries)
        if not tie.options.any(option => found.has(option.entries)) { continue }
        for missed in tie.options.filter(option => not found.has(option.entries)) {
          // Choices among what the reference names are all tried, or else none is.
          if missed.evidence.reference is :names_more {
            named = receipt.reference.words().filter(word => word != "and").size
            expect combination_count(named, named) > search_limit
            continue
          }

          customer = papers.first_where(paper => paper.id == missed.entries[0].invoice)?.customer
          count = papers.count(paper => paper.customer == customer)
          expect missed.evidence.guesses > 1
            and combination_count(count, missed.evidence.guesses) > search_limit
        }
      }
    }
  }
}
