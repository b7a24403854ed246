// Tries the rules on the search limit, first on examples and then on generated books.
import ../matcher { settle }
import ./evidence { Evidence }
import ./examples { for_1001, run }
import ./generated { misnamed_books, random_books, random_settings, seeds, unlimited }
import ./lookups { best_options, customers_of, sum_where }
import ./model { Paper }
import ./outcome { Allocation, totals_taken }
import ./records { Amount, Books, DocumentKey, DocumentKind, Invoice, Money, Receipt, Settings }
import ./samples { credit, invoice, receipt }

// Invoices of one amount, with the ids from INV-`first` to INV-`last`.
fn numbered(first: Int, last: Int, amount: Amount) -> List<Invoice> {
  List.filled_by(last - first + 1, at => invoice("INV-{first + at}", amount))
}

fn ids_of(invoices: [Invoice]) -> Text { invoices.map(one => Text(one.id)).join(" ") }

fn paid_in_full(invoices: [Invoice]) -> Text {
  invoices.map(one => "{one.id} payment {one.amount}").join(", ")
}

test "past the search limit nothing is guessed, apart from the whole account" {
  invoices = List.filled_by(50, at => invoice("A{at}", 100))
  expect run(invoices, [receipt("R", each(400, 50))]) == ["search_limit"]
  settled = settle(Books { invoices, receipts: [receipt("R", 5000)] })
  expect settled.ledger.invoices.all((_, account) => account.unpaid == 0)
}

test "one invoice less a fee is applied even if an exact pair lies past the search limit" {
  invoices = [invoice("A1", 101), invoice("A2", 60), invoice("A3", 40)]
  expect run(invoices, [receipt("R", 100)], fee: 5, limit: 3) == ["A1 payment 100.00, A1 fee 1.00"]
}

test "a receipt that is exact for every invoice pays them, though its reference was cut short" {
  invoices = numbered(1001, 1019, 100)
  expect run(invoices, [receipt("R1", 1900, "INV-1001 INV-1002 IN")], fee: 20)
    == [paid_in_full(invoices)]
}

test "a receipt that is exact for every invoice pays them, though it names a credit note too" {
  invoices = numbered(101, 116, 1000)
  receipts = [receipt("R1", 16_000, "{ids_of(invoices)} CN-1")]
  expect run(invoices, receipts, [credit("CN-1", 50)], fee: 20) == [paid_in_full(invoices)]
}

// README.md's cases 1 and 2, where the payer could be another customer.

// Acme Inc and Acme Ltd each have three invoices that come to 600.00, and some that are far larger.
fn namesakes(large_count: Size) -> List<Invoice> {
  small: List<Amount> = [100, 200, 300, 9000, 110, 210, 280]
  List.filled_by(7, at => invoice("A{at}", small[at], if at < 4 { "Acme Inc" } else { "Acme Ltd" }))
    + List.filled_by(large_count, at => invoice("B{at}", 10_000, "Acme Ltd"))
}

const three_of_inc = "A0 payment 100.00, A1 payment 200.00, A2 payment 300.00"

test "a match waits if the search limit may hide its equal for another customer" {
  expect run(namesakes(82), [receipt("R1", 600, payer: "ACME")], fee: 20)
    == ["confirm (search_limit): {three_of_inc}"]
}

test "a match doesn't wait if every customer that the payer could be was searched that far" {
  tie = "tie: {three_of_inc} | A4 payment 110.00, A5 payment 210.00, A6 payment 280.00"
  either = receipt("R1", 600, payer: "ACME")
  expect run(namesakes(81), [either], fee: 20) == [tie]
  expect run(namesakes(82), [either], fee: 20, limit: 200_000) == [tie]
  expect run(namesakes(82), [receipt("R1", 600, payer: "ACME INC")], fee: 20) == [three_of_inc]
  expect run(namesakes(82), [receipt("R1", 9100, payer: "ACME")], fee: 20)
    == ["A0 payment 100.00, A3 payment 9000.00"]
}

test "credit in place of a fee waits if the limit may hide as much for a namesake's invoice" {
  invoices = [invoice("A1", 100, "Acme Inc"), invoice("B1", 100, "Acme Ltd")]
  receipts = [receipt("R", 98, "A1 B1")]
  credits = ["C1", "C2"].map(id => credit(id, 1, "Acme Inc"))
    + [credit("D1", 1, "Acme Ltd"), credit("D2", 1, "Acme Ltd"), credit("D3", 9, "Acme Ltd")]
  expect run(invoices, receipts, credits, fee: 5)[0].starts_with("tie: ")
  expect run(invoices, receipts, credits, fee: 5, limit: 3)
    == ["confirm (search_limit): A1 credit C1 1.00, A1 credit C2 1.00, A1 payment 98.00"]
}

// Case 3, where the reference is long.

// They're 100.00 each but for the oldest.
fn seventeen(oldest: Amount) -> List<Invoice> {
  List.filled_by(
    17,
    at => invoice("INV-{1001 + at}", if at == 0 { oldest } else { 100 }, due: 30 + at),
  )
}

fn for_seventeen(amount: Amount) -> Receipt { receipt("R1", amount, ids_of(seventeen(100))) }

fn hundreds_up_to(last: Int) -> Text {
  List.filled_by(last - 1001, at => "INV-{1002 + at} payment 100.00").join(", ")
}

test "a part payment or a whole invoice's fee waits if the reference names too many to try" {
  expect run(seventeen(55), [for_seventeen(1600)], fee: 20) == [
    "confirm (search_limit): INV-1001 payment 55.00, {hundreds_up_to(1016)}, INV-1017 payment 45.00",
  ]
  expect run(seventeen(15), [for_seventeen(1600)], fee: 20) == [
    "confirm (search_limit): INV-1001 payment 15.00, {hundreds_up_to(1016)}, INV-1017 payment 85.00, INV-1017 fee 15.00",
  ]
}

test "a long reference doesn't wait if every choice was tried, or the amount is for all of it" {
  invoices = seventeen(55)
  expect run(invoices, [for_seventeen(1600)], fee: 20, limit: 200_000) == [hundreds_up_to(1017)]
  expect run(invoices, [for_seventeen(each(1655, 1700))], fee: 20)
    == ["INV-1001 payment 55.00, {hundreds_up_to(1017)}"]
  expect run(invoices, [for_seventeen(1645)], fee: 20) == [
    "INV-1001 payment 55.00, {hundreds_up_to(1016)}, INV-1017 payment 90.00, INV-1017 fee 10.00",
  ]
}

// Case 4, where the amount doesn't match what the reference names.

const nineteen = numbered(1001, 1017, 100) + [invoice("INV-1018", 5000), invoice("INV-1019", 6000)]

test "a receipt waits if the limit left untried some invoices that could be added to its reference" {
  receipts = [for_1001("R1", 1700)]
  expect run(nineteen, receipts, fee: 20) == ["confirm (search_limit): INV-1001 payment 100.00"]
  expect run(nineteen, receipts, fee: 20, limit: 400_000) == [paid_in_full(nineteen[..17])]
}

test "added invoices and a fee wait if the limit hides an exact match" {
  invoices = numbered(1001, 1017, 100) + [invoice("INV-1018", 755), invoice("INV-1019", 855)]
  receipts = [for_1001("R1", 1700)]
  expect run(invoices, receipts, fee: 20) == [
    "confirm (added_with_fee, search_limit): INV-1001 payment 100.00, INV-1018 payment 755.00, INV-1019 payment 845.00, INV-1019 fee 10.00",
  ]
  expect run(invoices, receipts, fee: 20, limit: 400_000) == [paid_in_full(invoices[..17])]
}

test "invoices that another receipt names don't count toward the limit" {
  receipts = [for_1001("R1", 1700), receipt("R2", 11_000, "INV-1018 INV-1019", on: 34)]
  expect run(nineteen, receipts, fee: 20)
    == [paid_in_full(nineteen[..17]), paid_in_full(nineteen[17..])]
}

test "a receipt doesn't wait if nothing that the limit left untried could rank higher" {
  (amount, expected) = each(
    (Amount(5100), "INV-1001 payment 100.00, INV-1018 payment 5000.00"),
    (40, "INV-1001 payment 40.00"),
    (90, "INV-1001 payment 90.00, INV-1001 fee 10.00"),
    (150, "INV-1001 payment 100.00"),
  )
  expect run(nineteen, [for_1001("R1", amount)], fee: 20) == [expected]
}

test "credit isn't added to a reference that names more than the limit can choose among" {
  (last, note, reasons, ending) = each(
    (Amount(100), Amount(100), "search_limit", "INV-117 payment 100.00"),
    (100, 90, "added_with_fee, search_limit", "INV-117 payment 90.00, INV-117 fee 10.00"),
    (10, 10, "search_limit", "INV-117 payment 10.00"),
  )
  invoices = numbered(101, 116, 1000) + [invoice("INV-117", last)]
  receipts = [receipt("R1", 16_000, ids_of(invoices))]
  credits = [credit("CN-1", note)]
  first = "INV-101 credit CN-1 {note}, INV-101 payment {1000 - note}"
  expect run(invoices, receipts, credits, fee: 20)
    == ["confirm ({reasons}): {first}, {paid_in_full(invoices[1..16])}, {ending}"]
  expect run(invoices, receipts, credits, fee: 20, limit: 400_000) == [paid_in_full(invoices[..16])]
}

test "the oldest credit note isn't spent if the limit hides which of the named ones was deducted" {
  invoices = numbered(101, 115, 1000)
  receipts = [receipt("R1", 14_970, "{ids_of(invoices)} CN-1 CN-2")]
  credits = [credit("CN-1", 50, issued: -31), credit("CN-2", 30)]
  rest = "30.00, INV-101 payment 970.00, {paid_in_full(invoices[1..])}"
  expect run(invoices, receipts, credits, fee: 20)
    == ["confirm (search_limit): INV-101 credit CN-1 {rest}"]
  expect run(invoices, receipts, credits, fee: 20, limit: 400_000) == ["INV-101 credit CN-2 {rest}"]
}

test "a fee on more or fewer than the named invoices waits if the limit hides credit in its place" {
  invoices = [invoice("A1", 100), invoice("A2", 30)]
  credits = ["C1", "C2", "C3"].map(id => credit(id, 1))
  expect run(invoices, [receipt("R1", 127, "A1")], credits, fee: 20, limit: 3)
    == ["confirm (added_with_fee, search_limit): A1 payment 100.00, A2 payment 27.00, A2 fee 3.00"]
  expect run(invoices, [receipt("R1", 97, "A1 A2")], credits, fee: 20, limit: 3)
    == ["confirm (search_limit): A1 payment 97.00, A1 fee 3.00"]
}

// Generated books are settled with low limits, and with one that reaches every combination.

// Returns what the books' one receipt takes from each document, which is nothing unless it's
// applied.
fn taken(books: Books, fee_allowance: Money, search_limit: Size) -> Map<DocumentKey, Money> {
  totals_taken(settle(books, Settings { fee_allowance, search_limit }).ledger.entries)
}

const low_limits: List<Size> = [0, 3, 7, 20]
const high_limit = 100_000

test "if the amount doesn't match the reference, a low limit applies what a high one does, or nothing" (
  first: u32,
) {
  for seed in seeds(first) {
    books = misnamed_books(seed)
    allowance = random_settings(seed).fee_allowance
    paid = books.receipts[0]
    named = model.papers_of(books).filter(paper => paid.reference.words().has(paper.id))
    owed: Money = named.sum(paper => if paper.is_invoice { paper.left } else { -paper.left })
    if 0 <= owed - paid.amount <= allowance { continue }

    expected = taken(books, allowance, high_limit)
    for limit in low_limits {
      found = taken(books, allowance, limit)
      expect found.is_empty() or found == expected
    }
  }
}

test "a receipt that is exact for all of the customer's invoices pays them, whatever the limit" (
  first: u32,
) {
  for seed in seeds(first) {
    var books = misnamed_books(seed)
    for edit one in books.invoices { one.customer = "Acme" }
    for edit one in books.credits { one.customer = "Acme" }
    books.receipts[0].payer = "Acme"
    books.receipts[0].amount = books.invoices.sum(one => one.amount)

    // Invoices are only added to a reference less the credit notes that it names.
    named = books.receipts[0].reference.words().list()
    if books.credits.any(one => named.has(one.id))
        and not books.invoices.all(one => named.has(one.id)) {
      continue
    }

    all = Map.of(books.invoices, one => ((DocumentKind.invoice, Text(one.id)), Money(one.amount)))
    for limit in low_limits + [high_limit] {
      expect taken(books, random_settings(seed).fee_allowance, limit) == all
    }
  }
}

test "the search limit never breaks a tie between two customers that a payer could be" (
  first: u32,
) {
  for seed in seeds(first) {
    books = generated.namesake_books(seed)
    settings = unlimited(seed)
    :tied(tie) = settle(books, settings).outcome("R") else continue
    if Set.of(tie.options.flat_map(option => customers_of(books, option))).size < 2 { continue }
    for search_limit in low_limits {
      :applied(chosen) =
        settle(books, Settings { ..settings, search_limit }).outcome("R") else continue

      // One invoice less a fee is applied even if exact combinations lie past the limit.
      expect chosen.evidence.strength() is :one_less_fee and tie.options[0].evidence.fit is :exact
    }
  }
}

test "the search limit never has the wrong one of the named invoices left or written off" (
  first: u32,
) {
  for seed in seeds(first) {
    all = random_books(seed)
    settings = Settings { fee_allowance: random_settings(seed).fee_allowance }
    for paid in all.receipts {
      books = Books { ..all, receipts: [paid], decisions: [] }
      best = best_options(settle(books, settings).outcome(paid.id))
      if best.first()?.evidence.reference != :names_more { continue }
      for search_limit in low_limits {
        settled = settle(books, Settings { ..settings, search_limit })
        for entry in settled.ledger.entries {
          account = settled.ledger.invoices.get(entry.invoice) else panic("it has an entry")
          expect account.unpaid == 0
            and account.invoice.amount
              > sum_where(settled.ledger.entries, one => one.source is :fee)
        }
      }
    }
  }
}

// Counts the ways to choose from 1 to `most` of `count` things.
fn combination_count(count: Size, most: Size) -> Int {
  List.filled_by(1 << count, mask => u64(mask).count_ones()).count(size => 1 <= size <= most)
}

// Says whether, for some size, the smallest and the largest of the amounts leave room for a sum in
// the range.
fn has_room(amounts: [Money], sizes: [Int], low: Money, high: Money) -> Bool {
  rising = amounts.sorted()
  sizes.any(size => rising.first_items(size).sum() <= high and low <= rising.last_items(size).sum())
}

// Says whether the limit leaves untried some additions to the invoices that could bring the receipt
// within `fee` of them.
fn could_add(books: Books, limit: Size, invoices: [Paper], fee: Money) -> Bool {
  if invoices.any(paper => paper.customer != invoices[0].customer) { return false }

  missing = books.receipts[0].amount - invoices.sum(paper => paper.left)
  amounts = model.papers_of(books)
    .filter(paper => paper.customer == invoices[0].customer and not invoices.has(paper))
    .filter(paper => paper.is_invoice == (missing > 0))
    .map(paper => if paper.is_invoice { paper.left } else { -paper.left })
  sizes = List
    .filled_by(amounts.size, at => at + 1)
    .filter(size => size > 1 and combination_count(amounts.size, size) > limit)
  has_room(amounts, sizes, missing, missing + fee)
}

// Says whether the limit leaves a doubt about the only best allocation of a namesake's receipt.
fn is_in_doubt(books: Books, settings: Settings, option: Allocation) -> Bool {
  (limit, allowance) = (settings.search_limit, settings.fee_allowance)
  Evidence { reference, fit, guesses, .. } = option.evidence
  papers = model.papers_of(books)
  named = papers.filter(paper => books.receipts[0].reference.words().has(paper.id))
  paid = papers.filter(paper => option.entries.any(entry => entry.invoice == paper.id))
  fee: Money = option.entries.sum(entry => if entry.source is :fee { entry.amount } else { 0 })
  others = papers.count(paper => paper.customer != paid[0].customer and not named.has(paper))

  is_long = named.size > 1 and combination_count(named.size, named.size) > limit
  is_cut = any size in 2..guesses + 1 { size < others and combination_count(others, size) > limit }
  if is_long and (fit is :part_payment or paid.any(paper => paper.left <= fee)) { return true }

  amount = books.receipts[0].amount
  fewer = List.filled_by(named.size, at => at)
  could_choose =
    is_long and has_room(named.map(paper => paper.left), fewer, amount, amount + allowance)
  match reference {
    :names_none => is_cut and fit.matches
    :names_these => not fit.matches and (could_choose or could_add(books, limit, named, allowance))
    :names_part => could_choose
      or could_add(books, limit, named, 0)
      or (paid.size > named.size and could_add(books, limit, paid, 0))
    else => fee > 0
      and named.sum(paper => paper.left) > amount + allowance
      and (could_add(books, limit, named, 0) or could_add(books, limit, paid, 0))
  }
}

test "a receipt waits because of the search limit just when README.md says so" (first: u32) {
  for seed in seeds(first) {
    books = generated.namesake_books(seed)
    for search_limit in low_limits {
      settings = Settings { ..unlimited(seed), search_limit }
      option = match settle(books, settings).outcome("R") {
        :applied(only) | :unconfirmed(only) => only
        else => continue
      }

      // Credit in place of a fee is left to the test of ties between two customers.
      if option.evidence.reference is :names_part and option.evidence.fit is :exact { continue }
      expect (option.evidence.doubt == :search_limit) == is_in_doubt(books, settings, option)
    }
  }
}

test "a low search limit misses an option of a tie only if it has too many combinations" (
  first: u32,
) {
  for seed in seeds(first) {
    all = random_books(seed)
    settings = unlimited(seed)
    papers = model.papers_of(all)
    for receipt in all.receipts {
      books = Books { ..all, receipts: [receipt], decisions: [] }
      :tied(tie) = settle(books, settings).outcome(receipt.id) else continue
      for search_limit in low_limits {
        limited = settle(books, Settings { ..settings, search_limit }).outcome(receipt.id)
        found = best_options(limited).map(option => option.entries)
        if not tie.options.any(option => found.has(option.entries)) { continue }
        for missed in tie.options.filter(option => not found.has(option.entries)) {
          // Choices among what the reference names are all tried, or else none is.
          if missed.evidence.reference is :names_more {
            named = receipt.reference.words().filter(word => word != "and").size
            expect combination_count(named, named) > search_limit
            continue
          }

          customer = papers.first_where(paper => paper.id == missed.entries[0].invoice)?.customer
          count = papers.count(paper => paper.customer == customer)
          expect missed.evidence.guesses > 1
            and combination_count(count, missed.evidence.guesses) > search_limit
        }
      }
    }
  }
}
