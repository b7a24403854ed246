// Draws small, crowded books for the tests of the rules.
import random { Rng }
import ../matcher { settle }
import ./model
import ./records { Amount, Books, Cap, Decision, Money, Receipt, Settings }
import ./samples { credit, invoice, listed, receipt }

const books_per_seed = 40
const customers: List<Text> = ["Acme Ltd", "Acme Ltd", "Acme Ltd", "Acme Inc", "Birch"]
const payers: List<Text> = ["ACME LTD", "ACME LTD", "ACME", "Birch", "Stranger"]

pub fn pick<T: Copy>(edit rng: Rng, choices: [T]) -> T { choices[rng.below(choices.size)] }

pub fn tens(edit rng: Rng, most: Int) -> Amount { Money.units(1000 * (1 + rng.below(most))) }

// With `is_renumbered`, the same seed gives the same books, but with ids that sort the other way.
pub fn random_books(seed: Int, is_renumbered: Bool = false) -> Books {
  var books = if seed % 2 == 0 {
    crowded_books(seed, is_renumbered)
  } else {
    short_books(seed, is_renumbered)
  }

  var rng = random.stream(seed, 3)
  if rng.below(3) == 0 { add_decisions(edit books, edit rng) }
  if rng.below(3) == 0 { add_caps(edit books, edit rng) }
  books
}

// Returns the books as they were before some of the records came.
pub fn earlier_books(take books: Books, edit rng: Rng) -> Books {
  books.receipts.retain(_ => rng.below(3) > 0)
  ids = books.receipts.map(one => one.id)
  books.decisions.retain(decision => ids.has(decision.receipt))
  listed = books.decisions.flat_map(decision => decision.invoices + decision.credits)
  books.invoices.retain(one => listed.has(one.id) or rng.below(4) > 0)
  books.credits.retain(one => listed.has(one.id) or rng.below(4) > 0)
  books
}

// Books with a journal from an earlier run, which had fewer records and other settings. Since then,
// some of its rows may have been deleted, and some decisions changed.
pub fn posted_books(seed: Int) -> Books {
  var books = random_books(seed), rng = random.stream(seed, 5)
  posted = settle(earlier_books(books, edit rng), random_settings(seed + 1)).new_postings()
  is_edited = rng.below(2) == 0
  books.posted = posted.filter(_ => not is_edited or rng.below(3) > 0)
  if rng.below(2) == 0 { return books }

  // A decision that would overrule a receipt that is posted in full stops the run, so those keep
  // theirs.
  remaining = model.remainders(books).map(one => one.id)
  var changed = Books { ..books, decisions: [] }
  add_decisions(edit changed, edit rng)
  add_caps(edit changed, edit rng)
  books.decisions = books.decisions.filter(one => not remaining.has(one.receipt))
    + changed.decisions.filter(one => remaining.has(one.receipt))
  books
}

// Books with a list of payers, and half the time a journal. The rows may repeat, give one payer
// several customers, use another customer's own name, or be for a customer with no documents.
pub fn listed_books(seed: Int) -> Books {
  var rng = random.stream(seed, 8)
  var books = if rng.below(2) == 0 { posted_books(seed) } else { random_books(seed) }
  for _ in 0..1 + rng.below(4) {
    books.payers.push(listed(pick(edit rng, payers), pick(edit rng, customers)))
  }

  books
}

// Decides more of the receipts, and lists credit notes in each decision that can have them.
fn add_decisions(edit books: Books, edit rng: Rng) {
  for paid in books.receipts {
    if rng.below(2) == 0 or books.decisions.any(one => one.receipt == paid.id) { continue }
    chosen = rng.sample(books.invoices, min(pick(edit rng, [0, 1, 1, 2, 3]), books.invoices.size))
    books.decisions.push(Decision { receipt: paid.id, invoices: chosen.map(one => Text(one.id)) })
  }

  for edit decision in books.decisions {
    chosen = books.invoices.filter(one => decision.invoices.has(one.id))
    if chosen.is_empty() { continue }
    usable = books.credits.filter(note => chosen.all(one => one.customer == note.customer))
    deducted = rng.sample(usable, min(1 + rng.below(3), usable.size))
    decision.credits = deducted.map(note => Text(note.id))

    // Left to chance, the amount would seldom match.
    owed: Money = chosen.sum(one => one.amount) - deducted.sum(note => note.amount)
    if rng.below(2) == 0 and Amount.of(owed - Money.units(100 * rng.below(3))) is some(amount) {
      for edit paid in books.receipts {
        if paid.id == decision.receipt { paid.amount = amount }
      }
    }
  }
}

// Gives amounts for about half of what the decisions list.
fn add_caps(edit books: Books, edit rng: Rng) {
  whole = books.invoices.map(one => Cap { kind: :invoice, id: one.id, amount: one.amount })
    + books.credits.map(one => Cap { kind: :credit, id: one.id, amount: one.amount })
  for edit decision in books.decisions {
    for cap in whole {
      if not (decision.invoices + decision.credits).has(cap.id) or rng.below(2) == 0 { continue }
      amount = Amount.of(cap.amount - pick(edit rng, [Money(0), 1, 2, 10])) else continue
      decision.caps.push(Cap { ..cap, amount })
    }
  }
}

// Adds about half of the credit notes to each reference, whether or not they were deducted.
pub fn name_more_credits(edit books: Books, seed: Int) {
  var rng = random.stream(seed, 4)
  for edit paid in books.receipts {
    for note in books.credits {
      if rng.below(2) == 0 { paid.reference.add(" {note.id}") }
    }
  }
}

fn crowded_books(seed: Int, is_renumbered: Bool) -> Books {
  var rng = random.new(seed), books = Books {}, ids = List<Text>()
  prefix = if seed % 3 == 0 { "" } else { "A" }
  for at in 0..rng.below(7) {
    id = "{prefix}{number(at, is_renumbered)}"
    books.invoices.push(
      invoice(id, tens(edit rng, 4), pick(edit rng, customers), pick(edit rng, [0, 30, 30, 60]))
    )
    ids.push(id)
  }

  for at in 0..rng.below(4) {
    id = "C{number(at, is_renumbered)}"
    books.credits.push(
      credit(id, tens(edit rng, 2), pick(edit rng, customers), pick(edit rng, [0, 0, 35]))
    )
    ids.push(id)
  }

  for at in 0..1 + rng.below(6) {
    reference = rng.sample(ids, min(pick(edit rng, [0, 0, 1, 2, 4]), ids.size)).join(" ")
    amount = tens(edit rng, 6) - Money.units(pick(edit rng, [0, 0, 0, 200, 201, 500]))
    payer = pick(edit rng, payers)
    books.receipts.push(
      receipt("R{number(at, is_renumbered)}", amount, reference, payer, pick(edit rng, [
        10, 30, 30, 45,
      ]))
    )
  }

  books
}

// Books in which most receipts are a little short, and small receipts and credit notes could be
// why.
fn short_books(seed: Int, is_renumbered: Bool) -> Books {
  small: List<Amount> = [1, 1, 2, 2, 3, 10]
  var rng = random.new(seed), books = Books {}
  for at in 0..1 + rng.below(4) {
    id = "{pick(edit rng, ["A", "A", "A", ""])}{number(at, is_renumbered)}"
    books.invoices.push(
      invoice(id, tens(edit rng, 6) + 40, pick(edit rng, customers), pick(edit rng, [0, 30, 30]))
    )
  }

  for at in 0..rng.below(4) {
    id = "C{number(at, is_renumbered)}"
    books.credits.push(
      credit(id, pick(edit rng, small), pick(edit rng, customers), pick(edit rng, [0, 0, 0, 35]))
    )
  }

  for at in 0..1 + rng.below(4) {
    id = "R{number(at, is_renumbered)}"
    meant = rng.sample(books.invoices, min(pick(edit rng, [1, 1, 2, 3]), books.invoices.size))
    paid: Money = meant.first_items(pick(edit rng, [1, 3, 3])).sum(one => one.amount)
    amount: Money = if rng.below(3) == 0 {
      pick(edit rng, small)
    } else {
      paid - pick(edit rng, small)
    }

    var named = meant.first_items(pick(edit rng, [0, 1, 3, 3])).map(one => Text(one.id))
    if rng.below(6) == 0 {
      books.decisions.push(Decision { receipt: id, invoices: named })
      named = rng.sample(books.invoices, rng.below(2)).map(one => Text(one.id))
    }

    if rng.below(6) == 0 and rng.choice(books.credits) is some(note) { named.push(note.id) }
    books.receipts.push(
      receipt(
        id,
        amount,
        named.join(" and "),
        pick(edit rng, payers),
        pick(edit rng, [10, 30, 30, 45]),
      )
    )
  }

  books
}

// One receipt from a payer who could be either of two customers, whose documents are much alike.
pub fn namesake_books(seed: Int) -> Books {
  var rng = random.new(seed), books = Books {}
  for customer in ["Acme Ltd", "Acme Inc"] {
    for _ in 0..1 + rng.below(4) {
      books.invoices.push(invoice("A{books.invoices.size}", tens(edit rng, 3), customer))
    }

    for _ in 0..pick(edit rng, [0, 2, 4]) {
      books.credits.push(
        credit("C{books.credits.size}", pick(edit rng, [Amount(1), 1, 3]), customer)
      )
    }
  }

  named = rng.sample(books.invoices, min(pick(edit rng, [0, 0, 2, 5]), books.invoices.size))
  amount = tens(edit rng, 5) - pick(edit rng, [Money(0), 2])
  books.receipts = [receipt("R", amount, named.map(one => Text(one.id)).join(" "), "ACME")]
  books
}

// One receipt that pays some of the invoices less some of the credit notes, and perhaps a fee. Its
// reference may name fewer documents than that, or more, or other ones.
pub fn misnamed_books(seed: Int) -> Books {
  var rng = random.stream(seed, 10), books = Books {}
  owners: List<Text> =
    pick(edit rng, [["Acme Ltd"], ["Acme Ltd"], ["Acme Ltd", "Birch"], customers])
  for at in 0..1 + rng.below(7) {
    books.invoices.push(
      invoice("A{at}", tens(edit rng, 6) + 20, pick(edit rng, owners), pick(edit rng, [0, 20, 30]))
    )
  }

  for at in 0..rng.below(5) {
    books.credits.push(
      credit("C{at}", pick(edit rng, [Amount(1), 1, 2, 3, 5]), pick(edit rng, owners), -at)
    )
  }

  paid = rng.sample(books.invoices, 1 + rng.below(books.invoices.size))
  deducted = rng.sample(books.credits, rng.below(books.credits.size + 1))
  owed: Money = paid.sum(one => one.amount) - deducted.sum(one => one.amount)
  invoices = rng.sample(books.invoices, min(pick(edit rng, [1, 1, 2, 4, 7]), books.invoices.size))
  credits = rng.sample(books.credits, min(pick(edit rng, [0, 0, 1, 4]), books.credits.size))
  reference = (invoices.map(one => Text(one.id)) + credits.map(one => Text(one.id))).join(" ")
  amount = owed - pick(edit rng, [Money(0), 0, 2])
  books.receipts = [receipt("R", amount, reference, pick(edit rng, payers))]
  books
}

// R1 is a little short of some invoices. R2 comes later, names one or more of those with all the
// rest, and makes up just what is owed.
pub fn rest_to_come_books(seed: Int) -> Books {
  var rng = random.stream(seed, 11), books = Books {}
  for at in 0..2 + rng.below(4) {
    books.invoices.push(invoice("A{at}", tens(edit rng, 3) + 40, due: pick(edit rng, [0, 30, 30])))
  }

  shortfall = pick(edit rng, [Amount(0.01), 2, 5, 10, 15])
  books.credits = List.filled(rng.below(2), credit("C0", shortfall))

  var shuffled = copy books.invoices
  rng.shuffle(edit shuffled)
  count = 1 + rng.below(shuffled.size - 1)
  (first, rest) = (shuffled[..count], shuffled[count..])
  repeated = rng.sample(first, 1 + rng.below(count))
  for (id, named, amount, on) in [
    ("R1", copy first, first.sum(one => one.amount) - shortfall, 30),
    ("R2", copy rest + repeated, rest.sum(one => one.amount) + shortfall, 31 + rng.below(30)),
  ] {
    ids = named.map(one => Text(one.id))
    payer = pick(edit rng, [Text("Acme"), "Acme", "Stranger"])
    books.receipts.push(receipt(id, amount, ids.join(" "), payer, on))
    if id == "R1" and rng.below(4) == 0 {
      books.decisions.push(Decision { receipt: id, invoices: ids })
    }
  }

  books
}

// The same, but each reference may name other documents, a third receipt may make up the shortfall
// too, and there may be more decisions.
pub fn muddled_rest_books(seed: Int) -> Books {
  var rng = random.stream(seed, 12), books = rest_to_come_books(seed)
  ids = books.invoices.map(one => Text(one.id)) + books.credits.map(one => Text(one.id))
  if rng.below(2) == 0 {
    books.receipts.push(Receipt { ..books.receipts[1], id: "R3" })
  }

  for edit paid in books.receipts {
    if rng.below(2) == 0 {
      paid.reference = rng.sample(ids, rng.below(ids.size + 1)).join(" ")
    }
  }

  if rng.below(4) == 0 { add_decisions(edit books, edit rng) }
  if rng.below(4) == 0 { add_caps(edit books, edit rng) }
  books
}

fn number(at: Int, is_renumbered: Bool) -> Int {
  if is_renumbered { 9 - at } else { at }
}

pub fn random_settings(seed: Int) -> Settings {
  var rng = random.stream(seed, 1)
  Settings {
    fee_allowance: Money.units(pick(edit rng, [0, 200, 200, 1500])),
    search_limit: pick(edit rng, [0, 20, 100_000, 100_000]),
    options_shown: pick(edit rng, [2, 10]),
  }
}

// Settings under which books this small have every combination tried, and every option shown.
pub fn unlimited(seed: Int) -> Settings {
  Settings { fee_allowance: random_settings(seed).fee_allowance, options_shown: 1000 }
}

pub fn seeds(first: u32) -> List<Int> {
  List.filled_by(books_per_seed, at => Int(first) * books_per_seed + at)
}
