// Tries the rules in NOTES.md on small, crowded books.
import random
import time
import ../matcher { Settlement, report_text, settle }
import ./evidence { Evidence, Strength }
import ./generated { pick, random_books, random_settings, seeds, tens }
import ./lookups {
  best_options, customers_of, expect_accounts_to_match, ids_in, open_options, sum_where,
}
import ./outcome { Allocation, NoMatch }
import ./records {
  Amount, Books, Cap, CreditNote, Decision, Entry, Invoice, Money, Receipt, Settings,
}
import ./samples { credit, invoice, receipt, show_entries }

fn applied_entries(settled: Settlement) -> List<Entry> {
  settled.outcomes.values()
    .flat_map(outcome => if outcome is :applied(chosen) { chosen.entries } else { [] })
}

test "the accounts agree with the records and the allocations that are shown as applied" (
  first: u32,
) {
  for seed in seeds(first) {
    books = random_books(seed)
    settled = settle(books, random_settings(seed))
    entries = applied_entries(settled)
    expect entries == settled.ledger.entries
    expect settled.outcomes.keys().sorted() == books.receipts.map(one => one.id).sorted()
    expect_accounts_to_match(books, entries, settled)
    for one in books.receipts {
      own = entries.filter(entry => entry.receipt == one.id)

      // Nothing is written off, and no credit is spent, while the customer's money lies unused.
      if settled.ledger.account_of(one.id).remaining > 0 {
        expect own.all(entry => entry.source is :payment)
      }

      // A fee is only for closing invoices, or for making up the amounts that a decision gives.
      if own.any(entry => entry.source is :fee) {
        for Entry { invoice: id, .. } in own {
          cap = Cap { kind: :invoice, id, amount: sum_where(own, entry => entry.invoice == id) }
          expect settled.ledger.invoices.get(id)?.unpaid == 0
            or decision_for(books, one)?.caps.has(cap) == true
        }
      }
    }
  }
}

test "the order of the records makes no difference" (first: u32) {
  for seed in seeds(first) {
    var books = random_books(seed), rng = random.stream(seed, 2)
    expected = report_text(settle(books, random_settings(seed)))
    rng.shuffle(edit books.invoices)
    rng.shuffle(edit books.receipts)
    rng.shuffle(edit books.credits)
    rng.shuffle(edit books.decisions)
    expect report_text(settle(books, random_settings(seed))) == expected
  }
}

test "a decision pays only what it lists, and some of the decisions drawn use credit" {
  var with_credit = 0, with_credit_and_fee = 0
  for seed in 0..1000 {
    books = random_books(seed)
    settled = settle(books, random_settings(seed))
    for decision in books.decisions {
      own = settled.ledger.entries.filter(entry => entry.receipt == decision.receipt)
      for entry in own {
        expect decision.invoices.has(entry.invoice)
        if entry.source is :credit(id) { expect decision.credits.has(id) }
      }

      if not own.any(entry => entry.source is :credit(_)) { continue }
      with_credit += 1
      if own.any(entry => entry.source is :fee) { with_credit_and_fee += 1 }
    }
  }

  expect with_credit >= 50 and with_credit_and_fee >= 5
}

// Says how each record ended, without its id.
fn endings(books: Books, settings: Settings) -> List<Text> {
  settled = settle(books, settings)
  invoices = books.invoices.map(one => "{settled.ledger.invoices.get(one.id)?.unpaid else -1}")
  credits = books.credits.map(one => "{settled.ledger.credits.get(one.id)?.remaining else -1}")
  receipts = books.receipts.map(one => match settled.outcome(one.id) {
    :applied(chosen) => chosen.evidence.reason()
    :tied(tie) => "a tie of {tie.options.size + tie.not_shown}"
    :contested(contest) => "contested over {contest.rivals.size}"
    :unconfirmed(chosen) => "confirm that {chosen.evidence.reason()}"
    :unmatched(why) => why.name
    :posted => "posted"
  })

  invoices + credits + receipts
}

// Sorting by id would be enough to pass the test above, and would break ties in secret.
test "how the ids sort makes no difference" (first: u32) {
  for seed in seeds(first) {
    settings = random_settings(seed)
    expect endings(random_books(seed), settings) == endings(random_books(seed, true), settings)
  }
}

test "the options that are shown differ, rank equally and can still be chosen" (first: u32) {
  has_rest_to_come = each(false, true)
  for seed in seeds(first) {
    books = if has_rest_to_come { generated.muddled_rest_books(seed) } else { random_books(seed) }
    settled = settle(books, random_settings(seed))
    for _, outcome in settled.outcomes {
      options = open_options(outcome)
      if outcome is :tied(_) { expect options.size >= 2 }
      if outcome is :contested(contest) {
        expect not contest.rivals.is_empty()
        expect contest.rivals.all(
          rival => not open_options(settled.outcome(rival.receipt)).is_empty()
        )
      }

      var balances_after = Set<(List<Money>, List<Money>)>()
      for option in options {
        expect option.evidence.rank() == options[0].evidence.rank()
        var ledger = copy settled.ledger
        for entry in option.entries { ledger.post(entry) }
        expect balances_after.add(
          (
            ledger.invoices.map((_, account) => Money(account.unpaid)),
            ledger.credits.map((_, account) => Money(account.remaining)),
          )
        )
      }
    }
  }
}

// Tries every subset of one customer's documents against a receipt with no reference, as README.md
// ranks them, and returns the ids in each of the best.
fn best_subsets(books: Books, allowance: Money) -> List<List<Text>> {
  paid = books.receipts[0]
  invoices = books.invoices.filter(one => one.issued <= paid.date)
  credits = books.credits.filter(one => one.issued <= paid.date)
  var ranked = List<((Bool, Int, Int), List<Text>)>()
  for mask in 1..(1 << (invoices.size + credits.size)) {
    var ids = List<Text>(), fee = -paid.amount, band = 0, amounts = List<Money>()
    for at, one in invoices {
      if ((mask >> at) & 1) == 0 { continue }
      ids.push(one.id)
      amounts.push(one.amount)
      fee += one.amount
      late = time.days_between(one.due, paid.date)
      band = max(band, if late > 7 { 2 } else if late < -7 { 1 } else { 0 })
    }

    for at, one in credits {
      if ((mask >> (invoices.size + at)) & 1) == 0 { continue }
      ids.push(one.id)
      fee -= one.amount
    }

    if 0 <= fee <= allowance and amounts.all(amount => amount > fee) {
      ranked.push(((fee > 0, ids.size, band), ids.sorted()))
    }
  }

  best = ranked.map(pair => pair.0).min() else return []
  ranked.filter(pair => pair.0 == best).map(pair => pair.1).sorted()
}

test "a receipt with no reference gets just the best matches that trying everything finds" (
  first: u32,
) {
  for seed in seeds(first) {
    var books = random_books(seed)
    for edit one in books.invoices { one.customer = "Acme" }
    for edit one in books.credits { one.customer = "Acme" }
    books.receipts = [Receipt { ..books.receipts[0], payer: "Acme", reference: "" }]
    books.decisions = []
    fee_allowance = random_settings(seed).fee_allowance

    outcome = settle(books, Settings { fee_allowance, options_shown: 1000 }).outcome("R0")
    options = best_options(outcome)
    found = options.filter(option => option.evidence.fit.matches).map(option => ids_in(option))
    expect found.sorted() == best_subsets(books, fee_allowance)
  }
}

// The rules on fees are checked from the records alone, with none of the matcher's own lookups.

fn decision_for(books: Books, paid: Receipt) -> Decision? {
  books.decisions.first_where(decision => decision.receipt == paid.id)
}

fn names(books: Books, paid: Receipt, id: Str) -> Bool {
  if decision_for(books, paid) is some(decision) {
    return (decision.invoices + decision.credits).has(id)
  }

  paid.reference.words().any(word => word == id)
}

fn is_from_another_customer(books: Books, paid: Receipt, customer: Str) -> Bool {
  known =
    books.invoices.map(one => Text(one.customer)) + books.credits.map(one => Text(one.customer))
  could_be: List<Text> = match paid.payer {
    "ACME LTD" => ["Acme Ltd"]
    "ACME" => ["Acme Ltd", "Acme Inc"]
    else => [paid.payer]
  }

  could_be.any(name => known.has(name)) and not could_be.has(customer)
}

// A receipt that was applied with a fee, and the invoices that it closed.
type WriteOff { receipt: Receipt, fee: Money, invoices: List<Invoice>, allocation: Allocation }

fn write_offs(books: Books, settled: Settlement) -> List<WriteOff> {
  books.receipts.filter_map(paid => {
    :applied(allocation) = settled.outcome(paid.id) else return none
    fee = sum_where(allocation.entries, entry => entry.source is :fee)
    invoices = books.invoices.filter(one => ids_in(allocation).has(one.id))
    if fee > 0 { WriteOff { receipt: paid, fee, invoices, allocation } } else { none }
  })
}

fn could_pay(books: Books, paid: Receipt, invoices: [Invoice]) -> Bool {
  invoices.any(
    one => names(books, paid, one.id)
      and (decision_for(books, paid) is not none
        or not is_from_another_customer(books, paid, one.customer))
  )
}

test "no fee is written off while a receipt that could have paid it is left over" (first: u32) {
  for seed in seeds(first) {
    books = random_books(seed)
    settled = settle(books, random_settings(seed))
    for WriteOff { fee, invoices, .. } in write_offs(books, settled) {
      for other in books.receipts {
        if could_pay(books, other, invoices) and other.amount <= fee {
          expect settled.outcome(other.id) is :applied(_)
        }
      }
    }
  }
}

test "installments that add up to an invoice pay it in full, whatever the allowance" (first: u32) {
  for seed in seeds(first) {
    var rng = random.new(seed), books = Books {}
    for at in 0..2 + rng.below(4) {
      amount = Money.units(pick(edit rng, [1, 100, 200, 201, 1500, 50_000]))
      payer = pick(edit rng, ["Acme", "Acme", "Stranger"].map(name => Text(name)))
      is_decided = rng.below(4) == 0
      reference = if is_decided { "" } else { "A1" }
      books.receipts.push(receipt("R{at}", amount, reference, payer, 29 + rng.below(3)))
      if is_decided {
        books.decisions.push(Decision { receipt: "R{at}", invoices: ["A1"] })
      }
    }

    total: Money = books.receipts.sum(one => one.amount)
    books.invoices = [invoice("A1", total)]
    books.credits = [credit("C1", pick(edit rng, books.receipts).amount)]
    expect settle(books, random_settings(seed)).ledger.invoices.get("A1")?.paid == total
  }
}

test "a customer who makes up a shortfall with the next payment has paid everything in full" (
  first: u32,
) {
  for seed in seeds(first) {
    settings = Settings { ..random_settings(seed), fee_allowance: 15 }
    ledger = settle(generated.rest_to_come_books(seed), settings).ledger
    expect ledger.invoices.all((_, account) => account.paid == account.invoice.amount)
  }
}

// Returns the credit notes that README.md lets a receipt use, and that nothing has touched.
fn spare_credits(books: Books, settled: Settlement, written_off: WriteOff) -> List<CreditNote> {
  WriteOff { receipt: paid, invoices, .. } = written_off
  if decision_for(books, paid) is not none { return [] }

  others = books.receipts.filter(other => other.id != paid.id)
  ids = books.invoices.map(one => Text(one.id)) + books.credits.map(one => Text(one.id))
  var taken = ids.filter(id => others.any(other => names(books, other, id)))
  if not invoices.any(one => names(books, paid, one.id)) { taken.clear() }

  books.credits.filter(
    note => invoices.all(one => one.customer == note.customer)
      and not is_from_another_customer(books, paid, note.customer)
      and (names(books, paid, note.id) or note.issued <= paid.date and not taken.has(note.id))
      and settled.ledger.credits.get(note.id)?.used == 0
  )
}

// The claim in fee_rules.stet leaves out credit notes that the reference names, and this doesn't.
test "no fee is written off that credit notes explain to the cent" (first: u32) {
  names_more = each(false, true)
  for seed in seeds(first) {
    var books = random_books(seed)
    if names_more { generated.name_more_credits(edit books, seed) }
    settings = random_settings(seed)
    settled = settle(books, settings)
    for written_off in write_offs(books, settled) {
      // With a search limit of 0, credit notes are only tried one at a time.
      var sums: List<Money> = [0]
      for note in spare_credits(books, settled, written_off) {
        sums += if settings.search_limit == 0 {
          [note.amount]
        } else {
          sums.map(sum => sum + note.amount)
        }
      }

      expect not sums.has(written_off.fee)
    }
  }
}

test "credit that a customer deducts is found whatever the allowance, and whoever sends the money" (
  first: u32,
) {
  for seed in seeds(first) {
    var rng = random.new(seed), books = Books {}
    books.invoices =
      List.filled_by(1 + rng.below(3), at => invoice("A{at}", tens(edit rng, 4) + 40))
    books.credits =
      List.filled_by(1 + rng.below(4), at => credit("C{at}", pick(edit rng, [Amount(1), 2, 3, 10])))
    deducted = rng.sample(books.credits, 1 + rng.below(books.credits.size))
    amount: Money = books.invoices.sum(one => one.amount) - deducted.sum(one => one.amount)
    reference = books.invoices.map(one => Text(one.id)).join(" ")

    books.receipts = [receipt("R", amount, reference)]
    expected = best_options(settle(books).outcome("R")).map(option => option.entries)
    expect expected.all(entries => entries.any(entry => entry.source is :credit(_)))

    books.receipts[0].payer = pick(edit rng, [Text("Acme"), "Stranger"])
    settled = settle(books, Settings { fee_allowance: pick(edit rng, [Amount(2), 15, 60]) })
    expect best_options(settled.outcome("R")).map(option => option.entries) == expected
  }
}

// Says whether an allocation takes a fee, and two or more documents found from the amount alone.
fn is_chance_match(books: Books, paid: Receipt, option: Allocation) -> Bool {
  option.entries.any(entry => entry.source is :fee)
    and not option.entries.any(entry => names(books, paid, entry.invoice))
    and ids_in(option).count(id => not names(books, paid, id)) > 1
}

test "no fee is written off on a guessed combination that nobody has confirmed" (first: u32) {
  for seed in seeds(first) {
    books = random_books(seed)
    for written_off in write_offs(books, settle(books, random_settings(seed))) {
      expect not is_chance_match(books, written_off.receipt, written_off.allocation)
    }
  }
}

// Says whether an allocation takes a fee, and a document that a reference with invoices leaves out.
fn is_added_with_fee(books: Books, paid: Receipt, option: Allocation) -> Bool {
  option.entries.any(entry => entry.source is :fee)
    and books.invoices.any(one => names(books, paid, one.id))
    and ids_in(option).any(id => not names(books, paid, id))
}

test "only a doubtful fee or the search limit calls for confirming, and a decision does it" (
  first: u32,
) {
  for seed in seeds(first) {
    books = random_books(seed)
    settings = random_settings(seed)
    for paid in books.receipts {
      alone = Books { invoices: books.invoices, credits: books.credits, receipts: [paid] }
      :unconfirmed(shown) = settle(alone, settings).outcome(paid.id) else continue
      expect is_chance_match(alone, paid, shown)
        or is_added_with_fee(alone, paid, shown)
        or sum_where(shown.entries, entry => entry.source is :fee) > paid.amount
        or (shown.evidence.doubt == :search_limit and settings.search_limit < 100_000)
      decisions = [shown.decision()]
      expect settle(Books { ..alone, decisions }, settings).ledger.entries == shown.entries
    }
  }
}

// Says whether another decision needs the option's documents, or another receipt could pay its fee.
fn has_rival(books: Books, paid: Receipt, option: Allocation) -> Bool {
  ids = ids_in(option)
  invoices = books.invoices.filter(one => ids.has(one.id))
  fee = sum_where(option.entries, entry => entry.source is :fee)
  books.receipts
    .filter(other => other.id != paid.id)
    .any(
      other => (decision_for(books, other) is not none and ids.any(id => names(books, other, id)))
        or (other.amount <= fee and could_pay(books, other, invoices))
    )
}

// Says whether a later receipt, which could pay one of the option's invoices, names others too.
fn is_named_later(books: Books, paid: Receipt, option: Allocation) -> Bool {
  ids = ids_in(option)
  books.receipts.any(
    other => other.date > paid.date
      and could_pay(books, other, books.invoices.filter(one => ids.has(one.id)))
      and books.invoices.any(one => names(books, other, one.id) and not ids.has(one.id))
  )
}

// Decides on each option that is shown, and returns how many left their fee to a later receipt.
fn expect_decisions_to_apply(books: Books, settings: Settings) -> Int {
  var fees_left = 0
  settled = settle(books, settings)
  for paid in books.receipts {
    others = books.decisions.filter(one => one.receipt != paid.id)
    for option in open_options(settled.outcome(paid.id)) {
      decided = settle(Books { ..books, decisions: others + [option.decision()] }, settings)
      if has_rival(books, paid, option) { continue }
      own = decided.ledger.entries.filter(entry => entry.receipt == paid.id)
      if decided.outcome(paid.id) is :applied(chosen) and chosen.evidence.fit is :rest_to_come {
        // A later receipt could pay the fee, so only that is left out.
        fees_left += 1
        expect option.evidence.fit is :less_fee and is_named_later(books, paid, option)
        expect own.all(entry => ids_in(option).has(entry.invoice) and entry.source != :fee)
        for Entry { source, .. } in option.entries.filter(entry => entry.source != :fee) {
          expect sum_where(own, entry => entry.source == source)
            == sum_where(option.entries, entry => entry.source == source)
        }
      } else {
        expect own == option.entries
      }
    }
  }

  fees_left
}

test "the decision for an option that is shown applies just that option" (first: u32) {
  has_rest_to_come = each(false, true)
  for seed in seeds(first) {
    books = if has_rest_to_come { generated.muddled_rest_books(seed) } else { random_books(seed) }
    _ = expect_decisions_to_apply(books, random_settings(seed))
  }
}

// Few generated books have such an option.
test "the decision for an option whose fee a later receipt could pay leaves out just that fee" {
  caps = [Cap { kind: :invoice, id: "A0", amount: 49 }]
  books = Books {
    invoices: [invoice("A0", 50, due: 0), invoice("A1", 50, due: 0), invoice("A2", 70)],
    receipts: [
      receipt("R1", 105, "A1 A2 A0 C0"),
      receipt("R2", 35, on: 36),
      receipt("R3", 65, "A2 A1 A0 C0", on: 36),
    ],
    credits: [credit("C0", 15)],
    decisions: [Decision { receipt: "R2", invoices: ["A0"], credits: ["C0"], caps }],
  }

  expect expect_decisions_to_apply(books, Settings { fee_allowance: 15, options_shown: 2 }) == 1
}

fn is_recognized(books: Books, paid: Receipt) -> Bool {
  is_from_another_customer(books, paid, "No such customer")
}

test "the reason for an allocation is true of the records" (first: u32) {
  for seed in seeds(first) {
    books = random_books(seed)
    settled = settle(books, random_settings(seed))
    for paid in books.receipts {
      for option in best_options(settled.outcome(paid.id)) {
        Evidence { payer, reference, fit, .. } = option.evidence
        spent = sum_where(option.entries, entry => entry.source is :payment)
        expect (fit is :overpayment) == (spent < paid.amount)
        expect (fit is :less_fee) == option.entries.any(entry => entry.source is :fee)
        expect (reference is :overruled) == (decision_for(books, paid) is not none)
        if reference is :overruled { continue }

        is_own =
          customers_of(books, option).any(name => not is_from_another_customer(books, paid, name))
        expect payer
          == if not is_recognized(books, paid) {
            :unknown
          } else if is_own {
            :customer
          } else {
            :other_customer
          }

        expect (reference is :names_none)
          == not option.entries.any(entry => names(books, paid, entry.invoice))
        expect (reference is :names_these | :names_more)
          == ids_in(option).all(id => names(books, paid, id))
      }
    }
  }
}

test "the reason that a receipt is unmatched is true of the records" (first: u32) {
  for seed in seeds(first) {
    books = random_books(seed)
    settings = random_settings(seed)
    settled = settle(books, settings)
    for paid in books.receipts {
      :unmatched(why) = settled.outcome(paid.id) else continue
      named = books.invoices.filter(one => names(books, paid, one.id))
      decided = decision_for(books, paid)
      own = named.filter(
        one => decided is not none or not is_from_another_customer(books, paid, one.customer)
      )
      expected: NoMatch = if decided?.invoices.is_empty() == true {
        :set_aside
      } else if not own.is_empty()
          and own.all(one => settled.ledger.invoices.get(one.id)?.unpaid == 0) {
        :already_paid
      } else if not is_recognized(books, paid) {
        :unknown_payer
      } else if not named.is_empty() {
        :other_customer
      } else {
        :no_fit
      }

      // The default limit reaches every combination of books this small.
      is_limited = settings.search_limit < 100_000
      expect why == expected or (why is :search_limit and expected is :no_fit and is_limited)
    }
  }
}

test "the report shows each receipt once, with a reason for each of its options" (first: u32) {
  for seed in seeds(first) {
    books = random_books(seed)
    settled = settle(books, random_settings(seed))
    lines = report_text(settled).lines().map(line => Text(line))
    for paid in books.receipts {
      expect lines.count(line => line.starts_with("{paid.id}: ")) == 1
      start = lines.find_where(line => line.starts_with("{paid.id}: ")) else panic("it was counted")
      size = lines[start + 1..].find_where(line => not line.starts_with("  "))
        else panic("tables follow")
      shown = lines[start + 1..start + 1 + size].filter_map(
        line => line.trim().strip_prefix("Why: ")?.trim_suffix(".")
      )
      expect shown.map(one => Text(one)) == match settled.outcome(paid.id) {
        :unmatched(why) => [Text(why.reason)]
        else => best_options(settled.outcome(paid.id)).map(option => option.evidence.reason())
      }
    }
  }
}

fn times(amount: Money, factor: Int) -> Money { Money.units(amount.units * factor) }

fn scaled(take books: Books, factor: Int) -> Books {
  for edit one in books.invoices { one.amount = times(one.amount, factor) }
  for edit one in books.receipts { one.amount = times(one.amount, factor) }
  for edit one in books.credits { one.amount = times(one.amount, factor) }
  for edit decision in books.decisions {
    for edit cap in decision.caps { cap.amount = times(cap.amount, factor) }
  }

  books
}

// The claims are about calls that return, so they don't rule out a sum that overflows.
test "books settle alike when their amounts are as large as is allowed" (first: u32) {
  for seed in seeds(first) {
    books = random_books(seed)
    settings = random_settings(seed)
    total: Money = settings.fee_allowance
      + books.invoices.sum(one => one.amount)
      + books.receipts.sum(one => one.amount)
      + books.credits.sum(one => one.amount)
    factor = Int.max_value() / total.units
    large = settle(scaled(books, factor), Settings {
      ..settings,
      fee_allowance: times(settings.fee_allowance, factor),
    })

    expect large.ledger.entries == settle(books, settings).ledger.entries
      .map(entry => Entry { ..entry, amount: times(entry.amount, factor) })
    expect report_text(large).contains("total")
  }
}

// Returns the entries of each best option of a receipt, if they have this strength.
fn options_at(
  strength: Strength,
  books: Books,
  paid: Receipt,
  settings: Settings,
) -> List<List<Entry>> {
  outcome = settle(Books { ..books, receipts: [paid] }, settings).outcome(paid.id)
  best_options(outcome).filter_map(option => if option.evidence.strength() == strength {
    option.entries
  } else {
    none
  })
}

// One reading is what the receipt pays if it gives the whole ids, and the other if it gives none.
test "a number alone gives what the whole id does, or ties that with an exact amount" (first: u32) {
  for seed in seeds(first) {
    var rng = random.new(seed), books = Books {}
    for at in 0..2 + rng.below(4) {
      due = pick(edit rng, [0, 30, 30, 60])
      books.invoices.push(invoice("INV-{2025 + at}", tens(edit rng, 5), due: due))
    }

    books.credits = List.filled_by(rng.below(2), _ => credit("CN-1", 10))
    deducted = books.credits.first_items(rng.below(2)).map(note => Text(note.id)).join(" ")
    ids = rng.sample(books.invoices, 1 + rng.below(2)).map(one => Text(one.id))
    unnamed = receipt("R", tens(edit rng, 5), deducted)
    by_id = Receipt { ..unnamed, reference: "{ids.join(" ")} {deducted}" }
    lead = pick(edit rng, [Text(""), "PO", "January "])
    by_number = Receipt { ..by_id, reference: by_id.reference.replace("INV-", lead) }

    settings = Settings { fee_allowance: random_settings(seed).fee_allowance }
    mismatched = options_at(:named, books, by_id, settings)
    exact = options_at(:one_exact, books, unnamed, settings)
    found = settle(Books { ..books, receipts: [by_number] }, settings).outcome("R")
    if mismatched.is_empty() or exact.is_empty() {
      expect found == settle(Books { ..books, receipts: [by_id] }, settings).outcome("R")
    } else {
      expect open_options(found).map(option => show_entries(option.entries)).sorted()
        == (mismatched + exact).map(entries => show_entries(entries)).sorted()
    }
  }
}
