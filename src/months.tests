// Tries the rules on the journal, on small books that are settled again and again.
import random
import ../matcher { report_text, settle }
import ./generated { earlier_books, posted_books, random_books, random_settings, seeds }
import ./lookups { expect_accounts_to_match, sum_where }
import ./records { Books, Entry }

test "each journal is accepted by the next run, and adds up to the accounts" (first: u32) {
  for seed in seeds(first) {
    var rng = random.stream(seed, 6), journal = Books {}.posted
    all = random_books(seed)
    second = earlier_books(all, edit rng)
    for month, records in [earlier_books(second, edit rng), second, second, all, all] {
      settled = settle(Books { ..records, posted: journal }, random_settings(seed + month))
      journal += settled.new_postings()
      expect_accounts_to_match(records, journal.map(posting => posting.entry), settled)
    }
  }
}

test "a posted receipt gets more only by a decision, within its amounts, with no fee and once" {
  var added_to = 0
  for seed in 0..3000 {
    books = posted_books(seed)
    settings = random_settings(seed)
    posted = books.posted + settle(books, settings).new_postings()
    again = settle(Books { ..books, posted }, settings).ledger.entries
    for Entry { receipt, invoice, source, .. } in posted[books.posted.size..].map(
      row => row.entry
    ) {
      expect not again.any(entry => entry.receipt == receipt)
      if not books.posted.any(row => row.entry.receipt == receipt) { continue }

      added_to += 1
      decision =
        books.decisions.first_where(one => one.receipt == receipt) else panic("it's decided")
      expect source != :fee and decision.invoices.has(invoice)
      own = posted.map(row => row.entry).filter(entry => entry.receipt == receipt)
      for cap in decision.caps.filter(one => one.id == invoice or source == :credit(one.id)) {
        expect sum_where(own, entry => entry.invoice == cap.id or entry.source == :credit(cap.id))
          <= cap.amount
      }
    }
  }

  expect added_to >= 100
}

test "neither the order of the journal nor a posted reference makes a difference" (first: u32) {
  for seed in seeds(first) {
    var books = posted_books(seed), rng = random.stream(seed, 7)
    settings = random_settings(seed)
    expected = settle(books, settings)
    rng.shuffle(edit books.posted)
    expect report_text(settle(books, settings)) == report_text(expected)

    for edit paid in books.receipts {
      if expected.ledger.account_of(paid.id).is_posted() { paid.reference = "A0 A1 0 1 C0" }
    }

    expect settle(books, settings).outcomes == expected.outcomes
  }
}

test "the decision for what a posted receipt would add applies just that" (first: u32) {
  for seed in seeds(first) {
    books = posted_books(seed)
    settings = random_settings(seed)
    for id, outcome in settle(books, settings).outcomes {
      shown = match outcome {
        :applied(allocation) => allocation
        :contested(contest) => contest.allocation
        else => continue
      }

      if shown.posted.is_empty() { continue }
      decided = settle(Books { ..books, decisions: [shown.decision()] }, settings)
      expect decided.ledger.entries.filter(entry => entry.receipt == id) == shown.entries
    }
  }
}
