// Pastes the lines that the report gives into a decisions file, and reads that.
import random { Rng }
import ./generated { pick, random_books, random_settings, seeds }
import ./input
import ./records { Settings }
import ./report
import ./samples { credit, invoice, receipt }
import ./settlement { Settlement }

fn printed_lines(settled: Settlement) -> List<Text> {
  report.text(settled).lines().filter_map(line => Text(try line.strip_prefix("    Decision: ")))
}

fn expect_lines_to_read_back(books: Books, settings: Settings) {
  settled = settlement.settle(books, settings)
  shown = settled.ledger.receipts.keys().flat_map(id => match settled.outcome(id) {
    :tied(tie) => tie.options
    :contested(contest) => [contest.allocation]
    :unconfirmed(allocation) => [allocation]
    :applied(_) | :unmatched(_) | :posted => []
  })

  pasted = "receipt,invoices,credits\n{printed_lines(settled).join("\n")}"
  expect input.decisions(pasted, books) == shown.map(option => option.decision())
}

test "each allocation of an unresolved receipt has a line that reads as its decision" (first: u32) {
  for seed in seeds(first) {
    expect_lines_to_read_back(random_books(seed), random_settings(seed))
  }
}

const odd_endings: List<Text> = [
  ";",
  "%3B",
  "%253B",
  "%",
  ",",
  "\"",
  "=",
  "=1000.00",
  " =1000.00",
  "\n",
  "\u{202e}",
  "é",
  "A",
]

// Some of these ids read like another that is escaped, or that has its amount after it.
fn odd_ids(edit rng: Rng) -> List<Text> {
  ids = List.filled_by(5, _ => "A{rng.sample(odd_endings, pick(edit rng, [0, 1, 1, 2])).join("")}")
  Set.of(ids).keys()
}

test "a line reads back whatever characters the ids have" (first: u32) {
  for seed in seeds(first) {
    var rng = random.new(seed)
    books = Books {
      invoices: odd_ids(edit rng).map(id => invoice(id, 1000)),
      credits: odd_ids(edit rng).map(id => credit(id, 300)),
      receipts: odd_ids(edit rng).map(id => receipt(id, 700)),
    }

    expect_lines_to_read_back(books, Settings {})
  }
}

test "an id is quoted or escaped only if it has to be" {
  ids: List<Text> = ["10%", "A;B", "A=B", "Müller, 1"]
  books = Books { invoices: ids.map(id => invoice(id, 1200)), receipts: [receipt("R", 1200)] }
  expect printed_lines(settlement.settle(books))
    == ["R,10%=1200.00,", "R,A%3BB=1200.00,", "R,A=B=1200.00,", "R,\"Müller, 1=1200.00\","]
}
