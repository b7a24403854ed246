// Reads and writes the lines of the decisions file, such as `R1,INV-1=300.00;INV-2,CN-1=50.00`.
import csv { Csv }
import ./decisions { InvalidDecision }
import ./ledger { Ledger }
import ./outcome { Allocation }
import ./records { Amount, Books, Cap, Decision, DocumentKind, Money, Name }

// `invoices` and `credits` have semicolons between their ids, and any id may have `=AMOUNT` after
// it.
pub data Row { receipt: Name, invoices: Text, credits: Text }

pub Row is Csv

// The ids in the books. An id can have any character in it, so only these say how a line reads.
pub type KnownIds {
  receipts: Set<Text>,
  invoices: Set<Text>,
  credits: Set<Text>,
  posted_in_full: Map<Text, Set<Text>>,  // The invoices of each receipt of which nothing remains.
}

pub fn KnownIds.new(books: Books) -> KnownIds {
  KnownIds {
    receipts: Set.of(books.receipts.map(receipt => Text(receipt.id))),
    invoices: Set.of(books.invoices.map(invoice => Text(invoice.id))),
    credits: Set.of(books.credits.map(credit => Text(credit.id))),
    posted_in_full: list_posted_in_full(books),
  }
}

fn list_posted_in_full(books: Books) -> Map<Text, Set<Text>> {
  by_receipt = books.posted.map(posting => posting.entry).group_by(entry => entry.receipt)
  var found = Map<Text, Set<Text>>()
  for receipt in books.receipts {
    entries = by_receipt.get(receipt.id) else continue

    // The journal hasn't been checked yet, so its amounts may not add up to a Money.
    paid = entries.sum(entry => i128(if entry.source is :payment { entry.amount.units } else { 0 }))
    if paid == receipt.amount.units {
      found[receipt.id] = Set.of(entries.map(entry => entry.invoice))
    }
  }

  found
}

pub fn parse(row: Row, known: KnownIds) -> Decision fails InvalidDecision {
  decision = parse_among(row, known.invoices, known)
  posted = known.posted_in_full.get(decision.receipt) else return decision
  if decision.invoices.any(id => posted.has(id)) { return decision }

  // A new invoice called A=100 mustn't make the decision that posted 100.00 to A overrule that.
  as_posted = parse_among(row, posted, known) catch _ { return decision }
  if as_posted.invoices.any(id => posted.has(id)) { as_posted } else { decision }
}

fn parse_among(row: Row, invoice_ids: Set<Text>, known: KnownIds) -> Decision {
  var caps = List<Cap>()
  invoices = parse_cell(row, :invoice, invoice_ids, edit caps)
  credits = parse_cell(row, :credit, known.credits, edit caps)
  receipt: Text = if caps.is_empty() { row.receipt } else { unescaped(row.receipt, known.receipts) }
  Decision { receipt, invoices, credits, caps }
}

// Returns the ids in one cell of the row, and adds their amounts to `caps`.
fn parse_cell(row: Row, kind: DocumentKind, known: Set<Text>, edit caps: List<Cap>) -> List<Text> {
  cell = if kind is :invoice { row.invoices } else { row.credits }
  var ids = List<Text>()
  for part in cell.split(';') {
    if part.is_blank() { continue }

    // An id that has = in it is still just that id.
    word = part.trim()
    if not known.has(word) and word.cut_last('=') is (before, some(after)) {
      id = unescaped(before.trim(), known)
      amount = parse_amount(after)
        else fail InvalidDecision { receipt: row.receipt, problem: :invalid_amount }
      ids.push(id)
      caps.push(Cap { kind, id, amount })
    } else {
      ids.push(word)
    }
  }

  ids
}

fn parse_amount(text: Str) -> Amount? { Amount.of(try Money.read(text.trim())) }

// Returns a line that `parse` reads back as the allocation's decision.
pub fn write(allocation: Allocation, ledger: Ledger) -> Text {
  Decision { receipt, caps, .. } = allocation.decision()
  cells = [
    escaped(receipt),
    write_cell(caps.filter(cap => cap.kind is :invoice), word => ledger.invoices.has(word)),
    write_cell(caps.filter(cap => cap.kind is :credit), word => ledger.credits.has(word)),
  ]

  var line = ""
  csv.add_exact_row(edit line, cells, ',', line_ending: :lf)
  line.trim_suffix("\n")
}

fn write_cell(caps: [Cap], is_id: fn(Str) -> Bool) -> Text {
  words = caps.map(cap => {
    // If the id and its amount spell another id, spaces tell them apart.
    var before = escaped(cap.id)
    while is_id("{before}={cap.amount}") { before.push(' ') }
    "{before}={cap.amount}"
  })

  words.join(";")
}

// A semicolon would end the id, and the report doesn't print control characters.
fn needs_escaping(char: Char) -> Bool { char == ';' or char.is_unsafe_to_print() }

// An id is percent-encoded only if it wouldn't be read back as it is.
fn escaped(id: Str) -> Text {
  looks_encoded = id.percent_decode() is some(decoded) and decoded != id
  if looks_encoded or id.chars.any(char => needs_escaping(char)) { id.percent_encode() } else { id }
}

fn unescaped(written: Str, ids: Set<Text>) -> Text {
  if written.percent_decode() is some(id) and ids.has(id) { id } else { written }
}
