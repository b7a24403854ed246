// The lines of the decisions file, such as `R1,INV-1=300.00;INV-2,CN-1=50.00`.
import csv { Csv }
import ./decisions { InvalidDecision }
import ./records { Amount, Books, Cap, Decision, DocumentKind, Money, Name }

// `invoices` and `credits` have semicolons between their ids, and any id may have `=AMOUNT` after
// it.
pub data Row { receipt: Name, invoices: Text, credits: Text }

pub Row is Csv

// The ids in the books. An id can have any character in it, so only these say how a line reads.
pub type KnownIds { invoices: Set<Text>, credits: Set<Text> }

pub fn KnownIds.new(books: Books) -> KnownIds {
  KnownIds {
    invoices: Set.of(books.invoices.map(invoice => Text(invoice.id))),
    credits: Set.of(books.credits.map(credit => Text(credit.id))),
  }
}

fn KnownIds.of(self, kind: DocumentKind) -> read Set<Text> {
  match kind {
    :invoice => @invoices
    :credit => @credits
  }
}

pub fn parse(row: Row, known: KnownIds) -> Decision fails InvalidDecision {
  var caps = List<Cap>()
  invoices = parse_cell(row, :invoice, known, edit caps)
  credits = parse_cell(row, :credit, known, edit caps)
  Decision { receipt: row.receipt, invoices, credits, caps }
}

// Returns the ids in one cell of the row, and adds their amounts to `caps`.
fn parse_cell(row: Row, kind: DocumentKind, known: KnownIds, edit caps: List<Cap>) -> List<Text> {
  cell = if kind is :invoice { row.invoices } else { row.credits }
  var ids = List<Text>()
  for part in cell.split(';') {
    if part.is_blank() { continue }

    // An id that has = in it is still just that id.
    word = part.trim()
    if not known.of(kind).has(word) and word.cut_last('=') is (before, some(after)) {
      id = before.trim()
      amount = parse_amount(after)
        else fail InvalidDecision { receipt: row.receipt, problem: :invalid_amount }
      ids.push(id)
      caps.push(Cap { kind, id, amount })
    } else {
      ids.push(word)
    }
  }

  ids
}

fn parse_amount(text: Str) -> Amount? { Amount.of(try Money.read(text.trim())) }
