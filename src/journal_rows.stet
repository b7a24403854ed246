// Reads and writes the rows of the journal's file.
import csv { Csv }
import time { Date }
import ./input
import ./records { Amount, Batch, Entry, Name, Posting, Source }

type Kind = payment | credit | fee

data Row {
  batch: Batch,
  receipt: Name,
  date: Date,
  customer: Name,
  invoice: Name,
  kind: Kind,
  credit: Text,
  amount: Amount,
}
  where (kind is :credit) != credit.is_empty(),
    "a credit has to name a credit note, and nothing else may"

Row is Csv { is_saved = true }

pub fn parse(text: Str) -> List<Posting> fails csv.ParseError | csv.RecordError {
  input.rows<Row>(text).map(row => row.posting())
}

fn Row.posting(self) -> Posting {
  source: Source = match @kind {
    :payment => :payment
    :credit => :credit(@credit)
    :fee => :fee
  }

  entry = Entry { receipt: @receipt, invoice: @invoice, source, amount: @amount }
  Posting { batch: @batch, date: @date, customer: @customer, entry }
}

// Returns the text with a row added for each posting. It has to be text that `parse` accepts.
pub fn with_added(text: Str, postings: [Posting]) -> Text {
  claim text.bytes.is_prefix_of(result.bytes)

  added = new_lines(text, postings) catch _ {
    panic("the journal was read, so it has every column")
  }

  text + added
}

fn new_lines(text: Str, postings: [Posting]) -> Text {
  is_crlf = text.cut_last('\n').0.ends_with("\r")
  var out = csv.Writer.for_programs(',', line_ending: if is_crlf { :crlf } else { :lf })
  columns = input.open_reader(text).names
  if columns.is_empty() { out.write_header<Row>() } else { out.use_header(columns) }
  for posting in postings { out.write_record(row_of(posting)) }

  if columns.is_empty() or text.ends_with("\n") { return out.take_text() }
  (if is_crlf { "\r\n" } else { "\n" }) + out.take_text()
}

fn row_of(posting: Posting) -> Row {
  Posting { batch, date, customer, entry } = posting
  (kind, credit): (Kind, Text) = match entry.source {
    :payment => (:payment, "")
    :credit(id) => (:credit, id)
    :fee => (:fee, "")
  }

  Entry { receipt, invoice, amount, .. } = entry
  Row { batch, receipt, date, customer, invoice, kind, credit, amount }
}
