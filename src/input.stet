// Reads records from CSV.
import csv { Csv }
import ./records { Decision, Name }

// Columns are found by name, in any order and any case, and others are ignored.
pub fn rows<T: Csv + Owned>(text: Str) -> List<T> fails csv.ParseError | csv.RecordError {
  var reader = csv.named_reader(text, ',')
  reader.rename_columns(name => name.trim().lower_ascii())
  var found = List<T>()
  while reader.next() {
    found.push(reader.decode<T>(csv.RecordOptions { trim_cells: true }))
  }

  // Only decoding a row looks for the columns, so a lone record would pass for a header.
  if not reader.names.is_empty()
      and csv.column_names<T>().first_where(name => not reader.names.has(name)) is some(column) {
    fail csv.RecordError { column, line: 1, message: "there's no column with this name" }
  }

  found
}

// `invoices` and `credits` are lists of ids, with semicolons between them.
data DecisionRow { receipt: Name, invoices: Text, credits: Text }

DecisionRow is Csv

pub fn decisions(text: Str) -> List<Decision> fails csv.ParseError | csv.RecordError {
  rows<DecisionRow>(text).map(row => Decision {
    receipt: row.receipt,
    invoices: ids(row.invoices),
    credits: ids(row.credits),
  })
}

fn ids(cell: Str) -> List<Text> {
  cell.split(';').filter_map(id => if id.is_blank() { none } else { copy id.trim() })
}
