// Reads records from CSV.
import csv { Csv }
import ./decision_lines { KnownIds, Row }
import ./decisions as checks { InvalidDecision }
import ./records { Books, Decision }

// Columns are found by name, in any order and any case, and others are ignored.
pub fn open_reader(text: Str) -> csv.Reader fails csv.ParseError {
  var named = csv.named_reader(text, ',')
  named.rename_columns(name => name.trim().lower_ascii())
  named
}

pub fn rows<T: Csv + Owned>(text: Str) -> List<T> fails csv.ParseError | csv.RecordError {
  var reader = open_reader(text)
  var found = List<T>()
  while reader.next() {
    found.push(reader.decode<T>(csv.RecordOptions { trim_cells: true }))
  }

  // Only decoding a row looks for the columns, so a lone record would pass for a header.
  if not reader.names.is_empty()
      and csv.column_names<T>().first_where(name => not reader.names.has(name)) is some(column) {
    fail csv.RecordError { column, line: 1, message: "there's no column with this name" }
  }

  found
}

pub fn decisions(text: Str, books: Books) -> List<Decision>
    fails csv.ParseError | csv.RecordError | InvalidDecision {
  known = KnownIds.new(books)
  rows<Row>(text).map(row => decision_lines.parse(row, known))
}
