// Reads records from CSV.
pub module

import csv { Csv }

// Columns are found by name, in any order and any case, and others are ignored.
pub fn records<T: Csv + Owned>(text: Str) -> List<T> fails csv.ParseError | csv.RecordError {
  var reader = csv.named_reader(text, ',')
  reader.rename_columns(name => name.trim().lower_ascii())
  var found = List<T>()
  while reader.next() {
    found.push(reader.decode<T>(csv.RecordOptions { trim_cells: true }))
  }

  found
}
