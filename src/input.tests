import ./records { CreditNote, Invoice, ListedPayer, Receipt }

table File  | header: Str                      | row: Str {
  invoices  | "id,customer,issued,due,amount"  | "A1,Acme,2027-01-01,2027-01-31,100"
  receipts  | "id,payer,reference,date,amount" | "R1,ACME,A1,2027-01-30,100"
  credits   | "id,customer,issued,amount"      | "C1,Acme,2027-01-02,20"
  decisions | "receipt,invoices,credits"       | "R1,A1,C1"
  payers    | "payer,customer"                 | "MR J SMITH,Acme"
}

// Returns none if the text is refused.
fn record_count(file: File, text: Str) -> Size? {
  match file {
    :invoices => rows<Invoice>(text).size
    :receipts => rows<Receipt>(text).size
    :credits => rows<CreditNote>(text).size
    :decisions => decisions(text, Books {}).size
    :payers => rows<ListedPayer>(text).size
  } catch _ {
    return none
  }
}

test "every line but the header is read as a record, or else the file is refused" {
  file = each(File.all)
  count = each(0..3)
  body = "{file.row}\n".repeat(count)
  expect record_count(file, "{file.header}\n{body}") == count

  columns = file.header.split(',').map(name => Text(name))
  lost = each(0..columns.size)
  misnamed = columns.map(name => if name == columns[lost] { "other" } else { name }).join(",")
  first_line = each(Text(file.row), misnamed, file.header.replace(",", ";"))
  expect record_count(file, "{first_line}\n{body}") is none
}

test "an empty file has no records" { expect record_count(each(File.all), each("", "\n")) == 0 }
