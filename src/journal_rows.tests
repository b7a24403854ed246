import ./samples { posting }

const header = "batch,receipt,date,customer,invoice,kind,credit,amount"
const old_row = "1,R,2027-01-31,Acme,A,fee,,1.00"

test "new rows start on a line of their own, and end as the old ones do" {
  ending = each("\n", "\r\n")
  text = "{header}{ending}{old_row}"
  expect with_added(text + each("", ending), [posting("S", "B", 1234.5, batch: 2)])
    == "{text}{ending}2,S,2027-01-31,Acme,B,payment,,1234.50{ending}"
}

const starts: List<Text> = [
  "",
  "\n",
  "\u{feff}",
  "\u{feff}\r\n",
  "{header}",
  "\u{feff}{header}\r\n{old_row}\r\n\r\n",
  " Amount ,,KIND,credit,\"invoice\",customer,date,receipt,batch,,note\n1,,fee,,A,Acme,2027-01-31,R,1,,\"a\r\nb\"",
]

const odd_parts: List<Text> = [
  "A",
  " ",
  "\t",
  "\"",
  ",",
  ";",
  "\n",
  "\r",
  "\u{feff}",
  "\u{a0}",
  "=",
  "'",
  "é",
  "\0",
]

// The other files can give only ids that have no space or tab at either end.
fn odd_id(picks: [u8]) -> Text {
  id = picks.map(at => odd_parts[Int(at) % odd_parts.size]).join("").trim_chars(blanks)
  if id.is_blank() { "A" } else { id }
}

const blanks = ascii_set(" \t")

test "what is added to a journal reads back" (picks: List<u8>, amount: Amount, batch: Batch) {
  id = odd_id(picks)
  added = [Source.credit(id), :payment, :fee].map(source => Posting {
    ..posting(id, id, amount, source, batch),
    customer: id,
  })

  for text in starts { expect parse(with_added(text, added)) == parse(text) + added }
}
