// Writes references around ids that are known, and checks that just those are read back.
import random { Rng }
import ../matcher { settle }
import ./catalog { Catalog }
import ./examples { run, show }
import ./generated { pick, seeds }
import ./records { Amount, Books, Invoice, Settings }
import ./samples { credit, invoice, listed, receipt }

// Each of these is also a day, a month, a year or part of an amount.
const numbers: List<Int> = [1, 5, 10, 12, 30, 50, 250, 2027]

fn numbered_ids(edit rng: Rng) -> List<Text> {
  prefix = pick(edit rng, [Text(""), "A", "INV-", "UK-INV-", "INV-2026-", "2026/", "2026."])
  width = pick(edit rng, [1, 1, 2, 4])
  numbers.map(number => "{prefix}{number.zero_pad(width)}")
}

// `ids` are those of the payer's invoices, and `others` has other customers' records.
fn named(ids: [Text], reference: Str, others: Books = Books {}) -> List<Text> {
  catalog = Catalog.new(Books {
    invoices: ids.map(id => invoice(id, 1)) + others.invoices,
    credits: others.credits,
    receipts: [receipt("R", 1, reference)],
  })

  catalog.clues_of("R").named.map(index => catalog.documents[index].id).sorted()
}

fn date(edit rng: Rng) -> Text {
  width = pick(edit rng, [1, 2])
  day = pick(edit rng, [1, 5, 12, 30]).zero_pad(width)
  month = pick(edit rng, [1, 5, 10, 12])
  gap = pick(edit rng, [Text("-"), ".", "/"])
  parts: List<Text> = match rng.below(6) {
    0 => ["2027", month.zero_pad(width), day]
    1 => [day, month.zero_pad(width), "2027"]
    2 => [month.zero_pad(width), day, "2027"]
    3 => [day, month.zero_pad(width), "27"]
    4 => ["2027", month.zero_pad(2)]
    else => [month.zero_pad(2), "2027"]
  }

  parts.join(gap)
}

fn amount(edit rng: Rng) -> Text {
  whole = pick(edit rng, [Text("12."), "2027.", "1,250.", "2027,", "250,", "1.250,"])
  "{whole}{pick(edit rng, [0, 10, 50]).zero_pad(2)}"
}

// Something that a payer or a bank adds, which has an id or its number inside it.
fn filler(edit rng: Rng, ids: [Text]) -> Text {
  number = pick(edit rng, numbers)
  match rng.below(7) {
    0 => "on {date(edit rng)}"
    1 => "EUR {amount(edit rng)}"
    2 => "GB{number}NWBK60161331926819"
    3 => "4f3a{number}bed9"
    4 => "{pick(edit rng, ids)}B"
    5 => "{number}th"
    else => "thanks"
  }
}

test "a reference names the ids that were written in it, whatever else it says" (first: u32) {
  for seed in seeds(first) {
    var rng = random.new(seed)
    ids = numbered_ids(edit rng)
    meant = rng.sample(ids, rng.below(4))
    var parts = meant + List.filled_by(rng.below(4), _ => filler(edit rng, ids))
    rng.shuffle(edit parts)
    reference = parts.join(pick(edit rng, [Text(" "), ", ", " / ", ";"]))
    expect (reference, named(ids, reference)) == (reference, meant.sorted())
  }
}

const months =
  "January February March April May June July August September October November December"

// A date in 2027 with its month's name, which may be cut to three letters.
fn spelled_date(edit rng: Rng) -> Text {
  name = pick(edit rng, months.words().map(word => Text(word)))
  month = recased(edit rng, name.first_bytes(pick(edit rng, [3, 9])))
  day = pick(edit rng, [Text("07"), "7", "11", "31"])
  forms: List<Text> = [
    "{month} 2027",
    "{month}2027",
    "{month}. 2027",
    "{day} {month} 2027",
    "{day}-{month}-2027",
    "{month} {day}, 2027",
    "{month} 7th 2027",
  ]
  pick(edit rng, forms)
}

test "beside an id with its letters, a date or an amount names nothing and hides nothing" (
  first: u32,
) {
  for seed in seeds(first) {
    var rng = random.new(seed)
    prefix = pick(edit rng, [Text("A"), "INV-", "INV-2026-"])
    lettered = (numbers + [101, 2031]).map(number => "{prefix}{number}")
    ids = lettered + numbers.filter(_ => rng.below(2) == 0).map(number => "{number}")
    meant = pick(edit rng, lettered)
    figure = pick(edit rng, [date(edit rng), amount(edit rng), spelled_date(edit rng)])
    gap = pick(edit rng, [Text(" "), "-", ","])
    reference = pick(edit rng, ["{meant}{gap}{figure}", "{figure}{gap}{meant}"])
    expect (reference, named(ids, reference)) == (reference, [meant])
  }
}

// Writes the id's letters and digits with gaps in other places, or with none.
fn respaced(edit rng: Rng, id: Str) -> Text {
  gaps: List<Text> = if rng.below(3) == 0 { [""] } else { ["", "", "", " ", "_"] }
  letters = id.char_list().filter(char => not (char is '-' | '/'))
  letters.map(char => "{char}{pick(edit rng, gaps)}").join("")
}

test "an id is named wherever its gaps are" (first: u32) {
  for seed in seeds(first) {
    var rng = random.new(seed)
    prefix = pick(edit rng, [Text("A"), "INV-", "UK-INV-", "INV-2026-", "2026/", "100"])
    ids = numbers.map(number => "{prefix}{number.zero_pad(4)}")
    meant = rng.sample(ids, 1 + rng.below(3))
    reference = meant.map(id => respaced(edit rng, id)).join(", ")
    expect (reference, named(ids, reference)) == (reference, meant.sorted())
  }
}

const stems: List<Text> = ["INV-1001", "A7", "inv 12", "2026/41", "#77", "FV(12)", "Nº 5", "B,40"]

fn recased(edit rng: Rng, id: Str) -> Text {
  pick(edit rng, [Text(id), id.lower_ascii(), id.upper_ascii()])
}

test "an id as it's written, with a space after it, is continued only by an id as it's written" (
  first: u32,
) {
  for seed in seeds(first) {
    var rng = random.new(seed)
    stem = pick(edit rng, stems)
    word = pick(edit rng, [Text("A"), "2", "Dec"])
    longer = "{stem}{pick(edit rng, [Text(""), "-", "/", " ", " - ", " ("])}{word}"
    written = "{stem}{pick(edit rng, [Text(" "), "  ", " - ", " (", "\u{a0}- "])}{word}"
    reference = "for {recased(edit rng, written)}{pick(edit rng, [Text(""), " of 3", "/C"])}"
    is_longer = written.replace("\u{a0}", " ") == longer
    expect (reference, named([stem, longer], reference))
      == (reference, [if is_longer { longer } else { stem }])
  }
}

test "an id is read across a comma only if it has one there" (first: u32) {
  for seed in seeds(first) {
    var rng = random.new(seed)
    id = pick(edit rng, [Text("INV-101"), "A-7-B", "UK-INV-2-5", "2026/00410", "B,40-1"])
    at = 1 + rng.below(id.size - 1)
    reference = "{id[..at]}{pick(edit rng, [Text(","), ", ", " ,", "，"])}{id[at..]}"
    has_comma = id[at - 1] == ',' or id[at] == ','
    expect (reference, named([id], reference).size) == (reference, if has_comma { 1 } else { 0 })
  }
}

test "the payer's own invoice is meant, even if another customer's id is just what was written" (
  first: u32,
) {
  for seed in seeds(first) {
    var rng = random.new(seed), others = Books {}
    number = pick(edit rng, numbers).zero_pad(4)
    own = "INV-{number}"
    written = pick(edit rng, [number, "inv {number}", respaced(edit rng, own)])
    if rng.below(2) == 0 {
      others.invoices.push(invoice(written, 1, "Birch"))
    } else {
      others.credits.push(credit(written, 1, "Birch"))
    }

    expect (written, named([own], written, others)) == (written, [own])
  }
}

test "an id may be run together with a word or another id" {
  reference = each("INV100JAN", "ACME01INV100", "INV100JAN27", "INV100分", "INV-100/2")
  expect named(["INV-100"], reference) == ["INV-100"]
  expect named(["1042"], each("INV1042", "RE1042", "1042thanks")) == ["1042"]
  expect named(["INV-1042"], "Invoice1042") == ["INV-1042"]
  expect named(["A1", "A2"], "A1A2") == ["A1", "A2"]
  expect named(["INV-7A"], "INV-7A2").is_empty()
}

test "a list of numbers isn't taken for a date or an amount" {
  ids: List<Text> = each(["41", "42"], ["101", "102"], ["2026", "2027"], ["41", "42", "43"])
  expect named(ids, ids.join(each(",", "/", "-"))) == ids
  expect named(["INV-2027"], each("INV-2027/1", "INV-2027,500.00")) == ["INV-2027"]
}

test "an id as it's written goes before one that would have to be respaced" {
  ids: List<Text> = ["INV-1-12", "INV-11-2", "INV-100", "INV-1002"]
  expect named(ids, "INV 1 12") == ["INV-1-12"]
  expect named(ids, "INV-100 2 of 3") == ["INV-100"]
}

test "a date, an amount or a few digits aren't joined up into an id" {
  reference = each("30/01", "10:42", "2027-01-30", "12,500.00")
  expect named(["3001", "1042", "20270130", "1250000"], reference).is_empty()
}

test "the payer's own id isn't read out of another customer's longer one" {
  others = Books { invoices: [invoice("INV-100-2", 1, "Birch")] }
  expect named(["INV-100"], "INV-100-2", others) == ["INV-100-2"]
}

test "where README.md says that the next word is still taken as part of an id" {
  expect named(["INV-1001", "INV-1001A"], each("INV-1001-A/C", "inv 1001 a/c")) == ["INV-1001A"]
  expect named(["INV-1001A"], "INV-1001 A/C") == ["INV-1001A"]
  expect named(["INV-1001", "INV-1001 A"], "INV-1001 A/C") == ["INV-1001 A"]
}

test "where README.md says that a year still names an invoice" {
  ids: List<Text> = ["INV-2027", "INV-2031"]
  rest =
    each(" 2027", " Sept 2027", " janvier 2027", " 2027 Jan", " Q1 2027", ",2027", "/2027/01/07")
  expect named(ids, "INV-2031{rest}") == ids and named(ids, "2031 Jan 2027") == ids
  expect named(["7", "INV-2031"], "INV-2031 7 Jan") == ["7", "INV-2031"]
}

test "a year is from 2000 to 2099, and another customer's id doesn't rule it out" {
  ids: List<Text> = ["A1", "INV-1999", "INV-2000", "INV-2099", "INV-2100"]
  expect named(ids, "A1 May 1999 May 2000 May 2099 May 2100") == ["A1", "INV-1999", "INV-2100"]

  others = Books { invoices: [invoice("B1", 1, "Birch")] }
  expect named(ids, "B1 May 2000", others) == ["B1", "INV-2000"]
}

// The rest settle whole examples, to see where the money goes.

test "a date, an amount or a bank's code doesn't send the money to an invoice that it resembles" {
  invoices = [invoice("INV-2010", 500), invoice("INV-2027", 1200), invoice("29", 900)]
  reference = each(
    "rent 2027-01-30",
    "paid 30.01.2027",
    "EUR 2027.50",
    "tx 9f2027ab",
    "INV-2027B",
    "from GB29NWBK60161331926819",
  )
  expect run(invoices, [receipt("R", 500, reference)]) == ["INV-2010 payment 500.00"]
}

test "a stranger's payout isn't applied to an invoice whose id is inside its code" {
  expect run([invoice("A12", 900)], [receipt("R", 500, "payout 4f3a12b9", "Stripe")])
    == ["unknown_payer"]
}

test "an id that has lost or gained a gap still says which of two equal invoices is paid" {
  invoices = [invoice("INV-2026-001", 500, due: 0), invoice("INV-2026-002", 500)]
  expect run(invoices, [receipt("R", 500, each("INV2026001", "INV-20 26-001"))])
    == ["INV-2026-001 payment 500.00"]
}

test "another customer's credit note 1042 doesn't hide the payer's own INV-1042" {
  invoices = [invoice("INV-1042", 500, due: 0), invoice("INV-1043", 500)]
  expect run(invoices, [receipt("R", 500, "1042")], [credit("1042", 10, "Birch")])
    == ["INV-1042 payment 500.00"]
}

test "a mention that reads as two of the payer's invoices names both" {
  invoices = [invoice("INV-1042", 500, due: 20), invoice("PRO-1042", 500)]
  expect run(invoices, [receipt("R", 600, "1042")])
    == ["INV-1042 payment 500.00, PRO-1042 payment 100.00"]
}

test "the word after an id isn't taken as part of it" {
  invoices = [invoice("INV-1001", 500), invoice("INV-1001A", 800), invoice("INV-1001-2", 900)]
  (reference, paid) = each(
    ("INV-1001 A/C 5521", "INV-1001"),
    ("INV-1001, 2 of 3", "INV-1001"),
    ("INV-1001 (2 Dec)", "INV-1001"),
    ("INV-1001A", "INV-1001A"),
    ("INV-1001-A", "INV-1001A"),
    ("inv 1001 a", "INV-1001A"),
    ("INV-1001-2", "INV-1001-2"),
  )
  expect run(invoices, [receipt("R1", 500, reference)], fee: 20) == ["{paid} payment 500.00"]
}

test "an id isn't joined up across a comma to reach another customer's invoice" {
  receipts = [receipt("R1", 250, "INV-10, 1 of 2", "J SMITH")]
  expect run([invoice("INV-101", 500, "Birch")], receipts, fee: 20) == ["unknown_payer"]
}

fn with_2027(amount: Amount) -> List<Invoice> {
  [invoice("INV-2027", amount, due: 19), invoice("INV-2031", 1000)]
}

test "a date or an amount doesn't take the money from an invoice that is given with its letters" {
  reference = each(
    "INV-2031 7 Jan 2027",
    "INV-2031 January 2027",
    "INV-2031 07-JAN-2027",
    "INV-2031-2027-01-07",
    "INV-2031,2027.00",
  )
  expect run(with_2027(each(800, 310)), [receipt("R1", 300, reference)], fee: 20)
    == ["INV-2031 payment 300.00"]
}

test "a date doesn't send the money astray if the payer is listed or isn't recognized, either" {
  receipts = [receipt("R1", 300, "INV-2031 7 Jan 2027", "J SMITH")]
  payers = List.filled(each(0, 1), listed("J SMITH"))
  expect run(with_2027(800), receipts, fee: 20, payers: payers) == ["INV-2031 payment 300.00"]
}

test "a number that isn't in a date still names its invoice, and so does a year with no id" {
  reference = each("INV-2031 2027", "INV-2031,2027", "INV-2031 Jan INV-2027")
  expect run(with_2027(800), [receipt("R1", 1800, reference)], fee: 20)
    == ["INV-2027 payment 800.00, INV-2031 payment 1000.00"]
  expect run(with_2027(800), [receipt("R1", 1000, "Rent January 2027")], fee: 20)
    == ["tie: INV-2027 payment 800.00 | INV-2031 payment 1000.00"]
}

fn rent_invoices() -> List<Invoice> { [invoice("INV-2027", 900), invoice("INV-2010", 500, due: 9)] }

test "a number alone ties with an exact amount for another invoice, whatever their dates" {
  expect run(rent_invoices(), [receipt("R1", 500, each("Rent January 2027", "PO2027"))], fee: 20)
    == ["tie: INV-2027 payment 500.00 | INV-2010 payment 500.00"]
}

test "a whole id isn't in doubt, and nor is a number that matches or has no exact rival" {
  (amount, reference) = each((Amount(500), "INV-2027"), (400, "Rent January 2027"), (900, "PO2027"))
  expect run(rent_invoices(), [receipt("R1", amount, reference)], fee: 20)
    == ["INV-2027 payment {amount}"]
}

test "ids that have no letters are named by number alone, unless one with letters is named too" {
  invoices = [invoice("2027", 900), invoice("2010", 500), invoice("A1", 700, due: 40)]
  expect run(invoices, [receipt("R1", 500, "INV-2027")])
    == ["tie: 2027 payment 500.00 | 2010 payment 500.00"]
  expect run(invoices, [receipt("R1", 500, "2027 A1")]) == ["2027 payment 500.00"]
  expect run(rent_invoices(), [receipt("R1", 500, "INV-2027, January 2027")])
    == ["INV-2027 payment 500.00"]
}

test "both readings of a number are shown however few options are, and all of them are held" {
  invoices = ["INV-2026", "INV-2027"].map(id => invoice(id, 900))
    + ["A1", "A2", "A3"].map(id => invoice(id, 500))
  receipts = [receipt("R1", 500, "2026 2027"), receipt("R2", 1, "A3", on: 34)]
  settled = settle(Books { invoices, receipts }, Settings { options_shown: 2 })
  expect show(settled.outcome("R1")) == "tie: INV-2026 payment 500.00 | A1 payment 500.00"
  expect settled.outcome("R1") is :tied(tie) and tie.not_shown == 3
  expect show(settled.outcome("R2")) == "contested: A3 by R1"
}

test "where README.md says that a stranger's stray number spends a credit note" {
  receipts = [receipt("R1", 300, "INV-1001 1 of 3", "J SMITH")]
  expect run([invoice("INV-1001", 1000)], receipts, [credit("3", 200)], fee: 20)
    == ["INV-1001 credit 3 200.00, INV-1001 payment 300.00"]
}

test "where README.md says that an id counts as no reference" {
  invoices = [invoice("INV-2001", 800), invoice("INV-2002", 400)]
  expect run(invoices, [receipt("R1", 400, each("INV-1001", "INV-2001/01"))], fee: 20)
    == ["INV-2002 payment 400.00"]
}
