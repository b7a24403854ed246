// These tests run the real main on a simulated machine.
import server/scenarios { CommandResult, read_file, run_command, start_command, write_file }

const invoice_header = "id,customer,issued,due,amount\n"

fn with_tool(scene: fn()) {
  scenarios.run(main, autostart: false, () => {
    write_file("invoices", "{invoice_header}A1,Acme,2027-01-01,2027-01-31,100\n")
    write_file(
      "receipts",
      "Amount, ID ,bank,payer,reference,date\r\n 77.50 ,R1,x,ACME,,2027-01-30\r\n",
    )
    write_file("credits", "id,customer,issued,amount\nC1,Acme,2027-01-02,20.00\n")
    scene()
  })
}

test "the files and the allowance reach the matcher" with scenarios {
  with_tool(() => {
    ran = run_command("invoices receipts --credits credits --fee-allowance 2.50")
    expect ran.exit_code == 0 and ran.stderr == ""
    expect ran.stdout.contains("You have to confirm this")
    write_file("choices", "receipt,invoices,credits\nR1,A1,C1\n")
    expect run_command(
      "invoices receipts --credits credits --fee-allowance 2.50 --decisions choices"
    ).stdout.contains("A1       Acme      100.00  77.50     20.00  2.50    0.00\n")
    expect run_command("invoices receipts --credits credits --fee-allowance 2.49").stdout
      .contains("A1       Acme      100.00  77.50      0.00  0.00   22.50\n")
  })
}

test "the search limit and the number of options reach the matcher" with scenarios {
  with_tool(() => {
    rows = ["A1", "A2", "A3"].map(id => "{id},Acme,2027-01-01,2027-01-31,38.75\n")
    write_file("halves", "{invoice_header}{rows.join("")}")
    expect run_command("halves receipts").stdout.contains("Option 3\n")
    expect run_command("halves receipts --options-shown 2").stdout
      .contains("Options not shown: 1\n")
    expect run_command("halves receipts --search-limit 5").stdout.contains("too many combinations")
  })
}

test "decisions are read from a file" with scenarios {
  with_tool(() => {
    command = "invoices receipts --credits credits --decisions choices"
    write_file("choices", "receipt,invoices,credits\nR1,A1;,C1\n")
    expect run_command(command).stdout
      .contains("A1       Acme      100.00  77.50     20.00  0.00    2.50\n")
    write_file("choices", "receipt,invoices,credits\nR1,,\n")
    expect run_command(command).stdout.contains("Why: a person chose to leave it unapplied.")
    write_file("choices", "receipt,invoices,credits\nR1,A1; A2,\n")
    expect run_command(command) == CommandResult {
      exit_code: 1,
      stderr: "settle: the decision for R1 names an invoice that doesn't exist\n",
    }
  })
}

table BadRow     | row: Str                          | message: Str {
  zero           | "A,X,2027-01-01,2027-01-31,0"     | "bad: amount: must be more than zero, on line 2"
  part_of_a_cent | "A,X,2027-01-01,2027-01-31,1.005" | "bad: amount: must be a number with at most 2 decimal places, on line 2"
  no_customer    | "A, ,2027-01-01,2027-01-31,1"     | "bad: customer: can't be blank, on line 2"
  no_such_day    | "A,X,2027-02-30,2027-03-31,1"     | "bad: issued: must be a date, such as 2026-01-02, on line 2"
  split_amount   | "A,X,2027-01-01,2027-01-31,1,200" | "bad: a row has a different number of cells than the header, on line 2"
  same_id        | "A,X,2027-01-01,2027-01-31,1\nA,Y,2027-01-01,2027-01-31,2" | "more than one invoice has the id A"
}

test "an invalid record stops the run, with exit code 1" with scenarios {
  bad = each(BadRow.all)
  with_tool(() => {
    write_file("bad", "{invoice_header}{bad.row}\n")
    expect run_command("bad receipts")
      == CommandResult { exit_code: 1, stderr: "settle: {bad.message}\n" }
  })
}

test "a wrong command line or a missing file exits with 2" with scenarios {
  with_tool(() => {
    expect run_command("invoices x")
      == CommandResult { exit_code: 2, stderr: "settle: \"x\": no such file or folder\n" }
    option =
      each("--fee-allowance=-1", "--fee-allowance=0.001", "--options-shown=1", "--search-limit=-1")
    expect run_command("invoices receipts {option}").exit_code == 2
  })
}

test "the help says what the allowance is" with scenarios {
  with_tool(() => {
    expect run_command("--help").stdout
      .contains("--fee-allowance AMOUNT  the most that a bank may take from one receipt")
  })
}

test "a reader that goes away ends the tool with 141" with scenarios {
  with_tool(() => {
    process = start_command("invoices receipts")
    process.close_output()
    expect process.wait_for_exit(1m) == 141
  })
}

test "a file whose only line is a record is refused, and not taken for a header" with scenarios {
  with_tool(() => {
    write_file("note", "C1,Acme,2027-01-02,20.00\n")
    expect run_command("invoices receipts --credits note").exit_code == 1
    write_file("choices", "R1,A1,C1\n")
    expect run_command("invoices receipts --credits credits --decisions choices").exit_code == 1
  })
}

// Writes Acme Ltd's documents from (id, amount), and its receipts from (id, reference, amount). The
// receipts come four days apart, from the day that the invoices are due.
fn write_books(invoices: [(Str, Str)], credits: [(Str, Str)], receipts: [(Str, Str, Str)]) {
  var text = Text(invoice_header)
  for (id, amount) in invoices { text.add("{id},Acme Ltd,2026-11-01,2026-12-01,{amount}\n") }
  write_file("invoices", text)

  text = "id,customer,issued,amount\n"
  for (id, amount) in credits { text.add("{id},Acme Ltd,2026-11-01,{amount}\n") }
  write_file("credits", text)

  text = "id,payer,reference,date,amount\n"
  for at, (id, reference, amount) in receipts {
    text.add("{id},ACME LTD,{reference},2026-12-0{1 + 4 * at},{amount}\n")
  }

  write_file("receipts", text)
}

fn run_with_decision(line: Str) -> CommandResult {
  write_file("choices", "receipt,invoices,credits\n{line}\n")
  run_command("invoices receipts --credits credits --fee-allowance 20 --decisions choices")
}

// Returns the amounts in a record's account, with one space between them.
fn account(ran: CommandResult, id: Str) -> Text {
  row = ran.stdout.lines().first_where(line => line.starts_with("{id} ")) else panic("it has a row")
  row.words().list()[3..].join(" ")
}

const two_invoices: List<(Str, Str)> = [("INV-1001", "1000"), ("INV-1002", "600")]

test "a decision can give an amount after any id" with scenarios {
  with_tool(() => {
    write_books(two_invoices, [("CN-1", "100")], [("R1", "", "450")])
    all = run_with_decision("R1,INV-1001=300.00;INV-1002=200.00,CN-1=50.00")
    expect account(all, "INV-1001") == "1,000.00 250.00 50.00 0.00 700.00"
    expect account(all, "INV-1002") == "600.00 200.00 0.00 0.00 400.00"
    expect account(all, "CN-1") == "100.00 50.00 50.00"

    one = run_with_decision(
      each("R1,INV-1001=300.00;INV-1002,", "R1,INV-1001 = 300; INV-1002=600,")
    )
    expect account(one, "INV-1001") == "1,000.00 300.00 0.00 0.00 700.00"
    expect account(one, "INV-1002") == "600.00 150.00 0.00 0.00 450.00"
  })
}

test "an amount that isn't whole cents, from one to the document's own, stops the run"
    with scenarios {
  with_tool(() => {
    write_books(two_invoices, [("CN-1", "100")], [("R1", "", "450")])
    expect run_with_decision(each("R1,INV-1002=600.01,", "R1,INV-1002,CN-1=100.01"))
      == CommandResult {
        exit_code: 1,
        stderr: "settle: the decision for R1 gives an amount that is more than the invoice or credit note itself\n",
      }

    expect run_with_decision("R1,INV-1002={each("0", "1.005", "", "-1", "all")},")
      == CommandResult {
        exit_code: 1,
        stderr: "settle: choices: the decision for R1 gives an amount that isn't more than zero, in whole cents\n",
      }
  })
}

test "an id that has = in it is still that id, and can have an amount too" with scenarios {
  with_tool(() => {
    write_books([("A", "500"), ("A=100", "500")], [], [("R1", "", "450")])
    expect account(run_with_decision("R1,A=100,"), "A=100") == "500.00 450.00 0.00 0.00 50.00"
    expect account(run_with_decision("R1,A=100=70,"), "A=100") == "500.00 70.00 0.00 0.00 430.00"
  })
}

test "the report gives the decision that applies what it shows" with scenarios {
  with_tool(() => {
    write_books(two_invoices, [], [("R1", "INV-1001", "650"), ("R2", "", "940")])
    line = "R2,INV-1001=350.00;INV-1002=600.00,"
    expect run_with_decision("").stdout.contains("\n    Decision: {line}\n")

    confirmed = run_with_decision(line)
    expect confirmed.stdout.starts_with("APPLIED (2)")
    expect account(confirmed, "INV-1001") == "1,000.00 1,000.00 0.00 0.00 0.00"
    expect account(confirmed, "INV-1002") == "600.00 590.00 0.00 10.00 0.00"
    expect account(confirmed, "R1") == "650.00 650.00 0.00"
    expect account(confirmed, "R2") == "940.00 940.00 0.00"

    without_amounts = run_with_decision("R2,INV-1001;INV-1002,")
    expect account(without_amounts, "INV-1002") == "600.00 0.00 0.00 0.00 600.00"
    expect account(without_amounts, "R1") == "650.00 60.00 590.00"
  })
}

const journal_header = "batch,receipt,date,customer,invoice,kind,credit,amount\n"
const first_batch = """
  batch,receipt,date,customer,invoice,kind,credit,amount
  1,R1,2026-12-01,Acme Ltd,INV-1001,credit,CN-1,100.00
  1,R1,2026-12-01,Acme Ltd,INV-1001,payment,,885.00
  1,R1,2026-12-01,Acme Ltd,INV-1001,fee,,15.00

  """

const with_journal = "invoices receipts --credits credits --decisions choices --journal journal"

fn decide(line: Str) { write_file("choices", "receipt,invoices,credits\n{line}\n") }

// R1 is short by a fee, and R2 is a tie.
fn write_first_month(journal: Str) {
  write_books(
    [("INV-1001", "1000.00"), ("INV-1002", "300"), ("INV-1003", "300")],
    [("CN-1", "100")],
    [("R1", "INV-1001 CN-1", "885"), ("R2", "", "300")],
  )
  decide("")
  write_file("journal", journal)
}

fn tables(ran: CommandResult) -> Text {
  ran.stdout.cut_text("\nINVOICE ").1 else panic("a report has its tables")
}

test "a run starts from the journal, and an empty one changes nothing" with scenarios {
  with_tool(() => {
    write_first_month(each("", journal_header))
    first = run_command("{with_journal} --fee-allowance 20")
    expect first == run_with_decision("")

    write_file("journal", first_batch)
    second = run_command(with_journal)
    expect second.stdout.starts_with("UNRESOLVED (1)\nR2: ")
      and not second.stdout.contains("APPLIED")
    expect second.stdout.cut_text("POSTED (1)\nR1: ").0
      == first.stdout.cut_text("APPLIED (1)\nR1: ").0
    expect tables(second) == tables(first)
  })
}

// Each replaces some text in one file, after the first batch.
table Misfit     | file: Str  | from: Str    | to: Str                 | message: Str {
  no_invoice     | "invoices" | "INV-1001"   | "INV-9"                 | "the entry posted for R1 to INV-1001 in batch 1 names a receipt, invoice or credit note that doesn't exist"
  lower_amount   | "invoices" | "1000.00"    | "999.99"                | "the entry posted for R1 to INV-1001 in batch 1 takes more than is left of the invoice"
  other_date     | "receipts" | "2026-12-01" | "2026-12-02"            | "the entry posted for R1 to INV-1001 in batch 1 has a different date from the receipt"
  other_customer | "journal"  | "Acme Ltd"   | "Birch"                 | "the entry posted for R1 to INV-1001 in batch 1 has a different customer from the invoice"
  others_credit  | "credits"  | "Acme Ltd"   | "Birch"                 | "the entry posted for R1 to INV-1001 in batch 1 uses another customer's credit note"
  row_twice      | "journal"  | "fee,,15.00" | "fee,,15.00\n1,R1,2026-12-01,Acme Ltd,INV-1001,payment,,885.00" | "the entry posted for R1 to INV-1001 in batch 1 takes more than is left of the invoice"
  refund         | "journal"  | "fee"        | "refund"                | "journal: kind: must be one of the allowed values (payment, credit, fee), on line 4"
  zero           | "journal"  | "15.00"      | "0.00"                  | "journal: amount: must be more than zero, on line 4"
  no_batch       | "journal"  | "1,R1"       | "0,R1"                  | "journal: batch: must be at least 1, on line 2"
  fee_with_note  | "journal"  | "fee,,"      | "fee,CN-1,"             | "journal: a credit has to name a credit note, and nothing else may, on line 4"
  credit_without | "journal"  | "CN-1"       | ""                      | "journal: a credit has to name a credit note, and nothing else may, on line 2"
  no_column      | "journal"  | "kind"       | "sort"                  | "journal: kind: there's no column with this name (no field matches 'sort'), on line 2"
  other_invoice  | "choices"  | "credits"    | "credits\nR1,INV-1002," | "the decision for R1 would overrule the journal, where it's posted in full"
  set_aside      | "choices"  | "credits"    | "credits\nR1,,"         | "the decision for R1 would overrule the journal, where it's posted in full"
}

fn contents(file: Str) -> Text { read_file(file) else panic("the test wrote it") }

test "a journal that is malformed or doesn't fit stops the run, with exit code 1" with scenarios {
  misfit = each(Misfit.all)
  with_tool(() => {
    write_first_month(first_batch)
    write_file(misfit.file, contents(misfit.file).replace(misfit.from, misfit.to))
    expect run_command(with_journal)
      == CommandResult { exit_code: 1, stderr: "settle: {misfit.message}\n" }
  })
}
