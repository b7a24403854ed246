// These tests run the real main on a simulated machine.
import server/scenarios {
  CommandResult, check_all_or_nothing, check_concurrent, read_file, run_command, start_command,
  write_file,
}

const invoice_header = "id,customer,issued,due,amount\n"

fn with_tool(scene: fn()) {
  scenarios.run(main, autostart: false, () => {
    write_file("invoices", "{invoice_header}A1,Acme,2027-01-01,2027-01-31,100\n")
    write_file(
      "receipts",
      "Amount, ID ,bank,payer,reference,date\r\n 77.50 ,R1,x,ACME,,2027-01-30\r\n",
    )
    write_file("credits", "id,customer,issued,amount\nC1,Acme,2027-01-02,20.00\n")
    scene()
  })
}

test "the files and the allowance reach the matcher" with scenarios {
  with_tool(() => {
    ran = run_command("invoices receipts --credits credits --fee-allowance 2.50")
    expect ran.exit_code == 0 and ran.stderr == ""
    expect ran.stdout.contains("You have to confirm this")
    write_file("choices", "receipt,invoices,credits\nR1,A1,C1\n")
    expect run_command(
      "invoices receipts --credits credits --fee-allowance 2.50 --decisions choices"
    ).stdout.contains("A1       Acme      100.00  77.50     20.00  2.50    0.00\n")
    expect run_command("invoices receipts --credits credits --fee-allowance 2.49").stdout
      .contains("A1       Acme      100.00  77.50      0.00  0.00   22.50\n")
  })
}

test "the search limit and the number of options reach the matcher" with scenarios {
  with_tool(() => {
    rows = ["A1", "A2", "A3"].map(id => "{id},Acme,2027-01-01,2027-01-31,38.75\n")
    write_file("halves", "{invoice_header}{rows.join("")}")
    expect run_command("halves receipts").stdout.contains("Option 3\n")
    expect run_command("halves receipts --options-shown 2").stdout
      .contains("Options not shown: 1\n")
    expect run_command("halves receipts --search-limit 5").stdout.contains("too many combinations")
  })
}

test "decisions are read from a file" with scenarios {
  with_tool(() => {
    command = "invoices receipts --credits credits --decisions choices"
    write_file("choices", "receipt,invoices,credits\nR1,A1;,C1\n")
    expect run_command(command).stdout
      .contains("A1       Acme      100.00  77.50     20.00  0.00    2.50\n")
    write_file("choices", "receipt,invoices,credits\nR1,,\n")
    expect run_command(command).stdout.contains("Why: a person chose to leave it unapplied.")
    write_file("choices", "receipt,invoices,credits\nR1,A1; A2,\n")
    expect run_command(command) == CommandResult {
      exit_code: 1,
      stderr: "settle: the decision for R1 names an invoice that doesn't exist\n",
    }
  })
}

table BadRow     | row: Str                          | message: Str {
  zero           | "A,X,2027-01-01,2027-01-31,0"     | "bad: amount: must be more than zero, on line 2"
  part_of_a_cent | "A,X,2027-01-01,2027-01-31,1.005" | "bad: amount: must be a number with at most 2 decimal places, on line 2"
  no_customer    | "A, ,2027-01-01,2027-01-31,1"     | "bad: customer: can't be blank, on line 2"
  no_such_day    | "A,X,2027-02-30,2027-03-31,1"     | "bad: issued: must be a date, such as 2026-01-02, on line 2"
  split_amount   | "A,X,2027-01-01,2027-01-31,1,200" | "bad: a row has a different number of cells than the header, on line 2"
  same_id        | "A,X,2027-01-01,2027-01-31,1\nA,Y,2027-01-01,2027-01-31,2" | "more than one invoice has the id A"
}

test "an invalid record stops the run, with exit code 1" with scenarios {
  bad = each(BadRow.all)
  with_tool(() => {
    write_file("bad", "{invoice_header}{bad.row}\n")
    expect run_command("bad receipts")
      == CommandResult { exit_code: 1, stderr: "settle: {bad.message}\n" }
  })
}

test "a wrong command line or a missing file exits with 2" with scenarios {
  with_tool(() => {
    expect run_command("invoices x")
      == CommandResult { exit_code: 2, stderr: "settle: \"x\": no such file or folder\n" }
    option =
      each("--fee-allowance=-1", "--fee-allowance=0.001", "--options-shown=1", "--search-limit=-1")
    expect run_command("invoices receipts {option}").exit_code == 2
  })
}

test "the help says what the allowance is" with scenarios {
  with_tool(() => {
    expect run_command("--help").stdout
      .contains("--fee-allowance AMOUNT  the most that a bank may take from one receipt")
  })
}

test "a reader that goes away ends the tool with 141" with scenarios {
  with_tool(() => {
    process = start_command("invoices receipts")
    process.close_output()
    expect process.wait_for_exit(1m) == 141
  })
}

test "a file whose only line is a record is refused, and not taken for a header" with scenarios {
  with_tool(() => {
    write_file("note", "C1,Acme,2027-01-02,20.00\n")
    expect run_command("invoices receipts --credits note").exit_code == 1
    write_file("choices", "R1,A1,C1\n")
    expect run_command("invoices receipts --credits credits --decisions choices").exit_code == 1
  })
}

// Writes Acme Ltd's documents from (id, amount), and its receipts from (id, reference, amount). The
// receipts come four days apart, from the day that the invoices are due.
fn write_books(invoices: [(Str, Str)], credits: [(Str, Str)], receipts: [(Str, Str, Str)]) {
  var text = Text(invoice_header)
  for (id, amount) in invoices { text.add("{id},Acme Ltd,2026-11-01,2026-12-01,{amount}\n") }
  write_file("invoices", text)

  text = "id,customer,issued,amount\n"
  for (id, amount) in credits { text.add("{id},Acme Ltd,2026-11-01,{amount}\n") }
  write_file("credits", text)

  text = "id,payer,reference,date,amount\n"
  for at, (id, reference, amount) in receipts {
    text.add("{id},ACME LTD,{reference},2026-12-0{1 + 4 * at},{amount}\n")
  }

  write_file("receipts", text)
}

fn run_with_decision(line: Str) -> CommandResult {
  write_file("choices", "receipt,invoices,credits\n{line}\n")
  run_command("invoices receipts --credits credits --fee-allowance 20 --decisions choices")
}

// Returns the amounts in a record's account, with one space between them.
fn account(ran: CommandResult, id: Str) -> Text {
  row = ran.stdout.lines().first_where(line => line.starts_with("{id} ")) else panic("it has a row")
  row.words().list()[3..].join(" ")
}

const two_invoices: List<(Str, Str)> = [("INV-1001", "1000"), ("INV-1002", "600")]

test "a decision can give an amount after any id" with scenarios {
  with_tool(() => {
    write_books(two_invoices, [("CN-1", "100")], [("R1", "", "450")])
    all = run_with_decision("R1,INV-1001=300.00;INV-1002=200.00,CN-1=50.00")
    expect account(all, "INV-1001") == "1,000.00 250.00 50.00 0.00 700.00"
    expect account(all, "INV-1002") == "600.00 200.00 0.00 0.00 400.00"
    expect account(all, "CN-1") == "100.00 50.00 50.00"

    one = run_with_decision(
      each("R1,INV-1001=300.00;INV-1002,", "R1,INV-1001 = 300; INV-1002=600,")
    )
    expect account(one, "INV-1001") == "1,000.00 300.00 0.00 0.00 700.00"
    expect account(one, "INV-1002") == "600.00 150.00 0.00 0.00 450.00"
  })
}

test "an amount that isn't whole cents, from one to the document's own, stops the run"
    with scenarios {
  with_tool(() => {
    write_books(two_invoices, [("CN-1", "100")], [("R1", "", "450")])
    expect run_with_decision(each("R1,INV-1002=600.01,", "R1,INV-1002,CN-1=100.01"))
      == CommandResult {
        exit_code: 1,
        stderr: "settle: the decision for R1 gives an amount that is more than the invoice or credit note itself\n",
      }

    expect run_with_decision("R1,INV-1002={each("0", "1.005", "", "-1", "all")},")
      == CommandResult {
        exit_code: 1,
        stderr: "settle: choices: the decision for R1 gives an amount that isn't more than zero, in whole cents\n",
      }
  })
}

test "an id that has = in it is still that id, and can have an amount too" with scenarios {
  with_tool(() => {
    write_books([("A", "500"), ("A=100", "500")], [], [("R1", "", "450")])
    expect account(run_with_decision("R1,A=100,"), "A=100") == "500.00 450.00 0.00 0.00 50.00"
    expect account(run_with_decision("R1,A=100=70,"), "A=100") == "500.00 70.00 0.00 0.00 430.00"
  })
}

test "the report gives the decision that applies what it shows" with scenarios {
  with_tool(() => {
    write_books(two_invoices, [], [("R1", "INV-1001", "650"), ("R2", "", "940")])
    line = "R2,INV-1001=350.00;INV-1002=600.00,"
    expect run_with_decision("").stdout.contains("\n    Decision: {line}\n")

    confirmed = run_with_decision(line)
    expect confirmed.stdout.starts_with("APPLIED (2)")
    expect account(confirmed, "INV-1001") == "1,000.00 1,000.00 0.00 0.00 0.00"
    expect account(confirmed, "INV-1002") == "600.00 590.00 0.00 10.00 0.00"
    expect account(confirmed, "R1") == "650.00 650.00 0.00"
    expect account(confirmed, "R2") == "940.00 940.00 0.00"

    without_amounts = run_with_decision("R2,INV-1001;INV-1002,")
    expect account(without_amounts, "INV-1002") == "600.00 0.00 0.00 0.00 600.00"
    expect account(without_amounts, "R1") == "650.00 60.00 590.00"
  })
}

const journal_header = "batch,receipt,date,customer,invoice,kind,credit,amount\n"
const first_batch = """
  batch,receipt,date,customer,invoice,kind,credit,amount
  1,R1,2026-12-01,Acme Ltd,INV-1001,credit,CN-1,100.00
  1,R1,2026-12-01,Acme Ltd,INV-1001,payment,,885.00
  1,R1,2026-12-01,Acme Ltd,INV-1001,fee,,15.00

  """

const with_journal = "invoices receipts --credits credits --decisions choices --journal journal"
const post_command = "{with_journal} --fee-allowance 20 --post"

fn decide(line: Str) { write_file("choices", "receipt,invoices,credits\n{line}\n") }

// R1 is short by a fee, and R2 is a tie.
fn write_first_month(journal: Str) {
  write_books(
    [("INV-1001", "1000.00"), ("INV-1002", "300"), ("INV-1003", "300")],
    [("CN-1", "100")],
    [("R1", "INV-1001 CN-1", "885"), ("R2", "", "300")],
  )
  decide("")
  write_file("journal", journal)
}

fn tables(ran: CommandResult) -> Text {
  ran.stdout.cut_text("\nINVOICE ").1 else panic("a report has its tables")
}

test "a run starts from the journal, and an empty one changes nothing" with scenarios {
  with_tool(() => {
    write_first_month(each("", journal_header))
    first = run_command("{with_journal} --fee-allowance 20")
    expect first == run_with_decision("")

    write_file("journal", first_batch)
    second = run_command(with_journal)
    expect second.stdout.starts_with("UNRESOLVED (1)\nR2: ")
      and not second.stdout.contains("APPLIED")
    expect second.stdout.cut_text("POSTED (1)\nR1: ").0
      == first.stdout.cut_text("APPLIED (1)\nR1: ").0
    expect tables(second) == tables(first)
  })
}

// Each replaces some text in one file, after the first batch.
table Misfit     | file: Str  | from: Str    | to: Str                 | message: Str {
  no_invoice     | "invoices" | "INV-1001"   | "INV-9"                 | "the entry posted for R1 to INV-1001 in batch 1 names a receipt, invoice or credit note that doesn't exist"
  lower_amount   | "invoices" | "1000.00"    | "999.99"                | "the entry posted for R1 to INV-1001 in batch 1 takes more than is left of the invoice"
  other_date     | "receipts" | "2026-12-01" | "2026-12-02"            | "the entry posted for R1 to INV-1001 in batch 1 has a different date from the receipt"
  other_customer | "journal"  | "Acme Ltd"   | "Birch"                 | "the entry posted for R1 to INV-1001 in batch 1 has a different customer from the invoice"
  others_credit  | "credits"  | "Acme Ltd"   | "Birch"                 | "the entry posted for R1 to INV-1001 in batch 1 uses another customer's credit note"
  row_twice      | "journal"  | "fee,,15.00" | "fee,,15.00\n1,R1,2026-12-01,Acme Ltd,INV-1001,payment,,885.00" | "the entry posted for R1 to INV-1001 in batch 1 takes more than is left of the invoice"
  refund         | "journal"  | "fee"        | "refund"                | "journal: kind: must be one of the allowed values (payment, credit, fee), on line 4"
  zero           | "journal"  | "15.00"      | "0.00"                  | "journal: amount: must be more than zero, on line 4"
  no_batch       | "journal"  | "1,R1"       | "0,R1"                  | "journal: batch: must be at least 1, on line 2"
  fee_with_note  | "journal"  | "fee,,"      | "fee,CN-1,"             | "journal: a credit has to name a credit note, and nothing else may, on line 4"
  credit_without | "journal"  | "CN-1"       | ""                      | "journal: a credit has to name a credit note, and nothing else may, on line 2"
  no_column      | "journal"  | "kind"       | "sort"                  | "journal: kind: there's no column with this name (no field matches 'sort'), on line 2"
  other_invoice  | "choices"  | "credits"    | "credits\nR1,INV-1002," | "the decision for R1 would overrule the journal, where it's posted in full"
  set_aside      | "choices"  | "credits"    | "credits\nR1,,"         | "the decision for R1 would overrule the journal, where it's posted in full"
}

fn contents(file: Str) -> Text { read_file(file) else panic("the test wrote it") }

test "a journal that is malformed or doesn't fit stops the run, with exit code 1" with scenarios {
  misfit = each(Misfit.all)
  with_tool(() => {
    write_first_month(first_batch)
    write_file(misfit.file, contents(misfit.file).replace(misfit.from, misfit.to))
    before = contents("journal")
    expect run_command(each(with_journal, post_command))
      == CommandResult { exit_code: 1, stderr: "settle: {misfit.message}\n" }
    expect contents("journal") == before
  })
}

// Runs the command, and returns what it adds to the journal.
fn added_by(command: Str = post_command) -> Text {
  before = contents("journal")
  expect run_command(command).exit_code == 0
  contents("journal").strip_prefix(before) else panic("the old rows stay")
}

test "each run posts what it applied as a batch, and only if it's asked to" with scenarios {
  with_tool(() => {
    write_first_month("")
    expect added_by("{with_journal} --fee-allowance 20") == ""
    expect added_by() == first_batch
    expect added_by() == ""
    decide("R2,INV-1003=300.00,")
    expect added_by() == "2,R2,2026-12-05,Acme Ltd,INV-1003,payment,,300.00\n"
    expect added_by() == ""
  })
}

test "with nothing to post, an empty journal doesn't even get a header" with scenarios {
  with_tool(() => {
    write_first_month("")
    write_file("receipts", "")
    expect added_by() == ""
  })
}

test "a journal that is missing, or --post without one, exits with 2" with scenarios {
  with_tool(() => {
    expect run_command("invoices receipts --journal x {each("", "--post")}")
      == CommandResult { exit_code: 2, stderr: "settle: \"x\": no such file or folder\n" }
    expect read_file("x") is none

    ran = run_command("invoices receipts --post")
    expect ran.exit_code == 2 and ran.stdout == "" and ran.stderr.contains("--post needs --journal")
  })
}

test "a journal that can't be written exits with 3, and stays as it was" with scenarios {
  with_tool(() => {
    write_first_month(journal_header)
    scenarios.main_host().edit_disk(disk => { disk.free_bytes = 0 })
    ran = run_command(post_command)
    expect ran.exit_code == 3 and ran.stderr.starts_with("settle: the journal couldn't be saved: ")
    expect contents("journal") == journal_header
  })
}

test "nothing is posted if the report's reader goes away" with scenarios {
  with_tool(() => {
    write_first_month("")
    process = start_command(post_command)
    process.close_output()
    expect process.wait_for_exit(1m) == 141 and contents("journal") == ""
  })
}

test "whatever fails, the journal gets all of a batch or none" with scenarios {
  with_tool(() => {
    write_first_month(journal_header)
    check_all_or_nothing(post_command, reads: [with_journal])
  })
}

test "two runs at once post as if one ran after the other" with scenarios {
  with_tool(() => {
    write_first_month("")
    write_file("other", "receipt,invoices,credits\nR2,INV-1003,\n")
    check_concurrent(
      post_command,
      post_command.replace("choices", each("choices", "other")),
      busy: ["changed"],
    )
  })
}

fn add_line(file: Str, line: Str) { write_file(file, "{contents(file)}{line}\n") }

fn add_third_receipt(amount: Str) {
  add_line("receipts", "R3,ACME LTD,INV-1001,2027-01-05,{amount}")
}

fn start_journal(invoices: [(Str, Str)], reference: Str, amount: Str) {
  write_books(invoices, [], [("R1", reference, amount)])
  decide("")
  write_file("journal", "")
}

test "a second payment of last month's invoice doesn't move the first" with scenarios {
  with_tool(() => {
    start_journal([("INV-1001", "500")], "", "500")
    add_line("invoices", "INV-1002,Acme Ltd,2026-11-01,2027-01-05,500")
    expect added_by() == "{journal_header}1,R1,2026-12-01,Acme Ltd,INV-1001,payment,,500.00\n"
    add_third_receipt("500")
    expect added_by() == ""
    ran = run_command(post_command)
    expect ran.stdout.contains(
      "  Why: the invoices that it names are already paid.\n\nPOSTED (1)\nR1: "
    )
    expect account(ran, "INV-1002") == "500.00 0.00 0.00 0.00 500.00"
    expect run_with_decision("").stdout.contains("from ACME LTD\n  500.00 paid to INV-1002\n")
  })
}

test "the next batch pays what is left open" with scenarios {
  with_tool(() => {
    start_journal(two_invoices, "INV-1001", "650")
    _ = added_by()
    add_third_receipt("950")
    expect added_by() == """
      2,R3,2027-01-05,Acme Ltd,INV-1001,payment,,350.00
      2,R3,2027-01-05,Acme Ltd,INV-1002,payment,,600.00

      """
    expect account(run_command(post_command), "INV-1001") == "1,000.00 1,000.00 0.00 0.00 0.00"
  })
}

test "a posted fee stands until its row is deleted" with scenarios {
  with_tool(() => {
    start_journal([("INV-1001", "1000")], "INV-1001", "985")
    fee_row = "1,R1,2026-12-01,Acme Ltd,INV-1001,fee,,15.00\n"
    expect added_by().ends_with(fee_row)
    expect added_by("{with_journal} --post") == ""
    add_line("credits", "CN-1,Acme Ltd,2026-11-01,15")
    expect added_by() == ""

    add_third_receipt("15")
    expect added_by() == ""
    expect run_command(post_command).stdout.contains("it could have paid the fee posted with R1.\n")

    write_file("journal", contents("journal").replace(fee_row, ""))
    expect added_by() == "2,R3,2027-01-05,Acme Ltd,INV-1001,payment,,15.00\n"
    expect account(run_command(post_command), "INV-1001") == "1,000.00 1,000.00 0.00 0.00 0.00"
  })
}

test "a decision posts what remains of a receipt, once" with scenarios {
  with_tool(() => {
    start_journal([("INV-1001", "1000")], "INV-1001", "1050")
    _ = added_by()
    add_line("invoices", "INV-1002,Acme Ltd,2026-11-01,2026-12-01,60")
    expect added_by() == ""
    decide("R1,INV-1002,")
    expect added_by() == "2,R1,2026-12-01,Acme Ltd,INV-1002,payment,,50.00\n"
    expect added_by() == ""
    expect account(run_command(post_command), "INV-1002") == "60.00 50.00 0.00 0.00 10.00"
  })
}

test "raising a decision's amount posts the difference, and lowering it undoes nothing"
    with scenarios {
  with_tool(() => {
    start_journal([("INV-1001", "1000")], "", "500")
    decide("R1,INV-1001=400.00,")
    expect added_by() == "{journal_header}1,R1,2026-12-01,Acme Ltd,INV-1001,payment,,400.00\n"
    expect added_by() == "" and account(run_command(post_command), "R1") == "500.00 400.00 100.00"
    decide("R1,INV-1001=450.00,")
    expect added_by() == "2,R1,2026-12-01,Acme Ltd,INV-1001,payment,,50.00\n"
    decide("R1,INV-1001=300.00,")
    expect added_by() == "" and account(run_command(post_command), "R1") == "500.00 450.00 50.00"
  })
}

test "new rows follow the header and the numbers of a journal that was edited" with scenarios {
  with_tool(() => {
    start_journal([("INV-1001", "1000"), (`"INV ""B"", 2"`, "600")], "INV-1001", "650")
    write_file(
      "journal",
      "amount,batch,receipt,date,customer,invoice,kind,credit,note\n650.00,7,R1,2026-12-01,Acme Ltd,INV-1001,payment,,checked",
    )
    add_third_receipt("950")
    expect added_by() == """

      350.00,8,R3,2027-01-05,Acme Ltd,INV-1001,payment,,
      600.00,8,R3,2027-01-05,Acme Ltd,"INV ""B"", 2",payment,,

      """
    expect added_by() == ""
  })
}

test "a new invoice whose id spells an old decision doesn't make that overrule the journal"
    with scenarios {
  (old_id, new_id) = each(("A", "A=100"), ("A%41", "AA"))
  with_tool(() => {
    start_journal([(old_id, "500")], "", "100")
    decide("R1,{old_id}=100,")
    expect added_by() != ""
    add_line("invoices", "{new_id},Acme Ltd,2026-11-01,2026-12-01,100")
    expect added_by() == ""
  })
}

const northern = "Northern Engineering Ltd"
const without_list = "invoices receipts --credits credits --fee-allowance 20"
const with_list = "{without_list} --payers payers"
const is_listed = "  Why: the payer is listed for the customer, "
const is_unrecognized = "  Why: the payer isn't recognized, and the reference isn't enough.\n"

// Writes two customers' invoices and a list of payers. The receipts, from (payer, reference,
// amount), are R1, R2 and so on.
fn write_listed_books(receipts: [(Str, Str, Str)]) {
  write_file("invoices", invoice_header)
  add_line("invoices", "INV-1001,{northern},2026-11-01,2026-12-01,1000")
  add_line("invoices", "INV-1002,{northern},2026-11-01,2026-12-01,400")
  add_line("invoices", "INV-2001,Birch Ltd,2026-11-01,2026-12-01,250")
  write_file("credits", "id,customer,issued,amount\n")
  write_file("payers", "payer,customer\nNORTHERN ENGINEERI,{northern}\nMR J SMITH,{northern}\n")
  write_file("receipts", "id,payer,reference,date,amount\n")
  for at, (payer, reference, amount) in receipts {
    add_line("receipts", "R{at + 1},{payer},{reference},2026-12-01,{amount}")
  }
}

test "listed payers pay the customer's invoices, and are shown as the bank wrote them"
    with scenarios {
  with_tool(() => {
    write_listed_books([
      ("NORTHERN ENGINEERI", "", "1000"),
      ("Mr. J. Smith", "", "400"),
      ("NORTHERN ENGINEERING LTD", "", "70"),
    ])
    add_line("invoices", "INV-1003,{northern},2026-11-01,2026-12-01,70")
    report = run_command(with_list).stdout
    expect report.starts_with("APPLIED (3)\n")
    expect report.contains("from NORTHERN ENGINEERI\n  1,000.00 paid to INV-1001\n{is_listed}")
    expect report.contains("from Mr. J. Smith\n  400.00 paid to INV-1002\n{is_listed}")
    expect report.contains("  70.00 paid to INV-1003\n  Why: the payer is the customer, ")
    expect report.contains("\nR2       Mr. J. Smith ")

    unlisted = run_command(without_list)
    expect unlisted.stdout.starts_with("UNMATCHED (2)\n")
      and unlisted.stdout.contains("APPLIED (1)\nR3: ")
    write_file("payers", each("", "payer,customer\n"))
    expect run_command(with_list) == unlisted
  })
}

test "nothing is guessed from part of a listed name" with scenarios {
  with_tool(() => {
    write_listed_books([(each("NORTHERN ENGINEER", "J SMITH", "MR J SMITHSON"), "", "1000")])
    report = run_command(with_list).stdout
    expect report.starts_with("UNMATCHED (1)\n") and report.contains(is_unrecognized)
  })
}

test "a listed payer's shortfall is a fee or a credit, or waits to be confirmed" with scenarios {
  with_tool(() => {
    write_listed_books([("MR J SMITH", "", "985")])
    expect account(run_command(with_list), "INV-1001").ends_with("1,000.00 985.00 0.00 15.00 0.00")
    add_line("credits", "CN-1,{northern},2026-11-01,15")
    expect account(run_command(with_list), "INV-1001").ends_with("1,000.00 985.00 15.00 0.00 0.00")

    write_listed_books([("MR J SMITH", "", "1385")])
    report = run_command(with_list).stdout
    expect report.starts_with("UNRESOLVED (1)\n") and report.contains("You have to confirm this")
    expect report.contains("  15.00 bank fee written off INV-1002\n  {is_listed}")
    expect report.contains("Decision: R1,INV-1001=1000.00;INV-1002=400.00,\n")
  })
}

test "a number alone names an invoice of the customer that the payer is listed for" with scenarios {
  with_tool(() => {
    write_listed_books([("MR J SMITH", "1002", "300")])
    expect account(run_command(with_list), "INV-1002").ends_with("400.00 300.00 0.00 0.00 100.00")
    expect run_command(without_list).stdout.starts_with("UNMATCHED (1)\n")
  })
}

test "a listed payer pays another customer's invoice only if the amount matches" with scenarios {
  with_tool(() => {
    write_listed_books([("MR J SMITH", "INV-2001", "250")])
    expect run_command(with_list).stdout
      .contains("\n  250.00 paid to INV-2001\n  Why: the payer is another customer, ")

    write_listed_books([("MR J SMITH", "INV-2001", "100")])
    expect run_command(with_list).stdout
      .contains("Why: it names another customer's invoice, and the amount doesn't match.")
    expect account(run_command(without_list), "INV-2001") == "250.00 100.00 0.00 0.00 150.00"
  })
}

test "a receipt that was left unmatched is posted once its payer is listed" with scenarios {
  with_tool(() => {
    write_listed_books([("MR J SMITH", "", "1000"), ("BIRCH LTD", "", "250")])
    write_file("journal", "")
    expect added_by("{without_list} --journal journal --post")
      == "{journal_header}1,R2,2026-12-01,Birch Ltd,INV-2001,payment,,250.00\n"
    expect added_by("{with_list} --journal journal --post")
      == "2,R1,2026-12-01,Northern Engineering Ltd,INV-1001,payment,,1000.00\n"
    expect run_command("{without_list} --journal journal").stdout.starts_with("POSTED (2)\n")
  })
}

test "a shortfall that a listed payer makes up later is posted with no fee" with scenarios {
  with_tool(() => {
    start_journal([("INV-1001", "1000"), ("INV-1002", "500")], "INV-1001", "985")
    add_line("receipts", "R2,J SMITH,INV-1001 INV-1002,2026-12-05,515")
    write_file("payers", "payer,customer\nJ SMITH,Acme Ltd\n")
    expect added_by("{post_command} --payers payers") == journal_header + """
      1,R1,2026-12-01,Acme Ltd,INV-1001,payment,,985.00
      1,R2,2026-12-05,Acme Ltd,INV-1001,payment,,15.00
      1,R2,2026-12-05,Acme Ltd,INV-1002,payment,,500.00

      """
  })
}

test "a row does nothing unless a document has that very customer" with scenarios {
  with_tool(() => {
    write_listed_books([("MR J SMITH", "", "1000")])
    write_file("payers", "payer,customer\nMR J SMITH,NORTHERN ENGINEERING LTD\n")
    ran = run_command(with_list)
    expect ran.exit_code == 0 and ran == run_command(without_list)
  })
}

table BadPayer | row: Str              | message: Str {
  no_customer  | "MR J SMITH,"         | "customer: can't be blank"
  no_payer     | ",Birch Ltd"          | "payer: must have a letter or a digit"
  only_dashes  | "---,Birch Ltd"       | "payer: must have a letter or a digit"
  only_emoji   | "❤\u{fe0f},Birch Ltd" | "payer: must have a letter or a digit"
  only_symbol  | "™,Birch Ltd"         | "payer: must have a letter or a digit"
  for_nobody   | "---,Nobody"          | "payer: must have a letter or a digit"
}

test "an invalid row of the list stops the run, and its file and line are given" with scenarios {
  bad = each(BadPayer.all)
  with_tool(() => {
    write_listed_books([])
    add_line("payers", bad.row)
    expect run_command(with_list)
      == CommandResult { exit_code: 1, stderr: "settle: payers: {bad.message}, on line 4\n" }
  })
}

test "a list without its columns exits with 1, and one that is missing with 2" with scenarios {
  with_tool(() => {
    expect run_command(with_list)
      == CommandResult { exit_code: 2, stderr: "settle: \"payers\": no such file or folder\n" }
    write_file("payers", "payer,name\n{each("", "MR J SMITH,Acme\n")}")
    expect run_command(with_list).exit_code == 1
  })
}
