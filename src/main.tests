// These tests run the real main on a simulated machine.
import server/scenarios { CommandResult, run_command, start_command, write_file }

const invoice_header = "id,customer,issued,due,amount\n"

fn with_tool(scene: fn()) {
  scenarios.run(main, autostart: false, () => {
    write_file("invoices", "{invoice_header}A1,Acme,2027-01-01,2027-01-31,100\n")
    write_file(
      "receipts",
      "Amount, ID ,bank,payer,reference,date\r\n 77.50 ,R1,x,ACME,,2027-01-30\r\n",
    )
    write_file("credits", "id,customer,issued,amount\nC1,Acme,2027-01-02,20.00\n")
    scene()
  })
}

test "the files and the allowance reach the matcher" with scenarios {
  with_tool(() => {
    ran = run_command("invoices receipts --credits credits --fee-allowance 2.50")
    expect ran.exit_code == 0 and ran.stderr == ""
    expect ran.stdout.contains("You have to confirm this")
    write_file("choices", "receipt,invoices,credits\nR1,A1,C1\n")
    expect run_command(
      "invoices receipts --credits credits --fee-allowance 2.50 --decisions choices"
    ).stdout.contains("A1       Acme      100.00  77.50     20.00  2.50    0.00\n")
    expect run_command("invoices receipts --credits credits --fee-allowance 2.49").stdout
      .contains("A1       Acme      100.00  77.50      0.00  0.00   22.50\n")
  })
}

test "the search limit and the number of options reach the matcher" with scenarios {
  with_tool(() => {
    rows = ["A1", "A2", "A3"].map(id => "{id},Acme,2027-01-01,2027-01-31,38.75\n")
    write_file("halves", "{invoice_header}{rows.join("")}")
    expect run_command("halves receipts").stdout.contains("Option 3\n")
    expect run_command("halves receipts --options-shown 2").stdout
      .contains("Options not shown: 1\n")
    expect run_command("halves receipts --search-limit 5").stdout.contains("too many combinations")
  })
}

test "decisions are read from a file" with scenarios {
  with_tool(() => {
    command = "invoices receipts --credits credits --decisions choices"
    write_file("choices", "receipt,invoices,credits\nR1,A1;,C1\n")
    expect run_command(command).stdout
      .contains("A1       Acme      100.00  77.50     20.00  0.00    2.50\n")
    write_file("choices", "receipt,invoices,credits\nR1,,\n")
    expect run_command(command).stdout.contains("Why: a person chose to leave it unapplied.")
    write_file("choices", "receipt,invoices,credits\nR1,A1; A2,\n")
    expect run_command(command) == CommandResult {
      exit_code: 1,
      stderr: "settle: the decision for R1 names an invoice that doesn't exist\n",
    }
  })
}

table BadRow     | row: Str                          | message: Str {
  zero           | "A,X,2027-01-01,2027-01-31,0"     | "bad: amount: must be more than zero, on line 2"
  part_of_a_cent | "A,X,2027-01-01,2027-01-31,1.005" | "bad: amount: must be a number with at most 2 decimal places, on line 2"
  no_customer    | "A, ,2027-01-01,2027-01-31,1"     | "bad: customer: can't be blank, on line 2"
  no_such_day    | "A,X,2027-02-30,2027-03-31,1"     | "bad: issued: must be a date, such as 2026-01-02, on line 2"
  split_amount   | "A,X,2027-01-01,2027-01-31,1,200" | "bad: a row has a different number of cells than the header, on line 2"
  same_id        | "A,X,2027-01-01,2027-01-31,1\nA,Y,2027-01-01,2027-01-31,2" | "more than one invoice has the id A"
}

test "an invalid record stops the run, with exit code 1" with scenarios {
  bad = each(BadRow.all)
  with_tool(() => {
    write_file("bad", "{invoice_header}{bad.row}\n")
    expect run_command("bad receipts")
      == CommandResult { exit_code: 1, stderr: "settle: {bad.message}\n" }
  })
}

test "a wrong command line or a missing file exits with 2" with scenarios {
  with_tool(() => {
    expect run_command("invoices x")
      == CommandResult { exit_code: 2, stderr: "settle: \"x\": no such file or folder\n" }
    option =
      each("--fee-allowance=-1", "--fee-allowance=0.001", "--options-shown=1", "--search-limit=-1")
    expect run_command("invoices receipts {option}").exit_code == 2
  })
}

test "the help says what the allowance is" with scenarios {
  with_tool(() => {
    expect run_command("--help").stdout
      .contains("--fee-allowance AMOUNT  the most that a bank may take from one receipt")
  })
}

test "a reader that goes away ends the tool with 141" with scenarios {
  with_tool(() => {
    process = start_command("invoices receipts")
    process.close_output()
    expect process.wait_for_exit(1m) == 141
  })
}

test "a file whose only line is a record is refused, and not taken for a header" with scenarios {
  with_tool(() => {
    write_file("note", "C1,Acme,2027-01-02,20.00\n")
    expect run_command("invoices receipts --credits note").exit_code == 1
    write_file("choices", "R1,A1,C1\n")
    expect run_command("invoices receipts --credits credits --decisions choices").exit_code == 1
  })
}
