// Writes a settlement for a bookkeeper to read.
import printf
import unicode
import ./decision_lines
import ./ledger { Ledger, ReceiptAccount }
import ./outcome { Allocation, Outcome }
import ./records { Entry, Money, Receipt }
import ./settlement { Settlement }

table Section | title: Str {
  unresolved  | "UNRESOLVED"
  unmatched   | "UNMATCHED"
  applied     | "APPLIED"
  posted      | "POSTED"
}

table section_of(outcome: Outcome) -> Section {
  :tied(_) or :contested(_) or :unconfirmed(_) => :unresolved
  :unmatched(_)                                => :unmatched
  :applied(_)                                  => :applied
  :posted                                      => :posted
}

// Lists the receipts, with those that need a person first, and then every account.
pub fn text(settled: Settlement) -> Text {
  var blocks = List<Text>()
  for section in Section.all {
    receipts = settled.ledger.receipts.filter_map((id, account) => {
      outcome = settled.outcome(id)
      if section_of(outcome) == section { return receipt_block(account, outcome, settled) }

      // If a decision is for what remains of a posted receipt, the two parts are listed apart.
      if section is :posted and account.is_posted() {
        receipt_block(account, :posted, settled)
      } else {
        none
      }
    })

    if not receipts.is_empty() {
      blocks.push("{section.title} ({receipts.size})\n{receipts.join("")}")
    }
  }

  blocks.append(account_tables(settled.ledger))
  blocks.join("\n")
}

fn receipt_block(account: ReceiptAccount, outcome: Outcome, settled: Settlement) -> Text {
  receipt = account.receipt
  ledger = settled.ledger
  var heading = "{receipt.id}: {money(receipt.amount)} on {receipt.date}"
  if not receipt.payer.is_empty() { heading.add(" from {receipt.payer}") }
  if not receipt.reference.is_empty() { heading.add(", \"{receipt.reference}\"") }

  var block = line(0, heading)
  match outcome {
    :applied(allocation) => block.add(allocation_lines(1, receipt, allocation))
    :tied(tie) => {
      block.add(line(1, "These are equally well supported."))
      if tie.options[0].evidence.doubt is some(doubt) {
        block.add(line(1, "That's because {doubt.phrase}."))
      }

      for index, option in tie.options {
        block.add(line(1, "Option {index + 1}") + option_lines(receipt, option, ledger))
      }

      if tie.not_shown > 0 { block.add(line(1, "Options not shown: {tie.not_shown}")) }
    }
    :contested(contest) => {
      for rival in contest.rivals {
        block.add(
          line(1, "Receipt {rival.receipt} also has a claim to {rival.kind.noun} {rival.document}.")
        )
      }

      block.add(line(1, "Otherwise") + option_lines(receipt, contest.allocation, ledger))
    }
    :unconfirmed(allocation) => {
      reasons = allocation.evidence.reasons_to_wait().map(reason => reason.phrase).join(", and ")
      block.add(line(1, "You have to confirm this with a decision, since {reasons}."))
      block.add(option_lines(receipt, allocation, ledger))
    }
    :unmatched(why) => block.add(line(1, "Why: {settled.explain(receipt.id, why)}."))
    :posted => block.add(posted_lines(account))
  }

  block
}

fn posted_lines(account: ReceiptAccount) -> Text {
  lines = account.posted
    .map(posting => line(1, "{describe(posting.entry)}, in batch {posting.batch}"))
    .join("")
  if account.remaining == 0 { return lines + line(1, "Why: it's in the journal.") }
  lines
    + line(1, "{money(account.remaining)} remains")
    + line(1, "Why: it's in the journal, and the rest waits for a decision that can apply it.")
}

// Shows an allocation that wasn't applied, and the line that would apply it.
fn option_lines(receipt: Receipt, option: Allocation, ledger: Ledger) -> Text {
  allocation_lines(2, receipt, option) + line(2, "Decision: {decision_lines.write(option, ledger)}")
}

fn allocation_lines(depth: Int, receipt: Receipt, allocation: Allocation) -> Text {
  var lines = allocation.entries.map(entry => line(depth, describe(entry))).join("")
  paid: Money = (allocation.posted + allocation.entries).sum(entry => if entry.source is :payment {
    entry.amount
  } else {
    0
  })

  if paid < receipt.amount {
    lines.add(line(depth, "{money(receipt.amount - paid)} remains"))
  }

  lines + line(depth, "Why: {allocation.evidence.reason()}.")
}

fn describe(entry: Entry) -> Text {
  match entry.source {
    :payment => "{money(entry.amount)} paid to {entry.invoice}"
    :fee => "{money(entry.amount)} bank fee written off {entry.invoice}"
    :credit(id) => "{money(entry.amount)} of credit note {id} set against {entry.invoice}"
  }
}

// Ids, names and references come from other people, so they mustn't add lines or move the cursor.
fn line(depth: Int, content: Str) -> Text {
  "{"  ".repeat(depth)}{printf.replace_control_chars(content)}\n"
}

type Row { id: Text, party: Text, amounts: List<Money> }

fn account_tables(ledger: Ledger) -> List<Text> {
  invoices = ledger.invoices.map((id, account) => Row {
    id,
    party: account.invoice.customer,
    amounts: [account.invoice.amount, account.paid, account.credited, account.fees, account.unpaid],
  })

  receipts = ledger.receipts.map((id, account) => Row {
    id,
    party: account.receipt.payer,
    amounts: [account.receipt.amount, account.applied, account.remaining],
  })

  credits = ledger.credits.map((id, account) => Row {
    id,
    party: account.credit.customer,
    amounts: [account.credit.amount, account.used, account.remaining],
  })

  [
    with_totals(["INVOICE", "customer", "amount", "paid", "credited", "fees", "unpaid"], invoices),
    with_totals(["RECEIPT", "payer", "amount", "applied", "remaining"], receipts),
    with_totals(["CREDIT NOTE", "customer", "amount", "used", "remaining"], credits),
  ]
}

fn with_totals(take header: List<Text>, rows: [Row]) -> Text {
  amount_columns = header.size - 2
  totals = List.filled_by(amount_columns, column => rows.sum(row => row.amounts[column]))
  var cells: List<List<Text>> = [header]
  for row in rows { cells.push(row.cells()) }
  cells.push(Row { id: "total", party: "", amounts: totals }.cells())
  unicode.format_table(
    cells,
    List.filled(2, unicode.Align.left) + List.filled(amount_columns, unicode.Align.right),
  )
}

fn Row.cells(self) -> List<Text> { [@id, @party] + @amounts.map(amount => money(amount)) }

fn money(amount: Money) -> Text { amount.text().with_commas() }
