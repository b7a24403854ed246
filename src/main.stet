// The command, which reads CSV files, runs the matcher, prints its report and posts to the journal.
import cli
import file_changes { Snapshot }
import io
import system
import ../matcher
import ./input
import ./journal_rows
import ./records {
  Balance, Books, CreditNote, Invoice, ListedPayer, OptionCount, Posting, Receipt, Settings,
}

const defaults = Settings {}

// Proposes which invoices each bank receipt pays. Only --post changes a file.
data Options {
  invoices: cli.File,    // CSV with the columns id, customer, issued, due, amount
  receipts: cli.File,    // CSV with the columns id, payer, reference, date, amount
  credits: cli.File?,    // credit notes, as CSV with the columns id, customer, issued, amount
  decisions: cli.File?,  // your own choices, as CSV with the columns receipt, invoices, credits
  // other names that customers pay under, as CSV with the columns payer, customer
  payers: cli.File?,
  journal: cli.File?,  // the entries that you have posted, as CSV, which may be empty
  post: Bool,          // add the entries that are applied to the journal, as one batch
  // the most that a bank may take from one receipt
  fee_allowance: Balance = defaults.fee_allowance,
  search_limit: Size = defaults.search_limit,  // how many combinations to consider for one receipt
  options_shown: OptionCount = defaults.options_shown,  // how many allocations of a tie to show
} where not post or journal is not none, "--post needs --journal"

Options is cli.Cli {
  invoices as "INVOICES", receipts as "RECEIPTS", fee_allowance as "--fee-allowance AMOUNT"
}

// The ways that a run can fail. Each one holds the message for the user.
type Failure = invalid_records(Text) | read_failed(Text) | write_failed(Text)

fn load<T: Owned, E: Shown>(file: cli.File, parse: fn(Str) -> List<T> fails E) -> List<T> {
  text = io.read_text(file.path()) catch e { fail Failure.read_failed("{e}") }
  parse(text) catch e { fail Failure.invalid_records("{file.text()}: {e}") }
}

fn run(options: Options) {
  // Saving is the last step, so a run that fails at any other posts nothing.
  claim before Snapshot.replace_if_unchanged(_, _, _, _) {
    options.post and print_report returned _
  }

  claim never uses files except [files.read, io.sync, io.sync_parent, Snapshot.replace_if_unchanged]

  var books = Books {
    invoices: load(options.invoices, input.rows<Invoice>),
    receipts: load(options.receipts, input.rows<Receipt>),
  }

  if options.credits is some(file) { books.credits = load(file, input.rows<CreditNote>) }
  if options.payers is some(file) { books.payers = load(file, input.rows<ListedPayer>) }
  var journal_text = ""
  if options.journal is some(file) {
    books.posted = load(file, text => {
      journal_text = text
      journal_rows.parse(text)
    })
  }

  if options.decisions is some(file) {
    books.decisions = load(file, text => input.decisions(text, books))
  }

  settings = Settings {
    fee_allowance: options.fee_allowance,
    search_limit: options.search_limit,
    options_shown: options.options_shown,
  }

  settled = matcher.settle(books, settings) catch e { fail Failure.invalid_records("{e}") }
  var batch = List<Posting>()
  if options.post {
    batch = settled.new_postings() catch e { fail Failure.invalid_records("{e}") }
  }

  print_report(settled)
  if options.post and options.journal is some(file) {
    post(file.path(), journal_text, batch) catch e {
      fail Failure.write_failed("the journal couldn't be saved: {e}")
    }
  }
}

fn print_report(settled: matcher.Settlement) {
  claim if succeeds { io.with_stdout returned _ }

  io.with_stdout(print => print(matcher.report_text(settled))) catch e {
    fail Failure.write_failed("the output is incomplete: {e.text()}")
  }
}

fn post(path: Path, journal_text: Str, batch: [Posting]) {
  // An earlier run may have been stopped before its batch, now shown as posted, reached the disk.
  if batch.is_empty() {
    io.sync(path)
    return io.sync_parent(path)
  }

  // The batch fits only the journal that the run started from, so this fails if that has changed.
  as_read = Snapshot { bytes: copy journal_text.bytes }
  as_read.replace_if_unchanged(path, journal_rows.with_added(journal_text, batch))
}

fn report_error(exit_code: u8, message: Str) -> u8 {
  io.report(exit_code, "settle: {system.unquoted_line(message)}")
}

fn main() -> u8 {
  options = cli.read<Options>("settle") catch e { return cli.report(e) }
  run(options) catch failure {
    return match failure {
      :invalid_records(message) => report_error(1, message)
      :read_failed(message) => report_error(2, message)
      :write_failed(message) => report_error(3, message)
    }
  }

  0
}
