// A slow, plain matcher, written from README.md and NOTES.md, that tries every subset of the
// documents. It shares no code with the real one, and has no search limit.
import time { Date }
import ./records { Amount, Books, Decision, Entry, Money, Receipt }

// An invoice or a credit note, and what is left on it.
pub data Paper { id: Text, is_invoice: Bool, customer: Text, issued: Date, due: Date, left: Money }

// The steps of README.md's ranking, strongest first.
pub type Step =
  | decision
  | reference
  | strangers_reference
  | part_of_reference
  | reference_and_more
  | mismatch
  | strangers_mismatch
  | one_exact
  | other_customer
  | several_exact
  | one_less_fee
  | several_less_fee
  | payer_alone

// The step, whether the amount is inexact, whether the reference names more, the number of guesses,
// and the band of dates. Lower is better.
pub type Rank = (Int, Bool, Bool, Int, Int)

// One way to use a receipt. Its papers are in the order that they're used in.
pub data Choice { step: Step, papers: List<Paper>, fee: Money, rank: Rank, waits: Bool }

// The books as one receipt sees them at its turn.
pub data View {
  books: read Books,
  papers: List<Paper>,
  unapplied: List<Receipt>,
  receipt: Receipt,
  allowance: Money,
}

pub fn papers_of(books: Books) -> List<Paper> {
  var papers = List<Paper>()
  for one in books.invoices {
    papers.push(Paper {
      id: one.id,
      is_invoice: true,
      customer: one.customer,
      issued: one.issued,
      due: one.due,
      left: one.amount,
    })
  }

  for one in books.credits {
    papers.push(Paper {
      id: one.id,
      is_invoice: false,
      customer: one.customer,
      issued: one.issued,
      due: one.issued,
      left: one.amount,
    })
  }

  for edit paper in papers {
    paper.left -= taken(books.posted.map(row => row.entry), paper.id)
  }

  papers.sorted_by(paper => (paper.due, paper.id[..]))
}

pub fn posted_by(books: Books, receipt_id: Str) -> List<Entry> {
  books.posted.map(row => row.entry).filter(entry => entry.receipt == receipt_id)
}

fn taken(entries: [Entry], paper_id: Text) -> Money {
  entries
    .filter(entry => entry.invoice == paper_id or entry.source == :credit(paper_id))
    .sum(entry => entry.amount)
}

// Returns the receipts that the journal hasn't used up, each with the amount that remains.
pub fn remainders(books: Books) -> List<Receipt> {
  books.receipts.filter_map(one => {
    paid: Money =
      posted_by(books, one.id).filter(entry => entry.source is :payment).sum(entry => entry.amount)
    Receipt { ..one, amount: try Amount.of(one.amount - paid) }
  })
}

// Returns the receipt's best choices, of which there are several in a tie.
pub fn View.best(self) -> List<Choice> {
  best = @best_if_numbers_are_ids()
  own_invoices = @named().filter(paper => paper.is_invoice and @could_be_for(paper.customer))
  if best.any(choice => choice.step is :mismatch)
      and own_invoices.all(paper => paper.id.to_int() is not none) {
    return best + top(@by_payer().filter(choice => choice.step is :one_exact))
  }

  best
}

fn View.best_if_numbers_are_ids(self) -> List<Choice> {
  best = top(@choices())
  if best.all(choice => choice.fee == 0) { return best }

  if best.any(choice => not @papers_for_rest(choice).is_empty()) {
    return best.flat_map(choice => @with_rest_to_come(choice))
  }

  no_fee = View { ..self, allowance: 0 }
  if best.any(choice => @has_installment(choice.papers)) { return top(no_fee.choices()) }
  if best[0].step is :decision | :several_less_fee { return best }

  whole =
    no_fee.completions().filter(choice => choice.papers.any(paper => @is_guessed_credit(paper)))
  if not whole.is_empty() and not @has_installment(@trusted()) { return top(whole) }

  credited = best.flat_map(choice => @with_credit_for_fee(choice))
  if credited.is_empty() { best } else { top(credited) }
}

fn top(choices: [Choice]) -> List<Choice> {
  best = choices.map(choice => choice.rank).min() else return []
  var kept = List<Choice>()
  for choice in choices {
    if choice.rank == best { kept.push_unique(choice) }
  }

  kept
}

fn View.choices(self) -> List<Choice> {
  if @books.decisions.first_where(one => one.receipt == @receipt.id) is some(decision) {
    listed = @listed(decision, @papers)
    return if is_payable(listed) { [@choice(:decision, listed)] } else { [] }
  }

  if not posted_by(@books, @receipt.id).is_empty() { return [] }
  if @named().any(paper => @is_named_by_another(paper)) { return @by_reference() + @by_payer() }
  @by_reference() + @completions() + @by_payer()
}

// Returns the papers that the decision can take from, with what it can take.
fn View.listed(self, decision: Decision, papers: [Paper]) -> List<Paper> {
  var listed =
    (decision.invoices + decision.credits).flat_map(id => papers.filter(one => one.id == id))
  for edit paper in listed {
    for cap in decision.caps.filter(one => one.id == paper.id) {
      paper.left = min(paper.left, cap.amount - taken(posted_by(@books, decision.receipt), cap.id))
    }
  }

  open(listed)
}

// Steps 2, 3, 5 and 7.
fn View.by_reference(self) -> List<Choice> {
  named = open(@named())
  trusted = @trusted()
  var found = List<Choice>()
  for papers in subsets(named) {
    if not @matches(papers) or @swallows(papers, papers) { continue }
    is_all = papers.size == named.size
      or papers.size == trusted.size and trusted.all(one => papers.has(one))
    step: Step = if not papers.any(paper => @could_be_for(paper.customer)) {
      :other_customer
    } else if not is_all {
      :part_of_reference
    } else if @customers(@receipt).is_empty() {
      :strangers_reference
    } else {
      :reference
    }

    var choice = @choice(step, papers)
    choice.rank.2 = not is_all
    found.push(choice)
  }

  if is_payable(trusted) and not @matches(trusted) {
    found += @oldest_first(
      if @customers(@receipt).is_empty() { :strangers_mismatch } else { :mismatch },
      trusted,
    )
  }

  found
}

// Step 4.
fn View.completions(self) -> List<Choice> {
  trusted = @trusted()
  if trusted.is_empty() or trusted.any(paper => paper.customer != trusted[0].customer) { return [] }

  is_over = @shortfall(trusted) < 0
  pool = @addable(trusted[0].customer).filter(paper => paper.is_invoice == is_over)
  subsets(pool).filter_map(added => {
    papers = trusted + added
    is_allowed = not @customers(@receipt).is_empty() or not is_over and @shortfall(papers) == 0
    if is_allowed and @matches(papers) and not @swallows(papers, added) {
      @choice(:reference_and_more, papers)
    } else {
      none
    }
  })
}

// Steps 6, 8, 9 and 10.
fn View.by_payer(self) -> List<Choice> {
  own_invoices = @named().filter(paper => paper.is_invoice and @could_be_for(paper.customer))
  if not own_invoices.is_empty() and open(own_invoices).is_empty() { return [] }

  var found = List<Choice>()
  for customer in @customers(@receipt) {
    deducted = open(@named()).filter(paper => not paper.is_invoice and paper.customer == customer)
    pool = @guessable(customer)
    for guessed in subsets(pool) {
      papers = deducted + guessed
      if not @matches(papers) or @swallows(papers, guessed) { continue }
      found.push(@choice(guess_step(@shortfall(papers) == 0, guessed.size == 1), papers))
    }

    if @named().any(paper => paper.is_invoice) { continue }
    invoices = pool.filter(paper => paper.is_invoice)
    large = invoices.filter(paper => paper.left >= @receipt.amount)
    for paper in large {
      if not @matches(deducted + [paper]) {
        found += @oldest_first(:payer_alone, deducted + [paper])
      }
    }

    if large.is_empty() and is_payable(invoices) and @shortfall(invoices) <= 0 {
      found.push(@choice(:payer_alone, invoices))
    }
  }

  found
}

table guess_step(is_exact: Bool, is_one: Bool) -> Step {
  true  | true  => :one_exact
  true  | false => :several_exact
  false | true  => :one_less_fee
  false | false => :several_less_fee
}

// Gives each paper in turn the first place among those of its day, and keeps the orders in which
// the money, or the need for credit, runs out on that day.
fn View.oldest_first(self, step: Step, papers: [Paper]) -> List<Choice> {
  is_short = @shortfall(papers) > 0
  queue = papers.filter(paper => paper.is_invoice == is_short)
  others = papers.filter(paper => paper.is_invoice != is_short)
  enough = sum(queue) - @shortfall(papers).abs()
  var orders = List<List<Paper>>()
  for at, paper in queue {
    earlier = queue.filter(one => one.due < paper.due)
    through = queue.filter(one => one.due <= paper.due)
    if sum(earlier) < enough < sum(through) {
      orders.push(earlier + through[at..] + through[earlier.size..at] + queue[through.size..])
    }
  }

  if orders.is_empty() { orders.push(queue) }
  orders.map(order => @choice(step, order + others))
}

fn View.has_installment(self, papers: [Paper]) -> Bool {
  @unapplied.any(other => {
    is_decided = @books.decisions.any(one => one.receipt == other.id)
    payers = @customers(other)
    other.id != @receipt.id
      and other.amount <= @shortfall(papers)
      and papers.any(
        paper => paper.is_invoice
          and @names(other, paper)
          and (is_decided or payers.is_empty() or payers.has(paper.customer))
      )
  })
}

// Returns the later receipts that name the invoice with others, and are those plus the choice's
// fee.
fn View.receipts_with_rest(self, choice: Choice, invoice: Paper) -> List<Receipt> {
  @unapplied.filter(other => {
    theirs = View { ..self, receipt: other }
    decision = @books.decisions.first_where(one => one.receipt == other.id)
    named = if decision is some(one) { @listed(one, @papers) } else { open(theirs.named()) }
    others = named.filter(paper => not choice.papers.any(own => own.id == paper.id))
    invoices = others.filter(paper => paper.is_invoice)
    other.date > @receipt.date
      and invoice.is_invoice
      and named.any(paper => paper.id == invoice.id and min(paper.left, invoice.left) >= choice.fee)
      and (decision is not none or theirs.could_be_for(invoice.customer))
      and not invoices.is_empty()
      and (theirs.shortfall(invoices) == -choice.fee
        or (theirs.shortfall(others) == -choice.fee and is_payable(named)))
  })
}

// Returns the invoices that later receipts could pay the fee on, but for any that the same receipts
// could pay after it.
fn View.papers_for_rest(self, choice: Choice) -> List<Paper> {
  var found = List<Paper>()
  for paper in choice.papers {
    payers = @receipts_with_rest(choice, paper)
    if payers.is_empty() { continue }
    found.retain(
      earlier => choice.step != :decision and @receipts_with_rest(choice, earlier) != payers
    )
    found.push(paper)
  }

  found
}

fn View.with_rest_to_come(self, choice: Choice) -> List<Choice> {
  var orders =
    @papers_for_rest(choice).map(last => choice.papers.filter(paper => paper != last) + [last])
  if orders.is_empty() {
    orders = @oldest_first(choice.step, choice.papers).map(one => one.papers)
  }

  orders.map(papers => Choice { ..choice, papers, fee: 0, waits: choice.step is :several_less_fee })
}

fn View.with_credit_for_fee(self, choice: Choice) -> List<Choice> {
  customer = choice.papers[0].customer
  if not @could_be_for(customer) { return [] }

  is_guess = choice.step is :one_less_fee
  pool = if is_guess { @guessable(customer) } else { @addable(customer) }
  subsets(pool.filter(paper => not paper.is_invoice and not choice.papers.has(paper)))
    .filter(credits => sum(credits) == choice.fee and is_payable(choice.papers + credits))
    .map(
      credits => @choice(
        if is_guess { :several_exact } else { :reference_and_more },
        choice.papers + credits,
      )
    )
}

fn View.choice(self, step: Step, papers: List<Paper>) -> Choice {
  bands = papers.filter(paper => paper.is_invoice).map(paper => {
    days_late = time.days_between(paper.due, @receipt.date)
    if @receipt.date < paper.issued {
      3
    } else if days_late > 7 {
      2
    } else if days_late < -7 {
      1
    } else {
      0
    }
  })

  date_counts = step != :payer_alone or @shortfall(papers) == 0
  band = if date_counts { bands.max() else panic("it has an invoice") } else { 0 }
  guesses = papers.count(paper => not @names(@receipt, paper))
  fee: Money = if @matches(papers) { @shortfall(papers) } else { 0 }
  is_added = guesses > 0 and @named().any(paper => paper.is_invoice)
  Choice {
    step,
    papers,
    fee,
    rank: (Int(step), @shortfall(papers) != 0, false, guesses, band),
    waits: step is :several_less_fee
      or (fee > 0 and is_added)
      or (fee > @receipt.amount and step != :decision),
  }
}

// Returns the choice's lines as (invoice, source, amount), where a source is a credit note's id,
// "payment" or "fee".
pub fn Choice.lines(self, amount: Money) -> List<(Text, Text, Money)> {
  invoices = @papers.filter(paper => paper.is_invoice)
  var needed = sum(invoices) - amount - @fee, sources = List<(Text, Money)>()
  for note in @papers.filter(paper => not paper.is_invoice) {
    sources.push((note.id, max(min(note.left, needed), 0)))
    needed -= note.left
  }

  sources += [("payment", amount), ("fee", @fee)]

  // With the invoices laid end to end, and the sources beside them, each overlap is a line.
  var lines = List<(Text, Text, Money)>()
  for i, paper in invoices {
    for j, (source, size) in sources {
      (invoice_start, source_start) = (sum(invoices[..i]), sources[..j].sum(one => one.1))
      overlap =
        min(invoice_start + paper.left, source_start + size) - max(invoice_start, source_start)
      if overlap > 0 { lines.push((paper.id, source, overlap)) }
    }
  }

  lines
}

// In the generated books, a name is one word that may have a legal form after it.
fn View.customers(self, receipt: Receipt) -> List<Text> {
  var same = Set<Text>(), alike = Set<Text>()
  for paper in @papers {
    rows = @books.payers.filter(row => row.customer == paper.customer)
    for name in rows.map(row => Text(row.payer)) + [paper.customer] {
      if name.equals_no_case_ascii(receipt.payer) { same.add(paper.customer) }
      if is_short_for(name, receipt.payer) or is_short_for(receipt.payer, name) {
        alike.add(paper.customer)
      }
    }
  }

  if same.is_empty() { alike.keys() } else { same.keys() }
}

fn is_short_for(short: Str, name: Str) -> Bool { name.cut(' ').0.equals_no_case_ascii(short) }

// In the generated books, a reference is ids with spaces between.
fn View.names(self, receipt: Receipt, paper: Paper) -> Bool {
  is_new = posted_by(@books, receipt.id).is_empty()
  decision = @books.decisions.first_where(one => one.receipt == receipt.id)
    else return is_new and receipt.reference.words().any(word => word == paper.id)
  if is_new {
    return decision.invoices.has(paper.id) or decision.credits.has(paper.id)
  }

  listed = @listed(decision, papers_of(@books))
  remainders(@books).any(one => one.id == receipt.id)
    and is_payable(listed)
    and listed.any(one => one.id == paper.id)
}

fn View.named(self) -> List<Paper> { @papers.filter(paper => @names(@receipt, paper)) }

fn View.could_be_for(self, customer: Str) -> Bool {
  @customers(@receipt).is_empty() or @customers(@receipt).has(customer)
}

// The named papers that can be paid whatever the amount is.
fn View.trusted(self) -> List<Paper> {
  is_stranger = @customers(@receipt).is_empty()
  invoices = open(@named()).filter(
    paper => paper.is_invoice
      and @could_be_for(paper.customer)
      and not (is_stranger and paper.id.to_int() is not none)
  )
  invoices + open(@named()).filter(note => not note.is_invoice and is_payable(invoices + [note]))
}

fn View.guessable(self, customer: Str) -> List<Paper> {
  open(@papers).filter(
    paper => paper.customer == customer
      and paper.issued <= @receipt.date
      and not @names(@receipt, paper)
  )
}

fn View.addable(self, customer: Str) -> List<Paper> {
  @guessable(customer).filter(paper => not @is_named_by_another(paper))
}

fn View.is_named_by_another(self, paper: Paper) -> Bool {
  @books.receipts.any(other => other.id != @receipt.id and @names(other, paper))
}

fn View.is_guessed_credit(self, paper: Paper) -> Bool {
  not paper.is_invoice and not @names(@receipt, paper)
}

fn View.shortfall(self, papers: [Paper]) -> Money {
  papers.sum(paper => if paper.is_invoice { paper.left } else { -paper.left }) - @receipt.amount
}

fn View.matches(self, papers: [Paper]) -> Bool {
  0 <= @shortfall(papers) <= @allowance and is_payable(papers)
}

fn View.swallows(self, papers: [Paper], optional: [Paper]) -> Bool {
  optional.any(paper => paper.is_invoice and paper.left <= @shortfall(papers))
}

fn is_payable(papers: [Paper]) -> Bool {
  papers.any(paper => paper.is_invoice)
    and papers.all(note => note.is_invoice or papers.all(paper => paper.customer == note.customer))
}

fn open(papers: [Paper]) -> List<Paper> { papers.filter(paper => paper.left > 0) }

fn sum(papers: [Paper]) -> Money { papers.sum(paper => paper.left) }

// Leaves out the empty one.
fn subsets(papers: [Paper]) -> List<List<Paper>> {
  var found = List<List<Paper>>()
  for paper in papers { found += found.map(subset => subset + [paper]) + [[paper]] }
  found
}
