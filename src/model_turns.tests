// The turns between receipts for the plain matcher in model.tests, written from README.md.
import ./model { Choice, Paper, Step, View }
import ./records { Books, Money, Receipt }

pub type Status = applied | tied | contested | unconfirmed | unmatched | posted

// What became of a receipt, and the lines of each of its options, sorted.
pub data Ending { status: Status, options: List<List<(Text, Text, Money)>> = [] }

type Turn { receipt: Receipt, choices: List<Choice> }

type State { papers: List<Paper>, unresolved: List<Turn> = [], endings: Map<Text, Ending> = Map() }

// Returns each receipt's ending, by its id.
pub fn settle(books: Books, allowance: Money) -> Map<Text, Ending> {
  var state = State { papers: model.papers_of(books) }
  for step in Step.all { state.take_turns(books, allowance, step) }
  for _ in books.receipts { state.take_turns(books, allowance, :payer_alone) }
  for receipt in books.receipts {
    is_new = model.posted_by(books, receipt.id).is_empty()
    _ = state.endings.get_or_insert(receipt.id, Ending {
      status: if is_new { :unmatched } else { :posted },
    })
  }

  state.endings
}

fn State.take_turns(edit self, books: Books, allowance: Money, step: Step) {
  receipts = model.remainders(books)
  for day in Set.of(books.receipts.map(one => one.date)).keys().sorted() {
    unapplied = receipts.filter(one => @endings.get(one.id)?.status != :applied)
    var turns = List<Turn>()
    for receipt in receipts {
      if receipt.date != day or @endings.has(receipt.id) { continue }
      most: Money = if model.posted_by(books, receipt.id).is_empty() { allowance } else { 0 }
      choices = View { books, papers: @papers, unapplied, receipt, allowance: most }.best()
      if choices.any(choice => Int(choice.step) <= Int(step)) {
        turns.push(Turn { receipt, choices })
      }
    }

    // Every status is settled before any of the day's money moves.
    rivals = @unresolved + turns
    scarce = @papers.filter(paper => rivals.sum(turn => turn.most_of(paper)) > paper.left)
    for turn in turns { @end(turn, turn.status(scarce)) }
  }
}

fn Turn.status(self, scarce: [Paper]) -> Status {
  [only] = @choices else return :tied
  if only.waits { return :unconfirmed }
  if scarce.any(paper => @most_of(paper) > 0) { :contested } else { :applied }
}

fn State.end(edit self, turn: Turn, status: Status) {
  options = turn.choices.map(choice => choice.lines(turn.receipt.amount)).sorted()
  @endings[turn.receipt.id] = Ending { status, options }
  if status != :applied { return @unresolved.push(turn) }
  for edit paper in @papers { paper.left -= turn.most_of(paper) }
}

// The most that the receipt would take from the paper, whichever choice is made.
fn Turn.most_of(self, paper: Paper) -> Money {
  taken = @choices.map(choice => {
    choice.lines(@receipt.amount)
      .sum(((invoice, source, amount)) => if paper.id == invoice or paper.id == source {
        amount
      } else {
        0
      })
  })

  taken.max() else panic("a turn has a choice")
}
