// Divides a receipt among invoices and credit notes that have already been chosen.
import ./catalog { Document }
import ./ledger { Ledger, cents_from }
import ./records { Amount, Balance, DocumentKind, Entry, Money, Receipt, Source }

// A document with something left on it.
pub data OpenItem { document: Frozen<Document>, balance: Amount }

pub fn OpenItem.is_invoice(self) -> Bool { @document.kind is :invoice }

// How much the item adds to what the customer has to send.
pub fn OpenItem.net(self) -> Money {
  if @is_invoice() { @balance } else { -@balance }
}

pub fn balance(ledger: Ledger, kind: DocumentKind, id: Str) -> Balance {
  found = match kind {
    :invoice => ledger.invoices.get(id)?.unpaid
    :credit => ledger.credits.get(id)?.remaining
  }

  found else panic("every document has an account")
}

pub fn has_one_customer(items: [OpenItem]) -> Bool {
  first = items.first() else return false
  items.all(item => item.document.customer == first.document.customer)
}

pub spec fn go_together(items: [OpenItem]) -> Bool {
  items.any(item => item.document.kind is :invoice) and every note in items {
    if note.document.kind is :credit {
      every item in items { item.document.customer == note.document.customer }
    }
  }
}

// One receipt may pay the invoices of several customers, but then it can't use any credit.
pub fn can_go_together(items: [OpenItem]) -> Bool {
  claim result == go_together(items)

  invoice_count = items.count(item => item.is_invoice())
  invoice_count > 0 and (invoice_count == items.size or has_one_customer(items))
}

pub fn total(items: [OpenItem], kind: DocumentKind) -> Money {
  claim result.units == cents_of(items, kind)

  items.sum(item => if item.document.kind == kind { item.balance } else { 0 })
}

// Returns what the receipt lacks to settle the items. It's negative if there's more than enough.
pub fn shortfall(receipt: Receipt, items: [OpenItem]) -> Money {
  claim result.units == cents_short(receipt, items)

  items.sum(item => item.net()) - receipt.amount
}

pub spec fn has_item(items: [OpenItem], kind: DocumentKind, id: Text) -> Bool {
  items.any(item => item.document.kind == kind and item.document.id == id)
}

pub spec fn cents_of(items: [OpenItem], kind: DocumentKind) -> Int {
  items.sum(item => if item.document.kind == kind { item.balance.units } else { 0 })
}

pub spec fn cents_short(receipt: Receipt, items: [OpenItem]) -> Int {
  cents_of(items, :invoice) - cents_of(items, :credit) - receipt.amount.units
}

// The entries are this receipt's, and touch nothing but the items.
pub spec fn stay_within(entries: [Entry], receipt: Receipt, items: [OpenItem]) -> Bool {
  every entry in entries {
    entry.receipt == receipt.id
      and has_item(items, :invoice, entry.invoice)
      and if entry.source is :credit(id) { has_item(items, :credit, id) }
  }
}

// Each of the items has an entry.
pub spec fn use_all(entries: [Entry], items: [OpenItem]) -> Bool {
  every item in items {
    if item.document.kind is :invoice {
      entries.any(entry => entry.invoice == item.document.id)
    } else {
      entries.any(entry => entry.source == :credit(item.document.id))
    }
  }
}

// Pays the invoices in the order given. A credit note is used only for what the receipt's money and
// the fee don't cover, so none is spent while money is left over.
pub fn entries(receipt: Receipt, items: [OpenItem], fee: Balance) -> List<Entry> {
  spec is_exact = fee.units == cents_short(receipt, items)

  claim stay_within(result, receipt, items)
  claim cents_from(result, :payment) <= receipt.amount.units
    and cents_from(result, :fee) <= fee.units
  claim if is_exact {
    cents_from(result, :fee) == fee.units and use_all(result, items)
  }

  var funds = funds_for(receipt, items, fee), lines = List<Entry>()
  spec at_first = funds
  for at, item in items {
    invariant stay_within(lines, receipt, items) and come_from(funds, items)
    invariant every source: Source {
      cents_from(lines, source) + cents_in(funds, source) == cents_in(at_first, source)
    }

    invariant if is_exact { all_cents_in(funds) == cents_of(items[at..], :invoice) }
    invariant if is_exact {
      every done in items[..at] {
        if done.document.kind is :invoice { lines.any(line => line.invoice == done.document.id) }
      }
    }

    if item.is_invoice() { pay(receipt.id, item, edit funds, edit lines) }
  }

  proof if is_exact {
    prove every source: Source { cents_in(funds, source) == 0 }
    prove every item in items {
      if item.document.kind is :credit { cents_from(lines, :credit(item.document.id)) > 0 }
    }
  }

  lines
}

// What is left to pay with from one source.
type Fund { source: Source, left: Balance }

spec fn cents_in(funds: [Fund], source: Source) -> Int {
  funds.sum(fund => if fund.source == source { fund.left.units } else { 0 })
}

spec fn all_cents_in(funds: [Fund]) -> Int { funds.sum(fund => fund.left.units) }

spec fn come_from(funds: [Fund], items: [OpenItem]) -> Bool {
  every fund in funds {
    if fund.source is :credit(id) { has_item(items, :credit, id) }
  }
}

fn funds_for(receipt: Receipt, items: [OpenItem], fee: Balance) -> List<Fund> {
  spec is_exact = fee.units == cents_short(receipt, items)

  claim come_from(result, items)
  claim cents_in(result, :payment) == receipt.amount.units and cents_in(result, :fee) == fee.units
  claim if is_exact {
    all_cents_in(result) == cents_of(items, :invoice) and every item in items {
      if item.document.kind is :credit { cents_in(result, :credit(item.document.id)) > 0 }
    }
  }

  var funds = List<Fund>(), uncovered = total(items, :invoice) - receipt.amount - fee
  for at, item in items {
    invariant come_from(funds, items)
      and cents_in(funds, :payment) == 0
      and cents_in(funds, :fee) == 0
    invariant if is_exact {
      uncovered.units == cents_of(items[at..], :credit)
        and all_cents_in(funds) == cents_of(items[..at], :credit)
        and every done in items[..at] {
          if done.document.kind is :credit { cents_in(funds, :credit(done.document.id)) > 0 }
        }
    }

    if item.is_invoice() or uncovered <= 0 { continue }
    used = min(item.balance, uncovered)
    funds.push(Fund { source: :credit(item.document.id), left: used })
    uncovered -= used
  }

  funds.push(Fund { source: :payment, left: receipt.amount })
  funds.push(Fund { source: :fee, left: fee })
  funds
}

// Pays as much of one invoice as the funds allow, taking from the first of them first.
fn pay(receipt: Str, item: OpenItem, edit funds: List<Fund>, edit lines: List<Entry>) {
  claim funds.size == (old funds).size
    and every i in 0..funds.size { funds[i].source == (old funds)[i].source }
  claim (old lines).is_prefix_of(lines)
  claim every i in (old lines).size..lines.size {
    lines[i].receipt == receipt
      and lines[i].invoice == item.document.id
      and (old funds).any(fund => fund.source == lines[i].source)
  }

  claim every source: Source {
    cents_from(lines, source) + cents_in(funds, source)
      == cents_from(old lines, source) + cents_in(old funds, source)
  }

  claim if all_cents_in(old funds) >= item.balance.units {
    all_cents_in(funds) == all_cents_in(old funds) - item.balance.units
      and lines.size > (old lines).size
  }

  var unpaid: Money = item.balance
  for at in 0..funds.size {
    invariant unpaid >= 0
      and all_cents_in(funds) - unpaid.units == all_cents_in(old funds) - item.balance.units
    invariant unpaid == 0 or every i in 0..at { funds[i].left == 0 }
    invariant unpaid == item.balance or lines.size > (old lines).size

    amount = Amount.of(min(unpaid, funds[at].left)) else continue
    lines.push(Entry { receipt, invoice: item.document.id, source: funds[at].source, amount })
    unpaid -= amount
    funds[at].left -= amount
  }
}

// Puts the items in the order to use them when the amounts don't match, which is oldest first.
// Nothing favors one of several that are due on the day where the money runs out, so this returns
// one order for each of them, in which it goes first. The items have to be in order of due date.
pub fn oldest_first_orders(receipt: Receipt, items: [OpenItem]) -> List<List<OpenItem>> {
  claim every order in result { is_permutation(order, items) }

  invoices = items.filter(item => item.is_invoice())
  credits = items.filter(item => not item.is_invoice())
  if shortfall(receipt, items) > 0 {
    orders_to_fill(invoices, receipt.amount + total(items, :credit)).map(order => order + credits)
  } else {
    orders_to_fill(credits, total(items, :invoice) - receipt.amount).map(order => invoices + order)
  }
}

fn orders_to_fill(items: [OpenItem], amount: Money) -> List<List<OpenItem>> {
  claim every order in result { is_permutation(order, items) }

  var left = amount, start = 0
  for same_day in items.chunks_by(item => item.document.due) {
    day_total: Money = same_day.sum(item => item.balance)
    if 0 < left < day_total {
      end = start + same_day.size
      return List.filled_by(same_day.size, first => rotated(items, start, start + first, end))
    }

    left -= day_total
    start += same_day.size
  }

  [copy items]
}

// Moves the items from `start` to `first` so that they come just before `end`.
fn rotated(items: [OpenItem], start: Int, first: Int, end: Int) -> List<OpenItem> {
  claim is_permutation(result, items)

  items[..start] + items[first..end] + items[start..first] + items[end..]
}
