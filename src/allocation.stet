// Divides a receipt among invoices and credit notes that have already been chosen.
import ./catalog { Document }
import ./ledger { Entry, Ledger, Source }
import ./records { Amount, Balance, DocumentKind, Money, Receipt }

// A document with something left on it.
pub data OpenItem { document: Frozen<Document>, balance: Amount }

pub fn OpenItem.is_invoice(self) -> Bool { @document.kind is :invoice }

// How much the item adds to what the customer has to send.
pub fn OpenItem.net(self) -> Money {
  if @is_invoice() { @balance } else { -@balance }
}

pub fn balance(ledger: Ledger, kind: DocumentKind, id: Str) -> Balance {
  found = match kind {
    :invoice => ledger.invoices.get(id)?.unpaid
    :credit => ledger.credits.get(id)?.remaining
  }

  found else panic("every document has an account")
}

pub fn has_one_customer(items: [OpenItem]) -> Bool {
  first = items.first() else return false
  items.all(item => item.document.customer == first.document.customer)
}

// One receipt may pay the invoices of several customers, but then it can't use any credit.
pub fn can_go_together(items: [OpenItem]) -> Bool {
  invoice_count = items.count(item => item.is_invoice())
  invoice_count > 0 and (invoice_count == items.size or has_one_customer(items))
}

pub fn total(items: [OpenItem], kind: DocumentKind) -> Money {
  items.sum(item => if item.document.kind == kind { item.balance } else { 0 })
}

// Returns what the receipt lacks to settle the items. It's negative if there's more than enough.
pub fn shortfall(receipt: Receipt, items: [OpenItem]) -> Money {
  items.sum(item => item.net()) - receipt.amount
}

// Pays the invoices in the order given. A credit note is used only for what the receipt's money and
// the fee don't cover, so none is spent while money is left over.
pub fn entries(receipt: Receipt, items: [OpenItem], fee: Balance) -> List<Entry> {
  var funds = List<(Source, Money)>()
  var uncovered = total(items, :invoice) - receipt.amount - fee
  for item in items {
    if item.is_invoice() or uncovered <= 0 { continue }
    used = min(item.balance, uncovered)
    funds.push((:credit(item.document.id), used))
    uncovered -= used
  }

  funds.push((:payment, receipt.amount))
  funds.push((:fee, fee))

  var lines = List<Entry>()
  for item in items {
    if not item.is_invoice() { continue }
    var unpaid: Money = item.balance
    for edit fund in funds {
      amount = Amount.of(min(unpaid, fund.1)) else continue
      lines.push(Entry { receipt: receipt.id, invoice: item.document.id, source: fund.0, amount })
      unpaid -= amount
      fund.1 -= amount
    }
  }

  lines
}

// Puts the items in the order to use them when the amounts don't match, which is oldest first.
// Nothing favors one of several that are due on the day where the money runs out, so this returns
// one order for each of them, in which it goes first. The items have to be in order of due date.
pub fn oldest_first_orders(receipt: Receipt, items: [OpenItem]) -> List<List<OpenItem>> {
  invoices = items.filter(item => item.is_invoice())
  credits = items.filter(item => not item.is_invoice())
  if shortfall(receipt, items) > 0 {
    orders_to_fill(invoices, receipt.amount + total(items, :credit)).map(order => order + credits)
  } else {
    orders_to_fill(credits, total(items, :invoice) - receipt.amount).map(order => invoices + order)
  }
}

fn orders_to_fill(items: [OpenItem], amount: Money) -> List<List<OpenItem>> {
  var left = amount, start = 0
  for same_day in items.chunks_by(item => item.document.due) {
    day_total: Money = same_day.sum(item => item.balance)
    if 0 < left < day_total {
      return List.filled_by(same_day.size, first => {
        items[..start] + same_day[first..] + same_day[..first] + items[start + same_day.size..]
      })
    }

    left -= day_total
    start += same_day.size
  }

  [copy items]
}
