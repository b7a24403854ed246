// Keeps what unresolved receipts might need from being given to others, so that a person can still
// choose any of the allocations that they're shown.
import ./allocation
import ./ledger { Ledger, cents_taken }
import ./outcome { Rival, totals_taken }
import ./records { DocumentKey, Entry, Money }

// The most that one receipt could take from each document, whichever of its options is chosen.
pub type Demands { amounts: Map<DocumentKey, Money> = Map() }
  claim every _, amount in @amounts { amount >= 0 }

pub spec fn Demands.cents(self, key: DocumentKey) -> Int { @amounts.get(key)?.units else 0 }

pub spec fn Demands.cover(self, entries: [Entry]) -> Bool {
  every key: DocumentKey { cents_taken(entries, key.0, key.1) <= @cents(key) }
}

pub spec fn Demands.fit_in(self, ledger: Ledger) -> Bool {
  every id, account in ledger.invoices { @cents((:invoice, id)) <= account.unpaid.units }
    and every id, account in ledger.credits { @cents((:credit, id)) <= account.remaining.units }
}

pub fn Demands.new() -> Demands { Demands {} }

pub fn Demands.add_option(edit self, entries: [Entry]) {
  claim @cover(entries) and every key: DocumentKey { (old self).cents(key) <= @cents(key) }

  @include(Demands { amounts: totals_taken(entries) })
}

// Makes room for the options of `other` too.
pub fn Demands.include(edit self, other: Demands) {
  claim every key: DocumentKey { @cents(key) == max((old self).cents(key), other.cents(key)) }

  for key, amount in other.amounts {
    edit most = @amounts.get_or_insert(key, 0)
    most = max(most, amount)
  }
}

pub type Holds {
  // Any number of receipts can ask for the same document, so this may not fit in a Money.
  held_cents: Map<DocumentKey, i128> = Map(),
  // Two unresolved receipts for each document are enough to name a rival for any receipt.
  holders: Map<DocumentKey, List<Text>> = Map(),
}

pub spec fn Holds.cents(self, key: DocumentKey) -> Int { @held_cents.get(key) else 0 }

pub fn Holds.new() -> Holds { Holds {} }

pub fn Holds.hold(edit self, demands: Demands) {
  claim every key: DocumentKey { @cents(key) == (old self).cents(key) + demands.cents(key) }

  for key, amount in demands.amounts { @held_cents.get_or_insert(key, 0) += amount.units }
}

pub fn Holds.release(edit self, demands: Demands) {
  claim every key: DocumentKey { @cents(key) == (old self).cents(key) - demands.cents(key) }

  for key, amount in demands.amounts { @held_cents.get_or_insert(key, 0) -= amount.units }
}

// Says whether these demands, which are held, can be met along with all the others.
pub fn Holds.can_meet(self, demands: Demands, ledger: Ledger) -> Bool {
  claim if result and every key: DocumentKey { demands.cents(key) <= @cents(key) } {
    demands.fit_in(ledger)
  }

  not demands.amounts.any((key, _) => @is_oversubscribed(key, ledger))
}

pub fn Holds.mark_unresolved(edit self, receipt: Str, demands: Demands) {
  claim every key: DocumentKey { @cents(key) == (old self).cents(key) }

  for key, _ in demands.amounts {
    edit holders = @holders.get_or_insert(key, [])
    if holders.size < 2 { holders.push(receipt) }
  }
}

// Names another unresolved receipt for each document that can't meet all that is asked of it.
pub fn Holds.rivals(self, receipt: Str, demands: Demands, ledger: Ledger) -> List<Rival> {
  var rivals = List<Rival>()
  for key, _ in demands.amounts {
    if not @is_oversubscribed(key, ledger) { continue }
    other = @holders.get(key)?.first_where(holder => holder != receipt)
      else panic("one receipt alone takes only what is open")
    rivals.push(Rival { receipt: other, kind: key.0, document: key.1 })
  }

  rivals
}

fn Holds.is_oversubscribed(self, key: DocumentKey, ledger: Ledger) -> Bool {
  @held_cents.get(key) is some(cents) and cents > allocation.balance(ledger, key.0, key.1).units
}
