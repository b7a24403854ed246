// Why entries that fit together can be posted one at a time. None of this is run.
part of ledger

// Each balance is what it was before, less what the entries take from it.
spec fn Ledger.has_balances_after(self, before: Ledger, entries: [Entry]) -> Bool {
  every id, account in @invoices {
    before.invoices.get(id) is some(was)
      and account.unpaid.units == was.unpaid.units - cents_taken(entries, :invoice, id)
  }
    and every id, account in @credits {
      before.credits.get(id) is some(was)
        and account.remaining.units == was.remaining.units - cents_taken(entries, :credit, id)
    }
    and every id, account in @receipts {
      before.receipts.get(id) is some(was)
        and account.remaining.units == was.remaining.units - cents_paid(entries, id, :payment)
        and account.posted == was.posted
        and account.fees.units == was.fees.units + cents_paid(entries, id, :fee)
    }
}

proof fn split_off_first(entries: [Entry]) {
  require entries.size > 0

  claim every kind: DocumentKind {
    every id: Text {
      cents_taken(entries, kind, id)
          == cents_taken([entries[0]], kind, id) + cents_taken(entries[1..], kind, id)
        and cents_taken(entries[1..], kind, id) >= 0
    }
  }

  claim every source: Source {
    every id: Text {
      cents_paid(entries, id, source)
          == cents_paid([entries[0]], id, source) + cents_paid(entries[1..], id, source)
        and cents_paid(entries[1..], id, source) >= 0
    }
  }
}

proof fn Ledger.has_room_for_first(self, entries: [Entry]) {
  require entries.size > 0, @has_room_for(entries)

  claim @has_room_for([entries[0]])

  split_off_first(entries)
}

proof fn Ledger.has_room_for_rest(self, before: Ledger, entries: [Entry]) {
  require entries.size > 0, before.has_room_for(entries)
  require @has_same_terms(before), @has_balances_after(before, [entries[0]])

  claim @has_room_for(entries[1..])

  split_off_first(entries)
}

// A receipt with no new entry has all that it had when the run began.
pub proof fn Ledger.is_untouched(self, receipt: Text) {
  require every entry in @entries { entry.receipt != receipt }

  claim if @receipts.get(receipt) is some(account) {
    account.remaining == account.opening
      and account.fee_room(@fee_allowance) == account.allowance(@fee_allowance)
  }

  prove if @receipts.get(receipt) is some(account) and not account.is_posted() {
    every posting in @posted { posting.entry.receipt != receipt }
  }
}
