// Looks for a better explanation of a shortfall, before it's written off as a bank fee.
part of search

// Says whether another receipt, none of which has been applied, could pay what this one lacks.
fn Search.awaits_installment(self, items: [OpenItem]) -> Bool {
  shortfall = allocation.shortfall(@receipt, items)
  items.any(
    item => item.is_invoice()
      and @catalog.installments_up_to(item.document.id, shortfall).any(
        other => other.receipt != @receipt.id and @ledger.receipts.get(other.receipt)?.applied == 0
      )
  )
}

fn Search.without_allowance(self) -> Search {
  Search { ..self, settings: Settings { ..@settings, fee_allowance: 0 } }
}
