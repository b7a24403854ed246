// Refuses books whose amounts are too large to add up.
import ./records { Amount, Books, Money, Settings, has_countable_total }

pub data TotalTooLarge {}

TotalTooLarge is Shown {
  fn text(self) -> Text { "the amounts add up to more than can be counted" }
}

// Once the total is known to fit, no sum of some of the amounts can overflow.
pub fn check_total(books: Books, settings: Settings) {
  claim succeeds == has_countable_total(books, settings)

  var total: Money = settings.fee_allowance
  total = add_up(total, books.invoices.map(invoice => invoice.amount))
  total = add_up(total, books.receipts.map(receipt => receipt.amount))
  _ = add_up(total, books.credits.map(credit => credit.amount))
}

fn add_up(start: Money, amounts: [Amount]) -> Money {
  spec cents = start.units + amounts.sum(amount => amount.units)

  claim if cents < 1 << 63 { succeeds and result.units == cents } else { fails }

  var total = start
  for amount in amounts { total = total.checked_add(amount) else fail TotalTooLarge {} }
  total
}
