import ../matcher { settle }
import ./examples { show }
import ./samples { invoice, receipt }

test "amounts too large to add up are refused" {
  huge: Money = 90_000_000_000_000_000
  books = Books { invoices: [invoice("A1", huge), invoice("A2", huge)] }
  expect settle(books) fails TotalTooLarge {}
}

test "a total of one cent under 2^63 is accepted, and the allowance counts toward it" {
  books = Books {
    invoices: [invoice("A1", Money.units(Int.max_value() - 100))],
    receipts: [receipt("R", 1, "A1")],
  }

  expect show(settle(books).outcome("R")) == "A1 payment 1.00"
  expect settle(books, Settings { fee_allowance: 0.01 }) fails TotalTooLarge {}
}
