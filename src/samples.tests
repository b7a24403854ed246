// Short ways to write records in tests. Days are counted from 1 January 2027.
import time { Date }
import ./records { Amount, CreditNote, Invoice, Receipt }

pub fn day(number: Int) -> Date {
  Date.of(2027, 1, 1)?.plus_days(number) else panic("the tests use days near 2027")
}

// Invoices are issued 30 days before they are due.
pub fn invoice(id: Str, amount: Amount, customer: Str = "Acme", due: Int = 30) -> Invoice {
  Invoice { id, customer, issued: day(due - 30), due: day(due), amount }
}

pub fn receipt(
  id: Str,
  amount: Amount,
  reference: Str = "",
  payer: Str = "Acme",
  on: Int = 30,
) -> Receipt {
  Receipt { id, payer, reference, date: day(on), amount }
}

pub fn credit(id: Str, amount: Amount, customer: Str = "Acme", issued: Int = 0) -> CreditNote {
  CreditNote { id, customer, issued: day(issued), amount }
}
