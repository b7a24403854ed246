// Recognizes the dates and amounts in a reference, whose digits could be mistaken for ids.
import ./words { Word }

// Says of each word whether it's a later part of a date or an amount, as the 01 of 2027-01 is.
pub fn continuations(text: [Word]) -> List<Bool> {
  var continues = List.filled(text.size, false)
  for mark in ["-", "/", "."] { flag(edit continues, text, [mark], is_date) }
  flag(edit continues, text, [".", ","], is_amount)
  continues
}

// Tries each run of numbers that have one of the marks between them.
fn flag(edit continues: List<Bool>, text: [Word], marks: [Str], is_figure: fn([Word]) -> Bool) {
  var start = 0
  for end in 1..=text.size {
    if text.get(end) is some(next)
        and marks.has(next.gap)
        and words.is_number(next.text)
        and words.is_number(text[end - 1].text) {
      continue
    }

    if is_figure(text[start..end]) {
      for at in start + 1..end { continues[at] = true }
    }

    start = end
  }
}

fn is_date(numbers: [Word]) -> Bool {
  match numbers {
    [a, b] => is_year_and_month(a.text, b.text) or is_year_and_month(b.text, a.text)
    [a, b, c] if is_year(a.text) => are_day_and_month(b.text, c.text)
    [a, b, c] => are_day_and_month(a.text, b.text) and (is_year(c.text) or c.text.size == 2)
    else => false
  }
}

fn is_year(number: Str) -> Bool { number.size == 4 and number.to_int() is some(1900..=2099) }

// With a single digit, INV-2027/1 is more likely an invoice's first installment.
fn is_year_and_month(year: Str, month: Str) -> Bool {
  is_year(year) and month.size == 2 and is_up_to(month, 12)
}

// They may come in either order.
fn are_day_and_month(a: Str, b: Str) -> Bool {
  (is_up_to(a, 31) and is_up_to(b, 12)) or (is_up_to(a, 12) and is_up_to(b, 31))
}

fn is_up_to(number: Str, most: Int) -> Bool {
  number.size <= 2 and number.to_int() is some(value) and 1 <= value <= most
}

// It has to have cents, since 101,102 is more likely a list of ids, and so is 41,42.
fn is_amount(numbers: [Word]) -> Bool {
  if numbers.size < 2 { return false }
  (first, cents) = (numbers[0], numbers[numbers.size - 1])
  thousands = numbers[1..numbers.size - 1]
  if cents.text.size != 2 { return false }
  if thousands.is_empty() { return cents.gap == "." or first.text.size > 2 }
  first.text.size <= 3 and thousands.all(group => group.text.size == 3 and group.gap != cents.gap)
}
