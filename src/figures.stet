// Recognizes the dates and amounts in a reference, whose digits could be mistaken for ids.
import ./words { Word }

const date_marks: List<Text> = ["-", "/", "."]
const amount_marks: List<Text> = [".", ","]

const months: List<Text> = [
  "january", "february", "march", "april", "may", "june", "july", "august", "september", "october",
  "november", "december",
]

// Says of each word whether it's a later part of a date or an amount, as the 01 of 2027-01 is.
pub fn continuations(text: [Word]) -> List<Bool> {
  var continues = List.filled(text.size, false)
  for mark in date_marks { flag(edit continues, text, [mark], is_date) }
  flag(edit continues, text, amount_marks, is_amount)
  continues
}

// Tries each run of numbers that have one of the marks between them.
fn flag(edit continues: List<Bool>, text: [Word], marks: [Text], is_figure: fn([Word]) -> Bool) {
  var start = 0
  while start < text.size {
    end = start + run_size(text[start..], marks)
    if is_figure(text[start..end]) {
      for at in start + 1..end { continues[at] = true }
    }

    start = end
  }
}

// Counts the first word, and the numbers that the marks join to it.
fn run_size(text: [Word], marks: [Text]) -> Size {
  for at in 1..text.size {
    is_joined = marks.has(text[at].gap)
      and words.is_number(text[at].text)
      and words.is_number(text[at - 1].text)
    if not is_joined { return at }
  }

  text.size
}

// Counts the words of the date or the amount that the text begins with, if it begins with one.
pub fn leading_size(text: [Word]) -> Size? {
  if text is [day, month, ..] and is_up_to(day.text, 31) and is_month(month.text) { return 2 }
  for mark in date_marks {
    size = run_size(text, [mark])
    if is_date(text[..size]) { return size }
  }

  size = run_size(text, amount_marks)
  if is_amount(text[..size]) { size } else { none }
}

// Says whether the words end with a month's name and a year of this century. The day may come
// between them, as in January 7th, 2027.
pub fn ends_with_month_and_year(text: [Text]) -> Bool {
  [.., year] = text else return false
  if not is_year(year) or not year.starts_with("20") { return false }
  match text[..text.size - 1] {
    [.., month] if is_month(month) => true
    [.., month, day] if is_month(month) => is_up_to(day, 31)
    [.., month, day, "st" | "nd" | "rd" | "th"] => is_month(month) and is_up_to(day, 31)
    else => false
  }
}

fn is_month(word: Str) -> Bool { months.any(name => word == name or word == name[..3]) }

fn is_date(numbers: [Word]) -> Bool {
  match numbers {
    [a, b] => is_year_and_month(a.text, b.text) or is_year_and_month(b.text, a.text)
    [a, b, c] if is_year(a.text) => are_day_and_month(b.text, c.text)
    [a, b, c] => are_day_and_month(a.text, b.text) and (is_year(c.text) or c.text.size == 2)
    else => false
  }
}

fn is_year(number: Str) -> Bool { number.size == 4 and number.to_int() is some(1900..=2099) }

// With a single digit, INV-2027/1 is more likely an invoice's first installment.
fn is_year_and_month(year: Str, month: Str) -> Bool {
  is_year(year) and month.size == 2 and is_up_to(month, 12)
}

// They may come in either order.
fn are_day_and_month(a: Str, b: Str) -> Bool {
  (is_up_to(a, 31) and is_up_to(b, 12)) or (is_up_to(a, 12) and is_up_to(b, 31))
}

fn is_up_to(number: Str, most: Int) -> Bool {
  number.size <= 2 and number.to_int() is some(value) and 1 <= value <= most
}

// It has to have cents, since 101,102 is more likely a list of ids, and so is 41,42.
fn is_amount(numbers: [Word]) -> Bool {
  if numbers.size < 2 { return false }
  (first, cents) = (numbers[0], numbers[numbers.size - 1])
  thousands = numbers[1..numbers.size - 1]
  if cents.text.size != 2 { return false }
  if thousands.is_empty() { return cents.gap == "." or first.text.size > 2 }
  first.text.size <= 3 and thousands.all(group => group.text.size == 3 and group.gap != cents.gap)
}
