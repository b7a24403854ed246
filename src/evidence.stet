// What speaks for an allocation, and how one allocation's evidence ranks against another's.
import time { Date }

pub table Payer  | phrase: Str {
  customer       | "the payer is the customer"
  listed         | "the payer is listed for the customer"
  unknown        | "the payer isn't recognized"
  other_customer | "the payer is another customer"
}

pub table Reference | phrase: Str {
  overruled         | "a person chose this"
  names_these       | "the reference names what is paid"
  names_more        | "the reference names this and more"
  names_part        | "the reference names part of this"
  names_none        | "the reference names none of the invoices"
}

pub table Fit  | matches: Bool | phrase: Str {
  exact        | true          | "the amount is exact"
  less_fee     | true          | "the amount is short by a fee within the allowance"
  rest_to_come | true          | "the amount is short by what a later receipt may pay"
  part_payment | false         | "the amount pays part of what is owed"
  overpayment  | false         | "the amount is more than is owed"
  credit_left  | false         | "the amount leaves some credit unused"
}

// These are broad bands, best first, so that a day's difference seldom decides between invoices.
pub table Timing | phrase: Str {
  near_due       | "it came within a week of the due date"
  within_terms   | "it came before the due date"
  late           | "it came late"
  early          | "it came before the invoice was issued"
}

const near_due_days = 7

pub fn timing(received: Date, issued: Date, due: Date) -> Timing {
  if received < issued { return :early }
  days_late = time.days_between(due, received)
  if days_late.abs() <= near_due_days {
    :near_due
  } else if days_late < 0 {
    :within_terms
  } else {
    :late
  }
}

// Why an allocation can't be taken at its strength.
pub table Doubt | phrase: Str {
  bare_number   | "the reference gives only a number, which may not mean an invoice"
  search_limit  | "the search limit may hide a match that is as good or better"
}

pub data Evidence {
  payer: Payer,
  reference: Reference,
  fit: Fit,
  timing: Timing,  // With several invoices, this is the worst of theirs.
  guesses: Size,   // How many of the invoices and credit notes the reference doesn't name.
  doubt: Doubt? = none,
  adds_to_reference: Bool = false,  // There are guesses, though the reference names invoices.
  has_outsize_fee: Bool = false,    // Nobody decided on the fee, and it's larger than the receipt.
}

// Strongest first. All receipts get their turn at one strength before any gets a turn at the next.
pub type Strength =
  | decided
  | named_and_matching
  | stranger_named_and_matching
  | some_named_and_matching
  | partly_named_and_matching
  | named
  | stranger_named
  | one_exact
  | other_customer_named_and_matching
  | several_exact
  | one_less_fee
  | several_less_fee
  | payer_only

pub fn Strength.is_at_least(self, other: Strength) -> Bool { Int(self) <= Int(other) }

table strength_of(payer: Payer, reference: Reference, fit: Fit, is_one_guess: Bool) -> Strength {
  _                                | :overruled  | _                   | _     => :decided
  _                                | :names_none | :exact              | true  => :one_exact
  _                                | :names_none | :exact              | false => :several_exact
  _                                | :names_none | :less_fee           | true  => :one_less_fee
  _                                | :names_none | :less_fee           | false => :several_less_fee
  _                                | :names_none | _                   | _     => :payer_only
  _                                | :names_part | _                   | _     => :partly_named_and_matching
  :customer or :listed or :unknown | :names_more | _                   | _     => :some_named_and_matching
  :customer or :listed             | _           | :exact or :less_fee | _     => :named_and_matching
  :customer or :listed             | _           | _                   | _     => :named
  :unknown                         | _           | :exact or :less_fee | _     => :stranger_named_and_matching
  :unknown                         | _           | _                   | _     => :stranger_named
  :other_customer                  | _           | _                   | _     => :other_customer_named_and_matching
}

// A receipt that leaves its shortfall to a later one keeps the turn that it had with a fee.
// Otherwise the later one could go first, and take the whole invoice.
pub fn Evidence.strength(self) -> Strength {
  fit: Fit = if @fit is :rest_to_come { :less_fee } else { @fit }
  strength_of(@payer, @reference, fit, @guesses == 1)
}

// A round sum is often within a fee of some combination, and the records can't tell if it's chance.
pub fn Evidence.could_be_chance(self) -> Bool { @strength() is :several_less_fee }

// With a fee to make up the difference, a few open documents explain many a part payment.
pub fn Evidence.adds_with_fee(self) -> Bool { @adds_to_reference and @fit is :less_fee }

// Why an allocation isn't applied until a person confirms it, in the order that they're reported.
pub table ReasonToWait | phrase: Str {
  chance               | "it could match by chance"
  added_with_fee       | "it has both a fee and a document that the reference doesn't name"
  outsize_fee          | "the fee is larger than the receipt"
  search_limit         | Doubt.search_limit.phrase
}

fn Evidence.gives(self, reason: ReasonToWait) -> Bool {
  match reason {
    :chance => @could_be_chance()
    :added_with_fee => @adds_with_fee()
    :outsize_fee => @has_outsize_fee
    :search_limit => @doubt == :search_limit
  }
}

pub fn Evidence.reasons_to_wait(self) -> List<ReasonToWait> {
  ReasonToWait.all.filter(reason => @gives(reason))
}

pub fn Evidence.needs_confirming(self) -> Bool { ReasonToWait.all.any(reason => @gives(reason)) }

// A lower rank is better, and allocations of equal rank tie. No id or position has a part in it.
pub type Rank = (Int, Bool, Bool, Int, Int)

pub fn Evidence.rank(self) -> Rank {
  // The two readings of a bare number are level, whatever their amounts and dates.
  if @doubt == :bare_number { return (Int(Strength.named), true, false, 0, 0) }

  strength = @strength()

  // Where neither the reference nor the amount points to an invoice, the date is too often wrong.
  timing_rank = if strength is :payer_only { 0 } else { Int(@timing) }
  (Int(strength), @fit != :exact, @reference == :names_more, @guesses, timing_rank)
}

// Being listed is no better and no worse evidence than being the customer.
claim every support: Evidence {
  Evidence { ..support, payer: :listed }.rank() == Evidence { ..support, payer: :customer }.rank()
}

pub fn Evidence.reason(self) -> Text {
  if @reference is :overruled { return "{@reference.phrase}, and {@fit.phrase}" }
  "{@payer.phrase}, {@reference.phrase}, {@fit.phrase}, and {@timing.phrase}"
}
