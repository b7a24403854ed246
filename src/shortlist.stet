// Keeps the best supported allocations of one receipt.
import ./allocation { OpenItem }
import ./evidence { Doubt, Evidence, Strength }
import ./holds { Demands }
import ./outcome { Allocation }
import ./records { OptionCount }

pub type Shortlist {
  pub readonly weakest: Strength,  // Allocations with less evidence than this are ignored.
  options_shown: OptionCount,
  pub readonly options: List<Allocation> = [],
  pub readonly not_shown: Size = 0,
  pub readonly demands: Demands = Demands.new(),  // This covers the options not shown too.
  pub readonly short_by_fee: List<List<OpenItem>> = [],
}
  claim every option in @options { @demands.cover(option.entries) }
  claim every option in @options { option.evidence.rank() == @options[0].evidence.rank() }
  claim @options.size <= @options_shown and (@not_shown == 0 or @options.size == @options_shown)
  claim @options.size >= 2 or @short_by_fee.size <= @options.size

pub fn Shortlist.new(weakest: Strength, options_shown: OptionCount) -> Shortlist {
  Shortlist { weakest, options_shown }
}

// Says whether it's still worth searching for allocations of this strength.
pub fn Shortlist.wants(self, strength: Strength) -> Bool {
  strength.is_at_least(@options.first()?.evidence.strength() else @weakest)
}

pub fn Shortlist.would_keep(self, evidence: Evidence) -> Bool {
  best = @options.first() else return @wants(evidence.strength())
  evidence.rank() <= best.evidence.rank()
}

// Each allocation has to be offered only once, or it would tie with itself.
pub fn Shortlist.offer(edit self, take option: Allocation, items: [OpenItem]) {
  // An option that is as good as the best so far makes a tie, and only a better one ends that.
  claim if (old @options).first() is some(best) {
    if option.evidence.rank() < best.evidence.rank() {
      @options == [option] and @not_shown == 0
    } else if option.evidence.rank() > best.evidence.rank() {
      identical(self, old self)
    } else if (old @options).size < @options_shown {
      @options == old @options + [option] and @not_shown == 0
    } else {
      @options == old @options and @not_shown == old @not_shown + 1
    }
  }

  claim @weakest == old @weakest and (@weakest != :payer_only or not @options.is_empty())
  claim every kept in @short_by_fee { kept == items or (old @short_by_fee).has(kept) }
  claim every kept in @options {
    (kept == option and (option.evidence.fit != :less_fee or @short_by_fee.has(items)))
      or ((old @options).has(kept) and (old @short_by_fee).is_prefix_of(@short_by_fee))
  }

  if not @would_keep(option.evidence) { return }
  if @options.first() is some(best) and option.evidence.rank() < best.evidence.rank() {
    self = Shortlist.new(@weakest, @options_shown)
  }

  @demands.add_option(option.entries)
  if option.evidence.fit is :less_fee { @short_by_fee.push(copy items) }
  if @options.size < @options_shown { @options.push(option) } else { @not_shown += 1 }
}

// Makes one tie of the two readings of a bare number. The first option of each goes first, so that
// both are shown however few options are.
pub fn Shortlist.tied_with(self, other: Shortlist) -> Shortlist {
  require not @options.is_empty() and not other.options.is_empty()
  require @options_shown == other.options_shown
  claim result.options.size >= 2
  claim result.options.size + result.not_shown
    == @options.size + @not_shown + other.options.size + other.not_shown

  all = @options[..1] + other.options[..1] + @options[1..] + other.options[1..]
  options = all.first_items(@options_shown).map(option => doubted(option, :bare_number))
  var demands = @demands
  demands.include(other.demands)
  Shortlist {
    weakest: @weakest,
    options_shown: @options_shown,
    options,
    not_shown: @not_shown + other.not_shown + all.size - options.size,
    demands,
  }
}

// Has the only option wait to be confirmed.
pub fn Shortlist.doubt_search_limit(edit self) {
  require @options.size == 1
  claim @options is [only] and only.evidence.needs_confirming()

  @options = [doubted(@options[0], :search_limit)]
}

fn doubted(option: Allocation, doubt: Doubt) -> Allocation {
  Allocation { ..option, evidence: Evidence { ..option.evidence, doubt } }
}

// Hands over what each option settles, shown or not, if the options need a fee. They rank equally,
// so either all of them do or none does.
pub fn Shortlist.take_short_by_fee(edit self) -> List<List<OpenItem>> {
  replace(edit @short_by_fee, [])
}
