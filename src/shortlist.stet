// Keeps the best supported allocations of one receipt.
import ./evidence { Evidence, Strength }
import ./holds { Demands }
import ./outcome { Allocation }
import ./records { OptionCount }

pub type Shortlist {
  options_shown: OptionCount,
  pub readonly options: List<Allocation> = [],
  pub readonly not_shown: Size = 0,
  pub readonly demands: Demands = Demands.new(),  // This covers the options not shown too.
}

pub fn Shortlist.new(options_shown: OptionCount) -> Shortlist { Shortlist { options_shown } }

pub fn Shortlist.has_at_least(self, strength: Strength) -> Bool {
  @options.first() is some(best) and best.evidence.strength().is_at_least(strength)
}

pub fn Shortlist.would_keep(self, evidence: Evidence) -> Bool {
  best = @options.first() else return true
  evidence.rank() <= best.evidence.rank()
}

// Each allocation has to be offered only once, or it would tie with itself.
pub fn Shortlist.offer(edit self, take allocation: Allocation) {
  if not @would_keep(allocation.evidence) { return }
  if @options.first() is some(best) and allocation.evidence.rank() < best.evidence.rank() {
    self = Shortlist.new(@options_shown)
  }

  @demands.add_option(allocation.entries)
  if @options.size < @options_shown { @options.push(allocation) } else { @not_shown += 1 }
}
