// Keeps the best supported allocations of one receipt.
import ./evidence { Evidence, Strength }
import ./holds { Demands }
import ./outcome { Allocation }
import ./records { OptionCount }

pub type Shortlist {
  weakest: Strength,  // Allocations with less evidence than this are ignored.
  options_shown: OptionCount,
  pub readonly options: List<Allocation> = [],
  pub readonly not_shown: Size = 0,
  pub readonly demands: Demands = Demands.new(),  // This covers the options not shown too.
}

pub fn Shortlist.new(weakest: Strength, options_shown: OptionCount) -> Shortlist {
  Shortlist { weakest, options_shown }
}

// Says whether it's still worth searching for allocations of this strength.
pub fn Shortlist.wants(self, strength: Strength) -> Bool {
  strength.is_at_least(@options.first()?.evidence.strength() else @weakest)
}

pub fn Shortlist.would_keep(self, evidence: Evidence) -> Bool {
  best = @options.first() else return @wants(evidence.strength())
  evidence.rank() <= best.evidence.rank()
}

// Each allocation has to be offered only once, or it would tie with itself.
pub fn Shortlist.offer(edit self, take allocation: Allocation) {
  if not @would_keep(allocation.evidence) { return }
  if @options.first() is some(best) and allocation.evidence.rank() < best.evidence.rank() {
    self = Shortlist.new(@weakest, @options_shown)
  }

  @demands.add_option(allocation.entries)
  if @options.size < @options_shown { @options.push(allocation) } else { @not_shown += 1 }
}
