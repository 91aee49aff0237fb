// The statistics that have been given in a match, and the rule against repeating them.
import json { Json }
import ./almanac { Almanac }
import ./fact { Fact, swaps_back }
import ./form { Forms }
import ./records { Renaming }
import ./scorecard { Change, Played }

// What hangs on a statistic when it's given.
pub type Stake = new_match | tiebreak | break_point | set_point | match_point | theory

pub data Remark {
  at: Size,  // how many points and gaps had been entered
  fact: Fact,
  stake: Stake? = none,
  has_caveat: Bool = false,  // whether it ended with "as far as we saw", which doesn't make it new
}

// A fact as it would be given at this moment.
pub fn Remark.new(almanac: Almanac, fact: Fact, stake: Stake?) -> Remark {
  Remark { at: almanac.entry_count, fact, stake, has_caveat: fact.needs_caveat(almanac) }
}

// Whether it's true at this moment in the words that were used. A needless caveat does no harm.
pub fn Remark.is_true(self, almanac: Almanac) -> Bool {
  @fact.is_true(almanac) and (@has_caveat or not @fact.needs_caveat(almanac))
}

// Whether it's a count that agrees with the entries that had been played when it was given, and
// owns up to any gap among them.
pub spec fn Remark.agrees_with(self, earlier: Forms, played: [Played]) -> Bool {
  @at <= played.size
    and @fact.agrees_with(earlier, played[..@at])
    and (@has_caveat or not @fact.covers_gap(earlier, played[..@at]))
}

// Whether it's a count that stays in the log of a match with these points and gaps. If it now falls
// after the end, it has to agree with all of them.
pub spec fn Remark.stands(self, earlier: Forms, played: [Played]) -> Bool {
  Remark { ..self, at: min(@at, played.size) }.agrees_with(earlier, played)
}

// Whether it agrees with these entries, and has a caveat only if it needs one.
pub spec fn Remark.is_exact(self, earlier: Forms, played: [Played]) -> Bool {
  opaque
  @agrees_with(earlier, played) and @has_caveat == @fact.covers_gap(earlier, played)
}

pub type Remarks { pub readonly all: List<Remark> = [] }
  // The same figure is only given again if something hangs on it that never did before.
  // allow(slow-guard): a match has only a few dozen remarks.
  claim every later, remark in @all {
    every earlier in @all[..later] {
      if earlier.fact == remark.fact { remark.stake is not none and remark.stake != earlier.stake }
    }
  }

pub Remarks is Json

pub fn Remarks.new() -> Remarks { Remarks {} }

pub fn Remarks.is_news(self, remark: Remark) -> Bool {
  // A statistic that has changed is never held back.
  claim if @all.all(earlier => not earlier.fact.is_same_figure(remark.fact)) { result }

  // One that sounds the same always is, unless something new hangs on it.
  claim every earlier in @all {
    if result and earlier.fact.is_same_figure(remark.fact) {
      remark.stake is not none and remark.stake != earlier.stake
    }
  }

  not @all.any(earlier => {
    earlier.fact.is_same_figure(remark.fact)
      and (remark.stake is none or remark.stake == earlier.stake)
  })
}

// Returns false for a repeat, which mustn't be said.
pub fn Remarks.add(edit self, remark: Remark) -> Bool {
  claim result == (old self).is_news(remark)
  claim @all == if result { old @all + [remark] } else { old @all }

  if not @is_news(remark) { return false }
  @all.push(remark)
  true
}

// Keeps each remark with the point or gap that it followed.
pub fn Remarks.renumber(edit self, change: Change) {
  claim @all.size == (old @all).size
  claim every index, remark in old @all {
    @all[index] == Remark { ..remark, at: change.moved(remark.at) }
  }

  for edit remark in @all { remark.at = change.moved(remark.at) }
}

pub fn Remarks.swap_sides(edit self) {
  // Facts that differed still do, so this makes no repeats.
  prove every remark in @all { remark.fact.swapped().swapped() == remark.fact } by {
    swaps_back(remark.fact)
  }

  @all = @all.map(remark => Remark { ..remark, fact: remark.fact.swapped() })
}

pub fn Remarks.rename(edit self, renaming: Renaming) {
  for edit remark in @all { remark.fact = remark.fact.renamed(renaming) }
}

// Forgets the other remarks, and returns them.
pub fn Remarks.keep_only(edit self, still_true: [Remark]) -> List<Remark> {
  claim @all == (old @all).filter(remark => still_true.has(remark))
  claim result == (old @all).filter(remark => not still_true.has(remark))

  withdrawn = @all.filter(remark => not still_true.has(remark))
  @all.retain(remark => still_true.has(remark))
  withdrawn
}
