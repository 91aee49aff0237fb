// A fact is a statistic together with its numbers, so it's a different fact once they change.
// Ida picks her own figures from `true_facts`. Monty's `hunch` and `pick` make the evidence for his
// theories, and `Fact.is_true` judges both kinds.
import ./almanac { Almanac, Meeting, has_gap, has_unseen_set, is_ace_by, is_double_fault_by }
import ./contest { Contest, unbroken_in, wins_in }
import ./form { Form, Forms, is_whole_run }
import ./odds { rounded }
import ./records { Mark, Renaming }
import ./score { Pair, Side }
import ./scorecard { Played }
import ./tide { Turn }

pub type Scope = today | rivalry

pub data Series { contest: Contest, scope: Scope }

pub type Fact =
  | tally(Series, wins: Pair)
  | run(Series, side: Side, length: Int)
  | run_ended(Series, side: Side, length: Int)
  | aces(side: Side, count: Int)
  | double_faults(side: Side, count: Int)
  | record(Mark, beaten: Mark?)
  | last_meeting(Meeting)
  | turn(Turn)

fn Series.swapped(self) -> Series { Series { ..self, contest: @contest.swapped() } }

// The same fact, once the players have swapped sides on the scorecard.
pub fn Fact.swapped(self) -> Fact {
  match self {
    :tally(series, wins) => :tally(series.swapped(), wins.swapped())
    :run(series, side, length) => :run(series.swapped(), side.other(), length)
    :run_ended(series, side, length) => :run_ended(series.swapped(), side.other(), length)
    :aces(side, count) => :aces(side.other(), count)
    :double_faults(side, count) => :double_faults(side.other(), count)
    :record(_, _) => self  // A mark goes by names.
    :last_meeting(meeting) => :last_meeting(Meeting { ..meeting, winner: meeting.winner.other() })
    :turn(:swing(side, from, to)) => :turn(:swing(side.other(), from, to))
    :turn(:new_favorite(side, lowest)) => :turn(:new_favorite(side.other(), lowest))
    :turn(:comeback(side, from, level_at)) =>
      :turn(:comeback(side.other(), from.swapped(), level_at))
  }
}

pub proof fn swaps_back(fact: Fact) { claim fact.swapped().swapped() == fact }

// Only a record has names in it. Other facts go by sides.
pub fn Fact.renamed(self, renaming: Renaming) -> Fact {
  :record(mark, beaten) = self else return self
  :record(mark.renamed(renaming), beaten.map(each => each.renamed(renaming)))
}

// Whether a listener would hear these as one figure. Chances are only given to the nearest percent.
pub fn Fact.is_same_figure(self, other: Fact) -> Bool {
  claim if self == other { result }
  claim if self is not :turn(_) { result == (self == other) }

  match (self, other) {
    (:turn(:swing(side, from, to)), :turn(:swing(other_side, other_from, other_to))) => side
        == other_side
      and rounded(from) == rounded(other_from)
      and rounded(to) == rounded(other_to)
    (:turn(:new_favorite(side, lowest)), :turn(:new_favorite(other_side, other_lowest))) =>
      side == other_side and rounded(lowest) == rounded(other_lowest)
    else => self == other
  }
}

// Whether it's a tally, a streak that's still going, or a count of aces or double faults.
pub spec fn Fact.is_count(self) -> Bool {
  match self {
    :tally(_, _) | :aces(_, _) | :double_faults(_, _) => true
    :run(_, _, length) => length > 0
    else => false
  }
}

spec fn Series.wins(self, side: Side, earlier: Forms, played: [Played]) -> Int {
  today = wins_in(@contest, side, played)
  if @scope is :today { today } else { earlier.of(@contest).wins.of(side) + today }
}

spec fn Series.unbroken(self, earlier: Forms, played: [Played]) -> [Side] {
  unbroken_in(@contest, if @scope is :today { [] } else { earlier.of(@contest).unbroken }, played)
}

// Whether such a count agrees with a match's entries, and the pair's `earlier` results.
pub spec fn Fact.agrees_with(self, earlier: Forms, played: [Played]) -> Bool {
  match self {
    :tally(series, wins) => wins.first == series.wins(:first, earlier, played)
      and wins.second == series.wins(:second, earlier, played)
    :run(series, side, length) => {
      winners = series.unbroken(earlier, played)
      is_whole_run(winners, winners.size, length, side)
    }
    :aces(side, count) => count == played.count(each => is_ace_by(side, each))
    :double_faults(side, count) => count == played.count(each => is_double_fault_by(side, each))
    else => false
  }
}

// Whether it's a count that a gap, in this match or the pair's `earlier` ones, may have left short.
pub spec fn Fact.covers_gap(self, earlier: Forms, played: [Played]) -> Bool {
  match self {
    :tally(series, _) => match series.contest {
      :games | :tiebreaks | :sets | :matches => false
      :service_games(_) =>
        has_unseen_set(played) or (series.scope is :rivalry and earlier.has_unseen_set())
      else => has_gap(played) or (series.scope is :rivalry and earlier.has_gap())
    }
    :aces(_, _) | :double_faults(_, _) => has_gap(played)
    else => false
  }
}

pub proof fn true_counts_agree(fact: Fact, almanac: Almanac, earlier: Forms, played: [Played]) {
  require almanac.has_counted(earlier, played), fact.is_count()
  claim fact.is_true(almanac) == fact.agrees_with(earlier, played)
  claim fact.needs_caveat(almanac) == fact.covers_gap(earlier, played)
}

fn Series.form(self, almanac: Almanac) -> Form {
  if @scope is :today { almanac.today.of(@contest) } else { almanac.rivalry.of(@contest) }
}

// Whether a fact is true at this moment, whether or not it's worth saying.
pub fn Fact.is_true(self, almanac: Almanac) -> Bool {
  match self {
    :tally(series, wins) => series.form(almanac).wins == wins
    :run(series, side, length) => {
      form = series.form(almanac)
      form.latest == side and form.run == length
    }
    :run_ended(series, side, length) => {
      form = series.form(almanac)
      almanac.just_decided.has(series.contest)
        and form.latest == side.other()
        and form.run == 1
        and form.previous_run == length
    }
    :aces(side, count) => almanac.aces.of(side) == count
    :double_faults(side, count) => almanac.double_faults.of(side) == count

    // A record that's given without an old mark doesn't say that there was none.
    :record(mark, beaten) => almanac.book.best(mark.category) == mark
      and (beaten is none or beaten == almanac.book.beaten(mark.category))
    :last_meeting(meeting) => almanac.last_meeting is some(actual) and meeting.is_true_of(actual)
    :turn(_) => almanac.new_turns.any(turn => @is_same_figure(:turn(turn)))
      or almanac.standing_turns().any(turn => @is_same_figure(:turn(turn)))
  }
}

// Whether it has to end with "as far as we saw" at this moment.
pub fn Fact.needs_caveat(self, almanac: Almanac) -> Bool {
  match self {
    :tally(series, _) if series.scope is :today => almanac.today.is_partial(series.contest)
    :tally(series, _) => almanac.rivalry.is_partial(series.contest)
    :aces(_, _) | :double_faults(_, _) => almanac.today.has_gap()
    :run(_, _, _) | :run_ended(_, _, _) | :record(_, _) | :last_meeting(_) | :turn(_) => false
  }
}

// `shown` is the part of this form that another series covers. A fact is left out if it would be
// that one's over again, and so is a streak that's the whole of its tally.
fn form_facts(series: Series, form: Form, shown: Form, is_just_decided: Bool) -> List<Fact> {
  var facts = List<Fact>()
  if form.wins.total() >= 2 and form.wins != shown.wins { facts.push(:tally(series, form.wins)) }

  latest = form.latest else return facts
  if 2 <= form.run < form.wins.total() and form.run > shown.run {
    facts.push(:run(series, latest, form.run))
  }

  if is_just_decided and form.run == 1 and form.previous_run > max(shown.previous_run, 1) {
    facts.push(:run_ended(series, latest.other(), form.previous_run))
  }

  facts
}

// The true facts that are worth saying at this moment.
pub fn true_facts(almanac: Almanac) -> List<Fact> {
  claim every fact in result { fact is :record(_, _) or fact.is_true(almanac) }

  var facts = List<Fact>()
  for contest, rivalry in almanac.rivalry.by_contest {
    today = almanac.today.of(contest)
    is_just_decided = almanac.just_decided.has(contest)
    facts.append(form_facts(Series { contest, scope: :today }, today, Form(), is_just_decided))
    facts.append(form_facts(Series { contest, scope: :rivalry }, rivalry, today, is_just_decided))
  }

  for side in Side.all {
    facts.push(:aces(side, almanac.aces.of(side)))
    facts.push(:double_faults(side, almanac.double_faults.of(side)))
  }

  for mark in almanac.new_records {
    facts.push(:record(mark, almanac.book.beaten(mark.category)))
  }

  for turn in almanac.new_turns { facts.push(:turn(turn)) }
  if almanac.last_meeting is some(meeting) { facts.push(:last_meeting(meeting)) }
  facts
}
