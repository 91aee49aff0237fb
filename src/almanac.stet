// All that's known at one moment: what has happened in a match so far, and in those before it.
import ./archive { Match }
import ./contest { Contest, carried_on, decided_by, unbroken_in, wins_from, wins_in }
import ./form { Forms }
import ./point { Players, Point }
import ./records { Book, Category, Entry, Mark }
import ./score { Pair, Score, Side }
import ./scorecard { Played, Scorecard, sets_text }
import ./tide { Tide, Turn }

// The result of a finished match.
pub data Meeting { match_number: Int, winner: Side, sets: Text }

// Whether this result, as it was quoted, is true of the actual one. A tiebreak that was unseen and
// given as "7-6" is still right once a correction makes it "7-6 (7-4)".
pub fn Meeting.is_true_of(self, actual: Meeting) -> Bool {
  if self == actual { return true }
  if @match_number != actual.match_number or @winner != actual.winner { return false }

  var unmatched: Str? = @sets
  for set in actual.sets.split(',') {
    (quoted, rest) = (unmatched else return false).cut(',')
    if not set.starts_with(quoted) { return false }
    unmatched = rest
  }

  unmatched is none
}

// What's known between matches.
pub data History {
  match_count: Size = 0,
  rivalries: Map<Players, Forms> = Map(),
  last_meetings: Map<Players, Meeting> = Map(),
  book: Book = Book(),
}

pub fn History.rivalry_of(self, players: Players) -> Forms { @rivalries.get(players) else Forms {} }

pub type Almanac {
  pub readonly match_number: Int,
  pub readonly players: Players,
  pub readonly score: Score,
  pub readonly book: Book,
  pub readonly rivalry: Forms,  // all of this pair's matches, including this one
  pub readonly last_meeting: Meeting?,
  pub readonly entry_count: Size = 0,  // points and gaps
  pub readonly today: Forms = Forms {},
  pub readonly aces: Pair = Pair {},
  pub readonly double_faults: Pair = Pair {},
  pub readonly latest: Played? = none,
  pub readonly just_decided: List<Contest> = [],
  pub readonly new_records: List<Mark> = [],  // those that the latest entry set
  pub readonly new_turns: List<Turn> = [],
  set_ends: List<Played> = [],
  tide: Tide = Tide(),
}

// The almanac before the first entry of the match that follows this history.
pub fn Almanac.new(history: History, card: Scorecard) -> Almanac {
  Almanac {
    match_number: history.match_count + 1,
    players: card.players,
    score: card.opening_score(),
    book: history.book,
    rivalry: history.rivalry_of(card.players),
    last_meeting: history.last_meetings.get(card.players),
  }
}

fn Almanac.offer(edit self, category: Category, value: Int, side: Side, began: Int) {
  if value < category.least { return }  // Most entries end here, without copying any names.

  holder = @players.of(side)
  mark = Mark {
    category,
    value,
    holder,
    opponent: @players.of(side.other()),
    match_number: @match_number,
  }

  if @book.offer(Entry { mark, began }) { @new_records.push(mark) }
}

fn Almanac.offer_run(edit self, category: Category, contest: Contest, side: Side) {
  form = @today.of(contest)
  @offer(category, form.run, side, began: form.wins.total() - form.run)
}

fn Almanac.update_records(edit self, played: Played) {
  point = played.point
  @new_records.clear()
  if point.is_gap() {
    if point.ending is :unseen_game { @offer_run(:game_run, :games, point.winner) }
    return
  }

  @offer_run(:point_run, :points, point.winner)
  if point.shots is some(shots) { @offer(:rally, shots, point.winner, began: @entry_count) }
  if point.ending is :ace {
    @offer(:aces, @aces.of(point.hitter()), point.hitter(), began: 0)
  }

  if point.ending is :double_fault {
    @offer(:double_faults, @double_faults.of(point.hitter()), point.hitter(), began: 0)
  }

  if played.prize().ends_game() {
    @offer_run(:game_run, :games, point.winner)
    if not played.before.is_tiebreak() {
      @offer(:long_game, played.before.points.total() + 1, point.winner, began: @entry_count)
    }
  }
}

// The comeback and the new favorite that are still true. A swing is true only of its own point.
pub fn Almanac.standing_turns(self) -> List<Turn> { @tide.standing(@score) }

pub spec fn is_ace_by(side: Side, played: Played) -> Bool {
  played.point.ending is :ace and played.point.winner == side
}

pub spec fn is_double_fault_by(side: Side, played: Played) -> Bool {
  played.point.ending is :double_fault and played.point.winner != side
}

pub spec fn has_gap(played: [Played]) -> Bool {
  played.any(each => each.point.ending is :unseen_game | :unseen_set(_))
}

pub spec fn has_unseen_set(played: [Played]) -> Bool {
  played.any(each => each.point.ending is :unseen_set(_))
}

pub fn Almanac.add(edit self, played: Played) {
  spec previous = (old @latest)?.point
  spec is_set = played.point.ending is :unseen_set(_)
  claim @latest == played and @score == played.after and @entry_count == old @entry_count + 1
  claim every contest: Contest {
    every side: Side {
      won = wins_from(contest, side, played, previous)
      @today.of(contest).wins.of(side) == (old @today).of(contest).wins.of(side) + won
        and @rivalry.of(contest).wins.of(side) == (old @rivalry).of(contest).wins.of(side) + won
    }
  }

  claim every contest: Contest {
    @today.of(contest).unbroken
        == carried_on(contest, (old @today).of(contest).unbroken, played, previous)
      and @rivalry.of(contest).unbroken
        == carried_on(contest, (old @rivalry).of(contest).unbroken, played, previous)
  }

  claim @today.has_gap() == ((old @today).has_gap() or played.point.is_gap())
  claim @rivalry.has_gap() == ((old @rivalry).has_gap() or played.point.is_gap())
  claim @today.has_unseen_set() == ((old @today).has_unseen_set() or is_set)
  claim @rivalry.has_unseen_set() == ((old @rivalry).has_unseen_set() or is_set)
  claim every side: Side {
    @aces.of(side) == (old @aces).of(side) + (if is_ace_by(side, played) { 1 } else { 0 })
      and @double_faults.of(side)
        == (old @double_faults).of(side) + (if is_double_fault_by(side, played) { 1 } else { 0 })
  }

  point = played.point
  @just_decided = decided_by(played, @latest?.point)
  @today.count(played, @just_decided, proof_only(previous))
  @rivalry.count(played, @just_decided, proof_only(previous))
  if point.ending is :ace { @aces = @aces.plus_one(point.hitter()) }
  if point.ending is :double_fault { @double_faults = @double_faults.plus_one(point.hitter()) }
  if played.prize().ends_set() { @set_ends.push(played) }
  @new_turns = @tide.add(played)
  @score = played.after
  @latest = played
  @entry_count += 1
  @update_records(played)
}

// Whether the counts are exactly those of these entries, with the rivalry going on from `earlier`.
pub spec fn Almanac.has_counted(self, earlier: Forms, played: [Played]) -> Bool {
  @latest == played.last()
    and @entry_count == played.size
    and @today.has_gap() == has_gap(played)
    and @today.has_unseen_set() == has_unseen_set(played)
    and @rivalry.has_gap() == (earlier.has_gap() or has_gap(played))
    and @rivalry.has_unseen_set() == (earlier.has_unseen_set() or has_unseen_set(played))
    and (every contest: Contest {
      every side: Side {
        @today.of(contest).wins.of(side) == wins_in(contest, side, played)
          and @rivalry.of(contest).wins.of(side)
            == earlier.of(contest).wins.of(side) + wins_in(contest, side, played)
      }
    })
    and (every contest: Contest {
      @today.of(contest).unbroken == unbroken_in(contest, [], played)
        and @rivalry.of(contest).unbroken
          == unbroken_in(contest, earlier.of(contest).unbroken, played)
    })
    and every side: Side {
      @aces.of(side) == played.count(each => is_ace_by(side, each))
        and @double_faults.of(side) == played.count(each => is_double_fault_by(side, each))
    }
}

// The almanac after the last entry of the match that follows this history.
pub fn Almanac.at_end(history: History, card: Scorecard) -> Almanac {
  claim result.players == card.players
  claim result.has_counted(history.rivalry_of(card.players), card.played())

  var almanac = Almanac(history, card)
  played = card.played()
  for at, each in played {
    invariant almanac.has_counted(history.rivalry_of(card.players), played[..at])

    almanac.add(each)
  }

  almanac
}

pub fn History.add(edit self, finished: Almanac) {
  // A match counts toward its own pair's rivalry, and no other.
  claim every pair: Players {
    identical(
      @rivalry_of(pair),
      if pair == finished.players { finished.rivalry } else { (old self).rivalry_of(pair) },
    )
  }

  @match_count += 1
  @rivalries[finished.players] = finished.rivalry
  @book = finished.book
  if finished.score.winner() is some(winner) {
    sets = sets_text(finished.set_ends, winner)
    @last_meetings[finished.players] = Meeting { match_number: finished.match_number, winner, sets }
  }
}

// This history, carried on through some more matches.
pub fn History.through(self, matches: [Match]) -> History {
  var history = self
  for each in matches { history.add(Almanac.at_end(history, each.card)) }
  history
}
