// A slow count of the points, which shares none of the almanac's code. Tests judge facts by it.
import ./contest { Contest }
import ./fact { Fact }
import ./odds { certain, chance, even, percent }
import ./point { Players }
import ./records { Category, Mark }
import ./score { Pair, Side }
import ./scorecard { Played, sets_text }
import ./tide { Turn }

// A match, or as much of it as has been played.
pub data Tape { players: Players, played: List<Played> }

fn wins_game(each: Played) -> Bool { each.after.points.total() == 0 }

fn wins_set(each: Played) -> Bool { each.after.sets != each.before.sets }

fn tells_of(each: Played, words: Str) -> Bool {
  each.point.story(Players { first: "first", second: "second" }).contains(words)
}

fn is_gap(each: Played) -> Bool { tells_of(each, "unseen") }

fn is_unseen_set(each: Played) -> Bool { tells_of(each, "won the set") }

fn is_of_games(contest: Contest) -> Bool { contest is :games | :service_games(_) }

fn is_of_points(contest: Contest) -> Bool {
  not is_of_games(contest) and contest is not :tiebreaks | :sets | :matches
}

// Whether streaks in this contest start again here.
fn breaks(contest: Contest, each: Played) -> Bool {
  (is_of_points(contest) and is_gap(each)) or (is_of_games(contest) and is_unseen_set(each))
}

fn has_last_shot(each: Played, side: Side, words: [Text]) -> Bool {
  story = each.point.story(Players { first: "first", second: "second" })
  story.starts_with(side.name) and words.any(word => story.contains(word))
}

fn is_counted(contest: Contest, played: [Played], at: Int) -> Bool {
  each = played[at]
  score = each.before
  if breaks(contest, each) { return false }

  is_tiebreak = score.is_tiebreak() or tells_of(each, "7-6") or tells_of(each, "5-4")
  match contest {
    :points => true
    :long_rallies => each.point.shots is some(shots) and shots > 8
    :deuce_points => not is_tiebreak and score.points.leader() is none and score.points.total() >= 6
    :games => wins_game(each)
    :tiebreaks => wins_game(each) and is_tiebreak
    :sets => wins_set(each)
    :matches => each.after.is_over()
    :service_points(side) => score.server() == side
    :service_games(side) => score.server() == side and wins_game(each) and not is_tiebreak
    :break_points(side) =>
      score.server() == side and not is_tiebreak and score.after(side.other()).points.total() == 0
    :set_points(side) => score.after(side).sets != score.sets
    :points_after_error(side) => at > 0
      and played[at - 1].point.winner != side
      and played[at - 1].point.ending is :double_fault | :error(_, _)
    :forehands(side) => has_last_shot(each, side, ["forehand"])
    :backhands(side) => has_last_shot(each, side, ["backhand"])
    :net_shots(side) => has_last_shot(each, side, ["volley", "smash"])
    :drop_shots(side) => has_last_shot(each, side, ["drop shot"])
  }
}

// Who won each, in order, with a none wherever the streaks start again.
fn winners(contest: Contest, tapes: [Tape]) -> List<Side?> {
  var found = List<Side?>()
  for tape in tapes {
    for at, each in tape.played {
      if is_counted(contest, tape.played, at) { found.push(each.point.winner) }
      if contest is :games and each.point.ending is :unseen_set(games) {
        for side in Side.all {
          found.grow_by(games.of(side) - each.before.games.of(side), side)
        }
      }

      if breaks(contest, each) { found.push(none) }
    }
  }

  found
}

fn trailing(sides: [Side?], side: Side) -> Int {
  sides.size - 1 - (sides.find_last_where(each => each != side) else -1)
}

// What the last of these points achieved in a category, and for whom.
fn feat(category: Category, players: Players, played: [Played]) -> (Int, Side) {
  last = played[played.size - 1]
  side = last.point.winner
  match category {
    :rally => (last.point.shots else 0, side)
    :point_run => (trailing(winners(:points, [Tape { players, played }]), side), side)
    :game_run => (trailing(winners(:games, [Tape { players, played }]), side), side)
    :long_game if wins_game(last) and not is_gap(last) and not last.before.is_tiebreak() =>
      (played.size - (played.find_last_where(each => each.before.points.total() == 0) else 0), side)
    :long_game => (0, side)
    :aces => (played.count(each => each.point.ending is :ace and each.point.winner == side), side)
    :double_faults => (
      played.count(each => each.point.ending is :double_fault and each.point.winner == side),
      side.other(),
    )
  }
}

// `began_as` is the first mark that the same streak, or the same player's count, set.
pub data Breaker { mark: Mark, began_as: Mark }

// Whether a feat with this value carries on from the one that ended with an earlier point.
fn carries_on(category: Category, played: [Played], earlier_count: Int, value: Int) -> Bool {
  match category {
    :rally | :long_game => false
    :aces | :double_faults => true
    :point_run => played.size - earlier_count < value
    :game_run => played[earlier_count..].count(each => wins_game(each)) < value
  }
}

// Each feat that was big enough and beat all before it, oldest first.
pub fn record_breakers(category: Category, tapes: [Tape]) -> List<Breaker> {
  var found = List<Breaker>()
  for index, tape in tapes {
    var own = List<(Breaker, Int)>()
    for count in 1..=tape.played.size {
      played = tape.played[..count]
      (value, side) = feat(category, tape.players, played)
      if value < category.least or found.any(each => each.mark.value >= value) { continue }

      holder = tape.players.of(side)
      opponent = tape.players.of(side.other())
      mark = Mark { category, value, holder, opponent, match_number: index + 1 }
      grew_from = own.last_where(((earlier, at)) => {
        earlier.mark.holder == holder and carries_on(category, played, at, value)
      })

      breaker = Breaker { mark, began_as: grew_from.map(each => each.0.began_as) else mark }
      found.push(breaker)
      own.push((breaker, count))
    }
  }

  found
}

// The record that stood when the last of these feats began.
pub fn old_mark(breakers: [Breaker]) -> Mark? {
  last = try breakers.last()
  breakers.last_where(each => each.began_as != last.began_as)?.mark
}

// The turning points that the last of these points made.
pub fn turns(played: [Played]) -> List<Turn> {
  last = played.last() else return []
  if last.after.is_over() { return [] }

  earlier = played[..played.size - 1]
  side = last.point.winner
  from = chance(last.before, side)
  to = chance(last.after, side)
  var found = List<Turn>()
  if not is_gap(last)
      and 10 * (to - from) >= certain
      and earlier.all(
        each => is_gap(each)
          or (chance(each.after, side) - chance(each.before, side)).abs() < to - from
      ) {
    found.push(:swing(side, from, to))
  }

  if from <= even < to
      and played.map(each => chance(each.after, side)).min() is some(lowest)
      and 10 * lowest <= 3 * certain {
    found.push(:new_favorite(side, lowest))
  }

  games = last.after.games
  if wins_game(last) and not wins_set(last) and games.first == games.second {
    level = earlier.find_last_where(each => each.before.games.leader() is none) else 0
    standings: List<Pair> = earlier[level..].map(each => each.after.games)
    if standings.sorted_by(each => each.lead(side)).first() is some(worst)
        and worst.lead(side) <= -3 {
      found.push(:comeback(side, worst, games.first))
    }
  }

  found
}

// Whether a turning point is true after the last of these points, whichever one brought it about.
// A chance is quoted to the nearest percent, and stays true while that does.
fn has_turned(turn: Turn, played: [Played]) -> Bool {
  now = played.last()?.after else return false
  match turn {
    :swing(side, from, to) => turns(played).any(made => {
      made is :swing(made_by, before, after)
        and (made_by, percent(before), percent(after)) == (side, percent(from), percent(to))
    })
    :new_favorite(side, quoted) => chance(now, side) > even
      and played.map(each => chance(each.after, side)).min() is some(lowest)
      and 10 * lowest <= 3 * certain
      and percent(lowest) == percent(quoted)
    :comeback(_, _, level_at) => now.games == Pair { first: level_at, second: level_at }
      and played.find_last_where(each => wins_game(each)) is some(leveler)
      and turns(played[..=leveler]).has(turn)
  }
}

// The quoted sets may leave out a tiebreak's points.
fn are_same_sets(quoted: Str, actual: Str) -> Bool {
  var rest = quoted
  for set in actual.split_text(", ") {
    (first, others) = rest.cut_text(", ")
    if first != set and first != set.cut(' ').0 { return false }
    rest = others else ""
  }

  rest == ""
}

// Whether a fact has to end with "as far as we saw", at the end of the last tape.
pub fn needs_caveat(fact: Fact, tapes: [Tape]) -> Bool {
  now = tapes[tapes.size - 1]
  match fact {
    :tally(series, _) if series.contest is not :games => {
      covered = if series.scope is :today {
        [now]
      } else {
        tapes.filter(tape => tape.players == now.players)
      }

      covered.any(tape => tape.played.any(each => breaks(series.contest, each)))
    }
    :aces(_, _) | :double_faults(_, _) => now.played.any(each => is_gap(each))
    else => false
  }
}

// Whether a fact is true at the end of the last tape.
pub fn agrees(fact: Fact, tapes: [Tape]) -> Bool {
  now = tapes[tapes.size - 1]
  meetings = tapes.filter(tape => tape.players == now.players)
  sides = match fact {
    :tally(series, _) | :run(series, _, _) | :run_ended(series, _, _) => winners(
      series.contest,
      if series.scope is :today { meetings.last_items(1) } else { meetings[..] },
    )
    else => List<Side?>()
  }

  match fact {
    :tally(_, wins) => Side.all.all(side => wins.of(side) == sides.count(each => each == side))
    :run(_, side, length) => trailing(sides, side) == length
    :run_ended(series, side, length) => not sides.is_empty()
      and sides[sides.size - 1] == side.other()
      and trailing(sides[..sides.size - 1], side) == length
      and not now.played.is_empty()
      and is_counted(series.contest, now.played, now.played.size - 1)
    :aces(side, count) => count == now.played.count(each => has_last_shot(each, side, ["an ace"]))
    :double_faults(side, count) =>
      count == now.played.count(each => has_last_shot(each, side, ["double-faulted"]))
    :record(mark, beaten) => {
      breakers = record_breakers(mark.category, tapes)
      breakers.last()?.mark == mark and (beaten is none or beaten == old_mark(breakers))
    }
    :last_meeting(meeting) => {
      index = tapes[..tapes.size - 1].find_last_where(
        tape => tape.players == now.players and tape.played.any(each => each.after.is_over())
      ) else return false
      played = tapes[index].played
      index == meeting.match_number - 1
        and played.last()?.point.winner == meeting.winner
        and are_same_sets(meeting.sets, sets_text(played, meeting.winner))
    }
    :turn(turn) => has_turned(turn, now.played)
  }
}
