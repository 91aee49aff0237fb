// Checks every fact against a slow count of the points, which shares none of the almanac's code.
import ./almanac { History }
import ./helpers { random_season }
import ./odds { chance, even }
import ./point { Players }
import ./records { Category }
import ./scorecard { Played, sets_text }

// A match, or as much of it as has been played.
data Tape { players: Players, played: List<Played> }

fn wins_game(each: Played) -> Bool { each.after.points.total() == 0 }

fn wins_set(each: Played) -> Bool { each.after.sets != each.before.sets }

fn has_last_shot(each: Played, side: Side, words: [Text]) -> Bool {
  story = each.point.story(Players { first: "first", second: "second" })
  story.starts_with(side.name) and words.any(word => story.contains(word))
}

fn counts_toward(contest: Contest, played: [Played], at: Int) -> Bool {
  each = played[at]
  score = each.before
  is_tiebreak = score.is_tiebreak()
  match contest {
    :points => true
    :long_rallies => each.point.shots is some(shots) and shots > 8
    :deuce_points => not is_tiebreak and score.points.leader() is none and score.points.total() >= 6
    :games => wins_game(each)
    :tiebreaks => wins_game(each) and is_tiebreak
    :sets => wins_set(each)
    :matches => each.after.is_over()
    :service_points(side) => score.server() == side
    :service_games(side) => score.server() == side and wins_game(each) and not is_tiebreak
    :break_points(side) =>
      score.server() == side and not is_tiebreak and score.after(side.other()).points.total() == 0
    :set_points(side) => score.after(side).sets != score.sets
    :points_after_error(side) => at > 0
      and played[at - 1].point.winner != side
      and played[at - 1].point.ending is :double_fault | :error(_, _)
    :forehands(side) => has_last_shot(each, side, ["forehand"])
    :backhands(side) => has_last_shot(each, side, ["backhand"])
    :net_shots(side) => has_last_shot(each, side, ["volley", "smash"])
    :drop_shots(side) => has_last_shot(each, side, ["drop shot"])
  }
}

fn winners(contest: Contest, tapes: [Tape]) -> List<Side> {
  var found = List<Side>()
  for tape in tapes {
    for at, each in tape.played {
      if counts_toward(contest, tape.played, at) { found.push(each.point.winner) }
    }
  }

  found
}

fn trailing(sides: [Side], side: Side) -> Int {
  sides.size - 1 - (sides.find_last_where(each => each != side) else -1)
}

// What the last of these points achieved in a category, and for whom.
fn feat(category: Category, players: Players, played: [Played]) -> (Int, Side) {
  last = played[played.size - 1]
  side = last.point.winner
  match category {
    :rally => (last.point.shots else 0, side)
    :point_run => (trailing(played.map(each => each.point.winner), side), side)
    :game_run => (trailing(winners(:games, [Tape { players, played }]), side), side)
    :long_game if wins_game(last) and not last.before.is_tiebreak() =>
      (played.size - (played.find_last_where(each => each.before.points.total() == 0) else 0), side)
    :long_game => (0, side)
    :aces => (played.count(each => each.point.ending is :ace and each.point.winner == side), side)
    :double_faults => (
      played.count(each => each.point.ending is :double_fault and each.point.winner == side),
      side.other(),
    )
  }
}

// Each feat that beat all before it, oldest first.
fn record_breakers(category: Category, tapes: [Tape]) -> List<Mark> {
  var marks = List<Mark>()
  for index, tape in tapes {
    for count in 1..=tape.played.size {
      (value, side) = feat(category, tape.players, tape.played[..count])
      if marks.all(mark => mark.value < value) {
        holder = tape.players.of(side)
        marks.push(Mark {
          category,
          value,
          holder,
          opponent: tape.players.of(side.other()),
          match_number: index + 1,
        })
      }
    }
  }

  marks
}

fn check_turn(turn: Turn, played: [Played]) {
  last = played[played.size - 1]
  match turn {
    :swing(side, from, to) => {
      expect from == chance(last.before, side) and to == chance(last.after, side)
      for each in played[..played.size - 1] {
        expect (chance(each.after, side) - chance(each.before, side)).abs() < to - from
      }
    }
    :new_favorite(side, lowest) => {
      expect chance(last.before, side) <= even < chance(last.after, side)
      expect played.map(each => chance(each.after, side)).min() == lowest
    }
    :comeback(side, from, level_at) => {
      expect last.after.games == Pair { first: level_at, second: level_at } and from.lead(side) < 0
      expect played.any(each => each.after.sets == last.after.sets and each.after.games == from)
    }
  }
}

fn check(fact: Fact, tapes: [Tape]) {
  now = tapes[tapes.size - 1]
  meetings = tapes.filter(tape => tape.players == now.players)
  sides = match fact {
    :tally(series, _) | :run(series, _, _) | :run_ended(series, _, _) => winners(
      series.contest,
      if series.scope is :today { meetings.last_items(1) } else { meetings[..] },
    )
    else => List<Side>()
  }

  match fact {
    :tally(_, wins) => for side in Side.all {
      expect wins.of(side) == sides.count(each => each == side)
    }
    :run(_, side, length) => expect trailing(sides, side) == length
    :run_ended(_, side, length) =>
      expect sides.last() == side.other() and trailing(sides[..sides.size - 1], side) == length
    :aces(side, count) =>
      expect count == now.played.count(each => has_last_shot(each, side, ["an ace"]))
    :double_faults(side, count) =>
      expect count == now.played.count(each => has_last_shot(each, side, ["double-faulted"]))
    :record(mark, beaten) => {
      marks = record_breakers(mark.category, tapes)
      expect marks.last() == mark
      if beaten is some(earlier) { expect marks.has(earlier) and earlier.value < mark.value }
    }
    :last_meeting(meeting) => {
      index = tapes[..tapes.size - 1].find_last_where(
        tape => tape.players == now.players and tape.played.any(each => each.after.is_over())
      )
      expect index == meeting.match_number - 1
      played = tapes[meeting.match_number - 1].played
      expect played.last()?.point.winner == meeting.winner
      expect meeting.sets == sets_text(played, meeting.winner)
    }
    :turn(turn) => check_turn(turn, now.played)
  }
}

test "every fact agrees with a slow count of the points" (seed: u32) {
  set_time_limit(120s)
  var history = History {}, tapes = List<Tape>()
  for card in random_season(seed) {
    var almanac = Almanac(history, card)
    tapes.push(Tape { players: card.players, played: [] })
    for played in card.played() {
      almanac.add(played)
      tapes[tapes.size - 1].played.push(played)
      for fact in true_facts(almanac) { check(fact, tapes) }
    }

    history.add(almanac)
  }

  for category in Category.all {
    best = record_breakers(category, tapes).last_where(mark => mark.value >= category.least)
    expect history.book.best(category) == best
  }
}
