// The things that the commentators count. Each is won by one player or the other, so no statistic
// has a mirror image that could be passed off as news.
import ./point { Gap, Point, Shot }
import ./score { Side }
import ./scorecard { Played }

pub const long_rally = 9

pub type Contest =
  | points
  | long_rallies
  | deuce_points
  | games
  | tiebreaks
  | sets
  | matches
  | service_points(server: Side)
  | service_games(server: Side)
  | break_points(server: Side)
  | set_points(holder: Side)
  | points_after_error(culprit: Side)
  | forehands(hitter: Side)  // This and those below count only the shots that end a point.
  | backhands(hitter: Side)
  | net_shots(hitter: Side)
  | drop_shots(hitter: Side)

// The same contest, once the players have swapped sides on the scorecard.
pub fn Contest.swapped(self) -> Contest {
  match self {
    :points | :long_rallies | :deuce_points | :games | :tiebreaks | :sets | :matches => self
    :service_points(side) => :service_points(side.other())
    :service_games(side) => :service_games(side.other())
    :break_points(side) => :break_points(side.other())
    :set_points(side) => :set_points(side.other())
    :points_after_error(side) => :points_after_error(side.other())
    :forehands(side) => :forehands(side.other())
    :backhands(side) => :backhands(side.other())
    :net_shots(side) => :net_shots(side.other())
    :drop_shots(side) => :drop_shots(side.other())
  }
}

// What a contest counts. A tiebreak goes with the sets, since a set's score says who won it.
pub type Level = points | games | sets

pub fn Contest.level(self) -> Level {
  match self {
    :tiebreaks | :sets | :matches => :sets
    :games | :service_games(_) => :games
    else => :points
  }
}

// Whether a gap may hide some of a contest's results, or the order that they came in. Streaks,
// caveats and theories all go by this.
pub fn Contest.is_hidden_by(self, gap: Gap) -> Bool {
  match @level() {
    :points => true
    :games => gap is :set
    :sets => false
  }
}

// What each statistic means, for the claims. `previous` is the entry before, in the same match.
pub spec fn counts_toward(contest: Contest, played: Played, previous: Point?) -> Bool {
  if played.point.is_gap() { return gap_counts_toward(contest, played) }

  point = played.point
  score = played.before
  won = score.prize(point.winner)
  is_tiebreak = score.is_tiebreak()
  match contest {
    :points => true
    :long_rallies => point.shots is some(shots) and shots >= 9
    :deuce_points => not is_tiebreak and score.points.first == score.points.second >= 3
    :games => won is not :point
    :tiebreaks => won is not :point and is_tiebreak
    :sets => won is :set | :whole_match
    :matches => won is :whole_match
    :service_points(side) => score.server() == side
    :service_games(side) => score.server() == side and won is not :point and not is_tiebreak
    :break_points(side) =>
      score.server() == side and score.prize(side.other()) is not :point and not is_tiebreak
    :set_points(side) => score.prize(side) is :set | :whole_match
    :points_after_error(side) =>
      previous is some(last) and last.winner != side and last.ending is :double_fault | :error(_, _)
    :forehands(side) => ending_shot(point, side).wing is some(:forehand)
    :backhands(side) => ending_shot(point, side).wing is some(:backhand)
    :net_shots(side) => ending_shot(point, side).stroke is some(:volley | :smash)
    :drop_shots(side) => ending_shot(point, side).stroke is some(:drop_shot)
  }
}

// The games that a set adds aren't among these. They count only in a tally, by `wins_from`.
spec fn gap_counts_toward(contest: Contest, played: Played) -> Bool {
  score = played.before
  winner = played.point.winner
  match (played.point.ending, contest) {
    (:unseen_game, :games) => true
    (:unseen_game, :service_games(side)) => score.server() == side and not score.is_tiebreak()
    (:unseen_game, :tiebreaks) => score.is_tiebreak()
    (:unseen_game, :sets) => score.game_prize(winner) is :set | :whole_match
    (:unseen_game, :matches) => score.game_prize(winner) is :whole_match
    (:unseen_set(games), :tiebreaks) => games.lead(winner) == 1
    (:unseen_set(_), :sets) => true
    (:unseen_set(_), :matches) => score.sets.of(winner) + 1 == score.format.sets_to_win
    else => false
  }
}

// Whether it's a gap that could have broken a streak in this contest.
pub spec fn interrupts(entry: Point, contest: Contest) -> Bool {
  match contest {
    :tiebreaks | :sets | :matches => false
    :games | :service_games(_) => entry.ending is :unseen_set(_)
    else => entry.ending is :unseen_game | :unseen_set(_)
  }
}

// What one point or gap adds to this side's tally.
pub spec fn wins_from(contest: Contest, side: Side, played: Played, previous: Point?) -> Int {
  if contest is :games and played.point.ending is :unseen_set(games) {
    return games.of(side) - played.before.games.of(side)
  }

  if counts_toward(contest, played, previous) and played.point.winner == side { 1 } else { 0 }
}

// This side's tally in a match.
pub spec fn wins_in(contest: Contest, side: Side, played: [Played]) -> Int {
  last = played.last() else return 0
  earlier = played[..played.size - 1]
  wins_in(contest, side, earlier) + wins_from(contest, side, last, earlier.last()?.point)
}

// The winners that a streak can run through, after one more point or gap.
pub spec fn carried_on(contest: Contest, had: [Side], played: Played, previous: Point?) -> [Side] {
  if interrupts(played.point, contest) { return [] }
  if counts_toward(contest, played, previous) { had + [played.point.winner] } else { had }
}

// The winners that a streak can run through, in order, after a match that began with `had`.
pub spec fn unbroken_in(contest: Contest, had: [Side], played: [Played]) -> [Side] {
  last = played.last() else return had
  earlier = played[..played.size - 1]
  carried_on(contest, unbroken_in(contest, had, earlier), last, earlier.last()?.point)
}

spec fn Contest.is_of_points(self) -> Bool {
  self is not :games | :service_games(_) | :tiebreaks | :sets | :matches
}

// No tally of points, rallies or shots counts one that nobody entered.
pub proof fn gaps_add_no_points(contest: Contest, played: [Played]) {
  spec total = wins_in(contest, :first, played) + wins_in(contest, :second, played)
  spec entered = played.count(each => each.point.ending is not :unseen_game | :unseen_set(_))
  claim if contest.is_of_points() { total <= entered }
  claim if contest is :points { total == entered }

  if played.size > 0 { gaps_add_no_points(contest, played[..played.size - 1]) }
}

// No streak of points reaches back past any gap, and no streak of games past an unseen set.
pub proof fn streaks_stop_at_gaps(contest: Contest, had: [Side], played: [Played], at: Size) {
  require at < played.size, played[at].point.is_gap()

  spec is_set = played[at].point.ending is :unseen_set(_)
  claim if contest.is_of_points() or (is_set and contest is :games | :service_games(_)) {
    unbroken_in(contest, had, played).size < played.size - at
  }

  if at < played.size - 1 {
    streaks_stop_at_gaps(contest, had, played[..played.size - 1], at)
  }
}

// A winner is the shot of the player who won the point, and an error that of the one who lost it.
spec fn ending_shot(point: Point, side: Side) -> Shot {
  match point.ending {
    :winner(shot) if point.winner == side => shot
    :error(shot, _) if point.winner != side => shot
    else => Shot {}
  }
}

// The contests that a point or a gap decides, all of which go to its winner.
pub fn decided_by(played: Played, previous: Point?) -> List<Contest> {
  claim every contest: Contest {
    result.count_of(contest) == if counts_toward(contest, played, previous) { 1 } else { 0 }
  }

  point = played.point
  score = played.before
  prize = played.prize()
  shot = point.last_shot()
  var contests = List<Contest>()
  if not point.is_gap() {
    contests = [:points, :service_points(score.server())]
    add_if(edit contests, :long_rallies, point.shots is some(shots) and shots >= long_rally)
    add_if(edit contests, :deuce_points, score.is_deuce())
    add_if(edit contests, :break_points(score.server()), score.is_break_point())
    add_if(edit contests, :set_points(:first), score.prize(:first).ends_set())
    add_if(edit contests, :set_points(:second), score.prize(:second).ends_set())
    if previous is some(last) {
      add_if(edit contests, :points_after_error(last.hitter()), last.is_mistake())
    }
  }

  if point.ending is :unseen_set(games) {
    // Only a tiebreak wins a set by one game.
    add_if(edit contests, :tiebreaks, games.lead(point.winner) == 1)
  } else if prize.ends_game() {
    add_if(edit contests, :games, true)
    add_if(edit contests, :tiebreaks, score.is_tiebreak())
    add_if(edit contests, :service_games(score.server()), not score.is_tiebreak())
  }

  add_if(edit contests, :sets, prize.ends_set())
  add_if(edit contests, :matches, prize is :whole_match)
  add_if(edit contests, :forehands(point.hitter()), shot.wing is some(:forehand))
  add_if(edit contests, :backhands(point.hitter()), shot.wing is some(:backhand))
  add_if(edit contests, :net_shots(point.hitter()), shot.stroke is some(:volley | :smash))
  add_if(edit contests, :drop_shots(point.hitter()), shot.stroke is some(:drop_shot))
  contests
}

fn add_if(edit contests: List<Contest>, contest: Contest, is_decided: Bool) {
  claim every other: Contest {
    contests.count_of(other)
      == (old contests).count_of(other) + if is_decided and other == contest { 1 } else { 0 }
  }

  if is_decided { contests.push(contest) }
}
