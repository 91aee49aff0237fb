// The things that the commentators count. Each is won by one player or the other, so no statistic
// has a mirror image that could be passed off as news.
import ./form { Form }
import ./point { Point, Shot }
import ./score { Side }
import ./scorecard { Played }

pub const long_rally = 9

pub type Contest =
  | points
  | long_rallies
  | deuce_points
  | games
  | tiebreaks
  | sets
  | matches
  | service_points(server: Side)
  | service_games(server: Side)
  | break_points(server: Side)
  | set_points(holder: Side)
  | points_after_error(culprit: Side)
  | forehands(hitter: Side)  // This and those below count only the shots that end a point.
  | backhands(hitter: Side)
  | net_shots(hitter: Side)
  | drop_shots(hitter: Side)

// What each statistic means, for the claims. `previous` is the point before, in the same match.
pub spec fn counts_toward(contest: Contest, played: Played, previous: Point?) -> Bool {
  point = played.point
  score = played.before
  won = score.prize(point.winner)
  is_tiebreak = score.is_tiebreak()
  match contest {
    :points => true
    :long_rallies => point.shots is some(shots) and shots >= 9
    :deuce_points => not is_tiebreak and score.points.first == score.points.second >= 3
    :games => won is not :point
    :tiebreaks => won is not :point and is_tiebreak
    :sets => won is :set | :whole_match
    :matches => won is :whole_match
    :service_points(side) => score.server() == side
    :service_games(side) => score.server() == side and won is not :point and not is_tiebreak
    :break_points(side) =>
      score.server() == side and score.prize(side.other()) is not :point and not is_tiebreak
    :set_points(side) => score.prize(side) is :set | :whole_match
    :points_after_error(side) =>
      previous is some(last) and last.winner != side and last.ending is :double_fault | :error(_, _)
    :forehands(side) => ending_shot(point, side).wing is some(:forehand)
    :backhands(side) => ending_shot(point, side).wing is some(:backhand)
    :net_shots(side) => ending_shot(point, side).stroke is some(:volley | :smash)
    :drop_shots(side) => ending_shot(point, side).stroke is some(:drop_shot)
  }
}

// Who won each of a match's points that count toward this contest, in order.
pub spec fn winners_of(contest: Contest, played: [Played]) -> [Side] {
  last = played.last() else return []
  earlier = played[..played.size - 1]
  winners_of(contest, earlier) + result_in(contest, last, earlier.last()?.point)
}

pub spec fn result_in(contest: Contest, played: Played, previous: Point?) -> [Side] {
  if counts_toward(contest, played, previous) { [played.point.winner] } else { [] }
}

// A winner is the shot of the player who won the point, and an error that of the one who lost it.
spec fn ending_shot(point: Point, side: Side) -> Shot {
  match point.ending {
    :winner(shot) if point.winner == side => shot
    :error(shot, _) if point.winner != side => shot
    else => Shot {}
  }
}

// The contests that a point decides, all of which go to its winner.
pub fn decided_by(played: Played, previous: Point?) -> List<Contest> {
  claim every contest: Contest {
    result.count_of(contest) == if counts_toward(contest, played, previous) { 1 } else { 0 }
  }

  point = played.point
  score = played.before
  prize = played.prize()
  shot = point.last_shot()
  var contests: List<Contest> = [:points, :service_points(score.server())]
  add_if(edit contests, :long_rallies, point.shots is some(shots) and shots >= long_rally)
  add_if(edit contests, :deuce_points, score.is_deuce())
  add_if(edit contests, :break_points(score.server()), score.is_break_point())
  add_if(edit contests, :set_points(:first), score.prize(:first).ends_set())
  add_if(edit contests, :set_points(:second), score.prize(:second).ends_set())
  if previous is some(last) {
    add_if(edit contests, :points_after_error(last.hitter()), last.is_mistake())
  }

  add_if(edit contests, :games, prize.ends_game())
  add_if(edit contests, :tiebreaks, prize.ends_game() and score.is_tiebreak())
  add_if(
    edit contests,
    :service_games(score.server()),
    prize.ends_game() and not score.is_tiebreak(),
  )
  add_if(edit contests, :sets, prize.ends_set())
  add_if(edit contests, :matches, prize is :whole_match)
  add_if(edit contests, :forehands(point.hitter()), shot.wing is some(:forehand))
  add_if(edit contests, :backhands(point.hitter()), shot.wing is some(:backhand))
  add_if(edit contests, :net_shots(point.hitter()), shot.stroke is some(:volley | :smash))
  add_if(edit contests, :drop_shots(point.hitter()), shot.stroke is some(:drop_shot))
  contests
}

fn add_if(edit contests: List<Contest>, contest: Contest, is_decided: Bool) {
  claim every other: Contest {
    contests.count_of(other)
      == (old contests).count_of(other) + if is_decided and other == contest { 1 } else { 0 }
  }

  if is_decided { contests.push(contest) }
}

// The form in each contest that has been decided at least once.
pub data Forms { by_contest: Map<Contest, Form> = Map() }

pub fn Forms.of(self, contest: Contest) -> Form { @by_contest.get(contest) else Form() }

pub fn Forms.add(edit self, contests: [Contest], winner: Side) {
  claim every contest: Contest {
    if contests.count_of(contest) <= 1 {
      @of(contest).winners
        == (old self).of(contest).winners + if contests.has(contest) { [winner] } else { [] }
    }
  }

  for contest in contests { @by_contest.get_or_insert(contest, Form()).add(winner) }
}
