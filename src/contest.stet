// The things that the commentators count. Each is won by one player or the other, so no statistic
// has a mirror image that could be passed off as news.
import ./form { Form }
import ./point { Point, Shot }
import ./score { Side }
import ./scorecard { Played }

pub const long_rally = 9

pub type Contest =
  | points
  | long_rallies
  | deuce_points
  | games
  | tiebreaks
  | sets
  | matches
  | service_points(server: Side)
  | service_games(server: Side)
  | break_points(server: Side)
  | set_points(holder: Side)
  | points_after_error(culprit: Side)
  | forehands(hitter: Side)  // This and those below count only the shots that end a point.
  | backhands(hitter: Side)
  | net_shots(hitter: Side)
  | drop_shots(hitter: Side)

// The contests that a point decides, all of which go to its winner.
pub fn decided_by(played: Played, previous: Point?) -> List<Contest> {
  score = played.before
  prize = played.prize()
  var contests: List<Contest> = [:points, :service_points(score.server())]
  if played.point.shots is some(shots) and shots >= long_rally { contests.push(:long_rallies) }
  if score.is_deuce() { contests.push(:deuce_points) }
  if score.is_break_point() { contests.push(:break_points(score.server())) }
  for side in Side.all {
    if score.prize(side).ends_set() { contests.push(:set_points(side)) }
  }

  if previous is some(point) and point.is_mistake() {
    contests.push(:points_after_error(point.hitter()))
  }

  if prize.ends_game() {
    contests.push(:games)
    contests.push(if score.is_tiebreak() { :tiebreaks } else { :service_games(score.server()) })
  }

  if prize.ends_set() { contests.push(:sets) }
  if prize is :whole_match { contests.push(:matches) }
  contests + shot_contests(played.point.last_shot(), played.point.hitter())
}

fn shot_contests(shot: Shot, hitter: Side) -> List<Contest> {
  var contests = List<Contest>()
  if shot.wing is some(:forehand) { contests.push(:forehands(hitter)) }
  if shot.wing is some(:backhand) { contests.push(:backhands(hitter)) }
  if shot.stroke is some(:volley | :smash) { contests.push(:net_shots(hitter)) }
  if shot.stroke is some(:drop_shot) { contests.push(:drop_shots(hitter)) }
  contests
}

// The form in each contest that has been decided at least once.
pub data Forms { by_contest: Map<Contest, Form> = Map() }

pub fn Forms.of(self, contest: Contest) -> Form { @by_contest.get(contest) else Form() }

pub fn Forms.add(edit self, contests: [Contest], winner: Side) {
  for contest in contests { @by_contest.get_or_insert(contest, Form()).add(winner) }
}
