// Who's likely to win, if every point still to play is a coin toss.
import ./score { Score, Side }
import ./scorecard { Played }

// Every chance in a match is a whole number of these parts, so that equal swings compare equal.
pub const certain = 1 << 40
pub const even = certain / 2

pub type Chance = Int where 0 <= it <= certain

// The chance of at least `needed` heads in this many tosses.
fn at_least(needed: Int, tosses: Int) -> F64 {
  var ways = 1, total = 0
  for heads in 0..=tosses {
    if heads >= needed { total += ways }
    ways = ways * (tosses - heads) / (heads + 1)
  }

  F64(total) / F64(1 << tosses)
}

// The chance of winning a race to the target. Until both are one short of it, the need to win by
// two makes no difference, because deuce is as even as a single deciding toss.
fn race(won: Int, lost: Int, target: Int, must_win_by_two: Bool) -> F64 {
  if must_win_by_two and min(won, lost) >= target - 1 { return 0.5 + F64(won - lost) / 4.0 }
  if won >= target { return 1.0 }
  if lost >= target { return 0.0 }
  at_least(target - won, 2 * target - won - lost - 1)
}

fn blend(chance: F64, if_won: F64, if_lost: F64) -> F64 {
  chance * if_won + (1.0 - chance) * if_lost
}

fn game_chance(score: Score, side: Side) -> F64 {
  points = score.points
  race(points.of(side), points.of(side.other()), score.points_to_win(), score.must_win_by_two())
}

fn set_chance(score: Score, side: Side) -> F64 {
  if score.is_tiebreak() { return game_chance(score, side) }

  won = score.games.of(side)
  lost = score.games.of(side.other())
  target = score.format.games_to_win()
  blend(
    game_chance(score, side),
    race(won + 1, lost, target, true),
    race(won, lost + 1, target, true),
  )
}

pub fn chance(score: Score, side: Side) -> Chance {
  if score.winner() is some(winner) {
    return if winner == side { certain } else { 0 }
  }

  won = score.sets.of(side)
  lost = score.sets.of(side.other())
  target = score.format.sets_to_win
  share = blend(
    set_chance(score, side),
    race(won + 1, lost, target, false),
    race(won, lost + 1, target, false),
  )
  (share * F64(certain)).to_int(0, certain) else panic("a chance is between 0 and 1")
}

// How much a point raised its winner's chance of the match.
pub fn swing(played: Played) -> Int {
  chance(played.after, played.point.winner) - chance(played.before, played.point.winner)
}

pub type Percent = about(Int) | under_1 | over_99

// Only a finished match is ever given as 0% or 100%.
pub fn rounded(share: Chance) -> Percent {
  whole = share.mul_div(100, certain, :half_even) else panic("a percentage fits in an Int")
  if whole == 0 and share > 0 { return :under_1 }
  if whole == 100 and share < certain { return :over_99 }
  :about(whole)
}

pub fn percent(share: Chance) -> Text {
  match rounded(share) {
    :about(whole) => "{whole}%"
    :under_1 => "under 1%"
    :over_99 => "over 99%"
  }
}
