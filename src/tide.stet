// Spots the turning points of a match as they happen.
import ./odds { Chance, certain, chance, even }
import ./score { Pair, Score, Side }
import ./scorecard { Played }

const big_swing = certain / 10
const long_odds = certain * 3 / 10
const big_deficit = 3

pub type Turn =
  | swing(side: Side, from: Chance, to: Chance)  // the biggest of the match so far
  | new_favorite(side: Side, lowest: Chance)
  | comeback(side: Side, from: Pair, level_at: Int)  // in games, within one set

data Trough { chance: Chance = even, games: Pair = Pair {} }

pub type Tide {
  biggest_swing: Int = 0,
  first: Trough = Trough {},
  second: Trough = Trough {},
  comeback: Turn? = none,  // the one that the latest game completed
}

pub fn Tide.new() -> Tide { Tide {} }

fn Tide.trough(self, side: Side) -> edit Trough {
  if side is :first { @first } else { @second }
}

// Returns the ways in which this point or gap turned the match. Winning it outright isn't one, and
// only a point has a swing.
pub fn Tide.add(edit self, played: Played) -> List<Turn> {
  ends_game = played.prize().ends_game()
  if ends_game { @comeback = @follow_games(played) }
  if played.after.is_over() { return [] }

  side = played.point.winner
  from = chance(played.before, side)
  to = chance(played.after, side)
  var turns = List<Turn>()
  if not played.point.is_gap() and to - from > @biggest_swing {
    @biggest_swing = to - from
    if to - from >= big_swing { turns.push(:swing(side, from, to)) }
  }

  if from <= even and @new_favorite(side, to) is some(favorite) { turns.push(favorite) }
  edit opponent = @trough(side.other())
  opponent.chance = min(opponent.chance, certain - to)

  if ends_game and @comeback is some(comeback) { turns.push(comeback) }
  turns
}

// The turns that still hold at this score, which is the latest, whichever entry brought them about.
pub fn Tide.standing(self, score: Score) -> List<Turn> {
  var turns = Side.all.filter_map(side => @new_favorite(side, chance(score, side)))
  if @comeback is some(comeback) { turns.push(comeback) }
  turns
}

fn Tide.new_favorite(self, side: Side, now: Chance) -> Turn? {
  lowest = @trough(side).chance
  if now > even and lowest <= long_odds { :new_favorite(side, lowest) } else { none }
}

// After each game, keeps each player's worst position since the games were last level.
fn Tide.follow_games(edit self, played: Played) -> Turn? {
  side = played.point.winner
  games = played.after.games
  if games.leader() is not none {
    edit opponent = @trough(side.other())
    if games.lead(side) > opponent.games.lead(side) { opponent.games = games }
    return none
  }

  worst = @trough(side).games
  @first.games = Pair {}
  @second.games = Pair {}

  // A set that ends unseen can go from any games to the next set's 0-all, which isn't drawing
  // level.
  if played.prize().ends_set() or worst.lead(side.other()) < big_deficit { return none }
  :comeback(side, worst, games.first)
}
