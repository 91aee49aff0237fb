// Judges how surprising a fact is, in bits: n bits is as unlikely as n heads in a row.
import ./almanac { Almanac }
import ./contest { Contest }
import ./fact { Fact, Series }
import ./odds { Chance, certain }
import ./score { Pair, Side }
import ./tide { Turn }

fn bits(probability: F64) -> F64 { -probability.ln() / F64(2).ln() }

fn fraction(chance: Chance) -> F64 { F64(chance) / F64(certain) }

// How often this side can be expected to win. Today's play is judged against the pair's earlier
// matches, which count for little until there are enough of them.
fn usual_share(almanac: Almanac, series: Series, side: Side) -> F64 {
  if series.scope is :rivalry { return 0.5 }

  all = almanac.rivalry.of(series.contest).wins
  today = almanac.today.of(series.contest).wins
  share = F64(all.of(side) - today.of(side) + 8) / F64(all.total() - today.total() + 16)

  // Even after a string of routs, "14 of 26 points" doesn't sound surprising.
  share.clamp(0.35, 0.65)
}

// How much better the leader's own share explains the results than the usual one does.
fn tally_bits(almanac: Almanac, series: Series, wins: Pair) -> F64 {
  side = wins.leader() else return 0.0
  usual = usual_share(almanac, series, side)
  share = F64(wins.of(side)) / F64(wins.total())
  if share <= usual { return 0.0 }

  losses = wins.of(side.other())
  from_losses = if losses == 0 {
    0.0
  } else {
    F64(losses) * (bits(1.0 - usual) - bits(1.0 - share))
  }

  total = F64(wins.of(side)) * (bits(usual) - bits(share)) + from_losses

  // An old rivalry's totals can be very lopsided, but the players have had time to get used to it.
  if series.scope is :rivalry { min(total, 3.0) } else { total }
}

// What's played for often will often have a streak by luck alone.
table commonness(contest: Contest) -> F64 {
  :points or :service_points(_)                            => 1.25
  :points_after_error(_) or :forehands(_) or :backhands(_) => 1.0
  :long_rallies or :deuce_points or :net_shots(_) or :drop_shots(_) or :service_games(_) => 0.25
  :games or :break_points(_) or :set_points(_)             => -0.5
  :tiebreaks or :sets or :matches                          => -1.0
}

fn run_bits(almanac: Almanac, series: Series, side: Side, length: Int) -> F64 {
  F64(length) * bits(usual_share(almanac, series, side)) - commonness(series.contest)
}

fn turn_bits(turn: Turn) -> F64 {
  match turn {
    :swing(_, from, to) => 2.0 + 20.0 * fraction(to - from)
    :new_favorite(_, lowest) => 3.0 + bits(fraction(lowest))
    :comeback(side, from, _) => 3.0 + F64(from.lead(side.other()))
  }
}

pub fn surprise(almanac: Almanac, fact: Fact) -> F64 {
  match fact {
    :tally(series, wins) => tally_bits(almanac, series, wins) - commonness(series.contest)
    :run(series, side, length) => run_bits(almanac, series, side, length)
    :run_ended(series, side, length) => run_bits(almanac, series, side, length) - 0.5
    :aces(_, count) | :double_faults(_, count) => 1.5 + F64(count)
    :record(_, beaten) => if beaten is none { 7.0 } else { 12.0 }
    :last_meeting(_) => 4.0
    :turn(turn) => turn_bits(turn)
  }
}
