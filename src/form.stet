// Who has won a series of things, such as points or tiebreaks: the totals, and the latest streaks.
import ./score { Pair, Side }

pub type Form {
  pub readonly wins: Pair = Pair {},
  pub readonly latest: Side? = none,
  pub readonly run: Size = 0,           // how many in a row the latest winner has won
  pub readonly previous_run: Size = 0,  // the other player's streak, which that one ended
  pub readonly winners: ProofOnly<List<Side>> = proof_only([]),
}
  claim @wins.first == @winners.count(side => side == :first)
  claim @wins.second == @winners.count(side => side == :second)
  claim @run + @previous_run <= @winners.size
  claim (@latest is none) == (@winners.size == 0)
  claim if @latest is some(side) {
    @run > 0
      and is_whole_run(@winners, @winners.size, @run, side)
      and is_whole_run(@winners, @winners.size - @run, @previous_run, side.other())
  }

// Whether this side won the `length` that come before `end`, and not the one before those.
pub spec fn is_whole_run(winners: [Side], end: Int, length: Int, side: Side) -> Bool {
  0 <= end - length <= end <= winners.size
    and (every at in end - length..end { winners[at] == side })
    and (end == length or winners[end - length - 1] != side)
}

pub fn Form.new() -> Form {
  claim result.winners.size == 0

  Form {}
}

pub fn Form.add(edit self, winner: Side) {
  claim @winners == old @winners + [winner]

  if @latest != winner {
    @previous_run = @run
    @run = 0
  }

  @run += 1
  @latest = winner
  @wins = @wins.plus_one(winner)
  @winners = proof_only(@winners + [winner])
}

test "a streak, and the one that it ended" {
  var form = Form()
  for winner in [Side.second, :first, :first, :first, :second, :second] { form.add(winner) }
  expect form.wins == Pair { first: 3, second: 3 }
  expect form.latest == :second and form.run == 2 and form.previous_run == 3
}
