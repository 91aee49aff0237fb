// Who has won a series of things, such as points or tiebreaks: the totals, and the latest streaks.
import ./score { Pair, Side }

pub type Form {
  pub readonly wins: Pair = Pair {},
  pub readonly latest: Side? = none,  // since the streaks last started again
  pub readonly run: Size = 0,  // how many in a row the latest winner has won
  pub readonly previous_run: Size = 0,  // the other player's streak, which that one ended
  pub readonly unbroken: ProofOnly<List<Side>> = proof_only([]),  // the winners since then
}
  claim @run + @previous_run <= @unbroken.size
  claim (@latest is none) == (@unbroken.size == 0)
  claim if @latest is some(side) {
    @run > 0
      and is_whole_run(@unbroken, @unbroken.size, @run, side)
      and is_whole_run(@unbroken, @unbroken.size - @run, @previous_run, side.other())
  }

// Whether this side won the `length` that come before `end`, and not the one before those.
pub spec fn is_whole_run(winners: [Side], end: Int, length: Int, side: Side) -> Bool {
  0 <= end - length <= end <= winners.size
    and (every at in end - length..end { winners[at] == side })
    and (end == length or winners[end - length - 1] != side)
}

pub fn Form.new() -> Form {
  claim result.wins == Pair {} and result.unbroken.size == 0

  Form {}
}

pub fn Form.add(edit self, winner: Side) {
  claim every side: Side {
    @wins.of(side) == (old @wins).of(side) + if side == winner { 1 } else { 0 }
  }

  claim @unbroken == old @unbroken + [winner]

  if @latest != winner {
    @previous_run = @run
    @run = 0
  }

  @run += 1
  @latest = winner
  @wins = @wins.plus_one(winner)
  @unbroken = proof_only(@unbroken + [winner])
}

// Adds those that a gap is known to have had, in an unknown order, and starts the streaks again.
pub fn Form.add_unseen(edit self, won: Pair) {
  claim every side: Side { @wins.of(side) == (old @wins).of(side) + won.of(side) }
  claim @unbroken.size == 0

  self = Form { wins: Pair { first: @wins.first + won.first, second: @wins.second + won.second } }
}

test "a streak, and the one that it ended" {
  var form = Form()
  for winner in [Side.second, :first, :first, :first, :second, :second] { form.add(winner) }
  expect form.wins == Pair { first: 3, second: 3 }
  expect form.latest == :second and form.run == 2 and form.previous_run == 3
}
