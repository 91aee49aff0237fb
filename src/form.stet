// Who has won a series of things, such as points or tiebreaks: the totals, and the latest streaks.
import ./contest { Contest, carried_on, counts_toward, interrupts, wins_from }
import ./point { Gap, Point }
import ./score { Pair, Side }
import ./scorecard { Played }

pub type Form {
  pub readonly wins: Pair = Pair {},
  pub readonly latest: Side? = none,  // since the streaks last started again
  pub readonly run: Size = 0,  // how many in a row the latest winner has won
  pub readonly previous_run: Size = 0,  // the other player's streak, which that one ended
  pub readonly unbroken: ProofOnly<List<Side>> = proof_only([]),  // the winners since then
}
  claim @run + @previous_run <= @unbroken.size
  claim (@latest is none) == (@unbroken.size == 0)
  claim if @latest is some(side) {
    @run > 0
      and is_whole_run(@unbroken, @unbroken.size, @run, side)
      and is_whole_run(@unbroken, @unbroken.size - @run, @previous_run, side.other())
  }

// Whether this side won the `length` that come before `end`, and not the one before those.
pub spec fn is_whole_run(winners: [Side], end: Int, length: Int, side: Side) -> Bool {
  0 <= end - length <= end <= winners.size
    and (every at in end - length..end { winners[at] == side })
    and (end == length or winners[end - length - 1] != side)
}

pub fn Form.new() -> Form {
  claim result.wins == Pair {} and result.unbroken.size == 0

  Form {}
}

pub fn Form.add(edit self, winner: Side) {
  claim every side: Side {
    @wins.of(side) == (old @wins).of(side) + if side == winner { 1 } else { 0 }
  }

  claim @unbroken == old @unbroken + [winner]

  if @latest != winner {
    @previous_run = @run
    @run = 0
  }

  @run += 1
  @latest = winner
  @wins = @wins.plus_one(winner)
  @unbroken = proof_only(@unbroken + [winner])
}

pub fn Form.restart_streaks(edit self) {
  claim @wins == old @wins and @unbroken.size == 0

  self = Form { wins: @wins }
}

// Adds wins that came in an unknown order, and so are part of no streak.
pub fn Form.add_unseen(edit self, won: Pair) {
  claim every side: Side { @wins.of(side) == (old @wins).of(side) + won.of(side) }
  claim @unbroken.size == 0

  self = Form { wins: Pair { first: @wins.first + won.first, second: @wins.second + won.second } }
}

// The form in each contest that has been decided at least once.
pub data Forms {
  by_contest: Map<Contest, Form> = Map(),
  widest_gap: Gap? = none,  // A set hides all that a game does.
}

pub fn Forms.has_gap(self) -> Bool { @widest_gap is not none }

pub spec fn Forms.has_unseen_set(self) -> Bool { @widest_gap is some(:set) }

pub fn Forms.of(self, contest: Contest) -> Form { @by_contest.get(contest) else Form() }

fn Forms.add(edit self, contests: [Contest], winner: Side) {
  claim @widest_gap == old @widest_gap
  claim every contest: Contest {
    if contests.count_of(contest) <= 1 {
      had = (old self).of(contest)
      @of(contest).unbroken == had.unbroken + if contests.has(contest) { [winner] } else { [] }
    }
  }

  claim every contest: Contest {
    every side: Side {
      won = if side == winner { contests.count_of(contest) } else { 0 }
      @of(contest).wins.of(side) == (old self).of(contest).wins.of(side) + won
    }
  }

  for contest in contests { @by_contest.get_or_insert(contest, Form()).add(winner) }
}

// Whether a gap may have left this contest's tally short. A set's score gives all of its games.
pub fn Forms.is_partial(self, contest: Contest) -> Bool {
  @widest_gap is some(gap) and contest.is_hidden_by(gap) and contest is not :games
}

// Starts again the streaks that a gap could have broken, and adds the games of a set.
fn Forms.add_gap(edit self, played: Played, gap: Gap) {
  require played.point.gap() == gap
  claim @has_gap()
    and @has_unseen_set() == ((old self).has_unseen_set() or played.point.ending is :unseen_set(_))
  claim every contest: Contest {
    had = (old self).of(contest)
    @of(contest).unbroken == if interrupts(played.point, contest) { [] } else { had.unbroken }
  }

  claim every contest: Contest {
    every side: Side {
      is_added = contest is :games and played.point.ending is :unseen_set(_)
      @of(contest).wins.of(side)
        == (old self).of(contest).wins.of(side)
          + if is_added { wins_from(:games, side, played, none) } else { 0 }
    }
  }

  if @widest_gap is not some(:set) { @widest_gap = gap }
  for contest, edit form in @by_contest {
    if contest.is_hidden_by(gap) { form.restart_streaks() }
  }

  if gap is :set {
    @by_contest.get_or_insert(:games, Form()).add_unseen(played.games_won())
  }
}

// Counts one more point or gap, given the contests that it `decided`.
pub fn Forms.count(edit self, played: Played, decided: [Contest], previous: ProofOnly<Point?>) {
  proved require every contest: Contest {
    decided.count_of(contest) == if counts_toward(contest, played, previous) { 1 } else { 0 }
  }

  claim @has_gap() == ((old self).has_gap() or played.point.is_gap())
  claim @has_unseen_set() == ((old self).has_unseen_set() or played.point.ending is :unseen_set(_))
  claim every contest: Contest {
    every side: Side {
      @of(contest).wins.of(side)
        == (old self).of(contest).wins.of(side) + wins_from(contest, side, played, previous)
    }
  }

  claim every contest: Contest {
    @of(contest).unbroken == carried_on(contest, (old self).of(contest).unbroken, played, previous)
  }

  @add(decided, played.point.winner)
  if played.point.gap() is some(gap) { @add_gap(played, gap) }
}
