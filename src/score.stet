// The rules of tennis: who serves, and when a game, a set and the match are won.

pub type Side = first | second

pub fn Side.other(self) -> Side {
  claim result != self

  if self is :first { :second } else { :first }
}

// A count for each player.
pub data Pair { first: Size = 0, second: Size = 0 }

pub fn Pair.of(self, side: Side) -> Size {
  if side is :first { @first } else { @second }
}

pub fn Pair.total(self) -> Int { @first + @second }

pub fn Pair.lead(self, side: Side) -> Int { @of(side) - @of(side.other()) }

pub fn Pair.leader(self) -> Side? {
  if @first > @second { :first } else if @second > @first { :second } else { none }
}

pub fn Pair.plus_one(self, side: Side) -> Pair {
  claim result.of(side) == @of(side) + 1 and result.of(side.other()) == @of(side.other())

  match side {
    :first => Pair { ..self, first: @first + 1 }
    :second => Pair { ..self, second: @second + 1 }
  }
}

pub fn Pair.swapped(self) -> Pair { Pair { first: @second, second: @first } }

// The two counts with this side's first, as in "6-4".
pub fn Pair.text_for(self, side: Side) -> Text { "{@of(side)}-{@of(side.other())}" }

pub type SetsToWin = Int where 1 <= it <= 3

pub data Format {
  sets_to_win: SetsToWin = 2,
  has_short_sets: Bool = false,
  has_advantage: Bool = true,
}

pub fn Format.games_to_win(self) -> Int {
  if @has_short_sets { 4 } else { 6 }
}

// The largest thing that a point wins.
pub type Prize = point | game | set | whole_match

pub fn Prize.ends_game(self) -> Bool { self is not :point }

pub fn Prize.ends_set(self) -> Bool { self is :set | :whole_match }

pub type Score {
  pub readonly format: Format,
  pub readonly sets: Pair = Pair {},
  pub readonly games: Pair = Pair {},   // in this set
  pub readonly points: Pair = Pair {},  // in this game
  pub readonly opening_server: Side,    // who serves the first point of this game
}
  // Play never goes on in a game, a set or a match that someone has already won.
  claim every side: Side {
    not has_game(@format, @games, @points.of(side), @points.of(side.other()))
  }
  claim every side: Side {
    not has_set(@format, @games.of(side), @games.of(side.other()))
  }
  claim max(@games.first, @games.second) <= @format.games_to_win()
  claim max(@sets.first, @sets.second) <= @format.sets_to_win
  claim min(@sets.first, @sets.second) < @format.sets_to_win

// The rule book's words, for the claims.
spec fn calls_for_tiebreak(format: Format, games: Pair) -> Bool {
  all = if format.has_short_sets { 4 } else { 6 }
  games.first == all and games.second == all
}

spec fn has_game(format: Format, games: Pair, won: Int, lost: Int) -> Bool {
  if calls_for_tiebreak(format, games) {
    won >= 7 and won - lost >= 2
  } else {
    won >= 4 and won - lost >= if format.has_advantage { 2 } else { 1 }
  }
}

spec fn has_set(format: Format, won: Int, lost: Int) -> Bool {
  all = if format.has_short_sets { 4 } else { 6 }
  won > all or (won == all and won - lost >= 2)
}

pub fn Score.new(format: Format, first_server: Side) -> Score {
  claim result.sets.total() == 0 and result.games.total() == 0 and result.points.total() == 0
  claim result.format == format and result.opening_server == first_server

  Score { format, opening_server: first_server }
}

// Whether it's the other score, with the players on each other's sides.
pub spec fn Score.mirrors(self, other: Score) -> Bool {
  @format == other.format
    and @sets == other.sets.swapped()
    and @games == other.games.swapped()
    and @points == other.points.swapped()
    and @opening_server == other.opening_server.other()
}

pub fn Score.winner(self) -> Side? {
  claim every side: Side { (result == side) == (@sets.of(side) == @format.sets_to_win) }

  if max(@sets.first, @sets.second) == @format.sets_to_win { @sets.leader() } else { none }
}

pub fn Score.is_over(self) -> Bool { @winner() is not none }

pub fn Score.is_tiebreak(self) -> Bool {
  claim result == calls_for_tiebreak(@format, @games)

  @games.first == @format.games_to_win() and @games.second == @games.first
}

pub fn Score.points_to_win(self) -> Int {
  if @is_tiebreak() { 7 } else { 4 }
}

pub fn Score.must_win_by_two(self) -> Bool { @is_tiebreak() or @format.has_advantage }

pub fn Score.is_deuce(self) -> Bool {
  not @is_tiebreak() and @points.first >= 3 and @points.first == @points.second
}

// In a tiebreak, the serve changes after the first point and then after every second one.
pub fn Score.server(self) -> Side {
  claim if @points.total() == 0 { result == @opening_server }

  has_changed = @is_tiebreak() and @points.total() % 4 is 1 | 2
  if has_changed { @opening_server.other() } else { @opening_server }
}

// What this side would win by winning the next point.
pub fn Score.prize(self, side: Side) -> Prize {
  spec wins_game = has_game(@format, @games, @points.of(side) + 1, @points.of(side.other()))
  spec wins_set = wins_game and has_set(@format, @games.of(side) + 1, @games.of(side.other()))
  claim result.ends_game() == wins_game
  claim result.ends_set() == wins_set
  claim (result is :whole_match) == (wins_set and @sets.of(side) + 1 == @format.sets_to_win)

  is_game_point =
    @points.of(side) + 1 >= @points_to_win() and (@points.lead(side) > 0 or not @must_win_by_two())
  if is_game_point { @game_prize(side) } else { :point }
}

// What this side would win by winning this game or tiebreak.
pub fn Score.game_prize(self, side: Side) -> Prize {
  spec wins_set = has_set(@format, @games.of(side) + 1, @games.of(side.other()))
  claim result == if wins_set { @set_prize(side) } else { Prize.game }

  is_set_game = @games.of(side) + 1 >= @format.games_to_win() and @games.lead(side) > 0
  if is_set_game or @is_tiebreak() { @set_prize(side) } else { :game }
}

// What this side would win by winning this set.
pub fn Score.set_prize(self, side: Side) -> Prize {
  if @sets.of(side) + 1 == @format.sets_to_win { :whole_match } else { :set }
}

pub fn Score.is_break_point(self) -> Bool {
  not @is_tiebreak() and @prize(@server().other()).ends_game()
}

// The score once this side has won the next point.
pub fn Score.after(self, side: Side) -> Score {
  require not @is_over()
  spec won = @prize(side)
  claim result.format == @format
  claim result.points == if won.ends_game() { Pair {} } else { @points.plus_one(side) }
  claim if won is :point { result.games == @games }
  claim if won is :game { result.games == @games.plus_one(side) }
  claim if won.ends_set() { result.games == Pair {} }
  claim result.sets == if won.ends_set() { @sets.plus_one(side) } else { @sets }
  claim (result.opening_server != @opening_server) == won.ends_game()

  // The serve changes within a game only in a tiebreak, after each odd-numbered point. Whoever
  // received a game's first point, or a tiebreak's, serves the next game.
  claim if won is :point {
    (result.server() != @server())
      == (calls_for_tiebreak(@format, @games) and result.points.total() % 2 == 1)
  }

  claim if won.ends_game() { result.server() == @opening_server.other() }

  // Nobody wins a match by losing a point.
  claim result.winner() != side.other()

  if @prize(side).ends_game() { return @after_game(side) }
  Score { ..self, points: @points.plus_one(side) }
}

// The score once this side has won this game or tiebreak, from wherever it stands.
pub fn Score.after_game(self, side: Side) -> Score {
  require not @is_over()
  spec wins_set = has_set(@format, @games.of(side) + 1, @games.of(side.other()))
  claim result.format == @format and result.points == Pair {}
  claim result.games == if wins_set { Pair {} } else { @games.plus_one(side) }
  claim result.sets == if wins_set { @sets.plus_one(side) } else { @sets }
  claim result.server() == @opening_server.other()

  opening_server = @opening_server.other()
  if @game_prize(side).ends_set() {
    Score { format: @format, sets: @sets.plus_one(side), opening_server }
  } else {
    Score { ..self, points: Pair {}, games: @games.plus_one(side), opening_server }
  }
}

// Whether this side can still win this set with these as its final games.
pub fn Score.can_end_set(self, side: Side, games: Pair) -> Bool {
  // The last game wins the set, which nobody had won before it, and no game is given back.
  spec own = games.of(side)
  spec others = games.of(side.other())
  claim result
    == (has_set(@format, own, others)
      and not has_set(@format, own - 1, others)
      and not has_set(@format, others, own - 1)
      and own > @games.of(side)
      and others >= @games.of(side.other()))

  won = games.of(side)
  lost = games.of(side.other())
  target = @format.games_to_win()
  is_result = if lost <= target - 2 { won == target } else { lost <= target and won == target + 1 }
  is_result and games.first >= @games.first and games.second >= @games.second
}

// The score once this side has won this set, with these as its final games.
pub fn Score.after_set(self, side: Side, games: Pair) -> Score {
  require not @is_over(), @can_end_set(side, games)
  claim result.format == @format and result.sets == @sets.plus_one(side)
  claim result.games == Pair {} and result.points == Pair {}

  // The serve changes once for each game, and a tiebreak is one game.
  claim (result.server() == @opening_server) == (games.total() % 2 == @games.total() % 2)

  has_changed = (games.total() - @games.total()) % 2 == 1
  opening_server = if has_changed { @opening_server.other() } else { @opening_server }
  Score { format: @format, sets: @sets.plus_one(side), opening_server }
}
