// A match as it was entered. Everything else about it is worked out from its points and gaps.
import time
import ./point { Players, Point }
import ./score { Format, Pair, Prize, Score, Side }

// The players are in alphabetical order, so a side is the same player in all of a pair's matches.
pub data Scorecard {
  date: time.Date,
  players: Players,
  format: Format,
  first_server: Side,
  points: List<Point> = [],  // and gaps
}

// A point or a gap that counts, with the score on either side of it.
pub data Played { point: Point, before: Score, after: Score }

pub fn Played.prize(self) -> Prize {
  match @point.ending {
    :unseen_game => @before.game_prize(@point.winner)
    :unseen_set(_) => @before.set_prize(@point.winner)
    else => @before.prize(@point.winner)
  }
}

// The games that this adds to each player's total.
pub fn Played.games_won(self) -> Pair {
  if @point.ending is :unseen_set(games) {
    return Pair {
      first: games.first - @before.games.first,
      second: games.second - @before.games.second,
    }
  }

  if @prize().ends_game() { Pair {}.plus_one(@point.winner) } else { Pair {} }
}

// The games of the set that this point or gap ends, as in "7-6" or "7-6 (7-4)".
fn Played.set_text_for(self, side: Side) -> Text {
  if @point.ending is :unseen_set(games) { return games.text_for(side) }

  games = @before.games.plus_one(@point.winner).text_for(side)
  if not @before.is_tiebreak() or @point.is_gap() { return games }
  "{games} ({@before.points.plus_one(@point.winner).text_for(side)})"
}

// The finished sets, with this side's games first.
pub fn sets_text(played: [Played], side: Side) -> Text {
  played.filter(each => each.prize().ends_set()).map(each => each.set_text_for(side)).join(", ")
}

pub fn Scorecard.opening_score(self) -> Score {
  claim result.server() == @first_server and result.format == @format
  claim result.sets.total() + result.games.total() + result.points.total() == 0

  Score(@format, @first_server)
}

// An entry counts just as it was entered, or loses its ending and nothing else.
spec fn counts_as(entered: Point, counted: Point, server: Side) -> Bool {
  counted == Point { ..entered, ending: counted.ending }
    and counted.ending == if entered.fits(server) { entered.ending } else { :untold }
}

// Plays the entries in order, until they run out or the match is won. A correction can change who
// served later points. An ace by the receiver is then still that player's point, but not an ace.
// It also stops at a set with an impossible score, which the box never lets into a match.
pub fn Scorecard.played(self) -> List<Played> {
  claim result.size <= @points.size
  spec reached = result.last()?.after else @opening_score()
  claim result.size == @points.size
    or reached.is_over()
    or not @points[result.size].can_follow(reached)
  claim every at, each in result {
    counts_as(@points[at], each.point, each.before.server())
      and each.point.fits(each.before.server())
      and each.before == (if at == 0 { @opening_score() } else { result[at - 1].after })
      and not each.before.is_over()
      and each.point.can_follow(each.before)
      and each.after == match each.point.ending {
        :unseen_game => each.before.after_game(each.point.winner)
        :unseen_set(games) => each.before.after_set(each.point.winner, games)
        else => each.before.after(each.point.winner)
      }
  }

  // The claim above gives `after` by the rules. This one says that the step to it didn't overflow,
  // which `plays_alike` needs in order to take that step again.
  claim every at, each in result { @points[at].score_after(each.before) returns _ }

  var played = List<Played>(), before = @opening_score()
  for entry in @points {
    if before.is_over() or not entry.can_follow(before) { break }
    after = entry.score_after(before)
    counted = if entry.fits(before.server()) { entry } else { Point { ..entry, ending: :untold } }
    played.push(Played { point: counted, before, after })
    before = after
  }

  played
}

pub fn Scorecard.score(self) -> Score { @played().last()?.after else @opening_score() }

// The index of the first set whose score is impossible. Those after the end of the match don't
// count.
pub fn Scorecard.first_impossible(self) -> Size? {
  count = @played().size
  if count == @points.size or @score().is_over() { none } else { count }
}

// The same match, with each player on the other side of the card.
pub fn Scorecard.swapped(self) -> Scorecard {
  Scorecard {
    ..self,
    players: Players { first: @players.second, second: @players.first },
    first_server: @first_server.other(),
    points: @points.map(entry => entry.swapped()),
  }
}

// Whether it's the card that we `had`, but for one player's name and which side each is on.
pub spec fn Scorecard.is_renamed(self, had: Scorecard, side: Side, name: Str) -> Bool {
  stayed = Scorecard { ..had, players: @players }
  moved = Scorecard { ..had.swapped(), players: @players }
  opponent = had.players.of(side.other())
  (self == stayed and @players.of(side) == name and @players.of(side.other()) == opponent)
    or (self == moved and @players.of(side.other()) == name and @players.of(side) == opponent)
}

// Whether a player has the same sets, games and points in both scores, and serves in both or
// neither.
spec fn stands_alike(score: Score, side: Side, other: Score, other_side: Side) -> Bool {
  score.sets.of(side) == other.sets.of(other_side)
    and score.games.of(side) == other.games.of(other_side)
    and score.points.of(side) == other.points.of(other_side)
    and (score.server() == side) == (other.server() == other_side)
}

// Renaming never changes the score, or who's serving. Players are found by their names.
pub proof fn renaming_keeps_score(had: Scorecard, now: Scorecard, side: Side, name: Text) {
  spec opponent = had.players.of(side.other())

  require now.is_renamed(had, side, name), name != opponent

  claim every each: Side {
    was = if now.players.of(each) == name { side } else { side.other() }
    stands_alike(now.score(), each, had.score(), was)
  }

  if now.players.of(side) == name {
    plays_alike(had, now, false, min(had.played().size, now.played().size))
  } else {
    plays_alike(had, now, true, min(had.played().size, now.played().size))
  }
}

// The rules of tennis don't care which side of the card a player is on.
proof fn steps_alike(entry: Point, score: Score, mirrored: Score) {
  require mirrored.mirrors(score), not score.is_over(), entry.can_follow(score)
  claim not mirrored.is_over() and entry.swapped().can_follow(mirrored)
  claim if entry.score_after(score) returns next
      and entry.swapped().score_after(mirrored) returns mirrored_next {
    mirrored_next.mirrors(next)
  }
}

proof fn plays_alike(had: Scorecard, now: Scorecard, is_swapped: Bool, count: Size) {
  require now == Scorecard { ..if is_swapped { had.swapped() } else { had }, players: now.players }
  require count <= had.played().size, count <= now.played().size

  spec before = if count == 0 { had.opening_score() } else { had.played()[count - 1].after }
  spec after = if count == 0 { now.opening_score() } else { now.played()[count - 1].after }
  claim if is_swapped { after.mirrors(before) } else { after == before }

  if count > 0 {
    plays_alike(had, now, is_swapped, count - 1)
    if is_swapped {
      steps_alike(
        had.points[count - 1],
        had.played()[count - 1].before,
        now.played()[count - 1].before,
      )
    }
  }
}

// A change to the points and gaps. Each has the index of the entry that it's about.
pub type Change = insert(Size, Point) | replace(Size, Point) | delete(Size)

// Where the moment after this many entries is, once the change has been made.
pub fn Change.moved(self, count: Size) -> Size {
  match self {
    :insert(at, _) if at < count => count + 1
    :delete(at) if at < count => count - 1
    else => count
  }
}

pub spec fn Change.turns(self, had: [Point], into: [Point]) -> Bool {
  match self {
    :insert(at, entry) => at <= had.size and into == had[..at] + [entry] + had[at..]
    :replace(at, entry) => at < had.size and into == had.with_item_at(at, entry)
    :delete(at) => at < had.size and into == had.without(at)
  }
}

pub fn Scorecard.apply(edit self, change: Change) {
  // A correction touches only the entry that it names.
  spec had = old @points
  claim self == Scorecard { ..old self, points: @points }
  claim change.turns(had, into: @points)

  // Every other entry is where `moved` says that it is.
  claim every index, entry in had {
    (change is :replace(at, _) | :delete(at) and at == index)
      or @points[change.moved(index + 1) - 1] == entry
  }

  match change {
    :insert(at, entry) => @points.insert(at, entry)
    :replace(at, entry) => @points[at] = entry
    :delete(at) => _ = @points.remove(at)
  }
}

// The present index of the first set that a change to an earlier entry would make impossible.
pub fn Scorecard.spoiled_by(self, change: Change) -> Int? {
  var changed = copy self
  changed.apply(change)
  at = try changed.first_impossible()
  match change {
    :insert(_, _) => at - 1
    :replace(_, _) => at
    :delete(_) => at + 1
  }
}
