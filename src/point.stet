// An entry is one point as the players reported it, or a gap: a game or a set whose end nobody saw.
// A gap is numbered, saved and corrected like a point, but it's never counted as one. So the type
// `Point` and a scorecard's `points` hold both kinds, as the archive does.
import ./score { Pair, Score, Side }

pub data Players { first: Text, second: Text }

pub fn Players.of(self, side: Side) -> Str {
  if side is :first { @first } else { @second }
}

pub fn Players.text(self) -> Text { "{@first} v {@second}" }

pub type Wing = forehand | backhand

pub table Stroke | label: Str {
  serve          | "serve"
  service_return | "return"
  volley         | "volley"
  smash          | "smash"
  lob            | "lob"
  drop_shot      | "drop shot"
  passing_shot   | "passing shot"
}

pub data Shot { wing: Wing? = none, stroke: Stroke? = none }

pub table Miss | label: Str {
  net          | "into the net"
  long         | "long"
  wide         | "wide"
  out          | "out"
}

pub type Ending =
  | untold
  | ace
  | double_fault
  | winner(Shot)
  | error(Shot, Miss?)
  | unseen_game
  | unseen_set(games: Pair)

pub type RallyLength = Int where it >= 1

pub data Point {
  winner: Side,
  ending: Ending = :untold,
  shots: RallyLength? = none,
  note: Text? = none,  // the line as it was typed, if it said more than the program understands
}

pub fn Point.is_gap(self) -> Bool { @ending is :unseen_game | :unseen_set(_) }

// What ended unseen.
pub type Gap = game | set

pub fn Point.gap(self) -> Gap? {
  match @ending {
    :unseen_game => :game
    :unseen_set(_) => :set
    else => none
  }
}

pub fn Point.is_mistake(self) -> Bool { @ending is :double_fault | :error(_, _) }

// Who hit the last shot.
pub fn Point.hitter(self) -> Side {
  if @is_mistake() { @winner.other() } else { @winner }
}

// The same entry, once the players have swapped sides on the scorecard.
pub fn Point.swapped(self) -> Point {
  ending: Ending = if @ending is :unseen_set(games) {
    :unseen_set(games.swapped())
  } else {
    @ending
  }

  Point { ..self, winner: @winner.other(), ending }
}

pub fn Point.last_shot(self) -> Shot {
  match @ending {
    :untold | :unseen_game | :unseen_set(_) => Shot {}
    :ace | :double_fault => Shot { stroke: :serve }
    :winner(shot) | :error(shot, _) => shot
  }
}

// Whether its last shot can have come that late in the rally. A saved point may not pass this.
pub spec fn Point.has_possible_length(self) -> Bool {
  shots = @shots else 1
  match @ending {
    :untold | :unseen_game | :unseen_set(_) => true
    :ace | :double_fault => shots == 1
    :winner(shot) | :error(shot, _) =>
      shots <= 2 or shot.stroke is not some(:serve | :service_return)
  }
}

// Whether it can have ended this way with this player serving.
pub fn Point.fits(self, server: Side) -> Bool {
  spec is_held = @winner == server
  claim result == match @ending {
    :untold | :unseen_game | :unseen_set(_) => true
    :ace => is_held
    :double_fault => not is_held
    :winner(shot) => shot.stroke != if is_held { Stroke.service_return } else { Stroke.serve }
    :error(shot, _) => shot.stroke != if is_held { Stroke.serve } else { Stroke.service_return }
  }

  match @last_shot().stroke {
    some(:serve) => @hitter() == server
    some(:service_return) => @hitter() != server
    else => true
  }
}

// Only a set that's won unseen can be impossible, by its games.
pub fn Point.can_follow(self, score: Score) -> Bool {
  if @ending is :unseen_set(games) { score.can_end_set(@winner, games) } else { true }
}

pub fn Point.score_after(self, before: Score) -> Score {
  require not before.is_over(), @can_follow(before)

  match @ending {
    :unseen_game => before.after_game(@winner)
    :unseen_set(games) => before.after_set(@winner, games)
    else => before.after(@winner)
  }
}

fn Shot.label(self) -> Text? {
  match (@wing, @stroke) {
    (some(wing), some(stroke)) => "{wing.name} {stroke.label}"
    (some(wing), none) => "{wing.name}"
    (none, some(stroke)) => "{stroke.label}"
    (none, none) => none
  }
}

// Says what happened, as in "Ann put a backhand long".
pub fn Point.story(self, players: Players) -> Text {
  name = players.of(@hitter())
  shot = @last_shot().label()
  action = match @ending {
    :untold => "won the point"
    :ace => "served an ace"
    :double_fault => "double-faulted"
    :winner(_) => if shot is some(label) { "won it with a {label}" } else { "hit a winner" }
    :error(_, some(miss)) => "put a {shot else "ball"} {miss.label}"
    :error(_, none) => if shot is some(label) { "missed a {label}" } else { "made an error" }
    :unseen_game => "won the game, unseen"
    :unseen_set(games) => "won the set {games.text_for(@winner)}, unseen"
  }

  length = if @shots is some(shots) { " ({shots.with_noun("shot", "shots")})" } else { "" }
  "{name} {action}{length}"
}
