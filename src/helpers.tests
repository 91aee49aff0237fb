// What the tests of a whole conversation share.
import random
import time
import ./archive { Archive }
import ./booth { Booth }
import ./point { Players, Point, Shot, Stroke, Wing }
import ./score { Format, Pair, Side }
import ./scorecard { Played, Scorecard }

pub const today = time.Date { year: 2027, month: 1, day: 8 }

pub const ann_and_bob = Players { first: "Ann", second: "Bob" }

// Types lines that are separated by semicolons, and returns all that's said in answer.
pub fn say(edit booth: Booth, lines: Str) -> List<Text> {
  var said = List<Text>()
  for line in lines.split(';') { said.append(booth.respond(line, today).lines) }
  said
}

pub fn booth_after(lines: Str) -> Booth {
  var booth = Booth(Archive {})
  _ = say(edit booth, lines)
  booth
}

// The answer to the last line, after the earlier ones.
pub fn answer(earlier: Str, last: Str) -> List<Text> {
  var booth = booth_after(earlier)
  say(edit booth, last)
}

// The points and gaps that count in the first match, after these lines.
pub fn played_after(lines: Str) -> List<Played> {
  booth_after(lines).archive.matches[0].card.played()
}

// What "IDA" or "MONTY" says among these lines.
pub fn said_by(speaker: Str, lines: [Text]) -> List<Text> {
  lines.filter_map(text => "{try text.strip_prefix("  {speaker}: ")}")
}

// Points that are written as a for Ann's and b for Bob's, as lines for `say`.
pub fn points(letters: Str) -> Text { letters.char_list().map(letter => "{letter};").join("") }

fn random_point(edit rng: random.Rng, winner: Side) -> Point {
  shot = Shot { wing: Wing.all.get(rng.below(3)), stroke: Stroke.all.get(rng.below(12)) }
  shots: Int? = if rng.below(3) == 0 { 2 + rng.below(14) } else { none }
  match rng.below(8) {
    0 => Point { winner, ending: :ace }
    1 => Point { winner, ending: :double_fault }
    2 | 3 => Point { winner, ending: :winner(shot), shots }
    4 | 5 => Point { winner, ending: :error(shot, :net), shots }
    else => Point { winner, shots }
  }
}

// A gap that can come next in this match of short sets.
fn random_gap(edit rng: random.Rng, card: Scorecard, winner: Side) -> Point {
  lost = rng.below(5)
  won = if lost < 3 { 4 } else { 5 }
  games = if winner is :first {
    Pair { first: won, second: lost }
  } else {
    Pair { first: lost, second: won }
  }

  set = Point { winner, ending: :unseen_set(games) }
  if rng.below(4) == 0 and set.can_follow(card.score()) {
    set
  } else {
    Point { winner, ending: :unseen_game }
  }
}

// A few short matches among three players, with streaks in them. Some are unfinished, and some have
// spare points or aces by the receiver, as they might after a correction.
pub fn random_season(seed: u32, has_gaps: Bool) -> List<Scorecard> {
  var rng = random.new(seed), cards = List<Scorecard>()
  for _ in 0..3 {
    players = Players { first: "Ann", second: if rng.below(4) == 0 { "Cy" } else { "Bob" } }
    format = Format {
      sets_to_win: 1 + rng.below(2),
      has_short_sets: true,
      has_advantage: rng.below(3) > 0,
    }

    var card = Scorecard { date: today, players, format, first_server: Side.all[rng.below(2)] }
    gap_percent = if has_gaps { [0, 4, 10, 40][rng.below(4)] } else { 0 }
    var winner = Side.first
    for _ in 0..rng.below(120) {
      if rng.below(5) < 2 { winner = winner.other() }
      is_gap = has_gaps and rng.below(100) < gap_percent
      card.points.push(
        if is_gap { random_gap(edit rng, card, winner) } else { random_point(edit rng, winner) }
      )
    }

    cards.push(card)
  }

  cards
}

const point_lines: List<Text> = [
  "a",
  "a",
  "b",
  "b",
  "ace",
  "df",
  "a forehand",
  "b backhand net",
  "b backhand long 9 shots",
  "a volley 12 shots",
]

// Each format refuses some of these sets.
const gap_lines: List<Text> = [
  "game a", "game a", "game a", "game a", "game b", "game b", "game b", "game b", "set a 4-1",
  "set b 5-4", "set b 6-3", "set a 7-6",
]

pub fn random_point_line(edit rng: random.Rng, gap_percent: Int) -> Text {
  if gap_percent > 0 and rng.below(100) < gap_percent {
    return gap_lines[rng.below(gap_lines.size)]
  }

  point_lines[rng.below(point_lines.size)]
}

// Mostly points, with some corrections, new matches and visits to old ones.
pub fn random_line(edit rng: random.Rng, has_gaps: Bool) -> Text {
  point = random_point_line(edit rng, if has_gaps { 12 } else { 0 })
  match rng.below(50) {
    0 => "undo"
    1 | 2 => "fix {rng.below(20)} {point}"
    3 => "insert {rng.below(20)} {point}"
    4 => "delete {rng.below(20)}"
    5 => "open {rng.below(4)}"
    6 | 7 => "Bob v Ann one short set"
    else => point
  }
}

// Ann's name among a few words for a shot and where it went, with spaces, commas or hyphens
// between.
pub fn random_description(edit rng: random.Rng) -> Text {
  pieces: List<Text> = [
    "net", "net", "long", "wide", "out", "lob", "backhand", "drop", "shot", "in", "into", "the",
    "at", "off", "of", "rally", "reach", "9 shots", "inside", "inside out",
  ]
  separators = [" ", " ", " ", ", ", "-"]
  count = 1 + rng.below(5)
  name_at = if rng.below(2) == 0 { 0 } else { rng.below(count + 1) }
  var line = ""
  for at in 0..=count {
    separator = separators[rng.below(separators.size)]

    // A hyphen would make the name a part of a longer word.
    if at > 0 {
      line.add(if separator == "-" and name_at <= at <= name_at + 1 { " " } else { separator })
    }

    line.add(if at == name_at { "ann" } else { pieces[rng.below(pieces.size)] })
  }

  line
}

// Ida says that Ann has saved all 4 break points after point 16, and again after point 26.
pub const break_point_saga = "Ann v Bob, one set, short sets; bob error; a; b; b; b; a; b; a; b;"
  + "bob error; bob error; b; bob error; b; b; a; a; a; b; b; b; b; b; b; a; b"
