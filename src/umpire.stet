// Calls the score.
import ./point { Players }
import ./score { Format, Score, Side }
import ./scorecard { Played, Scorecard, sets_text }

const calls = ["love", "15", "30", "40"]
const ordinals = ["first", "second", "third", "fourth", "fifth"]

// The set that's being played, as in "second set".
pub fn set_name(score: Score) -> Text {
  if score.format.sets_to_win == 1 { "set" } else { "{ordinals[score.sets.total()]} set" }
}

pub fn format_text(format: Format) -> Text {
  var parts: List<Text> = [
    if format.sets_to_win == 1 { "one set" } else { "best of {2 * format.sets_to_win - 1} sets" },
  ]

  if format.has_short_sets { parts.push("short sets") }
  if not format.has_advantage { parts.push("no-ad") }
  parts.join(", ")
}

// The points of this game, with the server's first, or in a tiebreak the leader's.
pub fn points_text(score: Score, players: Players) -> Text {
  points = score.points
  if score.is_deuce() { return "deuce" }

  leader = points.leader() else {
    return if score.is_tiebreak() { "{points.first}-all" } else { "{calls[points.first]}-all" }
  }

  if score.is_tiebreak() { return "{points.text_for(leader)} to {players.of(leader)}" }
  if points.of(leader) > 3 { return "advantage {players.of(leader)}" }
  "{calls[points.of(score.server())]}-{calls[points.of(score.server().other())]}"
}

pub fn games_text(score: Score, players: Players) -> Text {
  leader = score.games.leader() else return "{score.games.first}-all in the {set_name(score)}"
  "{score.games.text_for(leader)} to {players.of(leader)} in the {set_name(score)}"
}

// What this side is playing for, if it's more than holding serve.
pub fn big_point(score: Score, side: Side) -> Text? {
  match score.prize(side) {
    :whole_match => "match point"
    :set => "set point"
    :game => if side == score.server() { none } else { "break point" }
    :point => none
  }
}

fn game_call(score: Score, players: Players) -> Text {
  server = players.of(score.server())
  if score.points.total() == 0 {
    return "{games_text(score, players)}. {if score.is_tiebreak() { "Tiebreak, " } else { "" }}{server} to serve."
  }

  var call = "{points_text(score, players)}, {server} serving"
  for side in Side.all {
    if big_point(score, side) is some(chance) { call.add(", {chance} {players.of(side)}") }
  }

  "{call}."
}

// The call after the latest point or gap.
pub fn call(card: Scorecard) -> Text {
  played = card.played()
  latest = played.last() else return "{card.players.of(card.first_server)} to serve."
  side = latest.point.winner
  name = card.players.of(side)
  match latest.prize() {
    :point => game_call(latest.after, card.players)
    :game => "Game {name}. {game_call(latest.after, card.players)}"
    :set => "Game and set {name}: {sets_text(played, side)}. {card.players.of(latest.after.server())} to serve."
    :whole_match => "Game, set and match {name}: {sets_text(played, side)}."
  }
}

// The whole score, in one line.
pub fn standing(card: Scorecard) -> Text {
  played = card.played()
  score = card.score()
  players = card.players
  if score.winner() is some(side) {
    return "{players.of(side)} beat {players.of(side.other())} {sets_text(played, side)}."
  }

  var line = ""
  if score.sets.total() > 0 {
    side = score.sets.leader() else :first
    line.add("Sets, {players.of(side)} first: {sets_text(played, side)}. ")
  }

  if score.points.total() > 0 { line.add("{games_text(score, players)}: ") }
  line + game_call(score, players)
}

// What's wrong with a point or a gap as it was entered, which only a correction can have caused.
fn objection(card: Scorecard, played: [Played], at: Size) -> Text? {
  counted = played.get(at) else return "it comes after the end of the match, and doesn't count"
  if counted.point == card.points[at] { return none }
  "{card.players.of(counted.before.server())} was serving, so it counts just as a point to {card.players.of(counted.point.winner)}"
}

pub fn objections(card: Scorecard) -> List<Text> {
  played = card.played()
  var lines = List<Text>()
  for at, entry in card.points {
    if objection(card, played, at) is some(reason) {
      lines.push("Check point {at + 1}, \"{entry.story(card.players)}\": {reason}.")
    }
  }

  lines
}

pub fn list_entries(card: Scorecard) -> List<Text> {
  if card.points.is_empty() { return ["No points yet."] }

  var lines = List<Text>()
  for at, each in card.played() {
    if each.before.points.total() == 0 {
      lines.push(
        "{games_text(each.before, card.players)}, {card.players.of(each.before.server())} serving:"
      )
    }

    lines.push(
      "  {at + 1}. {each.point.story(card.players)}, at {points_text(each.before, card.players)}."
    )
  }

  lines + objections(card)
}
