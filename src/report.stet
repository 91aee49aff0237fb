// The newspaper report. It's written afresh from the scorecard each time that it's asked for.
import unicode
import zone
import unicode/wrapping
import ./almanac { Almanac, History }
import ./archive { Match }
import ./fact { true_facts }
import ./key_points { KeyPoint, key_points }
import ./odds { certain, chance, percent }
import ./point { Players }
import ./records { Category }
import ./remarks { Remark }
import ./score { Side }
import ./scorecard { Played, Scorecard, sets_text }
import ./surprise { surprise }
import ./theory { Theory }
import ./umpire
import ./wording { sentence }

const page_width = 72

// How a finished match went for its winner.
data Victory {
  winner: Side,
  lowest: Int,
  match_points_saved: Int,
  games_won: Int,
  games_lost: Int,
  is_close: Bool,
}

fn seen_points(played: [Played]) -> List<Played> { played.filter(each => not each.point.is_gap()) }

fn victory(played: [Played], winner: Side) -> Victory {
  games_won = played.sum(each => each.games_won().of(winner))
  games_lost = played.sum(each => each.games_won().of(winner.other()))
  Victory {
    winner,
    lowest: played.map(each => chance(each.before, winner)).min()
      else panic("a won match has points or gaps"),
    match_points_saved: seen_points(played)
      .count(each => each.before.prize(winner.other()) is :whole_match),
    games_won,
    games_lost,
    is_close: played.any(each => each.after.sets.of(winner.other()) > 0)
      or 5 * games_won < 3 * (games_won + games_lost),
  }
}

fn Victory.is_comeback(self) -> Bool { @lowest <= certain / 4 }

fn Victory.headline(self, players: Players) -> Text {
  winner = players.of(@winner)
  loser = players.of(@winner.other())
  if @match_points_saved > 0 { return "{winner} cheats the hangman, and {loser}" }
  if @is_comeback() { return "{winner} back from the dead to stun {loser}" }
  if @games_lost == 0 { return "{winner} leaves {loser} with nothing" }
  if @games_won >= 3 * @games_lost { return "{winner} flattens {loser}" }
  if @is_close { "{winner} outlasts {loser}" } else { "{winner} sees off {loser}" }
}

fn points_won(won: Int, total: Int) -> Text {
  if won == 0 { return "despite losing every point" }
  if total == 1 { return "and won the only point" }
  link = if 2 * won < total { "despite winning only" } else { "and won" }
  "{link} {won} of the {total} points"
}

// What follows the lead's count of points.
fn caveat(played: [Played]) -> Str {
  if played.any(each => each.point.is_gap()) { " that we saw" } else { "" }
}

fn Victory.lead(self, played: [Played], players: Players) -> Text {
  winner = players.of(@winner)
  var text = "{winner} beat {players.of(@winner.other())} {sets_text(played, @winner)}"
  if @match_points_saved > 0 {
    text.add(", saving {@match_points_saved.with_noun("match point", "match points")} on the way")
  } else if @is_comeback() {
    text.add(", from a position where the chance of doing so was {percent(@lowest)}")
  }

  seen = seen_points(played)
  if seen.is_empty() { return "{text}." }

  won = seen.count(each => each.point.winner == @winner)
  "{text}, {points_won(won, seen.size)}{caveat(played)}."
}

fn unfinished_lead(card: Scorecard, played: [Played]) -> Text {
  seen = seen_points(played).size
  count = if seen == 0 { "" } else { " after {seen.with_noun("point", "points")}{caveat(played)}" }
  "The match is unfinished{count}. {umpire.standing(card)}"
}

// Where the match stood before a point, as in "deuce on Ann's serve".
fn setting(each: Played, players: Players) -> Text {
  score = each.before
  points = umpire.points_text(score, players)
  var text = if score.is_tiebreak() {
    "{points} in the tiebreak"
  } else {
    "{points} with {players.of(score.server())} serving"
  }

  for side in Side.all {
    if umpire.big_point(score, side) is some(name) {
      text.add(" and {name} for {players.of(side)}")
    }
  }

  text
}

// What a point won, besides itself.
fn reward(each: Played) -> Text? {
  match each.prize() {
    :point => none
    :game => if each.point.winner == each.before.server() { "the hold" } else { "the break" }
    :set => "the set"
    :whole_match => "the match"
  }
}

fn tell_point(each: Played, index: Size, players: Players, is_biggest: Bool) -> Text {
  side = each.point.winner
  name = players.of(side)
  note = if each.point.note is some(words) { " The scorebook says \"{words}\"." } else { "" }
  rise = "from {percent(chance(each.before, side))} to {percent(chance(each.after, side))}"
  effect = if reward(each) is some(prize) {
    "That was {prize}, and {name}'s chances went {rise}."
  } else {
    "{name}'s chances went {rise}."
  }

  stress = if is_biggest { " No point mattered more." } else { "" }
  "On point {index + 1}, at {setting(each, players)}, {each.point.story(players)}.{note} {effect}{stress}"
}

const scene_openers = ["The plot thickened at", "The next twist came at", "Then came the game at"]

// Whether the story is somewhere in one of these paragraphs.
spec fn tells(paragraphs: [Text], story: [u8]) -> Bool {
  paragraphs.any(paragraph => paragraph.contains(story))
}

fn add_story(edit paragraphs: List<Text>, story: Str) {
  claim paragraphs.size == (old paragraphs).size and tells(paragraphs, story)
  claim every told: Text {
    if tells(old paragraphs, told) { tells(paragraphs, told) }
  }

  paragraphs[paragraphs.size - 1].add(" {story}")
}

// A paragraph for each game that has a key point, in the order of play.
fn scenes(played: [Played], keys: [KeyPoint], players: Players) -> List<Text> {
  claim every key in keys {
    key.index < played.size
      and tells(result, tell_point(played[key.index], key.index, players, key == keys[0]))
  }

  var paragraphs = List<Text>(), game: Int? = none
  in_order = keys.sorted_by(each => each.index)
  for at, key in in_order {
    invariant every told in in_order[..at] {
      told.index < played.size
        and tells(paragraphs, tell_point(played[told.index], told.index, players, told == keys[0]))
    }

    each = played[key.index]
    if game != key.game {
      game = key.game
      paragraphs.push("{scene_openers[paragraphs.size]} {umpire.games_text(each.before, players)}.")
    }

    add_story(edit paragraphs, tell_point(each, key.index, players, key == keys[0]))
  }

  paragraphs
}

// The records that this match set, where the rivalry stands, and the best tally that Ida didn't
// get to say on air.
fn from_ida(almanac: Almanac, current: Match) -> List<Text> {
  records = Category.all.filter_map(category => {
    mark = try almanac.book.best(category)
    if mark.match_number != almanac.match_number { return none }
    "{category.title} ({mark.feat()})"
  })

  var sentences = List<Text>()
  if not records.is_empty() {
    sentences.push("The match set the record for {listed(records)}.")
  }

  facts = true_facts(almanac)
  unsaid = facts.filter(fact => {
    fact is :tally(series, _)
      and series.scope is :today
      and series.contest is not :points | :games | :sets
      and current.said.is_news(Remark(almanac, fact, none))
  })

  for fact in [
    unsaid.max_by(each => surprise(almanac, each)),
    facts.first_where(each => each is :tally(series, _) and series.contest is :matches),
  ] {
    if fact is some(known) {
      sentences.push(sentence(known, almanac.players, known.needs_caveat(almanac)))
    }
  }

  if sentences.is_empty() { [] } else { ["BY THE NUMBERS, from Ida. {sentences.join(" ")}"] }
}

fn listed(items: [Text]) -> Text {
  if items is [only] { return only }
  "{items[..items.size - 1].join(", ")} and {items[items.size - 1]}"
}

fn theses(theories: [Theory], players: Players) -> Text {
  listed(theories.map(theory => "that {theory.thesis(players)}"))
}

fn from_monty(current: Match) -> List<Text> {
  players = current.card.players
  held = current.theories.filter(theory => theory.announced is :held)
  untested = current.theories.filter(theory => theory.announced is :untested)
  failed = current.theories.filter(theory => theory.announced is :failed)

  var column = "THE HUMAN STORY, from Monty. "
  column.add(
    if held.is_empty() {
      "Tennis isn't about who was right."
    } else {
      "Events proved, as I said they would, {theses(held, players)}."
    }
  )
  if not untested.is_empty() {
    column.add(" I maintain {theses(untested, players)}, and nothing has disproved it.")
  }

  if failed.is_empty() { return [column] }
  [
    column,
    "CORRECTIONS. Our correspondent stated {theses(failed, players)}. He has eaten his words.",
  ]
}

fn page(card: Scorecard, headline: Str, paragraphs: [Text]) -> List<Text> {
  rule = "=".repeat(page_width)
  date = zone.format("%A %-d %B %Y", card.date.start_of_day())
  var lines: List<Text> = [
    rule,
    "THE BACKYARD GAZETTE, {date}",
    rule,
    "",
    unicode.upper(headline),
    "By Ida and Monty",
  ]
  for paragraph in paragraphs {
    lines.push("")
    lines.append(
      wrapping.at_spaces(paragraph, F64(page_width), text => F64(unicode.display_width(text)))
    )
  }

  lines + [rule]
}

// `history` covers the matches before this one.
pub fn report(current: Match, history: History) -> List<Text> {
  // Only key points are told, each with its own number, and only the biggest as mattering most.
  spec counted = current.card.played()
  spec keys = key_points(counted)
  claim before tell_point(each, index, players, is_biggest) {
    keys.any(key => key.index == index)
      and each == counted[index]
      and players == current.card.players
      and is_biggest == (index == keys[0].index)
  }

  // Every key point's story goes on the page.
  claim if counted.size > 0 { page called }
  claim before page(_, _, paragraphs) {
    every key in keys {
      tells(
        paragraphs,
        tell_point(counted[key.index], key.index, current.card.players, key == keys[0]),
      )
    }
  }

  card = current.card
  played = card.played()
  if played.is_empty() {
    return ["There's nothing to report until a point has been played."]
  }

  almanac = Almanac.at_end(history, card)
  result = almanac.score.winner().map(winner => victory(played, winner))
  headline = result?.headline(card.players) else "{card.players.text()}: the world waits"
  lead = result?.lead(played, card.players) else unfinished_lead(card, played)
  page(
    card,
    headline,
    [lead]
      + scenes(played, key_points(played), card.players)
      + from_ida(almanac, current)
      + from_monty(current),
  )
}
