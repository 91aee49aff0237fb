// Monty, who commits to theories about character. He leaves the statistics to Ida.
import ./almanac { Almanac }
import ./archive { Match }
import ./character { Character, apology, reasoning }
import ./fact { Fact, Series }
import ./ida
import ./point { Players }
import ./score { Side }
import ./scorecard { Played }
import ./surprise { surprise }
import ./theory { Theory, Verdict }

const entries_between_theories = 14
const most_at_once = 3  // including his pick for the match

const commitments: List<Text> = [
  "Mark my words",
  "Write this down",
  "I'll stake my blazer on it",
  "You may quote me",
  "It follows as night follows day",
]

const meals: List<Text> = [
  "I shall now eat those words.",
  "I'm eating those words, without sauce.",
  "Pass the mustard. I have words to eat.",
  "I'll have those words on toast.",
  "I eat those words, and they've gone cold.",
]

const boasts: List<Text> = [
  "It's a burden, seeing so clearly.",
  "Put that in your spreadsheet, Ida.",
  "I take no pleasure in it. Well, some.",
  "People ask how I do it, and I have to tell them it can't be taught.",
]

pub fn line(text: Str) -> Text { "  MONTY: {text}" }

// Goes through the choices in order, from a different start in each match.
fn in_turn(choices: [Text], match_number: Int, turn: Int) -> Str {
  choices[(match_number + turn) % choices.size]
}

fn about(theory: Theory, words: Str, players: Players) -> Text {
  words.replace("@", players.of(theory.about))
}

spec fn is_supported(theory: Theory, almanac: Almanac) -> Bool {
  if theory.evidence is some(fact) { fact.is_true(almanac) }
}

// Before play, he picks a winner.
fn pick(almanac: Almanac) -> Theory {
  meeting = almanac.last_meeting else return Theory {
    at: 0,
    character: :born_winner,
    about: almanac.score.server(),
    evidence: none,
  }

  theory = Theory {
    at: 0,
    character: :landlord,
    about: meeting.winner,
    evidence: :last_meeting(meeting),
  }

  if almanac.match_number % 2 == 1 { return theory }
  Theory { ..theory, character: :avenger, about: meeting.winner.other() }
}

// The theory, if the latest point has made its contest lopsided enough to convince him.
fn hunch(almanac: Almanac, character: Character, side: Side) -> Theory? {
  claim if result is some(theory) { is_supported(theory, almanac) }

  theory = Theory { at: almanac.entry_count, character, about: side, evidence: none }
  if not almanac.just_decided.has(theory.contest()) { return none }

  form = almanac.today.of(theory.contest())
  favored = theory.expected_winner()
  if form.latest != favored or form.wins.of(favored) < 3 * max(form.wins.of(favored.other()), 1) {
    return none
  }

  Theory {
    ..theory,
    evidence: :tally(Series { contest: theory.contest(), scope: :today }, form.wins),
  }
}

fn hunches_about(almanac: Almanac, character: Character) -> List<Theory> {
  claim every theory in result { is_supported(theory, almanac) }

  Side.all.filter_map(side => hunch(almanac, character, side))
}

fn next_theory(almanac: Almanac, held: [Theory], played: [Played]) -> Theory? {
  claim if result is some(theory) { is_supported(theory, almanac) }

  if almanac.latest is none { return pick(almanac) }

  pending = held.filter(theory => theory.is_pending(played))
  is_too_soon = held.any(theory => almanac.entry_count - theory.at < entries_between_theories)
  if almanac.score.is_over() or pending.size >= most_at_once or is_too_soon { return none }

  hunches = Character.all
    .filter(character => not held.any(theory => theory.character == character))
    .flat_map(character => hunches_about(almanac, character))
  prove every theory in hunches { is_supported(theory, almanac) }
  hunches
    .filter(theory => not pending.any(other => other.contest() == theory.contest()))
    .max_by(
      theory => (
        theory.evidence.map(fact => surprise(almanac, fact)) else 0.0,
        (Int(theory.character) + almanac.match_number) % 2,  // Two theories may fit the same tally.
      )
    )
}

// He remembers the last time that he said this about this player.
fn precedent(theory: Theory, players: Players, earlier: [Match]) -> Text {
  for index, each in reverse earlier {
    for past in each.theories {
      if past.thesis(each.card.players) != theory.thesis(players) { continue }
      match past.announced {
        :held => return " I proved as much in match {index + 1}."
        :failed => return " Yes, I ate these words in match {index + 1}. I was merely early."
        :untested => {}
      }
    }
  }

  ""
}

// Commits to a new theory if he has one, and has Ida supply the evidence.
pub fn theorize(almanac: Almanac, edit current: Match, earlier: [Match]) -> List<Text> {
  // At most one figure is given, and it's true, logged and spoken.
  spec logged = old current.said.all
  claim current.card == old current.card
  claim logged.is_prefix_of(current.said.all)
  claim every remark in current.said.all[logged.size..] {
    result.has(ida.spoken(remark, almanac.players)) and ida.is_sound(remark, almanac)
  }

  theory = next_theory(almanac, current.theories, current.card.played()) else return []
  players = almanac.players
  commitment = in_turn(commitments, almanac.match_number, current.theories.size)
  var lines: List<Text> = [
    line(
      "{theory.thesis(players)}. {about(theory, reasoning(theory.character), players)}{precedent(theory, players, earlier)}"
    ),
    line("{commitment}: {theory.prediction(players)}."),
  ]

  if theory.evidence is some(fact) {
    lines.append(ida.give_evidence(almanac, edit current.said, fact) else return [])
  }

  current.theories.push(theory)
  lines
}

fn announcement(
  theory: Theory,
  now: Verdict,
  players: Players,
  match_number: Int,
  turn: Int,
) -> Text {
  thesis = theory.thesis(players)
  match (theory.announced, now) {
    (_, :failed) => "I said \"{thesis}\", and I was wrong. {about(theory, apology(theory.character), players)} {in_turn(meals, match_number, turn)}"
    (:failed, :held) => "I want my words back! On the corrected points I was right: {thesis}."
    (:failed, :untested) => "I want my words back! It may yet be true that {thesis}."
    (_, :held) => "What did I tell you? {thesis}. {in_turn(boasts, match_number, turn)}"
    (_, :untested) => "I gloated too soon. It's still to be shown that {thesis}."
  }
}

// Owns up to each verdict that has changed, through a new entry or a corrected one.
pub fn settle(edit current: Match, match_number: Int) -> List<Text> {
  // Each theory ends up with the verdict that the entries give, and each change gets a line.
  spec had = (old current).theories
  claim current == Match { ..old current, theories: current.theories }
  claim current.theories.size == had.size
  claim every at, theory in had {
    current.theories[at] == Theory { ..theory, announced: theory.verdict(current.card.played()) }
  }

  claim result.size == range_list(0, had.size).count(at => current.theories[at] != had[at])

  played = current.card.played()
  var lines = List<Text>()
  for at in 0..current.theories.size {
    theory = current.theories[at]
    now = theory.verdict(played)
    if now == theory.announced { continue }

    turn = current.theories.count(other => other.announced == now)
    lines.push(line(announcement(theory, now, current.card.players, match_number, turn)))
    current.theories[at].announced = now
  }

  lines
}

fn is_founded(theory: Theory, current: Match) -> Bool {
  fact = theory.evidence else return true
  current.said.all.any(remark => remark.at == theory.at and remark.fact == fact)
}

// Gives up the theories whose evidence Ida has withdrawn.
pub fn drop_unfounded(edit current: Match, match_number: Int) -> List<Text> {
  unfounded = current.theories.filter(theory => not is_founded(theory, current))
  current.theories.retain(theory => not unfounded.has(theory))
  unfounded.map(theory => {
    line(
      "Then strike \"{theory.thesis(current.card.players)}\" from match {match_number}. I was given bad figures."
    )
  })
}

// How his theories have fared, as in "2 right, 3 eaten, 1 untested".
pub fn box_score(theories: [Theory]) -> Text {
  held = theories.count(theory => theory.announced is :held)
  failed = theories.count(theory => theory.announced is :failed)
  "{held} right, {failed} eaten, {theories.size - held - failed} untested"
}

table outcome(verdict: Verdict) -> Str {
  :untested => "Untested"
  :held     => "Right"
  :failed   => "Eaten"
}

pub fn list_theories(current: Match, all: [Match]) -> List<Text> {
  players = current.card.players
  current.theories.map(theory => {
    made = if theory.at == 0 { "Before play" } else { "After point {theory.at}" }
    "{made}: {theory.thesis(players)}, so {theory.prediction(players)}. {outcome(theory.announced)}."
  }) + ["Monty's career: {box_score(all.flat_map(each => each.theories))}."]
}
