import json
import random
import ./archive { Archive }
import ./booth { Booth }
import ./helpers { ann_and_bob, answer, booth_after, points, random_line, random_point_line, say }
import ./records { Mark }
import ./recount { Breaker, Tape, agrees, needs_caveat, record_breakers }
import ./theory { Theory }
import ./umpire

test "correcting a point withdraws its record, and gives it back to the last holder" {
  start = "Ann v Bob; a 9 shots; b 20 shots; a"
  expect answer(start, each("fix 2 b", "delete 2"))[1..] == [
    "  IDA: Record withdrawn, for the longest rally: 20 shots, won by Bob against Ann in match 1.",
    "  IDA: The record for the longest rally stands at 9 shots, won by Ann against Bob in match 1.",
  ]
}

test "a streak that's cut in two is withdrawn once" {
  expect answer("Ann v Bob;{points("baaaaaaa")}", "fix 5 b")[1..3] == [
    "  IDA: Record withdrawn, for the most points in a row: 7, by Ann against Bob in match 1.",
    "  IDA: That leaves no record for the most points in a row.",
  ]
}

test "correcting an old match withdraws a record from a later one" {
  start = "Ann v Bob; a 9 shots; Cy v Di; c 12 shots; open 1"
  expect answer(start, each("fix 1 a 15 shots", "a 15 shots")).has(
    "  IDA: Record withdrawn, for the longest rally: 12 shots, won by Cy against Di in match 2."
  )
}

test "a point in a reopened match takes a later record, and undoing it gives that back" {
  expect answer("Ann v Bob; a 9 shots; Cy v Di; c 12 shots; open 1", "a 15 shots; undo")[1..] == [
    "  IDA: A record for the longest rally: 15 shots, won by Ann. The old mark was 9 shots, won by Ann against Bob in match 1.",
    "  IDA: Record withdrawn, for the longest rally: 12 shots, won by Cy against Di in match 2.",
    "  IDA: The record for the longest rally stands at 15 shots, won by Ann against Bob in match 1.",
    "Point 2 is gone: Ann won the point (15 shots). [0-all in the first set: 15-love, Ann serving.]",
    "  IDA: Record withdrawn, for the longest rally: 15 shots, won by Ann against Bob in match 1.",
    "  IDA: The record for the longest rally stands at 12 shots, won by Cy against Di in match 2.",
  ]
}

test "a record that stands is restated, if the one that it beat was misquoted" {
  said = answer("Ann v Bob; a 9 shots; Cy v Di; c 12 shots; open 1", "fix 1 a 10 shots")
  expect said[2..] == [
    "  IDA: The record for the longest rally stands at 12 shots, won by Cy against Di in match 2.",
    "  IDA: I take this back, from match 2: \"A record for the longest rally: 12 shots, won by Cy. The old mark was 9 shots, won by Ann against Bob in match 1.\"",
  ]
}

test "undoing a match point withdraws the result from later commentary" {
  start = "Ann v Bob one short set;{points("a".repeat(16))}Ann v Bob; open 1"
  expect answer(start, "undo").has(
    "  IDA: I take this back, from match 2: \"Ann won the last one they finished, 4-0, in match 1.\""
  )
}

test "fixing an earlier match point keeps Monty's pick, and undoing it loses the pick for good" {
  start = "Ann v Bob one short set;{points("a".repeat(16))}Ann v Bob; a"
  picked = answer(start, "theories")[0]
  expect picked.starts_with("Before play: ")
  expect answer("{start}; open 1; fix 16 ann lob; open 2", "theories").has(picked)
  expect not answer("{start}; open 1; undo; ann lob; open 2", "theories").has(picked)
}

test "what a correction leaves true isn't withdrawn, even if its point is renumbered" {
  expect answer("Ann v Bob; a; b; a 20 shots", each("fix 1 b", "delete 1", "insert 1 b")).size == 1
}

test "a streak that stands isn't withdrawn when it turns out to be the whole match" {
  start = "Ann v Bob;{points("baaaaa")}"
  expect answer("", start).has("  IDA: Ann has won the last 5 points.")
  expect answer(start, "delete 1").size == 1
}

test "a first record that stands isn't withdrawn when it turns out to have beaten another" {
  expect answer("Ann v Bob; a; Cy v Di; c 12 shots; open 1", "fix 1 a 9 shots").size == 1
}

test "a record that stands isn't withdrawn when it turns out to have been set sooner" {
  expect answer("Ann v Bob; a; b; a 20 shots", "fix 1 a 20 shots").size == 1
}

test "a record that's set while an earlier match is being finished is announced once" {
  expect answer("Ann v Bob; a; Cy v Di; c; open 1", "a 12 shots")[1..]
    == ["  IDA: A record for the longest rally: 12 shots, won by Ann."]
}

test "a figure that was withdrawn can be given again" {
  expect answer("Ann v Bob; a 20 shots; undo", "a 20 shots")[1].contains("A record")
}

test "a figure that now needs a caveat is withdrawn, though its numbers stand" {
  expect answer("Ann v Bob;{points("a".repeat(7))}", "insert 5 game ann") == [
    "New point 5: Ann won the game, unseen. [2-0 to Ann in the first set: 40-love, Ann serving.]",
    "  IDA: Record withdrawn, for the most points in a row: 7, by Ann against Bob in match 1.",
    "  IDA: That leaves no record for the most points in a row.",
    "  IDA: I take this back, from match 1: \"Ann has won all 5 points in this match.\"",
  ]
}

test "a figure with a caveat stays without its gap, and is quoted with it if it's false" {
  start = "Ann v Bob; a; a; a; game ann; a; a; a"
  figure = "Ann has won all 5 points in this match, as far as we saw."
  expect answer("", start).has("  IDA: {figure}")
  expect not answer(start, "delete 4").any(text => text.contains("I take this back"))
  expect answer(start, "fix 4 ann")[1..] == [
    "  IDA: The record for the most points in a row stands at 7, by Ann against Bob in match 1.",
    "  IDA: I take this back, from match 1: \"{figure}\"",
  ]
}

test "a gap in a reopened match withdraws a later tally of the rivalry" {
  start = "Ann v Bob;{points("ba".repeat(4))}Ann v Bob;{points("babab")}open 1"
  expect answer(start, "game a")[1..] == [
    "  IDA: I take this back, from match 2: \"Ann has saved both break points in this rivalry.\"",
  ]
}

test "a comeback stays when its last point turns out to be unseen" {
  start = "Ann v Bob;{"game b;".repeat(3)}game a; game a;{points("baaaa")}"
  expect answer("", start).has("  IDA: Ann has come from 0-3 down to 3-all.")
  expect answer(start, "fix 10 game a").size == 1
}

test "a comeback stays when it turns out to have come sooner, until it hasn't come at all" {
  start = "Ann v Bob;{"game b;".repeat(3)}game a; game a;{points("baaaa")}"
  expect answer(start, "fix 6 a; undo; undo") == [
    "Point 6 is now: Ann won the point. [3-all in the first set: 15-love, Ann serving.]",
    "Point 10 is gone: Ann won the point. [3-all in the first set. Ann to serve.]",
    "Point 9 is gone: Ann won the point. [3-2 to Bob in the first set: love-40, Bob serving, break point Ann.]",
    "  IDA: I take this back, from match 1: \"Ann has come from 0-3 down to 3-all.\"",
  ]
}

test "a comeback runs from the first score at which the player was furthest behind" {
  start = "Ann v Bob;{"game b;".repeat(3)}a; a; a; b; game a; game b; game a; game a; a; a; a; a"
  expect answer("", start).has("  IDA: Ann has come from 0-3 down to 4-all.")
  expect answer(start, "fix 8 game b")
    .has("  IDA: I take this back, from match 1: \"Ann has come from 0-3 down to 4-all.\"")
}

test "a new favorite stays when it turns out to have come sooner, but not at even chances" {
  start = "Ann v Bob, one set; game b; game b; game a; game a; a"
  expect answer(start, "insert 5 a; odds; fix 5 b; odds") == [
    "New point 5: Ann won the point. [2-all in the set: 30-love, Ann serving.]",
    "Ann 60%, Bob 40%",
    "Point 5 is now: Bob won the point. [2-all in the set: 15-all, Ann serving.]",
    "  IDA: I take this back, from match 1: \"Ann is now the favorite, after being down to 25%.\"",
    "Ann 50%, Bob 50%",
  ]
}

test "a result stays when its tiebreak turns out to have been seen, but not when it wasn't" {
  set_point = "Ann v Bob one short set;{"game a; game b;".repeat(4)}{points("a".repeat(6))}"
  expect answer("{set_point}game a; Ann v Bob; open 1", "fix 15 a")
    .all(text => not text.contains("take this back") and not text.contains("MONTY"))
  expect answer("{set_point}a; Ann v Bob; open 1", "fix 15 game a").has(
    "  IDA: I take this back, from match 2: \"Ann won the last one they finished, 5-4 (7-0), in match 1.\""
  )
}

// Ann wins the match on point 8, and would have on point 7 if point 5 had been hers.
const near_whitewash = "Ann v Bob, one set, short sets; game a; game a; game a; a; b; a; a; a"

test "a record stays when the match turns out to have ended sooner" {
  expect answer("", near_whitewash).has("  IDA: A record for the most games in a row: 4, by Ann.")
  expect answer(near_whitewash, "fix 5 a; undo; records") == [
    "Point 5 is now: Ann won the point. [Ann beat Bob 4-0.]",
    "Check point 8, \"Ann won the point\": it comes after the end of the match, and doesn't count.",
    "Type \"report\" for the Gazette's corrected edition.",
    "Point 8 is gone: Ann won the point. [Ann beat Bob 4-0.]",
    "Type \"report\" for the Gazette's corrected edition.",
    "The record for the most games in a row: 4, by Ann against Bob in match 1.",
  ]
}

test "a figure after the end of its match stays until a correction makes it false" {
  start = "Ann v Bob, one set; set ann 6-3; {near_whitewash}"
  figure = "Ann has won both matches in this rivalry."
  expect answer("", start).has("  IDA: {figure}")
  expect not answer(start, "fix 5 a; fix 5 b").any(text => text.contains("IDA"))
  expect answer("{start}; fix 5 a; open 1", "fix 1 set bob 6-3")
    .has("  IDA: I take this back, from match 2: \"{figure}\"")
}

test "a theory stays with its evidence, if that falls after the end and is still true" {
  start = "Ann v Bob one short set; game b; game b; game a; game a;{points("babababaaab")}"
    + "b bh out;".repeat(3)
  expect answer("{start}fix 15 a; insert 15 b bh out", "score; theories")[..3] == [
    "Ann beat Bob 4-2.",
    "Before play: Ann is a born winner, so Ann will win this match. Right.",
    "After point 19: Bob is haunted, so Bob will miss at least 2 of the next 3 point-ending backhands. Untested.",
  ]
}

test "a record goes with a renamed player" {
  expect answer("Anne v Bob; anne forehand winner, 12 shots", "rename anne ann; records") == [
    "Anne is now Ann in match 1. [0-all in the first set: 15-love, Ann serving.]",
    "The record for the longest rally: 12 shots, won by Ann against Bob in match 1.",
  ]
}

test "a record that was quoted as the old mark is renamed too, and no other match's is" {
  start = "Ann v Bob; a 9 shots; Ann v Cy; a 12 shots; Di v Ann; d 15 shots; open 2"
  expect answer(start, "rename ann Zoe").size == 1
  expect answer("{start}; rename ann Zoe", "fix 1 z")[1..] == [
    "  IDA: Record withdrawn, for the longest rally: 12 shots, won by Zoe against Cy in match 2.",
    "  IDA: The record for the longest rally stands at 15 shots, won by Di against Ann in match 3.",
    "  IDA: I take this back, from match 3: \"A record for the longest rally: 15 shots, won by Di. The old mark was 12 shots, won by Zoe against Cy in match 2.\"",
  ]
}

test "a rename withdraws what was said of the rivalry that the match has left" {
  start = "Ann v Bob one set; set a 6-3; Ann v Bob one set; set a 6-0"
  expect answer(start, "rename ann Zoe") == [
    "Ann is now Zoe in match 2. [Zoe beat Bob 6-0.]",
    "  IDA: I take this back, from match 2: \"Zoe won the last one they finished, 6-3, in match 1.\"",
    "  MONTY: Then strike \"Bob is a person with a grudge\" from match 2. I was given bad figures.",
    "Type \"report\" for the Gazette's corrected edition.",
  ]
  expect answer("{start}; open 1", "rename ann Zoe")[1..3] == [
    "  IDA: I take this back, from match 2: \"Ann won the last one they finished, 6-3, in match 1.\"",
    "  MONTY: Then strike \"Bob is a person with a grudge\" from match 2. I was given bad figures.",
  ]
}

test "a rename withdraws what a later match said of the rivalry that it has joined" {
  start = "Ann v Bob one set; set a 6-3; Anne v Bob one set; set b 6-0; Ann v Bob; open 2"
  expect answer(start, "rename anne ann")[1..3] == [
    "  IDA: I take this back, from match 3: \"Ann won the last one they finished, 6-3, in match 1.\"",
    "  MONTY: Then strike \"Ann is the landlord of this court\" from match 3. I was given bad figures.",
  ]
}

test "a name that comes out as it was withdraws nothing" {
  start = "Ann v Bob one set; set a 6-3; Ann v Bob; a 12 shots"
  var booth = booth_after(start)
  expect say(edit booth, "rename ann ANN").size == 1
  expect booth.archive == booth_after(start).archive
}

// Ida says that Ann has saved all 4 break points after point 16, and again after point 26.
const break_point_saga = "Ann v Bob, one set, short sets; bob error; a; b; b; b; a; b; a; b;"
  + "bob error; bob error; b; bob error; b; b; a; a; a; b; b; b; b; b; b; a; b"

test "a sentence that was given twice is taken back once" {
  expect answer(break_point_saga, "fix 16 b") == [
    "Point 16 is now: Bob won the point. [2-0 to Bob in the set: 15-40, Ann serving, break point Bob.]",
    "  IDA: Record withdrawn, for the longest game: 18 points, won by Ann against Bob in match 1.",
    "  IDA: The record for the longest game stands at 16 points, won by Bob against Ann in match 1.",
    "  IDA: I take this back, from match 1: \"Ann has saved all 4 break points in this match.\"",
    "  MONTY: Then strike \"Bob is afraid of happiness\" from match 1. I was given bad figures.",
  ]
}

fn tape_of(each: Match) -> Tape {
  Tape { players: each.card.players, played: each.card.played() }
}

// The matches up to the moment when this many points of one of them had been played.
fn tapes_until(matches: [Match], index: Size, count: Size) -> List<Tape> {
  var tapes = matches[..=index].map(each => tape_of(each))
  tapes[index].played.truncate(count)
  tapes
}

fn is_true_at(matches: [Match], index: Size, remark: Remark) -> Bool {
  // A figure after the end of its match is judged on all of that match.
  tapes = tapes_until(matches, index, remark.at)
  agrees(remark.fact, tapes) and (remark.has_caveat or not needs_caveat(remark.fact, tapes))
}

fn expect_all_true(booth: Booth) {
  matches = booth.archive.matches
  for index, each in matches {
    played = each.card.played()
    expect played.size == each.card.points.size or each.card.score().is_over()
    for remark in each.said.all { expect is_true_at(matches, index, remark) }

    for theory in each.theories {
      expect theory.announced == theory.verdict(played)
      expect theory.evidence is none or each.said.all.any(remark => remark.fact == theory.evidence)
    }
  }
}

// How many points come before a moment, once this correction has been typed.
fn moved(count: Size, line: Str) -> Size {
  match line.words().list() {
    ["insert", number, ..] if number.to_int() is some(at) and at <= count => count + 1
    ["delete", number] if number.to_int() is some(at) and at <= count => count - 1
    else => count
  }
}

fn breakers_in(category: Category, matches: [Match]) -> List<Breaker> {
  record_breakers(category, matches.map(each => tape_of(each)))
}

// Checks what's said about the record book, and returns the marks that it has lost.
fn check_records(before: [Match], after: [Match], said: [Text]) -> List<Mark> {
  var all_lost = List<Mark>(), named = List<Text>()
  for category in Category.all {
    had = breakers_in(category, before)
    has = breakers_in(category, after).map(each => each.mark)
    lost = had.filter(each => not has.has(each.mark))
    all_lost.append(lost.map(each => each.mark))

    // A streak is named once, at the longest that's lost.
    for each in lost {
      if lost.any(other => other.began_as == each.began_as and other.mark.value > each.mark.value) {
        continue
      }

      named.push("  IDA: Record withdrawn, for {category.title}: {each.mark.text()}.")
    }

    standing = if has.last() is some(best) {
      "  IDA: The record for {category.title} stands at {best.text()}."
    } else {
      "  IDA: That leaves no record for {category.title}."
    }

    quoted = said.filter(
      text => text.contains("record for {category.title}") and not text.contains("A record")
    )
    if lost.is_empty() and had.last()?.mark == has.last() {
      expect quoted == [] or quoted == [standing]
    } else {
      expect quoted == [standing]
    }
  }

  expect said.filter(text => text.contains("Record withdrawn")) == named
  all_lost
}

// Checks that Monty strikes out the theories whose evidence is false, and eats the ones that fail.
fn check_theories(before: [Match], after: [Match], index: Size, line: Str, said: [Text]) {
  var struck = List<Text>(), announcements = 0
  for number, each in before {
    var kept = List<Theory>()
    for theory in each.theories {
      at = if number == index { moved(theory.at, line) } else { theory.at }
      thesis = theory.thesis(each.card.players)
      evidence =
        each.said.all.filter(remark => remark.at == theory.at and remark.fact == theory.evidence)
      if theory.evidence is not none
          and not evidence.any(remark => is_true_at(after, number, Remark { ..remark, at })) {
        struck.push(
          "  MONTY: Then strike \"{thesis}\" from match {number + 1}. I was given bad figures."
        )
        continue
      }

      now = Theory { ..theory, at }.verdict(after[number].card.played())
      kept.push(Theory { ..theory, at, announced: now })
      if now == theory.announced { continue }

      announcements += 1
      expect said.any(text => {
        text.contains(thesis)
          and not text.contains("strike")
          and text.contains("I was wrong") == (now is :failed)
      })
    }

    expect after[number].theories == kept
  }

  from_monty = said.filter(text => text.starts_with("  MONTY: "))
  expect from_monty.filter(text => text.contains("Then strike")) == struck
  expect from_monty.size == struck.size + announcements
}

// Checks the answer to a fix, an insert or a delete in the match at this index.
fn check_correction(before: [Match], after: [Match], index: Size, line: Str, said: [Text]) {
  lost = check_records(before, after, said)
  var taken_back = List<Text>()
  for number, each in before {
    var kept = List<Remark>()
    for logged in each.said.all {
      remark = if number == index {
        Remark { ..logged, at: moved(logged.at, line) }
      } else {
        logged
      }

      if is_true_at(after, number, remark) {
        kept.push(remark)
      } else if not (remark.fact is :record(mark, _) and lost.has(mark)) {
        words = sentence(remark.fact, each.card.players, remark.has_caveat)
        taken_back.push_unique("  IDA: I take this back, from match {number + 1}: \"{words}\"")
      }
    }

    expect after[number].said.all == kept
  }

  expect said.filter(text => text.contains("I take this back")) == taken_back.first_items(5)
  counted =
    said.filter_map(text => try text.strip_prefix("  IDA: That also undoes ")?.cut(' ').0.to_int())
  expect counted == if taken_back.size > 5 { [taken_back.size - 5] } else { [] }
  check_theories(before, after, index, line, said)
}

test "a correction takes back each record, figure and theory that it made false, and no other" (
  seed: u32,
  has_gaps: Bool,
) {
  set_time_limit(120s)
  var booth = booth_after(""), rng = random.new(seed)
  for _ in 0..3 {
    _ = say(
      edit booth,
      ["Ann v Bob one short set", "Bob v Ann short sets no-ad", "Ann v Cy one set"][rng.below(3)],
    )
    gap_percent = if has_gaps { [0, 5, 20][rng.below(3)] } else { 0 }
    for _ in 0..1 + rng.below(60) {
      _ = say(edit booth, random_point_line(edit rng, gap_percent))
    }
  }

  for _ in 0..8 {
    before = booth.archive.matches
    index = rng.below(before.size)
    number = 1 + rng.below(before[index].card.points.size + 1)
    point = random_point_line(edit rng, if has_gaps { 50 } else { 0 })
    line = ["fix {number} {point}", "insert {number} {point}", "delete {number}"][rng.below(3)]
    _ = say(edit booth, "open {index + 1}")
    said = say(edit booth, line)
    if said[0].starts_with("? ") {
      expect booth.archive.matches == before
    } else {
      check_correction(before, booth.archive.matches, index, line, said)
    }
  }
}

// Corrects one of the `reach` points up to this one, in the latest match, and checks the answer.
fn check_random_correction(
  edit booth: Booth,
  edit rng: random.Rng,
  last_number: Int,
  reach: Int,
  has_gaps: Bool,
) {
  before = booth.archive.matches
  number = last_number - rng.below(reach)
  point = random_point_line(edit rng, if has_gaps { 25 } else { 0 })
  line = ["fix {number} {point}", "insert {number} {point}", "delete {number}"][rng.below(3)]
  said = say(edit booth, line)
  if not said[0].starts_with("? ") {
    check_correction(before, booth.archive.matches, before.size - 1, line, said)
  }
}

test "corrections that move the end of a match take back just what they make false" (
  seed: u32,
  has_gaps: Bool,
) {
  set_time_limit(120s)
  var booth = booth_after("Ann v Bob one set; set a 6-3; Bob v Ann one short set no-ad")
  var rng = random.new(seed)
  while not booth.archive.matches[1].card.score().is_over() {
    _ = say(edit booth, random_point_line(edit rng, if has_gaps { 10 } else { 0 }))
  }

  for _ in 0..8 {
    last_number = booth.archive.matches[1].card.played().size
    check_random_correction(edit booth, edit rng, last_number, 10, has_gaps)
  }
}

test "corrections just before a turning point take back just what they make false" (
  seed: u32,
  has_gaps: Bool,
) {
  set_time_limit(120s)
  var booth = booth_after("Ann v Bob one set;{"game b;".repeat(3)}game a; game a")
  var rng = random.new(seed)
  for _ in 0..30 {
    is_pressing = rng.below(2) == 0
    _ = say(edit booth, if is_pressing { "a" } else { random_point_line(edit rng, 0) })
  }

  for remark in booth.archive.matches[0].said.all.filter(each => each.fact is :turn(_)) {
    for _ in 0..3 {
      check_random_correction(edit booth, edit rng, remark.at, 6, has_gaps)
    }
  }
}

test "each correction to a match with repeated figures takes back what it made false, once" {
  set_time_limit(120s)
  var booth = booth_after(break_point_saga)
  before = booth.archive.matches
  number = each(1..=26)
  line = each("fix {number} a", "fix {number} b", "insert {number} b", "delete {number}")
  said = say(edit booth, line)
  check_correction(before, booth.archive.matches, 0, line, said)
}

type MatchNumber = Int where 1 <= it <= 2
type AceCount = Int where 2 <= it <= 6

test "however often a sentence is withdrawn, it's quoted or counted once for its match" (
  figures: List<(MatchNumber, AceCount)>,
) {
  retractions = figures.map(((match_number, count)) => Retraction {
    match_number,
    players: ann_and_bob,
    remark: Remark { at: count, fact: :aces(:first, count) },
  })

  var distinct = List<(MatchNumber, AceCount)>()
  for figure in figures { distinct.push_unique(figure) }
  var expected = distinct.first_items(5).map(((number, count)) => {
    "I take this back, from match {number}: \"That's {count} aces for Ann.\""
  })

  if distinct.size > 5 {
    rest = distinct.size - 5
    expected.push("That also undoes {rest.with_noun("later figure", "later figures")} of mine.")
  }

  expect retraction_lines(retractions, []) == expected
}

test "the same sentence is taken back from each match that it was said in" {
  start = "Ann v Bob one short set;{points("a".repeat(16))}Ann v Bob; a; Ann v Bob; a; open 1"
  expect answer(start, "undo").filter(text => text.contains("the last one they finished")) == [
    "  IDA: I take this back, from match 2: \"Ann won the last one they finished, 4-0, in match 1.\"",
    "  IDA: I take this back, from match 3: \"Ann won the last one they finished, 4-0, in match 1.\"",
  ]
}

test "after any corrections, all that still stands is true" (seed: u32, has_gaps: Bool) {
  set_time_limit(120s)
  var booth = booth_after("Ann v Bob one short set"), rng = random.new(seed)
  for _ in 0..120 {
    before = booth.archive
    said = say(edit booth, random_line(edit rng, has_gaps))
    if said.first()?.starts_with("? ") == true { expect booth.archive == before }
    expect_all_true(booth)
  }
}

test "a point in a reopened match gets the usual commentary, and then only what it withdraws" (
  seed: u32,
  has_gaps: Bool,
) {
  set_time_limit(120s)
  var latest = booth_after("Ann v Bob one short set; a"), rng = random.new(seed)
  var reopened = booth_after("Ann v Bob one short set; a; Cy v Di; c")
  for _ in 0..rng.below(12) {
    _ = say(edit reopened, ["c", "d", "ace", "d 10 shots"][rng.below(4)])
  }

  _ = say(edit reopened, "open 1")

  for _ in 0..50 {
    line = random_point_line(edit rng, if has_gaps { 10 } else { 0 })
    before = reopened.archive.matches
    usual = say(edit latest, line)
    said = say(edit reopened, line)
    after = reopened.archive.matches
    has_lost_record = Category.all.any(category => {
      kept = breakers_in(category, after).map(each => each.mark)
      breakers_in(category, before).any(each => not kept.has(each.mark))
    })

    if has_lost_record or after[1] != before[1] {
      expect said.filter(text => usual.has(text)) == usual
    } else {
      expect said == usual
    }
  }
}

// A random point or gap, with these players' names for its initials.
fn random_point_between(edit rng: random.Rng, players: Players) -> Text {
  random_point_line(edit rng, 8)
    .words()
    .map(word => match word {
      "a" => players.first
      "b" => players.second
      else => "{word}"
    })
    .join(" ")
}

// What's been said in a match, but for the figures that depend on who the pair are.
fn own_sentences(each: Match) -> List<Text> {
  each.said.all
    .filter(remark => remark.fact is not :record(_, _) | :last_meeting(_))
    .filter(remark => not (remark.fact is :tally(_, wins) and wins.leader() is none))
    .map(remark => sentence(remark.fact, each.card.players, remark.has_caveat))
    .filter(text => not text.contains("in this rivalry"))
}

// Renames a player in the match at this index, which is open, and checks the answer.
fn check_rename(edit booth: Booth, index: Size, side: Side, name: Str) {
  before = booth.archive.matches
  from = before[index].card.players.of(side)
  line = "rename {from} {name}"
  said = say(edit booth, line)
  after = booth.archive.matches
  if name == before[index].card.players.of(side.other()) {
    expect said == ["? The players need different names."] and after == before
    return
  }

  // The match reads as it did but for the name, and no other card is touched.
  expect umpire.list_entries(after[index].card)
    == umpire.list_entries(before[index].card).map(text => text.replace(from, name))
  expect umpire.call(after[index].card) == umpire.call(before[index].card).replace(from, name)
  expect own_sentences(after[index])
    == own_sentences(before[index]).map(text => text.replace(from, name))
  for number, each in before {
    expect number == index or after[number].card == each.card
    expect after[number].said.all.count(remark => remark.fact is :record(_, _))
      == each.said.all.count(remark => remark.fact is :record(_, _))
  }

  var unchecked = copy before
  unchecked[index].rename(side, name)
  for edit each in unchecked {
    each.said.rename(Renaming { match_number: index + 1, from, to: name })
  }

  check_correction(unchecked, after, index, line, said)
}

test "a rename takes back each figure and theory that it made false, and play goes on" (seed: u32) {
  set_time_limit(120s)
  names: List<Text> = ["Abe", "Bob", "Cyd"]
  var booth = booth_after(""), rng = random.new(seed)
  for count in 1..=4 {
    _ = say(edit booth, ["Abe v Bob", "Bob v Abe", "Cyd v Bob"][rng.below(3)] + " one short set")
    var index = count - 1
    for _ in 0..2 {
      players = booth.archive.matches[index].card.players
      _ = say(edit booth, players.first)
      for _ in 0..rng.below(30) { _ = say(edit booth, random_point_between(edit rng, players)) }

      index = rng.below(count)
      _ = say(edit booth, "open {index + 1}")
      check_rename(edit booth, index, Side.all[rng.below(2)], names[rng.below(3)])
      expect json.decode_saved<Archive>(json.encode(booth.archive)) == booth.archive
    }
  }

  expect_all_true(booth)
}
