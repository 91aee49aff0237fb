// Holds all that the box withdraws, after random corrections and renames, to the slow recount.
// revision.tests has the worked examples.
import json
import random
import ./archive { Archive, Match }
import ./booth { Booth }
import ./helpers { booth_after, break_point_saga, random_line, random_point_line, say }
import ./point { Players }
import ./records { Category, Mark, Renaming }
import ./recount { Breaker, Tape, agrees, needs_caveat, record_breakers }
import ./remarks { Remark }
import ./score { Side }
import ./theory { Theory }
import ./umpire
import ./wording { sentence }

// ---- The checker ----

fn tape_of(each: Match) -> Tape {
  Tape { players: each.card.players, played: each.card.played() }
}

// The matches up to the moment when this many points of one of them had been played.
fn tapes_until(matches: [Match], index: Size, count: Size) -> List<Tape> {
  var tapes = matches[..=index].map(each => tape_of(each))
  tapes[index].played.truncate(count)
  tapes
}

fn is_true_at(matches: [Match], index: Size, remark: Remark) -> Bool {
  // A figure after the end of its match is judged on all of that match.
  tapes = tapes_until(matches, index, remark.at)
  agrees(remark.fact, tapes) and (remark.has_caveat or not needs_caveat(remark.fact, tapes))
}

fn expect_all_true(booth: Booth) {
  matches = booth.archive.matches
  for index, each in matches {
    played = each.card.played()
    expect played.size == each.card.points.size or each.card.score().is_over()
    for remark in each.said.all { expect is_true_at(matches, index, remark) }

    for theory in each.theories {
      expect theory.announced == theory.verdict(played)
      expect theory.evidence is none or each.said.all.any(remark => remark.fact == theory.evidence)
    }
  }
}

// How many points come before a moment, once this correction has been typed.
fn moved(count: Size, line: Str) -> Size {
  match line.words().list() {
    ["insert", number, ..] if number.to_int() is some(at) and at <= count => count + 1
    ["delete", number] if number.to_int() is some(at) and at <= count => count - 1
    else => count
  }
}

fn breakers_in(category: Category, matches: [Match]) -> List<Breaker> {
  record_breakers(category, matches.map(each => tape_of(each)))
}

// Checks what's said about the record book, and returns the marks that it has lost.
fn check_records(before: [Match], after: [Match], said: [Text]) -> List<Mark> {
  var all_lost = List<Mark>(), named = List<Text>()
  for category in Category.all {
    had = breakers_in(category, before)
    has = breakers_in(category, after).map(each => each.mark)
    lost = had.filter(each => not has.has(each.mark))
    all_lost.append(lost.map(each => each.mark))

    // A streak is named once, at the longest that's lost.
    for each in lost {
      if lost.any(other => other.began_as == each.began_as and other.mark.value > each.mark.value) {
        continue
      }

      named.push("  IDA: Record withdrawn, for {category.title}: {each.mark.text()}.")
    }

    standing = if has.last() is some(best) {
      "  IDA: The record for {category.title} stands at {best.text()}."
    } else {
      "  IDA: That leaves no record for {category.title}."
    }

    quoted = said.filter(
      text => text.contains("record for {category.title}") and not text.contains("A record")
    )
    if lost.is_empty() and had.last()?.mark == has.last() {
      expect quoted == [] or quoted == [standing]
    } else {
      expect quoted == [standing]
    }
  }

  expect said.filter(text => text.contains("Record withdrawn")) == named
  all_lost
}

// Checks that Monty strikes out the theories whose evidence is false, and eats the ones that fail.
fn check_theories(before: [Match], after: [Match], index: Size, line: Str, said: [Text]) {
  var struck = List<Text>(), announcements = 0
  for number, each in before {
    var kept = List<Theory>()
    for theory in each.theories {
      at = if number == index { moved(theory.at, line) } else { theory.at }
      thesis = theory.thesis(each.card.players)
      evidence =
        each.said.all.filter(remark => remark.at == theory.at and remark.fact == theory.evidence)
      if theory.evidence is not none
          and not evidence.any(remark => is_true_at(after, number, Remark { ..remark, at })) {
        struck.push(
          "  MONTY: Then strike \"{thesis}\" from match {number + 1}. I was given bad figures."
        )
        continue
      }

      now = Theory { ..theory, at }.verdict(after[number].card.played())
      kept.push(Theory { ..theory, at, announced: now })
      if now == theory.announced { continue }

      announcements += 1
      expect said.any(text => {
        text.contains(thesis)
          and not text.contains("strike")
          and text.contains("I was wrong") == (now is :failed)
      })
    }

    expect after[number].theories == kept
  }

  from_monty = said.filter(text => text.starts_with("  MONTY: "))
  expect from_monty.filter(text => text.contains("Then strike")) == struck
  expect from_monty.size == struck.size + announcements
}

// Checks the answer to a fix, an insert or a delete in the match at this index.
fn check_correction(before: [Match], after: [Match], index: Size, line: Str, said: [Text]) {
  lost = check_records(before, after, said)
  var taken_back = List<Text>()
  for number, each in before {
    var kept = List<Remark>()
    for logged in each.said.all {
      remark = if number == index {
        Remark { ..logged, at: moved(logged.at, line) }
      } else {
        logged
      }

      if is_true_at(after, number, remark) {
        kept.push(remark)
      } else if not (remark.fact is :record(mark, _) and lost.has(mark)) {
        words = sentence(remark.fact, each.card.players, remark.has_caveat)
        taken_back.push_unique("  IDA: I take this back, from match {number + 1}: \"{words}\"")
      }
    }

    expect after[number].said.all == kept
  }

  expect said.filter(text => text.contains("I take this back")) == taken_back.first_items(5)
  counted =
    said.filter_map(text => try text.strip_prefix("  IDA: That also undoes ")?.cut(' ').0.to_int())
  expect counted == if taken_back.size > 5 { [taken_back.size - 5] } else { [] }
  check_theories(before, after, index, line, said)
}

// ---- Corrections ----

// Fixes, inserts or deletes at this number in the match at this index, and checks the answer.
fn check_random_correction(
  edit booth: Booth,
  edit rng: random.Rng,
  index: Size,
  number: Int,
  gap_percent: Int,
) {
  before = booth.archive.matches
  entry = random_point_line(edit rng, gap_percent)
  line = ["fix {number} {entry}", "insert {number} {entry}", "delete {number}"][rng.below(3)]
  _ = say(edit booth, "open {index + 1}")
  said = say(edit booth, line)
  if said[0].starts_with("? ") {
    expect booth.archive.matches == before
  } else {
    check_correction(before, booth.archive.matches, index, line, said)
  }
}

test "a correction takes back each record, figure and theory that it made false, and no other" (
  seed: u32,
  has_gaps: Bool,
) {
  set_time_limit(120s)
  var booth = booth_after(""), rng = random.new(seed)
  for _ in 0..3 {
    _ = say(
      edit booth,
      ["Ann v Bob one short set", "Bob v Ann short sets no-ad", "Ann v Cy one set"][rng.below(3)],
    )
    gap_percent = if has_gaps { [0, 5, 20][rng.below(3)] } else { 0 }
    for _ in 0..1 + rng.below(60) {
      _ = say(edit booth, random_point_line(edit rng, gap_percent))
    }
  }

  for _ in 0..8 {
    index = rng.below(booth.archive.matches.size)
    number = 1 + rng.below(booth.archive.matches[index].card.points.size + 1)
    check_random_correction(edit booth, edit rng, index, number, if has_gaps { 50 } else { 0 })
  }
}

test "corrections that move the end of a match take back just what they make false" (
  seed: u32,
  has_gaps: Bool,
) {
  set_time_limit(120s)
  var booth = booth_after("Ann v Bob one set; set a 6-3; Bob v Ann one short set no-ad")
  var rng = random.new(seed)
  while not booth.archive.matches[1].card.score().is_over() {
    _ = say(edit booth, random_point_line(edit rng, if has_gaps { 10 } else { 0 }))
  }

  for _ in 0..8 {
    number = booth.archive.matches[1].card.played().size - rng.below(10)
    check_random_correction(edit booth, edit rng, 1, number, if has_gaps { 25 } else { 0 })
  }
}

test "corrections just before a turning point take back just what they make false" (
  seed: u32,
  has_gaps: Bool,
) {
  set_time_limit(120s)
  var booth = booth_after("Ann v Bob one set;{"game b;".repeat(3)}game a; game a")
  var rng = random.new(seed)
  for _ in 0..30 {
    is_pressing = rng.below(2) == 0
    _ = say(edit booth, if is_pressing { "a" } else { random_point_line(edit rng, 0) })
  }

  for remark in booth.archive.matches[0].said.all.filter(each => each.fact is :turn(_)) {
    for _ in 0..3 {
      number = remark.at - rng.below(6)
      check_random_correction(edit booth, edit rng, 0, number, if has_gaps { 25 } else { 0 })
    }
  }
}

test "each correction to a match with repeated figures takes back what it made false, once" {
  set_time_limit(120s)
  var booth = booth_after(break_point_saga)
  before = booth.archive.matches
  number = each(1..=26)
  line = each("fix {number} a", "fix {number} b", "insert {number} b", "delete {number}")
  said = say(edit booth, line)
  check_correction(before, booth.archive.matches, 0, line, said)
}

test "after any corrections, all that still stands is true" (seed: u32, has_gaps: Bool) {
  set_time_limit(120s)
  var booth = booth_after("Ann v Bob one short set"), rng = random.new(seed)
  for _ in 0..120 {
    before = booth.archive
    said = say(edit booth, random_line(edit rng, has_gaps))
    if said.first()?.starts_with("? ") == true { expect booth.archive == before }
    expect_all_true(booth)
  }
}

test "a point in a reopened match gets the usual commentary, and then only what it withdraws" (
  seed: u32,
  has_gaps: Bool,
) {
  set_time_limit(120s)
  var latest = booth_after("Ann v Bob one short set; a"), rng = random.new(seed)
  var reopened = booth_after("Ann v Bob one short set; a; Cy v Di; c")
  for _ in 0..rng.below(12) {
    _ = say(edit reopened, ["c", "d", "ace", "d 10 shots"][rng.below(4)])
  }

  _ = say(edit reopened, "open 1")

  for _ in 0..50 {
    line = random_point_line(edit rng, if has_gaps { 10 } else { 0 })
    before = reopened.archive.matches
    usual = say(edit latest, line)
    said = say(edit reopened, line)
    after = reopened.archive.matches
    has_lost_record = Category.all.any(category => {
      kept = breakers_in(category, after).map(each => each.mark)
      breakers_in(category, before).any(each => not kept.has(each.mark))
    })

    if has_lost_record or after[1] != before[1] {
      expect said.filter(text => usual.has(text)) == usual
    } else {
      expect said == usual
    }
  }
}

// ---- Renames ----

// A random point or gap, with these players' names for its initials.
fn random_point_between(edit rng: random.Rng, players: Players) -> Text {
  random_point_line(edit rng, 8)
    .words()
    .map(word => match word {
      "a" => players.first
      "b" => players.second
      else => "{word}"
    })
    .join(" ")
}

// What's been said in a match, but for the figures that depend on who the pair are.
fn own_sentences(each: Match) -> List<Text> {
  each.said.all
    .filter(remark => remark.fact is not :record(_, _) | :last_meeting(_))
    .filter(remark => not (remark.fact is :tally(_, wins) and wins.leader() is none))
    .map(remark => sentence(remark.fact, each.card.players, remark.has_caveat))
    .filter(text => not text.contains("in this rivalry"))
}

// Renames a player in the match at this index, which is open, and checks the answer.
fn check_rename(edit booth: Booth, index: Size, side: Side, name: Str) {
  before = booth.archive.matches
  from = before[index].card.players.of(side)
  line = "rename {from} {name}"
  said = say(edit booth, line)
  after = booth.archive.matches
  if name == before[index].card.players.of(side.other()) {
    expect said == ["? The players need different names."] and after == before
    return
  }

  // The match reads as it did but for the name, and no other card is touched.
  expect umpire.list_entries(after[index].card)
    == umpire.list_entries(before[index].card).map(text => text.replace(from, name))
  expect umpire.call(after[index].card) == umpire.call(before[index].card).replace(from, name)
  expect own_sentences(after[index])
    == own_sentences(before[index]).map(text => text.replace(from, name))
  for number, each in before {
    expect number == index or after[number].card == each.card
    expect after[number].said.all.count(remark => remark.fact is :record(_, _))
      == each.said.all.count(remark => remark.fact is :record(_, _))
  }

  var unchecked = copy before
  unchecked[index].rename(side, name)
  for edit each in unchecked {
    each.said.rename(Renaming { match_number: index + 1, from, to: name })
  }

  check_correction(unchecked, after, index, line, said)
}

test "a rename takes back each figure and theory that it made false, and play goes on" (seed: u32) {
  set_time_limit(120s)
  names: List<Text> = ["Abe", "Bob", "Cyd"]
  var booth = booth_after(""), rng = random.new(seed)
  for count in 1..=4 {
    _ = say(edit booth, ["Abe v Bob", "Bob v Abe", "Cyd v Bob"][rng.below(3)] + " one short set")
    var index = count - 1
    for _ in 0..2 {
      players = booth.archive.matches[index].card.players
      _ = say(edit booth, players.first)
      for _ in 0..rng.below(30) { _ = say(edit booth, random_point_between(edit rng, players)) }

      index = rng.below(count)
      _ = say(edit booth, "open {index + 1}")
      check_rename(edit booth, index, Side.all[rng.below(2)], names[rng.below(3)])
      expect json.decode_saved<Archive>(json.encode(booth.archive)) == booth.archive
    }
  }

  expect_all_true(booth)
}
