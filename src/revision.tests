import random
import ./booth { Booth }
import ./helpers { answer, booth_after, points, random_line, say }
import ./recount { Tape, agrees, turns }

test "correcting a point withdraws its record, and gives it back to the last holder" {
  start = "Ann v Bob; a 9 shots; b 20 shots; a"
  expect answer(start, each("fix 2 b", "delete 2"))[1..] == [
    "  IDA: Record withdrawn, for the longest rally: 20 shots, won by Bob against Ann in match 1.",
    "  IDA: The record for the longest rally stands at 9 shots, won by Ann against Bob in match 1.",
  ]
}

test "a streak that's cut in two is withdrawn once" {
  expect answer("Ann v Bob;{points("baaaaaaa")}", "fix 5 b")[1..3] == [
    "  IDA: Record withdrawn, for the most points in a row: 7, by Ann against Bob in match 1.",
    "  IDA: That leaves no record for the most points in a row.",
  ]
}

test "correcting an old match withdraws a record from a later one" {
  start = "Ann v Bob; a 9 shots; Cy v Di; c 12 shots; open 1"
  expect answer(start, each("fix 1 a 15 shots", "a 15 shots")).has(
    "  IDA: Record withdrawn, for the longest rally: 12 shots, won by Cy against Di in match 2."
  )
}

test "a record that stands is restated, if the one that it beat was misquoted" {
  said = answer("Ann v Bob; a 9 shots; Cy v Di; c 12 shots; open 1", "fix 1 a 10 shots")
  expect said[2..] == [
    "  IDA: The record for the longest rally stands at 12 shots, won by Cy against Di in match 2.",
    "  IDA: I take this back, from match 2: \"A record for the longest rally: 12 shots, won by Cy. The old mark was 9 shots, won by Ann against Bob in match 1.\"",
  ]
}

test "undoing a match point withdraws the result from later commentary" {
  start = "Ann v Bob one short set;{points("a".repeat(16))}Ann v Bob; open 1"
  expect answer(start, "undo").has(
    "  IDA: I take this back, from match 2: \"Ann won the last one they finished, 4-0, in match 1.\""
  )
}

test "what a correction leaves true isn't withdrawn, even if its point is renumbered" {
  expect answer("Ann v Bob; a; b; a 20 shots", each("fix 1 b", "delete 1", "insert 1 b")).size == 1
}

test "a streak that stands isn't withdrawn when it turns out to be the whole match" {
  start = "Ann v Bob;{points("baaaaa")}"
  expect answer("", start).has("  IDA: Ann has won the last 5 points.")
  expect answer(start, "delete 1").size == 1
}

test "a first record that stands isn't withdrawn when it turns out to have beaten another" {
  expect answer("Ann v Bob; a; Cy v Di; c 12 shots; open 1", "fix 1 a 9 shots").size == 1
}

test "a record that stands isn't withdrawn when it turns out to have been set sooner" {
  expect answer("Ann v Bob; a; b; a 20 shots", "fix 1 a 20 shots").size == 1
}

test "a figure that was withdrawn can be given again" {
  expect answer("Ann v Bob; a 20 shots; undo", "a 20 shots")[1].contains("A record")
}

// The matches up to the moment when this many points of one of them had been played.
fn tapes_until(matches: [Match], index: Size, count: Size) -> List<Tape> {
  var tapes =
    matches[..=index].map(each => Tape { players: each.card.players, played: each.card.played() })
  tapes[index].played.truncate(count)
  tapes
}

fn is_true_at(matches: [Match], index: Size, remark: Remark) -> Bool {
  if remark.at > matches[index].card.played().size { return false }

  tapes = tapes_until(matches, index, remark.at)
  if remark.fact is not :turn(_) { return agrees(remark.fact, tapes) }

  // A chance is quoted to the nearest percent, and stays true while that does.
  Tape { players, played } = tapes[index]
  turns(played).any(turn => sentence(:turn(turn), players) == sentence(remark.fact, players))
}

fn expect_all_true(booth: Booth) {
  matches = booth.archive.matches
  for index, each in matches {
    played = each.card.played()
    for remark in each.said.all { expect is_true_at(matches, index, remark) }

    for theory in each.theories {
      expect theory.announced == theory.verdict(played)
      expect theory.evidence is none or each.said.all.any(remark => remark.fact == theory.evidence)
    }
  }
}

test "after any corrections, all that still stands is true" (seed: u32) {
  set_time_limit(120s)
  var booth = booth_after("Ann v Bob one short set"), rng = random.new(seed)
  for _ in 0..120 {
    before = booth.archive
    said = say(edit booth, random_line(edit rng))
    if said.first()?.starts_with("? ") == true { expect booth.archive == before }
    expect_all_true(booth)
  }
}
