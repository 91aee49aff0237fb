// Worked examples of what's withdrawn. audit.tests checks random corrections and renames.
import ./helpers { ann_and_bob, answer, booth_after, break_point_saga, points, say }

// ---- Records ----

test "correcting a point withdraws its record, and gives it back to the last holder" {
  start = "Ann v Bob; a 9 shots; b 20 shots; a"
  expect answer(start, each("fix 2 b", "delete 2"))[1..] == [
    "  IDA: Record withdrawn, for the longest rally: 20 shots, won by Bob against Ann in match 1.",
    "  IDA: The record for the longest rally stands at 9 shots, won by Ann against Bob in match 1.",
  ]
}

test "a streak that's cut in two is withdrawn once" {
  expect answer("Ann v Bob;{points("baaaaaaa")}", "fix 5 b")[1..3] == [
    "  IDA: Record withdrawn, for the most points in a row: 7, by Ann against Bob in match 1.",
    "  IDA: That leaves no record for the most points in a row.",
  ]
}

test "correcting an old match withdraws a record from a later one" {
  start = "Ann v Bob; a 9 shots; Cy v Di; c 12 shots; open 1"
  expect answer(start, each("fix 1 a 15 shots", "a 15 shots")).has(
    "  IDA: Record withdrawn, for the longest rally: 12 shots, won by Cy against Di in match 2."
  )
}

test "a point in a reopened match takes a later record, and undoing it gives that back" {
  expect answer("Ann v Bob; a 9 shots; Cy v Di; c 12 shots; open 1", "a 15 shots; undo")[1..] == [
    "  IDA: A record for the longest rally: 15 shots, won by Ann. The old mark was 9 shots, won by Ann against Bob in match 1.",
    "  IDA: Record withdrawn, for the longest rally: 12 shots, won by Cy against Di in match 2.",
    "  IDA: The record for the longest rally stands at 15 shots, won by Ann against Bob in match 1.",
    "Point 2 is gone: Ann won the point (15 shots). [0-all in the first set: 15-love, Ann serving.]",
    "  IDA: Record withdrawn, for the longest rally: 15 shots, won by Ann against Bob in match 1.",
    "  IDA: The record for the longest rally stands at 12 shots, won by Cy against Di in match 2.",
  ]
}

test "a record that stands is restated, if the one that it beat was misquoted" {
  said = answer("Ann v Bob; a 9 shots; Cy v Di; c 12 shots; open 1", "fix 1 a 10 shots")
  expect said[2..] == [
    "  IDA: The record for the longest rally stands at 12 shots, won by Cy against Di in match 2.",
    "  IDA: I take this back, from match 2: \"A record for the longest rally: 12 shots, won by Cy. The old mark was 9 shots, won by Ann against Bob in match 1.\"",
  ]
}

test "a first record that stands isn't withdrawn when it turns out to have beaten another" {
  expect answer("Ann v Bob; a; Cy v Di; c 12 shots; open 1", "fix 1 a 9 shots").size == 1
}

test "a record that stands isn't withdrawn when it turns out to have been set sooner" {
  expect answer("Ann v Bob; a; b; a 20 shots", "fix 1 a 20 shots").size == 1
}

test "a record that's set while an earlier match is being finished is announced once" {
  expect answer("Ann v Bob; a; Cy v Di; c; open 1", "a 12 shots")[1..]
    == ["  IDA: A record for the longest rally: 12 shots, won by Ann."]
}

// ---- Tallies, streaks and results ----

test "what a correction leaves true isn't withdrawn, even if its point is renumbered" {
  expect answer("Ann v Bob; a; b; a 20 shots", each("fix 1 b", "delete 1", "insert 1 b")).size == 1
}

test "a streak that stands isn't withdrawn when it turns out to be the whole match" {
  start = "Ann v Bob;{points("baaaaa")}"
  expect answer("", start).has("  IDA: Ann has won the last 5 points.")
  expect answer(start, "delete 1").size == 1
}

test "a figure that was withdrawn can be given again" {
  expect answer("Ann v Bob; a 20 shots; undo", "a 20 shots")[1].contains("A record")
}

test "undoing a match point withdraws the result from later commentary" {
  start = "Ann v Bob one short set;{points("a".repeat(16))}Ann v Bob; open 1"
  expect answer(start, "undo").has(
    "  IDA: I take this back, from match 2: \"Ann won the last one they finished, 4-0, in match 1.\""
  )
}

test "fixing an earlier match point keeps Monty's pick, and undoing it loses the pick for good" {
  start = "Ann v Bob one short set;{points("a".repeat(16))}Ann v Bob; a"
  picked = answer(start, "theories")[0]
  expect picked.starts_with("Before play: ")
  expect answer("{start}; open 1; fix 16 ann lob; open 2", "theories").has(picked)
  expect not answer("{start}; open 1; undo; ann lob; open 2", "theories").has(picked)
}

test "a result stays when its tiebreak turns out to have been seen, but not when it wasn't" {
  set_point = "Ann v Bob one short set;{"game a; game b;".repeat(4)}{points("a".repeat(6))}"
  expect answer("{set_point}game a; Ann v Bob; open 1", "fix 15 a")
    .all(text => not text.contains("take this back") and not text.contains("MONTY"))
  expect answer("{set_point}a; Ann v Bob; open 1", "fix 15 game a").has(
    "  IDA: I take this back, from match 2: \"Ann won the last one they finished, 5-4 (7-0), in match 1.\""
  )
}

// ---- Caveats ----

test "a figure that now needs a caveat is withdrawn, though its numbers stand" {
  expect answer("Ann v Bob;{points("a".repeat(7))}", "insert 5 game ann") == [
    "New point 5: Ann won the game, unseen. [2-0 to Ann in the first set: 40-love, Ann serving.]",
    "  IDA: Record withdrawn, for the most points in a row: 7, by Ann against Bob in match 1.",
    "  IDA: That leaves no record for the most points in a row.",
    "  IDA: I take this back, from match 1: \"Ann has won all 5 points in this match.\"",
  ]
}

test "a figure with a caveat stays without its gap, and is quoted with it if it's false" {
  start = "Ann v Bob; a; a; a; game ann; a; a; a"
  figure = "Ann has won all 5 points in this match, as far as we saw."
  expect answer("", start).has("  IDA: {figure}")
  expect not answer(start, "delete 4").any(text => text.contains("I take this back"))
  expect answer(start, "fix 4 ann")[1..] == [
    "  IDA: The record for the most points in a row stands at 7, by Ann against Bob in match 1.",
    "  IDA: I take this back, from match 1: \"{figure}\"",
  ]
}

test "a gap in a reopened match withdraws a later tally of the rivalry" {
  start = "Ann v Bob;{points("ba".repeat(4))}Ann v Bob;{points("babab")}open 1"
  expect answer(start, "game a")[1..] == [
    "  IDA: I take this back, from match 2: \"Ann has saved both break points in this rivalry.\"",
  ]
}

// ---- Turning points ----

test "a comeback stays when its last point turns out to be unseen" {
  start = "Ann v Bob;{"game b;".repeat(3)}game a; game a;{points("baaaa")}"
  expect answer("", start).has("  IDA: Ann has come from 0-3 down to 3-all.")
  expect answer(start, "fix 10 game a").size == 1
}

test "a comeback stays when it turns out to have come sooner, until it hasn't come at all" {
  start = "Ann v Bob;{"game b;".repeat(3)}game a; game a;{points("baaaa")}"
  expect answer(start, "fix 6 a; undo; undo") == [
    "Point 6 is now: Ann won the point. [3-all in the first set: 15-love, Ann serving.]",
    "Point 10 is gone: Ann won the point. [3-all in the first set. Ann to serve.]",
    "Point 9 is gone: Ann won the point. [3-2 to Bob in the first set: love-40, Bob serving, break point Ann.]",
    "  IDA: I take this back, from match 1: \"Ann has come from 0-3 down to 3-all.\"",
  ]
}

test "a comeback runs from the first score at which the player was furthest behind" {
  start = "Ann v Bob;{"game b;".repeat(3)}a; a; a; b; game a; game b; game a; game a; a; a; a; a"
  expect answer("", start).has("  IDA: Ann has come from 0-3 down to 4-all.")
  expect answer(start, "fix 8 game b")
    .has("  IDA: I take this back, from match 1: \"Ann has come from 0-3 down to 4-all.\"")
}

test "a new favorite stays when it turns out to have come sooner, but not at even chances" {
  start = "Ann v Bob, one set; game b; game b; game a; game a; a"
  expect answer(start, "insert 5 a; odds; fix 5 b; odds") == [
    "New point 5: Ann won the point. [2-all in the set: 30-love, Ann serving.]",
    "Ann 60%, Bob 40%",
    "Point 5 is now: Bob won the point. [2-all in the set: 15-all, Ann serving.]",
    "  IDA: I take this back, from match 1: \"Ann is now the favorite, after being down to 25%.\"",
    "Ann 50%, Bob 50%",
  ]
}

// ---- Figures after the end of a match ----

// Ann wins the match on point 8, and would have on point 7 if point 5 had been hers.
const near_whitewash = "Ann v Bob, one set, short sets; game a; game a; game a; a; b; a; a; a"

test "a record stays when the match turns out to have ended sooner" {
  expect answer("", near_whitewash).has("  IDA: A record for the most games in a row: 4, by Ann.")
  expect answer(near_whitewash, "fix 5 a; undo; records") == [
    "Point 5 is now: Ann won the point. [Ann beat Bob 4-0.]",
    "Check point 8, \"Ann won the point\": it comes after the end of the match, and doesn't count.",
    "Type \"report\" for the Gazette's corrected edition.",
    "Point 8 is gone: Ann won the point. [Ann beat Bob 4-0.]",
    "Type \"report\" for the Gazette's corrected edition.",
    "The record for the most games in a row: 4, by Ann against Bob in match 1.",
  ]
}

test "a figure after the end of its match stays until a correction makes it false" {
  start = "Ann v Bob, one set; set ann 6-3; {near_whitewash}"
  figure = "Ann has won both matches in this rivalry."
  expect answer("", start).has("  IDA: {figure}")
  expect not answer(start, "fix 5 a; fix 5 b").any(text => text.contains("IDA"))
  expect answer("{start}; fix 5 a; open 1", "fix 1 set bob 6-3")
    .has("  IDA: I take this back, from match 2: \"{figure}\"")
}

test "a theory stays with its evidence, if that falls after the end and is still true" {
  start = "Ann v Bob one short set; game b; game b; game a; game a;{points("babababaaab")}"
    + "b bh out;".repeat(3)
  expect answer("{start}fix 15 a; insert 15 b bh out", "score; theories")[..3] == [
    "Ann beat Bob 4-2.",
    "Before play: Ann is a born winner, so Ann will win this match. Right.",
    "After point 19: Bob is haunted, so Bob will miss at least 2 of the next 3 point-ending backhands. Untested.",
  ]
}

// ---- Sentences that were given more than once ----

test "a sentence that was given twice is taken back once" {
  expect answer(break_point_saga, "fix 16 b") == [
    "Point 16 is now: Bob won the point. [2-0 to Bob in the set: 15-40, Ann serving, break point Bob.]",
    "  IDA: Record withdrawn, for the longest game: 18 points, won by Ann against Bob in match 1.",
    "  IDA: The record for the longest game stands at 16 points, won by Bob against Ann in match 1.",
    "  IDA: I take this back, from match 1: \"Ann has saved all 4 break points in this match.\"",
    "  MONTY: Then strike \"Bob is afraid of happiness\" from match 1. I was given bad figures.",
  ]
}

test "the same sentence is taken back from each match that it was said in" {
  start = "Ann v Bob one short set;{points("a".repeat(16))}Ann v Bob; a; Ann v Bob; a; open 1"
  expect answer(start, "undo").filter(text => text.contains("the last one they finished")) == [
    "  IDA: I take this back, from match 2: \"Ann won the last one they finished, 4-0, in match 1.\"",
    "  IDA: I take this back, from match 3: \"Ann won the last one they finished, 4-0, in match 1.\"",
  ]
}

type MatchNumber = Int where 1 <= it <= 2
type AceCount = Int where 2 <= it <= 6

test "however often a sentence is withdrawn, it's quoted or counted once for its match" (
  figures: List<(MatchNumber, AceCount)>,
) {
  retractions = figures.map(((match_number, count)) => Retraction {
    match_number,
    players: ann_and_bob,
    remark: Remark { at: count, fact: :aces(:first, count) },
  })

  var distinct = List<(MatchNumber, AceCount)>()
  for figure in figures { distinct.push_unique(figure) }
  var expected = distinct.first_items(5).map(((number, count)) => {
    "I take this back, from match {number}: \"That's {count} aces for Ann.\""
  })

  if distinct.size > 5 {
    rest = distinct.size - 5
    expected.push("That also undoes {rest.with_noun("later figure", "later figures")} of mine.")
  }

  expect retraction_lines(retractions, []) == expected
}

// ---- Renames ----

test "a record goes with a renamed player" {
  expect answer("Anne v Bob; anne forehand winner, 12 shots", "rename anne ann; records") == [
    "Anne is now Ann in match 1. [0-all in the first set: 15-love, Ann serving.]",
    "The record for the longest rally: 12 shots, won by Ann against Bob in match 1.",
  ]
}

test "a record that was quoted as the old mark is renamed too, and no other match's is" {
  start = "Ann v Bob; a 9 shots; Ann v Cy; a 12 shots; Di v Ann; d 15 shots; open 2"
  expect answer(start, "rename ann Zoe").size == 1
  expect answer("{start}; rename ann Zoe", "fix 1 z")[1..] == [
    "  IDA: Record withdrawn, for the longest rally: 12 shots, won by Zoe against Cy in match 2.",
    "  IDA: The record for the longest rally stands at 15 shots, won by Di against Ann in match 3.",
    "  IDA: I take this back, from match 3: \"A record for the longest rally: 15 shots, won by Di. The old mark was 12 shots, won by Zoe against Cy in match 2.\"",
  ]
}

test "a rename withdraws what was said of the rivalry that the match has left" {
  start = "Ann v Bob one set; set a 6-3; Ann v Bob one set; set a 6-0"
  expect answer(start, "rename ann Zoe") == [
    "Ann is now Zoe in match 2. [Zoe beat Bob 6-0.]",
    "  IDA: I take this back, from match 2: \"Zoe won the last one they finished, 6-3, in match 1.\"",
    "  MONTY: Then strike \"Bob is a person with a grudge\" from match 2. I was given bad figures.",
    "Type \"report\" for the Gazette's corrected edition.",
  ]
  expect answer("{start}; open 1", "rename ann Zoe")[1..3] == [
    "  IDA: I take this back, from match 2: \"Ann won the last one they finished, 6-3, in match 1.\"",
    "  MONTY: Then strike \"Bob is a person with a grudge\" from match 2. I was given bad figures.",
  ]
}

test "a rename withdraws what a later match said of the rivalry that it has joined" {
  start = "Ann v Bob one set; set a 6-3; Anne v Bob one set; set b 6-0; Ann v Bob; open 2"
  expect answer(start, "rename anne ann")[1..3] == [
    "  IDA: I take this back, from match 3: \"Ann won the last one they finished, 6-3, in match 1.\"",
    "  MONTY: Then strike \"Ann is the landlord of this court\" from match 3. I was given bad figures.",
  ]
}

test "a name that comes out as it was withdraws nothing" {
  start = "Ann v Bob one set; set a 6-3; Ann v Bob; a 12 shots"
  var booth = booth_after(start)
  expect say(edit booth, "rename ann ANN").size == 1
  expect booth.archive == booth_after(start).archive
}
