import json
import random
import ./helpers { answer, booth_after, points, random_line, random_season, say, today }
import ./records { Category }
import ./recount { Tape, record_breakers }

test "a match with no points is replaced by the next" {
  expect answer("Ann v Bob", "Bob v Ann best of 5")[0].starts_with("Match 1: Bob v Ann, best of 5")
}

test "a match with only gaps isn't a false start" {
  expect booth_after("Ann v Bob; game a; Ann v Bob").archive.matches.size == 2
}

test "undo, fix, insert and delete" {
  start = "Ann v Bob; a; b; b"
  expect answer(start, "undo")
    == ["Point 3 is gone: Bob won the point. [0-all in the first set: 15-all, Ann serving.]"]
  expect answer(start, "fix 2 ace")
    == ["Point 2 is now: Ann served an ace. [0-all in the first set: 30-15, Ann serving.]"]
  expect answer("{start}; insert 1 df; delete 3", "points") == [
    "0-all in the first set, Ann serving:",
    "  1. Ann double-faulted, at love-all.",
    "  2. Ann won the point, at love-15.",
    "  3. Bob won the point, at 15-all.",
  ]
}

test "going back to an earlier match" {
  two = "Ann v Bob; a; Cy v Bob; c"
  expect answer("{two}; open 1; fix 1 b; b", "matches") == [
    "Match 1, 2027-01-08, Ann v Bob. [0-all in the first set: love-30, Ann serving.]",
    "Match 2, 2027-01-08, Bob v Cy. [0-all in the first set: 15-love, Cy serving.]",
  ]
  expect answer(two, "open 3") == ["? There's no match 3."]
}

test "the record book covers the matches after the open one" {
  expect answer("Ann v Bob; ann lob, 9 shots; Bob v Ann; bob smash, 20 shots; open 1", "records")
    == ["The record for the longest rally: 20 shots, won by Bob against Ann in match 2."]
}

test "the record book is that of all the matches, whichever one is open" (
  seed: u32,
  has_gaps: Bool,
) {
  set_time_limit(120s)
  cards = random_season(seed, has_gaps)
  tapes = cards.map(card => Tape { players: card.players, played: card.played() })
  var expected = Category.all.filter_map(category => {
    best = try record_breakers(category, tapes).last()
    "The record for {category.title}: {best.mark.text()}."
  })

  if expected.is_empty() {
    expected.push("Nothing has been worth writing in the record book yet.")
  }

  var booth = Booth(Archive { matches: cards.map(card => Match { card }) })
  for number in 1..=cards.size {
    _ = say(edit booth, "open {number}")
    expect say(edit booth, "records") == expected
  }
}

test "the odds" {
  expect answer("Ann v Bob;{points("a".repeat(24))}", "odds") == ["Ann 75%, Bob 25%"]
}

test "a box that's restarted before every line says just what one left running does" (
  seed: u32,
  has_gaps: Bool,
) {
  set_time_limit(120s)
  var running = booth_after(""), saved = json.encode(running.archive), rng = random.new(seed)
  var open = ""
  for _ in 0..100 {
    line = random_line(edit rng, has_gaps)
    var restarted = Booth(json.decode_saved<Archive>(saved))
    _ = restarted.respond(open, today)
    reply = restarted.respond(line, today)
    expect reply == running.respond(line, today)

    if reply.needs_saving { saved = json.encode(restarted.archive) }
    if running.open is some(index) { open = "open {index + 1}" }
  }
}

test "no line brings the box down" (lines: List<List<u8>>, words: Text) {
  var booth = booth_after("Ann v Bob; a; b")
  for line in lines { _ = booth.respond(line, today) }
  for prefix in ["", "ann winner ", "fix 1 ", "Cy v ", "game ", "set ann ", "set ann 6-"] {
    _ = booth.respond("{prefix}{words}", today)
  }

  expect not booth.respond("report", today).lines.is_empty()
}
