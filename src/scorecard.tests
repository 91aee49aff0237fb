// How a card is scored again after a correction.
import ./helpers { answer, points }

test "a correction that changes who served an ace" {
  expect answer("Ann v Bob; a; a; a; b; ace", "fix 4 a")[1]
    == "Check point 5, \"Ann served an ace\": Bob was serving, so it counts just as a point to Ann."
}

test "an ace by the wrong server is flagged in the list, until it's the right one again" {
  expect answer("Ann v Bob, best of 5, no-ad; a; a; a; b; ace; fix 4 a", "points; fix 4 b")[5..]
    == [
      "1-0 to Ann in the first set, Bob serving:",
      "  5. Ann won the point, at love-all.",
      "Check point 5, \"Ann served an ace\": Bob was serving, so it counts just as a point to Ann.",
      "Point 4 is now: Bob won the point. [1-0 to Ann in the first set. Bob to serve.]",
    ]
}

test "a point that no longer fits its server keeps its rally length" {
  start = "Ann v Bob; a; a; a; b; bob return winner, 2 shots; fix 4 a"
  expect answer(start, "points").has("  5. Bob won the point (2 shots), at love-all.")
}

test "points after the end of a corrected match are kept, in case it's corrected again" {
  start = "Ann v Bob one set;{points("a".repeat(23) + "ba")}"
  expect answer(start, "fix 24 a")[..2] == [
    "Point 24 is now: Ann won the point. [Ann beat Bob 6-0.]",
    "Check point 25, \"Ann won the point\": it comes after the end of the match, and doesn't count.",
  ]
  expect answer("{start}fix 24 a; fix 24 b", "score") == ["Ann beat Bob 6-0."]
  expect answer("{start}fix 24 a", "fix 25 b")[0].starts_with("? The match was over by then.")
}

test "a point becomes a gap, and a gap a point" {
  expect answer("Ann v Bob; a; game b", "fix 1 set ann 6-1; fix 1 ace") == [
    "Point 1 is now: Ann won the set 6-1, unseen. [Sets, Ann first: 6-1. 1-0 to Bob in the second set. Ann to serve.]",
    "Point 1 is now: Ann served an ace. [1-0 to Bob in the first set. Bob to serve.]",
  ]
}
