import ./helpers { answer, points }

// Ann trails 0-3 and 2-3, and saves two match points, the second with a lob.
fn comeback() -> Text {
  opening = points("b".repeat(12) + "a".repeat(8) + "abbba")
  "Ann v Bob one short set;{opening}ann lob winner off the shed, 14 shots;{points("a".repeat(10))}"
}

fn report_after(lines: Str) -> Text { answer(lines, "report").join(" ") }

test "the whole report, which comes out when the match ends" {
  expected = """
    ========================================================================
    THE BACKYARD GAZETTE, Friday 8 January 2027
    ========================================================================

    ANN CHEATS THE HANGMAN, AND BOB
    By Ida and Monty

    Ann beat Bob 5-3, saving 2 match points on the way, and won 21 of the 36
    points.

    The plot thickened at 3-2 to Bob in the set. On point 26, at 40-30 with
    Bob serving and match point for Bob, Ann won it with a lob (14 shots).
    The scorebook says "ann lob winner off the shed, 14 shots". Ann's
    chances went from 12% to 25%. On point 27, at deuce with Bob serving,
    Ann won the point. Ann's chances went from 25% to 38%. On point 28, at
    advantage Ann with Bob serving and break point for Ann, Ann won the
    point. That was the break, and Ann's chances went from 38% to 50%. No
    point mattered more.

    The next twist came at 3-all in the set. On point 30, at 15-love with
    Ann serving, Ann won the point. Ann's chances went from 58% to 66%.

    Then came the game at 4-3 to Ann in the set. On point 34, at love-15
    with Bob serving, Ann won the point. Ann's chances went from 83% to 91%.

    BY THE NUMBERS, from Ida. The match set the record for the longest rally
    (14 shots, won by Ann), the most points in a row (12, by Bob) and the
    most games in a row (5, by Ann). Ann has converted all 3 break points in
    this match.

    THE HUMAN STORY, from Monty. Events proved, as I said they would, that
    Ann is a born winner.
    ========================================================================
    """
  expect answer(comeback(), "report").join("\n") == expected
  expect answer("", comeback()).join("\n").ends_with(expected)
}

test "a corrected report has lost the record that depended on the point" {
  expect answer(comeback(), "fix 26 a").last()
    == "Type \"report\" for the Gazette's corrected edition."
  expect not report_after("{comeback()}fix 26 a").contains("longest rally")
}

test "a failed theory gets a printed correction" {
  text = report_after("Ann v Bob one short set;{points("b".repeat(16))}")
  expect text.contains("BOB LEAVES ANN WITH NOTHING")
  expect text.contains("CORRECTIONS. Our correspondent stated that Ann is a born winner.")
}

test "Monty maintains an Untested theory, even if an unseen set's score has disproved it" {
  expect report_after("Ann v Bob one set;{points("a".repeat(16))}set bob 6-4")
    .contains("I maintain that Bob is a broken spirit, and nothing has disproved it.")
}

test "a winner with fewer points" {
  expect report_after(
    "Ann v Bob one short set;{points("bbbbababaa".repeat(3) + "ababaa".repeat(2))}"
  )
    .contains(
      "5-3, from a position where the chance of doing so was 25%, despite winning only 20 of the 42 points."
    )
}

test "an unfinished match" {
  expect report_after("Ann v Bob") == "There's nothing to report until a point has been played."
  expect report_after("Ann v Bob; ace").contains("The match is unfinished after 1 point.")
}

test "a match that nobody saw has a lead with no count, and no paragraphs of play" {
  expect answer("Ann v Bob one set; set ann 6-3", "report")[4..12] == [
    "ANN SEES OFF BOB",
    "By Ida and Monty",
    "",
    "Ann beat Bob 6-3.",
    "",
    "THE HUMAN STORY, from Monty. Events proved, as I said they would, that",
    "Ann is a born winner.",
    "=".repeat(72),
  ]
}

test "a match with gaps is told by the points that we saw" {
  expect answer("Ann v Bob one set; game bob; a; a; b; set ann 6-4", "report")[7..18] == [
    "Ann beat Bob 6-4, and won 2 of the 3 points that we saw.",
    "",
    "The plot thickened at 1-0 to Bob in the set. On point 2, at love-all",
    "with Bob serving, Ann won the point. Ann's chances went from 38% to 42%.",
    "On point 3, at love-15 with Bob serving, Ann won the point. Ann's",
    "chances went from 42% to 45%. No point mattered more. On point 4, at",
    "love-30 with Bob serving, Bob won the point. Bob's chances went from 55%",
    "to 58%.",
    "",
    "BY THE NUMBERS, from Ida. Ann has won 2 of 3 points on Bob's serve in",
    "this match, as far as we saw.",
  ]
}

test "a winner who won or lost the only point that we saw" {
  expect report_after("Ann v Bob one set; a; set ann 6-3")
    .contains("Ann beat Bob 6-3, and won the only point that we saw.")
  expect report_after("Cy v Di one set; d; set cy 6-3")
    .contains("Cy beat Di 6-3, despite losing every point that we saw.")
}

test "the lead's count reads properly, however few points the winner won or lost" {
  won = each(0..=5)
  lost = each(0..=5)
  text = report_after("Ann v Bob one set;{points("a".repeat(won) + "b".repeat(lost))}set ann 6-4")
  expect text.contains(match (won, lost) {
    (0, 0) => "Ann beat Bob 6-4."
    (0, _) => ", despite losing every point that we saw."
    (1, 0) => ", and won the only point that we saw."
    _ if won < lost => ", despite winning only {won} of the {won + lost} points that we saw."
    else => ", and won {won} of the {won + lost} points that we saw."
  })
}

test "the headline goes by all the games of an unseen set" {
  expect report_after("Ann v Bob one set; set ann 6-0").contains("ANN LEAVES BOB WITH NOTHING")
  expect report_after("Ann v Bob one set; game b; set ann 6-2").contains("ANN FLATTENS BOB")
  expect report_after("Ann v Bob one set; set ann 7-6").contains("ANN OUTLASTS BOB")
}

test "a match point that's saved unseen isn't counted, but the chance at that score is" {
  match_point = "Ann v Bob one short set;{"game b;".repeat(3)}b; b; b"
  expect report_after("{match_point}; game a; set a 5-3").contains(
    "Ann beat Bob 5-3, from a position where the chance of doing so was 1%, despite losing every point that we saw."
  )
}

test "an unfinished match with gaps" {
  expect report_after("Ann v Bob; game a").contains("The match is unfinished. 1-0 to Ann")
  expect report_after("Ann v Bob; game a; a").contains("unfinished after 1 point that we saw. ")
}
