import ./contest { Contest }
import ./helpers { answer, booth_after, points }

fn book_after(lines: Str) -> Book { History {}.through(booth_after(lines).archive.matches).book }

test "the record book" {
  expect answer("Ann v Bob; a 7 shots", "records")
    == ["Nothing has been worth writing in the record book yet."]

  long_game = points("ab".repeat(5) + "bb")
  expect answer(
    "Ann v Bob; ace; ace; ace; b out 9 shots; df; df; df; a; {points("a".repeat(8))}{long_game}",
    "records",
  )
    == [
      "The record for the longest rally: 9 shots, won by Ann against Bob in match 1.",
      "The record for the most points in a row: 17, by Ann against Bob in match 1.",
      "The record for the most games in a row: 4, by Ann against Bob in match 1.",
      "The record for the longest game: 12 points, won by Bob against Ann in match 1.",
      "The record for the most aces in a match: 3, by Ann against Bob in match 1.",
      "The record for the most double faults in a match: 3, by Bob against Ann in match 1.",
    ]
}

test "a record has to be beaten, and not just equaled" {
  expect book_after("Ann v Bob; a 9 shots; Cy v Bob; c 9 shots").best(:rally)?.holder == "Ann"
  expect book_after("Ann v Bob; a 9 shots; Cy v Bob; c 10 shots").best(:rally)?.holder == "Cy"
}

test "a growing streak beats the record from before it began" {
  book = book_after("Ann v Bob;{points("aaaaaab" + "a".repeat(9))}")
  expect book.best(:point_run)?.value == 9 and book.beaten(:point_run)?.value == 6
}

test "a pair's matches add up, whoever served first and whoever played in between" {
  matches = booth_after("Ann v Bob; a; Ann v Cy; c; Bob v Ann; a").archive.matches
  almanac = Almanac.at_end(History {}.through(matches[..2]), matches[2].card)
  expect almanac.today.of(:points).run == 1 and almanac.rivalry.of(:points).run == 2
}

fn almanac_after(lines: Str) -> Almanac {
  matches = booth_after(lines).archive.matches
  Almanac.at_end(History {}.through(matches[..matches.size - 1]), matches[matches.size - 1].card)
}

test "a game that's unseen starts streaks of points again, in the rivalry too, but not of games" {
  almanac = almanac_after("Ann v Bob;{points("a".repeat(6))} game a; Ann v Bob;{points("aaaa")}")
  expect almanac.rivalry.of(:points).wins == Pair { first: 10 }
  expect almanac.rivalry.of(:points).run == 4 and almanac.rivalry.of(:points).previous_run == 0
  expect almanac.rivalry.of(:games).run == 3
}

test "a set that's unseen adds its games to their tally alone" {
  almanac =
    almanac_after("Ann v Bob best of 5; game a; game b; game a; set a 7-6; game b; set a 7-6")
  expect almanac.today.of(:games).wins == Pair { first: 14, second: 12 }
  expect almanac.today.of(:service_games(:second)).wins == Pair { second: 2 }
  expect almanac.today.of(each(Contest.games, :service_games(:first))).run == 0
  expect almanac.today.of(each(Contest.tiebreaks, :sets)).run == 2
}

test "unseen games can make a run of games, but not the longest game, and a set ends the run" {
  start = "Ann v Bob;{points("ab".repeat(6))}{"game a;".repeat(4)}"
  expect answer(start + each("", "set ann 6-0; game a"), "records")
    == ["The record for the most games in a row: 4, by Ann against Bob in match 1."]
}

test "a run of points isn't a record across a gap" {
  expect answer("Ann v Bob; a; a; a; game ann; a; a; a", "records")
    == ["Nothing has been worth writing in the record book yet."]
}
