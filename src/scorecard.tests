import ./helpers { answer, booth_after, points, say }

const bad_score: List<Text> = [
  "? Give a score that this set can still end on, with the winner's games first.",
]

// The umpire's line for each of these, without the commentary.
fn calls(earlier: Str, lines: Str) -> List<Text> {
  answer(earlier, lines).filter(text => not text.starts_with("  "))
}

test "a game that's won unseen is numbered, called and listed like a point" {
  expect answer("Ann v Bob, short sets; ann; bob", "game ann; GAME B; points") == [
    "3. Ann won the game, unseen. [Game Ann. 1-0 to Ann in the first set. Bob to serve.]",
    "4. Bob won the game, unseen. [Game Bob. 1-all in the first set. Ann to serve.]",
    "0-all in the first set, Ann serving:",
    "  1. Ann won the point, at love-all.",
    "  2. Bob won the point, at 15-love.",
    "  3. Ann won the game, unseen, at 15-all.",
    "1-0 to Ann in the first set, Bob serving:",
    "  4. Bob won the game, unseen, at love-all.",
  ]
}

test "a tiebreak that ends unseen has no score of its own" {
  three_four = "Ann v Bob, short sets;{"game a; game b;".repeat(3)} game a"
  expect calls(three_four, "game b; ann; game bob; game ann, forehand winner") == [
    "8. Bob won the game, unseen. [Game Bob. 4-all in the first set. Tiebreak, Ann to serve.]",
    "9. Ann won the point. [1-0 to Ann, Bob serving.]",
    "10. Bob won the game, unseen. [Game and set Bob: 5-4. Bob to serve.]",
    "11. Ann won it with a forehand. [love-15, Bob serving.]",
  ]
  expect calls("{three_four}; game b; ann", "set ann 5-4")
    == ["10. Ann won the set 5-4, unseen. [Game and set Ann: 5-4. Bob to serve.]"]
}

test "a set that's won unseen, and the serve after it" {
  expect calls("Ann v Bob; game bob", "set ann 6-3; Set B 7-6; score; odds; ann") == [
    "2. Ann won the set 6-3, unseen. [Game and set Ann: 6-3. Bob to serve.]",
    "3. Bob won the set 7-6, unseen. [Game and set Bob: 3-6, 7-6. Ann to serve.]",
    "Sets, Ann first: 6-3, 6-7. 0-all in the third set. Ann to serve.",
    "Ann 50%, Bob 50%",
    "4. Ann won the point. [15-love, Ann serving.]",
  ]
}

test "a set needs a score that it can still end on" {
  score = each("6-0", "6-5", "3-6", "8-6", "7-4", "", "6", "6-", "6-3-1", "99999999999999999999-1")
  expect answer("Ann v Bob; game bob", "set ann {score}") == bad_score
  expect answer("Ann v Bob, short sets; game bob; game ann", "set ann 6-1") == bad_score
}

test "a gap needs a match that's still going" {
  line = each("game ann", "set ann 6-0", "set ann")
  expect answer("", line) == ["? Start a match first, as in \"Ann v Bob\"."]
  expect answer("Ann v Bob one set;{points("a".repeat(24))}", line)[0]
    .starts_with("? This match is over.")
}

test "any other line is read as a point, or as the start of a match" {
  no_player: List<Text> = ["? Name the player who hit the last shot, as in \"ann backhand out\"."]
  expect answer("Ann v Bob", each("game cy", "game", "set cy")) == no_player
  expect answer("Ann v Bob", each("set 6-3", "set cy 6-3", "set ann 6 3", "game ann 6-3"))
    == ["? Give a rally's length as in \"12 shots\", and leave the score to us."]
  expect answer("Ann v Al", "game a") == no_player
  expect answer("Ann v Bob", each("ann game", "game ann's", "game, ann", "game to ann!"))[0]
    .starts_with("? ")
  expect answer("Ann v Bob", "set ann winner") == ["1. Ann hit a winner. [15-love, Ann serving.]"]
  expect answer("Ann v Vic", "set v game")[0].starts_with("Match 1: Set v Game,")
  expect answer("Ann v Bob", "game v")[0].starts_with("? Start a match with a one-word name")
}

test "every initial works in a gap" {
  initial = Char(u8(each(0..26)) + 'a')
  other = if initial == 'a' { "Bob" } else { "Ann" }
  line = each("", "fix 1 ", "Insert, 1: ") + each("game {initial}", " set \t{initial}  6-1 ")
  said = answer("{other} v {initial}yx; {other}", line)[0].lower_ascii()
  expect said.contains(" {initial}yx won the ") and said.contains(", unseen.")
}

test "a match with only gaps isn't a false start" {
  expect booth_after("Ann v Bob; game a; Ann v Bob").archive.matches.size == 2
}

test "the help lists both gaps" {
  typed = each("game ann", "set ann 6-3")
  expect answer("", "help").any(text => text.starts_with("  {typed} "))
}

fn impossible(number: Int) -> Text {
  "? That would make point {number} impossible. Fix or delete it first."
}

test "gaps are corrected like points, and later ones end whatever is under way" {
  start = "Ann v Bob, short sets; game bob; game ann; set ann 4-1"
  expect answer(start, "fix 2 game bob; insert 1 game b") == [impossible(3), impossible(3)]
  expect answer(start, "fix 3 set ann 4-0") == bad_score
  expect answer(start, "fix 3 set ann 5-4; fix 2 game bob; undo; delete 1") == [
    "Point 3 is now: Ann won the set 5-4, unseen. [Sets, Ann first: 5-4. 0-all in the second set. Bob to serve.]",
    "Point 2 is now: Bob won the game, unseen. [Sets, Ann first: 5-4. 0-all in the second set. Bob to serve.]",
    "Point 3 is gone: Ann won the set 5-4, unseen. [2-0 to Bob in the first set. Ann to serve.]",
    "Point 1 is gone: Bob won the game, unseen. [1-0 to Bob in the first set. Bob to serve.]",
  ]
}

test "a point becomes a gap, and a gap a point" {
  expect answer("Ann v Bob; a; game b", "fix 1 set ann 6-1; fix 1 ace") == [
    "Point 1 is now: Ann won the set 6-1, unseen. [Sets, Ann first: 6-1. 1-0 to Bob in the second set. Ann to serve.]",
    "Point 1 is now: Ann served an ace. [1-0 to Bob in the first set. Bob to serve.]",
  ]
}

test "a refused correction names the first impossible set as it's numbered now, and changes nothing" {
  start = "Ann v Bob best of 5; game b; set b 6-0; set a 6-0; game b; set b 6-0"
  var booth = booth_after(start)
  expect say(edit booth, each("delete 2", "fix 2 b", "insert 3 game b")) == [impossible(3)]
  expect say(edit booth, "insert 1 game a") == [impossible(2)]
  expect booth.archive == booth_after(start).archive
}

test "a set after the end of the match is kept, and is checked only if it would count again" {
  start = "Ann v Bob one set; game a; set ann 6-0; insert 2 set bob 6-1"
  expect answer("", start).has(
    "Check point 3, \"Ann won the set 6-0, unseen\": it comes after the end of the match, and doesn't count."
  )
  expect answer(start, "fix 2 game bob") == [impossible(3)]
  expect answer(start, "delete 2; score").last() == "Ann beat Bob 6-0."
}
