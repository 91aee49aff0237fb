import ./helpers { answer, points }

// The umpire's line for the last of these points.
fn call_after(letters: Str, format: Str = "") -> Text {
  last = letters.size - 1
  answer("Ann v Bob {format};{points(letters[..last])}", letters[last..])[0]
}

test "the umpire's calls" {
  expect call_after("b") == "1. Bob won the point. [love-15, Ann serving.]"
  expect call_after("abab").ends_with("[30-all, Ann serving.]")
  expect call_after("aaabbb").ends_with("[deuce, Ann serving.]")
  expect call_after("aaabbbb").ends_with("[advantage Bob, Ann serving, break point Bob.]")
  expect call_after("aaaa").ends_with("[Game Ann. 1-0 to Ann in the first set. Bob to serve.]")
  expect call_after("aaaab").ends_with("[15-love, Bob serving.]")
  expect call_after("b".repeat(24)).ends_with("[Game and set Bob: 6-0. Ann to serve.]")
}

test "the calls in a tiebreak" {
  six_all = "aaaabbbb".repeat(6)
  expect call_after(six_all).ends_with("6-all in the first set. Tiebreak, Ann to serve.]")
  expect call_after(six_all + "abbbbbb").ends_with("[6-1 to Bob, Ann serving, set point Bob.]")
  expect call_after(six_all + "abbbbbbb", "one set").ends_with("match Bob: 7-6 (7-1).]")
}

test "the whole score" {
  first_set = "Ann v Bob;{points("a".repeat(24))}"
  expect answer(first_set + points("bbbbab"), "score")
    == ["Sets, Ann first: 6-0. 1-0 to Bob in the second set: 15-all, Bob serving."]
  expect answer(first_set + points("a".repeat(24)), "score") == ["Ann beat Bob 6-0, 6-0."]
}

test "a game that's won unseen is numbered, called and listed like a point" {
  expect answer("Ann v Bob, short sets; ann; bob", "game ann; GAME B; points") == [
    "3. Ann won the game, unseen. [Game Ann. 1-0 to Ann in the first set. Bob to serve.]",
    "4. Bob won the game, unseen. [Game Bob. 1-all in the first set. Ann to serve.]",
    "0-all in the first set, Ann serving:",
    "  1. Ann won the point, at love-all.",
    "  2. Bob won the point, at 15-love.",
    "  3. Ann won the game, unseen, at 15-all.",
    "1-0 to Ann in the first set, Bob serving:",
    "  4. Bob won the game, unseen, at love-all.",
  ]
}

// The umpire's line for each of these, without the commentary.
fn calls_for(earlier: Str, lines: Str) -> List<Text> {
  answer(earlier, lines).filter(text => not text.starts_with("  "))
}

test "a tiebreak that ends unseen has no score of its own" {
  three_four = "Ann v Bob, short sets;{"game a; game b;".repeat(3)} game a"
  expect calls_for(three_four, "game b; ann; game bob; game ann, forehand winner") == [
    "8. Bob won the game, unseen. [Game Bob. 4-all in the first set. Tiebreak, Ann to serve.]",
    "9. Ann won the point. [1-0 to Ann, Bob serving.]",
    "10. Bob won the game, unseen. [Game and set Bob: 5-4. Bob to serve.]",
    "11. Ann won it with a forehand. [love-15, Bob serving.]",
  ]
  expect calls_for("{three_four}; game b; ann", "set ann 5-4")
    == ["10. Ann won the set 5-4, unseen. [Game and set Ann: 5-4. Bob to serve.]"]
}

test "a set that's won unseen, and the serve after it" {
  expect calls_for("Ann v Bob; game bob", "set ann 6-3; Set B 7-6; score; odds; ann") == [
    "2. Ann won the set 6-3, unseen. [Game and set Ann: 6-3. Bob to serve.]",
    "3. Bob won the set 7-6, unseen. [Game and set Bob: 3-6, 7-6. Ann to serve.]",
    "Sets, Ann first: 6-3, 6-7. 0-all in the third set. Ann to serve.",
    "Ann 50%, Bob 50%",
    "4. Ann won the point. [15-love, Ann serving.]",
  ]
}
