import ./helpers { played_after, points }

// The turns on the last of these lines, in a match of this format.
fn turns_after(format: Str, lines: Str) -> List<Turn> {
  var tide = Tide(), turns = List<Turn>()
  for played in played_after("Ann v Bob {format};{lines}") { turns = tide.add(played) }

  turns
}

fn last_turns(letters: Str) -> List<Turn> { turns_after("one set", points(letters)) }

test "coming back from three games down, but not from two" {
  expect last_turns("b".repeat(12) + "aaaabbbb" + "a".repeat(12))
    == [:comeback(:first, Pair { second: 3 }, 4)]
  expect last_turns("b".repeat(8) + "a".repeat(8)) == []
}

test "a new favorite, who was once at long odds" {
  // From 0-3, Ann needs at least 6 of the next 8 games, which is 37 chances in 256.
  expect last_turns("b".repeat(12) + "a".repeat(13)) == [:new_favorite(:first, certain / 256 * 37)]
}

test "the biggest swing so far has to beat every earlier one" {
  six_all = "aaaabbbb".repeat(6) + "ab".repeat(5)
  expect last_turns(six_all + "a").has(:swing(:first, even, certain / 4 * 3))
  expect not last_turns(six_all + "ab").any(turn => turn is :swing(_, _, _))
  expect last_turns(six_all + "aa") == []
}

test "a gap has no swing, and doesn't raise the bar for the points after it" {
  expect turns_after("", "set ann 6-0") == []
  five_all = "set ann 6-0; set bob 6-0;{"game a; game b;".repeat(6)}{points("ab".repeat(5))}"
  expect turns_after("", "{five_all}a").has(:swing(:first, even, certain / 4 * 3))
}

test "comebacks and lowest chances go by the scores on either side of a gap" {
  level = "game b;".repeat(3) + "game a;".repeat(3)
  expect turns_after("one set", level) == [:comeback(:first, Pair { second: 3 }, 3)]
  expect turns_after("one set", "{level}a") == [:new_favorite(:first, certain / 256 * 37)]
}

test "a set that's won unseen from behind isn't a comeback to 0-all, then or later" {
  from_behind = "{"game b;".repeat(4)}set ann 6-4"
  expect not turns_after("", from_behind + each("", "; game b; game a"))
    .any(turn => turn is :comeback(_, _, _))
}
