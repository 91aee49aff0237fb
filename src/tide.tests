import ./helpers { booth_after, points }

// The turns on the last of these points, in a match of one set.
fn last_turns(letters: Str) -> List<Turn> {
  var tide = Tide(), turns = List<Turn>()
  for played in booth_after("Ann v Bob one set;{points(letters)}").archive.matches[0].card
      .played() {
    turns = tide.add(played)
  }

  turns
}

test "coming back from three games down, but not from two" {
  expect last_turns("b".repeat(12) + "aaaabbbb" + "a".repeat(12))
    == [:comeback(:first, Pair { second: 3 }, 4)]
  expect last_turns("b".repeat(8) + "a".repeat(8)) == []
}

test "a new favorite, who was once at long odds" {
  // From 0-3, Ann needs at least 6 of the next 8 games, which is 37 chances in 256.
  expect last_turns("b".repeat(12) + "a".repeat(13)) == [:new_favorite(:first, certain / 256 * 37)]
}

test "the biggest swing so far has to beat every earlier one" {
  six_all = "aaaabbbb".repeat(6) + "ab".repeat(5)
  expect last_turns(six_all + "a").has(:swing(:first, even, certain / 4 * 3))
  expect not last_turns(six_all + "ab").any(turn => turn is :swing(_, _, _))
  expect last_turns(six_all + "aa") == []
}
