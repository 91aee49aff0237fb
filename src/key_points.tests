import ./helpers { booth_after, points, random_season }
import ./odds { chance }

test "no point that's left out moved the odds more than the first three" (seed: u32) {
  for card in random_season(seed) {
    played = card.played()
    moves = played.map(each => (chance(each.after, :first) - chance(each.before, :first)).abs())
    expect key_points(played).first_items(3).map(point => moves[point.index])
      == moves.sorted().reversed().first_items(3)
  }
}

test "a tiebreak has the three biggest, and two more games fill out the story" {
  lines = "Ann v Bob one set;{points("aaaabbbb".repeat(6) + "ab".repeat(6) + "aa")}"
  chosen = key_points(booth_after(lines).archive.matches[0].card.played())
  expect chosen.map(point => point.game) == [12, 12, 12, 11, 10]
  expect chosen[0].index == 61
}
