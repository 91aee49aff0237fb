import ./helpers { played_after, points, random_season }
import ./odds { chance }

fn move(each: Played) -> Int {
  (chance(each.after, :first) - chance(each.before, :first)).abs()
}

test "no point that's left out moved the odds more than the first three" (
  seed: u32,
  has_gaps: Bool,
) {
  for card in random_season(seed, has_gaps) {
    played = card.played()
    seen = played.filter(each => not each.point.is_gap())
    expect key_points(played).first_items(3).map(point => move(played[point.index]))
      == seen.map(each => move(each)).sorted().reversed().first_items(3)
    expect key_points(played).all(point => not played[point.index].point.is_gap())
  }
}

test "a tiebreak has the three biggest, and two more games fill out the story" {
  lines = "Ann v Bob one set;{points("aaaabbbb".repeat(6) + "ab".repeat(6) + "aa")}"
  chosen = key_points(played_after(lines))
  expect chosen.map(point => point.game) == [12, 12, 12, 11, 10]
  expect chosen[0].index == 61
}
