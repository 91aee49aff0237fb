import ./helpers { booth_after, points }

// What the last of these points decides, besides the point itself, with Ann serving first.
fn decided(lines: Str) -> List<Contest> {
  played = booth_after("Ann v Bob one set;{lines}").archive.matches[0].card.played()
  decided_by(played[played.size - 1], played.get(played.size - 2)?.point)[1..]
}

test "shots and rallies" {
  expect decided("b 8 shots") == [:service_points(:first)]
  expect decided("df; b backhand volley out, 9 shots") == [
    :service_points(:first),
    :long_rallies,
    :points_after_error(:first),
    :backhands(:second),
    :net_shots(:second),
  ]
}

test "big points" {
  expect decided(points("aaabbba")) == [:service_points(:first), :deuce_points]
  expect decided(points("bbbb"))
    == [:service_points(:first), :break_points(:first), :games, :service_games(:first)]
  expect decided(points("aaaabbbb".repeat(6) + "bbbbbbb"))
    == [:service_points(:second), :set_points(:second), :games, :tiebreaks, :sets, :matches]
}
