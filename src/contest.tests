import ./helpers { played_after, points }

// What the last of these lines decides, with Ann serving first.
fn all_decided(lines: Str) -> List<Contest> {
  played = played_after("Ann v Bob one set;{lines}")
  decided_by(played[played.size - 1], played.get(played.size - 2)?.point)
}

// The same for a point, besides the point itself.
fn decided(lines: Str) -> List<Contest> { all_decided(lines)[1..] }

test "shots and rallies" {
  expect decided("b 8 shots") == [:service_points(:first)]
  expect decided("df; b backhand volley out, 9 shots") == [
    :service_points(:first),
    :long_rallies,
    :points_after_error(:first),
    :backhands(:second),
    :net_shots(:second),
  ]
}

test "big points" {
  expect decided(points("aaabbba")) == [:service_points(:first), :deuce_points]
  expect decided(points("bbbb"))
    == [:service_points(:first), :break_points(:first), :games, :service_games(:first)]
  expect decided(points("aaaabbbb".repeat(6) + "bbbbbbb"))
    == [:service_points(:second), :set_points(:second), :games, :tiebreaks, :sets, :matches]
}

test "a gap decides games, tiebreaks, sets and matches, and never a point" {
  six_all = "game a; game b;".repeat(6)
  expect all_decided("b; b; df; game a") == [:games, :service_games(:first)]
  expect all_decided("{six_all}game b") == [:games, :tiebreaks, :sets, :matches]
  expect all_decided(each("set a 6-4", "set a 7-5")) == [:sets, :matches]
  expect all_decided(each("", six_all) + "set a 7-6") == [:tiebreaks, :sets, :matches]
}

test "the point after a gap follows nobody's error" {
  expect decided("df; game a; b") == [:service_points(:second)]
}
