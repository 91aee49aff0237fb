test "a streak, and the one that it ended" {
  var form = Form()
  for winner in [Side.second, :first, :first, :first, :second, :second] { form.add(winner) }
  expect form.wins == Pair { first: 3, second: 3 }
  expect form.latest == :second and form.run == 2 and form.previous_run == 3
}

test "streaks start again, and the wins stay" {
  var form = Form()
  for winner in [Side.second, :first, :first] { form.add(winner) }
  form.restart_streaks()
  form.add(:first)
  expect form.wins == Pair { first: 3, second: 1 }
  expect form.run == 1 and form.previous_run == 0
}
