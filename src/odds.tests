import random
import ./score { Format }

// With the ends of the match fixed, only the true odds are always the mean of what can come next.
test "each chance is halfway between winning and losing the next point" (
  format: Format,
  seed: u32,
) {
  var score = Score(format, :first), rng = random.new(seed)
  expect chance(score, :first) == even
  while not score.is_over() {
    if_won = chance(score.after(:first), :first)
    if_lost = chance(score.after(:second), :first)
    expect 2 * chance(score, :first) == if_won + if_lost and if_won > if_lost
    expect chance(score, :first) + chance(score, :second) == certain
    score = score.after(if rng.below(2) == 0 { :first } else { :second })
  }

  expect chance(score, :first) == if score.winner() == :first { certain } else { 0 }
}

test "percentages" {
  expect [0, 1, even, certain - 1, certain].map(share => percent(share))
    == ["0%", "under 1%", "50%", "over 99%", "100%"]
}
