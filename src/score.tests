// Plays points that are written as a for the first side and b for the second.
fn play(points: Str, format: Format = Format {}) -> Score {
  var score = Score(format, :first)
  for letter in points.bytes {
    score = score.after(if letter == 'a' { :first } else { :second })
  }

  score
}

test "a game is won by two points" {
  expect play("aaabbb").is_deuce()
  expect play("aaabbbb").is_break_point()
  expect play("aaabbbba").is_deuce()
  expect play("aaabbbbb").games == Pair { second: 1 }
  expect play("aaaa").server() == :second
}

test "without advantage, the point at deuce decides the game" {
  score = play("aaabbb", Format { has_advantage: false })
  expect score.prize(each(Side.all)) == :game
  expect score.is_break_point()
}

test "a set is won by two games" {
  five_all = "aaaabbbb".repeat(5)
  expect play(five_all + "aaaa").sets == Pair {}
  expect play(five_all + "aaaaaaaa").sets == Pair { first: 1 }
  expect play("b".repeat(16), Format { has_short_sets: true }).sets == Pair { second: 1 }
}

test "the serve in a tiebreak, and after it" {
  six_all = "aaaabbbb".repeat(6)
  servers = [0, 1, 2, 3, 4, 5, 6].map(count => play(six_all + "abababa"[..count]).server())
  expect servers == [:first, :second, :second, :first, :first, :second, :second]
  expect not play(six_all + "bbbbbb").is_break_point()
  expect play(six_all + "ab".repeat(6) + "a").is_tiebreak()

  next_set = play(six_all + "ab".repeat(6) + "aa")
  expect next_set.sets == Pair { first: 1 } and next_set.server() == :second
}

test "the match ends with the deciding set" {
  expect play("a".repeat(47)).prize(:first) == :whole_match
  expect play("a".repeat(48)).winner() == :first
  expect play("a".repeat(48), Format { sets_to_win: 3 }).winner() is none
}

// The score once this side has won points until the game is over.
fn play_out_game(score: Score, side: Side) -> Score {
  var now = score.after(side)
  while now.points.total() > 0 { now = now.after(side) }
  now
}

test "a game that's won unseen ends as it would have by points" (
  format: Format,
  sides: List<Side>,
) {
  var score = play("aaaabbbb".repeat(each(0, format.games_to_win())), format)
  for winner in sides {
    if score.is_over() { break }
    for side in Side.all { expect score.after_game(side) == play_out_game(score, side) }
    score = score.after(winner)
  }
}

// Each way that points can finish this set: its winner, its games and the score after it.
fn endings(score: Score) -> Set<(Side, Pair, Score)> {
  var found = Set<(Side, Pair, Score)>()
  for side in Side.all {
    next = play_out_game(score, side)
    if next.sets == score.sets {
      found.add_all(endings(next))
    } else {
      _ = found.add((side, score.games.plus_one(side), next))
    }
  }

  found
}

test "from any games, a set can end unseen in just the ways that points could end it" {
  format = Format { has_short_sets: each(false, true) }
  first = each(0..=6)
  second = each(0..=6)
  level = min(first, second)
  if max(first, second) > format.games_to_win() { return }
  if max(first, second) == format.games_to_win() and (first - second).abs() >= 2 { return }

  games = "aaaabbbb".repeat(level) + "aaaa".repeat(first - level) + "bbbb".repeat(second - level)
  score = play(games + each("", "abb"), format)
  var allowed = Set<(Side, Pair, Score)>()
  for side in Side.all {
    for ann in 0..10 {
      for bob in 0..10 {
        result = Pair { first: ann, second: bob }
        if score.can_end_set(side, result) {
          _ = allowed.add((side, result, score.after_set(side, result)))
        }
      }
    }
  }

  expect allowed == endings(score)
}
