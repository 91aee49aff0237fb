// Chooses the points that a report is built around.
import ./odds { swing }
import ./scorecard { Played }

const key_count = 3

pub data KeyPoint {
  index: Size,
  game: Size,  // how many games were finished before it
  swing: Int,
  ends_game: Bool,
}

// Among equal swings, one that settled a game makes the better story, and then the later one.
fn biggest_first(points: [KeyPoint]) -> List<KeyPoint> {
  claim is_permutation(result, points)
  claim every at, point in result {
    every later in result[at..] { later.swing <= point.swing }
  }

  points.sorted_by(point => (point.swing, point.ends_game, point.index)).reversed()
}

// The three biggest swings. They often come in the same game, so if they cover fewer than three
// games, the biggest swing of the next most important game is added, until they do.
fn choose(points: [KeyPoint]) -> List<KeyPoint> {
  claim result.size >= min(3, points.size)
  claim every at, chosen in result.first_items(3) {
    every point in points { result[..at].has(point) or point.swing <= chosen.swing }
  }

  claim every chosen in result { points.has(chosen) }
  claim every point in points {
    result.has(point) or every chosen in result.first_items(3) { chosen.swing >= point.swing }
  }

  claim if points.all_distinct(point => point.index) { result.all_distinct(point => point.index) }

  ranked = biggest_first(points)
  top = ranked.first_items(key_count)
  top + from_other_games(top, ranked)
}

fn from_other_games(top: [KeyPoint], ranked: [KeyPoint]) -> List<KeyPoint> {
  claim every point in result { ranked.has(point) }
  claim every point in result { top.all(other => other.game != point.game) }
  claim result.all_distinct(point => point.game)

  var games = Set.of(top.map(point => point.game)), extra = List<KeyPoint>()
  for point in ranked {
    invariant every told in top + extra { games.has(told.game) }

    if games.size < key_count and games.add(point.game) { extra.push(point) }
  }

  extra
}

// Whether it describes the played point that it names.
pub spec fn KeyPoint.is_from(self, played: [Played]) -> Bool {
  @index < played.size
    and not played[@index].point.is_gap()
    and @swing == swing(played[@index])
    and @game == played[..@index].count(each => each.prize() is not :point)
}

// The biggest comes first. A gap has no swing, and is never chosen.
pub fn key_points(played: [Played]) -> List<KeyPoint> {
  claim result.size >= min(3, played.count(each => not each.point.is_gap()))
  claim every key in result { key.is_from(played) }
  claim result.all_distinct(key => key.index)

  // Each of the first three moved the odds at least as far as any point that isn't ahead of it.
  claim every at, key in result.first_items(3) {
    every index, each in played {
      each.point.is_gap()
        or result[..at].any(ahead => ahead.index == index)
        or swing(each) <= key.swing
    }
  }

  var points = List<KeyPoint>(), game = 0
  for index, each in played {
    invariant points.size == played[..index].count(one => not one.point.is_gap())
      and game == played[..index].count(one => one.prize() is not :point)
    invariant every point in points { point.index < index and point.is_from(played) }
    invariant points.all_distinct(point => point.index)
    invariant every at, one in played[..index] {
      one.point.is_gap() or points.any(point => point.index == at)
    }

    ends_game = each.prize().ends_game()
    if not each.point.is_gap() {
      points.push(KeyPoint { index, game, swing: swing(each), ends_game })
    }

    if ends_game { game += 1 }
  }

  choose(points)
}
