// Chooses the points that a report is built around.
import ./odds { swing }
import ./scorecard { Played }

const key_count = 3

pub data KeyPoint {
  index: Size,
  game: Size,  // how many games were finished before it
  swing: Int,
  ends_game: Bool,
}

// Among equal swings, one that settled a game makes the better story, and then the later one.
fn biggest_first(points: [KeyPoint]) -> List<KeyPoint> {
  claim is_permutation(result, points)
  claim every at, point in result {
    every later in result[at..] { later.swing <= point.swing }
  }

  points.sorted_by(point => (point.swing, point.ends_game, point.index)).reversed()
}

// The three biggest swings. They often come in the same game, so if they cover fewer than three
// games, the biggest swing of the next most important game is added, until they do.
fn choose(points: [KeyPoint]) -> List<KeyPoint> {
  claim result.size >= min(3, points.size)
  claim every chosen in result { points.has(chosen) }
  claim every point in points {
    result.has(point) or every chosen in result.first_items(3) { chosen.swing >= point.swing }
  }

  ranked = biggest_first(points)
  top = ranked.first_items(key_count)
  top + from_other_games(top, ranked)
}

fn from_other_games(top: [KeyPoint], ranked: [KeyPoint]) -> List<KeyPoint> {
  claim every point in result { ranked.has(point) }

  var games = Set.of(top.map(point => point.game)), extra = List<KeyPoint>()
  for point in ranked {
    if games.size < key_count and games.add(point.game) { extra.push(point) }
  }

  extra
}

// The biggest comes first.
pub fn key_points(played: [Played]) -> List<KeyPoint> {
  var points = List<KeyPoint>(), game = 0
  for index, each in played {
    ends_game = each.prize().ends_game()
    points.push(KeyPoint { index, game, swing: swing(each), ends_game })
    if ends_game { game += 1 }
  }

  choose(points)
}
