import ./almanac { History }
import ./helpers { random_season }
import ./records { Category }
import ./recount { Tape, agrees, needs_caveat, record_breakers, turns }
import ./wording { sentence }

test "every fact agrees with a slow count of the points" (seed: u32, has_gaps: Bool) {
  set_time_limit(120s)
  var history = History {}, tapes = List<Tape>()
  for card in random_season(seed, has_gaps) {
    var almanac = Almanac(history, card)
    tapes.push(Tape { players: card.players, played: [] })
    for played in card.played() {
      almanac.add(played)
      tapes[tapes.size - 1].played.push(played)
      for fact in true_facts(almanac) {
        expect agrees(fact, tapes) and fact.is_true(almanac)
        expect fact.needs_caveat(almanac) == needs_caveat(fact, tapes)
      }

      expect almanac.new_turns == turns(tapes[tapes.size - 1].played)
    }

    history.add(almanac)
  }

  for category in Category.all {
    breakers = record_breakers(category, tapes)
    expect history.book.best(category) == breakers.last()?.mark
    expect history.book.entries.map(entry => entry.mark).filter(mark => mark.category == category)
      == breakers.map(each => each.mark)
  }
}

test "a turning point is true at just the moments when the slow count says so" (
  seed: u32,
  has_gaps: Bool,
) {
  set_time_limit(120s)
  for card in random_season(seed, has_gaps) {
    played = card.played()
    made = List.filled_by(played.size, at => turns(played[..=at])).flat_map(each => each)
    var almanac = Almanac(History {}, card), tape = Tape { players: card.players, played: [] }
    for each in played {
      almanac.add(each)
      tape.played.push(each)
      for turn in made {
        expect Fact.turn(turn).is_true(almanac) == agrees(:turn(turn), [tape])
      }
    }
  }
}

test "two facts are the same figure exactly when they're given in the same words" (
  seed: u32,
  has_gaps: Bool,
) {
  card = random_season(seed, has_gaps)[0]
  var almanac = Almanac(History {}, card), heard = Map<Text, Fact>()
  for played in card.played() {
    almanac.add(played)
    for fact in true_facts(almanac) {
      expect heard.get_or_insert(sentence(fact, card.players, has_caveat: false), fact)
        .is_same_figure(fact)
    }
  }

  turning_points = heard.values().filter(fact => fact is :turn(_))
  for fact in turning_points {
    expect turning_points.count(other => other.is_same_figure(fact)) == 1
  }
}
