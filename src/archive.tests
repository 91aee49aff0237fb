import random
import ./almanac { Almanac, History }
import ./fact { true_facts }
import ./helpers { booth_after, random_point_line, random_season, say }
import ./monty
import ./point { Players }
import ./umpire

test "a renamed player keeps their points and their serve, on either side of the card" {
  var renamed = copy booth_after("Ann v Bob; set a 6-2; game b; ace; b lob").archive.matches[0]
  renamed.rename(:first, "Zoe")
  expect renamed.card
    == booth_after("Zoe v Bob; set z 6-2; game b; ace; b lob").archive.matches[0].card
  expect renamed.card.players == Players { first: "Bob", second: "Zoe" }

  renamed.rename(:first, "Cy")
  expect renamed.card.players == Players { first: "Cy", second: "Zoe" }
  expect umpire.standing(renamed.card)
    == "Sets, Zoe first: 6-2. 1-0 to Cy in the second set: 30-love, Cy serving."
}

test "the facts of a swapped season are the swapped facts" (seed: u32, has_gaps: Bool) {
  set_time_limit(120s)
  var history = History {}, swapped_history = History {}
  for card in random_season(seed, has_gaps) {
    swapped_card = card.swapped()
    var almanac = Almanac(history, card), swapped = Almanac(swapped_history, swapped_card)
    swapped_played = swapped_card.played()
    for at, each in card.played() {
      almanac.add(each)
      swapped.add(swapped_played[at])
      expect Set.of(true_facts(swapped)) == Set.of(true_facts(almanac).map(fact => fact.swapped()))
    }

    history.add(almanac)
    swapped_history.add(swapped)
  }
}

test "swapping sides leaves the points and the theories reading as they did" (seed: u32) {
  var booth = booth_after("Ann v Bob"), rng = random.new(seed)
  for _ in 0..60 { _ = say(edit booth, random_point_line(edit rng, 5)) }
  before = booth.archive.matches[0]
  var after = copy before
  after.swap_sides()
  expect umpire.list_entries(after.card) == umpire.list_entries(before.card)
  expect monty.list_theories(after, []) == monty.list_theories(before, [])
  expect monty.drop_unfounded(edit after, 1) == [] and monty.settle(edit after, 1) == []

  after.swap_sides()
  expect after == before
}
