// Decides who speaks after a point, and in what order.
import ./almanac { Almanac, History }
import ./archive { Match }
import ./asides
import ./ida
import ./monty

fn meal_count(current: Match) -> Int {
  current.theories.count(theory => theory.announced is :failed)
}

// What's said about the latest point, or before the first. `history` covers the `earlier` matches.
pub fn commentary(edit current: Match, earlier: [Match], history: History) -> List<Text> {
  almanac = Almanac.at_end(history, current.card)
  var lines = ida.comment(almanac, edit current.said)

  meals = meal_count(current)
  var from_monty = monty.settle(edit current, almanac.match_number)
  if from_monty.is_empty() { from_monty = monty.theorize(almanac, edit current, earlier) }
  if from_monty.is_empty() and asides.from_monty(almanac) is some(aside) { from_monty.push(aside) }
  lines.append(from_monty)

  if meal_count(current) > meals
      and asides.from_ida(almanac.match_number, meal_count(current)) is some(aside) {
    lines.push(aside)
  }

  lines
}
