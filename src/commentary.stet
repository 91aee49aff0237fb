// Decides who speaks after a point or a gap, and in what order.
import ./almanac { Almanac, History }
import ./archive { Match }
import ./asides
import ./ida
import ./monty
import ./remarks { Remarks }
import ./wording

fn meal_count(current: Match) -> Int {
  current.theories.count(theory => theory.announced is :failed)
}

// What's said about the latest entry, or before the first. `history` covers the `earlier` matches.
pub fn commentary(edit current: Match, earlier: [Match], history: History) -> List<Text> {
  // No figure is put into words, or into the log, except by the function that does both.
  claim never uses wording.sentence except [ida.air]
  claim never uses Remarks.add except [ida.air]

  // All that goes into the log is said, and each count agrees with the entries. It has "as far as
  // we saw" just if it needs to.
  spec logged = old current.said.all
  claim current.card == old current.card and logged.is_prefix_of(current.said.all)
  claim every remark in current.said.all[logged.size..] {
    result.has(ida.spoken(remark, current.card.players))
  }

  claim every remark in current.said.all[logged.size..] {
    if remark.fact.is_count() {
      remark.is_exact(history.rivalry_of(current.card.players), current.card.played())
    }
  }

  // A gap brings no new figure or theory.
  claim if current.card.played().last() is some(last) and last.point.is_gap() {
    current.said == old current.said and current.theories.size == (old current.theories).size
  }

  almanac = Almanac.at_end(history, current.card)
  if almanac.latest is some(played) and played.point.is_gap() {
    return monty.settle(edit current, almanac.match_number)
  }

  var lines = ida.comment(almanac, edit current.said)

  meals = meal_count(current)
  var from_monty = monty.settle(edit current, almanac.match_number)
  if from_monty.is_empty() { from_monty = monty.theorize(almanac, edit current, earlier) }
  if from_monty.is_empty() and asides.from_monty(almanac) is some(aside) { from_monty.push(aside) }
  lines.append(from_monty)

  spec rivalry = history.rivalry_of(current.card.players)
  prove every remark in current.said.all[logged.size..] {
    if remark.fact.is_count() { remark.is_exact(rivalry, current.card.played()) }
  } by {
    ida.sound_counts_agree(remark, almanac, rivalry, current.card.played())
  }

  if meal_count(current) > meals
      and asides.from_ida(almanac.match_number, meal_count(current)) is some(aside) {
    lines.push(aside)
  }

  lines
}
