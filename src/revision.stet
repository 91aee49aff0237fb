// Changes a point, a gap or a name, and withdraws whatever that makes untrue, in its own match and
// in later ones.
import ./almanac { Almanac, History }
import ./archive { Match }
import ./fact { Fact, true_counts_agree }
import ./form { Forms }
import ./ida
import ./monty
import ./point { Players }
import ./records { Book, Category, Entry, Renaming }
import ./remarks { Remark }
import ./score { Side }
import ./scorecard { Change, Played }
import ./wording { sentence }

// One early change can put dozens of totals out by one. Beyond this many, Ida just counts them.
const most_listed = 5

data Retraction { match_number: Int, players: Players, remark: Remark }

// The true remarks among those that are judged at this moment. One that now falls after the end of
// the match is judged on the last point or gap. It keeps its own place in the log, since another
// correction may make that count again.
fn confirmed(almanac: Almanac, remarks: [Remark], end: Size) -> List<Remark> {
  claim every remark in remarks {
    result.has(remark) == (min(remark.at, end) == almanac.entry_count and remark.is_true(almanac))
  }

  remarks.filter(remark => min(remark.at, end) == almanac.entry_count and remark.is_true(almanac))
}

// Plays a match into a new almanac, and returns the remarks that were true when they were made.
fn replay(edit almanac: Almanac, played: [Played], remarks: [Remark]) -> List<Remark> {
  spec earlier = (old almanac).rivalry
  proved require almanac.has_counted(almanac.rivalry, [])
  claim every remark in remarks {
    if remark.fact.is_count() { result.has(remark) == remark.stands(earlier, played) }
  }

  var still_true = confirmed(almanac, remarks, played.size)
  for at, each in played {
    invariant almanac.has_counted(earlier, played[..at])
    invariant every remark in remarks {
      if remark.fact.is_count() {
        still_true.has(remark)
          == (min(remark.at, played.size) <= at and remark.stands(earlier, played))
      }
    }

    almanac.add(each)
    proof counts_stand(almanac, earlier, played, at + 1)
    still_true.append(confirmed(almanac, remarks, played.size))
  }

  still_true
}

// A count that's judged at this moment stands exactly if the almanac says that it's true.
proof fn counts_stand(almanac: Almanac, earlier: Forms, played: [Played], count: Size) {
  require count <= played.size, almanac.has_counted(earlier, played[..count])
  claim every remark: Remark {
    if remark.fact.is_count() and min(remark.at, played.size) == count {
      remark.is_true(almanac) == remark.stands(earlier, played)
    }
  } by {
    true_counts_agree(remark.fact, almanac, earlier, played[..count])
  }
}

// Adds a match to the history, and withdraws the remarks in its log that are now false.
fn recheck(edit history: History, edit current: Match) -> List<Retraction> {
  spec earlier = (old history).rivalry_of((old current).card.players)
  claim every remark in old current.said.all {
    if remark.fact.is_count() {
      current.said.all.has(remark) == remark.stands(earlier, current.card.played())
    }
  }

  claim current.card == old current.card

  // Each figure that leaves the log is retracted, in the words that it had.
  claim result.map(each => each.remark)
    == (old current.said.all).filter(remark => not current.said.all.has(remark))

  var almanac = Almanac(history, current.card)
  still_true = replay(edit almanac, current.card.played(), current.said.all)
  history.add(almanac)
  current.said.keep_only(still_true).map(remark => {
    Retraction { match_number: almanac.match_number, players: almanac.players, remark }
  })
}

// Returns the figures that are now false, and Monty's lines on the theories that rested on them.
fn recheck_all(edit history: History, edit matches: [Match]) -> (List<Retraction>, List<Text>) {
  claim every index, each in old matches { matches[index].card == each.card }

  var retractions = List<Retraction>(), struck = List<Text>()
  for edit each in matches {
    retractions.append(recheck(edit history, edit each))
    struck.append(monty.drop_unfounded(edit each, history.match_count))
  }

  (retractions, struck)
}

fn record_lines(
  category: Category,
  before: Book,
  after: Book,
  retractions: [Retraction],
  is_correction: Bool,
) -> List<Text> {
  lost = before.missing_from(after).filter(entry => entry.mark.category == category)
  is_misquoted =
    retractions.any(each => each.remark.fact is :record(mark, _) and mark.category == category)
  is_set_by_correction = is_correction and before.best(category) != after.best(category)
  if lost.is_empty() and not is_misquoted and not is_set_by_correction { return [] }

  // A streak that set a mark at each point is withdrawn once, at its full length.
  full_length = lost.filter(entry => {
    not lost.any(other => other.is_same_feat(entry) and other.mark.value > entry.mark.value)
  })

  full_length.map(entry => "Record withdrawn, for {category.title}: {entry.mark.text()}.") + [
    if after.best(category) is some(best) {
      "The record for {category.title} stands at {best.text()}."
    } else {
      "That leaves no record for {category.title}."
    },
  ]
}

fn retraction_lines(retractions: [Retraction], lost: [Entry]) -> List<Text> {
  others = retractions.filter(each => {
    not (each.remark.fact is :record(mark, _) and lost.any(entry => entry.mark == mark))
  })

  // A match may have had the same sentence twice, if something new hung on it.
  quotations = others.map(each => {
    words = sentence(each.remark.fact, each.players, each.remark.has_caveat)
    "I take this back, from match {each.match_number}: \"{words}\""
  })

  var lines = Set.of(quotations).into_list()
  unlisted = lines.size - most_listed
  if unlisted > 0 {
    lines.truncate(most_listed)
    lines.push("That also undoes {unlisted.with_noun("later figure", "later figures")} of mine.")
  }

  lines
}

// Applies the change to the first of these matches. `earlier` covers all the matches before them.
// Unless it's a correction, the records and verdicts that it brings are left to the commentary.
pub fn revise(
  earlier: History,
  edit matches: [Match],
  change: Change,
  is_correction: Bool,
) -> List<Text> {
  claim matches.size > 0
    and change.turns((old matches)[0].card.points, into: matches[0].card.points)
  claim every index in 1..matches.size { matches[index].card == (old matches)[index].card }

  before = earlier.through(matches).book
  matches[0].apply(change)

  var history = copy earlier
  (retractions, struck) = recheck_all(edit history, edit matches)
  verdicts: List<Text> = if is_correction {
    monty.settle(edit matches[0], earlier.match_count + 1)
  } else {
    []
  }

  lines = Category.all.flat_map(
    category => record_lines(category, before, history.book, retractions, is_correction)
  ) + retraction_lines(retractions, before.missing_from(history.book))
  lines.map(text => ida.line(text)) + struck + verdicts
}

// Renames a player in the first of these matches, which moves it to another rivalry. Its records
// stand under the new name, wherever they were quoted.
pub fn rename(earlier: History, edit matches: [Match], side: Side, name: Str) -> List<Text> {
  claim matches.size > 0 and matches[0].card.is_renamed((old matches)[0].card, side, name)
  claim every index in 1..matches.size { matches[index].card == (old matches)[index].card }

  from = matches[0].card.players.of(side)
  renaming = Renaming { match_number: earlier.match_count + 1, from, to: name }
  matches[0].rename(side, name)
  for edit each in matches { each.said.rename(renaming) }

  var history = copy earlier
  (retractions, struck) = recheck_all(edit history, edit matches)
  retraction_lines(retractions, []).map(text => ida.line(text)) + struck
}
