// Works out the change to a scorecard that an entry or a correction asks for, or refuses it.
import ./command { Correction, refuse }
import ./phrase { Unclear, overstates, read_gap, read_point }
import ./point { Point }
import ./score { Score }
import ./scorecard { Change, Scorecard }
import ./words { words_of }

// Where a point or a gap is to go: after the last, or in place of or before the one at an index.
type Place = next | instead_of(Size) | before(Size)

fn index_of(card: Scorecard, number: Int) -> Size {
  count = card.points.size
  if count == 0 { fail refuse("There are no points yet.") }
  if not 1 <= number <= count { fail refuse("The points are numbered from 1 to {count}.") }
  number - 1
}

fn score_at(card: Scorecard, place: Place) -> Score {
  if place is :instead_of(at) | :before(at) {
    return card.played().get(at)?.before
      else fail refuse("The match was over by then. That point can only be deleted.")
  }

  score = card.score()
  if score.is_over() {
    fail refuse("This match is over. Start another, or ask for the \"report\".")
  }

  score
}

// A correction's note has no punctuation, since that may be the command's, as in "fix 3: ann".
fn as_corrected(entry: Point) -> Point {
  Point { ..entry, note: entry.note.map(note => words_of(note).join(" ")) }
}

fn check_later_sets(card: Scorecard, change: Change) {
  if card.spoiled_by(change) is some(at) {
    fail refuse("That would make point {at + 1} impossible. Fix or delete it first.")
  }
}

// Reads a point or a gap for this place. Its refusals are in the order in which they're given.
fn placement(card: Scorecard, line: Str, place: Place) -> Change {
  score = score_at(card, place)
  players = card.players
  server = score.server()
  entry = (read_gap(line, players) else read_point(line, players, server)) catch unclear {
    fail refuse(unclear.advice)
  }

  if not entry.can_follow(score) { fail refuse(Unclear.bad_set_score.advice) }
  if not entry.fits(server) {
    fail refuse("That can't be, with {players.of(server)} serving.")
  }

  change: Change = match place {
    :next => :insert(card.points.size, entry)
    :instead_of(at) => :replace(at, as_corrected(entry))
    :before(at) => :insert(at, as_corrected(entry))
  }

  if place is not :next { check_later_sets(card, change) }
  if overstates(line, score.prize(entry.winner)) { fail refuse(Unclear.not_one_point.advice) }
  change
}

fn deletion(card: Scorecard, number: Int) -> Change {
  change = Change.delete(index_of(card, number))
  check_later_sets(card, change)
  change
}

pub fn hear_entry(card: Scorecard, line: Str) -> Change { placement(card, line, :next) }

pub fn hear_correction(card: Scorecard, correction: Correction) -> Change {
  match correction {
    :fix(number, line) => placement(card, line, :instead_of(index_of(card, number)))
    :insert(number, line) => placement(card, line, :before(index_of(card, number)))
    :delete(number) => deletion(card, number)
    :undo => deletion(card, card.points.size)
  }
}
