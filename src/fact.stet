// A fact is a statistic together with its numbers, so it's a different fact once they change.
// Every figure that a commentator gives comes from `true_facts`.
import ./almanac { Almanac, Meeting }
import ./contest { Contest }
import ./form { Form }
import ./records { Mark }
import ./score { Pair, Side }
import ./tide { Turn }

pub type Scope = today | rivalry

pub data Series { contest: Contest, scope: Scope }

pub type Fact =
  | tally(Series, wins: Pair)
  | run(Series, side: Side, length: Int)
  | run_ended(Series, side: Side, length: Int)
  | aces(side: Side, count: Int)
  | double_faults(side: Side, count: Int)
  | record(Mark, beaten: Mark?)
  | last_meeting(Meeting)
  | turn(Turn)

// `shown` is the part of this form that another series covers. A fact is left out if it would be
// that one's over again, and so is a streak that's the whole of its tally.
fn form_facts(series: Series, form: Form, shown: Form, is_just_decided: Bool) -> List<Fact> {
  latest = form.latest else return []
  var facts = List<Fact>()
  if form.wins.total() >= 2 and form.wins != shown.wins { facts.push(:tally(series, form.wins)) }
  if 2 <= form.run < form.wins.total() and form.run > shown.run {
    facts.push(:run(series, latest, form.run))
  }

  if is_just_decided and form.run == 1 and form.previous_run > max(shown.previous_run, 1) {
    facts.push(:run_ended(series, latest.other(), form.previous_run))
  }

  facts
}

// All that could truthfully be said at this moment.
pub fn true_facts(almanac: Almanac) -> List<Fact> {
  var facts = List<Fact>()
  for contest, rivalry in almanac.rivalry.by_contest {
    today = almanac.today.of(contest)
    is_just_decided = almanac.just_decided.has(contest)
    facts.append(form_facts(Series { contest, scope: :today }, today, Form(), is_just_decided))
    facts.append(form_facts(Series { contest, scope: :rivalry }, rivalry, today, is_just_decided))
  }

  for side in Side.all {
    facts.push(:aces(side, almanac.aces.of(side)))
    facts.push(:double_faults(side, almanac.double_faults.of(side)))
  }

  for mark in almanac.new_records {
    facts.push(:record(mark, almanac.book.beaten(mark.category)))
  }

  for turn in almanac.new_turns { facts.push(:turn(turn)) }
  if almanac.last_meeting is some(meeting) { facts.push(:last_meeting(meeting)) }
  facts
}
