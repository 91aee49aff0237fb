// Ida, who favors numbers. She says the most surprising true thing that bears on the moment, or
// nothing at all.
import ./almanac { Almanac }
import ./contest { Contest }
import ./fact { Fact, true_counts_agree, true_facts }
import ./form { Forms }
import ./point { Players }
import ./records { Category }
import ./remarks { Remark, Remarks, Stake }
import ./score { Score, Side }
import ./scorecard { Played }
import ./surprise { surprise }
import ./wording { sentence }

// In hundredths of a bit, the least that's worth breaking the silence for.
const least_interest = 350

// Ida tires of a subject, and takes this many points or gaps to come round to it again.
const attention_span = 16

// What the next point is being played for, and the contests that bear on it.
fn occasion(almanac: Almanac) -> (Stake, List<Contest>)? {
  score = almanac.score
  if score.is_over() { return none }
  if almanac.latest is none { return (:new_match, [:matches]) }
  if score.is_tiebreak() and score.points.total() == 0 { return (:tiebreak, [:tiebreaks]) }

  for side in Side.all {
    if score.prize(side) is :whole_match { return (:match_point, [:matches, :set_points(side)]) }
    if score.prize(side) is :set { return (:set_point, [:sets, :set_points(side)]) }
  }

  if score.is_break_point() { (:break_point, [:break_points(score.server())]) } else { none }
}

// Whether the latest point is what made this fact.
fn is_fresh(almanac: Almanac, fact: Fact) -> Bool {
  point = almanac.latest?.point else return false
  match fact {
    :tally(series, wins) => almanac.just_decided.has(series.contest)
      and (wins.leader() == point.winner or series.contest is :matches)
    :run(series, _, _) => almanac.just_decided.has(series.contest)
    :aces(side, _) => point.ending is :ace and point.hitter() == side
    :double_faults(side, _) => point.ending is :double_fault and point.hitter() == side
    :run_ended(_, _, _) | :record(_, _) | :turn(_) => true
    :last_meeting(_) => false
  }
}

fn stake_in(almanac: Almanac, fact: Fact) -> Stake? {
  (stake, contests) = try occasion(almanac)
  match fact {
    :tally(series, _) | :run(series, _, _) if contests.has(series.contest) => stake
    :last_meeting(_) if stake is :new_match => stake
    else => none
  }
}

type Subject =
  | contest(Contest)
  | aces
  | double_faults
  | long_games
  | last_meeting
  | swings
  | recoveries

table subject_of_record(category: Category) -> Subject {
  :rally         => :contest(:long_rallies)
  :point_run     => :contest(:points)
  :game_run      => :contest(:games)
  :long_game     => :long_games
  :aces          => :aces
  :double_faults => :double_faults
}

fn subject(fact: Fact) -> Subject {
  match fact {
    :tally(series, _) | :run(series, _, _) | :run_ended(series, _, _) => :contest(series.contest)
    :aces(_, _) => :aces
    :double_faults(_, _) => :double_faults
    :record(mark, _) => subject_of_record(mark.category)
    :last_meeting(_) => :last_meeting
    :turn(:swing(_, _, _)) => :swings
    :turn(_) => :recoveries
  }
}

// A fact's surprise, less Ida's boredom with its subject, in hundredths of a bit.
fn interest(almanac: Almanac, said: Remarks, remark: Remark) -> Int {
  var boredom = 0.0
  for earlier in said.all {
    if subject(earlier.fact) != subject(remark.fact) { continue }
    recency = max(attention_span - (remark.at - earlier.at), 0)
    boredom += 0.3 + 3.5 * F64(recency) / F64(attention_span)
  }

  // However much she has said about a remarkable streak, its end is news.
  bits = surprise(almanac, remark.fact)
  if remark.fact is :run_ended(_, _, _) { boredom = min(boredom, bits / 2.0) }

  is_result = almanac.score.is_over() and subject(remark.fact) == :contest(:matches)
  timeliness = if is_result or remark.stake is some(:new_match) {
    4.0
  } else if remark.stake is none {
    0.0
  } else {
    1.5
  }

  (100.0 * (bits + timeliness - boredom)).to_int() else panic("surprise is finite")
}

data Candidate { remark: Remark, interest: Int }

fn candidates(almanac: Almanac, said: Remarks) -> List<Candidate> {
  claim every choice in result { is_sound(choice.remark, almanac) }

  true_facts(almanac).filter_map(fact => {
    remark = Remark(almanac, fact, stake_in(almanac, fact))
    if remark.stake is none and not is_fresh(almanac, fact) { return none }
    Candidate { remark, interest: interest(almanac, said, remark) }
  })
}

fn best_news(choices: [Candidate], said: Remarks) -> Candidate? {
  claim if result is some(best) { choices.has(best) and said.is_news(best.remark) }
  claim every other in choices {
    if other.interest >= least_interest and said.is_news(other.remark) {
      result is some(best) and best.interest >= other.interest
    }
  }

  choices
    .filter(choice => choice.interest >= least_interest and said.is_news(choice.remark))
    .max_by(choice => choice.interest)
}

table lead_in(stake: Stake?) -> Str {
  none or some(:new_match) => ""
  some(:tiebreak)          => "Going into the tiebreak: "
  some(:break_point)       => "With a break point coming: "
  some(:set_point)         => "With the set on the line: "
  some(:match_point)       => "With the match on the line: "
  some(:theory)            => "The evidence, such as it is: "
}

pub fn line(text: Str) -> Text { "  IDA: {text}" }

pub fn spoken(remark: Remark, players: Players) -> Text {
  line("{lead_in(remark.stake)}{sentence(remark.fact, players, remark.has_caveat)}")
}

// Whether Ida may give this figure now. That a record is true is only tested.
pub spec fn is_sound(remark: Remark, almanac: Almanac) -> Bool {
  remark.at == almanac.entry_count
    and remark.has_caveat == remark.fact.needs_caveat(almanac)
    and (remark.fact is :record(_, _) or remark.fact.is_true(almanac))
}

pub proof fn sound_counts_agree(
  remark: Remark,
  almanac: Almanac,
  earlier: Forms,
  played: [Played],
) {
  require almanac.has_counted(earlier, played)
  claim if is_sound(remark, almanac) and remark.fact.is_count() { remark.is_exact(earlier, played) }

  if remark.fact.is_count() { true_counts_agree(remark.fact, almanac, earlier, played) }
}

// Notes a remark as said and returns its line, unless it would be a repeat.
fn air(almanac: Almanac, edit said: Remarks, remark: Remark) -> Text? {
  claim (result is not none) == (old said).is_news(remark)
  claim said.all == if result is none { old said.all } else { old said.all + [remark] }
  claim if result is some(text) { text == spoken(remark, almanac.players) }

  if not said.add(remark) { return none }
  spoken(remark, almanac.players)
}

// What Ida says after the latest point. Before the first, she has time for two things.
pub fn comment(almanac: Almanac, edit said: Remarks) -> List<Text> {
  // Her lines are just the remarks that she has added to her log, and each is true.
  spec logged = old said.all
  claim logged.is_prefix_of(said.all) and said.all.size == logged.size + result.size
  claim every index, remark in said.all[logged.size..] {
    result[index] == spoken(remark, almanac.players) and is_sound(remark, almanac)
  }

  var lines = List<Text>()
  for _ in 0..if almanac.latest is none { 2 } else { 1 } {
    best = best_news(candidates(almanac, said), said) else break
    if air(almanac, edit said, best.remark) is some(text) { lines.push(text) }
  }

  lines
}

// Gives the figure that a new theory rests on, unless she has only just given it. Returns none if
// she has already given it for another theory.
pub fn give_evidence(almanac: Almanac, edit said: Remarks, fact: Fact) -> List<Text>? {
  spec evidence = Remark(almanac, fact, :theory)
  claim if result is some(lines) and not lines.is_empty() {
    lines == [spoken(evidence, almanac.players)] and said.all == old said.all + [evidence]
  } else {
    said.all == old said.all
  }

  // A theory's evidence is always in the log, where a correction will find it.
  claim if result is not none {
    said.all.any(remark => remark.at == evidence.at and remark.fact == fact)
  }

  at = almanac.entry_count
  if said.all.any(remark => remark.at == at and remark.fact == fact) { return [] }
  [try air(almanac, edit said, Remark(almanac, fact, :theory))]
}
