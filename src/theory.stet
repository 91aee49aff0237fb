// A theory comes with a prediction, which the points and gaps then bear out or don't.
import ./character { Character }
import ./contest { Contest, counts_toward, decided_by }
import ./fact { Fact }
import ./point { Players }
import ./score { Side }
import ./scorecard { Played }
import ./wording { deed }

pub type Verdict = untested | held | failed

pub data Theory {
  at: Size,  // how many points and gaps had been entered
  character: Character,
  about: Side,
  evidence: Fact?,  // the remark of Ida's that it rests on
  announced: Verdict = :untested,
}

pub fn Theory.contest(self) -> Contest { @character.contest(@about) }

pub fn Theory.expected_winner(self) -> Side {
  if @character.is_praise { @about } else { @about.other() }
}

// A pick for the match has one trial, and any other theory is decided by the best of three.
fn Theory.trials(self) -> Size {
  if @contest() is :matches { 1 } else { 3 }
}

// Whether it's about games or service games, and a set has ended unseen since it was made.
spec fn Theory.is_cut_off(self, played: [Played]) -> Bool {
  @contest() is :games | :service_games(_)
    and any at in @at..played.size { played[at].point.ending is :unseen_set(_) }
}

// For each entry since the theory that counts toward its contest, whether it went as predicted.
spec fn Theory.outcomes(self, played: [Played]) -> [Bool] {
  if played.size <= @at { return [] }
  last = played[played.size - 1]
  earlier = played[..played.size - 1]
  is_trial = counts_toward(@contest(), last, earlier.last()?.point) and not @is_cut_off(earlier)
  @outcomes(earlier)
    + if is_trial { [(last.point.winner == @about) == @character.is_praise] } else { [] }
}

// Whether this is a gap that hid games, which may have been the ones that it predicted. A theory
// about points just goes on with the next ones that are seen.
fn Theory.is_hidden_by(self, each: Played) -> Bool {
  each.point.gap() is some(gap) and @contest().is_hidden_by(gap) and @contest().level() is :games
}

// Whether it's still waiting for a verdict, and one can still come.
pub fn Theory.is_pending(self, played: [Played]) -> Bool {
  claim result == (@announced is :untested and not @is_cut_off(played))

  @announced is :untested and not played[min(@at, played.size)..].any(each => @is_hidden_by(each))
}

// Whether each of its trials so far went as predicted.
pub fn Theory.results(self, played: [Played]) -> List<Bool> {
  claim result == @outcomes(played).first_items(@trials())

  var results = List<Bool>()
  for at in @at..played.size {
    invariant results == @outcomes(played.first_items(at)).first_items(@trials())

    if @is_hidden_by(played[at]) { break }
    if results.size < @trials()
        and decided_by(played[at], played.get(at - 1)?.point).has(@contest()) {
      results.push(played[at].point.winner == @expected_winner())
    }
  }

  results
}

fn judge(results: [Bool], trials: Size) -> Verdict {
  require results.size <= trials
  spec hits = results.count(hit => hit)
  spec most_hits_possible = hits + trials - results.size

  // He's wrong exactly when the trials that are left can't save him, and never sooner.
  claim if trials % 2 == 1 { (result is :failed) == (2 * most_hits_possible < trials) }
  claim (result is :held) == (2 * hits > trials)

  right = results.count(hit => hit)
  wrong = results.size - right
  if right > trials / 2 { :held } else if wrong > trials / 2 { :failed } else { :untested }
}

pub fn Theory.verdict(self, played: [Played]) -> Verdict {
  // He picks the match, or says "at least 2 of the next 3".
  spec is_pick = @contest() is :matches
  spec trials = @outcomes(played).first_items(if is_pick { 1 } else { 3 })
  claim (result is :held) == (trials.count(hit => hit) >= if is_pick { 1 } else { 2 })
  claim (result is :failed) == (trials.count(hit => not hit) >= if is_pick { 1 } else { 2 })

  judge(@results(played), @trials())
}

// As in "Bob is a brooder".
pub fn Theory.thesis(self, players: Players) -> Text {
  "{players.of(@about)} is {@character.label}"
}

// As in "Ann will save at least 2 of the next 3 break points".
pub fn Theory.prediction(self, players: Players) -> Text {
  if @contest() is :matches {
    return "{players.of(@expected_winner())} will win this match"
  }

  predicted = deed(@contest(), @expected_winner(), players)
  "{players.of(predicted.subject)} will {predicted.verb.name} at least 2 of the next 3 {predicted.things}"
}
