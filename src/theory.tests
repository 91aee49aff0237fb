import random
import ./helpers { ann_and_bob, played_after, today }
import ./point { Point }
import ./score { Format }
import ./scorecard { Scorecard }

// The verdict on the theory, made after one point, that Bob's backhand will go on missing.
fn verdict_after(lines: Str) -> Verdict {
  played = played_after("Ann v Bob; b backhand out; {lines}")
  Theory { at: 1, character: :haunted, about: :second, evidence: none }.verdict(played)
}

test "only what comes after a theory can test it" {
  expect verdict_after("b bh out; a bh out; b fh out") == :untested
  expect verdict_after("b bh out; b bh winner; b bh out") == :held
  expect verdict_after("b bh winner; a; b bh winner") == :failed
}

test "a verdict isn't changed by later points" {
  expect verdict_after("b bh winner; b bh winner; b bh out; b bh out; b bh out") == :failed
}

test "a prediction names what's counted" {
  theory = Theory { at: 0, character: :self_saboteur, about: :second, evidence: none }
  expect theory.thesis(ann_and_bob) == "Bob is afraid of happiness"
  expect theory.prediction(ann_and_bob) == "Ann will save at least 2 of the next 3 break points"
  expect Theory { ..theory, character: :avenger }.prediction(ann_and_bob)
    == "Bob will win this match"
}

test "an unseen game is a trial, and no game in an unseen set or after one is" {
  theory = Theory { at: 0, character: each(Character.broken, :host), about: :first, evidence: none }
  played = played_after("Ann v Bob; game b; set b 6-0; game b")
  expect theory.results(played) == [true] and theory.verdict(played) == :untested
  expect Theory { ..theory, at: 2 }.results(played) == [true]
}

test "a verdict on games is the real one or none, when the end of a set goes unseen" (seed: u32) {
  var rng = random.new(seed)
  var card = Scorecard {
    date: today,
    players: ann_and_bob,
    format: Format { has_short_sets: true },
    first_server: :first,
  }

  while not card.score().is_over() { card.points.push(Point { winner: Side.all[rng.below(2)] }) }

  real = card.played()
  set_end = real.find_where(each => each.prize().ends_set()) else panic("the match was won")
  winner = real[set_end].point.winner
  gap = Point { winner, ending: :unseen_set(real[set_end].before.games.plus_one(winner)) }
  seen = rng.below(set_end + 1)
  card.points = card.points[..seen] + [gap] + card.points[set_end + 1..]
  played = card.played()

  for character in [Character.broken, :homebody, :host, :born_winner] {
    for about in Side.all {
      for at in 0..=seen {
        theory = Theory { at, character, about, evidence: none }
        verdict = theory.verdict(played)
        expect verdict is :untested or verdict == theory.verdict(real)
        expect verdict
          == theory.verdict(if character is :born_winner { real[..] } else { real[..seen] })
      }
    }
  }
}
