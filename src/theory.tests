import ./helpers { booth_after }

// The verdict on the theory, made after one point, that Bob's backhand will go on missing.
fn verdict_after(lines: Str) -> Verdict {
  played = booth_after("Ann v Bob; b backhand out; {lines}").archive.matches[0].card.played()
  Theory { at: 1, character: :haunted, about: :second, evidence: none }.verdict(played)
}

test "only what comes after a theory can test it" {
  expect verdict_after("b bh out; a bh out; b fh out") == :untested
  expect verdict_after("b bh out; b bh winner; b bh out") == :held
  expect verdict_after("b bh winner; a; b bh winner") == :failed
}

test "a verdict isn't changed by later points" {
  expect verdict_after("b bh winner; b bh winner; b bh out; b bh out; b bh out") == :failed
}

test "a prediction names what's counted" {
  players = Players { first: "Ann", second: "Bob" }
  theory = Theory { at: 0, character: :self_saboteur, about: :second, evidence: none }
  expect theory.thesis(players) == "Bob is afraid of happiness"
  expect theory.prediction(players) == "Ann will save at least 2 of the next 3 break points"
  expect Theory { ..theory, character: :avenger }.prediction(players) == "Bob will win this match"
}

test "an unseen game is a trial, and the games of an unseen set aren't" {
  theory = Theory { at: 0, character: each(Character.broken, :host), about: :first, evidence: none }
  played = booth_after("Ann v Bob; game b; set b 6-0; game b").archive.matches[0].card.played()
  expect theory.results(played[..2]) == [true] and theory.verdict(played) == :held
}
