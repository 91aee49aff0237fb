import ./booth { Booth }
import ./helpers { answer, booth_after, points, said_by, say }

// By its end, Bob has missed three backhands, and Monty has a theory about it.
fn haunting() -> Text {
  "Ann v Bob;{points("ababaaabab")}b bh out; b; b bh out; b; b bh out"
}

test "he commits to a theory, and Ida gives the evidence" {
  expect answer("", haunting()).last_items(3) == [
    "  MONTY: Bob is haunted. The backhand is where we keep our childhood, and Bob's is rattling the door.",
    "  MONTY: I'll stake my blazer on it: Bob will miss at least 2 of the next 3 point-ending backhands.",
    "  IDA: The evidence, such as it is: Bob has missed all 3 point-ending backhands in this match.",
  ]
}

test "he eats his words once, when the prediction fails" {
  eaten = "I said \"Bob is haunted\", and I was wrong. It was just the pipes. I'm eating those words, without sauce."
  expect said_by("MONTY", answer("{haunting()}; b bh winner", "b bh winner")) == [eaten]
  expect not said_by("MONTY", answer("{haunting()}; b bh winner; b bh winner", "b bh winner"))
    .has(eaten)
}

test "he gloats when it holds" {
  expect said_by("MONTY", answer("{haunting()}; b bh out", "b bh out"))
    == ["What did I tell you? Bob is haunted. Put that in your spreadsheet, Ida."]
}

test "a correction can overturn a verdict, either way" {
  expect said_by("MONTY", answer("{haunting()}; b bh winner; b bh winner", "undo"))
    == ["I want my words back! It may yet be true that Bob is haunted."]
  expect said_by(
    "MONTY",
    answer("{haunting()}; b bh out; b bh winner; b bh out", "fix 16 b bh winner"),
  )[0].starts_with("I said \"Bob is haunted\", and I was wrong.")
}

test "a theory goes with its evidence" {
  expect said_by("MONTY", answer(haunting(), "fix 11 b fh out"))
    == ["Then strike \"Bob is haunted\" from match 1. I was given bad figures."]
}

test "his pick is judged by the result, and remembered" {
  lost = "Ann v Bob one short set;{points("b".repeat(16))}"
  expect said_by("MONTY", answer(lost, "Ann v Cy"))[0]
    .ends_with("I ate these words in match 1. I was merely early.")
  expect said_by("MONTY", answer(lost, "Ann v Bob"))[0]
    .starts_with("Ann is a person with a grudge.")
  expect answer(lost, "theories") == [
    "Before play: Ann is a born winner, so Ann will win this match. Eaten.",
    "Monty's career: 0 right, 1 eaten, 0 untested.",
  ]
}

// By its end, he has given Ann 2 of the next 3 games.
fn rout() -> Text { "Ann v Bob;{points("a".repeat(16))}" }

test "he isn't judged on the games that come after an unseen set" {
  games = each("game a; game a", "game b; game b")
  expect said_by("MONTY", answer(rout(), "set bob 6-4; {games}")) == []
  expect answer("{rout()}set bob 6-4; {games}", "theories")[1..] == [
    "After point 16: Bob is a broken spirit, so Ann will win at least 2 of the next 3 games. Untested.",
    "Monty's career: 0 right, 0 eaten, 2 untested.",
  ]
}

test "a theory that an unseen set cut off doesn't hold up new ones" {
  // With his pick and a theory about deuce, he has as many as he can hold at once.
  start = "{rout()}{points("ab".repeat(7))}a; set bob 6-4"
  expect answer(start, "theories").last() == "Monty's career: 0 right, 0 eaten, 3 untested."
  said = answer("{start};{points("aaaabbbbbb")}", "b bh out; b bh out; b bh out")
  expect said_by("MONTY", said).any(text => text.starts_with("Bob is haunted."))
}

test "a saved verdict on the games after an unseen set stands until he next reviews the match" {
  var archive = copy booth_after("{rout()}set bob 6-4; game a; game a").archive
  archive.matches[0].theories[1].announced = :held
  var booth = Booth(archive)
  expect say(edit booth, "Cy v Di; c; open 1; rename ann Zoe; theories").last()
    == "Monty's career: 1 right, 0 eaten, 2 untested."
  expect said_by("MONTY", say(edit booth, each("z", "game z", "fix 1 z lob")))
    == ["I gloated too soon. It's still to be shown that Bob is a broken spirit."]
}
