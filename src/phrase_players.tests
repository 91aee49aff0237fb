// Which player a point's words are about.
import unicode
import ./helpers { ann_and_bob }
import ./phrase { heard, heard_or_refused, is_tennis_word, read_point, separators }
import ./point { Players }
import ./score { Side }

// The winner of a line's point, or none if it's refused.
fn winner_of(line: Str, players: Players, server: Side) -> Side? {
  point = read_point(line, players, server) catch _ { return none }
  point.winner
}

fn ways_to_name(name: Str) -> List<Text> { [name, name.lower_ascii(), name[..1].lower_ascii()] }

// ---- The hitter and the other player ----

test "the hitter may be named after the shot" {
  line = each(
    "winner bob",
    "point to bob",
    "long rally to bob",
    "a lob winner by bob",
    "volley at the net by bob",
    "winner on the line from bob",
    "lob over the net, bob",
    "then bob wins",
  )

  expect heard(line).starts_with("Bob: ")
}

test "an initial that both players share names neither" {
  expect read_point("a", Players { first: "Al", second: "Ann" }, :first) fails :no_player
}

test "the player who's on the receiving end isn't taken for the hitter" {
  expect heard("a passes bob") == "Ann: Ann won it with a passing shot"
  expect heard("b beats ann") == "Bob: Bob won the point"
  line = each("forehand past bob", "lob over bob", "lost to bob", "winner off bob's lob")
  expect heard(line) fails :no_player
}

// Things that one player does to the other, who is @, and whether each wins the point.
const deeds: List<(Text, Bool)> = [
  ("aces @", true),
  ("aced @, winner", true),
  ("beats @", true),
  ("beat @ with a winner", true),
  ("passes @", true),
  ("passes @ at the net", true),
  ("lobs @, 9 shots", true),
  ("drop shot beats @", true),
  ("forehand past @", true),
  ("winner past a diving @", true),
  ("lob over @", true),
  ("lob over @'s head, winner", true),
  ("lob over the head of @, winner", true),
  ("smash at @, winner", true),
  ("winner through @’s legs", true),
  ("winner to @'s backhand", true),
  ("winner off @'s lob", true),
  ("winner behind @", true),
  ("wins on @'s serve", true),
  ("wins against @", true),
  ("returns @'s smash for a winner", true),
  ("loses to @", false),
  ("lost the point to @", false),
  ("lost a long rally to @, 12 shots", false),
  ("misses @'s lob", false),
  ("nets @'s drop shot", false),
  ("error off @'s forehand", false),
]

test "what one player does to the other is scored for the right player, or refused" {
  doer = each(Side.all)
  server = each(Side.all)
  for (deed, is_won) in deeds {
    winner = if is_won { doer } else { doer.other() }
    for subject in ways_to_name(ann_and_bob.of(doer)) + [""] {
      for object in ways_to_name(ann_and_bob.of(doer.other())) {
        line = "{subject} {deed.replace("@", object)}"
        expect (line, winner_of(line, ann_and_bob, server) else winner) == (line, winner)
      }
    }
  }
}

test "a line that says who beat whom is accepted, with names or initials" {
  doer = each(Side.all)
  for deed in ["aces", "beats", "passes", "lobs", "forehand past"] {
    for subject in ways_to_name(ann_and_bob.of(doer)) {
      for object in ways_to_name(ann_and_bob.of(doer.other())) {
        line = "{subject} {deed} {object}"
        expect (line, winner_of(line, ann_and_bob, doer)) == (line, doer)
      }
    }
  }
}

// ---- Lines about both players ----

test "the other player counts as named, by an initial too, or with punctuation attached" {
  line = each("a lob, b misses", "b forehand, a nets", "ann lob—bob misses", "ann lob/bob misses")
  expect heard(line) fails :both_players
}

test "a line with a shot by each player is refused, however the second player is written" {
  players = each(
    ann_and_bob,
    Players { first: "James", second: "Mary-Jo" },
    Players { first: "Ann&Cy", second: "Éva&Di" },
  )

  side = each(Side.all)
  name = players.of(side.other())
  initial = unicode.first_graphemes(name, 1)
  partner = name.cut('&').0
  for separator in [" ", ", ", " - ", " -", "-", "—", "…", "/", " & ", " and ", " then "] {
    for second in [name, initial, partner, "{name}'", "\"{name}\"", "*{name}*"] {
      for ending in ["misses", "nets it", "wins", "loses", "smashes, winner"] {
        for first in [players.of(side), unicode.first_graphemes(players.of(side), 1)] {
          // "A forehand Bob misses" is plain English for one shot of Bob's.
          if first == "A" and not separator.has(',') { continue }

          line = "{first} forehand{separator}{second} {ending}"
          expect (line, winner_of(line, players, :first)) == (line, none)
        }
      }
    }
  }
}

test "an \"a\" that may be Ann is refused in Bob's line, and the article isn't" {
  line = each(
    "b lob, a forehand long",
    "b lob, a winner",
    "bob lob, error by a",
    "a wins, bob lob",
    "a winner, bob stranded",
  )
  expect heard(line) fails :both_players
  expect read_point("ace, a", ann_and_bob, :second) fails :both_players

  winner = each(
    "b hits a winner",
    "b winner, a beauty",
    "b wins, a long rally",
    "bob lob, a winner",
    "a long rally, bob wins",
    "a forehand winner from bob",
    "bob winner, a once-in-a-lifetime shot",
  )
  expect heard(winner).starts_with("Bob: ")
  expect heard(each("b lob, a bit long", "b misses a pass", "b loses to a")).starts_with("Ann: ")
}

test "a letter or a word that only resembles the other player isn't that player" {
  (opponent, line) = each(
    ("Tom", "ann ace down the T"),
    ("Sam", "ann winner, that's it"),
    ("Bob", "ann winner that bobbles"),
    ("Lob-Master", "ann lob"),
  )

  expect winner_of(line, Players { first: "Ann", second: opponent }, :first) == :first
}

// ---- Words that turn a line round ----

test "a pronoun doesn't charge one player with the other's miss" {
  line = each(
    "ann lob, he misses",
    "bob smash and she nets it",
    "ann drop shot and they miss",
    "ann lob and he's out",
  )

  expect heard(line) fails :both_players
  expect heard("ann wins with her backhand") == "Ann: Ann won it with a backhand"
  expect heard("ann winner past him") == "Ann: Ann hit a winner"
}

test "a line with a pronoun for a player is refused, however it's written" {
  pronoun = each("he", "she", "they", "He", "SHE")
  for start in ["ann lob", "b forehand", "winner by bob, smash"] {
    for separator in separators {
      for suffix in ["", "'s", "’s", "'d", "'ll", "’re", "'ve"] {
        for end in ["", " misses", " nets it", " out", " wins", " loses"] {
          line = "{start}{separator}{pronoun}{suffix}{end}"
          expect (line, heard_or_refused(line)) == (line, "? both_players")
        }
      }
    }
  }
}

test "a line that says what a player can't do is refused, however it's spelled" {
  word = each("can't", "can’t", "can not", "cannot", "Cannot")
  for start in ["bob just", "b runs", "ann lob"] {
    for separator in separators {
      for end in ["", " reach a winner", " miss", " win", " get it in, error"] {
        line = "{start}{separator}{word}{end}"
        expect (line, heard_or_refused(line)) == (line, "? mixed")
      }
    }
  }
}

test "a player who's beaten by a winner isn't given it" {
  line = each(
    "bob cannot reach a winner",
    "bob is beaten by a winner",
    "bob hit by smash",
    "b passed by a forehand winner",
    "ann wins by a lob",
  )

  expect heard(line) fails :mixed
  expect heard("winner by bob") == "Bob: Bob hit a winner"
  expect heard("bob misses by inches") == "Ann: Bob made an error"
  expect heard("ann screaming forehand winner") == "Ann: Ann won it with a forehand"
}

test "a player is never given the point for what's done to them" {
  side = each(Side.all)
  name = ann_and_bob.of(side)
  for subject in ways_to_name(name) + ["poor {name}", "9 shots, {name}", "{name}'s lob"] {
    for deed in ["is beaten", "passed", "hit", "gets wrong-footed", "undone at the net"] {
      for separator in separators {
        for shot in ["a winner", "a forehand winner", "an ace", "a lob that wins"] {
          line = "{subject} {deed}{separator}by {shot}"
          expect (line, heard_or_refused(line)) == (line, "? mixed")
        }
      }
    }
  }

  expect heard(each("b beaten by a winner, poor bob", "winner by bob, by a mile")) fails :mixed
}

test "a by that comes before the player, or in a line that they lose, changes nothing" {
  for name in ["ann", "bob", "ian"] {
    players = Players { first: name, second: "Cy" }
    wins = ["winner by @", "a lob winner by @", "a lob, won by @", "I make it a winner by @"]
    losses = ["@ misses by inches", "@ loses by a mile", "error by @, by a whisker", "df by @"]
    for words in wins[..] + losses {
      line = words.replace("@", name)
      winner: Side = if wins.has(words) { :first } else { :second }
      expect (line, winner_of(line, players, :first)) == (line, winner)
    }
  }
}

test "a word that only resembles a refused one is allowed" {
  word = each("her", "him", "them", "their", "shed", "heave", "cannon", "nearby", "bye")
  expect heard("ann winner, {word}") == "Ann: Ann hit a winner"
}

test "a player whose name is a refused word still works" {
  name = each("He", "She", "They", "He-Man", "He&Cy", "Cannot", "By", "Stand-By")
  expect not is_tennis_word(name)

  players = Players { first: "Ann", second: name }
  for words in ["@", "@ lob", "@'s point", "winner by @", "@ passes ann", "@ wins, good old @"] {
    line = words.replace("@", name)
    expect (line, winner_of(line, players, :first)) == (line, :second)
  }

  for words in ["@ misses", "@'s lob out", "ann passes @", "ann winner"] {
    line = words.replace("@", name)
    expect (line, winner_of(line, players, :first)) == (line, :first)
  }
}

// ---- Points that are awarded ----

test "a point that's awarded to a player doesn't go to the other" {
  expect heard("point to ann, backhand into the net") fails :mixed
}

test "however a line says that a player won, no ending gives the other the point" {
  side = each(Side.all)
  server = each(Side.all)
  wins = ["@ wins", "won by @", "point to @", "point for @", "point @", "@'s point", "rally to @"]
  endings = ["backhand into the net", "lob long", "error", "missed volley", "df", "netted", "lost"]
  for win in wins {
    award = win.replace("@", ann_and_bob.of(side))
    expect (award, winner_of("{award}, lob", ann_and_bob, server)) == (award, side)
    for ending in endings {
      for line in ["{award}, {ending}", "{ending}, {award}"] {
        expect (line, winner_of(line, ann_and_bob, server) else side) == (line, side)
      }
    }
  }
}
