// What a point's words say about the shot. Who hit it is in phrase_players.tests.
import random
import ./helpers { ann_and_bob, random_description }

// Reads a line with Ann serving to Bob, and says whose point it is and why.
pub fn heard(line: Str) -> Text {
  point = read_point(line, ann_and_bob, :first)
  "{ann_and_bob.of(point.winner)}: {point.story(ann_and_bob)}"
}

pub fn heard_or_refused(line: Str) -> Text {
  heard(line) catch unclear { "? {unclear.name}" }
}

// What may come between two words.
pub const separators: List<Text> = [
  " ", ", ", " - ", " -", "-", "—", "…", "/", " and ", " (", " \"",
]

// ---- The last shot and its outcome ----

test "the named player hit the last shot" {
  expect heard("bob") == "Bob: Bob won the point"
  expect heard("Bob loses") == "Ann: Ann won the point"
  expect heard("ann forehand winner") == "Ann: Ann won it with a forehand"
  expect heard("winner, Bob!") == "Bob: Bob hit a winner"
  expect heard("Bob's backhand into the net") == "Ann: Bob put a backhand into the net"
  expect heard("b bh volley long") == "Ann: Bob put a backhand volley long"
  expect heard("ann misses a drop-shot") == "Bob: Ann missed a drop shot"
  expect heard("ann unforced error") == "Bob: Ann made an error"
  expect heard("ann passes bob") == "Ann: Ann won it with a passing shot"
}

test "aces and double faults are the server's" {
  expect heard(each("ace", "ann aces bob", "an ace out wide")) == "Ann: Ann served an ace"
  expect heard(each("df", "Ann double-faults")) == "Bob: Ann double-faulted"
}

test "an unforced shot is an error" {
  expect heard("bob forehand unforced, 14 shots") == "Ann: Bob missed a forehand (14 shots)"
  expect heard("bob unforced") == "Ann: Bob made an error"
  expect heard("unforced by ann") == "Bob: Ann made an error"
  expect heard("bob unforced backhand") == "Ann: Bob missed a backhand"
  expect heard("bob unforced winner") fails :mixed
}

test "every word for an error is read just as error is, wherever it stands" (seed: u32) {
  words = ["unforced", "Unforced", "unforced error", "ue", "miss", "shank", "whiff", "mishit"]
  var rng = random.new(seed)
  for _ in 0..10 {
    description = random_description(edit rng)
    for line in ["@ {description}", "{description} @", description.replace("ann", "ann @")] {
      expected = heard_or_refused(line.replace("@", "error"))
      expect not "{expected} from {line}".starts_with("Ann")
      for word in words {
        expect (line, word, heard_or_refused(line.replace("@", word))) == (line, word, expected)
      }
    }
  }
}

test "other words are kept as a note, once it's clear who won" {
  point = read_point("zoë winner off the shed", Players { first: "Al", second: "ZOË" }, :first)
  expect point.winner == :second and point.note == "zoë winner off the shed"
  expect heard("ann fluffs volley") fails :no_outcome

  // README.md gives this as a line that's still misread.
  expect heard("bob watches a winner") == "Bob: Bob hit a winner"
}

test "what could be either player's point is refused" {
  expect heard(each("ann lob, bob misses", "ann lobs bob misses")) fails :both_players
  expect heard(each("forehand winner", "bbo ace", "")) fails :no_player
  expect heard(each("ann wins on an error", "ann forced error", "ann didn't miss")) fails :mixed
  expect heard(each("ace 9 shots", "ann forehand backhand")) fails :mixed
  expect heard(each("let", "ann fault", "ann serve long")) fails :not_a_point
}

test "the loser isn't charged with the winner's shot" {
  expect heard("bob loses to a drop shot") == "Ann: Ann won the point"
  expect heard("ann lost to a forehand, 5 shots") == "Bob: Bob won the point (5 shots)"
  expect heard("bob loses with a backhand into the net") == "Ann: Bob put a backhand into the net"
}

test "whatever shots are named, a line that only says who lost gives a plain point" {
  shots = [
    "", "forehand", "bh", "serve", "return", "volley", "smash", "lob", "drop shot", "pass",
    "tweener",
  ]
  loser = each(Side.all)
  start = "{ann_and_bob.of(loser)} {each("loses to a", "lost with a long")}"
  for first in shots {
    for second in shots {
      line = "{start} {first} and a {second}"
      point = read_point(line, ann_and_bob, :first)
      expect point == Point { winner: loser.other(), note: point.note }

      rally = read_point("{line}, 7 shots", ann_and_bob, :first)
      expect rally == Point { winner: loser.other(), shots: 7, note: rally.note }
    }
  }
}

test "a line that says more than who lost isn't a plain point" {
  expect heard("ann loses, df") == "Bob: Ann double-faulted"
  expect heard("ann lost on a missed lob") == "Bob: Ann missed a lob"
  expect heard(each("bob loses to an ace", "bob lost to a winner", "bob nearly lost")) fails :mixed
}

test "any line is read or refused" (line: Text) {
  _ = heard(line) catch _ { "" }
}

// ---- Whose turn it is ----

test "saying who serves doesn't give them a point" {
  expect heard("ann serves") fails :no_outcome
  expect heard("ann service winner") == "Ann: Ann won it with a serve"
}

test "saying who returns doesn't give them a point" {
  expect heard(each("bob to return", "ann to return")) fails :no_outcome
  expect heard(each("bob return", "bob to return, winner", "point to bob, return"))
    == "Bob: Bob won it with a return"
  expect heard("bob to return, long") == "Ann: Bob put a return long"
}

test "a line that only says whose turn it is gives no point, however it's put" {
  turn = each("to serve", "to return", "To Return", "to-return", "to return of serve", "to receive")
  for start in ["ann @", "bob @", "b @", "@, bob", "it's bob @", "bob's forehand @", "and bob: @"] {
    for end in ["", ".", "!", " it", " now", ", 2 shots", " crosscourt", " after a long rally"] {
      line = start.replace("@", turn) + end
      expect (line, heard_or_refused(line)) == (line, "? no_outcome")
    }
  }
}

// ---- Misses ----

test heard {
  "ann lob out of reach, winner"   => "Ann: Ann won it with a lob"
  "ann volley winner from the net" => "Ann: Ann won it with a volley"
  "bob misses a wide forehand"     => "Ann: Bob missed a forehand"
  "bob backhand long 6 shots"      => "Ann: Bob put a backhand long (6 shots)"
  "ann lob out, into the hedge"    => "Bob: Ann put a lob out"
  "ann forehand out wide"          => "Bob: Ann put a forehand wide"
  "b net"                          => "Ann: Bob put a ball into the net"
  "ann drop shot net"              => "Bob: Ann put a drop shot into the net"
  "bob dumps a volley in the net!" => "Ann: Bob put a volley into the net"
}

test "long and net aren't always errors" {
  expect heard("bob wins long rally") == "Bob: Bob won the point"
  expect heard("bob volley at the net") == "Bob: Bob won it with a volley"
  phrase = each("long point", "at net", "net cord", "over the net", "off the net", "long-rally")
  expect heard("bob lob {phrase}") == "Bob: Bob won it with a lob"
  expect heard(each("ace wide", "ace, out wide", "ace ann out wide")) == "Ann: Ann served an ace"
}

test "nets and netted are misses wherever they stand" {
  expect heard(each("bob nets a lob", "netted lob by bob")) == "Ann: Bob put a lob into the net"
}

test "a good shot isn't taken for a miss" {
  line = each(
    "ann lob out of reach",
    "ann volley from the net",
    "ann comes to the net and volleys",
    "ann drop shot clips the net",
    "ann net volley",
    "ann long 20 shot rally",
    "bob wide forehand",
  )

  expect heard(line) fails :no_outcome
}

const miss_words: List<(Text, Miss)> = [
  ("net", :net),
  ("long", :long),
  ("wide", :wide),
  ("out", :out),
  ("out wide", :wide),
]

test "a word is a miss where the rule says so, and anywhere else it's like an unknown word" {
  net_starts: List<Text> = [
    "ann ",
    "A ",
    "Ann's ",
    "volley by ann ",
    "ann fh ",
    "ann lob, ",
    "ann drop shot ",
    "ann passing-shot ",
    "ann in ",
    "ann lob into ",
    "ann dumps it in the ",
    "a lob into-the-",
  ]
  other_starts: List<Text> = [
    "ann lob from the ", "ann hits a ", "ann hits the ", "ann shot ", "ann lob just ",
    "in ann the ", "ann 9 shots ",
  ]
  miss_ends: List<Text> = [
    "", " ", ".", "!", "?", ", sadly", " ; sadly", ": sadly", " (9 shots)", ") sadly", " — sadly",
    " – sadly", " … sadly", " 9 shots", " 9 Shots sadly", ", rally of 9", ". point over",
  ]
  other_ends: List<Text> = [
    " of reach", "-range", " - sadly", "-", " ann", " ann 9 shots", " shot", " & deep",
    " 9 shot rally", " 9-shot rally", " after 9 shots", " winner", " error", " of reach, lost",
  ]

  (word, miss) = each(miss_words)
  for start in net_starts + other_starts {
    for end in miss_ends + other_ends {
      line = "{start}{word}{end}"
      if start.has('9') and end.has('9') {
        expect heard(line) fails :bad_number
      } else if miss_ends.has(end) and (miss != :net or net_starts.has(start)) {
        point = read_point(line, ann_and_bob, :first)
        expect (line, point.winner, point.ending)
          == (line, :second, :error(point.last_shot(), miss))
      } else {
        expect (line, heard_or_refused(line)) == (line, heard_or_refused("{start}zonk{end}"))
      }
    }
  }
}

// The rule for a miss, worked out from the characters of one of `random_description`'s lines.
fn has_miss(line: Str) -> Bool {
  before_net: List<Text> = [
    "ann", "lob", "backhand", "drop", "drop shot", "lob shot", "backhand shot", "in", "into",
    "in the", "into the",
  ]
  for at in 0..=line.size {
    before = " " + line[..at].replace("-", " ").replace(",", "")
    after = line[at..]
    is_word = ["long", "wide", "out"].any(word => before.ends_with(" {word}"))
      or before_net.any(words => before.ends_with(" {words} net"))
    is_last =
      after == "" or after.starts_with(",") or after.replace("-", " ").starts_with(" 9 shots")
    is_set_phrase = line[..at].replace("-", " ").ends_with("inside out")
    if is_word and is_last and not is_set_phrase { return true }
  }

  false
}

test "no jumble of words costs the hitter the point, unless it has a miss" (seed: u32) {
  var rng = random.new(seed)
  for _ in 0..50 {
    line = random_description(edit rng)
    if not has_miss(line) {
      expect not "{heard_or_refused(line)} from {line}".starts_with("Bob")
    }
  }
}

// ---- Directions, which aren't misses ----

test "an inside-out shot isn't out" {
  expect heard("ann forehand inside-out") == "Ann: Ann won it with a forehand"
  expect heard("bob inside out forehand, 5 shots") == "Bob: Bob won it with a forehand (5 shots)"
  expect heard("bob forehand winner inside-out") == "Bob: Bob won it with a forehand"
  expect heard("bob inside-out forehand out") == "Ann: Bob put a forehand out"
  expect heard("bob backhand long, rally of 7") == "Ann: Bob put a backhand long (7 shots)"
}

test "an out that's parted from inside is still a miss" {
  line = each("ann lob from inside, out", "ann lob (inside) out", "lob from inside ann out")
  expect heard(line) == "Bob: Ann put a lob out"
}

test "saying which way a shot was hit changes nothing, wherever it's said" {
  direction = each("down the line", "cross-court", "inside-out", "inside out", "Inside-Out")
  lines: List<Text> = [
    "ann @",
    "a @ forehand",
    "@ forehand by ann",
    "ann forehand @",
    "ann forehand @!",
    "ann forehand @, winner",
    "ann winner @",
    "ann lob @ 9 shots",
    "ann lob @ (9 shots)",
    "ace @",
    "ann @ forehand out",
    "ann forehand @ out",
    "ann forehand @, long",
    "ann forehand @ wide",
    "ann forehand @ out wide",
    "ann forehand @ into the net",
    "ann misses @",
    "b loses @",
    "ann fluffs it @",
    "point to bob, forehand @",
    "ann forehand @ past bob",
  ]
  for line in lines {
    expect (line, heard_or_refused(line.replace("@", direction)))
      == (line, heard_or_refused(line.replace("@", "")))
  }
}

test "inside-out is read as down the line is, with punctuation attached too" {
  phrase = each("inside-out", "inside out")
  for separator in separators {
    for end in ["", ", winner", " out"] {
      line = "ann hits a forehand{separator}@{end}"
      expect (line, heard_or_refused(line.replace("@", phrase)))
        == (line, heard_or_refused(line.replace("@", "down the line")))
    }
  }
}

// ---- A rally's length ----

test "a rally's length" {
  expect heard(each("bob wins a 12-shot rally", "bob 12 shots", "bob, rally of 12"))
    == "Bob: Bob won the point (12 shots)"
  expect heard(each("bob 15-30", "bob 0 shots", "bob 99999999999999999999 shots")) fails :bad_number
}

test "a rally's length is read wherever it stands" {
  length = each("12 shots", "12-shot rally", "12 strokes", "rally 12", "rally: 12", "rally of 12")
  line = each("bob lob winner, {length}", "{length}, bob lob winner", "bob ({length}) lob winner")
  expect heard(line) == "Bob: Bob won it with a lob (12 shots)"
  expect heard("bob wins a rally of 12 with a lob") == "Bob: Bob won it with a lob (12 shots)"
}

test "a score or a time isn't a rally's length" {
  line = each(
    "ann wins a long rally, 30-all",
    "ann wins a rally of 45 seconds",
    "ann winner for love-15, shot of the day",
  )

  expect heard(line) fails :bad_number
}

test "a number that counts something else is never a rally's length" {
  start = each("ann wins", "ann wins the rally", "ann wins a long rally")
  scores: List<Text> = ["30-all", "30 all", "15-love", "love-15", "40 to love", "40-30"]
  counts: List<Text> = ["45 seconds", "of 45 seconds", "2 lobs", "8 in a row", "10 volley winners"]
  for separator in [" ", ", ", ": ", " (", " - "] {
    for other in scores + counts {
      for end in ["", ".", ", shot of the day", ". Shots like that!"] {
        line = "{start}{separator}{other}{end}"
        expect (line, heard_or_refused(line)) == (line, "? bad_number")
      }
    }
  }
}

test "a length is refused just where the last shot comes too early for it" {
  (words, most) = each(
    ("ace", 1),
    ("df", 1),
    ("ann serve winner", 2),
    ("ann wins with a serve", 2),
    ("ann service unreturned", 2),
    ("bob return", 2),
    ("bob forehand return of serve, winner", 2),
    ("bob service return long", 2),
    ("bob nets a backhand return", 2),
    ("ann serve and volley", 30),
    ("ann forehand", 30),
    ("bob lob out", 30),
    ("bob loses to a serve", 30),
  )

  for shots in 1..=30 {
    for length in ["{shots} shots", "{shots}-shot rally", "rally of {shots}"] {
      line = "{words}, {length}"
      told = "{heard(words)} ({shots.with_noun("shot", "shots")})"
      expect (line, heard_or_refused(line)) == (line, if shots <= most { told } else { "? mixed" })
    }
  }
}
