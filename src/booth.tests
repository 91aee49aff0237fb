import json
import random
import ./helpers { answer, booth_after, points, random_description, random_line, random_season }
import ./helpers { say, today }
import ./records { Category }
import ./recount { Tape, record_breakers }

// The umpire's line for the last of these points.
fn call_after(letters: Str, format: Str = "") -> Text {
  last = letters.size - 1
  answer("Ann v Bob {format};{points(letters[..last])}", letters[last..])[0]
}

test "starting a match" {
  expect answer("", "bob vs ann")[0] == "Match 1: Bob v Ann, best of 3 sets. Bob to serve."
  expect answer("Ann v Bob; a", "ANN v Cy, one short set, no ad")[0]
    == "Match 2: Ann v Cy, one set, short sets, no-ad. Ann to serve."
}

test "a match with no points is replaced by the next" {
  expect answer("Ann v Bob", "Bob v Ann best of 5")[0].starts_with("Match 1: Bob v Ann, best of 5")
}

test "names that can't be told apart, from each other or from a shot" {
  expect answer("", "Ann v ann") == ["? The players need different names."]
  expect answer("", "Ace v Bob") == ["? \"Ace\" already means something here. Try a nickname."]
  word = each("Net", "Long", "Wide", "Out")
  expect answer("", "{word} v Bob")
    == ["? \"{word}\" already means something here. Try a nickname."]
  expect answer("", each("Mary Jo v Bob", "Ann v", "7 v Bob", "Ann v Bob twice"))[0]
    .starts_with("? ")
}

test "the umpire's calls" {
  expect call_after("b") == "1. Bob won the point. [love-15, Ann serving.]"
  expect call_after("abab").ends_with("[30-all, Ann serving.]")
  expect call_after("aaabbb").ends_with("[deuce, Ann serving.]")
  expect call_after("aaabbbb").ends_with("[advantage Bob, Ann serving, break point Bob.]")
  expect call_after("aaaa").ends_with("[Game Ann. 1-0 to Ann in the first set. Bob to serve.]")
  expect call_after("aaaab").ends_with("[15-love, Bob serving.]")
  expect call_after("b".repeat(24)).ends_with("[Game and set Bob: 6-0. Ann to serve.]")
}

test "the calls in a tiebreak" {
  six_all = "aaaabbbb".repeat(6)
  expect call_after(six_all).ends_with("6-all in the first set. Tiebreak, Ann to serve.]")
  expect call_after(six_all + "abbbbbb").ends_with("[6-1 to Bob, Ann serving, set point Bob.]")
  expect call_after(six_all + "abbbbbbb", "one set").ends_with("match Bob: 7-6 (7-1).]")
}

test "the whole score" {
  first_set = "Ann v Bob;{points("a".repeat(24))}"
  expect answer(first_set + points("bbbbab"), "score")
    == ["Sets, Ann first: 6-0. 1-0 to Bob in the second set: 15-all, Bob serving."]
  expect answer(first_set + points("a".repeat(24)), "score") == ["Ann beat Bob 6-0, 6-0."]
}

test "a point that can't have happened is refused" {
  expect answer("", "ace") == ["? Start a match first, as in \"Ann v Bob\"."]
  expect answer("Ann v Bob", each("bob ace", "ann return out"))
    == ["? That can't be, with Ann serving."]
  expect answer("Ann v Bob;{points("a".repeat(48))}", "b")[0].starts_with("? This match is over.")
  expect answer("Ann v Bob", "ann winner \u{1b}[2J")
    == ["? That line has a control character in it."]
}

test "a serve or a return doesn't end a long rally" {
  var booth = booth_after("Ann v Bob")
  refusal: List<Text> = ["? That could be read two ways. Say just how the last shot ended."]
  expect say(edit booth, "ann serve winner, 30 shots") == refusal
  expect say(edit booth, "bob return winner 3 shots") == refusal
  expect say(edit booth, "bob return long, rally of 15") == refusal
  expect say(edit booth, "ann serve winner, 2 shots; bob return winner 2 shots") == [
    "1. Ann won it with a serve (2 shots). [15-love, Ann serving.]",
    "2. Bob won it with a return (2 shots). [15-all, Ann serving.]",
  ]
  expect say(edit booth, "ann serve and volley, 3 shots")
    == ["3. Ann won it with a volley (3 shots). [30-15, Ann serving.]"]
  expect say(edit booth, "fix 1 ann serve winner, 9 shots") == refusal
  expect say(edit booth, "insert 1 ann serve winner, 9 shots") == refusal
  expect say(edit booth, "records") == ["Nothing has been worth writing in the record book yet."]
}

const use_a_gap = "? For play that nobody saw, type \"game ann\" or \"set ann 6-3\"."

test "a line that wins the game or the set isn't scored as one point, unless that point does" {
  var booth = booth_after("Ann v Bob")
  expect say(edit booth, "ann wins the game; ann won the game, unseen") == [use_a_gap, use_a_gap]
  _ = say(edit booth, "a; a; a")
  expect say(edit booth, "ann won the set; bob wins the game") == [use_a_gap, use_a_gap]
  expect say(edit booth, "ann wins the game; fix 2 ann wins the game; score") == [
    "4. Ann won the point. [Game Ann. 1-0 to Ann in the first set. Bob to serve.]",
    use_a_gap,
    "1-0 to Ann in the first set. Bob to serve.",
  ]
}

test "at any score, a line that says what it wins is accepted just if it wins that" (seed: u32) {
  set_time_limit(120s)
  var booth = booth_after("Ann v Bob, short sets, no-ad; game a; game b; game a; game b; game a")
  var rng = random.new(seed)
  while not booth.card().score().is_over() and booth.card().points.size < 40 {
    winner = ["ann", "bob"][rng.below(2)]
    next = "{winner} {["wins", "won", "lob, Wins"][rng.below(3)]}"
    number = booth.card().points.size + 1
    var plain = copy booth
    _ = say(edit plain, next)
    before = booth.card().score()
    after = plain.card().score()
    prizes = [("game", after.points.total() == 0), ("set", after.sets != before.sets)]
    for (prize, is_won) in prizes {
      line = "{next} the {prize}{["", "!", " at last", ", 5 shots", "—phew"][rng.below(5)]}"
      for command in ["", "fix {number} ", "insert {number} "] {
        start = if command == "" { booth } else { plain }
        var tried = copy start
        said = say(edit tried, command + line)
        if is_won {
          expect tried.card().played()[number - 1].after == after
          expect not said[0].starts_with("? ")
        } else {
          expect said == [use_a_gap] and tried.archive == start.archive
        }
      }
    }

    booth = plain
  }
}

test "other refusals come before the advice to type a gap" {
  expect answer("Ann v Bob", "wins the game")[0].starts_with("? Name the player")
  expect answer("Ann v Bob", "ann never wins the game")[0].starts_with("? That could be read two")
  expect answer("Ann v Bob", "bob ace wins the game") == ["? That can't be, with Ann serving."]
  expect answer("Ann v Bob; b; b; b; a; set a 6-0", "{each("fix", "insert")} 4 bob wins the set")
    == ["? That would make point 5 impossible. Fix or delete it first."]
}

test "a line that only mentions the game or the set is still a point" {
  line = each("ann wins the game's first point", "ann wins, shot of the game", "ann wins the rally")
  expect answer("Ann v Bob", line) == ["1. Ann won the point. [15-love, Ann serving.]"]
}

test "a line that wins the match, the tiebreak or just \"game\" is one point" {
  line = each("ann wins the match", "ann wins the tiebreak", "ann wins game")
  expect answer("Ann v Bob", line) == ["1. Ann won the point. [15-love, Ann serving.]"]
}

test "a correction can't say that it wins the set, unless it does" {
  expect answer("Ann v Bob; b; b; b; a; set a 6-0", "insert 4 ann wins the set") == [use_a_gap]
}

test "undo, fix, insert and delete" {
  start = "Ann v Bob; a; b; b"
  expect answer(start, "undo")
    == ["Point 3 is gone: Bob won the point. [0-all in the first set: 15-all, Ann serving.]"]
  expect answer(start, "fix 2 ace")
    == ["Point 2 is now: Ann served an ace. [0-all in the first set: 30-15, Ann serving.]"]
  expect answer("{start}; insert 1 df; delete 3", "points") == [
    "0-all in the first set, Ann serving:",
    "  1. Ann double-faulted, at love-all.",
    "  2. Ann won the point, at love-15.",
    "  3. Bob won the point, at 15-all.",
  ]
}

test "a correction doesn't take a good shot for a miss" {
  start = "Ann v Bob; bob"
  expect answer(start, each("fix 1 ann smash near the net", "insert 1 ann forehand out of nowhere"))
    == ["? Was that a winner or an error? Add one of those words."]
  expect answer(start, "fix 1 ann smash winner near the net")
    == ["Point 1 is now: Ann won it with a smash. [0-all in the first set: 15-love, Ann serving.]"]
}

test "a correction doesn't give the beaten player the point" {
  start = "Ann v Bob; bob"
  expect answer(start, "fix 1 ann lob, he misses")
    == ["? Name only the player who hit the last shot."]
  expect answer(start, "insert 1 bob is beaten by a winner")
    == ["? That could be read two ways. Say just how the last shot ended."]
  expect answer(start, "fix 1 ann forehand inside-out") == [
    "Point 1 is now: Ann won it with a forehand. [0-all in the first set: 15-love, Ann serving.]",
  ]
}

test "fix and insert read a point just as a new one is read, or change nothing" (seed: u32) {
  var rng = random.new(seed)
  before = booth_after("Ann v Bob; ace")
  for _ in 0..10 {
    line = random_description(edit rng)
    var typed = copy before
    reply = typed.respond(line, today)
    for command in ["fix 1 ", "insert 1 ", " Fix, 01: "] {
      var corrected = copy before
      correction = corrected.respond(command + line, today)
      if typed.card().points is [_, point] {
        expect point.Point { ..corrected.card().points[0], note: point.note } == point
      } else {
        expect correction == reply and not reply.needs_saving
        expect [typed, corrected].all(
          booth => json.encode(booth.archive) == json.encode(before.archive)
        )
      }
    }
  }
}

test "a correction can begin with the initial V" {
  expect answer("Ann v Vic; a", "fix 1 v")[0].starts_with("Point 1 is now: Vic won the point.")
}

test "every initial works in a new point, a fix and an insert" {
  initial = Char(u8(each(0..26)) + 'a')
  other = if initial == 'a' { "Bob" } else { "Ann" }
  start = "{other} v {initial}yx; {other}"
  line = "{each("", "fix 1 ", "insert 1 ")}{initial}{each("", " lob winner")}"
  expect answer(start, line)[0].lower_ascii().contains(" {initial}yx won ")
}

test "a correction's note is its words alone" {
  expect booth_after("Ann v Bob; b; fix 1: (Ann winner, off the shed)").card().points[0].note
    == "Ann winner off the shed"
}

test "a correction needs a point to correct" {
  expect answer("Ann v Bob", "undo") == ["? There are no points yet."]
  expect answer("Ann v Bob; a", each("fix 0 b", "delete 2", "insert -9223372036854775808 b"))
    == ["? The points are numbered from 1 to 1."]
  expect answer("Ann v Bob; a", each("fix", "fix 1", "delete 1 a", "undo 1"))[0].starts_with("? ")
}

test "a correction that changes who served an ace" {
  expect answer("Ann v Bob; a; a; a; b; ace", "fix 4 a")[1]
    == "Check point 5, \"Ann served an ace\": Bob was serving, so it counts just as a point to Ann."
}

test "an ace by the wrong server is flagged in the list, until it's the right one again" {
  expect answer("Ann v Bob, best of 5, no-ad; a; a; a; b; ace; fix 4 a", "points; fix 4 b")[5..]
    == [
      "1-0 to Ann in the first set, Bob serving:",
      "  5. Ann won the point, at love-all.",
      "Check point 5, \"Ann served an ace\": Bob was serving, so it counts just as a point to Ann.",
      "Point 4 is now: Bob won the point. [1-0 to Ann in the first set. Bob to serve.]",
    ]
}

test "a point that no longer fits its server keeps its rally length" {
  start = "Ann v Bob; a; a; a; b; bob return winner, 2 shots; fix 4 a"
  expect answer(start, "points").has("  5. Bob won the point (2 shots), at love-all.")
}

test "points after the end of a corrected match are kept, in case it's corrected again" {
  start = "Ann v Bob one set;{points("a".repeat(23) + "ba")}"
  expect answer(start, "fix 24 a")[..2] == [
    "Point 24 is now: Ann won the point. [Ann beat Bob 6-0.]",
    "Check point 25, \"Ann won the point\": it comes after the end of the match, and doesn't count.",
  ]
  expect answer("{start}fix 24 a; fix 24 b", "score") == ["Ann beat Bob 6-0."]
  expect answer("{start}fix 24 a", "fix 25 b")[0].starts_with("? The match was over by then.")
}

test "going back to an earlier match" {
  two = "Ann v Bob; a; Cy v Bob; c"
  expect answer("{two}; open 1; fix 1 b; b", "matches") == [
    "Match 1, 2027-01-08, Ann v Bob. [0-all in the first set: love-30, Ann serving.]",
    "Match 2, 2027-01-08, Bob v Cy. [0-all in the first set: 15-love, Cy serving.]",
  ]
  expect answer(two, "open 3") == ["? There's no match 3."]
}

test "the record book covers the matches after the open one" {
  expect answer("Ann v Bob; ann lob, 9 shots; Bob v Ann; bob smash, 20 shots; open 1", "records")
    == ["The record for the longest rally: 20 shots, won by Bob against Ann in match 2."]
}

test "the record book is that of all the matches, whichever one is open" (
  seed: u32,
  has_gaps: Bool,
) {
  set_time_limit(120s)
  cards = random_season(seed, has_gaps)
  tapes = cards.map(card => Tape { players: card.players, played: card.played() })
  var expected = Category.all.filter_map(category => {
    best = try record_breakers(category, tapes).last()
    "The record for {category.title}: {best.mark.text()}."
  })

  if expected.is_empty() {
    expected.push("Nothing has been worth writing in the record book yet.")
  }

  var booth = Booth(Archive { matches: cards.map(card => Match { card }) })
  for number in 1..=cards.size {
    _ = say(edit booth, "open {number}")
    expect say(edit booth, "records") == expected
  }
}

test "the odds" {
  expect answer("Ann v Bob;{points("a".repeat(24))}", "odds") == ["Ann 75%, Bob 25%"]
}

test "a box that's restarted before every line says just what one left running does" (
  seed: u32,
  has_gaps: Bool,
) {
  set_time_limit(120s)
  var running = booth_after(""), saved = json.encode(running.archive), rng = random.new(seed)
  var open = ""
  for _ in 0..100 {
    line = random_line(edit rng, has_gaps)
    var restarted = Booth(json.decode_saved<Archive>(saved))
    _ = restarted.respond(open, today)
    reply = restarted.respond(line, today)
    expect reply == running.respond(line, today)

    if reply.needs_saving { saved = json.encode(restarted.archive) }
    if running.open is some(index) { open = "open {index + 1}" }
  }
}

test "no line brings the box down" (lines: List<List<u8>>, words: Text) {
  var booth = booth_after("Ann v Bob; a; b")
  for line in lines { _ = booth.respond(line, today) }
  for prefix in ["", "ann winner ", "fix 1 ", "Cy v ", "game ", "set ann ", "set ann 6-"] {
    _ = booth.respond("{prefix}{words}", today)
  }

  expect not booth.respond("report", today).lines.is_empty()
}
