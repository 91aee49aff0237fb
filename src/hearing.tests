import json
import random
import ./booth { Booth }
import ./helpers { answer, booth_after, points, random_description, say, today }

fn card_of(booth: Booth) -> read Scorecard { booth.archive.matches[0].card }

// ---- Points and gaps that can't have happened ----

test "a point that can't have happened is refused" {
  expect answer("", "ace") == ["? Start a match first, as in \"Ann v Bob\"."]
  expect answer("Ann v Bob", each("bob ace", "ann return out"))
    == ["? That can't be, with Ann serving."]
  expect answer("Ann v Bob;{points("a".repeat(48))}", "b")[0].starts_with("? This match is over.")
  expect answer("Ann v Bob", "ann winner \u{1b}[2J")
    == ["? That line has a control character in it."]
}

test "a serve or a return doesn't end a long rally" {
  var booth = booth_after("Ann v Bob")
  refusal: List<Text> = ["? That could be read two ways. Say just how the last shot ended."]
  expect say(edit booth, "ann serve winner, 30 shots") == refusal
  expect say(edit booth, "bob return winner 3 shots") == refusal
  expect say(edit booth, "bob return long, rally of 15") == refusal
  expect say(edit booth, "ann serve winner, 2 shots; bob return winner 2 shots") == [
    "1. Ann won it with a serve (2 shots). [15-love, Ann serving.]",
    "2. Bob won it with a return (2 shots). [15-all, Ann serving.]",
  ]
  expect say(edit booth, "ann serve and volley, 3 shots")
    == ["3. Ann won it with a volley (3 shots). [30-15, Ann serving.]"]
  expect say(edit booth, "fix 1 ann serve winner, 9 shots") == refusal
  expect say(edit booth, "insert 1 ann serve winner, 9 shots") == refusal
  expect say(edit booth, "records") == ["Nothing has been worth writing in the record book yet."]
}

test "a gap needs a match that's still going" {
  line = each("game ann", "set ann 6-0", "set ann")
  expect answer("", line) == ["? Start a match first, as in \"Ann v Bob\"."]
  expect answer("Ann v Bob one set;{points("a".repeat(24))}", line)[0]
    .starts_with("? This match is over.")
}

const bad_score: List<Text> = [
  "? Give a score that this set can still end on, with the winner's games first.",
]

test "a set needs a score that it can still end on" {
  score = each("6-0", "6-5", "3-6", "8-6", "7-4", "", "6", "6-", "6-3-1", "99999999999999999999-1")
  expect answer("Ann v Bob; game bob", "set ann {score}") == bad_score
  expect answer("Ann v Bob, short sets; game bob; game ann", "set ann 6-1") == bad_score
}

// ---- Points that say they win the game or the set ----

const use_a_gap = "? For play that nobody saw, type \"game ann\" or \"set ann 6-3\"."

test "a line that wins the game or the set isn't scored as one point, unless that point does" {
  var booth = booth_after("Ann v Bob")
  expect say(edit booth, "ann wins the game; ann won the game, unseen") == [use_a_gap, use_a_gap]
  _ = say(edit booth, "a; a; a")
  expect say(edit booth, "ann won the set; bob wins the game") == [use_a_gap, use_a_gap]
  expect say(edit booth, "ann wins the game; fix 2 ann wins the game; score") == [
    "4. Ann won the point. [Game Ann. 1-0 to Ann in the first set. Bob to serve.]",
    use_a_gap,
    "1-0 to Ann in the first set. Bob to serve.",
  ]
}

test "a correction can't say that it wins the set, unless it does" {
  expect answer("Ann v Bob; b; b; b; a; set a 6-0", "insert 4 ann wins the set") == [use_a_gap]
}

test "at any score, a line that says what it wins is accepted just if it wins that" (seed: u32) {
  set_time_limit(120s)
  var booth = booth_after("Ann v Bob, short sets, no-ad; game a; game b; game a; game b; game a")
  var rng = random.new(seed)
  while not card_of(booth).score().is_over() and card_of(booth).points.size < 40 {
    winner = ["ann", "bob"][rng.below(2)]
    next = "{winner} {["wins", "won", "lob, Wins"][rng.below(3)]}"
    number = card_of(booth).points.size + 1
    var plain = copy booth
    _ = say(edit plain, next)
    before = card_of(booth).score()
    after = card_of(plain).score()
    prizes = [("game", after.points.total() == 0), ("set", after.sets != before.sets)]
    for (prize, is_won) in prizes {
      line = "{next} the {prize}{["", "!", " at last", ", 5 shots", "—phew"][rng.below(5)]}"
      for command in ["", "fix {number} ", "insert {number} "] {
        start = if command == "" { booth } else { plain }
        var tried = copy start
        said = say(edit tried, command + line)
        if is_won {
          expect card_of(tried).played()[number - 1].after == after
          expect not said[0].starts_with("? ")
        } else {
          expect said == [use_a_gap] and tried.archive == start.archive
        }
      }
    }

    booth = plain
  }
}

test "other refusals come before the advice to type a gap" {
  expect answer("Ann v Bob", "wins the game")[0].starts_with("? Name the player")
  expect answer("Ann v Bob", "ann never wins the game")[0].starts_with("? That could be read two")
  expect answer("Ann v Bob", "bob ace wins the game") == ["? That can't be, with Ann serving."]
  expect answer("Ann v Bob; b; b; b; a; set a 6-0", "{each("fix", "insert")} 4 bob wins the set")
    == ["? That would make point 5 impossible. Fix or delete it first."]
}

test "a line that only mentions the game or the set is still a point" {
  line = each("ann wins the game's first point", "ann wins, shot of the game", "ann wins the rally")
  expect answer("Ann v Bob", line) == ["1. Ann won the point. [15-love, Ann serving.]"]
}

test "a line that wins the match, the tiebreak or just \"game\" is one point" {
  line = each("ann wins the match", "ann wins the tiebreak", "ann wins game")
  expect answer("Ann v Bob", line) == ["1. Ann won the point. [15-love, Ann serving.]"]
}

// ---- Corrections ----

test "a correction needs a point to correct" {
  expect answer("Ann v Bob", "undo") == ["? There are no points yet."]
  expect answer("Ann v Bob; a", each("fix 0 b", "delete 2", "insert -9223372036854775808 b"))
    == ["? The points are numbered from 1 to 1."]
  expect answer("Ann v Bob; a", each("fix", "fix 1", "delete 1 a", "undo 1"))[0].starts_with("? ")
}

test "a correction doesn't take a good shot for a miss" {
  start = "Ann v Bob; bob"
  expect answer(start, each("fix 1 ann smash near the net", "insert 1 ann forehand out of nowhere"))
    == ["? Was that a winner or an error? Add one of those words."]
  expect answer(start, "fix 1 ann smash winner near the net")
    == ["Point 1 is now: Ann won it with a smash. [0-all in the first set: 15-love, Ann serving.]"]
}

test "a correction doesn't give the beaten player the point" {
  start = "Ann v Bob; bob"
  expect answer(start, "fix 1 ann lob, he misses")
    == ["? Name only the player who hit the last shot."]
  expect answer(start, "insert 1 bob is beaten by a winner")
    == ["? That could be read two ways. Say just how the last shot ended."]
  expect answer(start, "fix 1 ann forehand inside-out") == [
    "Point 1 is now: Ann won it with a forehand. [0-all in the first set: 15-love, Ann serving.]",
  ]
}

test "fix and insert read a point just as a new one is read, or change nothing" (seed: u32) {
  var rng = random.new(seed)
  before = booth_after("Ann v Bob; ace")
  for _ in 0..10 {
    line = random_description(edit rng)
    var typed = copy before
    reply = typed.respond(line, today)
    for command in ["fix 1 ", "insert 1 ", " Fix, 01: "] {
      var corrected = copy before
      correction = corrected.respond(command + line, today)
      if card_of(typed).points is [_, point] {
        expect Point { ..card_of(corrected).points[0], note: point.note } == point
      } else {
        expect correction == reply and not reply.needs_saving
        expect [typed, corrected].all(
          booth => json.encode(booth.archive) == json.encode(before.archive)
        )
      }
    }
  }
}

test "a correction's note is its words alone" {
  expect card_of(booth_after("Ann v Bob; b; fix 1: (Ann winner, off the shed)")).points[0].note
    == "Ann winner off the shed"
}

// ---- Corrections that would spoil a later set ----

fn impossible(number: Int) -> Text {
  "? That would make point {number} impossible. Fix or delete it first."
}

test "gaps are corrected like points, and later ones end whatever is under way" {
  start = "Ann v Bob, short sets; game bob; game ann; set ann 4-1"
  expect answer(start, "fix 2 game bob; insert 1 game b") == [impossible(3), impossible(3)]
  expect answer(start, "fix 3 set ann 4-0") == bad_score
  expect answer(start, "fix 3 set ann 5-4; fix 2 game bob; undo; delete 1") == [
    "Point 3 is now: Ann won the set 5-4, unseen. [Sets, Ann first: 5-4. 0-all in the second set. Bob to serve.]",
    "Point 2 is now: Bob won the game, unseen. [Sets, Ann first: 5-4. 0-all in the second set. Bob to serve.]",
    "Point 3 is gone: Ann won the set 5-4, unseen. [2-0 to Bob in the first set. Ann to serve.]",
    "Point 1 is gone: Bob won the game, unseen. [1-0 to Bob in the first set. Bob to serve.]",
  ]
}

test "a refused correction names the first impossible set as it's numbered now, and changes nothing" {
  start = "Ann v Bob best of 5; game b; set b 6-0; set a 6-0; game b; set b 6-0"
  var booth = booth_after(start)
  expect say(edit booth, each("delete 2", "fix 2 b", "insert 3 game b")) == [impossible(3)]
  expect say(edit booth, "insert 1 game a") == [impossible(2)]
  expect booth.archive == booth_after(start).archive
}

test "a set after the end of the match is kept, and is checked only if it would count again" {
  start = "Ann v Bob one set; game a; set ann 6-0; insert 2 set bob 6-1"
  expect answer("", start).has(
    "Check point 3, \"Ann won the set 6-0, unseen\": it comes after the end of the match, and doesn't count."
  )
  expect answer(start, "fix 2 game bob") == [impossible(3)]
  expect answer(start, "delete 2; score").last() == "Ann beat Bob 6-0."
}
