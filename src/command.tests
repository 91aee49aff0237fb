import ./helpers { answer, booth_after, say }

// ---- Starting a match ----

test "starting a match" {
  expect answer("", "bob vs ann")[0] == "Match 1: Bob v Ann, best of 3 sets. Bob to serve."
  expect answer("Ann v Bob; a", "ANN v Cy, one short set, no ad")[0]
    == "Match 2: Ann v Cy, one set, short sets, no-ad. Ann to serve."
}

fn taken(word: Str) -> List<Text> {
  ["? \"{word}\" already means something here. Try a nickname."]
}

test "names that can't be told apart, from each other or from a shot" {
  expect answer("", "Ann v ann") == ["? The players need different names."]
  expect answer("", "Ace v Bob") == ["? \"Ace\" already means something here. Try a nickname."]
  word = each("Net", "Long", "Wide", "Out")
  expect answer("", "{word} v Bob")
    == ["? \"{word}\" already means something here. Try a nickname."]
  expect answer("", each("Mary Jo v Bob", "Ann v", "7 v Bob", "Ann v Bob twice"))[0]
    .starts_with("? ")
}

test "nobody new can be called by a command's name" {
  word = each("Fix", "Insert", "Delete", "Undo", "Open", "Rename", "Score", "Quit", "Versus")
  expect answer("", "Ann v {word}") == taken(word)
}

test "nobody new can be called Rename" {
  expect answer(each("", "Ann v Bob"), each("Rename v Bob", "Bob v Rename, one set"))
    == taken("Rename")
}

// ---- Telling a start from a point or a gap ----

test "a V is an initial at the start of a point or in a gap, and anywhere else it's versus" {
  var booth = booth_after("Vic v Bob")
  expect say(edit booth, "v passes b; bob passes v; bob passes vic; game v") == [
    "1. Vic won it with a passing shot. [15-love, Vic serving.]",
    "? Start a match with a one-word name for each player, as in \"Ann v Bob\".",
    "2. Bob won it with a passing shot. [15-all, Vic serving.]",
    "3. Vic won the game, unseen. [Game Vic. 1-0 to Vic in the first set. Bob to serve.]",
  ]
  expect say(edit booth, "fix 1 v lob; insert 1 game v; fix 4: game b") == [
    "Point 1 is now: Vic won it with a lob. [1-0 to Vic in the first set. Bob to serve.]",
    "New point 1: Vic won the game, unseen. [2-0 to Vic in the first set. Vic to serve.]",
    "Point 4 is now: Bob won the game, unseen. [1-all in the first set. Vic to serve.]",
  ]
  expect say(edit booth, "fix v bob; Rename v Bob") == taken("fix") + taken("Rename")
  expect say(edit booth, "fix v game v") == taken("fix")
  expect say(edit booth, "score") == ["1-all in the first set. Vic to serve."]
}

test "a correction can begin with the initial V" {
  expect answer("Ann v Vic; a", "fix 1 v")[0].starts_with("Point 1 is now: Vic won the point.")
}

test "every initial works in a new point, a fix and an insert" {
  initial = Char(u8(each(0..26)) + 'a')
  other = if initial == 'a' { "Bob" } else { "Ann" }
  start = "{other} v {initial}yx; {other}"
  line = "{each("", "fix 1 ", "insert 1 ")}{initial}{each("", " lob winner")}"
  expect answer(start, line)[0].lower_ascii().contains(" {initial}yx won ")
}

test "every initial works in a gap" {
  initial = Char(u8(each(0..26)) + 'a')
  other = if initial == 'a' { "Bob" } else { "Ann" }
  line = each("", "fix 1 ", "Insert, 1: ") + each("game {initial}", " set \t{initial}  6-1 ")
  said = answer("{other} v {initial}yx; {other}", line)[0].lower_ascii()
  expect said.contains(" {initial}yx won the ") and said.contains(", unseen.")
}

test "a line that's nearly a gap is read as a point, or as the start of a match" {
  no_player: List<Text> = ["? Name the player who hit the last shot, as in \"ann backhand out\"."]
  expect answer("Ann v Bob", each("game cy", "game", "set cy")) == no_player
  expect answer("Ann v Bob", each("set 6-3", "set cy 6-3", "set ann 6 3", "game ann 6-3"))
    == ["? Give a rally's length as in \"12 shots\", and leave the score to us."]
  expect answer("Ann v Al", "game a") == no_player
  expect answer("Ann v Bob", each("ann game", "game ann's", "game, ann", "game to ann!"))[0]
    .starts_with("? ")
  expect answer("Ann v Bob", "set ann winner") == ["1. Ann hit a winner. [15-love, Ann serving.]"]
  expect answer("Ann v Vic", "set v game")[0].starts_with("Match 1: Set v Game,")
  expect answer("Ann v Bob", "game v")[0].starts_with("? Start a match with a one-word name")
}

// ---- The other commands ----

test "a command with too much or too little after it says what it takes" {
  expect answer("Ann v Bob; a", "; fix; fix 1; delete 1 a; undo 1") == [
    "? \"fix\" needs a number. Try \"help\".",
    "? Name the player who hit the last shot, as in \"ann backhand out\".",
    "? \"delete\" takes just a number.",
    "? \"undo\" goes on a line by itself.",
  ]
}

test "the help" {
  expect answer("", "help") == [
    "  Ann v Bob           start a match, with Ann serving first. It's best of 3, unless you add",
    "                      one set, best of 5, short sets or no-ad",
    "  ann                 Ann won the point. So does \"a\"",
    "  ace, df             an ace or a double fault, by the server",
    "  bob backhand long   Bob's error, so Ann's point. Name whoever hit the last shot",
    "  ann lob, 14 shots   Ann's winner, and the length of the rally",
    "  game ann            Ann won this game or tiebreak, and nobody saw how",
    "  set ann 6-3         Ann won this set by that score, and nobody saw how",
    "  fix 12 bob winner   correct point 12",
    "  insert 12 ace       add a forgotten point before point 12",
    "  delete 12           remove point 12",
    "  open 2              go back to match 2, to read it, correct it or finish it",
    "  rename Anne Ann     change a player's name in this match",
    "  score               the whole score",
    "  points              list this match's points, with their numbers",
    "  odds                who's likely to win, if every point from here is a coin toss",
    "  undo                take back the last point",
    "  report              the newspaper report, which also comes out when the match ends",
    "  theories            Monty's theories about this match, and how they've fared",
    "  records             the record book",
    "  matches             list every match",
    "  help                this list",
    "  quit                leave the box",
  ]
}

test "the help lists every request" {
  request = each(Request.all)
  expect help().any(text => text.starts_with("  {request.name} "))
}

test "the help lists both gaps" {
  typed = each("game ann", "set ann 6-3")
  expect answer("", "help").any(text => text.starts_with("  {typed} "))
}
