import ./helpers { answer, booth_after, say }

const usage: List<Text> = [
  "? Name a player in this match and then the new name, as in \"rename Anne Ann\".",
]

fn taken(word: Str) -> List<Text> {
  ["? \"{word}\" already means something here. Try a nickname."]
}

test "a renamed player keeps her points and Monty's theories" {
  expect answer("Anne v Bob; ace", "rename Anne Ann; ann; bob backhand long; points; theories") == [
    "Anne is now Ann in match 1. [0-all in the first set: 15-love, Ann serving.]",
    "2. Ann won the point. [30-love, Ann serving.]",
    "3. Bob put a backhand long. [40-love, Ann serving.]",
    "0-all in the first set, Ann serving:",
    "  1. Ann served an ace, at love-all.",
    "  2. Ann won the point, at 15-love.",
    "  3. Bob put a backhand long, at 30-love.",
    "Before play: Ann is a born winner, so Ann will win this match. Untested.",
    "Monty's career: 0 right, 0 eaten, 1 untested.",
  ]
}

test "points go by the new name and initial, and not the old" {
  expect answer("Ann v Bob; a", "RENAME bob rob; r; b; bob") == [
    "Bob is now Rob in match 1. [0-all in the first set: 15-love, Ann serving.]",
    "2. Rob won the point. [15-all, Ann serving.]",
    "? Name the player who hit the last shot, as in \"ann backhand out\".",
    "? Name the player who hit the last shot, as in \"ann backhand out\".",
  ]
}

test "a rename needs a match, before anything else" {
  expect answer("", each("rename Anne Ann", "rename", "rename anne ace", "rename anne v"))
    == ["? Start a match first, as in \"Ann v Bob\"."]
}

test "a refused rename says why, and changes nothing" {
  var booth = booth_after("Anne v Bob")
  names =
    each("", "anne", "anne ann lee", "cy ann", "a ann", "anne's ann", "cy ace", "v", "anne v bob")
  expect say(edit booth, "rename {names}") == usage
  expect say(edit booth, "rename anne BOB") == ["? The players need different names."]
  expect say(edit booth, "rename anne 2nd") == ["? A name has to begin with a letter."]
  for word in ["ace", "rename", "Undo", "fix", "v", "VS"] {
    expect say(edit booth, "rename anne {word}") == taken(word)
  }

  expect say(edit booth, "score") == ["0-all in the first set. Anne to serve."]
  expect booth.archive == booth_after("Anne v Bob").archive
}

test "nobody new can be called Rename" {
  expect answer(each("", "Ann v Bob"), each("Rename v Bob", "Bob v Rename, one set"))
    == taken("Rename")
}

test "just the capitals can be mended, and undo still takes back the last point" {
  expect answer("Bob v mcenroe; m", "rename mcenroe McEnroe; undo") == [
    "Mcenroe is now McEnroe in match 1. [0-all in the first set: love-15, Bob serving.]",
    "Point 1 is gone: McEnroe won the point. [0-all in the first set. Bob to serve.]",
  ]
}

test "another match's spelling is used, whether it's earlier or later" {
  expect answer("Cy v McEnroe; c; Ann v mcenroe", "rename mcenroe MCENROE")
    == ["McEnroe is now McEnroe in match 2. [0-all in the first set. Ann to serve.]"]
  expect answer("Ann v Mac; a; Cy v McEnroe; open 1", "rename mac mcenroe")[0]
    .starts_with("Mac is now McEnroe in match 1.")
}

test "the report has the new name, but quotes the scorebook as it was typed" {
  report = answer("Anne v Bob; anne winner off the shed; rename anne Zoe", "report").join(" ")
  expect report.contains("Zoe hit a winner. The scorebook says \"anne winner off the shed\".")
  expect not report.contains("Anne") and not report.contains("ANNE")
}

test "the help" {
  expect answer("", "help") == [
    "  Ann v Bob           start a match, with Ann serving first. It's best of 3, unless you add",
    "                      one set, best of 5, short sets or no-ad",
    "  ann                 Ann won the point. So does \"a\"",
    "  ace, df             an ace or a double fault, by the server",
    "  bob backhand long   Bob's error, so Ann's point. Name whoever hit the last shot",
    "  ann lob, 14 shots   Ann's winner, and the length of the rally",
    "  game ann            Ann won this game or tiebreak, and nobody saw how",
    "  set ann 6-3         Ann won this set by that score, and nobody saw how",
    "  fix 12 bob winner   correct point 12",
    "  insert 12 ace       add a forgotten point before point 12",
    "  delete 12           remove point 12",
    "  open 2              go back to match 2, to read it, correct it or finish it",
    "  rename Anne Ann     change a player's name in this match",
    "  score               the whole score",
    "  points              list this match's points, with their numbers",
    "  odds                who's likely to win, if every point from here is a coin toss",
    "  undo                take back the last point",
    "  report              the newspaper report, which also comes out when the match ends",
    "  theories            Monty's theories about this match, and how they've fared",
    "  records             the record book",
    "  matches             list every match",
    "  help                this list",
    "  quit                leave the box",
  ]
}

test "the help lists every request" {
  request = each(Request.all)
  expect help().any(text => text.starts_with("  {request.name} "))
}

test "nobody new can be called by a command's name" {
  word = each("Fix", "Insert", "Delete", "Undo", "Open", "Rename", "Score", "Quit", "Versus")
  expect answer("", "Ann v {word}") == taken(word)
}

test "a V is an initial at the start of a point or in a gap, and anywhere else it's versus" {
  var booth = booth_after("Vic v Bob")
  expect say(edit booth, "v passes b; bob passes v; bob passes vic; game v") == [
    "1. Vic won it with a passing shot. [15-love, Vic serving.]",
    "? Start a match with a one-word name for each player, as in \"Ann v Bob\".",
    "2. Bob won it with a passing shot. [15-all, Vic serving.]",
    "3. Vic won the game, unseen. [Game Vic. 1-0 to Vic in the first set. Bob to serve.]",
  ]
  expect say(edit booth, "fix 1 v lob; insert 1 game v; fix 4: game b") == [
    "Point 1 is now: Vic won it with a lob. [1-0 to Vic in the first set. Bob to serve.]",
    "New point 1: Vic won the game, unseen. [2-0 to Vic in the first set. Vic to serve.]",
    "Point 4 is now: Bob won the game, unseen. [1-all in the first set. Vic to serve.]",
  ]
  expect say(edit booth, "fix v bob; Rename v Bob") == taken("fix") + taken("Rename")
  expect say(edit booth, "fix v game v") == taken("fix")
  expect say(edit booth, "score") == ["1-all in the first set. Vic to serve."]
}

test "a command with too much or too little after it says what it takes" {
  expect answer("Ann v Bob; a", "; fix; fix 1; delete 1 a; undo 1") == [
    "? \"fix\" needs a number. Try \"help\".",
    "? Name the player who hit the last shot, as in \"ann backhand out\".",
    "? \"delete\" takes just a number.",
    "? \"undo\" goes on a line by itself.",
  ]
}
