// The `rename` command. What it withdraws is in revision.tests and audit.tests.
import ./helpers { answer, booth_after, say }

test "a renamed player keeps her points and Monty's theories" {
  expect answer("Anne v Bob; ace", "rename Anne Ann; ann; bob backhand long; points; theories") == [
    "Anne is now Ann in match 1. [0-all in the first set: 15-love, Ann serving.]",
    "2. Ann won the point. [30-love, Ann serving.]",
    "3. Bob put a backhand long. [40-love, Ann serving.]",
    "0-all in the first set, Ann serving:",
    "  1. Ann served an ace, at love-all.",
    "  2. Ann won the point, at 15-love.",
    "  3. Bob put a backhand long, at 30-love.",
    "Before play: Ann is a born winner, so Ann will win this match. Untested.",
    "Monty's career: 0 right, 0 eaten, 1 untested.",
  ]
}

test "points go by the new name and initial, and not the old" {
  expect answer("Ann v Bob; a", "RENAME bob rob; r; b; bob") == [
    "Bob is now Rob in match 1. [0-all in the first set: 15-love, Ann serving.]",
    "2. Rob won the point. [15-all, Ann serving.]",
    "? Name the player who hit the last shot, as in \"ann backhand out\".",
    "? Name the player who hit the last shot, as in \"ann backhand out\".",
  ]
}

test "just the capitals can be mended, and undo still takes back the last point" {
  expect answer("Bob v mcenroe; m", "rename mcenroe McEnroe; undo") == [
    "Mcenroe is now McEnroe in match 1. [0-all in the first set: love-15, Bob serving.]",
    "Point 1 is gone: McEnroe won the point. [0-all in the first set. Bob to serve.]",
  ]
}

test "another match's spelling is used, whether it's earlier or later" {
  expect answer("Cy v McEnroe; c; Ann v mcenroe", "rename mcenroe MCENROE")
    == ["McEnroe is now McEnroe in match 2. [0-all in the first set. Ann to serve.]"]
  expect answer("Ann v Mac; a; Cy v McEnroe; open 1", "rename mac mcenroe")[0]
    .starts_with("Mac is now McEnroe in match 1.")
}

test "the report has the new name, but quotes the scorebook as it was typed" {
  report = answer("Anne v Bob; anne winner off the shed; rename anne Zoe", "report").join(" ")
  expect report.contains("Zoe hit a winner. The scorebook says \"anne winner off the shed\".")
  expect not report.contains("Anne") and not report.contains("ANNE")
}

test "a rename needs a match, before anything else" {
  expect answer("", each("rename Anne Ann", "rename", "rename anne ace", "rename anne v"))
    == ["? Start a match first, as in \"Ann v Bob\"."]
}

const usage: List<Text> = [
  "? Name a player in this match and then the new name, as in \"rename Anne Ann\".",
]

test "a refused rename says why, and changes nothing" {
  var booth = booth_after("Anne v Bob")
  names =
    each("", "anne", "anne ann lee", "cy ann", "a ann", "anne's ann", "cy ace", "v", "anne v bob")
  expect say(edit booth, "rename {names}") == usage
  expect say(edit booth, "rename anne BOB") == ["? The players need different names."]
  expect say(edit booth, "rename anne 2nd") == ["? A name has to begin with a letter."]
  for word in ["ace", "rename", "Undo", "fix", "v", "VS"] {
    expect say(edit booth, "rename anne {word}")
      == ["? \"{word}\" already means something here. Try a nickname."]
  }

  expect say(edit booth, "score") == ["0-all in the first set. Anne to serve."]
  expect booth.archive == booth_after("Anne v Bob").archive
}
