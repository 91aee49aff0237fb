// These tests run the real main on a simulated machine.
import server/scenarios { becomes_true, check_all_or_nothing, read_file, run_command }
import server/scenarios { start_command, write_file }

fn with_tool(scene: fn()) { scenarios.run(main, autostart: false, scene) }

test "a match goes on where it was left" with scenarios {
  with_tool(() => {
    expect run_command("", input: "Ann v Bob\nace\nquit\nace\n").exit_code == 0
    expect run_command("", input: "b\n").stdout.contains("2. Bob won the point. [15-all")
    expect run_command("elsewhere", input: "b\n").stdout.contains("Start a match first")
  })
}

test "each line is answered as it's typed, and survives a kill" with scenarios {
  with_tool(() => {
    box = start_command("")
    box.type_text("Ann v Bob\nace\n")
    expect becomes_true(1s, () => box.stdout().contains("1. Ann served an ace."))
    box.signal(:kill)
    _ = box.wait_for_exit(1s)
    expect run_command("", input: "score\n").stdout.contains("15-love")
  })
}

test "a second box can't overwrite the first one's points" with scenarios {
  with_tool(() => {
    first = start_command("")
    first.type_text("Ann v Bob\n")
    expect becomes_true(1s, () => first.stdout().contains("Match 1"))

    second = run_command("", input: "b\n")
    expect second.exit_code == 1
    expect second.stderr == "commentary: another commentary box is using these matches\n"

    first.type_text("a\nquit\n")
    expect first.wait_for_exit(1s) == 0
    expect run_command("", input: "score\n").stdout.contains("15-love")
  })
}

test "a damaged archive is left alone" with scenarios {
  with_tool(() => {
    write_file("tennis/matches.json", "[1, 2")
    expect run_command("", input: "Ann v Bob\n").exit_code == 1
    expect read_file("tennis/matches.json") == "[1, 2"
  })
}

test "a crash or a failing disk leaves the archive whole" with scenarios {
  with_tool(() => {
    _ = run_command("", input: "Ann v Bob\na\nb\n")
    check_all_or_nothing("", input: "fix 2 ace\n", reads: [""])
  })
}

test "a saved point keeps its meaning, even if it would now be refused" with scenarios {
  with_tool(() => {
    write_file(
      "tennis/matches.json",
      `{"matches":[{"card":{"date":"2026-06-06","players":{"first":"Ann","second":"Bob"},`
        + `"format":{"sets_to_win":2,"has_short_sets":false,"has_advantage":true},`
        + `"first_server":"first","points":[{"winner":"first",`
        + `"ending":{"winner":{"stroke":"serve"}},"shots":30}]},"said":{"all":[{"at":1,`
        + `"fact":{"record":[{"category":"rally","value":30,"holder":"Ann","opponent":"Bob",`
        + `"match_number":1},null]}}]},"theories":[{"at":0,"character":"born_winner",`
        + `"about":"first","announced":"untested"}]}]}`,
    )

    said = run_command("", input: "points\nrecords\nfix 1 ann serve winner\nrecords\n").stdout
    expect said.lines()[3..] == [
      "  1. Ann won it with a serve (30 shots), at love-all.",
      "The record for the longest rally: 30 shots, won by Ann against Bob in match 1.",
      "Point 1 is now: Ann won it with a serve. [0-all in the first set: 15-love, Ann serving.]",
      "  IDA: Record withdrawn, for the longest rally: 30 shots, won by Ann against Bob in match 1.",
      "  IDA: That leaves no record for the longest rally.",
      "Nothing has been worth writing in the record book yet.",
    ]
  })
}

test "gaps are saved like points" with scenarios {
  with_tool(() => {
    _ = run_command("", input: "Ann v Bob\nset bob 7-5\ngame ann\n")
    expect run_command("", input: "score\n").stdout.lines().last()
      == "Sets, Bob first: 7-5. 1-0 to Ann in the second set. Bob to serve."
  })
}

test "an archive with an impossible set is left alone" with scenarios {
  with_tool(() => {
    _ = run_command("", input: "Ann v Bob\nset ann 6-3\n")
    damaged = read_file("tennis/matches.json")?.replace(`"second":3`, `"second":5`) else ""
    write_file("tennis/matches.json", damaged)
    expect run_command("", input: "a\n").stderr.ends_with("a set with an impossible score\n")
    expect read_file("tennis/matches.json") == damaged
  })
}

test "a match that was saved before there were gaps can be finished by one" with scenarios {
  with_tool(() => {
    write_file(
      "tennis/matches.json",
      `{"matches":[{"card":{"date":"2026-06-06","players":{"first":"Ann","second":"Bob"},`
        + `"format":{"sets_to_win":1,"has_short_sets":false,"has_advantage":true},`
        + `"first_server":"first","points":[]},"said":{"all":[]},"theories":[{"at":0,`
        + `"character":"born_winner","about":"first","announced":"untested"}]}]}`,
    )

    said = run_command("", input: "set ann 6-3\ngame bob\nBob v Ann\n").stdout.lines()
    expect said[2..4] == [
      "1. Ann won the set 6-3, unseen. [Game, set and match Ann: 6-3.]",
      "  MONTY: What did I tell you? Ann is a born winner. Put that in your spreadsheet, Ida.",
    ]
    expect said[17..20] == [
      "? This match is over. Start another, or ask for the \"report\".",
      "Match 2: Bob v Ann, best of 3 sets. Bob to serve.",
      "  IDA: Ann won the last one they finished, 6-3, in match 1.",
    ]
  })
}
