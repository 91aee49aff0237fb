// These tests run the real main on a simulated machine.
import io
import sim
import server/scenarios { HostProcess, becomes_true, check_all_or_nothing, main_host, read_file }
import server/scenarios { remove_file, run_command, start_command, write_file }

const archive_file = "tennis/matches.json"

fn with_tool(scene: fn()) { scenarios.run(main, autostart: false, scene) }

const readme: [u8] = embed "../README.md"

test "the example in README.md runs as shown" with scenarios {
  with_tool(() => {
    lines = (readme.utf8() else panic("README.md is text")).lines()
    first = lines.find_where(line => line.starts_with("    The Backyard"))
      else panic("the example begins with the greeting")
    last = lines.find_where(line => line == "    > quit") else panic("the example ends with quit")
    example = lines[first..=last].map(line => "{line.trim_prefix("    ")}\n")
    typed = example.filter_map(line => line.strip_prefix("> ")).join("")
    shown = example.filter(line => not line.starts_with("> ")).join("")
    expect run_command("", input: typed).stdout == shown
  })
}

test "a match goes on where it was left" with scenarios {
  with_tool(() => {
    expect run_command("", input: "Ann v Bob\nace\nquit\nace\n").exit_code == 0
    expect run_command("", input: "b\n").stdout.contains("2. Bob won the point. [15-all")
    expect run_command("elsewhere", input: "b\n").stdout.contains("Start a match first")
  })
}

test "each line is answered as it's typed, and survives a kill" with scenarios {
  with_tool(() => {
    box = start_command("")
    box.type_text("Ann v Bob\nace\n")
    expect becomes_true(1s, () => box.stdout().contains("1. Ann served an ace."))
    box.signal(:kill)
    _ = box.wait_for_exit(1s)
    expect run_command("", input: "score\n").stdout.contains("15-love")
  })
}

test "a second box can't overwrite the first one's points" with scenarios {
  with_tool(() => {
    first = start_command("")
    first.type_text("Ann v Bob\n")
    expect becomes_true(1s, () => first.stdout().contains("Match 1"))

    second = run_command("", input: "b\n")
    expect second.exit_code == 1
    expect second.stderr == "commentary: another commentary box is using these matches\n"

    first.type_text("a\nquit\n")
    expect first.wait_for_exit(1s) == 0
    expect run_command("", input: "score\n").stdout.contains("15-love")
  })
}

const has_changed =
  "commentary: the archive has changed, so it was left alone and the last line wasn't saved\n"

// A box that has acknowledged Ann's first point, and is waiting for the next.
fn running_box() -> HostProcess {
  box = start_command("")
  box.type_text("Ann v Bob\na\n")
  expect becomes_true(1s, () => box.stdout().contains("1. Ann won the point."))
  box
}

fn move_folder(to: Str) {
  main_host().run_function(() => io.rename("tennis", "./{to}"))
}

test "a box whose folder was moved away doesn't overwrite a second one's match" with scenarios {
  with_tool(() => {
    first = running_box()
    move_folder("old")
    expect run_command("", input: "Cy v Di\nc\nquit\n").exit_code == 0

    answered = first.stdout()
    first.type_text("b\nquit\n")
    expect first.wait_for_exit(1s) == 1
    expect first.stdout() == answered and first.stderr() == has_changed
    expect run_command("", input: "score\n").stdout.contains("15-love, Cy serving")
    expect run_command("old", input: "score\n").stdout.contains("15-love, Ann serving")
  })
}

test "a backup that's copied in during a run is left alone" with scenarios {
  with_tool(() => {
    _ = run_command("backup", input: "Cy v Di\nc\n")
    backup = read_file("backup/matches.json") else panic("it was just saved")
    box = running_box()
    write_file(archive_file, backup)
    box.type_text("b\nquit\n")
    expect box.wait_for_exit(1s) == 1
    expect read_file(archive_file) == backup
  })
}

test "a missing archive is written again, but not a missing folder" with scenarios {
  with_tool(() => {
    box = running_box()
    remove_file(archive_file)
    expect is_answered(box, "b")
    move_folder("old")
    expect not is_answered(box, "a") and box.exit_code() == 1
    expect box.stderr().starts_with("commentary: the last line may not have been saved: ")
    expect run_command("old", input: "score\n").stdout.contains("15-all")
  })
}

// Moves the folder away and starts a box in a new one, which may have a copy of the archive.
fn box_in_new_folder(old_folder: Str, has_copy: Bool) -> HostProcess {
  contents = read_file(archive_file)
  move_folder(old_folder)
  if has_copy and contents is some(text) { write_file(archive_file, text) }
  box = start_command("")
  expect becomes_true(1s, () => box.stdout() != "")
  box
}

// Types a line, and returns whether the box answered it or exited without a word.
fn is_answered(box: HostProcess, line: Str) -> Bool {
  before = box.stdout()
  box.type_text("{line}\n")
  expect becomes_true(5s, () => box.stdout() != before or box.exit_code() is not none)
  box.stdout() != before
}

type Event =
  | play(box: u8)
  | ask(box: u8)
  | move_and_start(has_copy: Bool)
  | restore(backup: u8)
  | remove

type Events = List<Event> where it.size <= 16

// A running box, and what the archive held when that box last read it or saved it.
data Running { box: HostProcess, known: Text? }

test "whatever is done to the folder, a box saves over just what it knows, or nothing" (
  events: Events,
) with scenarios {
  with_tool(() => {
    var boxes: List<Running> = [Running { box: running_box(), known: read_file(archive_file) }]
    var backups: List<Text> = ["", read_file(archive_file) else panic("it was just saved")]
    for number, event in events {
      had = read_file(archive_file)
      match event {
        :play(choice) if not boxes.is_empty() => {
          at = Int(choice) % boxes.size
          box = boxes[at].box
          is_safe = had is none or had == boxes[at].known
          expect is_answered(box, "Cy v Di{number}") == is_safe
          if is_safe {
            saved = read_file(archive_file) else ""
            expect saved.contains("\"Di{number}\"")
            boxes[at].known = saved
            backups.push(saved)
          } else {
            expect box.exit_code() == 1 and box.stderr() == has_changed
            expect read_file(archive_file) == had
            _ = boxes.remove(at)
          }
        }
        :ask(choice) if not boxes.is_empty() => {
          expect is_answered(boxes[Int(choice) % boxes.size].box, "matches")
          expect read_file(archive_file) == had
        }
        // No box starts on the empty backup, which can't be read.
        :move_and_start(has_copy) => boxes.push(Running {
          box: box_in_new_folder("old{number}", has_copy and had != ""),
          known: read_file(archive_file),
        })
        :restore(choice) => write_file(archive_file, backups[Int(choice) % backups.size])
        :remove => remove_file(archive_file)
        :play(_) | :ask(_) => {}
      }
    }

    for each in boxes { each.box.signal(:kill) }
  })
}

test "of two boxes that save at the same moment, one is answered and kept" with scenarios {
  with_tool(() => {
    first = running_box()
    second = box_in_new_folder("old", has_copy: each(true, false))
    operation = each(1..=40)
    (is_first_answered, during) = sim.pause_at_file_operation(
      operation,
      1s,
      () => is_answered(first, "Cy v Di"),
      _ => is_answered(second, "Ed v Flo"),
    )

    if operation == 40 { expect during is none }  // So no operation was left out.
    is_second_answered = during else is_answered(second, "Ed v Flo")
    saved = read_file(archive_file) else ""
    expect is_first_answered != is_second_answered
    expect saved.contains("Di") == is_first_answered and saved.contains("Flo") == is_second_answered
    for box in [first, second] { box.signal(:kill) }
  })
}

test "a damaged archive is left alone" with scenarios {
  with_tool(() => {
    write_file(archive_file, "[1, 2")
    expect run_command("", input: "Ann v Bob\n").exit_code == 1
    expect read_file(archive_file) == "[1, 2"
  })
}

test "a crash or a failing disk leaves the archive whole" with scenarios {
  with_tool(() => {
    _ = run_command("", input: "Ann v Bob\na\nb\n")
    check_all_or_nothing("", input: "fix 2 ace\n", reads: [""])
  })
}

// A saved match whose first player served, and was Monty's pick.
fn saved_match(
  date: Str,
  first: Str,
  second: Str,
  points: Str,
  sets_to_win: Int = 2,
  verdict: Str = "untested",
  remarks: Str = "",
) -> Text {
  """
    \{"card":\{"date":"{date}","players":\{"first":"{first}","second":"{second}"},
    "format":\{"sets_to_win":{sets_to_win},"has_short_sets":false,"has_advantage":true},
    "first_server":"first","points":[{points}]},"said":\{"all":[{remarks}]},
    "theories":[\{"at":0,"character":"born_winner","about":"first","announced":"{verdict}"}]}
    """
}

fn write_archive(matches: [Text]) {
  write_file(archive_file, `{"matches":[` + matches.join(",") + "]}")
}

const to_first = `{"winner":"first","ending":"untold"}`
const to_second = `{"winner":"second","ending":"untold"}`

test "a saved point keeps its meaning, even if it would now be refused" with scenarios {
  with_tool(() => {
    serve = `{"winner":"first","ending":{"winner":{"stroke":"serve"}},"shots":30}`
    record = `{"at":1,"fact":{"record":[{"category":"rally","value":30,"holder":"Ann",`
      + `"opponent":"Bob","match_number":1},null]}}`
    write_archive([saved_match("2026-06-06", "Ann", "Bob", serve, remarks: record)])

    said = run_command("", input: "points\nrecords\nfix 1 ann serve winner\nrecords\n").stdout
    expect said.lines()[3..] == [
      "  1. Ann won it with a serve (30 shots), at love-all.",
      "The record for the longest rally: 30 shots, won by Ann against Bob in match 1.",
      "Point 1 is now: Ann won it with a serve. [0-all in the first set: 15-love, Ann serving.]",
      "  IDA: Record withdrawn, for the longest rally: 30 shots, won by Ann against Bob in match 1.",
      "  IDA: That leaves no record for the longest rally.",
      "Nothing has been worth writing in the record book yet.",
    ]
  })
}

test "gaps are saved like points" with scenarios {
  with_tool(() => {
    _ = run_command("", input: "Ann v Bob\nset bob 7-5\ngame ann\n")
    expect run_command("", input: "score\n").stdout.lines().last()
      == "Sets, Bob first: 7-5. 1-0 to Ann in the second set. Bob to serve."
  })
}

test "an archive with an impossible set is left alone" with scenarios {
  with_tool(() => {
    _ = run_command("", input: "Ann v Bob\nset ann 6-3\n")
    damaged = read_file(archive_file)?.replace(`"second":3`, `"second":5`) else ""
    write_file(archive_file, damaged)
    refused = run_command("", input: "a\n")
    expect refused.exit_code == 1 and refused.stdout == ""
    expect refused.stderr.ends_with("a set with an impossible score\n")
    expect read_file(archive_file) == damaged
  })
}

test "a match that was saved before there were gaps can be finished by one" with scenarios {
  with_tool(() => {
    write_archive([saved_match("2026-06-06", "Ann", "Bob", points: "", sets_to_win: 1)])
    said = run_command("", input: "set ann 6-3\ngame bob\nBob v Ann\n").stdout.lines()
    expect said[2..4] == [
      "1. Ann won the set 6-3, unseen. [Game, set and match Ann: 6-3.]",
      "  MONTY: What did I tell you? Ann is a born winner. Put that in your spreadsheet, Ida.",
    ]
    expect said[17..20] == [
      "? This match is over. Start another, or ask for the \"report\".",
      "Match 2: Bob v Ann, best of 3 sets. Bob to serve.",
      "  IDA: Ann won the last one they finished, 6-3, in match 1.",
    ]
  })
}

test "a new name is there in the next run, and other matches keep theirs" with scenarios {
  with_tool(() => {
    write_archive([
      saved_match("2026-06-06", "Cy", "McEnroe", to_first),
      saved_match("2026-06-13", "Bob", "Mac", to_second),
      saved_match("2026-06-20", "Ann", "Mac", to_second),
    ])

    expect run_command("", input: "rename mac mcenroe\n").stdout.lines()[1..] == [
      "Match 3, 2026-06-20, Ann v Mac. [0-all in the first set: love-15, Ann serving.]",
      "Mac is now McEnroe in match 3. [0-all in the first set: love-15, Ann serving.]",
    ]
    expect run_command("", input: "matches\n").stdout.lines()[1..] == [
      "Match 3, 2026-06-20, Ann v McEnroe. [0-all in the first set: love-15, Ann serving.]",
      "Match 1, 2026-06-06, Cy v McEnroe. [0-all in the first set: 15-love, Cy serving.]",
      "Match 2, 2026-06-13, Bob v Mac. [0-all in the first set: love-15, Bob serving.]",
      "Match 3, 2026-06-20, Ann v McEnroe. [0-all in the first set: love-15, Ann serving.]",
    ]
  })
}

test "a finished match that's renamed counts toward the new rivalry" with scenarios {
  with_tool(() => {
    set = `{"winner":"first","ending":{"unseen_set":{"first":6,"second":3}}}`
    write_archive([saved_match("2026-06-06", "Anne", "Bob", set, sets_to_win: 1, verdict: "held")])
    expect run_command("", input: "rename Anne Ann\nBob v Ann\n").stdout.lines()[1..] == [
      "Match 1, 2026-06-06, Anne v Bob. [Anne beat Bob 6-3.]",
      "Anne is now Ann in match 1. [Ann beat Bob 6-3.]",
      "Type \"report\" for the Gazette's corrected edition.",
      "Match 2: Bob v Ann, best of 3 sets. Bob to serve.",
      "  IDA: Ann won the last one they finished, 6-3, in match 1.",
      "  MONTY: Bob is a person with a grudge. Bob has been replaying that last defeat in every supermarket queue since.",
      "  MONTY: I'll stake my blazer on it: Bob will win this match.",
    ]
  })
}

test "a saved player who's called Rename can play on, and be renamed" with scenarios {
  with_tool(() => {
    write_archive([saved_match("2026-06-06", "Bob", "Rename", to_first)])
    expect run_command("", input: "r\nrename rename Ren\n").stdout.lines()[2..] == [
      "2. Rename won the point. [15-all, Bob serving.]",
      "Rename is now Ren in match 1. [0-all in the first set: 15-all, Bob serving.]",
    ]
  })
}

test "a crash or a failing disk leaves a rename whole or undone" with scenarios {
  with_tool(() => {
    _ = run_command("", input: "Ann v Bob\na\n")
    check_all_or_nothing("", input: "rename ann Zoe\n", reads: [""])
  })
}
