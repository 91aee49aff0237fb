// Reads lines from standard input, and prints what the commentary box says to each.
import cli
import file_changes { Snapshot }
import io
import json
import system
import time
import zone
import ./archive { Archive }
import ./booth { Booth }

// Keeps score of a tennis match, and commentates on it. Type "help" once it's running.
data Options {
  folder: cli.File?,  // where the matches are kept, if not in ./tennis
}

Options is cli.Cli { folder as "FOLDER" }

type Trouble = in_use | unreadable(Text) | changed | not_saved(Text)

fn load(file: Path, known: Snapshot) -> Archive {
  saved = known.bytes else return Archive {}
  archive = json.decode_saved<Archive>(saved) catch e { fail Trouble.unreadable("{e}") }
  if archive.matches.find_where(each => each.card.first_impossible() is not none) is some(index) {
    fail Trouble.unreadable("match {index + 1} has a set with an impossible score")
  }

  // The last run may have stopped before its save was safe from a power cut.
  io.sync_parent(file)
  archive
}

fn print_lines(lines: [Text]) {
  for line in lines { Console.print(line) }
}

// `known` is what the file held when this copy last read or saved it. The folder's lock doesn't
// stop anyone from moving the folder or replacing the file, so anything else there may be their
// matches.
fn save(file: Path, edit known: Snapshot, contents: [u8]) {
  claim never uses files except [Snapshot.replace_if_unchanged]
  claim before Snapshot.replace_if_unchanged(expected, _, _, _) {
    expected.bytes is none or expected.bytes == old known.bytes
  }

  claim if succeeds { known.bytes == contents }
  claim if succeeds {
    any Snapshot.replace_if_unchanged(_, path, data, _) returned _ {
      path == file and data == contents
    }
  }

  known.replace_if_unchanged(file, contents) catch io.Error { reason: :changed, .. } {
    // A file that has gone is written again.
    Snapshot { bytes: none }.replace_if_unchanged(file, contents)
  }

  known = Snapshot { bytes: copy contents }
}

// A change is saved before it's acknowledged: there's no answer to print until it has been.
fn answer(
  edit booth: Booth,
  line: [u8],
  today: time.Date,
  file: Path,
  edit known: Snapshot,
) -> List<Text> {
  claim never uses Console
  claim if succeeds {
    identical(booth.archive, old booth.archive) or any save(path, _, contents) returned _ {
      path == file and contents == json.encode(booth.archive)
    }
  }

  reply = booth.respond(line, today)
  if reply.needs_saving {
    save(file, edit known, json.encode(booth.archive)) catch e {
      fail if e.reason is :changed { Trouble.changed } else { Trouble.not_saved("{e}") }
    }
  }

  reply.lines
}

fn run(folder: Path) {
  // The box hears lines, and the archive is written, only by way of `answer`.
  claim never uses Booth.respond except [answer]
  claim never uses Snapshot.replace_if_unchanged except [answer]
  claim never uses io.save

  local = zone.local(system.time_zone())
  io.make_folders(folder)
  _lock = io.lock("{folder}/", 0s) catch io.Error { reason: :busy, .. } { fail Trouble.in_use }

  file: Path = "{folder}/matches.json"
  var known = file_changes.snapshot(file)
  var booth = Booth(load(file, known)), input = io.stdin()
  print_lines(booth.greeting())
  while not booth.is_closed {
    line = input.read_line() else break
    print_lines(answer(edit booth, line, local.to_local(Clock.now()).date, file, edit known))
  }
}

fn main() -> u8 {
  options = cli.read<Options>("commentary") catch e { return cli.report(e) }
  folder: Path = if options.folder is some(named) { named.path() } else { "tennis" }
  run(folder) catch e {
    message: Text = match e {
      Trouble(:in_use) => "another commentary box is using these matches"
      Trouble(:unreadable(why)) => "matches.json can't be read, and was left alone: {why}"
      Trouble(:changed) =>
        "the archive has changed, so it was left alone and the last line wasn't saved"
      Trouble(:not_saved(why)) => "the last line may not have been saved: {why}"
      io.Error(error) => "{error}"
      zone.UnknownZone(error) => "{error}"
    }

    return io.report(1, "commentary: {system.unquoted_line(message)}")
  }

  0
}
