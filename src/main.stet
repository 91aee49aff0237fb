// Reads lines from standard input, and prints what the commentary box says to each.
import cli
import io
import json
import system
import time
import zone
import ./archive { Archive }
import ./booth { Booth }

// Keeps score of a tennis match, and commentates on it. Type "help" once it's running.
data Options {
  folder: cli.File?,  // where the matches are kept, if not in ./tennis
}

Options is cli.Cli { folder as "FOLDER" }

type Trouble = in_use | unreadable(Text) | not_saved(Text)

fn load(file: Path) -> Archive {
  saved = io.read(file) catch io.Error { reason: :missing, .. } { return Archive {} }
  archive = json.decode_saved<Archive>(saved) catch e { fail Trouble.unreadable("{e}") }
  if archive.matches.find_where(each => each.card.first_impossible() is not none) is some(index) {
    fail Trouble.unreadable("match {index + 1} has a set with an impossible score")
  }

  // The last run may have stopped before its save was safe from a power cut.
  io.sync_parent(file)
  archive
}

fn print_lines(lines: [Text]) {
  for line in lines { Console.print(line) }
}

// A point is saved before it's acknowledged: there's no answer to print until it has been.
fn answer(edit booth: Booth, line: [u8], today: time.Date, file: Path) -> List<Text> {
  claim never uses Console
  claim if succeeds {
    identical(booth.archive, old booth.archive) or any io.save(path, contents) returned _ {
      path == file and contents == json.encode(booth.archive)
    }
  }

  reply = booth.respond(line, today)
  if reply.needs_saving {
    io.save(file, json.encode(booth.archive)) catch e { fail Trouble.not_saved("{e}") }
  }

  reply.lines
}

fn run(folder: Path) {
  // The box hears lines, and the archive is written, only by way of `answer`.
  claim never uses Booth.respond except [answer]
  claim never uses io.save except [answer]

  local = zone.local(system.time_zone())
  io.make_folders(folder)
  _lock = io.lock("{folder}/", 0s) catch io.Error { reason: :busy, .. } { fail Trouble.in_use }

  file: Path = "{folder}/matches.json"
  var booth = Booth(load(file)), input = io.stdin()
  print_lines(booth.greeting())
  while not booth.is_closed {
    line = input.read_line() else break
    print_lines(answer(edit booth, line, local.to_local(Clock.now()).date, file))
  }
}

fn main() -> u8 {
  options = cli.read<Options>("commentary") catch e { return cli.report(e) }
  folder: Path = if options.folder is some(named) { named.path() } else { "tennis" }
  run(folder) catch e {
    message: Text = match e {
      Trouble(:in_use) => "another commentary box is using these matches"
      Trouble(:unreadable(why)) => "matches.json can't be read, and was left alone: {why}"
      Trouble(:not_saved(why)) => "the last line may not have been saved: {why}"
      io.Error(error) => "{error}"
      zone.UnknownZone(error) => "{error}"
    }

    return io.report(1, "commentary: {system.unquoted_line(message)}")
  }

  0
}
