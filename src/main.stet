// Reads lines from standard input, and prints what the commentary box says to each.
import cli
import io
import json
import system
import zone
import ./archive { Archive }
import ./booth { Booth }

// Keeps score of a tennis match, and commentates on it. Type "help" once it's running.
data Options {
  folder: cli.File?,  // where the matches are kept, if not in ./tennis
}

Options is cli.Cli { folder as "FOLDER" }

type Trouble = in_use | unreadable(Text) | not_saved(Text)

fn load(file: Path) -> Archive {
  saved = io.read(file) catch io.Error { reason: :missing, .. } { return Archive {} }
  json.decode_saved<Archive>(saved) catch e { fail Trouble.unreadable("{e}") }
}

fn print_lines(lines: [Text]) {
  for line in lines { Console.print(line) }
}

fn run(folder: Path) {
  local = zone.local(system.time_zone())
  io.make_folders(folder)
  _lock = io.lock("{folder}/", 0s) catch io.Error { reason: :busy, .. } { fail Trouble.in_use }

  file: Path = "{folder}/matches.json"
  var booth = Booth(load(file)), input = io.stdin()
  print_lines(booth.greeting())
  while not booth.is_closed {
    line = input.read_line() else break
    reply = booth.respond(line, local.to_local(Clock.now()).date)

    // A point is saved before it's acknowledged.
    if reply.needs_saving {
      io.save(file, json.encode(booth.archive)) catch e { fail Trouble.not_saved("{e}") }
    }

    print_lines(reply.lines)
  }
}

fn main() -> u8 {
  options = cli.read<Options>("commentary") catch e { return cli.report(e) }
  folder: Path = if options.folder is some(named) { named.path() } else { "tennis" }
  run(folder) catch e {
    message: Text = match e {
      Trouble(:in_use) => "another commentary box is using these matches"
      Trouble(:unreadable(why)) => "matches.json can't be read, and was left alone: {why}"
      Trouble(:not_saved(why)) => "the last line may not have been saved: {why}"
      io.Error(error) => "{error}"
      zone.UnknownZone(error) => "{error}"
    }

    return io.report(1, "commentary: {system.unquoted_line(message)}")
  }

  0
}
