// Reads lines from standard input, and prints what the commentary box says to each.
import io
import system
import zone
import ./booth { Booth }

fn print_lines(lines: [Text]) {
  for line in lines { Console.print(line) }
}

fn main() {
  local = zone.local(system.time_zone())
  var booth = Booth(), input = io.stdin()
  print_lines(booth.greeting())
  while not booth.is_closed {
    line = input.read_line() else break
    print_lines(booth.respond(line, local.to_local(Clock.now()).date))
  }
}
