// What the tests of a whole conversation share.
import time
import ./archive { Archive }
import ./booth { Booth }

pub const today = time.Date { year: 2027, month: 1, day: 8 }

// Types lines that are separated by semicolons, and returns all that's said in answer.
pub fn say(edit booth: Booth, lines: Str) -> List<Text> {
  var said = List<Text>()
  for line in lines.split(';') { said.append(booth.respond(line, today).lines) }
  said
}

pub fn booth_after(lines: Str) -> Booth {
  var booth = Booth(Archive {})
  _ = say(edit booth, lines)
  booth
}

// The answer to the last line, after the earlier ones.
pub fn answer(earlier: Str, last: Str) -> List<Text> {
  var booth = booth_after(earlier)
  say(edit booth, last)
}

// Points that are written as a for Ann's and b for Bob's, as lines for `say`.
pub fn points(letters: Str) -> Text { letters.char_list().map(letter => "{letter};").join("") }
