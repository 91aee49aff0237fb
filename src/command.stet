// Tells a command from a point or a gap.
import unicode
import ./phrase { is_gap, is_tennis_word, side_called }
import ./point { Players }
import ./score { Format, Side }
import ./words { after_words, words_of }

// A line that changes nothing, and why.
pub data Refusal { reason: Text }

pub fn refuse(reason: Str) -> Refusal { Refusal { reason } }

// The commands that are a single word, and leave the matches as they are.
pub type Request = score | points | odds | report | theories | records | matches | help | quit

// A correction as it was typed, with the number of the point or gap that it's about.
pub type Correction =
  | fix(number: Int, entry: Text)
  | insert(number: Int, entry: Text)
  | delete(number: Int)
  | undo

// An entry is a point or a gap, which can't be read until we know the score before it.
pub type Command =
  | start(server: Text, receiver: Text, format: Format)
  | enter(entry: Text)
  | correct(Correction)
  | open(number: Int)
  | rename(names: List<Text>)
  | request(Request)

pub fn help() -> List<Text> {
  rows: List<(Text, Text)> = [
    ("Ann v Bob", "start a match, with Ann serving first. It's best of 3, unless you add"),
    ("", "one set, best of 5, short sets or no-ad"),
    ("ann", "Ann won the point. So does \"a\""),
    ("ace, df", "an ace or a double fault, by the server"),
    ("bob backhand long", "Bob's error, so Ann's point. Name whoever hit the last shot"),
    ("ann lob, 14 shots", "Ann's winner, and the length of the rally"),
    ("game ann", "Ann won this game or tiebreak, and nobody saw how"),
    ("set ann 6-3", "Ann won this set by that score, and nobody saw how"),
    ("fix 12 bob winner", "correct point 12"),
    ("insert 12 ace", "add a forgotten point before point 12"),
    ("delete 12", "remove point 12"),
    ("open 2", "go back to match 2, to read it, correct it or finish it"),
    ("rename Anne Ann", "change a player's name in this match"),
    ("score", "the whole score"),
    ("points", "list this match's points, with their numbers"),
    ("odds", "who's likely to win, if every point from here is a coin toss"),
    ("undo", "take back the last point"),
    ("report", "the newspaper report, which also comes out when the match ends"),
    ("theories", "Monty's theories about this match, and how they've fared"),
    ("records", "the record book"),
    ("matches", "list every match"),
    ("help", "this list"),
    ("quit", "leave the box"),
  ]

  rows.map(((typed, meaning)) => "  {typed.pad_end(20)}{meaning}")
}

fn is_versus(word: Str) -> Bool { word.lower_ascii() is "v" | "vs" | "versus" }

fn is_command_word(word: Str) -> Bool {
  word is "fix" | "insert" | "delete" | "undo" | "open" | "rename"
    or Request.from_name(word) is not none
    or is_versus(word)
}

fn read_name(word: Str) -> Text {
  [initial, ..] = word.char_list() else panic("a word isn't empty")
  if not unicode.is_letter(initial) { fail refuse("A name has to begin with a letter.") }
  if is_tennis_word(word) or is_command_word(unicode.name_key(word)) {
    fail refuse("\"{word}\" already means something here. Try a nickname.")
  }

  "{unicode.title_char(initial)}{word[initial.utf8_size()..]}"
}

fn check_different(name: Str, other: Str) {
  if unicode.name_key(name) == unicode.name_key(other) {
    fail refuse("The players need different names.")
  }
}

fn read_format(words: [Text]) -> Format {
  var format = Format {}, rest = words
  while not rest.is_empty() {
    match rest {
      ["one" | "1", ..] => {
        format.sets_to_win = 1
        rest = rest[1..]
      }
      ["best", "of", "1" | "one", ..] => {
        format.sets_to_win = 1
        rest = rest[3..]
      }
      ["best", "of", "3" | "three", ..] => {
        format.sets_to_win = 2
        rest = rest[3..]
      }
      ["best", "of", "5" | "five", ..] => {
        format.sets_to_win = 3
        rest = rest[3..]
      }
      ["no", "ad", ..] => {
        format.has_advantage = false
        rest = rest[2..]
      }
      ["no-ad", ..] => {
        format.has_advantage = false
        rest = rest[1..]
      }
      ["short", ..] => {
        format.has_short_sets = true
        rest = rest[1..]
      }
      ["set" | "sets", ..] => rest = rest[1..]
      else =>
        fail refuse("After the names, say one set, best of 3, best of 5, short sets or no-ad.")
    }
  }

  format
}

fn read_start(words: [Text]) -> Command {
  if words.size < 3 or not is_versus(words[1]) {
    fail refuse("Start a match with a one-word name for each player, as in \"Ann v Bob\".")
  }

  server = read_name(words[0])
  receiver = read_name(words[2])
  check_different(server, receiver)
  :start(server, receiver, read_format(words[3..].map(word => word.lower_ascii())))
}

// The player who's to be renamed, and the new name.
pub fn read_renaming(names: [Text], players: Players) -> (Side, Text) {
  advice = "Name a player in this match and then the new name, as in \"rename Anne Ann\"."
  [old_name, new_name] = names else fail refuse(advice)
  side = side_called(unicode.name_key(old_name), players) else fail refuse(advice)
  name = read_name(new_name)
  check_different(name, players.of(side.other()))
  (side, name)
}

fn read_number(verb: Str, operands: [Text]) -> Int {
  operands.first()?.to_int() else fail refuse("\"{verb}\" needs a number. Try \"help\".")
}

fn read_lone_number(verb: Str, operands: [Text]) -> Int {
  number = read_number(verb, operands)
  if operands.size > 1 { fail refuse("\"{verb}\" takes just a number.") }
  number
}

fn alone(command: Command, verb: Str, operands: [Text]) -> Command {
  if not operands.is_empty() { fail refuse("\"{verb}\" goes on a line by itself.") }
  command
}

// Whether a line tries to start a match, even one that's then refused, as "Rename v Bob" is. A "v"
// after the first word says so, unless it's a name in a rename, the initial that begins a
// correction's entry, as in "fix 3 v lob", or the initial in a gap, as in "game v".
fn tries_to_start(verb: Str, operands: [Text], entry: Str, players: Players?) -> Bool {
  last_versus = operands.find_last_where(word => is_versus(word)) else return false
  match verb {
    "rename" => is_versus(operands[0]) and operands.size > 1
    "fix" | "insert" if is_versus(operands[0]) => true
    "fix" | "insert" if last_versus == 1 => false
    else => not (players is some(pair) and is_gap(entry, pair))
  }
}

// `players` are those of the open match.
pub fn read_command(line: Str, players: Players?) -> Command {
  words = words_of(line)
  verb = words.first()?.lower_ascii() else return :enter(line)
  operands = words[1..]

  // The part of the line that would give a point or a gap.
  entry = if verb is "fix" | "insert" { after_words(line, words.first_items(2)) } else { line }
  if tries_to_start(verb, operands, entry, players) { return read_start(words) }

  match verb {
    "fix" => :correct(:fix(read_number(verb, operands), entry))
    "insert" => :correct(:insert(read_number(verb, operands), entry))
    "delete" => :correct(:delete(read_lone_number(verb, operands)))
    "undo" => alone(:correct(:undo), verb, operands)
    "open" => :open(read_lone_number(verb, operands))
    "rename" => :rename(operands)
    _ if Request.from_name(verb) is some(request) => alone(:request(request), verb, operands)
    else => :enter(entry)
  }
}
