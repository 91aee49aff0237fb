// Tells a command from a point.
import unicode
import ./phrase { is_gap, is_tennis_word, side_called }
import ./point { Players }
import ./score { Format, Side }
import ./words { after_words, words_of }

// A line that changes nothing, and why.
pub data Refusal { reason: Text }

pub fn refuse(reason: Str) -> Refusal { Refusal { reason } }

// The commands that are a single word.
pub table Request | meaning: Str {
  score           | "the whole score"
  points          | "list this match's points, with their numbers"
  odds            | "who's likely to win, if every point from here is a coin toss"
  undo            | "take back the last point"
  report          | "the newspaper report, which also comes out when the match ends"
  theories        | "Monty's theories about this match, and how they've fared"
  records         | "the record book"
  matches         | "list every match"
  help            | "this list"
  quit            | "leave the box"
}

pub type Command =
  | start(server: Text, receiver: Text, format: Format)
  | point(Text)
  | fix(number: Int, Text)
  | insert(number: Int, Text)
  | delete(number: Int)
  | open(number: Int)
  | rename(names: List<Text>)
  | request(Request)

pub fn help() -> List<Text> {
  rows: List<(Text, Text)> = [
    ("Ann v Bob", "start a match, with Ann serving first. It's best of 3, unless you add"),
    ("", "one set, best of 5, short sets or no-ad"),
    ("ann", "Ann won the point. So does \"a\""),
    ("ace, df", "an ace or a double fault, by the server"),
    ("bob backhand long", "Bob's error, so Ann's point. Name whoever hit the last shot"),
    ("ann lob, 14 shots", "Ann's winner, and the length of the rally"),
    ("game ann", "Ann won this game or tiebreak, and nobody saw how"),
    ("set ann 6-3", "Ann won this set by that score, and nobody saw how"),
    ("fix 12 bob winner", "correct point 12"),
    ("insert 12 ace", "add a forgotten point before point 12"),
    ("delete 12", "remove point 12"),
    ("open 2", "go back to match 2, to read it, correct it or finish it"),
    ("rename Anne Ann", "change a player's name in this match"),
  ]

  (rows + Request.all.map(request => ("{request.name}", "{request.meaning}"))).map(
    ((typed, meaning)) => "  {typed.pad_end(20)}{meaning}"
  )
}

fn is_versus(word: Str) -> Bool { word.lower_ascii() is "v" | "vs" | "versus" }

const numbered_commands: List<Text> = ["fix", "insert", "delete", "open"]

fn is_command_word(word: Str) -> Bool {
  Request.from_name(word) is not none
    or numbered_commands.has(word)
    or word == "rename"
    or is_versus(word)
}

fn read_name(word: Str) -> Text {
  [initial, ..] = word.char_list() else panic("a word isn't empty")
  if not unicode.is_letter(initial) { fail refuse("A name has to begin with a letter.") }
  if is_tennis_word(word) or is_command_word(unicode.name_key(word)) {
    fail refuse("\"{word}\" already means something here. Try a nickname.")
  }

  "{unicode.title_char(initial)}{word[initial.utf8_size()..]}"
}

fn check_different(name: Str, other: Str) {
  if unicode.name_key(name) == unicode.name_key(other) {
    fail refuse("The players need different names.")
  }
}

fn read_format(words: [Text]) -> Format {
  var format = Format {}, rest = words
  while not rest.is_empty() {
    match rest {
      ["one" | "1", ..] => {
        format.sets_to_win = 1
        rest = rest[1..]
      }
      ["best", "of", "1" | "one", ..] => {
        format.sets_to_win = 1
        rest = rest[3..]
      }
      ["best", "of", "3" | "three", ..] => {
        format.sets_to_win = 2
        rest = rest[3..]
      }
      ["best", "of", "5" | "five", ..] => {
        format.sets_to_win = 3
        rest = rest[3..]
      }
      ["no", "ad", ..] => {
        format.has_advantage = false
        rest = rest[2..]
      }
      ["no-ad", ..] => {
        format.has_advantage = false
        rest = rest[1..]
      }
      ["short", ..] => {
        format.has_short_sets = true
        rest = rest[1..]
      }
      ["set" | "sets", ..] => rest = rest[1..]
      else =>
        fail refuse("After the names, say one set, best of 3, best of 5, short sets or no-ad.")
    }
  }

  format
}

fn read_start(words: [Text]) -> Command {
  if words.size < 3 or not is_versus(words[1]) {
    fail refuse("Start a match with a one-word name for each player, as in \"Ann v Bob\".")
  }

  server = read_name(words[0])
  receiver = read_name(words[2])
  check_different(server, receiver)
  :start(server, receiver, read_format(words[3..].map(word => word.lower_ascii())))
}

// The player who's to be renamed, and the new name.
pub fn read_renaming(names: [Text], players: Players) -> (Side, Text) {
  advice = "Name a player in this match and then the new name, as in \"rename Anne Ann\"."
  [old_name, new_name] = names else fail refuse(advice)
  side = side_called(unicode.name_key(old_name), players) else fail refuse(advice)
  name = read_name(new_name)
  check_different(name, players.of(side.other()))
  (side, name)
}

fn read_numbered(verb: Str, after_verb: Str) -> Command {
  words = words_of(after_verb)
  number = words.first()?.to_int() else fail refuse("\"{verb}\" needs a number. Try \"help\".")
  rest = after_words(after_verb, words[..1])
  match verb {
    "fix" => :fix(number, rest)
    "insert" => :insert(number, rest)
    "delete" if words.size == 1 => :delete(number)
    "open" if words.size == 1 => :open(number)
    else => fail refuse("\"{verb}\" takes just a number.")
  }
}

// `players` are those of the open match. "game v" is a gap only if V is the initial of one of them.
pub fn read_command(line: Str, players: Players?) -> Command {
  words = words_of(line)
  verb = words.first()?.lower_ascii() else return :point(line)

  // "Rename v Bob" tries to start a match, and is refused for its first name.
  if verb == "rename" and not (words.size >= 3 and is_versus(words[1])) {
    return :rename(words[1..])
  }

  // A point's first word may be the initial V, in a correction too.
  is_correction = words is [_, number, _, ..] and verb is "fix" | "insert" and not is_versus(number)
  rest = if is_correction { words[3..] } else { words[1..] }
  if rest.any(word => is_versus(word)) {
    entry = if is_correction { after_words(line, words[..2]) } else { line }

    if not (players is some(pair) and is_gap(entry, pair)) { return read_start(words) }
  }

  if numbered_commands.has(verb) { return read_numbered(verb, after_words(line, words[..1])) }

  request = Request.from_name(verb) else return :point(line)
  if words.size > 1 { fail refuse("\"{verb}\" goes on a line by itself.") }
  :request(request)
}
