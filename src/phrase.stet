// Reads a point from a few words, such as "bob backhand into the net". The player who's named hit
// the last shot. A line is refused if the words that we know could mean either player's point.
// Other words are passed over, so a line can still be misread, as "bob watches a winner" is.
part phrase_gaps, phrase_players

import unicode
import ./point { Ending, Miss, Players, Point, RallyLength, Shot, Stroke, Wing }
import ./score { Pair, Prize, Side }
import ./words { Word, gap_words, point_words, without_possessive }

pub table Unclear | advice: Str {
  no_player       | "Name the player who hit the last shot, as in \"ann backhand out\"."
  both_players    | "Name only the player who hit the last shot."
  no_outcome      | "Was that a winner or an error? Add one of those words."
  mixed           | "That could be read two ways. Say just how the last shot ended."
  bad_number      | "Give a rally's length as in \"12 shots\", and leave the score to us."
  not_a_point     | "A let or a single fault isn't a point. Two faults are \"df\"."
  bad_set_score   | "Give a score that this set can still end on, with the winner's games first."
  not_one_point   | "For play that nobody saw, type \"game ann\" or \"set ann 6-3\"."
}

type Meaning =
  | wins
  | loses
  | ace
  | double_fault
  | winner
  | error(Miss?)
  | maybe_miss(Miss)  // depending on where it stands
  | wing(Wing)
  | stroke(Stroke)
  | replayed
  | doubtful  // a word that can turn the rest of the line around
  | filler

table meaning_of(words: Str) -> Meaning? {
  "wins" or "won" or "win" or "beats"          => :wins
  "loses" or "lost"                            => :loses
  "ace" or "aces" or "ace wide" or "ace out wide" => :ace
  "df" or "double fault" or "double faults" or "double faulted" => :double_fault
  "winner" or "unreturned" or "putaway"        => :winner
  "error" or "ue" or "miss" or "misses" or "missed" or "shank" => :error(none)
  "shanks" or "whiff" or "whiffs" or "mishit" or "mishits" or "unforced" => :error(none)
  "nets" or "netted"                           => :error(:net)
  "net"                                        => :maybe_miss(:net)
  "long"                                       => :maybe_miss(:long)
  "wide" or "out wide"                         => :maybe_miss(:wide)
  "out"                                        => :maybe_miss(:out)
  "forehand" or "fh"                           => :wing(:forehand)
  "backhand" or "bh"                           => :wing(:backhand)
  "serve" or "serves" or "served" or "service" => :stroke(:serve)
  "return" or "returns" or "return of serve" or "service return" => :stroke(:service_return)
  "volley" or "volleys" or "serve and volley" or "drop volley" => :stroke(:volley)
  "smash" or "smashes" or "overhead"           => :stroke(:smash)
  "lob" or "lobs"                              => :stroke(:lob)
  "drop" or "dropshot" or "dropper"            => :stroke(:drop_shot)
  "pass" or "passes" or "passing"              => :stroke(:passing_shot)
  "let" or "fault"                             => :replayed
  "not" or "no" or "never" or "almost" or "nearly" or "but" => :doubtful
  "forced" or "forces" or "draws" or "opponent" or "leaves" => :doubtful
  "a" or "an" or "the" or "it" or "in" or "into" or "to" or "on" or "of" => :filler
  "with" or "and" or "after" or "by" or "for" or "past" or "over" => :filler
  "hit" or "hits" or "puts" or "point" or "shot" or "shots" or "rally" => :filler
  "down the line" or "crosscourt" or "cross court" => :filler
  "long rally" or "long point" or "at net" or "at the net" or "net cord" => :filler
  "over the net" or "off the net" or "inside-out" => :filler
  else                                         => none
}

const longest_phrase = 3

// Makes one word of each "inside out". Unlike the other set phrases, it can't be looked up across
// punctuation or a name, since "from inside, out" is a miss.
fn join_inside_out(words: [Word]) -> List<Word> {
  var joined = List<Word>()
  for word in words {
    if word.text == "out"
        and joined.last() is some(Word { text, ends_clause: false, is_name: false, .. })
        and unicode.split_where(text, unicode.is_punctuation_or_symbol).last() == "inside" {
      joined[joined.size - 1] = Word { ..word, text: "{text}-out" }
    } else {
      joined.push(word)
    }
  }

  joined
}

// Whether a player with this name would be mistaken for a part of a point.
pub fn is_tennis_word(name: Str) -> Bool {
  meaning_of(unicode.name_key(name).replace("-", " ")) is some(meaning) and meaning is not :filler
}

fn is_shot_name(word: Str) -> Bool { meaning_of(word) is some(:wing(_) | :stroke(_)) }

// Whether a "net" after these words can be where the ball went.
fn leads_into_net(words: [Word]) -> Bool {
  if words.last() is some(last) and last.is_name { return true }
  match words.last_items(2).map(word => word.text) {
    [.., "in" | "into"] | ["in" | "into", "the"] => true
    [name, "shot"] | [.., name] => is_shot_name(name)
    [] => false
  }
}

fn begins_with_length(words: [Word]) -> Bool {
  words is [count, unit, ..] and count.text.to_int() is not none and unit.text == "shots"
}

// Whether this is a "net", "long", "wide" or "out" that says that the shot missed.
fn says_miss(words: [Word], at: Int) -> Bool {
  some(:maybe_miss(miss)) = meaning_of(words[at].text) else return false
  (words[at].ends_clause or begins_with_length(words[at + 1..]))
    and (miss is not :net or leads_into_net(words[..at]))
}

// Cuts a point's words into those that `meaning_of` looks up, and marks the misses among them.
fn tennis_words(words: [Word]) -> List<Word> {
  var parts = join_inside_out(words.flat_map(word => word.cut_at_hyphens()))
  for at in 0..parts.size { parts[at].is_miss = says_miss(parts, at) }
  parts
}

// What a line says about its last shot, whoever hit it.
type Reading {
  meanings: List<Meaning> = [],
  shots: RallyLength? = none,
  has_unknown_words: Bool = false,
  may_be_turn: Bool = false,  // whether it may only say whose turn it is
}

// Whether a number counts shots. After "rally" it may instead begin a score or a time, as in
// "long rally, 30-all" or "rally of 45 seconds".
fn counts_shots(words: [Word], at: Int) -> Bool {
  next = if words[at].ends_clause { none } else { words.get(at + 1)?.text }
  if next is some("shot" | "shots" | "strokes") { return true }
  match words[..at].last_items(2).map(word => word.text) {
    [.., "rally"] => next is none
    ["rally", "of"] => next.map(word => meaning_of(word) is not none) else true
    else => false
  }
}

fn rally_length(words: [Word], at: Int) -> RallyLength {
  if not counts_shots(words, at) { fail Unclear.bad_number }
  RallyLength.of(words[at].text.to_int() else fail Unclear.bad_number) else fail Unclear.bad_number
}

// The longest known phrase that the words begin with, and how many words it has.
fn leading_phrase(words: [Text]) -> (Meaning, Int)? {
  for size in reverse 1..=min(longest_phrase, words.size) {
    if meaning_of(words[..size].join(" ")) is some(meaning) { return (meaning, size) }
  }

  none
}

// Whether a line may only say whose turn it is, as "ann serves" and "bob to return" do. A name
// between "to" and "return" parts them, as in "point to bob, return".
fn may_be_turn(words: [Word], meanings: [Meaning]) -> Bool {
  if meanings.any(meaning => meaning is :wins | :winner) { return false }
  for at in 1..words.size {
    if words[at].text == "return" and words[at - 1].text == "to" and not words[at - 1].is_name {
      return true
    }
  }

  meanings.has(:stroke(:serve))
}

fn read_words(words: [Word]) -> Reading {
  unnamed = words.filter(word => not word.is_name)
  texts: List<Text> = unnamed.map(word => word.text)
  var reading = Reading {}, at = 0
  while at < texts.size {
    // A miss doesn't begin a set phrase: "long, rally of 12" isn't a "long rally".
    end = if unnamed[at].is_miss { at + 1 } else { texts.size }
    if leading_phrase(texts[at..end]) is some((meaning, size)) {
      at += size
      match meaning {
        :maybe_miss(miss) if unnamed[at - 1].is_miss => reading.meanings.push_unique(:error(miss))
        :maybe_miss(_) => reading.has_unknown_words = true
        else => reading.meanings.push_unique(meaning)
      }

      continue
    }

    if texts[at].bytes.any(byte => byte.is_digit()) {
      if reading.shots is not none { fail Unclear.bad_number }
      reading.shots = rally_length(unnamed, at)
    } else if texts[at].ends_with("n't") or texts[at].ends_with("n’t") {
      reading.meanings.push(:doubtful)
    } else {
      reading.has_unknown_words = true
    }

    at += 1
  }

  if reading.meanings.has(:replayed) { fail Unclear.not_a_point }
  reading.may_be_turn = may_be_turn(words, reading.meanings)
  reading
}

fn Reading.is_ace_or_double_fault(self) -> Bool {
  @meanings.has(:ace) or @meanings.has(:double_fault)
}

// An ace or a double fault needs no name, since it's the server's. But an unknown word beside it
// may be a misspelled one.
fn Reading.implied_hitter(self, server: Side) -> Side {
  if not @is_ace_or_double_fault() or @has_unknown_words { fail Unclear.no_player }
  server
}

fn Reading.shot(self) -> Shot {
  wings = Wing.all.filter(wing => @meanings.has(:wing(wing)))
  strokes = Stroke.all.filter(stroke => @meanings.has(:stroke(stroke)))
  if wings.size > 1 or strokes.size > 1 { fail Unclear.mixed }
  Shot { wing: wings.first(), stroke: strokes.first() }
}

// Whether the last shot won the point for the player who hit it.
fn Reading.is_success(self) -> Bool {
  is_good = @meanings.any(meaning => meaning is :wins | :winner | :ace)
  is_bad = @meanings.any(meaning => meaning is :loses | :error(_) | :double_fault)
  if (is_good and is_bad) or @meanings.has(:doubtful) { fail Unclear.mixed }

  // "ann volley" is Ann's point, but "ann fluffs volley" isn't.
  if not is_good and not is_bad and @has_unknown_words { fail Unclear.no_outcome }
  not is_bad
}

fn Reading.ending(self) -> Ending {
  claim every winner: Side {
    if succeeds {
      Point { winner, ending: result, shots: @shots }.has_possible_length()
    }
  }

  // "bob loses to a drop shot" says who lost, and not whose shot it was.
  is_mistake = @meanings.any(meaning => meaning is :error(_) | :double_fault)
  if not @is_success() and not is_mistake { return :untold }

  shot = @shot()
  if @is_ace_or_double_fault() {
    is_serve = shot.stroke is none | some(:serve) and shot.wing is none and @shots is none | some(1)
    if not is_serve { fail Unclear.mixed }
    return if @is_success() { :ace } else { :double_fault }
  }

  if shot.stroke is some(:serve | :service_return) and @shots is some(shots) and shots > 2 {
    fail Unclear.mixed
  }

  if @is_success() {
    if @may_be_turn { fail Unclear.no_outcome }
    return if shot != Shot {} or @meanings.has(:winner) { :winner(shot) } else { :untold }
  }

  if shot.stroke is some(:serve) { fail Unclear.not_a_point }
  :error(shot, Miss.all.first_where(miss => @meanings.has(:error(miss))))
}

// Each step can refuse the line, so their order decides which advice it gets.
pub fn read_point(line: Str, players: Players, server: Side) -> Point {
  claim if succeeds { result.has_possible_length() }

  var words = point_words(line)
  named = mark_hitter(edit words, players)
  check_turning_words(words, players)
  reading = read_words(tennis_words(words))
  hitter = named else reading.implied_hitter(server)
  check_not_mentioned(hitter.other(), words, players)
  is_success = reading.is_success()
  check_outcome(is_success, words, players)
  Point {
    winner: if is_success { hitter } else { hitter.other() },
    ending: reading.ending(),
    shots: reading.shots,
    note: if reading.has_unknown_words { "{line.trim()}" } else { none },
  }
}

// Whether a line says that its point wins the game or the set, when it only wins this prize.
pub fn overstates(line: Str, prize: Prize) -> Bool {
  // "the game's first point" isn't the game.
  words = point_words(line).flat_map(word => {
    if word.is_possessive() { [word] } else { word.cut_at_punctuation() }
  })

  for at in 0..words.size {
    match words[at..].first_items(3).map(word => word.text) {
      ["wins" | "won", "the", "game"] if not prize.ends_game() => return true
      ["wins" | "won", "the", "set"] if not prize.ends_set() => return true
      else => {}
    }
  }

  false
}
