// Finds the players in a line, and tells the one who hit the last shot from the other.
part of phrase

// The other player may be named at the end of a line after one of these, as in "ann passes bob".
const words_before_opponent: List<Text> = ["aces", "beats", "passes", "lobs", "past"]

// A player who's named after one of these is on the receiving end, as in "lob over bob".
const words_before_target: List<Text> = words_before_opponent + [
  "aced", "beat", "passed", "lobbed", "returns", "volleys", "smashes", "misses", "missed", "nets",
  "netted", "loses", "lost", "to", "at", "on", "off", "over", "under", "against", "through",
  "around", "behind", "beyond", "toward", "towards",
]

pub fn side_called(word: Str, players: Players) -> Side? {
  Side.all.first_where(side => unicode.name_key(players.of(side)) == word)
}

fn side_named(word: Str, players: Players) -> Side? {
  side_called(word, players) else side_called(without_possessive(word), players)
}

fn side_with_initial(word: Str, players: Players) -> Side? {
  if word.char_count() != 1 { return none }
  [side] =
    Side.all.filter(each => unicode.name_key(players.of(each)).starts_with(word)) else return none
  side
}

fn side_meant(word: Str, players: Players) -> Side? {
  side_named(word, players) else side_with_initial(word, players)
}

// Whether a player who's named after these words is given the point.
fn leads_to_winner(words: [Word]) -> Bool {
  words.last_items(2).map(word => word.text) is ["point" | "rally", "to" | "for"]
}

// Whether a player who's named after these words had something done to them.
fn leads_to_target(words: [Word]) -> Bool {
  for at, word in reverse words {
    if word.ends_clause or word.text is "by" | "from" | "for" { return false }
    if words_before_target.has(word.text) and not leads_to_winner(words[..=at]) { return true }
  }

  false
}

// Marks the names among the words, and returns whose shot they describe.
fn mark_hitter(edit words: List<Word>, players: Players) -> Side? {
  if words is [first, .., verb, last]
      and words_before_opponent.has(verb.text)
      and not verb.ends_clause
      and side_meant(last.text, players) is some(opponent)
      and side_meant(first.text, players) == opponent.other() {
    _ = words.pop()
  }

  named = words.filter_map(word => side_named(word.text, players))
  for edit word in words { word.is_name = side_named(word.text, players) is not none }
  if Side.all.all(side => named.has(side)) { fail Unclear.both_players }
  if named.is_empty() and side_with_initial(try words.first()?.text, players) is some(side) {
    words[0].is_name = true
    return side
  }

  // An initial at the end of a line doesn't name the hitter, but it too can be a target.
  at = words.find_where(word => word.is_name) else words.size - 1
  if side_meant(words[at].text, players) is not none and leads_to_target(words[..at]) {
    fail Unclear.no_player
  }

  named.first()
}

// Whether the named player is given the point, as in "point to ann" or "ann's point".
fn is_awarded(words: [Word]) -> Bool {
  at = words.find_where(word => word.is_name) else return false
  name = words[at]
  leads_to_winner(words[..at])
    or (words.get(at - 1)?.text == "point" and name.ends_clause)
    or (name.is_possessive() and words.get(at + 1)?.text == "point")
}

// Whether an "a" is just the article.
fn is_article(words: [Word], at: Int) -> Bool {
  if words[at].ends_clause { return false }

  following: List<Text> = words[at + 1..].first_items(longest_phrase).map(word => word.text)
  (meaning, _) = leading_phrase(following) else return true
  is_verb = following[0].ends_with("s") and not following[0].ends_with("ss")
  if is_verb { return false }
  if meaning is :filler { return true }

  // It begins a shot, which may be its own: "a winner, bob stranded" or "b lob, a forehand long".
  if at == 0 {
    return words.first_where(word => word.is_name or word.ends_clause)?.is_name == true
  }

  opens_with_initial = words[0].is_name and words[0].text.char_count() == 1
  not (opens_with_initial and words[at - 1].ends_clause)
}

// Whether a letter that's a player's initial can stand for them here.
fn can_be_initial(words: [Word], at: Int) -> Bool {
  if words.get(at - 1)?.text == "the" { return false }  // as in "down the T"
  words[at].text != "a" or not is_article(words, at)
}

// Whether this word only says who the hitter lost to, as in "b loses to a".
fn is_victor(words: [Word], at: Int) -> Bool {
  words[at].ends_clause
    and leads_to_target(words[..at])
    and words[..at].any(word => meaning_of(word.text) is some(:loses))
}

// Refuses a line that has the other player in it without being marked as a name: by an initial, by
// a part of their name, or with punctuation attached, as in "ann lob/bob misses".
fn check_not_mentioned(side: Side, words: [Word], players: Players) {
  name = unicode.name_key(players.of(side))
  name_parts = unicode.split_where(name, unicode.is_punctuation_or_symbol)
  parts = words.flat_map(word => word.cut_at_punctuation())
  for at, part in parts {
    is_player = (name_parts.has(part.text) and meaning_of(part.text) is none)
      or (side_with_initial(part.text, players) == side and can_be_initial(parts, at))
    if is_player and not part.is_name and not is_victor(parts, at) { fail Unclear.both_players }
  }
}

// Whether one of these is in the line, as in "he's" or "lob/he", and isn't a player's name.
fn has_word(words: [Word], wanted: [Text], players: Players) -> Bool {
  words
    .flat_map(word => word.cut_at_punctuation())
    .any(
      part => wanted.has(part.text) and not part.is_name and side_named(part.text, players) is none
    )
}

// Whether the shot may have been played against the named player, as in "bob is beaten by a lob".
fn may_be_passive(words: [Word], players: Players) -> Bool {
  name_at = words.find_where(word => word.is_name) else return false

  // An opening initial counts even if the name comes later, unless it's also a word.
  first = words[0].text
  opens_with_initial = first is not "a" | "i" and side_with_initial(first, players) is not none
  has_word(words[if opens_with_initial { 0 } else { name_at }..], ["by"], players)
}

// Refuses the words that can turn a line round, as in "ann lob, he misses".
fn check_turning_words(words: [Word], players: Players) {
  if has_word(words, ["he", "she", "they"], players) { fail Unclear.both_players }
  if has_word(words, ["cannot"], players) { fail Unclear.mixed }
}

// Refuses an outcome that may not be the named player's, going by where the name stands.
fn check_outcome(is_success: Bool, words: [Word], players: Players) {
  is_doubtful = if is_success { may_be_passive(words, players) } else { is_awarded(words) }
  if is_doubtful { fail Unclear.mixed }
}
