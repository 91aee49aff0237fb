// Reads a gap: "game ann" or "set ann 6-3", with nothing else in the line.
part of phrase

fn looks_like_score(word: Str) -> Bool { word.bytes.all(byte => byte.is_digit() or byte == '-') }

// Who wins the gap, if these words are one. A set's score may still be missing or impossible.
fn gap_winner(words: [Text], players: Players) -> Side? {
  name = match words {
    ["game" | "set", name] => name
    ["set", name, score] if looks_like_score(score) => name
    else => return none
  }

  side_called(name, players) else side_with_initial(name, players)
}

pub fn is_gap(line: Str, players: Players) -> Bool {
  gap_winner(gap_words(line), players) is not none
}

fn read_games(score: Str, winner: Side) -> Pair? {
  (won, lost) = score.cut('-')
  own = try Size.of(try won.parse_digits(10))
  others = try Size.of(try (try lost).parse_digits(10))
  if winner is :first {
    Pair { first: own, second: others }
  } else {
    Pair { first: others, second: own }
  }
}

// Returns none for a line that isn't a gap.
pub fn read_gap(line: Str, players: Players) -> Point? {
  words = gap_words(line)
  winner = try gap_winner(words, players)
  if words[0] == "game" { return Point { winner, ending: :unseen_game } }

  [_, _, score] = words else fail Unclear.bad_set_score
  Point { winner, ending: :unseen_set(read_games(score, winner) else fail Unclear.bad_set_score) }
}
