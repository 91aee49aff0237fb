// Cuts a line into words. Which cut to use depends on what's being looked for:
//
//   words_of            a command, a new name or a note, as it was typed
//   gap_words           a gap, which has only spaces between its words
//   point_words         the names in a point, which may have punctuation in them, as "Mary-Jo" does
//   cut_at_hyphens      then the point's tennis words, as in "drop-shot"
//   cut_at_punctuation  or a word that gets the point refused, however it's attached, as in "lob/he"
//
// All but the first ignore case.
import unicode

pub data Word {
  text: Text,
  ends_clause: Bool,      // whether it ends the line, or comes just before punctuation
  is_name: Bool = false,  // or an initial
  is_miss: Bool = false,
}

fn is_separator(c: Char) -> Bool { c is ',' | '.' | ';' | ':' | '!' | '?' | '(' | ')' }

fn is_between_words(c: Char) -> Bool { c.is_space() or is_separator(c) }

// Cuts at spaces, and at the punctuation that ends a clause.
pub fn words_of(line: Str) -> List<Text> {
  unicode.split_where(line, is_between_words)
    .filter(word => not word.is_empty())
    .map(word => "{word}")
}

fn after_word(line: Str, word: Str) -> Str {
  line.cut_text(word).1 else panic("the word came from this line")
}

// The rest of a line that begins with these words, from its next word on. So after "fix" and "3",
// "fix 3: ann lob!" leaves "ann lob!".
pub fn after_words(line: Str, words: [Text]) -> Str {
  var rest = line
  for word in words { rest = after_word(rest, word) }
  unicode.split_prefix_where(rest, is_between_words).1
}

pub fn gap_words(line: Str) -> List<Text> {
  unicode
    .split_where(line, c => c.is_space())
    .filter(word => not word.is_empty())
    .map(word => unicode.name_key(word))
}

// Cuts where `words_of` does, and notes where the clauses end.
pub fn point_words(line: Str) -> List<Word> {
  var words = List<Word>(), rest = line
  for word in words_of(line) {
    rest = after_word(rest, word)
    ends_clause = match rest.chars.first_where(c => not c.is_space()) {
      none | some('–' | '—' | '…') => true
      some(next) => is_separator(next)
    }

    words.push(Word { text: unicode.name_key(word), ends_clause })
  }

  words
}

fn Word.cut_where(self, is_break: fn(Char) -> Bool) -> List<Word> {
  parts = unicode.split_where(@text, is_break)
  List
    .filled_by(parts.size, at => Word {
      text: parts[at],
      ends_clause: @ends_clause and at == parts.size - 1,
      is_name: @is_name,
    })
    .filter(part => part.text != "")
}

pub fn Word.cut_at_hyphens(self) -> List<Word> { @cut_where(c => c == '-') }

// A final "'s" is dropped, so that it can't be taken for an initial.
pub fn Word.cut_at_punctuation(self) -> List<Word> {
  bare = Word { ..self, text: without_possessive(@text) }
  bare.cut_where(unicode.is_punctuation_or_symbol)
}

pub fn without_possessive(word: Str) -> Str { word.trim_suffix("'s").trim_suffix("’s") }

pub fn Word.is_possessive(self) -> Bool { without_possessive(@text) != @text }
