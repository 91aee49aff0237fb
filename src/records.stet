// The record book. It's never saved, and is always worked out again from the scorecards.

// Anything less than `least` is too ordinary to go in the book.
pub table Category | title: Str                          | least: Int {
  rally            | "the longest rally"                 | 8
  point_run        | "the most points in a row"          | 6
  game_run         | "the most games in a row"           | 4
  long_game        | "the longest game"                  | 12
  aces             | "the most aces in a match"          | 3
  double_faults    | "the most double faults in a match" | 3
}

pub data Mark { category: Category, value: Int, holder: Text, opponent: Text, match_number: Int }

pub fn Mark.feat(self) -> Text {
  match @category {
    :rally => "{@value} shots, won by {@holder}"
    :long_game => "{@value} points, won by {@holder}"
    :point_run | :game_run | :aces | :double_faults => "{@value}, by {@holder}"
  }
}

pub fn Mark.text(self) -> Text { "{@feat()} against {@opponent} in match {@match_number}" }

// A player's change of name in one match.
pub data Renaming { match_number: Int, from: Text, to: Text }

// Nobody else in the match has the new name. Exchanging the two keeps different marks different.
fn Renaming.of(self, name: Str) -> Text {
  if name == @from { @to } else if name == @to { @from } else { name }
}

pub fn Mark.renamed(self, renaming: Renaming) -> Mark {
  if @match_number != renaming.match_number { return self }
  Mark { ..self, holder: renaming.of(@holder), opponent: renaming.of(@opponent) }
}

// A streak sets a mark each time it grows. `began` is the same for all of those.
pub data Entry { mark: Mark, began: Int }

pub fn Entry.is_same_feat(self, other: Entry) -> Bool {
  @began == other.began and Mark { ..@mark, value: other.mark.value } == other.mark
}

// Every record that was ever set, oldest first.
pub type Book { pub readonly entries: List<Entry> = [] }
  // Each record beat all that came before it. A tie stays with whoever got there first.
  claim every later, entry in @entries {
    every earlier in @entries[..later] {
      if earlier.mark.category == entry.mark.category { earlier.mark.value < entry.mark.value }
    }
  }

pub fn Book.new() -> Book { Book {} }

pub fn Book.best(self, category: Category) -> Mark? {
  claim (result is none) == @entries.all(entry => entry.mark.category != category)
  claim if result is some(best) {
    best.category == category
      and @entries.any(entry => entry.mark == best)
      and every entry in @entries {
        if entry.mark.category == category { entry.mark.value <= best.value }
      }
  }

  @entries.last_where(entry => entry.mark.category == category)?.mark
}

// Returns whether it's a record.
pub fn Book.offer(edit self, entry: Entry) -> Bool {
  claim result
    == (entry.mark.value >= entry.mark.category.least and every held in old @entries {
      if held.mark.category == entry.mark.category { held.mark.value < entry.mark.value }
    })

  claim @entries == if result { old @entries + [entry] } else { old @entries }

  mark = entry.mark
  if mark.value < mark.category.least { return false }
  if @best(mark.category) is some(best) and best.value >= mark.value { return false }
  @entries.push(entry)
  true
}

// The record that stood before the best feat began.
pub fn Book.beaten(self, category: Category) -> Mark? {
  best = try @entries.last_where(entry => entry.mark.category == category)
  @entries.last_where(
    entry => entry.mark.category == category and not entry.is_same_feat(best)
  )?.mark
}

// The records in this book that were never set according to the other.
pub fn Book.missing_from(self, other: Book) -> List<Entry> {
  claim every entry in @entries {
    result.has(entry) == other.entries.all(kept => kept.mark != entry.mark)
  }

  @entries.filter(entry => not other.entries.any(kept => kept.mark == entry.mark))
}

pub fn Book.lines(self) -> List<Text> {
  marks = Category.all.filter_map(category => @best(category))
  if marks.is_empty() {
    return ["Nothing has been worth writing in the record book yet."]
  }

  marks.map(mark => "The record for {mark.category.title}: {mark.text()}.")
}
