fn texts(words: [Word]) -> List<Text> { words.map(word => word.text) }

test "each way to cut a line" {
  line = "Ann's drop-shot/lob, out!"
  expect words_of(line) == ["Ann's", "drop-shot/lob", "out"]
  expect gap_words(line) == ["ann's", "drop-shot/lob,", "out!"]

  words = point_words(line)
  expect texts(words) == ["ann's", "drop-shot/lob", "out"]
  expect texts(words.flat_map(word => word.cut_at_hyphens()))
    == ["ann's", "drop", "shot/lob", "out"]
  expect texts(words.flat_map(word => word.cut_at_punctuation()))
    == ["ann", "drop", "shot", "lob", "out"]
}

test "only the last part of a word can end a clause" {
  parts = point_words("ann drop-shot, out").flat_map(word => word.cut_at_hyphens())
  expect parts.map(part => part.ends_clause) == [false, false, true, true]
}

test "what's left after a line's first words has all of its others" (line: Text) {
  words = words_of(line)
  for count in 0..=words.size {
    expect words_of(after_words(line, words[..count])) == words[count..]
  }
}

expect after_words(" fix 3: (ann lob!", ["fix", "3"]) == "ann lob!"
