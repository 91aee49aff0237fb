import random
import ./asides
import ./helpers { answer, booth_after, points, random_point_line, said_by, say }

const short_match = "Ann v Bob one short set;"

test "Ida keeps quiet when nothing is surprising" {
  expect said_by("IDA", answer("", "Ann v Bob;{points("ababab")}")) == []
}

test "a record beats the streak and the tally that come with it" {
  expect said_by("IDA", answer("Ann v Bob; a 9 shots; Ann v Bob;{points("baaaa")}", "a 12 shots"))
    == [
      "A record for the longest rally: 12 shots, won by Ann. The old mark was 9 shots, won by Ann against Bob in match 1.",
    ]
}

test "a match opens with the rivalry" {
  earlier = "{short_match}{points("a".repeat(16))}".repeat(2)
  expect said_by("IDA", answer(earlier, "Bob v Ann")) == [
    "Ann won the last one they finished, 4-0, in match 2.",
    "Ann has won both matches in this rivalry.",
  ]
  expect said_by("IDA", answer(earlier, "Cy v Ann")) == []
}

test "an unchanged statistic comes back once, when the match hangs on it" {
  earlier = "{short_match}{points("a".repeat(16))}".repeat(3)
  said = said_by("IDA", answer(earlier, short_match + points("aaaabbbb".repeat(3) + "bbbbabbbaa")))
  expect said.filter(text => text.contains("all 3 matches")) == [
    "Ann has won all 3 matches in this rivalry.",
    "With the match on the line: Ann has won all 3 matches in this rivalry.",
  ]
}

test "two chances that round to the same percentage are the same figure" {
  letters = "abbaabaaabaababababbaabbbbaaaaabbbaabaaaabbbbaaababbabaabb"
  said = said_by("IDA", answer("Ann v Bob one set no-ad", points(letters)))
  expect said.count(text => text == "Bob is now the favorite, after being down to 25%.") == 1
}

test "the end of a streak is news, even straight after the streak was" {
  expect said_by("IDA", answer("Ann v Bob;{points("b".repeat(12))}", "a"))
    == ["That ends a streak: Bob had won 12 straight points."]
}

test "the figures that are printed in a match are those in its log, and none twice" (
  seed: u32,
  has_gaps: Bool,
) {
  set_time_limit(120s)
  var booth = booth_after(""), rng = random.new(seed)
  for number in 1..=3 {
    var printed = say(edit booth, short_match)
    for _ in 0..20 + rng.below(30) {
      printed.append(say(edit booth, random_point_line(edit rng, if has_gaps { 8 } else { 0 })))
    }

    figures = printed.filter(text => {
      text.starts_with("  IDA: ")
        and not [1, 2, 3, 4, 5].any(meals => asides.from_ida(number, meals) == text)
    })

    current = booth.archive.matches[number - 1]
    expect figures == current.said.all.map(remark => spoken(remark, current.card.players))
    expect Set.of(figures.map(text => text.replace(", as far as we saw", ""))).size == figures.size
  }
}

test "a count of aces has a caveat after a gap in its match, and not after one in an earlier match" {
  expect said_by("IDA", answer("Ann v Bob; ace; ace; ace; game a; Ann v Bob", "ace; b; ace; b"))
    == ["That's 2 aces for Ann."]
  expect said_by("IDA", answer("Ann v Bob; game a; game b", "ace; b; ace; b"))
    == ["That's 2 aces for Ann, as far as we saw."]
}
