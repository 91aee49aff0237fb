// What the two say when there's no statistic and no theory in it. No line has a figure, and none is
// used twice in a match. In each, @ stands for a player's name.
import ./almanac { Almanac }
import ./ida
import ./monty
import ./score { Side }
import ./scorecard { Played }

const on_aces: List<Text> = [
  "That wasn't a serve from @, it was a letter of resignation from the rally.",
  "@ has never cared for conversation.",
  "A serve like that is how @ avoids talking about feelings.",
  "I felt that one in my fillings.",
]

const on_double_faults: List<Text> = [
  "There are no accidents. What is @ trying to tell us?",
  "@ has always been a generous person, and it's got to stop.",
  "Offered a second chance, @ stays true to the first. I call that loyalty.",
  "Let's all look at the hedge for a moment.",
]

const on_breaks: List<Text> = [
  "@ has walked in without knocking and opened the fridge.",
  "They call it a break of serve. I call it a break of trust.",
  "@ takes what isn't offered. It'll be the biscuits next.",
  "You can hear the neighbors pretending to garden.",
  "Somewhere a dog barks. The dog knows.",
]

const on_sets: List<Text> = [
  "Watch how @ drinks that water. That's a victor's sip.",
  "A set is just a long sentence, and @ has had the last word.",
  "I'd like a moment with my thoughts, and one of those oranges.",
  "@ is trying not to smile, and the effort could light a village.",
]

const on_meals: List<Text> = [
  "I've made a note of the time.",
  "Chew thoroughly, Monty.",
  "A sample is not a personality.",
  "It did sound so convincing, though.",
  "I'd offer you dessert, but you look full.",
]

// The line for the nth such occasion in a match, until they've all been used.
fn unused(choices: [Text], match_number: Int, nth: Int) -> Text? {
  if nth > choices.size { none } else { choices[(match_number + nth) % choices.size] }
}

// The lines that suit this point, how many like it there have been, and who they're about.
fn occasion(almanac: Almanac, played: Played) -> (List<Text>, Int, Side)? {
  point = played.point
  if played.after.is_over() { return none }
  if played.prize() is :set { return (on_sets, played.after.sets.total(), point.winner) }
  if point.ending is :ace { return (on_aces, almanac.aces.total(), point.hitter()) }
  if point.ending is :double_fault {
    return (on_double_faults, almanac.double_faults.total(), point.hitter())
  }

  if not almanac.just_decided.has(:service_games(point.winner.other())) { return none }

  breaks = Side.all.sum(server => almanac.today.of(:service_games(server)).wins.of(server.other()))
  (on_breaks, breaks, point.winner)
}

pub fn from_monty(almanac: Almanac) -> Text? {
  (choices, nth, side) = try occasion(almanac, try almanac.latest)
  monty.line(
    (try unused(choices, almanac.match_number, nth)).replace("@", almanac.players.of(side))
  )
}

// What Ida says when Monty has just eaten his words.
pub fn from_ida(match_number: Int, meals: Int) -> Text? {
  ida.line(try unused(on_meals, match_number, meals))
}
