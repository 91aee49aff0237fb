import ./almanac { Meeting }
import ./fact { Series }
import ./helpers { ann_and_bob }
import ./odds { certain, even }
import ./records { Mark }
import ./score { Pair }

fn said(fact: Fact, has_caveat: Bool = false) -> Text { sentence(fact, ann_and_bob, has_caveat) }

// A tally in which Bob has won 3 and Ann 1.
fn tally(contest: Contest) -> Text {
  said(:tally(Series { contest, scope: :today }, Pair { first: 1, second: 3 }))
    .trim_suffix(" in this match.")
}

test "a tally is credited to the right player, from either end" {
  expect tally(:points) == "Bob has won 3 of 4 points"
  expect tally(:long_rallies) == "Bob has won 3 of 4 rallies of 9 shots or more"
  expect tally(:deuce_points) == "Bob has won 3 of 4 points at deuce"
  expect tally(:games) == "Bob has won 3 of 4 games"
  expect tally(:tiebreaks) == "Bob has won 3 of 4 tiebreaks"
  expect tally(:sets) == "Bob has won 3 of 4 sets"
  expect tally(:service_points(:first)) == "Bob has won 3 of 4 points on Ann's serve"
  expect tally(:service_points(:second)) == "Bob has won 3 of 4 points on serve"
  expect tally(:service_games(:first)) == "Ann has lost 3 of 4 service games"
  expect tally(:service_games(:second)) == "Bob has held 3 of 4 service games"
  expect tally(:break_points(:first)) == "Bob has converted 3 of 4 break points"
  expect tally(:break_points(:second)) == "Bob has saved 3 of 4 break points"
  expect tally(:set_points(:first)) == "Bob has saved 3 of 4 set points"
  expect tally(:set_points(:second)) == "Bob has converted 3 of 4 set points"
  expect tally(:points_after_error(:first))
    == "Ann has lost 3 of 4 points following their own errors"
  expect tally(:forehands(:first)) == "Ann has missed 3 of 4 point-ending forehands"
  expect tally(:backhands(:second)) == "Bob has made 3 of 4 point-ending backhands"
  expect tally(:net_shots(:first)) == "Ann has missed 3 of 4 point-ending volleys and smashes"
  expect tally(:drop_shots(:second)) == "Bob has made 3 of 4 point-ending drop shots"
}

test "streaks and rivalries" {
  matches = Series { contest: :matches, scope: :rivalry }
  expect said(:tally(matches, Pair { first: 2 })) == "Ann has won both matches in this rivalry."
  expect said(:tally(matches, Pair { second: 3 })) == "Bob has won all 3 matches in this rivalry."
  expect said(:run(matches, :second, 4)) == "Bob has won the last 4 matches in this rivalry."
  expect said(:run_ended(Series { contest: :games, scope: :today }, :first, 5))
    == "That ends a streak: Ann had won 5 straight games."
  expect said(:last_meeting(Meeting { match_number: 2, winner: :second, sets: "6-4" }))
    == "Bob won the last one they finished, 6-4, in match 2."
}

test "counts, records and turning points" {
  expect said(:aces(:second, 3)) == "That's 3 aces for Bob."
  expect said(:double_faults(:first, 2)) == "That's 2 double faults for Ann."

  beaten = Mark { category: :rally, value: 11, holder: "Cy", opponent: "Di", match_number: 1 }
  expect said(:record(Mark { ..beaten, value: 14, holder: "Ann" }, beaten))
    == "A record for the longest rally: 14 shots, won by Ann. The old mark was 11 shots, won by Cy against Di in match 1."
  expect said(:turn(:swing(:second, even, certain / 4 * 3)))
    == "That point took Bob's chances from 50% to 75%, the biggest swing so far."
  expect said(:turn(:new_favorite(:first, certain / 5)))
    == "Ann is now the favorite, after being down to 20%."
  expect said(:turn(:comeback(:second, Pair { first: 4, second: 1 }, 4)))
    == "Bob has come from 1-4 down to 4-all."
}

test "counts that a gap may have left short" {
  points = Fact.tally(Series { contest: :points, scope: :rivalry }, Pair { first: 5 })
  expect [points, :aces(:second, 1), :double_faults(:first, 2)].map(fact => said(fact, true)) == [
    "Ann has won all 5 points in this rivalry, as far as we saw.",
    "That's 1 ace for Bob, as far as we saw.",
    "That's 2 double faults for Ann, as far as we saw.",
  ]
}
