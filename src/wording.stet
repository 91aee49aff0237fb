// Puts a fact into words. Every number in the sentence comes from the fact itself.
import ./contest { Contest, long_rally }
import ./fact { Fact, Scope }
import ./odds { percent }
import ./point { Players }
import ./score { Side }
import ./tide { Turn }

pub table Verb | past: Str {
  win          | "won"
  lose         | "lost"
  hold         | "held"
  make         | "made"
  miss         | "missed"
  convert      | "converted"
  save         | "saved"
}

// The parts of "Ann has saved 3 of 4 break points".
pub data Deed { subject: Side, verb: Verb, things: Text }

// How to say that this side won some of a contest.
pub fn deed(contest: Contest, winner: Side, players: Players) -> Deed {
  won = Deed { subject: winner, verb: :win, things: "" }
  match contest {
    :points => Deed { ..won, things: "points" }
    :long_rallies => Deed { ..won, things: "rallies of {long_rally} shots or more" }
    :deuce_points => Deed { ..won, things: "points at deuce" }
    :games => Deed { ..won, things: "games" }
    :tiebreaks => Deed { ..won, things: "tiebreaks" }
    :sets => Deed { ..won, things: "sets" }
    :matches => Deed { ..won, things: "matches" }
    :service_points(server) if server == winner => Deed { ..won, things: "points on serve" }
    :service_points(server) => Deed { ..won, things: "points on {players.of(server)}'s serve" }
    :service_games(server) => own_deed(server, winner, :hold, :lose, "service games")
    :break_points(server) => chance_deed(server.other(), winner, "break points")
    :set_points(holder) => chance_deed(holder, winner, "set points")
    :points_after_error(side) =>
      own_deed(side, winner, :win, :lose, "points following their own errors")
    :forehands(side) => own_deed(side, winner, :make, :miss, "point-ending forehands")
    :backhands(side) => own_deed(side, winner, :make, :miss, "point-ending backhands")
    :net_shots(side) => own_deed(side, winner, :make, :miss, "point-ending volleys and smashes")
    :drop_shots(side) => own_deed(side, winner, :make, :miss, "point-ending drop shots")
  }
}

fn own_deed(owner: Side, winner: Side, if_won: Verb, if_lost: Verb, things: Str) -> Deed {
  Deed { subject: owner, verb: if owner == winner { if_won } else { if_lost }, things }
}

fn chance_deed(holder: Side, winner: Side, things: Str) -> Deed {
  Deed { subject: winner, verb: if holder == winner { :convert } else { :save }, things }
}

fn share(part: Int, whole: Int) -> Text {
  if part < whole { "{part} of {whole}" } else if whole == 2 { "both" } else { "all {whole}" }
}

table span(scope: Scope) -> Str {
  :today   => "in this match"
  :rivalry => "in this rivalry"
}

fn turn_text(turn: Turn, players: Players) -> Text {
  match turn {
    :swing(side, from, to) => "That point took {players.of(side)}'s chances from {percent(from)} to {percent(to)}, the biggest swing so far."
    :new_favorite(side, lowest) =>
      "{players.of(side)} is now the favorite, after being down to {percent(lowest)}."
    :comeback(side, from, level_at) =>
      "{players.of(side)} has come from {from.text_for(side)} down to {level_at}-all."
  }
}

pub fn sentence(fact: Fact, players: Players, has_caveat: Bool) -> Text {
  caveat = if has_caveat { ", as far as we saw" } else { "" }
  match fact {
    :tally(series, wins) => {
      side = wins.leader() else :first
      Deed { subject, verb, things } = deed(series.contest, side, players)
      "{players.of(subject)} has {verb.past} {share(wins.of(side), wins.total())} {things} {span(series.scope)}{caveat}."
    }
    :run(series, side, length) => {
      Deed { subject, verb, things } = deed(series.contest, side, players)
      reach = if series.scope is :rivalry { " in this rivalry" } else { "" }
      "{players.of(subject)} has {verb.past} the last {length} {things}{reach}."
    }
    :run_ended(series, side, length) => {
      Deed { subject, verb, things } = deed(series.contest, side, players)
      reach = if series.scope is :rivalry { " in this rivalry" } else { "" }
      "That ends a streak: {players.of(subject)} had {verb.past} {length} straight {things}{reach}."
    }
    :aces(side, count) => "That's {count.with_noun("ace", "aces")} for {players.of(side)}{caveat}."
    :double_faults(side, count) =>
      "That's {count.with_noun("double fault", "double faults")} for {players.of(side)}{caveat}."
    :record(mark, some(beaten)) =>
      "A record for {mark.category.title}: {mark.feat()}. The old mark was {beaten.text()}."
    :record(mark, none) => "A record for {mark.category.title}: {mark.feat()}."
    :last_meeting(meeting) => "{players.of(meeting.winner)} won the last one they finished, {meeting.sets}, in match {meeting.match_number}."
    :turn(turn) => turn_text(turn, players)
  }
}
