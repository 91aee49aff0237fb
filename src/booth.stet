// The commentary box: takes one line at a time, and answers with lines. It uses no ports.
import time
import unicode
import ./command { Command, Refusal, Request, help, read_command, refuse }
import ./phrase { Unclear, read_point }
import ./point { Players, Point }
import ./score { Format, Side }
import ./scorecard { Change, Scorecard }
import ./umpire

pub type Booth { cards: List<Scorecard> = [], pub readonly is_closed: Bool = false }

pub fn Booth.new() -> Booth { Booth {} }

pub fn Booth.greeting(self) -> List<Text> {
  ["The Backyard Commentary Box. Start a match with \"Ann v Bob\", or type \"help\"."]
}

fn Booth.card(self) -> read Scorecard {
  @cards.last() else fail refuse("Start a match first, as in \"Ann v Bob\".")
}

// A player keeps the spelling that they first had, so that names can be compared as they are.
fn Booth.spelling(self, name: Str) -> Text {
  key = unicode.name_key(name)
  for card in @cards {
    for side in Side.all {
      if unicode.name_key(card.players.of(side)) == key { return card.players.of(side) }
    }
  }

  name
}

fn Booth.start(
  edit self,
  server: Str,
  receiver: Str,
  format: Format,
  date: time.Date,
) -> List<Text> {
  // A match with no points was a false start.
  if @cards.last() is some(last) and last.points.is_empty() { _ = @cards.pop() }

  serving = @spelling(server)
  receiving = @spelling(receiver)
  players = Players { first: min(serving, receiving), second: max(serving, receiving) }
  first_server: Side = if players.first == serving { :first } else { :second }
  @cards.push(Scorecard { date, players, format, first_server })
  [
    "Match {@cards.size}: {serving} v {receiving}, {umpire.format_text(format)}. {serving} to serve.",
  ]
}

fn hear_point(line: Str, players: Players, server: Side) -> Point {
  point = read_point(line, players, server) catch unclear { fail refuse(unclear.advice) }
  if not point.fits(server) {
    fail refuse("That can't be, with {players.of(server)} serving.")
  }

  point
}

fn Booth.add_point(edit self, line: Str) -> List<Text> {
  score = @card().score()
  if score.is_over() {
    fail refuse("This match is over. Start another, or ask for the \"report\".")
  }

  point = hear_point(line, @card().players, score.server())
  edit card = @cards[@cards.size - 1]
  card.points.push(point)
  ["{card.points.size}. {point.story(card.players)}. [{umpire.call(card)}]"]
}

fn Booth.index_of(self, number: Int) -> Size {
  count = @card().points.size
  if count == 0 { fail refuse("There are no points yet.") }
  if not 1 <= number <= count { fail refuse("The points are numbered from 1 to {count}.") }
  number - 1
}

// Reads a point that's to be played in place of the one at this index, or before it.
fn Booth.hear_point_at(self, at: Size, line: Str) -> Point {
  before = @card().played().get(at)?.before
    else fail refuse("The match was over by then. That point can only be deleted.")
  hear_point(line, @card().players, before.server())
}

fn Booth.correct(edit self, change: Change) -> List<Text> {
  edit card = @cards[@cards.size - 1]
  summary = match change {
    :insert(at, point) => "New point {at + 1}: {point.story(card.players)}."
    :replace(at, point) => "Point {at + 1} is now: {point.story(card.players)}."
    :delete(at) => "Point {at + 1} is gone: {card.points[at].story(card.players)}."
  }

  card.apply(change)
  ["{summary} [{umpire.standing(card)}]"] + umpire.objections(card)
}

fn Booth.answer(edit self, request: Request) -> List<Text> {
  match request {
    :score => [umpire.standing(@card())]
    :points => umpire.list_points(@card())
    :undo => @correct(:delete(@index_of(@card().points.size)))
    :help => help()
    :quit => {
      @is_closed = true
      []
    }
  }
}

fn Booth.obey(edit self, command: Command, today: time.Date) -> List<Text> {
  match command {
    :start(server, receiver, format) => @start(server, receiver, format, today)
    :point(line) => @add_point(line)
    :fix(number, line) => {
      at = @index_of(number)
      @correct(:replace(at, @hear_point_at(at, line)))
    }
    :insert(number, line) => {
      at = @index_of(number)
      @correct(:insert(at, @hear_point_at(at, line)))
    }
    :delete(number) => @correct(:delete(@index_of(number)))
    :request(request) => @answer(request)
  }
}

pub fn Booth.respond(edit self, line: [u8], today: time.Date) -> List<Text> {
  text = line.utf8() else return ["? That line isn't UTF-8."]
  if text.is_blank() { return [] }
  if text.char_list().any(c => c != '\t' and c.is_unsafe_to_print()) {
    return ["? That line has a control character in it."]
  }

  @obey(read_command(text), today) catch Refusal(refusal) { ["? {refusal.reason}"] }
}
