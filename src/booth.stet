// The commentary box: takes one line at a time, and answers with lines. It uses no ports.
import time
import ./almanac { Almanac, History }
import ./archive { Archive, Match }
import ./command {
  Command, Correction, Refusal, Request, help, read_command, read_renaming, refuse,
}
import ./commentary { commentary }
import ./hearing { hear_correction, hear_entry }
import ./monty
import ./odds { chance, percent }
import ./point { Players }
import ./report { report }
import ./revision { rename, revise }
import ./score { Format, Side }
import ./scorecard { Change, Scorecard }
import ./umpire

pub type Booth {
  pub readonly archive: Archive,
  open: Size?,                    // the index of the match that entries and corrections go to
  earlier: History = History {},  // the matches before that one, which can't change while it's open
  pub readonly is_closed: Bool = false,
}

pub data Reply { lines: List<Text>, needs_saving: Bool = false }

pub fn Booth.new(take archive: Archive) -> Booth {
  var booth = Booth { archive, open: none }
  if Size.of(booth.archive.matches.size - 1) is some(last) { booth.turn_to(last) }
  booth
}

fn Booth.turn_to(edit self, index: Size) {
  @open = index
  @earlier = History {}.through(@archive.matches[..index])
}

fn Booth.heading(self, index: Size) -> Text {
  card = @archive.matches[index].card
  "Match {index + 1}, {card.date}, {card.players.text()}. [{umpire.standing(card)}]"
}

pub fn Booth.greeting(self) -> List<Text> {
  welcome = "The Backyard Commentary Box. Start a match with \"Ann v Bob\", or type \"help\"."
  if @open is some(index) { [welcome, @heading(index)] } else { [welcome] }
}

fn Booth.index(self) -> Size {
  @open else fail refuse("Start a match first, as in \"Ann v Bob\".")
}

fn Booth.card(self) -> read Scorecard { @archive.matches[@index()].card }

fn Booth.commentary(edit self) -> List<Text> {
  index = @index()
  commentary(edit @archive.matches[index], @archive.matches[..index], @earlier)
}

fn Booth.report(self) -> List<Text> { report(@archive.matches[@index()], @earlier) }

fn Booth.start(
  edit self,
  server: Str,
  receiver: Str,
  format: Format,
  date: time.Date,
) -> List<Text> {
  // A match with no points or gaps was a false start.
  if @archive.matches.last() is some(last) and last.card.points.is_empty() {
    _ = @archive.matches.pop()
  }

  serving = @archive.spelling(server)
  receiving = @archive.spelling(receiver)
  players = Players { first: min(serving, receiving), second: max(serving, receiving) }
  first_server: Side = if players.first == serving { :first } else { :second }
  @turn_to(@archive.matches.size)
  @archive.matches.push(Match { card: Scorecard { date, players, format, first_server } })
  [
    "Match {@index() + 1}: {serving} v {receiving}, {umpire.format_text(format)}. {serving} to serve.",
  ] + @commentary()
}

fn Booth.open_match(edit self, number: Int) -> List<Text> {
  if not 1 <= number <= @archive.matches.size { fail refuse("There's no match {number}.") }
  @turn_to(number - 1)
  [@heading(number - 1)]
}

fn Booth.list_matches(self) -> List<Text> {
  if @archive.matches.is_empty() { return ["No matches yet."] }
  List.filled_by(@archive.matches.size, index => @heading(index))
}

fn Booth.revise(edit self, change: Change, is_correction: Bool) -> List<Text> {
  index = @index()
  revise(@earlier, edit @archive.matches[index..], change, is_correction)
}

fn Booth.enter(edit self, line: Str) -> List<Text> {
  change = hear_entry(@card(), line)

  // A new point or gap can't undo what was said in its own match, but it can in a later one.
  var withdrawn = List<Text>()
  if @index() + 1 < @archive.matches.size {
    withdrawn = @revise(change, is_correction: false)
  } else {
    @archive.matches[@index()].apply(change)
  }

  number = @card().points.size
  story = @card().points[number - 1].story(@card().players)
  call = "{number}. {story}. [{umpire.call(@card())}]"
  lines = [call] + @commentary() + withdrawn
  if @card().score().is_over() { lines + [""] + @report() } else { lines }
}

fn Booth.corrected_edition(self) -> List<Text> {
  if @card().score().is_over() {
    ["Type \"report\" for the Gazette's corrected edition."]
  } else {
    []
  }
}

fn Booth.correct(edit self, correction: Correction) -> List<Text> {
  card = @card()
  change = hear_correction(card, correction)
  summary = match change {
    :insert(at, entry) => "New point {at + 1}: {entry.story(card.players)}."
    :replace(at, entry) => "Point {at + 1} is now: {entry.story(card.players)}."
    :delete(at) => "Point {at + 1} is gone: {card.points[at].story(card.players)}."
  }

  withdrawn = @revise(change, is_correction: true)
  ["{summary} [{umpire.standing(@card())}]"]
    + umpire.objections(@card())
    + withdrawn
    + @corrected_edition()
}

fn Booth.rename(edit self, names: [Text]) -> List<Text> {
  // Just one name changes, in the open match. Its score and its server stay as they were.
  spec had = old @archive.matches
  claim if fails { identical(self, old self) }
  claim @archive.matches.size == had.size
  claim every at, each in had {
    now = @archive.matches[at].card
    if succeeds and old @open == at {
      any side: Side {
        any name: Text { now.is_renamed(each.card, side, name) }
      }
    } else {
      now == each.card
    }
  }

  index = @index()
  (side, typed) = read_renaming(names, @card().players)
  name = @archive.spelling(typed, except: index)
  summary = "{@card().players.of(side)} is now {name} in match {index + 1}."
  withdrawn = rename(@earlier, edit @archive.matches[index..], side, name)
  ["{summary} [{umpire.standing(@card())}]"] + withdrawn + @corrected_edition()
}

fn odds_text(card: Scorecard) -> Text {
  score = card.score()
  Side.all.map(side => "{card.players.of(side)} {percent(chance(score, side))}").join(", ")
}

fn Booth.answer(edit self, request: Request) -> List<Text> {
  match request {
    :score => [umpire.standing(@card())]
    :odds => [odds_text(@card())]
    :points => umpire.list_entries(@card())
    :theories => monty.list_theories(@archive.matches[@index()], @archive.matches)
    :report => @report()
    :records => History {}.through(@archive.matches).book.lines()
    :matches => @list_matches()
    :help => help()
    :quit => {
      @is_closed = true
      []
    }
  }
}

fn Booth.obey(edit self, command: Command, today: time.Date) -> List<Text> {
  // Only a correction takes away or alters an entry, and only in the open match. A rename may move
  // all of that match's entries to the other side of the card, along with their players.
  claim every index, each in old @archive.matches {
    if not each.card.points.is_empty() and not (command is :correct(_) and old @open == index) {
      index < @archive.matches.size
        and (each.card.points.is_prefix_of(@archive.matches[index].card.points)
          or (command is :rename(_)
            and old @open == index
            and @archive.matches[index].card.points == each.card.swapped().points))
    }
  }

  // No command enters a serve or a return that ends a longer rally than it could.
  claim every index, each in @archive.matches {
    every point in each.card.points {
      point.has_possible_length()
        or (index < (old @archive.matches).size
          and ((old @archive.matches)[index].card.points.has(point)
            or (command is :rename(_)
              and (old @archive.matches)[index].card.points.has(point.swapped()))))
    }
  }

  match command {
    :start(server, receiver, format) => @start(server, receiver, format, today)
    :enter(line) => @enter(line)
    :correct(correction) => @correct(correction)
    :open(number) => @open_match(number)
    :rename(names) => @rename(names)
    :request(request) => @answer(request)
  }
}

fn is_change(command: Command) -> Bool {
  match command {
    :start(_, _, _) | :enter(_) | :correct(_) | :rename(_) => true
    :open(_) | :request(_) => false
  }
}

fn Booth.reply_to(edit self, line: [u8], today: time.Date) -> Reply {
  // A refused line changes nothing.
  claim if fails { identical(self, old self) }
  claim if succeeds { result.needs_saving or identical(@archive, old @archive) }

  text = line.utf8() else fail refuse("That line isn't UTF-8.")
  if text.is_blank() { return Reply { lines: [] } }
  if text.char_list().any(c => c != '\t' and c.is_unsafe_to_print()) {
    fail refuse("That line has a control character in it.")
  }

  command = read_command(text, @open.map(index => @archive.matches[index].card.players))
  Reply { lines: @obey(command, today), needs_saving: is_change(command) }
}

pub fn Booth.respond(edit self, line: [u8], today: time.Date) -> Reply {
  // No change to the matches goes unsaved.
  claim result.needs_saving or identical(@archive, old @archive)

  @reply_to(line, today) catch Refusal(refusal) { Reply { lines: ["? {refusal.reason}"] } }
}
