// A saved game's file, which people edit by hand and send by mail.
import io
import system
import ./hints { Hints, Margin }
import ./history { History, RefusedCard }
import ./player { Seat }
import ./report
import ./ring { Card, PegCount }

pub data SavedGame { history: History, adviser: Hints, x: Seat, o: Seat }

const title = "Thread Around the Pegs"

// How far to look for the end of a file's first line, so that a huge file isn't read whole.
const max_title_bytes = 4096

pub type NotASavedGame {}

// A line that's missing, or isn't what the format has in its place.
data BadLine { number: Int, expected: Text }

pub data CantLoad { why: Text }

fn listed(cards: [Card]) -> Text { cards.map(card => " {card}").join("") }

fn SavedGame.contents(self) -> Text {
  promises = @adviser.promises.map((cards, margin) => "promise {margin}\nafter{listed(cards)}\n")
  """
    {title}
    pegs {@history.game.board.pegs}
    seed {@history.seed}
    x {@x.name}
    o {@o.name}
    cards{listed(@history.cards())}
    {promises.join("")}
    """
}

// Mail puts in no-break spaces, which look just like the plain ones.
fn with_plain_spaces(text: Str) -> Text { text.replace("\u{a0}", " ") }

fn is_title(line: Str) -> Bool { line.words().list().join(" ") == title }

// A quick look, which rules out most other files without reading them whole.
fn starts_with_title(path: Path) -> Bool {
  // A pipe or a device isn't even read, since that could wait for ever.
  if io.stat(path)?.kind != :file { return false }

  var reader = io.reader(path)
  reader.read_line(max_title_bytes) is some(line) and is_title(with_plain_spaces(line.utf8_lossy()))
}

// What to write over a file that holds these bytes, or is missing. Fails if it has to be left
// alone.
fn SavedGame.in_place_of(self, found: [u8]?) -> List<u8> {
  // It only gives up text that has just been read as a whole saved game, as `load` would read it.
  claim if succeeds and found is some(bytes) {
    any parse(text) returned _ { bytes.utf8() == text }
  }

  if found is some(bytes) { _ = parse(bytes.utf8() else fail NotASavedGame {}) }

  @contents().into_bytes()
}

// Makes a new file, or replaces an earlier saved game.
pub fn SavedGame.write(self, name: Str) {
  claim before io.update(path: replaced) { last starts_with_title(replaced) returned true }
  claim never uses files except [files.read, io.save_new, io.update]

  path = system.any_path(name)  // The player typed it, so it's theirs to choose.
  io.save_new(path, @contents()) catch io.Error { reason: :exists, .. } {
    if not starts_with_title(path) { fail NotASavedGame {} }

    // This takes turns with other games' saves. It reads the file once more after the new one is on
    // the disk, and asks again if it has changed.
    io.update(path, found => @in_place_of(found))
  }
}

// The words after the key, if the file has a line of this number that starts with it.
fn values(lines: [Str], number: Int, key: Str) -> List<Str>? {
  words = (try lines.get(number - 1)).words().list()
  if words.first() != key { return none }
  copy words[1..]
}

fn only_value(lines: [Str], number: Int, key: Str) -> Str? {
  [value] = try values(lines, number, key) else return none
  value
}

fn parse_pegs(word: Str?) -> PegCount? { PegCount.of(try word?.to_int()) }

fn parse_seat(word: Str?) -> Seat? { Seat.from_name(try word) }

fn parse_numbers(words: List<Str>?) -> List<Int>? {
  var numbers = List<Int>()
  for word in try words { numbers.push(try word.to_int()) }
  numbers
}

// The numbers after the key on the line `next`, and on any lines that they run on to, since mail
// wraps a long one. Moves `next` past those lines.
fn read_numbers(lines: [Str], edit next: Int, key: Str) -> List<Int>? {
  var numbers = try parse_numbers(values(lines, next, key))
  loop {
    next += 1
    more = parse_numbers(lines.get(next - 1)?.words().list()) else return numbers
    if more.is_empty() { return numbers }
    numbers.append(more)
  }
}

fn parse_margin(numbers: List<Int>?) -> Margin? {
  [number] = try numbers else return none
  Margin.of(number)
}

fn parse_promised_cards(pegs: PegCount, seed: Int, numbers: List<Int>?) -> List<Card>? {
  played = history.replay(pegs, seed, try numbers) catch RefusedCard(_) { return none }
  if played.plays.is_empty() { none } else { played.cards() }
}

// The promises from the line `next` on, which it moves past them. A margin is taken on trust, since
// a search could take seconds, and a hint only ever says what its own search has found.
fn read_promises(lines: [Str], edit next: Int, pegs: PegCount, seed: Int) -> Hints {
  var adviser = Hints.new()
  while values(lines, next, "promise") is not none {
    margin_line = next
    margin = parse_margin(read_numbers(lines, edit next, "promise"))
      else fail BadLine { number: margin_line, expected: "promise, and then a margin above 0" }
    cards_line = next
    cards = parse_promised_cards(pegs, seed, read_numbers(lines, edit next, "after"))
      else fail BadLine { number: cards_line, expected: "after, and then cards that can be played" }
    adviser.remember(cards, margin)
  }

  adviser
}

fn parse(contents: Str) -> SavedGame {
  text = with_plain_spaces(contents)
  lines = text.lines()
  if lines.is_empty() or not is_title(lines[0]) { fail BadLine { number: 1, expected: title } }
  pegs = parse_pegs(only_value(lines, 2, "pegs"))
    else fail BadLine { number: 2, expected: "pegs, and then 7, 9, 11 or 13" }
  seed = only_value(lines, 3, "seed")?.to_int()
    else fail BadLine { number: 3, expected: "seed, and then a whole number" }
  x = parse_seat(only_value(lines, 4, "x"))
    else fail BadLine { number: 4, expected: "x, and then human, easy, normal or hard" }
  o = parse_seat(only_value(lines, 5, "o"))
    else fail BadLine { number: 5, expected: "o, and then human, easy, normal or hard" }

  var next = 6
  cards = read_numbers(lines, edit next, "cards")
    else fail BadLine { number: 6, expected: "cards, and then the number of each" }
  adviser = read_promises(lines, edit next, pegs, seed)
  for number in next..=lines.size {
    if lines[number - 1].trim().is_empty() { continue }
    expected = if number == next {
      "blank, more cards or a promise"
    } else {
      "blank, as the line before it is"
    }

    fail BadLine { number, expected }
  }

  SavedGame { history: history.replay(pegs, seed, cards), adviser, x, o }
}

pub fn load(path: Path) -> SavedGame {
  claim never uses files except [files.read]

  parse(io.read_text(path)) catch e {
    why = match e {
      io.Error(unread) => "{unread.reason}"
      BadLine(line) => "line {line.number} should be {line.expected}"
      RefusedCard { stretch, card, reason } =>
        "at stretch {stretch}, {card} can't be played: {report.refusal(reason)}"
    }

    fail CantLoad { why }
  }
}
