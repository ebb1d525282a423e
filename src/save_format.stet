// The text of a saved game, which people edit by hand and send by mail.
import ./hints { Hints, Margin }
import ./history { History, RefusedCard }
import ./player { Seat }
import ./ring { Card, PegCount }

pub data SavedGame { history: History, adviser: Hints, x: Seat, o: Seat }

const title = "Thread Around the Pegs"

// A line that's missing, or isn't what the format has in its place.
pub data BadLine { number: Int, expected: Text }

fn listed(cards: [Card]) -> Text { cards.map(card => " {card}").join("") }

pub fn text_of(game: SavedGame) -> Text {
  promises =
    game.adviser.promises.map((cards, margin) => "promise {margin}\nafter{listed(cards)}\n")
  """
    {title}
    pegs {game.history.game.board.pegs}
    seed {game.history.seed}
    x {game.x.name}
    o {game.o.name}
    cards{listed(game.history.cards())}
    {promises.join("")}
    """
}

// Mail puts in no-break spaces, which look just like the plain ones.
pub fn with_plain_spaces(text: Str) -> Text { text.replace("\u{a0}", " ") }

pub fn is_title(line: Str) -> Bool { line.words().list().join(" ") == title }

// The words after the key, if the file has a line of this number that starts with it.
fn values(lines: [Str], number: Int, key: Str) -> List<Str>? {
  words = (try lines.get(number - 1)).words().list()
  if words.first() != key { return none }
  copy words[1..]
}

fn only_value(lines: [Str], number: Int, key: Str) -> Str? {
  [value] = try values(lines, number, key) else return none
  value
}

fn parse_pegs(word: Str?) -> PegCount? { PegCount.of(try word?.to_int()) }

fn parse_seat(word: Str?) -> Seat? { Seat.from_name(try word) }

fn parse_numbers(words: List<Str>?) -> List<Int>? {
  var numbers = List<Int>()
  for word in try words { numbers.push(try word.to_int()) }
  numbers
}

// The numbers after the key on the line `next`, and on any lines that they run on to, since mail
// wraps a long one. Moves `next` past those lines.
fn read_numbers(lines: [Str], edit next: Int, key: Str) -> List<Int>? {
  var numbers = try parse_numbers(values(lines, next, key))
  loop {
    next += 1
    more = parse_numbers(lines.get(next - 1)?.words().list()) else return numbers
    if more.is_empty() { return numbers }
    numbers.append(more)
  }
}

fn parse_margin(numbers: List<Int>?) -> Margin? {
  [number] = try numbers else return none
  Margin.of(number)
}

fn parse_promised_cards(pegs: PegCount, seed: Int, numbers: List<Int>?) -> List<Card>? {
  played = history.replay(pegs, seed, try numbers) catch RefusedCard(_) { return none }
  if played.plays.is_empty() { none } else { played.cards() }
}

// The promises from the line `next` on, which it moves past them. A margin is taken on trust, since
// a search could take seconds, and a hint only ever says what its own search has found.
fn read_promises(lines: [Str], edit next: Int, pegs: PegCount, seed: Int) -> Hints {
  var adviser = Hints.new()
  while values(lines, next, "promise") is not none {
    margin_line = next
    margin = parse_margin(read_numbers(lines, edit next, "promise"))
      else fail BadLine { number: margin_line, expected: "promise, and then a margin above 0" }
    cards_line = next
    cards = parse_promised_cards(pegs, seed, read_numbers(lines, edit next, "after"))
      else fail BadLine { number: cards_line, expected: "after, and then cards that can be played" }
    adviser.remember(cards, margin)
  }

  adviser
}

pub fn parse(contents: Str) -> SavedGame {
  text = with_plain_spaces(contents)
  lines = text.lines()
  if lines.is_empty() or not is_title(lines[0]) { fail BadLine { number: 1, expected: title } }
  pegs = parse_pegs(only_value(lines, 2, "pegs"))
    else fail BadLine { number: 2, expected: "pegs, and then 7, 9, 11 or 13" }
  seed = only_value(lines, 3, "seed")?.to_int()
    else fail BadLine { number: 3, expected: "seed, and then a whole number" }
  x = parse_seat(only_value(lines, 4, "x"))
    else fail BadLine { number: 4, expected: "x, and then human, easy, normal or hard" }
  o = parse_seat(only_value(lines, 5, "o"))
    else fail BadLine { number: 5, expected: "o, and then human, easy, normal or hard" }

  var next = 6
  cards = read_numbers(lines, edit next, "cards")
    else fail BadLine { number: 6, expected: "cards, and then the number of each" }
  adviser = read_promises(lines, edit next, pegs, seed)
  for number in next..=lines.size {
    if lines[number - 1].trim().is_empty() { continue }
    expected = if number == next {
      "blank, more cards or a promise"
    } else {
      "blank, as the line before it is"
    }

    fail BadLine { number, expected }
  }

  SavedGame { history: history.replay(pegs, seed, cards), adviser, x, o }
}
