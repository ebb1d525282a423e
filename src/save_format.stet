// The text of a saved game, which people edit by hand and send by mail.
import ./duel { Duel }
import ./hints { Margin, Promises }
import ./history { RefusedCard }
import ./player { Seat }
import ./ring { Card, PegCount }

const title = "Thread Around the Pegs"
const seat_names = "human, easy, normal or hard"
const byte_order_mark = "\u{feff}"

// A line that's missing, or isn't what the format has in its place.
pub data BadLine { number: Int, expected: Text }

fn each_after_a_space(cards: [Card]) -> Text { cards.map(card => " {card}").join("") }

fn promise_lines(cards: [Card], margin: Margin) -> Text {
  "promise {margin}\nafter{each_after_a_space(cards)}\n"
}

pub fn text_of(duel: Duel) -> Text {
  """
    {title}
    pegs {duel.history.game.board.pegs}
    seed {duel.history.seed}
    x {duel.x.name}
    o {duel.o.name}
    cards{each_after_a_space(duel.history.cards())}
    {duel.promises.margins.map((cards, margin) => promise_lines(cards, margin)).join("")}
    """
}

// Goes through a saved game from its first line to its last. Each `read_` method moves past what it
// reads, or fails with the line where that should have begun.
type Reader { text: Text, line_start: Size = 0, line_number: Int = 1 }

// Mail puts in no-break spaces, which look just like the plain ones.
fn Reader.new(text: Str) -> Reader { Reader { text: text.replace("\u{a0}", " ") } }

fn Reader.is_at_end(self) -> Bool { @line_start == @text.size }

// The line that's to be read next, which is empty at the end of the text.
fn Reader.line(self) -> Str { @text[@line_start..].cut('\n').0 }

fn Reader.advance(edit self) {
  @line_start += @line().size
  if not @is_at_end() { @line_start += "\n".size }
  @line_number += 1
}

// The line's other words, if its first is the key.
fn Reader.words_after(self, key: Str) -> List<Str>? {
  words = @line().words().list()
  if words.first() != key { return none }
  copy words[1..]
}

fn Reader.bad_line(self, take expected: Text) -> BadLine {
  BadLine { number: @line_number, expected }
}

fn Reader.is_at_title(self) -> Bool { @line().words().list().join(" ") == title }

pub fn is_title(line: Str) -> Bool { Reader.new(line).is_at_title() }

fn Reader.read_title(edit self) {
  if not @is_at_title() { fail @bad_line(title) }
  @advance()
}

// Reads the key and one word, which `convert` has to accept. `wanted` describes such a word.
fn Reader.read_word<T: Owned>(edit self, key: Str, wanted: Str, convert: fn(Str) -> T?) -> T {
  bad_line = @bad_line("{key}, and then {wanted}")
  some([word]) = @words_after(key) else fail bad_line
  value = convert(word) else fail bad_line
  @advance()
  value
}

// The same for a key and any count of numbers, which may run on over the lines that follow, since
// mail wraps a long one.
fn Reader.read_numbers<T: Owned>(
  edit self,
  key: Str,
  wanted: Str,
  convert: fn(take List<Int>) -> T?,
) -> T {
  bad_line = @bad_line("{key}, and then {wanted}")
  words = @words_after(key) else fail bad_line
  var numbers = to_numbers(words) else fail bad_line
  @advance()
  while to_numbers(@line().words().list()) is some(more) and not more.is_empty() {
    numbers.extend(more)
    @advance()
  }

  convert(numbers) else fail bad_line
}

fn to_numbers(words: [Str]) -> List<Int>? {
  var numbers = List<Int>()
  for word in words { numbers.push(try word.to_int()) }
  numbers
}

fn to_margin(numbers: [Int]) -> Margin? {
  [number] = numbers else return none
  Margin.of(number)
}

fn to_promised_cards(pegs: PegCount, seed: Int, numbers: [Int]) -> List<Card>? {
  played = history.replay(pegs, seed, numbers) catch RefusedCard(_) { return none }
  if played.plays.is_empty() { none } else { played.cards() }
}

// A margin is taken on trust, since a search could take seconds, and a hint only ever says what its
// own search has found.
fn Reader.read_promises(edit self, pegs: PegCount, seed: Int) -> Promises {
  var promises = Promises.new()
  while @words_after("promise") is not none {
    margin = @read_numbers("promise", "a margin above 0", numbers => to_margin(numbers))
    cards = @read_numbers("after", "cards that can be played", numbers => {
      to_promised_cards(pegs, seed, numbers)
    })

    promises.remember(cards, margin)
  }

  promises
}

fn Reader.read_blank_end(edit self) {
  var expected: Str = "blank, more cards or a promise"
  while not @is_at_end() {
    if not @line().trim().is_empty() { fail @bad_line(expected) }
    @advance()
    expected = "blank, as the line before it is"
  }
}

pub fn parse(text: Str) -> Duel {
  var reader = Reader.new(text.trim_prefix(byte_order_mark))
  reader.read_title()
  pegs = reader.read_word("pegs", "7, 9, 11 or 13", word => PegCount.of(try word.to_int()))
  seed = reader.read_word("seed", "a whole number", word => word.to_int())
  x = reader.read_word("x", seat_names, word => Seat.from_name(word))
  o = reader.read_word("o", seat_names, word => Seat.from_name(word))
  cards = reader.read_numbers("cards", "the number of each", numbers => some(numbers))
  promises = reader.read_promises(pegs, seed)
  reader.read_blank_end()

  // The cards are played last, so that a bad line is reported before a card that's refused.
  Duel { history: history.replay(pegs, seed, cards), promises, x, o }
}
