import random
import ./helpers { played_file }
import ./history { History }

// A game that has been played at random for a while, with made-up promises, some for cards that
// were taken back.
pub fn drawn(pegs: PegCount, seed: Int, x: Seat = :human, o: Seat = :normal) -> Duel {
  var history = History.new(pegs, seed), promises = Promises.new(), rng = random.new(seed)
  for _ in 0..rng.below(70) {
    card = rng.choice(history.game.moves()) else break
    history.play(card)
    if rng.below(10) == 0 {
      promises.remember(history.cards(), 1 + rng.below(200))
      if rng.below(2) == 0 { history.take_back(history.plays.size) }
    }
  }

  Duel { history, promises, x, o }
}

type MailWidth = Int where 30 <= it <= 80

// The text with each line broken at its spaces to fit, and `line_end` in place of those spaces.
fn wrapped(text: Str, width: MailWidth, line_end: Str) -> Text {
  var mail = ""
  for line in text.lines() {
    var column = 0
    for word in line.words() {
      if column > 0 and column + 1 + word.size > width {
        mail.add(line_end)
        column = 0
      }

      spaced = if column == 0 { "{word}" } else { " {word}" }
      mail.add(spaced)
      column += spaced.size
    }

    mail.add("\n")
  }

  mail
}

test "wrapping and no-break spaces never change what's resumed" (
  pegs: PegCount,
  seed: Int,
  width: MailWidth,
) {
  game = drawn(pegs, seed)
  mail = wrapped(text_of(game), width, each("\n", " \r\n", "\n "))
  expect parse(mail.replace(" ", each(" ", "\u{a0}"))) == game
}

test "line ends, extra spaces and blank lines at the end make no difference" {
  loose = (played_file.trim() + each("", "\n", "\n\n \n\t"))
    .replace(" ", each(" ", " \t ", "\u{a0}"))
    .replace("\n", each("\n", "\r\n", " \r\n  ", "\u{a0}\n\u{a0}"))
  expect text_of(parse(each("", " ", "\u{a0}", "\u{feff}") + loose)) == played_file
}

test "the cards may be broken at any of their spaces" {
  var broken = "cards"
  for card in [4, 1, 1, 2] { broken.add("{each(" ", "\n")}{card}") }
  expect text_of(parse(played_file.replace("cards 4 1 1 2", broken))) == played_file
}

test "a line that's missing, out of place or badly written is refused, with its number" {
  (right, wrong, number) = each(
    ("Thread", "\nThread", 1),
    ("Pegs", "Pegs too", 1),
    ("pegs 9", "pegs 15", 2),
    ("pegs 9", "pegs9", 2),
    ("pegs 9", "pegs 9 9", 2),
    ("pegs 9\nseed 19", "seed 19\npegs 9", 2),
    ("seed 19", "\nseed 19", 3),
    ("seed 19", "seed", 3),
    ("seed 19", "seed 99999999999999999999", 3),
    ("x human", "x Human", 4),
    ("x human\no normal", "o normal\nx human", 4),
    ("o normal", "o nobody", 5),
    ("cards 4 1 1 2\n", "", 6),
    ("cards 4 1", "cards 4, 1", 6),
    ("cards", "card", 6),
    ("1 2\n", "\n1 2 and so on\n", 7),
    ("1 2\n", "\n1 2\nYour turn!\n", 8),
    ("1 2\n", "\n\n1 2\n", 8),
    ("1 2\n", "\n1\n\u{a0}\n2\n", 9),
    ("1 2\n", "1 2\n\ncards 2\n", 8),
  )

  _ = parse(played_file.replace(right, wrong)) catch BadLine(line) {
    expect line.number == number
    return
  }

  expect false
}

const promised = "{played_file}promise 12\nafter 4 1 1 2 2\npromise 3\nafter 4 2\n"

test "a promise may be broken at any of its spaces too" {
  broken = promised.replace("promise ", "promise\n").replace(" 2", "\n2")
  expect text_of(parse(broken)) == promised
}

test "a promise without a margin, or without cards that can be played, is refused" {
  (right, wrong, number) = each(
    ("promise 12", "\npromise 12", 8),
    ("promise 12", "promise", 7),
    ("promise 12", "promise 0", 7),
    ("promise 12", "promise 12 12", 7),
    ("promise 12", "promise to write back", 7),
    ("promise 12\n", "", 7),
    ("after 4 1 1 2 2\n", "", 8),
    ("after 4 2\n", "", 10),
    ("after 4 2", "after", 10),
    ("after 4 2", "after 4 5", 10),
    ("after 4 2", "after 4 257", 10),
    ("after 4 2", "after 4\n\n2", 12),
    ("after 4 2", "after 4 2\nYour turn!", 11),
  )

  expect parse(promised.replace(right, wrong)) fails BadLine { number, .. }
}

expect parse("") fails BadLine { number: 1, .. }

test "a number that's no card is refused as one that isn't in the hand" {
  card = each(-1, 0, 7, 11, 257, Int.min_value(), Int.max_value())
  expect parse(played_file.replace("1 2\n", "{card} 2\n")) fails RefusedCard {
    stretch: 3,
    card,
    reason: :not_in_hand,
  }
}

expect parse(played_file.replace("1 2\n", "1 2 2 2 1 1 4 1\n")) fails RefusedCard {
  stretch: 10,
  card: 1,
  reason: :finished,
}

test "a damaged file is refused, or gives a game that saves and reads back" (at: u8, piece: Text) {
  whole = each(played_file, promised)
  cut = Int(at) % whole.size
  game = parse("{whole[..cut]}{piece}{whole[cut + 1..]}") catch _ { return }
  expect parse(text_of(game)) == game
}
