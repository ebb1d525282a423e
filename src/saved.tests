import random
import system { FakeDisk }
import ./helpers { played_file }

with Fs, Disk, FileInfo, FileControl = FakeDisk.new()

fn dealt(seed: Int) -> SavedGame {
  SavedGame { history: History.new(9, seed), adviser: Hints.new(), x: :human, o: :easy }
}

test "a full disk, or a file that's denied, leaves the old game whole" {
  dealt(1).write("game")
  if each(true, false) { Fs.free_bytes = 0 } else { Fs.denied = ["game"] }
  expect dealt(2).write("game") fails io.Error { .. }
  expect Fs.files["game"] == dealt(1).contents().bytes
}

test "a power cut leaves the old game or the new one, and the new one if it was saved" {
  dealt(1).write("game")
  Disk.power_loss_after = each(0..10)
  var is_saved = true
  dealt(2).write("game") catch _ { is_saved = false }
  Disk.restart(each(0..10))

  left = io.read_text("game")
  expect left == dealt(2).contents() or (not is_saved and left == dealt(1).contents())
}

// A game that has been played at random for a while, with made-up promises, some for cards that
// were taken back.
fn drawn(pegs: PegCount, seed: Int, x: Seat = :human, o: Seat = :normal) -> SavedGame {
  var history = History.new(pegs, seed), adviser = Hints.new(), rng = random.new(seed)
  for _ in 0..rng.below(70) {
    card = rng.choice(history.game.moves()) else break
    history.play(card)
    if rng.below(10) == 0 {
      adviser.remember(history.cards(), 1 + rng.below(200))
      if rng.below(2) == 0 { history.take_back(history.plays.size) }
    }
  }

  SavedGame { history, adviser, x, o }
}

test "any game reads back just as it was saved" (pegs: PegCount, seed: Int, x: Seat, o: Seat) {
  game = drawn(pegs, seed, x, o)
  game.write("game")
  expect load("game") == game
}

type MailWidth = Int where 30 <= it <= 80

// The text with each line broken at its spaces to fit, and `line_end` in place of those spaces.
fn wrapped(text: Str, width: MailWidth, line_end: Str) -> Text {
  var mail = ""
  for line in text.lines() {
    var column = 0
    for word in line.words() {
      if column > 0 and column + 1 + word.size > width {
        mail.add(line_end)
        column = 0
      }

      spaced = if column == 0 { "{word}" } else { " {word}" }
      mail.add(spaced)
      column += spaced.size
    }

    mail.add("\n")
  }

  mail
}

test "wrapping and no-break spaces never change what's resumed" (
  pegs: PegCount,
  seed: Int,
  width: MailWidth,
) {
  game = drawn(pegs, seed)
  mail = wrapped(game.contents(), width, each("\n", " \r\n", "\n "))
  expect parse(mail.replace(" ", each(" ", "\u{a0}"))) == game
}

test "line ends, extra spaces and blank lines at the end make no difference" {
  loose = (played_file.trim() + each("", "\n", "\n\n \n\t"))
    .replace(" ", each(" ", " \t ", "\u{a0}"))
    .replace("\n", each("\n", "\r\n", " \r\n  ", "\u{a0}\n\u{a0}"))
  expect parse(each("", " ", "\u{a0}", "\u{feff}") + loose).contents() == played_file
}

test "the cards may be broken at any of their spaces" {
  var broken = "cards"
  for card in [4, 1, 1, 2] { broken.add("{each(" ", "\n")}{card}") }
  expect parse(played_file.replace("cards 4 1 1 2", broken)).contents() == played_file
}

test "a line that's missing, out of place or badly written is refused, with its number" {
  (right, wrong, number) = each(
    ("Thread", "\nThread", 1),
    ("Pegs", "Pegs too", 1),
    ("pegs 9", "pegs 15", 2),
    ("pegs 9", "pegs9", 2),
    ("pegs 9", "pegs 9 9", 2),
    ("pegs 9\nseed 19", "seed 19\npegs 9", 2),
    ("seed 19", "\nseed 19", 3),
    ("seed 19", "seed", 3),
    ("seed 19", "seed 99999999999999999999", 3),
    ("x human", "x Human", 4),
    ("x human\no normal", "o normal\nx human", 4),
    ("o normal", "o nobody", 5),
    ("cards 4 1 1 2\n", "", 6),
    ("cards 4 1", "cards 4, 1", 6),
    ("cards", "card", 6),
    ("1 2\n", "\n1 2 and so on\n", 7),
    ("1 2\n", "\n1 2\nYour turn!\n", 8),
    ("1 2\n", "\n\n1 2\n", 8),
    ("1 2\n", "\n1\n\u{a0}\n2\n", 9),
    ("1 2\n", "1 2\n\ncards 2\n", 8),
  )

  _ = parse(played_file.replace(right, wrong)) catch BadLine(line) {
    expect line.number == number
    return
  }

  expect false
}

const promised = "{played_file}promise 12\nafter 4 1 1 2 2\npromise 3\nafter 4 2\n"

test "a promise may be broken at any of its spaces too" {
  broken = promised.replace("promise ", "promise\n").replace(" 2", "\n2")
  expect parse(broken).contents() == promised
}

test "a promise without a margin, or without cards that can be played, is refused" {
  (right, wrong, number) = each(
    ("promise 12", "\npromise 12", 8),
    ("promise 12", "promise", 7),
    ("promise 12", "promise 0", 7),
    ("promise 12", "promise 12 12", 7),
    ("promise 12", "promise to write back", 7),
    ("promise 12\n", "", 7),
    ("after 4 1 1 2 2\n", "", 8),
    ("after 4 2\n", "", 10),
    ("after 4 2", "after", 10),
    ("after 4 2", "after 4 5", 10),
    ("after 4 2", "after 4 257", 10),
    ("after 4 2", "after 4\n\n2", 12),
    ("after 4 2", "after 4 2\nYour turn!", 11),
  )

  expect parse(promised.replace(right, wrong)) fails BadLine { number, .. }
}

expect parse("") fails BadLine { number: 1, .. }

test "a number that's no card is refused as one that isn't in the hand" {
  card = each(-1, 0, 7, 11, 257, Int.min_value(), Int.max_value())
  expect parse(played_file.replace("1 2\n", "{card} 2\n")) fails RefusedCard {
    stretch: 3,
    card,
    reason: :not_in_hand,
  }
}

expect parse(played_file.replace("1 2\n", "1 2 2 2 1 1 4 1\n")) fails RefusedCard {
  stretch: 10,
  card: 1,
  reason: :finished,
}

test "a damaged file is refused, or gives a game that saves and reads back" (at: u8, piece: Text) {
  whole = each(played_file, promised)
  cut = Int(at) % whole.size
  game = parse("{whole[..cut]}{piece}{whole[cut + 1..]}") catch _ { return }
  expect parse(game.contents()) == game
}

test "a save replaces a damaged game just if it would still load" (at: u8, cut: u8, piece: [u8]) {
  start = Int(at) % (played_file.size + 1)
  end = min(start + Int(cut) % 4, played_file.size)
  added = each(piece, each("", " ", "\u{a0}", "\n", "2", played_file[..]).bytes)
  damaged = concat([played_file[..start], added, played_file[end..]])
  Fs.files["game"] = damaged

  var does_load = true, is_saved = true
  _ = load("game") catch _ { does_load = false }
  dealt(2).write("game") catch _ { is_saved = false }
  expect is_saved == does_load
  expect Fs.files["game"] == if does_load { dealt(2).contents().into_bytes() } else { damaged }
}
