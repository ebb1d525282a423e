import ./helpers { allowed, random_game }
import ./history { replay }
import ./player { normal_depth }
import ./report
import ./ring { PegCount }

// The card that a hint names, and the margin that it promises, if any, read back from its words.
fn Promises.read_hint(edit self, history: History, depth: Size) -> (Card, Int?) {
  player = history.game.turn else panic("a hint is asked for before the star is finished")
  line = report.hint(player, ask(edit self, history, depth))
  card = line.cut('.').0.trim_prefix("Try ").to_int() else panic("a hint names a card")
  promise = line.cut_text("by at least ").1 else return (card, none)
  (card, promise.trim_suffix(".").to_int() else panic("a margin is a number"))
}

fn History.after(self, card: Card) -> History {
  var next = self
  next.play(allowed(@game, card))
  next
}

// The depths of the hints that a player asks for on one turn, before they play the last one's card.
type Asking = List<Size>

const only_normal: List<Asking> = [[normal_depth]]
const either_hint: List<Asking> = [[normal_depth], [hard_depth]]
const both_hints: List<Asking> = [[hard_depth, normal_depth], [normal_depth, hard_depth]]

// The player's worst final lead, if they ask in any of these ways on each turn, and their opponent
// tries every card. Every promise on the way has to be kept.
fn worst_ending(promises: Promises, history: History, player: Player, ways: [Asking]) -> Int {
  game = history.game
  if game.turn is none {
    return game.board.score(player) - game.board.score(player.opponent())
  }

  if game.turn != player {
    endings = game.moves().map(card => worst_ending(promises, history.after(card), player, ways))
    return endings.sorted()[0]
  }

  endings = ways.map(depths => {
    var asked = promises
    answers = depths.map(depth => asked.read_hint(history, depth))
    (card, _) = answers[answers.size - 1]
    ending = worst_ending(asked, history.after(card), player, ways)
    for (_, promise) in answers {
      if promise is some(margin) { expect ending >= margin }
    }

    ending
  })

  endings.sorted()[0]
}

// Asks for a hint on each turn of a random game, and follows up each win that's promised, both by
// playing its card and by asking again first.
fn expect_promises_kept(pegs: PegCount, seed: Int, first_depth: Size, ways: [Asking]) {
  var history = History.new(pegs, seed)
  for play in random_game(pegs, seed).plays {
    var promises = Promises.new()
    if promises.read_hint(history, first_depth) is (card, some(margin)) {
      expect worst_ending(promises, history.after(card), play.player, ways) >= margin >= 1
      expect worst_ending(promises, history, play.player, ways) >= margin
    }

    history = history.after(play.card)
  }
}

test "the hints keep a promised win, whatever the opponent plays" (seed: Int) {
  expect_promises_kept(each(7, 9), seed, normal_depth, only_normal)
}

test "so does any mix of hint and hint hard" (seed: Int) {
  expect_promises_kept(7, seed, each(normal_depth, hard_depth), either_hint)
}

test "so does asking for both on one turn, in either order" (seed: Int) {
  expect_promises_kept(7, seed, each(normal_depth, hard_depth), only_normal + both_hints)
}

// In each of these games, normal's own cards would fail to win after one of hard's promises.
test "so does any mix on 9 pegs" {
  expect_promises_kept(9, each(0, 5, 19, 24), hard_depth, either_hint)
}

test "a promised margin can be all that the opponent allows" {
  history = replay(7, 4, [3, 1, 2, 4, 4])
  var promises = Promises.new()
  expect promises.read_hint(history, normal_depth) == (4, some(4))
  expect worst_ending(promises, history, :o, only_normal) == 4
}

// On 7 pegs with seed 6, hard promises O a win by 4 after 3 4 4, if O plays 4.
test "a win is owed to whoever plays the hints' cards, or has no other" {
  var promises = Promises.new()
  expect promises.owed(replay(7, 6, [3, 4, 4])) is none
  expect promises.read_hint(replay(7, 6, [3, 4, 4]), hard_depth) == (4, some(4))
  expect promises.owed(replay(7, 6, [3, 4, 4])) == 4
  expect promises.owed(replay(7, 6, [3, 4, 4, 4])) is none  // It's X's turn.
  expect promises.owed(replay(7, 6, [3, 4, 4, 4, 4])) == 4

  // Card 2 is O's own idea until a hint names it. After X's reply, O has only one card to play.
  expect promises.owed(replay(7, 6, [3, 4, 4, 4, 4, 2, 2])) is none
  expect promises.read_hint(replay(7, 6, [3, 4, 4, 4, 4]), normal_depth) == (2, some(4))
  expect promises.owed(replay(7, 6, [3, 4, 4, 4, 4, 2, 2])) == 4
  expect promises.owed(replay(7, 6, [3, 4, 4, 4, 4, 2, 2, 2, 2])) == 4

  // Card 4 goes against that hint.
  strayed = replay(7, 6, [3, 4, 4, 4, 4, 4, 4])
  expect strayed.game.turn == :o and promises.owed(strayed) is none
}

test wider {
  none, none => none
  2, none    => 2
  none, 3    => 3
  2, 3       => 3
  3, 2       => 3
}
