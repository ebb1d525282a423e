import random
import ./helpers { played, wandered }
import ./ring { Card }

// The card that a hint names, and the margin that it promises, if any, read back from its words.
fn read_hint(game: Game) -> (Card, Int?) {
  line = hint(game, normal_depth)
  card = line.cut('.').0.trim_prefix("Try ").to_int() else panic("a hint names a card")
  promise = line.cut_text("by at least ").1 else return (card, none)
  (card, promise.trim_suffix(".").to_int() else panic("a margin is a number"))
}

// The player's worst final lead, if they follow every hint and their opponent tries every card.
fn worst_ending(game: Game, player: Player) -> Int {
  if game.turn is none {
    return game.board.score(player) - game.board.score(player.opponent())
  }

  if game.turn == player { return worst_ending(game.after(read_hint(game).0), player) }
  game.moves().map(card => worst_ending(game.after(card), player)).sorted()[0]
}

test "the hints keep a promised win, whatever the opponent plays" (seed: Int) {
  var game = wandered(each(7, 9), seed, []), rng = random.new(seed)
  while game.turn is some(player) {
    if read_hint(game).1 is some(margin) { expect worst_ending(game, player) >= margin >= 1 }
    game = game.after(rng.choice(game.moves()) else panic("whoever has the turn has a card"))
  }
}

test "a promised margin can be all that the opponent allows" {
  game = played(7, [2, 3], [3, 1, 2, 4, 4])
  expect read_hint(game) == (4, some(4))
  expect worst_ending(game, :o) == 4
}
