import ./helpers { played, wandered }
import ./ring { PegCount }

test "one stretch ahead, it takes the most that it can" {
  // The thread runs A D G. Card 2 closes ADG, card 3 only crosses AD, and card 1 meets nothing.
  expect choose(played(9, [1, 2, 3], [2, 2]), 1) == Choice { card: 2, lead: 1 }
}

test "with nothing to gain, it plays its lowest card" {
  expect choose(played(9, [2, 4, 6]), 1) == Choice { card: 2, lead: 0 }
}

test "two stretches ahead, it sees that its triangle would be cut away" {
  game = played(9, [1, 2, 3], [2, 2])
  expect choose(game.after(2), 1).lead == 2
  expect choose(game, 2).card != 2
}

test "a search to the end foretells the final scoreboard" (seed: Int) {
  var game = wandered(7, seed, [])
  promised = choose(game, 14).lead
  while game.turn is not none { game = game.after(choose(game, 14).card) }
  expect game.board.score(:x) - game.board.score(:o) == promised
}

fn minimax(game: Game, player: Player, depth: Int) -> Int {
  if depth == 0 or game.turn is none {
    return game.board.score(player) - game.board.score(player.opponent())
  }

  leads = game.moves().map(card => minimax(game.after(card), player, depth - 1)).sorted()
  if game.turn == player { leads[leads.size - 1] } else { leads[0] }
}

type Depth = Int where 1 <= it <= 3

test "it agrees with a search that prunes nothing" (
  pegs: PegCount,
  seed: Int,
  choices: List<u8>,
  depth: Depth,
) {
  game = wandered(pegs, seed, choices)
  player = game.turn else return
  expect choose(game, depth).lead == minimax(game, player, depth)
}
