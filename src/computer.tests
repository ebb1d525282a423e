import random
import ./helpers { played, wandered }
import ./ring { PegCount }

test "one stretch ahead, it takes the most that it can" {
  // The thread runs A D G. Card 2 closes ADG, card 3 only crosses AD, and card 1 meets nothing.
  expect choose(played(9, [1, 2, 3], [2, 2]), 1) == Choice { card: 2, lead: 1 }
}

test "with nothing to gain, it plays its lowest card" {
  expect choose(played(9, [2, 4, 6]), 1) == Choice { card: 2, lead: 0 }
}

test "two stretches ahead, it sees that its triangle would be cut away" {
  game = played(9, [1, 2, 3], [2, 2])
  expect choose(game.after(2), 1).lead == 2
  expect choose(game, 2).card != 2
}

test "a search to the end foretells the final scoreboard" (seed: Int) {
  var game = wandered(7, seed, [])
  promised = choose(game, 14).lead
  while game.turn is not none { game = game.after(choose(game, 14).card) }
  expect game.board.score(:x) - game.board.score(:o) == promised
}

fn minimax(game: Game, player: Player, depth: Int) -> Int {
  if depth == 0 or game.turn is none {
    return game.board.score(player) - game.board.score(player.opponent())
  }

  leads = game.moves().map(card => minimax(game.after(card), player, depth - 1)).sorted()
  if game.turn == player { leads[leads.size - 1] } else { leads[0] }
}

// The lowest of the cards that give the best lead, and that lead.
fn plain_choice(game: Game, player: Player, depth: Int) -> Choice {
  choices = game.moves().map(card => {
    Choice { card, lead: minimax(game.after(card), player, depth - 1) }
  })

  choices.sorted_by(choice => (-choice.lead, choice.card))[0]
}

type Depth = Int where 1 <= it <= 3

test "it agrees with a search that prunes nothing" (
  pegs: PegCount,
  seed: Int,
  choices: List<u8>,
  depth: Depth,
) {
  game = wandered(pegs, seed, choices)
  player = game.turn else return
  expect choose(game, depth).lead == minimax(game, player, depth)
  expect choose(game, depth) == plain_choice(game, player, depth)
}

// Pruning has most room to go wrong in a deep search, and late in a game, when players pass.
test "it agrees with that search on every turn of a game, looking to the end" (seed: Int) {
  var game = wandered(7, seed, []), rng = random.new(seed)
  while game.turn is some(player) {
    expect choose(game, 14) == plain_choice(game, player, 14)
    game = game.after(rng.choice(game.moves()) else panic("whoever has the turn has a card"))
  }
}
