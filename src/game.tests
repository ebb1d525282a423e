import ./helpers { played }

test "a played card passes to the opponent, who may play it straight back" {
  game = played(9, [1, 2, 3], [2])
  expect (game.hand(:x), game.hand(:o)) == ([1, 3], [2, 4, 5, 6])
  expect game.turn == :o
  expect game.after(2).hand(:x) == [1, 2, 3]
}

test "a card is refused if it isn't yours, or would go back along the thread" {
  game = played(9, [1, 2, 3], [2])
  expect game.refusal(each(-1, 0, 1, 7)) == :not_in_hand
  expect game.refusal(5) == :already_joined(Stretch { from: 3, to: 0 })
  expect game.moves() == [2, 4, 6]
}

test "a player with nothing to play passes" {
  // The thread runs A C E A D G E, and X's cards lead back to G and C.
  game = played(7, [1, 2], [1, 1, 2, 2, 2, 4])
  expect game.hand(:x) == [1, 4]
  expect (game.turn, game.moves()) == (:o, [3])
}

test "a deal is even, and X starts" (pegs: PegCount, seed: Int) {
  game = deal(pegs, seed)
  expect game.hand(:x).size == game.hand(:o).size
  expect game.turn == :x
}

test "every game ends, with the thread back at the first peg" (pegs: PegCount, seed: Int) {
  var game = deal(pegs, seed), rng = random.new(seed)
  while rng.choice(game.moves()) is some(card) { game = game.after(card) }
  expect game.board.tip == 0
  expect game.board.stretches.size <= pegs * (pegs - 3) / 2
  expect game.refusal(1) == :finished
}
