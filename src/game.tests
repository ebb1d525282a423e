import ./helpers { played, random_game }

test "a played card passes to the opponent, who may play it straight back" {
  game = played(9, [1, 2, 3], [2])
  expect (game.hand(:x), game.hand(:o)) == ([1, 3], [2, 4, 5, 6])
  expect game.turn == :o
  expect game.after(2).hand(:x) == [1, 2, 3]
}

test "a card is refused if it isn't yours, or would go back along the thread" {
  game = played(9, [1, 2, 3], [2])
  expect game.refusal(each(-1, 0, 1, 7)) == :not_in_hand
  expect game.refusal(5) == :already_joined(Stretch { from: 3, to: 0 })
  expect game.moves() == [2, 4, 6]
}

test "a player with nothing to play passes" {
  // The thread runs A C E A D G E, and X's cards lead back to G and C.
  game = played(7, [1, 2], [1, 1, 2, 2, 2, 4])
  expect game.hand(:x) == [1, 4]
  expect (game.turn, game.moves()) == (:o, [3])
}

test "a deal is even, and X starts" (pegs: PegCount, seed: Int) {
  game = deal(pegs, seed)
  expect game.hand(:x).size == game.hand(:o).size
  expect game.turn == :x
}

// These are the seeds that a game picks among. n cards can be halved in n! / ((n / 2)!)^2 ways.
test "every even deal turns up, and none much more often than another" {
  (pegs, possible) = each((7, 6), (9, 20), (11, 70), (13, 252))
  var counts = Map<List<Card>, Int>()
  for seed in 0..10_000 { counts.increment(deal(pegs, seed).hand(:x)) }
  expect counts.size == possible

  // A fair shuffle strays from the mean by about its square root.
  mean = 10_000.0 / F64(possible)
  for _, count in counts { expect (F64(count) - mean).abs() < 4.0 * mean.sqrt() }
}

test "every bit of the seed counts" {
  bit = each(0..64)
  seeds = [1, 2, 3]
  expect seeds.map(seed => deal(13, seed).holders)
    != seeds.map(seed => deal(13, seed ^ (1 <<% bit)).holders)
}

test "a seed that someone wrote down still gives the same deal" {
  expect deal(7, 7).hand(:x) == [3, 4]
  expect deal(9, 7).hand(:x) == [1, 3, 6]
  expect deal(11, 9999).hand(:x) == [3, 5, 6, 8]
  expect deal(13, 9999).hand(:x) == [3, 5, 7, 9, 10]
  expect deal(13, 20_270_107).hand(:x) == [2, 3, 5, 6, 10]
  expect deal(13, -5).hand(:x) == [1, 2, 7, 9, 10]
}

test "every game ends, with the thread back at the first peg" (pegs: PegCount, seed: Int) {
  game = random_game(pegs, seed).game
  expect game.board.tip == 0
  expect game.board.stretches.size <= pegs * (pegs - 3) / 2
  expect game.refusal(1) == :finished
}
