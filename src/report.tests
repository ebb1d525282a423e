import ./helpers { played, wandered }
import ./ring { PegCount }

test "the menu says what each card would do, or why it can't be played" {
  game = played(9, [1, 2, 3], [2, 2, 2])
  expect hands(game) == "X holds 1 3. O holds 2 4 5 6."
  expect menu(game, :o) == [
    "   2  (A and D are already joined)",
    "   4  A to F, crosses 1, cuts 1, claims 2: X 0, O 2",
    "   5  (A and G are already joined)",
    "   6  A to H, crosses 0, cuts 0, claims 0: X 1, O 0",
  ]
}

expect hands(played(7, [1, 2, 3, 4])) == "X holds 1 2 3 4. O holds no cards."

// An equilateral triangle covers 3 * sqrt(3) / (4 * pi) of its circle.
test "the list gives each region's shape, owner, area and corners" {
  expect regions(played(9, [1, 2, 3], [2, 2, 2]).board) == [
    "shape          owner       area  corners",
    "triangle       X       41.3497%  A D G",
    "rim piece      -       19.5501%  A B C D",
    "rim piece      -       19.5501%  A G H I",
    "rim piece      -       19.5501%  D E F G",
    "4 regions: 1 triangle, 3 rim pieces.",
  ]
}

test "a crossing is named by its two stretches" {
  lines = regions(played(9, [1, 2, 3], [2, 2, 2, 4]).board)
  expect lines[1].ends_with("  A D DG/AF")
  expect lines[2].ends_with("  A DG/AF G")
}

test "the list has as many triangles for each player as the scoreboard" (
  pegs: PegCount,
  seed: Int,
  choices: List<u8>,
) {
  board = wandered(pegs, seed, choices).board
  rows = regions(board).map(line => line.words().list().first_items(2).join(" "))
  expect scoreboard(board)
    == "X {rows.count(row => row == "triangle X")}, O {rows.count(row => row == "triangle O")}"
}

test "a card's cuts and claims are the triangles that go and come" (
  pegs: PegCount,
  seed: Int,
  choices: List<u8>,
) {
  game = wandered(pegs, seed, choices)
  card = game.moves().first() else return
  before = game.board.regions.filter(piece => piece.owner is not none)
  after = game.after(card).board.regions.filter(piece => piece.owner is not none)
  gone = before.count(piece => not after.has(piece))
  come = after.count(piece => not before.has(piece))
  expect effect(game, card).contains("cuts {gone}, claims {come}:")
}

test "a seven-pointed star is summed up" {
  expect finished_star(played(7, [1, 2], [2, 2, 2, 2, 2, 2, 2]).board) == [
    "The star is finished: ADGCFBEA",
    "7 stretches, 14 crossings.",
    "22 regions: 7 triangles, 7 quadrilaterals, 1 heptagon, 7 rim pieces.",
    "Final score: X 4, O 3. X wins.",  // They close on stretches 5, 6, 6, 6, 7, 7 and 7.
  ]
}

expect finished_star(played(7, [1, 2]).board).last() == "Final score: X 0, O 0. It's a draw."
