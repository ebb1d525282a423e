import math { pi, tau }
import ./helpers { played, played_to_the_end, wandered }
import ./ring { PegCount }

test "the menu says what each card would do, or why it can't be played" {
  game = played(9, [1, 2, 3], [2, 2, 2])
  expect hands(game) == "X holds 1 3. O holds 2 4 5 6."
  expect menu(game, :o) == [
    "   2  (A and D are already joined)",
    "   4  A to F, crosses 1, cuts 1, claims 2: X 0, O 2",
    "   5  (A and G are already joined)",
    "   6  A to H, crosses 0, cuts 0, claims 0: X 1, O 0",
  ]
}

expect hands(played(7, [1, 2, 3, 4])) == "X holds 1 2 3 4. O holds no cards."

expect rank(Outlook { margin: 2, lead: 2 }) == "wins by 2"
expect rank(Outlook { margin: 0, lead: 2 }) == "2 ahead"
expect rank(Outlook { margin: 0, lead: 0 }) == "level"
expect rank(Outlook { margin: 0, lead: -2 }) == "2 behind"
expect rank(Outlook { margin: -2, lead: -2 }) == "loses by 2"

// An equilateral triangle covers 3 * sqrt(3) / (4 * pi) of its circle.
test "the list gives each region's shape, owner, area and corners" {
  expect regions(played(9, [1, 2, 3], [2, 2, 2]).board) == [
    "shape          owner       area  corners",
    "triangle       X       41.3497%  A D G",
    "rim piece      -       19.5501%  A B C D",
    "rim piece      -       19.5501%  A G H I",
    "rim piece      -       19.5501%  D E F G",
    "4 regions: 1 triangle, 3 rim pieces.",
  ]
}

test "a crossing is named by its two stretches" {
  lines = regions(played(9, [1, 2, 3], [2, 2, 2, 4]).board)
  expect lines[1].ends_with("  A D DG/AF")
  expect lines[2].ends_with("  A DG/AF G")
}

test "the list has as many triangles for each player as the scoreboard" (
  pegs: PegCount,
  seed: Int,
  choices: List<u8>,
) {
  board = wandered(pegs, seed, choices).board
  rows = regions(board).map(line => line.words().list().first_items(2).join(" "))
  expect scoreboard(board)
    == "X {rows.count(row => row == "triangle X")}, O {rows.count(row => row == "triangle O")}"
}

// The list is checked from its own words: a row's corners alone say what its shape and area must
// be.
data Row { shape: Text, owner: Text, percent: F64, corners: List<Text> }

fn read_row(line: Str) -> Row {
  words = line[15..].words().list()
  Row {
    shape: line[..15].trim(),
    owner: words[0],
    percent: words[1].trim_suffix("%").to_float() else panic("an area is a number"),
    corners: words[2..].map(word => "{word}"),
  }
}

fn peg_spot(pegs: Int, name: u8) -> (F64, F64) {
  angle = tau * F64(name - 'A') / F64(pegs)
  (angle.cos(), angle.sin())
}

// A corner is written as "A" or as "AC/EB".
fn corner_spot(pegs: Int, name: Str) -> (F64, F64) {
  (ax, ay) = peg_spot(pegs, name[0])
  if name.size == 1 { return (ax, ay) }
  (bx, by) = peg_spot(pegs, name[1])
  ((cx, cy), (dx, dy)) = (peg_spot(pegs, name[3]), peg_spot(pegs, name[4]))
  along = ((cx - ax) * (dy - cy) - (cy - ay) * (dx - cx))
    / ((bx - ax) * (dy - cy) - (by - ay) * (dx - cx))
  (ax + along * (bx - ax), ay + along * (by - ay))
}

fn Row.sides(self) -> List<(Text, Text)> {
  List.filled_by(@corners.size, at => (@corners[at], @corners[(at + 1) % @corners.size]))
}

// No card joins a peg to the next, so such a side is an arc of the rim.
fn Row.arcs(self, pegs: Int) -> Int {
  @sides().count(((from, to)) => {
    from.size == 1 and to.size == 1 and Int(to[0] - 'A') == (Int(from[0] - 'A') + 1) % pegs
  })
}

// The polygon's area by the shoelace formula, and the sliver that each arc adds to it.
fn Row.measured_percent(self, pegs: Int) -> F64 {
  angle = tau / F64(pegs)
  var area = F64(@arcs(pegs)) * (angle - angle.sin()) / 2.0
  for (from, to) in @sides() {
    (a, b) = (corner_spot(pegs, from), corner_spot(pegs, to))
    area += (a.0 * b.1 - a.1 * b.0) / 2.0
  }

  100.0 * area / pi
}

const polygons: List<Text> = [
  "triangle", "quadrilateral", "pentagon", "hexagon", "heptagon", "octagon", "nonagon",
  "10-gon", "11-gon", "12-gon", "13-gon",
]

test "a polygon is named by its sides" {
  for at, name in polygons { expect polygon_name(at + 3) == name }
}

fn expect_list_is_true(board: Board) {
  lines = regions(board)
  rows = lines[1..lines.size - 1].map(line => read_row(line))
  expect rows.size == board.regions.size
  expect Set.of(rows.map(row => row.corners.sorted())).size == rows.size
  for row in rows {
    expect row.shape
      == if row.arcs(board.pegs) > 0 { "rim piece" } else { polygons[row.corners.size - 3] }
    expect (row.owner == "-") == (row.shape != "triangle")
    expect (row.percent - row.measured_percent(board.pegs)).abs() < 0.000051
  }

  // X's triangles, then O's, then the other polygons and the rim pieces, each from the largest.
  shapes = polygons + ["rim piece"]
  places = rows.map(row => {
    (shapes.find(row.shape) else panic("a shape has a name"), row.owner == "O", -row.percent)
  })

  for at in 1..places.size { expect places[at - 1] <= places[at] }

  tally = shapes.filter_map(shape => {
    count = rows.count(row => row.shape == shape)
    if count == 0 { none } else { some("{count} {shape}{if count == 1 { "" } else { "s" }}") }
  })

  expect lines.last()
    == "{rows.size} region{if rows.size == 1 { "" } else { "s" }}: {tally.join(", ")}."
}

test "each row's shape, area and place in the list fit its corners" (
  pegs: PegCount,
  seed: Int,
  choices: List<u8>,
) {
  expect_list_is_true(wandered(pegs, seed, choices).board)
}

test "so do the rows of a finished star, on every ring" {
  game = played_to_the_end(each(7, 9, 11, 13), each(1, 2, 3))
  expect game.turn is none
  expect_list_is_true(game.board)
}

test "a card's cuts and claims are the triangles that go and come" (
  pegs: PegCount,
  seed: Int,
  choices: List<u8>,
) {
  game = wandered(pegs, seed, choices)
  card = game.moves().first() else return
  before = game.board.regions.filter(piece => piece.owner is not none)
  after = game.after(card).board.regions.filter(piece => piece.owner is not none)
  gone = before.count(piece => not after.has(piece))
  come = after.count(piece => not before.has(piece))
  expect effect(game, card).contains("cuts {gone}, claims {come}:")
}

test "a seven-pointed star is summed up" {
  expect finished_star(played(7, [1, 2], [2, 2, 2, 2, 2, 2, 2]).board) == [
    "The star is finished: ADGCFBEA",
    "7 stretches, 14 crossings.",
    "22 regions: 7 triangles, 7 quadrilaterals, 1 heptagon, 7 rim pieces.",
    "Final score: X 4, O 3. X wins.",  // They close on stretches 5, 6, 6, 6, 7, 7 and 7.
  ]
}

expect finished_star(played(7, [1, 2]).board).last() == "Final score: X 0, O 0. It's a draw."
