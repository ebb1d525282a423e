import random

// Lays a thread through the named pegs, starting from A, with X and O taking turns.
fn threaded(pegs: PegCount, names: Str) -> Board {
  var board = Board.new(pegs), player = Player.x
  for name in names.bytes {
    board.pull_to(Int(name - 'A'), player)
    player = player.opponent()
  }

  board
}

fn Board.scores(self) -> (Int, Int) { (@score(:x), @score(:o)) }

test "a three-cornered piece on the rim isn't a triangle" {
  board = threaded(9, "CE")
  expect board.regions.map(region => region.corners.size).sorted() == [3, 3, 7]
  expect board.scores() == (0, 0)
}

test "closing a triangle claims it" { expect threaded(9, "DGA").scores() == (1, 0) }

test "a cut through a triangle's corner takes it away, and claims both halves" {
  expect threaded(9, "DGAE").scores() == (0, 2)
}

test "cutting your own triangle leaves you its tip" {
  // CH takes the tip off ADG, and makes one more triangle with AC and AD.
  expect threaded(9, "DGACH").scores() == (2, 0)
}

test "a pentagram has five points around a pentagon" {
  board = threaded(9, "EHCFA")
  expect board.regions.size == 11
  expect board.scores() == (3, 2)  // CF closes the points at C and E, and FA the other three.
}

// The model finds triangles with no regions and no coordinates of the board's. Three stretches
// bound one if each pair meets, at three different points, and no other stretch gets between those.
type Spot = (F64, F64)

fn spot(pegs: Int, peg: Int) -> Spot {
  angle = (360.0 * F64(peg) / F64(pegs)).to_radians()
  (angle.cos(), angle.sin())
}

// The a, b and c of the line ax + by = c.
fn equation(pegs: Int, stretch: Stretch) -> (F64, F64, F64) {
  (p, q) = (spot(pegs, stretch.from), spot(pegs, stretch.to))
  (q.1 - p.1, p.0 - q.0, (q.1 - p.1) * p.0 + (p.0 - q.0) * p.1)
}

fn meeting(first: (F64, F64, F64), second: (F64, F64, F64)) -> Spot? {
  ((a, b, c), (d, e, f)) = (first, second)
  determinant = a * e - b * d
  if determinant.abs() < 1e-9 { return none }
  (x, y) = ((c * e - b * f) / determinant, (a * f - c * d) / determinant)
  if x * x + y * y < 1.0 + 1e-9 { (x, y) } else { none }
}

// Lists each triangle by the positions of its stretches in the thread, earliest first.
fn model_triangles(pegs: Int, stretches: [Stretch]) -> List<(Int, Int, Int)> {
  lines = stretches.map(stretch => equation(pegs, stretch))
  var triangles = List<(Int, Int, Int)>()
  for k in 0..lines.size {
    for j in 0..k {
      p = meeting(lines[j], lines[k]) else continue
      for i in 0..j {
        q = meeting(lines[i], lines[j]) else continue
        r = meeting(lines[i], lines[k]) else continue
        if (p.0 - q.0).abs() + (p.1 - q.1).abs() < 1e-9 { continue }
        is_cut = lines.any(((a, b, c)) => {
          [p, q, r].any(((x, y)) => a * x + b * y - c > 1e-9)
            and [p, q, r].any(((x, y)) => a * x + b * y - c < -1e-9)
        })

        if not is_cut { triangles.push((i, j, k)) }
      }
    }
  }

  triangles
}

fn Board.sides_of(self, region: Region) -> (Int, Int, Int) {
  positions = region.corners
    .filter_map(corner => {
      if corner.next_side is :thread(stretch) { @stretches.find(stretch) } else { none }
    })
    .sorted()

  (positions[0], positions[1], positions[2])
}

fn Board.expect_model_agrees(self, layers: [Player]) {
  triangles = model_triangles(@pegs, @stretches)
  for player in Player.all {
    // A triangle is fresh when the last of its three stretches is laid.
    expected = triangles.filter(triangle => layers[triangle.2] == player)
    owned = @regions.filter(region => region.owner == player).map(region => @sides_of(region))
    expect owned.sorted() == expected.sorted()
    expect @score(player) == expected.size
  }

  // By Euler's formula, each stretch and each crossing adds one region.
  crossings = @stretches.sum(stretch => @crossings_with(stretch)) / 2
  expect @regions.size == 1 + @stretches.size + crossings

  // The regions cover the board, and none is so small that the list would show it as nothing.
  var covered = 0.0
  for region in @regions {
    expect region.share(@pegs) > 1e-6
    covered += region.share(@pegs)
  }

  expect (covered - 1.0).abs() < 1e-9
}

test "triangles and their owners match a model, after every stretch" (
  pegs: PegCount,
  steps: List<(u8, Player)>,
) {
  var board = Board.new(pegs), layers = List<Player>()
  for (choice, player) in steps {
    to = ring.landing(pegs, board.tip, 1 + Int(choice) % (pegs - 3))
    if board.is_joined(Stretch { from: board.tip, to }) { continue }
    board.pull_to(to, player)
    layers.push(player)
    board.expect_model_agrees(layers)
  }
}

// The pegs that some card could take the thread on to.
fn Board.free_pegs(self) -> List<Peg> {
  List
    .filled_by(@pegs - 3, at => ring.landing(@pegs, @tip, at + 1))
    .filter(to => not @is_joined(Stretch { from: @tip, to }))
}

// Generated lists are mostly short, and it's a crowded board that has the smallest regions.
test "a thread that goes on until it's stuck matches the model" (pegs: PegCount, seed: Int) {
  var board = Board.new(pegs), layers = List<Player>(), rng = random.new(seed)
  while rng.choice(board.free_pegs()) is some(to) {
    player = Player.all[rng.below(2)]
    board.pull_to(to, player)
    layers.push(player)
  }

  board.expect_model_agrees(layers)
}

// Checks this thread and every way to go on with it, and returns how many of them are finished.
fn Board.expect_all_agree(self, layers: [Player]) -> Int {
  @expect_model_agrees(layers)
  if @free_pegs().is_empty() {
    expect @tip == 0
    return 1
  }

  player = Player.all[layers.size % 2]
  @free_pegs().sum(to => {
    var next = copy self
    next.pull_to(to, player)
    next.expect_all_agree(layers + [player])
  })
}

test "every thread that 7 pegs allow matches the model, and ends at the first peg" {
  expect Board.new(7).expect_all_agree([]) == 5608
}

// Lays every diagonal in one unbroken thread. With a prime number of pegs, each skip makes a star
// that visits them all and comes home.
test "a ring with every diagonal matches the model" {
  pegs: PegCount = each(7, 11, 13)
  var board = Board.new(pegs), layers = List<Player>()
  for card in 1..=(pegs - 3) / 2 {
    for turn in 0..pegs {
      layers.push(Player.all[turn % 2])
      board.pull_to(ring.landing(pegs, board.tip, card), Player.all[turn % 2])
    }
  }

  board.expect_model_agrees(layers)

  // These are the known counts for regular polygons, with their sides bent out to the rim.
  expect board.regions.size == match pegs {
    7 => 50
    11 => 375
    else => 781
  }
}
