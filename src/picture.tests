import math { tau }
import ./helpers { played, played_to_the_end, wandered }
import ./ring { PegCount }

test "a triangle is drawn between its pegs, and filled with its owner's mark" {
  expect draw(played(9, [1, 2, 3], [2, 2, 2]).board, :ascii).join("\n") == """
                                    [A]
                            . .. '' :': '' .. .
                        .' '       .'x'.       ' '.
                 I  .. '          :'xxx':          ' ..  B
                  .'             :'xxxxx':             '.
                .'              :xxxxxxxxx:              '.
               .              .:xxxxxxxxxxx:.              .
             .'              .:xxxxxxxxxxxxx:.              '.
            '               .'xxxxxxxxxxxxxxx'.               '
           .'              .'xxxxxxxxxxxxxxxxx'.              '.
          '               :'xxxxxxxxxxxxxxxxxxx':               '
         .'              :'xxxxxxxxxxxxxxxxxxxxx':              '.
      H  .              :xxxxxxxxxxxxxxxxxxxxxxxxx:              .  C
         '            .:xxxxxxxxxxxxxxxxxxxxxxxxxxx:.            '
         :           .:xxxxxxxxxxxxxxxxxxxxxxxxxxxxx:.           :
         .          .'xxxxxxxxxxxxxxxxxxxxxxxxxxxxxxx'.           .
         :         :'xxxxxxxxxxxxxxxxxxxxxxxxxxxxxxxxx':         :
         .        :'xxxxxxxxxxxxxxxxxxxxxxxxxxxxxxxxxxx':        .
         '       :xxxxxxxxxxxxxxxxxxxxxxxxxxxxxxxxxxxxxxx:       '
         '.    .:xxxxxxxxxxxxxxxxxxxxxxxxxxxxxxxxxxxxxxxxx:.    .'
          .   .:xxxxxxxxxxxxxxxxxxxxxxxxxxxxxxxxxxxxxxxxxxx:.   .
           '..'xxxxxxxxxxxxxxxxxxxxxxxxxxxxxxxxxxxxxxxxxxxxx'..'
            .:...............................................:.
          G  '.                                             .'  D
               '                                           '
                '.                                       .'
                  '.                                   .'
                    '' .                           . ''
                        '. .                   . .'
                            ' '' .. ... .. '' '
                          F                     E
    """
}

test "the README's picture has both players' marks, in braille" {
  expect draw(played(9, [1, 5, 6], [1, 1, 5, 4]).board, :braille).join("\n") == """
                                     A
                            ⢀ ⠄⠠ ⠂⠐ ⠂⠐⢔ ⠂⠐ ⠄⠠ ⡀
                        ⢀⠐ ⠁           ⠑⠢⡀     ⠈ ⠂⡀
                 I  ⢀⠠ ⠁                 ⠈⠢⢄       ⠈ ⠄⡀  B
                  ⡀⠐                        ⠑⢄⡀       ⢀⣢⢀
                ⡀⠂                            ⠈⠢⡀   ⢀⠔⠁⡜ ⠐⢀
               ⠄                                ⠈⠑⣤⠊⠁oo⡇   ⠠
             ⠠⠁                                ⢀⠔⠊ ⠉⠢⡀⢸     ⠈⠄
            ⠐                                ⡠⠔⠁     ⠈⡞⢄      ⠂
           ⠄⠁                             ⢀⡠⠊        ⢀⠇x⠑⠤⡀   ⠈⠠
          ⠐                             ⢀⠔⠁          ⢸xxxx⠈⠢⣀   ⠂
         ⢀⠁                           ⢀⠔⠁            ⡎xxxxxxx⠑⢄⡀⠈⡀
      H  ⠠                          ⡠⠒⠁             ⢀⠇xxxxxxxxx⠈⠢⡄  C
         ⠂                       ⢀⠤⠊                ⢸xxxxxxxxxxx⢠⠚
         ⡁                     ⡠⠔⠁                  ⡇xxxxxxxxxx⢠⠃⢈
         ⠄                  ⢀⡠⠊                    ⢰⠁xxxxxxxxx⡰⠁  ⠄
         ⡁                ⢀⠔⠁                      ⡸xxxxxxxx⢀⠜⠁  ⢈
         ⠄              ⡠⠊⠁                        ⡇xxxxxxx⢀⠎    ⠠
         ⠐           ⢀⠔⠊                          ⢰⠁xxxxxx⢠⠊     ⠂
         ⠈⡀        ⡠⠔⠁                            ⡜xxxxxx⢠⠃     ⢀⠁
          ⠠     ⢀⡠⠊                               ⡇xxxxx⡰⠁      ⠄
           ⠂⡀ ⢀⠔⠁                                ⢸xxxxx⡰⠁     ⢀⠐
            ⠠⠊⠁                                  ⡜xxxx⡜       ⠄
         [G] ⠐⡀                                 ⢀⠇xx⢀⠜      ⢀⠂  D
               ⠂                                ⢸xx⢀⠎      ⠐
                ⠁⠄                              ⡎x⢠⠊     ⠠⠈
                  ⠁⠠                           ⢀⠇⢠⠃    ⠄⠈
                    ⠈⠐ ⡀                       ⢸⡰⠁ ⢀ ⠂⠁
                        ⠈⠠ ⡀                   ⣾⠁⠄⠁
                            ⠈ ⠂⠐ ⠄⠠ ⠄⢀⠠ ⠄⠠ ⠂⠐ ⠁
                          F                     E
    """
}

test "every peg is named once, and the tip's name is in brackets" (
  pegs: PegCount,
  seed: Int,
  choices: List<u8>,
  style: Style,
) {
  board = wandered(pegs, seed, choices).board
  lines = draw(board, style)
  text = lines.join("\n")
  for peg in 0..pegs { expect text.count("{ring.peg_name(peg)}") == 1 }
  expect text.contains("[{ring.peg_name(board.tip)}]")
  expect lines.all(line => line.char_count() <= 80)
  expect text.is_ascii() == (style == :ascii)
  if board.score(:x) == 0 { expect not text.contains("x") }
  if board.score(:o) == 0 { expect not text.contains("o") }
}

// The rest reads a picture back as a person would see it. A Spot is in dots, right and down from
// the top left of what's printed.
type Spot = (F64, F64)

// The blank row under the first peg's name isn't printed, so the center is a row above the
// canvas's.
const center: Spot = (67.0, 62.0)

// A dot that's drawn for a point can be half its own diagonal away from it.
const dot_reach = 0.71

// The column and row of each of a braille character's bits, from Unicode's dots 1 to 8.
const unicode_dots = [(0, 0), (0, 1), (0, 2), (1, 0), (1, 1), (1, 2), (0, 3), (1, 3)]

fn dots_in(char: Char) -> List<(Int, Int)> {
  var dots = List<(Int, Int)>()
  if 0x2800 <= Int(char) <= 0x28ff {
    for bit, dot in unicode_dots {
      if ((Int(char) >> bit) & 1) == 1 { dots.push(dot) }
    }
  }

  dots
}

fn seen_dots(lines: [Text]) -> List<Spot> {
  var spots = List<Spot>()
  for row, line in lines {
    for column, char in line.char_list() {
      for (x, y) in dots_in(char) {
        spots.push((F64(2 * column + x) + 0.5, F64(4 * row + y) + 0.5))
      }
    }
  }

  spots
}

fn middle_of(row: Int, column: Int) -> Spot { (F64(2 * column + 1), F64(4 * row + 2)) }

fn spot_of(point: Point) -> Spot { (center.0 + 57.0 * point.x, center.1 - 57.0 * point.y) }

// Pegs go clockwise from the top.
fn peg_spot(pegs: Int, peg: Int) -> Spot {
  angle = tau * F64(peg) / F64(pegs)
  spot_of(Point { x: angle.sin(), y: angle.cos() })
}

fn distance(a: Spot, b: Spot) -> F64 { ((a.0 - b.0).powi(2) + (a.1 - b.1).powi(2)).sqrt() }

// Twice the area of a triangle, with a sign that says which way it turns.
fn turn(a: Spot, b: Spot, c: Spot) -> F64 { (b.0 - a.0) * (c.1 - a.1) - (b.1 - a.1) * (c.0 - a.0) }

fn is_on_line(dot: Spot, a: Spot, b: Spot) -> Bool {
  turn(a, b, dot).abs() < dot_reach * distance(a, b)
}

fn expect_dots_show_thread(board: Board, lines: [Text]) {
  ends =
    board.stretches.map(laid => (peg_spot(board.pegs, laid.from), peg_spot(board.pegs, laid.to)))
  dots = seen_dots(lines)

  // Every dot belongs to the rim or to a stretch.
  for dot in dots {
    expect distance(dot, center) < 57.0 + dot_reach
    expect distance(dot, center) > 57.0 - dot_reach or ends.any(((a, b)) => is_on_line(dot, a, b))
  }

  // Every stretch can be followed from peg to peg, so no mark or name hides any of it.
  for (a, b) in ends {
    own_dots = dots.filter(dot => is_on_line(dot, a, b))
    for step in 0..=120 {
      along = F64(step) / 120.0
      spot = (a.0 + (b.0 - a.0) * along, a.1 + (b.1 - a.1) * along)
      expect own_dots.any(dot => distance(dot, spot) < 2.0 * dot_reach)
    }
  }
}

// A character that has no dots is a triangle's mark if it's in one, and otherwise blank.
fn expect_marks_show_owners(board: Board, lines: [Text]) {
  triangles = board.regions.filter_map(region => {
    mark: Char = if try region.owner == :x { 'x' } else { 'o' }
    some((mark, region.corners.map(corner => spot_of(corner.point))))
  })

  for row, line in lines {
    for column, char in line.char_list() {
      if char is not ' ' | 'x' | 'o' { continue }
      spot = middle_of(row, column)
      around = triangles.first_where(((_, corners)) => {
        [0, 1, 2].all(at => turn(corners[at], corners[(at + 1) % 3], spot) > 0.0)
      })

      expect char == if around is some((mark, _)) { mark } else { ' ' }
    }
  }
}

// Each name is outside the rim, and within three characters of its peg.
fn expect_names_beside_pegs(board: Board, lines: [Text]) {
  for row, line in lines {
    for column, char in line.char_list() {
      if char is not 'A'..='M' { continue }
      spot = middle_of(row, column)
      expect distance(spot, center) > 57.0
      expect distance(spot, peg_spot(board.pegs, Int(char) - 65)) < 8.0
    }
  }
}

// ASCII shows whether a character has dots in its top half, its bottom half or both.
fn in_ascii(line: Str) -> Text {
  var plain = ""
  for char in line.chars {
    rows = dots_in(char).map(dot => dot.1)
    plain.push_char(match (rows.any(row => row < 2), rows.any(row => row >= 2)) {
      (true, true) => ':'
      (true, false) => '\''
      (false, true) => '.'
      (false, false) => char
    })
  }

  plain
}

fn expect_picture_shows(board: Board) {
  lines = draw(board, :braille)
  expect_dots_show_thread(board, lines)
  expect_marks_show_owners(board, lines)
  expect_names_beside_pegs(board, lines)
  expect draw(board, :ascii) == lines.map(line => in_ascii(line))
}

test "the picture shows the thread, the owners and the pegs where they are" (
  pegs: PegCount,
  seed: Int,
  choices: List<u8>,
) {
  expect_picture_shows(wandered(pegs, seed, choices).board)
}

test "so does the picture of a finished star, on every ring" {
  game = played_to_the_end(each(7, 9, 11, 13), 1)
  expect game.turn is none
  expect_picture_shows(game.board)
}

// The brackets are the widest thing that's written near the thread.
test "the tip's brackets hide no thread, at any peg" {
  pegs: PegCount = each(7, 9, 11, 13)
  for tip in 1..pegs {
    var board = Board.new(pegs)
    board.pull_to(tip, :x)
    expect seen_dots(draw(board, :braille)).count(dot => distance(dot, center) > 56.0) >= rim_dots
    expect_picture_shows(board)
  }
}
