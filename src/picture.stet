// A rough picture of the board. Each character is a cell of 2 by 4 dots, which are about square.
import ./board { Board }
import ./geometry { Point }
import ./ring

pub type Style = braille | ascii

const columns = 67
const rows = 33
const radius = 57.0        // in dots
const label_radius = 1.09  // in radii
const rim_dots = 120

// `dots` has one bit for each dot, in braille's order. A letter hides them.
type Cell { dots: u8 = 0, letter: Char? = none }
type Canvas { cells: List<Cell> }

const dot_bits: [[u8; 2]; 4] = [[0x01, 0x08], [0x02, 0x10], [0x04, 0x20], [0x40, 0x80]]

// The column and row of the dot that a point falls in.
fn dot_at(point: Point) -> (Int, Int) {
  x = (F64(columns) + radius * point.x).floor().to_int(0, 2 * columns - 1)
  y = (F64(2 * rows) - radius * point.y).floor().to_int(0, 4 * rows - 1)
  (x else panic("the board fits the canvas"), y else panic("the board fits the canvas"))
}

fn cell_at(point: Point) -> Int {
  (x, y) = dot_at(point)
  y / 4 * columns + x / 2
}

fn cell_center(cell: Int) -> Point {
  (x, y) = (cell % columns * 2 + 1, cell / columns * 4 + 2)
  Point { x: F64(x - columns) / radius, y: F64(2 * rows - y) / radius }
}

fn Canvas.plot(edit self, point: Point) {
  (x, y) = dot_at(point)
  @cells[cell_at(point)].dots |= dot_bits[y % 4][x % 2]
}

fn Canvas.draw_thread(edit self, board: Board) {
  for stretch in board.stretches {
    line = geometry.line_of(board.pegs, stretch)

    // One dot for each step along the longer axis keeps the line thin.
    span = max((line.to.x - line.from.x).abs(), (line.to.y - line.from.y).abs())
    steps = (span * radius).ceil().to_int() else panic("a stretch has a length")
    for step in 0..=steps { @plot(line.at(F64(step) / F64(steps))) }
  }
}

// Marks never hide the thread, so a small or thin triangle gets none.
fn Canvas.mark_triangles(edit self, board: Board) {
  for region in board.regions {
    owner = region.owner else continue
    for at in 0..@cells.size {
      if @cells[at].dots == 0 and region.encloses(cell_center(at)) {
        @cells[at].letter = owner.mark
      }
    }
  }
}

fn Canvas.label_pegs(edit self, board: Board) {
  for peg in 0..board.pegs {
    point = geometry.peg_point(board.pegs, peg)
    at = cell_at(Point { x: point.x * label_radius, y: point.y * label_radius })
    @cells[at].letter = ring.peg_name(peg)
    if peg == board.tip {
      @cells[at - 1].letter = '['
      @cells[at + 1].letter = ']'
    }
  }
}

fn Cell.char(self, style: Style) -> Char {
  if @letter is some(letter) { return letter }
  if @dots == 0 { return ' ' }
  match style {
    :braille => Char.of(0x2800 + u32(@dots)) else panic("every pattern of dots has a character")
    :ascii => match ((@dots & 0x1b) != 0, (@dots & 0xe4) != 0) {  // the top half, and the bottom
      (true, true) => ':'
      (true, false) => '\''
      (false, _) => '.'
    }
  }
}

pub fn draw(board: Board, style: Style) -> List<Text> {
  var canvas = Canvas { cells: List.filled(columns * rows, Cell {}) }
  for dot in 0..rim_dots { canvas.plot(geometry.rim_point(F64(dot) / F64(rim_dots))) }
  canvas.draw_thread(board)
  canvas.mark_triangles(board)
  canvas.label_pegs(board)

  var lines = List<Text>()
  for row in canvas.cells.chunks(columns) {
    var line = ""
    for cell in row { line.push_char(cell.char(style)) }
    if not line.is_blank() { lines.push(line.trim_end()) }
  }

  lines
}
