// A piece of the board that no thread passes through, and how a stretch slices one in two.
import math { tau }
import ./geometry { Line, Point }
import ./player { Player }
import ./ring { Peg, PegCount, Stretch }

pub type Place = peg(Peg) | crossing(Stretch, Stretch)

// A side on the rim is always the arc from one peg to the next.
pub type Side = rim | thread(Stretch)

pub data Corner { place: Place, point: Point, next_side: Side }

// Every region is convex, and its corners are listed clockwise.
pub type Region { pub readonly corners: List<Corner>, pub readonly owner: Player? }
  // Every triangle has an owner, and no other region does.
  claim (@owner is not none) == is_triangle(@corners)

// The rim is curved, so a piece that touches it along a side is never a triangle.
pub fn is_triangle(corners: [Corner]) -> Bool {
  claim result == (corners.size == 3 and every corner in corners { corner.next_side is :thread(_) })

  corners.size == 3 and not is_on_rim(corners)
}

pub fn is_on_rim(corners: [Corner]) -> Bool { corners.any(corner => corner.next_side is :rim) }

pub fn Region.whole_board(pegs: PegCount) -> Region {
  claim result.owner is none

  corners = List.filled_by(pegs, peg => {
    Corner { place: :peg(peg), point: geometry.peg_point(pegs, peg), next_side: :rim }
  })

  Region { corners, owner: none }
}

// The straight line from each corner to the next, even where the real side is an arc of the rim.
fn Region.outline(self) -> List<Line> {
  List.filled_by(@corners.size, at => {
    Line { from: @corners[at].point, to: @corners[(at + 1) % @corners.size].point }
  })
}

// Whether the point is inside that outline.
pub fn Region.encloses(self, point: Point) -> Bool {
  @outline().all(line => line.offset(point) < 0.0)
}

// The fraction of the board that the region covers. Each side adds or takes away the wedge that it
// makes with the board's center.
pub fn Region.share(self, pegs: PegCount) -> F64 {
  var share = 0.0
  for at, line in @outline() {
    share += match @corners[at].next_side {
      :rim => 1.0 / F64(pegs)
      :thread(_) => -line.offset(Point { x: 0.0, y: 0.0 }) / tau
    }
  }

  share
}

// A stretch that's being laid, and the player who is laying it.
pub data Cut { stretch: Stretch, line: Line, player: Player }

type Bank = left | right | on_thread

// A crossing is never close to a third stretch, so rounding can't put it on the wrong bank.
fn Cut.bank_of(self, corner: Corner) -> Bank {
  match corner.place {
    :peg(peg) if @stretch.has_peg(peg) => :on_thread
    :peg(peg) => if @stretch.skips(peg) { :left } else { :right }
    :crossing(_, _) => if @line.offset(corner.point) > 0.0 { :left } else { :right }
  }
}

pub fn Cut.passes_through(self, region: Region) -> Bool {
  region.corners.any(corner => @bank_of(corner) == :left)
    and region.corners.any(corner => @bank_of(corner) == :right)
}

// The new corner on the side that runs from `corner` to `next`.
fn Cut.crossing(self, corner: Corner, next: Corner, next_side: Side) -> Corner {
  :thread(crossed) = corner.next_side else panic("a stretch only meets the rim at a peg")
  if not @stretch.crosses(crossed) { panic("stretches only cross when their pegs alternate") }

  point = @line.meets(Line { from: corner.point, to: next.point })
  Corner { place: :crossing(crossed, @stretch), point, next_side }
}

// The part of a region that's on one bank of the cut.
fn Cut.piece(self, region: Region, kept: Bank) -> Region {
  claim result.owner is none or result.owner == @player

  new_side = Side.thread(@stretch)
  var corners = List<Corner>()
  for at, corner in region.corners {
    next = region.corners[(at + 1) % region.corners.size]
    (here, there) = (@bank_of(corner), @bank_of(next))
    if here == kept {
      corners.push(corner)
      if there != kept and there != :on_thread { corners.push(@crossing(corner, next, new_side)) }
    } else if here == :on_thread {
      corners.push(if there == kept { corner } else { Corner { ..corner, next_side: new_side } })
    } else if there == kept {
      corners.push(@crossing(corner, next, corner.next_side))
    }
  }

  owner: Player? = if is_triangle(corners) { @player } else { none }
  Region { corners, owner }
}

// Both pieces are fresh, so the region's old owner has no right to either.
pub fn Cut.slice(self, region: Region) -> (Region, Region) {
  require @passes_through(region)
  claim result.0.owner == if is_triangle(result.0.corners) { some(@player) } else { none }
  claim result.1.owner == if is_triangle(result.1.corners) { some(@player) } else { none }

  (@piece(region, :left), @piece(region, :right))
}
