// The ring of pegs, and all that can be said about a stretch without measuring anything.

// The count is odd, so that no three stretches meet at a point inside the ring.
pub type PegCount = Int where 7 <= it <= 13 and it % 2 == 1, "must be 7, 9, 11 or 13"

// Pegs are numbered clockwise from the top.
pub type Peg = Int where 0 <= it < 13

// A card is the number of pegs that it skips.
pub type Card = Int where 1 <= it <= 10

pub data Stretch { from: Peg, to: Peg }

// A higher card would land beside the peg that it left, and its stretch would lie along the rim.
pub fn highest_card(pegs: PegCount) -> Card { pegs - 3 }

// How many pegs lie strictly between two others, going clockwise.
pub spec fn pegs_skipped(pegs: Int, from: Int, to: Int) -> Int {
  if from < to { to - from - 1 } else { (pegs - 1 - from) + to }
}

pub fn landing(pegs: PegCount, from: Peg, card: Card) -> Peg {
  require from < pegs, card <= highest_card(pegs)
  claim result < pegs and result != from
  claim pegs_skipped(pegs, from, result) == card

  (from + card + 1) % pegs
}

pub fn peg_name(peg: Peg) -> Char { Char(u8('A') + u8(peg)) }

pub fn Stretch.name(self) -> Text { "{peg_name(@from)}{peg_name(@to)}" }

pub fn Stretch.has_peg(self, peg: Peg) -> Bool { peg == @from or peg == @to }

pub fn Stretch.joins_same_pegs(self, other: Stretch) -> Bool {
  claim result == (other == self or other == Stretch { from: @to, to: @from })

  min(@from, @to) == min(other.from, other.to) and max(@from, @to) == max(other.from, other.to)
}

// Whether a walk clockwise from the stretch's start passes this peg before it gets to the end.
pub fn Stretch.skips(self, peg: Peg) -> Bool {
  if @from <= @to { @from < peg < @to } else { peg > @from or peg < @to }
}

// Whether one clockwise lap, starting from `a`, meets four different pegs in this order.
spec fn in_ring_order(a: Int, b: Int, c: Int, d: Int) -> Bool {
  a < b < c < d or b < c < d < a or c < d < a < b or d < a < b < c
}

pub fn Stretch.crosses(self, other: Stretch) -> Bool {
  // Two stretches cross exactly when their four pegs alternate around the ring.
  claim result
    == (in_ring_order(@from, other.from, @to, other.to)
      or in_ring_order(@from, other.to, @to, other.from))

  if @has_peg(other.from) or @has_peg(other.to) { return false }
  @skips(other.from) != @skips(other.to)
}

// Which stretch came first, and which way the thread ran, make no difference to a crossing.
pub proof fn crossing_is_mutual(a: Stretch, b: Stretch) {
  claim a.crosses(b) == b.crosses(a)
  claim a.crosses(b) == Stretch { from: a.to, to: a.from }.crosses(b)
}
