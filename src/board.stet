// The thread as it has been laid so far, and the regions that it fences off.
import ./geometry
import ./player { Player }
import ./region { Cut, Region }
import ./ring { Peg, PegCount, Stretch }

pub type Board {
  pub readonly pegs: PegCount,
  pub readonly stretches: List<Stretch>,
  pub readonly tip: Peg,  // where the next stretch starts
  // A search copies boards, and most regions outlast a move, so they're shared.
  pub readonly regions: List<Frozen<Region>>,
}
  claim @tip < @pegs
  // No pair of pegs is joined twice.
  claim every later in 0..@stretches.size {
    every earlier in 0..later { not @stretches[earlier].joins_same_pegs(@stretches[later]) }
  }
  // The thread is unbroken, from the first peg to its tip.
  claim every at in 0..@stretches.size { @stretches[at].from == end_of(@stretches[..at]) }
  claim @tip == end_of(@stretches)

spec fn end_of(stretches: [Stretch]) -> Int {
  if stretches.size == 0 { 0 } else { stretches[stretches.size - 1].to }
}

pub fn Board.new(pegs: PegCount) -> Board {
  claim result.pegs == pegs and result.stretches.is_empty()
  claim every player: Player { result.score(player) == 0 }

  Board { pegs, stretches: [], tip: 0, regions: [Frozen.of(Region.whole_board(pegs))] }
}

pub fn Board.is_joined(self, stretch: Stretch) -> Bool {
  @stretches.any(laid => laid.joins_same_pegs(stretch))
}

// The scoreboard and the computer both take their numbers from here.
pub fn Board.score(self, player: Player) -> Size {
  @regions.count(region => region.owner == player)
}

pub fn Board.lead(self, player: Player) -> Int { @score(player) - @score(player.opponent()) }

pub fn Board.crossings_with(self, stretch: Stretch) -> Size {
  @stretches.count(laid => laid.crosses(stretch))
}

// Pulls the thread on to a peg, and slices each region on the way.
pub fn Board.pull_to(edit self, to: Peg, player: Player) {
  require to < @pegs, to != @tip
  proved require not @is_joined(Stretch { from: @tip, to })
  claim @pegs == old @pegs and @tip == to
  claim @stretches == old @stretches + [Stretch { from: old @tip, to }]

  // A stretch never wins the opponent a point.
  claim @score(player.opponent()) <= (old self).score(player.opponent())

  // Every triangle that wasn't there before is the player's.
  claim every piece in @regions {
    (any earlier in old @regions { identical(earlier, piece) })
      or piece.owner == if region.is_triangle(piece.corners) { some(player) } else { none }
  }

  stretch = Stretch { from: @tip, to }
  cut = Cut { stretch, line: geometry.line_of(@pegs, stretch), player }
  @regions = sliced(@regions, cut)
  @stretches.push(stretch)
  @tip = to
}

fn sliced(regions: [Frozen<Region>], cut: Cut) -> List<Frozen<Region>> {
  // A region that the stretch misses stays as it was, with its owner.
  claim every region in regions {
    if not cut.passes_through(region) {
      any kept in result { identical(kept, region) }
    }
  }

  // Each region that it slices gives way to two, which can only be the player's.
  claim result.size == regions.size + regions.count(region => cut.passes_through(region))
  claim every piece in result {
    (any region in regions { identical(region, piece) and not cut.passes_through(region) })
      or piece.owner is none
      or piece.owner == cut.player
  }

  // The opponent is left with just the triangles that it misses.
  claim result.count(region => region.owner == cut.player.opponent()) == regions.count(region => {
    region.owner == cut.player.opponent() and not cut.passes_through(region)
  })

  var pieces = List<Frozen<Region>>()
  for region in regions {
    if cut.passes_through(region) {
      (left, right) = cut.slice(region)
      pieces.push(Frozen.of(left))
      pieces.push(Frozen.of(right))
    } else {
      pieces.push(region)
    }
  }

  pieces
}
