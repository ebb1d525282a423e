// The thread as it has been laid so far, and the regions that it fences off.
import ./geometry
import ./player { Player }
import ./region { Cut, Region }
import ./ring { Peg, PegCount, Stretch }

pub type Board {
  pub readonly pegs: PegCount,
  pub readonly stretches: List<Stretch>,
  pub readonly tip: Peg,  // where the next stretch starts
  // A search copies boards, and most regions outlast a move, so they're shared.
  pub readonly regions: List<Frozen<Region>>,
}
  claim @tip < @pegs
  // No pair of pegs is joined twice.
  claim every later in 0..@stretches.size {
    every earlier in 0..later { not @stretches[earlier].joins_same_pegs(@stretches[later]) }
  }
  // The thread is unbroken, from the first peg to its tip.
  claim every at in 0..@stretches.size { @stretches[at].from == end_of(@stretches[..at]) }
  claim @tip == end_of(@stretches)

spec fn end_of(stretches: [Stretch]) -> Int {
  if stretches.size == 0 { 0 } else { stretches[stretches.size - 1].to }
}

// Each card adds a stretch, and the pairs of pegs run out, so every game ends.
pub proof fn thread_runs_out(board: Board) {
  claim board.stretches.size <= 13 * 13

  pigeonhole_in_range(board.stretches, stretch => 13 * stretch.from + stretch.to, 0, 13 * 13)
}

pub fn Board.new(pegs: PegCount) -> Board {
  claim result.pegs == pegs and result.stretches.is_empty()
  claim every player: Player { result.score(player) == 0 }

  Board { pegs, stretches: [], tip: 0, regions: [Frozen.of(Region.whole_board(pegs))] }
}

pub fn Board.is_joined(self, stretch: Stretch) -> Bool {
  @stretches.any(laid => laid.joins_same_pegs(stretch))
}

// A card is refused by this test, so it mustn't say yes to a pair that's free.
pub proof fn joined_means_laid(board: Board, from: Peg, to: Peg) {
  claim board.is_joined(Stretch { from, to })
    == (board.stretches.has(Stretch { from, to })
      or board.stretches.has(Stretch { from: to, to: from }))
}

// The scoreboard and the computer both take their numbers from here.
pub fn Board.score(self, player: Player) -> Size {
  // A point for each of the player's triangles, and for nothing else.
  claim result
    == @regions.count(piece => region.is_triangle(piece.corners) and piece.owner == player)

  @regions.count(region => region.owner == player)
}

pub fn Board.lead(self, player: Player) -> Int { @score(player) - @score(player.opponent()) }

pub fn Board.crossings_with(self, stretch: Stretch) -> Size {
  @stretches.count(laid => laid.crosses(stretch))
}

// The cut that the player would make by pulling the thread on to this peg.
pub fn Board.cut_to(self, to: Peg, player: Player) -> Cut {
  claim result.stretch == Stretch { from: @tip, to } and result.player == player

  stretch = Stretch { from: @tip, to }
  Cut { stretch, line: geometry.line_of(@pegs, stretch), player }
}

// A region that the stretch misses stays as it was, with its owner.
pub spec fn keeps_uncut(before: [Frozen<Region>], cut: Cut, after: [Frozen<Region>]) -> Bool {
  every region in before {
    if not cut.passes_through(region) {
      any kept in after { identical(kept, region) }
    }
  }
}

// A region that the stretch slices leaves both of its pieces on the board.
pub spec fn keeps_both_pieces(before: [Frozen<Region>], cut: Cut, after: [Frozen<Region>]) -> Bool {
  every region in before {
    if cut.passes_through(region) and cut.slice(region) returns pair {
      (any piece in after { identical(piece, Frozen.of(pair.0)) })
        and any piece in after { identical(piece, Frozen.of(pair.1)) }
    }
  }
}

// Any region but an uncut one is fresh, and is the player's just when it's a triangle.
pub spec fn awards_fresh(before: [Frozen<Region>], cut: Cut, after: [Frozen<Region>]) -> Bool {
  every piece in after {
    (any earlier in before {
      identical(earlier, piece) and not cut.passes_through(earlier)
    }) or piece.owner == if region.is_triangle(piece.corners) { some(cut.player) } else { none }
  }
}

// How many of an owner's triangles the stretch misses.
pub spec fn uncut_score(regions: [Frozen<Region>], cut: Cut, owner: Player) -> Int {
  regions.count(region => region.owner == owner and not cut.passes_through(region))
}

// Pulls the thread on to a peg, and slices each region on the way.
pub fn Board.pull_to(edit self, to: Peg, player: Player) {
  require to < @pegs, to != @tip
  proved require not @is_joined(Stretch { from: @tip, to })
  claim @pegs == old @pegs and @tip == to
  claim @stretches == old @stretches + [Stretch { from: old @tip, to }]

  // A stretch never wins the opponent a point.
  claim @score(player.opponent()) <= (old self).score(player.opponent())

  // A triangle is its owner's until it's cut, and each fresh one is the player's.
  spec laid = old @cut_to(to, player)
  claim keeps_uncut(old @regions, laid, @regions)
  claim awards_fresh(old @regions, laid, @regions)
  claim @score(player.opponent()) == uncut_score(old @regions, laid, player.opponent())
  claim @score(player) >= uncut_score(old @regions, laid, player)

  // Each region that it slices gives way to its two pieces.
  claim keeps_both_pieces(old @regions, laid, @regions)
  claim @regions.size
    == old @regions.size + (old @regions).count(region => laid.passes_through(region))

  cut = @cut_to(to, player)
  @regions = sliced(@regions, cut)
  @stretches.push(cut.stretch)
  @tip = to
}

fn sliced(regions: [Frozen<Region>], cut: Cut) -> List<Frozen<Region>> {
  claim keeps_uncut(regions, cut, result)
  claim awards_fresh(regions, cut, result)
  claim result.count(region => region.owner == cut.player.opponent())
    == uncut_score(regions, cut, cut.player.opponent())
  claim result.count(region => region.owner == cut.player) >= uncut_score(regions, cut, cut.player)

  // Each region that it slices gives way to its two pieces.
  claim result.size == regions.size + regions.count(region => cut.passes_through(region))
  claim keeps_both_pieces(regions, cut, result)

  var pieces = List<Frozen<Region>>()
  for region in regions {
    if cut.passes_through(region) {
      (left, right) = cut.slice(region)
      pieces.push(Frozen.of(left))
      pieces.push(Frozen.of(right))
    } else {
      pieces.push(region)
    }
  }

  pieces
}
