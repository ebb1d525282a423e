fn all_stretches(pegs: PegCount) -> List<Stretch> {
  var stretches = List<Stretch>()
  for from in 0..pegs {
    for to in from + 1..pegs { stretches.push(Stretch { from, to }) }
  }

  stretches
}

fn separates_ends(line: Line, other: Line) -> Bool {
  line.offset(other.from) * line.offset(other.to) < -1e-9
}

test "stretches whose pegs alternate are just those whose lines cross" {
  pegs: PegCount = each(7, 9, 11, 13)
  for a in all_stretches(pegs) {
    for b in all_stretches(pegs) {
      (first, second) = (line_of(pegs, a), line_of(pegs, b))
      expect a.crosses(b) == (separates_ends(first, second) and separates_ends(second, first))
    }
  }
}

test "a stretch has its skipped pegs on its left" {
  pegs: PegCount = each(7, 9, 11, 13)
  for from in 0..pegs {
    for to in 0..pegs {
      stretch = Stretch { from, to }
      for peg in 0..pegs {
        expect stretch.skips(peg) == (line_of(pegs, stretch).offset(peg_point(pegs, peg)) > 1e-9)
      }
    }
  }
}

// This is why floats are safe for deciding which side of a stretch a crossing is on.
test "every crossing is on its own two stretches, and well clear of any third" {
  pegs: PegCount = each(7, 9, 11, 13)
  stretches = all_stretches(pegs)
  lines = stretches.map(stretch => line_of(pegs, stretch))
  for i, a in stretches {
    for j, b in stretches {
      if not a.crosses(b) { continue }
      point = lines[i].meets(lines[j])
      for k, line in lines {
        gap = line.offset(point).abs()
        expect if k == i or k == j { gap < 1e-12 } else { gap > 1e-3 }
      }
    }
  }
}
