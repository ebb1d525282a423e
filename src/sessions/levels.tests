// How the computer plays at each of its levels.
import server/scenarios
import ../computer
import ../game
import ../main { ask_finished, ask_o, ask_x, transcript, with_game }
import ../ring

// The line that names the star of seed 1, when each player looks this many stretches ahead.
fn star_line(x_depth: Size, o_depth: Size) -> Text {
  var position = game.deal(9, 1), line = "The star is finished: A"
  while position.turn is some(player) {
    depth = if player == :x { x_depth } else { o_depth }
    position = position.after(computer.choose(position, depth).card)
    line.push_char(ring.peg_name(position.board.tip))
  }

  line
}

test "easy, normal and hard look 1, 6 and 12 stretches ahead, from either seat" with scenarios {
  with_game(() => {
    for (level, depth) in [("easy", 1), ("normal", 6), ("hard", 12)] {
      expect transcript("--seed 1 -x {level} -o easy").has(star_line(depth, 1))
      expect transcript("--seed 1 -x easy -o {level}").has(star_line(1, depth))
    }

    // O is normal unless it's told otherwise.
    expect transcript("--seed 1 -x easy").has(star_line(1, 6))
  })
}

// Otherwise the test above could pass with a wrong depth.
test "on seed 1, the levels and the depths beside them each make a different star" {
  depths: List<Size> = [1, 2, 5, 6, 7, 11, 12, 13]
  expect Set.of(depths.map(depth => star_line(depth, 1))).size == depths.size
  expect Set.of(depths.map(depth => star_line(1, depth))).size == depths.size
}

test "easy takes a win" with scenarios {
  with_game(() => {
    expect transcript("--pegs 7 --seed 2 -x easy -o human --ascii", "3, 1, 1, 3") == [
      "X plays 3: A to E, crosses 0, cuts 0, claims 0: X 0, O 0",
      "Score: X 0, O 0. X holds 4. O holds 1 2 3.",
      ask_o,
      "O plays 3: E to B, crosses 0, cuts 0, claims 0: X 0, O 0",
      "X plays 3: B to F, crosses 1, cuts 0, claims 1: X 1, O 0",
      "Score: X 1, O 0. X holds 4. O holds 1 2 3.",
      ask_o,
      "O plays 1: F to A, crosses 0, cuts 0, claims 1: X 1, O 1",
      "X plays 1: A to C, crosses 2, cuts 1, claims 2: X 2, O 1",
      "Score: X 2, O 1. X holds 4. O holds 1 2 3.",
      ask_o,
      "O plays 1: C to E, crosses 0, cuts 0, claims 1: X 2, O 2",
      "X plays 1: E to G, crosses 2, cuts 1, claims 2: X 4, O 1",
      "Score: X 4, O 1. X holds 4. O holds 1 2 3.",
      ask_o,
      "O plays 3: G to D, crosses 5, cuts 2, claims 4: X 3, O 4",
      "X plays 3: D to A, crosses 3, cuts 1, claims 3: X 5, O 4",
      "The star is finished: AEBFACEGDA",
      "9 stretches, 13 crossings.",
      "23 regions: 9 triangles, 6 quadrilaterals, 1 pentagon, 7 rim pieces.",
      "Final score: X 5, O 4. X wins.",
      ask_finished,
    ]
  })
}

test "normal takes a sure win over a bigger lead" with scenarios {
  with_game(() => {
    expect transcript("--pegs 9 --seed 19 -x human -o normal --ascii", "4, 1, 2, 1") == [
      "Score: X 0, O 0. X holds 4 5 6. O holds 1 2 3.",
      ask_x,
      "X plays 4: A to F, crosses 0, cuts 0, claims 0: X 0, O 0",
      "O plays 1: F to H, crosses 0, cuts 0, claims 0: X 0, O 0",
      "Score: X 0, O 0. X holds 1 5 6. O holds 2 3 4.",
      ask_x,
      "X plays 1: H to A, crosses 0, cuts 0, claims 1: X 1, O 0",
      "O plays 2: A to D, crosses 0, cuts 0, claims 0: X 1, O 0",
      "Score: X 1, O 0. X holds 2 5 6. O holds 1 3 4.",
      ask_x,
      "X plays 2: D to G, crosses 2, cuts 1, claims 2: X 2, O 0",
      "O plays 2: G to A, crosses 1, cuts 0, claims 2: X 2, O 2",
      "X has no card to play, and passes.",
      "O plays 1: A to C, crosses 0, cuts 0, claims 0: X 2, O 2",
      "Score: X 2, O 2. X holds 1 2 5 6. O holds 3 4.",
      ask_x,
      "X plays 1: C to E, crosses 2, cuts 1, claims 2: X 3, O 2",
      "O plays 4: E to A, crosses 1, cuts 0, claims 2: X 3, O 4",
      "The star is finished: AFHADGACEA",
      "9 stretches, 6 crossings.",
      "16 regions: 7 triangles, 2 quadrilaterals, 7 rim pieces.",
      "Final score: X 3, O 4. O wins.",
      ask_finished,
    ]
  })
}

test "hard plays a whole game against itself" with scenarios {
  with_game(() => {
    expect transcript("--pegs 7 --seed 2 -x hard -o hard --ascii") == [
      "X plays 3: A to E, crosses 0, cuts 0, claims 0: X 0, O 0",
      "O plays 1: E to G, crosses 0, cuts 0, claims 0: X 0, O 0",
      "X plays 1: G to B, crosses 1, cuts 0, claims 1: X 1, O 0",
      "O plays 1: B to D, crosses 0, cuts 0, claims 0: X 1, O 0",
      "X plays 1: D to F, crosses 2, cuts 1, claims 1: X 1, O 0",
      "O plays 2: F to B, crosses 2, cuts 0, claims 2: X 1, O 2",
      "X plays 2: B to E, crosses 1, cuts 0, claims 2: X 3, O 2",
      "O has no card to play, and passes.",
      "X plays 4: E to C, crosses 2, cuts 1, claims 2: X 4, O 2",
      "O plays 3: C to G, crosses 4, cuts 1, claims 5: X 4, O 6",
      "X plays 3: G to D, crosses 4, cuts 1, claims 4: X 7, O 6",
      "O plays 3: D to A, crosses 5, cuts 2, claims 6: X 6, O 11",
      "X has no card to play, and passes.",
      "O plays 1: A to C, crosses 4, cuts 2, claims 5: X 6, O 14",
      "X has no card to play, and passes.",
      "O plays 2: C to F, crosses 6, cuts 2, claims 7: X 6, O 19",
      "X plays 1: F to A, crosses 4, cuts 2, claims 5: X 10, O 18",
      "The star is finished: AEGBDFBECGDACFA",
      "14 stretches, 35 crossings.",
      "50 regions: 28 triangles, 7 quadrilaterals, 7 pentagons, 1 heptagon, 7 rim pieces.",
      "Final score: X 10, O 18. O wins.",
      ask_finished,
    ]
  })
}
