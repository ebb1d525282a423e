// What's shown and asked on each turn, from the deal to the finished star.
import server/scenarios { run_command }
import ../command
import ../helpers { played }
import ../main { answers, ask_finished, ask_o, ask_x, output, transcript, turn_screen, with_game }
import ../picture
import ../report

test "two people take turns, and a mistake doesn't cost one" with scenarios {
  with_game(() => {
    expect transcript("--seed 1 -o human", "1, 5, five, 1, 6, 5, quit, 1") == [
      "Score: X 0, O 0. X holds 1 5 6. O holds 2 3 4.",
      ask_x,
      "X plays 1: A to C, crosses 0, cuts 0, claims 0: X 0, O 0",
      "Score: X 0, O 0. X holds 5 6. O holds 1 2 3 4.",
      ask_o,
      "You can't play 5: it isn't in your hand.",
      ask_o,
      "That isn't a card's number or a command. Type help to see them.",
      ask_o,
      "O plays 1: C to E, crosses 0, cuts 0, claims 0: X 0, O 0",
      "Score: X 0, O 0. X holds 1 5 6. O holds 2 3 4.",
      ask_x,
      "You can't play 6: E and C are already joined.",
      ask_x,
      "X plays 5: E to B, crosses 1, cuts 0, claims 1: X 1, O 0",
      "Score: X 1, O 0. X holds 1 6. O holds 2 3 4 5.",
      ask_o,
      "The star is left unfinished, at X 1, O 0.",
    ]
  })
}

test "neither a refused card nor a line that isn't a command is played" with scenarios {
  no_command: Text = "That isn't a card's number or a command. Type help to see them."
  with_game(() => {
    typed = "1, 5, 0, -1, five, 3 4, 99999999999999999999, 1, 6, 5, moves"
    said = answers("--seed 1 -o human", typed)
    expect said[1..7] == [
      ["You can't play 5: it isn't in your hand."],
      ["You can't play 0: it isn't in your hand."],
      ["You can't play -1: it isn't in your hand."],
      [no_command],
      [no_command],
      [no_command],
    ]

    expect said[10] == [
      "   1  X plays 1: A to C, crosses 0, cuts 0, claims 0: X 0, O 0",
      "   2  O plays 1: C to E, crosses 0, cuts 0, claims 0: X 0, O 0",
      "   3  X plays 5: E to B, crosses 1, cuts 0, claims 1: X 1, O 0",
    ]
  })
}

test "each turn shows the board as it stands, and the cards of whoever is to play" with scenarios {
  (flag, style) = each(("", picture.Style.braille), ("--ascii", picture.Style.ascii))
  start = played(9, [1, 5, 6])
  with_game(() => {
    expect output("--seed 1 -o human {flag}", "5")
      == turn_screen(start, style)
        + ["X plays 5: A to G, crosses 0, cuts 0, claims 0: X 0, O 0"]
        + turn_screen(start.after(5), style)
        + ["The star is left unfinished, at X 0, O 0."]
  })
}

test "a command prints its answer, and asks the same player again" with scenarios {
  position = played(9, [1, 5, 6], [1, 1, 5, 4])
  screen = turn_screen(position, :braille)
  commands: List<(Text, List<Text>)> = [
    ("picture", screen),
    ("", screen),
    ("regions", report.regions(position.board) + [ask_x]),
    ("help", command.help.lines().map(line => "{line}") + [ask_x]),
  ]

  with_game(() => {
    for (typed, answer) in commands {
      expected = screen + answer + ["The star is left unfinished, at X 1, O 1."]
      expect output("--seed 1", "1, 5, {typed}").last_items(expected.size) == expected
    }
  })
}

test "commands have short forms, and nothing is read after quitting" with scenarios {
  screen = turn_screen(played(9, [1, 5, 6], [1, 1, 5, 4]), :ascii)
  regions: List<Text> = [
    "shape          owner       area  corners",
    "triangle       X       10.2303%  AC/EB C E",
    "triangle       O        0.6566%  B AC/EB AC/BG",
    "rim piece      -       40.7923%  AC/BG AC/EB E F G",
    "rim piece      -       35.8804%  A AC/BG G H I",
    "rim piece      -        6.5485%  C D E",
    "rim piece      -        3.1207%  A B AC/BG",
    "rim piece      -        2.7713%  B C AC/EB",
    "7 regions: 2 triangles, 5 rim pieces.",
    ask_x,
  ]

  help = command.help.lines().map(line => "{line}") + [ask_x]
  expected = regions + screen + screen + help + ["The star is left unfinished, at X 1, O 1."]
  with_game(() => {
    lines = output("--seed 1 --ascii", "1, 5, regions, , P, ?, q, 4")
    expect lines.last_items(expected.size) == expected
  })
}

test "the computer answers a card, and the end of the input leaves the game" with scenarios {
  with_game(() => {
    expect transcript("--seed 1", "hint, 1")[2..] == [
      "Try 1. Looking up to 6 stretches on, it leaves X 2 behind.",
      ask_x,
      "X plays 1: A to C, crosses 0, cuts 0, claims 0: X 0, O 0",
      "O plays 1: C to E, crosses 0, cuts 0, claims 0: X 0, O 0",
      "Score: X 0, O 0. X holds 1 5 6. O holds 2 3 4.",
      ask_x,
      "The star is left unfinished, at X 0, O 0.",
    ]
  })
}

test "the last line of the input needs no line end" with scenarios {
  with_game(() => {
    expect run_command("--seed 1", input: "hint\n1") == run_command("--seed 1", input: "hint\n1\n")
  })
}

test "a person can play to the end from either seat" (seed: u8, is_x: Bool) with scenarios {
  seats = if is_x { "-o easy" } else { "-x easy -o human" }
  with_game(() => {
    lines = transcript("--pegs 7 --seed {seed} {seats}", List.filled(14, "1, 2, 3, 4").join(", "))
    expect lines.count(line => line.starts_with("Final score")) == 1
    expect not lines.has(if is_x { ask_o } else { ask_x })
  })
}

test "a pass is announced, and a finished star can be explored but not played" with scenarios {
  with_game(() => {
    lines = transcript("--seed 1 --pegs 7 -x easy", "1, hint, regions")
    expect lines[5..8] == [
      "O plays 1: F to A, crosses 2, cuts 1, claims 3: X 1, O 3",
      "X has no card to play, and passes.",
      "O plays 3: A to E, crosses 2, cuts 2, claims 5: X 0, O 7",
    ]

    expect lines[19..24] == [
      "Final score: X 13, O 15. O wins.",
      ask_finished,
      "You can't play 1: the star is finished.",
      ask_finished,
      "There's nothing left to play.",
    ]

    expect lines.count(line => line.starts_with("triangle       O")) == 15
    expect lines.last() == ask_finished
  })
}

test "a finished star is drawn above its summary, and quitting adds nothing" with scenarios {
  board = played(7, [1, 4], [1, 1, 1, 2, 2, 1, 3, 3, 3, 4, 4, 4, 3, 3]).board
  expected = picture.draw(board, :braille) + [""] + report.finished_star(board) + [ask_finished]
  with_game(() => {
    expect output("--seed 1 --pegs 7 -x easy -o easy", "quit").last_items(expected.size) == expected
  })
}

test "equal scores are a draw" with scenarios {
  with_game(() => {
    said = answers("--pegs 7 --seed 4 -o human", "2, 1, 1, 1, 1, 2, 1, hint, R, quit")
    expect said[5].last_items(4) == [
      "The star is finished: ADFACEA",
      "6 stretches, 3 crossings.",
      "10 regions: 4 triangles, 1 quadrilateral, 5 rim pieces.",
      "Final score: X 2, O 2. It's a draw.",
    ]

    expect said[6] == ["You can't play 1: the star is finished."]
    expect said[7] == ["There's nothing left to play."]
    expect said[8] == [
      "shape          owner       area  corners",
      "triangle       X       16.8842%  A C AD/CE",
      "triangle       X        2.3142%  AD/CE D DF/CE",
      "triangle       O       16.8842%  A DF/EA F",
      "triangle       O        2.3142%  E DF/EA DF/CE",
      "quadrilateral  -       18.7400%  A AD/CE DF/CE DF/EA",
      "rim piece      -       13.0550%  A B C",
      "rim piece      -       13.0550%  A F G",
      "rim piece      -        6.0125%  C D AD/CE",
      "rim piece      -        6.0125%  E F DF/EA",
      "rim piece      -        4.7282%  D E DF/CE",
      "10 regions: 4 triangles, 1 quadrilateral, 5 rim pieces.",
    ]
  })
}
