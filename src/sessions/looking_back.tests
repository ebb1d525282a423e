// What `moves`, `undo` and `review` do with the stretches that have been played.
import server/scenarios
import ../helpers { played }
import ../main { answers, took_back, transcript, with_game }

test "moves lists each stretch, and doesn't cost the turn" with scenarios {
  with_game(() => {
    said = answers("--seed 19", "moves, 4, 1, moves, moves")
    expect said[0] == ["No card has been played."]
    expect said[3] == [
      "   1  X plays 4: A to F, crosses 0, cuts 0, claims 0: X 0, O 0",
      "   2  O plays 1: F to H, crosses 0, cuts 0, claims 0: X 0, O 0",
      "   3  X plays 1: H to A, crosses 0, cuts 0, claims 1: X 1, O 0",
      "   4  O plays 2: A to D, crosses 0, cuts 0, claims 0: X 1, O 0",
    ]

    expect said[4] == said[3]
  })
}

test "moves repeats the words of a whole game, without its passes" (seed: u8) with scenarios {
  with_game(() => {
    options = "--pegs 7 --seed {seed} -x easy -o easy"
    printed = transcript(options).filter(line => line.contains(" plays "))
    expect answers(options, "moves")
      == [List.filled_by(printed.size, at => "{"{at + 1}".pad_start(4)}  {printed[at]}")]
  })
}

test "undo takes back a person's card and the computer's answer, as far as the deal"
    with scenarios {
  with_game(() => {
    said = answers("--seed 19", "undo, 4, 1, undo 2, undo 5, undo 0, UNDO, undo 1, undo")
    expect said[0] == ["There's nothing to take back."]
    expect said[3..] == [
      ["Stretch 2 isn't one that you can take back."],
      ["Stretch 5 isn't one that you can take back."],
      ["Stretch 0 isn't one that you can take back."],
      took_back("2 stretches", played(9, [4, 5, 6], [4, 1])),
      took_back("2 stretches", played(9, [4, 5, 6])),
      ["There's nothing to take back."],
    ]
  })
}

test "two people can take back either's card, even across a pass" with scenarios {
  with_game(() => {
    said = answers("--pegs 7 --seed 1 -o human", "1, 1, 1, 2, 2, 1, 3, undo, undo 4, 1, moves")
    expect said[7] == took_back("1 stretch", played(7, [1, 4], [1, 1, 1, 2, 2, 1]))
    expect said[8] == took_back("3 stretches", played(7, [1, 4], [1, 1, 1]))
    expect said[10] == [
      "   1  X plays 1: A to C, crosses 0, cuts 0, claims 0: X 0, O 0",
      "   2  O plays 1: C to E, crosses 0, cuts 0, claims 0: X 0, O 0",
      "   3  X plays 1: E to G, crosses 0, cuts 0, claims 0: X 0, O 0",
      "   4  O plays 1: G to B, crosses 1, cuts 0, claims 0: X 0, O 0",
    ]
  })
}

test "undo reopens a finished star, which the same card finishes again" with scenarios {
  with_game(() => {
    said = answers("--seed 19", "4, 1, 2, 1, undo, 1")
    expect said[3].has("Final score: X 3, O 4. O wins.")
    expect said[4] == took_back("2 stretches", played(9, [4, 5, 6], [4, 1, 1, 2, 2, 2, 1]))
    expect said[5] == said[3]
  })
}

test "the computer's own cards can't be taken back" with scenarios {
  seats = each("-x easy -o human", "-x easy -o easy")
  with_game(() => {
    expect answers("--pegs 7 --seed 2 {seats}", "undo, undo 1")
      == [["There's nothing to take back."], ["Stretch 1 isn't one that you can take back."]]
  })
}

test "review ranks a person's cards as hard would, and forgets those taken back" with scenarios {
  with_game(() => {
    said = answers("--seed 11", "review, 1, 4, 5, 3, 1, 5, review, undo 12, 1, review")
    expect said[0] == ["No better card was found."]
    expect said[6].has("Final score: X 8, O 9. O wins.")
    expect said[7] == [
      "   3  X played 4 (6 behind), but 1 was better (3 behind).",
      "   5  X played 5 (11 behind), but 1 was better (7 behind).",
      "  12  X played 5 (loses by 1), but 1 was better (11 ahead).",
    ]

    expect said[8][0] == "Took back 2 stretches."
    expect said[10] == said[7][..2]
  })
}

test "review covers both people, and lists a narrower win" with scenarios {
  with_game(() => {
    typed = "1, 1, 1, 2, 2, 1, 3, undo, review, undo 4, 1, review"
    said = answers("--pegs 7 --seed 1 -o human", typed)
    expect said[8] == ["   4  O played 2 (wins by 2), but 1 was better (wins by 4)."]
    expect said[11] == ["No better card was found."]
  })
}

test "review leaves out the computer's cards, however poor" with scenarios {
  with_game(() => {
    expect answers("--pegs 7 --seed 1 -x easy -o easy", "review") == [["No better card was found."]]

    // These are the same cards.
    said = answers("--pegs 7 --seed 1 -o human", "1, 1, 1, 2, 2, 1, 3, 3, 3, 4, 4, 4, 3, 3, review")
    expect said[14][0] == "   4  O played 2 (wins by 2), but 1 was better (wins by 4)."
  })
}
