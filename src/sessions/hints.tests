// What `hint` and `hint hard` say. Keeping a promised win is in promises.tests.
import server/scenarios { read_file, write_file }
import ../computer { Outlook }
import ../game
import ../helpers { saved_text }
import ../main { answers, hints_for, transcript, with_game }

test "a hint avoids a certain loss" with scenarios {
  with_game(() => {
    expect hints_for(2, "3, 3, hint")
      == ["Try 4. Looking up to 6 stretches on, it leaves X 4 behind."]
  })
}

test "a hint takes the wider of two wins, over a lead of 6" with scenarios {
  with_game(() => {
    expect hints_for(4, "3, 1, 2, 4, 4, hint")
      == ["Try 4. It wins for O against any reply, by at least 4."]
  })
}

test "a hint takes the narrower of two losses, and the lower of two equal wins" with scenarios {
  with_game(() => {
    expect hints_for(1, "1, 3, 3, 3, hint, 4, hint") == [
      "Try 4. Against the best replies, X loses whichever card is played.",
      "Try 2. It wins for O against any reply, by at least 2.",
    ]
  })
}

test "a hint takes a draw over being 5 behind" with scenarios {
  with_game(() => {
    expect hints_for(4, "3, 4, 4, 4, 4, hint")
      == ["Try 3. Looking up to 6 stretches on, it leaves O level."]
  })
}

test "each hint is the best card 6 stretches on, and says how its player will stand"
    with scenarios {
  var position = game.deal(9, 1), typed = List<Text>(), expected = List<Text>()
  while position.turn is some(player) {
    choice = computer.choose(position, 6)
    Outlook { margin, lead } = choice.outlook
    standing = if lead > 0 {
      "{lead} ahead"
    } else if lead < 0 {
      "{lead.abs()} behind"
    } else {
      "level"
    }

    words = if margin > 0 {
      "It wins for {player.label} against any reply, by at least {margin}."
    } else if margin < 0 {
      "Against the best replies, {player.label} loses whichever card is played."
    } else {
      "Looking up to 6 stretches on, it leaves {player.label} {standing}."
    }

    expected.push("Try {choice.card}. {words}")

    // The players ignore the hints, so that the lead changes hands.
    card = position.moves()[0]
    typed.push("hint, {card}")
    position = position.after(card)
  }

  for ending in [" ahead.", " behind.", " level."] {
    expect expected.any(line => line.ends_with(ending))
  }

  for verb in [" wins ", " loses "] { expect expected.any(line => line.contains(verb)) }

  with_game(() => {
    hints =
      transcript("--seed 1 -o human", typed.join(", ")).filter(line => line.starts_with("Try"))
    expect hints == expected
  })
}

test "the last hints of a game foretell its final score" with scenarios {
  with_game(() => {
    typed = "1, 1, 1, 2, 2, 1, 3, 3, 3, 4, 4, 4, hint, 3, hint, 3"
    lines = transcript("--seed 1 --pegs 7 -o human", typed)
    expect lines.filter(line => line.starts_with("Try") or line.starts_with("Final")) == [
      "Try 3. Against the best replies, X loses whichever card is played.",
      "Try 3. It wins for O against any reply, by at least 2.",
      "Final score: X 13, O 15. O wins.",
    ]
  })
}

test "hint hard looks further than hint, and neither plays a card" with scenarios {
  with_game(() => {
    said = answers("--seed 3", "hint, hint hard,   HINT   Hard , moves, 4")
    expect said[..4] == [
      ["Try 6. Looking up to 6 stretches on, it leaves X 2 behind."],
      ["Try 4. Looking up to 12 stretches on, it leaves X 4 behind."],
      ["Try 4. Looking up to 12 stretches on, it leaves X 4 behind."],
      ["No card has been played."],
    ]

    expect said[4] == answers("--seed 3", "4")[0]
    expect answers("--seed 3", "hint\thard") == [said[1]]
  })
}

test "hint hard sees a loss that hint doesn't" with scenarios {
  with_game(() => {
    expect answers("--seed 3", "6, 1, hint hard, hint")[2..] == [
      ["Try 4. Against the best replies, X loses whichever card is played."],
      ["Try 4. Looking up to 6 stretches on, it leaves X 3 behind."],
    ]
  })
}

test "hint hard sees O's win in a loaded game, and has nothing to say once it's won"
    with scenarios {
  with_game(() => {
    contents = saved_text(7, 4, "human", "human", "2 2 2 4 4 4 4")
    write_file("game.txt", contents)
    said = answers("--load game.txt", "hint hard, save again, 4, 4, hint hard, 2, hint hard")
    expect said[0] == ["Try 4. It wins for O against any reply, by at least 2."]
    expect read_file("again") == "{contents}promise 2\nafter 2 2 2 4 4 4 4 4\n"
    expect said[4] == ["Try 2. It wins for O against any reply, by at least 2."]
    expect said[5].has("Final score: X 5, O 7. O wins.")
    expect said[6] == ["There's nothing left to play."]
  })
}

test "hint hard works against easy, and after an undo" with scenarios {
  with_game(() => {
    write_file("game.txt", saved_text(9, 11, "human", "easy", "1 1 4 4 1 1 5 6 2"))
    said = answers("--load game.txt", "hint hard, undo 3, hint hard, hint")
    expect said[0] == ["Try 2. Looking up to 12 stretches on, it leaves X level."]
    expect said[1][0] == "Took back 7 stretches."
    expect said[2..] == [
      ["Try 1. Looking up to 12 stretches on, it leaves X 3 behind."],
      ["Try 4. Looking up to 6 stretches on, it leaves X 2 behind."],
    ]
  })
}

test "review finds nothing better than the cards that hint hard named" with scenarios {
  with_game(() => {
    said = answers("--seed 19", "hint hard, 6, hint hard, 5, review")
    expect said[0] == ["Try 6. Looking up to 12 stretches on, it leaves X 4 behind."]
    expect said[2] == ["Try 5. Looking up to 12 stretches on, it leaves X 3 behind."]
    expect said[4] == ["No better card was found."]
  })
}

test "hint hard names each card that hard plays, and review lists none" (seed: u8) with scenarios {
  with_game(() => {
    deal = "--pegs 7 --seed {seed}"
    plays = transcript("{deal} -x hard -o hard").filter(line => line.contains(" plays "))
    cards = plays.map(line => "{line["X plays ".size..].cut(':').0}")
    typed = cards.map(card => "hint hard, {card}").join(", ")
    said = answers("{deal} -o human", "{typed}, review")
    for at, card in cards { expect said[2 * at][0].starts_with("Try {card}. ") }
    expect said[2 * cards.size] == ["No better card was found."]
  })
}

test "no other level can be asked for a hint" with scenarios {
  with_game(() => {
    typed = "hint easy, hint normal, hint 12, hint hard now"
    refusal: List<Text> = ["That isn't a card's number or a command. Type help to see them."]
    expect answers("--pegs 7 --seed 2 -o human", typed) == List.filled(4, refusal)
  })
}
