// What `--load` resumes, and which files it refuses.
import server/scenarios { CommandResult, read_file, write_file }
import ../helpers { mailed, played, played_file, saved_text, unplayable_file }
import ../main {
  answers, ask_finished, output, session, took_back, transcript, turn_screen, with_game,
}

test "a saved game resumes as it was left, and can be taken back to the deal" with scenarios {
  with_game(() => {
    said = answers("--seed 19", "4, 1, save My Game.txt, moves, 2")
    expect output("--load 'My Game.txt'")
      == ["Resumed after 4 stretches."]
        + turn_screen(played(9, [4, 5, 6], [4, 1, 1, 2]), :braille)
        + ["The star is left unfinished, at X 1, O 0."]
    expect answers("--load 'My Game.txt'", "moves, 2, undo 1")
      == [said[3], said[4], took_back("7 stretches", played(9, [4, 5, 6]))]
    expect read_file("My Game.txt") == played_file
  })
}

test "the README's first game is saved and resumed as it shows" with scenarios {
  with_game(() => {
    said = answers("--seed 1", "1, 5, save game.txt, quit")
    expect said[2] == ["Saved 4 stretches to game.txt."]
    expect read_file("game.txt") == saved_text(9, 1, "human", "normal", "1 1 5 4")
    expect transcript("--load game.txt")[..2]
      == ["Resumed after 4 stretches.", "Score: X 1, O 1. X holds 1 4 6. O holds 2 3 5."]
  })
}

test "a seat is only overridden where it's given, and is saved as it is now" with scenarios {
  (options, x, o) = each(
    ("", "easy", "hard"),
    ("-x human", "human", "hard"),
    ("-o normal", "easy", "normal"),
    ("-x normal -o human", "normal", "human"),
  )

  with_game(() => {
    _ = answers("--pegs 7 --seed 1 -x easy -o hard", "save first")
    lines = output("--load first {options}", "save second")
    expect lines[0] == "Resumed after 14 stretches." and lines.last() == ask_finished
    expect read_file("second")
      == read_file("first").map(text => text.replace("x easy\no hard", "x {x}\no {o}"))
  })
}

const mailed_file =
  mailed(saved_text(7, 1, "human", "human", "1 1  1 2 2").replace("seed 1", "seed  1 "))

test "a mailed game loads, and the computer takes over a seat and its stretches" with scenarios {
  with_game(() => {
    write_file("mail.txt", mailed_file)
    expect session("--load mail.txt -o hard").stdout.lines()[..6] == [
      "Thread Around the Pegs: 7 pegs, seed 1.",
      "X is human, and O is hard. Type help for the rules.",
      "Resumed after 5 stretches.",
      "O plays 1: F to A, crosses 2, cuts 1, claims 3: X 1, O 3",
      "X has no card to play, and passes.",
      "O plays 3: A to E, crosses 2, cuts 2, claims 5: X 0, O 7",
    ]

    // Hard wouldn't have played stretch 4, but it stands, and is no longer a person's.
    said = answers("--load mail.txt -o hard", "moves, review, undo 4, undo")
    expect said[0].size == 7
    expect said[0][3] == "   4  O plays 2: G to C, crosses 0, cuts 0, claims 1: X 0, O 1"
    expect said[1..] == [
      ["No better card was found."],
      ["Stretch 4 isn't one that you can take back."],
      took_back("3 stretches", played(7, [1, 4], [1, 1, 1, 2])),
    ]

    expect answers("--load mail.txt", "review")
      == [["   4  O played 2 (wins by 2), but 1 was better (wins by 4)."]]
    expect read_file("mail.txt") == mailed_file
  })
}

test "a long game loads after mail has wrapped it and added a no-break space" with scenarios {
  first_line = "2 1 1 1 1 1 1 1 1 2 5 3 3 10 10 4 8 8 2 5 9 3 5 7 10 3 7 9 4 3 9"
  second_line = "1 5 7 2 2 2 6 6 7 8 4 5 4 6 7 6 6 3 4 4 5 2 3 10 3 3 5 2 6 8 7 2 2 7"
  wrapped = saved_text(13, 1, "normal", "normal", "{first_line} \n{second_line}")
  with_game(() => {
    write_file("long.txt", wrapped.replace("seed ", "seed \u{a0}"))
    lines = transcript("--load long.txt --ascii")
    expect lines[0] == "Resumed after 65 stretches."
    expect lines.has("Final score: X 196, O 168. X wins.")
  })
}

test "a file that can't be loaded is named, and nothing else is printed" with scenarios {
  (contents, why) = each(
    (unplayable_file, "at stretch 8, 1 can't be played: E and G are already joined"),
    (
      played_file.replace("4 1 1", "4 1 4"),
      "at stretch 3, 4 can't be played: it isn't in your hand",
    ),
    ("Buy more thread.\n", "line 1 should be Thread Around the Pegs"),
    ("{played_file}Your turn!\n", "line 7 should be blank, more cards or a promise"),
    ("{played_file}\n2 2\n", "line 8 should be blank, as the line before it is"),
    (played_file.replace("pegs 9", "pegs 8"), "line 2 should be pegs, and then 7, 9, 11 or 13"),
    (
      "{saved_text(7, 6, "human", "human", "3 4 4")}promise 0\nafter 3 4 4 4\n",
      "line 7 should be promise, and then a margin above 0",
    ),
    (
      "{saved_text(7, 6, "human", "human", "3\n4 4")}promise 4\nafter 3 4\n4 9\n",
      "line 9 should be after, and then cards that can be played",
    ),
  )

  with_game(() => {
    write_file("bad game.txt", contents)
    expect session("--load 'bad game.txt' -x easy", "moves")
      == CommandResult { exit_code: 1, stderr: "pegs: can't load bad game.txt: {why}\n" }
  })
}

test "a file that can't be read is named too" with scenarios {
  (name, why) = each(
    ("missing", "no such file or folder"),
    ("games", "it's a folder"),
    ("games/picture", "it isn't UTF-8 text"),
  )

  with_game(() => {
    write_file("games/picture", [0xff, 0xd8])
    expect session("--load {name}")
      == CommandResult { exit_code: 1, stderr: "pegs: can't load {name}: {why}\n" }
  })
}
