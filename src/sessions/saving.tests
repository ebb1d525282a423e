// What `save` writes, and which files it may replace.
import sim
import tasks
import server/scenarios { CommandResult, check_concurrent, read_file, write_file }
import ../helpers { dealt_file, mailed, played_file, unplayable_file }
import ../main { answers, input_for, session, with_game }

test "save writes the game as it stands, and play goes on if it can't" with scenarios {
  with_game(() => {
    write_file("notes.txt", "Buy more thread.\n")
    typed = "save, save notes.txt, save nowhere/game.txt, save My Game.txt, 4, 1"
    said = answers("--seed 19", "{typed}, SAVE  My Game.txt , undo 1, save new")
    expect said[..4] == [
      ["Type save and a file's name."],
      ["Can't save to notes.txt."],
      ["Can't save to nowhere/game.txt."],
      ["Saved 0 stretches to My Game.txt."],
    ]

    expect said[6] == ["Saved 4 stretches to My Game.txt."]
    expect read_file("My Game.txt") == played_file
    expect read_file("new") == dealt_file
    expect read_file("notes.txt") == "Buy more thread.\n"
  })
}

test "save takes any path, and counts one stretch in the singular" with scenarios {
  name = each("games/a.txt", "games/../a.txt", "/a.txt", "étoile")
  with_game(() => {
    write_file("games/other.txt", "")
    expect answers("--seed 19 -o human", "4, save {name}")[1] == ["Saved 1 stretch to {name}."]
  })
}

test "save replaces a saved game, even one that came by mail" with scenarios {
  earlier = each(
    played_file,
    mailed(played_file.replace("4 1 ", "4 1\n")),
    "\u{feff} {played_file.replace(" ", " \u{a0}")}",
  )

  with_game(() => {
    write_file("game.txt", earlier)
    expect answers("--seed 19", "save game.txt") == [["Saved 0 stretches to game.txt."]]
    expect read_file("game.txt") == dealt_file
  })
}

test "save leaves notes that are headed with the title, two games, and a card that can't be played"
    with scenarios {
  kept: List<(Text, Text)> = [
    ("notes.txt", "Thread Around the Pegs\nOpen with 4, and keep the 6 for last.\n"),
    ("two.txt", played_file.repeat(2)),
    ("bad.txt", unplayable_file),
  ]

  with_game(() => {
    for (name, contents) in kept {
      write_file(name, contents)
      expect answers("--seed 19", "save {name}") == [["Can't save to {name}."]]
      expect read_file(name) == contents
    }

    expect session("--load notes.txt") == CommandResult {
      exit_code: 1,
      stderr: "pegs: can't load notes.txt: line 2 should be pegs, and then 7, 9, 11 or 13\n",
    }
  })
}

test "save leaves any other file alone, and a folder" with scenarios {
  other = each(
    "",
    "\n{played_file}",
    "Thread Around the Pegs: 9 pegs, seed 19.\n",
    "# Thread Around the Pegs\n",
    "thread around the pegs\n",
    "Thread Around\nthe Pegs\n",
    "Thread Around the Pegs",
    "Thread Around the Pegs\r\npegs 8\r\n",
    "\u{feff} Thread  Around the Pegs \n",
    "no line end ".repeat(1000),
  )

  with_game(() => {
    write_file("games/other.txt", other)
    expect answers("--seed 19", "save games/other.txt, save games")
      == [["Can't save to games/other.txt."], ["Can't save to games."]]
    expect read_file("games/other.txt") == other
  })
}

test "two games can save to one name at once" with scenarios {
  is_new = each(false, true)
  with_game(() => {
    if not is_new { write_file("game.txt", played_file) }
    input = input_for("save game.txt")
    check_concurrent("--seed 1", "--seed 2", first_input: input, second_input: input)
  })
}

test "a game that's loaded during a save is the old one or the new" with scenarios {
  with_game(() => {
    write_file("game.txt", played_file)
    check_concurrent("--seed 1", "--load game.txt", first_input: input_for("save game.txt"))
  })
}

const notes = "Buy more thread.\n"

// Gives the name `game` to another file, or else writes in the one that's there.
fn arrive(contents: Str, is_moved: Bool) {
  if is_moved { scenarios.remove_file("game") }
  write_file("game", contents)
}

test "notes that take the name during a slow save are left alone" with scenarios {
  is_moved = each(false, true)
  with_game(() => {
    write_file("game", played_file)
    scenarios.set_disk_fault(:slow(2s))
    (said, _) = tasks.all(
      () => answers("--seed 19", "save game"),
      () => {
        _ = tasks.sleep(1s)
        arrive(notes, is_moved)
      },
    )

    expect said == [["Can't save to game."]]
    expect read_file("game") == notes
  })
}

// After its last look at the old file, `io.update` takes this many file operations to replace it.
// None of them waits for a sync, and README.md gives them as a limit.
const last_instant = 5

test "a file that arrives at any step of a save is left alone, but for the last instant"
    with scenarios {
  (is_new, is_moved) = (each(false, true), each(false, true))
  other = each(notes, "", "{played_file}{notes}")
  with_game(() => {
    var survivals = List<Bool>()
    for operation in 1..100 {
      if is_new { scenarios.remove_file("game") } else { write_file("game", played_file) }
      (said, arrival) = sim.pause_at_file_operation(
        operation,
        1m,
        () => answers("--seed 19", "save game"),
        _ => {
          was_saved = read_file("game") == dealt_file
          arrive(other, is_moved)
          was_saved
        },
      )

      if arrival != false { break }  // From here on, the save would come first.
      has_survived = read_file("game") == other
      expect said
        == [[if has_survived { "Can't save to game." } else { "Saved 0 stretches to game." }]]
      survivals.push(has_survived)
    }

    // A free name is taken in one step, so there's no such instant.
    guarded = survivals.size - if is_new { 0 } else { last_instant }
    expect guarded > 0 and survivals[..guarded] == List.filled(guarded, true)
  })
}
