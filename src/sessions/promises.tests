// A win that a hint has promised is kept on later turns, and through an undo, a save and a load.
import random
import server/scenarios { read_file, write_file }
import ../computer
import ../helpers { allowed, saved_text }
import ../history { History }
import ../main { answers, hints_for, transcript, with_game }

const hard_promise = "Try 4. It wins for O against any reply, by at least 4."
const promise_kept = "Try 2. It wins for O against any reply, by at least 4."

test "hint only differs from normal where normal would give up hard's promise" with scenarios {
  with_game(() => {
    expect hints_for(6, "3, 4, 4, 4, 4, hint")
      == ["Try 4. Looking up to 6 stretches on, it leaves O 5 ahead."]

    // Normal names the promised card too, which doesn't take the promise away.
    expect hints_for(6, "3, 4, 4, hint hard, hint, 4, 4, hint, 2, 2, hint") == [
      hard_promise,
      "Try 4. Looking up to 6 stretches on, it leaves O 7 ahead.",
      promise_kept,
      "Try 2. Looking up to 6 stretches on, it leaves O 3 behind.",
    ]
  })
}

test "hint keeps a win on the turn that it's promised, even after an undo" with scenarios {
  promise: Text = "Try 2. It wins for O against any reply, by at least 12."
  with_game(() => {
    expect hints_for(2, "3, 3, 4, hint, hint hard, hint, 2, undo, hint")
      == ["Try 4. Looking up to 6 stretches on, it leaves O 5 ahead.", promise, promise, promise]
  })
}

test "the win stays owed if hint names another card that can force it" with scenarios {
  with_game(() => {
    typed =
      "4, 3, 3, hint hard, hint, 3, 3, hint, 1, 1, hint, 1, 1, hint, 3, hint, 4, 4, 2, hint, 2"
    expect hints_for(0, typed) == [
      "Try 1. It wins for O against any reply, by at least 2.",
      "Try 3. Looking up to 6 stretches on, it leaves O 7 ahead.",
      "Try 1. It wins for O against any reply, by at least 2.",
      "Try 1. Looking up to 6 stretches on, it leaves O 3 ahead.",
      "Try 3. It wins for O against any reply, by at least 2.",
      "Try 4. It wins for O against any reply, by at least 2.",
      "Try 2. It wins for O against any reply, by at least 2.",
    ]

    expect transcript("--pegs 7 --seed 0 -o human", typed).has("Final score: X 13, O 15. O wins.")
  })
}

test "a promise outlasts an undo, in a loaded game too" with scenarios {
  with_game(() => {
    typed = "3, 4, 4, hint hard, 4, 4, 4, undo, hint, undo 1, 3, 4, 4, 4, 4, hint, save game.txt"
    said = answers("--pegs 7 --seed 6 -o human", typed)
    expect said[3] == [hard_promise]
    expect said[8] == [promise_kept] and said[15] == [promise_kept]

    resumed = answers("--load game.txt", "undo 4, hint hard, 4, 4, hint")
    expect resumed[1] == [hard_promise] and resumed[4] == [promise_kept]
    expect answers("--load game.txt", "undo 4, 4, 4, hint")[3] == [promise_kept]
  })
}

test "a promise outlasts a load, whether its card was played or not" with scenarios {
  with_game(() => {
    typed = "3, 4, 4, hint hard, save before.txt, 4, save after.txt"
    expect answers("--pegs 7 --seed 6 -o human", typed)[3] == [hard_promise]
    expect answers("--load before.txt", "4, 4, hint")[2] == [promise_kept]

    later = "4, hint, 2, 2, hint, 2, 2, hint, 2, 1, hint, 1, 1, hint, 3, undo 4, 4, 4, hint"
    lines = transcript("--load after.txt", later)
    expect lines.filter(line => line.starts_with("Try") or line.starts_with("Final")) == [
      promise_kept,
      "Try 2. Looking up to 6 stretches on, it leaves O 3 behind.",
      promise_kept,
      "Try 1. It wins for O against any reply, by at least 4.",
      "Try 3. It wins for O against any reply, by at least 4.",
      "Final score: X 12, O 16. O wins.",
      promise_kept,
    ]
  })
}

// Following hint hard once trades normal's promise for a wider one.
test "a win that plain hint promised first outlasts a load" with scenarios {
  with_game(() => {
    typed =
      "1, 3, 3, 1, 4, 6, 6, 4, 2, 2, 2, 6, 4, 1, hint, 2, 2, hint hard, 1, save game.txt, hint"
    said = answers("--seed 296 -o human", typed)
    expect said[14] == ["Try 2. It wins for O against any reply, by at least 12."]
    expect said[17] == ["Try 1. It wins for O against any reply, by at least 25."]
    expect answers("--load game.txt", "hint") == [said[20]]
  })
}

test "a game is saved as six lines unless hard has promised a win" with scenarios {
  with_game(() => {
    // Hard sees no win for X here, and it's only normal that promises one to O.
    said = answers("--pegs 7 --seed 4 -o human", "hint hard, 3, 1, 2, 4, 4, hint, save game.txt")
    expect said[6] == ["Try 4. It wins for O against any reply, by at least 4."]
    expect read_file("game.txt") == saved_text(7, 4, "human", "human", "3 1 2 4 4")
  })
}

test "a file with no promise loads with nothing owed" with scenarios {
  with_game(() => {
    write_file("game", saved_text(7, 6, "human", "human", "3 4 4 4 4"))
    expect answers("--load game", "hint")
      == [["Try 4. Looking up to 6 stretches on, it leaves O 5 ahead."]]
  })
}

test "a wrapped promise is kept, and is saved unwrapped with the next" with scenarios {
  six_lines = saved_text(7, 6, "human", "human", "3 4 4 4 4")
  with_game(() => {
    write_file("game.txt", "{six_lines}promise\n4\nafter 3 4\n4\u{a0}4\n")
    expect answers("--load game.txt", "hint, save copy.txt")
      == [[promise_kept], ["Saved 5 stretches to copy.txt."]]
    expect read_file("copy.txt")
      == "{six_lines}promise 4\nafter 3 4 4 4\npromise 4\nafter 3 4 4 4 4 2\n"
  })
}

test "a false promise in a file gets hard's answer, and no more" with scenarios {
  // O can win by 4 and no more after the first cards, and X can only lose after the second.
  (cards, card, margin) =
    each(("3 4 4", 2, 5), ("3 4 4", 2, 99), ("3 4 4", 4, Int.max_value()), ("3 4 4 4", 4, 1))
  honest = saved_text(7, 6, "human", "human", "{cards}")
  with_game(() => {
    write_file("honest", honest)
    write_file("edited", "{honest}promise {margin}\nafter {cards} {card}\n")
    expect answers("--load edited", "hint, hint hard")
      == answers("--load honest", "hint hard, hint hard")
  })
}

// What two people might type on 7 pegs. They often ask hard and take its card, and now and then
// undo.
fn drawn_lines(seed: Int) -> List<Text> {
  var record = History.new(7, seed), rng = random.new(seed), lines = List<Text>()
  while lines.size < 200 {
    if record.game.turn is none or (not record.plays.is_empty() and rng.below(5) == 0) {
      stretch = 1 + rng.below(record.plays.size)
      record.take_back(stretch)
      lines.push("undo {stretch}")
    }

    if rng.below(3) == 0 { lines.push("hint hard") }
    lines.push("hint")
    card = if rng.below(3) > 0 {
      computer.choose(record.game, 12).card
    } else {
      rng.choice(record.game.moves()) else panic("whoever has the turn has a card")
    }

    record.play(allowed(record.game, card))
    lines.push("{card}")
  }

  lines
}

test "saving and loading, at any point, changes no later answer" (seed: Int, part: u8)
    with scenarios {
  lines = drawn_lines(seed)
  with_game(() => {
    options = "--pegs 7 --seed {seed} -o human"
    _ = answers(options, "save game")
    var resumed = List<List<Text>>()
    for sitting in lines.chunks(2 + Int(part) % 20) {
      resumed.extend(answers("--load game", "{sitting.join(", ")}, save game")[..sitting.size])
    }

    expect resumed == answers(options, lines.join(", "))
  })
}
