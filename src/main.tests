// These tests run the real main on a simulated machine.
import server/scenarios { CommandResult, run_command, write_file }
import ./command
import ./game
import ./helpers { dealt_file, played }
import ./report

pub fn with_game(scene: fn()) { scenarios.run(main, autostart: false, scene) }

pub const ask_x = "X, which card? (or regions, hint, help, quit)"
pub const ask_o = "O, which card? (or regions, hint, help, quit)"
pub const ask_finished = "Type review, undo, save, regions, picture or quit."

fn is_prompt(line: Str) -> Bool { line == ask_x or line == ask_o or line == ask_finished }

// All that a session prints after its heading. Here and in every other helper, `typed` is the lines
// of input with a comma and a space between them, as in "4, hint hard, save game.txt".
pub fn output(arguments: Str, typed: Str = "") -> List<Text> {
  input = if typed.is_empty() { "" } else { "{typed.replace(", ", "\n")}\n" }
  run = run_command(arguments, input: input)
  expect (run.exit_code, run.stderr) == (0, "")
  run.stdout.lines()[2..].map(line => "{line}")
}

// The output without its blank lines, or its pictures and menus, which are indented.
pub fn transcript(arguments: Str, typed: Str = "") -> List<Text> {
  output(arguments, typed).filter(line => not line.is_empty() and not line.starts_with(" "))
}

// What a session prints in answer to each line of its input, without the prompts.
pub fn answers(arguments: Str, typed: Str) -> List<List<Text>> {
  lines = output(arguments, typed)
  parts = lines.split_where(line => is_prompt(line))
  parts[1..parts.size - 1].map(part => copy part)
}

test "two people take turns, and a mistake doesn't cost one" with scenarios {
  with_game(() => {
    expect transcript("--seed 1 -o human", "1, 5, five, 1, 6, 5, quit, 1") == [
      "Score: X 0, O 0. X holds 1 5 6. O holds 2 3 4.",
      ask_x,
      "X plays 1: A to C, crosses 0, cuts 0, claims 0: X 0, O 0",
      "Score: X 0, O 0. X holds 5 6. O holds 1 2 3 4.",
      ask_o,
      "You can't play 5: it isn't in your hand.",
      ask_o,
      "That isn't a card's number or a command. Type help to see them.",
      ask_o,
      "O plays 1: C to E, crosses 0, cuts 0, claims 0: X 0, O 0",
      "Score: X 0, O 0. X holds 1 5 6. O holds 2 3 4.",
      ask_x,
      "You can't play 6: E and C are already joined.",
      ask_x,
      "X plays 5: E to B, crosses 1, cuts 0, claims 1: X 1, O 0",
      "Score: X 1, O 0. X holds 1 6. O holds 2 3 4 5.",
      ask_o,
      "The star is left unfinished, at X 1, O 0.",
    ]
  })
}

// What's shown before a person is asked for a card.
pub fn turn_screen(position: game.Game, style: picture.Style) -> List<Text> {
  player = position.turn else panic("the star isn't finished")
  var lines: List<Text> = [""]
  lines.append(picture.draw(position.board, style))
  lines.push("")
  lines.push("Score: {report.scoreboard(position.board)}. {report.hands(position)}")
  lines.append(report.menu(position, player))
  lines.push(if player == :x { ask_x } else { ask_o })
  lines
}

test "each turn shows the board as it stands, and the cards of whoever is to play" with scenarios {
  (flag, style) = each(("", picture.Style.braille), ("--ascii", picture.Style.ascii))
  start = played(9, [1, 5, 6])
  with_game(() => {
    expect output("--seed 1 -o human {flag}", "5")
      == turn_screen(start, style)
        + ["X plays 5: A to G, crosses 0, cuts 0, claims 0: X 0, O 0"]
        + turn_screen(start.after(5), style)
        + ["The star is left unfinished, at X 0, O 0."]
  })
}

test "a command prints its answer, and asks the same player again" with scenarios {
  position = played(9, [1, 5, 6], [1, 1, 5, 4])
  screen = turn_screen(position, :braille)
  answers: List<(Text, List<Text>)> = [
    ("picture", screen),
    ("", screen),
    ("regions", report.regions(position.board) + [ask_x]),
    ("help", command.help.lines().map(line => "{line}") + [ask_x]),
  ]

  with_game(() => {
    for (typed, answer) in answers {
      expected = screen + answer + ["The star is left unfinished, at X 1, O 1."]
      expect output("--seed 1", "1, 5, {typed}").last_items(expected.size) == expected
    }
  })
}

test "a finished star is drawn above its summary, and quitting adds nothing" with scenarios {
  board = played(7, [1, 4], [1, 1, 1, 2, 2, 1, 3, 3, 3, 4, 4, 4, 3, 3]).board
  expected = picture.draw(board, :braille) + [""] + report.finished_star(board) + [ask_finished]
  with_game(() => {
    expect output("--seed 1 --pegs 7 -x easy -o easy", "quit").last_items(expected.size) == expected
  })
}

test "the computer answers a card, and the end of the input leaves the game" with scenarios {
  with_game(() => {
    expect transcript("--seed 1", "hint, 1")[2..] == [
      "Try 1. Looking up to 6 stretches on, it leaves X 2 behind.",
      ask_x,
      "X plays 1: A to C, crosses 0, cuts 0, claims 0: X 0, O 0",
      "O plays 1: C to E, crosses 0, cuts 0, claims 0: X 0, O 0",
      "Score: X 0, O 0. X holds 1 5 6. O holds 2 3 4.",
      ask_x,
      "The star is left unfinished, at X 0, O 0.",
    ]
  })
}

test "the last line of the input needs no line end" with scenarios {
  with_game(() => {
    expect run_command("--seed 1", input: "hint\n1") == run_command("--seed 1", input: "hint\n1\n")
  })
}

test "a pass is announced, and a finished star can be explored but not played" with scenarios {
  with_game(() => {
    lines = transcript("--seed 1 --pegs 7 -x easy", "1, hint, regions")
    expect lines[5..8] == [
      "O plays 1: F to A, crosses 2, cuts 1, claims 3: X 1, O 3",
      "X has no card to play, and passes.",
      "O plays 3: A to E, crosses 2, cuts 2, claims 5: X 0, O 7",
    ]

    expect lines[19..24] == [
      "Final score: X 13, O 15. O wins.",
      ask_finished,
      "You can't play 1: the star is finished.",
      ask_finished,
      "There's nothing left to play.",
    ]

    expect lines.count(line => line.starts_with("triangle       O")) == 15
    expect lines.last() == ask_finished
  })
}

// The hints that two people on 7 pegs get.
pub fn hints_for(seed: Int, typed: Str) -> List<Text> {
  lines = transcript("--pegs 7 --seed {seed} -x human -o human --ascii", typed)
  lines.filter(line => line.starts_with("Try"))
}

test "the seed that a game prints repeats it" with scenarios {
  with_game(() => {
    first = run_command("-x easy -o easy").stdout
    seed = first.lines()[0].cut_last(' ').1 else panic("the heading ends with the seed")
    expect run_command("-x easy -o easy --seed {seed.trim_suffix(".")}").stdout == first
  })
}

test "the ring and the seed that are asked for are the ones that are dealt" with scenarios {
  with_game(() => {
    expect run_command("--pegs 13 --seed 9999 -o hard").stdout.lines()[..2] == [
      "Thread Around the Pegs: 13 pegs, seed 9999.",
      "X is human, and O is hard. Type help for the rules.",
    ]

    expect transcript("--pegs 13 --seed 9999")[0]
      == "Score: X 0, O 0. X holds 3 5 7 9 10. O holds 1 2 4 6 8."
  })
}

test "games without a seed get different deals" with scenarios {
  with_game(() => {
    var deals = Set<Text>()
    for _ in 0..8 { deals.add(transcript("--pegs 13")[0]) }
    expect deals.size >= 6
  })
}

test "a person can play to the end from either seat" (seed: u8, is_x: Bool) with scenarios {
  seats = if is_x { "-o easy" } else { "-x easy -o human" }
  with_game(() => {
    lines = transcript("--pegs 7 --seed {seed} {seats}", List.filled(14, "1, 2, 3, 4").join(", "))
    expect lines.count(line => line.starts_with("Final score")) == 1
    expect not lines.has(if is_x { ask_o } else { ask_x })
  })
}

test "options" with scenarios {
  with_game(() => {
    refused = CommandResult {
      exit_code: 2,
      stderr: "pegs: --pegs: must be 7, 9, 11 or 13 (see --help)\n",
    }

    for pegs in [5, 8, 15] { expect run_command("--pegs {pegs}") == refused }
    expect run_command("-o nobody").exit_code == 2
    expect run_command("--ascii", input: "help\nregions\n").stdout.is_ascii()
  })
}

// The answer to an undo that leaves this position.
pub fn took_back(count: Str, position: game.Game) -> List<Text> {
  var lines = ["Took back {count}."] + turn_screen(position, :braille)
  _ = lines.pop()
  lines
}

test "a ring or a seed beside --load is a wrong option, even the file's own" with scenarios {
  options = each("--load game.txt --seed 19", "--pegs 9 --load game.txt", "--load missing --seed 1")
  with_game(() => {
    write_file("game.txt", dealt_file)
    expect run_command(options) == CommandResult {
      exit_code: 2,
      stderr: "pegs: --pegs and --seed can't go with --load (see --help)\n",
    }
  })
}
