// These tests run the real main on a simulated machine.
import server/scenarios { CommandResult, run_command, write_file }
import ./command
import ./computer
import ./game
import ./helpers { dealt_file, played }
import ./report
import ./ring

pub fn with_game(scene: fn()) { scenarios.run(main, autostart: false, scene) }

pub const ask_x = "X, which card? (or regions, hint, help, quit)"
pub const ask_o = "O, which card? (or regions, hint, help, quit)"
pub const ask_finished = "Type review, undo, save, regions, picture or quit."

fn is_prompt(line: Str) -> Bool { line == ask_x or line == ask_o or line == ask_finished }

// All that a session prints after its heading. Here and in every other helper, `typed` is the lines
// of input with a comma and a space between them, as in "4, hint hard, save game.txt".
pub fn output(arguments: Str, typed: Str = "") -> List<Text> {
  input = if typed.is_empty() { "" } else { "{typed.replace(", ", "\n")}\n" }
  run = run_command(arguments, input: input)
  expect (run.exit_code, run.stderr) == (0, "")
  run.stdout.lines()[2..].map(line => "{line}")
}

// The output without its blank lines, or its pictures and menus, which are indented.
pub fn transcript(arguments: Str, typed: Str = "") -> List<Text> {
  output(arguments, typed).filter(line => not line.is_empty() and not line.starts_with(" "))
}

// What a session prints in answer to each line of its input, without the prompts.
pub fn answers(arguments: Str, typed: Str) -> List<List<Text>> {
  lines = output(arguments, typed)
  parts = lines.split_where(line => is_prompt(line))
  parts[1..parts.size - 1].map(part => copy part)
}

test "two people take turns, and a mistake doesn't cost one" with scenarios {
  with_game(() => {
    expect transcript("--seed 1 -o human", "1, 5, five, 1, 6, 5, quit, 1") == [
      "Score: X 0, O 0. X holds 1 5 6. O holds 2 3 4.",
      ask_x,
      "X plays 1: A to C, crosses 0, cuts 0, claims 0: X 0, O 0",
      "Score: X 0, O 0. X holds 5 6. O holds 1 2 3 4.",
      ask_o,
      "You can't play 5: it isn't in your hand.",
      ask_o,
      "That isn't a card's number or a command. Type help to see them.",
      ask_o,
      "O plays 1: C to E, crosses 0, cuts 0, claims 0: X 0, O 0",
      "Score: X 0, O 0. X holds 1 5 6. O holds 2 3 4.",
      ask_x,
      "You can't play 6: E and C are already joined.",
      ask_x,
      "X plays 5: E to B, crosses 1, cuts 0, claims 1: X 1, O 0",
      "Score: X 1, O 0. X holds 1 6. O holds 2 3 4 5.",
      ask_o,
      "The star is left unfinished, at X 1, O 0.",
    ]
  })
}

// What's shown before a person is asked for a card.
pub fn turn_screen(position: game.Game, style: picture.Style) -> List<Text> {
  player = position.turn else panic("the star isn't finished")
  var lines: List<Text> = [""]
  lines.append(picture.draw(position.board, style))
  lines.push("")
  lines.push("Score: {report.scoreboard(position.board)}. {report.hands(position)}")
  lines.append(report.menu(position, player))
  lines.push(if player == :x { ask_x } else { ask_o })
  lines
}

test "each turn shows the board as it stands, and the cards of whoever is to play" with scenarios {
  (flag, style) = each(("", picture.Style.braille), ("--ascii", picture.Style.ascii))
  start = played(9, [1, 5, 6])
  with_game(() => {
    expect output("--seed 1 -o human {flag}", "5")
      == turn_screen(start, style)
        + ["X plays 5: A to G, crosses 0, cuts 0, claims 0: X 0, O 0"]
        + turn_screen(start.after(5), style)
        + ["The star is left unfinished, at X 0, O 0."]
  })
}

test "a command prints its answer, and asks the same player again" with scenarios {
  position = played(9, [1, 5, 6], [1, 1, 5, 4])
  screen = turn_screen(position, :braille)
  answers: List<(Text, List<Text>)> = [
    ("picture", screen),
    ("", screen),
    ("regions", report.regions(position.board) + [ask_x]),
    ("help", command.help.lines().map(line => "{line}") + [ask_x]),
  ]

  with_game(() => {
    for (typed, answer) in answers {
      expected = screen + answer + ["The star is left unfinished, at X 1, O 1."]
      expect output("--seed 1", "1, 5, {typed}").last_items(expected.size) == expected
    }
  })
}

test "a finished star is drawn above its summary, and quitting adds nothing" with scenarios {
  board = played(7, [1, 4], [1, 1, 1, 2, 2, 1, 3, 3, 3, 4, 4, 4, 3, 3]).board
  expected = picture.draw(board, :braille) + [""] + report.finished_star(board) + [ask_finished]
  with_game(() => {
    expect output("--seed 1 --pegs 7 -x easy -o easy", "quit").last_items(expected.size) == expected
  })
}

test "the computer answers a card, and the end of the input leaves the game" with scenarios {
  with_game(() => {
    expect transcript("--seed 1", "hint, 1")[2..] == [
      "Try 1. Looking up to 6 stretches on, it leaves X 2 behind.",
      ask_x,
      "X plays 1: A to C, crosses 0, cuts 0, claims 0: X 0, O 0",
      "O plays 1: C to E, crosses 0, cuts 0, claims 0: X 0, O 0",
      "Score: X 0, O 0. X holds 1 5 6. O holds 2 3 4.",
      ask_x,
      "The star is left unfinished, at X 0, O 0.",
    ]
  })
}

test "the last line of the input needs no line end" with scenarios {
  with_game(() => {
    expect run_command("--seed 1", input: "hint\n1") == run_command("--seed 1", input: "hint\n1\n")
  })
}

test "a pass is announced, and a finished star can be explored but not played" with scenarios {
  with_game(() => {
    lines = transcript("--seed 1 --pegs 7 -x easy", "1, hint, regions")
    expect lines[5..8] == [
      "O plays 1: F to A, crosses 2, cuts 1, claims 3: X 1, O 3",
      "X has no card to play, and passes.",
      "O plays 3: A to E, crosses 2, cuts 2, claims 5: X 0, O 7",
    ]

    expect lines[19..24] == [
      "Final score: X 13, O 15. O wins.",
      ask_finished,
      "You can't play 1: the star is finished.",
      ask_finished,
      "There's nothing left to play.",
    ]

    expect lines.count(line => line.starts_with("triangle       O")) == 15
    expect lines.last() == ask_finished
  })
}

// The line that names the star of seed 1, when each player looks this many stretches ahead.
fn star_line(x_depth: Size, o_depth: Size) -> Text {
  var position = game.deal(9, 1), line = "The star is finished: A"
  while position.turn is some(player) {
    depth = if player == :x { x_depth } else { o_depth }
    position = position.after(computer.choose(position, depth).card)
    line.push_char(ring.peg_name(position.board.tip))
  }

  line
}

test "easy, normal and hard look 1, 6 and 12 stretches ahead, from either seat" with scenarios {
  with_game(() => {
    for (level, depth) in [("easy", 1), ("normal", 6), ("hard", 12)] {
      expect transcript("--seed 1 -x {level} -o easy").has(star_line(depth, 1))
      expect transcript("--seed 1 -x easy -o {level}").has(star_line(1, depth))
    }

    // O is normal unless it's told otherwise.
    expect transcript("--seed 1 -x easy").has(star_line(1, 6))
  })
}

// Otherwise the test above could pass with a wrong depth.
test "on seed 1, the levels and the depths beside them each make a different star" {
  depths: List<Size> = [1, 2, 5, 6, 7, 11, 12, 13]
  expect Set.of(depths.map(depth => star_line(depth, 1))).size == depths.size
  expect Set.of(depths.map(depth => star_line(1, depth))).size == depths.size
}

test "normal takes a sure win over a bigger lead" with scenarios {
  with_game(() => {
    expect transcript("--pegs 9 --seed 19 -x human -o normal --ascii", "4, 1, 2, 1") == [
      "Score: X 0, O 0. X holds 4 5 6. O holds 1 2 3.",
      ask_x,
      "X plays 4: A to F, crosses 0, cuts 0, claims 0: X 0, O 0",
      "O plays 1: F to H, crosses 0, cuts 0, claims 0: X 0, O 0",
      "Score: X 0, O 0. X holds 1 5 6. O holds 2 3 4.",
      ask_x,
      "X plays 1: H to A, crosses 0, cuts 0, claims 1: X 1, O 0",
      "O plays 2: A to D, crosses 0, cuts 0, claims 0: X 1, O 0",
      "Score: X 1, O 0. X holds 2 5 6. O holds 1 3 4.",
      ask_x,
      "X plays 2: D to G, crosses 2, cuts 1, claims 2: X 2, O 0",
      "O plays 2: G to A, crosses 1, cuts 0, claims 2: X 2, O 2",
      "X has no card to play, and passes.",
      "O plays 1: A to C, crosses 0, cuts 0, claims 0: X 2, O 2",
      "Score: X 2, O 2. X holds 1 2 5 6. O holds 3 4.",
      ask_x,
      "X plays 1: C to E, crosses 2, cuts 1, claims 2: X 3, O 2",
      "O plays 4: E to A, crosses 1, cuts 0, claims 2: X 3, O 4",
      "The star is finished: AFHADGACEA",
      "9 stretches, 6 crossings.",
      "16 regions: 7 triangles, 2 quadrilaterals, 7 rim pieces.",
      "Final score: X 3, O 4. O wins.",
      ask_finished,
    ]
  })
}

test "easy takes a win" with scenarios {
  with_game(() => {
    expect transcript("--pegs 7 --seed 2 -x easy -o human --ascii", "3, 1, 1, 3") == [
      "X plays 3: A to E, crosses 0, cuts 0, claims 0: X 0, O 0",
      "Score: X 0, O 0. X holds 4. O holds 1 2 3.",
      ask_o,
      "O plays 3: E to B, crosses 0, cuts 0, claims 0: X 0, O 0",
      "X plays 3: B to F, crosses 1, cuts 0, claims 1: X 1, O 0",
      "Score: X 1, O 0. X holds 4. O holds 1 2 3.",
      ask_o,
      "O plays 1: F to A, crosses 0, cuts 0, claims 1: X 1, O 1",
      "X plays 1: A to C, crosses 2, cuts 1, claims 2: X 2, O 1",
      "Score: X 2, O 1. X holds 4. O holds 1 2 3.",
      ask_o,
      "O plays 1: C to E, crosses 0, cuts 0, claims 1: X 2, O 2",
      "X plays 1: E to G, crosses 2, cuts 1, claims 2: X 4, O 1",
      "Score: X 4, O 1. X holds 4. O holds 1 2 3.",
      ask_o,
      "O plays 3: G to D, crosses 5, cuts 2, claims 4: X 3, O 4",
      "X plays 3: D to A, crosses 3, cuts 1, claims 3: X 5, O 4",
      "The star is finished: AEBFACEGDA",
      "9 stretches, 13 crossings.",
      "23 regions: 9 triangles, 6 quadrilaterals, 1 pentagon, 7 rim pieces.",
      "Final score: X 5, O 4. X wins.",
      ask_finished,
    ]
  })
}

test "hard plays a whole game against itself" with scenarios {
  with_game(() => {
    expect transcript("--pegs 7 --seed 2 -x hard -o hard --ascii") == [
      "X plays 3: A to E, crosses 0, cuts 0, claims 0: X 0, O 0",
      "O plays 1: E to G, crosses 0, cuts 0, claims 0: X 0, O 0",
      "X plays 1: G to B, crosses 1, cuts 0, claims 1: X 1, O 0",
      "O plays 1: B to D, crosses 0, cuts 0, claims 0: X 1, O 0",
      "X plays 1: D to F, crosses 2, cuts 1, claims 1: X 1, O 0",
      "O plays 2: F to B, crosses 2, cuts 0, claims 2: X 1, O 2",
      "X plays 2: B to E, crosses 1, cuts 0, claims 2: X 3, O 2",
      "O has no card to play, and passes.",
      "X plays 4: E to C, crosses 2, cuts 1, claims 2: X 4, O 2",
      "O plays 3: C to G, crosses 4, cuts 1, claims 5: X 4, O 6",
      "X plays 3: G to D, crosses 4, cuts 1, claims 4: X 7, O 6",
      "O plays 3: D to A, crosses 5, cuts 2, claims 6: X 6, O 11",
      "X has no card to play, and passes.",
      "O plays 1: A to C, crosses 4, cuts 2, claims 5: X 6, O 14",
      "X has no card to play, and passes.",
      "O plays 2: C to F, crosses 6, cuts 2, claims 7: X 6, O 19",
      "X plays 1: F to A, crosses 4, cuts 2, claims 5: X 10, O 18",
      "The star is finished: AEGBDFBECGDACFA",
      "14 stretches, 35 crossings.",
      "50 regions: 28 triangles, 7 quadrilaterals, 7 pentagons, 1 heptagon, 7 rim pieces.",
      "Final score: X 10, O 18. O wins.",
      ask_finished,
    ]
  })
}

// The hints that two people on 7 pegs get.
pub fn hints_for(seed: Int, typed: Str) -> List<Text> {
  lines = transcript("--pegs 7 --seed {seed} -x human -o human --ascii", typed)
  lines.filter(line => line.starts_with("Try"))
}

test "the seed that a game prints repeats it" with scenarios {
  with_game(() => {
    first = run_command("-x easy -o easy").stdout
    seed = first.lines()[0].cut_last(' ').1 else panic("the heading ends with the seed")
    expect run_command("-x easy -o easy --seed {seed.trim_suffix(".")}").stdout == first
  })
}

test "the ring and the seed that are asked for are the ones that are dealt" with scenarios {
  with_game(() => {
    expect run_command("--pegs 13 --seed 9999 -o hard").stdout.lines()[..2] == [
      "Thread Around the Pegs: 13 pegs, seed 9999.",
      "X is human, and O is hard. Type help for the rules.",
    ]

    expect transcript("--pegs 13 --seed 9999")[0]
      == "Score: X 0, O 0. X holds 3 5 7 9 10. O holds 1 2 4 6 8."
  })
}

test "games without a seed get different deals" with scenarios {
  with_game(() => {
    var deals = Set<Text>()
    for _ in 0..8 { deals.add(transcript("--pegs 13")[0]) }
    expect deals.size >= 6
  })
}

test "a person can play to the end from either seat" (seed: u8, is_x: Bool) with scenarios {
  seats = if is_x { "-o easy" } else { "-x easy -o human" }
  with_game(() => {
    lines = transcript("--pegs 7 --seed {seed} {seats}", List.filled(14, "1, 2, 3, 4").join(", "))
    expect lines.count(line => line.starts_with("Final score")) == 1
    expect not lines.has(if is_x { ask_o } else { ask_x })
  })
}

test "options" with scenarios {
  with_game(() => {
    refused = CommandResult {
      exit_code: 2,
      stderr: "pegs: --pegs: must be 7, 9, 11 or 13 (see --help)\n",
    }

    for pegs in [5, 8, 15] { expect run_command("--pegs {pegs}") == refused }
    expect run_command("-o nobody").exit_code == 2
    expect run_command("--ascii", input: "help\nregions\n").stdout.is_ascii()
  })
}

test "moves lists each stretch, and doesn't cost the turn" with scenarios {
  with_game(() => {
    said = answers("--seed 19", "moves, 4, 1, moves, moves")
    expect said[0] == ["No card has been played."]
    expect said[3] == [
      "   1  X plays 4: A to F, crosses 0, cuts 0, claims 0: X 0, O 0",
      "   2  O plays 1: F to H, crosses 0, cuts 0, claims 0: X 0, O 0",
      "   3  X plays 1: H to A, crosses 0, cuts 0, claims 1: X 1, O 0",
      "   4  O plays 2: A to D, crosses 0, cuts 0, claims 0: X 1, O 0",
    ]

    expect said[4] == said[3]
  })
}

test "moves repeats the words of a whole game, without its passes" (seed: u8) with scenarios {
  with_game(() => {
    options = "--pegs 7 --seed {seed} -x easy -o easy"
    printed = transcript(options).filter(line => line.contains(" plays "))
    expect answers(options, "moves")
      == [List.filled_by(printed.size, at => "{"{at + 1}".pad_start(4)}  {printed[at]}")]
  })
}

// The answer to an undo that leaves this position.
pub fn took_back(count: Str, position: game.Game) -> List<Text> {
  var lines = ["Took back {count}."] + turn_screen(position, :braille)
  _ = lines.pop()
  lines
}

test "undo takes back a person's card and the computer's answer, as far as the deal"
    with scenarios {
  with_game(() => {
    said = answers("--seed 19", "undo, 4, 1, undo 2, undo 5, undo 0, UNDO, undo 1, undo")
    expect said[0] == ["There's nothing to take back."]
    expect said[3..] == [
      ["Stretch 2 isn't one that you can take back."],
      ["Stretch 5 isn't one that you can take back."],
      ["Stretch 0 isn't one that you can take back."],
      took_back("2 stretches", played(9, [4, 5, 6], [4, 1])),
      took_back("2 stretches", played(9, [4, 5, 6])),
      ["There's nothing to take back."],
    ]
  })
}

test "two people can take back either's card, even across a pass" with scenarios {
  with_game(() => {
    said = answers("--pegs 7 --seed 1 -o human", "1, 1, 1, 2, 2, 1, 3, undo, undo 4, 1, moves")
    expect said[7] == took_back("1 stretch", played(7, [1, 4], [1, 1, 1, 2, 2, 1]))
    expect said[8] == took_back("3 stretches", played(7, [1, 4], [1, 1, 1]))
    expect said[10] == [
      "   1  X plays 1: A to C, crosses 0, cuts 0, claims 0: X 0, O 0",
      "   2  O plays 1: C to E, crosses 0, cuts 0, claims 0: X 0, O 0",
      "   3  X plays 1: E to G, crosses 0, cuts 0, claims 0: X 0, O 0",
      "   4  O plays 1: G to B, crosses 1, cuts 0, claims 0: X 0, O 0",
    ]
  })
}

test "undo reopens a finished star, which the same card finishes again" with scenarios {
  with_game(() => {
    said = answers("--seed 19", "4, 1, 2, 1, undo, 1")
    expect said[3].has("Final score: X 3, O 4. O wins.")
    expect said[4] == took_back("2 stretches", played(9, [4, 5, 6], [4, 1, 1, 2, 2, 2, 1]))
    expect said[5] == said[3]
  })
}

test "the computer's own cards can't be taken back" with scenarios {
  seats = each("-x easy -o human", "-x easy -o easy")
  with_game(() => {
    expect answers("--pegs 7 --seed 2 {seats}", "undo, undo 1")
      == [["There's nothing to take back."], ["Stretch 1 isn't one that you can take back."]]
  })
}

test "review ranks a person's cards as hard would, and forgets those taken back" with scenarios {
  with_game(() => {
    said = answers("--seed 11", "review, 1, 4, 5, 3, 1, 5, review, undo 12, 1, review")
    expect said[0] == ["No better card was found."]
    expect said[6].has("Final score: X 8, O 9. O wins.")
    expect said[7] == [
      "   3  X played 4 (6 behind), but 1 was better (3 behind).",
      "   5  X played 5 (11 behind), but 1 was better (7 behind).",
      "  12  X played 5 (loses by 1), but 1 was better (11 ahead).",
    ]

    expect said[8][0] == "Took back 2 stretches."
    expect said[10] == said[7][..2]
  })
}

test "review covers both people, and lists a narrower win" with scenarios {
  with_game(() => {
    typed = "1, 1, 1, 2, 2, 1, 3, undo, review, undo 4, 1, review"
    said = answers("--pegs 7 --seed 1 -o human", typed)
    expect said[8] == ["   4  O played 2 (wins by 2), but 1 was better (wins by 4)."]
    expect said[11] == ["No better card was found."]
  })
}

test "review leaves out the computer's cards, however poor" with scenarios {
  with_game(() => {
    expect answers("--pegs 7 --seed 1 -x easy -o easy", "review") == [["No better card was found."]]

    // These are the same cards.
    said = answers("--pegs 7 --seed 1 -o human", "1, 1, 1, 2, 2, 1, 3, 3, 3, 4, 4, 4, 3, 3, review")
    expect said[14][0] == "   4  O played 2 (wins by 2), but 1 was better (wins by 4)."
  })
}

test "a ring or a seed beside --load is a wrong option, even the file's own" with scenarios {
  options = each("--load game.txt --seed 19", "--pegs 9 --load game.txt", "--load missing --seed 1")
  with_game(() => {
    write_file("game.txt", dealt_file)
    expect run_command(options) == CommandResult {
      exit_code: 2,
      stderr: "pegs: --pegs and --seed can't go with --load (see --help)\n",
    }
  })
}
