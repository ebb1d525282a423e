// Runs the real main on a simulated machine, for the tests in sessions/, which has a file for each
// topic.
import server/scenarios { CommandResult, run_command }
import ./game
import ./picture

pub fn with_game(scene: fn()) { scenarios.run(main, autostart: false, scene) }

pub const ask_x = "X, which card? (or regions, hint, help, quit)"
pub const ask_o = "O, which card? (or regions, hint, help, quit)"
pub const ask_finished = "Type review, undo, save, regions, picture or quit."

fn is_prompt(line: Str) -> Bool { line == ask_x or line == ask_o or line == ask_finished }

// Every helper takes what's `typed` as its lines with a comma and a space between them, as in
// "4, hint hard, save game.txt".
pub fn input_for(typed: Str) -> Text {
  if typed.is_empty() { "" } else { "{typed.replace(", ", "\n")}\n" }
}

pub fn session(arguments: Str, typed: Str = "") -> CommandResult {
  run_command(arguments, input: input_for(typed))
}

// All that a session prints after its heading. It has to end without an error.
pub fn output(arguments: Str, typed: Str = "") -> List<Text> {
  run = session(arguments, typed)
  expect (run.exit_code, run.stderr) == (0, "")
  run.stdout.lines()[2..].map(line => "{line}")
}

// The output without its blank lines, or its pictures and menus, which are indented.
pub fn transcript(arguments: Str, typed: Str = "") -> List<Text> {
  output(arguments, typed).filter(line => not line.is_empty() and not line.starts_with(" "))
}

// What a session prints in answer to each line of its input, without the prompts.
pub fn answers(arguments: Str, typed: Str) -> List<List<Text>> {
  lines = output(arguments, typed)
  parts = lines.split_where(line => is_prompt(line))
  parts[1..parts.size - 1].map(part => copy part)
}

// What's shown before a person is asked for a card.
pub fn turn_screen(position: game.Game, style: picture.Style) -> List<Text> {
  player = position.turn else panic("the star isn't finished")
  var lines: List<Text> = [""]
  lines.append(picture.draw(position.board, style))
  lines.push("")
  lines.push("Score: {report.scoreboard(position.board)}. {report.hands(position)}")
  lines.append(report.menu(position, player))
  lines.push(if player == :x { ask_x } else { ask_o })
  lines
}

// The hints that two people on 7 pegs get.
pub fn hints_for(seed: Int, typed: Str) -> List<Text> {
  lines = transcript("--pegs 7 --seed {seed} -x human -o human --ascii", typed)
  lines.filter(line => line.starts_with("Try"))
}

// The answer to an undo that leaves this position.
pub fn took_back(count: Str, position: game.Game) -> List<Text> {
  var lines = ["Took back {count}."] + turn_screen(position, :braille)
  _ = lines.pop()
  lines
}
