import cli
import io
import system
import ./duel { Duel }
import ./player { Seat }
import ./ring { PegCount }
import ./report
import ./saved

// Thread Around the Pegs: a string art duel. Type help in the game for the rules.
data Options {
  x: Seat?,         // who plays X, and goes first (human by default, or as saved)
  o: Seat?,         // who plays O (normal by default, or as saved)
  pegs: PegCount?,  // the size of the ring: 7, 9, 11 or 13 (9 by default)
  seed: Int?,       // repeat an earlier deal
  load: cli.File?,  // resume a saved game, with its own ring and seed
  ascii: Bool,      // draw with plain ASCII, in place of braille dots
} where load is none or (pegs is none and seed is none), "--pegs and --seed can't go with --load"

Options is cli.Cli { x as "-x", o as "-o", load as "--load NAME" }

fn main() -> u8 {
  options = cli.read<Options>("pegs") catch e { return cli.report(e) }
  var duel = if options.load is some(file) {
    saved.load(file.path()) catch e {
      return io.report(1, system.unquoted_line("pegs: can't load {file.text()}: {e.why}"))
    }
  } else {
    Duel.new(options.pegs else 9, options.seed else Random.below(10_000))
  }

  duel.x = options.x else duel.x
  duel.o = options.o else duel.o

  history = duel.history
  Console.print("Thread Around the Pegs: {history.game.board.pegs} pegs, seed {history.seed}.")
  Console.print("X is {duel.x.name}, and O is {duel.o.name}. Type help for the rules.")
  if options.load is not none {
    Console.print("Resumed after {report.stretches(history.plays.size)}.")
  }

  duel.run(if options.ascii { :ascii } else { :braille })
  0
}
