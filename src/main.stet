import cli
import ./duel { Duel }
import ./history { History }
import ./player { Seat }
import ./ring { PegCount }
import ./picture

// Thread Around the Pegs: a string art duel. Type help in the game for the rules.
data Options {
  x: Seat = :human,    // who plays X, and goes first
  o: Seat = :normal,   // who plays O
  pegs: PegCount = 9,  // the size of the ring: 7, 9, 11 or 13
  seed: Int?,          // repeat an earlier deal
  ascii: Bool,         // draw with plain ASCII, in place of braille dots
}

Options is cli.Cli { x as "-x", o as "-o" }

fn main() -> u8 {
  options = cli.read<Options>("pegs") catch e { return cli.report(e) }
  seed = options.seed else Random.below(10_000)
  Console.print("Thread Around the Pegs: {options.pegs} pegs, seed {seed}.")
  Console.print("X is {options.x.name}, and O is {options.o.name}. Type help for the rules.")

  style = if options.ascii { picture.Style.ascii } else { picture.Style.braille }
  history = History.new(options.pegs, seed)
  var session = Duel { history, x: options.x, o: options.o, style }
  session.run()
  0
}
