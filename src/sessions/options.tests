// The command line's options, and the deal that they choose.
import server/scenarios { CommandResult, write_file }
import ../helpers { dealt_file }
import ../main { session, transcript, with_game }

test "the ring and the seed that are asked for are the ones that are dealt" with scenarios {
  with_game(() => {
    expect session("--pegs 13 --seed 9999 -o hard").stdout.lines()[..2] == [
      "Thread Around the Pegs: 13 pegs, seed 9999.",
      "X is human, and O is hard. Type help for the rules.",
    ]

    expect transcript("--pegs 13 --seed 9999")[0]
      == "Score: X 0, O 0. X holds 3 5 7 9 10. O holds 1 2 4 6 8."
  })
}

test "the seed that a game prints repeats it" with scenarios {
  with_game(() => {
    first = session("-x easy -o easy").stdout
    seed = first.lines()[0].cut_last(' ').1 else panic("the heading ends with the seed")
    expect session("-x easy -o easy --seed {seed.trim_suffix(".")}").stdout == first
  })
}

test "games without a seed get different deals" with scenarios {
  with_game(() => {
    var deals = Set<Text>()
    for _ in 0..8 { deals.add(transcript("--pegs 13")[0]) }
    expect deals.size >= 6
  })
}

test "a ring or a seat that doesn't exist is a wrong option" with scenarios {
  with_game(() => {
    refused = CommandResult {
      exit_code: 2,
      stderr: "pegs: --pegs: must be 7, 9, 11 or 13 (see --help)\n",
    }

    for pegs in [5, 8, 15] { expect session("--pegs {pegs}") == refused }
    expect session("-o nobody").exit_code == 2
  })
}

test "all that's printed with --ascii is ASCII" with scenarios {
  with_game(() => { expect session("--ascii", "help, regions").stdout.is_ascii() })
}

test "a ring or a seed beside --load is a wrong option, even the file's own" with scenarios {
  options = each("--load game.txt --seed 19", "--pegs 9 --load game.txt", "--load missing --seed 1")
  with_game(() => {
    write_file("game.txt", dealt_file)
    expect session(options) == CommandResult {
      exit_code: 2,
      stderr: "pegs: --pegs and --seed can't go with --load (see --help)\n",
    }
  })
}
