// What a player can type.

pub type Command =
  | play(Int)
  | picture
  | regions
  | moves
  | undo(Int?)  // the stretch to go back from, if one was named
  | review
  | save(Text?)  // the file's name, if one was given
  | hint
  | hint_hard
  | help
  | quit

const spaces = ascii_set(" \t")

// Returns none for a line that isn't a command. A blank line asks for the picture again.
pub fn parse(line: [u8]) -> Command? {
  text = (try line.utf8()).trim()
  gap = text.find_in(spaces) else text.size
  (word, rest) = (text[..gap].lower_ascii(), text[gap..].trim())
  if not rest.is_empty() {
    return match word {
      "undo" => :undo(try rest.to_int())
      "save" => :save("{rest}")
      "hint" if rest.lower_ascii() == "hard" => :hint_hard
      else => none
    }
  }

  if word.to_int() is some(card) { return :play(card) }
  match word {
    "picture" | "p" | "" => :picture
    "regions" | "r" => :regions
    "moves" => :moves
    "undo" => :undo(none)
    "review" => :review
    "save" => :save(none)
    "hint" => :hint
    "help" | "h" | "?" => :help
    "quit" | "q" => :quit
    else => none
  }
}

pub const help = """
  You share one thread with your opponent, and its tip is the peg in brackets.
  Play a card, and the thread skips that many pegs, clockwise. The card then
  passes to your opponent. No pair of pegs is joined twice.

  Each stretch slices the regions that it crosses, and you claim every fresh
  triangle. The picture fills it with your letter if there's room. A triangle
  needs three sides of thread, and is lost once it's cut. Beside each card
  you'll see how many stretches it crosses, how many triangles it cuts and
  claims, and the score that it leaves.

  If you have no card to play, you pass. When neither of you has one, the star
  is finished, and whoever has more triangles wins.

    3          play a card, by its number
    picture    show the board and your cards again (or p, or a blank line)
    regions    list every region, with its owner, area and corners (or r)
    moves      list the stretches so far, numbered from 1
    undo       take back the latest stretch that's a person's, and all after it
    undo 7     do the same from stretch 7, if it's a person's
    review     list each card of a person's that hard would have bettered
    save NAME  write the game to a new file, or over one that --load would accept
    hint       ask what the computer would play at normal, which is quick
    hint hard  ask what hard would play: slower, but review never lists its card
    help       show this (or h, or ?)
    quit       leave the game (or q)

  A hint doesn't cost a turn. If a hint says that a card wins, follow either
  hint from then on. Where normal would give that win up, even on the turn that
  it's promised, hint asks hard. A promise outlasts an undo, a save and a load.

  A stretch is a person's if its seat is now human. Moves, undo, review and save
  don't cost a turn, and also work on a finished star. To resume a saved game,
  start the program with --load NAME, and add -x or -o to change a seat. It
  still loads if mail has wrapped its lines.
  """
