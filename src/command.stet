// What a player can type.

pub type Command = play(Int) | picture | regions | moves | hint | help | quit

// Returns none for a line that isn't a command. A blank line asks for the picture again.
pub fn parse(line: [u8]) -> Command? {
  word = (try line.utf8()).trim().lower_ascii()
  if word.to_int() is some(card) { return :play(card) }
  match word {
    "picture" | "p" | "" => :picture
    "regions" | "r" => :regions
    "moves" => :moves
    "hint" => :hint
    "help" | "h" | "?" => :help
    "quit" | "q" => :quit
    else => none
  }
}

pub const help = """
  You share one thread with your opponent, and its tip is the peg in brackets.
  Play a card, and the thread skips that many pegs, clockwise. The card then
  passes to your opponent. No pair of pegs is joined twice.

  Each stretch slices the regions that it crosses, and you claim every fresh
  triangle. The picture fills it with your letter if there's room. A triangle
  needs three sides of thread, and is lost once it's cut. Beside each card
  you'll see how many stretches it crosses, how many triangles it cuts and
  claims, and the score that it leaves.

  If you have no card to play, you pass. When neither of you has one, the star
  is finished, and whoever has more triangles wins.

    3        play a card, by its number
    picture  show the board and your cards again (or p, or a blank line)
    regions  list every region, with its owner, area and corners (or r)
    moves    list the stretches so far, numbered from 1
    hint     ask what the computer would play
    help     show this (or h, or ?)
    quit     leave the game (or q)
  """
