// A saved game's file, which people edit by hand and send by mail.
import io
import system
import ./history { History }
import ./player { Seat }

pub data SavedGame { history: History, x: Seat, o: Seat }

const title = "Thread Around the Pegs"

// How far to look for the end of a file's first line, so that a huge file isn't read whole.
const max_title_bytes = 4096

pub type NotASavedGame {}

fn SavedGame.contents(self) -> Text {
  cards = @history.plays.map(play => " {play.card}").join("")
  """
    {title}
    pegs {@history.game.board.pegs}
    seed {@history.seed}
    x {@x.name}
    o {@o.name}
    cards{cards}

    """
}

fn is_title(line: Str) -> Bool { line.words().list().join(" ") == title }

fn starts_with_title(path: Path) -> Bool {
  var reader = io.reader(path)
  reader.read_line(max_title_bytes) is some(line) and is_title(line.utf8_lossy())
}

// Makes a new file, or replaces an earlier saved game.
pub fn SavedGame.write(self, name: Str) {
  path = system.any_path(name)  // The player typed it, so it's theirs to choose.
  match io.stat(path) {
    none => io.save_new(path, @contents())

    // A pipe or a device isn't even read, since that could wait for ever.
    some(stat) if stat.kind is :file and starts_with_title(path) => io.save(path, @contents())
    some(_) => fail NotASavedGame {}
  }
}
