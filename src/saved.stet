// Reads and writes saved games on the disk, and keeps a save from destroying any other file.
import io
import system
import ./duel { Duel }
import ./history { RefusedCard }
import ./report
import ./save_format { BadLine }

// How far to look for the end of a file's first line, so that a huge file isn't read whole.
const max_title_bytes = 4096

type NotASavedGame {}

pub data CantLoad { why: Text }

// A quick look, which rules out most other files without reading them whole.
fn starts_with_title(path: Path) -> Bool {
  // A pipe or a device isn't even read, since that could wait for ever.
  if io.stat(path)?.kind != :file { return false }

  var reader = io.reader(path)
  reader.read_line(max_title_bytes) is some(line) and save_format.is_title(line.utf8_lossy())
}

// What to write over a file that holds these bytes, or is missing. Fails if it has to be left
// alone.
fn replacement(duel: Duel, found: [u8]?) -> List<u8> {
  // It only gives up text that has just been read as a whole saved game, as `load` would read it.
  claim if succeeds and found is some(bytes) {
    any save_format.parse(text) returned _ { bytes.utf8() == text }
  }

  if found is some(bytes) {
    _ = save_format.parse(bytes.utf8() else fail NotASavedGame {})
  }

  save_format.text_of(duel).into_bytes()
}

// Makes a new file, or replaces an earlier saved game.
pub fn write(duel: Duel, name: Str) {
  claim before io.update(path: replaced) { last starts_with_title(replaced) returned true }
  claim never uses files except [files.read, io.save_new, io.update]

  path = system.any_path(name)  // The player typed it, so it's theirs to choose.
  io.save_new(path, save_format.text_of(duel)) catch io.Error { reason: :exists, .. } {
    if not starts_with_title(path) { fail NotASavedGame {} }

    // This takes turns with other games' saves. It reads the file once more after the new one is on
    // the disk, and asks again if it has changed.
    io.update(path, found => replacement(duel, found))
  }
}

pub fn load(path: Path) -> Duel {
  claim never uses files except [files.read]

  save_format.parse(io.read_text(path)) catch e {
    why = match e {
      io.Error(unread) => "{unread.reason}"
      BadLine(line) => "line {line.number} should be {line.expected}"
      RefusedCard { stretch, card, reason } =>
        "at stretch {stretch}, {card} can't be played: {report.refusal(reason)}"
    }

    fail CantLoad { why }
  }
}
