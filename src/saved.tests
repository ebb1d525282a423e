import system { FakeDisk }
import ./helpers { played_file }
import ./save_format { drawn, text_of }
import ./ring { PegCount }
import ./player { Seat }

with Fs, Disk, FileInfo, FileControl = FakeDisk.new()

fn dealt(seed: Int) -> Duel { Duel { ..Duel.new(9, seed), o: :easy } }

test "a full disk, or a file that's denied, leaves the old game whole" {
  write(dealt(1), "game")
  if each(true, false) { Fs.free_bytes = 0 } else { Fs.denied = ["game"] }
  expect write(dealt(2), "game") fails io.Error { .. }
  expect Fs.files["game"] == text_of(dealt(1)).bytes
}

test "a power cut leaves the old game or the new one, and the new one if it was saved" {
  write(dealt(1), "game")
  Disk.power_loss_after = each(0..10)
  var is_saved = true
  write(dealt(2), "game") catch _ { is_saved = false }
  Disk.restart(each(0..10))

  left = io.read_text("game")
  expect left == text_of(dealt(2)) or (not is_saved and left == text_of(dealt(1)))
}

test "any game reads back just as it was saved" (pegs: PegCount, seed: Int, x: Seat, o: Seat) {
  game = drawn(pegs, seed, x, o)
  write(game, "game")
  expect load("game") == game
}

test "a save replaces a damaged game just if it would still load" (at: u8, cut: u8, piece: [u8]) {
  start = Int(at) % (played_file.size + 1)
  end = min(start + Int(cut) % 4, played_file.size)
  added = each(piece, each("", " ", "\u{a0}", "\n", "2", played_file[..]).bytes)
  damaged = concat([played_file[..start], added, played_file[end..]])
  Fs.files["game"] = damaged

  var does_load = true, is_saved = true
  _ = load("game") catch _ { does_load = false }
  write(dealt(2), "game") catch _ { is_saved = false }
  expect is_saved == does_load
  expect Fs.files["game"] == if does_load { text_of(dealt(2)).into_bytes() } else { damaged }
}
