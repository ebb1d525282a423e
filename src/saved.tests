import system { FakeDisk }

with Fs, Disk, FileInfo, FileControl = FakeDisk.new()

fn dealt(seed: Int) -> SavedGame {
  SavedGame { history: History.new(9, seed), x: :human, o: :easy }
}

test "a full disk, or a file that's denied, leaves the old game whole" {
  dealt(1).write("game")
  if each(true, false) { Fs.free_bytes = 0 } else { Fs.denied = ["game"] }
  expect dealt(2).write("game") fails io.Error { .. }
  expect Fs.files["game"] == dealt(1).contents().bytes
}

test "a power cut leaves the old game or the new one, and the new one if it was saved" {
  dealt(1).write("game")
  Disk.power_loss_after = each(0..10)
  var is_saved = true
  dealt(2).write("game") catch _ { is_saved = false }
  Disk.restart(each(0..10))

  left = io.read_text("game")
  expect left == dealt(2).contents() or (not is_saved and left == dealt(1).contents())
}
