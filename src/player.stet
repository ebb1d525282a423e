// X plays first.
pub table Player | label: Str | mark: Char {
  x              | "X"        | 'x'
  o              | "O"        | 'o'
}

pub table Player.opponent(self) -> Player {
  :x => :o
  :o => :x
}
