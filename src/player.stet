// X plays first.
pub table Player | label: Str | mark: Char {
  x              | "X"        | 'x'
  o              | "O"        | 'o'
}

pub table Player.opponent(self) -> Player {
  :x => :o
  :o => :x
}

// The claims about turns and scores all rely on this.
pub proof fn opponent_is_the_other(player: Player) { claim player.opponent() != player }

// `depth` is how many stretches the computer looks ahead.
pub table Seat | depth: Size? {
  human        | none
  easy         | 1
  normal       | 6
  hard         | 12
}

pub const normal_depth = Seat.normal.depth else panic("normal is one of the computer's levels")
pub const hard_depth = Seat.hard.depth else panic("hard is one of the computer's levels")
