// The computer's advice to a person.
import ./computer { Outlook }
import ./game { Game }
import ./player { Player, Seat }
import ./report

pub const normal_depth = Seat.normal.depth else panic("normal is one of the computer's levels")
pub const hard_depth = Seat.hard.depth else panic("hard is one of the computer's levels")

pub fn hint(game: Game, depth: Size) -> Text {
  player = game.turn else return "There's nothing left to play."
  choice = computer.choose(game, depth)
  "Try {choice.card}. {forecast(player, choice.outlook, depth)}"
}

fn forecast(player: Player, outlook: Outlook, depth: Size) -> Text {
  if outlook.margin > 0 {
    return "It wins for {player.label} against any reply, by at least {outlook.margin}."
  }

  if outlook.margin < 0 {
    return "Against the best replies, {player.label} loses whichever card is played."
  }

  "Looking up to {depth} stretches on, it leaves {player.label} {report.rank(outlook)}."
}
