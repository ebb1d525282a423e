// Runs a game at the terminal, a line at a time.
import io
import ./command
import ./computer
import ./game { Game }
import ./hints { Promises }
import ./history { History, Play, cards_of }
import ./picture { Style }
import ./player { Player, Seat, hard_depth, normal_depth }
import ./report
import ./ring { Card, PegCount }
import ./saved

// A saved game holds all of this, so a new field needs a place in save_format.stet.
pub data Duel { history: History, promises: Promises, x: Seat, o: Seat }

// A fresh deal, with the default seats.
pub fn Duel.new(pegs: PegCount, seed: Int) -> Duel {
  Duel { history: History.new(pegs, seed), promises: Promises.new(), x: :human, o: :normal }
}

fn Duel.seat(self, player: Player) -> Seat {
  match player {
    :x => @x
    :o => @o
  }
}

// It's the seat as it is now that counts, and not whoever picked the card.
fn Duel.is_persons(self, play: Play) -> Bool { @seat(play.player) is :human }

fn print_lines(lines: [Text]) {
  for line in lines { Console.print(line) }
}

fn Duel.play(edit self, player: Player, card: Card) {
  proved require @history.game.refusal(card) is none and @history.game.turn == player
  claim identical(self, Duel { ..old self, history: @history })
  claim identical(@history.game, (old @history.game).after(card))
  claim @history.seed == old @history.seed
  claim cards_of(@history.plays) == cards_of(old @history.plays) + [Int(card)]

  Console.print(report.play(@history.game, player, card))
  @history.play(card)
  if @history.game.turn == player {
    Console.print("{player.opponent().label} has no card to play, and passes.")
  }
}

// Whether the next card of this game is the computer's to pick.
spec fn Duel.is_computers_turn(self, game: Game) -> Bool {
  game.turn is some(player) and @seat(player).depth is not none
}

// Plays until it's a person's turn, or the star is finished.
fn Duel.play_computers(edit self) {
  claim not @is_computers_turn(@history.game)

  // It does nothing unless it's the computer's turn, and never takes back a stretch.
  claim if not (old self).is_computers_turn(old @history.game) { identical(self, old self) }
  claim (old @history.game).board.stretches.is_prefix_of(@history.game.board.stretches)

  while @history.game.turn is some(player) and @seat(player).depth is some(depth) {
    invariant (old @history.game).board.stretches.is_prefix_of(@history.game.board.stretches)

    @play(player, computer.choose(@history.game, depth).card)
  }
}

fn Duel.show(self, style: Style) {
  Console.print("")
  print_lines(picture.draw(@history.game.board, style))
  Console.print("")
  if @history.game.turn is some(player) {
    Console.print("Score: {report.scoreboard(@history.game.board)}. {report.hands(@history.game)}")
    print_lines(report.menu(@history.game, player))
  } else {
    print_lines(report.finished_star(@history.game.board))
  }
}

fn Duel.prompt(self) -> Text {
  player = @history.game.turn else return "Type review, undo, save, regions, picture or quit."
  "{player.label}, which card? (or regions, hint, help, quit)"
}

fn Duel.try_card(edit self, card: Int, style: Style) {
  // A card that's refused costs nothing, not even the turn.
  claim if (old @history.game).refusal(card) is not none { identical(@history, old @history) }

  // Any other is played, before whatever the computer answers.
  claim if (old @history.game).refusal(card) is none {
    (old @history.game).after(card).board.stretches.is_prefix_of(@history.game.board.stretches)
  }

  // The computer answers if it's due to, and otherwise that card is all that's played.
  claim if (old @history.game).refusal(card) is none {
    not (old self).is_computers_turn(@history.game)
      and ((old self).is_computers_turn((old @history.game).after(card))
        or identical(@history.game, (old @history.game).after(card)))
  }

  if @history.game.refusal(card) is some(reason) {
    Console.print("You can't play {card}: {report.refusal(reason)}.")
    return
  }

  @play(@history.game.turn else panic("a finished game refuses every card"), card)
  @play_computers()
  @show(style)
}

// Whether this stretch has been played, by a seat that's now a person's.
spec fn Duel.may_take_back(self, stretch: Int) -> Bool {
  1 <= stretch <= @history.plays.size and @seat(@history.plays[stretch - 1].player).depth is none
}

// Whether this is the earlier duel, without that stretch and those after it.
spec fn Duel.is_taken_back(self, earlier: Duel, stretch: Int) -> Bool {
  1 <= stretch <= earlier.history.plays.size
    and identical(self, Duel { ..earlier, history: @history })
    and @history.seed == earlier.history.seed
    and @history.game.board.pegs == earlier.history.game.board.pegs
    and identical(@history.plays, earlier.history.plays[..stretch - 1])
}

fn Duel.undo_from(edit self, stretch: Int, style: Style) {
  claim if (old self).may_take_back(stretch) {
    @is_taken_back(old self, stretch)
  } else {
    identical(self, old self)
  }

  // It leaves a person to play, so the computer needn't be asked.
  claim if (old self).may_take_back(stretch) {
    @history.game.turn is not none and not @is_computers_turn(@history.game)
  }

  count = @history.plays.size
  if not (1 <= stretch <= count and @is_persons(@history.plays[stretch - 1])) {
    Console.print("Stretch {stretch} isn't one that you can take back.")
    return
  }

  @history.take_back(stretch)
  Console.print("Took back {report.stretches(count - @history.plays.size)}.")
  @show(style)
}

fn Duel.undo_latest(edit self, style: Style) {
  spec count = old @history.plays.size
  claim if every stretch in 1..=count { not (old self).may_take_back(stretch) } {
    identical(self, old self)
  } else {
    (old self).may_take_back(@history.plays.size + 1)
      and @is_taken_back(old self, @history.plays.size + 1)
      and every later in @history.plays.size + 2..=count { not (old self).may_take_back(later) }
  }

  match @history.plays.find_last_where(play => @is_persons(play)) {
    some(at) => @undo_from(at + 1, style)
    none => Console.print("There's nothing to take back.")
  }
}

fn Duel.hint(edit self, depth: Size) {
  match @history.game.turn {
    some(player) => Console.print(report.hint(player, hints.ask(edit @promises, @history, depth)))
    none => Console.print("There's nothing left to play.")
  }
}

fn Duel.review(self) {
  var has_found = false
  for at, play in @history.plays {
    if @is_persons(play)
        and computer.find_mistake(play.before, play.card, hard_depth) is some(mistake) {
      Console.print(report.mistake(at + 1, play.player, mistake))
      _ = Stdout.flush()  // The next search may be long, and a pipe would hold the line back.
      has_found = true
    }
  }

  if not has_found { Console.print("No better card was found.") }
}

fn Duel.save(self, name: Str) {
  saved.write(self, name) catch _ {
    Console.print("Can't save to {name}.")
    return
  }

  Console.print("Saved {report.stretches(@history.plays.size)} to {name}.")
}

// Goes on until the player quits or the input ends, so that a finished star can still be explored.
pub fn Duel.run(edit self, style: Style) {
  @play_computers()
  @show(style)

  var input = io.stdin()
  loop {
    Console.print(@prompt())
    line = input.read_line() else break
    match command.parse(line) {
      some(:play(card)) => @try_card(card, style)
      some(:picture) => @show(style)
      some(:regions) => print_lines(report.regions(@history.game.board))
      some(:moves) => print_lines(report.moves(@history.plays))
      some(:undo(some(stretch))) => @undo_from(stretch, style)
      some(:undo(none)) => @undo_latest(style)
      some(:review) => @review()
      some(:save(some(name))) => @save(name)
      some(:save(none)) => Console.print("Type save and a file's name.")
      some(:hint) => @hint(normal_depth)
      some(:hint_hard) => @hint(hard_depth)
      some(:help) => Console.print(command.help)
      some(:quit) => break
      none => Console.print("That isn't a card's number or a command. Type help to see them.")
    }
  }

  if @history.game.turn is not none {
    Console.print("The star is left unfinished, at {report.scoreboard(@history.game.board)}.")
  }
}
