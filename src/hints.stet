// The computer's advice to a person.
import ./computer { Choice, can_force_win }
import ./game { Game }
import ./history { History }
import ./player { Player, hard_depth }
import ./ring { Card }

pub type Margin = Int where it >= 1

// Hard can promise a win that's too far off for normal to see, so later hints have to be told of
// it. Each key is a game's cards, ending with one that a hint named, and its value is the margin
// that's owed to whoever plays that card. Nothing is removed, so a promise outlasts an undo.
pub type Promises { pub readonly margins: Map<List<Card>, Margin> }

pub fn Promises.new() -> Promises { Promises { margins: Map() } }

pub fn Promises.remember(edit self, cards: [Card], margin: Margin) {
  edit widest = @margins.get_or_insert(cards, margin)
  widest = max(widest, margin)
}

// The margin that the player to move was promised and has followed the hints for since, or else 0.
fn Promises.owed(self, history: History) -> Int {
  var margin = 0, cards = List<Card>()
  for play in history.plays {
    cards.push(play.card)
    if play.player == history.game.turn {
      had_a_choice = play.before.moves().size > 1
      margin = max(@margins.get(cards) else 0, if had_a_choice { 0 } else { margin })
    }
  }

  // A win is owed from the moment that it's promised, before its card is played.
  for card in history.game.moves() {
    margin = max(margin, @margins.get(cards[..] + [card]) else 0)
  }

  margin
}

pub data Advice {
  choice: Choice,
  depth: Size,   // the look that found it
  promise: Int,  // the margin that's owed to whoever plays it, if that's above 0
}

// The choice at the depth that was asked for, or hard's if that would give up the win that's owed.
fn advise(game: Game, depth: Size, owed: Int) -> Advice {
  require game.turn is not none, 1 <= depth <= hard_depth
  claim result.choice == computer.choose(game, result.depth)
  claim result.promise
    == if result.depth == hard_depth { result.choice.outlook.margin } else { owed }

  // It's the level that was asked for, unless that level's card can't force the win that's owed.
  claim if owed <= 0 or depth == hard_depth { result.depth == depth }
  claim if game.turn is some(player) and owed >= 1 {
    if game.after(computer.choose(game, depth).card) returns next {
      result.depth
        == if can_force_win(next, player, hard_depth - 1, owed) { depth } else { hard_depth }
    }
  }

  // A review never faults the card that hard names.
  claim if depth == hard_depth {
    computer.find_mistake(game, result.choice.card, hard_depth) is none
  }

  if depth < hard_depth {
    choice = computer.choose(game, depth)
    if owed <= 0
        or choice.outlook.margin >= owed
        or computer.forces_win(game, choice.card, hard_depth, owed) {
      return Advice { choice, depth, promise: owed }
    }
  }

  choice = computer.choose(game, hard_depth)
  Advice { choice, depth: hard_depth, promise: choice.outlook.margin }
}

// At either level, a sure win that's owed is still owed after the card, and still sure. That's so
// even if an edited file says that more is owed than can be won.
pub proof fn advice_keeps_a_win(game: Game, player: Player, depth: Size, margin: Int, owed: Int) {
  require game.turn == player, 1 <= depth <= hard_depth, 1 <= margin <= owed
  require can_force_win(game, player, hard_depth, margin)
  claim if advise(game, depth, owed) returns advice {
    if game.after(advice.choice.card) returns next {
      advice.promise >= margin and can_force_win(next, player, hard_depth, advice.promise)
    }
  }

  computer.takes_a_sure_win(game, player, hard_depth, margin)
}

// Whatever a file says is owed, a win that a hint finds is sure.
pub proof fn advice_only_claims_a_sure_win(game: Game, player: Player, depth: Size, owed: Int) {
  require game.turn == player, 1 <= depth <= hard_depth
  claim if advise(game, depth, owed) returns advice {
    if game.after(advice.choice.card) returns next {
      if advice.choice.outlook.margin >= 1 {
        can_force_win(next, player, advice.depth - 1, advice.choice.outlook.margin)
      }
    }
  }
}

// Advises the player whose turn it is, and remembers any win that's then owed to them.
pub fn ask(edit promises: Promises, history: History, depth: Size) -> Advice {
  require history.game.turn is not none

  advice = advise(history.game, depth, promises.owed(history))
  if advice.promise > 0 {
    promises.remember(history.cards() + [advice.choice.card], advice.promise)
  }

  advice
}
