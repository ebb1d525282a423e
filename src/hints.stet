// The computer's advice to a person.
import ./computer { Choice, can_force_win }
import ./game { Game }
import ./history { History }
import ./player { Player, hard_depth }
import ./ring { Card }

// How much a win is by. Wherever no win is owed or promised, the margin is none.
pub type Margin = Int where it >= 1

fn wider(first: Margin?, second: Margin?) -> Margin? {
  if first is some(a) and second is some(b) { max(a, b) } else { first else second }
}

// Hard can promise a win that's too far off for normal to see, so later hints have to be told of
// it. Each key is a game's cards, ending with one that a hint named, and its value is the margin
// that's owed to whoever plays that card. Nothing is removed, so a promise outlasts an undo.
pub type Promises { pub readonly margins: Map<List<Card>, Margin> }

pub fn Promises.new() -> Promises { Promises { margins: Map() } }

pub fn Promises.remember(edit self, cards: [Card], margin: Margin) {
  edit widest = @margins.get_or_insert(cards, margin)
  widest = max(widest, margin)
}

// The margin that the player to move was promised, and has followed the hints for since.
fn Promises.owed(self, history: History) -> Margin? {
  var owed: Margin? = none, cards = List<Card>()
  for play in history.plays {
    cards.push(play.card)
    if play.player != history.game.turn { continue }

    // A card that the player chose is only owed what a hint promised for it. One that was forced on
    // them gives nothing up.
    was_forced = play.before.moves().size == 1
    promised = @margins.get(cards)
    owed = if was_forced { wider(owed, promised) } else { promised }
  }

  // A win is owed from the moment that it's promised, before its card is played.
  for card in history.game.moves() { owed = wider(owed, @margins.get(cards[..] + [card])) }
  owed
}

pub data Advice {
  choice: Choice,
  depth: Size,       // the look that found it
  promise: Margin?,  // what's owed to whoever plays it
}

// The choice at the depth that was asked for, or hard's if that would give up the win that's owed.
fn advise(game: Game, depth: Size, owed: Margin?) -> Advice {
  require game.turn is not none, 1 <= depth <= hard_depth
  claim result.choice == computer.choose(game, result.depth)
  claim result.promise
    == if result.depth == hard_depth { Margin.of(result.choice.outlook.margin) } else { owed }

  // It's the level that was asked for, unless that level's card can't force the win that's owed.
  claim if owed is none or depth == hard_depth { result.depth == depth }
  claim if game.turn is some(player) and owed is some(margin) {
    if game.after(computer.choose(game, depth).card) returns next {
      result.depth
        == if can_force_win(next, player, hard_depth - 1, margin) { depth } else { hard_depth }
    }
  }

  // A review never faults the card that hard names.
  claim if depth == hard_depth {
    computer.find_mistake(game, result.choice.card, hard_depth) is none
  }

  if depth < hard_depth {
    choice = computer.choose(game, depth)
    margin = owed else return Advice { choice, depth, promise: none }
    if choice.outlook.margin >= margin
        or computer.forces_win(game, choice.card, hard_depth, margin) {
      return Advice { choice, depth, promise: margin }
    }
  }

  choice = computer.choose(game, hard_depth)
  Advice { choice, depth: hard_depth, promise: Margin.of(choice.outlook.margin) }
}

// At either level, a sure win that's owed is still owed after the card, and still sure. That's so
// even if an edited file says that more is owed than can be won.
pub proof fn advice_keeps_a_win(
  game: Game,
  player: Player,
  depth: Size,
  margin: Margin,
  owed: Margin,
) {
  require game.turn == player, 1 <= depth <= hard_depth, margin <= owed
  require can_force_win(game, player, hard_depth, margin)
  claim if advise(game, depth, owed) returns advice {
    if game.after(advice.choice.card) returns next {
      advice.promise is some(promised)
        and promised >= margin
        and can_force_win(next, player, hard_depth, promised)
    }
  }

  computer.takes_a_sure_win(game, player, hard_depth, margin)
}

// Whatever a file says is owed, a win that a hint finds is sure.
pub proof fn advice_only_claims_a_sure_win(game: Game, player: Player, depth: Size, owed: Margin?) {
  require game.turn == player, 1 <= depth <= hard_depth
  claim if advise(game, depth, owed) returns advice {
    if game.after(advice.choice.card) returns next {
      if advice.choice.outlook.margin >= 1 {
        can_force_win(next, player, advice.depth - 1, advice.choice.outlook.margin)
      }
    }
  }
}

// Advises the player whose turn it is, and remembers any win that's then owed to them.
pub fn ask(edit promises: Promises, history: History, depth: Size) -> Advice {
  require history.game.turn is not none

  advice = advise(history.game, depth, promises.owed(history))
  if advice.promise is some(margin) {
    promises.remember(history.cards() + [advice.choice.card], margin)
  }

  advice
}
