// The computer player. Both hands are open, so it can follow each card as it changes hands.
part sure_wins

import ./game { Game }
import ./player { Player }
import ./ring { Card }

// How a player stands where a look ends. `margin` is the lead on a finished star, and 0 on an
// unfinished one. It's compared first, so a win beats any lead, and any deficit beats a loss.
pub data Outlook { margin: Int, lead: Int }

Outlook is Ordered

// Every real outlook lies strictly between these.
const below_all = Outlook { margin: Int.min_value(), lead: 0 }
const above_all = Outlook { margin: Int.max_value(), lead: 0 }

// `outlook` is how the player will stand at the end of the search, if both sides play well.
pub data Choice { card: Card, outlook: Outlook }

// How the scoreboard will have the player standing after `depth` more stretches, or when the star
// is finished, if each side picks the card that's best for it.
spec fn outcome(game: Game, player: Player, depth: Int) -> Outlook {
  decreases (depth, 1, 0)
  claim below_all < result < above_all

  lead = game.board.score(player) - game.board.score(player.opponent())
  if game.moves().is_empty() { return Outlook { margin: lead, lead } }
  if depth <= 0 { return Outlook { margin: 0, lead } }
  best_of_first(game, player, depth, game.moves().size)
}

// The same, when the side to move may only pick among its first `count` moves.
spec fn best_of_first(game: Game, player: Player, depth: Int, count: Int) -> Outlook {
  require depth >= 1, 1 <= count <= game.moves().size
  decreases (depth, 0, count)
  claim below_all < result < above_all

  last = outcome(game.after(game.moves()[count - 1]), player, depth - 1)
  if count == 1 { return last }
  others = best_of_first(game, player, depth, count - 1)
  if game.turn == player { max(others, last) } else { min(others, last) }
}

// Looks `depth` stretches ahead, for the player whose turn it is. A tie goes to the lowest card.
pub fn choose(game: Game, depth: Size) -> Choice {
  require game.turn is not none, depth >= 1
  claim terminates
  claim game.refusal(result.card) is none

  // The chosen card gives the outlook that's promised, and no other card gives a better one.
  claim if game.turn is some(player) {
    result.outlook == outcome(game.after(result.card), player, depth - 1)
      and every card in game.moves() {
        outcome(game.after(card), player, depth - 1) <= result.outlook
      }
  }

  // Every lower card gives a worse one, so a tie goes to the lowest.
  claim if game.turn is some(player) {
    every card in game.moves() {
      if card < result.card {
        outcome(game.after(card), player, depth - 1) < result.outlook
      }
    }
  }

  player = game.turn else panic("a card is only chosen before the star is finished")
  moves = game.moves()
  var best = Choice { card: moves[0], outlook: below_all }
  for tried, card in moves {
    invariant best.outlook
      == if tried == 0 { below_all } else { outcome(game.after(best.card), player, depth - 1) }

    invariant every earlier in moves[..tried] {
      outcome(game.after(earlier), player, depth - 1) <= best.outlook
    }

    // The cards come lowest first, and a later one has to do better to replace the best so far.
    invariant every lower in moves {
      if lower < best.card { outcome(game.after(lower), player, depth - 1) < best.outlook }
    }

    outlook = search(game.after(card), player, depth - 1, best.outlook, above_all)
    if outlook > best.outlook { best = Choice { card, outlook } }
  }

  best
}

pub data Mistake { played: Choice, better: Choice }

// Compares a card with the one that `choose` picks. Returns none if it's just as good.
pub fn find_mistake(game: Game, card: Card, depth: Size) -> Mistake? {
  proved require game.refusal(card) is none
  require depth >= 1

  // It finds one just when some other card ranks higher.
  claim if game.turn is some(player) {
    (result is none) == every other in game.moves() {
      outcome(game.after(other), player, depth - 1) <= outcome(game.after(card), player, depth - 1)
    }
  }

  // The better card is the computer's own, and both outlooks are exact.
  claim if game.turn is some(player) and result is some(mistake) {
    mistake.better == choose(game, depth)
      and mistake.better.outlook == outcome(game.after(mistake.better.card), player, depth - 1)
      and mistake.played.card == card
      and mistake.played.outlook == outcome(game.after(card), player, depth - 1)
      and mistake.played.outlook < mistake.better.outlook
  }

  player = game.turn else panic("a finished game refuses every card")
  better = choose(game, depth)
  if card == better.card { return none }

  // `choose` only learns that the other cards are no better, so this one needs its own search.
  outlook = search(game.after(card), player, depth - 1, below_all, better.outlook)
  if outlook == better.outlook { return none }
  Mistake { played: Choice { card, outlook }, better }
}

// Whether this card is sure to win by at least `margin`, within `depth` stretches. It's quicker
// than ranking the card, since all lesser outlooks count the same.
pub fn forces_win(game: Game, card: Card, depth: Size, margin: Int) -> Bool {
  proved require game.refusal(card) is none
  require depth >= 1, margin >= 1
  claim if game.turn is some(player) {
    result == can_force_win(game.after(card), player, depth - 1, margin)
  }

  player = game.turn else panic("a finished game refuses every card")
  floor = Outlook { margin: margin - 1, lead: Int.max_value() }
  ceiling = Outlook { margin, lead: Int.min_value() }
  search(game.after(card), player, depth - 1, floor, ceiling) == ceiling
}

// Minimax with alpha-beta pruning, which returns the player's outlook, held between the two bounds.
// After a pass, one side moves twice in a row, so the sides can't just swap at each level.
fn search(game: Game, player: Player, depth: Size, floor: Outlook, ceiling: Outlook) -> Outlook {
  require floor <= ceiling
  claim result == max(floor, min(ceiling, outcome(game, player, depth)))

  if depth == 0 or game.turn is none { return max(floor, min(ceiling, appraise(game, player))) }

  is_own_turn = game.turn == player
  var best = if is_own_turn { floor } else { ceiling }
  for tried, card in game.moves() {
    invariant best
      == if tried > 0 {
        max(floor, min(ceiling, best_of_first(game, player, depth, tried)))
      } else if is_own_turn {
        floor
      } else {
        ceiling
      }

    (low, high) = if is_own_turn { (best, ceiling) } else { (floor, best) }

    // Once the bounds meet, no other card can change the answer.
    if low < high {
      best = search(game.after(card), player, depth - 1, low, high)
    }
  }

  best
}

fn appraise(game: Game, player: Player) -> Outlook {
  lead = game.board.lead(player)
  Outlook { margin: if game.turn is none { lead } else { 0 }, lead }
}
