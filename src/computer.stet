// The computer player. Both hands are open, so it can follow each card as it changes hands.
import ./game { Game }
import ./player { Player }
import ./ring { Card }

// `lead` is how far ahead the player will be at the end of the search, if both sides play well.
pub data Choice { card: Card, lead: Int }

// What the scoreboard will show as the player's lead after `depth` more stretches, or when the star
// is finished, if each side picks the card that's best for it.
spec fn outcome(game: Game, player: Player, depth: Int) -> Int {
  decreases (depth, 1, 0)
  claim -(1 << 56) <= result <= 1 << 56

  if depth <= 0 or game.moves().is_empty() {
    return game.board.score(player) - game.board.score(player.opponent())
  }

  best_of_first(game, player, depth, game.moves().size)
}

// The same, when the side to move may only pick among its first `count` moves.
spec fn best_of_first(game: Game, player: Player, depth: Int, count: Int) -> Int {
  require depth >= 1, 1 <= count <= game.moves().size
  decreases (depth, 0, count)
  claim -(1 << 56) <= result <= 1 << 56

  last = outcome(game.after(game.moves()[count - 1]), player, depth - 1)
  if count == 1 { return last }
  others = best_of_first(game, player, depth, count - 1)
  if game.turn == player { max(others, last) } else { min(others, last) }
}

// Looks `depth` stretches ahead, for the player whose turn it is. A tie goes to the lowest card.
pub fn choose(game: Game, depth: Size) -> Choice {
  require game.turn is not none, depth >= 1
  claim terminates
  claim game.refusal(result.card) is none

  // The chosen card gives the lead that's promised, and no other card gives more.
  claim if game.turn is some(player) {
    result.lead == outcome(game.after(result.card), player, depth - 1)
      and every card in game.moves() { outcome(game.after(card), player, depth - 1) <= result.lead }
  }

  // Every lower card gives less, so a tie goes to the lowest.
  claim if game.turn is some(player) {
    every card in game.moves() {
      if card < result.card { outcome(game.after(card), player, depth - 1) < result.lead }
    }
  }

  player = game.turn else panic("a card is only chosen before the star is finished")
  moves = game.moves()
  var best = Choice { card: moves[0], lead: Int.min_value() }
  for tried, card in moves {
    invariant best.lead
      == if tried == 0 {
        Int.min_value()
      } else {
        outcome(game.after(best.card), player, depth - 1)
      }

    invariant every earlier in moves[..tried] {
      outcome(game.after(earlier), player, depth - 1) <= best.lead
    }

    // The cards come lowest first, and a later one has to do better to replace the best so far.
    invariant every lower in moves {
      if lower < best.card { outcome(game.after(lower), player, depth - 1) < best.lead }
    }

    lead = search(game.after(card), player, depth - 1, best.lead, Int.max_value())
    if lead > best.lead { best = Choice { card, lead } }
  }

  best
}

// Minimax with alpha-beta pruning, which returns the player's lead, held between the two bounds.
// After a pass, one side moves twice in a row, so the sides can't just swap at each level.
fn search(game: Game, player: Player, depth: Size, floor: Int, ceiling: Int) -> Int {
  require floor <= ceiling
  claim result == max(floor, min(ceiling, outcome(game, player, depth)))

  if depth == 0 or game.turn is none { return game.board.lead(player).clamp(floor, ceiling) }

  is_own_turn = game.turn == player
  var best = if is_own_turn { floor } else { ceiling }
  for tried, card in game.moves() {
    invariant best
      == if tried > 0 {
        max(floor, min(ceiling, best_of_first(game, player, depth, tried)))
      } else if is_own_turn {
        floor
      } else {
        ceiling
      }

    (low, high) = if is_own_turn { (best, ceiling) } else { (floor, best) }

    // Once the bounds meet, no other card can change the answer.
    if low < high {
      best = search(game.after(card), player, depth - 1, low, high)
    }
  }

  best
}
