// Proofs that the computer's ranking never costs it a sure win, or leads it into a sure loss.
part of computer

// Whether the player can be sure to finish the star at least `margin` ahead, within `depth`
// stretches, whatever the opponent plays. It knows nothing of how outlooks are ranked.
pub spec fn can_force_win(game: Game, player: Player, depth: Int, margin: Int) -> Bool {
  decreases (depth, 1, 0)

  // The search finds just these wins, from either side of the table.
  claim if margin >= 1 {
    result == (outcome(game, player, depth).margin >= margin)
      and result == (outcome(game, player.opponent(), depth).margin <= -margin)
  }

  // Looking further never loses sight of a win.
  claim if depth >= 1 and can_force_win(game, player, depth - 1, margin) { result }

  if game.turn is none {
    return game.board.score(player) - game.board.score(player.opponent()) >= margin
  }

  depth >= 1 and can_force_with_first(game, player, depth, margin, game.moves().size)
}

// The same, when the side to move may only pick among its first `count` moves.
spec fn can_force_with_first(
  game: Game,
  player: Player,
  depth: Int,
  margin: Int,
  count: Int,
) -> Bool {
  require depth >= 1, 1 <= count <= game.moves().size
  decreases (depth, 0, count)
  claim if margin >= 1 {
    result == (best_of_first(game, player, depth, count).margin >= margin)
      and result == (best_of_first(game, player.opponent(), depth, count).margin <= -margin)
  }

  claim if depth >= 2 and can_force_with_first(game, player, depth - 1, margin, count) { result }

  last = can_force_win(game.after(game.moves()[count - 1]), player, depth - 1, margin)
  if count == 1 { return last }
  others = can_force_with_first(game, player, depth, margin, count - 1)
  if game.turn == player { others or last } else { others and last }
}

// If it can force a win within its look, it says so, and plays a card that forces one as wide.
pub proof fn takes_a_sure_win(game: Game, player: Player, depth: Size, margin: Int) {
  require game.turn == player, depth >= 1, margin >= 1
  claim if choose(game, depth) returns choice {
    can_force_win(game, player, depth, margin) == (choice.outlook.margin >= margin)
      and can_force_win(game, player, depth, margin)
        == can_force_win(game.after(choice.card), player, depth - 1, margin)
  }

  best_is_a_move(game, player, depth, game.moves().size)
}

// It only plays into a loss that it can see if every card loses, and just then it says so.
pub proof fn avoids_a_sure_loss(game: Game, player: Player, depth: Size, margin: Int) {
  require game.turn == player, depth >= 1, margin >= 1
  claim if choose(game, depth) returns choice {
    can_force_win(game, player.opponent(), depth, margin) == (choice.outlook.margin <= -margin)
      and can_force_win(game, player.opponent(), depth, margin)
        == can_force_win(game.after(choice.card), player.opponent(), depth - 1, margin)
  }

  best_is_a_move(game, player, depth, game.moves().size)
}

// The side to move gets the outcome of one of its cards, and none would suit it better.
proof fn best_is_a_move(game: Game, player: Player, depth: Int, count: Int) {
  require depth >= 1, 1 <= count <= game.moves().size
  decreases count

  spec best = best_of_first(game, player, depth, count)
  claim any at in 0..count {
    outcome(game.after(game.moves()[at]), player, depth - 1) == best
  }

  claim every at in 0..count {
    other = outcome(game.after(game.moves()[at]), player, depth - 1)
    if game.turn == player { other <= best } else { other >= best }
  }

  if count > 1 { best_is_a_move(game, player, depth, count - 1) }
}

// A hint's promise is kept. The win stays sure after each card that's chosen for the player, and
// after any reply. Every game ends, and on a finished star a sure win is the scoreboard's own.
pub proof fn chosen_card_keeps_a_win(game: Game, player: Player, depth: Size, margin: Int) {
  require game.turn == player, depth >= 1, margin >= 1
  require can_force_win(game, player, depth, margin)
  claim if choose(game, depth) returns choice {
    if game.after(choice.card) returns next { can_force_win(next, player, depth, margin) }
  }

  takes_a_sure_win(game, player, depth, margin)
}

pub proof fn any_reply_keeps_a_win(
  game: Game,
  player: Player,
  depth: Size,
  margin: Int,
  reply: Card,
) {
  require game.turn == player.opponent(), game.refusal(reply) is none, depth >= 1, margin >= 1
  require can_force_win(game, player, depth, margin)
  claim if game.after(reply) returns next { can_force_win(next, player, depth, margin) }

  best_is_a_move(game, player, depth, game.moves().size)
}
