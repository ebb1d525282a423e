import ./game { deal }
import ./helpers { played, random_game, wandered }
import ./ring { PegCount }

fn leading(lead: Int) -> Outlook { Outlook { margin: 0, lead } }
fn won_by(margin: Int) -> Outlook { Outlook { margin, lead: margin } }
fn lost_by(margin: Int) -> Outlook { Outlook { margin: -margin, lead: -margin } }

test "one stretch ahead, it takes the most that it can" {
  // The thread runs A D G. Card 2 closes ADG, card 3 only crosses AD, and card 1 meets nothing.
  expect choose(played(9, [1, 2, 3], [2, 2]), 1) == Choice { card: 2, outlook: leading(1) }
}

test "with nothing to gain, it plays its lowest card" {
  expect choose(played(9, [2, 4, 6]), 1) == Choice { card: 2, outlook: leading(0) }
}

test "two stretches ahead, it sees that its triangle would be cut away" {
  game = played(9, [1, 2, 3], [2, 2])
  expect choose(game.after(2), 1).outlook == leading(2)
  expect choose(game, 2).card != 2
}

test "a search to the end foretells the final scoreboard" (seed: Int) {
  var game = deal(7, seed)
  promised = choose(game, 14).outlook.lead
  while game.turn is not none { game = game.after(choose(game, 14).card) }
  expect game.board.score(:x) - game.board.score(:o) == promised
}

test "it takes a narrow win over a bigger lead, even on the last stretch of its look" {
  game = played(9, [4, 5, 6], [4, 1, 1, 2, 2, 2, 1, 1])
  expect choose(game, each(1, 2, 6)) == Choice { card: 4, outlook: won_by(1) }
}

test "it would rather be behind than lose" {
  game = played(7, [3, 4], [3, 3])
  expect choose(game, 6) == Choice { card: 4, outlook: leading(-4) }
  expect choose(game.after(3), 5).outlook.margin > 0
}

// Ranks compare by their tier, and then by their number. Higher is better.
fn rank(game: Game, player: Player) -> (Int, Int) {
  (own, other) = (game.board.score(player), game.board.score(player.opponent()))
  is_finished = game.moves().is_empty()
  if is_finished and own > other { return (3, own - other) }
  if is_finished and own < other { return (1, -(other - own)) }
  (2, own - other)
}

fn minimax(game: Game, player: Player, depth: Int) -> (Int, Int) {
  if depth == 0 or game.turn is none { return rank(game, player) }
  ranks = game.moves().map(card => minimax(game.after(card), player, depth - 1)).sorted()
  if game.turn == player { ranks[ranks.size - 1] } else { ranks[0] }
}

fn outlook_of(tier: Int, number: Int) -> Outlook {
  match tier {
    3 => won_by(number)
    2 => leading(number)
    else => lost_by(-number)
  }
}

// The lowest of the cards that have the best rank, and what that rank stands for.
fn plain_choice(game: Game, player: Player, depth: Int) -> Choice {
  ranked = game.moves().map(card => (minimax(game.after(card), player, depth - 1), card))
  ((tier, number), card) = ranked.sorted_by(((rank, card)) => (-rank.0, -rank.1, card))[0]
  Choice { card, outlook: outlook_of(tier, number) }
}

type Depth = Int where 1 <= it <= 3

test "it agrees with a search that prunes nothing" (
  pegs: PegCount,
  seed: Int,
  choices: List<u8>,
  depth: Depth,
) {
  game = wandered(pegs, seed, choices)
  player = game.turn else return
  expect choose(game, depth).outlook.lead == minimax(game, player, depth).1
  expect choose(game, depth) == plain_choice(game, player, depth)
}

// The position and the player at each turn of a random game. It's on 7 pegs, where the plain search
// can look to the end.
fn random_turns(seed: Int) -> List<(Game, Player)> {
  random_game(7, seed).plays.map(play => (play.before, play.player))
}

// Pruning has most room to go wrong in a deep search, and late in a game, when players pass.
test "it agrees with that search on every turn of a game, looking to the end" (seed: Int) {
  for (game, player) in random_turns(seed) {
    expect choose(game, 14) == plain_choice(game, player, 14)
  }
}

// A shorter look has finished and unfinished stars to compare, which a look to the end never does.
test "it agrees with that search on every turn of a game, looking part of the way" (seed: Int) {
  for (game, player) in random_turns(seed) {
    for depth in 1..=6 {
      expect choose(game, depth) == plain_choice(game, player, depth)
    }
  }
}

test "a card forces a win by just the margins that the plain search allows" (seed: Int) {
  depth = each(1, 4, 12)
  for (game, player) in random_turns(seed) {
    for card in game.moves() {
      (tier, number) = minimax(game.after(card), player, depth - 1)
      for margin in [1, max(number, 1), max(number + 1, 1)] {
        expect forces_win(game, card, depth, margin) == (tier == 3 and number >= margin)
      }
    }
  }
}

test "a mistake is any card that ranks below the best, with the exact rank of both" (seed: Int) {
  depth = each(1, 4, 12)
  for (game, player) in random_turns(seed) {
    better = plain_choice(game, player, depth)
    for card in game.moves() {
      (tier, number) = minimax(game.after(card), player, depth - 1)
      played = Choice { card, outlook: outlook_of(tier, number) }
      expect find_mistake(game, card, depth)
        == if played.outlook == better.outlook { none } else { some(Mistake { played, better }) }
    }
  }
}
