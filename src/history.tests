import random

// What playing these cards from the deal gives, with no history kept.
fn played_again(pegs: PegCount, seed: Int, cards: [Card]) -> Game {
  var position = deal(pegs, seed)
  for card in cards {
    if position.refusal(card) is not none { panic("a card was kept that can't be played") }
    position = position.after(card)
  }

  position
}

test "after any cards and undos, the game is what the cards that are left give" (
  pegs: PegCount,
  seed: Int,
) {
  var history = History.new(pegs, seed), cards = List<Card>(), rng = random.new(seed)
  for _ in 0..40 {
    if rng.below(8) > 0 and rng.choice(history.game.moves()) is some(card) {
      history.play(card)
      cards.push(card)
    } else if not cards.is_empty() {
      kept = rng.below(cards.size)
      history.take_back(kept + 1)
      cards.truncate(kept)
    }

    expect history.plays.map(play => play.card) == cards
    expect history.game == played_again(pegs, seed, cards)
  }
}
