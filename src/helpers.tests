import random
import ./game { Game }
import ./history { History }
import ./player { Player }
import ./ring { Card, PegCount }

// Gives the card back, or panics if the rules refuse it. A card can only be played once it's known
// to be allowed.
pub fn allowed(position: Game, card: Card) -> Card {
  if position.refusal(card) is not none { panic("the test played a card that it can't") }
  card
}

// A game in which X starts with these cards and O with the rest, after some have been played.
pub fn played(pegs: PegCount, x_cards: [Card], cards: [Card] = []) -> Game {
  holders = List.filled_by(pegs - 3, at => if x_cards.has(at + 1) { Player.x } else { Player.o })
  var position = Game.new(pegs, holders)
  for card in cards { position = position.after(allowed(position, card)) }
  position
}

// A dealt game, after each choice has picked one of the cards that could be played.
pub fn wandered(pegs: PegCount, seed: Int, choices: [u8]) -> Game {
  var position = game.deal(pegs, seed)
  for choice in choices {
    moves = position.moves()
    if moves.is_empty() { break }
    position = position.after(moves[Int(choice) % moves.size])
  }

  position
}

// The finished star that a deal gives when each player always plays their lowest card.
pub fn played_to_the_end(pegs: PegCount, seed: Int) -> Game {
  var position = game.deal(pegs, seed)
  while position.moves().first() is some(card) { position = position.after(card) }
  position
}

// A whole game, in which each card is picked at random from those that can be played.
pub fn random_game(pegs: PegCount, seed: Int) -> History {
  var history = History.new(pegs, seed), rng = random.new(seed)
  while rng.choice(history.game.moves()) is some(card) { history.play(card) }
  expect history.game.turn is none
  history
}

// The text of a saved game with no promises, written without the program's own code.
pub fn saved_text(pegs: Int, seed: Int, x: Str, o: Str, cards: Str) -> Text {
  """
    Thread Around the Pegs
    pegs {pegs}
    seed {seed}
    x {x}
    o {o}
    cards{if cards.is_empty() { "" } else { " " }}{cards}

    """
}

pub const dealt_file = saved_text(9, 19, "human", "normal", "")
pub const played_file = saved_text(9, 19, "human", "normal", "4 1 1 2")

// Its eighth card would join two pegs a second time.
pub const unplayable_file = saved_text(7, 1, "human", "normal", "1 1 1 2 2 1 3 1 3")

// The text with Windows line ends, and a blank line at its end.
pub fn mailed(text: Str) -> Text { "{text}\n".replace("\n", "\r\n") }
