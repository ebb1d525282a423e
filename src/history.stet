// A game together with every card that has been played since its deal.
import ./game { Game, Refusal, deal }
import ./player { Player }
import ./ring { Card, PegCount }

// The card that laid one stretch, and the game as it stood just before.
pub type Play { pub readonly before: Game, pub readonly player: Player, pub readonly card: Card }
  claim @before.refusal(@card) is none and @before.turn == @player

pub type History {
  pub readonly seed: Int,
  pub readonly plays: List<Play>,  // one for each stretch, so a pass isn't among them
  pub readonly game: Game,         // as it stands now
}

pub fn History.new(pegs: PegCount, seed: Int) -> History {
  History { seed, plays: [], game: deal(pegs, seed) }
}

pub fn History.play(edit self, card: Card) {
  proved require @game.refusal(card) is none

  player = @game.turn else panic("a card is only played before the star is finished")
  @plays.push(Play { before: @game, player, card })
  @game = @game.after(card)
}

pub data RefusedCard { stretch: Int, card: Int, reason: Refusal }

// Plays these cards from the deal, and fails at the first that the rules refuse.
pub fn replay(pegs: PegCount, seed: Int, cards: [Int]) -> History {
  var history = History.new(pegs, seed)
  for at, card in cards {
    if history.game.refusal(card) is some(reason) {
      fail RefusedCard { stretch: at + 1, card, reason }
    }

    history.play(card)
  }

  history
}

// Takes back this stretch, counting from 1, and everything after it.
pub fn History.take_back(edit self, stretch: Int) {
  require 1 <= stretch <= @plays.size

  @game = @plays[stretch - 1].before
  @plays.truncate(stretch - 1)
}
