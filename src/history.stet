// A game together with every card that has been played since its deal.
import ./game { Game, Refusal, deal }
import ./player { Player }
import ./ring { Card, PegCount }

// The card that laid one stretch, and the game as it stood just before.
pub type Play { pub readonly before: Game, pub readonly player: Player, pub readonly card: Card }
  claim @before.refusal(@card) is none and @before.turn == @player

pub type History {
  pub readonly seed: Int,
  pub readonly plays: List<Play>,  // one for each stretch, so a pass isn't among them
  pub readonly game: Game,         // as it stands now
}
  // The game is exactly what playing its cards from the deal gives, and so was each before it.
  claim identical(from_the_deal(@game.board.pegs, @seed, cards_of(@plays)), some(@game))
  claim every at in 0..@plays.size {
    identical(
      from_the_deal(@game.board.pegs, @seed, cards_of(@plays)[..at]),
      some(@plays[at].before),
    )
  }
  claim every play in @plays { play.before.board.pegs == @game.board.pegs }

pub spec fn cards_of(plays: [Play]) -> [Int] { plays.map(play => Int(play.card)) }

// What playing these cards from the deal gives, or none if the rules refuse any of them.
pub spec fn from_the_deal(pegs: PegCount, seed: Int, cards: [Int]) -> Game? {
  card = cards.last() else return deal(pegs, seed)
  before = try from_the_deal(pegs, seed, cards[..cards.size - 1])
  if before.refusal(card) is not none { return none }
  before.after(card)
}

pub fn History.new(pegs: PegCount, seed: Int) -> History {
  claim result.game.board.pegs == pegs and result.seed == seed and result.plays.is_empty()

  History { seed, plays: [], game: deal(pegs, seed) }
}

pub fn History.cards(self) -> List<Card> { @plays.map(play => play.card) }

pub fn History.play(edit self, card: Card) {
  proved require @game.refusal(card) is none
  claim identical(@game, (old @game).after(card))
  claim @seed == old @seed and cards_of(@plays) == cards_of(old @plays) + [Int(card)]

  player = @game.turn else panic("a card is only played before the star is finished")
  @plays.push(Play { before: @game, player, card })
  @game = @game.after(card)
}

pub data RefusedCard { stretch: Int, card: Int, reason: Refusal }

// Plays these cards from the deal, and fails at the first that the rules refuse.
pub fn replay(pegs: PegCount, seed: Int, cards: [Int]) -> History {
  claim succeeds == (from_the_deal(pegs, seed, cards) is not none)
  claim if succeeds {
    result.seed == seed
      and cards_of(result.plays) == cards
      and identical(from_the_deal(pegs, seed, cards), some(result.game))
  }

  // The failure names that card, its place and the rules' own reason.
  claim if fails RefusedCard { stretch, card, reason } {
    1 <= stretch <= cards.size
      and card == cards[stretch - 1]
      and from_the_deal(pegs, seed, cards[..stretch - 1]) is some(before)
      and before.refusal(card) == reason
  }

  var history = History.new(pegs, seed)
  for at, card in cards {
    invariant history.game.board.pegs == pegs and history.seed == seed
    invariant cards_of(history.plays) == cards[..at]

    if history.game.refusal(card) is some(reason) {
      fail RefusedCard { stretch: at + 1, card, reason }
    }

    history.play(card)
  }

  history
}

// Takes back this stretch, counting from 1, and everything after it.
pub fn History.take_back(edit self, stretch: Int) {
  require 1 <= stretch <= @plays.size
  claim @game.board.pegs == old @game.board.pegs and @seed == old @seed
  claim identical(@plays, (old @plays)[..stretch - 1])
  claim identical(@game, (old @plays)[stretch - 1].before)

  @game = @plays[stretch - 1].before
  @plays.truncate(stretch - 1)
}
