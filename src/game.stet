// The cards, and whose turn it is.
import random
import ./board { Board, awards_fresh, keeps_both_pieces, keeps_uncut, uncut_score }
import ./player { Player }
import ./ring { Card, PegCount, Stretch }

pub type Game {
  pub readonly board: Board,
  pub readonly holders: List<Player>,  // who holds each card, starting from card 1
  pub readonly turn: Player?,          // none once the star is finished
}
  // Each card of the deck is in exactly one hand.
  claim @holders.size == ring.highest_card(@board.pegs)
  // Nobody is asked for a card that they don't have, and the game lasts while any can be played.
  claim match @turn {
    some(player) => any card in 1..=@holders.size {
      @holders[card - 1] == player and is_open(@board, card)
    }
    none => every card in 1..=@holders.size { not is_open(@board, card) }
  }

pub type Refusal = finished | not_in_hand | already_joined(Stretch)

pub fn stretch_for(board: Board, card: Card) -> Stretch {
  Stretch { from: board.tip, to: ring.landing(board.pegs, board.tip, card) }
}

// Cards are refused by their stretch, so it has to be right even when it's never laid.
pub proof fn stretch_follows_card(board: Board, card: Card) {
  require card <= board.pegs - 3

  spec stretch = stretch_for(board, card)
  claim stretch.from == board.tip and stretch.to < board.pegs
  claim ring.pegs_skipped(board.pegs, stretch.from, stretch.to) == card
}

fn is_open(board: Board, card: Card) -> Bool { not board.is_joined(stretch_for(board, card)) }

fn can_move(board: Board, holders: [Player], player: Player) -> Bool {
  require holders.size == ring.highest_card(board.pegs)
  claim result
    == any card in 1..=holders.size { holders[card - 1] == player and is_open(board, card) }

  for at, holder in holders {
    if holder == player and is_open(board, at + 1) { return true }
  }

  false
}

// The player who is due has the turn, unless they have to pass.
fn next_turn(board: Board, holders: [Player], due: Player) -> Player? {
  [due, due.opponent()].first_where(player => can_move(board, holders, player))
}

pub fn Game.new(pegs: PegCount, take holders: List<Player>) -> Game {
  require holders.size == ring.highest_card(pegs)
  claim result.holders == old holders
  claim result.board.pegs == pegs and result.board.stretches.is_empty()
  claim if (old holders).has(:x) { result.turn == :x }

  board = Board.new(pegs)
  turn = next_turn(board, holders, :x)
  Game { board, holders, turn }
}

// Shuffles the deck, and gives each player half.
pub fn deal(pegs: PegCount, seed: Int) -> Game {
  claim result.holders.size == pegs - 3
  claim result.holders.count_of(:x) == result.holders.count_of(:o)

  // X starts, from the first peg of a bare board.
  claim result.turn == :x
  claim result.board.pegs == pegs and result.board.stretches.is_empty() and result.board.tip == 0
  claim every player: Player { result.board.score(player) == 0 }

  var holders = List.filled_by(ring.highest_card(pegs), at => Player.all[at % 2])

  // The hands are even before the shuffle, which only reorders them.
  prove holders.count_of(:x) == holders.count_of(:o) by {
    cases pegs  // There are only four rings, so each deck is simply counted.
  }

  var rng = random.new(seed)
  rng.shuffle(edit holders)
  Game.new(pegs, holders)
}

pub fn Game.holds(self, player: Player, card: Int) -> Bool {
  1 <= card <= @holders.size and @holders[card - 1] == player
}

pub fn Game.hand(self, player: Player) -> List<Card> {
  claim every card in result { card <= @holders.size and @holders[card - 1] == player }
  claim every card in 1..=@holders.size {
    if @holders[card - 1] == player { result.has(card) }
  }

  var cards = List<Card>()
  for card in 1..=@holders.size {
    if @holds(player, card) { cards.push(card) }
  }

  cards
}

// Why the player whose turn it is can't play this card, if they can't.
pub fn Game.refusal(self, card: Int) -> Refusal? {
  // Any card in the player's hand is accepted, unless its two pegs are already joined.
  claim (result is none)
    == (1 <= card <= @holders.size
      and @turn == @holders[card - 1]
      and not @board.is_joined(stretch_for(@board, card)))

  // The reason that's given is true.
  claim (result is some(:finished)) == (@turn is none)
  claim (result is some(:not_in_hand)) == (@turn is some(player) and not @holds(player, card))
  claim if result is some(:already_joined(stretch)) { stretch == stretch_for(@board, card) }

  player = @turn else return :finished
  if not @holds(player, card) { return :not_in_hand }
  if not is_open(@board, card) { return :already_joined(stretch_for(@board, card)) }
  none
}

// The cards that can be played now, lowest first.
pub fn Game.moves(self) -> List<Card> {
  claim every card in result { @refusal(card) is none }
  claim every card in 1..=@holders.size {
    if @refusal(card) is none { result.has(card) }
  }

  claim result.is_empty() == (@turn is none)
  claim every later in 0..result.size {
    every earlier in 0..later { result[earlier] < result[later] }
  }

  var cards = List<Card>()
  for card in 1..=@holders.size {
    if @refusal(card) is none { cards.push(card) }
  }

  cards
}

// The game as it stands once this card has been played.
pub fn Game.after(self, card: Card) -> Game {
  proved require @refusal(card) is none

  // The thread gains one stretch, which skips as many pegs as the card says.
  claim result.board.pegs == @board.pegs
  claim result.board.stretches
    == @board.stretches + [Stretch { from: @board.tip, to: result.board.tip }]
  claim ring.pegs_skipped(@board.pegs, @board.tip, result.board.tip) == card
  claim if @turn is some(player) {
    // The card passes to the opponent, and the others stay where they were.
    @holders[card - 1] == player
      and result.holders == @holders[..card - 1] + [player.opponent()] + @holders[card..]
      // The opponent gains no point, and only misses their turn if they have nothing to play.
      and result.board.score(player.opponent()) <= @board.score(player.opponent())
      and (result.turn == player.opponent())
        == can_move(result.board, result.holders, player.opponent())
  }

  // Whoever played the card gets every fresh triangle, and nobody loses one that it didn't cut.
  spec mover = @holders[card - 1]
  spec cut = @board.cut_to(stretch_for(@board, card).to, mover)
  claim awards_fresh(@board.regions, cut, result.board.regions)
  claim keeps_both_pieces(@board.regions, cut, result.board.regions)
  claim keeps_uncut(@board.regions, cut, result.board.regions)
  claim result.board.score(mover) >= uncut_score(@board.regions, cut, mover)
  claim result.board.score(mover.opponent()) == uncut_score(@board.regions, cut, mover.opponent())

  player = @turn else panic("a card is only played before the star is finished")
  var board = copy @board, holders = copy @holders
  board.pull_to(stretch_for(@board, card).to, player)
  holders[card - 1] = player.opponent()
  turn = next_turn(board, holders, player.opponent())
  Game { board, holders, turn }
}
