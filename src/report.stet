// The words and numbers that the players read.
import ./board { Board }
import ./computer { Mistake, Outlook }
import ./game { Game, Refusal, stretch_for }
import ./hints { Advice }
import ./history { Play }
import ./player { Player }
import ./region { Corner, Region }
import ./ring { Card }

pub fn scoreboard(board: Board) -> Text { "X {board.score(:x)}, O {board.score(:o)}" }

pub fn stretches(count: Int) -> Text { count.with_noun("stretch", "stretches") }

pub fn hands(game: Game) -> Text {
  Player.all
    .map(player => {
      cards = game.hand(player).map(card => "{card}")
      "{player.label} holds {if cards.is_empty() { "no cards" } else { cards.join(" ") }}."
    })
    .join(" ")
}

// What a card would do, in the same words before it's played and after.
pub fn effect(game: Game, card: Card) -> Text {
  proved require game.refusal(card) is none

  stretch = stretch_for(game.board, card)
  next = game.after(card).board

  // A triangle is fresh when the new stretch is one of its sides.
  claimed = next.regions.count(region => {
    region.owner is not none and region.corners.any(corner => corner.next_side == :thread(stretch))
  })

  cut = total_score(game.board) + claimed - total_score(next)
  route = "{ring.peg_name(stretch.from)} to {ring.peg_name(stretch.to)}"
  crossed = game.board.crossings_with(stretch)
  "{route}, crosses {crossed}, cuts {cut}, claims {claimed}: {scoreboard(next)}"
}

fn total_score(board: Board) -> Int { board.score(:x) + board.score(:o) }

pub fn play(game: Game, player: Player, card: Card) -> Text {
  proved require game.refusal(card) is none

  "{player.label} plays {card}: {effect(game, card)}"
}

fn numbered(number: Int, text: Str) -> Text { "{"{number}".pad_start(4)}  {text}" }

pub fn moves(plays: [Play]) -> List<Text> {
  if plays.is_empty() { return ["No card has been played."] }
  List.filled_by(plays.size, at => {
    numbered(at + 1, play(plays[at].before, plays[at].player, plays[at].card))
  })
}

pub fn rank(outlook: Outlook) -> Text {
  if outlook.margin > 0 { return "wins by {outlook.margin}" }
  if outlook.margin < 0 { return "loses by {-outlook.margin}" }
  match outlook.lead.sign() {
    1 => "{outlook.lead} ahead"
    -1 => "{-outlook.lead} behind"
    else => "level"
  }
}

fn forecast(player: Player, outlook: Outlook, depth: Size) -> Text {
  if outlook.margin > 0 {
    return "It wins for {player.label} against any reply, by at least {outlook.margin}."
  }

  if outlook.margin < 0 {
    return "Against the best replies, {player.label} loses whichever card is played."
  }

  "Looking up to {depth} stretches on, it leaves {player.label} {rank(outlook)}."
}

pub fn hint(player: Player, advice: Advice) -> Text {
  "Try {advice.choice.card}. {forecast(player, advice.choice.outlook, advice.depth)}"
}

pub fn mistake(stretch: Int, player: Player, found: Mistake) -> Text {
  played = "{player.label} played {found.played.card} ({rank(found.played.outlook)})"
  better = "{found.better.card} was better ({rank(found.better.outlook)})"
  numbered(stretch, "{played}, but {better}.")
}

pub fn refusal(reason: Refusal) -> Text {
  match reason {
    :finished => "the star is finished"
    :not_in_hand => "it isn't in your hand"
    :already_joined(stretch) =>
      "{ring.peg_name(stretch.from)} and {ring.peg_name(stretch.to)} are already joined"
  }
}

// One line for each card that the player holds, including those that can't be played.
pub fn menu(game: Game, player: Player) -> List<Text> {
  game.hand(player).map(card => {
    text = match game.refusal(card) {
      some(reason) => "({refusal(reason)})"
      none => effect(game, card)
    }

    numbered(card, text)
  })
}

table polygon_name(sides: Int) -> Text {
  3    => "triangle"
  4    => "quadrilateral"
  5    => "pentagon"
  6    => "hexagon"
  7    => "heptagon"
  8    => "octagon"
  9    => "nonagon"
  else => "{sides}-gon"
}

fn shape_name(piece: Region) -> Text {
  if region.is_on_rim(piece.corners) { "rim piece" } else { polygon_name(piece.corners.size) }
}

fn corner_name(corner: Corner) -> Text {
  match corner.place {
    :peg(peg) => "{ring.peg_name(peg)}"
    :crossing(earlier, later) => "{earlier.name()}/{later.name()}"
  }
}

fn corner_names(piece: Region) -> Text { piece.corners.map(corner_name).join(" ") }

// Triangles come first, by owner and then size, and rim pieces last. Areas are compared as they're
// printed, so that rounding errors don't shuffle equal ones.
fn in_list_order(board: Board) -> List<Frozen<Region>> {
  board.regions.sorted_by(piece => {
    sides = if region.is_on_rim(piece.corners) { Int.max_value() } else { piece.corners.size }
    (sides, piece.owner == :o, -(piece.share(board.pegs) * 1e6).round(), corner_names(piece))
  })
}

fn counted(count: Int, noun: Str) -> Text { count.with_noun(noun, "{noun}s") }

fn census(board: Board) -> Text {
  var counts = Map<Text, Int>()
  for piece in in_list_order(board) { counts.increment(shape_name(piece)) }
  shapes = counts.map((shape, count) => counted(count, shape))
  "{counted(board.regions.size, "region")}: {shapes.join(", ")}."
}

pub fn regions(board: Board) -> List<Text> {
  var lines: List<Text> = ["shape          owner       area  corners"]
  for piece in in_list_order(board) {
    owner = piece.owner?.label else "-"
    area = "{(100.0 * piece.share(board.pegs)).to_fixed(4)}%"
    corners = corner_names(piece)
    lines.push("{shape_name(piece).pad_end(15)}{owner.pad_end(5)}{area.pad_start(11)}  {corners}")
  }

  lines.push(census(board))
  lines
}

pub fn winner(board: Board) -> Player? {
  claim every player: Player {
    (result == player) == (board.score(player) > board.score(player.opponent()))
  }

  if board.lead(:x) > 0 { :x } else if board.lead(:o) > 0 { :o } else { none }
}

pub fn finished_star(board: Board) -> List<Text> {
  route = ["A"] + board.stretches.map(stretch => "{ring.peg_name(stretch.to)}")
  crossings = board.stretches.sum(stretch => board.crossings_with(stretch)) / 2
  verdict = if winner(board) is some(player) { "{player.label} wins." } else { "It's a draw." }
  [
    "The star is finished: {route.join("")}",
    "{stretches(board.stretches.size)}, {counted(crossings, "crossing")}.",
    census(board),
    "Final score: {scoreboard(board)}. {verdict}",
  ]
}
