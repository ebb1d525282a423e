# Notes

## Open questions
None.

## Rules that must always hold
1. No pair of pegs is joined twice, in either direction.
2. Two stretches cross exactly when their four pegs alternate around the ring.
3. The thread is never broken, and it skips just as many pegs as my card says.
4. I can only play a card that I hold, and it then passes to my opponent. No other card moves.
5. I claim every fresh triangle that my stretch makes, and nothing else. It's mine until it's cut.
6. The computer plays by my rules, and judges wins and leads by the count that the scoreboard shows.
7. The game goes on while either of us can play, and I'm never asked for a card when I can't.
8. If the computer can force a win within its look, it plays a card that forces one. It never plays
   into a loss that it can see when another card avoids that.
9. When a hint says that a card wins, and I go on following the hints, I win by at least that much,
   whatever my opponent plays.

## Other rules
- A ring has 7, 9, 11 or 13 pegs. On an even ring three stretches could meet at one point.
- The thread starts at peg A, and X plays first. Each player is dealt half the deck, face up.
- The thread always goes clockwise, so a high card does the work of going backward.
- Nothing makes up for going first. On 7 pegs, O can force a win from every deal.
- The deck has one of each card, from 1 to three less than the number of pegs.
- A three-cornered piece on the rim is no triangle, since a triangle needs three sides of thread.
- Cutting a triangle costs its owner the point, even if they cut it themselves. A triangle that's
  left by the cut is fresh, and goes to the cutter.
- The star is finished when neither player has a card to play. A player who alone has none passes.
- Equal scores are a draw.
- A refused card, or a line that isn't a command, doesn't cost the turn. A blank line shows the
  picture again, and commands can be in either case.
- The computer expects the best replies. Where its look ends, a finished star that it has won is best,
  and the wider the margin the better. Next is an unfinished star or a finished draw, by its lead,
  which is 0 for a draw. Worst is a finished star that it has lost, and the narrower the margin the
  better. A star that's finished by the last stretch of the look counts as finished.
- When cards are equally good, the computer plays the lowest. A sooner win is no better than a later.
- A hint looks 6 stretches ahead, and names the card that `normal` would play. By that card's rank, it
  gives the margin that the card is sure to win by, or the lead that it leaves, or says that every
  card loses against the best replies.
- The picture stays rough, and never hides thread under a mark. A triangle with no room for a letter
  has no mark, and `regions` gives its owner.
- A finished star can still be looked at. `quit` or the end of the input exits with 0, finished or
  not. Input that can't be read exits with 1, and a wrong option with 2.
