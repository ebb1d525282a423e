# Notes

## Open questions
SPEC.md is a short brief. These are the answers that were chosen where it's silent.
- **Should the computer take a sure win over a bigger lead?** It doesn't, and nor does a hint, since
  SPEC.md has it value a move by the region count. So it can pass up a card that wins at once, and
  then lose. With `--seed 19`, type 4, 1, 2 and 1. O's 4 would finish the star 4 to 3 in its favor,
  but it plays 1. Ranking a won star above any lead would stop that, and change rule 6.
- **Should the picture show who owns every triangle?** It marks only those with room for a letter.
  In a finished star that's about 85% of them on 7 pegs, 30% on 9, 3% on 11 and almost none on 13.
  The score and `regions` have them all. Showing more would take color, or a larger picture.
- **Which way does the thread go?** Always clockwise. The deck has one card for each skip that
  doesn't land beside the peg that it left, so a high card does the work of going backward.
- **When is the star finished?** When neither player has a card to play. A player who alone has none
  passes.
- **Is a three-cornered piece on the rim a triangle?** No. The rim is curved, and a triangle needs
  three sides of thread.
- **Who gets the triangle that's left when a triangle is cut?** It's fresh, so whoever cut it.
- **How many pegs?** An odd number, from 7 to 13. On an even ring three stretches can meet at one
  point, and then the crossings alone wouldn't say how many regions there are.

## Rules that must always hold
1. No pair of pegs is joined twice, in either direction.
2. Two stretches cross exactly when their four pegs alternate around the ring.
3. The thread is never broken, and it skips just as many pegs as my card says.
4. I can only play a card that I hold, and it then passes to my opponent. No other card moves.
5. I claim every fresh triangle that my stretch makes, and nothing else. It's mine until it's cut.
6. The computer plays by my rules, and values a move by the count that the scoreboard shows.
7. The game goes on while either of us can play, and I'm never asked for a card when I can't.

## Other rules
- The thread starts at peg A, and X plays first. Each player is dealt half the deck, face up.
- Nothing makes up for going first. On 7 pegs, O can force a win from every deal.
- The deck has one of each card, from 1 to three less than the number of pegs.
- Cutting a triangle costs its owner the point, even if they cut it themselves.
- Equal scores are a draw.
- A refused card, or a line that isn't a command, doesn't cost the turn. A blank line shows the
  picture again, and commands can be in either case.
- When cards are equally good, the computer plays the lowest. A hint looks 6 stretches ahead.
- The picture never hides thread under a mark, so a small or thin triangle may have none.
- A finished star can still be looked at. `quit` or the end of the input exits with 0, finished or
  not. Input that can't be read exits with 1, and a wrong option with 2.
