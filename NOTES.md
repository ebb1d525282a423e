# Notes

## Rules that must always hold
1. No pair of pegs is joined twice, in either direction.
2. Two stretches cross exactly when their four pegs alternate around the ring.
3. The thread is never broken, and it skips just as many pegs as my card says.
4. I can only play a card that I hold, and it then passes to my opponent. No other card moves.
5. I claim every fresh triangle that my stretch makes, and nothing else. It's mine until it's cut.
6. The computer plays by my rules, and judges wins and leads by the count that the scoreboard shows.
7. The game goes on while either of us can play, and I'm never asked for a card when I can't.
8. If the computer can force a win within its look, it plays a card that forces one. It never plays
   into a loss that it can see when another card avoids that.
9. When a hint says that a card wins, and I go on following the hints, I win by at least that much,
   whatever my opponent plays. That's so for any mix of `hint` and `hint hard`, through any undo, save
   and load.
10. After an undo or a load, the game is exactly what playing its cards from the deal gives: thread,
    hands, turn and every triangle's owner. So a saved game resumes just as I left it, and every hint
    answers as it would have if I'd played straight on.
11. No file can get a card played that the rules would refuse, or make a hint claim a win that isn't
    sure.
12. A save only replaces a file that `--load` would accept. That goes for one that arrives while it's
    under way too, up to the last instant that README.md gives. A save that fails leaves the old file
    whole, and loading never changes a file.
13. `review` never lists a card that `hint hard` named for that turn.
14. Asking for a hint plays no card, and never costs the turn.
15. Wrapping a saved game's lines at their spaces, at 30 characters or more, never changes what's
    resumed.

## Other rules
- A ring has 7, 9, 11 or 13 pegs. On an even ring three stretches could meet at one point.
- The thread starts at peg A, and X plays first. Each player is dealt half the deck, face up.
- The thread always goes clockwise, so a high card does the work of going backward.
- Nothing makes up for going first. On 7 pegs, O can force a win from every deal.
- The deck has one of each card, from 1 to three less than the number of pegs.
- A three-cornered piece on the rim is no triangle, since a triangle needs three sides of thread.
- Cutting a triangle costs its owner the point, even if they cut it themselves. A triangle that's
  left by the cut is fresh, and goes to the cutter.
- The star is finished when neither player has a card to play. A player who alone has none passes.
- Equal scores are a draw.
- A refused card, or a line that isn't a command, doesn't cost the turn. A blank line shows the
  picture again, and commands can be in either case.
- The computer expects the best replies. Where its look ends, a finished star that it has won is best,
  and the wider the margin the better. Next is an unfinished star or a finished draw, by its lead,
  which is 0 for a draw. Worst is a finished star that it has lost, and the narrower the margin the
  better. A star that's finished by the last stretch of the look counts as finished.
- When cards are equally good, the computer plays the lowest. A sooner win is no better than a later.
- `hint` looks 6 stretches ahead, and names the card that `normal` would play. `hint hard` looks 12,
  and names `hard`'s. By that card's rank, a hint gives the margin that the card is sure to win by, or
  the lead that it leaves, or says that every card loses against the best replies. `hint` followed by
  anything but `hard` isn't a command.
- A win that `hard` promises is owed to me from that moment, and for as long as each card of mine is
  one that this hint or a later one named for that turn, or the only one that I could play. While a
  win is owed, `hint` answers as `hint hard` does if `normal`'s card can't force that margin within
  `hard`'s look. If two margins are owed, the wider counts.
- An undo doesn't forget what was named. If it goes back to before the turn of a promise, that win is
  owed again once the same cards lead to that turn.
- The picture stays rough, and never hides thread under a mark. A triangle with no room for a letter
  has no mark, and `regions` gives its owner.
- `moves`, `undo`, `review` and `save` work on a finished star too, and none costs a turn. Stretches
  are numbered from 1, and a pass isn't one. A stretch is a person's if its seat is now `human`,
  whoever played it.
- `undo` goes back to just before a person's stretch: the latest, or the one whose number is given.
  Any other whole number is refused as a stretch, even 0. A number too long to read isn't a command,
  as with a card.
- `review` lists each person's card that ranks below `hard`'s choice, as soon as it's found, with the
  exact rank of both. A finished draw reads `level`.
- A save holds the seats as they are now. Its name can be any path, and no folder is made for it.
- A game that came by mail can be saved over. A pipe or a device is never replaced, whatever it would
  give, nor is a file whose first line runs past 4,096 bytes.
- Games that save to one name at once take turns, and the last one stays.
- A loaded file may have Windows line ends, a byte-order mark, extra spaces or tabs around any word,
  and blank lines or no line end at its end. A blank line anywhere else is refused, and so is a word
  in the wrong case. Its seats have to be valid even where `-x` or `-o` overrides them. The no-break
  space is U+00A0, and other Unicode spaces are refused.
- A file's promise is refused, with its line, unless its margin is above 0 and its cards can be played
  from the deal. Loading doesn't search to see if it's true. Where a false one is owed, `hint` gives
  `hard`'s answer.
- The saved cards stand, whatever the computer would choose now. A whole number that's no card of the
  deck is refused like any other card that isn't in the hand, with its stretch.
- A finished star can still be looked at. `quit` or the end of the input exits with 0, finished or
  not. Input that can't be read, or a file that can't be loaded, exits with 1. A wrong option, such as
  `--pegs` or `--seed` beside `--load`, exits with 2.
