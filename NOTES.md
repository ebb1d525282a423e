# Notes

## Rules that must always hold
1. No pair of pegs is joined twice, in either direction.
2. Two stretches cross exactly when their four pegs alternate around the ring.
3. The thread is never broken, and it skips just as many pegs as my card says.
4. I can only play a card that I hold, and it then passes to my opponent. No other card moves.
5. I claim every fresh triangle that my stretch makes, and nothing else. It's mine until it's cut.
6. The computer plays by my rules, and judges wins and leads by the count that the scoreboard shows.
7. The game goes on while either of us can play, and I'm never asked for a card when I can't.
8. If the computer can force a win within its look, it plays a card that forces one. It never plays
   into a loss that it can see when another card avoids that.
9. When a hint says that a card wins, and I go on following the hints, I win by at least that much,
   whatever my opponent plays. That's so for any mix of `hint` and `hint hard`, through any undo, save
   and load. After an undo to before a promise, that win is only owed once the same cards lead to its
   turn again.
10. After an undo or a load, the game is exactly what playing its cards from the deal gives: thread,
    hands, turn and every triangle's owner. So a saved game resumes just as I left it, and every hint
    answers as it would have if I'd played straight on.
11. No file can get a card played that the rules would refuse, or make a hint claim a win that isn't
    sure.
12. A save only replaces a file that `--load` would accept. That goes for one that arrives while it's
    under way too, up to the last instant that README.md gives. A save that fails leaves the old file
    whole, or the new game whole if it was the last sync that failed. Loading never changes a file.
13. `review` never lists a card that `hint hard` named for that turn.
14. Only playing a card costs my turn. A hint, any other command, a refused card and a line that isn't
    a command all play no card.
15. Wrapping a saved game's lines at their spaces, at 30 characters or more, never changes what's
    resumed.

## Other rules

### The game
- A ring has an odd number of pegs, since on an even one three stretches could meet at one point.
- The deck has one of each card, from 1 to three less than the number of pegs.
- A three-cornered piece on the rim is no triangle, since a triangle needs three sides of thread.
- Cutting a triangle costs its owner the point, even if they cut it themselves. A triangle that's
  left by the cut is fresh, and goes to the cutter.
- X gets nothing for having to go first, though on 7 pegs O can force a win from every deal.

### The computer and its hints
- A star that's finished by the last stretch of the computer's look counts as finished. A finished
  draw ranks as a lead of 0, and reads `level`.
- When cards are equally good, the computer plays the lowest. A sooner win is no better than a later.
- A win that `hard` promises is owed to me from that moment, and for as long as each card of mine is
  one that this hint or a later one named for that turn, or the only one that I could play. An undo
  doesn't forget what was named. If two margins are owed, the wider counts.

### What's typed and shown
- Commands can be in either case.
- `hint` followed by anything but `hard` isn't a command. Nor is a number that's too long to read,
  whether it's a card's or follows `undo`. Any other whole number after `undo` is taken for a stretch,
  and refused if it isn't a person's, even 0.
- The picture never hides thread under a mark.
- `quit` or the end of the input exits with 0, whether the star is finished or not. Input that can't
  be read exits with 1, and a wrong option with 2.

### Saved games
- A save holds the seats as they are now. Its name can be any path, and no folder is made for it.
- A game that came by mail can be saved over. A pipe or a device is never replaced, whatever it would
  give, nor is a file whose first line runs past 4,096 bytes.
- Games that save to one name at once take turns, and the last one stays.
- A loaded file may have a byte-order mark, tabs around any word, and no line end at its end. A word
  in the wrong case is refused. Its seats have to be valid even where `-x` or `-o` overrides them. The
  no-break space is U+00A0, and other Unicode spaces are refused.
- A saved card that's a whole number, but no card of the deck, is refused like any other that isn't
  in the hand.
- A file's promise is refused, with its line, unless its margin is above 0 and its cards can be played
  from the deal. Loading doesn't search to see if it's true. Where a false one is owed, `hint` gives
  `hard`'s answer.
