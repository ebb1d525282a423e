# Reviews

## 2027-01-07, at de64f30

### What was tried
- Random games on all four rings, against a separate model of the triangles and the search: about
  12,000 on 7 pegs, 400 on 9, 27 on 11 and 98 on 13, with undos, saves and loads along the way. Every
  score, cut, claim and hint agreed, and so did each review (compared on 7, 9 and 11 pegs). The model
  also finds that O can force a win from each deal of 7 pegs.
- About 7,700 promised wins, on all four rings, followed by a random mix of `hint` and `hint hard`
  with undos, against random replies. All were kept.
- Time, on 13 pegs: `hint hard` took at most 1.9 s, and a review of both seats at most 28 s.
- Odd commands, the largest and smallest numbers and seeds, a line of 70 MB, input that's closed or
  isn't UTF-8, and the program piped into itself.
- Loading and saving over files that were cut short, doubled or in other encodings, or had other line
  ends or marks. Saving through links, to odd and long names, on a failing disk, killed partway, and
  while the file was being replaced.

### Bugs
**1. A save destroys a file that isn't a saved game, if it takes the name while the save is under way.**

Input, where `strace` only stands in for a slow disk:

    echo 'save game' | tmp/main --seed 1
    echo 'save game' | strace -f -o /dev/null -e inject=fsync:delay_enter=2s:when=1 tmp/main --seed 2 &
    sleep 1; echo 'Buy more thread.' > notes; mv notes game; wait; cat game

Right answer: `Can't save to game.`, and `game` still says `Buy more thread.` Rule 12 of NOTES.md says
that a save only replaces a file whose first line is a saved game's, and README.md and the help agree.

What it did: it said `Saved 0 stretches to game.`, and the notes were gone, a second after they had
taken the name. Writing them straight into `game` ends the same way. Without `strace`, a script that
renamed the notes as soon as the save's hidden file appeared lost them 50 times in 50. On a quick disk
the moment is brief, so a player would seldom meet this.

### For the owner to decide
- **After a load, following `hint` can lose a promised win, with no warning.** NOTES.md already asks
  about this. With `--pegs 7 --seed 6 -o human`, play 3 4 4. `hint hard` says that 4 wins for O by at
  least 4. Play it, save and load. If O then follows `hint`, and X plays 4, 4, 3, 3 and 3,
  O loses 13 to 15.
- **`hint` can name a losing card on the very turn that `hint hard` promised a win.** With
  `--pegs 7 --seed 2 -o human`, play 3 3 4. `hint hard` says that 2 wins for O by at least 12, and then
  `hint` says `Try 4`, which "leaves O 5 ahead". After 4, X can force a win. README.md does say to play
  the promised card, but rule 9's "any mix of `hint` and `hint hard`" reads as if either would do.
- **A file that's cut short after the word `cards` loads as an earlier game.** README.md's example, cut
  after `cards 4 1`, gives `Resumed after 2 stretches.` It can't be told from a whole file, since the
  last line end may be missing.
- **A save replaces any file that starts with the game's name,** such as notes headed
  `Thread Around the Pegs`, or two saved games in one file, though `--load` refuses both. That's rule
  12 as written, but the text is lost.
- **`Can't save` doesn't always mean that the old game is still there.** If the disk fails on the save's
  last sync (`-e inject=fsync:error=EIO:when=2`, in bug 1's command), the file already holds the new
  game, whole. Rule 12 says that a save that fails leaves the old one.
