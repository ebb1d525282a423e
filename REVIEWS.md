# Reviews

## 2027-01-07, at de64f30

### What was tried
- Random games on all four rings, against a separate model of the triangles and the search: about
  12,000 on 7 pegs, 400 on 9, 27 on 11 and 98 on 13, with undos, saves and loads along the way. Every
  score, cut, claim and hint agreed, and so did each review (compared on 7, 9 and 11 pegs). The model
  also finds that O can force a win from each deal of 7 pegs.
- About 7,700 promised wins, on all four rings, followed by a random mix of `hint` and `hint hard`
  with undos, against random replies. All were kept.
- Time, on 13 pegs: `hint hard` took at most 1.9 s, and a review of both seats at most 28 s.
- Odd commands, the largest and smallest numbers and seeds, a line of 70 MB, input that's closed or
  isn't UTF-8, and the program piped into itself.
- Loading and saving over files that were cut short, doubled or in other encodings, or had other line
  ends or marks. Saving through links, to odd and long names, on a failing disk, killed partway, and
  while the file was being replaced.

### Bugs
**1. A save destroys a file that isn't a saved game, if it takes the name while the save is under way.**

Input, where `strace` only stands in for a slow disk:

    echo 'save game' | tmp/main --seed 1
    echo 'save game' | strace -f -o /dev/null -e inject=fsync:delay_enter=2s:when=1 tmp/main --seed 2 &
    sleep 1; echo 'Buy more thread.' > notes; mv notes game; wait; cat game

Right answer: `Can't save to game.`, and `game` still says `Buy more thread.` Rule 12 of NOTES.md says
that a save only replaces a file whose first line is a saved game's, and README.md and the help agree.

What it did: it said `Saved 0 stretches to game.`, and the notes were gone, a second after they had
taken the name. Writing them straight into `game` ends the same way. Without `strace`, a script that
renamed the notes as soon as the save's hidden file appeared lost them 50 times in 50. On a quick disk
the moment is brief, so a player would seldom meet this.

### For the owner to decide
- **After a load, following `hint` can lose a promised win, with no warning.** NOTES.md already asks
  about this. With `--pegs 7 --seed 6 -o human`, play 3 4 4. `hint hard` says that 4 wins for O by at
  least 4. Play it, save and load. If O then follows `hint`, and X plays 4, 4, 3, 3 and 3,
  O loses 13 to 15.
- **`hint` can name a losing card on the very turn that `hint hard` promised a win.** With
  `--pegs 7 --seed 2 -o human`, play 3 3 4. `hint hard` says that 2 wins for O by at least 12, and then
  `hint` says `Try 4`, which "leaves O 5 ahead". After 4, X can force a win. README.md does say to play
  the promised card, but rule 9's "any mix of `hint` and `hint hard`" reads as if either would do.
- **A file that's cut short after the word `cards` loads as an earlier game.** README.md's example, cut
  after `cards 4 1`, gives `Resumed after 2 stretches.` It can't be told from a whole file, since the
  last line end may be missing.
- **A save replaces any file that starts with the game's name,** such as notes headed
  `Thread Around the Pegs`, or two saved games in one file, though `--load` refuses both. That's rule
  12 as written, but the text is lost.
- **`Can't save` doesn't always mean that the old game is still there.** If the disk fails on the save's
  last sync (`-e inject=fsync:error=EIO:when=2`, in bug 1's command), the file already holds the new
  game, whole. Rule 12 says that a save that fails leaves the old one.

## 2027-01-07, at 1889bf1

A second look at the same code, for what the review above left out.

### What was tried
- What's printed after each of about 28,000 stretches, in 800 whole games on all four rings, against a
  separate model of the regions. Each row of `regions` (shape, owner, area and corners), the counts of
  shapes, the picture's marks and tip, the passes and the finished star's lines all agreed.
- 800 games on 7 and 9 pegs, each saved four times and resumed three, with random changes of seat and
  `undo N` along the way. The computer's 8,170 cards, at all three levels, matched a plain minimax, and
  each saved file was exact.
- All 252 deals of 13 pegs turn up among the seeds that the program picks from, and `hint hard` took
  at most 2 s on their first turn. On the eight slowest, `hard` played itself in at most 28 s. Loaded
  with both seats `human`, those games took as long to review, and no card was listed.
- A real terminal: Ctrl-D, Ctrl-C, stopping and resuming, a resize signal, arrow keys and typing ahead.
  Also pipes that don't block, output that's full or closed, and odd or repeated options.
- Saving and then loading 22 odd names, loading from a pipe or a terminal, and saving over a hard link
  or the program's own output, in a deleted folder, past a file size limit and behind a stalled save.

### Bugs
No new one was found. The code hasn't changed, so bug 1 above is still open.

### For the owner to decide
- **A load can also lose a win that plain `hint` promised.** Rule 9 only makes an exception for a
  promise of `hard`'s, but following `hint hard` once can trade the first for the second. With
  `--seed 296 -o human`, play 1 3 3 1 4 6 6 4 2 2 2 6 4 1. `hint` says that 2 wins for O by at least
  12. Play 2, and 2 for X. `hint hard` says that 1 wins by at least 25. Play it, save and load. If O
  then follows `hint`, and X plays 6, 2, 5, 4 and 3, O loses 37 to 44, having played only the hints'
  cards since the promise. README.md does say to ask `hint hard` again, so this is the open question
  in NOTES.md, with more at stake.
- **Asking `hint hard` again after a load only helps on the promised player's turn.** With
  `--pegs 7 --seed 6 -o human`, play 3 4 4, ask `hint hard`, play its 4, save and load. `hint hard` now
  answers for X. After X's 4, `hint` tells O to try 4, where 2 keeps the win. README.md and NOTES.md
  don't say whose turn it has to be.
- **Mail that wraps lines spoils a long saved game.** The last line of a game saved from
  `--pegs 13 --seed 1 -x normal -o normal` has 139 characters. After `fold -s -w 72`, `--load` says
  `line 7 should be blank`. A player who obeys that deletes about half of the cards. Extra spaces that
  are no-break spaces are refused too, on a line that looks right.
- **Ctrl-C during a long `review` ends the program, and an unsaved game with it.** That's usual for a
  command, but a review on 13 pegs can be silent for half a minute, and there's no way to stop just it.
- **`save ~/game` says `Can't save to ~/game.`, with no reason,** since `~` is taken as a folder's name,
  though the shell makes `--load ~/game` work. `save ~` makes a file that's called `~`.
- **`--load` reads the whole of a wrong file before it refuses line 1.** A file of 2 GB took 9 s and
  4 GB of memory, and 200 MB of blank lines took over 3 GB.
