# Thread Around the Pegs

A string art duel for the terminal. Two players share one thread on a ring of pegs. Play a card, and
the thread skips that many pegs, clockwise. The card then passes to your opponent. Each stretch
slices the regions that it crosses, and you claim every fresh triangle, until a later stretch cuts
it away. No pair of pegs is joined twice. If you have no card to play, you pass. When neither of you
has one, the star is finished, and whoever has more triangles wins.

This is `tmp/main --seed 1`, after you've typed `1` and then `5`:

```text
X plays 5: E to B, crosses 1, cuts 0, claims 1: X 1, O 0
O plays 4: B to G, crosses 1, cuts 0, claims 1: X 1, O 1

                                 A
                        ⢀ ⠄⠠ ⠂⠐ ⠂⠐⢔ ⠂⠐ ⠄⠠ ⡀
                    ⢀⠐ ⠁           ⠑⠢⡀     ⠈ ⠂⡀
             I  ⢀⠠ ⠁                 ⠈⠢⢄       ⠈ ⠄⡀  B
              ⡀⠐                        ⠑⢄⡀       ⢀⣢⢀
            ⡀⠂                            ⠈⠢⡀   ⢀⠔⠁⡜ ⠐⢀
           ⠄                                ⠈⠑⣤⠊⠁oo⡇   ⠠
         ⠠⠁                                ⢀⠔⠊ ⠉⠢⡀⢸     ⠈⠄
        ⠐                                ⡠⠔⠁     ⠈⡞⢄      ⠂
       ⠄⠁                             ⢀⡠⠊        ⢀⠇x⠑⠤⡀   ⠈⠠
      ⠐                             ⢀⠔⠁          ⢸xxxx⠈⠢⣀   ⠂
     ⢀⠁                           ⢀⠔⠁            ⡎xxxxxxx⠑⢄⡀⠈⡀
  H  ⠠                          ⡠⠒⠁             ⢀⠇xxxxxxxxx⠈⠢⡄  C
     ⠂                       ⢀⠤⠊                ⢸xxxxxxxxxxx⢠⠚
     ⡁                     ⡠⠔⠁                  ⡇xxxxxxxxxx⢠⠃⢈
     ⠄                  ⢀⡠⠊                    ⢰⠁xxxxxxxxx⡰⠁  ⠄
     ⡁                ⢀⠔⠁                      ⡸xxxxxxxx⢀⠜⠁  ⢈
     ⠄              ⡠⠊⠁                        ⡇xxxxxxx⢀⠎    ⠠
     ⠐           ⢀⠔⠊                          ⢰⠁xxxxxx⢠⠊     ⠂
     ⠈⡀        ⡠⠔⠁                            ⡜xxxxxx⢠⠃     ⢀⠁
      ⠠     ⢀⡠⠊                               ⡇xxxxx⡰⠁      ⠄
       ⠂⡀ ⢀⠔⠁                                ⢸xxxxx⡰⠁     ⢀⠐
        ⠠⠊⠁                                  ⡜xxxx⡜       ⠄
     [G] ⠐⡀                                 ⢀⠇xx⢀⠜      ⢀⠂  D
           ⠂                                ⢸xx⢀⠎      ⠐
            ⠁⠄                              ⡎x⢠⠊     ⠠⠈
              ⠁⠠                           ⢀⠇⢠⠃    ⠄⠈
                ⠈⠐ ⡀                       ⢸⡰⠁ ⢀ ⠂⠁
                    ⠈⠠ ⡀                   ⣾⠁⠄⠁
                        ⠈ ⠂⠐ ⠄⠠ ⠄⢀⠠ ⠄⠠ ⠂⠐ ⠁
                      F                     E

Score: X 1, O 1. X holds 1 4 6. O holds 2 3 5.
   1  G to I, crosses 0, cuts 0, claims 0: X 1, O 1
   4  G to C, crosses 1, cuts 1, claims 2: X 2, O 1
   6  G to E, crosses 0, cuts 0, claims 0: X 1, O 1
X, which card? (or regions, hint, help, quit)
```

## Running it

    stet build
    tmp/main                               # you're X, against the computer, on 9 pegs
    tmp/main -o hard --pegs 11             # a longer and harder game
    tmp/main -o human --ascii              # two people, with no braille dots in the picture
    tmp/main -x easy -o hard --seed 7      # watch the computer play itself
    tmp/main --load game.txt               # resume a saved game

A seat (`-x`, `-o`) is `human`, or the computer at `easy`, `normal` or `hard`, which look 1, 6 and 12
stretches ahead. It takes the widest win that it can force within that look. Failing that, it plays
for the biggest lead, and if every card loses, for the narrowest loss. The ring has 7, 9, 11 or 13
pegs. Each game prints a seed that repeats its deal on the same ring.

Type a card's number to play it, or `picture`, `regions`, `hint`, `help` or `quit`. `regions` lists
each region's shape, owner, share of the board and corners. A corner is a peg, or a crossing such as
`AC/EB`. Use it to see who owns what on a crowded board, where most triangles are too small or thin
for the picture to mark.

## Hints

`hint` names the card that `normal` would play, and is quick. `hint hard` names the card that `hard`
would play, so `review` never lists it. It takes as long as `hard` would over that turn, which can be
a few seconds on 13 pegs. Neither plays a card or costs the turn. A hint gives the lead that its card
leaves, or says that it's sure to win, or that every card loses:

    Try 4. Looking up to 12 stretches on, it leaves X 4 behind.
    Try 4. It wins for O against any reply, by at least 2.
    Try 4. Against the best replies, X loses whichever card is played.

If a hint says that a card wins, follow either hint from then on, wherever you have a choice, and
you'll win by at least that much. `hard` can promise a win that's too far off for `normal` to see. So
on that turn and later ones, `hint` gives `normal`'s answer if its card can force that margin within
`hard`'s look, and otherwise `hard`'s. That promise outlasts an undo, and is saved with the game, so
after a load every hint answers as if you'd played straight on. If you undo to before the turn of a
promise, that win is owed again once the same cards lead to that turn.

## Taking back, reviewing and saving

These commands don't cost a turn, and also work on a finished star. Stretches are numbered from 1,
and a pass isn't one. A stretch is a person's if its seat is now `human`.

- `moves` lists each stretch, in the words that were printed when it was played.
- `undo` takes back the latest stretch that's a person's, and everything after it. `undo 7` does the
  same from stretch 7, if that's a person's. You can repeat it, right back to the deal.
- `review` ranks the card of each person's stretch as `hard` would have then, and lists those that
  rank below `hard`'s choice, each as soon as it's found. A rank is `wins by 2`, `2 ahead`, `level`,
  `2 behind` or `loses by 2`. It takes a little longer than `hard` would over those turns, which can
  be half a minute on 13 pegs.

       12  X played 5 (loses by 1), but 1 was better (11 ahead).

- `save NAME` writes the game to that file. It only replaces a file that `--load` would accept. If it
  won't or can't write, it says so, any old file stays whole, and the game goes on.

      Thread Around the Pegs
      pegs 9
      seed 19
      x human
      o normal
      cards 4 1 1 2

  Those six lines are all, unless `hard` has promised a win. Then two more follow for each card that a
  hint named while a win was owed, even one that you haven't played or have taken back. They give the
  margin, and the cards from the deal up to that one. The win is owed to whoever is to play that card.
  Editing them can't make a hint claim a win that isn't sure.

      promise 4
      after 3 4 4 4

  A file that's moved to that name or written there during the save is judged in the same way, since
  the save looks again once the new game is on the disk. The limit is the instant between that last
  look and the rename, a few system calls with no sync among them. What another program puts there
  just then is lost, and so is what it writes later to the old file, if it still has that open.

`--load NAME` resumes a saved game, and never changes the file. `-x` and `-o` override the saved
seats, but `--pegs` and `--seed` can't go with it. The saved cards stand, whatever the computer would
choose now, and `moves`, `undo` and `review` reach back to the deal. You can edit the file or get it
by mail, since Windows line ends, extra spaces, no-break spaces and blank lines at the end make no
difference. The game's cards, and a promise's, may run on over the lines straight after theirs, broken
at any space, so wrapping the file between words, at 30 characters or more, does no harm. If it can't
be read, has other text, has anything after a blank line or has a card that can't be played, the
program says why, with the line or the stretch, and exits with 1.

## What's proved, and what's tested

Proved, for every game:
- Each player is dealt half the deck, and X starts from peg A on a bare board.
- No pair of pegs is joined twice. The thread is unbroken, and skips as many pegs as the card says.
- The test for whether two stretches cross says yes exactly when their four pegs alternate.
- You can play any card that you hold whose pegs aren't joined yet, and no other. It passes to your
  opponent, and the other cards stay where they are. A refused card changes nothing.
- You only have the turn if you have a card to play, and only miss it if you have none. The game
  isn't over while a card can be played, and it can't go on for ever.
- After your card, the computer answers if it's due to. If it isn't, nothing else is played.
- Every triangle has an owner, and nothing else does. Your score is the number that you own.
- A triangle stays on the board, and stays yours, until a stretch is found to pass through it. A
  region that's sliced gives way to its two pieces, and each that's a triangle goes to whoever played
  the card. The opponent is left with just their uncut triangles.
- The computer's search ends, and picks a legal card. No other ranks better at the end of the search,
  against the best replies, and no lower card ranks as well. A won star ranks first, then an
  unfinished one or a draw, and then a lost one, each by the lead in the scoreboard's own count.
- If a win can be forced within its look, it picks a card that forces one, by as wide a margin as any.
  It only picks a card that loses within its look if every card does.
- The search reports a win just when one can be forced within its look, and a loss just when the
  opponent can force one. Such a win stays sure, by at least that margin, after each card that the
  search picks and after any reply, until the star is finished.
- The winner is the player with more triangles.
- The game is always exactly what playing its cards from the deal gives, even after an undo or a load:
  thread, hands, turn and every triangle's owner.
- The cards that are read from a file are all played if the rules allow each in turn. Otherwise the
  first that they don't is refused, with its place and the rules' reason.
- An undo takes back the stretch that's named, or else the latest that's a person's, and all after it,
  and leaves a person to play. If that stretch isn't a person's, or there's none, nothing changes.
- A card that's reviewed counts as a mistake exactly when another ranks higher. The better card is the
  one that the search picks, and both ranks are exact.
- The card that's picked for `hint hard` never counts as a mistake.
- A hint picks the card of the level that you asked for, with one exception. If `hint` is keeping a
  win that `hard` promised, and `normal`'s card can't force it within `hard`'s look, it picks `hard`'s.
- When a hint is keeping a promised win, that win is still sure after its card, and at least as wide.
  That's so even if an edited file overstates the margin.
- Whatever a file says is owed, a win that a hint's search reports is sure.
- A save's check of the file that it would replace only passes if the reader that `--load` uses accepts
  the whole of it. Loading never changes a file.

Where the proofs stop:
- They take the geometry as it comes. Which regions a stretch passes through, and the shapes of the
  pieces, are only tested.
- They don't rule out a crash. That the program never crashes is only tested.
- They end at the game's state and the computer's choice, and say nothing of what's read or printed.
  That the computer plays the card that it chose, and stops when it's your turn, is only tested. So
  is that a hint prints the search's card and margin, and that a review checks each person's stretch
  at `hard`'s depth and prints what it finds.
- They don't cover which win a hint should be keeping. Remembering `hard`'s promises from turn to turn
  is only tested, by following every mix of the two hints against every reply, in some games on 7 and
  9 pegs. So is that a save and a load change no later hint, in long sessions on 7 pegs.
- They don't cover a file's text. That a saved game reads back as it was left, even once it's wrapped,
  and which files are refused, are only tested.
- They don't say that a save makes its check on the file that's there at the end. That it does, up to
  that last instant, is only tested, with a file that arrives at each of its steps. So is that a save
  does replace a game that would load.

Checked on every stretch: it only meets the rim at a peg, and only makes a corner with a stretch whose
pegs alternate with its own.

Only tested:
- The geometry. The triangles and their owners are compared with a separate model, and the number of
  regions with Euler's formula, for every thread on 7 pegs and for random ones on the larger rings.
- That alternating pegs match real crossing lines, and that rounding can't misplace a crossing. Both
  are tried for all the stretches on every ring.
- That a game ends with the thread back at A.
- That a seed repeats its deal, and that all the even deals turn up about equally often.
- That each seat is played by whoever the options say, and that the levels look 1, 6 and 12 stretches
  ahead, `hint` 6 and `hint hard` 12.
- That asking for a hint plays no card, and leaves you the turn.
- The picture, which is read back dot by dot and compared with the board.
- The list of regions, where each row's shape and area are worked out again from its corners.
- That a full disk or a power cut leaves the old saved game whole, or the new one, and that several
  games can save to one name at once.
- The options, the commands, the hints, and all else that's read and printed.
