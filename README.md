# Thread Around the Pegs

This is a string art duel for the terminal, which you play against the computer or a friend.

Two players, X and O, share one thread on a ring of pegs. Each is dealt half of a small deck of
numbered cards, face up. The thread starts at peg A, and X goes first. When you play a card, the
thread skips that many pegs, clockwise, and the card passes to your opponent. The new length of
thread is called a stretch. No pair of pegs is joined twice.

Each stretch slices the regions that it crosses, and you claim every fresh triangle that it makes.
A triangle is yours until a later stretch cuts it. If you have no card to play, you pass. When
neither of you has one, the star is finished. Whoever has more triangles wins, and equal scores are
a draw.

## A first game

Build the program, and start a game as X against the computer:

    stet build
    tmp/main --seed 1

Type `1` and then `5`, each on its own line. The computer answers each card, and then you see this:

```text
X plays 5: E to B, crosses 1, cuts 0, claims 1: X 1, O 0
O plays 4: B to G, crosses 1, cuts 0, claims 1: X 1, O 1

                                 A
                        ⢀ ⠄⠠ ⠂⠐ ⠂⠐⢔ ⠂⠐ ⠄⠠ ⡀
                    ⢀⠐ ⠁           ⠑⠢⡀     ⠈ ⠂⡀
             I  ⢀⠠ ⠁                 ⠈⠢⢄       ⠈ ⠄⡀  B
              ⡀⠐                        ⠑⢄⡀       ⢀⣢⢀
            ⡀⠂                            ⠈⠢⡀   ⢀⠔⠁⡜ ⠐⢀
           ⠄                                ⠈⠑⣤⠊⠁oo⡇   ⠠
         ⠠⠁                                ⢀⠔⠊ ⠉⠢⡀⢸     ⠈⠄
        ⠐                                ⡠⠔⠁     ⠈⡞⢄      ⠂
       ⠄⠁                             ⢀⡠⠊        ⢀⠇x⠑⠤⡀   ⠈⠠
      ⠐                             ⢀⠔⠁          ⢸xxxx⠈⠢⣀   ⠂
     ⢀⠁                           ⢀⠔⠁            ⡎xxxxxxx⠑⢄⡀⠈⡀
  H  ⠠                          ⡠⠒⠁             ⢀⠇xxxxxxxxx⠈⠢⡄  C
     ⠂                       ⢀⠤⠊                ⢸xxxxxxxxxxx⢠⠚
     ⡁                     ⡠⠔⠁                  ⡇xxxxxxxxxx⢠⠃⢈
     ⠄                  ⢀⡠⠊                    ⢰⠁xxxxxxxxx⡰⠁  ⠄
     ⡁                ⢀⠔⠁                      ⡸xxxxxxxx⢀⠜⠁  ⢈
     ⠄              ⡠⠊⠁                        ⡇xxxxxxx⢀⠎    ⠠
     ⠐           ⢀⠔⠊                          ⢰⠁xxxxxx⢠⠊     ⠂
     ⠈⡀        ⡠⠔⠁                            ⡜xxxxxx⢠⠃     ⢀⠁
      ⠠     ⢀⡠⠊                               ⡇xxxxx⡰⠁      ⠄
       ⠂⡀ ⢀⠔⠁                                ⢸xxxxx⡰⠁     ⢀⠐
        ⠠⠊⠁                                  ⡜xxxx⡜       ⠄
     [G] ⠐⡀                                 ⢀⠇xx⢀⠜      ⢀⠂  D
           ⠂                                ⢸xx⢀⠎      ⠐
            ⠁⠄                              ⡎x⢠⠊     ⠠⠈
              ⠁⠠                           ⢀⠇⢠⠃    ⠄⠈
                ⠈⠐ ⡀                       ⢸⡰⠁ ⢀ ⠂⠁
                    ⠈⠠ ⡀                   ⣾⠁⠄⠁
                        ⠈ ⠂⠐ ⠄⠠ ⠄⢀⠠ ⠄⠠ ⠂⠐ ⠁
                      F                     E

Score: X 1, O 1. X holds 1 4 6. O holds 2 3 5.
   1  G to I, crosses 0, cuts 0, claims 0: X 1, O 1
   4  G to C, crosses 1, cuts 1, claims 2: X 2, O 1
   6  G to E, crosses 0, cuts 0, claims 0: X 1, O 1
X, which card? (or regions, hint, help, quit)
```

The thread's tip is at the peg in brackets, and the letters `x` and `o` show who owns a triangle.
Each of your cards has a line that says where it leads, how many stretches it crosses, how many
triangles it cuts and claims, and what the score will be.

To stop for now, type `save game.txt` and then `quit`. This takes the game up where you left it:

    tmp/main --load game.txt

## Commands

| Type | To |
|-|-|
| a number, such as `4` | play that card |
| `picture`, `p` or a blank line | see the board and your cards again |
| `regions` or `r` | list each region's shape, owner, share of the board and corners |
| `hint` | ask what the computer would play at `normal` |
| `hint hard` | ask what it would play at `hard` |
| `moves` | list the stretches so far, in the words that were printed when they were played |
| `undo` | take back the latest stretch that's a person's, and everything after it |
| `undo 7` | do the same from stretch 7, if that's a person's |
| `review` | list each card of a person's that `hard` would have bettered |
| `save NAME` | write the game to that file |
| `help`, `h` or `?` | read the rules and the commands |
| `quit` or `q` | leave the game |

Only playing a card costs a turn. You can still look at a finished star, review it, save it or undo,
right back to the deal. Stretches are numbered from 1, and a pass isn't one. A stretch is a person's
if its seat is now `human`, whoever played it.

On a crowded board, most triangles have no room for a letter, so use `regions` to see who owns them.
A corner in that list is a peg, or a crossing such as `AC/EB`.

## Options

    tmp/main                               # you're X, against normal, on 9 pegs
    tmp/main -o hard --pegs 11             # a longer and harder game
    tmp/main -o human --ascii              # two people, with no braille dots in the picture
    tmp/main -x easy -o hard --seed 7      # watch the computer play itself

`-x` and `-o` say who has each seat. That's `human`, or the computer at `easy`, `normal` or `hard`.
`--pegs` gives the ring 7, 9, 11 or 13 pegs. Each game prints a seed, which `--seed` takes to repeat
that deal on the same ring.

The three levels look 1, 6 and 12 stretches ahead, and expect the best replies. The computer takes
the widest win that it can force within its look. Failing that, it plays for the biggest lead, and if
every card loses, for the narrowest loss.

## Hints and reviews

A hint gives the lead that its card leaves, or says that it's sure to win, or that every card loses:

    Try 4. Looking up to 12 stretches on, it leaves X 4 behind.
    Try 4. It wins for O against any reply, by at least 2.
    Try 4. Against the best replies, X loses whichever card is played.

The second kind is a promise. Follow either hint from then on, wherever you have a choice, and you'll
win by at least that much. `hard` can promise a win that's too far off for `normal` to see. While that
win is owed, `hint` gives `hard`'s answer whenever `normal`'s card can't force it within `hard`'s look.
A promise outlasts an undo, a save and a load.

`review` ranks each card of a person's as `hard` would have then, and lists those that rank below
`hard`'s choice, each as soon as it's found. It never lists a card that `hint hard` named. A rank is
`wins by 2`, `2 ahead`, `level`, `2 behind` or `loses by 2`.

      12  X played 5 (loses by 1), but 1 was better (11 ahead).

## Saved games

`save NAME` makes a new file, or replaces one that `--load` would accept. If it won't or can't write,
it says so, and the game goes on. The first game above is saved like this:

    Thread Around the Pegs
    pegs 9
    seed 1
    x human
    o normal
    cards 1 1 5 4

Those six lines are all, unless `hard` has promised a win. Then two more follow for each card that a
hint named while a win was owed, even one that you haven't played or have taken back. They give the
margin, and the cards from the deal up to that one. The win is owed to whoever is to play that card.
These two are from another game:

    promise 4
    after 3 4 4 4

`--load NAME` resumes a saved game, and never changes the file. `-x` and `-o` override the saved
seats, but `--pegs` and `--seed` can't go with it. The saved cards stand, whatever the computer would
choose now, and `moves`, `undo` and `review` reach back to the deal.

You can edit the file or get it by mail, since Windows line ends, extra spaces, no-break spaces and
blank lines at the end make no difference. The game's cards, and a promise's numbers, may run on over
the lines straight after theirs. If the file can't be read, has other text, has anything after a blank
line or has a card that can't be played, the program says why, with the line or the stretch, and exits
with 1.

## Limits

- On 13 pegs, `hard` and `hint hard` can take a few seconds over a turn, and `review` can take half a
  minute.
- Ctrl-C during a `review` ends the program, and an unsaved game with it.
- After an undo to before a promise, that win is only owed once the same cards lead to its turn again.
- `~` in a save's name isn't the home folder.
- If the disk fails on a save's last sync, the program says `Can't save`, though the file holds the new
  game, whole. Any other failure leaves the old file whole.
- A save leaves alone a file that takes the name meanwhile, unless `--load` would accept it. But it
  can't guard the instant between its last look and its rename, a few system calls with no sync among
  them. What another program puts there just then is lost, and so is what it writes later to the old
  file, if it still has that open.
- A save hangs if a named pipe takes the old game's name meanwhile.
- A file that's cut short among its cards loads as an earlier game.
- A wrapped file is only sure to load if its lines were broken at spaces, at 30 characters or more.
- A line of input is held whole in memory. So is a file that's loaded, or one that starts with the
  title and is to be saved over.

## What's proved

These hold for every game. The proofs end at the game's state and the computer's choice. They don't
cover the geometry, a crash, or the text that's read and printed, which are all only tested.

### The rules
- Each player is dealt half the deck, and X starts from peg A on a bare board.
- No pair of pegs is joined twice. The thread is unbroken, and skips as many pegs as the card says.
- The test for whether two stretches cross says yes exactly when their four pegs alternate.
- You can play any card that you hold whose pegs aren't joined yet, and no other. It passes to your
  opponent, and the other cards stay where they are. A refused card changes nothing.
- You only have the turn if you have a card to play, and only miss it if you have none. The game
  isn't over while a card can be played, and it can't go on for ever.
- After your card, the computer answers if it's due to. If it isn't, nothing else is played.
- Every triangle has an owner, and nothing else does. Your score is the number that you own.
- A triangle stays on the board, and stays yours, until a stretch is found to pass through it. A
  region that's sliced gives way to its two pieces, and each that's a triangle goes to whoever played
  the card. The opponent is left with just their uncut triangles.
- The winner is the player with more triangles.

### The computer, hints and reviews
- The computer's search ends, and picks a legal card. No other ranks better at the end of the search,
  against the best replies, and no lower card ranks as well. A won star ranks first, then an
  unfinished one or a draw, and then a lost one, each by the lead in the scoreboard's own count.
- If a win can be forced within its look, it picks a card that forces one, by as wide a margin as any.
  It only picks a card that loses within its look if every card does.
- The search reports a win just when one can be forced within its look, and a loss just when the
  opponent can force one. Such a win stays sure, by at least that margin, after each card that the
  search picks and after any reply, until the star is finished.
- A card that's reviewed counts as a mistake exactly when another ranks higher. The better card is the
  one that the search picks, and both ranks are exact.
- The card that's picked for `hint hard` never counts as a mistake.
- A hint picks the card of the level that you asked for, with one exception. If `hint` is keeping a
  win that `hard` promised, and `normal`'s card can't force it within `hard`'s look, it picks `hard`'s.
- When a hint is keeping a promised win, that win is still sure after its card, and at least as wide.
  That's so even if an edited file overstates the margin.
- Whatever a file says is owed, a win that a hint's search reports is sure.

### Undoing, saving and loading
- The game is always exactly what playing its cards from the deal gives, even after an undo or a load:
  thread, hands, turn and every triangle's owner.
- The cards that are read from a file are all played if the rules allow each in turn. Otherwise the
  first that they don't is refused, with its place and the rules' reason.
- An undo takes back the stretch that's named, or else the latest that's a person's, and all after it,
  and leaves a person to play. If that stretch isn't a person's, or there's none, nothing changes.
- A save's check of the file that it would replace only passes if the reader that `--load` uses accepts
  the whole of it. Loading never changes a file.

## What's only tested

- The program finds the right regions for a stretch to pass through, and the right shapes for their
  pieces. The triangles and their owners are compared with a separate model, and the number of regions
  with Euler's formula, for every thread on 7 pegs and for random ones on the larger rings. The program
  also checks on every stretch that it only meets the rim at a peg, and only makes a corner with a
  stretch whose pegs alternate with its own.
- Alternating pegs match real crossing lines, and rounding can't misplace a crossing. Both are tried
  for all the stretches on every ring.
- The program never crashes, and a game ends with the thread back at A.
- A seed repeats its deal, and all the even deals turn up about equally often.
- Each seat is played by whoever the options say. The computer plays the card that it chose, and stops
  when it's your turn. Its levels look 1, 6 and 12 stretches ahead, `hint` 6 and `hint hard` 12.
- A hint prints the search's card and margin, plays no card, and leaves you the turn.
- A review checks each person's stretch at `hard`'s depth, and prints what it finds.
- `hard`'s promises are remembered from turn to turn, so that a hint knows which win to keep. The tests
  follow every mix of the two hints against every reply, in some games on 7 and 9 pegs.
- A saved game reads back as it was left, even once it's wrapped, and a badly written file is refused.
  A save and a load change no later hint, which is tried in long sessions on 7 pegs.
- A save does replace a game that would load. It makes its check on the file that's there at the end,
  up to the last instant, which is tried with a file that arrives at each of its steps.
- A full disk or a power cut leaves the old saved game whole, or the new one. Several games can save
  to one name at once.
- The picture matches the board when it's read back dot by dot. In the list of regions, each row's
  shape and area match its corners.
- The options, the commands and all else that's read and printed work as this page says.
