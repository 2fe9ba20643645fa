# Ants Around the Syrup

This is a word puzzle for the terminal, for anyone who likes spelling or wants to practice it.
Lettered ants stand in a ring around a drop of syrup. When you type a word that reads clockwise,
those ants leave full, and the others close the gap. You win by feeding every ant.

The words are tucked inside one another, so feeding one brings the next together. The obvious word
may strand a few hungry letters, and when a word appears twice, it can matter which one leaves.
Rings grow from two words at level 1 to six at level 8.

## A first ring

You need a UTF-8 terminal of at least 64 columns by 24 rows. Build the game, and start it on a small
practice ring:

    stet build
    tmp/main --ring docatg

1. Six ants walk in. Clockwise from the top, as the arrow points, they read D, O, C, A, T and G.
2. Type `cat`, and its three ants light up. Press Enter, and they leave. The screen says
   "3 of 6 fed", and D, O and G now stand together.
3. Type `dog` and press Enter. The screen says "Every ant is fed!", and you have 3 stars.
4. Press Enter to go on to level 2, or Ctrl-Q to quit.

DOC is a word too, but it would have stranded A, T and G. If that happens, Ctrl-U takes the word
back, and ? gives a hint.

## Playing

Your *journey* is the levels that you've opened, their stars and the ring that you're on. The game
saves it as you play, unless you ask to practice.

    tmp/main                        # go on with your journey, or begin one
    tmp/main --save ann             # keep another player's journey in the file ann
    tmp/main --level 6 --seed 42    # practice further on, with rings that a friend can play too

| Key | What it does |
|-|-|
| letters | Spell a word of 3 to 8 letters. The ants that match light up. |
| Backspace, Esc | Erase a letter, or the whole word. |
| Enter or Space | Feed the word. After a win, go on to the next level. |
| Tab or the arrows | Choose between the copies of a word that appears twice. |
| ? | Mark where a good word begins, and again to spell it. At a dead end, say how far to undo. |
| Ctrl-U | Undo a word. |
| Ctrl-R | Restart the ring, by undoing every word. |
| Ctrl-N | Deal a new ring. |
| Ctrl-P | List the levels and their stars. The arrows choose, Enter plays and Esc goes back. |
| Ctrl-Q or Ctrl-C | Quit. |

If the terminal is set to send Enter as CR and then LF, each press counts as two.

### The words

Puzzles are built from the familiar words in src/words/familiar.txt, and the words in
src/words/other.txt are accepted too. Together these *listed* words come to about 36,000, counting
plurals and verb endings. They aren't a whole dictionary, so a rare word may be missing. The days of
the week, most months and words of over 8 letters aren't listed, so they can't be fed.

Slurs, swear words and explicit words are left out of the lists on purpose. The ones that
src/rude.stet names are also kept off the rings that the game deals, but a rude word that isn't
named there can still turn up. A named word never reads clockwise on a ring as it's dealt, even
inside a harmless word. Letters that meet after a word leaves may still spell one, and so may a ring
that's given by `--ring`, or one that an earlier version saved.

### Stars

A ring starts out worth 3 stars. It's worth at most 2 once you've undone a word or restarted, or ?
has marked an ant or reported a dead end, and 1 once ? has spelled a word. Nothing else costs a
star, not even being told that no words are left.

A win earns the ring's worth and opens the next level, and undoing the win takes back neither. Each
level keeps its best. Each also has its own series of rings, so going back to a level deals its next
ring, and not one that you've been shown.

### Your own ring

`--ring LETTERS` starts on a ring that a friend has sent you, or that you've made up. Give 3 to 30
of the letters A to Z, in either case. They stand clockwise, with the first at the top. To make a
ring from spelling words, run them together, or tuck one inside another:

    tmp/main --ring rabecauseinbow    # BECAUSE, inside RAINBOW

- It plays like any other ring, with the same words, and starts out worth 3 stars.
- It's practice, so it leaves your journey alone.
- It takes the place of the first ring of level 1, or of the level that `--level` names. Every later
  ring is as it would have been, and `--seed` chooses those as usual.
- If the letters aren't allowed, or can't all be fed with words that the game knows, it says why and
  exits with 2.

### Saving

Your journey is in `~/.ants-journey`, or in the file that `--save` names. Each change is saved
before it's shown, so you can stop the game in any way. Only a half-typed word, a message and the
open list are lost. To start again from level 1, remove the file. The empty file beside it, whose
name ends in `.lock`, is how a running game keeps others out, and it does no harm afterward.

- `--level`, `--seed` or `--ring` is practice, which reads and writes no journey, and can't go with
  `--save`.
- If the file can't be read or created, is damaged or is in use, the game says why, leaves it alone
  and exits with 1.
- If the path has symbolic links in it, the game keeps to the file that they led to when it started,
  even if that wasn't there yet. A second game is kept out, whichever of them it comes by.
- If the saved ring no longer fits the word list, you keep your stars and get the level's next ring.
- If a save fails, you can play on, and every screen says "Not saved" until a later change is saved.
- If the file no longer holds what this game last read or saved, as when a backup is copied over it,
  the game leaves it alone and says "Not saved". Start it again to go on from what's in the file. A
  file that has only been removed is made again.
- The game checks the file just before it replaces it, so a change that another program makes at the
  very moment of a save can be missed and overwritten. Quit before you restore a backup.

## What's proved

`stet prove` shows that these hold whatever you do in one running game. They're about the game's
commands, such as feeding and undoing. Except where a line says so, they don't cover which key runs
a command, what's drawn or what reaches the disk.

### Rings

- Every ring that you start on, whether it's dealt or your own, has ants and can be emptied with
  listed words.
- A dealt ring has at most 30 ants, as long as no familiar word has more than five letters.
- No ring is dealt on which a word that src/rude.stet names reads clockwise, from any ant. This
  holds because the game checks each ring, and deals another if it fails.
- With `--ring`, the game only ever starts on exactly the letters that were given, in their order,
  whatever their case. It only finds that they can't be emptied when that's true.

### Feeding and undoing

- Enter feeds a listed word that reads clockwise, if it appears once or a copy is selected. It never
  feeds anything else, and ants leave in no other way.
- Feeding a word removes just its ants, and the rest keep their order and their letters. Typing,
  choosing a copy and asking for a hint move no ant.
- While a word appears twice and neither is selected, Enter feeds nothing and offers a copy, which
  is the hinted one if there is one. Tab goes round all the copies. When you feed the selected copy,
  exactly the ants that are marked as selected leave.
- Undoing a word restores the ring and its history exactly. Undoing them all, or restarting, gives
  the ring that you started on.
- The prompt says "Every ant is fed!" when no ant is left on the ring, and only then.
- Feeding a word and undoing one can't crash the game.

### Hints

- If the ring can still be emptied, a hint gives a listed word that keeps it so. The hint lasts
  until the ring changes, and asking again selects the same word.
- At a dead end, a hint gives the fewest words to undo to get out. You're only told that you're
  stuck when you are.
- Finding a hint can't crash the game, unless its search runs out of stack. That search always ends,
  and goes one call deeper for each word.

### Stars and levels

- A ring starts at 3 stars and never regains one. Only undoing, restarting and hints cost any, by
  the amounts under [Stars](#stars).
- A win counts toward its own level's best alone, and opens just the next level. The game never
  lowers a level's best, even when it replaces a saved ring.
- Unless it's chosen from the list, a new ring is one level higher after a win, and otherwise on the
  same level. Each level deals from its own series of rings, in order, and never goes back in it.

### Your journey

- The saved form of a journey loses nothing. With the same word list, it gives back your level,
  ring, fed words, hint, stars and place in each level's series of rings.
- The game never saves until it has taken a lock, and has read the file or found it missing.
- Each save reads the file first, and only goes on if it's missing or holds something that the game
  remembers as its own.
- With `--ring`, `--level` or `--seed`, the game reads, writes and locks no file.

## What's only tested

`stet test --scripts` tries the rest on examples and on generated games, so it could miss a fault.

### The screen and the keys

- After each key, tests compare the screen with a plain model of the game, src/model.tests. That
  checks which key runs which command, and what's drawn: the ants and their marks, the messages with
  their numbers, the score, the stars and the list with its total.
- Tests check that each ant has its own head and body, on rings of every size and however they're
  turned. They also cover the arrow, scrolling, the animations, small windows, quitting and putting
  the terminal back.
- Only tests show that dealing a ring, drawing and saving don't crash.

### Saving and locking

- Tests kill games, cut their power and fail their disk, to check that each change is saved before
  it's shown, or else the screen says "Not saved".
- They also run several games at once, while links are switched, and journeys and lock files are
  replaced or removed. That checks that the lock keeps a second game from overwriting your journey,
  that a game keeps to one file, and that it remembers just what it last read or saved.
- Tests check that a damaged file is noticed, which relies on a checksum, and that a saved ring is
  replaced when one of its words has left the lists.

### The command line

- Reading the command line is only tested. `--ring` has to take just 3 to 30 letters, refuse to go
  with `--save`, and say why in one line when it refuses.
- Tests also check that a good ring does start, at the level asked for and with its first letter at
  the top, and that the seed's usual rings follow it.

### Choosing rings and hints

- Tests check that Ctrl-N deals a different ring, that a seed gives a level the same rings however
  it's reached, and that games without a seed differ. Two rings in a series could still be alike by
  chance.
- Each ring is the best of 300 tries at what its level calls for: no traps on level 1, and later a
  word that strands ants or one that appears twice. So that's very likely, but not certain.
- Only tests show that a ring with no rude word is soon found, and that a hint prefers familiar
  words.
- The order of two copies of a word says little about which is safe. The first was safe in 54% of
  3,000 rings.

### The word lists

- Splitting the text of the word lists and of src/rude.stet into words is only tested. One test
  feeds every listed word, and another checks that no familiar word has more than five letters. The
  game also checks that no word is too short or too long, each time that it starts.
- src/everyday.tests checks that everyday words are listed, with samples of prose, nouns, verbs and
  compounds.
- That no slur or swear word is accepted or hinted rests on a test, which checks both lists against
  the words in src/rude.stet, with their endings. It would miss one that isn't named there.

Nothing checks the colors, or that the listed words are good English.
