# Ants Around the Syrup

A word puzzle for the terminal. Lettered ants stand around a drop of syrup. Type a word that reads
clockwise, as the arrow points, and those ants leave full while the others close the gap. Feed every
ant to win.

The words are tucked inside one another: in `D O C A T G`, feeding CAT brings DOG together. The
obvious word may strand a few hungry letters, and when a word appears twice, it can matter which one
leaves. Rings grow from two words at level 1 to six at level 8.

## Playing

    stet build
    tmp/main                        # go on with your journey
    tmp/main --save ann             # keep another player's journey in the file ann
    tmp/main --level 6 --seed 42    # practice further on, with rings that a friend can play too
    tmp/main --ring docatg          # practice on a ring of your own

It needs a UTF-8 terminal of at least 64 columns by 24 rows. If the terminal is set to send Enter as
CR and then LF, each press counts as two.

| Key | What it does |
|-|-|
| letters | Spell a word of 3 to 8 letters. The ants that match light up. |
| Backspace, Esc | Erase a letter, or the whole word |
| Enter or Space | Feed the word. After a win, go on to the next level. |
| Tab or the arrows | Choose between the copies of a word that appears twice |
| ? | Mark where a good word begins, and again to spell it. At a dead end, say how far to undo. |
| Ctrl-U | Undo a word |
| Ctrl-R | Restart the ring, by undoing every word |
| Ctrl-N | Deal a new ring |
| Ctrl-P | List the levels and their stars. The arrows choose, Enter plays and Esc goes back. |
| Ctrl-Q or Ctrl-C | Quit |

Puzzles are built from src/words/familiar.txt, and the words in src/words/other.txt are accepted
too. Together they have about 36,000 words, counting plurals and verb endings. They aren't a whole
dictionary, so a rare word may be missing. Slurs and swear words are left out on purpose.

No ring is dealt with a slur, a swear word or an explicit word reading clockwise on it, even inside
a harmless word. That covers the ring as it's dealt. Letters that meet after a word leaves may still
spell one, and so may a ring that's given by `--ring`, or one that an earlier version saved.

## Your own ring

`--ring LETTERS` starts on a ring that a friend has sent you, or that you've made up. Give 3 to 30
of the letters A to Z, in either case. They stand clockwise, with the first at the top. To make a
ring from spelling words, run them together, or tuck one inside another:

    tmp/main --ring rabecauseinbow    # BECAUSE, inside RAINBOW

- The days of the week, most months and words of over 8 letters aren't listed, so they can't be fed.
- It plays like any other ring, with the same words, and starts out worth 3 stars.
- It's practice, so it leaves your journey alone.
- It takes the place of the first ring of level 1, or of the level that `--level` names. Every later
  ring is as it would have been, and `--seed` chooses those as usual.
- If the letters aren't allowed, or can't all be fed with words that the game knows, it says why and
  exits with 2.

## Stars

A ring starts out worth 3 stars. It's worth at most 2 once you've undone a word, or ? has marked an
ant or reported a dead end, and 1 once ? has spelled a word. A win earns the ring's worth and opens
the next level, and each level keeps its best. Going back to a level deals its next ring, and not
one that you've been shown.

## Saving

Your journey is in `~/.ants-journey`, or in the file that `--save` names. Each change is saved
before it's shown, so you can stop the game in any way. Only a half-typed word, a message and the
open list are lost. To start again from level 1, remove the file. The empty file beside it, whose
name ends in `.lock`, is how a running game keeps others out, and it does no harm afterward.

- `--level`, `--seed` or `--ring` is practice, which reads and writes no journey, and can't go with
  `--save`.
- If the file can't be read or created, is damaged or is in use, the game says why, leaves it alone
  and exits with 1.
- If the path has symbolic links in it, the game keeps to the file that they led to when it started,
  even if that wasn't there yet. A second game is kept out, whichever of them it comes by.
- If the saved ring no longer fits the word list, you keep your stars and get the level's next ring.
- If a save fails, you can play on, and the screen says "Not saved" until a later change is saved.
- If the file no longer holds what this game last read or saved, as when a backup is copied over it,
  the game leaves it alone and says "Not saved". Start it again to go on from what's in the file. A
  file that has only been removed is made again.
- The game checks the file just before it replaces it, so a change that another program makes at the
  very moment of a save can be missed and overwritten. Quit before you restore a backup.

## What's proved

These follow the numbered rules in NOTES.md. They hold whatever you do in one running game. Which
key does what, what's drawn and what reaches the disk are only tested, unless a rule says more.

1. Every ring that you start on, whether it's dealt or your own, has ants and can be emptied with
   words from the lists. A dealt one has at most 30 ants, as long as no familiar word has more than
   five letters, which a test checks.
2. Feeding a word removes just its ants, and the rest keep their order and their letters. Typing,
   choosing a copy and asking for a hint move no ant.
3. Enter feeds a listed word that reads clockwise, if it appears once or a copy is selected. It
   never feeds anything else. Splitting the lists' text into words is only tested.
4. While a word appears twice and neither is selected, Enter feeds nothing and offers a copy: the
   hinted one, if there is one. Tab goes round all the copies. When you feed the selected copy,
   exactly the ants that are marked as selected leave.
5. Undoing a word restores the ring and its history exactly, and undoing them all, or restarting,
   gives the ring that you started on.
6. If the ring can still be emptied, a hint gives a word that keeps it so. The hint lasts until the
   ring changes, and asking again selects the same word. At a dead end, a hint gives the fewest
   words to undo to get out. You're only told that you're stuck when you are.
7. The prompt says "Every ant is fed!" when no ant is left on the ring, and only then. Ants only
   leave in listed words. Unless it's chosen from the list, a new ring is one level higher after a
   win, and otherwise on the same level.
8. This one is only tested. See below.
9. The saved form of a journey loses nothing. With the same word list, it gives back your level,
   ring, fed words, hint, stars and place in each level's series of rings. The game never saves
   until it has taken a lock, and has read the file or found it missing. That the lock keeps a
   second game from overwriting your journey is only tested.
10. A ring starts at 3 stars and never regains one. Only undoing, restarting and hints cost any, by
    the amounts under Stars. The game never lowers a level's best, even when it replaces a saved
    ring. A win counts toward its own level's best alone, and opens just the next level. Each level
    deals from its own series of rings, in order, and never goes back in it.
11. With `--ring`, the game only ever starts on exactly the letters that were given, in their order,
    whatever their case. It only finds that they can't be emptied when that's true. Reading the
    command line is only tested.
12. With `--ring`, `--level` or `--seed`, the game reads, writes and locks no file.
13. Each save reads the file first, and only goes on if it's missing or is one that the game
    remembers as its own. That it remembers just what it last read or saved, that it keeps to one
    file and that it says "Not saved" are only tested.
14. No ring is dealt on which a word from src/rude.stet reads clockwise, from any ant. That's checked
    for each ring, and another is dealt if it fails. That a clean one is soon found is only tested,
    and so is splitting that file's lists into words. A word that isn't named there would be missed.

Feeding a word, undoing one and finding a hint can't crash the game, unless the hint's search runs
out of stack. That search always ends, and goes one call deeper for each word. That dealing a ring,
drawing and saving don't crash is only tested.

## What's only tested

- Which key runs which command, and what's drawn: the ants and their marks, the messages with their
  numbers, the score, the stars and the list with its total. After each key, tests compare the
  screen with a plain model of the game, src/model.tests.
- That each change is saved before it's shown, or the screen says "Not saved", and that a second
  game is kept out. src/sittings.tests kills games, cuts their power and fails their disk. It also
  runs several at once, while links are switched, and journeys and lock files are replaced or
  removed.
- That a damaged file is noticed, which relies on a checksum, and that a ring is replaced when a
  word has gone.
- That `--ring` takes just 3 to 30 letters, can't go with `--save`, and says why in one line when it
  refuses. That a good ring does start, at the level asked for and with its first letter at the top,
  and that the seed's usual rings follow it.
- That Ctrl-N deals a different ring, that a seed gives a level the same rings however it's reached,
  and that games without a seed differ. Two rings in a series could still be alike by chance.
- The choice of rings. A level is the best of 300 tries, so its decoy or repeated word is very
  likely but not certain, and so is level 1's lack of traps.
- That the order of two copies says little about which is safe. The first was safe in 54% of 3,000
  rings.
- That a hint prefers familiar words.
- Loading the word lists. A test feeds every word in them. That no word is too short or too long is
  also checked each time that the game starts.
- That everyday words are listed. src/everyday.tests has samples of prose, nouns, verbs and
  compounds.
- Rule 8, that no slur or swear word is accepted or hinted. It's proved that only listed words are.
  A test checks both lists against the rude words in src/rude.stet, with their endings, so it
  would miss one that isn't named there.
- That each ant has its own head and body, on rings of every size and however they're turned.
- The arrow, scrolling, the animations, small windows, quitting and putting the terminal back.

Nothing checks the colors, or that the listed words are good English.
