# Ants Around the Syrup

A word puzzle for the terminal. Lettered ants stand around a drop of syrup. Type a word that reads
clockwise, and those ants leave full while the others close the gap. Feed every ant to win.

The words are tucked inside one another: in `D O C A T G`, feeding CAT brings DOG together. The
obvious word may strand a few hungry letters, and when a word appears twice, it can matter which one
leaves. Rings grow from two words at level 1 to six at level 8.

## Playing

    stet build
    tmp/main
    tmp/main --level 6 --seed 42    # start further on, with rings that a friend can play too

It needs a UTF-8 terminal of at least 64 columns by 24 rows. Nothing is saved.

| Key | What it does |
|-|-|
| letters | Spell a word of 3 to 8 letters. The ants that match light up. |
| Backspace, Esc | Erase a letter, or the whole word |
| Enter or Space | Feed the word. After a win, go on to the next level. |
| Tab or the arrows | Choose between the copies of a word that appears twice |
| ? | Mark where a good word begins, and again to spell it. At a dead end, say how far to undo. |
| Ctrl-U | Undo a word |
| Ctrl-N | Deal a new ring |
| Ctrl-Q or Ctrl-C | Quit |

Puzzles are built from src/words/familiar.txt, and the words in src/words/other.txt are accepted
too. The lists aren't a whole dictionary, and are thinnest above five letters.

## What's proved

- Every ring that's dealt has ants, and can be emptied with words from the lists.
- Feeding a word removes just its ants, and the rest keep their order and their letters.
- Enter feeds a listed word that reads clockwise, if it appears once or a copy is selected. It never
  feeds anything else, and feeds nothing while a word appears twice and neither is selected.
- Undoing a word restores the ring and its history exactly.
- A hinted word always leaves a ring that can be emptied. A hint reports a dead end if the ring can't
  be emptied, and only then.

## What's only tested

The keys, the drawing, winning and going up a level, loading the word lists, and the number of words
that a hint says to undo. So is the choice of rings: a level is the best of 300 tries, so its decoy
or repeated word is very likely but not certain.
