# Notes

## Rules that must always hold
1. Every ring that I start on can be emptied completely, whether it's dealt or my own.
2. When a word leaves, only its ants go, and the rest stay in the same order.
3. A word is 3 to 8 letters from the built-in list. Any word that reads clockwise is accepted,
   wherever on the ring it starts, and nothing else is.
4. When my word appears twice, I choose which one leaves.
5. Undo gives me back exactly the ring that I had.
6. A hint never leads me into a dead end, and never says I'm stuck when I'm not.
7. I win when every ant is fed, and not before.
8. The game never accepts or suggests a slur or a swear word, and deals no ring that has on it a
   word that src/rude.stet names. A rude word is refused like any unknown word, and a harmless word
   that contains one, such as SCRAP, counts.
9. However the game is stopped, I get back the journey that I last saw, unless it said "Not saved".
   It never overwrites a journey other than the one that it last read or saved.
10. A ring never regains a star, and a level's best never falls.
11. With --ring, I play exactly the letters that I gave, in my order, and my journey isn't touched.

## Other rules

### Words
- A word is out if it's well known as a slur or a swear word, even if it has a harmless sense too,
  as HELL and WELSH do. Plain insults (IDIOT), mild words (DARN) and words that are nearly always
  harmless (SPADE) are in. Explicit sexual words are out, and milder ones (SEX) are in. So are
  ERECTION, BONDAGE, STRIPPER, SOD and HUN.
- The list's few abbreviations and oddities, such as TEL, SRI and ESES, are accepted and hinted.
- A word that's refused is cleared, and the screen says why.
- The game only repeats a rude word on a ring if I type it. When it refuses the letters for --ring,
  it doesn't repeat them.

### Rings and levels
- Level 1 avoids traps, from the first word to the last. Every third level looks for a word that
  appears twice and is safe in only one place, and the others look for a long word that strands
  ants.
- A ring that would be dealt with a word from src/rude.stet, in any form that English has, gives its
  place in the series to another ring for that level.
- Ctrl-N, the list and Enter after a win all deal that level's next ring. A ring that comes again by
  chance is dealt, and is worth 3 stars.
- Dealing a ring can't be undone, so once I've left my own ring for another, no key brings it back.
- In practice, every level up to the first one played is open.

### Hints
- The game doesn't point out a dead end until I ask for a hint, or no word is left.
- A hint prefers a way out whose words are all familiar, and not just its first.

### Keys
- Ctrl-U and Ctrl-R also erase the typed word.
- In the list of levels, Up and Left go to a lower level, Down and Right to a higher one, and they
  stop at the ends. Space and Tab are the ring's keys, so they do nothing there.
- Enter on the present level returns to its ring just as Esc does, unless that ring is won. Any
  other choice gives the ring up.
- Tab and the arrows offer the hinted copy of a word first, as Enter does.
- Ctrl-H counts as Backspace, Ctrl-J as Enter, and Alt with a letter as Esc and then that letter,
  since terminals may send them alike.
- If Ctrl-N is held down, every repeat deals a ring, and later keys wait their turn.
- Text that the terminal marks as pasted is ignored.
- The keys still work in a window that's too small to show the ring.

### Saving
- A word that ? has spelled counts as half typed, so at the next sitting only its first ant is
  marked.
- An empty file counts as damaged. A journey is also refused if the lock file beside it can't be
  made, as in a read-only folder.
- A saved ring no longer fits the word list if a fed or hinted word isn't listed, or if the dealt
  ring can't be emptied.
- A saved hint whose word is still listed, but would now strand ants, is dropped. Its ring and that
  ring's worth are kept.
- Typing and quitting aren't changes, so they don't try a failed save again.
- A file counts as unchanged if it has the same bytes, even if it was replaced or put back. If it, or
  a folder above it, is swapped for a link during a game, the game says "Not saved".
- If the lock file is removed, a second game can start. The first of them to save keeps the journey,
  and the other says "Not saved".
