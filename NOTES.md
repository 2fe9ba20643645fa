# Notes

## Rules that must always hold
1. Every ring that I start on can be emptied completely, whether it's dealt or my own.
2. When a word leaves, only its ants go, and the rest stay in the same order.
3. A word is 3 to 8 letters from the built-in list. Any word that reads clockwise is accepted,
   wherever on the ring it starts, and nothing else is.
4. When my word appears twice, I choose which one leaves.
5. Undo gives me back exactly the ring that I had.
6. A hint never leads me into a dead end, and never says I'm stuck when I'm not.
7. I win when every ant is fed, and not before.
8. The game never accepts or suggests a slur or a swear word. It's refused like any unknown word,
   and no hint or dealt ring relies on one. Harmless words that contain one, such as SCRAP, count.
9. However the game is stopped, I get back the journey that I last saw, unless it said "Not saved".
10. A ring never regains a star, and a level's best never falls.
11. With --ring, the ring that I play has exactly the letters that I gave, in my order.
12. Playing my own ring never touches my journey.
13. My game never overwrites a journey other than the one that it last read or saved, and says "Not
    saved" whenever my change isn't kept.
14. No ring is dealt to me with a slur or a swear word on it, and every one can still be emptied.

## Other rules
- A word is out if it's well known as a slur or a swear word, even if it has a harmless sense too,
  as HELL and WELSH do. Plain insults (IDIOT), mild words (DARN) and words that are nearly always
  harmless (SPADE) are in. Explicit sexual words are out, and milder ones (SEX) are in. So are
  ERECTION, BONDAGE, STRIPPER, SOD and HUN.
- A ring that would be dealt with a word that's out, in any form that English has, gives its place
  in the series to another ring for that level. No other ring changes.
- If a ring does spell a rude word, as my own may, the game only repeats it if it's typed.
- The list's few abbreviations and oddities, such as TEL, SRI and ESES, are accepted and hinted.
- A word that's refused is cleared, and the screen says why.
- Level 1 avoids traps, from the first word to the last. Every third level looks for a word that
  appears twice and is safe in only one place, and the others look for a long word that strands
  ants.
- Ctrl-N stays on the same level unless the ring was won, and can't be undone.
- With one seed, each level has its own series of rings, however it's reached. Ctrl-N, the list and
  Enter after a win all deal that level's next ring, and change no other level's series. A ring that
  comes again by chance is dealt, and is worth 3 stars.
- Once I've left my own ring for another, no key brings it back.
- Letters for --ring that can't be emptied are refused, with exit code 2. Letters that it refuses
  aren't repeated in the message.
- A ring starts out worth 3 stars. It's worth at most 2 once a word has been undone, or ? has marked
  an ant or reported a dead end, and 1 once ? has spelled a word. Nothing else costs a star, not
  even being told that no words are left.
- Ctrl-R undoes every word at once, at the cost of an undo. Like Ctrl-U, it erases the typed word.
- A win earns the ring's worth and opens the next level. Undoing the win takes back neither.
- In the list of levels, Up and Left go to a lower level, Down and Right to a higher one, and they
  stop at the ends. Space and Tab are the ring's keys, so they do nothing there.
- Enter on the present level returns to its ring just as Esc does, unless that ring is won. Any
  other choice gives the ring up.
- Without --level, --seed or --ring, each change to the journey is saved before it's shown. With any
  of them, nothing is read or written, and every level up to the first one played is open.
- A word that ? has spelled counts as half typed, so after a restart only its first ant is marked.
- A journey that can't be read or created, is damaged or is in use is left alone, and the game exits
  with 1. An empty file counts as damaged. It's the same if the lock file beside it can't be made,
  as in a read-only folder.
- A saved ring is replaced by its level's next one if a fed or hinted word is no longer listed, or
  if the dealt ring can no longer be emptied. The stars stay.
- A saved hint whose word is still listed, but would now strand ants, is dropped. Its ring and that
  ring's worth are kept.
- After a save fails, "Not saved" shows on every screen until a later change is saved. Typing and
  quitting aren't changes, so they don't try again.
- A file counts as unchanged if it has the same bytes, even if it was replaced or put back. If it, or
  a folder above it, is swapped for a link during a game, the game says "Not saved".
- If the lock file is removed, a second game can start. The first of them to save keeps the journey,
  and the other says "Not saved".
- A hint prefers a way out that uses only familiar words.
- The game doesn't point out a dead end until the player asks for a hint, or no word is left.
- A hint lasts until the ring changes.
- Of two copies of a word, the one that Enter, Tab or an arrow offers first is the hinted one, if
  there is one. Otherwise the first is the safe one about half the time.
- Ctrl-H counts as Backspace, Ctrl-J as Enter, and Alt with a letter as Esc and then that letter,
  since terminals may send them alike.
- If Ctrl-N is held down, every repeat deals a ring, and later keys wait their turn.
- Text that the terminal marks as pasted is ignored.
- The keys still work in a window that's too small to show the ring.
