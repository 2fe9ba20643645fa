# Notes

## Open questions
- Where does "any like them" end? Like CHINK and ASS, a word is out if it's well known as a slur or
  a swear word, even if it has a harmless sense too. So HELL, PRICK, SHAG, HORNY, GIMP, POOF, QUEER
  and WELSH are out. Plain insults (IDIOT, MORON), mild words (DARN, BUTT) and words that are nearly
  always harmless (SPADE, PANSY, PRICKED) are in. To move the line, change src/rude.tests and the
  list together.
- An adult knows the explicit sexual words, such as ORGY, but a hint could spell one for a child.
  So they're left out, while milder ones, such as SEX and SPERM, are in. Is that right?
- Letters from harmless words can still spell a rude one on a ring, by chance or as SCRAP does. The
  game never points to it, and only repeats it if it's typed. Should such rings not be dealt?
- The list has a few abbreviations and oddities, such as TEL, SRI and ESES, which a hint may spell.
  They stay because no harmless word that was accepted may be dropped. Should they go?

## Rules that must always hold
1. Every ring that I'm dealt can be emptied completely.
2. When a word leaves, only its ants go, and the rest stay in the same order.
3. A word is 3 to 8 letters from the built-in list. Any word that reads clockwise is accepted,
   wherever on the ring it starts, and nothing else is.
4. When my word appears twice, I choose which one leaves.
5. Undo gives me back exactly the ring that I had.
6. A hint never leads me into a dead end, and never says I'm stuck when I'm not.
7. I win when every ant is fed, and not before.
8. The game never accepts or suggests a slur or a swear word. It's refused like any unknown word,
   and no hint or dealt ring relies on one. Harmless words that contain one, such as SCRAP, count.

## Other rules
- A word that's refused is cleared, and the screen says why.
- Level 1 avoids traps, from the first word to the last. Every third level looks for a word that
  appears twice and is safe in only one place, and the others look for a long word that strands
  ants.
- Ctrl-N stays on the same level unless the ring was won, and can't be undone.
- With one seed, each level has its own series of rings, however it's reached. Ctrl-N moves along
  that series, and changes no other level's.
- Hints and undo cost nothing. A hint prefers a way out that uses only familiar words.
- The game doesn't point out a dead end until the player asks for a hint, or no word is left.
- A hint lasts until the ring changes.
- Of two copies of a word, the one that Enter, Tab or an arrow offers first is the hinted one, if
  there is one. Otherwise the first is the safe one about half the time.
- Ctrl-H counts as Backspace, Ctrl-J as Enter, and Alt with a letter as Esc and then that letter,
  since terminals may send them alike.
- Text that the terminal marks as pasted is ignored.
- The keys still work in a window that's too small to show the ring.
