# Notes

## Open questions
- The list lacks many everyday words of six letters or more, such as RESTORE, NOTABLE and SLIGHT.
  Now and then one reads on a ring and is refused, as RESTORE is with `--level 3 --seed 768`. Should
  a full dictionary replace src/words/other.txt? If so, which, and should it leave out rude words?
  Today's list has a few, such as CRAP.

## Rules that must always hold
1. Every ring that I'm dealt can be emptied completely.
2. When a word leaves, only its ants go, and the rest stay in the same order.
3. A word is 3 to 8 letters from the built-in list. Any word that reads clockwise is accepted,
   wherever on the ring it starts, and nothing else is.
4. When my word appears twice, I choose which one leaves.
5. Undo gives me back exactly the ring that I had.
6. A hint never leads me into a dead end, and never says I'm stuck when I'm not.
7. I win when every ant is fed, and not before.

## Other rules
- A word that's refused is cleared, and the screen says why.
- Level 1 avoids traps, from the first word to the last. Every third level looks for a word that
  appears twice and is safe in only one place, and the others look for a long word that strands
  ants.
- Ctrl-N stays on the same level unless the ring was won, and can't be undone.
- With one seed, each level has its own series of rings, however it's reached. Ctrl-N moves along
  that series, and changes no other level's.
- Hints and undo cost nothing. A hint prefers a way out that uses only familiar words.
- The game doesn't point out a dead end until the player asks for a hint, or no word is left.
- A hint lasts until the ring changes.
- Of two copies of a word, the one that Enter, Tab or an arrow offers first is the hinted one, if
  there is one. Otherwise the first is the safe one about half the time.
- Ctrl-H counts as Backspace, Ctrl-J as Enter, and Alt with a letter as Esc and then that letter,
  since terminals may send them alike.
- Text that the terminal marks as pasted is ignored.
- The keys still work in a window that's too small to show the ring.
