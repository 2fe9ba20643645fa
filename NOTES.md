# Notes

## Open questions
- SPEC.md says "any word". The game takes that to mean any word of 3 to 8 letters in its built-in
  list. Two-letter words would mop up most stranded ants, so they don't count. Should they?

## Rules that must always hold
1. Every ring that I'm dealt can be emptied completely.
2. When a word leaves, only its ants go, and the rest stay in the same order.
3. Any word that reads clockwise is accepted, wherever on the ring it starts, and nothing else is.
4. When my word appears twice, I choose which one leaves.
5. Undo gives me back exactly the ring that I had.
6. A hint never leads me into a dead end, and never says I'm stuck when I'm not.
7. I win when every ant is fed, and not before.
