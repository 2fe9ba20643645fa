# Reviews

## 2027-01-07, at 3940c6b

### Bug: a journey that's started through a link lets a second game in, and stars are lost
1. In an empty folder, run `ln -s real ann`, so that `ann` leads to a file that isn't there yet.
2. Start `tmp/main --save ann`, and leave it running.
3. In another terminal, start `tmp/main --save ann` again, or `tmp/main --save real`.
4. In the first game, win level 1 with hints and press Enter. Ctrl-P shows "Total: 1 star". Quit.
5. In the second game, press ? and quit. Start `tmp/main --save ann` once more.

**Right:** at step 3 the second game says "another game is using it" and exits with 1, as README.md
says under Saving, and as it does if `real` was there before step 2. The star and level 2 stay, by
rules 9 and 10 in NOTES.md.

**Seen:** both games play. After step 5 the journey is back on level 1, with "Total: 0 stars".
Neither game said "Not saved".

It happens with no options too, if `~/.ants-journey` is a link into another folder: on the first
game, and again whenever the linked file has been removed to start from level 1.

### For the owner to decide
- **Files that change during a game.** If the `.lock` file is removed, a second game starts, and the
  last to save wipes out the other's stars. If a backup is copied over the journey, the running
  game's next change overwrites it. Neither gives a warning. Should the game notice?
- **Spelling words that the game doesn't know.** Days, most months and words of over 8 letters
  aren't listed. `--ring catdogbeautiful` is refused without naming the word, as NOTES.md asks
  about. But `--ring sunday` and `--ring butterfly` start, since shorter words empty them, and the
  child who spells the word correctly gets "The ants don't know SUNDAY." Is that all right?
- **Words near rule 8's line.** ERECTION, BONDAGE, STRIPPER, SOD and HUN are listed, and ?? spells
  each on a ring of just that word. Each has a harmless sense, and none is used to build rings.
  Should they stay in a game for children?

### What I tried
All of it was in the built game, on a terminal, and nothing else went wrong.
- About 140 random rings for `--ring`, with 1,200 moves, against a separate model of the rules:
  which rings start, their letters, repeated words, hints, dead ends, undo, restart and stars.
- The limits of each option, odd letters and file names, pasted text, a 3,000-letter word, tiny and
  huge windows, and a journey of 40 levels.
- Journeys that were empty, cut short, doubled or changed in one bit. Two games on one file, by
  several kinds of link. Kills, a closed terminal, saves that fail, and `--ring` beside a journey.
- A search for slow rings. The worst, `aretabsqmodespartskinapeplatet`, is refused in 0.3 s. Dealing
  takes about 0.08 s at level 9.
- Reading the listed words of 3 and 4 letters, and searching the longer ones for rude words.

I didn't try file permissions, or a real power cut.
