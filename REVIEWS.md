# Reviews

The bugs in the two reviews of 2027-01-07 have been fixed, and the owner has settled their questions.

## 2027-01-07, at 3940c6b

### Bug: a journey that's started through a link lets a second game in, and stars are lost
1. In an empty folder, run `ln -s real ann`, so that `ann` leads to a file that isn't there yet.
2. Start `tmp/main --save ann`, and leave it running.
3. In another terminal, start `tmp/main --save ann` again, or `tmp/main --save real`.
4. In the first game, win level 1 with hints and press Enter. Ctrl-P shows "Total: 1 star". Quit.
5. In the second game, press ? and quit. Start `tmp/main --save ann` once more.

**Right:** at step 3 the second game says "another game is using it" and exits with 1, as README.md
says under Saving, and as it does if `real` was there before step 2. The star and level 2 stay, by
rules 9 and 10 in NOTES.md.

**Seen:** both games play. After step 5 the journey is back on level 1, with "Total: 0 stars".
Neither game said "Not saved".

It happens with no options too, if `~/.ants-journey` is a link into another folder: on the first
game, and again whenever the linked file has been removed to start from level 1.

### For the owner to decide
- **Files that change during a game.** If the `.lock` file is removed, a second game starts, and the
  last to save wipes out the other's stars. If a backup is copied over the journey, the running
  game's next change overwrites it. Neither gives a warning. Should the game notice?
- **Spelling words that the game doesn't know.** Days, most months and words of over 8 letters
  aren't listed. `--ring catdogbeautiful` is refused without naming the word, as NOTES.md asks
  about. But `--ring sunday` and `--ring butterfly` start, since shorter words empty them, and the
  child who spells the word correctly gets "The ants don't know SUNDAY." Is that all right?
- **Words near rule 8's line.** ERECTION, BONDAGE, STRIPPER, SOD and HUN are listed, and ?? spells
  each on a ring of just that word. Each has a harmless sense, and none is used to build rings.
  Should they stay in a game for children?

### What I tried
All of it was in the built game, on a terminal, and nothing else went wrong.
- About 140 random rings for `--ring`, with 1,200 moves, against a separate model of the rules:
  which rings start, their letters, repeated words, hints, dead ends, undo, restart and stars.
- The limits of each option, odd letters and file names, pasted text, a 3,000-letter word, tiny and
  huge windows, and a journey of 40 levels.
- Journeys that were empty, cut short, doubled or changed in one bit. Two games on one file, by
  several kinds of link. Kills, a closed terminal, saves that fail, and `--ring` beside a journey.
- A search for slow rings. The worst, `aretabsqmodespartskinapeplatet`, is refused in 0.3 s. Dealing
  takes about 0.08 s at level 9.
- Reading the listed words of 3 and 4 letters, and searching the longer ones for rude words.

I didn't try file permissions, or a real power cut.

## 2027-01-07, a second review, at 1ebe2e0

The bug above is still there. This one is different, since both journeys exist from the start.

### Bug: if a link is switched to another journey during a game, that journey is overwritten
1. In an empty folder, start `tmp/main --save ann` and quit. With `tmp/main --save bob`, win three
   levels with hints, pressing Enter after each, and quit. Bob is on level 4, with 3 stars.
2. Run `ln -s ann me`. Start `tmp/main --save me`, which is Ann's game, and leave it running.
3. In another terminal, switch players with `ln -sfn bob me`, and start `tmp/main --save me`. It
   shows Bob's level 4. Leave it running.
4. In Ann's game, win level 1 with hints and press Enter. Quit both games.
5. Start `tmp/main --save bob`, and then `tmp/main --save ann`.

**Right:** Bob is on level 4 with 3 stars, since README.md says that a running game keeps others out
of its journey, and by rules 9 and 10 in NOTES.md. Ann is on level 2 with 1 star, or else her game
said "Not saved".

**Seen:** `bob` holds Ann's journey, on level 2 with "Total: 1 star", and Bob's own is gone. `ann`
is still on level 1, with 0 stars. Neither game said "Not saved".

It's the same if Bob's game is never started in step 3, or if the link is to a folder, as in
`--save me/journey`. With no options and `~/.ants-journey` as the link, one ? was enough to do it.

### For the owner to decide
- **Dealt rings that spell a slur or a swear word.** NOTES.md allows this, but it's in plain sight,
  and the game tells a child to type what reads clockwise. `--level 2 --seed 1331` reads SHIT from
  the top, `--level 9 --seed 949` reads WHORE, and `--level 4 --seed 443` has COON. Each is refused
  if it's typed. Of 13,500 dealt rings, 744 had a word from src/rude.tests, about 1 in 18, though
  that counts those inside harmless words such as GRASS. Should the game pass over such rings?
- **A terminal that sends Enter as CR and then LF.** Each press counts as two, since Ctrl-J is
  Enter. On `--ring catcat`, CAT and one such press feeds the first copy with no chance to choose,
  which rule 4 promises. A winning word goes straight on to the next level. Few terminals are set
  that way, and I sent the bytes myself. Should the pair count as one press?
- **Holding Ctrl-N down at levels 8 and 9.** After 3 s of it, at 30 repeats a second, rings go on
  being dealt for over 2 s more, and other keys wait. Is that all right?

### What I tried
Nothing else went wrong. It was all in the built game, on a terminal, unless a line says otherwise.
- Errors forced into the calls that read, lock, write, sync and rename the journey, including denied
  access and a full disk. A file's mode after a save. A journey or its folder renamed during a game.
- Journeys named `ann` and `ann.lock` side by side, names of 240 to 251 letters or not in UTF-8, and
  a HOME that's empty, relative, missing or a link.
- A journey from the first build that saved one, f99b59a, and 16 journeys opened by a build that
  lacked half of the familiar words.
- Ctrl-Z with `fg`, `bg`, `kill` and a resize, and a second game while the first is suspended.
  Other kinds of terminal, NO_COLOR, closed or redirected streams, and keypad and function keys.
- The first ring of levels 1 to 9 for 1,500 seeds, from a caller of the dealing code, against a
  separate solver. All could be emptied, level 1 had no trap, and the rest had their decoy or twins.
- Reading the listed words of 5 to 8 letters, apart from regular endings. I saw no slur or swear
  word.

I didn't try a real power cut, a network disk, or two users who share a journey. Denied access was
only forced, and didn't come from real permissions.
