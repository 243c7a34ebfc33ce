# Reviews

## 2027-01-07, of commit 7975d20
I read the code and its claims, and played the built program on a real terminal.

### Bugs
Both need two of my levels with the same puzzle and the same title. That's what the workshop makes if I add a forgiving copy of a strict level and don't retitle it. The game wrote this file, after I built the three levels, won 16 in par and won 17 in four rubs. It opens with no mark on 15, a star on 16 and a tick on 17.

    open 17 4d72268888e5fea4 "First Hop"
    won 16 in 2 4d72268888e5fea4 "First Hop"
    won 17 in 4 4d72268888e5fea4 "First Hop"

    level "First Hop"
    row .....
    row .....
    row .....
    cloths silk
    frog A at 2 2 charge 0
    pad A at 4 2

    level "First Hop"
    row .....
    row .....
    row .....
    cloths wool silk
    frog A at 2 2 charge 0
    pad A at 5 2
    rubs 2

    level "First Hop"
    row .....
    row .....
    row .....
    cloths wool silk
    frog A at 2 2 charge 0
    pad A at 5 2
    rubs 6

1. **Renaming one twin in the file loses a win for good.**
   - Input: with the game closed, change the heading of the level with `rubs 2` to `level "Strict"`. Start the game and press `n`.
   - Right answer: 16 has its star and 17 its tick. README.md says that I can rename levels and keep their stars, and rule 11 says that nothing saved is lost. NOTES.md gives a win to the other twin if a hand edit "removes or changes" one, but this puzzle hasn't changed, and both levels are still there.
   - What it did: 16 has no mark, and 17 has the star, with no warning. After `n` the only win in the file is `won 17 in 2`, and putting the title back doesn't bring back the other.
2. **Taking another level out of the file, or reordering, swaps the twins' wins.**
   - Input: with the game closed, cut out the first level, which is a different puzzle, and start the game.
   - Right answer: the level with two rubs, now 15, has its star, and the one with six has its tick. Neither twin was touched, NOTES.md says that each has its own best win, and README.md says that levels can be reordered and keep their stars.
   - What it did: the level with two rubs has the tick, and the one with six has the star. The next save writes `won 15 in 4` and `won 16 in 2`. If only the strict twin had been won, its star goes to the one that was never played. Exchanging the two twins in the file also leaves each with the other's mark.

### For the owner to decide
README.md or NOTES.md names each of these gaps. I tried them, and they could hurt a player.
- **A level that's kept after the file was edited is lost.** I pasted a level during a game, and then won a star and kept a draft. The warning stays on the screen, but the workshop accepts the draft as usual, and `q` quits without asking, though it asks about a single unkept edit. It prints "not saved" and exits 0. Should it ask first, or offer a way to rescue the level?
- **Whoever holds the lock's name in /tmp can keep me out.** While another process had that folder locked, the game exited 1 with "another game is using it". With a plain file in the folder's place, saves failed with "Saving to the file failed: it isn't a folder", which doesn't say where the trouble is. I did both as the same user.
- **A game that doesn't share the lock gets onto the file.** I couldn't try another /tmp, so I removed the lock's folder during a game. A second game then opened. Neither wrote over the other, but the one that saved second was told that the file had been edited, and saved nothing.

### What else I tried, and found nothing wrong in
- Rubs: 2 and 6, a rub too many, a kill just after a win, a setting below the par, and sixteen odd `rubs` lines.
- The file: cut short at every byte, huge numbers, 100,000 wins, twelve and thirteen levels, a hard link, chains of symbolic links, dangling and looping ones, odd and 255-byte names, several forms of HOME, and a missing folder. A second game was refused wherever README.md says so, and no refused file was changed.
- Titles with quotes, only spaces, wide, joined and invisible characters, each read back after a new start. Pasting into the title and the workshop.
- Enter 0, 0.3 and 0.8 s after the hopping ended, and input or output that isn't a terminal.
- About 25,000 random keys, with resizing. Nothing panicked, and each file read back as it was written.
- A search for slow hints on levels with six rubs, by a separate model of the rules. The slowest took about 0.3 s in the program, and its answers agreed with the model's on the six that I replayed.

## 2027-01-07, again, of commit 1a3f8cf
I played the built program on a real terminal, looking where the review above didn't. The code is the same, so that review's bugs and questions still stand.

### Bugs
All three are small.

1. **A second game gets onto a file that's in use, once a link has been put in or taken out.**
   - Input: start a game on `game`, and press `n` and `p`, so that it's saved. While it runs, do `mv game kept && ln -s kept game`, as a manager of dotfiles would. Start a second game on `game`, and press `n` there. Then win level 1 in the first game, and quit it.
   - Right answer: the second game exits 1, as it did before the move. README.md says that it does "by whatever path or symbolic link it names the file". Both games name it by the same path, and share /tmp.
   - What it did: the second game opened and saved. The first then said that the file had been edited, and its star was never saved. Neither wrote over the other.
   - It also opens the other way round: start on `game` when that's a link, press `n`, edit it with `sed -i '$G' game`, which puts a file in the link's place, and start a second game on `game`.
2. **A pasted level with a damaged heading is blamed on the sound level before it.**
   - Input: with a missing file, press `e`, Enter and `q`, which keeps a copy of level 1. Paste README.md's "Over the Foil" at the end, with its first letter missed by the selection, or with `Level` for `level`. Its heading is line 10. Start the game.
   - Right answer: it exits 1 and gives line 10, since README.md says that it "says why, with the line". With `Level` in a file of its own, the same level is rightly refused at its heading.
   - What it did: it exits 1 with "line 4: A table is from 3 by 3 to 7 by 5." Line 4 is the first row of my own level, which the game wrote, and which is 5 by 3. The file is untouched, but I'm sent to mend the wrong level for a fault that it doesn't have.
   - A friend's file that begins with a byte-order mark gets the same message when it's appended to mine, though it opens by itself and shows nothing wrong.
3. **The page of rules can hide the question about quitting, and then `y` loses the draft.**
   - Input: press `e`, `f` and `?`. Shrink the window to 60 by 20, press `q`, and enlarge it to 80 by 24 without answering. Press `y`.
   - Right answer: either the question stays on the screen, as it does over the workshop, or the key only closes the page. NOTES.md says that every key closes the page of rules and does nothing else.
   - What it did: the screen showed only the rules and "Press any key to go back.", and `y` ended the program and lost the edit. Space in place of `y` left the page open.

### What else I tried, and found nothing wrong in
- About 1,250 random levels, pasted and won from the keyboard, against a separate model of the rules that tries every move. The par, the rubs, each preview's hops and total, the ghosts of the frogs that hop, and the star after a kill all agreed. So did 95 more that can't be won in four rubs.
- About 500 of those were won in a build of commit 0aca895, from before rubs could be set. Today's program opened each file with the same par, rubs and star, and saved the same bytes.
- A copy of each built-in level, won by its hints. A thirteenth level, replacing when there are twelve, and deleting them all.
- Four signals, closing the terminal with and without SIGHUP ignored, Ctrl-Z in a title and in the hopping, and 120 kills while saving, which left no damage and no stray file.
- A limit on the file's size, the file's permissions after a save, two games on different files in one folder, and renaming the folder during a game.
- `--`, `-`, an empty FILE and a name that isn't UTF-8. The same level twice, a whole file twice, UTF-16, and text that mail has quoted or given curly quotes.
- NO_COLOR, a dumb terminal, windows from 0 by 0 to 500 by 200, shrinking the window during the hopping, a title or the question about deleting, and editing keys in the title.
