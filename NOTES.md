# Notes

## Rules that must always hold
1. Charge never appears or vanishes, except when I rub the rod or something is grounded on the tray, and I can account for all of it from the screen. A turn's total is the total of the turn before, less what was wiped off the rod, plus the cloth's charge, less what was grounded.
2. Whatever touches gets an equal share, and any remainder stays with the frog that landed.
3. Only frogs in line with the rod hop: away if their charge is like the rod's, and closer if it's opposite or they have none.
4. No frog falls off the table, or lands on another frog or the rod.
5. The preview shows every hop and the total, on any level at 80 by 24, and what it shows is what happens.
6. I never get more rubs than the level allows. A level with a number of rubs set gives me just that many, today and when I next start the game.
7. I win just when every frog is on its own pad.
8. Every level that I can open, built or pasted, can be won within its rubs, in its par and no sooner.
9. An Enter that I meant as a skip, if it's no more than half a second late, never spends a rub or leaves the level.
10. A star or tick stays with the puzzle that earned it, whatever I add, replace, delete or paste. Renaming or reordering my levels by hand never loses one.
11. Nothing that was saved is lost, unless I delete or replace it. That goes for a file from an earlier version too, which opens with the same levels, rubs, stars and ticks.
12. The built-in levels never change.
13. `q` never loses a level, a win or an edit without asking, and a key never answers a question that I can't see.
14. Damage in a level that's pasted at the end of a sound file is reported at one of the pasted lines. The exception is a paste that has lost its heading and its cloths, and has only lines that would fit the level above, such as a frog, a pad or `rubs`. That's just what a hand edit of that level would make, so it's read as one, and if the level is then refused, its heading is given.

## Other rules

### Play
- Each hop goes by the charges at that moment. Frogs don't shield each other from the rod, and don't push or pull each other.
- Things touch only side by side, never diagonally. A frog beside foil or the tray doesn't touch it.
- Shares round toward zero, so -3 between two frogs is -1 each, and another -1 for the one that landed.
- Only where the frogs are at the end of a turn counts toward a win, and their charges don't.
- Undo and hints are free and unlimited, and neither costs the star.
- Every level is open from the start, and changing level restarts it.

### The screen and the keys
- A frog has a ghost only if it hops or ends the turn with another charge.
- The panel says nothing about wiping if the rod was left with 0, on a level's first rub, or for a move that would be refused. After undo it goes by the turn that is now the last.
- On a terminal with only 16 colors the table is plain black, so the rod's row and column aren't lit.
- Any key but Enter and Space skips the hopping, or ends the half second after it, and does its usual job at once. Enter and Space don't lengthen that wait, and there's none after hopping that a key skipped.
- Every key closes the page of rules and does nothing else, except that Ctrl-C ends the program, and Ctrl-Z suspends it and leaves the page open.
- Alt with a key is two keys, Esc and then that key. So Alt-u closes the page of rules and then undoes, and Alt-Enter ends the hopping or its wait and then acts as Enter.
- Only y answers yes to a question, and only r or a chooses between replacing and adding. Any other key goes back, and does nothing else.
- One question covers all that quitting would lose. On the page of rules and in a title, q is an ordinary key.
- In a window smaller than 80 by 24 the game waits, and only q works. It asks as usual, and asking closes the page of rules. If the window is too small for the whole question, no key answers it until the window is enlarged, but Ctrl-C still works.

### The workshop
- Only the arrows move the cursor, and a frog can't be put on another's square.
- A new frog has no charge, and one that's moved keeps its own. A key that changes nothing isn't an edit to undo.
- A new title is typed from scratch, and Esc there keeps the old one without asking.
- A title's characters are counted as Unicode code points. Spaces count, and control characters and marks that change the direction of text aren't printable.
- A number of rubs that's set stays set, even if it happens to be par plus one.
- A refusal gives the first kind of fault that the draft has, and names every frog that has it. Frogs side by side are accepted if one is on glass, since they don't touch.
- A draft has edits to lose if it differs from the level that it was copied from.
- Deleting a level opens the one that moves up into its place, or the one before it if it was the last.

### Wins and the file
- The order of a level's cloths is no part of its puzzle.
- Twins don't share a star, so a copy of a level that has one starts without. But if a hand edit removes a twin, or changes its puzzle, its win goes to another: to one with no win if there is one, and otherwise to the most alike, which keeps the better of the two.
- A level keeps its tick if it's given fewer rubs than the tick took (rule 10).
- A file is damaged if it says twice which level is open, or has a win in fewer rubs than the par, in more than a built-in level allows, or in more than six.
- A file that doesn't say which level I'm on opens on the first of mine, or on level 1 if I have none. If the level that I was on has been taken out by hand, it opens a twin if one is left, or else the level with that number, or else the last.
- A file in a folder that's missing or can't be written still opens, and its saves fail. A file in a missing folder can't be marked as in use.
- Saves fail if the lock can't be made in /tmp. Another user of the computer could take the lock first, as `stet check` warns, and so keep me out or make my saves fail.
- While saves are failing, the message takes the place of the level's tip. After an edit to the file, it says that nothing more will be saved until I quit and start the game again. Saving does go on if the edit is taken back exactly, or the file is deleted.
- A level is unsaved if the game's last save has no level just like it, in title and rubs too, or has fewer of them. So a level that I replaced is printed in its new form, and pasting it back adds it beside the old one. Wins aren't printed.
- A level that was saved, and that I then cut or wrote over in an editor during the game, counts as deleted by me (rule 11), so `q` doesn't ask about it.
