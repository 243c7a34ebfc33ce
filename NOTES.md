# Notes

## Open questions
- **Is a paste of only a level's last few lines "a level" (rule 17)?** It's taken not to be. If a paste has lost its heading and its cloths, and each line that's left would fit the level above, such as another frog, a pad or `rubs`, the file is just what a hand edit of that level would make. So it's read as that, and if the level is then refused, its heading is given.
- **Should q ask about what I took out of the file myself during the game?** It doesn't. What's unsaved is judged by the game's last save, so a level that was saved, and then cut or written over in an editor, counts as deleted by me (rule 11).

## Rules that must always hold
1. Charge never appears or vanishes, except when I rub the rod or something is grounded on the tray.
2. Whatever touches gets an equal share, and any remainder stays with the frog that landed.
3. Only frogs in line with the rod hop: away if their charge is like the rod's, and closer if it's opposite or they have none.
4. No frog falls off the table, or lands on another frog or the rod.
5. The preview shows every hop, and what it shows is what happens.
6. I never get more rubs than the level allows, and I win just when every frog is on its own pad.
7. Every level that I can open, built or pasted, can be won within its rubs, in its par and no sooner, and its preview lists every hop and the total at 80 by 24.
8. I can account for all charge from the screen. A turn's total is the total of the turn before, less what was wiped off the rod, plus the cloth's charge, less what was grounded.
9. An Enter that I meant as a skip, if it's no more than half a second late, never spends a rub or leaves the level.
10. A star or tick stays with the puzzle that earned it, whatever I add, replace, delete or paste.
11. Nothing that was saved is lost, unless I delete or replace it.
12. The built-in levels never change.
13. A level with a number of rubs set gives me just that many, today and when I next start the game.
14. A file from before rubs could be set opens with the same levels, rubs, stars and ticks.
15. `q` never loses a level, a win or an edit without asking, and a key never answers a question that I can't see.
16. Renaming or reordering my levels by hand never loses a win.
17. Damage in a level that's pasted at the end of a sound file is reported at one of the pasted lines.

## Other rules
- Glass insulates. A frog or the rod on a mat touches nothing, not even a frog on the next square, so it keeps its charge.
- A frog that lands beside the rod touches it, and the rod takes a share like a frog.
- A rub is one turn. The cloth decides how many units it gives, from -3 to +3.
- The panel says nothing about wiping if the rod was left with 0, on a level's first rub, or for a move that would be refused. After undo it goes by the turn that is now the last.
- A turn has a beat for each unit of the rub, even if the rod gives some away. In each beat every frog hops at most once, and the earliest letter that can hop goes first. So a blocked frog still hops if its way clears in that beat.
- Each hop goes by the charges at that moment.
- Frogs don't shield each other from the rod, and don't push or pull each other.
- Things touch only side by side, never diagonally. A frog beside foil or the tray doesn't touch it.
- Shares round toward zero, so -3 between two frogs is -1 each, and another -1 for the one that landed.
- Only where the frogs are at the end of a turn counts toward a win, and their charges don't.
- A move that's not allowed, or that would make no frog hop, is refused and costs no rub.
- A frog has a ghost only if it hops or ends the turn with another charge.
- A pad hides the surface under it, so pads are only put on wood.
- On a terminal with only 16 colors the table is plain black, so the rod's row and column aren't lit.
- Undo and hints are free and unlimited, and neither costs the star.
- Every level is open from the start, and changing level restarts it.
- Any key skips the hopping. Enter and Space do only that, and other keys also do their usual job.
- For half a second after the hopping ends by itself, Enter and Space do nothing, and pressing them doesn't lengthen that wait. Any other key does its usual job at once, and ends the wait. There's no wait after hopping that a key skipped.
- Every key closes the page of rules and does nothing else, except that Ctrl-C ends the program, and Ctrl-Z suspends it and leaves the page open.
- Alt with a key is two keys, Esc and then that key. So Alt-u closes the page of rules and then undoes, and Alt-Enter ends the hopping or its wait and then acts as Enter.
- In a window smaller than 80 by 24 the game waits, and only q works. It still asks first if I'd lose edits, a level or a win, and asking closes the page of rules. If the window is too small for the whole question, no key answers it until the window is enlarged, but Ctrl-C still works.
- A puzzle is a level's table, frogs, pads and cloths. The order of the cloths doesn't count, and nor does the number of rubs.
- Two levels with the same puzzle don't share a star. Each has its own best win, so a copy of a level that has a star starts without one. But if a hand edit removes one such twin, or changes its puzzle, its win goes to another, since that puzzle earned it: to one with no win if there is one, and otherwise to the most alike, which keeps the better of the two.
- A level keeps its tick if it's given fewer rubs than the tick took, since the puzzle is the same (rule 10). So the file may hold a win of up to six rubs for any level of mine, whatever it allows now.
- Frogs side by side don't touch at the start if one is on glass, as in play, so the workshop accepts them.
- A level that's set to fewer rubs than its par is refused, in the workshop and in the file (rule 7). The par is still at most four, however many rubs are set.
- A number of rubs that's set stays set, even if it happens to be par plus one.
- A refusal gives the first kind of fault that the draft has, and names every frog that has it.
- A draft has edits to lose if it differs from the level that it was copied from. Ctrl-C doesn't ask.
- Only y answers yes to a question, and only r or a chooses between replacing and adding. Any other key goes back, and does nothing else.
- A new title is typed from scratch, and Esc there keeps the old one without asking.
- In the workshop only the arrows move the cursor, and a frog can't be put on another's square.
- A new frog has no charge, and one that's moved keeps its own. A key that changes nothing isn't an edit to undo.
- A title's characters are counted as Unicode code points. Spaces count, and control characters and marks that change the direction of text aren't printable.
- Deleting a level opens the one that moves up into its place, or the one before it if it was the last.
- A file that doesn't say which level I'm on opens on the first of mine, or on level 1 if I have none. If the level that I was on has been taken out by hand, it opens the one with that number, or else the last.
- A file in a folder that's missing or can't be written still opens, and its saves fail. A file in a missing folder can't be marked as in use. Saves also fail if the lock can't be made in /tmp.
- A second game means one on the same computer. The lock is in /tmp, so a game on another computer or in a container doesn't see it, though neither would write over the other's saves. Another user of the computer could take the lock first, as `stet check` warns, and so keep me out or make my saves fail.
- If the file is edited while a game runs on it, the game won't write over the edit or merge with it, so whatever is won or built after that isn't saved. The screen says that nothing more will be saved until I quit and start the game again. Saving does go on if the edit is taken back exactly, or the file is deleted.
- While saves are failing, the message takes the place of the level's tip.
- A file is damaged if it says twice which level is open, or has a win in fewer rubs than the par, in more than a built-in level allows, or in more than six.
- A level is unsaved if the game's last save has no level just like it, in title and rubs too, or has fewer of them. So a level that I replaced is printed in its new form, and pasting it back adds it beside the old one. Wins aren't printed.
- One question covers all that quitting would lose. On the page of rules and in a title, q is an ordinary key.
