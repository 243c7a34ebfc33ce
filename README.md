# Frogs and the Rubbed Rod
This is a static electricity puzzle that you play in a terminal. Paper frogs sit on a tabletop, and you have to get each one onto the lily pad with its letter before your rubs run out. You can't touch the frogs. You can only rub a rod and set it down, to attract or repel them. There are fourteen levels, and a workshop where you can build twelve of your own.

## Your first game
You need Stet, and a UTF-8 terminal of at least 80 by 24. Color helps, but you can play without it. Run these commands in this folder to build the game and start a new one:

    stet build
    tmp/main tmp/first-game

Level 1 has one frog, A, and its pad is two squares to its right. The rod starts at the top left.

1. Press Down once and Right four times. The rod is now in A's row, beyond the pad, and the screen says "That gets every frog home. Press Enter!"
2. Press Enter. A hops twice, and the screen says "Home in 1 rub. ★ Perfect!"
3. Press Enter to go on to level 2, or `q` to quit.

That game is saved in the file tmp/first-game, and the same command carries on with it. If you run `tmp/main` without naming a file, the game is kept in `.frogs` in your home folder.

## How to play
- Each turn is one rub. It gives the rod the cloth's charge, from -3 to +3, which replaces whatever was left on it. You can set the rod anywhere but on metal, or on or beside a frog. A move that isn't allowed, or that would make no frog hop, is refused and costs no rub.
- Frogs in the rod's row or column hop once for each unit of the rub, even if the rod gives some away. Like charges hop away, and opposite or uncharged frogs hop closer. The edge, the rod and other frogs block a hop, and a rod with no charge left moves nothing.
- The frogs hop in rounds, and the earliest letter that can hop goes first. A frog that's blocked still gets its hop if the way clears in that round.
- A frog that lands beside another frog or the rod pools its charge with them. They share it evenly, and any remainder stays with the frog that landed.
- Foil (`~~~`) pools the frogs on one strip. Glass (`/ /`) insulates a frog or the rod, which then touches nothing, not even a frog on the next square. The tray (`###`) grounds everything that's joined to it.

Before you commit, the preview draws an arrow for every hop, and a ghost such as `[A+2]` where each frog will end up. The panel beside it lists the hops in order, with the charges that each one changes. Below them it says what the rub wipes off the rod, the total on the frogs and the rod after the turn, and what was grounded. Winning in the fewest rubs, which is the level's par, earns a star, and any other win earns a tick.

| Key | What it does |
|-|-|
| Arrows, or w a s d | Move the rod |
| Tab or c | Change the cloth |
| Enter or Space | Rub the rod and set it down, or go on after a win |
| u, Backspace or Ctrl-H | Undo |
| r | Restart the level |
| h | Line up the best next move |
| n, p | Next or previous level |
| e | Open the workshop on a copy of the level |
| x | Delete the level, if it's one of yours |
| ? | Show the rules |
| q | Quit. It asks first if you'd lose a level or a win |

While the frogs are hopping, Enter or Space skips to the end and does nothing else. In case you're just too late, they do nothing for half a second after the hopping ends by itself.

## The workshop
Press `e` to edit a draft, which is a copy of the level as it starts. The original is left as it is.

| Key | What it does |
|-|-|
| Arrows | Move the cursor |
| w, f, g, t | Lay wood, foil, glass or tray |
| A, B, C, D | Put that frog here, or take it off if it's here already |
| a, b, c, d | The same for that frog's pad |
| +, - | Change the charge of the frog that's here, from -3 to +3 |
| 1 to 6 | Choose a cloth or put it back. A level has one to three |
| <, > and [, ] | Make the table narrower or wider, and shorter or taller, from 3 by 3 to 7 by 5 |
| r, R | Allow more or fewer rubs, going round through automatic and 1 to 6 |
| n | Type a new title, of 1 to 24 printable characters |
| u, Backspace or Ctrl-H | Undo an edit |
| Enter | Check the draft and keep it |
| Esc, q | Go back to the game, or quit. Both ask first if you'd lose edits |

A draft is refused, with the reason, in any of these cases:
- There's no frog, a letter is skipped, or the frogs and pads don't pair up.
- A pad isn't on wood, or two pads share a square.
- Two frogs start out touching, side by side or through metal, or a charged frog starts out grounded.
- It's already won, it can't be won in four rubs, or it's set to fewer rubs than its par.

Otherwise it opens for play, after level 14, and allows the number of rubs that you set, which is shown at the top right of the workshop. Automatic is one more than its par. A draft of a built-in level starts automatic. A draft of one of your own starts with that level's setting, and can replace that level or be added. Replacing a level costs its star or tick if you've changed its puzzle, which is its table, frogs, pads and cloths. A new title or number of rubs costs nothing.

## Saving
Your levels, each level's best win and the level that you're on are saved at each change. If a save fails the screen says so, and the next change tries again. But if the file is edited while the game runs, the edit is left alone, and nothing more is saved until you quit and start the game again.

If the last save failed, `q` tries once more. If you'd still lose a level or a win, it says so and asks, and only `y` quits. It doesn't ask about a deletion or the level that you're on, and Ctrl-C never asks about anything. A game that ends unsaved says "not saved" on standard error, and then prints each of your levels that wasn't saved, for you to paste back.

If the file can't be read, is damaged or holds a level that the workshop would refuse, the program says why, with the line if there is one, exits 1 and leaves it untouched.

## Sharing levels
The file is plain text. To add a friend's level, quit the game and paste it at the end of the file. A level is written like this:

    level "Over the Foil"
    row ......
    row .===./
    row ......
    row #.....
    cloths wool silk
    frog A at 2 1 charge +1
    pad A at 2 3
    frog B at 4 2 charge -2
    pad B at 4 4

- Each `row` has `.` for wood, `=` for foil, `/` for glass and `#` for the tray.
- The cloths are `fur` (-3), `wool` (-2), `felt` (-1), `cotton` (+1), `silk` (+2) and `vinyl` (+3).
- A square is its column and then its row, from 1 at the top left.
- A level may have one more line, such as `rubs 5`, with a whole number from 1 to 6. Without it the rubs are automatic.
- Blank lines, indentation and a byte-order mark at the start of a line don't matter. There are no comments, and no par, since that's worked out.

The `open` and `won` lines at the top are the game's own, so leave them out of what you send. They know your levels by a fingerprint of the puzzle, so you can reorder or rename levels, or change their rubs, and keep their stars.

## Limits
**The lock.** A second game on a file that's in use exits 1, by whatever path or symbolic link it names the file. The lock is an empty folder in /tmp, whose name begins with `frogs-lock-`, and can be left there. It keeps out games on the same computer, but not one that has a different /tmp. It can also miss a second game if a link is put in or taken out during the first. Neither game then writes over the other's saves. Those folders, the file that you name and `.frogs` are all that the program may read or edit. A `.lock` file that an earlier version left beside your file can be deleted.

**Twins.** Twins are levels of yours with the same puzzle, and the `open` and `won` lines tell them apart by title and rubs. Twins that differ in either keep their own marks through any one edit that renames a level, changes its rubs, reorders levels, or cuts or pastes a different puzzle. They may exchange marks if they're alike in both, if you change several things between one save and the next, or if the file was last saved by an earlier version, which didn't note their rubs. Even then, no win is dropped while a level with its puzzle has none.

**Pasting.** Damage in a level that you paste at the end of the file is reported at one of the pasted lines. The exception is a paste that has lost its heading and its cloths, and has only lines that would fit the level above. Those are read as part of that level, and if it's then refused, the line that's given is its heading.

## What's proved
`stet prove` shows that the rules below hold for every input, and not just for those that a test tries.

These hold on any table, for any turn that runs to its end.
- **Charge.** A turn's total, on the frogs and the rod, is the total of the turn before, less what was wiped off the rod, plus the cloth's charge, less what was grounded. Over a whole game, the frogs hold what they began with and what the rubs gave, less what the tray took and what was left on the rod.
- **Sharing.** When a frog lands, it shares equally with everything that it touches, directly or through a chain of touches, and keeps the remainder. No other charge changes. The tray takes it all just when the chain reaches it. Two metal squares touch if they're side by side. So do two frogs, or a frog and the rod, unless one is on glass.
- **Direction.** Every hop is one square along the rod's row or column: away for a like charge, and closer otherwise.
- **Number and order.** A turn has a round of hops for each unit of the rub. In a round each frog hops at most once, the earliest letter that can hop goes first, and the round lasts until none of the rest can hop. So a frog hops once for each unit, or fewer times if it was blocked, out of line, or the rod had no charge left.
- **Safety.** No frog is lost, falls off the table, or lands on another frog or the rod.
- **Moves.** A move is accepted just when the level isn't won, a rub is left, the level has the cloth, the rod has room and some frog would hop. The turn that's played is the turn that was previewed. A refused move costs nothing.
- **History.** Each turn of a game starts where the one before it ended. Undo takes back just the last turn and returns its rub, restart brings back the level's frogs and all of its rubs, and asking for a hint leaves the game as it was.
- **Winning.** You never get more rubs than the level allows, and a level is won just when every frog is on its own pad.

These hold of your levels and wins while the game runs.
- **Stars.** A move can change only the best win of the level in play, and only by winning it. That a win does earn its star or tick, and that a worse win doesn't take a star away, are only tested.
- **Your levels.** Adding a level changes no other level or win, and is refused just when you have twelve. Replacing one changes no other, and keeps its win just when the table, frogs, pads and cloths are the same. Deleting one leaves the others in order, each with its own win.
- **Drafts.** An edit that's refused leaves the draft alone, and no edit changes the number of rubs except setting it. A draft that passes the check makes a level with just its title, table, cloths, frogs and pads, and each pad on a wooden square of its own. That level allows just the rubs that you set, or one more than its par if they're automatic, and never fewer than its par. Which drafts are refused, and that the par is right, are only tested.
- **Quitting.** Each level of yours is either listed as unsaved, or is in the game as it was last saved. If no win is listed as unsaved, each is in that save too, for a level that's just the same and in as few rubs. Nothing is listed if your levels and wins are just as they were saved. The game asks just when something is listed or a draft has edits. It's only tested that `q` goes through these steps with what was really saved, that levels which are alike in every way are counted one by one, and that a deletion isn't asked about.

The workshop's steps are proved one at a time. It's only tested that a draft starts as a copy of its level, that undo takes back an edit, and that the level which is then added, replaced or deleted is the one that you chose.

Nothing is proved of the screen, the keyboard, the file or the solver, so it's only tested that you see these figures, and that levels, rubs and stars come back at the next start. The proofs take as given where the table ends, which surface is on each square, and each cloth's charge. They don't show that the program never panics or always finishes.

## What's checked as it runs
A level has a pad for each frog and at least one cloth, and its frogs start on separate squares of a rectangular table. A level that breaks this, like an index out of range or an overflow, is a panic and not a wrong answer.

## What's only tested
`stet test --scripts` runs these tests.
- **Turns.** Whole turns are compared with a separate, slow model, hop by hop, on random tables. That also tests how a map is read.
- **Par and hints.** The solver is compared with trying every move, in every position that the built-in levels can reach, and for the par of random drafts. So each level is tested to be winnable in its par and no sooner.
- **The screen.** The table, the panel, the cloths, the rubs left and the start of the status line are read back and compared with the rules. That covers every move at each step of one win of each built-in level, every frame of that win, and random games on built-in and random levels. The figures on the screen are tested to add up from each turn to the next, and the stars to be over the right levels.
- **Room and color.** The list of hops and every charge fit an 80 by 24 screen, for every move that the built-in levels can reach, and for every way that four frogs and the rod could share charge in six rubs. A list that wouldn't fit leaves out the word "pool". Text stands out from its background with 16, 256 or full colors, on a light or a dark terminal, though messages in the terminal's own green and yellow are left to its theme.
- **The keys.** Each key is tried in each form that terminals send it, and the whole game is won from the keyboard. The half second after the hopping is tested to the millisecond. With random keys and windows, a key answers a question only if all of it is on the screen.
- **The workshop.** Its keys, limits, questions and refusals are tested. After random edits its screen shows the draft, and undo goes back through each.
- **The file.** It reads back as it was written, and files from earlier versions open as they did. Wins stay with their puzzles through random hand edits, and random damage is refused with its line, within the limits above.
- **Saving and quitting.** A simulated machine tries a kill, a full or failing disk, a power cut at each step of a save, several games on one file, and an edit while the game runs. After random play while saves fail and recover, `q` asks just when the file lacks a level or a win, and just the missing levels are printed.
- **The built program.** It refuses a second game, through a link and after an edit too. It checks the slowest level that a search could find within two seconds. A release build takes about 0.03 s for that, and about a second for the slowest hint on that level with six rubs.

Only a reader can check that the levels' tips and the page of rules describe the rules correctly.
