# Frogs and the Rubbed Rod
A static electricity puzzle for the terminal, in fourteen levels. Get each paper frog onto the lily pad with its letter before your rubs run out. You can't touch the frogs. You can only rub a rod and set it down.

    stet build
    tmp/main

It needs a UTF-8 terminal of at least 80 by 24, and can be played without color.

## How to play
- A rub gives the rod the cloth's charge, from -3 to +3, which replaces whatever was left on it. Set it anywhere but on metal, or on or beside a frog.
- Frogs in its row or column hop once for each unit. Like charges hop away, and opposite or uncharged frogs hop closer. The edge, the rod and other frogs block a hop, and a rod with no charge left moves nothing.
- A frog that lands beside another frog or the rod pools its charge with them. They share it evenly, and any remainder stays with the frog that landed.
- Foil (`~~~`) pools the frogs on one strip. Glass (`/ /`) insulates whatever is on it. The tray (`###`) grounds everything that's joined to it.

Before you commit, the preview draws an arrow for every hop, and a ghost such as `[A+2]` where each frog will end up. The panel beside it lists the hops in order, with the charges that each one changes. Below them it says what the rub wipes off the rod, the total on the frogs and the rod after the turn, and what was grounded. Winning in the fewest rubs earns a star.

| Key | What it does |
|-|-|
| Arrows, or w a s d | Move the rod |
| Tab or c | Change the cloth |
| Enter or Space | Rub the rod and set it down, or go on after a win |
| u, Backspace or Ctrl-H | Undo |
| r | Restart the level |
| h | Line up the best next move |
| n, p | Next or previous level |
| ? | Show the rules |
| q | Quit |

Enter or Space also skips the hopping. In case you're just too late, they do nothing for half a second after it ends by itself.

To win the first level, press Down once, Right four times, and Enter.

## What's proved
These hold on any table, for any turn that runs to its end.
- **Charge.** In a turn, the total on the frogs and the rod changes only by the rub and by grounding. Over a whole game, the frogs hold what they began with and what the rubs gave, less what the tray took and what was left on the rod. A turn's total is the total of the turn before, less what the game counts as wiped off the rod, plus the cloth's charge, less what was grounded. That the panel shows those figures is only tested.
- **Sharing.** After every hop, everything that a chain of touches joins to the frog that landed gets an equal share, that frog gets the remainder, and nothing else changes. The tray takes it all just when the chain reaches it. Touching means side by side, and either metal to metal, or piece to piece with neither on glass.
- **Direction.** Every hop is one square along the rod's line: away for a like charge, and closer otherwise.
- **Number and order.** A turn has a beat for each unit of the rub. In a beat each frog hops at most once, the earliest letter that can hop goes first, and the beat lasts until no frog that's still waiting can hop. So no frog hops more often than the rub has units, and one hops less only if at some point it was blocked or not driven.
- **Safety.** No frog is lost, falls off the table, or lands on another frog or the rod.
- **Moves.** A move is accepted just when the level isn't won, a rub is left, the level has the cloth, the rod has room and some frog would hop. The turn that's committed, and handed over to be acted out, is the turn that was previewed. A refused move costs nothing.
- **History.** Each turn of a game starts where the one before it ended. Undo takes back just the last turn and returns its rub, restart brings back the level's frogs and all of its rubs, and asking for a hint leaves the game as it was.
- **Winning.** You never get more rubs than the level allows, and a level is won just when every frog is on its own pad.

The proofs stop before the screen, the keyboard and the solver. They take as given where the table ends, which surface is on each square, and each cloth's charge. They don't show that the program never panics or always finishes.

## What's checked as it runs
A level has a pad for each frog and at least one cloth, and its frogs start on separate squares of a rectangular table. A level that breaks this, like an index out of range or an overflow, is a panic and not a wrong answer.

## What's only tested
- Whole turns match a separate, slow model, hop by hop, on random tables. That also tests how a map is read.
- Every level can be won in its par and no sooner, and the solver behind the hints is right in every position that can be reached. Both are compared with trying every move.
- The screen is read back and compared with the rules: each square's surface, pad, frog, ghost, arrows, rod, cursor and sparks, and the list of hops, what was wiped off, the totals, the cloths, the rubs left and how the status line begins. That covers every move at each step of one win of each level, every frame of that win, random games, and each mix of hops that can enter one square.
- The figures on the screen add up from each turn to the next, in random games with undo and restart.
- The list of hops and the totals fit an 80 by 24 screen, and every charge fits its badge, for every move in every position that can be reached.
- Text stands out from its background with 16, 256 or full colors, on a light or a dark terminal, for every move at each step of one win of each level. Messages in the terminal's own green and yellow are left to its theme.
- The half second after the hopping, to the millisecond, and that another key ends it and a skip has none.
- The keys, in each form that terminals send them, and that any key but Ctrl-C and Ctrl-Z closes the page of rules and does nothing else. Alt with a key arrives as two keys, Esc and then that key.
- The lit row and column and the stars, including a win of the whole game from the keyboard.

Only a reader can check that the levels' tips and the page of rules describe the rules correctly.
