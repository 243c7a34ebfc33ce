# Frogs and the Rubbed Rod
A static electricity puzzle for the terminal, in fourteen levels. Get each paper frog onto the lily pad with its letter before your rubs run out. You can't touch the frogs. You can only rub a rod and set it down.

    stet build
    tmp/main

It needs a UTF-8 terminal of at least 80 by 24, and can be played without color.

## How to play
- A rub gives the rod the cloth's charge, from -3 to +3. Set it anywhere but on metal, or on or beside a frog.
- Frogs in its row or column hop once for each unit. Like charges hop away, and opposite or uncharged frogs hop closer.
- A frog that lands beside another frog or the rod pools its charge with them. They share it evenly, and any remainder stays with the frog that landed.
- Foil (`~~~`) pools the frogs on one strip. Glass (`/ /`) insulates whatever is on it. The tray (`###`) grounds everything that's joined to it.

Before you commit, the preview draws an arrow for every hop, and a ghost such as `[A+2]` where each frog will end up. The panel beside it lists the hops in order, with the charges that each one changes. Winning in the fewest rubs earns a star.

| Key | What it does |
|-|-|
| Arrows, or w a s d | Move the rod |
| Tab or c | Change the cloth |
| Enter or Space | Rub the rod and set it down, or go on after a win |
| u or Backspace | Undo |
| r | Restart the level |
| h | Line up the best next move |
| n, p | Next or previous level |
| ? | Show the rules |
| q | Quit |

To win the first level, press Down once, Right four times, and Enter.

## What's proved
These hold on any table, for any turn that runs to its end.
- In a turn, the total charge on the frogs and the rod changes only by the rub and by grounding.
- The step that shares charge gives everything in the pool an equal share, gives the remainder to the frog that landed, and leaves the rest alone. It drains the pool just when that reaches the tray. Which neighboring squares conduct, adding up and counting a pool, and taking that step after each hop are only tested.
- Every hop is one square along the rod's line: away for a like charge, and closer otherwise. How many hops there are, and their order, is only tested.
- No frog is lost, falls off the table, or lands on another frog or the rod.
- The turn that's committed is the turn that was previewed, and a refused move costs nothing. Drawing that turn is only tested.
- You never get more rubs than the level allows, and a level is won just when every frog is on its own pad.

## What's only tested
- Whole turns match a separate, slow model, hop by hop, on random tables.
- Every level can be won in its par and no sooner, by a solver that's compared with trying every move on a small table.
- The list of hops fits an 80 by 24 screen, for every move in every position that can be reached.
- The keys, the drawing, undo, hints and stars, including a win of the whole game from the keyboard.
