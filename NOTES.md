# Notes

## Open questions
SPEC.md is a short brief, so these were decided here.

- **What does a glass mat do?** It insulates. A frog or the rod on a mat touches nothing, not even a frog on the next square, so it keeps its charge.
- **How does the rod's charge reach a frog?** A frog that lands beside the rod touches it, and the rod takes a share like any frog.
- **What happens to charge that's left on the rod?** The next rub replaces it, which counts as a change by rubbing.
- **Is a rub one unit or one turn?** One turn. The cloth decides how many units it gives, from -3 to +3.
- **Is progress saved?** No, since the brief doesn't ask for it. Every level is open from the start instead.

## Rules that must always hold
1. Charge never appears or vanishes, except when I rub the rod or something is grounded on the tray.
2. Whatever touches gets an equal share, and any remainder stays with the frog that landed.
3. Only frogs in line with the rod hop: away if their charge is like the rod's, and closer if it's opposite or they have none.
4. No frog falls off the table, or lands on another frog or the rod.
5. The preview shows every hop, and what it shows is what happens.
6. I never get more rubs than the level allows, and I win just when every frog is on its own pad.
7. Every level can be won within its rubs.
