# Notes

## Open questions
- **Does a crew work on every day of the schedule?** The spec says "daily routes", so a route is
  checked on every calendar day, weekends included. A crew that only starts in June is still
  reported as cut off in March.
- **Where is a crew's work?** It's taken to be where the saved walk ends. A detour runs from the
  gate to there, and needn't pass any other place that the walk did.
- **Does "over stairs" include crossing their square on the level?** The safer reading is used: a
  cart can't enter a square on which stairs stand, so new stairs in a corridor block a cart's route.
- **Can a hoist pass a landing that's closed?** The safer reading is used: it can't.

## Rules that must always hold
1. A closure applies on every day from its first through its last, and on no others.
2. A crew with a cart is never routed over stairs.
3. Every day on which a crew can't take its route is reported, and no other day is.
4. Each reported blockage names the scheduled jobs responsible.
5. A detour can be walked on each day that it's offered for, and no way is shorter. A crew is only
   called cut off when there's no way at all.
6. Changing the date never moves the worker.
7. A route that I saved is never lost, unless I agree to replace or delete it.
