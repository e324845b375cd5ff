# Notes

## Rules that must always hold
1. A closure applies on every day from its first through its last, and on no others.
2. A crew with a cart is never routed over stairs.
3. I'm told of every working day in the schedule on which a route is broken, and of no other day. So
   whenever its work can be placed, I'm told of every one on which its crew is cut off, whether or
   not the route still fits.
4. Each reported blockage names the scheduled jobs responsible on each of its working days. It names
   no job only if its route no longer fits and no job is keeping the crew from its work.
5. A crew can follow a detour's directions, as written, on every working day that they're given for,
   and no way is shorter. That's so for a route that no longer fits too. A crew is only called cut
   off when there's no way at all.
6. Changing the date never moves the worker.
7. No route is lost unless I agreed to lose that very route.
8. A `W` is only ever drawn on the floor that the route's work was saved on, wherever its floors'
   names were recorded.
9. Working days in a row are one blockage exactly when they have the same jobs responsible and the
   same detour: the same squares, and the same job for each climb. For a crew that's cut off, the
   jobs that shut the other ways count too. Each line of the schedule is its own job, even if two
   have one name. A blockage begins and ends on working days, and what happens on a day off never
   splits it and is never named.
10. Nothing that I do in the program gives a crew two routes on one day, even outside the schedule.
11. A move happens to all of its routes or to none, and changes nothing about them but their dates.
12. After a move, the report, the chart and the crews panel show what they would after a restart.
13. Every job in the schedule is read, or the program won't start. The limit is a job that a stray
    quote has taken into a cell: if the only kind in that cell is misspelt, it's read as a note.
14. With nothing done between them, a `<` and a `>` that both succeed leave every route as it was,
    in either order.

## Other rules
These are the ones that neither SPEC.md nor README.md gives.

### Walking
- A step goes north, east, south or west, or up or down one floor. Each counts as one in a detour.
- A cart can't enter a square on which stairs stand, even on the level.
- A hoist can't pass a closed landing.
- A worker whom a closure has come down on can step to any open square next to him. Backspace takes
  a step back whatever has closed since.
- The date may change during a walk, so a saved route needn't be open on any one day.

### Blockages and detours
- A detour runs from the gate to the crew's work, and needn't pass any other place that the walk
  did. Any shortest one will do. It's traced back from the work, and where there's a choice of step,
  one onto the saved route is preferred, and then one that goes straight on. If several stairs
  or hoists would serve a climb, the directions name the one listed first in the schedule.
- A missing hoist or stair is blamed if it would have served the climb on other dates, and nothing
  else serves it on that one. One that comes and goes within a blockage's days off has both its
  dates given.
- For a crew that's cut off, the jobs named for the other ways are the first that it would meet on
  each way that its route's own blockers don't break, or just those on the gate if that's shut.
  There may be more behind them, so moving one needn't open a way. If no dates would open a way,
  none is named, even on the gate.
- A route no longer fits if no date could open it. It then has no blockers of its own, even a job
  across its old squares. So with a closure on its work, a trench that comes before it is named
  instead, and splits the blockage. A detour's extra steps are counted against the old route.
- Enter on a blockage looks at where the route breaks, or at the work if it no longer fits.
- A route with a When that's never blocked says "The route is clear on every day of the schedule
  that it's worked."

### Crews and Whens
- A day of the week is written in full or by its first three letters. There may be spaces among the
  days, but not among the dates. A When is shown with its days in order, and those in a row joined.
  `Mon..Sun` is a When, so its working days are counted.
- Crews are in the order of routes.json, and a crew's row has the spelling of its first route. Its
  routes go by the first date that's written in their When, worked or not. A route that replaces
  others takes the first one's place in the file.
- Saving a route again, just as it is, asks nothing.
- An `e` or a move that's refused for sharing days with a route names the first shared date from the
  start of the schedule, or else the last one before it.
- A move is refused if it would take a date, or all of a route's working days, outside the years 0
  to 9999.

### Another copy of the program
- If another copy has saved a route that a save would lose too, `y` asks again.
- If it has changed or deleted the route that's being edited or moved, no route is changed, and the
  routes are shown as they now are. After a move none is then selected, so a second press moves no
  other route.
- A move goes by routes.json as it then is, so it takes along a later route that another copy has
  saved or changed. That copy's change only parts the last move's routes once a press has read it,
  so one that has been undone by then doesn't count.

### The files
- The mistakes that stop the program include a schedule with no jobs, a job that's off the plan or
  closes nothing, and stairs or a hoist with no landing on one of its floors, or with none that's
  straight above one on the floor below. A When in routes.json that has no working day is another.
- The site's files are compared byte for byte, so even a new comment is a change. They're checked
  at `r` even if there are no routes, and at a save, an edit or a delete even if that's then refused
  or fails. They aren't for a name or a When that can't be read, or a move with nothing to move.
- Routes that overlap in a hand-edited routes.json are all reported. A move is refused if a route
  that it moves would still overlap one.
- A route in routes.json with no `floor_names` can't be checked for a floor that has been moved or
  renamed, and goes by the floors' order. If a hand-edited one has some, but no name that can be
  shown for its work's floor, nothing says where its work was saved.
