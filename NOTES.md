# Notes

## Rules that must always hold
1. A closure applies on every day from its first through its last, and on no others.
2. A crew with a cart is never routed over stairs.
3. I'm told of every working day in the schedule on which a route is broken, and of no other day. So
   whenever its work can be placed, I'm told of every one on which its crew is cut off, whether or
   not the route still fits.
4. Each reported blockage names the scheduled jobs responsible on each of its working days. It names
   no job only if its route no longer fits and no job is keeping the crew from its work.
5. A crew can follow a detour's directions, as written, on every working day that they're given for,
   and no way is shorter. That's so for a route that no longer fits too. A crew is only called cut
   off when there's no way at all.
6. Changing the date never moves the worker.
7. No route is lost unless I agreed to lose that very route.
8. A `W` is only ever drawn on the floor that the route's work was saved on, wherever its floors'
   names were recorded.
9. Working days in a row are one blockage exactly when they have the same jobs responsible and the
   same detour: the same squares, and the same job for each climb. For a crew that's cut off, the
   jobs that shut the other ways count too. Each line of the schedule is its own job, even if two
   have one name. A blockage begins and ends on working days, and what happens on a day off never
   splits it and is never named.
10. Nothing that I do in the program gives a crew two routes on one day, even outside the schedule.
11. A move happens to all of its routes or to none, and changes nothing about them but their dates.
12. After a move, the report, the chart and the crews panel show what they would after a restart.
13. Every job in the schedule is read, or the program won't start. The limit is a job that a stray
    quote has taken into a cell: if the only kind in that cell is misspelt, it's read as a note.
14. With nothing done between them, a `<` and a `>` that both succeed leave every route as it was,
    in either order.

## Other rules
- A route's working days are the dates that pass both parts of its When. With no When, that's every
  calendar day, weekends included. `Mon..Sun` is a When, so its working days are counted.
- A day of the week is written in full or by its first three letters. There may be spaces among the
  days, but not among the dates. A When is shown with its days in order, and those in a row joined.
- A route with a When that's never blocked says "The route is clear on every day of the schedule
  that it's worked."
- A crew's work is where its walk ends. A detour runs from the gate to there, and needn't pass any
  other place that the walk did.
- A cart can't enter a square on which stairs stand, even on the level.
- A hoist can't pass a closed landing.
- The schedule runs from its earliest job's first day to its latest one's last. The program opens on
  the first, and the date stops at both ends. Weeks begin on Monday, and count from the first.
- Stairs and hoists come only from the schedule, so a permanent one needs dates that span it.
- A step goes north, east, south or west, or up or down one floor. Each counts as one in a detour.
- Any shortest detour will do. It's traced back from the work, and where there's a choice of step,
  one onto the saved route is preferred, and then one that goes straight on.
- For each floor that a detour climbs, its directions name stairs or a hoist that the crew can use
  there on that day. If several would serve, they name the one listed first in the schedule.
- For a crew that's cut off, the jobs named for the other ways are the first that it would meet on
  each way that its route's own blockers don't break. There may be more behind them, so moving one
  needn't open a way.
- A missing hoist or stair is blamed if it would have served the climb on other dates, and nothing
  else serves it on that one. One that comes and goes within a blockage's days off has both its
  dates given.
- A worker whom a closure has come down on stays there, with a warning. He can step to any open
  square next to him. Backspace takes a step back whatever has closed since.
- The date may change during a walk, so a saved route needn't be open on any one day.
- A route can't end at the gate. Case is ignored in a crew's name, and its row has the spelling of
  its first route. Routes that overlap in a hand-edited routes.json are all reported.
- Crews are in the order of routes.json. A crew's routes go by the first date that's written in
  their When, worked or not. One that's edited keeps its place in the file, and one that replaces
  others takes the place of the first.
- Saving a route again, just as it is, asks nothing. If another copy of the program has saved a
  route that would be lost too, `y` asks again. If it has changed or deleted the route that `e` is
  editing, nothing is changed, and the routes are shown as they now are.
- An `e` or a move that's refused for sharing days with a route names the first shared date from the
  start of the schedule, or else the last one before it.
- `>` and `<` move each date in a route's When by seven days, and it keeps its place in the file. A
  route with no date never moves, and if it's the selected one, nothing does.
- Further presses keep to the same routes after a save, an edit or a delete that's canceled, refused
  or fails. Another copy's change is noticed when a press reads routes.json, so one that has been
  undone by then doesn't count.
- A move is refused if a route that it moves would then share a day with another of the crew's, even
  one that it overlapped already in a hand-edited file. So is one that would take a date, or all of
  a route's working days, outside the years 0 to 9999.
- The site's files are compared byte for byte, so even a new comment is a change. They're checked
  at `r` even if there are no routes, and at a save, an edit or a delete even if that's then refused
  or fails. They aren't for a name or a When that can't be read, or a move with nothing to move.
- A move goes by routes.json as it then is, so it takes along a later route that another copy has
  saved or changed. If that copy has changed or deleted the selected route, nothing moves, and the
  routes are shown as they now are. None is then selected, so a second press moves no other route.
- A route that no date could open, because the files were edited after it was saved, no longer fits.
  It's broken on each of its working days, and no job is blamed for that, even one across its old
  squares. Extra steps are counted against it. It's kept as it was, so undoing the edit restores it.
- When such a crew is cut off, the first job on each way to its work is named, or just those on the
  gate if that's shut. If no dates would open a way, none is named, even on the gate. So with a
  closure on its work, a trench that comes before it is named instead, and splits the blockage. A
  crew whose route fits is told of the closure on its work.
- Enter on a blockage looks at where the route breaks, or at the work if it no longer fits.
- A route in routes.json with no `floor_names` can't be checked for a floor that has been moved or
  renamed, and goes by the floors' order. If a hand-edited one has some, but no name that can be
  shown for its work's floor, nothing says where its work was saved.
- The report's details don't scroll.
- The program won't start on a file with a mistake, and says where it is. That includes a schedule
  with no jobs, a job that's off the plan or closes nothing, and stairs or a hoist with no landing
  on one of its floors, or with none that's straight above one on the floor below. It also
  includes a When in routes.json that has no working day.
- In floors.txt, a blank line inside a floor is a row of open air.
