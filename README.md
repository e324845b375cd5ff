# The Site Next Week

This program lets a site manager walk a building site on any date in its schedule, and find the
weeks when a crew can't reach its work. You give it the floors, and a schedule of trenches, crane
lifts, stairs and hoists. Then you walk each crew's daily route from the gate. It tells you when
each route breaks, which jobs break it, and the shortest detour.

## From two files to a report

### 1. Describe the site
Make a folder called `my-site`, and write two files in it.

**floors.txt** has a grid for each floor, from the lowest up. A `.` can be walked on, a `#` is a
wall, a space is open air, and `G` is the one gate. North is at the top.

```
floor Ground
G....
.###.
.....
floor Level 1
.....
.....
```

**schedule.csv** has a line for each job. A `trench` or a `crane` lift closes its area from its
first day through its last. `stairs` and a `hoist` join their floors on those days. Columns and rows
count from 1 at the top left, as the map's rulers do, and `..` gives a range.

```
job,kind,first,last,floors,columns,rows
Goods hoist,hoist,2027-03-01,2027-03-26,Ground..Level 1,5,1
Storm drain,trench,2027-03-08,2027-03-19,Ground,2..3,1
Steel delivery,crane,2027-03-18,2027-03-19,Ground,2..4,3
```

### 2. Walk a route
Build the program and start it. It fills the terminal, and is best at 80 by 24 or larger.

```
stet build
tmp/main my-site
```

The worker, `@`, stands at the gate on the first day of the schedule. Press `c` to give him a cart.
Press the right arrow four times to reach the hoist, `u` to go up, and the left arrow once. A crew's
work is where its walk ends, which can't be at the gate.

Press `}` to step the date a week on. He stays where he is, and the storm drain joins the list of
jobs on site.

### 3. Save it
Press `s`, and type `Bricklayers`. Press Tab to reach the route's **When**, which says on which days
it's worked. Type `Mon..Fri`, and press Enter. The program keeps your routes in **routes.json**, in
the same folder.

### 4. Read the report
Press `r`. The chart at the top has a row for each crew.

```
Week             1    2    3    4
Bricklayers      ·    ~~~~ XXXX ·
```

The route is clear in a week marked `·`. The crew needs a detour in a week marked `~`, and is cut
off on some working day of one marked `X`. A week with no working day is blank.

Below the chart are the route's blockages. Choose one with the up and down arrows to see the jobs
responsible and the shortest detour, and press Enter to see it on the map.

Press `q` to quit. To print the whole report, run `tmp/main my-site --report`.

```
Bricklayers, with a cart: 6 steps to Level 1, column 4, row 1
  Works Mon–Fri.
  Week 2–3, 8–17 Mar 2027 (8 working days)
    Blocked by Storm drain (trench, 8–19 Mar 2027).
    Shortest detour: 10 steps (+4).
    From the gate: 2 south, 4 east, 2 north, up by Goods hoist to Level 1, 1 west.
  Week 3, 18–19 Mar 2027 (2 working days)
    Blocked by Storm drain (trench, 8–19 Mar 2027).
    Cut off: the other ways are blocked by Steel delivery (crane lift, 18–19 Mar 2027).
```

To explore a larger site that already has four crews, run `tmp/main example`.

## The keys

| On the site's screen | What it does |
|-|-|
| arrows, or `h` `j` `k` `l` | Walk. |
| `u` `d` | Go up or down by stairs or a hoist. |
| `c` | Take or leave the cart. |
| Backspace, `n` | Take back a step, or start a new walk at the gate. |
| `[` `]`, `{` `}`, `g` | Step a day, step a week, or go to a date. |
| PgUp PgDn, `H` `J` `K` `L` | Look at another floor, or scroll the map. |
| `s` | Save the walk as a crew's route. |
| Tab, Shift-Tab, Esc | Select the next route, the one before, or none. |
| `r` | Open the report. |

| On the report's screen | What it does |
|-|-|
| right and left, or Tab and Shift-Tab | Select the next route, or the one before. |
| up and down, Enter | Select a blockage, or see it on the map. |
| Esc or `r` | Go back to the site. |

| On both | What it does |
|-|-|
| `e`, `x` | Edit the selected route's When, or delete the route. |
| `<` `>` | Move that route and its crew's later ones a week earlier or later. |
| `?`, `q` | List the keys, or quit. |

## The finer rules
NOTES.md has the rules that must always hold, and the smaller ones that aren't given here.

### Working days
Only a route's working days are reported. A When has dates and then days of the week, and a working
day has to pass both. A part that's left out sets no limit, so a route with no When is worked every
day, weekends included.

| When | The route is worked |
|-|-|
| `2027-03-08..2027-03-26 Mon..Fri` | on weekdays, for three weeks |
| `2027-03-08.. Mon,Wed..Sat` | on those days, from 8 March on |
| `..2027-03-26` | every day until 26 March |
| `2027-03-08` | on just that day |

A crew may have several routes, if no two share a working day. A save that shares days asks to
replace those routes, and an `e` that would share days is refused. The chart and the crews panel
have one row for each crew, with the worst status of its routes. From the worst, those are "cut
off", "no route", "detour" and "clear". On a day when none is worked, the crew is "off". Case is
ignored in a crew's name.

### Moving a crew's dates
When a crew slips, `>` moves the selected route's dates a week later, with those of the crew's
routes that come after it under Tab. `<` moves them a week earlier. The move is saved at once. A
route with no date never moves, and if it's the selected one, nothing does. Nor does anything move
if the crew would then have two routes on one day.

Once a press has moved some routes, further presses of either key move just those, so `>` undoes `<`
even if that took a route past another. That lasts until you select another route or none, or save,
edit or delete one, or another copy of the program changes that crew's routes. It isn't ended by a
change of date or screen, or by anything that's canceled, is refused or fails.

### When the site changes
The program reads the site's files when it starts. Whenever you open the report, or save, edit, move
or delete a route, it checks that they still hold what it read. If either differs or can't be read,
both screens say "The site's files have changed. Restart to read them.", until a later check finds
them as they were. A move is then refused, and the rest go ahead.

If you move a hoist, strike off a stair or draw a wall across a saved route, the route no longer
fits, and says so even on its days off. Each working day then has the shortest detour to the crew's
work, or says that it's cut off, until you undo the edit or walk and save the route again.

A route's work can't be placed at all if that square is now a wall, open air or off the plan, if the
route no longer starts at the gate, or if a floor that it touches has been moved or renamed. It's
then "no route" on its working days, is marked `?`, and has no blockages. If it's a floor that has
changed, none of the route is drawn, and both screens and the printed report say where its work was,
as in "Its work was saved as Level 1, column 1, row 2."

### More about the files
The schedule runs from its earliest job's first day to its latest one's last, and the date stops at
both ends. Weeks begin on Monday, and week 1 has the first day in it. Stairs and hoists come only
from the schedule, so a permanent one needs dates that span it.

In floors.txt, a line that begins with `//` is a comment, and a blank line inside a floor is a row
of open air. In schedule.csv, other columns, such as one for notes, are ignored. The program won't
start on a file with a mistake, and says where it is.

## The limits
- The files must be UTF-8. In Excel, save the schedule as "CSV UTF-8".
- A range from a floor whose name ends in a full stop needs a space before its `..`, as in
  `G.F. ..Level 1`.
- A quote (`"`) at the start of a cell runs on to the next quote, so two ditto marks would make one
  cell of the jobs between them. To catch that, a cell of several lines is split at its commas and
  line breaks. If a piece is just `trench`, `crane`, `stairs` or `hoist`, in any case, the program
  won't start, and gives the line where that cell opens. A real note with such a piece has to be
  reworded, or put on one line.
- If the only kind in such a cell is misspelt, as `trnech` is, the cell is read as a note. That job
  is then left out with no warning.
- If there are more crews or weeks than fit, the chart's heading says which are shown, and it
  follows the route and the blockage that you select. If the route has no blockage, it shows the
  week of its first working day in the schedule, or else starts at week 1.
- The report's details don't scroll. Directions that are too long for the screen end in `…`, and
  `--report` has them whole.
- Every route is checked when the program starts. That takes about 4 seconds on four cores for 12
  floors of 150 by 80 squares, 400 jobs and 24 crews. It takes 6 once their hoist has moved, and 16
  if half of them are then cut off for nearly the whole schedule. With a new weekday route for each
  crew every four weeks, it takes 3, and moving all of one crew's routes takes about 1.

## What's proved
These hold for any site, as it was read when the program started. The proofs stop at the values that
the screens and the report are given, and at the list of routes that's handed over to be written.
They're about calls that finish, so they don't rule out a panic. src/rules.stet has their terms.

### The three rules of SPEC.md
1. **A closure applies on every day from its first through its last, and on no others.** It shuts
   its area to the worker, to routes and to detours on just those days. On each of them, the job
   that the map is given for that ground is a closure.
2. **A crew with a cart is never routed over stairs.** A cart's detour touches no stairs, and
   changes floor only in a hoist. While the worker has the cart, each step of his walk was open to a
   cart on the date of that step.
3. **Each reported blockage names the scheduled jobs responsible.** If the route fits, a blockage
   names at least one job. On each of its working days, it names all those that break the route, and
   no others. If the route no longer fits, no job is said to break it.

### Blockages and detours
These hold for any route whose work can be placed, whether or not it still fits.
- A working day of the schedule is in a blockage exactly when the crew can't take its route on that
  day. For a route that no longer fits, that's every one. A blockage begins and ends on working
  days, and the map is given none on a day off.
- A detour can be walked on every working day of its blockage, enters no closure, and no way is
  shorter. For each floor that it goes up or down, it has the first stairs or hoist in the schedule
  that the crew can use there on each of those days.
- A crew is called cut off only if there's no way at all. Every way that other dates would open is
  then broken by one of the jobs that are named. So if none is named, no dates would open a way.
- Two blockages with no working day between them differ in which jobs they blame, in their detours'
  squares, or in the stairs or hoist for some climb. The order of the jobs doesn't count.

### Statuses and the map
- A route's status for a day or a week goes by its working days in the schedule. It's "off" exactly
  when there's none, and otherwise "no route" exactly when its work can't be placed. If that can be
  placed, it's "cut off" when there's no way to it on one of those days, "clear" when the route is
  open on all of them, and otherwise "detour".
- Each crew has one row, with all of its routes, and the worst of their statuses.
- The blockages and statuses are true of the routes that the screen holds, at any moment. At the
  start it holds just the routes that it's given, and after a save, an edit, a move or a delete that
  wrote the file, just those that were written.
- The map is given no route, detour or `W` for a route that touches a floor that has been moved or
  renamed, if the route was saved with its floors' names. Any `W`, which marks the work, is on the
  selected route's last square.

### The schedule and the worker
- Stairs or a hoist are only accepted if there's a square where they join each of their floors to
  the next.
- The schedule runs from its earliest job's first day to its latest one's last, and the date stays
  inside it. Weeks run from Monday to Sunday, and week 1 has the first day in it.
- The worker takes a step exactly when it's open on that date. His walk is an unbroken line from the
  gate, and taking back a step drops just the last.
- No action changes both the date and his walk. Stepping the date, or going to a date or a
  blockage, leaves the walk as it was.
- There's a warning for him exactly when his square is shut to him on that date.

### Saved routes
- The route that's saved is the walk, square for square, with its cart, its floors' names, the name
  that was typed and the When that was read from its field. It fits the site.
- Only a save, an edit, a move or a delete writes a file. Each starts from the routes that it has
  just read from routes.json, and its new list reads back unchanged.
- A save or a delete keeps every route but those to be replaced or deleted. An edit changes nothing
  but that route's When.
- A route is only given up after a yes in the dialog that was opened for that route, alone or with
  others. A save only replaces that crew's routes, and only those that share a day with it.
- A route that's saved, edited or moved shares no working day with a different one of that crew's,
  on any date. If no crew had two routes on one day before a save, an edit, a move or a delete, none
  has after it.
- An edit is only refused for sharing days if another of the crew's routes does share one. A save is
  only held up for that if you haven't yet agreed to lose every route that does.

### Moves
- A move shifts each date of the selected route and of its crew's later routes by seven days, all
  the same way, and changes nothing else in the list. Routes go by first date, starting with those
  that have none, and then by place in the file. The route stays selected, and the date on the
  screen and the walk stay as they were.
- A move is remembered as it's made. If the last one took the selected route and is still
  remembered, and that crew's routes in the file are as it left them, just its routes are shifted.
  So a move the other way that succeeds then leaves every route as it was.
- A move is only written after a check of the site's files has just passed.

## What's only tested
Many of the tests generate sites, and compare the program with a slow model of it.
- **Reading the files is tested** by writing generated sites out and reading them back. Stray quotes
  are put in generated schedules, which have to be read whole or refused.
- **The keys and the drawing are tested** with generated keys on generated sites. The worker, his
  warning, what stopped his step, the date, the map's closures, the statuses, the chart and
  routes.json are compared with the model, while another copy saves routes too. The weeks that a
  long chart shows are checked for generated Whens. The rest has examples, including that a yes is
  `y`, that a dialog describes each of its routes, and that a route can't end at the gate.
- **The report's words are tested** on generated sites and Whens. The printed days, weeks, counts of
  working days and jobs are compared with the model, which follows each detour's directions on every
  working day that they're given for. It also checks that each job named for a cut-off crew's other
  ways breaks one that the route's blockers don't, and that none is named if no dates would open a
  way. Which of several shortest detours is chosen has examples.
- **What's shown of a route that no longer fits is tested** on generated sites whose stairs, hoists
  and walls were changed after their routes were walked. Each floor's `W`, and the words for where
  the work was saved, are checked after each way of adding, removing, renaming or swapping a floor
  of a small tower.
- **The check of the site's files is tested** while they're edited, spoiled, deleted and put back.
- **Whens, names and order are tested.** That covers reading a When and putting it into words, the
  date that a refused `e` or move names, that case is ignored in a crew's name, and the order of the
  routes, after a move as after a restart.
- **The rest of a move is tested.** That covers when the last move is forgotten, that a move is only
  refused when it has to be, the count in its message, which of two routes that are the same it
  starts from, and that the screen takes the file's routes if the selected one has gone from it.
- **Writing routes.json is tested** on a simulated disk. The new list has to reach it, and no route
  may be lost or move left half done in a crash, in a power cut, or when several copies save, edit,
  move or delete at once.

Indexes and arithmetic that the compiler can't prove safe are checked as the program runs.
