# The Site Next Week

Walk a building site on any date in its schedule, and find the weeks when a crew can't reach its work.

    stet build
    tmp/main example             # full screen, best at 80 by 24 or larger
    tmp/main example --report    # the whole report, as text

Walk the worker (`@`) from the gate to where a crew works, and press `s` to save the walk as that
crew's daily route. Step the date, and the site changes around him. Press `r` for the report:

    Week             1   2   3   4   5   6   7   8   9   10  11  12  13
    Bricklayers      ·   ~~~ ~~~ ·   ·   ·   ·   ~~~ XXX XXX ~~~ ~~~ ~~~
    Electricians     ·   ·   ·   ·   ·   ~~~ ~~~ ~~~ ~~~ ~~~ ~~~ ~~~ ~~~
    Plumbers         ·   ·   XXX ·   ~~~ ~~~ ·   ·   ·   ·   ·   ·   ·

A crew needs a detour in a week marked `~`, and is cut off on some working day of one marked `X`. A
week with no working day is blank. Below the chart are the dates of each blockage, the jobs
responsible and the shortest detour. Enter shows it on the map. If there are more crews or weeks
than fit, the heading says which are shown, and the chart follows the route and the blockage that
you select. If the route has no blockage, it shows the week of its first working day in the
schedule, or else starts at week 1. Directions that are too long for the screen end in `…`, and
`--report` has them whole.

As you save a route, Tab goes to its **When**, which `e` edits later. Only its working days are
reported. A When has dates, then days of the week, and a part that's left out sets no limit:

    2027-03-08..2027-03-26 Mon..Fri    weekdays, for three weeks
    2027-03-08.. Mon,Wed..Sat          those days, from 8 March on
    ..2027-03-26                       every day until 26 March
    2027-03-08                         just that day

A crew may have several routes, if no two share a working day. A save that shares days asks to
replace those routes, and an `e` that would is refused. The chart and the crews panel have one row
for each crew, with the worst status of its routes: cut off, then no route, detour and clear. On a
day when none is worked, the crew is "off".

When a crew slips, `>` moves the selected route's dates a week later, with those of the crew's
routes that come after it under Tab. `<` moves them a week earlier. It's saved at once, and a route
with no date stays as it is. If the crew would then have two routes on one day, nothing moves.

Once a press has moved some routes, further presses of either key move just those, so `>` undoes `<`
even if that took a route past another. That lasts until you select another route or none, or save,
edit or delete one, or another copy of the program changes that crew's routes. A refused press, a
change of date or a change of screen doesn't end it.

If you move a hoist, strike off a stair or draw a wall across a route, the route no longer fits.
Each working day then has the shortest detour to the crew's work, or says that it's cut off, until
you undo the edit or walk and save the route again. The limit is that its work can't be placed if
that square is now a wall, open air or off the plan, if the route no longer starts at the gate, or
if a floor that it touches has been moved or renamed. It's then "no route" on its working days,
marked `?`, and has no blockages. If it's a floor that has changed, none of the route is drawn, and
both screens and the printed report say where its work was, as in "Its work was saved as Level 1,
column 1, row 2." A route that no longer fits says so on its days off too.

| Key | |
|-|-|
| arrows, or `h` `j` `k` `l` | walk |
| `u` `d` | go up or down by stairs or a hoist |
| `c` | take or leave the cart |
| Backspace, `n` | take back a step, or start a new walk at the gate |
| `[` `]`, `{` `}`, `g` | step a day, step a week, or go to a date |
| PgUp PgDn, `H` `J` `K` `L` | look at another floor, or scroll the map |
| `s` | save the walk as a crew's route |
| Tab, Esc | show the next route, or none |
| `e`, `x` | edit that route's When, or delete the route |
| `<` `>` | move that route and its crew's later ones a week earlier or later |
| `r`, `?`, `q` | report, list the keys, quit |

## A site's folder
The files must be UTF-8. In Excel, save the schedule as "CSV UTF-8".

**floors.txt** has a grid for each floor, from the lowest up. `.` can be walked on, `#` is a wall, a
space is open air, and `G` is the one gate. A line that begins with `//` is a comment.

    floor Ground
    G....
    .###.
    .....
    floor Level 1
    .....
    .....

**schedule.csv** has a line for each job. A `trench` or a `crane` lift closes its area from its
first day through its last. `stairs` and a `hoist` join their floors on those days. Columns and rows
count from 1 at the top left, as the map's rulers do, and `..` gives a range. A range from a floor
whose name ends in a full stop needs a space before its `..`, as in `G.F. ..Level 1`.

    job,kind,first,last,floors,columns,rows
    Storm drain,trench,2027-03-08,2027-03-19,Ground,2..3,1
    Goods hoist,hoist,2027-03-01,2027-04-30,Ground..Level 1,5,1

Other columns, such as one for notes, are ignored. But a quote (`"`) at the start of a cell runs on
to the next quote, so two ditto marks would make one cell of the jobs between them. So a cell of
several lines is split at its commas and line breaks, and if a piece is just `trench`, `crane`,
`stairs` or `hoist`, in any case, the program won't start, and gives the line where that cell opens.
The limit is that a real note of several lines can't have such a piece. Reword it, or put it on one
line. A cell whose only kind is misspelt, such as `trnech`, is read as a note.

**routes.json** is written by the program. The files are read when it starts, and every route is
checked then. That takes about 4 seconds on four cores for 12 floors of 150 by 80 squares, 400 jobs
and 24 crews. It takes 6 once their hoist has moved, and 16 if half of them are then cut off for
nearly the whole schedule. With a new weekday route for each crew every four weeks, it takes 3,
and moving all of one crew's routes takes about 1.

Whenever you open the report, or save, edit, move or delete a route, the program checks that
floors.txt and schedule.csv still hold what it read. If either differs or can't be read, both
screens say "The site's files have changed. Restart to read them.", until a later check finds them
as they were. A move is then refused, and the rest go ahead.

## What's proved
These hold for any site, as it was read when the program started. The proofs stop at the values that
the screen and the report are given, and at the list of routes that's handed over to be written.
Drawing, wording and writing those is only tested. src/rules.stet has the terms.

The rules about blockages hold for any route whose work can be placed, whether or not it still fits.
A route is "no route" on its working days exactly when its work can't be placed. A floor that has
moved or been renamed is only noticed if the route was saved with its floors' names.

**The schedule**
- A closure shuts its area on every day from its first through its last, and on no others. On each
  of those days, the job that the map is given for that ground is a closure.
- Stairs or a hoist are only accepted if there's a square where they join each of their floors to
  the next.
- The schedule runs from its earliest job's first day to its latest one's last, and the date stays
  inside it. Weeks run from Monday to Sunday, and week 1 has the first day in it.

**Blockages and detours**
- A working day of the schedule is in a blockage exactly when the crew can't take its route on that
  day. For a route that no longer fits, that's every one. A blockage begins and ends on working
  days, and the map is given none on a day off.
- If the route fits, each blockage names at least one job. On each of its working days, it names all
  those that break the route, and no others. If it doesn't fit, no job is said to break it.
- A detour can be walked on every working day of its blockage, enters no closure, and no way is
  shorter. A crew is called cut off only if there's no way at all, and then every way that other
  dates would open is broken by one of the jobs that are named. So if none is named, no dates would
  open a way.
- For each floor that a detour goes up or down, it has stairs or a hoist that the crew can use there
  on every working day of its blockage, and on none of those would a job listed earlier serve.
- A cart's detour touches no stairs, and changes floor only in a hoist.
- Two blockages with no working day between them differ in which jobs they blame, in their detours'
  squares, or in the stairs or hoist for some climb. The order of the jobs doesn't count.
- A route's status for a day or a week goes by its working days in the schedule. It's "off" exactly
  when there's none, "cut off" when there's no way to its work on one of them, "clear" when it's
  open on all of them, and otherwise "detour".
- Each crew has one row, with all of its routes, and the worst of their statuses.
- All of that is true of the routes that the screen holds, at any moment. At the start they're just
  those that were read, and after a save, an edit, a move or a delete, just those that it wrote.
  If a move finds its route gone from the file, the screen takes the routes that are there, but
  that's only tested.

**The map**
- The map is given no route, detour or `W` for a route that touches a floor that has been moved or
  renamed. Any `W` that it's given is on the selected route's last square.

**The worker**
- He takes a step exactly when it's open on that date. His walk is an unbroken line from the gate,
  and taking back a step drops just the last.
- While he has the cart, each step of his walk was open to a cart on the date of that step. So none
  went onto or up stairs.
- No action changes both the date and his walk. Stepping the date, or going to a date or a
  blockage, leaves the walk as it was.
- There's a warning for him exactly when his square is shut to him on that date.

**Saved routes**
- The route that's saved is the walk, square for square, with its cart, its floors' names, the name
  that was typed and the When that was read from its field. It fits the site, so it isn't shown as
  "no route".
- Only a save, an edit, a move or a delete writes a file. Each starts from the routes that it has
  just read from routes.json, and its new list reads back unchanged.
- A save or a delete keeps every route but those to be replaced or deleted. An edit changes nothing
  but that route's When.
- A move shifts each date of the selected route and of its crew's later routes by seven days, all
  the same way, and changes nothing else in the list. Routes go by first date, starting with those
  that have none, and then by place in the file. The date on the screen and the walk stay as they
  were. That the same route stays selected is only tested.
- But if the last move took the selected route and is still remembered, and that crew's routes in
  the file are as it left them, just its routes are shifted. So a `<` and a `>` that both succeed,
  in either order and with nothing between them, leave every route as it was. That a move is
  remembered as it's made is proved, but when it's forgotten is only tested.
- A move is only written after a check of the site's files has just passed. That the check notices
  any change is only tested.
- A route is only given up after a yes in the dialog that was opened for that route, alone or with
  others. A save only replaces that crew's routes, and only those that share a day with it.
- A route that's saved, edited or moved shares no working day with a different one of that crew's,
  on any date. If no crew had two routes on one day before a save, an edit, a move or a delete, none
  has after it.
- An edit is only refused for sharing days if another of the crew's routes does share one. A save is
  only held up for that if you haven't yet agreed to lose every route that does.

## What's only tested
- Reading the files. Generated sites are written out, read and compared with a slow model. Stray
  quotes are put in generated schedules, which have to be read whole or refused.
- Reading a When and putting it into words, counting a blockage's working days, the date that a
  refused `e` or move names, and the order of the routes, after a move as after a restart.
- That a move is only refused when it has to be, the count in its message, and which of two routes
  that are the same it starts from.
- Which action each key takes, and what's drawn. After generated keys on generated sites, the
  worker, his warning, what stopped his step, the date, the map's closures, the statuses, the chart
  and routes.json are compared with the model, while another copy saves routes too. So is the
  warning about the site's files, while those are edited, spoiled, deleted and put back. The rest
  has examples, including that a yes is `y`, that a dialog describes each of its routes, and that a
  route can't end at the gate.
- Which weeks the chart of a long schedule shows, for generated Whens.
- Putting blockages into dates and words. On generated sites and Whens, the printed days, weeks and
  jobs are compared with the model, and it follows each detour's directions on every working day
  they're given for.
- That each job named for a cut-off crew's other ways breaks one that its route's blockers don't,
  and that none is named if no dates would open a way.
- What's printed and drawn for a route that no longer fits. It's compared with the model on
  generated sites whose stairs, hoists and walls were changed after their routes were walked. Each
  floor's `W`, and the words for where the work was saved, are checked after each way of adding,
  removing, renaming or swapping a floor of a small tower.
- Which of several detours that are as short is chosen, and that case is ignored in a crew's name.
- That the new list reaches the disk, and that no route is lost and no move is left half done in
  a crash, a power cut, or when several copies save, edit, move or delete at once.

Indexes and arithmetic that the compiler can't prove safe are checked as the program runs. The
proofs are about calls that finish, so they don't rule out a panic.
