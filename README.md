# The Site Next Week

Walk a building site on any date in its schedule, and find the weeks when a crew can't reach its work.

    stet build
    tmp/main example             # full screen, best at 80 by 24 or larger
    tmp/main example --report    # the whole report, as text

Walk the worker (`@`) from the gate to where a crew works, and press `s` to save the walk as that
crew's daily route. Step the date, and the site changes around him. Press `r` for the report:

    Week             1   2   3   4   5   6   7   8   9   10  11  12  13
    Bricklayers      ·   ~~~ ~~~ ·   ·   ·   ·   ~~~ XXX XXX ~~~ ~~~ ~~~
    Electricians     ·   ·   ·   ·   ·   ~~~ ~~~ ~~~ ~~~ ~~~ ~~~ ~~~ ~~~
    Plumbers         ·   ·   XXX ·   ~~~ ~~~ ·   ·   ·   ·   ·   ·   ·

A crew needs a detour in a week marked `~`, and is cut off on some day of one marked `X`. Below the
chart are the dates of each blockage, the jobs responsible and the shortest detour. Enter shows it
on the map. If there are more crews or weeks than fit, the heading says which are shown, and the
chart follows the crew and the blockage that you select. Directions that are too long for the
screen end in `…`, and `--report` has them whole.

If you move a hoist, strike off a stair or draw a wall across a route, the route no longer fits.
Each day then has the shortest detour to the crew's work, or says that it's cut off, until you undo
the edit or walk and save the route again. The limit is that its work can't be placed if that square
is now a wall, open air or off the plan, if the route no longer starts at the gate, or if a floor
that it touches has been moved or renamed. The crew is then "no route", marked `?`, and has no
blockages.

| Key | |
|-|-|
| arrows, or `h` `j` `k` `l` | walk |
| `u` `d` | go up or down by stairs or a hoist |
| `c` | take or leave the cart |
| Backspace, `n` | take back a step, or start a new walk at the gate |
| `[` `]`, `{` `}`, `g` | step a day, step a week, or go to a date |
| PgUp PgDn, `H` `J` `K` `L` | look at another floor, or scroll the map |
| `s` | save the walk as a crew's route |
| Tab, Esc, `x` | show the next crew's route, show none, or delete it |
| `r`, `?`, `q` | report, list the keys, quit |

## A site's folder
**floors.txt** has a grid for each floor, from the lowest up. `.` can be walked on, `#` is a wall, a
space is open air, and `G` is the one gate. A line that begins with `//` is a comment.

    floor Ground
    G....
    .###.
    .....
    floor Level 1
    .....
    .....

**schedule.csv** has a line for each job. A `trench` or a `crane` lift closes its area from its
first day through its last. `stairs` and a `hoist` join their floors on those days. Columns and rows
count from 1 at the top left, as the map's rulers do, and `..` gives a range.

    job,kind,first,last,floors,columns,rows
    Storm drain,trench,2027-03-08,2027-03-19,Ground,2..3,1
    Goods hoist,hoist,2027-03-01,2027-04-30,Ground..Level 1,5,1

**routes.json** is written by the program. The files are read when it starts, and every route is
checked then. That takes about 4 seconds on four cores for 12 floors of 150 by 80 squares, 400 jobs
and 24 crews. It takes 6 once their hoist has moved, and 16 if half of them are then cut off for
nearly the whole schedule.

## What's proved
These hold for any site once it has been read, and for any route whose work can be placed, whether
or not it still fits. Just the other routes are "no route". A floor that has moved or been renamed
is only noticed if the route was saved with its floors' names. src/rules.stet has the terms. The
proofs stop at the values that the screen and the report are given. Drawing and wording those is
only tested.

**The schedule**
- A closure shuts its area on every day from its first through its last, and on no others. On each
  of those days, the job that the map is given for that ground is a closure.
- Stairs or a hoist are only accepted if there's a square where they join each of their floors to
  the next.
- The schedule runs from its earliest job's first day to its latest one's last, and the date stays
  inside it. Weeks run from Monday to Sunday, and week 1 has the first day in it.

**Blockages and detours**
- A day of the schedule is in a blockage exactly when the crew can't take its route on that day.
  For a route that no longer fits, that's every day.
- If the route fits, each blockage names at least one job. It names all those that break the route,
  and no others. If it doesn't, no job is said to break it.
- A detour can be walked on every day of its blockage, enters no closure, and no way is shorter. A
  crew is called cut off only if there's no way at all, and then every way that other dates would
  open is broken by one of the jobs that are named. So if none is named, no dates would open a way.
- For each floor that a detour goes up or down, it has stairs or a hoist that the crew can use there
  on every day of its blockage, and on none of those days would a job listed earlier serve.
- A cart's detour touches no stairs, and changes floor only in a hoist.
- Two blockages with no day between them differ in which jobs they blame, in their detours' squares,
  or in the stairs or hoist for some climb. The order of the jobs doesn't count.
- A crew's status for a day or a week is "cut off" exactly when there's no way to its work on one of
  those days, "clear" when its route is open on all of them, and otherwise "detour". Days outside
  the schedule don't count.
- All of that is true of what the screen holds at any moment. It holds just the routes that it
  started with, or those that its last save or delete wrote.

**The worker**
- He takes a step exactly when it's open on that date. His walk is an unbroken line from the gate,
  and taking back a step drops just the last.
- While he has the cart, every step of his walk was open to a cart on the day that he took it. So
  none went onto or up stairs.
- No action changes both the date and his walk. Stepping the date, or going to a date or a
  blockage, leaves the walk as it was.
- There's a warning for him exactly when his square is shut to him on that date.

**Saved routes**
- The route that's saved is the walk, square for square, with its cart, its floors' names and the
  name that was typed. It fits the site, so it isn't shown as "no route".
- Only a save or a delete writes a file. The list that either encodes has every route that it had
  just decoded, except the one to be replaced or deleted. It's at most one shorter, and it decodes
  to the same list again.
- A route is only given up after a yes in the dialog that was opened for that route.
- The list only refuses a route if that crew has a different one, which she hasn't agreed to lose.
  If each crew had one route before a save or a delete, none has two after it.

## What's only tested
- Reading the files. Generated sites are written out, read and compared with a slow model.
- Which action each key takes, and what's drawn. After generated keys on generated sites, the
  worker, his warning, what stopped his step, the date, the map's closures, the statuses, the chart
  and routes.json are compared with the model, while another copy saves routes too. The rest has
  examples, including that a yes is `y`, that a dialog describes its route, and that a route can't
  end at the gate.
- Putting blockages into dates and words. On generated sites, the printed days, weeks and jobs are
  compared with the model, and it follows each detour's directions on every day they're given for.
- That each job named for a cut-off crew's other ways breaks one that its route's blockers don't,
  and that none is named if no dates would open a way.
- What's printed and drawn for a route that no longer fits. It's compared with the model on
  generated sites whose stairs, hoists and walls were changed after their routes were walked.
- Which of several detours that are as short is chosen, and that case is ignored in a crew's name.
- That the encoded list reaches the disk, and that no route is lost in a crash, a power cut, or when
  several copies save or delete at once.

Indexes and arithmetic that the compiler can't prove safe are checked as the program runs. The
proofs are about calls that finish, so they don't rule out a panic.
