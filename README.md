# The Site Next Week

Walk a building site on any date in its schedule, and find the weeks when a crew can't reach its work.

    stet build
    tmp/main example             # full screen, best at 80 by 24 or larger
    tmp/main example --report    # the whole report, as text

Walk the worker (`@`) from the gate to where a crew works, and press `s` to save the walk as that
crew's daily route. Step the date, and the site changes around him. Press `r` for the report:

    Week             1   2   3   4   5   6   7   8   9   10  11  12  13
    Bricklayers      ·   ~~~ ~~~ ·   ·   ·   ·   ~~~ XXX XXX ~~~ ~~~ ~~~
    Electricians     ·   ·   ·   ·   ·   ~~~ ~~~ ~~~ ~~~ ~~~ ~~~ ~~~ ~~~
    Plumbers         ·   ·   XXX ·   ~~~ ~~~ ·   ·   ·   ·   ·   ·   ·

A crew needs a detour in a week marked `~`, and is cut off on some day of one marked `X`. Below the
chart are the dates of each blockage, the jobs responsible and the shortest detour. Enter shows it
on the map.

| Key | |
|-|-|
| arrows, or `h` `j` `k` `l` | walk |
| `u` `d` | go up or down by stairs or a hoist |
| `c` | take or leave the cart |
| Backspace, `n` | take back a step, or start a new walk at the gate |
| `[` `]`, `{` `}`, `g` | step a day, step a week, or go to a date |
| PgUp PgDn, `H` `J` `K` `L` | look at another floor, or scroll the map |
| `s` | save the walk as a crew's route |
| Tab, Esc, `x` | show the next crew's route, show none, or delete it |
| `r`, `?`, `q` | report, list the keys, quit |

## A site's folder
**floors.txt** has a grid for each floor, from the lowest up. `.` can be walked on, `#` is a wall, a
space is open air, and `G` is the one gate. A line that begins with `//` is a comment.

    floor Ground
    G....
    .###.
    .....
    floor Level 1
    .....
    .....

**schedule.csv** has a line for each job. A `trench` or a `crane` lift closes its area from its
first day through its last. `stairs` and a `hoist` join their floors on those days. Columns and rows
count from 1 at the top left, as the map's rulers do, and `..` gives a range.

    job,kind,first,last,floors,columns,rows
    Storm drain,trench,2027-03-08,2027-03-19,Ground,2..3,1
    Goods hoist,hoist,2027-03-01,2027-04-30,Ground..Level 1,5,1

**routes.json** is written by the program. The files are read when it starts, and every route is
checked then. That takes about 5 seconds on four cores for 12 floors of 150 by 80 squares, 400 jobs
and 24 crews.

## What's proved
These hold for any site once it has been read, and for any route that some choice of dates would
open. Other routes are flagged, and get no blockages. src/rules.stet has the terms.

- A closure shuts its area on every day from its first through its last, and on no others.
- A day of the schedule is in a blockage exactly when the crew can't take its route on that day.
- Each blockage names at least one job. It names all those that break the route, and no others.
- A detour can be walked on every day of its blockage, enters no closure, and no way is shorter. A
  crew is called cut off only if there's no way at all, and then every way that other dates would
  open is broken by one of the jobs that are named.
- For each floor that a detour goes up or down, it has stairs or a hoist that the crew can use there
  on every day of its blockage, and on none of those days would a job listed earlier serve.
- Two blockages with no day between them differ in the lists of jobs that they blame, in their
  detours' squares, or in the stairs or hoist for some climb.
- A cart's detour touches no stairs, and changes floor only in a hoist. With a cart, the worker
  takes no new step onto or up stairs, and he can't take the cart if his walk so far went over any.
- Stepping the date, or going to a date or a blockage, leaves the worker's walk as it was.
- Adding a route to the list, or removing one, drops no route but the one to be replaced or removed.

## What's only tested
- Reading the files. Generated sites are written out, read and compared with a slow model.
- The keys, the map, the chart, and putting blockages into dates and words. On generated sites, the
  model follows each detour's written directions on every day that they're given for.
- That a blockage is never split just because the same jobs are blamed in another order.
- That the jobs named for shutting the other ways to a cut-off crew include no irrelevant ones.
- That a save loses no route in a crash, a power cut, or when two copies save at once.

Indexes and arithmetic that the compiler can't prove safe are checked as the program runs.
