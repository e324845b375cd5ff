// Types generated keys on generated sites, and after each compares the screen and the disk with the
// model. This covers what lies between the proofs and the user: the keys and the drawing.
import io
import random
import system { FakeDisk }
import ./app { App }
import ./folder
import ./generators { add_shafts, random_world, revise, wander }
import ./model { Place, Shift, World, gate }
import ./route { Route }
import ./samples
import ./screens/running { Running, erase, escape, start_with }
import ./when

with Fs, Disk, FileInfo, FileControl = FakeDisk.new()

const crew_names = ["Masons", "Tilers", "Joiners"]

// One saved route, in the model's terms.
data ModelRoute { crew: Text, has_cart: Bool, path: List<Place>, shift: Shift = Shift {} }

fn ModelRoute.is_for(self, name: Str) -> Bool { @crew.lower_ascii() == name.lower_ascii() }

fn ModelRoute.overlaps(self, other: ModelRoute) -> Bool {
  @is_for(other.crew) and @shift.meets(other.shift)
}

fn ModelRoute.plus(self, days: Int) -> ModelRoute {
  ModelRoute { ..self, shift: @shift.plus(days) }
}

// Returns each crew's routes, as the screen should list them.
fn by_crew(routes: [ModelRoute]) -> List<List<ModelRoute>> {
  routes
    .group_by(route => route.crew.lower_ascii())
    .values()
    .map(of_crew => of_crew.sorted_by(route => route.shift.first else Int.min_value()))
}

// Many are for a day or two of the week, so that a crew can have several.
fn random_shift(edit rng: random.Rng) -> Shift {
  match rng.below(4) {
    0 => Shift {}
    1 => generators.random_shift(edit rng)
    else => Shift {
      first: if rng.below(2) == 0 { none } else { rng.below(4) },
      weekdays: [rng.below(7)],
    }
  }
}

fn ModelRoute.to_route(self) -> Route {
  Route {
    crew: @crew,
    has_cart: @has_cart,
    path: @path.map(((x, y, z)) => samples.spot(x, y, z)),
    floor_names: ["F0", "F1", "F2"],
    when: when.parse(@shift.typed()),
  }
}

// This is 0 on a day off, 1 if the route is clear, 2 if there's a detour, 3 if its work has been
// walled up, and 4 if the crew is cut off.
fn ModelRoute.severity(self, world: World, day: Int) -> Int {
  work = @path[@path.size - 1]
  if not @shift.has(day) { return 0 }
  if world.walls.has(work) { return 3 }
  if world.fits(@has_cart, @path) and world.culprits(day, @has_cart, @path).is_empty() { return 1 }
  if world.fewest_steps(day, @has_cart, work) is none { 4 } else { 2 }
}

fn worst(routes: [ModelRoute], world: World, days: [Int]) -> Int {
  routes.flat_map(route => days.map(day => route.severity(world, day))).max()
    else panic("there are some")
}

// The running program, and what the model says that it holds.
type Visit {
  program: Running,
  screen: Text = "",
  world: World,
  day: Int,
  has_cart: Bool = false,
  path: List<Place> = [gate],
  step_days: List<Int> = [],
  saved: List<ModelRoute> = [],     // The routes on the disk.
  shown: List<ModelRoute> = [],     // The routes that were there when this copy last wrote to it.
  edited_files: List<Text> = [],    // The site's files that aren't as they were at the start.
  is_warned: Bool = false,          // There were some when the program last had to look.
  held: ModelRoute? = none,         // The route that the last press moved, while it stays selected.
  together: List<ModelRoute> = [],  // Those that moved with it, until its crew's routes change.
}

fn Visit.press(edit self, keys: Str) { @screen = @program.press(keys) }

fn Visit.position(self) -> Place { @path[@path.size - 1] }

// He goes for a climb more often than chance would have it, since few squares have one.
fn Visit.walk(edit self, edit rng: random.Rng) {
  here = @position()
  open = @world.around(here)
    .filter(((_, there)) => @world.stoppers(@day, @has_cart, here, there) is none)
  climbs = open.any(way => way.0 == "u") and rng.below(2) == 0
  direction = if climbs { "u" } else { ["n", "e", "s", "w", "e", "s", "u", "d"][rng.below(8)] }
  @press(key_for(direction))
  if open.first_where(way => way.0 == direction) is some((_, there)) {
    @path.push(there)
    @step_days.push(@day)
  }

  @check_blame(here, direction)
}

// A refusal names the jobs in the way just if other dates would allow the step.
fn Visit.check_blame(self, here: Place, direction: Str) {
  stoppers = @world.around(here).flat_map(((letter, there)) => {
    is_possible = letter == direction and @world.could_step(@has_cart, here, there)
    if is_possible { @world.stoppers(@day, @has_cart, here, there) else [] } else { [] }
  })

  for id in 0..@world.tasks.size {
    expect @program.app.notice.contains("T{id} (") == stoppers.has(id)
  }
}

table key_for(direction: Str) -> Str {
  "n"  => "k"
  "e"  => "l"
  "s"  => "j"
  "w"  => "h"
  "u"  => "u"
  else => "d"
}

// Goes back until this many steps are left.
fn Visit.go_back(edit self, key: Str, steps: Int) {
  @press(key)
  @path.truncate(steps + 1)
  @step_days.truncate(steps)
}

fn Visit.toggle_cart(edit self) {
  @press("c")
  @has_cart = not @has_cart
    and every at, day in @step_days { @world.stoppers(day, true, @path[at], @path[at + 1]) is none }
}

fn Visit.change_date(edit self, edit rng: random.Rng) {
  (key, days) = [("]", 1), ("]", 1), ("[", -1), ("}", 7), ("\{", -7)][rng.below(5)]
  @press(key)
  @day = (@day + days).clamp(@world.first_day(), @world.last_day())
}

// One of the site's files is revised, emptied, spoiled or deleted, or is written as it first was.
fn Visit.edit_file(edit self, edit rng: random.Rng) {
  var revised = copy @world
  revise(edit revised, @path, edit rng)
  (name, first, other) = if rng.below(2) == 0 {
    ("floors.txt", @world.floors_text(), revised.floors_text())
  } else {
    ("schedule.csv", @world.schedule_text(), revised.schedule_text())
  }

  match rng.below(10) {
    0 | 1 => io.save(file_path(name), other)
    2 => io.save(file_path(name), ["", "{first}\n"][rng.below(2)])
    3 => io.save(file_path(name), [u8(0xa3)])
    4 => io.remove(file_path(name))
    else => io.save(file_path(name), first)
  }

  @edited_files.retain(edited => edited != name)
  if (io.read_text(file_path(name)) catch _ { "" }) != first { @edited_files.push(name) }
}

fn file_path(name: Str) -> Path { "./{name}" }

fn Visit.look_at_files(edit self) { @is_warned = not @edited_files.is_empty() }

fn Visit.check_warning(self) {
  expect @screen.contains("The site's files have changed. Restart to read them.") == @is_warned
}

fn Visit.rivals(self, route: ModelRoute) -> List<ModelRoute> {
  @saved.filter(other => other != route and other.overlaps(route))
}

// The route takes the place of the first that it replaces.
fn Visit.put(edit self, route: ModelRoute) {
  at = @saved.find_where(other => other.overlaps(route)) else @saved.size
  @saved.retain(other => not other.overlaps(route))
  @saved.insert(at, route)
}

fn Visit.save(edit self, name: Str, shift: Shift, agrees: Bool) {
  @press("s")
  if @position() == gate { return }
  @press("{name}\t{shift.typed()}\r")
  @look_at_files()
  route = ModelRoute { crew: name, has_cart: @has_cart, path: @path, shift }
  count = @rivals(route).size
  expect @screen.contains(
    if count > 1 { "Replace these {count} routes?" } else { "Replace this route?" }
  ) == (count > 0)
  if count > 0 {
    @press(if agrees { "y" } else { escape })
    if not agrees { return }
  }

  @put(route)
  @shown = @saved
  @held = none
}

// Goes to a route by Tab, and returns it.
fn Visit.select(edit self, at: Int) -> ModelRoute? {
  listed = by_crew(@shown).flat_map(routes => routes)
  route = try listed.get(at)
  @held = none
  @press(escape)
  @press("\t".repeat(at + 1))
  expect @screen.contains("Not worked on this date.") == not route.shift.has(@day)
  expect @screen.contains("no longer fits") == not @world.fits(route.has_cart, route.path)
  expect not @screen.contains("Its work was saved as")
  expect @screen.contains("Shortest detour: ") == (route.severity(@world, @day) == 2)
  route
}

fn Visit.delete(edit self, at: Int, agrees: Bool) {
  doomed = @select(at) else return
  @press("x")
  @press(if agrees { "y" } else { escape })
  if not agrees { return }
  @look_at_files()
  @saved.retain(route => route != doomed)
  @shown = @saved
}

fn Visit.edit_when(edit self, at: Int, shift: Shift) {
  route = @select(at) else return
  edited = ModelRoute { ..route, shift }
  @press("e{erase}{shift.typed()}\r")
  @look_at_files()
  is_refused = @saved.has(route) and @saved.any(other => other != route and other.overlaps(edited))
  expect @screen.contains("Another of their routes is on ") == is_refused
  if is_refused { return @press(escape) }
  if @saved.find(route) is some(place) { @saved[place] = edited }
  @shown = @saved
}

fn Visit.move_dates(edit self, at: Int, is_later: Bool) {
  route = @select(at) else return
  @together = []
  @move_selected(route, is_later)
}

fn Visit.move_again(edit self, is_later: Bool) {
  if @held is some(route) { @move_selected(route, is_later) }
}

fn Visit.move_selected(edit self, route: ModelRoute, is_later: Bool) {
  @press(if is_later { ">" } else { "<" })
  if route.shift.dates().is_empty() {
    expect @screen.contains("That route has no dates to move.")
    return
  }

  @look_at_files()
  expect @screen.contains("Not moved: the site's files have changed.") == @is_warned
  if @is_warned { return }
  if not @saved.has(route) {
    expect @screen.contains("someone has changed or deleted that route.")
    @held = none
    @shown = @saved
    return
  }

  days = if is_later { 7 } else { -7 }
  routes = by_crew(@saved).first_where(listed => listed.has(route)) else panic("it's saved")
  start = routes.find(route) else panic("it's listed")
  later = routes[start..].filter(other => not other.shift.dates().is_empty())
  moving = if @together.is_empty() { later } else { @together }
  moved = @saved.map(other => if moving.has(other) { other.plus(days) } else { other })
  if moved.any(one => moved.count(other => other.overlaps(one)) > 1) {
    expect @screen.contains("they would have two routes on ")
    expect @program.app.selected_outlook()?.route == route.to_route()
    return
  }

  expect @screen.contains(
    "Moved {moving.size} route{if moving.size > 1 { "s" } else { "" }} for {route.crew} "
      + "a week {if is_later { "later" } else { "earlier" }}."
  )
  expect @program.app.selected_outlook()?.route == route.plus(days).to_route()
  restarted = App.new(folder.load_site("."), folder.load_routes("."))
  expect @program.app.outlooks.value == restarted.outlooks.value
  @held = route.plus(days)
  @together = moving.map(other => other.plus(days))
  @saved = moved
  @shown = @saved
}

// Another copy of the program saves a route, in place of any that the crew has on those days.
fn Visit.save_elsewhere(edit self, name: Str, edit rng: random.Rng) {
  has_cart = rng.below(2) == 0
  route = ModelRoute {
    crew: name,
    has_cart,
    path: wander(@world, has_cart, edit rng).1,
    shift: random_shift(edit rng),
  }

  _ = folder.save_route(".", route.to_route(), @rivals(route).map(other => other.to_route()))
  if not @saved.has(route) and @together.any(other => other.is_for(name)) { @together = [] }
  @put(route)
}

// Returns the rest of the row that begins a panel with this text, up to the panel's edge.
fn Visit.row_after(self, start: Str) -> Text? {
  (try @screen.cut_text("│{start} ").1).cut_text("│").0
}

fn Visit.check_site_screen(self) {
  @check_warning()
  (x, y, z) = @position()
  load = if @has_cart { "with a cart" } else { "on foot" }
  expect @screen.contains("Worker {load}: F{z}, column {x}, row {y}, after {@step_days.size} step")
  expect @screen.lines()[0].contains(" {@day + 1} Jan 1970")
  expect @screen.contains("week {@world.week(@day)} of {@world.week(@world.last_day())}")
  expect @screen.contains("He's standing in ")
    == @world.tasks.any(task => task.blocks(@day, @has_cart, @position()))
  for row in 1..=model.side {
    cells = (@row_after("{row}") else panic("the map has no row {row}")).char_list()
    for column in 1..=model.side {
      place = (column, row, z)
      is_closed = @world.tasks.any(task => task.blocks(@day, false, place))
      expect (cells[2 * column - 2] is '@') == (place == @position())
      expect (cells[2 * column - 2] is '▒' | 'X') == (is_closed and place != @position())
    }
  }

  for routes in by_crew(@shown) {
    expect @row_after(routes[0].crew)?.trim()
      == ["off", "clear", "detour", "no route", "cut off"][worst(routes, @world, [@day])]
  }

  expect @program.app.outlooks.value.size == @shown.size
}

fn Visit.check_chart(edit self) {
  if @shown.is_empty() { return }
  @press("r")
  @look_at_files()
  @check_warning()
  for routes in by_crew(@shown) {
    weeks = @world.days()
      .chunks_by(day => @world.week(day))
      .map(days => [' ', '·', '~', '?', 'X'][worst(routes, @world, days)])
    name = routes[0].crew
    row = (@row_after(name.pad_end(16)) else panic("the chart has no row for {name}")).char_list()
    expect row.chunks(5).map(cell => cell[0]) == weeks + List.filled(13 - weeks.size, ' ')
  }

  @press("r")
}

// Starts the program with these routes on the disk.
fn Visit.new(world: World, routes: [ModelRoute]) -> Visit {
  var visit = Visit {
    program: start_with(routes.map(route => route.to_route()), world.site()),
    day: world.first_day(),
    world,
    saved: routes,
    shown: routes,
  }

  visit.press("")
  visit
}

// Checks the program after each of some keys.
fn check_visit(world: World, routes: [ModelRoute], key_count: Int, edit rng: random.Rng) {
  var visit = Visit.new(world, routes)
  for _ in 0..key_count {
    name = crew_names[rng.below(3)]
    agrees = rng.below(3) > 0
    match rng.below(34) {
      0..=10 => visit.walk(edit rng)
      11..=14 => visit.change_date(edit rng)
      15..=17 => visit.save(
        if rng.below(4) == 0 { name.upper_ascii() } else { name },
        random_shift(edit rng),
        agrees,
      )
      18 => visit.delete(rng.below(3), agrees)
      19 => visit.save_elsewhere(name, edit rng)
      20 | 21 => visit.toggle_cart()
      22 => visit.go_back("\x7f", max(visit.step_days.size - 1, 0))
      23..=25 => visit.edit_when(rng.below(3), random_shift(edit rng))
      26..=29 => visit.move_dates(rng.below(4), rng.below(2) == 0)
      30..=32 => visit.move_again(rng.below(2) == 0)
      else => visit.go_back("n", 0)
    }

    visit.check_site_screen()
    expect folder.load_routes(".") == visit.saved.map(route => route.to_route())
  }

  visit.check_chart()
}

test "after any keys, the screen and the saved routes match the model" (seed: Int) {
  set_time_limit(120s)
  var rng = random.new(seed), world = random_world(edit rng)
  add_shafts(edit world, edit rng)
  check_visit(world, [], 30, edit rng)
}

test "the screen matches the model on a site that was revised after routes were saved" (seed: Int) {
  set_time_limit(120s)
  var rng = random.new(seed), world = random_world(edit rng)
  add_shafts(edit world, edit rng)
  var routes = List<ModelRoute>()
  for name in crew_names {
    has_cart = rng.below(2) == 0
    routes.push(ModelRoute { crew: name, has_cart, path: wander(world, has_cart, edit rng).1 })
  }

  revise(edit world, routes[0].path, edit rng)
  check_visit(world, routes, 10, edit rng)
}

// Returns several routes for each of two crews.
fn several_routes(world: World, edit rng: random.Rng) -> List<ModelRoute> {
  var routes = List<ModelRoute>()
  for _ in 0..8 {
    (name, has_cart) = (crew_names[rng.below(2)], rng.below(2) == 0)
    route = ModelRoute {
      crew: name,
      has_cart,
      path: wander(world, has_cart, edit rng).1,
      shift: random_shift(edit rng),
    }

    if not routes.any(other => other.overlaps(route)) { routes.push(route) }
  }

  routes
}

test "the screen matches the model when crews have several routes" (seed: Int) {
  set_time_limit(120s)
  var rng = random.new(seed), world = random_world(edit rng)
  add_shafts(edit world, edit rng)
  routes = several_routes(world, edit rng)
  if rng.below(2) == 0 { revise(edit world, routes[0].path, edit rng) }
  check_visit(world, routes, 15, edit rng)
}

test "the screen, the chart and the saved routes match the model after each move" (seed: Int) {
  set_time_limit(120s)
  var rng = random.new(seed), world = random_world(edit rng)
  add_shafts(edit world, edit rng)
  var visit = Visit.new(world, several_routes(world, edit rng))
  for _ in 0..10 {
    if rng.below(5) == 0 { visit.save_elsewhere(crew_names[rng.below(2)], edit rng) }
    if visit.held is none or rng.below(2) == 0 {
      visit.move_dates(rng.below(visit.shown.size), rng.below(2) == 0)
    } else {
      visit.move_again(rng.below(2) == 0)
    }

    visit.check_site_screen()
    visit.check_chart()
    expect folder.load_routes(".") == visit.saved.map(route => route.to_route())
  }
}

test "whatever is done to the site's files, a move shows what a restart would, or is refused" (
  seed: Int,
) {
  set_time_limit(120s)
  var rng = random.new(seed), world = random_world(edit rng)
  var visit = Visit.new(world, several_routes(world, edit rng))
  for _ in 0..12 {
    if rng.below(2) == 0 { visit.edit_file(edit rng) }
    at = rng.below(3)
    match rng.below(8) {
      0 => visit.walk(edit rng)
      1 => visit.check_chart()
      2 => visit.save(crew_names[at], random_shift(edit rng), rng.below(3) > 0)
      3 => visit.edit_when(at, random_shift(edit rng))
      4 => visit.delete(at, rng.below(3) > 0)
      else => visit.move_dates(at, rng.below(2) == 0)
    }

    visit.check_site_screen()
    expect folder.load_routes(".") == visit.saved.map(route => route.to_route())
  }
}
