// The files in a site's folder.
import io
import json
import ./mistake { Mistake }
import ./move { Move, Moved }
import ./plan { Plan }
import ./roster { Roster }
import ./route { Route }
import ./schedule
import ./site { Site, Source }
import ./when { When }

// How long to wait for another copy of the program to finish saving.
const save_wait = 5s

// `message` names the file, and says what's wrong.
pub data FileProblem { message: Text }

// The routes that routes.json holds after a change, and what that change returned.
pub data Written<T> { routes: List<Route>, answer: T }

fn read_text(folder: Path, name: Str) -> Text {
  io.read_text("{folder}/{name}") catch e { fail FileProblem { message: "{e.unquoted()}" } }
}

pub fn load_site(folder: Path) -> Site {
  floors = read_text(folder, "floors.txt")
  plan = Plan.parse(floors) catch Mistake(e) {
    fail FileProblem { message: "floors.txt: {e.message}" }
  }

  job_lines = read_text(folder, "schedule.csv")
  jobs = schedule.parse(job_lines, plan) catch Mistake(e) {
    fail FileProblem { message: "schedule.csv: {e.message}" }
  }

  Site.new(Source { floors, schedule: job_lines }, plan, jobs)
}

// Says whether the site's files can both be read, and still hold this.
pub fn still_holds(folder: Path, source: Source) -> Bool {
  (read_text(folder, "floors.txt") == source.floors
      and read_text(folder, "schedule.csv") == source.schedule) catch FileProblem(_) {
    false
  }
}

pub fn load_routes(folder: Path) -> List<Route> {
  contents = io.read("{folder}/routes.json") catch e {
    if e.reason is :missing { return [] }
    fail FileProblem { message: "{e.unquoted()}" }
  }

  decode(contents).routes
}

// Returns all the routes that the file now holds, which may include some from another user.
pub fn save_route(folder: Path, route: Route, replacing: [Route]) -> List<Route> {
  claim before encode(now) {
    now.routes.has(route)
      and last decode returned was
      and keeps_all_but(was, now, replacing)
      and if roster.has_no_overlap(was.routes) { roster.has_no_overlap(now.routes) }
  }

  claim if succeeds {
    result.has(route) and last encode(now) returned _ and result == now.routes
  }

  change_roster(folder, (edit saved) => saved.put(route, replacing)).routes
}

pub fn delete_route(folder: Path, route: Route) -> List<Route> {
  claim before encode(now) {
    last decode returned was
      and keeps_all_but(was, now, [route])
      and (if was.routes.has(route) { now.routes.size < was.routes.size })
      and if roster.has_no_overlap(was.routes) {
        not now.routes.has(route) and roster.has_no_overlap(now.routes)
      }
  }

  claim if succeeds { last encode(now) returned _ and result == now.routes }

  change_roster(folder, (edit saved) => saved.remove(route)).routes
}

pub fn set_when(folder: Path, route: Route, days: When?) -> List<Route> {
  claim before encode(now) {
    last decode returned was
      and now.routes.size == was.routes.size
      and (every at, saved in was.routes {
        now.routes[at] == saved
          or (saved == route and now.routes[at] == Route { ..route, when: days })
      })
      and (if was.routes.has(route) { now.routes.has(Route { ..route, when: days }) })
      and if roster.has_no_overlap(was.routes) { roster.has_no_overlap(now.routes) }
  }

  claim if succeeds { last encode(now) returned _ and result == now.routes }

  change_roster(folder, (edit saved) => saved.set_when(route, days)).routes
}

// The routes that move are chosen from the file as it is now, and are all written at once.
pub fn move_dates(folder: Path, asked: Move) -> Written<Moved> {
  claim before encode(now) {
    last decode returned was
      and (any from in 0..was.routes.size {
        was.routes[from] == asked.route
          and move.is_move(was.routes, now.routes, from, asked.offset, asked.previous)
      })
      and if roster.has_no_overlap(was.routes) { roster.has_no_overlap(now.routes) }
  }

  claim if succeeds { last encode(now) returned _ and result.routes == now.routes }
  claim if succeeds {
    last decode returned was and any from in 0..was.routes.size {
      was.routes[from] == asked.route
        and move.is_move(was.routes, result.routes, from, asked.offset, asked.previous)
        and move.lists_moved_routes(result.answer, was.routes, result.routes, from, asked.previous)
    }
  }

  change_roster(folder, (edit saved) => asked.apply(edit saved))
}

spec fn keeps_all_but(was: Roster, now: Roster, given_up: [Route]) -> Bool {
  now.routes.size >= was.routes.size - given_up.size
    and every kept in was.routes { now.routes.has(kept) or given_up.has(kept) }
}

fn change_roster<T, E>(folder: Path, change: readonly fn(edit Roster) -> T fails E) -> Written<T> {
  var saved = Roster {}, answer: T? = none
  io.update("{folder}/routes.json", wait: save_wait, contents => {
    saved = decode(contents)
    answer = change(edit saved)
    encode(saved)
  }) catch io.Error(e) {
    fail FileProblem { message: "{e.unquoted()}" }
  }

  Written { routes: saved.routes, answer: answer else panic("the change was made") }
}

fn encode(saved: Roster) -> List<u8> {
  claim decode(result) == saved

  "{json.encode(saved)}\n".into_bytes()
}

// `contents` is none if there's no file yet.
fn decode(contents: [u8]?) -> Roster {
  bytes = contents else return Roster {}
  json.decode_saved<Roster>(bytes) catch e { fail FileProblem { message: "routes.json: {e}" } }
}
