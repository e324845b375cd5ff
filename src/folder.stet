// The files in a site's folder.
import io
import ./mistake { Mistake }
import ./plan { Plan }
import ./schedule
import ./site { Site }

// `message` names the file, and says what's wrong.
pub data FileProblem { message: Text }

fn read_text(folder: Path, name: Str) -> Text {
  io.read_text("{folder}/{name}") catch e { fail FileProblem { message: "{e.unquoted()}" } }
}

pub fn load_site(folder: Path) -> Site {
  plan = Plan.parse(read_text(folder, "floors.txt")) catch Mistake(e) {
    fail FileProblem { message: "floors.txt: {e.message}" }
  }

  jobs = schedule.parse(read_text(folder, "schedule.csv"), plan) catch Mistake(e) {
    fail FileProblem { message: "schedule.csv: {e.message}" }
  }

  Site.new(plan, jobs)
}
