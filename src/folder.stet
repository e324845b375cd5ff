// The files in a site's folder.
import io
import ./mistake { Mistake }
import ./plan { Plan }

// `message` names the file, and says what's wrong.
pub data FileProblem { message: Text }

fn read_text(folder: Path, name: Str) -> Text {
  io.read_text("{folder}/{name}") catch e { fail FileProblem { message: "{e.unquoted()}" } }
}

pub fn load_plan(folder: Path) -> Plan {
  Plan.parse(read_text(folder, "floors.txt")) catch Mistake(e) {
    fail FileProblem { message: "floors.txt: {e.message}" }
  }
}
