// Helpers for the tests that keep a site's folder on a fake disk.
import io
import json
import system { FakeDisk }
import ./app { App }
import ./folder
import ./roster { Roster }
import ./route { Route }
import ./site { Site }

with Fs, Disk, FileInfo, FileControl = FakeDisk.new()

// Writes routes.json as if by hand, so the routes may overlap.
pub fn put_on_disk(routes: [Route]) { io.save("routes.json", json.encode(Roster { routes })) }

// Puts the site's files on the disk, however full that is, and starts the program on what's there.
pub fn app_on(site: Site) -> App {
  Fs.files["floors.txt"] = copy site.source.floors.bytes
  Fs.files["schedule.csv"] = copy site.source.schedule.bytes
  App.new(folder.load_site("."), folder.load_routes("."))
}

// Returns each When in routes.json, as it would be typed.
pub fn saved_whens() -> List<Text> { folder.load_routes(".").map(saved => saved.days().typed()) }
