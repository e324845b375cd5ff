// sitewalk FOLDER [--report]
//
// Loads the building site in FOLDER, and shows it on the terminal until the user quits.
import cli
import io
import screen_io { ScreenIo }
import system
import terminal
import extra/term_ui as ui
import ./app { App }
import ./dialogs
import ./folder
import ./outlook
import ./report_text
import ./roster
import ./view

// Nothing else writes a file, and these four have their own claims about which routes they keep.
claim never uses files except [
  files.read,
  folder.save_route,
  folder.set_when,
  folder.move_dates,
  folder.delete_route,
]

// A save, an edit or a delete is only reached through the dialogs, which claim that the user has
// agreed to any loss.
claim never uses folder.save_route except [dialogs.show]
claim never uses folder.set_when except [dialogs.show]
claim never uses folder.delete_route except [dialogs.show]

// A move asks nothing, since it loses no route.
claim never uses folder.move_dates except [App.move_dates]

// Walks a building site on any date in its schedule. FOLDER holds floors.txt and schedule.csv,
// and the routes that you save are kept there in routes.json.
data Options {
  folder: cli.File,
  report: Bool,  // print the report on every route, and exit
}

Options is cli.Cli { folder as "FOLDER" }

// How long the program has to finish after a signal such as SIGTERM.
const time_to_stop = 5s

// Takes over the terminal, runs the view until it ends, and then puts the terminal back.
fn run_on_screen(edit app: App, site_folder: Path) -> ui.Ending {
  (ending, received) = terminal.full_screen(time_to_stop, screen => with ScreenIo = screen.io() {
    ui.run(edit app, (edit draft, edit provider) => with ui.View = edit provider {
      view.show(edit draft, site_folder)
    })
  })

  // If a signal stopped the program, it exits by that signal once main has returned.
  if received is some(signal) { Signals.exit_with_signal(signal) }
  ending
}

fn main() -> u8 {
  options = cli.read<Options>("sitewalk") catch e { return cli.report(e) }
  site_folder = options.folder.path()
  (site, routes) = (folder.load_site(site_folder), folder.load_routes(site_folder)) catch e {
    return io.report(1, "sitewalk: {system.unquoted_line(e.message)}")
  }

  if options.report {
    outlooks = outlook.survey(site, roster.in_order(routes))
    Console.print(report_text.write(site, outlooks).trim_end())
    return 0
  }

  var app = App.new(site, routes)
  ending = run_on_screen(edit app, site_folder) catch e {
    return io.report(1, "sitewalk: can't use the terminal: {e}")
  }

  match ending {
    :quit => 0
    :interrupted => 130  // as a shell reports Ctrl-C
  }
}
