// deadlines FOLDER
//
// Opens the docket in FOLDER, and shows it on the terminal until the clerk quits. Then it prints
// the change notices that were issued meanwhile.
import cli
import io
import screen_io { ScreenIo }
import system
import terminal
import zone { Zone }
import extra/term_ui as ui
import ./app { App }
import ./days { Day }
import ./folder { Folder }
import ./records
import ./view

// Every change is saved through App.commit, whose claims say that it has its notice.
claim never uses Folder.save except [App.commit]

// No file is ever replaced or removed but by a save of the docket. Any other needs a free name.
claim never uses files except [files.read, folder.lock, Folder.save, io.save_new]

// Keeps a tree of legal deadlines in FOLDER, which is made if it's new.
data Options { folder: cli.File }

Options is cli.Cli { folder as "FOLDER" }

// How long the program has to finish after a signal such as SIGTERM.
const time_to_stop = 5s

type Failure { message: LogLine }

fn today(local: Zone) -> Day { local.to_local(Clock.now()).date.day_number() }

// Takes over the terminal, runs the view until it ends, and then puts the terminal back.
fn run_on_screen(edit app: App, local: Zone) -> ui.Ending {
  // Without the mouse, the terminal lets the clerk select and copy a notice.
  options = ui.Options { uses_mouse: false }
  (ending, received) = terminal.full_screen(time_to_stop, screen => with ScreenIo = screen.io() {
    ui.run(edit app, options, (edit draft, edit provider) => with ui.View = edit provider {
      draft.today = today(local)
      view.show(edit draft)
    })
  })

  // If a signal stopped the program, it exits by that signal once main has returned.
  if received is some(signal) { Signals.exit_with_signal(signal) }
  ending
}

fn run(path: Path) -> ui.Ending {
  local = zone.local(system.time_zone()) catch e {
    fail Failure { message: "can't tell today's date: {e}" }
  }

  _lock = folder.lock(path) catch e {
    if e.reason is :busy {
      fail Failure { message: "that docket is open in another window" }
    }

    fail Failure { message: "can't use the folder: {e}" }
  }

  opened = Folder.open(path) catch e {
    message: LogLine = match e {
      io.Error(error) => "can't read the docket: {error}"
      records.Damaged(damage) => "docket.json is damaged: {system.unquoted_line(damage.reason)}"
    }

    fail Failure { message }
  }

  var app = App.start(opened, today(local))
  old_notices = app.notices().size
  ending = run_on_screen(edit app, local) catch e {
    fail Failure { message: "can't use the terminal: {e}" }
  }

  for index in old_notices..app.notices().size {
    Console.print(app.notices()[index].printed(index + 1))
  }

  ending
}

fn main() -> u8 {
  options = cli.read<Options>("deadlines") catch e { return cli.report(e) }
  ending = run(options.folder.path()) catch e { return io.report(1, "deadlines: {e.message}") }
  match ending {
    :quit => 0
    :interrupted => 130  // as a shell reports Ctrl-C
  }
}
