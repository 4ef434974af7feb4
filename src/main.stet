// permit-routes FILE
//
// A full-screen editor of the road segments, bridges and permits in FILE.
import cli
import file_changes
import io
import screen_io { ScreenIo }
import system
import terminal
import extra/term_ui as ui
import ./app { App }
import ./network { Network }
import ./network_file
import ./store { Store }
import ./view

// Edits the road segments, bridges and permits in FILE.
data Options { file: cli.File }

Options is cli.Cli { file as "FILE" }

// The only way to write a file is the one that refuses to overwrite someone else's change.
claim never uses files except [file_changes.snapshot, file_changes.Snapshot.replace_if_unchanged]
claim never uses file_changes.Snapshot.replace_if_unchanged except [Store.save]

// Flags come only from a split or from the file, and only the action behind `c` clears them.
claim never uses Network.restore_flags except [network_file.decode]
claim never uses Network.clear_flags except [App.clear_flags]

// How long the program has to finish after a signal such as SIGTERM.
const time_to_stop = 5s

// Takes over the terminal, runs the view until it ends, and then puts the terminal back.
fn run_on_screen(edit app: App) -> ui.Ending {
  // So what `App.save` claims about a missing file holds for the whole session.
  claim never uses Store.open except [App.save]

  (ending, received) = terminal.full_screen(time_to_stop, screen => with ScreenIo = screen.io() {
    ui.run(edit app, (edit draft, edit provider) => with ui.View = edit provider {
      view.show(edit draft)
    })
  })

  // If a signal stopped the program, it exits by that signal once main has returned.
  if received is some(signal) { Signals.exit_with_signal(signal) }
  ending
}

fn main() -> u8 {
  options = cli.read<Options>("permit-routes") catch e { return cli.report(e) }
  store = Store.open(options.file.path()) catch e {
    return match e {
      io.Error(reason) => io.report(1, "permit-routes: {reason}")
      network_file.Invalid(invalid) => {
        io.report(1, "permit-routes: {system.unquoted_line(invalid.reason)}")
      }
    }
  }

  var app = App.new(store)
  ending = run_on_screen(edit app) catch e {
    return io.report(1, "permit-routes: can't use the terminal: {e}")
  }

  match ending {
    :quit => 0
    :interrupted => 130  // as a shell reports Ctrl-C
  }
}
