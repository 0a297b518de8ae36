// leftovers PAST --client NAME
//
// Edits a new proposal, and lights up the details in it that belonged to an earlier client.
import cli
import io
import screen_io { ScreenIo }
import terminal
import extra/term_ui as ui
import ./app { App }
import ./archive { Archive }
import ./draft { Draft }
import ./view

// Edits a proposal, and lights up what's left over from earlier clients. PAST has a folder of .txt
// or .md proposals for each client.
data Options {
  past: cli.File,
  client: Text,  // who the new proposal is for
}

Options is cli.Cli { past as "PAST", client as "--client NAME" }

// How long the program has to finish after a signal such as SIGTERM.
const time_to_stop = 5s

type Failure { message: LogLine }

fn load_archive(folder: Path) -> Archive {
  past = archive.load(folder) catch e {
    fail Failure { message: "can't read the past proposals: {e}" }
  }

  if past.proposals.is_empty() {
    fail Failure { message: "found no past proposals, such as PAST/CLIENT/NAME.txt or NAME.md" }
  }

  past
}

fn run_on_screen(edit app: App) -> ui.Ending {
  (ending, received) = terminal.full_screen(time_to_stop, screen => with ScreenIo = screen.io() {
    ui.run(edit app, (edit state, edit provider) => with ui.View = edit provider {
      view.show(edit state)
    })
  }) catch e {
    fail Failure { message: "can't use the terminal: {e}" }
  }

  // This takes effect when main returns.
  if received is some(signal) { Signals.exit_with_signal(signal) }
  ending
}

fn run(options: Options) -> u8 {
  var app = App.new(load_archive(options.past.path()), Draft.new(options.client))
  match run_on_screen(edit app) {
    :quit => 0
    :interrupted => 130
  }
}

fn main() -> u8 {
  options = cli.read<Options>("leftovers") catch e { return cli.report(e) }
  run(options) catch failure { io.report(1, "leftovers: {failure.message}") }
}
