// leftovers PAST WORK [--client NAME]
//
// Edits a new proposal, and lights up the details in it that belonged to an earlier client.
import cli
import io
import screen_io { ScreenIo }
import system
import terminal
import extra/term_ui as ui
import ./app { App }
import ./archive { Archive }
import ./draft { Draft }
import ./editor { Editor }
import ./saved
import ./view
import ./work_folder { WorkFolder }

// Edits a proposal, and lights up what's left over from earlier clients. PAST has a folder of .txt
// or .md proposals for each client. WORK is a folder for the new proposal, and is made if need be.
data Options {
  past: cli.File,
  work: cli.File,
  client: ClientName?,  // who the proposal is for, which is needed to start a new one
}

type ClientName = Text where not it.is_blank(), "can't be blank"

Options is cli.Cli { past as "PAST", work as "WORK", client as "--client NAME" }

const save_interval = 1s

// How long the program has to finish after a signal such as SIGTERM.
const time_to_stop = 5s

// Files are only written or locked by these, which say what they may replace.
claim never uses files except [
  files.read,
  work_folder.lock,
  WorkFolder.peek_at_draft,
  WorkFolder.save,
  WorkFolder.export,
]

// A draft only counts as saved once it has been.
claim never uses Editor.mark_saved except [save_changes]

type Failure { message: LogLine }

fn load_archive(folder: Path) -> Archive {
  past = archive.load(folder) catch e {
    fail Failure { message: "can't read the past proposals: {e}" }
  }

  if past.proposals.is_empty() {
    fail Failure { message: "found no past proposals, such as PAST/CLIENT/NAME.txt or NAME.md" }
  }

  past
}

fn lock_work_folder(work: Path, past: Path) -> WorkFolder {
  // Otherwise the draft's own exports would be learned from, and its leftovers could look shared.
  is_inside = io.is_within(work, past) catch e { fail Failure { message: "can't use WORK: {e}" } }
  if is_inside {
    fail Failure { message: "WORK has to be outside the folder of past proposals" }
  }

  work_folder.lock(work) catch e {
    if e.reason is :busy {
      fail Failure { message: "that draft is open in another window" }
    }

    fail Failure { message: "can't use WORK: {e}" }
  }
}

fn open_draft(edit work: WorkFolder, client: ClientName?) -> Draft {
  existing = work.adopt_draft() catch e {
    fail match e {
      io.Error(error) => Failure { message: "can't read the draft: {error}" }
      saved.Damaged(damage) => Failure {
        message: "draft.json isn't a draft: {system.unquoted_line(damage.reason)}",
      }
    }
  }

  if existing is some(found) {
    if client is some(name) and not archive.is_same_client(name, found.client) {
      fail Failure { message: "that draft is for {found.client}, so choose another WORK folder" }
    }

    return found
  }

  started = Draft.new(client else fail Failure { message: "to start a draft, add --client NAME" })
  work.save(started) catch e { fail Failure { message: "can't save the draft: {e}" } }
  started
}

// Editing goes on after a failure, and the save is tried again.
fn save_changes(work: WorkFolder, edit app: App) {
  claim before Editor.mark_saved(editor) {
    last WorkFolder.save(_, written) returned _ and written == editor.draft
  }

  // If it still isn't saved, the reason is there to be shown.
  claim app.editor.is_saved or app.save_failure is not none

  if app.editor.is_saved { return }
  work.save(app.editor.draft) catch e {
    app.save_failure = "{e}"
    return
  }

  app.editor.mark_saved()
  app.save_failure = none
}

// The file may have been removed, damaged or moved away since the draft was marked as saved.
fn save_before_leaving(work: WorkFolder, edit app: App) {
  if app.editor.is_saved and not has_draft(work) { app.editor.mark_unsaved() }
  save_changes(work, edit app)
}

fn has_draft(work: WorkFolder) -> Bool {
  found = work.peek_at_draft() catch _ { return false }
  found is not none
}

// The first Ctrl-Q after a failed save only warns, so that the user can make room and try again.
fn quit_if_saved(work: WorkFolder, edit app: App) {
  warning = "Ctrl-Q again quits anyway, and prints the draft's file for you to keep."
  save_before_leaving(work, edit app)
  if app.editor.is_saved or app.notice == warning { return ui.quit() }
  (app.screen, app.notice) = (:editing, warning)
}

fn export(work: WorkFolder, edit app: App) {
  cleared = app.editor.clear_for_export() else panic("an export is only offered if nothing is lit")
  app.screen = :editing
  name = work.export(cleared) catch e {
    app.notice = "Not exported: {e}"
    return
  }

  app.notice = "Exported as {name}, in {work.path.display()}"
}

fn serve_requests(work: WorkFolder, edit app: App) {
  claim if old app.request is some(:save) { WorkFolder.save called }

  if not app.editor.is_saved and ui.every("save", save_interval) { save_changes(work, edit app) }
  request = app.request.take() else return
  match request {
    :save => {
      app.editor.mark_unsaved()
      save_changes(work, edit app)
    }
    :export => export(work, edit app)
    :quit => quit_if_saved(work, edit app)
  }
}

fn run_on_screen(work: WorkFolder, edit app: App) -> ui.Ending {
  (ending, received) = terminal.full_screen(time_to_stop, screen => with ScreenIo = screen.io() {
    ui.run(edit app, (edit state, edit provider) => with ui.View = edit provider {
      view.show(edit state)
      serve_requests(work, edit state)
    })
  }) catch e {
    fail Failure { message: "can't use the terminal: {e}" }
  }

  // This takes effect when main returns.
  if received is some(signal) { Signals.exit_with_signal(signal) }
  ending
}

fn save_or_print(work: WorkFolder, edit app: App) {
  claim if succeeds { app.editor.is_saved }
  claim if fails { Console.print called }

  // An earlier save isn't trusted: the draft is written now, or its file is seen to open.
  claim if succeeds {
    WorkFolder.save returned _ or WorkFolder.peek_at_draft returned some(_)
  }

  save_before_leaving(work, edit app)
  if app.save_failure is some(reason) {
    Console.print(saved.encode(app.editor.draft))
    fail Failure {
      message: "can't save draft.json, so it's printed above: {system.unquoted_line(reason)}",
    }
  }
}

fn run(options: Options) -> u8 {
  // However the screen ends, the last changes are saved or else printed.
  claim after run_on_screen(_, _) returned _ { save_or_print called }
  claim after run_on_screen(_, _) failed _ { save_or_print called }

  past = load_archive(options.past.path())
  var work = lock_work_folder(options.work.path(), options.past.path())
  var app = App.new(past, open_draft(edit work, options.client))
  ending = run_on_screen(work, edit app) catch failure {
    save_or_print(work, edit app)
    fail failure
  }

  save_or_print(work, edit app)
  match ending {
    :quit => 0
    :interrupted => 130
  }
}

fn main() -> u8 {
  options = cli.read<Options>("leftovers") catch e { return cli.report(e) }
  run(options) catch failure { io.report(1, "leftovers: {failure.message}") }
}
