// These tests run the real main on a simulated machine.
import extra/tui
import server/scenarios { HostProcess, becomes_true, run_command, start_command, write_file }

const arguments = "past --client Harbor"
const quit = "\x11"

fn screen(editor: HostProcess) -> Text {
  var pane = tui.Pane.new(80, 24, 0)
  _ = pane.push(editor.terminal_output().bytes)
  pane.frame(0).text()
}

// Types the keys, and waits for the screen to show the text.
fn press(editor: HostProcess, keys: Str, expected: Str) {
  editor.type_text(keys)
  expect becomes_true(3s, () => screen(editor).contains(expected))
}

fn write_past_proposals() {
  write_file("past/Acme/bid.txt", "We will open in Leeds.")
  write_file("past/Birch/bid.txt", "We will open in Cardiff.")
}

test "it edits a draft, and quits" with scenarios {
  scenarios.run(main, autostart: false, () => {
    write_past_proposals()
    editor = start_command(arguments, has_terminal: true)
    press(editor, "\x1b[200~In Leeds\x1b[201~", "1 leftover")

    // These copy and undo, and don't stop the program.
    press(editor, "\x03\x1a", "nothing lit")
    editor.type_text(quit)
    expect editor.wait_for_exit(1s) == 0
  })
}

test "it says why it can't start" with scenarios {
  scenarios.run(main, autostart: false, () => {
    expect run_command(arguments).stderr.contains("can't read the past proposals")
    write_file("past/Acme/bid.docx", "PK")
    expect run_command(arguments).stderr.contains("found no past proposals")
    write_past_proposals()
    result = run_command(arguments)
    expect result.exit_code == 1 and result.stderr.contains("can't use the terminal")
  })
}
