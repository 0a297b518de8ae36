// These tests run the real main on a simulated machine.
import file_details
import unix
import extra/tui
import server/scenarios {
  main_host, read_file, wait, power_loss, HostProcess, becomes_true, run_command, start_command,
  remove_file, write_file,
}

const arguments = "past work --client Harbor"
const quit = "\x11"

fn screen(editor: HostProcess) -> Text {
  var pane = tui.Pane.new(80, 24, 0)
  _ = pane.push(editor.terminal_output().bytes)
  pane.frame(0).text()
}

// Types the keys, and waits for the screen to show the text.
fn press(editor: HostProcess, keys: Str, expected: Str) {
  editor.type_text(keys)
  expect becomes_true(3s, () => screen(editor).contains(expected))
}

const borrow_from_acme = "\x0f\r\r"

fn start_editor(command: Str = arguments) -> HostProcess {
  editor = start_command(command, has_terminal: true)
  press(editor, "", "Proposal for Harbor")
  editor
}

fn write_past_proposals() {
  write_file("past/Acme/bid.txt", "We will open in Leeds.")
  write_file("past/Birch/bid.txt", "We will open in Cardiff.")
}

test "it edits a draft, and quits" with scenarios {
  scenarios.run(main, autostart: false, () => {
    write_past_proposals()
    editor = start_editor()
    press(editor, "\x1b[200~In Leeds\x1b[201~", "1 leftover")

    // These copy and undo, and don't stop the program.
    press(editor, "\x03\x1a", "nothing lit")
    editor.type_text(quit)
    expect editor.wait_for_exit(1s) == 0
  })
}

test "it says why it can't start" with scenarios {
  scenarios.run(main, autostart: false, () => {
    expect run_command(arguments).stderr.contains("can't read the past proposals")
    write_file("past/Acme/bid.docx", "PK")
    expect run_command(arguments).stderr.contains("found no past proposals")
    write_past_proposals()
    result = run_command(arguments)
    expect result.exit_code == 1 and result.stderr.contains("can't use the terminal")
  })
}

test "a draft comes back with its sources, even if the past proposal has changed" with scenarios {
  scenarios.run(main, autostart: false, () => {
    write_past_proposals()
    first = start_editor()
    first.type_text("{borrow_from_acme}{quit}")
    expect first.wait_for_exit(1s) == 0

    write_file("past/Acme/bid.txt", "We will open in Bath.")
    press(start_editor("past work"), "\x0e", "Leeds is a name or place, from Acme / bid.txt")
  })
}

test "a replacement that was undone is still offered after a new start" with scenarios {
  scenarios.run(main, autostart: false, () => {
    write_past_proposals()
    first = start_editor()
    first.type_text("{borrow_from_acme}\x05rYork\ru{quit}")
    expect first.wait_for_exit(1s) == 0
    press(start_editor(), "\x05r", "Replace with: York")
  })
}

test "Ctrl-L reaches the program, and what's replaced from its list is saved" with scenarios {
  scenarios.run(main, autostart: false, () => {
    write_past_proposals()
    editor = start_editor()
    press(editor, "{borrow_from_acme}\x0c", "Lit terms")
    press(editor, "\rYork\r", "Replaced 1 of 1")
    wait(2s)
    expect saved.decode(read_file("work/draft.json") else "").text() == "We will open in York.\n\n"
  })
}

test "Ctrl-T reaches the program, and starting or stopping is saved by itself" with scenarios {
  scenarios.run(main, autostart: false, () => {
    write_past_proposals()
    write_file("past/Acme/bid.txt", "We will open in spring")
    for (keys, shown) in [
      ("{borrow_from_acme}\t", "in spring"),
      ("\x1b[F\x14", "Watching spring: 1 lit"),
      ("\x0e", "spring is lit only because it's watched"),
      ("\x0e\x14", "Stopped watching spring"),
      ("", "nothing lit"),
    ] {
      editor = start_editor()
      press(editor, keys, shown)
      editor.type_text(quit)
      expect editor.wait_for_exit(1s) == 0
    }
  })
}

test "a draft survives a kill after a moment, and other signals at once" with scenarios {
  scenarios.run(main, autostart: false, () => {
    write_past_proposals()
    first = start_editor()
    press(first, "Dear all", "Dear all")
    signal = each(unix.SignalKind.kill, :term, :hup)
    if signal is :kill { wait(1500ms) }
    first.signal(signal)
    expect first.wait_for_exit(6s) is not none
    press(start_editor(), "", "Dear all")
  })
}

test "whatever fails during a save, the old draft or the new one is there" with scenarios {
  scenarios.run(main, autostart: false, () => {
    write_past_proposals()
    editor = start_editor()
    press(editor, "old\x13", "old")
    wait(2s)
    simulate(() => {
      editor.type_text(" new\x13")
      wait(2s)
    })

    editor.signal(:kill)
    text = saved.decode(read_file("work/draft.json") else "").text()
    expect text == "old" or text == "old new"
  })
}

test "Ctrl-S writes the draft again if its file has gone" with scenarios {
  scenarios.run(main, autostart: false, () => {
    write_past_proposals()
    editor = start_editor()
    press(editor, "precious", "precious")
    wait(2s)
    remove_file("work/draft.json")
    editor.type_text("\x13")
    wait(2s)
    expect read_file("work/draft.json") is some(file) and saved.decode(file).text() == "precious"
  })
}

test "however the program ends, it leaves a draft that opens, even if the file was lost"
    with scenarios {
  scenarios.run(main, autostart: false, () => {
    write_past_proposals()
    editor = start_editor()
    press(editor, "precious", "precious")
    wait(2s)
    remove_file("work/draft.json")
    remains: Str? = each(none, "", `{"client":"Har`)
    if remains is some(text) { write_file("work/draft.json", text) }
    ending: unix.SignalKind? = each(none, :term, :hup)
    if ending is some(signal) { editor.signal(signal) } else { editor.type_text(quit) }
    expect editor.wait_for_exit(6s) is not none
    press(start_editor(), "", "precious")
  })
}

test "quitting with nothing to save leaves alone a draft that was put in its place" with scenarios {
  scenarios.run(main, autostart: false, () => {
    write_past_proposals()
    editor = start_editor()
    press(editor, "mistake", "mistake")
    wait(2s)
    backup = saved.encode(Draft.new("Harbor"))
    write_file("work/draft.json", backup)
    editor.type_text(quit)
    expect editor.wait_for_exit(1s) == 0 and read_file("work/draft.json") == backup
  })
}

test "two windows can't edit one draft" with scenarios {
  scenarios.run(main, autostart: false, () => {
    write_past_proposals()
    first = start_editor()
    press(first, "mine", "mine")
    second = start_command(arguments, has_terminal: true)
    second.type_text("theirs{quit}")
    first.type_text("!")
    expect second.wait_for_exit(1s) == 1 and second.terminal_output().contains("another window")
    first.type_text(quit)
    expect first.wait_for_exit(1s) == 0
    expect saved.decode(read_file("work/draft.json") else "").text() == "mine!"
  })
}

test "on a full disk it warns, and then saves if there's room or else prints the draft"
    with scenarios {
  scenarios.run(main, autostart: false, () => {
    write_past_proposals()
    editor = start_editor()
    main_host().edit_disk(disk => disk.free_bytes = 0)
    press(editor, "precious", "Not saved")
    press(editor, "\x05", "Before you export")
    press(editor, quit, "Ctrl-Q again quits anyway")

    has_room = each(false, true)
    if has_room { main_host().edit_disk(disk => disk.free_bytes = 1 << 20) }
    editor.type_text(quit)
    expect editor.wait_for_exit(1s) == if has_room { 0 } else { 1 }
    kept = if has_room { read_file("work/draft.json") else "" } else { editor.terminal_output() }
    expect kept.contains(`"typed":"precious"`)
  })
}

test "it leaves alone a folder that it can't take for this draft" with scenarios {
  scenarios.run(main, autostart: false, () => {
    write_past_proposals()
    expect run_command("past work").stderr.contains("add --client NAME")
    expect run_command("past past/Harbor --client Harbor").stderr.contains("has to be outside")

    write_file("work/draft.json", "shopping list")
    expect run_command(arguments).stderr.contains("draft.json isn't a draft")
    expect read_file("work/draft.json") == "shopping list"

    write_file("work/draft.json", saved.encode(Draft.new("Cobalt")))
    expect run_command(arguments).stderr.contains("that draft is for Cobalt")

    write_file("work/draft.json", saved.encode(Draft.new("Harbor Foods")))
    expect run_command(arguments).stderr.contains(`that draft is for "Harbor Foods"`)
  })
}

test "nothing is exported until the review is done, and no export is replaced" with scenarios {
  scenarios.run(main, autostart: false, () => {
    write_past_proposals()
    editor = start_editor()
    press(editor, "{borrow_from_acme}\x05\r\x03", "leftover 1 of 1")
    wait(2s)
    expect read_file("work/proposal.txt") is none

    press(editor, "rYork\r\r", "Exported as proposal.txt")
    press(editor, "\x1a\x05a\r", "Exported as proposal-2.txt")
    expect read_file("work/proposal.txt") == "We will open in York.\n\n"
    expect read_file("work/proposal-2.txt") == "We will open in Leeds.\n\n"
    expect read_file("past/Acme/bid.txt") == "We will open in Leeds."
  })
}

test "each export takes the first name that's free" with scenarios {
  scenarios.run(main, autostart: false, () => {
    write_file("past/Acme/bid.txt", "We plan routes.")
    write_file("past/Birch/bid.txt", "We plan routes for vans in Hull.")
    write_file("work/proposal.txt", "first")
    write_file("work/proposal-3.txt", "third")
    editor = start_for("Nova")
    press(editor, "\x0f\r\x01\r\x05\r", "Exported as proposal-2.txt")
    press(editor, "\x05\r", "Exported as proposal-4.txt")
    expect read_file("work/proposal.txt") == "first" and read_file("work/proposal-3.txt") == "third"
    for number in [2, 4] {
      expect read_file("work/proposal-{number}.txt") == "We plan routes."
    }
  })
}

test "an export that fails says so" with scenarios {
  scenarios.run(main, autostart: false, () => {
    write_past_proposals()
    editor = start_editor()
    main_host().edit_disk(disk => disk.free_bytes = 0)
    press(editor, "Hello\x05\r", "Not exported")
    expect read_file("work/proposal.txt") is none
  })
}

test "a linked folder or file is listed as a link, and isn't a client" with scenarios {
  scenarios.run(main, autostart: false, () => {
    write_past_proposals()
    write_file("elsewhere/bid.txt", "We will open in Bath.")
    main_host().edit_disk(disk => with Fs, Disk, FileInfo, FileControl = edit disk {
      file_details.make_symlink("../elsewhere", "past/Cobalt")
      file_details.make_symlink("../../elsewhere/bid.txt", "past/Birch/l.txt")
    })

    editor = start_editor()
    press(editor, "\x0f", "Not read: Birch/l.txt is a link")
    press(editor, "", "Not read: Cobalt is a link")
    press(editor, "\r\r\x05", "Used by 1 of 2 past clients")
  })
}

fn rename(from: Str, to: Str) {
  main_host().edit_disk(disk => with Fs, Disk, FileInfo, FileControl = edit disk {
    expect Fs.rename(:path("./{from}"), :path("./{to}")) is :done
  })
}

fn start_for(client: Str) -> HostProcess {
  editor = start_command("past work --client {client}", has_terminal: true)
  press(editor, "", "Proposal for {client}")
  editor
}

fn close(editor: HostProcess) {
  editor.type_text(quit)
  expect editor.wait_for_exit(1s) == 0
}

fn text_in(folder: Str) -> Text {
  saved.decode(read_file("{folder}/draft.json") else "").text()
}

test "a draft.json that's a link isn't opened, and is left as it was" with scenarios {
  scenarios.run(main, autostart: false, () => {
    write_past_proposals()
    first = start_for("Nova")
    press(first, borrow_from_acme, "1 leftover")
    close(first)
    before = read_file("work/draft.json") else panic("the draft was saved")
    write_file("moved.json", before)
    remove_file("work/draft.json")
    main_host().edit_disk(disk => with Fs, Disk, FileInfo, FileControl = edit disk {
      file_details.make_symlink("../moved.json", "work/draft.json")
    })

    second = start_command("past work", has_terminal: true)
    expect second.wait_for_exit(1s) == 1
    expect second.terminal_output().contains("can't read the draft")
    expect read_file("moved.json") == before
    main_host().edit_disk(disk => with Fs, Disk, FileInfo, FileControl = edit disk {
      expect file_details.link_target("work/draft.json") == "../moved.json"
    })
  })
}

test "a window whose folder was renamed leaves the next draft alone, until its own is put back"
    with scenarios {
  scenarios.run(main, autostart: false, () => {
    write_past_proposals()
    first = start_for("Nova")
    press(first, "Nova text", "Nova text")
    wait(2s)
    rename("work", "nova")
    second = start_for(each("Orion", "Nova"))
    press(second, "Orion text\x13", "Orion text")
    is_open = each(false, true)
    if not is_open { close(second) }

    press(first, " more", "Not saved: another window")
    press(first, "\x13\x05\r", "Not exported: another window")
    press(first, quit, "Ctrl-Q again quits anyway")
    expect text_in("work") == "Orion text" and read_file("work/proposal.txt") is none

    rename("work", "orion")
    rename("nova", "work")
    wait(2s)
    expect not screen(first).contains("Not saved") and text_in("work") == "Nova text more"
    close(first)
    if is_open { press(second, " too", "Not saved: another window") }
    expect text_in("work") == "Nova text more" and text_in("orion") == "Orion text"
  })
}

// What comes to be at WORK while the first window is open, and whether that window may write there.
table Swap        | is_free: Bool {
  empty_folder    | true
  own_copy        | true
  own_backup      | true
  other_client    | false
  same_client     | false
  copy_carried_on | false
  dropped_in      | false
  since_damaged   | false
}

// The first window's draft is empty, so another for its client differs only in who began it.
fn make_swap(swap: Swap, is_left_open: Bool) {
  own = read_file("work/draft.json") else panic("the first window has begun a draft")
  if swap is not :own_backup { rename("work", "aside") }
  match swap {
    :empty_folder => return write_file("work/notes.txt", "")
    :own_copy | :own_backup => return write_file("work/draft.json", own)
    :copy_carried_on => write_file("work/draft.json", own)
    else => {}
  }

  second = start_for(if swap is :other_client { "Orion" } else { "Nova" })
  if swap is not :same_client { press(second, "theirs\x13", "theirs") }
  if not is_left_open { close(second) }
  if swap is :since_damaged { write_file("work/draft.json", `{"client":"No`) }
  if swap is :dropped_in {
    write_file("aside/draft.json", read_file("work/draft.json") else "")
    rename("work", "theirs")
    rename("aside", "work")
  }
}

type Writing = by_itself | save | export | quit | signal

test "whatever takes its folder's place, a window writes there just if it's no other window's"
    with scenarios {
  scenarios.run(main, autostart: false, () => {
    write_past_proposals()
    first = start_for("Nova")
    swap = each(Swap.all)
    make_swap(swap, is_left_open: not swap.is_free and each(false, true))
    before = read_file("work/draft.json")
    press(first, "mine", "mine")
    writing = each(Writing.all)
    match writing {
      :by_itself => {}
      :save => first.type_text("\x13")
      :export => first.type_text("\x05\r")
      :quit => first.type_text(if swap.is_free { quit } else { quit + quit })
      :signal => first.signal(:term)
    }

    wait(2s)
    is_exported = swap.is_free and writing is :export
    expect read_file("work/proposal.txt") == if is_exported { "mine" } else { none }
    if swap.is_free {
      expect text_in("work") == "mine"
      return
    }

    expect read_file("work/draft.json") == before
    told = if writing is :quit | :signal { `"typed":"mine"` } else { "Not saved" }
    expect first.terminal_output().contains(told)
  })
}

test "a window doesn't take the next draft for its own when it quits" with scenarios {
  scenarios.run(main, autostart: false, () => {
    write_past_proposals()
    first = start_for("Nova")
    press(first, "precious\x13", "precious")
    remove_file("work/draft.json")
    rename("work", "aside")
    close(start_for("Nova"))
    press(first, quit, "Ctrl-Q again quits anyway")
    first.type_text(quit)
    expect first.wait_for_exit(1s) == 1 and first.terminal_output().contains(`"typed":"precious"`)
  })
}

test "a window that has gone on in a new folder stops once another window opens it" with scenarios {
  scenarios.run(main, autostart: false, () => {
    write_past_proposals()
    first = start_for("Nova")
    make_swap(:own_copy, is_left_open: false)
    press(first, "mine\x13", "mine")
    second = start_for("Nova")
    press(first, " more\x13", "Not saved: another window")
    press(second, "theirs\x13", "theirs")
    close(second)
    wait(2s)
    expect text_in("work") == "theirsmine"
  })
}
