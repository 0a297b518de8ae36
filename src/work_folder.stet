// The folder that holds one draft and its exports. This is the only module that writes files.
import io
import ./draft { Draft }
import ./leftovers { Cleared }
import ./saved

// Keeps other copies of the program out for as long as the result is held.
pub fn lock(folder: Path) -> io.Lock {
  claim never uses files except [io.make_folders, io.lock]

  io.make_folders(folder)
  io.lock("{folder}/", wait: 0s)
}

fn draft_file(folder: Path) -> Path { "{folder}/draft.json" }

// Returns none if no draft has been started here.
pub fn load(folder: Path) -> Draft? {
  contents = io.read(draft_file(folder)) catch io.Error { reason: :missing, .. } { return none }
  saved.decode(contents)
}

pub fn save(folder: Path, draft: Draft) {
  // The draft's own file is the only one that's replaced, and it's replaced whole.
  claim never uses files except [io.save]
  claim before io.save(path, contents, is_durable) {
    path == draft_file(folder) and contents == saved.encode(draft) and is_durable
  }

  claim if succeeds { io.save returned _ }

  io.save(draft_file(folder), saved.encode(draft))
}

// Writes proposal.txt, or if that's taken, proposal-2.txt and so on. Returns the file's name.
pub fn export(folder: Path, cleared: Cleared) -> Text {
  // It writes just the text that was cleared, and never over another file.
  claim never uses files except [io.save_new]
  claim before io.save_new(_, contents, _) { contents == cleared.text }
  claim if succeeds { io.save_new returned _ }

  var name = "proposal.txt", number = 1
  loop {
    io.save_new("{folder}/{name}", cleared.text) catch io.Error { reason: :exists, .. } {
      number += 1
      name = "proposal-{number}.txt"
      continue
    }

    return name
  }
}
