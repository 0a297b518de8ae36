// The folder that holds one draft and its exports. This is the only module that writes files.
import io
import ./draft { Draft }
import ./leftovers { Cleared }
import ./saved

// Keeps other copies of the program out for as long as the result is held.
pub fn lock(folder: Path) -> io.Lock {
  io.make_folders(folder)
  io.lock("{folder}/", wait: 0s)
}

// Returns none if no draft has been started here.
pub fn load(folder: Path) -> Draft? {
  contents = io.read("{folder}/draft.json") catch io.Error { reason: :missing, .. } { return none }
  saved.decode(contents)
}

pub fn save(folder: Path, draft: Draft) { io.save("{folder}/draft.json", saved.encode(draft)) }

// Writes proposal.txt, or if that's taken, proposal-2.txt and so on. Returns the file's name.
pub fn export(folder: Path, cleared: Cleared) -> Text {
  var name = "proposal.txt", number = 1
  loop {
    io.save_new("{folder}/{name}", cleared.text) catch io.Error { reason: :exists, .. } {
      number += 1
      name = "proposal-{number}.txt"
      continue
    }

    return name
  }
}
