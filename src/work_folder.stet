// The folder that holds one draft. This is the only module that writes files.
import io
import ./draft { Draft }
import ./saved

// Keeps other copies of the program out for as long as the result is held.
pub fn lock(folder: Path) -> io.Lock {
  io.make_folders(folder)
  io.lock("{folder}/", wait: 0s)
}

// Returns none if no draft has been started here.
pub fn load(folder: Path) -> Draft? {
  contents = io.read("{folder}/draft.json") catch io.Error { reason: :missing, .. } { return none }
  saved.decode(contents)
}

pub fn save(folder: Path, draft: Draft) { io.save("{folder}/draft.json", saved.encode(draft)) }
