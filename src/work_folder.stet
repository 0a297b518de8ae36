// The folder that holds one draft and its exports. This is the only module that writes files.
import io
import uuid
import ./clearance { Cleared }
import ./draft { Draft }
import ./saved

const draft_file = "draft.json"

// One window's hold on the folder that was at `path` when it started. A folder can be renamed at
// any moment, so a file is only written through an open folder that's locked, and never by its
// path.
pub type WorkFolder {
  pub readonly path: Path,
  folder: io.Folder,
  lock: io.Lock,
  // Each draft.json that this window writes has this id in it.
  pub readonly window: Text,
  // What draft.json held when this window opened it.
  opened: List<u8>? = none,
}

pub data Taken {}

Taken is Shown {
  fn text(self) -> LogLine { "another window's draft is in this folder now" }
}

// Keeps other copies of the program out for as long as the result is held.
pub fn lock(path: Path) -> WorkFolder {
  claim never uses files except [io.Folder.open_or_create, io.Folder.lock]

  folder = io.Folder.open_or_create(path)
  held = folder.lock(wait: 0s)
  WorkFolder { path, folder, lock: held, window: "{uuid.v4(Random.bytes(16))}" }
}

fn read_draft(folder: io.Folder) -> List<u8>? {
  folder.read(draft_file) catch io.Error { reason: :missing, .. } { return none }
}

// Returns the draft for this window to carry on with, or none if none has been started here.
pub fn WorkFolder.open(edit self) -> Draft? {
  @opened = read_draft(@folder)
  if @opened is some(contents) { saved.decode(contents) } else { none }
}

// Whether this window opened or wrote these contents of draft.json.
fn WorkFolder.is_own(self, contents: [u8]) -> Bool {
  @opened == contents or saved.window_of(contents) == @window
}

// The folder that's at the path just now. `lock` is none if it's the one that this window holds.
data Visit { folder: io.Folder, lock: io.Lock? = none }

// A folder that has taken the place of this window's will do, unless it has another draft.json.
fn WorkFolder.visit(self) -> Visit {
  folder = io.Folder.open_to_edit(@path)
  if folder.stat() is some(found) and @folder.stat() is some(held) and found.is_same_file(held) {
    return Visit { folder }
  }

  // Looking before the lock too saves keeping out a window that has a right to the folder.
  @check_free(folder)
  taken = folder.lock(wait: 0s) catch io.Error { reason: :busy, .. } { fail Taken {} }
  @check_free(folder)
  Visit { folder, lock: taken }
}

fn WorkFolder.check_free(self, folder: io.Folder) {
  if read_draft(folder) is some(contents) and not @is_own(contents) { fail Taken {} }
}

// Another window's draft can be put in this window's own folder too. A damaged file isn't one.
fn WorkFolder.visit_to_write(self) -> Visit {
  claim never uses files except [files.read, io.Folder.open_to_edit, io.Folder.lock]

  here = @visit()
  contents = read_draft(here.folder) else return here
  if not @is_own(contents) and saved.window_of(contents) is not none { fail Taken {} }
  here
}

// Returns the draft that's in this window's folder now.
pub fn WorkFolder.load(self) -> Draft? {
  claim never uses files except [files.read, io.Folder.open_to_edit, io.Folder.lock]

  here = @visit()
  saved.decode(try read_draft(here.folder))
}

pub fn WorkFolder.save(self, draft: Draft) {
  // The draft's own file is the only one that's replaced, and it's replaced whole.
  claim never uses files except [WorkFolder.visit_to_write, io.Folder.save]
  claim before io.Folder.save(_, name, contents, _, is_durable) {
    name == draft_file and contents == saved.encode(draft, @window) and is_durable
  }

  // Nothing is written until the folder has been found to be no other window's.
  claim before io.Folder.save(_, _, _, _, _) { WorkFolder.visit_to_write returned _ }
  claim if succeeds { io.Folder.save returned _ }

  here = @visit_to_write()
  here.folder.save(draft_file, saved.encode(draft, @window))
}

// Writes proposal.txt, or if that's taken, proposal-2.txt and so on. Returns the file's name.
pub fn WorkFolder.export(self, cleared: Cleared) -> Text {
  // It writes just the text that was cleared, and never over another file.
  claim never uses files except [WorkFolder.visit_to_write, io.Folder.save_new]
  claim before io.Folder.save_new(_, _, contents, _, _) {
    contents == cleared.text and WorkFolder.visit_to_write returned _
  }

  claim if succeeds { io.Folder.save_new returned _ }

  here = @visit_to_write()
  var name = "proposal.txt", number = 1
  loop {
    here.folder.save_new(name, cleared.text) catch io.Error { reason: :exists, .. } {
      number += 1
      name = "proposal-{number}.txt"
      continue
    }

    return name
  }
}
