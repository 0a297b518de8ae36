// The folder that holds one draft and its exports. This is the only module that writes files.
import io
import uuid
import ./clearance { Cleared }
import ./draft { Draft }
import ./saved

const draft_file = "draft.json"

// One window's hold on the folder that was at `path` when it started. A folder can be renamed at
// any moment, so a file is only written through an open folder that's locked, and never by its
// path.
pub type WorkFolder {
  pub readonly path: Path,
  folder: io.Folder,
  // This is never read. The folder stays locked until it's dropped.
  lock: io.Lock,
  // Each draft.json that this window writes has this id in it.
  pub readonly window: Text,
  // What draft.json held when this window adopted it.
  adopted: List<u8>? = none,
}

pub data Taken {}

Taken is Shown {
  fn text(self) -> LogLine { "another window's draft is in this folder now" }
}

// Keeps other copies of the program out for as long as the result is held.
pub fn lock(path: Path) -> WorkFolder {
  claim never uses files except [io.Folder.open_or_create, io.Folder.lock]

  folder = io.Folder.open_or_create(path)
  held = folder.lock(wait: 0s)
  WorkFolder { path, folder, lock: held, window: "{uuid.v4(Random.bytes(16))}" }
}

fn read_draft_file(folder: io.Folder) -> List<u8>? {
  folder.read(draft_file) catch io.Error { reason: :missing, .. } { return none }
}

// Makes the folder's draft this window's own, so that it may save over it. Returns none if no draft
// has been started here.
pub fn WorkFolder.adopt_draft(edit self) -> Draft? {
  @adopted = read_draft_file(@folder)
  if @adopted is some(contents) { saved.decode(contents) } else { none }
}

// Returns the draft that's in this window's folder now. It may be another window's, and stays so.
pub fn WorkFolder.peek_at_draft(self) -> Draft? {
  claim never uses files except [files.read, io.Folder.open_to_edit, io.Folder.lock]

  here = @visit()
  saved.decode(try read_draft_file(here.folder))
}

// What a folder has as its draft.json, and whether this window may then write there. That goes by
// whether it's the folder that this window holds, or a stand-in that has taken that one's place. A
// damaged file doesn't say whose it was, so it's only taken for this window's in the first.
table Occupant  | is_held_free: Bool | is_stand_in_free: Bool {
  nothing       | true               | true
  own_draft     | true               | true
  damaged_file  | true               | false
  another_draft | false              | false
}

// A draft is this window's own if it adopted or wrote that very version.
fn WorkFolder.occupant_of(self, folder: io.Folder) -> Occupant {
  contents = read_draft_file(folder) else return :nothing
  if @adopted == contents { return :own_draft }
  writer = saved.window_of(contents) catch saved.Damaged(_) { return :damaged_file }
  if writer == @window { :own_draft } else { :another_draft }
}

// The folder that's at the path just now.
data Visit {
  folder: io.Folder,
  // This is never read. It keeps other windows out of a stand-in until the visit is dropped, so
  // that none can start a draft there between the check and the write. The held folder needs none.
  lock: io.Lock? = none,
}

// Fails if the folder is a stand-in that isn't free, or that another window has open.
fn WorkFolder.visit(self) -> Visit {
  folder = io.Folder.open_to_edit(@path)
  if folder.stat() is some(found) and @folder.stat() is some(held) and found.is_same_file(held) {
    return Visit { folder }
  }

  // Looking before the lock too saves keeping out a window that has a right to the folder.
  if not @occupant_of(folder).is_stand_in_free { fail Taken {} }
  taken = folder.lock(wait: 0s) catch io.Error { reason: :busy, .. } { fail Taken {} }
  if not @occupant_of(folder).is_stand_in_free { fail Taken {} }
  Visit { folder, lock: taken }
}

// Another window's draft can be put in the folder that this window holds too.
fn WorkFolder.visit_to_write(self) -> Visit {
  claim never uses files except [files.read, io.Folder.open_to_edit, io.Folder.lock]

  here = @visit()
  if not @occupant_of(here.folder).is_held_free { fail Taken {} }
  here
}

pub fn WorkFolder.save(self, draft: Draft) {
  // The draft's own file is the only one that's replaced, and it's replaced whole.
  claim never uses files except [WorkFolder.visit_to_write, io.Folder.save]
  claim before io.Folder.save(_, name, contents, _, is_durable) {
    name == draft_file and contents == saved.encode(draft, @window) and is_durable
  }

  // Nothing is written until the folder has been found to be no other window's.
  claim before io.Folder.save(_, _, _, _, _) { WorkFolder.visit_to_write returned _ }
  claim if succeeds { io.Folder.save returned _ }

  here = @visit_to_write()
  here.folder.save(draft_file, saved.encode(draft, @window))
}

// Writes proposal.txt, or if that's taken, proposal-2.txt and so on. Returns the file's name.
pub fn WorkFolder.export(self, cleared: Cleared) -> Text {
  // It writes just the text that was cleared, and never over another file.
  claim never uses files except [WorkFolder.visit_to_write, io.Folder.save_new]
  claim before io.Folder.save_new(_, _, contents, _, _) {
    contents == cleared.text and WorkFolder.visit_to_write returned _
  }

  claim if succeeds { io.Folder.save_new returned _ }

  here = @visit_to_write()
  var name = "proposal.txt", number = 1
  loop {
    here.folder.save_new(name, cleared.text) catch io.Error { reason: :exists, .. } {
      number += 1
      name = "proposal-{number}.txt"
      continue
    }

    return name
  }
}
