// The state of the editor, and what the user can do to it. There are no ports here.
import ./archive { Archive }

pub data App { archive: Frozen<Archive> }

pub fn App.new(take archive: Archive) -> App { App { archive: Frozen.of(archive) } }
