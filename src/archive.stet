// The folder of past proposals, which has one subfolder for each client.
import io
import unicode

pub data Proposal { client: Text, title: Text, text: Text }

pub fn is_same_client(first: Str, second: Str) -> Bool {
  unicode.name_key(first) == unicode.name_key(second)
}

// What `is_same_client` compares, for claims.
pub spec fn client_key(name: Str) -> [u8] {
  if unicode.name_key(name) returns _ { unicode.name_key(name).bytes } else { [] }
}

// A file that the user may take for a proposal, but that nothing was learned from.
pub data Unread { name: Text, reason: Text }

// The proposals are sorted by client, and then by title.
pub data Archive { proposals: List<Proposal> = [], unread: List<Unread> = [] }

const extensions: List<Text> = [".txt", ".md"]

pub fn load(folder: Path) -> Archive {
  var archive = Archive {}
  entries = io.walk(
    folder,
    enter: name => not is_hidden(name),
    on_failure: (name, _) => archive.unread.push(Unread { name, reason: "can't be opened" }),
  )

  for entry in entries {
    if is_hidden(entry.name) or entry.stat.kind is :folder { continue }
    proposal = read_proposal(entry) catch Unread(unread) {
      archive.unread.push(unread)
      continue
    }

    archive.proposals.push(proposal)
  }

  archive.proposals.sort_by(proposal => (proposal.client[..], proposal.title[..]))
  archive
}

fn is_hidden(name: Str) -> Bool { name.starts_with(".") or name.contains("/.") }

fn read_proposal(entry: io.WalkEntry) -> Proposal {
  name = entry.name
  if entry.stat.kind is :link { fail Unread { name, reason: "is a link" } }
  (client, some(title)) = name.cut('/')
    else fail Unread { name, reason: "isn't in a client's folder" }

  if entry.stat.kind is not :file { fail Unread { name, reason: "isn't an ordinary file" } }
  if not extensions.any(extension => title.lower_ascii().ends_with(extension)) {
    fail Unread { name, reason: "isn't a .txt or .md file" }
  }

  contents = io.read_text(entry.path) catch e {
    fail Unread {
      name,
      reason: if e.reason is :not_utf8 { "isn't UTF-8" } else { "can't be read" },
    }
  }

  text = with_plain_line_breaks(contents.trim_prefix("\u{feff}"))
  if text.is_blank() { fail Unread { name, reason: "is empty" } }
  Proposal { client, title, text }
}

pub fn with_plain_line_breaks(text: Str) -> Text { text.replace("\r\n", "\n").replace("\r", "\n") }
