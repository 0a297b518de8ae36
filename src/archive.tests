import file_details
import system { FakeDisk }

with Fs, Disk, FileInfo, FileControl = FakeDisk.new()

fn put(name: Str, contents: [u8]) { Fs.files["past/{name}"] = copy contents }

test "proposals are grouped by the folder at the top" {
  put("Zed/bid.txt", "Three")
  put("Acme Ltd/2026/second.MD", "Two")
  put("Acme Ltd/1.txt", "\u{feff}One\r\ntwo\rthree")
  expect load("past") == Archive {
    proposals: [
      Proposal { client: "Acme Ltd", title: "1.txt", text: "One\ntwo\nthree" },
      Proposal { client: "Acme Ltd", title: "2026/second.MD", text: "Two" },
      Proposal { client: "Zed", title: "bid.txt", text: "Three" },
    ],
  }
}

test "a file that isn't read is listed with the reason, unless it's hidden" {
  put(".git/config", "hidden")
  put("Acme/.DS_Store", "hidden")
  put("Acme/bid.docx", "PK")
  put("Acme/blank.txt", " \n")
  put("Acme/latin.txt", [0xa3, '5'])
  put("Birch/secret.txt", "Denied")
  put("loose.txt", "No client")
  Fs.denied = ["past/Birch/secret.txt"]  // The fake then refuses to list its folder.

  archive = load("past")
  expect archive.proposals.is_empty()
  expect archive.unread.map(file => "{file.name} {file.reason}") == [
    "Birch can't be opened",
    "Acme/bid.docx isn't a .txt or .md file",
    "Acme/blank.txt is empty",
    "Acme/latin.txt isn't UTF-8",
    "loose.txt isn't in a client's folder",
  ]
}

test "a proposal that can't be read is listed" {
  put("Acme/bid.txt", "One")
  Fs.read.answer_next(:failed(:denied))
  expect load("past").unread == [Unread { name: "Acme/bid.txt", reason: "can't be read" }]
}

test "a missing folder is a failure" { expect load("past") fails io.Error { reason: :missing, .. } }

test "any link is listed as one and isn't read, wherever it is and whatever it leads to" {
  put("Acme/bid.txt", "One")
  put("Acme/2026/bid.txt", "Two")
  Fs.files["elsewhere/bid.txt"] = copy "Three".bytes
  before = load("past")

  name = each("Cobalt", "l.txt", "Acme/l.txt", "Acme/l.docx", "Acme/more", "Acme/2026/l.md")
  target: Path =
    each("/here/elsewhere", "/here/elsewhere/bid.txt", "/here/past/Acme/bid.txt", "/here/missing")
  past: Path = "past"
  file_details.make_symlink(target, past.inside(name) else panic("it's inside"))
  expect load("past") == Archive { ..before, unread: [Unread { name, reason: "is a link" }] }
}
