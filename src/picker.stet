// Choosing a past proposal to open.
import unicode
import ./archive { Archive }

pub data Picker {
  filter: Text = "",
  selected: Size = 0,
  // A preview takes a whole reading of a proposal, so it's kept until another is selected.
  previewed: Size? = none,
  preview: Text = "",
}

// A row of the list. Each holds a position in one of the archive's lists.
pub type Choice = proposal(Size) | unread(Size)

// A file is listed if its client and its name have every word of the filter between them.
pub fn Picker.choices(self, archive: Archive) -> List<Choice> {
  filter = unicode.name_key(@filter)
  var found = List<Choice>()
  for at, proposal in archive.proposals {
    if matches("{proposal.client} {proposal.title}", filter) { found.push(:proposal(at)) }
  }

  for at, file in archive.unread {
    if matches(file.name, filter) { found.push(:unread(at)) }
  }

  found
}

fn matches(name: Str, filter: Str) -> Bool {
  key = unicode.name_key(name)
  filter.words().all(word => key.contains(word))
}
