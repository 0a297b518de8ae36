// The state of the interface, and what the user can do to it. There are no ports here.
import ./archive { Archive, Proposal }
import ./details { Detail }
import ./draft { Draft }
import ./editor { Editor }
import ./everywhere { Everywhere }
import ./leftovers { Leftover }
import ./lexicon { Lexicon }
import ./pane { Motion, Pane }
import ./picker { Picker }
import ./review { Review }
import ./source { Source }

// What the interface leaves for main to do, since it needs a file.
pub type Request = save | export | quit

pub type Command =
  | move(Motion)
  | extend(Motion)
  | select_all
  | type_char(Char)
  | enter
  | erase(Motion)
  | copy_text
  | cut
  | paste
  | paste_outside(Text)
  | undo
  | redo
  | next_leftover
  | approve
  | watch
  | list_terms
  | replace_everywhere
  | review
  | help
  | open
  | switch_pane
  | close_past
  | ask(Request)

// A past proposal that's open beside the draft. `details` are what would be lit if it were
// borrowed, with no word watched.
pub data Past { source: Frozen<Source>, details: Frozen<List<Detail>>, pane: Pane, has_focus: Bool }

pub type Screen =
  | editing
  | picking(Picker)
  | reviewing(Review)
  | listing(chosen: Size)
  | replacing(Everywhere, back: Screen)
  | help

const no_leftover = "The cursor isn't at a leftover. Ctrl-N finds the next."

pub data App {
  archive: Frozen<Archive>,
  editor: Editor,
  past: Past? = none,
  screen: Screen = :editing,
  // A message that stays until the next command, or away from the draft, the next key.
  notice: Text = "",
  request: Request? = none,
  // Why the last save failed, if it did.
  save_failure: Text? = none,
}

pub fn App.new(take archive: Archive, take draft: Draft) -> App {
  editor = Editor.new(draft, Lexicon.learn(archive.proposals))
  unread = archive.unread.size
  notice = if unread == 0 {
    ""
  } else {
    "{unread.with_noun("file wasn't", "files weren't")} read. Ctrl-O says which, and why."
  }

  App { archive: Frozen.of(archive), editor, notice }
}

pub fn App.is_in_past(self) -> Bool { @past is some(past) and past.has_focus }

// Whether a dialog or a text field is taking the keys.
pub fn App.is_asking(self) -> Bool {
  match @screen {
    :editing => false
    :picking(_) | :listing(_) | :replacing(_, _) | :help => true
    :reviewing(walk) => walk.replacement is not none
  }
}

pub fn App.focus_past(edit self, has_focus: Bool) {
  if edit @past is some(past) { past.has_focus = has_focus }
}

pub fn App.focused_pane(self) -> edit Pane {
  if edit @past is some(past) and past.has_focus { past.pane } else { @editor.pane }
}

pub fn App.details_of(self, source: Source) -> List<Detail> {
  details.find(source, @editor.finder.lexicon.value, @editor.draft.client)
}

pub fn App.open(edit self, proposal: Proposal) {
  source = Source.of(proposal)
  @past = Past {
    details: Frozen.of(@details_of(source)),
    pane: Pane.new(source.chars),
    source: Frozen.of(source),
    has_focus: true,
  }

  @screen = :editing
}

pub fn App.run(edit self, command: Command) {
  @notice.clear()
  if @is_in_past() and command is :type_char(_) | :erase(_) | :cut {
    return @notice.add("A past proposal can't be changed. Tab goes to the draft.")
  }

  if command is :paste
      | :paste_outside(_)
      | :next_leftover
      | :approve
      | :list_terms
      | :replace_everywhere
      | :review {
    @focus_past(false)
  }

  match command {
    :move(motion) => @focused_pane().move(motion, extends: false)
    :extend(motion) => @focused_pane().move(motion, extends: true)
    :select_all => @focused_pane().select_all()
    :type_char(char) => @editor.type_char(char)
    :enter => if @is_in_past() { @borrow() } else { @editor.type_char('\n') }
    :erase(motion) => @editor.erase(motion)
    :copy_text => @copy_text()
    :cut => @editor.cut()
    :paste => @editor.paste()
    :paste_outside(text) => @editor.paste_outside(text)
    :undo => @editor.undo()
    :redo => @editor.redo()
    :next_leftover => if not @editor.select_next() { @notice = "Nothing is lit." }
    :approve => if not @editor.approve() { @notice = no_leftover }
    :watch => @notice = @watch()
    :list_terms => @screen = :listing(0)
    :replace_everywhere => if @editor.current_leftover() is some(leftover) {
      @start_replacing(leftover)
    } else {
      @notice = no_leftover
    }
    :review => @screen = :reviewing(Review.start(edit @editor))
    :help => @screen = :help
    :open => @screen = :picking(Picker {})
    :switch_pane => if @past is none {
      @screen = :picking(Picker {})
    } else {
      @focus_past(not @is_in_past())
    }
    :ask(request) => @request = request
    :close_past => if @is_in_past() { @past = none }
  }
}

// Returns what to tell the user.
fn App.watch(edit self) -> Text {
  if @is_in_past() { return "Words are watched from the draft. Tab goes there." }
  match @editor.toggle_watch() {
    :started(word, lit_count) => "Watching {word}: {lit_count} lit"
    :stopped(word) => "Stopped watching {word}"
    :shared_by_all(word) => "Can't watch {word}: it's in every client's proposals."
    :no_word => "There's no word at the cursor."
  }
}

// The user comes back to this screen afterwards, whether or not anything is replaced.
pub fn App.start_replacing(edit self, leftover: Leftover) {
  @screen = :replacing(Everywhere.start(@editor, leftover), @screen)
}

pub fn App.finish_replacing(edit self, job: Everywhere, take back: Screen) {
  @screen = back
  if not job.replace(edit @editor) { return }
  @notice = "Replaced {job.ticked_count()} of {job.places.size}"
  if @screen is :reviewing(_) { @editor.select_next() }
}

fn App.copy_text(edit self) {
  claim if old @past is some(past) and past.has_focus {
    @editor.draft.is_passage_of(@editor.draft.clipboard, past.source.value, past.pane.passage())
  }

  if @past is some(past) and past.has_focus {
    @editor.copy_passage(past.source.value, past.pane.passage())
  } else {
    @editor.copy_selection()
  }

  @notice = "Copied. Ctrl-V pastes it in the draft."
}

// Moves on afterwards, so that each Enter takes one more paragraph.
fn App.borrow(edit self) {
  edit past = @past else return
  passage = past.pane.passage()
  if not past.pane.selection().is_empty() {
    @editor.borrow(past.source.value, passage)
  } else if past.pane.cursor < past.source.chars.size {
    @editor.borrow_paragraph(past.source.value, passage)
  } else {
    @notice = "That's the end of this proposal."
  }

  past.pane.move_to(passage.end, extends: false)
}
