// A board, and what each action does to it.
import ./actions { Action, Item }

pub data Note { group: Text?, text: Text }
pub data Group { parent: Text?, title: Text }

// `dots` has the voter's dots on each note, and leaves out the notes that have none.
pub data Voter { allowance: u32 = 0, dots: Map<Text, Int> = Map() }

// A board may be broken, since an app may pass through a broken state between two saves.
pub data Board {
  notes: Map<Text, Note> = Map(),
  groups: Map<Text, Group> = Map(),
  voters: Map<Text, Voter> = Map(),
}

// Returns the group that the item is directly in, or none if it's at the top or not on the board.
pub fn Board.place_of(self, item: Item) -> Text? {
  match item {
    :note(id) => (try @notes.get(id)).group
    :group(id) => (try @groups.get(id)).parent
  }
}

// The note's text or the group's title, or none if it isn't on the board.
pub spec fn Board.text_of(self, item: Item) -> Text? {
  match item {
    :note(id) => @notes.get(id)?.text
    :group(id) => @groups.get(id)?.title
  }
}

// What an action makes of an item's text or title.
pub spec fn changed_text(action: Action, item: Item, before: Text?) -> Text? {
  match action {
    :add_note(id, _, text) if item == :note(id) => text
    :add_group(id, _, title) if item == :group(id) => title
    :edit_note(id, text) if item == :note(id) and before is not none => text
    :rename_group(id, title) if item == :group(id) and before is not none => title
    :delete_note(id) if item == :note(id) => none
    :remove_group(id) if item == :group(id) => none
    else => before
  }
}

// What an action makes of the group that an item is directly in.
spec fn changed_place(action: Action, item: Item, before: Board) -> Text? {
  is_there = before.text_of(item) is not none
  match action {
    :add_note(id, group, _) if item == :note(id) => group
    :add_group(id, parent, _) if item == :group(id) => parent
    :move_note(id, group) if item == :note(id) and is_there => group
    :nest_group(id, parent) if item == :group(id) and is_there => parent
    :delete_note(id) if item == :note(id) => none
    :remove_group(id) if item == :group(id) => none
    else => before.place_of(item)
  }
}

pub spec fn Board.dots_of(self, voter: Text, note: Text) -> Int {
  @voters.get(voter)?.dots.get(note) else 0
}

// What an action makes of one voter's dots on one note.
spec fn changed_dots(action: Action, voter: Text, note: Text, before: Int) -> Int {
  match action {
    :vote(name, id, dots) if name == voter and id == note => before + dots
    :delete_note(id) if id == note => 0
    else => before
  }
}

pub spec fn Board.allowance_of(self, voter: Text) -> Int { @voters.get(voter)?.allowance else 0 }

// Returns whether the action adds a note or a group that's there already, with that text or title.
pub fn Board.already_has(self, action: Action) -> Bool {
  match action {
    :add_note(id, _, text) => @notes.get(id) is some(note) and note.text == text
    :add_group(id, _, title) => @groups.get(id) is some(group) and group.title == title
    else => false
  }
}

// Why an action does harm that no later action can mend.
pub type Misfit =
  | no_such_note
  | no_such_group
  | overwrites_note
  | overwrites_group
  | unreadable
  // A restore or a dismissal is replayed as an action only if a rebuild has left it one to refuse.
  | refused_restore

// The action can be read, finds the item that it changes, and doesn't add one over another.
// Adding the same thing twice fits, since an app may resend an action after a crash.
pub spec fn Board.fits(self, action: Action) -> Bool {
  match action {
    :add_note(id, _, text) => (@text_of(:note(id)) else text) == text
    :add_group(id, _, title) => (@text_of(:group(id)) else title) == title
    :edit_note(id, _) | :move_note(id, _) | :delete_note(id) => @text_of(:note(id)) is not none
    :rename_group(id, _) | :nest_group(id, _) | :remove_group(id) => {
      @text_of(:group(id)) is not none
    }
    :allow(_, _) | :vote(_, _, _) => true
    :restore(_) | :dismiss(_) | :unreadable(_) => false
  }
}

pub fn Board.misfit(self, action: Action) -> Misfit? {
  claim (result is none) == @fits(action)

  match action {
    :add_note(id, _, text) => {
      if @notes.get(id) is some(note) and note.text != text { :overwrites_note } else { none }
    }
    :add_group(id, _, title) => {
      if @groups.get(id) is some(group) and group.title != title { :overwrites_group } else { none }
    }
    :edit_note(id, _) | :move_note(id, _) | :delete_note(id) => {
      if @notes.has(id) { none } else { :no_such_note }
    }
    :rename_group(id, _) | :nest_group(id, _) | :remove_group(id) => {
      if @groups.has(id) { none } else { :no_such_group }
    }
    :allow(_, _) | :vote(_, _, _) => none
    :restore(_) | :dismiss(_) => :refused_restore
    :unreadable(_) => :unreadable
  }
}

// Does just what the action says, whether or not that breaks the board.
pub fn Board.apply(edit self, action: Action) {
  claim every item: Item {
    @text_of(item) == changed_text(action, item, (old self).text_of(item))
  }

  claim every item: Item { @place_of(item) == changed_place(action, item, old self) }
  claim every voter: Text, note: Text {
    @dots_of(voter, note) == changed_dots(action, voter, note, (old self).dots_of(voter, note))
  }

  claim every voter: Text {
    @allowance_of(voter) == match action {
      :allow(name, dots) if name == voter => dots
      else => (old self).allowance_of(voter)
    }
  }

  match action {
    :add_note(id, group, text) => @notes[id] = Note { group, text }
    :edit_note(id, text) => if edit @notes.get(id) is some(note) { note.text = text }
    :move_note(id, group) => if edit @notes.get(id) is some(note) { note.group = group }
    :delete_note(id) => {
      @notes.swap_remove(id)
      for _, edit voter in @voters { voter.dots.swap_remove(id) }
    }
    :add_group(id, parent, title) => @groups[id] = Group { parent, title }
    :rename_group(id, title) => if edit @groups.get(id) is some(group) { group.title = title }
    :nest_group(id, parent) => if edit @groups.get(id) is some(group) { group.parent = parent }
    :remove_group(id) => @groups.swap_remove(id)
    :allow(name, dots) => @voters.get_or_insert(name, Voter {}).allowance = dots
    :vote(name, note, dots) => @voters.get_or_insert(name, Voter {}).add_dots(note, dots)
    :restore(_) | :dismiss(_) | :unreadable(_) => {}
  }
}

fn Voter.add_dots(edit self, note: Str, dots: Int) {
  total = (@dots.get(note) else 0) + dots
  if total == 0 { @dots.swap_remove(note) } else { @dots[note] = total }
}
