// What a restore changes in a listed line.
import ./actions { Action, Item, Restore }

// Returns the line with the request's id and group, or none if those don't suit it.
pub fn corrected(action: Action, request: Restore) -> Action? {
  if action is :restore(_) | :unreadable(_) { return none }
  named = if request.id is some(id) { try with_id(action, id) } else { copy action }
  if request.place is some(place) { with_place(named, place.group) } else { named }
}

fn with_id(action: Action, id: Text) -> Action? {
  match action {
    :add_note(_, group, text) => :add_note(id, group, text)
    :add_group(_, parent, title) => :add_group(id, parent, title)
    else => none
  }
}

fn with_place(action: Action, place: Text?) -> Action? {
  match action {
    :add_note(note, _, text) => :add_note(note, place, text)
    :add_group(group, _, title) => :add_group(group, place, title)
    :move_note(note, _) => :move_note(note, place)
    :nest_group(group, _) => :nest_group(group, place)
    else => none
  }
}

// Returns the line with `id` wherever it needs the item. What it adds keeps its own id.
pub fn redirected(action: Action, item: Item, id: Text) -> Action {
  match action {
    :add_note(note, group, text) => :add_note(note, place_id(group, item, id), text)
    :edit_note(note, text) => :edit_note(note_id(note, item, id), text)
    :move_note(note, group) => :move_note(note_id(note, item, id), place_id(group, item, id))
    :delete_note(note) => :delete_note(note_id(note, item, id))
    :add_group(group, parent, title) => :add_group(group, place_id(parent, item, id), title)
    :rename_group(group, title) => :rename_group(group_id(group, item, id), title)
    :nest_group(group, parent) => :nest_group(group_id(group, item, id), place_id(parent, item, id))
    :remove_group(group) => :remove_group(group_id(group, item, id))
    :vote(voter, note, dots) => :vote(voter, note_id(note, item, id), dots)
    :allow(_, _) | :restore(_) | :unreadable(_) => action
  }
}

fn note_id(note: Text, item: Item, id: Text) -> Text {
  if item == :note(note) { id } else { note }
}

fn group_id(group: Text, item: Item, id: Text) -> Text {
  if item == :group(group) { id } else { group }
}

fn place_id(place: Text?, item: Item, id: Text) -> Text? { group_id(try place, item, id) }
