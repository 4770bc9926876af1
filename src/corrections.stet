// What a restore changes in a listed line.
import ./actions { Action, Restore }
import ./links { Link }

// What no correction changes: the kind of line, its text, its voter and its dots.
pub spec fn without_ids(action: Action) -> Action {
  match action {
    :add_note(_, _, text) => :add_note("", none, text)
    :edit_note(_, text) => :edit_note("", text)
    :move_note(_, _) => :move_note("", none)
    :delete_note(_) => :delete_note("")
    :add_group(_, _, title) => :add_group("", none, title)
    :rename_group(_, title) => :rename_group("", title)
    :nest_group(_, _) => :nest_group("", none)
    :remove_group(_) => :remove_group("")
    :vote(voter, _, dots) => :vote(voter, "", dots)
    :allow(_, _) | :restore(_) | :dismiss(_) | :unreadable(_) => action
  }
}

// Returns the line with the request's id and group, or none if those don't suit it.
pub fn corrected(action: Action, request: Restore) -> Action? {
  claim if result is some(line) { without_ids(line) == without_ids(action) }

  if action is :restore(_) | :dismiss(_) | :unreadable(_) { return none }
  named = if request.id is some(id) { try with_id(action, id) } else { copy action }
  if request.place is some(place) { with_place(named, place.group) } else { named }
}

fn with_id(action: Action, id: Text) -> Action? {
  match action {
    :add_note(_, group, text) => :add_note(id, group, text)
    :add_group(_, parent, title) => :add_group(id, parent, title)
    :edit_note(_, text) => :edit_note(id, text)
    else => none
  }
}

fn with_place(action: Action, place: Text?) -> Action? {
  match action {
    :add_note(note, _, text) => :add_note(note, place, text)
    :add_group(group, _, title) => :add_group(group, place, title)
    :move_note(note, _) => :move_note(note, place)
    :nest_group(group, _) => :nest_group(group, place)
    else => none
  }
}

// Returns a dependent with `id` wherever it meant what the line numbered `source` adds. That can't
// be told from its words, since an earlier correction may have given two of them the same id.
pub fn redirected(action: Action, link: Link, source: Int, id: Text) -> Action {
  claim without_ids(result) == without_ids(action)

  acting = if link.subject == source { with_subject(action, id) } else { copy action }
  if link.destination == source and with_place(acting, id) is some(moved) { moved } else { acting }
}

fn with_subject(action: Action, id: Text) -> Action {
  match action {
    :edit_note(_, text) => :edit_note(id, text)
    :move_note(_, group) => :move_note(id, group)
    :delete_note(_) => :delete_note(id)
    :rename_group(_, title) => :rename_group(id, title)
    :nest_group(_, parent) => :nest_group(id, parent)
    :remove_group(_) => :remove_group(id)
    :vote(voter, _, dots) => :vote(voter, id, dots)
    :add_note(_, _, _)
      | :add_group(_, _, _)
      | :allow(_, _)
      | :restore(_)
      | :dismiss(_)
      | :unreadable(_) => action
  }
}
