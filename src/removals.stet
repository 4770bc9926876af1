// Follows some groups through a replay, to find whether each has been missing and in use ever since
// it was removed. What's in it may change meanwhile, so no one note's fault would show that.
import ./actions { Action }
import ./boards { Board }

// `held` counts the notes and groups that are directly in the group.
data Followed { held: Size = 0, removed_by: Size? = none }

pub type Removals { groups: Map<Text, Followed> }

pub fn Removals.new(board: Board, ids: [Text]) -> Removals {
  var removals = Removals { groups: Map.of(ids, id => (id, Followed {})) }
  if ids.is_empty() { return removals }
  for _, note in board.notes { removals.enter(note.group) }
  for _, group in board.groups { removals.enter(group.parent) }
  removals
}

// Applies the action to the board, and follows what that does to the groups.
pub fn Removals.apply(edit self, edit board: Board, action: Action, index: Size) {
  if @groups.is_empty() { return board.apply(action) }
  item = action.displaces() else return board.apply(action)
  from = board.place_of(item)
  board.apply(action)

  // Entering comes first, so that a move within one group doesn't empty it.
  @enter(board.place_of(item))
  @leave(from)
  if item is :group(id) and edit @groups.get(id) is some(group) {
    if board.groups.has(id) {
      group.removed_by = none
    } else if action is :remove_group(_) and group.held > 0 {
      group.removed_by = group.removed_by else index
    }
  }
}

fn Removals.enter(edit self, place: Text?) {
  if place is some(id) and edit @groups.get(id) is some(group) { group.held += 1 }
}

fn Removals.leave(edit self, place: Text?) {
  if place is some(id) and edit @groups.get(id) is some(group) {
    group.held -= 1
    if group.held == 0 { group.removed_by = none }
  }
}

// Returns the action that removed the group, unless it has been empty or back since then.
pub fn Removals.removed_by(self, id: Str) -> Size? { (try @groups.get(id)).removed_by }
