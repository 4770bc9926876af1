// Follows some groups through a replay, to find whether each has been missing and in use ever since
// it was removed. What's in it may change meanwhile, so no one note's fault would show that.
import ./actions { Action }
import ./boards { Board }
import ./harm { applied, count_in, is_missing_and_in_use }

// `held` counts the notes and groups that are directly in the group.
data Followed { held: Size = 0, removed_by: Size? = none }

pub type Removals { groups: Map<Text, Followed> }

// The counts are the board's, and each group that counts as removed is missing and in use.
pub spec fn Removals.agrees_with(self, board: Board) -> Bool {
  every id, group in @groups {
    group.held == count_in(board, id)
      and if group.removed_by is not none { is_missing_and_in_use(board, id) }
  }
}

pub fn Removals.new(board: Board, ids: [Text]) -> Removals {
  claim result.agrees_with(board)
  claim every id: Text { result.removed_by(id) is none }

  var removals = Removals { groups: Map.of(ids, id => (id, Followed {})) }
  if ids.is_empty() { return removals }
  for at in 0..board.notes.size {
    invariant every id, each in removals.groups {
      each.removed_by is none
        and each.held == board.notes.entry_list()[..at].count(note => note.value.group == id)
    }

    removals.enter(board.notes.value_at(at).group)
  }

  for at in 0..board.groups.size {
    invariant every id, each in removals.groups {
      each.removed_by is none
        and each.held
          == board.notes.entry_list().count(note => note.value.group == id)
            + board.groups.entry_list()[..at].count(group => group.value.parent == id)
    }

    removals.enter(board.groups.value_at(at).parent)
  }

  removals
}

// Applies the action to the board, and follows what that does to the groups.
pub fn Removals.apply(edit self, edit board: Board, action: Action, index: Size) {
  proved require @agrees_with(board)
  claim identical(board, applied(old board, action))
  claim @agrees_with(board)
  claim every id: Text {
    if @removed_by(id) is some(since) {
      (old self).removed_by(id) == since or (since == index and action == :remove_group(id))
    }
  }

  if @groups.is_empty() { return board.apply(action) }
  item = action.displaces() else return board.apply(action)
  from = board.place_of(item)
  board.apply(action)

  // Entering comes first, so that a move within one group doesn't empty it.
  @enter(board.place_of(item))
  @leave(from)
  if item is :group(id) and edit @groups.get(id) is some(group) {
    if board.groups.has(id) {
      group.removed_by = none
    } else if action is :remove_group(_) and group.held > 0 {
      group.removed_by = group.removed_by else index
    }
  }
}

fn Removals.enter(edit self, place: Text?) {
  if place is some(id) and edit @groups.get(id) is some(group) { group.held += 1 }
}

fn Removals.leave(edit self, place: Text?) {
  if place is some(id) and edit @groups.get(id) is some(group) {
    group.held -= 1
    if group.held == 0 { group.removed_by = none }
  }
}

// Returns the action that removed the group, unless it has been empty or back since then.
pub fn Removals.removed_by(self, id: Str) -> Size? { (try @groups.get(id)).removed_by }
