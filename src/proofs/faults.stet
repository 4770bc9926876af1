// Why ranking the groups finds just those that are inside themselves.
part of faults

proof fn sound_boards_have_no_fault(board: Board, fault: Fault) {
  claim if has_fault(board, fault) { not is_sound(board) }
}

// If the group has a parent on the board, that has a lower rank.
spec fn follows_parent(board: Board, ranks: Map<Text, Int>, id: Text) -> Bool {
  if board.groups.get(id)?.parent is some(parent) and board.groups.has(parent) {
    ranks.has(id) and ranks.has(parent) and ranks[parent] < ranks[id]
  }
}

// Each group on the path is directly in the one after it, and the last is in `next`.
spec fn is_climb(board: Board, path: [Text], next: Text?) -> Bool {
  every at in 0..path.size {
    board.groups.get(path[at]) is some(group)
      and group.parent == if at + 1 < path.size { some(path[at + 1]) } else { next }
  }
}

proof fn climb_closes_circle(board: Board, path: [Text], at: Int) {
  require 0 <= at < path.size <= 1 << 48, is_climb(board, path, path[at])
  claim is_inside_itself(board, path[path.size - 1])

  climb_reaches_last(board, path, path[at], at)
}

proof fn climb_reaches_last(board: Board, path: [Text], next: Text?, at: Int) {
  require 0 <= at < path.size, is_climb(board, path, next)
  decreases path.size - at
  claim ancestor(board, path[at], path.size - 1 - at) == path[path.size - 1]

  if at + 1 < path.size { climb_reaches_last(board, path, next, at + 1) }
}

proof fn parent_is_in_circle(board: Board, id: Text) {
  require is_inside_itself(board, id)
  claim board.groups.get(id)?.parent is some(parent) and is_inside_itself(board, parent)

  prove every levels: Int {
    if levels > 0 and ancestor(board, id, levels) == id {
      board.groups.get(id)?.parent is some(parent) and ancestor(board, parent, levels) == parent
    }
  } by {
    if board.groups.get(id)?.parent is some(parent) { one_level_more(board, parent, levels - 1) }
  }
}

proof fn one_level_more(board: Board, id: Text, levels: Int) {
  require levels >= 0
  claim if ancestor(board, id, levels) is some(above) {
    ancestor(board, id, levels + 1) == board.groups.get(above)?.parent
  }

  if levels > 0 and board.groups.get(id)?.parent is some(parent) {
    one_level_more(board, parent, levels - 1)
  }
}

// A climb can't leave `found`, and outside it each level has a lower rank. So a climb that comes
// back to where it started has been in `found` all along.
proof fn climb_meets_set_or_descends(
  board: Board,
  ranks: Map<Text, Int>,
  found: Set<Text>,
  id: Text,
  levels: Int,
) {
  require every each in found { ancestor(board, each, 1) is some(up) and found.has(up) }
  require every each, _ in board.groups { found.has(each) or follows_parent(board, ranks, each) }
  claim if levels > 0 and ancestor(board, id, levels) is some(above) {
    board.groups.has(id)
      and (found.has(above)
        or (not found.has(id)
          and if board.groups.has(above) {
            ranks.has(above) and ranks.has(id) and ranks[above] < ranks[id]
          }))
  }

  if levels > 1 and board.groups.get(id)?.parent is some(parent) {
    climb_meets_set_or_descends(board, ranks, found, parent, levels - 1)
  }
}

// Each group that has a parent on the one board has the same parent on the other.
pub spec fn nests_within(one: Board, other: Board) -> Bool {
  every id, group in one.groups {
    group.parent is none or other.groups.get(id)?.parent == group.parent
  }
}

pub proof fn circles_carry_over(one: Board, other: Board) {
  require nests_within(one, other)
  claim every id: Text {
    if is_inside_itself(one, id) { is_inside_itself(other, id) }
  }

  prove every id: Text, levels: Int {
    if ancestor(one, id, levels) == id { ancestor(other, id, levels) == id }
  } by {
    ancestors_carry_over(one, other, id, levels)
  }
}

proof fn ancestors_carry_over(one: Board, other: Board, id: Text, levels: Int) {
  require nests_within(one, other)
  claim if ancestor(one, id, levels) is some(above) { ancestor(other, id, levels) == above }

  if levels > 0 and one.groups.get(id)?.parent is some(parent) {
    ancestors_carry_over(one, other, parent, levels - 1)
  }
}
