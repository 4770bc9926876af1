// If groups can be ranked so that each comes after its parent, none is inside itself.
part of faults

spec fn parents_come_first(board: Board, ranks: Map<Text, Int>) -> Bool {
  every id, group in board.groups {
    if group.parent is some(parent) and board.groups.has(parent) {
      ranks.has(id) and ranks.has(parent) and ranks[parent] < ranks[id]
    }
  }
}

proof fn ranks_rule_out_circles(board: Board, ranks: Map<Text, Int>) {
  require parents_come_first(board, ranks)
  claim has_no_circle(board)

  prove every id: Text, levels: Int {
    if levels > 0 { ancestor(board, id, levels) != id }
  } by {
    ancestors_come_first(board, ranks, id, levels)
  }
}

proof fn ancestors_come_first(board: Board, ranks: Map<Text, Int>, id: Text, levels: Int) {
  require parents_come_first(board, ranks)
  claim if levels > 0 and ancestor(board, id, levels) is some(above) {
    board.groups.has(id)
      and if board.groups.has(above) {
        ranks.has(above) and ranks.has(id) and ranks[above] < ranks[id]
      }
  }

  if levels > 1 and board.groups.get(id) is some(group) and group.parent is some(parent) {
    ancestors_come_first(board, ranks, parent, levels - 1)
  }
}
