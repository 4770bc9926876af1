// Finds what's wrong with a board: lost notes, circular groups and impossible vote counts.
import ./boards { Board, Voter }

// A fault names only what suffers from it, so it stays the same fault until that is put right.
pub type Fault =
  | lost_note(note: Text)                     // Its group isn't on the board.
  | lost_group(group: Text)                   // Its parent isn't on the board.
  | circular_group(group: Text)               // It's inside itself.
  | impossible_dots(voter: Text, note: Text)  // They're below zero, or on a missing note.
  | overspent(voter: Text)

pub fn find(board: Board) -> List<Fault> {
  var found = List<Fault>()
  for id, note in board.notes {
    if not is_place(board, note.group) { found.push(:lost_note(id)) }
  }

  for id, group in board.groups {
    if not is_place(board, group.parent) { found.push(:lost_group(id)) }
  }

  for id in circular_groups(board) { found.push(:circular_group(id)) }
  for name, voter in board.voters {
    for note, dots in voter.dots {
      if not are_possible(board, note, dots) { found.push(:impossible_dots(name, note)) }
    }

    if is_overspent(voter) { found.push(:overspent(name)) }
  }

  found
}

// Returns whether `find` would list the fault, without looking at the rest of the board. The caller
// passes the board's `circular_groups`, since they take a while to find and seldom change.
pub fn Fault.is_on(self, board: Board, circular: Set<Text>) -> Bool {
  match self {
    :lost_note(id) => board.notes.get(id) is some(note) and not is_place(board, note.group)
    :lost_group(id) => board.groups.get(id) is some(group) and not is_place(board, group.parent)
    :circular_group(id) => circular.has(id)
    :impossible_dots(name, note) => {
      board.voters.get(name) is some(voter)
        and voter.dots.get(note) is some(dots)
        and not are_possible(board, note, dots)
    }
    :overspent(name) => board.voters.get(name) is some(voter) and is_overspent(voter)
  }
}

fn is_place(board: Board, group: Text?) -> Bool {
  if group is some(id) { board.groups.has(id) } else { true }
}

fn are_possible(board: Board, note: Str, dots: Int) -> Bool { dots > 0 and board.notes.has(note) }

fn is_overspent(voter: Voter) -> Bool { voter.dots.values().sum() > voter.allowance }

// Returns the groups that are inside themselves.
pub fn circular_groups(board: Board) -> Set<Text> {
  ranks = rank_groups(board)
  var circular = Set<Text>()
  for id, group in board.groups {
    if group.parent is some(parent) and ranks.has(parent) and ranks[parent] >= ranks[id] {
      circular.add(id)
      var member = parent
      while circular.add(member) {
        member = board.groups[member].parent else panic("a circle has no top")
      }
    }
  }

  circular
}

// Numbers the groups so that each comes after its parent, except for one group in each circle.
fn rank_groups(board: Board) -> Map<Text, Int> {
  var ranks = Map<Text, Int>()
  for start, _ in board.groups {
    var path = Set<Text>(), next: Text? = start
    while next is some(id) and board.groups.has(id) and not ranks.has(id) and path.add(id) {
      next = board.groups[id].parent
    }

    for _, id in reverse path.keys() { ranks[id] = ranks.size }
  }

  ranks
}
