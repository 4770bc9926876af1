// Finds what's wrong with a board: lost notes, circular groups and impossible vote counts.
part proofs/faults

import ./boards { Board, Voter }

// A fault names only what suffers from it, so it stays the same fault until that is put right.
pub type Fault =
  | lost_note(note: Text)                     // Its group isn't on the board.
  | lost_group(group: Text)                   // Its parent isn't on the board.
  | circular_group(group: Text)               // It's inside itself.
  | impossible_dots(voter: Text, note: Text)  // They're below zero, or on a missing note.
  | overspent(voter: Text)

pub spec fn is_sound(board: Board) -> Bool {
  loses_nothing(board) and has_no_circle(board) and has_possible_votes(board)
}

pub spec fn loses_nothing(board: Board) -> Bool {
  (every _, note in board.notes {
    if note.group is some(id) { board.groups.has(id) }
  })
    and every _, group in board.groups {
      if group.parent is some(id) { board.groups.has(id) }
    }
}

pub spec fn has_no_circle(board: Board) -> Bool {
  every id: Text, levels: Int {
    if levels > 0 { ancestor(board, id, levels) != id }
  }
}

spec fn ancestor(board: Board, id: Text, levels: Int) -> Text? {
  if levels <= 0 { return id }
  group = try board.groups.get(id)
  ancestor(board, try group.parent, levels - 1)
}

pub spec fn has_possible_votes(board: Board) -> Bool {
  every _, voter in board.voters { is_possible_voter(board, voter) }
}

spec fn is_possible_voter(board: Board, voter: Voter) -> Bool {
  voter.dots.values().sum() <= voter.allowance
    and every note, dots in voter.dots { dots > 0 and board.notes.has(note) }
}

pub fn find(board: Board) -> List<Fault> {
  claim if result.is_empty() { is_sound(board) }

  var found = find_lost(board)
  for id in circular_groups(board) { found.push(:circular_group(id)) }
  found + find_impossible_votes(board)
}

fn find_lost(board: Board) -> List<Fault> {
  claim if result.is_empty() { loses_nothing(board) }

  var found = List<Fault>()
  for id, note in board.notes {
    if not is_place(board, note.group) { found.push(:lost_note(id)) }
  }

  for id, group in board.groups {
    if not is_place(board, group.parent) { found.push(:lost_group(id)) }
  }

  found
}

fn find_impossible_votes(board: Board) -> List<Fault> {
  claim if result.is_empty() { has_possible_votes(board) }

  var found = List<Fault>()
  for name, voter in board.voters { found.append(faults_of_voter(board, name, voter)) }
  found
}

fn faults_of_voter(board: Board, name: Str, voter: Voter) -> List<Fault> {
  claim if result.is_empty() { is_possible_voter(board, voter) }

  var found = List<Fault>()
  for note, dots in voter.dots {
    if not are_possible(board, note, dots) { found.push(:impossible_dots(name, note)) }
  }

  if is_overspent(voter) { found.push(:overspent(name)) }
  found
}

// Returns whether `find` would list the fault, without looking at the rest of the board. The caller
// passes the board's `circular_groups`, since they take a while to find and seldom change.
pub fn Fault.is_on(self, board: Board, circular: Set<Text>) -> Bool {
  match self {
    :lost_note(id) => board.notes.get(id) is some(note) and not is_place(board, note.group)
    :lost_group(id) => board.groups.get(id) is some(group) and not is_place(board, group.parent)
    :circular_group(id) => circular.has(id)
    :impossible_dots(name, note) => {
      board.voters.get(name) is some(voter)
        and voter.dots.get(note) is some(dots)
        and not are_possible(board, note, dots)
    }
    :overspent(name) => board.voters.get(name) is some(voter) and is_overspent(voter)
  }
}

// If the fault is that something is lost, returns the missing group that it's in.
pub fn Fault.lost_in(self, board: Board) -> Text? {
  match self {
    :lost_note(id) => board.place_of(:note(id))
    :lost_group(id) => board.place_of(:group(id))
    :circular_group(_) | :impossible_dots(_, _) | :overspent(_) => none
  }
}

fn is_place(board: Board, group: Text?) -> Bool {
  if group is some(id) { board.groups.has(id) } else { true }
}

fn are_possible(board: Board, note: Str, dots: Int) -> Bool { dots > 0 and board.notes.has(note) }

fn is_overspent(voter: Voter) -> Bool { voter.dots.values().sum() > voter.allowance }

// Returns the groups that are inside themselves.
pub fn circular_groups(board: Board) -> Set<Text> {
  claim if result.is_empty() { has_no_circle(board) }

  ranks = rank_groups(board)
  var circular = Set<Text>()
  for id, group in board.groups {
    if group.parent is some(parent) and board.groups.has(parent) and ranks[parent] >= ranks[id] {
      circular.add(id)
      var member = parent
      while circular.add(member) {
        member = board.groups[member].parent else panic("a circle has no top")
      }
    }
  }

  prove if circular.is_empty() { has_no_circle(board) } by { ranks_rule_out_circles(board, ranks) }
  circular
}

// Numbers the groups so that each comes after its parent, except for one group in each circle.
fn rank_groups(board: Board) -> Map<Text, Int> {
  var ranks = Map<Text, Int>()
  for start, _ in board.groups {
    var path = Set<Text>(), next: Text? = start
    while next is some(id) and board.groups.has(id) and not ranks.has(id) and path.add(id) {
      next = board.groups[id].parent
    }

    for _, id in reverse path.keys() { ranks[id] = ranks.size }
  }

  ranks
}
