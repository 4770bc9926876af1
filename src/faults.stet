// Finds what's wrong with a board: lost notes, circular groups and impossible vote counts.
part proofs/faults

import ./boards { Board, Voter }

// A fault names only what suffers from it, so it stays the same fault until that is put right.
pub type Fault =
  | lost_note(note: Text)                     // Its group isn't on the board.
  | lost_group(group: Text)                   // Its parent isn't on the board.
  | circular_group(group: Text)               // It's inside itself.
  | impossible_dots(voter: Text, note: Text)  // They're below zero, or on a missing note.
  | overspent(voter: Text)

pub spec fn is_sound(board: Board) -> Bool {
  loses_nothing(board) and has_no_circle(board) and has_possible_votes(board)
}

pub spec fn loses_nothing(board: Board) -> Bool {
  (every _, note in board.notes {
    if note.group is some(id) { board.groups.has(id) }
  })
    and every _, group in board.groups {
      if group.parent is some(id) { board.groups.has(id) }
    }
}

pub spec fn has_no_circle(board: Board) -> Bool {
  every id: Text, levels: Int {
    if levels > 0 { ancestor(board, id, levels) != id }
  }
}

spec fn ancestor(board: Board, id: Text, levels: Int) -> Text? {
  if levels <= 0 { return id }
  group = try board.groups.get(id)
  ancestor(board, try group.parent, levels - 1)
}

pub spec fn has_possible_votes(board: Board) -> Bool {
  every _, voter in board.voters { is_possible_voter(board, voter) }
}

spec fn is_possible_voter(board: Board, voter: Voter) -> Bool {
  voter.dots.values().sum() <= voter.allowance
    and every note, dots in voter.dots { dots > 0 and board.notes.has(note) }
}

pub spec fn has_fault(board: Board, fault: Fault) -> Bool {
  match fault {
    :lost_note(id) => board.notes.get(id)?.group is some(group) and not board.groups.has(group)
    :lost_group(id) => board.groups.get(id)?.parent is some(group) and not board.groups.has(group)
    :circular_group(id) => is_inside_itself(board, id)
    :impossible_dots(voter, note) => board.voters.get(voter)?.dots.get(note) is some(dots)
      and (dots <= 0 or not board.notes.has(note))
    :overspent(name) =>
      board.voters.get(name) is some(voter) and voter.dots.values().sum() > voter.allowance
  }
}

pub spec fn is_inside_itself(board: Board, id: Text) -> Bool {
  any levels: Int { levels > 0 and ancestor(board, id, levels) == id }
}

// It misses nothing, and raises no false alarm.
pub fn find(board: Board) -> List<Fault> {
  claim result.is_empty() == is_sound(board)
  claim every fault in result { has_fault(board, fault) }

  var found = find_lost(board)
  for id in circular_groups(board) { found.push(:circular_group(id)) }
  found.append(find_impossible_votes(board))
  prove every fault in found { not is_sound(board) } by { sound_boards_have_no_fault(board, fault) }
  found
}

fn find_lost(board: Board) -> List<Fault> {
  claim if result.is_empty() { loses_nothing(board) }
  claim every fault in result { has_fault(board, fault) }

  var found = List<Fault>()
  for id, note in board.notes {
    if not is_place(board, note.group) { found.push(:lost_note(id)) }
  }

  for id, group in board.groups {
    if not is_place(board, group.parent) { found.push(:lost_group(id)) }
  }

  found
}

fn find_impossible_votes(board: Board) -> List<Fault> {
  claim if result.is_empty() { has_possible_votes(board) }
  claim every fault in result { has_fault(board, fault) }

  var found = List<Fault>()
  for name, voter in board.voters { found.append(faults_of_voter(board, name, voter)) }
  found
}

fn faults_of_voter(board: Board, name: Str, voter: Voter) -> List<Fault> {
  proved require identical(board.voters.get(name), some(voter))
  claim if result.is_empty() { is_possible_voter(board, voter) }
  claim every fault in result { has_fault(board, fault) }

  var found = List<Fault>()
  for note, dots in voter.dots {
    if not are_possible(board, note, dots) { found.push(:impossible_dots(name, note)) }
  }

  if is_overspent(voter) { found.push(:overspent(name)) }
  found
}

// Returns whether `find` would list the fault, without looking at the rest of the board. The caller
// passes the board's `circular_groups`, since they take a while to find and seldom change.
pub fn Fault.is_on(self, board: Board, circular: Set<Text>) -> Bool {
  claim if are_circles_known(self, board, circular) { result == has_fault(board, self) }

  match self {
    :lost_note(id) => board.notes.get(id) is some(note) and not is_place(board, note.group)
    :lost_group(id) => board.groups.get(id) is some(group) and not is_place(board, group.parent)
    :circular_group(id) => circular.has(id)
    :impossible_dots(name, note) => {
      board.voters.get(name) is some(voter)
        and voter.dots.get(note) is some(dots)
        and not are_possible(board, note, dots)
    }
    :overspent(name) => board.voters.get(name) is some(voter) and is_overspent(voter)
  }
}

pub spec fn are_circles_known(fault: Fault, board: Board, circular: Set<Text>) -> Bool {
  if fault is :circular_group(id) { circular.has(id) == is_inside_itself(board, id) }
}

// If the fault is that something is lost, returns the missing group that it's in.
pub fn Fault.lost_in(self, board: Board) -> Text? {
  match self {
    :lost_note(id) => board.place_of(:note(id))
    :lost_group(id) => board.place_of(:group(id))
    :circular_group(_) | :impossible_dots(_, _) | :overspent(_) => none
  }
}

fn is_place(board: Board, group: Text?) -> Bool {
  if group is some(id) { board.groups.has(id) } else { true }
}

fn are_possible(board: Board, note: Str, dots: Int) -> Bool { dots > 0 and board.notes.has(note) }

fn is_overspent(voter: Voter) -> Bool { voter.dots.values().sum() > voter.allowance }

// Returns the groups that are inside themselves.
pub fn circular_groups(board: Board) -> Set<Text> {
  claim every id: Text { result.has(id) == is_inside_itself(board, id) }

  ranks = rank_groups(board)
  var circular = Set<Text>()
  for id, group in board.groups {
    invariant every found in circular {
      is_inside_itself(board, found) and ancestor(board, found, 1) is some(up) and circular.has(up)
    }

    invariant every seen, _ in board.groups {
      _rest.has(seen) or circular.has(seen) or follows_parent(board, ranks, seen)
    }

    if group.parent is some(parent) and board.groups.has(parent) and ranks[parent] >= ranks[id] {
      spec before = circular
      circular.add(id)
      var member = parent
      proof parent_is_in_circle(board, id)
      while circular.add(member) {
        invariant is_inside_itself(board, member) and circular.has(id)
        invariant every found in before { circular.has(found) }
        invariant every found in circular {
          is_inside_itself(board, found)
            and ancestor(board, found, 1) is some(up)
            and (circular.has(up) or up == member)
        }

        proof parent_is_in_circle(board, member)
        member = board.groups[member].parent else panic("a circle has no top")
      }
    }
  }

  prove every id: Text, levels: Int {
    if levels > 0 and ancestor(board, id, levels) == id { circular.has(id) }
  } by {
    climb_meets_set_or_descends(board, ranks, circular, id, levels)
  }

  circular
}

// Numbers the groups so that each comes after its parent, except for one group in each circle.
fn rank_groups(board: Board) -> Map<Text, Int> {
  claim every id, _ in board.groups { result.has(id) }
  claim every id, _ in result {
    follows_parent(board, result, id) or is_inside_itself(board, id)
  }

  var ranks = Map<Text, Int>()
  for start, _ in board.groups {
    invariant every id, _ in board.groups { _rest.has(id) or ranks.has(id) }
    invariant every id, rank in ranks {
      rank < ranks.size and (follows_parent(board, ranks, id) or is_inside_itself(board, id))
    }

    var path = Set<Text>(), next: Text? = start
    while next is some(id) and board.groups.has(id) and not ranks.has(id) and path.add(id) {
      invariant is_climb(board, path.keys(), next)
      invariant every id in path { not ranks.has(id) }
      invariant path.has(start) or next == start

      next = board.groups[id].parent
    }

    climb = path.keys()
    proof if next is some(id) and climb.find(id) is some(at) {
      climb_closes_circle(board, climb, at)
    }

    spec before = ranks
    for at, id in reverse climb {
      invariant every done, _ in before { ranks.has(done) }
      invariant every index in 0..climb.size { ranks.has(climb[index]) == (index >= at) }
      invariant every done, rank in ranks {
        rank < ranks.size and (follows_parent(board, ranks, done) or is_inside_itself(board, done))
      }

      ranks[id] = ranks.size
    }
  }

  ranks
}
