import ./samples { Start, Step, actions_of, board_of, plain_board_of }

fn faults_of(lines: Str) -> List<Fault> { find(board_of(lines)) }

test "a sound board has no faults" {
  expect faults_of("").is_empty()
  expect faults_of("group a - A; group b a B; note n b text; voter v 2; vote v n 2").is_empty()
}

test "a note or a group is lost if its place is gone" {
  expect faults_of("note n typo text") == [:lost_note("n")]
  expect faults_of("group a - A; group b a B; note n a text; ungroup a")
    == [:lost_note("n"), :lost_group("b")]
}

test "only the members of a circle are circular" {
  expect faults_of("group a a A") == [:circular_group("a")]
  expect circular_groups(board_of("group tail a T; group a b A; group b a B; group c - C"))
    == Set.of<Text>(["a", "b"])
}

test "votes are impossible below zero, on a missing note, or over the allowance" {
  start = "note n - text; note m - text; voter v 2"
  expect faults_of("{start}; vote v n -1") == [:impossible_dots("v", "n")]
  expect faults_of("{start}; vote v x 1") == [:impossible_dots("v", "x")]
  expect faults_of("{start}; vote v n 2; vote v m 1") == [:overspent("v")]
  expect faults_of("{start}; vote v n 2; voter v 1") == [:overspent("v")]
  expect faults_of("{start}; vote stranger n 1") == [:overspent("stranger")]
}

type Parent = Int where 0 <= it <= 6

// There's no group 6, so a climb that gets there has ended.
test "a group is circular just if a climb from it comes back" (parents: [Parent; 6]) {
  board = board_of(List.filled_by(6, id => "group {id} {parents[id]} title").join(";"))
  for start in 0..6 {
    var at = start, comes_back = false
    for _ in 0..6 {
      at = parents.get(at) else break
      if at == start { comes_back = true }
    }

    expect circular_groups(board).has("{start}") == comes_back
  }
}

test "it finds the same faults as a plain board does" (from: Start, steps: List<Step>) {
  for plain in plain_board_of(from.lines).through(actions_of(steps)) {
    board = plain.board()
    found = find(board).map(fault => (fault, fault.lost_in(board)))
    expect Set.of(found) == Set.of(plain.faults())
  }
}
