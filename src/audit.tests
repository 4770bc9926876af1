import ./actions { Restore }
import ./rebuild
import ./restore
import ./samples { Start, Step, actions_of, board_of, numbered, saved_after, script }

// Judges a snapshot that claims to follow from one note and these actions.
fn accepts(lines: Str, staged_board: Str) -> Bool {
  good = Snapshot { board: board_of("note n - first") }
  passes(good, numbered(script(lines)), Snapshot { board: board_of(staged_board) })
}

test "a text may go only if it's deleted or rewritten" {
  expect accepts("delete n", "") and accepts("rewrite n second", "note n - second")
  expect accepts("note m - other; delete m", "note n - first")
  expect not accepts("", each("", "note n - garbled"))
  expect not accepts("note m - other", "note n - first")
  expect not accepts("rewrite n second", "note n - first")
  expect not accepts("note n - second", "note n - second")
  expect not accepts("delete n; note n - again", "")
}

test "a board with a fault doesn't pass" {
  expect not accepts("", each("note n typo first", "note n - first; group g g G"))
}

test "a text may be in the set-aside list, and has to stay there" {
  pending = numbered(script("note m typo lost"))
  listing = rebuild.next_snapshot(Snapshot {}, pending, dismissed: Set())
  expect listing.board.notes.is_empty() and passes(Snapshot {}, pending, listing)
  expect passes(listing, [], listing) and not passes(listing, [], Snapshot { through: 1 })
}

test "a deletion that was set aside excuses nothing" {
  good = Snapshot { board: board_of("note n - first") }
  pending = numbered(script("note n - second; delete n"))
  staged = rebuild.next_snapshot(good, pending, dismissed: Set())
  expect passes(good, pending, staged)
  expect not passes(good, pending, Snapshot { ..staged, board: board_of("") })
}

test "every rebuild passes, unless it drops a note" (start: Start, steps: List<Step>) {
  good = Snapshot { board: board_of(start.lines) }
  pending = numbered(actions_of(steps))
  next = rebuild.next_snapshot(good, pending, dismissed: Set())
  expect passes(good, pending, next)
  for id, _ in next.board.notes {
    var spoiled = copy next
    spoiled.board.apply(:delete_note(id))
    expect not passes(good, pending, spoiled)
  }
}

test "a restore passes, unless it loses a text or a line that it didn't take up" {
  good = saved_after("note n - first; note n - second; note m typo lost")
  restored = restore.carry_out(good, Restore { number: 2, id: "k" }, 4, dismissed: Set())
  lines = restored.lines()
  expect passes(before_restore(good, lines), lines, restored.next)
  spoiled = each(
    Snapshot { ..restored.next, board: board_of("note n - first") },
    Snapshot { ..restored.next, board: board_of("note k - second") },
    Snapshot { ..restored.next, set_aside: [] },
  )
  expect not passes(before_restore(good, lines), lines, spoiled)
}

test "a correction can't change a listed text" {
  good = saved_after("note n typo first")
  lines = numbered(script("note n - garbled"))
  staged = Snapshot { board: board_of("note n - garbled") }
  expect not passes(before_restore(good, lines), lines, staged)
}
