// Why texts survive a rebuild, and from one save to the next.
part of audit

// Rule 3 carries on from one save to the next, if the second lists none of the first's actions
// anew.
pub proof fn texts_survive_two_saves(
  start: Snapshot,
  first: [Entry],
  middle: Snapshot,
  second: [Entry],
  end: Snapshot,
) {
  require every_text_survives(start, first, middle), every_text_survives(middle, second, end)
  require every entry in first {
    if is_listed(entry, end) { is_listed(entry, middle) }
  }

  claim every_text_survives(start, first + second, end)
}

// An action that fits can't take a note's text away, unless it's a deletion or a rewrite.
pub proof fn texts_survive_fitting_day(
  good: Snapshot,
  pending: [Entry],
  day: [Action?],
  staged: Snapshot,
) {
  require is_fitting_replay(good.board, pending, day, staged)
  require every item in good.set_aside { is_listed(item.entry, staged) }
  claim every_text_survives(good, pending, staged)

  prove every id, note in good.board.notes { survives(id, note.text, pending, 0, staged) } by {
    text_stays(id, note.text, 0, good.board, pending, day, staged)
  }

  prove every index in 0..pending.size { is_accounted_for(pending, index, staged) } by {
    if day[index] is some(:add_note(id, _, text) | :edit_note(id, text)) {
      text_stays(id, text, index + 1, good.board, pending, day, staged)
    }
  }
}

// The action at `index` does to the notes' texts what `Board.apply` claims.
pub spec fn changes_texts(good: Board, day: [Action?], index: Int) -> Bool {
  (before, after) = (board_after(good, day, index), board_after(good, day, index + 1))
  if day.get(index) is some(some(action)) {
    (every id, note in before.notes {
      after.notes.get(id)?.text == changed_text(action, :note(id), note.text)
    }) and if action is :add_note(id, _, text) { after.notes.get(id)?.text == text }
  }
}

// The staged board comes from making the actions that aren't listed, and each of those fits.
spec fn is_fitting_replay(good: Board, pending: [Entry], day: [Action?], staged: Snapshot) -> Bool {
  day.size == pending.size
    and identical(staged.board, board_after(good, day, day.size))
    and every index, entry in pending {
      fits(good, day, index)
        and changes_texts(good, day, index)
        and day[index] == if is_listed(entry, staged) { none } else { some(entry.action) }
    }
}

proof fn text_stays(
  id: Text,
  text: Text,
  from: Int,
  good: Board,
  pending: [Entry],
  day: [Action?],
  staged: Snapshot,
) {
  require 0 <= from <= day.size, is_fitting_replay(good, pending, day, staged)
  require board_after(good, day, from).notes.get(id)?.text == text
  decreases day.size - from
  claim survives(id, text, pending, from, staged)

  if from < day.size and not is_given_up(id, pending, from, staged) {
    prove fits(good, day, from) and changes_texts(good, day, from)
    text_stays(id, text, from + 1, good, pending, day, staged)
  }
}
