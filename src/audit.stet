// Decides whether a staged snapshot may replace the good one. It reads the snapshots and the
// journal's entries for itself, and replays nothing, so that it can catch a bug in a rebuild.
part proofs/audit

import ./actions { Action, Entry }
import ./boards { Board, changed_text }
import ./faults
import ./harm { board_after, fits }
import ./snapshots { SetAside, Snapshot }

// Each text that the good snapshot had, or that an action has written since, is accounted for.
pub spec fn every_text_survives(good: Snapshot, pending: [Entry], staged: Snapshot) -> Bool {
  (every id, note in good.board.notes { survives(id, note.text, pending, 0, staged) })
    and (every item in good.set_aside { is_listed(item.entry, staged) })
    and every index in 0..pending.size { is_accounted_for(pending, index, staged) }
}

spec fn is_accounted_for(pending: [Entry], index: Int, staged: Snapshot) -> Bool {
  if pending.get(index) is some(entry)
      and entry.action is :add_note(id, _, text) | :edit_note(id, text) {
    is_listed(entry, staged) or survives(id, text, pending, index + 1, staged)
  }
}

spec fn survives(id: Text, text: Text, pending: [Entry], from: Int, staged: Snapshot) -> Bool {
  staged.board.notes.get(id)?.text == text or is_given_up(id, pending, from, staged)
}

// An action that wasn't set aside deletes or rewrites the note.
spec fn is_given_up(id: Text, pending: [Entry], from: Int, staged: Snapshot) -> Bool {
  any index in max(from, 0)..pending.size {
    pending[index].action is :delete_note(target) | :edit_note(target, _)
      and target == id
      and not is_listed(pending[index], staged)
  }
}

pub spec fn is_listed(entry: Entry, staged: Snapshot) -> Bool {
  any item in staged.set_aside { item.entry == entry }
}

// The actions in their order, with none in place of each that's listed.
pub spec fn unlisted(pending: [Entry], staged: Snapshot) -> [Action?] {
  pending.map(entry => if is_listed(entry, staged) { none } else { some(entry.action) })
}

pub fn passes(good: Snapshot, pending: [Entry], staged: Snapshot) -> Bool {
  claim result == (faults.is_sound(staged.board) and every_text_survives(good, pending, staged))

  faults.find(staged.board).is_empty() and keeps_every_text(good, pending, staged)
}

fn keeps_every_text(good: Snapshot, pending: [Entry], staged: Snapshot) -> Bool {
  claim result == every_text_survives(good, pending, staged)

  listed = Set.of(staged.set_aside.map(item => item.entry))

  // Going backward, these are the notes that a later action deletes or rewrites.
  var replaced = Set<Text>()
  for at, entry in reverse pending {
    invariant every id: Text { replaced.has(id) == is_given_up(id, pending, at, staged) }
    invariant every index in at..pending.size { is_accounted_for(pending, index, staged) }

    if listed.has(entry) { continue }
    if written_by(entry.action) is some((id, text)) and not replaced.has(id) {
      if not shows(staged, id, text) { return false }
    }

    if replaced_by(entry.action) is some(id) { replaced.add(id) }
  }

  good.board.notes.all((id, note) => replaced.has(id) or shows(staged, id, note.text))
    and good.set_aside.all(item => listed.has(item.entry))
}

fn shows(snapshot: Snapshot, id: Str, text: Str) -> Bool {
  snapshot.board.notes.get(id) is some(note) and note.text == text
}

fn written_by(action: Action) -> (Text, Text)? {
  if action is :add_note(id, _, text) | :edit_note(id, text) { (id, text) } else { none }
}

fn replaced_by(action: Action) -> Text? {
  if action is :edit_note(id, _) | :delete_note(id) { id } else { none }
}

// Rule 3, of a restore. Each text on the board is accounted for, and so is each in the list, under
// the id that its corrected line gives it.
pub spec fn survives_restore(good: Snapshot, corrected: [Entry], staged: Snapshot) -> Bool {
  (every id, note in good.board.notes { survives(id, note.text, corrected, 0, staged) })
    and (every index in 0..corrected.size { is_accounted_for(corrected, index, staged) })
    and every item in good.set_aside {
      is_listed(item.entry, staged) or any line in corrected {
        line.number == item.entry.number
          and if item.entry.action is :add_note(_, _, text) | :edit_note(_, text) {
            line.action is :add_note(_, _, same) | :edit_note(_, same) and same == text
          }
      }
    }
}

// A restore is audited as a save of its corrected lines, from a snapshot that no longer lists them.
// A listed line is let go only for one that has its number and writes its text.
pub fn before_restore(good: Snapshot, corrected: [Entry]) -> Snapshot {
  claim every staged: Snapshot {
    if every_text_survives(result, corrected, staged) { survives_restore(good, corrected, staged) }
  }

  texts = Set.of(corrected.map(entry => (entry.number, text_in(entry.action))))
  set_aside =
    good.set_aside.filter(item => not texts.has((item.entry.number, text_in(item.entry.action))))
  Snapshot { board: good.board, set_aside }
}

fn text_in(action: Action) -> Text? {
  if action is :add_note(_, _, text) | :edit_note(_, text) { text } else { none }
}
