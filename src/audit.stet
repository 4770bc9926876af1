// Decides whether a staged snapshot may replace the good one. It reads the snapshots and the
// journal's entries for itself, and replays nothing, so that it can catch a bug in a rebuild.
import ./actions { Action, Entry }
import ./faults
import ./snapshots { Snapshot }

pub fn passes(good: Snapshot, pending: [Entry], staged: Snapshot) -> Bool {
  faults.find(staged.board).is_empty() and keeps_every_text(good, pending, staged)
}

fn keeps_every_text(good: Snapshot, pending: [Entry], staged: Snapshot) -> Bool {
  listed = Set.of(staged.set_aside.map(item => item.entry))

  // Going backward, these are the notes that a later action deletes or rewrites.
  var replaced = Set<Text>()
  for _, entry in reverse pending {
    if listed.has(entry) { continue }
    if written_by(entry.action) is some((id, text)) and not replaced.has(id) {
      if not shows(staged, id, text) { return false }
    }

    if replaced_by(entry.action) is some(id) { replaced.add(id) }
  }

  good.board.notes.all((id, note) => replaced.has(id) or shows(staged, id, note.text))
    and good.set_aside.all(item => listed.has(item.entry))
}

fn shows(snapshot: Snapshot, id: Str, text: Str) -> Bool {
  snapshot.board.notes.get(id) is some(note) and note.text == text
}

fn written_by(action: Action) -> (Text, Text)? {
  if action is :add_note(id, _, text) | :edit_note(id, text) { (id, text) } else { none }
}

fn replaced_by(action: Action) -> Text? {
  if action is :edit_note(id, _) | :delete_note(id) { id } else { none }
}
