// Decides whether a staged snapshot may replace the good one. It reads the snapshots and the
// journal's entries for itself, and replays nothing, so that it can catch a bug in a rebuild.
part proofs/audit

import ./actions { Action, Entry }
import ./boards { Board, changed_text }
import ./faults
import ./harm { board_after, fits }
import ./snapshots { SetAside, Snapshot }

// Each text that the good snapshot had, or that an action has written since, is accounted for.
pub spec fn every_text_survives(good: Snapshot, pending: [Entry], staged: Snapshot) -> Bool {
  (every id, note in good.board.notes { survives(id, note.text, pending, 0, staged) })
    and (every item in good.set_aside { is_listed(item.entry, staged) })
    and every index in 0..pending.size { is_accounted_for(pending, index, staged) }
}

spec fn is_accounted_for(pending: [Entry], index: Int, staged: Snapshot) -> Bool {
  if pending.get(index) is some(entry)
      and entry.action is :add_note(id, _, text) | :edit_note(id, text) {
    is_listed(entry, staged) or survives(id, text, pending, index + 1, staged)
  }
}

spec fn survives(id: Text, text: Text, pending: [Entry], from: Int, staged: Snapshot) -> Bool {
  staged.board.notes.get(id)?.text == text or is_given_up(id, pending, from, staged)
}

// An action that wasn't set aside deletes or rewrites the note.
spec fn is_given_up(id: Text, pending: [Entry], from: Int, staged: Snapshot) -> Bool {
  any index in max(from, 0)..pending.size {
    pending[index].action is :delete_note(target) | :edit_note(target, _)
      and target == id
      and not is_listed(pending[index], staged)
  }
}

pub spec fn is_listed(entry: Entry, staged: Snapshot) -> Bool {
  any item in staged.set_aside { item.entry == entry }
}

// The actions in their order, with none in place of each that's listed.
pub spec fn unlisted(pending: [Entry], staged: Snapshot) -> [Action?] {
  pending.map(entry => if is_listed(entry, staged) { none } else { some(entry.action) })
}

pub fn passes(good: Snapshot, pending: [Entry], staged: Snapshot) -> Bool {
  claim result == (faults.is_sound(staged.board) and every_text_survives(good, pending, staged))

  faults.find(staged.board).is_empty() and keeps_every_text(good, pending, staged)
}

fn keeps_every_text(good: Snapshot, pending: [Entry], staged: Snapshot) -> Bool {
  claim result == every_text_survives(good, pending, staged)

  listed = Set.of(staged.set_aside.map(item => item.entry))

  // Going backward, these are the notes that a later action deletes or rewrites.
  var replaced = Set<Text>()
  for at, entry in reverse pending {
    invariant every id: Text { replaced.has(id) == is_given_up(id, pending, at, staged) }
    invariant every index in at..pending.size { is_accounted_for(pending, index, staged) }

    if listed.has(entry) { continue }
    if written_by(entry.action) is some((id, text)) and not replaced.has(id) {
      if not shows(staged, id, text) { return false }
    }

    if replaced_by(entry.action) is some(id) { replaced.add(id) }
  }

  good.board.notes.all((id, note) => replaced.has(id) or shows(staged, id, note.text))
    and good.set_aside.all(item => listed.has(item.entry))
}

fn shows(snapshot: Snapshot, id: Str, text: Str) -> Bool {
  snapshot.board.notes.get(id) is some(note) and note.text == text
}

fn written_by(action: Action) -> (Text, Text)? {
  if action is :add_note(id, _, text) | :edit_note(id, text) { (id, text) } else { none }
}

fn replaced_by(action: Action) -> Text? {
  if action is :edit_note(id, _) | :delete_note(id) { id } else { none }
}

// Rule 3, of a restore. Each text on the board is accounted for, and so is each in the list, under
// the id that its corrected line gives it.
pub spec fn survives_restore(good: Snapshot, corrected: [Entry], staged: Snapshot) -> Bool {
  (every id, note in good.board.notes { survives(id, note.text, corrected, 0, staged) })
    and (every index in 0..corrected.size { is_accounted_for(corrected, index, staged) })
    and every item in good.set_aside {
      is_listed(item.entry, staged) or any line in corrected {
        line.number == item.entry.number
          and if item.entry.action is :add_note(_, _, text) | :edit_note(_, text) {
            line.action is :add_note(_, _, same) | :edit_note(_, same) and same == text
          }
      }
    }
}

// A restore is audited as a save of its corrected lines, from a snapshot that no longer lists them.
// A listed line is let go only for one that has its number and writes its text.
pub fn before_restore(good: Snapshot, corrected: [Entry]) -> Snapshot {
  claim every staged: Snapshot {
    if every_text_survives(result, corrected, staged) { survives_restore(good, corrected, staged) }
  }

  texts = Set.of(corrected.map(entry => (entry.number, text_in(entry.action))))
  set_aside =
    good.set_aside.filter(item => not texts.has((item.entry.number, text_in(item.entry.action))))
  Snapshot { board: good.board, set_aside }
}

fn text_in(action: Action) -> Text? {
  if action is :add_note(_, _, text) | :edit_note(_, text) { text } else { none }
}

// Rules 3 and 12. The board is as it was, and so is each listed line that isn't `leaving`. No text
// goes with those that are.
pub spec fn survives_dismissal(good: Snapshot, leaving: [Entry], staged: Snapshot) -> Bool {
  identical(staged.board, good.board)
    and (every item in good.set_aside { staged.set_aside.has(item) or leaving.has(item.entry) })
    and loses_no_text(good, staged.set_aside, leaving, 0)
}

pub spec fn loses_no_text(
  good: Snapshot,
  staying: [SetAside],
  leaving: [Entry],
  from: Int,
) -> Bool {
  every index in max(from, 0)..leaving.size {
    match leaving[index].action {
      :add_note(id, _, text) | :edit_note(id, text) => good.board.text_of(:note(id)) == text
        or (any item in staying { writes(item.entry, id, text) })
        or is_withdrawn(good, id, text, leaving, index)
      :unreadable(remains) => not shows_text(remains)
      else => true
    }
  }
}

spec fn writes(entry: Entry, id: Text, text: Text) -> Bool {
  entry.action is :add_note(note, _, sent) | :edit_note(note, sent) and note == id and sent == text
}

// One of the lines writes the text, and a later one deletes or rewrites that very note.
spec fn is_withdrawn(good: Snapshot, id: Text, text: Text, lines: [Entry], from: Int) -> Bool {
  any index in max(from, 0)..lines.size {
    writes(lines[index], id, text)
      and is_replaced(good, id, origin(good, lines[index]), lines, index + 1)
  }
}

spec fn is_replaced(good: Snapshot, id: Text, note: Int?, lines: [Entry], from: Int) -> Bool {
  any index in max(from, 0)..lines.size {
    lines[index].action is :delete_note(target) | :edit_note(target, _)
      and target == id
      and origin(good, lines[index]) == note
  }
}

// Returns the number of the first line that can't leave the list unmade without losing a text.
pub fn first_lost_text(good: Snapshot, staying: [SetAside], leaving: [Entry]) -> Int? {
  claim (result is none) == loses_no_text(good, staying, leaving, 0)

  var excused = Set.of(staying.filter_map(item => written_by(item.entry.action)))

  // Going backward, these are the notes that a later line deletes or rewrites.
  var replaced = Set<(Text, Int?)>(), lost: Int? = none
  for at, entry in reverse leaving {
    invariant every id: Text, note: Int? {
      replaced.has((id, note)) == is_replaced(good, id, note, leaving, at)
    }

    invariant every id: Text, text: Text {
      excused.has((id, text))
        == ((any item in staying { writes(item.entry, id, text) })
          or is_withdrawn(good, id, text, leaving, at))
    }

    invariant (lost is none) == loses_no_text(good, staying, leaving, at)

    note = origin(good, entry)
    if entry.action is :unreadable(remains) and shows_text(remains) { lost = entry.number }
    if written_by(entry.action) is some((id, text)) {
      if replaced.has((id, note)) { excused.add((id, text)) }
      if not excused.has((id, text)) and not shows(good, id, text) { lost = entry.number }
    }

    if replaced_by(entry.action) is some(id) { replaced.add((id, note)) }
  }

  lost
}

// Returns the number of the listed line that added the entry's note, since two may have one id.
fn origin(good: Snapshot, entry: Entry) -> Int? {
  if entry.action is :add_note(_, _, _) {
    entry.number
  } else {
    good.links.get(entry.number)?.subject
  }
}

// Whether a damaged journal line has the journal's name for a `note` or a `rewrite` in it.
fn shows_text(remains: Str) -> Bool {
  remains.contains("add_note") or remains.contains("edit_note")
}
