// Which notes are in doubt as a day goes on. The map has each one's id, with the number of the line
// that put it in doubt.
import ./actions { Action, Entry }
import ./boards { Board }

// A `note` line that's kept ends a doubt. One that's set aside starts one, unless it's resent.
pub fn follow(edit in_doubt: Map<Text, Int>, entry: Entry, is_kept: Bool, board: Board) {
  :add_note(id, _, _) = entry.action else return
  if is_kept {
    in_doubt.swap_remove(id)
  } else if not board.already_has(entry.action) {
    in_doubt[id] = entry.number
  }
}

// Returns the number of the line that put a note in doubt, if the action would take its text.
pub fn source_of(action: Action, in_doubt: Map<Text, Int>) -> Int? {
  if action is :delete_note(id) | :edit_note(id, _) { in_doubt.get(id) } else { none }
}
