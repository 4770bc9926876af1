// Works out which set-aside lines each of a day's actions depends on. The search uses this for its
// verdicts, and a save uses it for its links and its doubts.
import ./actions { Action, Entry, Item }
import ./boards { Board }
import ./fairness { names }
import ./links { Link }

pub data Dependence {
  // The notes and groups whose last addition in this day was set aside, with that line's number.
  withheld: Map<Item, Int> = Map(),
  // The same for notes alone, going back over any number of saves.
  in_doubt: Map<Text, Int>,
}

// Takes the day's next action, with the board that it finds. A line that's set aside adds nothing
// if it's resent.
pub fn Dependence.follow(edit self, entry: Entry, is_kept: Bool, board: Board) {
  if is_kept {
    if entry.action is :add_note(id, _, _) { @in_doubt.swap_remove(id) }
    if not @withheld.is_empty() and entry.action.adds() is some(item) {
      @withheld.swap_remove(item)
    }
  } else if entry.action.adds() is some(item) and not board.already_has(entry.action) {
    if item is :note(id) { @in_doubt[id] = entry.number }
    @withheld[item] = entry.number
  }
}

// Returns the set-aside lines that added what the action names.
pub fn Dependence.link_of(self, action: Action) -> Link {
  claim match result.destination else result.subject {
    some(source) => any item, number in @withheld { number == source and names(action, item) }
    none => every item, _ in @withheld { not names(action, item) }
  }

  if @withheld.is_empty() { return Link {} }
  Link { subject: @added_by(action.subject()), destination: @added_by(action.destination()) }
}

fn Dependence.added_by(self, item: Item?) -> Int? { @withheld.get(try item) }

// Returns the line to give as the action's reason, or none if it depends on none that's set aside.
pub fn Dependence.source_of(self, action: Action) -> Int? {
  link = @link_of(action)
  link.destination else link.subject else @doubted_by(action)
}

// Returns the line that put a note in doubt, if the action would take that note's text.
fn Dependence.doubted_by(self, action: Action) -> Int? {
  if action is :delete_note(id) | :edit_note(id, _) { @in_doubt.get(id) } else { none }
}
