// What it means for an action to be harmful. Only claims use this, so none of it has to be fast.
// A day is a list of actions, with none in place of each that's left out.
import ./actions { Action }
import ./blame { Harm }
import ./boards { Board }
import ./faults { Fault, has_fault }

pub fn applied(board: Board, action: Action) -> Board {
  claim every fault: Fault { is_contained(action, fault, board, result) }

  var next = copy board
  next.apply(action)
  proof if action is not :add_group(_, _, _) | :nest_group(_, _) {
    faults.circles_carry_over(next, board)
    if action is not :remove_group(_) { faults.circles_carry_over(board, next) }
  }

  next
}

// The board once the first `count` of the day's actions have been made.
pub spec fn board_after(good: Board, day: [Action?], count: Int) -> Board {
  if count <= 0 or count > day.size { return good }
  before = board_after(good, day, count - 1)
  if day[count - 1] is some(action) { applied(before, action) } else { before }
}

pub spec fn fits(good: Board, day: [Action?], index: Int) -> Bool {
  if day.get(index) is some(some(action)) { board_after(good, day, index).fits(action) }
}

// Each action fits the board that it finds, and the last board is sound.
pub spec fn is_harmless(good: Board, day: [Action?]) -> Bool {
  (every index in 0..day.size { fits(good, day, index) })
    and faults.is_sound(board_after(good, day, day.size))
}

// The action at `index` doesn't fit, or it breaks something that stays broken to the day's end.
pub spec fn does_harm(good: Board, day: [Action?], index: Int, harm: Harm) -> Bool {
  :fault(fault) = harm else return not fits(good, day, index)
  some(some(action)) = day.get(index) else return false
  has_fault(board_after(good, day, day.size), fault) and match action {
    :remove_group(id) => fault.lost_in(board_after(good, day, day.size)) == id
      and every count in index + 1..=day.size {
        is_missing_and_in_use(board_after(good, day, count), id)
      }
    else => begins(fault, board_after(good, day, index), board_after(good, day, index + 1))
      and every count in index + 1..=day.size { has_fault(board_after(good, day, count), fault) }
  }
}

// Moving something from one missing group to another loses it anew.
pub spec fn begins(fault: Fault, before: Board, after: Board) -> Bool {
  not has_fault(before, fault) or fault.lost_in(before) != fault.lost_in(after)
}

pub spec fn is_missing_and_in_use(board: Board, group: Text) -> Bool {
  not board.groups.has(group) and count_in(board, group) > 0
}

// How many notes and groups are directly in the group.
pub spec fn count_in(board: Board, id: Text) -> Int {
  board.notes.entry_list().count(note => note.value.group == id)
    + board.groups.entry_list().count(group => group.value.parent == id)
}

spec fn touches(action: Action, fault: Fault) -> Bool {
  note: Text? = if fault is :lost_note(id) | :impossible_dots(_, id) { id } else { none }
  match action {
    :edit_note(_, _) | :rename_group(_, _) | :restore(_) | :dismiss(_) | :unreadable(_) => false
    :add_note(id, _, _) | :move_note(id, _) => note == id
    :delete_note(id) => note == id or fault is :overspent(_)
    :allow(name, _) => fault == :overspent(name)
    :vote(name, id, _) => note == id or fault == :overspent(name)
    :add_group(_, _, _) | :nest_group(_, _) | :remove_group(_) => true
  }
}

// An action leaves alone each fault that it doesn't touch, and all that an ungroup can break is
// what's in its group.
pub spec fn is_contained(action: Action, fault: Fault, before: Board, after: Board) -> Bool {
  if action is :remove_group(id) {
    if has_fault(after, fault) {
      fault.lost_in(after)
        == if has_fault(before, fault) { fault.lost_in(before) } else { some(id) }
    }
  } else if not touches(action, fault) {
    has_fault(after, fault) == has_fault(before, fault)
      and fault.lost_in(after) == fault.lost_in(before)
  }
}
