// Boards and actions for the tests.
import ./actions { Action, Entry }
import ./boards { Board }
import ./faults { Fault }

// Reads actions that are separated by semicolons.
pub fn script(lines: Str) -> List<Action> {
  lines.split(';').filter(line => not line.is_blank()).map(line => {
    actions.parse(line) catch _ { panic("a test has a malformed action") }
  })
}

// Numbers the actions from 1.
pub fn numbered(all: [Action]) -> List<Entry> {
  List.filled_by(all.size, index => Entry { number: index + 1, action: all[index] })
}

pub fn board_of(lines: Str) -> Board {
  var board = Board {}
  for action in script(lines) { board.apply(action) }
  board
}

// Generated actions use few names, so that they often meet. A note, a group and a voter may share
// one.
pub type Name = a | b | c
pub type Dots = Int where -2 <= it <= 3

pub type Step =
  | note(Name, Name?, Name)
  | rewrite(Name, Name)
  | move(Name, Name?)
  | delete(Name)
  | group(Name, Name?, Name)
  | rename(Name, Name)
  | nest(Name, Name?)
  | ungroup(Name)
  | voter(Name, Dots)
  | vote(Name, Name, Dots)

fn place(name: Name?) -> Str { name?.name else "-" }

pub fn Step.line(self) -> Text {
  match self {
    :note(id, group, text) => "note {id.name} {place(group)} text {text.name}"
    :rewrite(id, text) => "rewrite {id.name} text {text.name}"
    :move(id, group) => "move {id.name} {place(group)}"
    :delete(id) => "delete {id.name}"
    :group(id, parent, title) => "group {id.name} {place(parent)} {title.name}"
    :rename(id, title) => "rename {id.name} {title.name}"
    :nest(id, parent) => "nest {id.name} {place(parent)}"
    :ungroup(id) => "ungroup {id.name}"
    :voter(name, dots) => "voter {name.name} {dots.abs()}"
    :vote(name, note, dots) => "vote {name.name} {note.name} {dots}"
  }
}

pub fn actions_of(steps: [Step]) -> List<Action> {
  script(steps.map(step => step.line()).join(";"))
}

const full_board = """
  group a - a; group b a b; group c - c; note a a text a; note b b text b; note c - text c;
  voter a 2; voter b 3; vote a a 1; vote b b 3
  """

// Sound boards for generated actions to start from.
pub table Start | lines: Str {
  empty         | ""
  small         | "group a - a; note a a text a; voter a 2; vote a a 1"
  full          | full_board
}

// Returns the board before any action, and after each.
pub fn boards_through(good: Board, all: [Action]) -> List<Board> {
  var board = copy good, each_board: List<Board> = [good]
  for action in all {
    board.apply(action)
    each_board.push(board)
  }

  each_board
}

// On all these boards the group is missing, and has some note or group directly in it.
pub fn stays_missing_and_in_use(id: Text, from_then_on: [Board]) -> Bool {
  from_then_on.all(board => {
    not board.groups.has(id)
      and (board.notes.any((_, note) => note.group == id)
        or board.groups.any((_, group) => group.parent == id))
  })
}

// Each fault, with the missing group if the fault is that something is lost in one.
fn placed_faults(board: Board) -> List<(Fault, Text?)> {
  faults.find(board).map(fault => match fault {
    :lost_note(id) => (fault, board.notes[id].group)
    :lost_group(id) => (fault, board.groups[id].parent)
    else => (fault, none)
  })
}

// The definition of the first harmful action, with a check of the whole board after every action.
pub fn slow_first_harmful(good: Board, all: [Action]) -> Int? {
  each_board = boards_through(good, all)
  found = each_board.map(board => placed_faults(board))
  for index, action in all {
    does_lasting_harm = match action {
      :remove_group(id) => stays_missing_and_in_use(id, each_board[index + 1..])
      else => found[index + 1].any(begun => {
        not found[index].has(begun)
          and found[index + 1..].all(later => later.any(each => each.0 == begun.0))
      })
    }

    if does_lasting_harm or each_board[index].misfit(action) is not none { return index }
  }

  none
}

// Returns a day with no mistakes, by leaving out each step that would break the board.
pub fn sound_day(good: Board, steps: [Step]) -> List<Action> {
  var board = copy good, day = List<Action>()
  for action in actions_of(steps) {
    var next = copy board
    next.apply(action)
    if board.misfit(action) is none and faults.find(next).is_empty() {
      board = next
      day.push(action)
    }
  }

  day
}
