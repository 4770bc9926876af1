// Boards and actions for the tests.
import ./actions { Action, Entry, Place, Restore }
import ./boards { Board }
import ./model { PlainBoard }
import ./rebuild
import ./snapshots { Snapshot }

// Reads actions that are separated by semicolons.
pub fn script(lines: Str) -> List<Action> {
  lines.split(';').filter(line => not line.is_blank()).map(line => {
    actions.parse(line) catch _ { panic("a test has a malformed action") }
  })
}

// Numbers the actions from `after` + 1.
pub fn numbered(all: [Action], after: Int = 0) -> List<Entry> {
  List.filled_by(all.size, index => Entry { number: after + index + 1, action: all[index] })
}

pub fn board_of(lines: Str) -> Board {
  var board = Board {}
  for action in script(lines) { board.apply(action) }
  board
}

// Returns what's saved after these lines, which may have a `save` among them.
// `dismissed` has the numbers of the actions that the journal says were dismissed.
pub fn saved_after(lines: Str, from: Snapshot = Snapshot {}, dismissed: [Int] = []) -> Snapshot {
  var saved = copy from
  for day in lines.split_text("; save;") {
    pending = numbered(script(day), after: saved.through)
    saved = rebuild.next_snapshot(saved, pending, Set.of(dismissed))
  }

  saved
}

// Returns the snapshot as the version before `restore` would have saved it.
pub fn older(lines: Str) -> Snapshot { Snapshot { ..saved_after(lines), links: Map() } }

pub fn listed_in(saved: Snapshot) -> List<Text> {
  saved.set_aside.map(item => "{item.entry.number}: {item.entry.action.line()}")
}

pub fn plain_board_of(lines: Str) -> PlainBoard { PlainBoard {}.after_all(script(lines)) }

// Generated actions use few names, so that they often meet. A note, a group and a voter may share
// one.
pub type Name = a | b | c
pub type Dots = Int where -2 <= it <= 3

pub type Step =
  | note(Name, Name?, Name)
  | rewrite(Name, Name)
  | move(Name, Name?)
  | delete(Name)
  | group(Name, Name?, Name)
  | rename(Name, Name)
  | nest(Name, Name?)
  | ungroup(Name)
  | voter(Name, Dots)
  | vote(Name, Name, Dots)

fn place(name: Name?) -> Str { name?.name else "-" }

pub fn Step.line(self) -> Text {
  match self {
    :note(id, group, text) => "note {id.name} {place(group)} text {text.name}"
    :rewrite(id, text) => "rewrite {id.name} text {text.name}"
    :move(id, group) => "move {id.name} {place(group)}"
    :delete(id) => "delete {id.name}"
    :group(id, parent, title) => "group {id.name} {place(parent)} {title.name}"
    :rename(id, title) => "rename {id.name} {title.name}"
    :nest(id, parent) => "nest {id.name} {place(parent)}"
    :ungroup(id) => "ungroup {id.name}"
    :voter(name, dots) => "voter {name.name} {dots.abs()}"
    :vote(name, note, dots) => "vote {name.name} {note.name} {dots}"
  }
}

// A restore, of whichever line is at this position in the list. `d` is an id that no step uses.
pub type NewId = a | b | d
pub type NewPlace = top | a | b | c
pub data Pick { position: u8, id: NewId?, place: NewPlace? }

pub fn Pick.request(self, saved: Snapshot) -> Restore {
  if saved.set_aside.is_empty() { return Restore { number: 1 } }
  entry = saved.set_aside[Int(@position) % saved.set_aside.size].entry

  // Most corrections wouldn't suit their line, so half of those are left off.
  keeps_all = @position % 2 == 1
  takes_id = entry.action.adds() is not none or entry.action is :edit_note(_, _)
  id = if keeps_all or takes_id { @id } else { none }
  group = if keeps_all or entry.action.displaces() is not none { @place } else { none }
  Restore {
    number: entry.number,
    id: id.map(each => copy each.name),
    place: group.map(each => Place { group: if each is :top { none } else { copy each.name } }),
  }
}

// Returns the number of whichever line is at this position in the list, for a dismissal.
pub fn number_at(position: u8, saved: Snapshot) -> Int {
  Pick { position, id: none, place: none }.request(saved).number
}

pub fn actions_of(steps: [Step]) -> List<Action> {
  script(steps.map(step => step.line()).join(";"))
}

const full_board = """
  group a - a; group b a b; group c - c; note a a text a; note b b text b; note c - text c;
  voter a 2; voter b 3; vote a a 1; vote b b 3
  """

// Sound boards for generated actions to start from.
pub table Start | lines: Str {
  empty         | ""
  small         | "group a - a; note a a text a; voter a 2; vote a a 1"
  full          | full_board
}

// Returns a day with no mistakes, by leaving out each step that would break the board.
pub fn sound_day(good: PlainBoard, steps: [Step]) -> List<Action> {
  var board = copy good, day = List<Action>()
  for action in actions_of(steps) {
    next = board.after(action)
    if board.fits(action) and next.faults().is_empty() {
      board = next
      day.push(action)
    }
  }

  day
}
