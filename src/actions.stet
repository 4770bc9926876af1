// The things that a board app can do to a board, and the line of text that stands for each.

// A group or a parent of none is the top of the board.
pub type Action =
  | add_note(note: Text, group: Text?, text: Text)
  | edit_note(note: Text, text: Text)
  | move_note(note: Text, group: Text?)
  | delete_note(note: Text)
  | add_group(group: Text, parent: Text?, title: Text)
  | rename_group(group: Text, title: Text)
  | nest_group(group: Text, parent: Text?)
  | remove_group(group: Text)
  | allow(voter: Text, dots: u32)
  | vote(voter: Text, note: Text, dots: i32)
  // These two are saved alone. A restore changes the board only through the actions that it brings
  // back, and a dismissal doesn't change it.
  | restore(Restore)
  | dismiss(Dismissal)
  // No app sends this. It stands for a damaged part of the journal, and has what's left of it.
  | unreadable(remains: Text)

// A request to bring back a listed action. `id` is from its `as`, and `place` from its `in`.
pub data Restore {
  number: Int,
  id: Text? = none,
  place: Place? = none,
  // This isn't on the line. It's added for the journal, from `older_lists.last_unlinked`.
  last_unlinked: Int? = none,
}

// A request to take a listed action off the list. The line has only `number`. The rest is added for
// the journal, so that a rebuild takes nothing else, even if its list has turned out differently.
pub data Dismissal { number: Int, dependents: List<Int> = [], is_of_damage: Bool = false }

pub data Place { group: Text? }

// An action with its number. A board's actions are numbered from 1, in the order that they came.
pub data Entry { number: Int, action: Action }

// A note and a group may have the same id.
pub type Item = note(Text) | group(Text)

pub fn Action.is_saved_alone(self) -> Bool { self is :restore(_) | :dismiss(_) }

// `dismissed` has the numbers of the actions that the journal says were dismissed.
pub fn Entry.is_dismissed_edit(self, dismissed: Set<Int>) -> Bool {
  @action is :delete_note(_) | :edit_note(_, _) and dismissed.has(@number)
}

pub fn Action.adds(self) -> Item? {
  match self {
    :add_note(note, _, _) => :note(note)
    :add_group(group, _, _) => :group(group)
    else => none
  }
}

// Returns the note or group that the action puts somewhere or takes away.
pub fn Action.displaces(self) -> Item? {
  match self {
    :add_note(note, _, _) | :move_note(note, _) | :delete_note(note) => :note(note)
    :add_group(group, _, _) | :nest_group(group, _) | :remove_group(group) => :group(group)
    :edit_note(_, _) | :rename_group(_, _) | :allow(_, _) | :vote(_, _, _) => none
    :restore(_) | :dismiss(_) | :unreadable(_) => none
  }
}

// Returns the note or group that a `move` or a `nest` moves.
pub fn Action.moves(self) -> Item? {
  if self is :move_note(_, _) | :nest_group(_, _) { @displaces() } else { none }
}

// Returns the note or group that the action works on, if that has to be there already.
pub fn Action.subject(self) -> Item? {
  match self {
    :edit_note(id, _) | :move_note(id, _) | :delete_note(id) | :vote(_, id, _) => :note(id)
    :rename_group(id, _) | :nest_group(id, _) | :remove_group(id) => :group(id)
    else => none
  }
}

// Returns the group that the action puts something in.
pub fn Action.destination(self) -> Item? {
  match self {
    :add_note(_, id, _) | :move_note(_, id) | :add_group(_, id, _) | :nest_group(_, id) =>
      :group(try id)
    else => none
  }
}

// A line that isn't an action. `expected` says what it should have been.
pub data Malformed { expected: Text }

table Verb | operands: Str {
  note     | "ID GROUP TEXT"
  rewrite  | "ID TEXT"
  move     | "ID GROUP"
  delete   | "ID"
  group    | "ID PARENT TITLE"
  rename   | "ID TITLE"
  nest     | "ID PARENT"
  ungroup  | "ID"
  voter    | "NAME DOTS"
  vote     | "NAME NOTE DOTS"
}

const top = "-"

// The part of a line that hasn't been read yet.
type Words { rest: Str }

fn Words.next(edit self) -> Text? {
  line = @rest.trim_start()
  end = line.find_in(blanks) else line.size
  word = copy line[..end]
  @rest = line[end..]
  if word.is_empty() { none } else { word }
}

const blanks = ascii_set_where(byte => byte.is_space())

fn Words.id(edit self) -> Text? {
  word = try @next()
  if word == top { none } else { word }
}

// Takes all the rest of the line.
fn Words.text(edit self) -> Text? {
  text = copy @rest.trim()
  @rest = ""
  if text.is_empty() { none } else { text }
}

fn place(take word: Text) -> Text? {
  if word == top { none } else { word }
}

fn Words.action(edit self, verb: Verb) -> Action? {
  id = try @id()
  action: Action = match verb {
    :note => :add_note(id, place(try @next()), try @text())
    :rewrite => :edit_note(id, try @text())
    :move => :move_note(id, place(try @next()))
    :delete => :delete_note(id)
    :group => :add_group(id, place(try @next()), try @text())
    :rename => :rename_group(id, try @text())
    :nest => :nest_group(id, place(try @next()))
    :ungroup => :remove_group(id)
    :voter => :allow(id, try u32.of(try (try @next()).to_int()))
    :vote => :vote(id, try @id(), try i32.of(try (try @next()).to_int()))
  }

  if @rest.is_blank() { action } else { none }
}

// Takes the next word only if it's this one.
fn Words.skip(edit self, keyword: Str) -> Bool {
  if @rest.words().first() != keyword { return false }
  _ = @next()
  true
}

fn Words.restore(edit self) -> Restore? {
  var request = Restore { number: try (try @next()).to_int() }
  if @skip("as") { request.id = some(try @id()) }
  if @skip("in") { request.place = Place { group: place(try @next()) } }
  if request.number >= 0 and @rest.is_blank() { request } else { none }
}

fn Words.dismissal(edit self) -> Dismissal? {
  number = try (try @next()).to_int()
  if number >= 0 and @rest.is_blank() { Dismissal { number } } else { none }
}

pub fn parse(line: Str) -> Action {
  var words = Words { rest: line }
  first = words.next() else ""
  if first == "restore" {
    return :restore(words.restore()
      else fail Malformed { expected: "restore NUMBER [as ID] [in GROUP]" })
  }

  if first == "dismiss" {
    return :dismiss(words.dismissal() else fail Malformed { expected: "dismiss NUMBER" })
  }

  verb = Verb.from_name(first)
    else fail Malformed { expected: "one of {Verb.all.map(verb => verb.name).join(", ")}" }

  words.action(verb) else fail Malformed { expected: "{verb.name} {verb.operands}" }
}

// Returns the line that `parse` reads as this action, so that a user can correct it and resend it.
pub fn Action.line(self) -> Text {
  match self {
    :add_note(note, group, text) => "note {note} {group else top} {text}"
    :edit_note(note, text) => "rewrite {note} {text}"
    :move_note(note, group) => "move {note} {group else top}"
    :delete_note(note) => "delete {note}"
    :add_group(group, parent, title) => "group {group} {parent else top} {title}"
    :rename_group(group, title) => "rename {group} {title}"
    :nest_group(group, parent) => "nest {group} {parent else top}"
    :remove_group(group) => "ungroup {group}"
    :allow(voter, dots) => "voter {voter} {dots}"
    :vote(voter, note, dots) => "vote {voter} {note} {dots}"
    :restore(request) => request.line()
    :dismiss(request) => "dismiss {request.number}"
    :unreadable(remains) => "# {remains}"
  }
}

fn Restore.line(self) -> Text {
  var line = "restore {@number}"
  if @id is some(id) { line.add(" as {id}") }
  if @place is some(place) { line.add(" in {place.group else top}") }
  line
}
