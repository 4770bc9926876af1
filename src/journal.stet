// The record of every action and every request to save. Nothing is ever removed from it, so it
// alone is enough to rebuild the board.
import io
import json { Json }
import ./actions { Action, Entry }
import ./checksums

// One line of the journal. Actions that came together share a line, so that they share a sync, and
// so that a power cut can't keep a later one and lose an earlier one.
pub data Batch { first: Size, actions: List<Action>, then_save: Bool = false }

Batch is Json { is_saved = true }

pub data UnknownFormat {}

pub UnknownFormat is Shown {
  fn text(self) -> LogLine { "the journal is in a format that this version can't read" }
}

// The entries that a snapshot doesn't have yet. Each list in `due` was followed by a request to
// save, and `pending` has those that came after the last request.
pub data Backlog { due: List<List<Entry>> = [], pending: List<Entry> = [] }

pub fn Backlog.size(self) -> Int { @due.sum(entries => entries.size) + @pending.size }

pub fn Backlog.last_number(self) -> Int? { (@pending.last() else @due.last()?.last())?.number }

pub fn Batch.entries(self) -> List<Entry> {
  List.filled_by(@actions.size, index => Entry { number: @first + index, action: @actions[index] })
}

fn Batch.line(self) -> Text { checksums.to_line(json.encode(self)) }

fn path_in(folder: Path) -> Path { "{folder}/journal" }

pub fn exists(folder: Path) -> Bool { io.exists(path_in(folder)) }

// The batch is durable when this returns.
pub fn append(folder: Path, batch: Batch) { io.append_lines(path_in(folder), batch.line()) }

// Returns what follows the action numbered `through`, and changes nothing.
pub fn read_backlog(folder: Path, through: Int) -> Backlog {
  scan(contents_in(folder), through).backlog
}

// Like `read_backlog`, for the one program that may append.
pub fn recover(folder: Path, through: Int) -> Backlog {
  var contents = contents_in(folder)
  found = scan(contents, through)

  // The last run ended early. If its last sync failed, those bytes read back although they aren't
  // on the disk, and only a new copy of the file will put them there.
  if found.backlog.size() > 0 {
    if not contents.ends_with("\n") { contents.push('\n') }
    if found.damaged_end is some(batch) { contents.extend(batch.line()) }
    io.save(path_in(folder), contents)
  }

  found.backlog
}

fn contents_in(folder: Path) -> List<u8> {
  io.read(path_in(folder)) catch io.Error { reason: :missing, .. } { [] }
}

// `damaged_end` is in the backlog, and has yet to be written to the journal.
data Scan { backlog: Backlog, damaged_end: Batch? }

// Damage becomes an `unreadable` action, which a save then lists. That goes for the last line too,
// since a write that a crash cut short looks just like an acknowledged one that the disk spoiled.
fn scan(contents: [u8], through: Int) -> Scan {
  var backlog = Backlog {}, next: Size = 1, damaged = List<Text>()
  for line in contents.split('\n') {
    if line.is_empty() { continue }
    if decode(line) is some(batch) and batch.first >= next {
      if batch.first > next { backlog.add(unreadable(batch.first - 1, damaged), through) }
      backlog.add(batch, through)
      next = batch.first + batch.actions.size
      damaged.clear()
    } else {
      damaged.push(line.utf8_lossy())
    }
  }

  if damaged.is_empty() { return Scan { backlog, damaged_end: none } }
  damaged_end = unreadable(max(next, through + 1), damaged)
  backlog.add(damaged_end, through)
  Scan { backlog, damaged_end }
}

fn decode(line: [u8]) -> Batch? {
  payload = try checksums.payload_of(line)
  json.decode_saved<Batch>(payload) catch _ { fail UnknownFormat {} }
}

fn unreadable(number: Size, lines: [Text]) -> Batch {
  Batch { first: number, actions: [:unreadable(lines.join(" "))] }
}

// Adds the batch's entries, apart from those numbered up to `through`.
pub fn Backlog.add(edit self, batch: Batch, through: Int) {
  @pending.append(batch.entries().filter(entry => entry.number > through))
  if batch.then_save and not @pending.is_empty() { @due.push(replace(edit @pending, [])) }
}
