// The record of every action and every request to save. Nothing is ever removed from it, so it
// alone is enough to rebuild the board.
import file_details
import io
import json { Json }
import ./actions { Action, Entry }
import ./checksums

// One line of the journal. Actions that came together share a line, so that they share a sync, and
// so that a power cut can't keep a later one and lose an earlier one.
pub data Batch { first: Size, actions: List<Action>, then_save: Bool = false }

Batch is Json { is_saved = true }

pub data UnknownFormat {}

pub UnknownFormat is Shown {
  fn text(self) -> LogLine { "the journal is in a format that this version can't read" }
}

pub data NotOurs {}

pub NotOurs is Shown {
  fn text(self) -> LogLine {
    "the file named journal isn't a board's journal, so it was left alone"
  }
}

// The entries that a snapshot doesn't have yet. Each list in `due` was followed by a request to
// save, and `pending` has those that came after the last request.
pub data Backlog {
  due: List<List<Entry>> = [],
  pending: List<Entry> = [],
  // The numbers of the actions that any dismissal in the journal took, even one that's been saved.
  dismissed: Set<Int> = Set(),
}

pub fn Backlog.size(self) -> Int { @due.sum(entries => entries.size) + @pending.size }

pub spec fn Backlog.entries(self) -> [Entry] { @due.flat_map(entries => entries[..]) + @pending }

// The entries' numbers rise from `through`, and each save that's due has something to save.
pub spec fn Backlog.follows(self, through: Int) -> Bool {
  rise_from(through, @entries()) and every entries in @due { not entries.is_empty() }
}

pub spec fn rise_from(through: Int, entries: [Entry]) -> Bool {
  every later in 0..entries.size {
    through < entries[later].number
      and every earlier in 0..later { entries[earlier].number < entries[later].number }
  }
}

pub proof fn first_due_rises(backlog: Backlog, through: Int) {
  require backlog.follows(through) and not backlog.due.is_empty()
  claim rise_from(through, backlog.due[0]) and not backlog.due[0].is_empty()

  prove backlog.due == [backlog.due[0]] + backlog.due[1..]
}

pub fn Backlog.last_number(self) -> Int? {
  claim if every entries in @due { not entries.is_empty() } { result == @entries().last()?.number }

  (@pending.last() else @due.last()?.last())?.number
}

pub spec fn Batch.has(self, entry: Entry) -> Bool {
  @actions.get(entry.number - @first) == entry.action
}

pub fn Batch.entries(self) -> List<Entry> {
  claim result.size == @actions.size
  claim every index, entry in result {
    entry.number == @first + index and entry.action == @actions[index]
  }

  List.filled_by(@actions.size, index => Entry { number: @first + index, action: @actions[index] })
}

fn Batch.line(self) -> Text { checksums.to_line(json.encode(self)) }

const file_name = "journal"
const staged_name = "journal.staged"

pub fn exists(folder: io.Folder) -> Bool { folder.exists(file_name) }

// Fails if the file by that name is someone else's. One that's missing or empty passes.
pub fn check_is_ours(folder: io.Folder) {
  contents = contents_in(folder)
  if checksums.may_begin_line(contents) { return }
  if contents.split('\n').all(line => checksums.payload_of(line) is none) { fail NotOurs {} }
}

// If others have any right to the journal, this puts a private file with the same bytes in its
// place. A chmod would change a hard-linked copy too, wouldn't stop someone who has the file open,
// and would fail on a disk with no modes.
pub fn make_private(folder: io.Folder) {
  claim if succeeds {
    io.Folder.rename returned _ or any file_details.metadata_in(within, name) returned found {
      within == folder and name == file_name and ((found?.mode else 0) & 0o077) == 0
    }
  }

  claim before io.Folder.rename(within, from, to, is_durable, into) {
    within == folder
      and into is none
      and from == staged_name
      and to == file_name
      and is_durable
      and last contents_in(folder) returned contents
      and any io.Folder.save_new(_, name, saved, mode, _) returned _ {
        name == staged_name and saved == contents and mode == 0o600
      }
  }

  claim before io.Folder.remove(within, name, _) { within == folder and name == staged_name }
  claim before io.Folder.save_new(within, name, _, _, _) {
    within == folder and name == staged_name
  }

  claim never uses files except [files.read, io.Folder.remove, io.Folder.save_new, io.Folder.rename]

  found = file_details.metadata_in(folder, file_name) else return
  if (found.mode & 0o077) == 0 { return }
  folder.remove(staged_name, durable: false)
  folder.save_new(staged_name, contents_in(folder), mode: 0o600)
  folder.rename(staged_name, file_name)
}

// The batch is durable when this returns.
pub fn append(folder: io.Folder, batch: Batch) {
  claim before io.Folder.append_lines(within, name, lines, _) {
    within == folder and name == file_name and lines == batch.line()
  }

  claim if succeeds { io.Folder.append_lines returned _ }
  claim never uses files except [stop_sharing, io.Folder.append_lines]

  // Rule 6. A folder can be copied at any time, so it looks again for each batch.
  claim before io.Folder.append_lines { stop_sharing(folder) returned _ }

  stop_sharing(folder)
  folder.append_lines(file_name, batch.line())
}

// A journal with a second hard link may be another board's too, so this folder gets a copy of its
// own. No other file needs that, since none is written in place.
fn stop_sharing(folder: io.Folder) {
  claim if succeeds {
    io.Folder.save returned _ or any file_details.metadata_in(within, name) returned found {
      within == folder and name == file_name and (found?.links else 0) <= 1
    }
  }

  claim before io.Folder.save(within, name, saved, _, _) {
    within == folder
      and name == file_name
      and last io.File.read_all returned contents
      and saved == contents
  }

  claim before io.Folder.open(within, name) { within == folder and name == file_name }
  claim never uses files except [files.read, io.Folder.save]

  found = file_details.metadata_in(folder, file_name) else return

  // `Folder.read` would give up if links kept being made while it read.
  if found.links > 1 { folder.save(file_name, folder.open(file_name).read_all()) }
}

// The backlog has, in order and once each, just the journal's actions that are numbered above
// `through`. Anything else in it stands for damage. It knows just what the journal has dismissed.
pub spec fn is_backlog_of(contents: [u8], through: Int, backlog: Backlog) -> Bool {
  lines = contents.parts('\n')
  backlog.follows(through)
    and invents_nothing(lines, backlog.entries())
    and (every at in 0..lines.size { has_line(lines, at, through, backlog.entries()) })
    and knows_dismissals(lines, lines.size, backlog.dismissed)
}

// The numbers include all that the first `count` lines dismiss, and none that no line does.
spec fn knows_dismissals(lines: [[u8]], count: Int, dismissed: Set<Int>) -> Bool {
  (every at in 0..min(count, lines.size) {
    if batch_in(lines[at]) is some(batch) and is_in_turn(lines, at, batch) {
      every number: Int {
        if batch.dismisses(number) { dismissed.has(number) }
      }
    }
  })
    and every number in dismissed {
      any line in lines { batch_in(line) is some(batch) and batch.dismisses(number) }
    }
}

pub spec fn Batch.dismisses(self, number: Int) -> Bool {
  any action in @actions {
    action is :dismiss(request)
      and not request.is_of_damage
      and (request.number == number or request.dependents.has(number))
  }
}

spec fn invents_nothing(lines: [[u8]], entries: [Entry]) -> Bool {
  every entry in entries {
    entry.action is :unreadable(_)
      or any line in lines { batch_in(line) is some(batch) and batch.has(entry) }
  }
}

// A line whose numbers don't follow those before it counts as damage.
spec fn has_line(lines: [[u8]], at: Int, through: Int, entries: [Entry]) -> Bool {
  if lines.get(at) is some(line)
      and batch_in(line) is some(batch)
      and is_in_turn(lines, at, batch) {
    every index, action in batch.actions {
      batch.first + index <= through or any entry in entries {
        entry.number == batch.first + index and entry.action == action
      }
    }
  }
}

spec fn is_in_turn(lines: [[u8]], at: Int, batch: Batch) -> Bool {
  batch.first >= 1 and every earlier in 0..min(at, lines.size) {
    if batch_in(lines[earlier]) is some(other) { other.first + other.actions.size <= batch.first }
  }
}

// Returns what follows the action numbered `through`, and changes nothing.
pub fn read_backlog(folder: io.Folder, through: Int) -> Backlog {
  found = scan(contents_in(folder), through)
  if found.ends_early { warn_of_loss(through) }
  found.backlog
}

// Like `read_backlog`, for the one program that may append.
pub fn recover(folder: io.Folder, through: Int) -> Backlog {
  claim if succeeds {
    any contents_in(from) returned contents {
      from == folder and is_backlog_of(contents, through, result)
    }
  }

  // Nothing is ever removed from the journal.
  claim before io.Folder.save(within, name, saved, _, _) {
    within == folder
      and name == file_name
      and last contents_in(folder) returned contents
      and contents.is_prefix_of(saved)
  }

  claim never uses files except [files.read, io.Folder.save]

  var contents = contents_in(folder)
  found = scan(contents, through)
  if found.ends_early { warn_of_loss(through) }

  // The last run ended early. If its last sync failed, those bytes read back although they aren't
  // on the disk, and only a new copy of the file will put them there.
  if found.backlog.size() > 0 {
    if not contents.ends_with("\n") { contents.push('\n') }
    if found.damaged_end is some(batch) { contents.extend(batch.line()) }
    folder.save(file_name, contents)
  }

  found.backlog
}

// It only warns, since there's no text to list, and the owner may have removed the journal.
fn warn_of_loss(through: Int) {
  io.print_error(
    "boardsaver: the journal is missing or cut short, so any actions after {through} are lost"
  )
}

fn contents_in(folder: io.Folder) -> List<u8> {
  // Only a missing journal counts as empty.
  claim before io.Folder.read(within, name, _) { within == folder and name == file_name }
  claim if succeeds {
    io.Folder.read returned result
      or (result.is_empty() and io.Folder.read failed io.Error { reason: :missing, .. })
  }

  folder.read(file_name) catch io.Error { reason: :missing, .. } { [] }
}

// `damaged_end` is in the backlog, and has yet to be written to the journal.
// `ends_early` means that it ends with no damage, but before the snapshot's last action.
data Scan { backlog: Backlog, damaged_end: Batch? = none, ends_early: Bool = false }

// Damage becomes an `unreadable` action, which a save then lists. That goes for the last line too,
// since a write that a crash cut short looks just like an acknowledged one that the disk spoiled.
fn scan(contents: [u8], through: Int) -> Scan {
  claim if succeeds { is_backlog_of(contents, through, result.backlog) }

  var backlog = Backlog {}, next: Size = 1, damaged = List<Text>()
  spec lines = contents.parts('\n')
  spec var done = 0
  for line in contents.split('\n') {
    invariant 0 <= done <= lines.size and _rest.remaining() == lines[done..]
    invariant backlog.follows(through) and every entry in backlog.entries() { entry.number < next }
    invariant invents_nothing(lines, backlog.entries())
    invariant every at in 0..done { has_line(lines, at, through, backlog.entries()) }
    invariant knows_dismissals(lines, done, backlog.dismissed)
    invariant next == 1 or any at in 0..done {
      batch_in(lines[at]) is some(batch) and next == batch.first + batch.actions.size
    }

    prove line == lines[done]
    spec done += 1
    if line.is_empty() { continue }
    found = batch_in(line)
    if found is none and checksums.payload_of(line) is not none { fail UnknownFormat {} }
    if found is some(batch) and batch.first >= next {
      if batch.first > next { backlog.add(unreadable(batch.first - 1, damaged), through) }
      backlog.add(batch, through)
      next = batch.first + batch.actions.size
      damaged.clear()
    } else {
      damaged.push(line.utf8_lossy())
    }
  }

  if damaged.is_empty() { return Scan { backlog, ends_early: next <= through } }
  damaged_end = unreadable(max(next, through + 1), damaged)
  backlog.add(damaged_end, through)
  Scan { backlog, damaged_end }
}

// Returns none if the line is damaged, or is in another format.
fn batch_in(line: [u8]) -> Batch? {
  payload = try checksums.payload_of(line)
  json.decode_saved<Batch>(payload) catch _ { none }
}

fn unreadable(number: Size, lines: [Text]) -> Batch {
  Batch { first: number, actions: [:unreadable(lines.join(" "))] }
}

// Adds the batch's entries, apart from those numbered up to `through`.
pub fn Backlog.add(edit self, batch: Batch, through: Int) {
  claim @entries() == (old self).entries() + batch.entries().filter(entry => entry.number > through)
  claim every number: Int {
    @dismissed.has(number) == ((old @dismissed).has(number) or batch.dismisses(number))
  }

  claim if batch.then_save { @pending.is_empty() } else { @due == old @due }
  claim if (old self).follows(through)
      and every entry in (old self).entries() { entry.number < batch.first } {
    @follows(through)
  }

  // A restore or a dismissal is saved alone, even if the request to save before it was on a damaged
  // line.
  if batch.then_save and batch.actions is [only] and only.is_saved_alone() { @make_due() }
  @pending.append(batch.entries().filter(entry => entry.number > through))
  if batch.then_save { @make_due() }

  // A dismissal of a damaged line says nothing of the action that had that line's number.
  for action in batch.actions {
    if action is :dismiss(request) and not request.is_of_damage {
      @dismissed.extend(request.dependents)
      @dismissed.add(request.number)
    }
  }
}

fn Backlog.make_due(edit self) {
  if not @pending.is_empty() { @due.push(replace(edit @pending, [])) }
}
