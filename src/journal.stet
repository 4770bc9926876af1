// The record of every action and every request to save. Nothing is ever removed from it, so it
// alone is enough to rebuild the board. backlogs.stet works out what its lines leave to be saved.
//
// Three functions put a new file in the journal's place. `stop_sharing` and `recover` use
// `Folder.save`, which gives the new file the old one's mode, as they want. `make_private` has to
// change the mode, so it stages its copy by hand.
import file_details
import io
import json { Json }
import ./actions { Action, Entry }
import ./backlogs { Backlog, Scan, is_backlog_of }
import ./checksums

// One line of the journal. Actions that came together share a line, so that they share a sync, and
// so that a power cut can't keep a later one and lose an earlier one.
pub data Batch { first: Size, actions: List<Action>, then_save: Bool = false }

Batch is Json { is_saved = true }

pub data UnknownFormat {}

pub UnknownFormat is Shown {
  fn text(self) -> LogLine { "the journal is in a format that this version can't read" }
}

pub data NotOurs {}

pub NotOurs is Shown {
  fn text(self) -> LogLine {
    "the file named journal isn't a board's journal, so it was left alone"
  }
}

pub spec fn Batch.has(self, entry: Entry) -> Bool {
  @actions.get(entry.number - @first) == entry.action
}

pub spec fn Batch.dismisses(self, number: Int) -> Bool {
  any action in @actions {
    action is :dismiss(request)
      and not request.is_of_damage
      and (request.number == number or request.dependents.has(number))
  }
}

pub fn Batch.entries(self) -> List<Entry> {
  claim result.size == @actions.size
  claim every index, entry in result {
    entry.number == @first + index and entry.action == @actions[index]
  }

  List.filled_by(@actions.size, index => Entry { number: @first + index, action: @actions[index] })
}

fn Batch.line(self) -> Text { checksums.to_line(json.encode(self)) }

// Returns none if the line is damaged, or is in another format.
pub fn batch_in(line: [u8]) -> Batch? {
  payload = try checksums.payload_of(line)
  json.decode_saved<Batch>(payload) catch _ { none }
}

const file_name = "journal"
const staged_name = "journal.staged"

pub fn exists(folder: io.Folder) -> Bool { folder.exists(file_name) }

// Fails if the file by that name is someone else's. One that's missing or empty passes.
pub fn check_is_ours(folder: io.Folder) {
  contents = contents_in(folder)
  if checksums.may_begin_line(contents) { return }
  if contents.split('\n').all(line => checksums.payload_of(line) is none) { fail NotOurs {} }
}

// If others have any right to the journal, this puts a private file with the same bytes in its
// place. A chmod would change a hard-linked copy too, wouldn't stop someone who has the file open,
// and would fail on a disk with no modes.
pub fn make_private(folder: io.Folder) {
  claim if succeeds {
    io.Folder.rename returned _ or any file_details.metadata_in(within, name) returned found {
      within == folder and name == file_name and ((found?.mode else 0) & 0o077) == 0
    }
  }

  claim before io.Folder.rename(within, from, to, is_durable, into) {
    within == folder
      and into is none
      and from == staged_name
      and to == file_name
      and is_durable
      and last contents_in(folder) returned contents
      and any io.Folder.save_new(_, name, saved, mode, _) returned _ {
        name == staged_name and saved == contents and mode == 0o600
      }
  }

  claim before io.Folder.remove(within, name, _) { within == folder and name == staged_name }
  claim before io.Folder.save_new(within, name, _, _, _) {
    within == folder and name == staged_name
  }

  claim never uses files except [files.read, io.Folder.remove, io.Folder.save_new, io.Folder.rename]

  found = file_details.metadata_in(folder, file_name) else return
  if (found.mode & 0o077) == 0 { return }

  // `Folder.save` would keep the old mode, whatever mode it was given.
  folder.remove(staged_name, durable: false)
  folder.save_new(staged_name, contents_in(folder), mode: 0o600)
  folder.rename(staged_name, file_name)
}

// The batch is durable when this returns.
pub fn append(folder: io.Folder, batch: Batch) {
  claim before io.Folder.append_lines(within, name, lines, _) {
    within == folder and name == file_name and lines == batch.line()
  }

  claim if succeeds { io.Folder.append_lines returned _ }
  claim never uses files except [stop_sharing, io.Folder.append_lines]

  // Rule 6. A folder can be copied at any time, so it looks again for each batch.
  claim before io.Folder.append_lines { stop_sharing(folder) returned _ }

  stop_sharing(folder)
  folder.append_lines(file_name, batch.line())
}

// A journal with a second hard link may be another board's too, so this folder gets a copy of its
// own. No other file needs that, since none is written in place.
fn stop_sharing(folder: io.Folder) {
  claim if succeeds {
    io.Folder.save returned _ or any file_details.metadata_in(within, name) returned found {
      within == folder and name == file_name and (found?.links else 0) <= 1
    }
  }

  claim before io.Folder.save(within, name, saved, _, _) {
    within == folder
      and name == file_name
      and last io.File.read_all returned contents
      and saved == contents
  }

  claim before io.Folder.open(within, name) { within == folder and name == file_name }
  claim never uses files except [files.read, io.Folder.save]

  found = file_details.metadata_in(folder, file_name) else return

  // `Folder.read` would give up if links kept being made while it read.
  if found.links > 1 { folder.save(file_name, folder.open(file_name).read_all()) }
}

// Returns what follows the action numbered `through`, and changes nothing.
pub fn read_backlog(folder: io.Folder, through: Int) -> Backlog {
  (_, found) = read_and_scan(folder, through)
  found.backlog
}

// Like `read_backlog`, for the one program that may append.
pub fn recover(folder: io.Folder, through: Int) -> Backlog {
  claim if succeeds {
    any contents_in(from) returned contents {
      from == folder and is_backlog_of(contents, through, result)
    }
  }

  // Nothing is ever removed from the journal.
  claim before io.Folder.save(within, name, saved, _, _) {
    within == folder
      and name == file_name
      and last contents_in(folder) returned contents
      and contents.is_prefix_of(saved)
  }

  claim never uses files except [files.read, io.Folder.save]

  var (contents, found) = read_and_scan(folder, through)

  // The last run ended early. If its last sync failed, those bytes read back although they aren't
  // on the disk, and only a new copy of the file will put them there.
  if found.backlog.size() > 0 {
    if not contents.ends_with("\n") { contents.push('\n') }
    if found.damaged_end is some(batch) { contents.extend(batch.line()) }
    folder.save(file_name, contents)
  }

  found.backlog
}

// Returns the journal's bytes, and what's found in them. One that ends early only gets a warning,
// since there's no text to list, and the owner may have removed the journal.
fn read_and_scan(folder: io.Folder, through: Int) -> (List<u8>, Scan) {
  contents = contents_in(folder)
  found = backlogs.scan(contents, through)
  if found.ends_early {
    io.print_error(
      "boardsaver: the journal is missing or cut short, so any actions after {through} are lost"
    )
  }

  (contents, found)
}

fn contents_in(folder: io.Folder) -> List<u8> {
  // Only a missing journal counts as empty.
  claim before io.Folder.read(within, name, _) { within == folder and name == file_name }
  claim if succeeds {
    io.Folder.read returned result
      or (result.is_empty() and io.Folder.read failed io.Error { reason: :missing, .. })
  }

  folder.read(file_name) catch io.Error { reason: :missing, .. } { [] }
}
