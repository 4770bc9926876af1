// boardsaver record|save|show FOLDER
import cli
import error
import file_details
import io
import sockets
import system
import ./journal
import ./outline
import ./page_cache
import ./saver
import ./session { Session }
import ./snapshot_file
import ./snapshots

// These are the only functions that write, and of them only `replace` names the good snapshot's
// file as its target.
claim never uses files except [
  files.read,
  io.Folder.open_or_create,
  io.Folder.open_to_edit,
  io.Folder.lock,
  io.Folder.sync,
  system.private_file_modes,
  journal.append,
  journal.make_private,
  journal.recover,
  snapshot_file.keep_damaged,
  snapshot_file.replace,
]

// They're reached only through a Saver, whose claims say what they're handed.
claim never uses snapshot_file.replace except [saver.Saver.save]
claim never uses journal.append except [saver.Saver.accept]
claim never uses journal.recover except [saver.Saver.open]
claim never uses journal.make_private except [saver.Saver.open]

// Every ok goes through `acknowledge`, whose claim says when it may be sent.
claim never uses Session.send_oks except [Session.acknowledge]

// A folder's name may pass to another board during a run. So files are reached only through an open
// folder, and never by a path. `main` claims that it opens just one.
claim never uses files except [
  system.private_file_modes,
  open_folder,
  file_details.metadata_in,
  io.File.read_all,
  io.Folder.append_lines,
  io.Folder.exists,
  io.Folder.lock,
  io.Folder.open,
  io.Folder.read,
  io.Folder.remove,
  io.Folder.rename,
  io.Folder.save,
  io.Folder.save_new,
  io.Folder.stage,
  io.Folder.sync,
  page_cache.evict,
]

// Saves a workshop's sticky-note board, and never replaces a good save with a broken one.
type Command =
  | record(folder: cli.File)      // journal actions from standard input, and save them
  | save(folder: cli.File)        // save what an interrupted run left in the journal
  | show(folder: cli.File, Show)  // print the saved board and what was set aside

data Show {
  json: Bool,  // print it as JSON, for an app to load
}

Command is cli.Cli
Show is cli.Cli

// How long the last save may take after a signal. If it's cut off, the journal still has
// everything.
const time_to_save = 30s

fn open_folder(command: Command) -> io.Folder {
  match command {
    :record(named) => io.Folder.open_or_create(named.path())
    :save(named) => open_existing(named.path(), path => io.Folder.open_to_edit(path))
    :show(named, _) => open_existing(named.path(), path => io.Folder.open_to_read(path))
  }
}

fn open_existing(path: Path, open: fn(Path) -> io.Folder fails io.Error) -> io.Folder {
  no_board = error.other("there's no board in {path.display()}")
  folder = open(path) catch io.Error { reason: :missing, .. } { fail no_board }
  if not journal.exists(folder) and not snapshot_file.exists(folder) { fail no_board }
  folder
}

fn record(take folder: io.Folder) -> u8 {
  claim never uses Stdout except [Session.record]

  var opened = Session.open(folder)
  (_, received) = sockets.until_signal([:int, :term, :hup], time_to_save, () => opened.record())
  if received is some(signal) { Signals.exit_with_signal(signal) }
  exit_code_of(opened)
}

fn save(take folder: io.Folder) -> u8 {
  var opened = Session.open(folder)
  opened.save()
  exit_code_of(opened)
}

fn exit_code_of(ended: Session) -> u8 {
  if ended.cut_off_by is some(e) { fail e }
  if ended.left_some_out { 1 } else { 0 }
}

fn show(folder: io.Folder, options: Show) -> u8 {
  good = snapshot_file.load(folder)
  through = good.through
  shown = if options.json { "{snapshots.json_for_app(good)}\n" } else { outline.of(good) }
  io.with_stdout(add => add(shown))
  unsaved = journal.read_backlog(folder, through).size()
  if unsaved > 0 {
    io.print_error("boardsaver: the journal has {unsaved.with_noun("action", "actions")} to save")
  }

  0
}

fn run(command: Command) -> u8 {
  folder = open_folder(command)
  if not snapshot_file.exists(folder) { journal.check_is_ours(folder) }
  match command {
    :record(_) => record(folder)
    :save(_) => save(folder)
    :show(_, options) => show(folder, options)
  }
}

fn main() -> u8 {
  claim open_folder.calls.size <= 1

  // Rule 8. Only a Saver writes, and none is opened on a journal that hasn't been found to be ours.
  claim before saver.Saver.open(folder) {
    snapshot_file.exists(folder) returned true or journal.check_is_ours(folder) returned _
  }

  claim if journal.check_is_ours failed { saver.Saver.open never called }

  command = cli.read<Command>("boardsaver") catch e { return cli.report(e) }
  system.private_file_modes()  // A board holds a client's confidences.
  run(command) catch e { io.report(3, "boardsaver: {e}") }
}
