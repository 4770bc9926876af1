// What the end-to-end tests share. Unless it's named, the board's folder is w.
import file_details
import io
import json
import server/scenarios {
  CommandResult, HostProcess, becomes_true, remove_file, run_command, start_command,
}
import ../boards { Board }
import ../snapshot_file
import ../snapshots { Snapshot }

pub fn record_lines(input: [u8]) -> CommandResult { run_command("record w", input: input) }

// Records lines that are separated by semicolons.
pub fn replies_to(lines: Str, exit_code: Int) -> Text {
  result = record_lines(lines.split(';').map(line => "{line.trim()}\n").join(""))
  expect result.exit_code == exit_code and result.stderr == ""
  result.stdout
}

// The same, for lines that set something aside. It returns just the replies that say so.
pub fn set_aside_from(lines: Str) -> List<Text> {
  replies = replies_to(lines, exit_code: 1)
  count = lines.split(';').count() - lines.count("; save")
  expect replies.ends_with("saved {count}\n")
  replies.lines().filter(line => line.starts_with("set-aside")).map(line => copy line)
}

pub fn start_recording(folder: Str) -> HostProcess {
  writer = start_command("record {folder}")
  scenarios.wait(1s)
  writer
}

// Types the lines, and waits for the reply.
pub fn say(process: HostProcess, lines: Str, reply: Str) {
  process.type_text(lines)
  expect becomes_true(1s, () => process.stdout().ends_with(reply))
}

pub fn kill_and_wait(writer: HostProcess) {
  writer.signal(:kill)
  _ = writer.wait_for_exit(1s)
}

pub fn rebuild_from_journal() -> CommandResult {
  remove_file("w/board")
  run_command("save w")
}

pub fn shown() -> Text { run_command("show w").stdout }

// Returns what `show --json` prints, with the links that only the file has.
pub fn saved_snapshot() -> Snapshot {
  printed = json.try_decode<Snapshot>(run_command("show w --json").stdout)
    else panic("there's no good save")
  Snapshot { ..printed, links: snapshot_file.load(io.Folder.open_to_read("w")).links }
}

pub fn listed_numbers() -> List<Int> { saved_snapshot().set_aside.map(item => item.entry.number) }

// Counts the listed lines, apart from any that a crash cut short.
pub fn board_and_listed() -> (Board, Int) {
  saved = saved_snapshot()
  (saved.board, saved.set_aside.count(item => item.entry.action is not :unreadable(_)))
}

pub fn mode_of(path: Path) -> Int? { file_details.metadata(path, follow: false)?.mode }

// The bytes and the mode of each file, by its name.
pub type Files = Map<Text, (List<u8>, Int?)>

pub fn files_in(folder: Str) -> Files {
  Map.of(io.list_names("./{folder}"), name => {
    path: Path = "./{folder}/{name}"
    (name, (io.read(path), mode_of(path)))
  })
}

// Does what `cp -al` does, and makes the copy durable.
pub fn copy_by_links(from: Str, to: Str) {
  io.remove_tree("./{to}")
  io.make_folders("./{to}")
  for name in io.list_names("./{from}") {
    file_details.make_hard_link("./{from}/{name}", "./{to}/{name}")
  }

  io.sync("./{to}")
}

// Actions 2 to 6, of which 3 is harmful and 4 depends on it.
pub const afternoon = """
  note b - Two
  note a - Clash
  rewrite a Clash again
  save
  note c - Three
  delete b

  """

// What the board and the list hold once the first so many actions have been saved.
table outcome(count: Int) -> (Str, Str) {
  1    => ("One", "")
  2    => ("One Two", "")
  3    => ("One Two", "3")
  4    => ("One Two", "3 4")
  5    => ("One Three Two", "3 4")
  else => ("One Three", "3 4")
}

// Returns how many of the afternoon's actions are saved, having checked that they're saved right.
pub fn count_saved() -> Int {
  snapshot = saved_snapshot()
  readable = snapshot.set_aside.filter(item => item.entry.action is not :unreadable(_))
  count = snapshot.through - (snapshot.set_aside.size - readable.size)
  expect 1 <= count <= 6
  (texts, numbers) = outcome(count)
  expect snapshot.board.notes.map((_, note) => note.text).sorted().join(" ") == texts
  expect readable.map(item => "{item.entry.number}").join(" ") == numbers
  count
}

const first_line = `99e18334 {"first":1,"actions":[{"add_note":["a",null,"One"]}],"then_save":true}`

const second_line =
  `cda1daa4 {"first":2,"actions":[{"add_note":["b",null,"Two"]}],"then_save":false}`

// Files that are taken for our journal.
pub table ExistingJournal | contents: Str {
  empty                   | ""
  zeros                   | "\u{0}\u{0}"
  cut_short               | "f9a"
  no_save                 | second_line
  save_due                | first_line
}
