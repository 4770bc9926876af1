// Which files named `journal` are taken for ours, and who can read them afterward.
import file_details
import io
import server/scenarios { CommandResult, read_file_bytes, run_command, write_file }
import ../main { with_tool }
import ./helpers { ExistingJournal, Files, copy_by_links, files_in, mode_of, record_lines, shown }

with scenarios

// Gives the command a folder whose one file is this `journal`, which anyone may read.
fn expect_refused_untouched(command: Str, contents: [u8]) {
  write_file("w/journal", contents)
  file_details.chmod("w/journal", 0o644)
  expect run_command(command, input: "note a - Secret\n") == CommandResult {
    exit_code: 3,
    stderr: "boardsaver: the file named journal isn't a board's journal, so it was left alone\n",
  }

  expect io.list_names("w") == ["journal"] and read_file_bytes("w/journal") == contents
  expect mode_of("w/journal") == 0o644
}

const commands: List<Text> = ["record w", "save w", "show w", "show w --json"]

test "someone else's file named journal is refused, and left as it was" {
  with_tool(() => {
    expect_refused_untouched(each(commands), "20270109 Call the bank.\nTuesday: dentist.\n")
  })
}

test "a journal that was cut short in its first checksum is still ours" {
  with_tool(() => {
    write_file("w/journal", "f9a")
    replies = """
      ready 1
      ok 2
      set-aside 1 (the journal is damaged or was cut short here): # f9a
      saved 2

      """
    expect record_lines("note a - One\n") == CommandResult { exit_code: 1, stdout: replies }
  })
}

// What a file may go on with, once it has begun with some of one of our lines.
table Scrap  | text: Str {
  digit      | "7"
  hex_letter | "f"
  letter     | "g"
  capital    | "F"
  space      | " "
  brace      | "\{"
  zero       | "\u{0}"
  line_feed  | "\n"
  spoiled    | "\n11099647 \{\"first\":4,\"actions\":[],\"then_save\":true}\n"
  intact     | "\n11099647 \{\"first\":3,\"actions\":[],\"then_save\":true}\n"
}

type StartSize = Int where 0 <= it <= 10

test "a file is taken for a journal only if it looks like one" (
  size: StartSize,
  rest: List<Scrap>,
) {
  set_time_limit(120s)
  contents = "0a1b2c3d \{"[..size] + rest.map(scrap => copy scrap.text).join("")
  shape = contents.cut(0).0
    .first_bytes(10).bytes
    .map(byte => if "0123456789abcdef".has(byte) { u8('#') } else { byte })
  with_tool(() => {
    command = each(commands)
    if rest.has(:intact) or "######## \{".bytes.starts_with(shape) {
      write_file("w/journal", contents)
      expect run_command(command, input: "note a - One\n").exit_code <= 1
    } else {
      expect_refused_untouched(command, contents)
    }
  })
}

test "beside a saved board, any journal is ours" {
  with_tool(() => {
    _ = record_lines("note a - One\n")
    write_file("w/journal", "Tuesday: dentist.\n")
    expect run_command("show w").exit_code == 0
    expect run_command(each("save w", "record w")).exit_code == 1 and shown().contains("dentist")
  })
}

test "whatever fails during a board's first action, its folder isn't refused" {
  set_time_limit(120s)
  with_tool(() => {
    // A power cut can keep the end of a long line, and lose its beginning.
    first = "note a - One{each("", ", and more".repeat(150))}\n"
    replies = simulate(() => record_lines(first)).stdout
    expect record_lines("note b - Two\n").exit_code <= 1 and shown().contains("b: Two")
    expect not replies.contains("ok 1") or shown().contains("a: One")
  })
}

test "an empty journal that anyone could read is private once it has a note" {
  with_tool(() => {
    write_file("w/journal", "")
    file_details.chmod("w/journal", 0o644)
    expect record_lines("note a - Secret\n") == CommandResult { stdout: "ready 0\nok 1\nsaved 1\n" }
    expect mode_of("w/journal") == 0o600
  })
}

// The rights of a file's group and of everyone else.
type OthersRights = Int where 1 <= it <= 0o77

// Each file is private, or is the journal just as it was found.
fn expect_nothing_new_in_the_open(before: Files) {
  for name, file in files_in("w") { expect file.1 == 0o600 or before.get(name) == file }
}

test "whatever journal is taken for ours, others can read nothing that's written" (
  existing: ExistingJournal,
  rights: OthersRights,
  is_linked: Bool,
) {
  set_time_limit(120s)
  with_tool(() => {
    write_file("w/journal", existing.contents)
    file_details.chmod("w/journal", 0o600 + rights)
    if is_linked { copy_by_links("w", "backup") }
    before = files_in("w")
    opened_earlier = io.open("w/journal")
    command = each(commands)
    expect run_command(command, input: "note c - Secret\n").exit_code <= 1
    expect_nothing_new_in_the_open(before)
    expect opened_earlier.read_all() == existing.contents.bytes
    expect not command.starts_with("show") or files_in("w") == before
    expect not is_linked or files_in("backup") == before
  })
}

test "whatever fails as a journal is made private, nothing is lost or left in the open" {
  set_time_limit(120s)
  with_tool(() => {
    write_file("w/journal", ExistingJournal.save_due.contents)
    file_details.chmod("w/journal", 0o644)
    io.sync_tree("w")
    before = files_in("w")
    _ = simulate(() => record_lines("note b - Secret\n"))
    expect_nothing_new_in_the_open(before)
    expect run_command("save w").exit_code <= 1 and shown().contains("a: One")
    expect mode_of("w/journal") == 0o600
  })
}

test "on a disk that has no modes, a journal with no board is still taken up" {
  with_tool(() => {
    scenarios.main_host().edit_disk(disk => disk.fixed_mode = 0o755)
    write_file("w/journal", ExistingJournal.save_due.contents)
    expect run_command("save w") == CommandResult { stdout: "saved 1\n" }
  })
}

test "beside a saved board, a journal keeps the mode that its owner gave it" {
  with_tool(() => {
    _ = record_lines("note a - One\n")
    file_details.chmod("w/journal", 0o640)
    if each(true, false) { copy_by_links("w", "backup") }
    expect record_lines("note b - Two\n").exit_code == 0 and mode_of("w/journal") == 0o640
  })
}
