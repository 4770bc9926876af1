// Copies of a folder that share its files, as `cp -al` makes them.
import io
import server/scenarios { CommandResult, remove_file, run_command, start_command }
import ../main { with_tool }
import ../samples { Step }
import ./helpers {
  Files, copy_by_links, count_saved, files_in, kill_and_wait, rebuild_from_journal, record_lines,
  shown, start_recording,
}

with scenarios

test "a recording in a hard-linked copy doesn't change the original" {
  with_tool(() => {
    _ = record_lines("note a - One\n")
    copy_by_links("w", "backup")
    expect run_command("record backup", input: "delete a\n")
      == CommandResult { stdout: "ready 1\nok 2\nsaved 2\n" }
    expect run_command("save w") == CommandResult { stdout: "saved 1\n" }
    expect shown().contains("a: One") and not run_command("show backup").stdout.contains("One")
  })
}

fn copy_by_bytes(from: Str, to: Str) {
  io.remove_tree("./{to}")
  io.make_folders("./{to}")
  for name in io.list_names("./{from}") { io.copy_file("./{from}/{name}", "./{to}/{name}") }
}

// Something that's done to one of two folders, each of which is being recorded.
type Side = left | right
type Use = send(Step) | save | end_input | kill | rebuild | copy_to_other
type Uses = List<(Side, Use)> where it.size <= 12

fn Side.other(self) -> Side {
  if self is :left { :right } else { :left }
}

// Returns each folder's files after each use, having checked that it left the other's alone.
fn files_after(uses: [(Side, Use)], copy_folder: fn(Str, Str)) -> List<Files> {
  var history = List<Files>()
  for side in Side.all { io.remove_tree("./{side.name}") }
  var writers = Side.all.map(side => start_recording(side.name))
  for (side, use) in uses {
    writer = writers[Int(side)]
    other = side.other()
    before = files_in(other.name)
    match use {
      :send(step) => writer.type_text("{step.line()}\n")
      :save => writer.type_text("save\n")
      :end_input => writer.close_input()
      :kill | :rebuild => kill_and_wait(writer)
      :copy_to_other => {
        kill_and_wait(writers[Int(other)])
        copy_folder(side.name, other.name)
        writers[Int(other)] = start_recording(other.name)
      }
    }

    scenarios.wait(1s)
    if use is :rebuild { io.remove("./{side.name}/board") }
    if use is :end_input | :kill | :rebuild { writers[Int(side)] = start_recording(side.name) }
    expect use is :copy_to_other or files_in(other.name) == before
    history.append(Side.all.map(each => files_in(each.name)))
  }

  for writer in writers { kill_and_wait(writer) }
  history
}

test "a hard-linked copy is a board of its own, just like any other copy" (
  earlier: Uses,
  later: Uses,
) {
  set_time_limit(120s)
  with_tool(() => {
    uses = earlier + [(Side.left, Use.copy_to_other)] + later
    expect files_after(uses, (from, to) => copy_by_links(from, to))
      == files_after(uses, (from, to) => copy_by_bytes(from, to))
  })
}

test "whatever fails in a hard-linked copy, it loses nothing and the original stays as it was" {
  set_time_limit(120s)
  with_tool(() => {
    _ = run_command("record original", input: "note a - One\n")
    copy_by_links("original", "w")
    before = files_in("original")
    replies = simulate(() => record_lines("note b - Two\n")).stdout
    expect run_command("save w").exit_code <= 1
    expect count_saved() == 2 or not replies.contains("ok")
    expect files_in("original") == before

    expect rebuild_from_journal().exit_code <= 1 and shown().contains("a: One")
  })
}

test "a board and its hard-linked copy can be recorded at the same time" {
  with_tool(() => {
    _ = record_lines("note a - One\n")
    copy_by_links("w", "backup")
    simulate(only: [], () => {
      writers = ["w", "backup"].map(
        folder => start_command("record {folder}", piped_input: "note b - In {folder}\n")
      )
      for writer in writers { expect writer.wait_for_exit(1m) == 0 }
    })

    for folder in ["w", "backup"] {
      remove_file("{folder}/board")
      expect run_command("save {folder}") == CommandResult { stdout: "saved 2\n" }
      expect run_command("show {folder}").stdout.ends_with("  a: One\n  b: In {folder}\n")
    }
  })
}
