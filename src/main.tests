// These tests run the real main on a simulated machine, and cover how a run starts, answers and
// ends. Each other subject has a file in end_to_end/.
import exec { Script }
import json
import unix
import server/scenarios {
  CommandResult, check_concurrent, remove_file, run_command, set_disk_fault, start_command,
  write_file,
}
import ./end_to_end/helpers {
  ExistingJournal, afternoon, count_saved, kill_and_wait, record_lines, saved_snapshot, say, shown,
}

with scenarios

pub fn with_tool(dd: Script = Script {}, scene: fn()) {
  scenarios.run(main, autostart: false, () => {
    Exec.register("dd", dd)
    scene()
  })
}

test "actions are acknowledged and saved, and the next run carries on" {
  with_tool(() => {
    expect record_lines("# Morning\n\nnote a - One\r\nsave\nsave\nnote b - Two\n")
      == CommandResult { stdout: "ready 0\nok 1\nsaved 1\nsaved 1\nok 2\nsaved 2\n" }
    expect record_lines("delete a\n") == CommandResult { stdout: "ready 2\nok 3\nsaved 3\n" }
    expect run_command("show w")
      == CommandResult { stdout: "Saved through action 3.\n\nBoard:\n  b: Two\n" }
    expect json.parse(run_command("show w --json").stdout).at("through").int() == 3
  })
}

test "a line that's malformed or unfinished is refused in its turn" {
  with_tool(() => {
    replies = """
      ready 0
      ok 1
      refused line 2: expected move ID GROUP
      refused line 3: it isn't UTF-8
      refused line 4: it doesn't end with a line feed
      saved 1

      """
    expect record_lines(concat(["note n1 - One\nmove n1\n", [u8(0xff)], "\ndelete n1"]))
      == CommandResult { exit_code: 1, stdout: replies }
  })
}

test "a board has one writer, can be shown meanwhile, and outlives a kill" {
  with_tool(() => {
    writer = start_command("record w")
    say(writer, "note a - One\nsave\nnote b ", "saved 1\n")
    say(writer, "- Two\n", "ok 2\n")
    expect run_command(each("record w", "save w")) == CommandResult {
      exit_code: 3,
      stderr: "boardsaver: another boardsaver is writing to this board\n",
    }

    expect run_command("show w") == CommandResult {
      stdout: "Saved through action 1.\n\nBoard:\n  a: One\n",
      stderr: "boardsaver: the journal has 1 action to save\n",
    }

    kill_and_wait(writer)
    expect run_command("save w") == CommandResult { stdout: "saved 2\n" }
    expect shown().contains("b: Two")
  })
}

test "a recording keeps to its own board when another takes the folder's name" {
  with_tool(() => {
    is_link = each(false, true)
    if is_link {
      for folder in ["acme", "beta"] { io.make_folders("./{folder}") }
      file_details.make_symlink("acme", "w")
    }

    writer = start_command("record w")
    say(writer, "note a - Acme one\nsave\n", "saved 1\n")
    if is_link {
      io.remove("w")
      file_details.make_symlink("beta", "w")
    } else {
      io.rename("w", "acme")
    }

    expect record_lines("note b - Beta one\n").stdout == "ready 0\nok 1\nsaved 1\n"
    say(writer, "note c - Acme two\nsave\n", "saved 2\n")
    expect run_command("show w")
      == CommandResult { stdout: "Saved through action 1.\n\nBoard:\n  b: Beta one\n" }
    expect run_command("show acme").stdout.ends_with("Board:\n  a: Acme one\n  c: Acme two\n")
  })
}

test "only record starts a board" {
  with_tool(() => {
    write_file("other/letter", "")
    folder = each("typo", "other")
    expect run_command("{each("show", "save")} {folder}")
      == CommandResult { exit_code: 3, stderr: "boardsaver: there's no board in {folder}\n" }
    expect run_command("record").exit_code == 2
  })
}

test "two writers at once act as if one ran after the other" {
  with_tool(
    () => check_concurrent(
      "record w",
      each("record w", "save w"),
      reads: ["show w"],
      busy: ["another boardsaver"],
      first_input: afternoon,
      second_input: "note d - Four\n",
    )
  )
}

test "ready comes before the replies to a save that a crash left unmade" {
  with_tool(() => {
    write_file("w/journal", concat([
      `f9a9f2a8 {"first":1,"actions":[{"add_note":["a",null,"One"]},`,
      `{"add_note":["a",null,"Clash"]}],"then_save":true}`,
      "\n",
    ]))

    replies = """
      ready 2
      set-aside 2 (it would overwrite another note with that id): note a - Clash
      saved 2

      """
    expect record_lines("") == CommandResult { exit_code: 1, stdout: replies }
  })
}

test "that save may be below ready's number, and comes before any reply to new input" {
  with_tool(() => {
    write_file(
      "w/journal",
      "{ExistingJournal.save_due.contents}\n{ExistingJournal.no_save.contents}\n",
    )
    expect record_lines("note c - Three\n")
      == CommandResult { stdout: "ready 2\nsaved 1\nok 3\nsaved 3\n" }
  })
}

test "a signal ends a recording with a save, even in the middle of one" {
  with_tool(() => {
    set_disk_fault(:slow(50ms))
    writer = start_command("record w")
    say(writer, "note a - One\n", "ok 1\n")
    writer.type_text("note b - Two\n{each("", "save\n")}")
    scenarios.wait(each(25ms, 75ms, 125ms))  // Each of these is during another sync.
    expect not writer.stdout().contains("saved")
    (signal, exit_code) = each((unix.SignalKind.term, 143), (:int, 130), (:hup, 129))
    writer.signal(signal)
    expect writer.wait_for_exit(5s) == exit_code
    expect writer.stdout() == "ready 0\nok 1\nok 2\nsaved 2\n" and saved_snapshot().through == 2
  })
}

test "if the app stops listening, what it sent is still in the journal" {
  with_tool(() => {
    writer = start_command("record w")
    say(writer, "note a - One\n", "ok 1\n")
    writer.close_output()
    writer.type_text("note b - Two\n")
    expect writer.wait_for_exit(1s) == 3
    expect run_command("save w") == CommandResult { stdout: "saved 2\n" }
  })
}

test "a recording ends with a save, whatever the app was sending when it died" {
  with_tool(() => {
    writer = start_command("record w")
    say(writer, "note a - One\n", "ok 1\n")
    writer.close_output()
    (last_words, count) = each(("", 1), ("note b - Tw", 1), ("typo\n", 1), ("note b - Two\n", 2))
    writer.type_text(last_words)
    writer.close_input()
    expect writer.wait_for_exit(1s) == 3
    expect saved_snapshot().through == count and run_command("show w").stderr == ""
  })
}

test "a rebuild is finished even if nobody reads what it sets aside" {
  with_tool(() => {
    _ = record_lines("note a - One\n{afternoon}")
    remove_file("w/board")
    rebuilder = start_command(each("save w", "record w"))
    rebuilder.close_output()
    expect rebuilder.wait_for_exit(1s) == 3 and count_saved() == 6
  })
}

test "a save goes ahead with a warning if the page cache can't be emptied" {
  with_tool(
    each(Script { runnable: false }, Script { code: 1 }, Script { steps: [:sleep(1h)] }),
    () => {
      result = record_lines("note a - One\n")
      expect result.exit_code == 0 and result.stderr.contains("back from memory")
      expect shown().contains("a: One")
    },
  )
}

test "a run's replies keep the order of its lines, and show --json has all that it saved" {
  with_tool(() => {
    day =
      "# Morning\n\nnote n10 - Ten\nnote n2 - Two\nmove n2\nnote n2 - Clash\ndismiss 3\ndelete n1"
    replies = """
      ready 0
      ok 1
      ok 2
      refused line 5: expected move ID GROUP
      ok 3
      set-aside 3 (it would overwrite another note with that id): note n2 - Clash
      saved 3
      refused line 7: dismissing that would lose the note's text in action 3
      refused line 8: it doesn't end with a line feed

      """
    expect record_lines(day) == CommandResult { exit_code: 1, stdout: replies }
    expect run_command("show w --json").stdout.bytes == concat([
      `{"through":3,"board":{"notes":{"n10":{"text":"Ten"},"n2":{"text":"Two"}},"groups":{},`,
      `"voters":{}},"set_aside":[{"entry":{"number":3,"action":{"add_note":["n2",null,"Clash"]}},`,
      `"reason":{"harmful":{"misfit":"overwrites_note"}}}],"in_doubt":{"n2":3}}`,
      "\n",
    ])
  })
}
