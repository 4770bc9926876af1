// These tests run the real main on a simulated machine.
import server/scenarios { CommandResult, HostProcess, becomes_true, run_command, start_command }

fn with_tool(scene: fn()) { scenarios.run(main, autostart: false, scene) }

fn record_lines(input: [u8]) -> CommandResult { run_command("record w", input: input) }

fn shown() -> Text { run_command("show w").stdout }

// Types the lines, and waits for the reply.
fn say(process: HostProcess, lines: Str, reply: Str) {
  process.type_text(lines)
  expect becomes_true(1s, () => process.stdout().ends_with(reply))
}

test "actions are acknowledged and saved, and the next run carries on" with scenarios {
  with_tool(() => {
    expect record_lines("# Morning\n\nnote a - One\r\nsave\nsave\nnote b - Two\n")
      == CommandResult { stdout: "ready 0\nok 1\nsaved 1\nsaved 1\nok 2\nsaved 2\n" }
    expect record_lines("delete a\n") == CommandResult { stdout: "ready 2\nok 3\nsaved 3\n" }
    expect run_command("show w")
      == CommandResult { stdout: "Saved through action 3.\n\nBoard:\n  b: Two\n" }
    expect json.parse(run_command("show w --json").stdout).at("through").int() == 3
  })
}

test "a harmful action and its dependents are listed, and the rest are saved" with scenarios {
  with_tool(() => {
    replies = """
      ready 0
      ok 1
      ok 2
      ok 3
      set-aside 1 (group g would be inside itself): group g g Loop
      set-aside 2 (it depends on action 1): note a g One
      saved 3

      """
    expect record_lines("group g g Loop\nnote a g One\nnote b - Two\n")
      == CommandResult { exit_code: 1, stdout: replies }

    // A corrected action can be sent again.
    expect record_lines("note a - One\n").exit_code == 0
    expect shown().contains("  a: One\n  b: Two\n") and shown().contains("2: note a g One")
  })
}

test "a line that's malformed or unfinished is refused in its turn" with scenarios {
  with_tool(() => {
    replies = """
      ready 0
      ok 1
      refused line 2: expected move ID GROUP
      refused line 3: it isn't UTF-8
      refused line 4: it doesn't end with a line feed
      saved 1

      """
    expect record_lines(concat(["note n1 - One\nmove n1\n", [u8(0xff)], "\ndelete n1"]))
      == CommandResult { exit_code: 1, stdout: replies }
  })
}

test "a board has one writer, can be shown meanwhile, and outlives a kill" with scenarios {
  with_tool(() => {
    writer = start_command("record w")
    say(writer, "note a - One\nsave\nnote b ", "saved 1\n")
    say(writer, "- Two\n", "ok 2\n")
    expect run_command(each("record w", "save w")) == CommandResult {
      exit_code: 3,
      stderr: "boardsaver: another boardsaver is writing to this board\n",
    }

    expect run_command("show w") == CommandResult {
      stdout: "Saved through action 1.\n\nBoard:\n  a: One\n",
      stderr: "boardsaver: the journal has 1 action to save\n",
    }

    writer.signal(:kill)
    _ = writer.wait_for_exit(1s)
    expect run_command("save w") == CommandResult { stdout: "saved 2\n" }
    expect shown().contains("b: Two")
  })
}

test "only record makes a folder" with scenarios {
  with_tool(() => {
    result = run_command(each("show typo", "save typo"))
    expect result.exit_code == 3 and result.stderr.contains("no such file or folder")
    expect run_command("record").exit_code == 2
  })
}
