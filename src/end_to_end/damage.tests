// Damaged and missing files, and what a rebuild from the journal makes of them.
import io
import server/scenarios {
  CommandResult, power_loss, read_file, remove_file, run_command, start_command, write_file,
}
import ../actions { Action }
import ../main { with_tool }
import ../samples { Pick, board_of }
import ./helpers {
  afternoon, listed_numbers, rebuild_from_journal, record_lines, replies_to, saved_snapshot, say,
  shown, start_recording,
}

with scenarios

fn spoil(path: Str, word: Str) -> Text {
  spoiled = (read_file(path) else panic("the file is missing")).replace(word, "#")
  write_file(path, spoiled)
  spoiled
}

// Spoils the journal's lines that have the word, and returns the replies of a rebuild.
fn rebuild_without(word: Str) -> Text {
  _ = spoil("w/journal", word)
  rebuild_from_journal().stdout
}

test "a saved board that's damaged or gone is rebuilt just as it was" {
  with_tool(() => {
    // The move depends on the clash unless the rebuild knows that a save came between them.
    _ = record_lines("note a - One\n{afternoon}move a -\ndelete a\n")
    before = saved_snapshot()
    if each(true, false) {
      spoiled = spoil("w/board", "Three")
      expect run_command("show w").exit_code == 3
      message = run_command("save w").stderr
      expect read_file("w/{message.words().last() else ""}") == spoiled
    } else {
      _ = rebuild_from_journal()
    }

    expect saved_snapshot() == before
  })
}

test "a damaged board isn't replaced by an empty one" {
  with_tool(() => {
    _ = record_lines("note a - One\nnote b - Two\n")
    spoiled = spoil("w/board", "Two")
    remove_file("w/journal")
    expect record_lines("note c - Three\n").exit_code == 3 and read_file("w/board") == spoiled
  })
}

test "an acknowledged note in a damaged journal is listed as far as it can be read" {
  with_tool(() => {
    writer = start_command("record w")
    say(writer, "note a - Prices are unclear\n", "ok 1\n")
    say(writer, "note b - Two\n", "ok 2\n")
    power_loss()
    _ = spoil("w/journal", "are")
    expect run_command("save w").exit_code == 1
    expect shown().contains("b: Two") and shown().contains("Prices # unclear")
  })
}

test "a journal that was emptied or removed isn't taken for one with nothing to save" {
  with_tool(() => {
    writer = start_command("record w")
    say(writer, "note a - One\nsave\nnote b - Two\n", "ok 2\n")
    power_loss()
    if each(true, false) { write_file("w/journal", "") } else { remove_file("w/journal") }
    result = run_command(each("save w", "record w", "show w"))
    expect result.exit_code == 0 and result.stderr.contains("any actions after 1 are lost")
  })
}

test "wherever the journal is cut, a run says so unless it can still rebuild the board" {
  set_time_limit(120s)
  run_as_written()
  with_tool(() => {
    _ = record_lines("note a - One\nsave\nnote b - Two\n")
    before = saved_snapshot()
    whole = read_file("w/journal") else panic("the journal is missing")
    size = each(0..=whole.size)
    write_file("w/journal", whole[..size])
    result = run_command("save w")
    expect saved_snapshot().board == before.board

    has_warned = "{result.stdout}{result.stderr}".contains("cut short")
    expect size < whole.size or not has_warned
    if not has_warned {
      expect rebuild_from_journal().exit_code == 0 and saved_snapshot() == before
    }
  })
}

const two_clashes = "note a - One; note a - Two; save; note a - Three; restore 2 as b"

test "a rebuild makes a restore, though the line before it is damaged" {
  with_tool(() => {
    _ = replies_to(two_clashes, exit_code: 1)
    expect rebuild_without("Three").ends_with("restored 2: note b - Two\nsaved 4\n")
    expect replies_to("restore 3", exit_code: 1)
      == "ready 4\nrefused line 1: action 3 can't be restored that way\n"
  })
}

test "a rebuild lists a restore whose action was on a damaged line" {
  with_tool(() => {
    _ = replies_to(two_clashes, exit_code: 1)
    expect rebuild_without("Two").ends_with(
      "set-aside 4 (it doesn't suit the board that was rebuilt): restore 2 as b\nsaved 4\n"
    )
    expect replies_to("restore 4", exit_code: 1).ends_with("can't be restored that way\n")
  })
}

test "a line that a crash cut short can be dismissed, and a rebuild doesn't bring it back" {
  with_tool(() => {
    write_file("w/journal", "f9a")
    expect replies_to("dismiss 1", exit_code: 1).ends_with("ok 2\ndismissed 1: # f9a\nsaved 2\n")
    expect rebuild_from_journal().exit_code == 1 and listed_numbers() == []
  })
}

test "a rebuild dismisses all that it can find, whichever line before it is damaged" {
  with_tool(() => {
    // The malformed line puts the two groups on different lines of the journal.
    day = "group g typo First; typo; group h g Second; save; voter Third 1; dismiss 1"
    _ = replies_to(day, exit_code: 1)
    (word, number) = each(("First", 1), ("Second", 2), ("Third", 3))
    _ = rebuild_without(word)
    expect listed_numbers() == [number] and shown().contains("the journal is damaged")
  })
}

test "a rebuild lists a dismissal whose action was on a damaged line, and keeps that line" {
  with_tool(() => {
    _ = replies_to("note a - One; vote v a 500; dismiss 2", exit_code: 1)
    expect rebuild_without("500")
      .ends_with("set-aside 3 (it doesn't suit the board that was rebuilt): dismiss 2\nsaved 3\n")
    expect replies_to("restore 3; dismiss 3", exit_code: 1) == """
      ready 3
      refused line 1: action 3 can't be restored that way
      ok 4
      dismissed 3: dismiss 2
      saved 4

      """
    expect listed_numbers() == [2] and shown().contains("One")
  })
}

test "a rebuild lists a dismissal that would now lose a note" {
  with_tool(() => {
    _ = replies_to("note a typo One; save; group Spoil - G; note a - One; dismiss 1", exit_code: 1)
    expect rebuild_without("Spoil").ends_with("dismiss 1\nsaved 4\n")
    expect listed_numbers() == [1, 3, 4]
  })
}

fn record_dismissed_delete() {
  _ = record_lines("note a - One\n")
  _ = record_lines("note a - Clash\n")
  _ = record_lines("delete a\ndismiss 3\n")
}

test "a rebuild doesn't make a dismissed delete, though the clash before it is damaged" {
  with_tool(() => {
    record_dismissed_delete()
    write_file("w/journal", io.read_text("w/journal").replace("Clash", "Clasx"))
    remains = `# 151ea1e9 {"first":2,"actions":[{"add_note":["a",null,"Clasx"]}],"then_save":false}`
    replies = """
      set-aside 2 (the journal is damaged or was cut short here): {remains}
      set-aside 3 (it was dismissed later): delete a
      dismissed 3: delete a
      saved 4

      """
    expect rebuild_from_journal() == CommandResult { exit_code: 1, stdout: replies }
    expect shown() == """
      Saved through action 4.

      Board:
        a: One

      Set aside:
        2: {remains}
          because the journal is damaged or was cut short here

      """
  })
}

test "a note goes again with its own delete, though that's now set aside for being dismissed" {
  with_tool(() => {
    _ = replies_to("group g typo Spoil; typo; note a g One; delete a; dismiss 1", exit_code: 1)
    expect rebuild_without("Spoil").ends_with("""
      set-aside 2 (note a would be lost in a missing group): note a g One
      set-aside 3 (it was dismissed later): delete a
      dismissed 2: note a g One
      dismissed 3: delete a
      saved 4

      """)
  })
}

test "a restore that a rebuild repeats doesn't make a delete that was then dismissed" {
  with_tool(() => {
    day =
      "note a - One; note a - Two; save; delete a; note a - One; save; note a - Spoil; restore 3"
    expect replies_to("{day}; dismiss 3", exit_code: 1)
      .ends_with("dismissed 3: delete a\nsaved 7\n")
    expect rebuild_without("Spoil")
      .ends_with("set-aside 3 (it was dismissed later): delete a\ndismissed 3: delete a\nsaved 7\n")
    expect saved_snapshot().board == board_of("note a - One")
  })
}

test "a dismissed rewrite that has to stay listed isn't made by a later restore" {
  with_tool(() => {
    day = """
      note a - One; save; note a - Clash; save; rewrite a Two; save; note a - Two; dismiss 3
      """
    expect replies_to(day, exit_code: 1).ends_with("dismissed 3: rewrite a Two\nsaved 5\n")
    _ = spoil("w/journal", "Clash")
    _ = rebuild_without(`null,"Two"`)
    expect listed_numbers() == [2, 3, 4, 5]
    expect replies_to("restore 3", exit_code: 1)
      == "ready 5\nok 6\nset-aside 3 (it was dismissed later): rewrite a Two\nsaved 6\n"

    // It can be dismissed again once its text is on the board.
    later = "note spare - Two; restore 3 as spare; dismiss 3; delete spare"
    expect replies_to(later, exit_code: 1).contains("dismissed 3: rewrite spare Two")
    before = saved_snapshot()
    expect before.board == board_of("note a - One")
    expect rebuild_from_journal().exit_code == 1 and saved_snapshot() == before
  })
}

test "a rebuild leaves out a dismissed rewrite and delete, and keeps the note that went with them" {
  with_tool(() => {
    write_file("w/board", "garbage\n")
    write_file("w/journal", concat([
      `582a6975 {"first":1,"actions":[{"add_group":["g",null,"Painx"]}],"then_save":true}`,
      "\n",
      `b2a7d41d {"first":2,"actions":[{"add_group":["g",null,"Ideas"]},{"add_note":["b","g",`,
      `"Two"]},{"edit_note":["b","Four"]},{"delete_note":"b"}],"then_save":true}`,
      "\n",
      `1e01bfa2 {"first":6,"actions":[{"dismiss":{"number":2,"dependents":[3,4,5],`,
      `"is_of_damage":false}}],"then_save":true}`,
      "\n",
    ]))
    refused = run_command("show w")
    expect refused.exit_code == 3 and refused.stdout == "" and refused.stderr.contains("damaged")

    remains = `# 582a6975 {"first":1,"actions":[{"add_group":["g",null,"Painx"]}],"then_save":true}`
    saved = run_command("save w")
    expect saved.exit_code == 1 and saved.stderr.contains("rebuilding")
    expect saved.stdout == """
      set-aside 1 (the journal is damaged or was cut short here): {remains}
      set-aside 4 (it was dismissed later): rewrite b Four
      set-aside 5 (it was dismissed later): delete b
      dismissed 4: rewrite b Four
      dismissed 5: delete b
      saved 6

      """
    expect shown() == """
      Saved through action 6.

      Board:
        [g] Ideas
          b: Two

      Set aside:
        1: {remains}
          because the journal is damaged or was cut short here

      """
  })
}

// This is NOTES.md's way to clear one.
test "a dismissed rewrite that's still listed is set aside by each restore, and can be cleared" {
  with_tool(() => {
    write_file("w/journal", concat([
      `99e18334 {"first":1,"actions":[{"add_note":["a",null,"One"]}],"then_save":true}`,
      "\n",
      `51ff5ab6 {"first":2,"actions":[{"add_note":["a",null,"Clasx"]}],"then_save":true}`,
      "\n",
      `0c679820 {"first":3,"actions":[{"edit_note":["a","Two"]}],"then_save":true}`,
      "\n",
      `26235cc4 {"first":4,"actions":[{"add_note":["a",null,"Twx"]}],"then_save":true}`,
      "\n",
      `7555e872 {"first":5,"actions":[{"dismiss":{"number":3,"dependents":[],`,
      `"is_of_damage":false}}],"then_save":true}`,
      "\n",
    ]))
    clash = `# 51ff5ab6 {"first":2,"actions":[{"add_note":["a",null,"Clasx"]}],"then_save":true}`
    resent = `# 26235cc4 {"first":4,"actions":[{"add_note":["a",null,"Twx"]}],"then_save":true}`
    lines = "restore 3; note spare - Two; restore 3 as spare; dismiss 3; delete spare"
    expect replies_to(lines, exit_code: 1) == """
      ready 5
      set-aside 2 (the journal is damaged or was cut short here): {clash}
      set-aside 3 (it was dismissed later): rewrite a Two
      set-aside 4 (the journal is damaged or was cut short here): {resent}
      set-aside 5 (it doesn't suit the board that was rebuilt): dismiss 3
      saved 5
      ok 6
      set-aside 3 (it was dismissed later): rewrite a Two
      saved 6
      ok 7
      saved 7
      ok 8
      set-aside 3 (it was dismissed later): rewrite spare Two
      saved 8
      ok 9
      dismissed 3: rewrite spare Two
      saved 9
      ok 10
      saved 10

      """
  })
}

test "a rebuild that's interrupted still doesn't make a dismissed delete" {
  set_time_limit(120s)
  with_tool(() => {
    record_dismissed_delete()
    _ = spoil("w/journal", "Clash")
    io.remove("w/board")
    _ = simulate(() => run_command("save w"))
    expect run_command("save w").exit_code <= 1
    expect saved_snapshot().board == board_of("note a - One") and listed_numbers() == [2]
  })
}

// Lines whose verdicts hang on one another, so that losing one changes the rest.
table RelatedLines | lines: Str {
  first_note       | "note a - One"
  clash            | "note a - Clash"
  group_clash      | "group g - Ideas; note b g Two"
  lost_group       | "group h typo Lost; note a h Three"
  delete           | "delete a"
  delete_b         | "delete b"
  rewrite          | "rewrite a One"
  withdraw         | "rewrite b Four; delete b"
  save             | "save"
}

// The lines of one save, and then a restore or a dismissal.
data Round { related: [RelatedLines; 4], then: Pick, is_restore: Bool }
type Rounds = List<Round> where 1 <= it.size <= 3

// Gives each line a journal line of its own, and ends by dismissing all that it can.
fn record_rounds(rounds: [Round]) -> Text {
  writer = start_recording("w")
  say(writer, "group g - Pains\n", "ok 1\n")
  say(writer, "note a - One\n", "ok 2\n")
  for round in rounds {
    for line in "{round.related.map(each => each.lines).join(";")};save".split(';') {
      writer.type_text("{line}\n")
      scenarios.wait(1s)
    }

    request = round.then.request(saved_snapshot())
    writer.type_text(
      if round.is_restore {
        "{Action.restore(request).line()}\n"
      } else {
        "dismiss {request.number}\n"
      }
    )
    scenarios.wait(1s)
  }

  for number in listed_numbers() { writer.type_text("dismiss {number}\n") }
  writer.close_input()
  expect writer.wait_for_exit(1m) is some(0 | 1)
  writer.stdout()
}

test "whichever other line is damaged, a dismissed delete or rewrite is never made" (
  rounds: Rounds,
) {
  set_time_limit(120s)
  with_tool(() => {
    replies = record_rounds(rounds)
    dismissed = replies.lines().filter(
      line => line.starts_with("dismissed") and line.words().get(2) is some("delete" | "rewrite")
    )
    if dismissed.is_empty() { return }

    whole = io.read_text("w/journal")
    for line in whole.lines() {
      if line.contains("dismiss") { continue }
      write_file("w/journal", whole.replace(line, "#{line}"))
      rebuilt = rebuild_from_journal()
      expect rebuilt.exit_code == 1

      // One that was made would be neither dismissed again nor listed.
      for reply in dismissed {
        number = reply.words().get(1)?.trim_suffix(":").to_int() else panic("it has a number")
        expect rebuilt.stdout.contains("dismissed {number}:") or listed_numbers().has(number)
      }
    }
  })
}
