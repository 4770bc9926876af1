// Kills, power cuts and failing disks.
import server/scenarios { becomes_true, power_loss, run_command, set_disk_fault, start_command }
import ../actions { Action, Entry }
import ../dismiss
import ../main { with_tool }
import ../outline
import ../rebuild
import ../restore
import ../samples { Pick, Step, number_at, script }
import ../snapshots { Snapshot }
import ./helpers {
  afternoon, count_saved, kill_and_wait, rebuild_from_journal, record_lines, saved_snapshot, say,
}

with scenarios

// The number is where the lines are cut in two on their way.
type Event =
  | send(List<Step>, u8)
  | restore(Pick)
  | dismiss(u8)
  | save
  | end_input
  | kill
  | cut_power

type Events = List<Event> where it.size <= 24

// What a board's folder should hold.
data Expected { saved: Snapshot = Snapshot {}, unsaved: List<Entry> = [], count: Int = 0 }

fn Expected.add(edit self, step: Step) -> Text {
  @count += 1
  @unsaved.push(Entry { number: @count, action: script(step.line())[0] })
  "ok {@count}\n"
}

fn Expected.save(edit self) -> Text {
  next = rebuild.next_snapshot(@saved, replace(edit @unsaved, []), dismissed: Set())
  notices =
    next.set_aside[@saved.set_aside.size..].map(item => "{outline.notice(item.outcome())}\n")
  @saved = next
  "{notices.join("")}saved {@count}\n"
}

// Returns the line to send for a restore or a dismissal, and its replies. One that would be refused
// isn't sent.
fn Expected.change_list(edit self, event: Event) -> (Text, Text)? {
  saved = rebuild.next_snapshot(@saved, @unsaved, dismissed: Set())
  number = @count + 1
  (line, next, notices) = match event {
    :restore(pick) => {
      request = pick.request(saved)
      if restore.refusal(saved, request) is not none { return none }
      made = restore.carry_out(saved, request, number, dismissed: Set())
      (Action.restore(request).line(), made.next, made.outcomes.map(each => outline.notice(each)))
    }
    :dismiss(position) => {
      request = dismiss.request_for(saved, number_at(position, saved))
      if dismiss.refusal(saved, request) is not none { return none }
      made = dismiss.carry_out(saved, request, number)
      gone = made.lines().map(each => "dismissed {each.number}: {each.action.line()}")
      ("dismiss {request.number}", made.next, gone)
    }
    else => panic("no other event changes the list")
  }

  first = if @unsaved.is_empty() { "" } else { @save() }
  @count = number
  @saved = next
  ("{line}\n", "{first}ok {number}\n{notices.join("\n")}\nsaved {number}\n")
}

test "each action reaches one save, through any runs, kills and power cuts" (events: Events) {
  set_time_limit(120s)
  with_tool(() => {
    var expected = Expected {}, writer = start_command("record w"), replies = "ready 0\n"
    expect becomes_true(1s, () => writer.stdout() == replies)
    for event in events + [Event.save] {
      match event {
        :send(steps, cut) => {
          lines = steps.map(step => "{step.line()}\n").join("")
          at = min(Int(cut), lines.size)
          writer.type_text(lines[..at])
          scenarios.wait(1ms)
          writer.type_text(lines[at..])
          for step in steps { replies.add(expected.add(step)) }
        }
        :restore(_) | :dismiss(_) => if expected.change_list(event) is some((line, reply)) {
          writer.type_text(line)
          replies.add(reply)
        }
        :save => {
          writer.type_text("save\n")
          replies.add(expected.save())
        }
        :end_input => {
          writer.close_input()
          if not expected.unsaved.is_empty() { replies.add(expected.save()) }
        }
        :kill => writer.signal(:kill)
        :cut_power => power_loss()
      }

      expect becomes_true(1s, () => writer.stdout() == replies)
      if event is :end_input | :kill | :cut_power {
        _ = writer.wait_for_exit(1s)
        writer = start_command("record w")
        replies = "ready {expected.count}\n"
        expect becomes_true(1s, () => writer.stdout() == replies)
      }

      if expected.count > 0 { expect saved_snapshot() == expected.saved }
    }

    // The journal alone gives the same board.
    kill_and_wait(writer)
    if expected.count > 0 {
      expect rebuild_from_journal().exit_code <= 1 and saved_snapshot() == expected.saved
    }
  })
}

test "whatever fails, the save stays good and nothing acknowledged is lost" {
  with_tool(() => {
    _ = record_lines("note a - One\n")
    replies = simulate(() => record_lines(afternoon)).stdout.lines().map(line => copy line)
    saved = count_saved()
    expect saved == 1 or saved == 4 or saved == 6
    expect not replies.has("saved 4") or saved >= 4
    expect not replies.has("saved 6") or saved == 6

    expect run_command("save w").exit_code <= 1
    recovered = count_saved()
    expect recovered >= 1 + replies.count(line => line.starts_with("ok "))

    // The journal still takes actions, and they last.
    expect record_lines("group g - Later\n").exit_code == 0
    power_loss()
    expect saved_snapshot().board.groups.has("g") and run_command("show w").stderr == ""
  })
}

test "a recovery can fail too" {
  with_tool(() => {
    _ = record_lines("note a - One\n")
    writer = start_command("record w")
    say(writer, afternoon, "ok 6\n")
    power_loss()
    _ = simulate(() => run_command("save w"))
    expect count_saved() >= 4
    expect run_command("save w").exit_code <= 1 and count_saved() == 6
  })
}

test "nothing is acknowledged while the disk is full or failing" {
  with_tool(() => {
    _ = record_lines("note a - One\n")
    set_disk_fault(each(:full, :error))
    result = record_lines(afternoon)
    expect result.exit_code == 3 and not result.stdout.contains("ok")
    set_disk_fault(:ok)
    expect record_lines(afternoon).exit_code == 1 and count_saved() == 6
  })
}
