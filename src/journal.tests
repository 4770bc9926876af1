import system { FakeDisk }
import ./actions { Dismissal }
import ./samples { Step, actions_of, numbered, script }

with Fs, Disk, FileInfo, FileControl = FakeDisk.new()

fn folder() -> io.Folder { io.Folder.open_or_create("w") }

// Returns the entries that it has journaled, with a save after the second.
fn write_four() -> List<Entry> {
  all = script("note a - one; note b - two; note c - three; note d - four")
  append(folder(), Batch { first: 1, actions: all[..2], then_save: true })
  append(folder(), Batch { first: 3, actions: all[2..3] })
  append(folder(), Batch { first: 4, actions: all[3..] })
  numbered(all)
}

fn remains_in(entry: Entry) -> Text {
  :unreadable(remains) = entry.action else panic("the entry is readable")
  remains
}

test "the backlog has what follows a snapshot, divided at each request to save" {
  all = write_four()
  expect read_backlog(folder(), 0) == Backlog { due: [all[..2]], pending: all[2..] }
  expect read_backlog(folder(), 2) == Backlog { pending: all[2..] }
  expect read_backlog(folder(), 4) == Backlog {}
    and read_backlog(io.Folder.open_or_create("elsewhere"), 0) == Backlog {}
}

test "what's appended reads back, with its saves" (sent: List<(List<Step>, Bool)>, through: u8) {
  var expected = Backlog {}, count = 0
  for (steps, then_save) in sent {
    append(folder(), Batch { first: count + 1, actions: actions_of(steps), then_save })
    for action in actions_of(steps) {
      count += 1
      if count > through { expected.pending.push(Entry { number: count, action }) }
    }

    if then_save and not expected.pending.is_empty() {
      expected = Backlog { due: expected.due + [expected.pending] }
    }
  }

  expect recover(folder(), through) == expected and read_backlog(folder(), through) == expected
}

test "the backlog knows what was dismissed, even by a line that's been saved, apart from damage" {
  _ = write_four()
  dismissals = [
    Dismissal { number: 1, dependents: [3] },
    Dismissal { number: 2, is_of_damage: true },
  ]
  for index, request in dismissals {
    append(folder(), Batch { first: 5 + index, actions: [:dismiss(request)], then_save: true })
  }

  expect recover(folder(), each(0, 5, 6)).dismissed == Set.of([1, 3])
}

test "any text reads back from its line" (first: Size, actions: List<Action>) {
  line = Batch { first, actions }.line()
  expect line.count("\n") == 1 and batch_in(line.trim_suffix("\n")) == Batch { first, actions }
}

test "a line that's there twice is made once, and listed" {
  all = write_four()
  append(folder(), Batch { first: 3, actions: [all[2].action] })
  pending = recover(folder(), 2).pending
  expect pending[..2] == all[2..] and pending.size == 3 and remains_in(pending[2]).contains("three")
}

test "a damaged line keeps its place and what's left of its text" {
  all = write_four()
  io.save("w/journal", io.read_text("w/journal").replace("three", "thr3e"))
  pending = recover(folder(), 2).pending
  expect pending.map(entry => entry.number) == [3, 4] and pending[1] == all[3]
  expect remains_in(pending[0]).contains("thr3e")
  expect read_backlog(folder(), 3) == Backlog { pending: all[3..] }
}

test "a line that was cut short is reported once, and the journal goes on after it" {
  _ = write_four()
  whole = io.read("w/journal")
  io.save("w/journal", whole[..whole.size - each(2..40)])
  pending = recover(folder(), 3).pending
  expect pending.size == 1 and pending[0].number == 4 and not remains_in(pending[0]).is_empty()
  expect recover(folder(), 4) == Backlog {}

  later = Batch { first: 5, actions: script("delete a") }
  append(folder(), later)
  expect recover(folder(), 3) == Backlog { pending: pending + later.entries() }
}

test "no changed byte goes unnoticed, or changes another line" (position: u16, byte: u8) {
  all = write_four()
  var contents = io.read("w/journal")
  contents[Int(position) % contents.size] = byte
  backlog = backlogs.scan(contents, 0).backlog
  found = backlog.due.flat_map(entries => entries) + backlog.pending
  expect found.all(entry => all.has(entry) or entry.action is :unreadable(_))
  expect found == all or found.count(entry => entry.action is :unreadable(_)) == 1
  expect found.size >= 2
}

test "a newer version's line isn't mistaken for damage" {
  line = checksums.to_line(`{"first":1,"actions":[{"draw_arrow":[]}]}`)
  expect backlogs.scan(line, 0) fails UnknownFormat {}
}
