import system { FakeDisk }
import ./samples { Step, actions_of, numbered, script }

with Fs, Disk, FileInfo, FileControl = FakeDisk.new()

// Returns the entries that it has journaled, with a save after the second.
fn write_four() -> List<Entry> {
  all = script("note a - one; note b - two; note c - three; note d - four")
  io.make_folders("w")
  append("w", Batch { first: 1, actions: all[..2], then_save: true })
  append("w", Batch { first: 3, actions: all[2..3] })
  append("w", Batch { first: 4, actions: all[3..] })
  numbered(all)
}

fn remains_in(entry: Entry) -> Text {
  :unreadable(remains) = entry.action else panic("the entry is readable")
  remains
}

test "the backlog has what follows a snapshot, divided at each request to save" {
  all = write_four()
  expect read_backlog("w", 0) == Backlog { due: [all[..2]], pending: all[2..] }
  expect read_backlog("w", 2) == Backlog { pending: all[2..] }
  expect read_backlog("w", 4) == Backlog {} and read_backlog("elsewhere", 0) == Backlog {}
}

test "what's appended reads back, with its saves" (sent: List<(List<Step>, Bool)>, through: u8) {
  io.make_folders("w")
  var expected = Backlog {}, count = 0
  for (steps, then_save) in sent {
    append("w", Batch { first: count + 1, actions: actions_of(steps), then_save })
    for action in actions_of(steps) {
      count += 1
      if count > through { expected.pending.push(Entry { number: count, action }) }
    }

    if then_save and not expected.pending.is_empty() {
      expected = Backlog { due: expected.due + [expected.pending] }
    }
  }

  expect recover("w", through) == expected and read_backlog("w", through) == expected
}

test "any text reads back from its line" (first: Size, actions: List<Action>) {
  line = Batch { first, actions }.line()
  expect line.count("\n") == 1 and batch_in(line.trim_suffix("\n")) == Batch { first, actions }
}

test "a line that's there twice is made once, and listed" {
  all = write_four()
  append("w", Batch { first: 3, actions: [all[2].action] })
  pending = recover("w", 2).pending
  expect pending[..2] == all[2..] and pending.size == 3 and remains_in(pending[2]).contains("three")
}

test "a damaged line keeps its place and what's left of its text" {
  all = write_four()
  io.save("w/journal", io.read_text("w/journal").replace("three", "thr3e"))
  pending = recover("w", 2).pending
  expect pending.map(entry => entry.number) == [3, 4] and pending[1] == all[3]
  expect remains_in(pending[0]).contains("thr3e")
  expect read_backlog("w", 3) == Backlog { pending: all[3..] }
}

test "a line that was cut short is reported once, and the journal goes on after it" {
  _ = write_four()
  whole = io.read("w/journal")
  io.save("w/journal", whole[..whole.size - each(2..40)])
  pending = recover("w", 3).pending
  expect pending.size == 1 and pending[0].number == 4 and not remains_in(pending[0]).is_empty()
  expect recover("w", 4) == Backlog {}

  later = Batch { first: 5, actions: script("delete a") }
  append("w", later)
  expect recover("w", 3) == Backlog { pending: pending + later.entries() }
}

test "no changed byte goes unnoticed, or changes another line" (position: u16, byte: u8) {
  all = write_four()
  var contents = io.read("w/journal")
  contents[Int(position) % contents.size] = byte
  backlog = scan(contents, 0).backlog
  found = backlog.due.flat_map(entries => entries) + backlog.pending
  expect found.all(entry => all.has(entry) or entry.action is :unreadable(_))
  expect found == all or found.count(entry => entry.action is :unreadable(_)) == 1
  expect found.size >= 2
}

test "a newer version's line isn't mistaken for damage" {
  line = checksums.to_line(`{"first":1,"actions":[{"draw_arrow":[]}]}`)
  expect scan(line, 0) fails UnknownFormat {}
}
