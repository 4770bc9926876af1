// What a journal's bytes leave to be saved. journal.stet reads and writes the file.
import ./actions { Entry }
import ./checksums
import ./journal { Batch, UnknownFormat, batch_in }

// The entries that a snapshot doesn't have yet. Each list in `due` was followed by a request to
// save, and `pending` has those that came after the last request.
pub data Backlog {
  due: List<List<Entry>> = [],
  pending: List<Entry> = [],
  // The numbers of the actions that any dismissal in the journal took, even one that's been saved.
  dismissed: Set<Int> = Set(),
}

pub fn Backlog.size(self) -> Int { @due.sum(entries => entries.size) + @pending.size }

pub fn Backlog.last_number(self) -> Int? {
  claim if every entries in @due { not entries.is_empty() } { result == @entries().last()?.number }

  (@pending.last() else @due.last()?.last())?.number
}

// Adds the batch's entries, apart from those numbered up to `through`.
pub fn Backlog.add(edit self, batch: Batch, through: Int) {
  claim @entries() == (old self).entries() + batch.entries().filter(entry => entry.number > through)
  claim every number: Int {
    @dismissed.has(number) == ((old @dismissed).has(number) or batch.dismisses(number))
  }

  claim if batch.then_save { @pending.is_empty() } else { @due == old @due }
  claim if (old self).follows(through)
      and every entry in (old self).entries() { entry.number < batch.first } {
    @follows(through)
  }

  // A restore or a dismissal is saved alone, even if the request to save before it was on a damaged
  // line.
  if batch.then_save and batch.actions is [only] and only.is_saved_alone() { @make_due() }
  @pending.append(batch.entries().filter(entry => entry.number > through))
  if batch.then_save { @make_due() }

  // A dismissal of a damaged line says nothing of the action that had that line's number.
  for action in batch.actions {
    if action is :dismiss(request) and not request.is_of_damage {
      @dismissed.extend(request.dependents)
      @dismissed.add(request.number)
    }
  }
}

fn Backlog.make_due(edit self) {
  if not @pending.is_empty() { @due.push(replace(edit @pending, [])) }
}

// `damaged_end` is in the backlog, and has yet to be written to the journal.
// `ends_early` means that it ends with no damage, but before the snapshot's last action.
pub data Scan { backlog: Backlog, damaged_end: Batch? = none, ends_early: Bool = false }

// Damage becomes an `unreadable` action, which a save then lists. That goes for the last line too,
// since a write that a crash cut short looks just like an acknowledged one that the disk spoiled.
pub fn scan(contents: [u8], through: Int) -> Scan {
  claim if succeeds { is_backlog_of(contents, through, result.backlog) }

  var backlog = Backlog {}, next: Size = 1, damaged = List<Text>()
  spec lines = contents.parts('\n')
  spec var done = 0
  for line in contents.split('\n') {
    invariant 0 <= done <= lines.size and _rest.remaining() == lines[done..]
    invariant backlog.follows(through) and every entry in backlog.entries() { entry.number < next }
    invariant invents_nothing(lines, backlog.entries())
    invariant every at in 0..done { has_line(lines, at, through, backlog.entries()) }
    invariant knows_dismissals(lines, done, backlog.dismissed)
    invariant next == 1 or any at in 0..done {
      batch_in(lines[at]) is some(batch) and next == batch.first + batch.actions.size
    }

    prove line == lines[done]
    spec done += 1
    if line.is_empty() { continue }
    found = batch_in(line)
    if found is none and checksums.payload_of(line) is not none { fail UnknownFormat {} }
    if found is some(batch) and batch.first >= next {
      if batch.first > next { backlog.add(unreadable(batch.first - 1, damaged), through) }
      backlog.add(batch, through)
      next = batch.first + batch.actions.size
      damaged.clear()
    } else {
      damaged.push(line.utf8_lossy())
    }
  }

  if damaged.is_empty() { return Scan { backlog, ends_early: next <= through } }
  damaged_end = unreadable(max(next, through + 1), damaged)
  backlog.add(damaged_end, through)
  Scan { backlog, damaged_end }
}

fn unreadable(number: Size, lines: [Text]) -> Batch {
  Batch { first: number, actions: [:unreadable(lines.join(" "))] }
}

pub spec fn Backlog.entries(self) -> [Entry] { @due.flat_map(entries => entries[..]) + @pending }

// The entries' numbers rise from `through`, and each save that's due has something to save.
pub spec fn Backlog.follows(self, through: Int) -> Bool {
  rise_from(through, @entries()) and every entries in @due { not entries.is_empty() }
}

pub spec fn rise_from(through: Int, entries: [Entry]) -> Bool {
  every later in 0..entries.size {
    through < entries[later].number
      and every earlier in 0..later { entries[earlier].number < entries[later].number }
  }
}

pub proof fn first_due_rises(backlog: Backlog, through: Int) {
  require backlog.follows(through) and not backlog.due.is_empty()
  claim rise_from(through, backlog.due[0]) and not backlog.due[0].is_empty()

  prove backlog.due == [backlog.due[0]] + backlog.due[1..]
}

// The backlog has, in order and once each, just the journal's actions that are numbered above
// `through`. Anything else in it stands for damage. It knows just what the journal has dismissed.
pub spec fn is_backlog_of(contents: [u8], through: Int, backlog: Backlog) -> Bool {
  lines = contents.parts('\n')
  backlog.follows(through)
    and invents_nothing(lines, backlog.entries())
    and (every at in 0..lines.size { has_line(lines, at, through, backlog.entries()) })
    and knows_dismissals(lines, lines.size, backlog.dismissed)
}

// The numbers include all that the first `count` lines dismiss, and none that no line does.
spec fn knows_dismissals(lines: [[u8]], count: Int, dismissed: Set<Int>) -> Bool {
  (every at in 0..min(count, lines.size) {
    if batch_in(lines[at]) is some(batch) and is_in_turn(lines, at, batch) {
      every number: Int {
        if batch.dismisses(number) { dismissed.has(number) }
      }
    }
  })
    and every number in dismissed {
      any line in lines { batch_in(line) is some(batch) and batch.dismisses(number) }
    }
}

spec fn invents_nothing(lines: [[u8]], entries: [Entry]) -> Bool {
  every entry in entries {
    entry.action is :unreadable(_)
      or any line in lines { batch_in(line) is some(batch) and batch.has(entry) }
  }
}

// A line whose numbers don't follow those before it counts as damage.
spec fn has_line(lines: [[u8]], at: Int, through: Int, entries: [Entry]) -> Bool {
  if lines.get(at) is some(line)
      and batch_in(line) is some(batch)
      and is_in_turn(lines, at, batch) {
    every index, action in batch.actions {
      batch.first + index <= through or any entry in entries {
        entry.number == batch.first + index and entry.action == action
      }
    }
  }
}

spec fn is_in_turn(lines: [[u8]], at: Int, batch: Batch) -> Bool {
  batch.first >= 1 and every earlier in 0..min(at, lines.size) {
    if batch_in(lines[earlier]) is some(other) { other.first + other.actions.size <= batch.first }
  }
}
