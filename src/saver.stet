// The one writer of a board's folder. After any failure it has to be dropped, and the next one
// carries on from the journal.
import io
import ./actions { Action, Entry }
import ./faults
import ./journal { Backlog, Batch }
import ./rebuild
import ./snapshot_file
import ./snapshots { SetAside, Snapshot }

pub type Saver {
  folder: Path,
  _lock: io.Lock,
  good: Snapshot,
  backlog: Backlog,
  pub readonly last_number: Int,
}
  claim faults.is_sound(@good.board)

pub table Obstacle | message: LogLine {
  in_use           | "another boardsaver is writing to this board"
  beyond_repair    | "the saved board is damaged, and the journal has no save to rebuild it from"
}

pub Obstacle is Shown {
  fn text(self) -> LogLine { @message }
}

pub fn Saver.open(folder: Path) -> Saver {
  // The kernel releases the lock however this process ends, so it's never left stale.
  lock = io.lock("{folder}/", 0s) catch io.Error { reason: :busy, .. } { fail Obstacle.in_use }

  // A run that was killed may have renamed a snapshot into place without making that durable.
  io.sync(folder)
  good = snapshot_file.load(folder) catch snapshot_file.Problem.damaged { start_over(folder) }
  backlog = journal.recover(folder, good.through)
  last_number = backlog.last_number() else good.through
  Saver { folder, _lock: lock, good, backlog, last_number }
}

// Returns the empty snapshot to use in place of a damaged one. Every save in the journal is then
// due again.
fn start_over(folder: Path) -> Snapshot {
  if journal.read_backlog(folder, 0).due.is_empty() { fail Obstacle.beyond_repair }
  name = snapshot_file.keep_damaged(folder)
  io.print_error(
    "boardsaver: rebuilding a damaged board from its journal, and keeping it as {name}"
  )
  Snapshot {}
}

pub fn Saver.has_unsaved(self) -> Bool { @last_number > @good.through }
pub fn Saver.is_save_due(self) -> Bool { not @backlog.due.is_empty() }

// Journals the actions, and returns them with their numbers once they're durable. A request to save
// is journaled too, so that a rebuild after a crash sets aside just what this run would have.
pub fn Saver.accept(edit self, take actions: List<Action>, wants_save: Bool) -> List<Entry> {
  claim if succeeds and not result.is_empty() {
    any journal.append(_, batch) returned _ { result == batch.entries() }
  }

  then_save = wants_save and not (actions.is_empty() and @backlog.pending.is_empty())
  if actions.is_empty() and not then_save { return [] }

  batch = Batch { first: @last_number + 1, actions, then_save }
  journal.append(@folder, batch)
  @backlog.add(batch, @good.through)
  @last_number += batch.actions.size
  batch.entries()
}

// Makes the earliest save that's due, and returns what it set aside.
pub fn Saver.save(edit self) -> List<SetAside> {
  require @is_save_due()

  pending = @backlog.due.remove(0)
  next = rebuild.next_snapshot(@good, pending)
  snapshot_file.replace(@folder, @good, pending, next)
  set_aside = copy next.set_aside[@good.set_aside.size..]
  @good = next
  set_aside
}

pub fn Saver.saved_through(self) -> Int { @good.through }
