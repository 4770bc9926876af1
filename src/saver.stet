// The one writer of a board's folder. After any failure it has to be dropped, and the next one
// carries on from the journal.
import io
import ./actions { Action, Dismissal, Entry, Restore }
import ./audit { every_text_survives }
import ./backlogs { Backlog }
import ./dismiss
import ./faults
import ./journal { Batch }
import ./list_changes { ListChange, Ruling }
import ./rebuild
import ./restore
import ./snapshot_file
import ./snapshots { Outcome, Save, Snapshot }

pub type Saver {
  folder: io.Folder,
  _lock: io.Lock,
  good: Snapshot,
  backlog: Backlog,
  pub readonly last_number: Int,
  // Every entry that it has found in the journal or added.
  pub readonly journaled: ProofOnly<List<Entry>>,
  // Those of them that a save has been handed.
  saved: ProofOnly<List<Entry>> = proof_only([]),
  // The snapshot that it opened or that the last restore or dismissal left, and the entries saved
  // since.
  start: ProofOnly<Snapshot>,
  since_start: ProofOnly<List<Entry>> = proof_only([]),
}
  claim faults.is_sound(@good.board)
  // Each entry is saved once and in its turn, and `through` says how far that has got.
  claim @journaled == @saved + @backlog.entries()
  claim @backlog.follows(@good.through) and every entry in @saved { entry.number <= @good.through }
  claim @last_number == (@backlog.entries().last()?.number else @good.through)
  // Rule 3, across any number of saves. `save` claims that it carries over a restore or a
  // dismissal.
  claim every_text_survives(@start, @since_start, @good)
  claim every entry in @since_start { entry.number <= @good.through }
  // Only a save changes what it takes to be in the folder.
  claim every method except [save] { identical(@good, old @good) }
  claim every method except [save] {
    identical(@start, old @start) and @since_start == old @since_start
  }
  claim every method { @folder == old @folder }
  // Rule 13. No dismissal is forgotten.
  claim every method {
    every number in old @backlog.dismissed { @backlog.dismissed.has(number) }
  }

pub table Obstacle | message: LogLine {
  in_use           | "another boardsaver is writing to this board"
  beyond_repair    | "the saved board is damaged, and the journal has no save to rebuild it from"
}

pub Obstacle is Shown {
  fn text(self) -> LogLine { @message }
}

pub fn Saver.open(take folder: io.Folder) -> Saver {
  // It starts from the snapshot in the folder, or from nothing once a damaged one has been copied.
  claim if succeeds {
    (any snapshot_file.load(from) returned loaded {
      from == folder and identical(result.good, loaded)
    })
      or (snapshot_file.load(folder) failed snapshot_file.Problem.damaged
        and snapshot_file.keep_damaged(folder) returned _
        and identical(result.good, Snapshot {}))
  }

  claim if succeeds {
    result.folder == folder
      and identical(result.start, result.good)
      and any journal.recover(from, through) returned backlog {
        from == folder
          and through == result.good.through
          and result.journaled == backlog.entries()
          and identical(result.dismissed(), backlog.dismissed)
      }
  }

  claim before snapshot_file.load(from) {
    any io.Folder.lock(locked, _, is_shared) returned _ { locked == from and not is_shared }
  }

  // Rule 14. With no board, the journal is made private before it's recovered, and nothing is added
  // to it until then.
  claim before journal.recover(from, _) {
    snapshot_file.exists(from) returned true or journal.make_private(from) returned _
  }

  claim before journal.make_private(from) {
    any io.Folder.lock(locked, _, is_shared) returned _ { locked == from and not is_shared }
  }

  // The kernel releases the lock however this process ends, so it's never left stale.
  lock = folder.lock(0s) catch io.Error { reason: :busy, .. } { fail Obstacle.in_use }

  // A run that was killed may have renamed a snapshot into place without making that durable.
  folder.sync()
  if not snapshot_file.exists(folder) { journal.make_private(folder) }
  good = snapshot_file.load(folder) catch snapshot_file.Problem.damaged { start_over(folder) }
  backlog = journal.recover(folder, good.through)
  last_number = backlog.last_number() else good.through
  start: ProofOnly<Snapshot> = proof_only(good)
  journaled: ProofOnly<List<Entry>> = proof_only(backlog.entries())
  Saver { folder, _lock: lock, good, backlog, last_number, journaled, start }
}

// Returns the empty snapshot to use in place of a damaged one. Every save in the journal is then
// due again.
fn start_over(folder: io.Folder) -> Snapshot {
  if journal.read_backlog(folder, 0).due.is_empty() { fail Obstacle.beyond_repair }
  name = snapshot_file.keep_damaged(folder)
  io.print_error(
    "boardsaver: rebuilding a damaged board from its journal, and keeping it as {name}"
  )
  Snapshot {}
}

pub fn Saver.has_unsaved(self) -> Bool { @last_number > @good.through }
pub spec fn Saver.is_all_due(self) -> Bool { @backlog.pending.is_empty() }
pub spec fn Saver.dismissed(self) -> Set<Int> { @backlog.dismissed }
pub fn Saver.is_save_due(self) -> Bool { not @backlog.due.is_empty() }

// Journals the actions, and returns them with their numbers once they're durable. A request to save
// is journaled too, so that a rebuild after a crash sets aside just what this run would have.
pub fn Saver.accept(edit self, take actions: List<Action>, wants_save: Bool) -> List<Entry> {
  claim if succeeds and not result.is_empty() {
    any journal.append(_, batch) returned _ { result == batch.entries() }
  }

  // The batch has just these actions, and its numbers carry on from the last.
  claim before journal.append(folder, batch) {
    folder == old @folder and batch.actions == old actions and batch.first == old @last_number + 1
  }

  claim journal.append.calls.size <= 1
  claim if succeeds {
    result.map(entry => entry.action) == old actions
      and @journaled == old @journaled + result
      and @last_number == old @last_number + result.size
      and if wants_save { @is_all_due() }
  }

  then_save = wants_save and not (actions.is_empty() and @backlog.pending.is_empty())
  if actions.is_empty() and not then_save { return [] }

  batch = Batch { first: @last_number + 1, actions, then_save }
  journal.append(@folder, batch)
  @backlog.add(batch, @good.through)
  @last_number += batch.actions.size
  @journaled = proof_only(@journaled + batch.entries())
  batch.entries()
}

// These go by the board as it was last saved.
pub fn Saver.rule_on(self, change: ListChange) -> Ruling { list_changes.rule_on(@good, change) }

pub spec fn Saver.refuses(self, change: ListChange) -> Bool {
  list_changes.is_refused(@good, change)
}

// Makes the earliest save that's due, and returns what it set aside, restored or dismissed.
pub fn Saver.save(edit self) -> List<Outcome> {
  require @is_save_due()
  claim before save_actions(folder, good, pending) {
    folder == old @folder and identical(good, old @good) and pending == (old @backlog.due)[0]
  }

  claim before save_restore(folder, good, request, number) {
    folder == old @folder
      and identical(good, old @good)
      and (old @backlog.due)[0] == [Entry { number, action: :restore(request) }]
      and restore.refusal(good, request) is none
  }

  claim before save_dismissal(folder, good, request, number) {
    folder == old @folder
      and identical(good, old @good)
      and (old @backlog.due)[0] == [Entry { number, action: :dismiss(request) }]
  }

  claim snapshot_file.replace.calls.size <= 1
  claim if succeeds {
    any snapshot_file.replace(_, _, _, next) returned _ { identical(@good, next) }
  }

  // Rule 13, of what's saved. A dismissed delete or rewrite ends up on the list, whether it's one
  // of the actions or a restore takes it up.
  claim if succeeds {
    every entry in (old @backlog.due)[0] {
      if entry.is_dismissed_edit(old @backlog.dismissed) { audit.is_listed(entry, @good) }
    }
  }

  claim if succeeds and save_restore called {
    every outcome in result {
      if outcome.entry.is_dismissed_edit(old @backlog.dismissed) {
        audit.is_listed(outcome.entry, @good)
      }
    }
  }

  // Only a restore or a dismissal takes anything off the list, or gives rule 3 a new start.
  claim if succeeds {
    if save_restore never called and save_dismissal never called {
      @good.set_aside.map(item => item.outcome())
          == (old @good.set_aside).map(item => item.outcome()) + result
        and identical(@start, old @start)
        and @since_start == old @since_start + (old @backlog.due)[0]
    } else if save_restore never called {
      dismiss.survives_dismissal(old @good, result.map(outcome => outcome.entry), @good)
        and identical(@good.in_doubt, old @good.in_doubt)
        and (every outcome in result { outcome.fate is :dismissed })
        and identical(@start, @good)
    } else {
      audit.survives_restore(old @good, result.map(outcome => outcome.entry), @good)
        and identical(@start, @good)
    }
  }

  claim @journaled == old @journaled
    and @last_number == old @last_number
    and @is_all_due() == (old self).is_all_due()

  pending = @backlog.due[0]
  list_change = save_list_change(@folder, @good, pending, @backlog.dismissed)

  // A restore or a dismissal gives rule 3 a new start, and any other save carries it on.
  spec is_new_start = list_change is not none
  Save { next, outcomes } =
    take (list_change else save_actions(@folder, @good, pending, @backlog.dismissed))
  proof if not is_new_start {
    backlogs.first_due_rises(@backlog, @good.through)
    audit.texts_survive_two_saves(@start, @since_start, @good, pending, next)
  }

  @start = proof_only(if is_new_start { next } else { @start })
  @since_start = proof_only(if is_new_start { [] } else { @since_start + pending })
  @good = next
  @saved = proof_only(@saved + pending)
  _ = @backlog.due.remove(0)
  outcomes
}

// Returns none unless the entries are a restore or a dismissal that can be made. One that a rebuild
// would now refuse is saved like any other action, and so is set aside.
fn save_list_change(
  folder: io.Folder,
  good: Snapshot,
  pending: [Entry],
  dismissed: Set<Int>,
) -> Save? {
  proved require faults.is_sound(good.board)

  [Entry { number, action }] = pending else return none
  match action {
    :restore(request) if restore.refusal(good, request) is none =>
      save_restore(folder, good, request, number, dismissed)
    :dismiss(request) if dismiss.refusal(good, request) is none =>
      save_dismissal(folder, good, request, number)
    else => none
  }
}

fn save_actions(folder: io.Folder, good: Snapshot, pending: [Entry], dismissed: Set<Int>) -> Save {
  proved require faults.is_sound(good.board)
  claim if succeeds {
    faults.is_sound(result.next.board)
      and result.next.through == (pending.last()?.number else good.through)
      and every_text_survives(good, pending, result.next)
      and (every entry in pending {
        if entry.is_dismissed_edit(dismissed) { audit.is_listed(entry, result.next) }
      })
      and good.set_aside.is_prefix_of(result.next.set_aside)
      and every item in result.next.set_aside {
        good.set_aside.has(item) or pending.has(item.entry)
      }
  }

  claim if succeeds {
    result.next.set_aside.map(item => item.outcome())
      == good.set_aside.map(item => item.outcome()) + result.outcomes
  }

  claim snapshot_file.replace.calls.size <= 1
  claim if succeeds {
    any snapshot_file.replace(_, _, _, next) returned _ { identical(result.next, next) }
  }

  claim before snapshot_file.replace(within, from, entries, _) {
    within == folder and identical(from, good) and entries == pending
  }

  next = rebuild.next_snapshot(good, pending, dismissed)
  snapshot_file.replace(folder, good, pending, next)
  outcomes = next.set_aside[good.set_aside.size..].map(item => item.outcome())
  Save { next, outcomes }
}

fn save_restore(
  folder: io.Folder,
  good: Snapshot,
  request: Restore,
  number: Int,
  dismissed: Set<Int>,
) -> Save {
  proved require faults.is_sound(good.board)
  claim if succeeds {
    faults.is_sound(result.next.board)
      and result.next.through == number
      and audit.survives_restore(good, result.outcomes.map(outcome => outcome.entry), result.next)
      and every outcome in result.outcomes {
        if outcome.entry.is_dismissed_edit(dismissed) {
          audit.is_listed(outcome.entry, result.next)
        }
      }
  }

  claim snapshot_file.replace.calls.size <= 1
  claim if succeeds {
    any snapshot_file.replace(_, _, _, next) returned _ { identical(result.next, next) }
  }

  // What passes the audit that it asks for has lost no text, as rule 3 requires.
  claim before snapshot_file.replace(within, from, lines, _) {
    within == folder and every staged: Snapshot {
      if every_text_survives(from, lines, staged) { audit.survives_restore(good, lines, staged) }
    }
  }

  save = restore.carry_out(good, request, number, dismissed)
  lines = save.lines()
  snapshot_file.replace(folder, audit.before_restore(good, lines), lines, save.next)
  save
}

fn save_dismissal(folder: io.Folder, good: Snapshot, request: Dismissal, number: Int) -> Save {
  proved require dismiss.is_allowed(good, request)
  claim if succeeds {
    dismiss.survives_dismissal(good, result.outcomes.map(outcome => outcome.entry), result.next)
      and (every outcome in result.outcomes { outcome.fate is :dismissed })
      and identical(result.next.in_doubt, good.in_doubt)
      and result.next.through == number
  }

  claim snapshot_file.replace.calls.size <= 1
  claim if succeeds {
    any snapshot_file.replace(_, _, _, next) returned _ { identical(result.next, next) }
  }

  claim before snapshot_file.replace(within, _, _, _) { within == folder }

  save = dismiss.carry_out(good, request, number)

  // It's audited as a save of no actions, from a snapshot that no longer lists its lines.
  from = Snapshot { board: good.board, set_aside: save.next.set_aside }
  snapshot_file.replace(folder, from, [], save.next)
  save
}

pub fn Saver.saved_through(self) -> Int { @good.through }
