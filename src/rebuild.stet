// Builds the next snapshot from the last good one, without the actions that would spoil it.
import ./actions { Entry, Item }
import ./blame
import ./boards { Board }
import ./snapshots { Reason, SetAside, Snapshot }

pub fn next_snapshot(good: Snapshot, pending: [Entry]) -> Snapshot {
  reasons = choose_set_aside(good.board, pending)
  var next = copy good
  for index, entry in pending {
    match reasons[index] {
      some(reason) => next.set_aside.push(SetAside { entry, reason })
      none => next.board.apply(entry.action)
    }

    next.through = entry.number
  }

  next
}

// Returns why each action is set aside, or none for one that's kept. Leaving one out may mend what
// the later ones broke, or make them harmful, so it looks again after each.
fn choose_set_aside(good: Board, pending: [Entry]) -> List<Reason?> {
  all = pending.map(entry => entry.action)
  sources = find_sources(pending)
  var reasons = List<Reason?>.filled(pending.size, none)
  while blame.first_harmful(good, all, kept_indexes(reasons)) is some(culprit) {
    reasons[culprit.index] = :harmful(culprit.harm)
    for index in culprit.index + 1..pending.size {
      if reasons[index] is not none { continue }
      if sources[index].first_where(source => reasons[source] is not none) is some(source) {
        reasons[index] = :depends_on(pending[source].number)
      }
    }
  }

  reasons
}

fn kept_indexes(reasons: [Reason?]) -> List<Size> {
  var kept = List<Size>()
  for index, reason in reasons {
    if reason is none { kept.push(index) }
  }

  kept
}

// Returns the indexes of the actions that each action depends on.
fn find_sources(pending: [Entry]) -> List<List<Size>> {
  var sources = List<List<Size>>(), added_by = Map<Item, Size>()
  for index, entry in pending {
    sources.push(entry.action.needs().filter_map(item => added_by.get(item)))
    if entry.action.adds() is some(item) { added_by[item] = index }
  }

  sources
}
