// Takes a listed action off the list, with its dependents, and makes none of them.
import ./actions { Dismissal, Entry }
import ./restore { Refusal }
import ./snapshots { Snapshot }

// Returns what the line `dismiss NUMBER` asks of this list.
pub fn request_for(good: Snapshot, number: Int) -> Dismissal {
  named = good.set_aside.first_where(item => item.entry.number == number)
  Dismissal {
    number,
    dependents: restore.dependents(good, number),
    is_of_damage: named?.entry.action is some(:unreadable(_)),
  }
}

pub fn refusal(good: Snapshot, request: Dismissal) -> Refusal? {
  if carry_out(good, request, good.through).lines.is_empty() {
    :not_listed(request.number)
  } else {
    none
  }
}

// `lines` has the actions that went, in order, as they were listed.
pub data Dismissed { next: Snapshot, lines: List<Entry> }

// `number` is the dismissal's own.
pub fn carry_out(good: Snapshot, request: Dismissal, number: Int) -> Dismissed {
  numbers = Set.of(request.dependents + [request.number])
  var next = Snapshot { ..good, through: number, set_aside: [] }, lines = List<Entry>()
  for item in good.set_aside {
    // In a rebuild, a damaged line may have the number of an action that was on it.
    is_damage = item.entry.action is :unreadable(_)
    if numbers.has(item.entry.number) and is_damage == request.is_of_damage {
      lines.push(item.entry)
      next.links.swap_remove(item.entry.number)
    } else {
      next.set_aside.push(item)
    }
  }

  Dismissed { next, lines }
}
