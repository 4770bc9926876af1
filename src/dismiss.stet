// Takes a listed action off the list, with its dependents, and makes none of them.
import ./actions { Dismissal, Entry }
import ./audit
import ./restore { Refusal }
import ./snapshots { SetAside, Snapshot }

// Returns what the line `dismiss NUMBER` asks of this list.
pub fn request_for(good: Snapshot, number: Int) -> Dismissal {
  named = good.set_aside.first_where(item => item.entry.number == number)
  Dismissal {
    number,
    dependents: restore.dependents(good, number),
    is_of_damage: named?.entry.action is some(:unreadable(_)),
  }
}

pub fn refusal(good: Snapshot, request: Dismissal) -> Refusal? {
  (lines, staying) = divide(good.set_aside, request)
  if lines.is_empty() { return :not_listed(request.number) }
  :loses_text(try audit.first_lost_text(good, staying, lines))
}

// `lines` has the actions that went, in order, as they were listed.
pub data Dismissed { next: Snapshot, lines: List<Entry> }

// The request mustn't be one that's refused. `number` is the dismissal's own.
pub fn carry_out(good: Snapshot, request: Dismissal, number: Int) -> Dismissed {
  (lines, staying) = divide(good.set_aside, request)
  var next = Snapshot { ..good, through: number, set_aside: staying }
  for line in lines { next.links.swap_remove(line.number) }
  Dismissed { next, lines }
}

// Returns the lines that go, and those that stay.
fn divide(listed: [SetAside], request: Dismissal) -> (List<Entry>, List<SetAside>) {
  numbers = Set.of(request.dependents + [request.number])
  var lines = List<Entry>(), staying = List<SetAside>()
  for item in listed {
    // In a rebuild, a damaged line may have the number of an action that was on it.
    is_damage = item.entry.action is :unreadable(_)
    if numbers.has(item.entry.number) and is_damage == request.is_of_damage {
      lines.push(item.entry)
    } else {
      staying.push(item)
    }
  }

  (lines, staying)
}
