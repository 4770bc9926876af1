// What a restore has to know about each dependent in the set-aside list, which shows just one
// reason.
import ./actions { Entry, Item }
import ./snapshots { SetAside }

pub data Link {
  // The set-aside lines that added its action's subject and its destination. A delete or a rewrite
  // that's listed only because its note was in doubt has neither.
  subject: Int? = none,
  destination: Int? = none,
  // For a move or a nest, the higher-numbered action that put its subject where that is now.
  overtaken_by: Int? = none,
}

pub fn Link.sources(self) -> List<Int> { [@destination, @subject].filter_map(source => source) }

// Brings `overtaken_by` up to date, once those of the entries that aren't listed have been made.
pub fn follow_moves(edit links: Map<Int, Link>, listed: [SetAside], entries: [Entry]) {
  watched = Set.of(listed.filter_map(item => item.entry.action.moves()))
  if watched.is_empty() { return }

  // The last of the entries to put each watched item somewhere, or none if it took the item away.
  var placed_by = Map<Item, Int?>()
  left_out = Set.of(listed.map(item => item.entry.number))
  for entry in entries {
    item = entry.action.displaces() else continue
    if not watched.has(item) or left_out.has(entry.number) { continue }
    is_removal = entry.action is :delete_note(_) | :remove_group(_)
    placed_by[item] = if is_removal { none } else { entry.number }
  }

  for line in listed {
    placer = placed_by.get(line.entry.action.moves() else continue) else continue
    edit link = links.get(line.entry.number) else continue
    link.overtaken_by = if placer is some(number) and number > line.entry.number {
      number
    } else {
      none
    }
  }
}
