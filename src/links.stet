// What a restore has to know about each dependent in the set-aside list, which shows just one
// reason.
import ./actions { Entry, Item }
import ./boards { Board }
import ./snapshots { Reason }

// `sources` has each set-aside line that added a note or a group that the dependent names. It's
// empty for a delete or a rewrite that's listed only because its note was in doubt.
pub data Link { sources: List<Int> }

// Finds the links of one save's dependents.
pub data Linker {
  links: Map<Int, Link>,
  // The notes and groups whose last addition was set aside, with that line's number.
  withheld: Map<Item, Int> = Map(),
}

// Takes the save's next action, with the board that it finds.
pub fn Linker.follow(edit self, entry: Entry, reason: Reason?, board: Board) {
  if reason is some(:depends_on(_)) {
    var sources = entry.action.needs().filter_map(item => @withheld.get(item))
    sources.dedup()
    @links[entry.number] = Link { sources }
  }

  if reason is none and @withheld.is_empty() { return }
  item = entry.action.adds() else return
  if reason is none {
    @withheld.swap_remove(item)
  } else if not board.already_has(entry.action) {
    @withheld[item] = entry.number
  }
}
