// All that a restore has to know about a list that was saved before there were links. Its
// dependents have only their reasons to go by. On any other list, nothing here has an effect.
import ./actions { Entry }
import ./links { Link }
import ./snapshots { SetAside, Snapshot }

// Guesses the links of an older list's lines, for a restore of one listed action.
pub type Guesser {
  listed: [SetAside],
  // Where each line is in the list, by its number.
  positions: read Map<Int, Size>,
  named: read Entry,
  // The position of the next line to add the named action's id, or else the list's end.
  reused_at: Int,
}

pub fn Guesser.new(listed: [SetAside], positions: Map<Int, Size>, named_at: Size) -> Guesser {
  added = listed[named_at].entry.action.adds()
  later = listed[named_at + 1..]
  distance = later.find_where(item => item.entry.action.adds() == added) else later.size
  Guesser { listed, positions, named: listed[named_at].entry, reused_at: named_at + 1 + distance }
}

// Returns a link for the line at this position, if its reason is one that the restore has `taken`
// up.
pub fn Guesser.link_at(self, position: Size, taken: Set<Int>) -> Link? {
  :depends_on(source) = @listed[position].reason else return none
  action = @listed[position].entry.action

  // A reason doesn't say whether a delete or a rewrite is listed just for a doubt.
  if action is :delete_note(_) | :edit_note(_, _) or not taken.has(source) { return none }
  added = try @listed[try @positions.get(source)].entry.action.adds()
  var link = Link {
    subject: if action.subject() == added { source } else { none },
    destination: if action.destination() == added { source } else { none },
  }

  if link.sources().is_empty() { return none }

  // Its one reason may be another line, though it meant the named action's group too.
  if position <= @reused_at and action.subject() == @named.action.adds() {
    link.subject = @named.number
  }

  link
}

// Returns the number of the last dependent that an older version saved. A restore is journaled with
// this, for `as_first_seen`.
pub fn last_unlinked(saved: Snapshot) -> Int? {
  saved.set_aside.last_where(
    item => item.reason is :depends_on(_) and not saved.links.has(item.entry.number)
  )?.entry.number
}

// A rebuild from the journal finds the links that an older version didn't save. They have to go
// again at the first restore that was made without them, or it would turn out differently.
pub fn as_first_seen(links: Map<Int, Link>, last_unlinked: Int?) -> Map<Int, Link> {
  var seen = copy links
  if last_unlinked is some(last) and links.has(last) { seen.retain((number, _) => number > last) }
  seen
}
