// What the search for each action's sources keeps true.
part of rebuild

spec fn is_last_to_add(pending: [Entry], later: Int, earlier: Int) -> Bool {
  0 <= earlier < later < pending.size
    and pending[earlier].action.adds() is some(item)
    and names(pending[later].action, item)
    and every between in earlier + 1..later { pending[between].action.adds() != item }
}

spec fn are_sources(pending: [Entry], sources: [List<Size>]) -> Bool {
  sources.size == pending.size
    and every later in 0..sources.size { are_sources_of(pending, later, sources[later]) }
}

spec fn are_sources_of(pending: [Entry], later: Int, sources: [Size]) -> Bool {
  (every earlier in sources { is_last_to_add(pending, later, earlier) })
    and every earlier in 0..later {
      if is_last_to_add(pending, later, earlier) { sources.has(earlier) }
    }
}

// `added_by` has the last action before `end` to add each note and group.
spec fn are_last_additions(pending: [Entry], end: Int, added_by: Map<Item, Size>) -> Bool {
  0 <= end <= pending.size
    and (every item, index in added_by { index < end and pending[index].action.adds() == item })
    and every index in 0..end {
      if pending[index].action.adds() is some(item) {
        added_by.get(item) is some(last) and last >= index
      }
    }
}
