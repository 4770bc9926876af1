// Builds the next snapshot from the last good one, without the actions that would spoil it.
// verdicts.stet decides which those are.
import ./actions { Action, Entry, Item }
import ./audit
import ./dependence { Dependence }
import ./fairness {
  are_fair, day_of, doubt_after, has_no_mistake, has_none_dismissed, has_note_line, heed_dismissals,
  text_after,
}
import ./faults { is_sound }
import ./harm { board_after }
import ./links
import ./snapshots { Reason, SetAside, Snapshot }
import ./verdicts

// `dismissed` has the numbers of the actions that the journal says were dismissed.
pub fn next_snapshot(good: Snapshot, pending: [Entry], dismissed: Set<Int>) -> Snapshot {
  proved require is_sound(good.board)
  claim any verdicts.decide(_, _, _) returned reasons {
    are_fair(good, pending, reasons)
      and heed_dismissals(pending, dismissed, reasons)
      and result.set_aside == good.set_aside + listed(pending, reasons, pending.size)
      and identical(result.board, board_after(good.board, day_of(pending, reasons), pending.size))
      and lists_doubts(good, pending, reasons, result)
  }

  // Rule 7. What this leaves in doubt is at risk in the next save too, and so on.
  claim any verdicts.decide(_, _, _) returned reasons {
    every id: Text, text: Text {
      if is_at_risk(good, day_of(pending, reasons), pending, pending.size, id, text) {
        result.board.text_of(:note(id)) == text and result.in_doubt.has(id)
      }
    }
  }

  // The same in a restore's terms: a doubt lasts, and so does its note, if no line adds that id.
  claim every id: Text {
    if good.in_doubt.has(id)
        and good.board.notes.has(id)
        and not has_note_line(pending, pending.size, id) {
      result.board.text_of(:note(id)) == good.board.text_of(:note(id)) and result.in_doubt.has(id)
    }
  }

  claim if are_new(good, pending) {
    identical(result.board, board_after(good.board, audit.unlisted(pending, result), pending.size))
  }

  claim is_sound(result.board)
  claim result.through == (pending.last()?.number else good.through)
  claim good.set_aside.is_prefix_of(result.set_aside)
  claim every item in result.set_aside { good.set_aside.has(item) or pending.has(item.entry) }

  // So the audit has no cause to refuse it.
  claim if are_new(good, pending) { audit.every_text_survives(good, pending, result) }

  // A day with no mistakes loses nothing.
  claim if has_no_mistake(good, pending) and has_none_dismissed(pending, dismissed) {
    result.set_aside == good.set_aside
  }

  // Rule 13. A dismissed delete or rewrite is listed, and so is never made.
  claim every entry in pending {
    if entry.is_dismissed_edit(dismissed) { audit.is_listed(entry, result) }
  }

  reasons = verdicts.decide(good, pending, dismissed)
  var board = copy good.board, set_aside = copy good.set_aside, all_links = copy good.links
  var sources = Dependence { in_doubt: good.in_doubt }
  for index, entry in pending {
    invariant identical(board, board_after(good.board, day_of(pending, reasons), index))
    invariant every at in 0..index {
      audit.changes_texts(good.board, day_of(pending, reasons), at)
    }

    invariant every item: Item {
      board.text_of(item) == text_after(good, pending, reasons, index, item)
    }

    invariant every id: Text {
      sources.in_doubt.get(id) == doubt_after(good, pending, reasons, index, id)
    }

    invariant every id: Text, text: Text {
      if is_at_risk(good, day_of(pending, reasons), pending, index, id, text) {
        board.text_of(:note(id)) == text and sources.in_doubt.has(id)
      }
    }

    invariant every id: Text {
      if good.in_doubt.has(id)
          and good.board.notes.has(id)
          and not has_note_line(pending, index, id) {
        board.text_of(:note(id)) == good.board.text_of(:note(id)) and sources.in_doubt.has(id)
      }
    }

    invariant set_aside == good.set_aside + listed(pending, reasons, index)
    invariant if has_no_mistake(good, pending) and has_none_dismissed(pending, dismissed) {
      set_aside == good.set_aside
    }

    if reasons[index] is some(reason) and reason.has_link() {
      all_links[entry.number] = sources.link_of(entry.action)
    }

    sources.follow(entry, is_kept: reasons[index] is none, board: board)
    match reasons[index] {
      some(reason) => set_aside.push(SetAside { entry, reason })
      none => board.apply(entry.action)
    }
  }

  sources.in_doubt.retain((id, _) => board.notes.has(id))
  links.follow_moves(edit all_links, set_aside, pending)
  through = pending.last()?.number else good.through
  next = Snapshot { through, board, set_aside, in_doubt: take sources.in_doubt, links: all_links }
  proof if are_new(good, pending) {
    prove every index, entry in pending {
      audit.is_listed(entry, next) == (reasons[index] is not none)
    }

    prove audit.unlisted(pending, next) == day_of(pending, reasons)
    audit.texts_survive_fitting_day(good, pending, day_of(pending, reasons), next)
  }

  next
}

// The note had this text when it was saved in doubt, or when a line with other text reused its id.
// Of the first `count` actions, no later one that's kept has resent it.
spec fn is_at_risk(
  good: Snapshot,
  day: [Action?],
  pending: [Entry],
  count: Int,
  id: Text,
  text: Text,
) -> Bool {
  if count <= 0 {
    return good.in_doubt.has(id) and good.board.text_of(:note(id)) == text
  }

  if pending.get(count - 1)?.action is some(:add_note(named, _, sent)) and named == id {
    if sent == text and day.get(count - 1) is some(some(_)) { return false }
    if sent != text and board_after(good.board, day, count - 1).text_of(:note(id)) == text {
      return true
    }
  }

  is_at_risk(good, day, pending, count - 1, id, text)
}

// No two of the entries have one number, and none is in the set-aside list yet.
spec fn are_new(good: Snapshot, pending: [Entry]) -> Bool {
  every later, entry in pending {
    not audit.is_listed(entry, good)
      and every earlier in 0..later { pending[earlier].number != entry.number }
  }
}

// A note on the board is in doubt if the last line to add its id was set aside. No other is.
spec fn lists_doubts(good: Snapshot, pending: [Entry], reasons: [Reason?], next: Snapshot) -> Bool {
  every id: Text {
    doubt = doubt_after(good, pending, reasons, pending.size, id)
    next.in_doubt.get(id) == if next.board.notes.has(id) { doubt } else { none }
  }
}

// Those of the first `count` actions that have a reason to be set aside, in order.
spec fn listed(pending: [Entry], reasons: [Reason?], count: Int) -> [SetAside] {
  claim every item in result {
    any index in 0..count {
      pending.get(index) == item.entry and reasons.get(index) is some(some(_))
    }
  }

  claim if count <= min(pending.size, reasons.size) {
    every index in 0..count {
      reasons[index] is none or any item in result { item.entry == pending[index] }
    }
  }

  if count <= 0 or count > pending.size or count > reasons.size { return [] }
  earlier = listed(pending, reasons, count - 1)
  reason = reasons[count - 1] else return earlier
  earlier + [SetAside { entry: pending[count - 1], reason }]
}
