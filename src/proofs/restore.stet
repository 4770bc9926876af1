// Why judging only some of a restore's lines gives the board that its outcomes describe.
part of restore

spec fn tried_in(proposed: [Outcome]) -> [Entry] {
  proposed.filter(outcome => outcome.fate is :restored).map(outcome => outcome.entry)
}

proof fn untried_lines_change_nothing(
  good: Board,
  proposed: [Outcome],
  judged: Snapshot,
  day: [Action?],
) {
  require day.size == proposed.size
  require every index, outcome in proposed {
    day[index]
      == if outcome.fate is :restored and not audit.is_listed(outcome.entry, judged) {
        some(outcome.entry.action)
      } else {
        none
      }
  }

  decreases proposed.size
  claim identical(
    board_after(good, day, day.size),
    board_after(good, audit.unlisted(tried_in(proposed), judged), tried_in(proposed).size),
  )

  if proposed.size > 0 {
    last = proposed.size - 1
    earlier = audit.unlisted(tried_in(proposed[..last]), judged)
    untried_lines_change_nothing(good, proposed[..last], judged, day[..last])
    blame.earlier_boards_stay(good, earlier, day[last])
    prove audit.unlisted(tried_in(proposed), judged)
      == if proposed[last].fate is :restored { earlier + [day[last]] } else { earlier }
  }
}
