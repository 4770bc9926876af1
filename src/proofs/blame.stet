// Why a trace that looks only at what each action touches still knows when each fault began.
part of blame

// One more action changes none of the boards that came before it.
pub proof fn earlier_boards_stay(good: Board, day: [Action?], next: Action?) {
  claim every count in 0..=day.size {
    identical(board_after(good, day + [next], count), board_after(good, day, count))
  }
}

// The trace is up to date with its board, and can find each fault that it watches.
spec fn Trace.is_consistent(self) -> Bool {
  @removals.agrees_with(@board) and every at in 0..@watched.size {
    @can_find(at, @watched[at].fault)
      and faults.are_circles_known(@watched[at].fault, @board, @circular)
      and @watched[at].agrees_with(@board)
  }
}

spec fn Trace.can_find(self, at: Size, fault: Fault) -> Bool {
  match fault {
    :lost_note(id) | :impossible_dots(_, id) => @by_note.get(id) is some(all) and all.has(at)
    :overspent(name) => @by_voter.get(name) is some(all) and all.has(at) and @of_voters.has(at)
    :circular_group(_) => @watches_circles
    :lost_group(_) => true
  }
}

spec fn Watched.agrees_with(self, board: Board) -> Bool {
  (@since is not none) == has_fault(board, @fault)
    and if @left_in is not none { @since is not none and @fault.lost_in(board) == @left_in }
}

// The fault is still on the board, and hasn't moved from where an ungroup left it.
spec fn Watched.goes_on(self, board: Board) -> Bool {
  @since is not none
    and has_fault(board, @fault)
    and (@left_in is none or @fault.lost_in(board) == @left_in)
}

spec fn Watched.reviewed(self, board: Board, index: Size, left_in: Text?) -> Watched {
  if @goes_on(board) {
    self
  } else if has_fault(board, @fault) {
    Watched { fault: @fault, since: index, left_in }
  } else {
    Watched { fault: @fault }
  }
}

// What's known of the fault once the action has led to this board.
spec fn Watched.after(self, action: Action, board: Board, index: Size) -> Watched {
  @reviewed(board, index, group_removed_by(action))
}

spec fn group_removed_by(action: Action) -> Text? {
  if action is :remove_group(id) { id } else { none }
}

// The fault's own beginning is enough to blame an action, and so is its group's removal.
proof fn cause_does_harm(trace: Trace, watched: Watched, good: Board, day: [Action?], index: Size) {
  require identical(trace.board, board_after(good, day, day.size))
    and has_fault(trace.board, watched.fault)
  require watched.has_lasted(good, day, day.size)
    and trace.removals_have_lasted(good, day, day.size)
  require watched.since == index
    or (watched.fault.lost_in(trace.board) is some(id) and trace.removals.removed_by(id) == index)
  claim does_harm(good, day, index, :fault(watched.fault))

  if watched.since == index and watched.left_in is some(id) {
    prove every count in index + 1..=day.size {
      is_missing_and_in_use(board_after(good, day, count), id)
    }
  }
}

// The action at `since` began the fault, which has lasted through the first `count` actions.
spec fn Watched.has_lasted(self, good: Board, day: [Action?], count: Int) -> Bool {
  if @since is some(since) {
    since < count
      and day.get(since) is some(some(action))
      and @left_in == group_removed_by(action)
      and begins(@fault, board_after(good, day, since), board_after(good, day, since + 1))
      and every later in since + 1..=count { @goes_on(board_after(good, day, later)) }
  }
}

proof fn fault_lasts_one_more(
  watched: Watched,
  good: Board,
  day: [Action?],
  index: Size,
  action: Action,
  before: Board,
  after: Board,
) {
  require index < day.size and day[index] == some(action)
  require identical(before, board_after(good, day, index))
    and identical(after, board_after(good, day, index + 1))
  require watched.has_lasted(good, day, index) and watched.agrees_with(before)
  require is_contained(action, watched.fault, before, after)
  claim watched.after(action, after, index).has_lasted(good, day, index + 1)
}

spec fn Trace.removals_have_lasted(self, good: Board, day: [Action?], count: Int) -> Bool {
  every id: Text {
    if @removals.removed_by(id) is some(since) {
      since < count
        and day.get(since) is some(some(action))
        and action == :remove_group(id)
        and every later in since + 1..=count {
          is_missing_and_in_use(board_after(good, day, later), id)
        }
    }
  }
}

spec fn Trace.is_cause(self, culprit: Culprit, watched: Watched) -> Bool {
  culprit.harm == :fault(watched.fault)
    and (watched.since == culprit.index
      or (watched.fault.lost_in(@board) is some(id) and @removals.removed_by(id) == culprit.index))
}
