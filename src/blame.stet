// Replays actions from a sound board, to find the first one that did lasting harm.
part proofs/blame

import ./actions { Action }
import ./boards { Board, Misfit }
import ./faults { Fault, has_fault }
import ./harm {
  applied, begins, board_after, does_harm, fits, is_contained, is_harmless, is_missing_and_in_use,
}
import ./removals { Removals }

pub type Harm = misfit(Misfit) | fault(Fault)
pub data Culprit { index: Size, harm: Harm }

// A replay of the actions that are being kept, which may turn out to hold a harmful one.
pub type Attempt {
  pub readonly board: Board,
  // The indexes of the lines that added what the board already had.
  pub readonly resent: Set<Size> = Set(),
  is_kept: List<Bool> = [],
  first_misfit: Culprit? = none,
  removed: Set<Text> = Set(),
  pub readonly good: ProofOnly<Board>,
  pub readonly day: ProofOnly<List<Action?>> = proof_only([]),
}
  claim @is_kept.size == @day.size
    and every index in 0..@day.size { @is_kept[index] == (@day[index] is not none) }
  claim identical(@board, board_after(@good, @day, @day.size))
  claim match @first_misfit {
    some(first) => first.harm is :misfit(_) and not fits(@good, @day, first.index)
    none => every index in 0..@day.size { fits(@good, @day, index) }
  }

pub fn Attempt.new(good: Board) -> Attempt { Attempt { board: good, good: proof_only(good) } }

// Makes the day's next action.
pub fn Attempt.apply(edit self, action: Action) {
  claim @day == old @day + [some(action)] and identical(@good, old @good)
  claim identical(@board, applied(old @board, action))

  proof earlier_boards_stay(@good, @day, action)
  index = @is_kept.size
  if @first_misfit is none and @board.misfit(action) is some(misfit) {
    @first_misfit = Culprit { index, harm: :misfit(misfit) }
  }

  if @board.already_has(action) { @resent.add(index) }
  if action is :remove_group(id) { @removed.add(id) }
  @board.apply(action)
  @is_kept.push(true)
  @day = proof_only(@day + [some(action)])
}

// Leaves out the day's next action.
pub fn Attempt.skip(edit self) {
  claim @day == old @day + [none] and identical(@good, old @good) and identical(@board, old @board)

  @is_kept.push(false)
  @day = proof_only(@day + [none])
}

// An action is harmful if it's a misfit, or if it began a fault that lasts to the end. An ungroup's
// fault is that its group is missing and in use. That the culprit is the first is only tested.
pub fn Attempt.first_harmful(self, good: Board, actions: [Action]) -> Culprit? {
  proved require identical(good, @good) and faults.is_sound(good)
  proved require actions.size == @day.size
    and every index in 0..actions.size { @day[index] is none or @day[index] == actions[index] }
  claim (result is none) == is_harmless(good, @day)
  claim if result is some(culprit) { does_harm(good, @day, culprit.index, culprit.harm) }

  lasting = faults.find(@board)
  if lasting.is_empty() { return @first_misfit }

  missed = lasting.filter_map(fault => fault.lost_in(@board)).filter(id => @removed.has(id))
  var trace = Trace.new(good, lasting, Removals.new(good, missed))
  for index, action in actions {
    invariant trace.is_consistent() and identical(trace.board, board_after(good, @day, index))
    invariant trace.watched.size == lasting.size
    invariant every at in 0..lasting.size {
      trace.watched[at].fault == lasting[at] and trace.watched[at].has_lasted(good, @day, index)
    }

    invariant trace.removals_have_lasted(good, @day, index)

    if not @is_kept[index] { continue }
    spec before = trace
    trace.apply(action, index)

    // The trace has made the same action as the day, and so has the same board.
    prove @day[index] == some(action) and identical(trace.board, board_after(good, @day, index + 1))
    prove every at in 0..lasting.size { trace.watched[at].has_lasted(good, @day, index + 1) } by {
      prove trace.watched[at] == before.watched[at].after(action, trace.board, index)
      fault_lasts_one_more(before.watched[at], good, @day, index, action, before.board, trace.board)
    }

    // A group that still counts as removed has been missing and in use for one more action.
    prove every id: Text {
      if trace.removals.removed_by(id) is not none {
        is_missing_and_in_use(board_after(good, @day, index + 1), id)
      }
    }
  }

  first_fault = trace.earliest()
  prove every each in trace.watched {
    if trace.is_cause(first_fault, each) {
      does_harm(good, @day, first_fault.index, first_fault.harm)
    }
  } by {
    cause_does_harm(trace, each, good, @day, first_fault.index)
  }

  if @first_misfit is some(misfit) and misfit.index <= first_fault.index {
    misfit
  } else {
    first_fault
  }
}

// `since` is the action that began the fault, or none while the board doesn't have it.
// If that action is an ungroup, `left_in` is its group.
data Watched { fault: Fault, since: Size? = none, left_in: Text? = none }

// A replay that follows some faults as they come and go. Checking the whole board after each action
// would be too slow for a day's journal, so it looks only at the faults that the action can affect.
type Trace {
  board: Board,
  removals: Removals,
  watched: List<Watched>,
  // The positions in `watched` of the faults of each note, each voter and all voters.
  by_note: Map<Text, List<Size>> = Map(),
  by_voter: Map<Text, List<Size>> = Map(),
  of_voters: List<Size> = [],
  watches_circles: Bool = false,
  circular: Set<Text> = Set(),
}

fn Trace.new(good: Board, lasting: [Fault], take removals: Removals) -> Trace {
  proved require faults.is_sound(good) and removals.agrees_with(good)
  claim result.is_consistent()
  claim identical(result.board, good) and identical(result.removals, removals)
  claim result.watched == lasting.map(fault => Watched { fault })

  var trace = Trace { board: good, removals, watched: lasting.map(fault => Watched { fault }) }
  for position, fault in lasting {
    invariant every at in 0..position { trace.can_find(at, lasting[at]) }

    match fault {
      :lost_note(id) | :impossible_dots(_, id) => trace.by_note.get_or_insert(id, []).push(position)
      :overspent(name) => {
        trace.by_voter.get_or_insert(name, []).push(position)
        trace.of_voters.push(position)
      }
      :circular_group(_) => trace.watches_circles = true
      :lost_group(_) => {}
    }
  }

  trace
}

fn Trace.apply(edit self, action: Action, index: Size) {
  proved require @is_consistent()
  proved require every each in @watched {
    if each.since is some(since) { since < index }
  }

  claim @is_consistent() and identical(@board, applied(old @board, action))
  claim @watched.size == old @watched.size
  claim every at in 0..@watched.size {
    @watched[at] == (old @watched)[at].after(action, @board, index)
  }

  claim every id: Text {
    if @removals.removed_by(id) is some(since) {
      (old @removals).removed_by(id) == since or (since == index and action == :remove_group(id))
    }
  }

  spec before = self
  @removals.apply(edit @board, action, index)
  prove every each in @watched { is_contained(action, each.fault, before.board, @board) }

  match action {
    :edit_note(_, _) | :rename_group(_, _) | :restore(_) | :dismiss(_) | :unreadable(_) => {}
    :add_note(note, _, _) | :move_note(note, _) => @review_note(note, index)
    :delete_note(note) => {
      @review_note(note, index)
      review_each(edit @watched, @of_voters, @board, @circular, index)
    }
    :allow(name, _) => @review_voter(name, index)
    :vote(name, note, _) => {
      @review_voter(name, index)
      @review_note(note, index)
    }
    :add_group(group, _, _) | :nest_group(group, _) | :remove_group(group) => {
      if @watches_circles { @circular = faults.circular_groups(@board) }
      for done, edit each in @watched {
        invariant every at in 0..@watched.size {
          @watched[at]
            == if at < done {
              before.watched[at].after(action, @board, index)
            } else {
              before.watched[at]
            }
        }

        each.review(@board, @circular, index)
        if action is :remove_group(_) and each.since == index { each.left_in = group }
      }
    }
  }
}

inline fn Trace.review_note(edit self, note: Str, index: Size) {
  review_each(edit @watched, @by_note.get(note) else return, @board, @circular, index)
}

inline fn Trace.review_voter(edit self, name: Str, index: Size) {
  review_each(edit @watched, @by_voter.get(name) else return, @board, @circular, index)
}

fn review_each(
  edit watched: [Watched],
  positions: [Size],
  board: Board,
  circular: Set<Text>,
  index: Size,
) {
  proved require every each in watched { each.left_in is none or each.since is not none }
  proved require every each in watched { faults.are_circles_known(each.fault, board, circular) }
  claim every at in 0..watched.size {
    watched[at]
      == if positions.has(at) {
        (old watched)[at].reviewed(board, index, none)
      } else {
        (old watched)[at]
      }
  }

  for done, position in positions {
    invariant every at in 0..watched.size {
      watched[at]
        == if positions[..done].has(at) {
          (old watched)[at].reviewed(board, index, none)
        } else {
          (old watched)[at]
        }
    }

    watched[position].review(board, circular, index)
  }
}

fn Watched.review(edit self, board: Board, circular: Set<Text>, index: Size) {
  // An ungroup answers for a note or a group only while that stays where it was left.
  if @left_in is not none and @fault.lost_in(board) != @left_in { @forget() }
  if @fault.is_on(board, circular) { @since = @since else index } else { @forget() }
}

fn Watched.forget(edit self) {
  @since = none
  @left_in = none
}

// If an ungroup lost several things, this names one that has been lost for longest.
fn Trace.earliest(self) -> Culprit {
  claim any each in @watched { @is_cause(result, each) }

  first =
    @watched.min_by(each => (@cause_of(each), each.began())) else panic("some fault is watched")
  Culprit { index: @cause_of(first), harm: :fault(first.fault) }
}

fn Trace.cause_of(self, watched: Watched) -> Size {
  group = watched.fault.lost_in(@board) else return watched.began()
  min(watched.began(), @removals.removed_by(group) else return watched.began())
}

fn Watched.began(self) -> Size { @since else panic("some action began each lasting fault") }
