// Replays actions from a sound board, to find the first one that did lasting harm.
import ./actions { Action }
import ./boards { Board, Misfit }
import ./faults { Fault }
import ./removals { Removals }

pub type Harm = misfit(Misfit) | fault(Fault)
pub data Culprit { index: Size, harm: Harm }

// A replay of the actions that are being kept, which may turn out to hold a harmful one.
pub type Attempt {
  pub readonly board: Board,
  // The indexes of the lines that added what the board already had.
  pub readonly resent: Set<Size> = Set(),
  kept: List<Size> = [],
  first_misfit: Culprit? = none,
  removed: Set<Text> = Set(),
}

pub fn Attempt.new(good: Board) -> Attempt { Attempt { board: good } }

pub fn Attempt.apply(edit self, action: Action, index: Size) {
  if @first_misfit is none and @board.misfit(action) is some(misfit) {
    @first_misfit = Culprit { index, harm: :misfit(misfit) }
  }

  if @board.already_has(action) { @resent.add(index) }
  if action is :remove_group(id) { @removed.add(id) }
  @board.apply(action)
  @kept.push(index)
}

// An action is harmful if it's a misfit, or if it began a fault that lasts to the end. An ungroup's
// fault is that its group is missing and in use. Returns none if no action is harmful, and the
// board is then sound.
pub fn Attempt.first_harmful(self, good: Board, actions: [Action]) -> Culprit? {
  lasting = faults.find(@board)
  if lasting.is_empty() { return @first_misfit }

  missed = lasting.filter_map(fault => fault.lost_in(@board)).filter(id => @removed.has(id))
  var trace = Trace.new(good, lasting, Removals.new(good, missed))
  for index in @kept { trace.apply(actions[index], index) }
  first_fault = trace.earliest()
  if @first_misfit is some(misfit) and misfit.index <= first_fault.index {
    misfit
  } else {
    first_fault
  }
}

// `since` is the action that began the fault, or none while the board doesn't have it.
// If that action is an ungroup, `left_in` is its group.
data Watched { fault: Fault, since: Size? = none, left_in: Text? = none }

// A replay that follows some faults as they come and go. Checking the whole board after each action
// would be too slow for a day's journal, so it looks only at the faults that the action can affect.
type Trace {
  board: Board,
  removals: Removals,
  watched: List<Watched>,
  // The positions in `watched` of the faults of each note and voter.
  by_note: Map<Text, List<Size>> = Map(),
  by_voter: Map<Text, List<Size>> = Map(),
  watches_circles: Bool = false,
  circular: Set<Text> = Set(),
}

fn Trace.new(good: Board, lasting: [Fault], take removals: Removals) -> Trace {
  var trace = Trace { board: good, removals, watched: lasting.map(fault => Watched { fault }) }
  for position, fault in lasting {
    match fault {
      :lost_note(id) | :impossible_dots(_, id) => trace.by_note.get_or_insert(id, []).push(position)
      :overspent(name) => trace.by_voter.get_or_insert(name, []).push(position)
      :circular_group(_) => trace.watches_circles = true
      :lost_group(_) => {}
    }
  }

  trace
}

fn Trace.apply(edit self, action: Action, index: Size) {
  @removals.apply(edit @board, action, index)
  match action {
    :edit_note(_, _) | :rename_group(_, _) | :unreadable(_) => {}
    :add_note(note, _, _) | :move_note(note, _) => @review_note(note, index)
    :delete_note(note) => {
      @review_note(note, index)
      for name in @by_voter.keys() { @review_voter(name, index) }
    }
    :allow(name, _) => @review_voter(name, index)
    :vote(name, note, _) => {
      @review_voter(name, index)
      @review_note(note, index)
    }
    :add_group(group, _, _) | :nest_group(group, _) | :remove_group(group) => {
      if @watches_circles { @circular = faults.circular_groups(@board) }
      for edit each in @watched {
        if each.fault is :lost_group(id) and id == group { each.forget_if_moved(@board) }
        each.review(@board, @circular, index)
        if action is :remove_group(_) and each.since == index { each.left_in = group }
      }
    }
  }
}

fn Trace.review_note(edit self, note: Str, index: Size) {
  for at in @by_note.get(note) else return {
    @watched[at].forget_if_moved(@board)
    @watched[at].review(@board, @circular, index)
  }
}

fn Trace.review_voter(edit self, name: Str, index: Size) {
  for at in @by_voter.get(name) else return { @watched[at].review(@board, @circular, index) }
}

fn Watched.review(edit self, board: Board, circular: Set<Text>, index: Size) {
  if @fault.is_on(board, circular) { @since = @since else index } else { @forget() }
}

// An ungroup answers for a note or a group only while that stays where it was left.
fn Watched.forget_if_moved(edit self, board: Board) {
  if @left_in is not none and @fault.lost_in(board) != @left_in { @forget() }
}

fn Watched.forget(edit self) {
  @since = none
  @left_in = none
}

// If an ungroup lost several things, this names one that has been lost for longest.
fn Trace.earliest(self) -> Culprit {
  first =
    @watched.min_by(each => (@cause_of(each), each.began())) else panic("some fault is watched")
  Culprit { index: @cause_of(first), harm: :fault(first.fault) }
}

fn Trace.cause_of(self, watched: Watched) -> Size {
  group = watched.fault.lost_in(@board) else return watched.began()
  min(watched.began(), @removals.removed_by(group) else return watched.began())
}

fn Watched.began(self) -> Size { @since else panic("some action began each lasting fault") }
