// Replays actions from a sound board, to find the first one that did lasting harm.
import ./actions { Action }
import ./boards { Board, Misfit }
import ./faults { Fault }

pub type Harm = misfit(Misfit) | fault(Fault)
pub data Culprit { index: Size, harm: Harm }

// Replays the actions at the `kept` indexes. An action is harmful if it's a misfit, or if it began
// a fault that lasts to the end. Returns none if no action is, and the board is then sound.
pub fn first_harmful(good: Board, actions: [Action], kept: [Size]) -> Culprit? {
  var board = copy good, first_misfit: Culprit? = none
  for index in kept {
    if first_misfit is none and board.misfit(actions[index]) is some(misfit) {
      first_misfit = Culprit { index, harm: :misfit(misfit) }
    }

    board.apply(actions[index])
  }

  lasting = faults.find(board)
  if lasting.is_empty() { return first_misfit }

  var trace = Trace.new(good, lasting)
  for index in kept { trace.apply(actions[index], index) }
  first_fault = trace.earliest()
  if first_misfit is some(misfit) and misfit.index <= first_fault.index {
    misfit
  } else {
    first_fault
  }
}

// `since` is the action that began the fault, or none while the board doesn't have it.
data Watched { fault: Fault, since: Size? = none }

// A replay that follows some faults as they come and go. Checking the whole board after each action
// would be too slow for a day's journal, so it looks only at the faults that the action can affect.
type Trace {
  board: Board,
  watched: List<Watched>,
  // The positions in `watched` of the faults of each note and voter.
  by_note: Map<Text, List<Size>> = Map(),
  by_voter: Map<Text, List<Size>> = Map(),
  watches_circles: Bool = false,
  circular: Set<Text> = Set(),
}

fn Trace.new(good: Board, lasting: [Fault]) -> Trace {
  var trace = Trace { board: good, watched: lasting.map(fault => Watched { fault }) }
  for position, fault in lasting {
    match fault {
      :lost_note(id) | :impossible_dots(_, id) => trace.by_note.get_or_insert(id, []).push(position)
      :overspent(name) => trace.by_voter.get_or_insert(name, []).push(position)
      :circular_group(_) => trace.watches_circles = true
      :lost_group(_) => {}
    }
  }

  trace
}

fn Trace.apply(edit self, action: Action, index: Size) {
  @board.apply(action)
  match action {
    :edit_note(_, _) | :rename_group(_, _) | :unreadable(_) => {}
    :add_note(note, _, _) | :move_note(note, _) => @review_note(note, index)
    :delete_note(note) => {
      @review_note(note, index)
      for name in @by_voter.keys() { @review_voter(name, index) }
    }
    :allow(name, _) => @review_voter(name, index)
    :vote(name, note, _) => {
      @review_voter(name, index)
      @review_note(note, index)
    }
    :add_group(_, _, _) | :nest_group(_, _) | :remove_group(_) => {
      if @watches_circles { @circular = faults.circular_groups(@board) }
      for edit each in @watched { each.review(@board, @circular, index) }
    }
  }
}

fn Trace.review_note(edit self, note: Str, index: Size) {
  for at in @by_note.get(note) else return { @watched[at].review(@board, @circular, index) }
}

fn Trace.review_voter(edit self, name: Str, index: Size) {
  for at in @by_voter.get(name) else return { @watched[at].review(@board, @circular, index) }
}

fn Watched.review(edit self, board: Board, circular: Set<Text>, index: Size) {
  @since = if @fault.is_on(board, circular) { @since else index } else { none }
}

fn Trace.earliest(self) -> Culprit {
  first = @watched.min_by(each => each.began()) else panic("some fault is watched")
  Culprit { index: first.began(), harm: :fault(first.fault) }
}

fn Watched.began(self) -> Size { @since else panic("some action began each lasting fault") }
