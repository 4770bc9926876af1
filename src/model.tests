// A slow, plain board for the tests, written from README.md. It borrows the program's types but
// calls none of its functions, so that a slip in one of those can't change both sides of a test.
import ./actions { Action, Item }
import ./boards { Board, Group, Note, Voter }
import ./faults { Fault }

pub data Row { item: Item, place: Text?, text: Text }
pub data Vote { voter: Text, note: Text, dots: Int }

// It keeps each vote and each allowance, and adds them up when it's asked.
pub data PlainBoard {
  rows: List<Row> = [],
  votes: List<Vote> = [],
  allowances: List<(Text, u32)> = [],
  voters: Set<Text> = Set(),
  // The notes that the last save left in doubt.
  in_doubt: List<Text> = [],
}

fn PlainBoard.row(self, item: Item) -> read Row? { @rows.first_where(row => row.item == item) }

pub fn PlainBoard.after(self, action: Action) -> PlainBoard {
  var next = copy self
  match action {
    :add_note(id, place, text) => next.add(Row { item: :note(id), place, text })
    :add_group(id, place, text) => next.add(Row { item: :group(id), place, text })
    :edit_note(id, text) => next.change(:note(id), (edit row) => row.text = text)
    :rename_group(id, text) => next.change(:group(id), (edit row) => row.text = text)
    :move_note(id, place) => next.change(:note(id), (edit row) => row.place = place)
    :nest_group(id, place) => next.change(:group(id), (edit row) => row.place = place)
    :delete_note(id) => {
      next.rows.retain(row => row.item != :note(id))
      next.votes.retain(vote => vote.note != id)
    }
    :remove_group(id) => next.rows.retain(row => row.item != :group(id))
    :allow(voter, dots) => next.allowances.push((voter, dots))
    :vote(voter, note, dots) => next.votes.push(Vote { voter, note, dots })
    :restore(_) | :dismiss(_) | :unreadable(_) => {}
  }

  if action is :allow(voter, _) | :vote(voter, _, _) { next.voters.add(voter) }
  next
}

fn PlainBoard.add(edit self, take new: Row) {
  @rows.retain(row => row.item != new.item)
  @rows.push(new)
}

fn PlainBoard.change(edit self, item: Item, change: fn(edit Row)) {
  for edit row in @rows {
    if row.item == item { change(edit row) }
  }
}

// Returns the board before any of the actions, and after each.
pub fn PlainBoard.through(self, all: [Action]) -> List<PlainBoard> {
  var each_board: List<PlainBoard> = [self]
  for index, action in all { each_board.push(each_board[index].after(action)) }
  each_board
}

pub fn PlainBoard.after_all(self, all: [Action]) -> PlainBoard { @through(all)[all.size] }

pub fn PlainBoard.is_resent(self, action: Action) -> Bool {
  match action {
    :add_note(id, _, text) => @row(:note(id))?.text == text
    :add_group(id, _, text) => @row(:group(id))?.text == text
    else => false
  }
}

pub fn PlainBoard.fits(self, action: Action) -> Bool {
  match action {
    :add_note(id, _, _) => @row(:note(id)) is none or @is_resent(action)
    :add_group(id, _, _) => @row(:group(id)) is none or @is_resent(action)
    :edit_note(id, _) | :move_note(id, _) | :delete_note(id) => @row(:note(id)) is not none
    :rename_group(id, _) | :nest_group(id, _) | :remove_group(id) => @row(:group(id)) is not none
    :allow(_, _) | :vote(_, _, _) => true
    :restore(_) | :dismiss(_) | :unreadable(_) => false
  }
}

pub fn PlainBoard.is_missing_and_in_use(self, group: Text) -> Bool {
  @row(:group(group)) is none and @rows.any(row => row.place == group)
}

// Returns each fault, with the missing group if the fault is that something is lost in one.
pub fn PlainBoard.faults(self) -> List<(Fault, Text?)> {
  var found = List<(Fault, Text?)>()
  for row in @rows {
    is_lost = row.place is some(place) and @row(:group(place)) is none
    match row.item {
      :note(id) if is_lost => found.push((:lost_note(id), row.place))
      :group(id) if is_lost => found.push((:lost_group(id), row.place))
      :group(id) if @climb_comes_back(id) => found.push((:circular_group(id), none))
      else => {}
    }
  }

  for name in @voters {
    voter = @voter(name)
    if voter.dots.values().sum() > voter.allowance { found.push((:overspent(name), none)) }
    for note, dots in voter.dots {
      if dots < 0 or @row(:note(note)) is none { found.push((:impossible_dots(name, note), none)) }
    }
  }

  found
}

fn PlainBoard.climb_comes_back(self, start: Text) -> Bool {
  var at = copy start
  for _ in @rows {
    at = @row(:group(at))?.place else return false
    if at == start { return true }
  }

  false
}

fn PlainBoard.voter(self, name: Text) -> Voter {
  var dots = Map<Text, Int>()
  for vote in @votes {
    if vote.voter == name { dots.get_or_insert(vote.note, 0) += vote.dots }
  }

  dots.retain((_, count) => count != 0)
  Voter { allowance: @allowances.last_where(each => each.0 == name)?.1 else 0, dots }
}

// Returns the same board in the program's own form.
pub fn PlainBoard.board(self) -> Board {
  var board = Board { voters: Map.of(@voters.keys(), name => (name, @voter(name))) }
  for row in @rows {
    match row.item {
      :note(id) => board.notes[id] = Note { group: row.place, text: row.text }
      :group(id) => board.groups[id] = Group { parent: row.place, title: row.text }
    }
  }

  board
}

// Returns whether the action at `index` doesn't fit, or breaks something that stays broken until
// the end. It checks the whole board after every action.
pub fn does_lasting_harm(each_board: [PlainBoard], action: Action, index: Int) -> Bool {
  from_then_on = each_board[index + 1..]
  if not each_board[index].fits(action) { return true }
  if action is :remove_group(id) {
    return from_then_on.all(each => each.is_missing_and_in_use(id))
  }

  from_then_on[0].faults().any(begun => {
    not each_board[index].faults().has(begun)
      and from_then_on.all(later => later.faults().any(each => each.0 == begun.0))
  })
}

pub fn slow_first_harmful(good: PlainBoard, all: [Action]) -> Int? {
  each_board = good.through(all)
  for index, action in all {
    if does_lasting_harm(each_board, action, index) { return index }
  }

  none
}
