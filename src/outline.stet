// Shows a snapshot as text for people.
import printf
import ./boards { Board }
import ./snapshots { Outcome, Reason, Snapshot }

// The board has to be sound, or what can't be reached from its top is left out.
pub fn of(snapshot: Snapshot) -> Text {
  var lines: List<Text> = ["Saved through action {snapshot.through}."]
  add_section(edit lines, "Board", board_lines(snapshot.board))
  add_section(edit lines, "Dots used", voter_lines(snapshot.board))
  add_section(edit lines, "Set aside", snapshot.set_aside.flat_map(item => [
    "{item.entry.number}: {item.entry.action.line()}",
    "  because {explain(item.reason)}",
  ]))

  lines.map(line => "{safe_to_show(line)}\n").join("")
}

// Says on one line what became of an action.
pub fn notice(outcome: Outcome) -> Text {
  number = outcome.entry.number
  heading = match outcome.fate {
    :restored => "restored {number}"
    :outdated => "outdated {number}"
    :dismissed => "dismissed {number}"
    :set_aside(reason) => "set-aside {number} ({explain(reason)})"
  }

  safe_to_show("{heading}: {outcome.entry.action.line()}")
}

// A tab is part of what people write, and does no harm to a terminal.
pub fn safe_to_show(line: Str) -> Text {
  line.split('\t').map(part => printf.replace_control_chars(part)).join("\t")
}

fn explain(reason: Reason) -> Text {
  match reason {
    :depends_on(number) => "it depends on action {number}"
    :dismissed => "it was dismissed later"
    :harmful(:misfit(misfit)) => match misfit {
      :no_such_note => "that note isn't on the board"
      :no_such_group => "that group isn't on the board"
      :overwrites_note => "it would overwrite another note with that id"
      :overwrites_group => "it would overwrite another group with that id"
      :unreadable => "the journal is damaged or was cut short here"
      :refused_restore => "it doesn't suit the board that was rebuilt"
    }
    :harmful(:fault(fault)) => match fault {
      :lost_note(note) => "note {note} would be lost in a missing group"
      :lost_group(group) => "group {group} would be lost in a missing group"
      :circular_group(group) => "group {group} would be inside itself"
      :impossible_dots(voter, note) => "{voter} would have an impossible count of dots on {note}"
      :overspent(voter) => "{voter} would use more dots than allowed"
    }
  }
}

fn add_section(edit lines: List<Text>, heading: Str, body: [Text]) {
  if body.is_empty() { return }
  lines.append(["", "{heading}:"])
  for line in body { lines.push("  {line}") }
}

// Sorts ids so that n2 comes before n10.
fn in_order(ids: [Text]) -> List<Text> {
  ids.sorted_by(id => (id.trim_end_chars(digits), id.size, id[..]))
}

const digits = ascii_set("0123456789")

// It keeps its own stack, since the input decides how deep the groups go.
fn board_lines(board: Board) -> List<Text> {
  notes_in = in_order(board.notes.keys()).group_by(id => board.notes[id].group)
  groups_in = in_order(board.groups.keys()).group_by(id => board.groups[id].parent)
  votes = votes_by_note(board)
  var lines = List<Text>(), to_visit: List<(Text?, Size)> = [(none, 0)]
  while to_visit.pop() is some((place, depth)) {
    if place is some(id) {
      lines.push("{"  ".repeat(depth - 1)}[{id}] {board.groups[id].title}")
    }

    for id in notes_in.get(place) else [] {
      tally = if votes.get(id) is some(cast) { "  ({describe_votes(cast)})" } else { "" }
      lines.push("{"  ".repeat(depth)}{id}: {board.notes[id].text}{tally}")
    }

    for _, id in reverse (groups_in.get(place) else []) { to_visit.push((id, depth + 1)) }
  }

  lines
}

data Vote { voter: Text, dots: Int }

fn votes_by_note(board: Board) -> Map<Text, List<Vote>> {
  var votes = Map<Text, List<Vote>>()
  for voter in in_order(board.voters.keys()) {
    for note, dots in board.voters[voter].dots {
      votes.get_or_insert(note, []).push(Vote { voter, dots })
    }
  }

  votes
}

fn describe_votes(votes: [Vote]) -> Text {
  total = votes.sum(vote => vote.dots)
  "{total.with_noun("dot", "dots")}: {votes.map(vote => "{vote.voter} {vote.dots}").join(", ")}"
}

fn voter_lines(board: Board) -> List<Text> {
  in_order(board.voters.keys()).map(name => {
    voter = board.voters[name]
    "{name}: {voter.dots.values().sum()} of {voter.allowance}"
  })
}
