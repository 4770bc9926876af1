// A slow, plain model of `restore` and `dismiss`, written from the tickets. It works on the words
// of each line, and remembers every action that was made. It asks the program only for the verdicts
// on a day's actions, which rebuild.tests compares with a model of its own.
import ./actions { Entry }
import ./model { PlainBoard }
import ./rebuild
import ./samples { script }
import ./snapshots { Reason, Snapshot }

// A name is "note a" or "group g". `from` has the set-aside line that each word meant, by position.
data Line { number: Int, words: List<Text>, reason: Reason? = none, from: Map<Int, Int> = Map() }

pub data PlainFolder {
  board: PlainBoard = PlainBoard {},
  // What the last verdicts left. The order of its groups decides which one a circle's reason names.
  judged: Snapshot = Snapshot {},
  listed: List<Line> = [],
  made: List<Line> = [],
}

fn Line.entry(self) -> Entry {
  Entry { number: @number, action: script(@words.join(" "))[0] }
}

fn Line.adds(self) -> Text? {
  if @words[0] is "note" | "group" { "{@words[0]} {@words[1]}" } else { none }
}

// Which of its words stand for a note or a group that has to be there.
fn Line.mentions(self) -> List<(Str, Int)> {
  match @words[0] {
    "note" | "group" => [("group", 2)]
    "rewrite" | "delete" => [("note", 1)]
    "rename" | "ungroup" => [("group", 1)]
    "move" => [("note", 1), ("group", 2)]
    "nest" => [("group", 1), ("group", 2)]
    "vote" => [("note", 2)]
    else => []
  }
}

fn Line.places(self) -> Text? {
  match @words[0] {
    "note" | "move" => "note {@words[1]}"
    "group" | "nest" => "group {@words[1]}"
    else => none
  }
}

// Makes the lines that are kept, and returns them all with their reasons.
fn PlainFolder.judge(edit self, lines: [Line]) -> List<Line> {
  before = Snapshot { board: @judged.board, in_doubt: @judged.in_doubt }
  @judged = rebuild.next_snapshot(before, lines.map(line => line.entry()), dismissed: Set())
  var all = List<Line>(), adding = List<Line>()
  for sent in lines {
    reason = @judged.set_aside.first_where(item => item.entry.number == sent.number)?.reason
    var line = Line { ..sent, reason, from: Map() }
    for (kind, at) in sent.mentions() {
      name = "{kind} {sent.words[at]}"
      source = adding.last_where(each => each.adds() == name) else continue
      if source.reason is not none and reason is some(:depends_on(_)) {
        line.from[at] = source.number
      }
    }

    if reason is none or not @board.is_resent(line.entry().action) { adding.push(line) }
    if reason is none {
      @board = @board.after(line.entry().action)
      @made.push(line)
    }

    all.push(line)
  }

  all
}

pub fn PlainFolder.save(edit self, day: [Entry]) {
  lines = day.map(entry => Line { number: entry.number, words: words_of(entry.action.line()) })
  all = @judge(lines)
  @listed.append(all.filter(line => line.reason is not none))
}

fn words_of(line: Str) -> List<Text> { line.words().map(word => copy word) }

fn PlainFolder.is_listed(self, number: Int) -> Bool { @listed.any(line => line.number == number) }

fn PlainFolder.has(self, name: Str) -> Bool {
  @board.rows.any(
    row => name == match row.item {
      :note(id) => "note {id}"
      :group(id) => "group {id}"
    }
  )
}

fn PlainFolder.is_outdated(self, line: Line) -> Bool {
  name = line.places() else return false
  line.words[0] is "move" | "nest"
    and not (line.from.get(1) is some(source) and @is_listed(source))
    and @has(name)
    and @made.last_where(each => each.places() == name) is some(placer)
    and placer.number > line.number
}

fn Line.corrected(self, id: Text?, place: Text?) -> Line? {
  var line = copy self
  if id is some(word) {
    if @words[0] is not "note" | "group" | "rewrite" { return none }
    line.words[1] = word
  }

  if place is some(word) {
    _ = try @places()
    line.words[2] = word
  }

  line
}

fn Line.with_new_id(self, source: Int, id: Text) -> Line {
  var line = copy self
  for at, meant in @from {
    if meant == source { line.words[at] = id }
  }

  line
}

// Returns what became of each line, as in "restored 4: note b g Clash", or none for a refusal.
pub fn PlainFolder.restore(edit self, number: Int, id: Text?, place: Text?) -> List<Text>? {
  named = try (try @listed.first_where(line => line.number == number)).corrected(id, place)
  if id is some(word) {
    suits = match named.adds() {
      some(name) => not @has(name)
      none => @has("note {word}") and not @judged.in_doubt.has(word)
    }

    if not suits { return none }
  }

  var taken: List<Int> = [number], tried: List<Line> = [named], settled = Map<Int, (Text, Line)>()
  for line in @listed {
    if not line.from.any((_, source) => taken.has(source)) { continue }
    taken.push(line.number)
    fixed = if id is some(word) { line.with_new_id(number, word) } else { copy line }
    others = line.from.values().filter(source => @is_listed(source) and not taken.has(source))
    if others is [other] {
      settled[line.number] = ("set-aside", Line { ..fixed, reason: :depends_on(other) })
    } else if @is_outdated(line) {
      settled[line.number] = ("outdated", fixed)
    } else {
      tried.push(fixed)
    }
  }

  for line in @judge(tried) {
    is_still_dependent = line.number == number and line.reason is some(:depends_on(_))
    settled[line.number] = (
      if line.reason is none { "restored" } else { "set-aside" },
      if is_still_dependent { Line { ..line, from: named.from } } else { line },
    )
  }

  @listed = @listed.filter_map(line => match settled.get(line.number) {
    some((fate, now)) => if fate == "set-aside" { now } else { none }
    none => line
  })

  taken.map(each => "{settled[each].0} {each}: {settled[each].1.words.join(" ")}")
}

pub fn PlainFolder.set_aside(self) -> List<(Entry, Reason?)> {
  @listed.map(line => (line.entry(), line.reason))
}

// The note's id and its text, for a line that writes one.
fn Line.writes(self) -> (Text, Text)? {
  match @words[0] {
    "note" => (@words[1], @words[3..].join(" "))
    "rewrite" => (@words[1], @words[2..].join(" "))
    else => none
  }
}

// A later one of the lines is a delete or a rewrite that meant this line's note.
fn Line.is_replaced_in(self, lines: [Line]) -> Bool {
  note = if @words[0] == "note" { some(@number) } else { @from.get(1) }
  lines.any(
    later => later.number > @number
      and later.words[0] is "delete" | "rewrite"
      and later.from.get(1) == note
  )
}

// Returns each line that goes, as in "4: nest g h", or none for a refusal.
pub fn PlainFolder.dismiss(edit self, number: Int) -> List<Text>? {
  var trial = copy self
  taken = (try trial.restore(number, none, none)).map(reply => reply.words().get(1) else "")
  going = @listed.filter(line => taken.has("{line.number}:"))
  staying = @listed.filter(line => not going.has(line))
  for index, line in going {
    (id, text) = line.writes() else continue
    is_safe = @board.rows.any(row => row.item == :note(id) and row.text == text)
      or staying.any(other => other.writes() == line.writes())
      or going[index..].any(same => same.writes() == line.writes() and same.is_replaced_in(going))
    if not is_safe { return none }
  }

  @listed = staying
  going.map(line => "{line.number}: {line.words.join(" ")}")
}
