// The conversation with a board app, which sends a line for each action and gets a line in reply.
import io
import tasks
import ./actions { Action }
import ./journal
import ./outline
import ./saver { Saver }

pub type Session {
  saver: Saver,
  // Actions that have been read, and are neither journaled nor acknowledged yet.
  unanswered: List<Action> = [],
  unfinished_line: List<u8> = [],
  line_number: Int = 0,
  // Whether any line was refused, or any action was set aside.
  pub readonly left_some_out: Bool = false,
}

pub fn Session.open(folder: Path) -> Session { Session { saver: Saver.open(folder) } }

// Answers standard input until it ends or the task is canceled, and then saves. A cancel only ends
// the wait for input, so every whole line that was read gets its reply.
pub fn Session.record(edit self) {
  tasks.uncanceled(forever, () => @greet())
  while next_input() is some(chunk) { tasks.uncanceled(forever, () => @handle_input(chunk)) }
  tasks.uncanceled(forever, () => @finish())
}

fn next_input() -> List<u8>? {
  if tasks.is_canceled() { return none }
  io.read_stdin_chunk() catch io.Error { reason: :canceled, .. } { none }
}

fn Session.greet(edit self) {
  if @saver.is_save_due() { @make_due_saves() }
  io.write_stdout("ready {@saver.last_number}\n")
}

fn Session.handle_input(edit self, chunk: [u8]) {
  var rest = chunk
  while rest.cut('\n') is (end_of_line, some(after)) {
    @handle_line(replace(edit @unfinished_line, []) + end_of_line)
    rest = after
  }

  @unfinished_line.extend(rest)
  @acknowledge(wants_save: false)
}

fn Session.finish(edit self) {
  // An app that died partway through "delete n12" mustn't delete n1.
  if not @unfinished_line.is_empty() {
    @line_number += 1
    @refuse("it doesn't end with a line feed")
  }

  if @saver.has_unsaved() { @save() }
}

fn Session.handle_line(edit self, bytes: [u8]) {
  @line_number += 1
  line = (bytes.utf8() else return @refuse("it isn't UTF-8")).trim()
  if line.is_empty() or line.starts_with("#") { return }
  if line == "save" { return @save() }
  @unanswered.push(actions.parse(line) catch e { return @refuse("expected {e.expected}") })
}

fn Session.refuse(edit self, why: Str) {
  @acknowledge(wants_save: false)  // Replies keep the order of their lines.
  @left_some_out = true
  io.write_stdout("refused line {@line_number}: {why}\n")
}

fn Session.acknowledge(edit self, wants_save: Bool) {
  claim before send_oks(entries) {
    any journal.append(_, batch) returned _ { entries == batch.entries() }
  }

  entries = @saver.accept(replace(edit @unanswered, []), wants_save)
  if not entries.is_empty() { send_oks(entries) }
}

fn send_oks(entries: [actions.Entry]) {
  io.write_stdout(entries.map(entry => "ok {entry.number}\n").join(""))
}

pub fn Session.save(edit self) {
  @acknowledge(wants_save: true)
  @make_due_saves()
}

fn Session.make_due_saves(edit self) {
  while @saver.is_save_due() {
    for item in @saver.save() {
      @left_some_out = true
      io.write_stdout("{outline.notice(item)}\n")
    }
  }

  io.write_stdout("saved {@saver.saved_through()}\n")
}
