// The conversation with a board app, which sends a line for each action and gets a line in reply.
import io
import tasks
import ./actions { Action }
import ./journal
import ./list_changes { ListChange }
import ./outline
import ./saver { Saver }

pub type Session {
  saver: Saver,
  // Actions that have been read, and are neither journaled nor acknowledged yet.
  unanswered: List<Action> = [],
  unfinished_line: List<u8> = [],
  line_number: Int = 0,
  // Whether any line was refused, or any action was set aside.
  pub readonly left_some_out: Bool = false,
  // Why the app could no longer be heard or answered. No reply follows, but the saves go ahead.
  pub readonly cut_off_by: io.Error? = none,
  // The whole lines that have been read, and the actions that the journal had before them.
  lines: ProofOnly<List<List<u8>>> = proof_only([]),
  recovered: ProofOnly<List<Action>>,
}

// All that has been read.
spec fn Session.input(self) -> [u8] { @lines.flat_map(line => line + ['\n']) + @unfinished_line }

spec fn Session.journaled(self) -> [Action] { @saver.journaled.map(entry => entry.action) }

// Each line that's an action has been journaled or is waiting to be, once and in order. A restore
// or a dismissal may be refused, so `handle_line` has a claim of its own for those.
spec fn Session.is_in_step(self) -> Bool {
  @accepted().filter(action => not action.is_saved_alone())
    == @recovered.filter(action => not action.is_saved_alone())
      + @lines.flat_map(line => actions_in(line))
}

spec fn Session.accepted(self) -> [Action] { @journaled() + @unanswered }

// The same with nothing waiting, and with the input cut at every line feed.
spec fn Session.has_answered_all(self) -> Bool {
  @is_in_step()
    and @unanswered.is_empty()
    and not @unfinished_line.has('\n')
    and every line in @lines { not line.has('\n') }
}

spec fn actions_in(line: [u8]) -> [Action] {
  if line.size <= Size.max_items() and request_in(line) is some(:act(action)) {
    [action]
  } else {
    []
  }
}

// Only this excuses a run from saving. What becomes of the app or its replies doesn't.
spec fn has_saver_failed() -> Bool { Saver.accept failed or Saver.save failed }

pub fn Session.open(take folder: io.Folder) -> Session {
  claim if succeeds { result.has_answered_all() and result.input() == [] }

  saver = Saver.open(folder)
  recovered: ProofOnly<List<Action>> = proof_only(saver.journaled.map(entry => entry.action))
  Session { saver, recovered }
}

// Answers standard input until it ends, the app is cut off or the task is canceled, and then saves.
// A cancel only ends the wait for input, so every whole line that was read gets its reply.
pub fn Session.record(edit self) {
  claim if succeeds and (old self).has_answered_all() {
    @has_answered_all()
      and not @saver.has_unsaved()
      and @input() == (old self).input() + next_input.calls.flat_map(call => chunk_in(call.result))
  }

  claim if fails { has_saver_failed() or not @saver.has_unsaved() }

  // Rule 15. The first thing that it prints is `ready`, with the journal's last number.
  claim before io.write_stdout(lines) {
    io.write_stdout called or lines == "ready {old @saver.last_number}\n".bytes
  }

  claim never uses Stdout except [io.write_stdout]

  tasks.uncanceled(forever, () => @greet())
  while @cut_off_by is none {
    invariant if (old self).has_answered_all() {
      @has_answered_all()
        and @input()
          == (old self).input() + next_input.calls.flat_map(call => chunk_in(call.result))
    }

    chunk = next_input() catch e {
      @cut_off_by = e
      none
    } else break

    spec before = self
    tasks.uncanceled(forever, () => @handle_input(chunk))
    prove if before.has_answered_all() {
      @has_answered_all() and @input() == before.input() + chunk
    }
  }

  spec read = self
  tasks.uncanceled(forever, () => @finish())
  prove if read.has_answered_all() {
    @has_answered_all() and @input() == read.input() and not @saver.has_unsaved()
  }
}

spec fn chunk_in(result_of_call: List<u8>??) -> [u8] {
  if result_of_call is some(some(chunk)) { chunk } else { [] }
}

fn next_input() -> List<u8>? {
  if tasks.is_canceled() { return none }
  io.read_stdin_chunk() catch io.Error { reason: :canceled, .. } { none }
}

fn Session.greet(edit self) {
  claim if succeeds and (old self).has_answered_all() {
    @has_answered_all() and @input() == (old self).input()
  }

  @reply("ready {@saver.last_number}\n")
  if @saver.is_save_due() { @make_due_saves() }
}

fn Session.handle_input(edit self, chunk: [u8]) {
  claim if succeeds and (old self).has_answered_all() {
    @has_answered_all() and @input() == (old self).input() + chunk
  }

  var rest = chunk
  while rest.cut('\n') is (end_of_line, some(after)) {
    invariant @input() + rest == (old self).input() + chunk
    invariant if (old self).has_answered_all() {
      @is_in_step()
        and not @unfinished_line.has('\n')
        and every line in @lines { not line.has('\n') }
    }

    @handle_line(replace(edit @unfinished_line, []) + end_of_line)
    rest = after
  }

  @unfinished_line.extend(rest)
  @acknowledge(wants_save: false)
}

fn Session.finish(edit self) {
  claim if succeeds and (old self).has_answered_all() {
    @has_answered_all() and @input() == (old self).input() and not @saver.has_unsaved()
  }

  // An app that died partway through "delete n12" mustn't delete n1.
  if not @unfinished_line.is_empty() {
    @line_number += 1
    @refuse("it doesn't end with a line feed")
  }

  if @saver.has_unsaved() { @save() }
}

type Request = act(Action) | change_list(ListChange) | save | malformed(why: Text)

// Returns none for a blank line or a comment.
fn request_in(bytes: [u8]) -> Request? {
  line = (bytes.utf8() else return :malformed("it isn't UTF-8")).trim()
  if line.is_empty() or line.starts_with("#") { return none }
  if line == "save" { return :save }
  action = actions.parse(line) catch e { return :malformed("expected {e.expected}") }
  match action {
    :restore(request) => :change_list(:restore(request))
    :dismiss(request) => :change_list(:dismiss(request.number))
    else => :act(action)
  }
}

fn Session.handle_line(edit self, bytes: [u8]) {
  claim @lines == old @lines + [bytes] and @unfinished_line == old @unfinished_line
  claim if succeeds and (old self).is_in_step() { @is_in_step() }
  claim if succeeds {
    match request_in(bytes) {
      some(:change_list(change)) => @has_settled(change, old self)
      else => @accepted() == (old self).accepted() + actions_in(bytes)
    }
  }

  @line_number += 1
  @lines = proof_only(@lines + [bytes])
  match request_in(bytes) else return {
    :act(action) => @unanswered.push(action)
    :change_list(change) => @change_list(change)
    :save => @save()
    :malformed(why) => @refuse(why)
  }
}

// The restore or the dismissal has been refused, or is journaled once, after all that came before
// it. Nothing is left to save.
spec fn Session.has_settled(self, change: ListChange, before: Session) -> Bool {
  @unanswered.is_empty()
    and not @saver.has_unsaved()
    and ((@journaled() == before.accepted() and @saver.refuses(change))
      or (@journaled().last() is some(taken)
        and list_changes.stands_for(taken, change)
        and @journaled() == before.accepted() + [taken]))
}

// The change shares a journal line with its request to save, so a crash leaves both or neither.
fn Session.change_list(edit self, change: ListChange) {
  claim if succeeds { @has_settled(change, old self) }

  if @saver.has_unsaved() or not @unanswered.is_empty() { @save() }
  match take @saver.rule_on(change) {
    :refused(refusal) => @refuse(refusal.message())
    :accepted(action) => {
      @unanswered.push(action)
      @save()
    }
  }
}

fn Session.refuse(edit self, why: Str) {
  @acknowledge(wants_save: false)  // Replies keep the order of their lines.
  @left_some_out = true
  @reply("refused line {@line_number}: {why}\n")
}

fn Session.acknowledge(edit self, wants_save: Bool) {
  // The oks are for the actions that were waiting, once they're in the journal with new numbers.
  claim before Session.send_oks(_, entries) {
    any journal.append(_, batch) returned _ {
      entries == batch.entries()
        and batch.actions == old @unanswered
        and batch.first == old @saver.last_number + 1
    }
  }

  claim if succeeds {
    @unanswered.is_empty()
      and @journaled() == (old self).journaled() + old @unanswered
      and (old @unanswered.is_empty() or Session.send_oks returned _)
  }

  entries = @saver.accept(replace(edit @unanswered, []), wants_save)
  if not entries.is_empty() { @send_oks(entries) }
}

fn Session.send_oks(edit self, entries: [actions.Entry]) {
  claim if @cut_off_by is none {
    io.printed() == entries.flat_map(entry => "ok {entry.number}\n".bytes)
  }

  var replies = ""
  for entry in entries { replies.add("ok {entry.number}\n") }
  @reply(replies)
}

fn Session.reply(edit self, lines: Str) {
  if @cut_off_by is not none { return }
  io.write_stdout(lines) catch e { @cut_off_by = e }
}

pub fn Session.save(edit self) {
  claim if succeeds { not @saver.has_unsaved() }
  claim if fails { has_saver_failed() or not @saver.has_unsaved() }

  @acknowledge(wants_save: true)
  @make_due_saves()
}

fn Session.make_due_saves(edit self) {
  claim @saver.journaled == old @saver.journaled
    and @saver.is_all_due() == (old @saver).is_all_due()
  claim if succeeds { not @saver.is_save_due() }

  while @saver.is_save_due() {
    outcomes = @saver.save()
    if outcomes.any(outcome => outcome.fate is :set_aside(_)) { @left_some_out = true }
    if not outcomes.is_empty() {
      @reply(outcomes.map(outcome => "{outline.notice(outcome)}\n").join(""))
    }
  }

  @reply("saved {@saver.saved_through()}\n")
}
