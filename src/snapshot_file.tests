import exec { FakeExec, FakeStreams, Script, Scripts }
import system { FakeDisk }
import ./rebuild
import ./samples { Start, Step, actions_of, board_of, numbered, saved_after, script }

with Fs, Disk, FileInfo, FileControl = FakeDisk.new(),
  Exec, Scripts = machine_with_dd(),
  Net = FakeStreams.new()

fn machine_with_dd() -> FakeExec {
  var fake = FakeExec.new()
  fake.register("dd", Script {})
  fake
}

fn folder() -> io.Folder { io.Folder.open_or_create("w") }

fn save_after(good: Snapshot, pending: [Entry]) -> Snapshot {
  next = rebuild.next_snapshot(good, pending, dismissed: Set())
  replace(folder(), good, pending, next)
  next
}

fn first_save() -> Snapshot { save_after(Snapshot {}, numbered(script("note n - first"))) }

test "a board starts empty, and then is what was saved" (start: Start, steps: List<Step>) {
  expect load(folder()) == Snapshot {}
  saved = save_after(Snapshot {}, numbered(script(start.lines) + actions_of(steps)))
  expect load(folder()) == saved and io.list_names("w") == ["board"]
}

test "a board that was saved with no list of doubts still opens" {
  io.make_folders("w")
  io.save("w/board", concat([
    `5d13025f {"through":2,"board":{"notes":{"a":{"text":"One"}},"groups":{},"voters":{}},`,
    `"set_aside":[{"entry":{"number":2,"action":{"add_note":["a",null,"Clash"]}},`,
    `"reason":{"harmful":{"misfit":"overwrites_note"}}}]}`,
    "\n",
  ]))

  same_day = saved_after("note a - One; note a - Clash")
  expect load(folder()) == Snapshot { ..same_day, in_doubt: Map() }
}

test "each kind of reason is written and read as older versions have it" {
  saved =
    saved_after("note a - One; delete a; note a - Clash; move a -; group g g G", dismissed: [2])
  replace(folder(), Snapshot {}, [], saved)
  expect load(folder()) == saved
  expect checksums.payload_of(io.read("w/board")) == concat([
    `{"through":5,"board":{"notes":{"a":{"text":"One"}},"groups":{},"voters":{}},"set_aside":[`,
    `{"entry":{"number":2,"action":{"delete_note":"a"}},"reason":{"harmful":"dismissed"}},`,
    `{"entry":{"number":3,"action":{"add_note":["a",null,"Clash"]}},`,
    `"reason":{"harmful":{"misfit":"overwrites_note"}}},`,
    `{"entry":{"number":4,"action":{"move_note":["a",null]}},"reason":{"depends_on":3}},`,
    `{"entry":{"number":5,"action":{"add_group":["g","g","G"]}},`,
    `"reason":{"harmful":{"fault":{"circular_group":"g"}}}}],`,
    `"in_doubt":{"a":3},"links":[[2,{}],[4,{"subject":3}]]}`,
  ])
}

test "a snapshot that fails its checks doesn't replace the good one" {
  good = first_save()
  lines = each("", "note n typo first", "note n - first; group g g G", "note n - first; vote v n 1")
  expect replace(folder(), good, [], Snapshot { board: board_of(lines) }) fails Problem.failed_audit
  expect load(folder()) == good
}

test "a snapshot that reads back wrong doesn't replace the good one" {
  good = first_save()
  written = checksums.to_line(json.encode(good))
  another = checksums.to_line(json.encode(Snapshot { ..good, through: 9 }))
  wrong = each("", written.first_bytes(20), written.replace("first", "fir5t"), another)
  Fs.read.answer_next(:ok(copy wrong.bytes))
  expect save_after(good, []) fails Problem.read_back_wrong
  expect load(folder()) == good

  // The rejected file isn't in the way of the next save.
  expect save_after(good, []) == load(folder())
}

test "a saved board isn't trusted either" {
  io.make_folders("w")
  io.save("w/board", "garbage")
  expect load(folder()) fails Problem.damaged
  io.save("w/board", checksums.to_line(json.encode(Snapshot { board: board_of("group g g G") })))
  expect load(folder()) fails Problem.damaged
  io.save("w/board", checksums.to_line(`{"arrows":[]}`))
  expect load(folder()) fails Problem.unknown_format
}
