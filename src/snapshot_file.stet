// The file that has the last good snapshot. It's only ever replaced by a rename, so a reader needs
// no lock.
import crc
import io
import json
import ./actions { Entry }
import ./audit
import ./checksums
import ./faults
import ./page_cache
import ./snapshots { Snapshot }

pub table Problem | message: LogLine {
  damaged         | "the saved board is damaged, so run `boardsaver save` to rebuild it"
  unknown_format  | "the saved board is in a format that this version can't read"
  read_back_wrong | "the new snapshot didn't read back as it was written, so it wasn't used"
  failed_audit    | "the new snapshot failed its checks, so it wasn't used"
}

pub Problem is Shown {
  fn text(self) -> LogLine { @message }
}

fn path_in(folder: Path) -> Path { "{folder}/board" }
fn staged_path_in(folder: Path) -> Path { "{folder}/board.staged" }

pub fn exists(folder: Path) -> Bool { io.exists(path_in(folder)) }

// Returns an empty board if none has been saved yet.
pub fn load(folder: Path) -> Snapshot {
  claim before io.read(path, _) { path == path_in(folder) }
  claim if succeeds {
    faults.is_sound(result.board)
      and ((last io.read returned contents
          and last decode(contents) returned loaded
          and identical(result, loaded))
        or io.read failed io.Error { reason: :missing, .. })
  }

  contents = io.read(path_in(folder)) catch io.Error { reason: :missing, .. } { return Snapshot {} }
  snapshot = decode(contents)
  if not faults.find(snapshot.board).is_empty() { fail Problem.damaged }
  snapshot
}

// Copies a damaged snapshot, which may have text that the journal has lost too, and returns the
// copy's name. That has a checksum in it, so that later damage doesn't overwrite this copy.
pub fn keep_damaged(folder: Path) -> Text {
  claim if succeeds {
    any io.read(from, _) returned contents {
      from == path_in(folder) and any io.save(_, saved, _) returned _ { saved == contents }
    }
  }

  claim never uses files except [files.read, io.save]

  contents = io.read(path_in(folder))
  name = "board.damaged-{crc.crc32c(0, contents).hex(8)}"
  io.save("{folder}/{name}", contents)
  name
}

fn decode(contents: [u8]) -> Snapshot {
  payload = checksums.payload_of(contents) else fail Problem.damaged
  json.decode_saved<Snapshot>(payload) catch _ { fail Problem.unknown_format }
}

// Writes `next` beside the good snapshot, and puts it in that one's place only if what reads back
// is the same and passes the audit. A rejected file stays until the next save, for someone to
// examine.
pub fn replace(folder: Path, good: Snapshot, pending: [Entry], next: Snapshot) {
  claim before io.rename(from, _, _) {
    last io.read(path, _) returned contents
      and path == from
      and last decode(decoded) returned read_back
      and decoded == contents
      and read_back == next
      and faults.is_sound(read_back.board)
      and audit.every_text_survives(good, pending, read_back)
  }

  // The rename is its only way to change the good snapshot, and it doesn't succeed without one.
  claim before io.remove(path, _) { path == staged_path_in(folder) }
  claim before io.stage(_, _, at, _) { at == staged_path_in(folder) and io.read never called }
  claim never uses files except [files.read, io.remove, io.stage, io.rename, page_cache.evict]
  claim before io.rename(from, to, is_durable) {
    from == staged_path_in(folder) and to == path_in(folder) and is_durable
  }

  claim if succeeds {
    io.rename returned _ and audit.every_text_survives(good, pending, next)
  }

  staged = staged_path_in(folder)
  io.remove(staged, durable: false)
  io.stage(path_in(folder), checksums.to_line(json.encode(next)), at: staged)
  page_cache.evict(staged)
  read_back = decode(io.read(staged)) catch Problem(_) { fail Problem.read_back_wrong }
  if read_back != next { fail Problem.read_back_wrong }
  if not audit.passes(good, pending, read_back) { fail Problem.failed_audit }
  io.rename(staged, path_in(folder))
}
