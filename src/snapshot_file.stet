// The file that has the last good snapshot. It's only ever replaced by a rename, so a reader needs
// no lock.
import crc
import io
import json
import ./actions { Entry }
import ./audit
import ./checksums
import ./faults
import ./page_cache
import ./snapshots { Snapshot }

pub table Problem | message: LogLine {
  damaged         | "the saved board is damaged, so run `boardsaver save` to rebuild it"
  unknown_format  | "the saved board is in a format that this version can't read"
  read_back_wrong | "the new snapshot didn't read back as it was written, so it wasn't used"
  failed_audit    | "the new snapshot failed its checks, so it wasn't used"
}

pub Problem is Shown {
  fn text(self) -> LogLine { @message }
}

const good_name = "board"
const staged_name = "board.staged"

pub fn exists(folder: io.Folder) -> Bool { folder.exists(good_name) }

// Returns an empty board if none has been saved yet.
pub fn load(folder: io.Folder) -> Snapshot {
  claim before io.Folder.read(within, name, _) { within == folder and name == good_name }
  claim if succeeds {
    faults.is_sound(result.board)
      and ((last io.Folder.read returned contents
          and last decode(contents) returned loaded
          and identical(result, loaded))
        or (io.Folder.read failed io.Error { reason: :missing, .. }
          and identical(result, Snapshot {})))
  }

  contents = folder.read(good_name) catch io.Error { reason: :missing, .. } { return Snapshot {} }
  snapshot = decode(contents)
  if not faults.find(snapshot.board).is_empty() { fail Problem.damaged }
  snapshot
}

// Copies a damaged snapshot, which may have text that the journal has lost too, and returns the
// copy's name. That has a checksum in it, so that later damage doesn't overwrite this copy.
pub fn keep_damaged(folder: io.Folder) -> Text {
  claim if succeeds {
    any io.Folder.read(within, from, _) returned contents {
      within == folder
        and from == good_name
        and any io.Folder.save(_, _, saved, _, _) returned _ { saved == contents }
    }
  }

  // The copy can't land on the snapshot or the journal.
  claim before io.Folder.save(within, name, _, _, _) {
    within == folder and name.starts_with("board.damaged-")
  }

  claim never uses files except [files.read, io.Folder.save]

  contents = folder.read(good_name)
  name = "board.damaged-{crc.crc32c(0, contents).hex(8)}"
  folder.save(name, contents)
  name
}

fn decode(contents: [u8]) -> Snapshot {
  payload = checksums.payload_of(contents) else fail Problem.damaged
  json.decode_saved<Snapshot>(payload) catch _ { fail Problem.unknown_format }
}

// Writes `next` beside the good snapshot, and puts it in that one's place only if what reads back
// is the same and passes the audit. A rejected file stays until the next save, for someone to
// examine.
pub fn replace(folder: io.Folder, good: Snapshot, pending: [Entry], next: Snapshot) {
  claim before io.Folder.rename(_, from, _, _, _) {
    last io.Folder.read(within, name, _) returned contents
      and within == folder
      and name == from
      and last decode(decoded) returned read_back
      and decoded == contents
      and read_back == next
      and faults.is_sound(read_back.board)
      and audit.every_text_survives(good, pending, read_back)
  }

  // The rename is its only way to change the good snapshot, and it doesn't succeed without one.
  claim before io.Folder.remove(within, name, _) { within == folder and name == staged_name }
  claim before io.Folder.stage(within, _, _, at, _, _, drafts) {
    within == folder and at == staged_name and drafts is none and io.Folder.read never called
  }

  claim never uses files except [
    files.read,
    io.Folder.remove,
    io.Folder.stage,
    io.Folder.rename,
    page_cache.evict,
  ]
  claim before io.Folder.rename(within, from, to, is_durable, into) {
    within == folder and into is none and from == staged_name and to == good_name and is_durable
  }

  claim if succeeds {
    io.Folder.rename returned _ and audit.every_text_survives(good, pending, next)
  }

  folder.remove(staged_name, durable: false)
  folder.stage(good_name, checksums.to_line(json.encode(next)), at: staged_name)
  page_cache.evict(folder.open(staged_name))
  read_back = decode(folder.read(staged_name)) catch Problem(_) { fail Problem.read_back_wrong }
  if read_back != next { fail Problem.read_back_wrong }
  if not audit.passes(good, pending, read_back) { fail Problem.failed_audit }
  folder.rename(staged_name, good_name)
}
