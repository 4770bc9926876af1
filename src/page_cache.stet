// A file that was just written is read back from the kernel's memory, which says nothing about the
// disk. This empties that memory first.
import exec
import io

// Asks the kernel to forget the pages of a file that has been synced. Stet has no posix_fadvise, so
// GNU dd makes the call. Without dd, a weaker check is better than no save, so this only warns.
pub fn evict(file: io.File) {
  run_dd(file) catch e {
    io.print_error("boardsaver: reading the snapshot back from memory, and not the disk: {e}")
  }
}

fn run_dd(file: io.File) {
  input = match Exec.from_file(file.handle, 0) {
    :ok(conn) => conn
    :failed(reason) => fail file.error(reason)
  }

  options = exec.Start { input: :conn(input.id()), input_permit: exec.any_input() }
  _ = exec.output("dd iflag=nocache count=0 status=none", options, timeout: 10s)
}
