// The log on disk, which has the service's output byte for byte.

import cores
import file_details
import io
import unix { FileControl }

pub type Transcript {
  path: Path,
  file: io.File,
  appender: io.File,  // The same file, in a mode that writes at its end, wherever that is by then.
  failed_at: Size? = none,  // Where the last write began, if it failed.
  pub readonly failure: Text? = none,  // Why the log is incomplete, if it is.
  pub readonly added: ProofOnly<List<u8>> = proof_only([]),
}

// Adds to the file if it's already there. Fails as busy if another relay is writing it.
pub fn Transcript.open(path: Path) -> Transcript {
  (file, appender) = open_locked(path)
  Transcript { path, file, appender }
}

fn open_locked(path: Path) -> (io.File, io.File) {
  file = io.open_to_write(path)
  file.lock(wait: 0s)
  appender = match FileControl.open_append(:path(path), 0o666) {
    :ok(handle) => io.File.of(handle, file.name)
    :failed(reason) => fail file.error(reason)
  }

  (file, appender)
}

pub fn Transcript.name(self) -> Str { @file.name }

// After a failure, add the same bytes again. A part that's still at the log's end isn't repeated.
pub fn Transcript.add(edit self, bytes: [u8]) {
  // All the bytes are appended, but for those that a failed try is found to have left.
  claim if succeeds {
    @failed_at is none
      and (any FileControl.append(_, rest) returned :done {
        rest == bytes
          or (old @failed_at is not none
            and (any io.File.read_exact returned some(left) { left + rest == bytes }))
      })
  }

  claim FileControl.append.calls.size <= 1
  claim @added == if succeeds { old @added + bytes } else { old @added }

  // Another thread waits for the disk, so that a slow one doesn't hold up the keyboard.
  if cores.without_blocking(() => file_details.metadata_of(@file).links) == 0 {
    // The log has been removed or replaced.
    (@file, @appender) = cores.without_blocking(() => open_locked(@path))
  }

  (start, written) = cores.without_blocking(() => @find_place(bytes))
  if cores.without_blocking(() => FileControl.append(@appender.handle, bytes[written..]))
      is :failed(reason) {
    @failed_at = start
    fail @file.error(reason)
  }

  @failed_at = none
  @added = proof_only(@added + bytes)
}

// Returns where the bytes begin in the file, and how many of them a failed try has left there.
fn Transcript.find_place(self, bytes: [u8]) -> (Size, Size) {
  end = @file.size()
  if @failed_at is some(start)
      and 0 < end - start <= bytes.size
      and @file.read_exact(start, end - start) is some(left)
      and bytes.starts_with(left) {
    return (start, left.size)
  }

  (end, 0)
}

pub fn Transcript.sync(self) { @file.sync() }

pub fn Transcript.give_up(edit self, why: Str) {
  if @failure is none { @failure = why }
}
