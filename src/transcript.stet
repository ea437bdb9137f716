// The log on disk, which has the service's output byte for byte.

import cores
import file_details
import io
import unix { FileControl }
import ./log_index { Excerpt, LogIndex, Span }

// How much of what others have added during a write is looked through at a time.
const window_size = 64 << 10

pub type Transcript {
  path: Path,
  file: io.File,
  appender: io.File,  // The same file, in a mode that writes at its end, wherever that is by then.
  failed_at: Size? = none,  // Where the last write began, if it failed.
  pub readonly failure: Text? = none,  // Why the log is incomplete, if it is.
  pub readonly added: ProofOnly<List<u8>> = proof_only([]),
}

// What `read_back` needs, since it runs in another task than the one that has the Transcript.
type Written { reader: io.File? = none, index: LogIndex = LogIndex.new() }

shared port Logged = Written {
  set_reader,
  take_reader,
  return_reader,
  add,
  span_from,
  intact_parts,
}

default Logged = Written {}

// Adds to the file if it's already there. Fails as busy if another relay is writing it.
pub fn Transcript.open(path: Path) -> Transcript {
  (file, appender, reader) = open_locked(path)
  Logged.set_reader(reader)
  Transcript { path, file, appender }
}

fn open_locked(path: Path) -> (io.File, io.File, io.File) {
  file = io.open_to_write(path)
  file.lock(wait: 0s)
  appender = match FileControl.open_append(:path(path), 0o666) {
    :ok(handle) => io.File.of(handle, file.name)
    :failed(reason) => fail file.error(reason)
  }

  (file, appender, io.open(path))
}

pub fn Transcript.name(self) -> Str { @file.name }

// After a failure, add the same bytes again. A part that's still at the log's end isn't repeated.
pub fn Transcript.add(edit self, bytes: [u8]) {
  // All the bytes are appended, but for those that a failed try is found to have left.
  claim if succeeds {
    @failed_at is none
      and (any FileControl.append(_, rest) returned :done {
        rest == bytes
          or (old @failed_at is not none
            and (any io.File.read_exact returned some(left) { left + rest == bytes }))
      })
  }

  claim FileControl.append.calls.size <= 1
  claim @added == if succeeds { old @added + bytes } else { old @added }

  // They're indexed once, however many tries that takes.
  claim Logged.add.calls.size == Int(succeeds)
  claim before Logged.add(indexed, _) { indexed == bytes }

  // Another thread waits for the disk, so that a slow one doesn't hold up the keyboard.
  if cores.without_blocking(() => file_details.metadata_of(@file).links) == 0 {
    // The log has been removed or replaced.
    (file, appender, reader) = cores.without_blocking(() => open_locked(@path))
    (@file, @appender) = (file, appender)
    Logged.set_reader(reader)
  }

  (start, written) = cores.without_blocking(() => @find_place(bytes))
  if cores.without_blocking(() => FileControl.append(@appender.handle, bytes[written..]))
      is :failed(reason) {
    @failed_at = start
    fail @file.error(reason)
  }

  // The write has succeeded, and mustn't be tried again. A wrong offset only fails its checksum.
  Logged.add(bytes, cores.without_blocking(() => @find_written(bytes, start)) catch _ { start })
  @failed_at = none
  @added = proof_only(@added + bytes)
}

// Returns where the bytes begin in the file, and how many of them a failed try has left there.
fn Transcript.find_place(self, bytes: [u8]) -> (Size, Size) {
  end = @file.size()
  if @failed_at is some(start)
      and 0 < end - start <= bytes.size
      and @file.read_exact(start, end - start) is some(left)
      and bytes.starts_with(left) {
    return (start, left.size)
  }

  (end, 0)
}

// Returns where the bytes went, since another program may have added to the log or cut it after
// `expected` was its end.
fn Transcript.find_written(self, bytes: [u8], expected: Size) -> Size {
  latest = max(@file.size() - bytes.size, 0)
  for at in expected..latest by window_size {
    window = @file.read_exact(at, min(latest - at, window_size) + bytes.size) else break
    if window.find_bytes(bytes) is some(distance) { return at + distance }
  }

  latest
}

pub fn Transcript.sync(self) { @file.sync() }

pub fn Transcript.give_up(edit self, why: Str) {
  if @failure is none { @failure = why }
}

// Reads on from this many bytes into the output. Returns what's intact of its next span, and where
// that ends, or none if the log has no more of it.
pub fn read_back(from: Size) -> (List<Excerpt>, Size)? {
  span = try Logged.span_from(from)
  file = Logged.take_reader() else panic("one task reads back, once the log is open")

  // What a failed read leaves out is missed like any other output that has gone.
  found = cores.without_blocking(() => read_span(file, span)) catch _ { List<u8>() }
  Logged.return_reader(file)
  (Logged.intact_parts(span, found), span.start.bytes + span.size)
}

// The result is short if the file ends first.
fn read_span(file: io.File, span: Span) -> List<u8> {
  var bytes = List.filled(span.size, u8(0))
  size = file.read_at(span.offset, edit bytes)
  bytes.truncate(size)
  bytes
}

// The earlier file is let go, since removing a log has to free its space.
fn Written.set_reader(edit self, take file: io.File) { @reader = file }
fn Written.take_reader(edit self) -> io.File? { @reader.take() }

fn Written.return_reader(edit self, take file: io.File) {
  if @reader is none { @reader = file }
}

fn Written.add(edit self, output: [u8], offset: Size) { @index.add(output, offset) }
fn Written.span_from(self, bytes: Size) -> Span? { @index.span_from(bytes) }

fn Written.intact_parts(self, span: Span, take found: List<u8>) -> List<Excerpt> {
  @index.intact_parts(span, found)
}
