// The log on disk, which has the service's output byte for byte.

import cores
import io

pub type Transcript {
  file: io.File,
  end: Size,
  pub readonly failure: Text? = none,  // Why the log is incomplete, if it is.
  pub readonly added: ProofOnly<List<u8>> = proof_only([]),
}

// Adds to the file if it's already there. Fails as busy if another relay is writing it.
pub fn Transcript.open(path: Path) -> Transcript {
  file = io.open_to_write(path)
  file.lock(wait: 0s)
  end = file.size()
  Transcript { file, end }
}

pub fn Transcript.name(self) -> Str { @file.name }

// After a failure, the same bytes can be added again, and they replace any part that was written.
pub fn Transcript.add(edit self, bytes: [u8]) {
  claim if succeeds { io.File.write_at(_, old @end, bytes) returned _ }
  claim @end == old @end + if succeeds { bytes.size } else { 0 }
  claim @added == if succeeds { old @added + bytes } else { old @added }

  file = @file
  end = @end

  // Another thread does the writing, so that a slow disk doesn't hold up the keyboard.
  cores.without_blocking(() => file.write_at(end, bytes))
  @end += bytes.size
  @added = proof_only(@added + bytes)
}

pub fn Transcript.sync(self) { @file.sync() }

pub fn Transcript.give_up(edit self, why: Str) {
  if @failure is none { @failure = why }
}
