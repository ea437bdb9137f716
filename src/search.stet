// Puts the output that's read back from the log together into lines, and searches the whole ones.

import tasks
import ./lines
import ./log_index { Place }
import ./long_lines
import ./results { Line, Query, Results }
import ./transcript

// How many bytes are searched between two chances to read the keyboard. There may be 2,000 words.
const batch_size = 512

// Reports the percentage that's done as it goes. Returns none if it's canceled.
pub fn run(query: Query, report: fn(Int)) -> Results? {
  // It changes nothing in the log.
  claim never uses files except [files.read]
  claim if result is some(found) { found.query == query }

  var search = Search { results: Results.new(query) }, from = 0
  while not search.is_done() and transcript.read_back(from) is some((excerpts, next)) {
    for excerpt in excerpts {
      search.skip_to(excerpt.start)
      for batch in excerpt.bytes.chunks(batch_size) {
        search.read(batch)
        if not tasks.yield_now() { return none }
      }
    }

    from = next
    if not search.is_done() { report(search.lines_passed * 100 / query.covered) }
    if not tasks.yield_now() { return none }
  }

  take search.results
}

type Search {
  results: Results,
  bytes_passed: Size = 0,
  lines_passed: Size = 0,
  unfinished: List<u8> = [],
  first_part: Text? = none,  // If it has one, `unfinished` has been condensed.
  is_whole: Bool = true,     // Whether nothing is missing from the unfinished line.
}
  claim every line in @results.lines { line.number <= @lines_passed }

fn Search.is_done(self) -> Bool { @lines_passed >= @results.query.covered }

// Passes over any output before this place, which is missing.
fn Search.skip_to(edit self, start: Place) {
  require start.lines >= @lines_passed

  if start.bytes != @bytes_passed { @start_line(is_whole: start.starts_line) }
  @bytes_passed = start.bytes
  @lines_passed = start.lines
}

fn Search.read(edit self, bytes: [u8]) {
  // Each line feed ends a line, and each covered line is searched unless its start is missing.
  claim @results.query == old @results.query
  claim has_searched(old self, self, bytes)

  @bytes_passed += bytes.size
  var at = 0
  while at < bytes.size and not @is_done() {
    invariant has_searched(old self, self, bytes[..min(at, bytes.size)])

    end = at + bytes[at..].find_or_end('\n')
    if @is_whole { @extend_line(bytes[at..end]) }
    if end < bytes.size { @end_line() }
    at = end + 1
  }
}

spec fn has_searched(before: Search, after: Search, bytes: [u8]) -> Bool {
  ended = min(bytes.count_of('\n'), max(before.results.query.covered - before.lines_passed, 0))
  missed = Int(ended > 0 and not before.is_whole)
  after.lines_passed == before.lines_passed + ended
    and after.results.lines.size == before.results.lines.size + ended - missed
    and after.is_whole == (before.is_whole or ended > 0)
}

fn Search.start_line(edit self, is_whole: Bool) {
  @unfinished.clear()
  @first_part = none
  @is_whole = is_whole
}

fn Search.extend_line(edit self, bytes: [u8]) {
  @unfinished.extend(bytes)
  if @unfinished.size <= lines.max_line_bytes { return }
  if @first_part is none { @first_part = long_lines.first_part(@unfinished) }
  @unfinished = long_lines.condense(@unfinished, @results.lower_words)
}

fn Search.end_line(edit self) {
  proved require not @is_done()

  @lines_passed += 1
  if @is_whole {
    text = lines.plain_text(@unfinished)
    @results.consider(Line { number: @lines_passed, text, first_part: @first_part.take() })
  }

  @start_line(is_whole: true)
}
