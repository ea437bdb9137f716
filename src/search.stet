// Puts the output that's read back from the log together into lines, and searches the whole ones.

import ./lines
import ./log_index { Place }
import ./results { Line, Query, Results }

pub type Search {
  results: Results,
  bytes_passed: Size = 0,
  lines_passed: Size = 0,
  unfinished: List<u8> = [],
  is_whole: Bool = true,  // Whether nothing is missing from the unfinished line.
}

pub fn Search.new(take query: Query) -> Search { Search { results: Results.new(query) } }

pub fn Search.is_done(self) -> Bool { @lines_passed >= @results.query.covered }

pub fn Search.percent(self) -> Int {
  if @is_done() { 100 } else { @lines_passed * 100 / @results.query.covered }
}

// Takes the output from `start` on. Any between there and the last call's is missing.
pub fn Search.read(edit self, start: Place, bytes: [u8]) {
  require start.lines >= @lines_passed

  if start.bytes != @bytes_passed { @start_line(is_whole: start.starts_line) }
  @bytes_passed = start.bytes + bytes.size
  @lines_passed = start.lines

  var at = 0
  while at < bytes.size and not @is_done() {
    end = at + bytes[at..].find_or_end('\n')
    if @is_whole { @unfinished.extend(bytes[at..end]) }
    if end < bytes.size { @end_line() }
    at = end + 1
  }
}

fn Search.start_line(edit self, is_whole: Bool) {
  @unfinished.clear()
  @is_whole = is_whole
}

fn Search.end_line(edit self) {
  @lines_passed += 1
  if @is_whole {
    @results.consider(Line { number: @lines_passed, text: lines.plain_text(@unfinished) })
  }

  @start_line(is_whole: true)
}

pub fn Search.into_results(take self) -> Results { take @results }
