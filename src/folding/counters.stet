// A counter holds the count and the latest of the lines that a template or a muted word has folded.

part of folding

// How many of its latest lines a counter keeps. The log has all of them.
pub const lines_kept = 200

pub type Counter {
  source: Source,
  pub readonly count: Int = 0,
  pub readonly latest: Deque<Text> = Deque(),
}
  claim @latest.size == min(@count, lines_kept)

// What brings lines to a counter. The box keeps counters small, since each line visits them all.
type Source = template(Template) | mute(Box<Mute>)

fn Counter.add(edit self, line: Str, now: MonotonicTime) {
  @count += 1
  if edit @source is :mute(mute) { mute.last_active = now }
  if @latest.size == lines_kept { _ = @latest.pop_front() }
  @latest.push_back(line)
}

pub fn Counter.label(self) -> Text {
  match @source {
    :template(template) => template.label()
    :mute(mute) => mute.label()
  }
}

pub fn Counter.last_active(self) -> MonotonicTime {
  match @source {
    :template(template) => template.last_seen
    :mute(mute) => mute.last_active
  }
}

// The counter at `at` has counted the line and kept it, and no other has.
spec fn is_only_taker(before: Folder, after: Folder, line: Str, at: Int) -> Bool {
  after.count_at(at) == before.count_at(at) + 1
    and after.latest_at(at) == before.latest_at(at).last_items(199) + [line]
    and (every other in 0..after.counters.size {
      other == at or has_same_lines(before, after, other)
    })
}

// The totals are the same, each counter has its number and its lines, and any new one is empty.
pub spec fn has_same_past(before: Folder, after: Folder) -> Bool {
  after.received == before.received
    and after.shown == before.shown
    and after.counters.size >= before.counters.size
    and (every at in 0..after.counters.size { has_same_lines(before, after, at) })
}

spec fn has_same_lines(before: Folder, after: Folder, at: Int) -> Bool {
  after.count_at(at) == before.count_at(at) and after.latest_at(at) == before.latest_at(at)
}

// A counter that doesn't exist yet has no lines.
spec fn Folder.count_at(self, at: Int) -> Int { @counters.get(at)?.count else 0 }

spec fn Folder.latest_at(self, at: Int) -> [Text] {
  if @counters.get(at) is some(counter) { counter.latest.items() } else { [] }
}
