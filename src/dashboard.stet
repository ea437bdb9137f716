// The counters and the totals, as rows of the screen.

import extra/tui
import ./folding { Folder }
import ./screen { Row }
import ./templates

const plain = tui.Style {}
const faint = tui.Style { dim: true }
const accent = tui.Style { color: :cyan, bold: true }

// Measures each counter's lines a second. Both lists are in the order of the counters.
pub type Rates { measured_at: MonotonicTime, counts: List<Int> = [], per_second: List<Int> = [] }

pub fn Rates.new(now: MonotonicTime) -> Rates { Rates { measured_at: now } }

pub fn Rates.update(edit self, folder: Folder, now: MonotonicTime) {
  elapsed = now - @measured_at
  if elapsed < 1s { return }
  @counts.grow_to(folder.counters.size, 0)
  @per_second.clear()
  for at, counter in folder.counters {
    @per_second.push(((counter.count - @counts[at]) * 1000).ceil_div(elapsed.ms()))
    @counts[at] = counter.count
  }

  @measured_at = now
}

// Returns at most `height` rows. If the counters don't all fit, the active ones come before the
// quiet ones, and then the larger before the smaller. They're drawn in order, so they don't jump
// about.
pub fn counter_rows(folder: Folder, rates: Rates, height: Size, now: MonotonicTime) -> List<Row> {
  counters = folder.counters
  var chosen = List.filled_by(counters.size, at => at)
  chosen.sort_by(at => (is_quiet(counters[at], now), -counters[at].count))
  chosen.truncate(height)
  chosen.sort()
  chosen.map(
    at => counter_row(at, counters[at], rates.per_second.get(at), is_quiet(counters[at], now))
  )
}

// Every counter, for the scrollback.
pub fn counter_list(folder: Folder) -> List<Row> {
  List.filled_by(folder.counters.size, at => counter_row(at, folder.counters[at], none, false))
}

fn is_quiet(counter: folding.Counter, now: MonotonicTime) -> Bool {
  now - counter.last_active() > templates.quiet_time
}

fn counter_row(at: Size, counter: folding.Counter, rate: Int?, is_faint: Bool) -> Row {
  rate_text = if rate is some(lines) and lines > 0 { "{lines.with_commas()}/s" } else { "" }
  [
    tui.Run { text: "#{at + 1}".pad_start(3), style: if is_faint { faint } else { accent } },
    tui.Run { text: " {counter.count.with_commas().pad_start(10)}", style: plain },
    tui.Run { text: " {rate_text.pad_start(8)}  ", style: faint },
    tui.Run { text: counter.label(), style: if is_faint { faint } else { plain } },
  ]
}

pub fn totals(folder: Folder) -> Text {
  "{folder.received.with_commas()} received = {folder.shown.with_commas()} shown"
    + " + {folder.folded().with_commas()} folded"
}

// A bar across the screen. `counters_drawn` is how many of the counters have a row above it.
pub fn status_row(folder: Folder, counters_drawn: Size, columns: Size) -> Row {
  var parts: List<Text> = [totals(folder)]
  if not folder.followed.is_empty() { parts.push("following {folder.followed.join(" ")}") }
  hidden = folder.counters.size - counters_drawn
  if hidden > 0 { parts.push("{hidden} more in :counters") }
  parts.push(":help")
  bar(parts.join(" | "), columns, tui.Style { reverse: true })
}

pub fn bar(text: Str, columns: Size, style: tui.Style) -> Row {
  fitted = tui.truncate(" {text}", columns)
  screen.row(fitted + " ".repeat(max(columns - tui.display_width(fitted), 0)), style)
}
