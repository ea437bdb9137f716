// An open counter or search. It holds a copy of the lines, which stays still to be read while the
// flood goes on.

import extra/tui
import ./dashboard
import ./folding { Counter }
import ./results { Query, Results }
import ./screen { Row }

pub type Subject =
  | counter(number: Int, count: Int)  // It had this count when it was opened.
  | search(query: Query, percent: Int)
  | results(title: Text)

// Lines are wrapped only as they come into view. Wrapping them all at once would keep Ctrl-C
// waiting.
pub type Viewer {
  pub readonly subject: Subject,
  lines: List<Text>,
  columns: Size,
  wrapped: Size = 0,     // How many of the last lines have been wrapped.
  rows: List<Row> = [],  // Those lines' rows.
  rows_below: Int = 0,   // How far it has been scrolled back.
}

pub fn Viewer.open(number: Int, counter: Counter, columns: Size) -> Viewer {
  Viewer {
    subject: :counter(number, counter.count),
    lines: counter.latest.map(line => line),
    columns,
  }
}

pub fn Viewer.of_search(take query: Query, percent: Int, columns: Size) -> Viewer {
  Viewer { subject: :search(query, percent), lines: [], columns }
}

pub fn Viewer.of_results(take found: Results, columns: Size) -> Viewer {
  Viewer { subject: :results(found.title()), lines: found.into_list(), columns }
}

pub fn Viewer.resize(edit self, columns: Size) {
  @columns = columns
  @wrapped = 0
  @rows.clear()
  @rows_below = 0
}

// Wraps earlier lines until there are this many rows, or none is left.
fn Viewer.wrap_back(edit self, row_count: Int) {
  while @rows.size < row_count and @wrapped < @lines.size {
    @wrapped += 1
    var rows = tui.wrap(screen.row(@lines[@lines.size - @wrapped]), @columns)
    rows.append(replace(edit @rows, []))
    @rows = rows
  }
}

pub fn Viewer.page_up(edit self, height: Size) {
  @wrap_back(@rows_below + 2 * height)
  @rows_below = min(@rows_below + height, max(@rows.size - height, 0))
}

// Returns false if the last line was already in view.
pub fn Viewer.page_down(edit self, height: Size) -> Bool {
  replace(edit @rows_below, max(@rows_below - height, 0)) > 0
}

// Returns a title, and at most `height` rows below it. `counters` are as they are now.
pub fn Viewer.draw(edit self, counters: [Counter], height: Size) -> List<Row> {
  @wrap_back(@rows_below + height)
  title = @title(counters)
  page = @rows[..@rows.size - @rows_below].last_items(height)
  var drawn: List<Row> = [dashboard.bar(title, @columns, tui.Style { color: :cyan, reverse: true })]
  drawn.extend(page)
  drawn
}

const paging_keys = "PgUp older, PgDn newer, Esc closes"

fn Viewer.title(self, counters: [Counter]) -> Text {
  match @subject {
    :counter(number, count) => "#{number}: last {@lines.size} of {count.with_commas()}"
      + ", {(counters[number - 1].count - count).with_commas()} since | {paging_keys}"
    :search(query, percent) => "searching {percent}%: {query.words.join(" ")} | Esc abandons"
    :results(title) => "{title} | {paging_keys}"
  }
}
