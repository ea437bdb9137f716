// An open counter. It holds a copy of the counter's latest lines, which stays still to be read
// while the flood goes on.

import extra/tui
import ./dashboard
import ./folding { Counter }
import ./screen { Row }

pub type Viewer {
  pub readonly number: Int,
  count: Int,  // The counter's count when it was opened.
  lines: List<Text>,
  rows: List<Row>,
  rows_below: Int = 0,  // How far it has been scrolled back.
}

pub fn Viewer.open(number: Int, counter: Counter, columns: Size) -> Viewer {
  lines = counter.latest.map(line => line)
  Viewer { number, count: counter.count, lines, rows: wrap(lines, columns) }
}

pub fn Viewer.resize(edit self, columns: Size) {
  @rows = wrap(@lines, columns)
  @rows_below = 0
}

fn wrap(lines: [Text], columns: Size) -> List<Row> {
  lines.flat_map(line => tui.wrap(screen.row(line), columns))
}

pub fn Viewer.page_up(edit self, height: Size) {
  @rows_below = min(@rows_below + height, max(@rows.size - height, 0))
}

// Returns false if the last line was already in view.
pub fn Viewer.page_down(edit self, height: Size) -> Bool {
  replace(edit @rows_below, max(@rows_below - height, 0)) > 0
}

// Returns a title, and at most `height` rows below it. `counter` is the counter as it is now.
pub fn Viewer.draw(self, counter: Counter, columns: Size, height: Size) -> List<Row> {
  title = "#{@number}: last {@lines.size} of {@count.with_commas()}"
    + ", {(counter.count - @count).with_commas()} since | PgUp older, PgDn newer, Esc closes"
  page = @rows[..@rows.size - @rows_below].last_items(height)
  var drawn: List<Row> = [dashboard.bar(title, columns, tui.Style { color: :cyan, reverse: true })]
  drawn.extend(page)
  drawn
}
