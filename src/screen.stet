// Prints lines into the terminal's own scrollback, above a footer that stays on its last rows.

import colors
import extra/tui

pub type Row = List<tui.Run>

// The service is made to wait while this much is waiting to be printed, so that no line is dropped.
const max_waiting_rows = 2000
const max_waiting_bytes = 256 << 10

pub type Screen {
  pub readonly columns: Int,
  pub readonly rows: Int,
  display: tui.InPlace,
  height: Int,  // The rows below the last printed line, which are drawn again in each frame.
  was_resized: Bool = false,
  pub readonly waiting: List<Row> = [],
  waiting_bytes: Int = 0,
}
  // A row waits until it's drawn.
  claim every method except [draw, close, print_above] { (old @waiting).is_prefix_of(@waiting) }

// The rows at the foot of the terminal. The cursor is in the last one.
pub data Footer { rows: List<Row>, cursor_column: Int }

// `size` is (columns, rows).
pub fn Screen.new(size: (Int, Int), palette: colors.ColorSupport) -> Screen {
  // A paste arrives as keys, as it would at the service's own console.
  display = tui.InPlace.new(tui.Modes { paste: false, palette }, size)
  Screen { columns: size.0, rows: size.1, display, height: size.1 }
}

pub fn Screen.resize(edit self, size: (Int, Int)) {
  @height = min(@height + max(size.1 - @rows, 0), size.1)
  @was_resized = true
  (@columns, @rows) = size
  @display.resize(size)
}

// Has the next frame erase the footer and draw all of it again, in case another program has written
// over it. A resize does just that, even to the same size.
pub fn Screen.repaint(edit self) { @resize((@columns, @rows)) }

pub fn Screen.print(edit self, take row: Row) {
  claim @waiting == old @waiting + [row]

  @waiting_bytes += row.sum(run => run.text.size)
  @waiting.push(row)
}

pub fn Screen.has_room(self) -> Bool {
  @waiting.size < max_waiting_rows and @waiting_bytes < max_waiting_bytes
}

// Returns what to write to the terminal. The end of `unfinished` goes just below the printed lines.
pub fn Screen.draw(edit self, unfinished: Str, footer: Footer) -> Text {
  // The waiting rows are printed, each once and in order.
  claim @waiting.is_empty() and tui.InPlace.draw.calls.size == 1
  claim any tui.InPlace.draw(_, rows, _) returned text {
    rows == old @waiting and result.ends_with(text)
  }

  move = if replace(edit @was_resized, false) { @move_to_foot() } else { "" }
  prompt = last_rows(unfinished, @columns, max(@rows / 3, 1))

  // The frame gives up only the rows that printed lines take, or the footer would move up.
  @height = min(max(@height - @waiting.size, footer.rows.size + max(prompt.size, 1)), @rows)

  var frame = tui.Frame.new((@columns, @height))
  top = @height - footer.rows.size
  for at, row in prompt.last_items(max(top, 0)) { frame.put_row(0, at, row) }
  for at, row in footer.rows { frame.put_row(0, top + at, row) }
  frame.cursor = (footer.cursor_column, @height - 1)
  move + @print_above(frame)
}

// Only what could be in view is wrapped, at 4 bytes to a character, since each frame does this.
fn last_rows(text: Str, columns: Size, height: Size) -> List<Row> {
  copy tui.wrap(row(text.last_bytes(4 * columns * height)), columns).last_items(height)
}

// A terminal rewraps its rows when it's resized, which may leave the frame anywhere. This erases
// it, scrolls if there isn't room for it, and goes to where it has to begin to reach the last row.
fn Screen.move_to_foot(edit self) -> Text {
  @display.restore() + "\r\n".repeat(@height - 1) + "\x1b[{@rows - @height + 1}H"
}

// Returns what to write to print the last lines and take the footer away.
pub fn Screen.close(edit self) -> Text {
  claim @waiting.is_empty() and tui.InPlace.draw.calls.size == 1
  claim any tui.InPlace.draw(_, rows, _) returned text {
    rows == old @waiting and result.starts_with(text)
  }

  last_lines = @print_above(tui.Frame.new((@columns, 1)))
  last_lines + @display.restore()
}

fn Screen.print_above(edit self, frame: tui.Frame) -> Text {
  @waiting_bytes = 0
  printed = replace(edit @waiting, [])
  @display.draw(printed, frame)
}

pub fn row(text: Str, style: tui.Style = tui.Style {}) -> Row { [tui.Run { text, style }] }
