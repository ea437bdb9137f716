// All that the engineer sees, as one value. It uses no ports: relay.stet feeds it and draws it.

import colors
import extra/tui
import ./dashboard { Rates }
import ./folding { Folder }
import ./lines { Piece, Splitter }
import ./screen { Footer, Screen, row }

const max_counter_rows = 8

pub type Session {
  splitter: Splitter = Splitter.new(),
  folder: Folder = Folder.new(),
  rates: Rates,
  screen: Screen,
  alarm: Text? = none,
}

pub fn Session.new(size: (Int, Int), palette: colors.ColorSupport, now: MonotonicTime) -> Session {
  Session { rates: Rates.new(now), screen: Screen.new(size, palette) }
}

pub fn Session.receive(edit self, output: [u8], now: MonotonicTime) {
  for piece in @splitter.push(output) { @receive_piece(piece, now) }
}

fn Session.receive_piece(edit self, piece: Piece, now: MonotonicTime) {
  @folder.receive(piece, now)
  for line in @folder.take_unprinted() { @screen.print(row(line.text, style_for(line.reason))) }
}

table style_for(reason: folding.Reason) -> tui.Style {
  :new_template => tui.Style { bold: true }
  :rare         => tui.Style {}
  :followed     => tui.Style { color: :yellow, bold: true }
}

pub fn Session.has_room(self) -> Bool { @screen.has_room() }
pub fn Session.resize(edit self, size: (Int, Int)) { @screen.resize(size) }

// An alarm stays above the input line until it's set to none.
pub fn Session.set_alarm(edit self, take alarm: Text?) { @alarm = alarm }

// Returns what to write to the terminal.
pub fn Session.draw(edit self, now: MonotonicTime) -> Text {
  @rates.update(@folder, now)
  footer = @footer(now)
  @screen.draw(@splitter.unfinished_text(), footer)
}

fn Session.footer(self, now: MonotonicTime) -> Footer {
  var rows = dashboard.counter_rows(@folder, @rates, min(@screen.rows / 4, max_counter_rows), now)
  rows.push(dashboard.status_row(@folder, rows.size, @screen.columns))
  if @alarm is some(alarm) {
    rows.push(dashboard.bar(alarm, @screen.columns, tui.Style { color: :red, reverse: true }))
  }

  rows.push(row("> "))
  Footer { rows, cursor_column: 2 }
}

// Returns the last thing to write, which leaves the counters and the totals in the scrollback.
pub fn Session.close(edit self, now: MonotonicTime) -> Text {
  if @splitter.finish() is some(last) { @receive_piece(last, now) }
  for counter in dashboard.counter_list(@folder) { @screen.print(counter) }
  @note(dashboard.totals(@folder))
  @screen.close()
}

// Prints a line of the relay's own, which isn't counted.
pub fn Session.note(edit self, text: Str) {
  @screen.print(row("flood: {text}", tui.Style { color: :cyan }))
}
