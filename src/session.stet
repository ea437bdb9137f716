// All that the engineer sees, as one value. It uses no ports: relay.stet feeds it and draws it.

import colors
import extra/tui
import ./commands
import ./dashboard { Rates }
import ./folding { Folder }
import ./keyboard { SignalKey }
import ./lines { Piece, Splitter }
import ./screen { Footer, Screen, row }
import ./viewer { Viewer }

const max_counter_rows = 8
const prompt = "> "

// Linux silently cuts off a longer line that's typed at a terminal.
const max_typed_bytes = 4095
const end_of_input: u8 = 0x04

pub type Session {
  splitter: Splitter = Splitter.new(),
  folder: Folder = Folder.new(),
  rates: Rates,
  screen: Screen,
  editor: tui.Editor = tui.Editor.new([]),
  pub readonly unsent: List<u8> = [],  // What has been typed, and the service has yet to take.
  pub readonly is_quitting: Bool = false,
  viewer: Viewer? = none,
  alarm: Text? = none,
}
  // Only a typed command changes what's followed.
  claim every method except [press, submit] { @folder.followed == old @folder.followed }

pub fn Session.new(size: (Int, Int), palette: colors.ColorSupport, now: MonotonicTime) -> Session {
  Session { rates: Rates.new(now), screen: Screen.new(size, palette) }
}

pub fn Session.receive(edit self, output: [u8], now: MonotonicTime) {
  for piece in @splitter.push(output) { @receive_piece(piece, now) }
}

fn Session.receive_piece(edit self, piece: Piece, now: MonotonicTime) {
  @folder.receive(piece, now)
  for line in @folder.take_unprinted() { @screen.print(row(line.text, style_for(line.reason))) }
}

table style_for(reason: folding.Reason) -> tui.Style {
  :new_template => tui.Style { bold: true }
  :rare         => tui.Style {}
  :followed     => tui.Style { color: :yellow, bold: true }
}

pub fn Session.press(edit self, event: tui.Event, now: MonotonicTime) {
  match event {
    :key(:enter, _) | :key(:char('j'), :ctrl) => @submit(now)
    :key(:char('d'), :ctrl) if @editor.text().is_empty() => @unsent.push(end_of_input)
    :key(:char('l'), :ctrl) => @screen.resize((@screen.columns, @screen.rows))
    :key(:escape, _) => @viewer = none
    :key(:page_up, _) => @page_up()
    :key(:page_down, _) => @page_down()
    :key(:tab, :plain) => _ = @editor.handle_event(:paste("\t"))
    else => _ = @editor.handle_event(event)
  }
}

fn Session.submit(edit self, now: MonotonicTime) {
  // :follow follows its parcel, and a parcel is only dropped by an :unfollow of it, or of all.
  claim every commands.parse returned request {
    if request is :follow(parcel) { @folder.follows(parcel) }
  }

  claim every parcel: Text {
    if (old @folder).follows(parcel) and not @folder.follows(parcel) {
      any commands.parse returned :unfollow(named) {
        if named is some(name) { folding.is_same_parcel(name, parcel) }
      }
    }
  }

  if @editor.text().size > max_typed_bytes {
    return @note("a terminal takes only {max_typed_bytes.with_commas()} bytes in a line")
  }

  line = @editor.submit()
  @echo(line)
  request = commands.parse(line) catch mistake { return @note(mistake.advice) }
  match request {
    :send(text) => {
      @unsent.extend("{text}\r")
      @folder.expect_reply(now)
    }
    :open(number) => @open(number)
    :follow(parcel) => @folder.follow(parcel)
    :unfollow(some(parcel)) => if not @folder.unfollow(parcel) {
      @note("{parcel} isn't being followed")
    }
    :unfollow(none) => @folder.unfollow_all()
    :counters => {
      if @folder.counters.is_empty() { @note("nothing has been folded yet") }
      @list_counters()
    }
    :quit => @quit()
    :help => for help_line in commands.help() { @note(help_line) }
  }
}

pub fn Session.quit(edit self) {
  if not replace(edit @is_quitting, true) { @note("stopping the service") }
}

fn Session.open(edit self, number: Int) {
  if not (1 <= number <= @folder.counters.size) { return @note("there's no counter #{number}") }
  @viewer = Viewer.open(number, @folder.counters[number - 1], @screen.columns)
}

fn Session.viewer_height(self) -> Size { max(@screen.rows / 3, 1) }

fn Session.page_up(edit self) {
  height = @viewer_height()
  if edit @viewer is some(viewer) { viewer.page_up(height) }
}

// Going past the last line fetches the ones that have been folded since.
fn Session.page_down(edit self) {
  height = @viewer_height()
  if edit @viewer is some(viewer) and not viewer.page_down(height) { @open(viewer.number) }
}

fn Session.list_counters(edit self) {
  for counter in dashboard.counter_list(@folder) { @screen.print(counter) }
}

fn Session.echo(edit self, typed: Str) {
  @screen.print(row("{prompt}{typed}", tui.Style { color: :green }))
}

pub fn Session.mark_sent(edit self, size: Size) { @unsent.remove_range(0, size) }

// As at a terminal, a signal key drops what was typed ahead of it. If no signal could be sent, the
// service gets the key itself.
pub fn Session.press_signal_key(edit self, key: SignalKey, was_signaled: Bool, now: MonotonicTime) {
  @echo("{@editor.text()}{key.echo}")
  @editor = tui.Editor.new(@editor.history)
  if not @unsent.is_empty() {
    @note("dropped {@unsent.size.with_noun("byte", "bytes")} of unsent input")
  }

  @unsent = if was_signaled { [] } else { [key.byte] }
  @folder.expect_reply(now)
}

pub fn Session.has_room(self) -> Bool { @screen.has_room() }

pub fn Session.resize(edit self, size: (Int, Int)) {
  @screen.resize(size)
  if edit @viewer is some(viewer) { viewer.resize(size.0) }
}

// An alarm stays above the input line until it's set to none.
pub fn Session.set_alarm(edit self, take alarm: Text?) { @alarm = alarm }

// Returns what to write to the terminal.
pub fn Session.draw(edit self, now: MonotonicTime) -> Text {
  @rates.update(@folder, now)
  footer = @footer(now)
  @screen.draw(@splitter.unfinished_text(), footer)
}

fn Session.footer(edit self, now: MonotonicTime) -> Footer {
  var rows = dashboard.counter_rows(@folder, @rates, min(@screen.rows / 4, max_counter_rows), now)
  status = dashboard.status_row(@folder, rows.size, @screen.columns)
  height = @viewer_height()
  if edit @viewer is some(viewer) {
    rows.append(viewer.draw(@folder.counters[viewer.number - 1], height))
  }

  rows.push(status)
  if @alarm is some(alarm) {
    rows.push(dashboard.bar(alarm, @screen.columns, tui.Style { color: :red, reverse: true }))
  }

  (typed, (column, _)) = @editor.visible_rows(max(@screen.columns - prompt.size, 1), 1)
  rows.push(row(prompt, tui.Style { bold: true }) + typed.flat_map(runs => runs))
  Footer { rows, cursor_column: prompt.size + column }
}

// Returns the last thing to write, which leaves the counters and the totals in the scrollback.
pub fn Session.close(edit self, now: MonotonicTime) -> Text {
  if @splitter.finish() is some(last) { @receive_piece(last, now) }
  @list_counters()
  @note(dashboard.totals(@folder))
  @screen.close()
}

// Prints a line of the relay's own, which isn't counted.
pub fn Session.note(edit self, text: Str) {
  @screen.print(row("flood: {text}", tui.Style { color: :cyan }))
}
