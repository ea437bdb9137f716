// All that the engineer sees and has typed, as one value. It uses no ports: relay.stet feeds it and
// draws it.

part session/submitting

import colors
import extra/tui
import ./commands { Request }
import ./dashboard { Rates }
import ./folding { Folder }
import ./input_queue { InputQueue, terminal_input_size }
import ./keyboard { SignalKey }
import ./lines { Piece, Splitter }
import ./results { Query, Results }
import ./screen { Footer, Screen, row }
import ./viewer { Viewer }

const max_counter_rows = 8
const prompt = "> "

pub type Session {
  splitter: Splitter = Splitter.new(),
  folder: Folder = Folder.new(),
  rates: Rates,
  screen: Screen,
  editor: tui.Editor = tui.Editor.new([]),
  pub readonly input: InputQueue = InputQueue.new(),
  pub readonly is_quitting: Bool = false,
  viewer: Viewer? = none,
  latest_search: Int = 0,  // Searches are numbered, so that an abandoned one's reports are ignored.
  alarm: Text? = none,
}
  // Each line of the output has reached the folder once, in order, and has been counted.
  claim @folder.pieces == @splitter.pieces
  claim has_true_totals(@folder)

  // Only drawing takes a line out of the screen's queue.
  claim every method except [draw, close] { (old @screen.waiting).is_prefix_of(@screen.waiting) }

  // Nothing else is taken for the service's output.
  claim every method except [receive, close] { @splitter.output == old @splitter.output }

  // Only a typed command changes what's followed or muted.
  claim every method except [press, submit] { @folder.followed == old @folder.followed }
  claim every method except [press, submit] { folding.has_same_mutes(old @folder, @folder) }

  // Only sending it changes the rest of a line that the service has part of.
  claim every method except [mark_sent] { @input.owed() == (old @input).owed() }

pub fn Session.new(size: (Int, Int), palette: colors.ColorSupport, now: MonotonicTime) -> Session {
  Session { rates: Rates.new(now), screen: Screen.new(size, palette) }
}

pub fn Session.receive(edit self, output: [u8], now: MonotonicTime) {
  claim @splitter.output == old @splitter.output + output

  // The screen gets just the lines that weren't folded, each once and in order.
  claim texts_of(@screen.waiting) == texts_due(old self, @folder)

  // What has been typed is left alone.
  claim identical(@editor, old @editor) and @input.unsent == old @input.unsent

  pieces = @splitter.push(output)
  for at, piece in pieces {
    invariant @folder.pieces == old @folder.pieces + pieces[..at]
    invariant (old @folder.unfolded).is_prefix_of(@folder.unfolded)
    invariant folding.has_same_mutes(old @folder, @folder)
    invariant texts_of(@screen.waiting) == texts_due(old self, @folder)

    fold_or_print(piece, edit @folder, edit @screen, now)
  }
}

spec fn has_true_totals(folder: Folder) -> Bool {
  folder.received == lines.lines_started(folder.pieces)
    and folder.shown == lines.lines_started(folder.unfolded)
}

// What was already waiting to be printed, and then what the folder has left unfolded since.
spec fn texts_due(before: Session, folder: Folder) -> [[Text]] {
  since = folder.unfolded[min(before.folder.unfolded.size, folder.unfolded.size)..]
  texts_of(before.screen.waiting) + since.map(piece => [piece.content()])
}

spec fn texts_of(rows: [screen.Row]) -> [[Text]] { rows.map(runs => runs.map(run => run.text)) }

fn fold_or_print(piece: Piece, edit folder: Folder, edit screen: Screen, now: MonotonicTime) {
  proved require has_true_totals(folder)
  claim has_true_totals(folder)
  claim folder.pieces == old folder.pieces + [piece] and folder.followed == old folder.followed
  claim folding.has_same_mutes(old folder, folder)
  claim (old screen.waiting).is_prefix_of(screen.waiting)
  claim (folder.unfolded == old folder.unfolded and screen.waiting == old screen.waiting)
    or (folder.unfolded == old folder.unfolded + [piece]
      and texts_of(screen.waiting) == texts_of(old screen.waiting) + [[piece.content()]])

  if folder.receive(piece, now) is some(line) {
    screen.print(row(line.text, style_for(line.reason)))
  }
}

table style_for(reason: folding.Reason) -> tui.Style {
  :new_template => tui.Style { bold: true }
  :rare         => tui.Style {}
  :followed     => tui.Style { color: :yellow, bold: true }
}

// The claims about commands are here and not on `submit`, so that they cover every key, and all
// that it does.
pub fn Session.press(edit self, event: tui.Event, now: MonotonicTime) {
  claim every commands.parse returned request { was_carried_out(request, old self, self) }

  // Nothing but the command for it unfollows a parcel, or mutes or unmutes a word.
  claim every parcel: Text {
    if (old @folder).follows(parcel) and not @folder.follows(parcel) {
      any commands.parse returned request { unfollows(request, parcel) }
    }
  }

  claim every word: Text {
    if @folder.is_muted(word) != (old @folder).is_muted(word) {
      any commands.parse returned request { mutes_or_unmutes(request, word) }
    }
  }

  match event {
    :key(:enter, _) | :key(:char('j'), :ctrl) => @submit(now)
    :key(:char('d'), :ctrl) if @editor.text().is_empty() => @input.add_end_of_input()
    :key(:char('l'), :ctrl) => @screen.repaint()
    :key(:escape, _) => @viewer = none
    :key(:page_up, _) => @page_up()
    :key(:page_down, _) => @page_down()
    :key(:tab, :plain) => _ = @editor.handle_event(:paste("\t"))
    else => _ = @editor.handle_event(event)
  }
}

pub fn Session.quit(edit self) {
  if not replace(edit @is_quitting, true) { @note("stopping the service") }
}

fn Session.open(edit self, number: Int) {
  if not (1 <= number <= @folder.counters.size) { return @note("there's no counter #{number}") }
  @viewer = Viewer.open(number, @folder.counters[number - 1], @screen.columns)
}

fn Session.search(edit self, take words: List<Text>) {
  // A long line is counted with its first part, but isn't covered until it ends.
  covered = @folder.received - Int(@splitter.is_in_long_line)
  @latest_search += 1
  @viewer = Viewer.of_search(Query { words, covered }, 0, @screen.columns)
}

// Returns the search whose results are awaited, and its number.
pub fn Session.wanted_search(self) -> (Int, Query)? {
  :search(query, _) = (try @viewer).subject else return none
  (@latest_search, query)
}

pub fn Session.wants_search(self, number: Int) -> Bool {
  number == @latest_search and @viewer?.subject is some(:search(_, _))
}

pub fn Session.show_progress(edit self, number: Int, percent: Int) {
  claim identical(self, Session { ..old self, viewer: @viewer })
  claim if not (old self).wants_search(number) { identical(self, old self) }

  if @wanted_search() is some((wanted, query)) and wanted == number {
    @viewer = Viewer.of_search(query, percent, @screen.columns)
  }
}

pub fn Session.show_results(edit self, number: Int, take found: Results) {
  claim identical(self, Session { ..old self, viewer: @viewer })
  claim if not (old self).wants_search(number) { identical(self, old self) }

  if @wants_search(number) { @viewer = Viewer.of_results(found, @screen.columns) }
}

fn Session.viewer_height(self) -> Size { max(@screen.rows / 3, 1) }

fn Session.page_up(edit self) {
  height = @viewer_height()
  if edit @viewer is some(viewer) { viewer.page_up(height) }
}

// Going past a counter's last line fetches the ones that have been folded since.
fn Session.page_down(edit self) {
  height = @viewer_height()
  if edit @viewer is some(viewer)
      and not viewer.page_down(height)
      and viewer.subject is :counter(number, _) {
    @open(number)
  }
}

fn Session.list_counters(edit self) {
  claim identical(@folder, old @folder)

  for counter in dashboard.counter_list(@folder) { @screen.print(counter) }
}

fn Session.echo(edit self, typed: Str) {
  @screen.print(row("{prompt}{typed}", tui.Style { color: :green }))
}

pub fn Session.mark_sent(edit self, size: Size) {
  claim @input.sent + @input.unsent == old @input.sent + old @input.unsent

  @input.mark_sent(size)
}

// `was_signaled` is false if the service has to be sent the key itself.
pub fn Session.press_signal_key(edit self, key: SignalKey, was_signaled: Bool, now: MonotonicTime) {
  claim input_queue.puts_signal_keys_first(old @input, @input, key, was_signaled)

  @echo("{@editor.text()}{key.echo}")
  @editor = tui.Editor.new(@editor.history)
  dropped = @input.press_signal_key(key, was_signaled)
  if dropped > 0 {
    @note("dropped {dropped.with_noun("byte", "bytes")} of unsent input")
  }

  @folder.expect_reply(now)
}

pub fn Session.has_room(self) -> Bool { @screen.has_room() }

pub fn Session.resize(edit self, size: (Int, Int)) {
  @screen.resize(size)
  if edit @viewer is some(viewer) { viewer.resize(size.0) }
}

// An alarm stays above the input line until it's set to none.
pub fn Session.set_alarm(edit self, take alarm: Text?) { @alarm = alarm }

// Returns what to write to the terminal.
pub fn Session.draw(edit self, now: MonotonicTime) -> Text {
  claim @screen.waiting.is_empty()
  claim any tui.InPlace.draw(_, rows, _) returned text {
    rows == old @screen.waiting and result.ends_with(text)
  }

  @rates.update(@folder, now)
  footer = @footer(now)
  @screen.draw(@splitter.unfinished_text(), footer)
}

fn Session.footer(edit self, now: MonotonicTime) -> Footer {
  var rows = dashboard.counter_rows(@folder, @rates, min(@screen.rows / 4, max_counter_rows), now)
  status = dashboard.status_row(@folder, rows.size, @screen.columns)
  height = @viewer_height()
  if edit @viewer is some(viewer) { rows.append(viewer.draw(@folder.counters, height)) }

  rows.push(status)
  if @alarm is some(alarm) {
    rows.push(dashboard.bar(alarm, @screen.columns, tui.Style { color: :red, reverse: true }))
  }

  (typed, (column, _)) = @editor.visible_rows(max(@screen.columns - prompt.size, 1), 1)
  rows.push(row(prompt, tui.Style { bold: true }) + typed.flat_map(runs => runs))
  Footer { rows, cursor_column: prompt.size + column }
}

// Returns the last thing to write, which leaves the counters and the totals in the scrollback.
pub fn Session.close(edit self, now: MonotonicTime) -> Text {
  // The closing totals account for every line of the output, even one that has no line feed.
  claim @folder.received == lines.line_count(old @splitter.output)
  claim any tui.InPlace.draw(_, rows, _) returned text {
    texts_due(old self, @folder).is_prefix_of(texts_of(rows)) and result.starts_with(text)
  }

  if @splitter.finish() is some(last) { fold_or_print(last, edit @folder, edit @screen, now) }
  @list_counters()
  @note(dashboard.totals(@folder))
  @screen.close()
}

// Prints a line of the relay's own, which isn't counted.
pub fn Session.note(edit self, text: Str) {
  @screen.print(row("flood: {text}", tui.Style { color: :cyan }))
}
