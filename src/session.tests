import extra/tui
import ./keyboard { Keyboard }

const start = MonotonicTime.distant_past()

// A session, and the terminal that it draws on.
type Desk { session: Session, pane: tui.Pane, now: MonotonicTime = start }

fn Desk.new(columns: tui.Dimension = 60, rows: tui.Dimension = 16) -> Desk {
  Desk {
    session: Session.new((columns, rows), :plain, start),
    pane: tui.Pane.new(columns, rows, 5000),
  }
}

fn Desk.type_keys(edit self, keys: Str) {
  var keyboard = Keyboard.new()
  typed = keyboard.push(keys)
  for input in typed + keyboard.flush() {
    match input {
      :event(event) => @session.press(event, @now)
      :signal(key) => @session.press_signal_key(key, true, @now)
    }
  }
}

fn Desk.flood(edit self, from: Int, to: Int) {
  for parcel in from..to { @session.receive("scan PK{parcel} at York\n", @now) }
}

fn Desk.look(edit self) -> Text {
  _ = @pane.push(@session.draw(@now))
  @pane.frame(0).text()
}

test "a half-typed command outlasts a flood, and whatever else is printed" (noise: List<u8>) {
  var desk = Desk.new()
  desk.type_keys("stats\x1b[Du")
  desk.flood(1000, 1100)
  desk.session.receive(concat(["\x1b[2J\x1b[H\x1b[?1049h", noise, "\n", noise]), desk.now)
  expect desk.look().lines().get(15) == "> status"
  expect desk.pane.frame(0).cursor == (7, 15)
  expect desk.session.input.unsent.is_empty()
}

test "the end of a long prompt is on the screen" {
  var desk = Desk.new()
  progress = List.filled_by(101, n => "\rreindexing {n}%").join("")
  warning = "This will remove every parcel that hasn't been scanned this year."
  desk.session.receive("{each(warning + "", progress)} Proceed? ", desk.now)
  expect desk.look().contains("Proceed?")
}

test "the service can't reach the terminal with an 8-bit control character" {
  var desk = Desk.new()
  desk.session.receive("a\u{9b}2J\u{85}\u{90}\n".repeat(4) + "b\u{9b}2J", desk.now)
  desk.type_keys(":open 1\r")
  written = desk.session.draw(desk.now)
  expect written.contains("last 1 of 1")
  for c in written.chars { expect not (0x80 <= Int(c) <= 0x9f) }
}

test "Enter sends the line, Up brings it back, and Ctrl-D ends the input" {
  var desk = Desk.new()
  desk.type_keys("a\tb\r\x1b[A\x04!\n\x04")
  expect desk.session.input.unsent == "a\tb\ra\tb!\r\x04".bytes
  expect desk.look().starts_with("> a     b\n> a     b!\n")
}

test "Ctrl-C drops what was typed ahead, and is sent itself if it wasn't a signal" {
  var desk = Desk.new()
  desk.type_keys("one\rtwo\x03")
  expect desk.session.input.unsent.is_empty()
  expect desk.look().starts_with("> one\n> two^C\nflood: dropped 4 bytes of unsent input\n")

  desk.session.press_signal_key(:interrupt, false, desk.now)
  expect desk.session.input.unsent == [3]
}

test "Ctrl-C doesn't cut a line that the service has part of" {
  var desk = Desk.new()
  desk.type_keys("cancel parcel PK100000\rcancel parcel PK100001\r")
  desk.session.mark_sent("cancel parcel PK100".size)
  desk.type_keys("\x03status\r")
  expect desk.session.input.unsent == "000\rstatus\r".bytes
  expect desk.look().contains("dropped 23 bytes")
}

const signal_keys = ascii_set("\x03\x1c")

type Exchange = line(width: u8) | end_of_input | signal(SignalKey, was_signaled: Bool) | read(u8)

test "each line arrives whole and in order, or else is counted as dropped" (
  exchanges: List<Exchange>,
) {
  var desk = Desk.new(rows: 80), typed = List<Text>(), got = List<u8>()
  for at, exchange in exchanges.first_items(30) {
    match exchange {
      :line(width) => {
        typed.push("{at}{"x".repeat(Int(width) % 8)}.\r")
        desk.type_keys(typed[typed.size - 1])
      }
      :end_of_input => {
        typed.push("\x04")
        desk.type_keys("\x04")
      }
      :signal(key, was_signaled) => desk.session.press_signal_key(key, was_signaled, desk.now)
      :read(size) => {
        taken = copy desk.session.input.unsent.first_items(Int(size) % 16)
        got.extend(taken)
        desk.session.mark_sent(taken.size)
      }
    }
  }

  // Signal keys may come between the lines, but not inside one.
  var rest = concat([got, desk.session.input.unsent]).utf8_lossy(), missing = 0
  for entry in typed {
    rest = rest[rest.skip(0, signal_keys)..]
    if rest.starts_with(entry) { rest = rest[entry.size..] } else { missing += entry.size }
  }

  expect rest.trim_chars(signal_keys).is_empty()
  notes = desk.look().split_text("dropped ").list()[1..].map(note => note.cut(' ').0.to_int())
  expect notes.sum(size => size else panic("a note gives a number")) == missing
}

test "a service that reads signal keys for itself gets both of two quick ones" {
  var desk = Desk.new()
  second = each(SignalKey.all)
  desk.session.press_signal_key(:interrupt, false, desk.now)
  desk.session.press_signal_key(second, false, desk.now)
  expect desk.session.input.unsent == [3, second.byte]
  expect not desk.look().contains("dropped")
}

test "Enter and Ctrl-C each give the service a second to reply in full" {
  var desk = Desk.new()
  desk.type_keys(each("vans\r", "\x03"))
  desk.flood(0, 30)
  expect desk.look().contains("30 received = 30 shown + 0 folded")
  desk.now += 1s
  desk.flood(30, 60)
  expect desk.look().contains("60 received = 39 shown + 21 folded")
}

test "a line that the terminal would cut short isn't sent" {
  var desk = Desk.new()
  desk.type_keys("x".repeat(4096) + "\r")
  expect desk.session.input.unsent.is_empty() and desk.look().contains("only 4,095 bytes")
  desk.type_keys("\x7f\r")
  expect desk.session.input.unsent.size == 4096
}

test "a followed parcel's lines are shown, even with colors in its number" {
  var desk = Desk.new(columns: 80)
  desk.flood(1000, 1100)
  desk.type_keys(":follow pk1150\r")
  desk.flood(1100, 1200)
  desk.session.receive("scan \x1b[1mPK\x1b[0m1150 at York\n", desk.now)
  expect desk.look().contains("> :follow pk1150\nscan PK1150 at York\nscan PK1150 at York\n")
  expect desk.look().contains("201 received = 11 shown + 190 folded | following pk1150")

  desk.type_keys(each(":unfollow PK1150\r", ":unfollow\r"))
  desk.flood(1100, 1200)
  expect desk.look().contains("301 received = 11 shown + 290 folded | :help")
  expect desk.session.input.unsent.is_empty()
}

test "the relay answers its own commands, and the service gets none of them" {
  var desk = Desk.new(rows: 24)
  desk.flood(1000, 1100)
  (keys, answer) = each(
    (":counters\r", "> :counters\n #1         91           scan * at York\n"),
    (":help\r", "flood: :follow PARCEL"),
    (":help\r", "flood: :search WORD..."),
    (":help\r", "flood: :mute WORD"),
    (":help\r", "flood: :unmute WORD"),
    (":s\r", "flood: usage: :search WORD...\n"),
    (":s PK1  York\r", "\n searching 0%: PK1 York |"),
    (":unfollow PK1\r", "flood: PK1 isn't being followed"),
    (":fallow PK1\r", "flood: there's no command :fallow"),
  )
  desk.type_keys(keys)
  expect desk.look().contains(answer) and desk.session.input.unsent.is_empty()
}

test "an open counter holds still, pages back, catches up and closes" {
  var desk = Desk.new()
  desk.flood(1000, 1500)
  desk.type_keys(":open 1\r")
  desk.flood(1500, 1600)
  expect desk.look().contains("#1: last 200 of 491, 100 since")
  expect desk.look().contains("scan PK1499 at York\n 600 received = 9 shown + 591 folded")

  desk.type_keys("\x1b[5~")
  expect desk.look().contains("scan PK1494 at York\n 600 received")
  desk.type_keys("\x1b[5~".repeat(100))
  expect desk.look().contains("\nscan PK1300 at York\n")
  desk.type_keys("\x1b[6~".repeat(40))
  expect desk.look().contains("scan PK1599 at York\n 600 received")

  desk.type_keys("\x1b")
  expect not desk.look().contains("PK1599") and desk.look().lines().get(15) == ">"
}

test "an open counter wraps its lines, so that all of each can be read" {
  var desk = Desk.new()
  desk.session.receive("{"word ".repeat(30)}end\n".repeat(4), desk.now)
  desk.type_keys(":o 1\r")
  expect desk.look().contains("word end\n 4 received")
}

fn Desk.search(edit self, keys: Str) -> (Int, Query) {
  @type_keys(keys)
  @session.wanted_search() else panic("those keys start a search")
}

// What the search finds if the lines are those of `flood(1, …)`.
fn results_for(query: Query) -> Results {
  var found = Results.new(query)
  for number in 1..=query.covered {
    found.consider(results.Line { number, text: "scan PK{number} at York" })
  }

  found
}

test "results take a counter's place, hold still, page to their ends and close" {
  var desk = Desk.new()
  desk.flood(1, 21)
  (number, query) = desk.search(":open 1\r:s york\r")
  desk.flood(21, 31)
  desk.session.show_progress(number, 40)
  expect desk.look().contains("\n searching 40%: york | Esc abandons\n 30 received")

  desk.session.show_results(number, results_for(query))
  desk.flood(31, 41)
  last_page = desk.look()
  expect last_page.contains("\n 20 of 20 found: york |") and not last_page.contains("#1: last")
  expect last_page.contains("\n20: scan PK20 at York\n 40 received = 9 shown + 31 folded")

  desk.type_keys("\x1b[5~".repeat(9))
  expect desk.look().contains("\n1: scan PK1 at York\n")
  desk.type_keys("\x1b[6~".repeat(9))
  expect desk.look() == last_page and desk.session.wanted_search() is none
  desk.type_keys("\x1b")
  expect not desk.look().contains("found")
}

test "an abandoned search is never heard of again" {
  var desk = Desk.new()
  desk.flood(1, 21)
  (number, query) = desk.search(":s york\r")
  desk.type_keys(":s\r:open 9\r\x1b[5~\x1b[6~status\r\x03")
  expect desk.session.wants_search(number)

  desk.type_keys(each("\x1b", ":open 1\r", ":s york\r"))
  before = desk.look()
  desk.session.show_progress(number, 40)
  desk.session.show_results(number, results_for(query))
  expect desk.look() == before and not desk.session.wants_search(number)
}

test "a search doesn't cover an unfinished line, however long" {
  var desk = Desk.new()
  desk.session.receive("one\n" + "x".repeat(each(1, 70_000)), desk.now)
  expect desk.search(":s x\r").1.covered == 1
  desk.session.receive("\n", desk.now)
  expect desk.search(":s x\r").1.covered == 2
}

test ":follow searches up to just where it starts to show lines, and goes on once that's closed" {
  var desk = Desk.new(columns: 80)
  desk.flood(1, 21)
  desk.type_keys(each("", ":follow pk21\r\x1b"))
  line = "scan PK21 at York\n"
  cut = each(0..line.size + 1)
  desk.session.receive(line[..cut], desk.now)
  (_, query) = desk.search(":follow PK21\r")
  desk.type_keys("\x1b")
  desk.session.receive(line[cut..], desk.now)

  is_shown_after = desk.look().contains("> :follow PK21\n{line}")
  expect query == Query { words: ["PK21"], covered: if is_shown_after { 20 } else { 21 } }
  expect is_shown_after == (cut < line.size)
}

fn Desk.warn(edit self, n: Int) {
  @session.receive("WARN label printer {n} is low on paper\n", @now)
}

test "a line with several muted words goes to the first of their counters" {
  var desk = Desk.new()
  desk.warn(1)
  desk.type_keys(":m PAPER\r:m printer\r:m paper\r")
  desk.warn(2)
  desk.session.receive("WARN label printer 3 is low on ink\n".repeat(2), desk.now)
  desk.type_keys(":counters\r")
  expect desk.look().contains(
    "> :counters\n #1          1           muted: PAPER\n #2          2           muted: printer\n\n"
  )
}

test "an unmuted word keeps its counter, and muting it again resumes that" {
  var desk = Desk.new()
  desk.warn(1)
  desk.type_keys(":m printer\r")
  for _ in 0..5 { desk.warn(1) }
  desk.type_keys(":unmute PRINTER\r")
  expect desk.look().contains("\n #1          5           unmuted: printer\n")

  desk.warn(1)
  desk.type_keys(":m Printer\r")
  desk.warn(1)
  expect desk.look().contains("PRINTER\nWARN label printer 1 is low on paper\n> :m Printer\n\n")
  expect desk.look()
    .contains("\n\n #1          6           muted: printer\n 8 received = 2 shown + 6 folded")
  expect desk.session.input.unsent.is_empty()
}

test "a muted word matches as in a search, and doesn't hide a long line" {
  var desk = Desk.new()
  desk.warn(1)
  desk.type_keys(":m printer\r")
  desk.session.receive("WARN label prin\x1b[1mter 2 is low on paper\n", desk.now)
  desk.session.receive("WARN label\x1b]0;printer\x07 maker 2 is low on paper\n", desk.now)
  expect desk.look().contains("> :m printer\nWARN label maker 2 is low on paper\n\n")

  desk.session.receive("printer {"x".repeat(70_000)}\n", desk.now)
  expect desk.look().contains("muted: printer\n 4 received = 3 shown + 1 folded")
  expect desk.close().count("x") == 70_000
}

test "a muted flood shows just its first line, and the parcels that are still followed" {
  var desk = Desk.new(columns: 80)
  desk.type_keys(":f PK150\r:f PK160\r:f PK170\r:u pk160\r:m york\r")
  desk.flood(100, 200)
  expect desk.look()
    .contains("> :m york\nscan PK100 at York\nscan PK150 at York\nscan PK170 at York\n\n")
  expect desk.look().contains("\n 100 received = 3 shown + 97 folded")
  expect desk.session.folder.counters.map(counter => (counter.label(), counter.count))
    == [("muted: york", 97)]
}

test "a refused :mute or :unmute says why, and makes no counter" {
  var desk = Desk.new()
  (keys, answer) = each(
    (":mute\r", "usage: :mute WORD"),
    (":mute low paper\r", "usage: :mute WORD"),
    (":unmute\r", "usage: :unmute WORD"),
    (":unmute low paper\r", "usage: :unmute WORD"),
    (":unmute ink\r", "ink isn't muted"),
  )
  desk.type_keys(keys)
  expect desk.look().contains("\nflood: {answer}\n") and desk.session.folder.counters.is_empty()

  desk.type_keys(":m ink\r:u\r:u ink\r")
  expect desk.look().contains("\n #1          0           muted: ink\n")
}

test "a counter that has no lines yet can be opened, and catches up" {
  var desk = Desk.new()
  desk.warn(1)
  desk.type_keys(":m printer\r:o 1\r\x1b[5~")
  desk.warn(2)
  expect desk.look().contains("#1: last 0 of 0, 1 since")
  desk.type_keys("\x1b[6~")
  expect desk.look().contains("\nWARN label printer 2 is low on paper\n 2 received")
}

table Keys | text: Str {
  open     | ":open 1\r"
  open_bad | ":open -9223372036854775808\r"
  follow   | ":follow PK1\r"
  search   | ":search PK1\r"
  mute     | ":mute PK1\r"
  unmute   | ":unmute PK1\r"
  help     | ":help\r"
  up       | "\x1b[5~"
  down     | "\x1b[6~"
  escape   | "\x1b"
  wide     | "荷物"
}

type Step = keys(Keys) | any_keys(Text) | output(List<u8>) | flood | resize(u8, u8) | wait(u8)

test "the cursor stays on the last row, whatever is typed or printed at any size" (
  steps: List<Step>,
) {
  var desk = Desk.new()
  for step in steps.first_items(30) {
    match step {
      :keys(keys) => desk.type_keys(keys.text)
      :any_keys(text) => desk.type_keys(text)
      :output(bytes) => desk.session.receive(bytes, desk.now)
      :flood => desk.flood(0, 15)
      :wait(seconds) => desk.now += 1s * Int(seconds)
      :resize(columns, rows) => {
        size = (Int(columns) % 40 + 1, Int(rows) % 20 + 1)
        desk.pane.resize(size.0, size.1)
        desk.session.resize(size)
      }
    }

    _ = desk.look()
    if desk.pane.frame(0).cursor is some((_, cursor_row)) {
      expect cursor_row == desk.session.screen.rows - 1
    } else {
      expect desk.session.screen.columns <= 4  // There may be no room for it.
    }
  }
}

// Ends the session, and returns all that's left on the terminal, with no spaces or line breaks.
fn Desk.close(edit self) -> Text {
  _ = @pane.push(@session.close(@now))
  rows = List.filled_by(@pane.lines_scrolled + @pane.rows, number => @pane.row(number))
  rows.flat_map(runs => runs.map(run => run.text)).join("").replace(" ", "").replace("\n", "")
}

type Happening = lines(count: u8, width: u8, cut: u8) | keys(Keys) | command | interrupt | frame

test "each line ends up either whole on the terminal or in a counter, just once" (
  happenings: List<Happening>,
) {
  var desk = Desk.new(columns: 20, rows: 8), printed = List<Text>()
  for happening in happenings.first_items(12) {
    match happening {
      :lines(count, width, cut) => for _ in 0..count % 16 {
        // Some are narrower than the terminal, some fill a row exactly, and some wrap.
        line = "scan PK{printed.size} at {"x".repeat(Int(width) % 12)}."
        at = Int(cut) % line.size
        desk.session.receive(line[..at], desk.now)
        if cut % 2 == 1 { _ = desk.look() }
        desk.session.receive("{line[at..]}\n", desk.now)
        printed.push(line)
      }
      :keys(keys) => desk.type_keys(keys.text)
      :command => desk.type_keys("status\r")
      :interrupt => desk.type_keys("\x03")
      :frame => _ = desk.look()
    }

    desk.now += 600ms
  }

  terminal = desk.close()
  folder = desk.session.folder
  folded = folder.counters.flat_map(counter => counter.latest.map(line => line))
  for line in printed {
    expect terminal.count(line.replace(" ", "")) + folded.count(each => each == line) == 1
  }

  expect terminal.ends_with(
    "flood:{printed.size}received={printed.size - folded.size}shown+{folded.size}folded"
  )
}

test "every part of a long line reaches the terminal, in order" {
  var desk = Desk.new(columns: 200)
  line = List.filled_by(25_000, n => "{n},").join("")
  for bytes in "{line}\n".bytes.chunks(50_000) {
    desk.session.receive(bytes, desk.now)
    _ = desk.look()
  }

  expect line.size > 2 * 65_536
  expect desk.close() == "{line}flood:1received=1shown+0folded"
}
