import extra/tui
import ./keyboard { Keyboard }

const start = MonotonicTime.distant_past()

// A session, and the terminal that it draws on.
type Desk { session: Session, pane: tui.Pane, now: MonotonicTime = start }

fn Desk.new(columns: tui.Dimension = 60, rows: tui.Dimension = 16) -> Desk {
  Desk {
    session: Session.new((columns, rows), :plain, start),
    pane: tui.Pane.new(columns, rows, 0),
  }
}

fn Desk.type_keys(edit self, keys: Str) {
  var keyboard = Keyboard.new()
  typed = keyboard.push(keys)
  for input in typed + keyboard.flush() {
    match input {
      :event(event) => @session.press(event, @now)
      :signal(key) => @session.press_signal_key(key, true, @now)
    }
  }
}

fn Desk.flood(edit self, from: Int, to: Int) {
  for parcel in from..to { @session.receive("scan PK{parcel} at York\n", @now) }
}

fn Desk.look(edit self) -> Text {
  _ = @pane.push(@session.draw(@now))
  @pane.frame(0).text()
}

test "a half-typed command outlasts a flood, and whatever else is printed" (noise: List<u8>) {
  var desk = Desk.new()
  desk.type_keys("stats\x1b[Du")
  desk.flood(1000, 1100)
  desk.session.receive(concat(["\x1b[2J\x1b[H\x1b[?1049h", noise, "\n", noise]), desk.now)
  expect desk.look().lines().get(15) == "> status"
  expect desk.pane.frame(0).cursor == (7, 15)
  expect desk.session.unsent.is_empty()
}

test "Enter sends the line, Up brings it back, and Ctrl-D ends the input" {
  var desk = Desk.new()
  desk.type_keys("a\tb\r\x1b[A\x04!\n\x04")
  expect desk.session.unsent == "a\tb\ra\tb!\r\x04".bytes
  expect desk.look().starts_with("> a     b\n> a     b!\n")
}

test "Ctrl-C drops what was typed ahead, and is sent itself if it wasn't a signal" {
  var desk = Desk.new()
  desk.type_keys("one\rtwo\x03")
  expect desk.session.unsent.is_empty()
  expect desk.look().starts_with("> one\n> two^C\nflood: dropped 4 bytes of unsent input\n")

  desk.session.press_signal_key(:interrupt, false, desk.now)
  expect desk.session.unsent == [3]
}

test "a line that the terminal would cut short isn't sent" {
  var desk = Desk.new()
  desk.type_keys("x".repeat(4096) + "\r")
  expect desk.session.unsent.is_empty() and desk.look().contains("only 4,095 bytes")
  desk.type_keys("\x7f\r")
  expect desk.session.unsent.size == 4096
}

test "a followed parcel's lines are shown, even with colors in its number" {
  var desk = Desk.new(columns: 80)
  desk.flood(1000, 1100)
  desk.type_keys(":follow pk1150\r")
  desk.flood(1100, 1200)
  desk.session.receive("scan \x1b[1mPK\x1b[0m1150 at York\n", desk.now)
  expect desk.look().contains("> :follow pk1150\nscan PK1150 at York\nscan PK1150 at York\n")
  expect desk.look().contains("201 received = 11 shown + 190 folded | following pk1150")

  desk.type_keys(each(":unfollow PK1150\r", ":unfollow\r"))
  desk.flood(1100, 1200)
  expect desk.look().contains("301 received = 11 shown + 290 folded | :help")
  expect desk.session.unsent.is_empty()
}

test "the relay answers its own commands, and the service gets none of them" {
  var desk = Desk.new()
  desk.flood(1000, 1100)
  (keys, answer) = each(
    (":counters\r", "> :counters\n #1         91           scan * at York\n"),
    (":help\r", "flood: :follow PARCEL"),
    (":unfollow PK1\r", "flood: PK1 isn't being followed"),
    (":fallow PK1\r", "flood: there's no command :fallow"),
  )
  desk.type_keys(keys)
  expect desk.look().contains(answer) and desk.session.unsent.is_empty()
}
