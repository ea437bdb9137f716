// These tests run the real main on a simulated machine, with a script in place of the service and
// its keeper. That machine has no sessions or process groups, so test/ covers the keeper itself.
import exec { Script, ScriptStep }
import tasks
import unix
import extra/tui
import server/scenarios {
  HostProcess, becomes_true, main_host, read_file, run_command, start_command,
}

with scenarios

const keeper_program = "/proc/self/exe"

fn scans(from: Int, to: Int) -> Text {
  List.filled_by(to - from, n => "scan PK{from + n} at York\n").join("")
}

// Runs the scene on a machine where no relay has been started yet, and this is the service.
fn with_service(service: Script, scene: fn()) {
  scenarios.run(main, autostart: false, () => {
    Exec.register(keeper_program, service)
    scene()
  })
}

fn start_relay(arguments: Str = "--log log tracker") -> HostProcess {
  start_command(arguments, has_terminal: true)
}

// Runs the scene against a relay whose service takes these steps, and then exits with 3.
fn with_relay(steps: List<ScriptStep>, scene: fn(HostProcess)) {
  with_service(Script { code: 3, steps }, () => scene(start_relay("--log log tracker --fast")))
}

fn screen_of(flood: HostProcess) -> Text {
  var pane = tui.Pane.new(80, 24, 0)
  _ = pane.push(flood.terminal_output().bytes)
  pane.frame(0).text()
}

fn comes_to_show(flood: HostProcess, text: Str) -> Bool {
  becomes_true(1s, () => screen_of(flood).contains(text))
}

test "a flood is folded into a live counter, and the log has all of it" {
  first = scans(1000, 2000) + "belt jammed\ntracker> "
  with_relay([:stdout(first), :sleep(1m), :stdout("bye")], flood => {
    expect comes_to_show(flood, "1,001 received = 10 shown + 991 folded")
    rows = screen_of(flood).lines().map(line => line + "")
    expect rows[1..12].join("\n") == scans(1000, 1009) + "belt jammed\ntracker>"
    expect rows[21].starts_with(" #1        991") and rows[21].ends_with("scan * at York")
    expect rows[23] == ">"

    expect flood.wait_for_exit(2m) == 3
    expect screen_of(flood).contains("tracker> bye\n")
    expect screen_of(flood).contains("flood: 1,002 received = 11 shown + 991 folded")
    expect read_file("log") == first + "bye"
    expect Exec.calls.last() == [keeper_program, "--", "tracker", "--fast"]
  })
}

test "a keeper that can't start isn't taken for a missing service" {
  scenarios.run(main, autostart: false, () => {
    Exec.only_scripts = true
    flood = start_relay("tracker")
    expect flood.wait_for_exit(1s) == 126
    expect flood.terminal_output().contains("can't start its helper process")
  })
}

test "without a terminal, nothing is started" {
  scenarios.run(main, autostart: false, () => {
    expect run_command("--log log tracker").exit_code == 125
    expect read_file("log") is none
  })
}

test "a command is typed and answered while the flood goes on" {
  flood_steps =
    List.filled_by(100, n => [ScriptStep.stdout(scans(n * 20, n * 20 + 20)), :sleep(10ms)])
  steps = flood_steps.flat_map(pair => pair)
    + [:read_until("status\r"), :stdout("all well\n"), :sleep(1m)]
  with_relay(steps, flood => {
    expect comes_to_show(flood, "scan * at York")
    for key in "status".chars {
      flood.type_text("{key}")
      _ = tasks.sleep(50ms)
    }

    expect comes_to_show(flood, "\n> status")
    flood.type_text("\r")
    expect becomes_true(3s, () => screen_of(flood).contains("> status\nall well\n"))
    expect screen_of(flood).contains("2,001 received = 10 shown + 1,991 folded")
  })
}

test "a search finds shown and folded lines, and changes nothing" {
  with_relay([:stdout(scans(1000, 3000)), :sleep(1h)], flood => {
    expect comes_to_show(flood, "2,000 received = 9 shown + 1,991 folded")
    flood.type_text(":search 000 YORK\r")
    expect comes_to_show(flood, "\n 2 of 2,000 found: 000 YORK |")
    expect screen_of(flood).contains(
      "\n1: scan PK1000 at York\n1,001: scan PK2000 at York\n 2,000 received = 9 shown + 1,991 folded"
    )
    expect read_file("log") == scans(1000, 3000) and Exec.stdin_of(0) == ""
  })
}

test "whenever :follow is typed in a flood, each of its lines is either found or shown after" {
  bursts = List.filled_by(20, _ => [ScriptStep.stdout(scans(1000, 1050)), :sleep(10ms)])
  wait = 1ms * each(0, 10, 55, 100, 300)
  with_relay(bursts.flat_map(pair => pair) + [:sleep(1h)], flood => {
    _ = tasks.sleep(wait)
    flood.type_text(":follow PK1042\r")
    _ = tasks.sleep(2s)
    (_, some(after)) = flood.terminal_output().cut_text(":follow PK1042") else panic("it's echoed")
    found = 20 - after.count("scan PK1042 at York\x1b[0m\r\n")
    expect screen_of(flood)
      .lines()
      .any(row => row.starts_with(" {found} of ") and row.contains(" found: PK1042"))
    expect screen_of(flood).contains("1,000 received")
  })
}

test "a muted warning is counted and logged, and a search finds it" {
  warnings = List.filled_by(4, n => "WARN label printer {n + 1} is low on paper\n")
  steps = warnings.flat_map(warning => [ScriptStep.stdout(warning), :sleep(11s)])
  with_relay(steps + [:sleep(1h)], flood => {
    expect comes_to_show(flood, "1 received")
    flood.type_text(":mute printer\r")
    expect comes_to_show(flood, "\n #1          0           muted: printer\n")
    _ = tasks.sleep(40s)
    expect screen_of(flood).contains("4 received = 1 shown + 3 folded")
    expect flood.terminal_output().count("is low on paper") == 1

    flood.type_text(":open 1\r")
    expect comes_to_show(flood, "#1: last 3 of 3")
    expect screen_of(flood).contains("Esc closes\n{warnings[1..].join("")} 4 received")
    flood.type_text(":s printer\r")
    expect comes_to_show(flood, "4 of 4 found: printer")
    expect read_file("log") == warnings.join("") and Exec.stdin_of(0) == ""
  })
}

// Starts a search whose first read of the log doesn't return.
fn with_stalled_search(scene: fn(HostProcess)) {
  with_relay([:stdout(scans(1000, 1100)), :sleep(1h)], flood => {
    expect comes_to_show(flood, "100 received")
    main_host().edit_disk(disk => _ = disk.stall("log"))
    flood.type_text(":s york\r")
    _ = tasks.sleep(2s)
    expect screen_of(flood).contains("searching 0%: york")
    scene(flood)
  })
}

test "Ctrl-C and :quit don't wait for a search" {
  with_stalled_search(flood => {
    flood.type_text("\x03")
    expect becomes_true(10ms, () => Exec.stdin_of(0) == "\x03")
    flood.type_text(":quit\r")
    expect becomes_true(10ms, () => Exec.signals.first() == :term)
  })
}

test "a search that's abandoned during a read gives no results, and the next one does" {
  with_stalled_search(flood => {
    flood.type_text(each("\x1b", ":o 1\r", ""))
    _ = tasks.sleep(1s)
    flood.type_text(":s PK1042\r")
    _ = tasks.sleep(1s)
    main_host().edit_disk(disk => _ = disk.stall(none))
    expect comes_to_show(flood, "1 of 100 found: PK1042")
    expect not flood.terminal_output().contains("100 of 100")
  })
}

test "the service's terminal follows the size of the real one" {
  with_relay([:sleep(1m)], flood => {
    expect comes_to_show(flood, "0 received")
    flood.resize(100, 30)
    expect becomes_true(
      1s,
      () => Exec.resize.calls.any(call => (call.args.columns, call.args.rows) == (100, 30)),
    )
  })
}

test ":quit stops the service" {
  with_relay([:stdout("up\n"), :sleep(1h)], flood => {
    expect comes_to_show(flood, "1 received")
    flood.type_text(":quit\r")
    expect flood.wait_for_exit(1s) == 128 + 15
    expect screen_of(flood).contains("stopping the service\nflood: 1 received = 1 shown + 0 folded")
  })
}

test "a signal stops the service, and ends the relay within 15 s even if the keeper hangs" {
  signal = each(unix.SignalKind.term, :usr1, :usr2, :alrm)
  hangs = each(false, true)
  with_service(Script { steps: [:stdout("up\n"), :sleep(1h)], ignores_signals: hangs }, () => {
    flood = start_relay("tracker")
    expect comes_to_show(flood, "1 received")
    flood.signal(signal)
    expect comes_to_show(flood, "stopping the service") and Exec.signals.first() == :term
    if hangs { expect flood.wait_for_exit(14s) is none }
    expect flood.wait_for_exit(2s) == 128 + signal.number
  })
}

// A terminal that stalls when it's given this text.
type StallingTerminal { text: Text, stall: Duration }

StallingTerminal is Stdout {
  fn write(self, data: [u8]) { Stdout.write(data) }
  fn flush(self) -> Stdout.flush { Stdout.flush() }

  fn write_unbuffered(self, data: [u8], more_ms: Int) -> Stdout.write_unbuffered {
    if data.contains(@text) and tasks.sleep(@stall) is not :woke { return :canceled }
    Stdout.write_unbuffered(data, more_ms)
  }
}

// This can't use `with_service`, since it gives main another terminal.
test "a terminal that's only stalled is never taken for lost" {
  stall = each(2s, 40s, 1h, 24h)
  scenarios.run(
    () => with Stdout = StallingTerminal { text: "belt jammed", stall } { main() },
    autostart: false,
    () => {
      // The service may end during the stall.
      steps: List<ScriptStep> = [:stdout("belt jammed\n"), :sleep(1m), :stdout("belt moving\n")]
      Exec.register(keeper_program, Script { code: 3, steps })
      flood = start_relay("tracker")
      expect flood.wait_for_exit(stall - 1s) is none and not screen_of(flood).contains("belt")
      expect flood.wait_for_exit(2m) == 3
      expect screen_of(flood).contains("belt jammed\nbelt moving\nflood: 2 received = 2 shown")
    },
  )
}

// Lets the relay log one line, and then fills the disk before the service prints another.
fn with_full_disk(scene: fn(HostProcess)) {
  with_relay([:stdout("one\n"), :sleep(2s), :stdout("two\n"), :sleep(1m)], flood => {
    expect comes_to_show(flood, "1 received")
    main_host().edit_disk(disk => disk.free_bytes = 2)
    _ = tasks.sleep(10s)
    expect screen_of(flood).contains("Output is held") and screen_of(flood).contains("1 received")
    scene(flood)
  })
}

test "a full disk holds the output until there's room, and loses none" {
  with_full_disk(flood => {
    main_host().edit_disk(disk => disk.free_bytes = 1000)
    expect becomes_true(2s, () => screen_of(flood).contains("one\ntwo\n"))
    expect not screen_of(flood).contains("Output is held")
    expect flood.wait_for_exit(2m) == 3
    expect read_file("log") == "one\ntwo\n"
  })
}

test "Ctrl-C reaches the service while a full disk holds its output" {
  with_full_disk(flood => {
    flood.type_text("\x03")

    // A scripted service has no foreground job to signal, so it gets the key itself.
    expect becomes_true(10ms, () => Exec.stdin_of(0) == "\x03")
  })
}

test "quitting with a full disk says that the log is incomplete" {
  with_full_disk(flood => {
    flood.type_text(":quit\r")
    expect flood.wait_for_exit(2s) == 125
    expect flood.terminal_output().contains("flood: the log is incomplete")
  })
}

test "a second relay is refused the first one's log" {
  with_relay([:stdout("one\n"), :sleep(1m)], first => {
    expect comes_to_show(first, "1 received")
    expect start_relay().wait_for_exit(1s) == 125
    expect first.wait_for_exit(2m) == 3
    expect read_file("log") == "one\n"
  })
}

// A service that prints half of its output, waits for a command, and prints the rest.
fn with_two_part_output(scene: fn(Str)) {
  (first, second) = (scans(1000, 1030) + "belt ja", "mmed\n" + scans(1030, 1060) + "bye")
  steps: List<ScriptStep> = [:stdout(first), :read_until("go\r"), :stdout(second)]
  with_service(Script { code: 3, steps }, () => scene(first + second))
}

fn start_following() -> HostProcess {
  flood = start_relay()
  flood.type_text(":follow PK1050\rgo\r")
  flood
}

test "whatever fails, the service's own exit code means that nothing was lost" {
  with_two_part_output(output => simulate(() => {
    flood = start_following()
    if flood.wait_for_exit(20m) != 3 { return }

    // If its input ends before the command comes, the service exits without printing the rest.
    if Exec.stdin_of(0) != "go\r" {
      expect read_file("log") == scans(1000, 1030) + "belt ja"
      return
    }

    expect read_file("log") == output

    // A terminal that fails a write counts as closed, and nothing more is drawn on it.
    if Stdout.write_unbuffered.calls.any(call => call.result is some(:failed(_))) { return }
    for text in ["belt jammed", "scan PK1050 at York", "bye", "flood: 62 received"] {
      expect flood.terminal_output().contains(text)
    }
  }))
}

test "whatever fails, a search finds every line, or says how many it missed" {
  with_service(Script { steps: [:stdout(scans(1000, 1030)), :sleep(1h)] }, () => {
    simulate(() => {
      flood = start_relay()
      if not comes_to_show(flood, "30 received") { return }
      flood.type_text(":s york\r")
      if not comes_to_show(flood, "of 30 found") { return }
      expect [" 30 of 30 found: york", " 0 of 30 found, 30 not searched: york"].any(
        title => screen_of(flood).contains(title)
      )
    })
  })
}

// A torn power loss can leave zeros in any part that wasn't synced yet, as NOTES.md says.
test "however it's cut short, the log is the start of the output" {
  with_two_part_output(output => {
    simulate(except: [:torn_power_loss], () => _ = start_following().wait_for_exit(20m))
    expect output.starts_with(read_file("log") else "")
  })
}

test "once the relay has ended, a power cut costs the log nothing" {
  with_two_part_output(output => {
    expect start_following().wait_for_exit(1m) == 3
    scenarios.power_loss()
    expect read_file("log") == output
  })
}
