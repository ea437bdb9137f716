// These tests run the real main on a simulated machine, with a script in place of the service.
import exec { Script }
import server/scenarios { CommandResult, read_file, run_command }

fn scans(from: Int, to: Int) -> Text {
  List.filled_by(to - from, n => "scan PK{from + n} at York\n").join("")
}

test "a flood is folded, and the log has all of it" with scenarios {
  scenarios.run(main, autostart: false, () => {
    output = scans(1000, 2000) + "belt jammed\n"
    Exec.register("tracker", Script { code: 3, steps: [:stdout(output)] })
    expect run_command("--log log tracker --fast")
      == CommandResult { exit_code: 3, stdout: scans(1000, 1009) + "belt jammed\n" }
    expect read_file("log") == output
    expect Exec.calls.last() == ["tracker", "--fast"]
  })
}

test "a service that can't start gives a shell's exit code" with scenarios {
  scenarios.run(main, autostart: false, () => {
    Exec.only_scripts = true
    Exec.register("notes.txt", Script { runnable: false })
    expect run_command("missing").exit_code == 127
    expect run_command("notes.txt").exit_code == 126
  })
}
