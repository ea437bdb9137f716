const start = MonotonicTime.distant_past()

fn Folder.repeat(edit self, line: Str, times: Int, after: Duration = 0s) {
  for _ in 0..times { _ = @receive(:whole(line), start + after) }
}

fn text_of(row: Row) -> Text { row.map(run => run.text).join("") }

test "a counter has its number, its count, its rate and its template" {
  var folder = Folder.new(), rates = Rates.new(start)
  folder.repeat("tick", 3003)
  rates.update(folder, start + 2s)
  expect counter_rows(folder, rates, 5, start + 2s).map(text_of)
    == [" #1      3,000  1,500/s  tick"]

  rates.update(folder, start + 3s)
  expect counter_rows(folder, rates, 5, start + 3s).map(text_of)
    == [" #1      3,000           tick"]
}

test "when the counters don't all fit, the large and active ones are drawn" {
  var folder = Folder.new()
  folder.repeat("stopped", 900)
  folder.repeat("medium", 50, after: 1m)
  folder.repeat("small", 5, after: 1m)
  folder.repeat("large", 100, after: 1m)
  rows = counter_rows(folder, Rates.new(start), 2, start + 1m)
  expect rows.map(row => row[3].text) == ["medium", "large"]
  expect counter_list(folder).size == 4
}

test "a muted word's counter is active when it's new, and after each of its lines" {
  var folder = Folder.new()
  folder.repeat("tick", 900)
  folder.mute("TICK", start + 1m)
  expect counter_rows(folder, Rates.new(start), 1, start + 1m).map(text_of)
    == [" #2          0           muted: TICK"]
  expect counter_rows(folder, Rates.new(start), 1, start + 2m)[0][3].text == "tick"

  folder.repeat("tick", 1, after: 2m)
  expect counter_rows(folder, Rates.new(start), 1, start + 2m)[0][3].text == "muted: TICK"
}

test "the status bar has the totals, and says what isn't drawn" {
  var folder = Folder.new()
  folder.repeat("tick", 1003)
  folder.follow("PK7")
  expect text_of(status_row(folder, 0, 90)).trim()
    == "1,003 received = 3 shown + 1,000 folded | following PK7 | 1 more in :counters | :help"
  expect text_of(status_row(folder, 1, 10)) == " 1,003 re…"
}
