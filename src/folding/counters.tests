test "a flood becomes one counter, which keeps its latest lines" {
  folder = flooded()
  [counter] = folder.counters else panic("there's one counter")
  expect counter.label() == "scan * at York status ok"
  expect (folder.shown, counter.count) == (9, 491)
  expect counter.latest.map(line => line) == List.filled_by(200, n => scan(1300 + n))
}

test "blank lines have a counter like any others" {
  var folder = Folder.new()
  for _ in 0..5 { _ = folder.feed("") }
  expect (folder.received, folder.shown, folder.folded()) == (5, 3, 2)
  expect folder.counts() == [("(a blank line)", 2)]
}

// ---- Labels ----

test "a label gives up to three values for a place, and then a *" {
  var folder = Folder.new()
  for status in ["ok", "500", "LOST"] {
    for _ in 0..10 { _ = folder.feed("scan status {status}") }
  }

  expect (folder.received, folder.shown, folder.folded()) == (30, 9, 21)
  expect folder.counts() == [(`scan status {500|ok|LOST}`, 21)]

  for _ in 0..10 { _ = folder.feed("scan status LATE") }
  expect (folder.received, folder.shown, folder.folded()) == (40, 12, 28)
  expect folder.counts() == [("scan status *", 28)]
}

test "a label still has an outage's code once that has been forgotten" {
  var folder = Folder.new()
  lines = List.filled(1000, (200, 0s))
    + List.filled(1000, (500, 0s))
    + List.filled_by(12, n => (200, 1s * (n + 1)))
    + List.filled_by(7, n => ([301, 302, 400, 401, 403, 404, 200][n], 12s))
  for n, (status, time) in lines {
    _ = folder.feed("scan PK{100_001 + n} status={status}", after: time)
  }

  expect (folder.received, folder.shown, folder.folded()) == (2019, 18, 2001)
  expect folder.counts() == [(`scan * status={200|500}`, 2001)]
}

// A run of one status, a while of the first one, and then some that have never been seen.
type Spell { status: u8, lines: u8, calm_seconds: u8, odd_ones: u8 }

// Reads the label as a person would, where spaces separate the places.
fn is_true_of(label: Str, line: Str) -> Bool {
  (places, values) = (label.words().list(), line.words().list())
  places.size == values.size
    and (every at in 0..places.size {
      places[at] == "*" or places[at].trim_chars(braces).split('|').has(values[at])
    })
}

const braces = ascii_set(`{}`)

test "a counter's label is true of every line that it has folded" (spells: List<Spell>) {
  statuses =
    each(["200", "500", "503", "429"], ["ok", "LOST", "LATE", "HELD"], ["200", "500", "ok", "LOST"])
  var folder = Folder.new(), folded = Set<Text>(), now = 0s, code = 600
  for spell in spells.first_items(6) {
    var lines = List.filled(spell.lines % 8, (statuses[spell.status % 4] + "", 0s))
      + List.filled(spell.calm_seconds % 8 + 8, (statuses[0] + "", 1s))
    for _ in 0..spell.odd_ones % 16 {
      code += 1
      lines.push((if statuses[0] == "ok" { word_for(code) } else { "{code}" }, 0s))
    }

    for (status, gap) in lines {
      now += gap
      if folder.feed("scan status {status}", after: now) is none {
        _ = folded.add("scan status {status}")
      }

      for line in folded { expect is_true_of(folder.counters[0].label(), line) }
    }
  }
}
