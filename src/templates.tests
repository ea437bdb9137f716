const time_zero = MonotonicTime.distant_past()

fn learned(lines: [Text]) -> Template {
  var template = Template.new(words.split(lines[0]), time_zero)
  for line in lines[1..] { template.teach(line, time_zero) }
  template
}

fn Template.teach(edit self, line: Str, now: MonotonicTime) {
  expect @accepts(line)
  @learn(words.split(line), now)
}

fn Template.accepts(self, line: Str) -> Bool { @agreement(words.split(line)) is not none }

fn Template.knows(self, line: Str, after: Duration = 0s) -> Bool {
  @is_routine(words.split(line), time_zero + after)
}

fn name(n: Int) -> Text { "x".repeat(n + 1) }

test "a label has a mark for each word that varied, and leaves out rare values" {
  scans =
    List.filled_by(12, n => "v2 scan id=PK{n} at {if n % 2 == 0 { "York" } else { "Leeds" }} ok")
  expect learned(scans + ["v2 scan id=PK1 at York LOST"]).label()
    == `v2 scan id=* at {York|Leeds} ok`
  expect learned(List.filled_by(12, n => "login by {name(n % 4)}")).label() == "login by *"
  expect learned([" "]).label() == "(a blank line)"
}

test "a line fits if it has the same keys and half of the words" {
  template = learned(["12:00:01 scan done at=York"])
  expect template.accepts("12:00:02 sort done at=Leeds")
  expect not template.accepts("12:00:01 sort failed at=Leeds")
  expect not template.accepts("12:00:01 scan done to=York")
  expect not template.accepts("12:00:01 scan done at=York again")
  expect not learned(["1 2 3 4 started"]).accepts("1 2 3 4 crashed")
}

test "a template can't wear away until everything fits it" {
  expect not learned(["a b c d", "a b x y"]).accepts("a z c d")
}

test "a message is routine after three sightings, until it goes quiet" {
  expect not learned(["tick", "tick"]).knows("tick")

  var template = learned(["tick", "tick", "tick"])
  expect template.knows("tick", after: 10s)
  expect not template.knows("tick", after: 10001ms)
  template.teach("tick", time_zero + 11s)
  expect not template.knows("tick", after: 11s)
}

test "an odd value stands out in a routine message" {
  template = learned(List.filled_by(50, n => "scan PK{n} code 200 status ok"))
  expect template.knows("scan PK999 code 200 status ok")
  expect not template.knows("scan PK999 code 200 status DAMAGED")
  expect not template.knows("scan PK999 code 500 status ok")
  expect not template.knows("scan UNREADABLE code 200 status ok")
}

test "a place varies freely after 9 different numbers or 17 different words" {
  expect not learned(List.filled_by(8, n => "took {n}")).knows("took 99")
  expect learned(List.filled_by(9, n => "took {n}")).knows("took 99")
  expect not learned(List.filled_by(16, n => "by {name(n)}")).knows("by ann")
  expect learned(List.filled_by(17, n => "by {name(n)}")).knows("by ann")
}

test "rare words never become routine, however many there are in a day" {
  var template = learned(["status ok"])
  for second in 0..3600 {
    template.teach("status ok", time_zero + 1s * second)
    if second % 30 == 0 {
      rare = "status {name(second / 30 % 40)}"
      expect not template.knows(rare, after: 1s * second)
      template.teach(rare, time_zero + 1s * second)
    }
  }

  expect template.knows("status ok", after: 1h)
}

test "a time varies freely as soon as it changes" {
  template = learned(["[12:00:01] tick", "[12:00:01] tick", "[12:00:02] tick"])
  expect template.knows("[12:00:03] tick") and template.label() == "* tick"
}

test "any outline is common after 9 different ones, and no sooner" {
  outlines = each(1..=12)
  template = learned(List.filled_by(100, n => "{name(n % outlines)}(PK{n})"))
  expect template.knows("x(PK7)")
  expect template.knows("lost(PK7)") == (outlines > 8)
}

test "rare outlines never become routine, however many there are in a day" {
  burst = each(1, 7)
  var template = learned(List.filled_by(9, n => "scanned(PK{n})"))
  for second in 0..86_400 by 10 {
    now = time_zero + 1s * second
    template.teach("scanned(PK{second + 9})", now)
    if second % 600 != 0 { continue }
    for n in 0..burst {
      rare = "{name((second / 600 * burst + n) % 40)}(PK7)"
      expect not template.knows(rare, after: 1s * second)
      template.teach(rare, now)
    }
  }

  expect template.knows("scanned(PK7)", after: 24h)
}

// The numbers and their outlines vary freely.
fn with_start(word_start: Str, n: Int) -> Text { "{word_start}{n}@{name(n % 10)}" }

test "any start is common after 9 different ones, and no sooner" {
  starts = each(1..=12)
  template = learned(List.filled_by(100, n => with_start(name(n % starts), n)))
  expect template.knows(with_start("x", 7))
  expect template.knows(with_start("lost", 7)) == (starts > 8)
}

test "any start is common while 8 of the last 32 were new" {
  var template = learned(List.filled_by(40, n => with_start("PK", n)))
  (odd, usual_since) = (each(7, 8), each(10, 11))
  for second in 1..=3 * odd - 2 + usual_since {
    word_start = if second % 3 == 1 and second < 3 * odd { name(second) } else { "PK" }
    template.teach(with_start(word_start, second + 40), time_zero + 1s * second)
  }

  is_common = template.knows(with_start("lost", 7), after: 1s * (3 * odd - 2 + usual_since))
  expect is_common == (odd == 8 and usual_since == 10)
}

test "starts that came before a flood don't hide a new one in it" {
  var template = learned(List.filled_by(20, n => with_start(name(n), n)))
  for n in 20..120 { template.teach(with_start("PK", n), time_zero + 250ms * n) }
  expect template.knows(with_start("PK", 7), after: 30s)
  expect not template.knows(with_start("lost", 7), after: 30s)
}
