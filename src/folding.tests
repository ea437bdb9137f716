import random
import ./plain_folder { PlainFolder }

const start = MonotonicTime.distant_past()

// Returns why the line was shown, or none if it was folded.
fn Folder.feed(edit self, line: Str, after: Duration = 0s) -> Reason? {
  printed = @receive(:whole(line), start + after) else return none
  expect printed.text == line
  printed.reason
}

fn scan(parcel: Int) -> Text { "scan PK{parcel} at York status ok" }

fn flooded() -> Folder {
  var folder = Folder.new()
  for parcel in 1000..1500 { _ = folder.feed(scan(parcel)) }
  folder
}

test "a repeated line is shown three times, and then counted" {
  var folder = Folder.new()
  expect List.filled_by(5, _ => folder.feed("tick")) == [:new_template, :rare, :rare, none, none]
  expect (folder.received, folder.shown, folder.folded()) == (5, 3, 2)
}

test "a flood becomes one counter, which keeps its latest lines" {
  folder = flooded()
  [counter] = folder.counters else panic("there's one counter")
  expect counter.label() == "scan * at York status ok"
  expect (folder.shown, counter.count) == (9, 491)
  expect counter.latest.map(line => line) == List.filled_by(200, n => scan(1300 + n))
}

test "new messages and odd values are shown in the middle of a flood" {
  var folder = flooded()
  expect folder.feed("database connection lost") == :new_template
  expect folder.feed("scan PK7 at York status DAMAGED") == :rare
  expect folder.feed(scan(8)) is none
}

test "an odd word with a digit is shown where numbers vary freely" {
  var folder = flooded()
  expect folder.feed("scan {each("E500_TIMEOUT", "error2=")} at York status ok") is not none
}

test "a new message is shown when its verb is joined to the parcel's number" {
  var folder = Folder.new()
  for parcel in 1000..1500 { _ = folder.feed("INFO scanned(PK{parcel})") }
  expect folder.feed("INFO destroyed(PK1500)") is not none
}

test "seven such messages at once are all shown, and so are two more 12 s later" {
  var folder = Folder.new()
  for parcel in 0..1400 {
    now = 10ms * parcel
    expect (folder.feed("scanned(PK{parcel})", after: now) is none) == (parcel >= 9)
    verbs = match parcel {
      100 => "lost stolen torn wet held late moved"
      1300 => "burnt destroyed"
      else => ""
    }

    for verb in verbs.words() { expect folder.feed("{verb}(PK7)", after: now) is not none }
  }

  expect folder.shown == 9 + 9
}

test "a new message is shown when the flood's words have a digit and many outlines" {
  chinese = "北京 上海 广州 深圳 天津 重庆 成都 武汉 南京 杭州"
  english = "Leeds York Hull Bath Derby Luton Ely Wells Truro Ripon"
  (shape, places, alarm) = each(
    ("包裹PKx已在C扫描", chinese, "错误：传送带3起火"),
    ("[tracker] 包裹PKx已在C扫描", chinese, "[tracker] 错误：传送带3起火"),
    ("scanned(PKx@C)", english, "FIRE(belt3)"),
  )
  cities = places.words().list()
  var folder = Folder.new()
  for n in 0..1000 {
    _ = folder.feed(shape.replace("x", "{100_000 + n}").replace("C", cities[n % 10]))
  }

  expect folder.feed(alarm) is not none
  expect (folder.received, folder.shown, folder.folded()) == (1001, 10, 991)
}

fn random_text(edit rng: random.Rng, alphabet: Str, size: Size) -> Text {
  List.filled_by(size, _ => "{Char(alphabet[rng.below(alphabet.size)])}").join("")
}

const hex_digits = "0123456789abcdef"
const letters_and_digits = "0123456789abcdefghijklmnopqrstuvwxyz"

// What a word has before its first digit. Some differ only in letters that a hash could have.
table Start | text: Str {
  nothing   | ""
  parcel    | "PK"
  error     | "E"
  added     | "added(PK"
  dead      | "dead(PK"
  scanned   | "scanned(PK"
  fire      | "FIRE(belt"
  disk      | "/dev/sda"
  chinese   | "包裹PK"
  alarm     | "错误：传送带"
}

test "a word with an unusual start is shown, however freely the rest varies" (
  usual: (Start, Start),
  incidents: List<List<Start>>,
  tail_size: u8,
  tenths: u8,
) {
  var folder = Folder.new(), rng = random.new(1), now = 0s
  for odd in incidents.first_items(4) {
    others = odd.first_items(6).filter(each => each != usual.0 and each != usual.1)
    flood = List.filled_by(60, n => if n % 2 == 0 { usual.0 } else { usual.1 })
    for at, word_start in flood + Set.of(others).keys() {
      tail = random_text(edit rng, letters_and_digits, Int(tail_size) % 12 + 4)
      is_shown = folder.feed("{word_start.text}{rng.below(99_999)}@{tail}", after: now) is not none
      if at >= 30 { expect is_shown == (at >= 60) }
      if at < 60 { now += 200ms + 100ms * (Int(tenths) % 9) }
    }
  }
}

test "a flood of hashes is folded after nine lines" {
  var folder = Folder.new(), rng = random.new(each(0..10))
  for _ in 0..1000 {
    _ = folder.feed("stored {random_text(edit rng, hex_digits, 32)}")
  }

  expect (folder.received, folder.shown, folder.folded()) == (1000, 9, 991)
}

test "a flood of random ids is folded, however slowly it comes" {
  var folder = Folder.new(), rng = random.new(each(0..30))
  gap = each(0s, 200ms, 1s, 3s, 9s)
  for n in 0..100 {
    _ = folder.feed("stored {random_text(edit rng, letters_and_digits, 16)}", after: gap * n)
  }

  expect folder.counters.size == 1 and folder.shown <= 25
}

type Id = serial | parcel | clock | hash | uuid

fn Id.written(self, n: Int) -> Text {
  hex = (n * 2_654_435_761 % (1 << 32)).hex(8)
  match self {
    :serial => "{n}"
    :parcel => "PK{n}"
    :clock => "12:00:{n.zero_pad(2)}"
    :hash => "{hex}0"
    :uuid => "{hex}-{hex[..4]}-4{hex[5..]}"
  }
}

test "a new word is shown and the flood is folded, however the word is joined to an id" (
  id: Id,
  joint: List<u8>,
  is_word_first: Bool,
) {
  marks = " !#$%&'()*+,-./:;<=>?@[]^_|~"
  glue = joint.first_items(2).map(n => "{Char(marks[Int(n) % marks.size])}").join("")
  var folder = Folder.new()
  for n in 0..60 {
    word = if n == 40 { "lost" } else if n == 50 { "FATAL" } else { "scanned" }
    line = if is_word_first { "{word}{glue}{id.written(n)}" } else { "{id.written(n)}{glue}{word}" }
    is_shown = folder.feed(line) is not none
    if n >= 9 { expect is_shown == (word != "scanned") }
  }
}

// A different word for each number, with no digit in it.
fn word_for(n: Int) -> Text {
  "{n}".bytes.map(digit => "{Char(digit - '0' + 'a')}").join("")
}

// Feeds a flood of five lines a second, and moves the time on.
fn Folder.flood_for(edit self, time: Duration, edit now: Duration, line: fn(Int) -> Text) {
  for _ in 0..time.ms() / 200 {
    _ = @feed(line(now.ms()), after: now)
    now += 200ms
  }
}

test "a burst of messages at startup doesn't hide a new one a minute later" {
  var folder = Folder.new(), now = 0s
  for n in 0..20 {
    _ = folder.feed("INFO [main] {word_for(n)} {word_for(n + 50)}")
  }

  folder.flood_for(1m, edit now, _ => "INFO [main] scan ok")
  expect folder.feed("INFO [main] database corrupted", after: now) is not none
}

// Lines like the flood's, whose last two words run through so many values.
type Burst { lines: u8, subjects: u8, states: u8, pause_tenths: u8 }

test "whatever came before, a new word stands out in a flood that has been steady" (
  bursts: List<Burst>,
) {
  var folder = Folder.new(), now = 0s
  for burst in bursts.first_items(5) {
    for n in 0..Int(burst.lines) {
      (subject, state) = (n % (Int(burst.subjects) + 1), n % (Int(burst.states) + 1))
      _ = folder.feed("INFO [main] {word_for(subject)} {word_for(state)}", after: now)
    }

    now += 100ms * Int(burst.pause_tenths)
  }

  folder.flood_for(21s, edit now, _ => "INFO [main] a a")
  expect folder.feed("INFO [main] a a", after: now) is none
  expect folder.feed("INFO [main] {each("a NEW", "NEW a", "NEW NEW")}", after: now) is not none
}

test "a new status code is shown, even after nine rare ones that came a minute apart" {
  var folder = Folder.new(), now = 0s
  for code in 400..409 {
    folder.flood_for(1m, edit now, n => "scan PK{n} status=200")
    expect folder.feed("scan PK1 status={code}", after: now) is not none
  }

  expect folder.feed("scan PK1 status=500", after: now + 5s) is not none
}

// Up to seven lines, each with a value that has never been seen.
type Incident { lines: u8, has_digits: Bool }

test "a steady value's rare rivals are all shown, however many incidents there have been" (
  incidents: List<Incident>,
) {
  usual = each("200", "ok")
  var folder = Folder.new(), now = 0s, code = 300
  for incident in incidents.first_items(12) {
    folder.flood_for(11s, edit now, n => "scan PK{n} status={usual}")
    for _ in 0..incident.lines % 8 {
      code += 1
      value = if incident.has_digits { "{code}" } else { word_for(code) }
      expect folder.feed("scan PK1 status={value}", after: now) is not none
    }

    expect folder.feed("scan PK1 status={usual}", after: now) is none
  }
}

test "a label still has an outage's code once that has been forgotten" {
  var folder = Folder.new()
  lines = List.filled(1000, (200, 0s))
    + List.filled(1000, (500, 0s))
    + List.filled_by(12, n => (200, 1s * (n + 1)))
    + List.filled_by(7, n => ([301, 302, 400, 401, 403, 404, 200][n], 12s))
  for n, (status, time) in lines {
    _ = folder.feed("scan PK{100_001 + n} status={status}", after: time)
  }

  expect (folder.received, folder.shown, folder.folded()) == (2019, 18, 2001)
  expect folder.counts() == [(`scan * status={200|500}`, 2001)]
}

test "a label gives up to three values for a place, and then a *" {
  var folder = Folder.new()
  for status in ["ok", "500", "LOST"] {
    for _ in 0..10 { _ = folder.feed("scan status {status}") }
  }

  expect (folder.received, folder.shown, folder.folded()) == (30, 9, 21)
  expect folder.counts() == [(`scan status {500|ok|LOST}`, 21)]

  for _ in 0..10 { _ = folder.feed("scan status LATE") }
  expect (folder.received, folder.shown, folder.folded()) == (40, 12, 28)
  expect folder.counts() == [("scan status *", 28)]
}

test "blank lines have a counter like any others" {
  var folder = Folder.new()
  for _ in 0..5 { _ = folder.feed("") }
  expect (folder.received, folder.shown, folder.folded()) == (5, 3, 2)
  expect folder.counts() == [("(a blank line)", 2)]
}

// A run of one status, a while of the first one, and then some that have never been seen.
type Spell { status: u8, lines: u8, calm_seconds: u8, odd_ones: u8 }

// Reads the label as a person would, where spaces separate the places.
fn is_true_of(label: Str, line: Str) -> Bool {
  (places, values) = (label.words().list(), line.words().list())
  places.size == values.size
    and (every at in 0..places.size {
      places[at] == "*" or places[at].trim_chars(braces).split('|').has(values[at])
    })
}

const braces = ascii_set(`{}`)

test "a counter's label is true of every line that it has folded" (spells: List<Spell>) {
  statuses =
    each(["200", "500", "503", "429"], ["ok", "LOST", "LATE", "HELD"], ["200", "500", "ok", "LOST"])
  var folder = Folder.new(), folded = Set<Text>(), now = 0s, code = 600
  for spell in spells.first_items(6) {
    var lines = List.filled(spell.lines % 8, (statuses[spell.status % 4] + "", 0s))
      + List.filled(spell.calm_seconds % 8 + 8, (statuses[0] + "", 1s))
    for _ in 0..spell.odd_ones % 16 {
      code += 1
      lines.push((if statuses[0] == "ok" { word_for(code) } else { "{code}" }, 0s))
    }

    for (status, gap) in lines {
      now += gap
      if folder.feed("scan status {status}", after: now) is none {
        _ = folded.add("scan status {status}")
      }

      for line in folded { expect is_true_of(folder.counters[0].label(), line) }
    }
  }
}

test "a number that moves on slowly comes to vary freely, even if the last one lingers" {
  var folder = Folder.new(), now = 0s
  for batch in 1..20 {
    shown = folder.shown
    folder.flood_for(30s, edit now, ms => "batch {batch - Int(ms % 30_000 == 200)} is open")
    if batch > 9 { expect folder.shown == shown }
  }
}

test "a message that comes once a minute is always shown" {
  var folder = Folder.new()
  for minute in 0..100 {
    expect folder.feed("backup done", after: 1m * minute) is not none
  }
}

test "a parcel is shown for as long as it's followed, in either case" {
  var folder = flooded()
  folder.follow("pk77")
  folder.follow("PK77")
  for _ in 0..10 { expect folder.feed(scan(77)) == :followed }
  expect folder.feed(scan(78)) is none
  expect folder.unfollow("Pk77") and not folder.unfollow("PK77")
  expect folder.feed(scan(77)) is none
}

test "a prompt reply of a new shape is shown whole, while the flood stays folded" {
  var folder = flooded()
  folder.expect_reply(start)
  for row in 0..50 {
    expect folder.feed("van {row} is loading", after: 999ms) is not none
    expect folder.feed(scan(row), after: 999ms) is none
  }

  expect List.filled_by(4, _ => folder.feed("tick", after: 1s)).last() == some(none)
}

test "a reply with the flood's own shape is folded with it" {
  var folder = flooded()
  folder.expect_reply(start)
  for row in 0..30 { expect folder.feed(scan(row)) is none }
}

test "a reply that comes after a second is learned and folded like any other output" {
  var folder = flooded()
  folder.expect_reply(start)
  delay = each(1s, 1300ms)
  for row in 0..30 {
    expect (folder.feed("van {row} is loading", after: delay) is not none) == (row < 9)
  }
}

test "a long line is shown in all its parts, and counts once" {
  var folder = Folder.new()
  for _ in 0..10 {
    expect folder.receive(:start_of_long_line("a"), start)?.text == "a"
    expect folder.receive(:more_of_long_line("b"), start)?.text == "b"
  }

  expect (folder.received, folder.shown) == (10, 10)
}

test "one-off messages push out only each other" {
  var folder = flooded()
  for n in 0..1100 { expect folder.feed("{word_for(n)}= x") == :new_template }
  expect folder.candidates.size == 1000
  expect folder.feed(scan(1)) is none

  // The latest is remembered, and the earliest is new again.
  expect folder.feed("bajj= x") == :rare
  expect folder.feed("a= x") == :new_template
}

fn warning(n: Int) -> Text { "WARN label printer {n} is low on paper" }

fn Folder.counts(self) -> List<(Text, Int)> {
  @counters.map(counter => (counter.label(), counter.count))
}

test "a muted word's lines are counted, whether rare, common or a reply" {
  var folder = flooded()
  _ = folder.feed(warning(1))
  folder.mute("printer", start)
  folder.mute("K77", start)
  expect folder.feed(scan(77)) is none
  folder.expect_reply(start)
  expect folder.feed(warning(2)) is none
  expect folder.feed(warning(3), after: 11s) is none
  expect folder.counts()
    == [("scan * at York status ok", 491), ("muted: printer", 2), ("muted: K77", 1)]
}

test "a line goes to the lowest-numbered counter that mutes it, even one that was resumed" {
  var folder = Folder.new()
  _ = folder.feed(warning(1))
  for word in ["PAPER", "printer", "paper"] { folder.mute(word, start) }
  _ = folder.feed(warning(2))
  for _ in 0..2 { _ = folder.feed("WARN label printer 3 is low on ink") }
  expect folder.counts() == [("muted: PAPER", 1), ("muted: printer", 2)]

  expect folder.unmute("Paper") and not folder.unmute("PAPER") and not folder.unmute("print")
  _ = folder.feed(warning(4))
  expect folder.counts() == [("unmuted: PAPER", 1), ("muted: printer", 3)]

  folder.mute("paper", start)
  _ = folder.feed(warning(5))
  expect folder.counts() == [("muted: PAPER", 2), ("muted: printer", 3)]
}

test "muted lines make neither their template nor their values common" {
  var folder = flooded()
  (line, word) = each((warning(1), "printer"), ("scan PK7 at York status LOST" + "", "lost"))
  _ = folder.feed(line)
  folder.mute(word, start)
  for _ in 0..5 { expect folder.feed(line) is none }
  expect folder.unmute(word)
  expect List.filled_by(3, _ => folder.feed(line)) == [:rare, :rare, none]
}

test "a muted word hides all but the first line of a new template, even in a reply" {
  var folder = Folder.new()
  folder.mute("printer", start)
  if each(false, true) { folder.expect_reply(start) }
  expect List.filled_by(3, n => folder.feed(warning(n))) == [:new_template, none, none]
  expect List.filled_by(2, _ => folder.feed("printer on fire")) == [:new_template, none]
}

test "a muted word doesn't hide a followed parcel" {
  var folder = flooded()
  folder.follow("PK77")
  folder.mute(each("york", "PK77"), start)
  expect folder.feed(scan(77)) == :followed
  expect folder.unfollow("PK77") and folder.feed(scan(77)) is none
  expect folder.counters[1].count == 1
}

test "one-off messages don't push out a muted one that keeps coming" {
  var folder = Folder.new()
  _ = folder.feed(warning(1))
  folder.mute("printer", start)
  for n in 1..1100 {
    _ = folder.feed("{word_for(n)}= x", after: 1s * n)
    if n % 11 == 0 { expect folder.feed(warning(n), after: 1s * n) is none }
  }
}

// All but the first two have as many words as each other, and most of the same ones. But each has
// something of its own, so its first line with no muted word is news.
table Message | start: Str {
  scan        | "scan"
  alarm       | "belt 4 has jammed on"
  load        | "loaded on van"
  load_bike   | "loaded on bike"
  load_bay    | "loaded on B7"
  lost        | "lost on van"
  found       | "found under van"
  load_to     | "loaded to= van"
  load_from   | "loaded from= van"
}

type Parcel = Int where 100 <= it < 112

// A few have another start, with the same outline.
fn parcel_name(parcel: Int) -> Text {
  if parcel % 5 == 4 { "PKE{parcel}" } else { "PK{parcel}" }
}

// These overlap each other, the messages and the parcels.
table MutedWord | text: Str {
  van           | "van"
  van_capitals  | "VAN"
  part_of_word  | "Load"
  jammed        | "jammed"
  parcels       | "pk10"
}

type Step =
  | print(Message, Parcel, times: u8)
  | flood(Message)
  | follow(Parcel)
  | unfollow(Parcel)
  | mute(MutedWord)
  | unmute(MutedWord)
  | command
  | wait(u8)

fn Step.lines(self) -> List<(Message, Int)> {
  match self {
    :print(message, parcel, times) => List.filled(times % 8, (message, Int(parcel)))
    :flood(message) => List.filled_by(12, n => (message, 100 + n))
    else => []
  }
}

// Checks the spec's rules at each step, and that the plain model folds the same lines in the same
// counters.
fn check_session(steps: [Step]) {
  var folder = Folder.new(), model = PlainFolder.new(), now = 0s, replies_until = 0s
  var followed = Set<Int>(), seen = Set<Message>(), received = 0, shown = 0
  for step in steps {
    match step {
      :print(_, _, _) | :flood(_) => for (message, parcel) in step.lines() {
        line = "{message.start} {parcel_name(parcel)}"
        is_shown = folder.feed(line, after: now) is not none
        is_first = not model.has_muted_word(line) and seen.add(message)
        if is_first or followed.has(parcel) { expect is_shown }
        if not followed.has(parcel) {
          expect is_shown == model.feed(line, now, now < replies_until)
        }

        received += 1
        shown += Int(is_shown)
      }
      :follow(parcel) => {
        folder.follow(parcel_name(parcel))
        _ = followed.add(parcel)
      }
      :unfollow(parcel) =>
        expect folder.unfollow(parcel_name(parcel)) == followed.swap_remove(parcel)
      :mute(word) => {
        folder.mute(word.text, start + now)
        model.mute(word.text)
      }
      :unmute(word) => expect folder.unmute(word.text) == model.unmute(word.text)
      :command => {
        folder.expect_reply(start + now)
        replies_until = now + 1s
      }
      :wait(tenths) => now += 100ms * Int(tenths)
    }

    expect (folder.received, folder.shown, folder.folded()) == (received, shown, received - shown)
  }

  expect folder.counters.map(counter => (counter.count, counter.latest.map(line => line)))
    == model.folded_lines().map(lines => (Int(lines.size), copy lines.last_items(200)))
}

test "the spec's rules hold through any session" (steps: List<Step>) { check_session(steps) }

test "a message isn't lost among floods of two others that look like it" {
  for first in Message.all {
    for second in Message.all {
      for third in Message.all {
        check_session([:flood(first), :flood(second), :flood(third)])
      }
    }
  }
}
