import random

// ---- New messages and rare values ----

test "new messages and odd values are shown in the middle of a flood" {
  var folder = flooded()
  expect folder.feed("database connection lost") == :new_template
  expect folder.feed("scan PK7 at York status DAMAGED") == :rare
  expect folder.feed(scan(8)) is none
}

test "a message that comes once a minute is always shown" {
  var folder = Folder.new()
  for minute in 0..100 {
    expect folder.feed("backup done", after: 1m * minute) is not none
  }
}

test "one-off messages push out only each other" {
  var folder = flooded()
  for n in 0..1100 { expect folder.feed("{word_for(n)}= x") == :new_template }
  expect folder.candidates.size == 1000
  expect folder.feed(scan(1)) is none

  // The latest is remembered, and the earliest is new again.
  expect folder.feed("bajj= x") == :rare
  expect folder.feed("a= x") == :new_template
}

test "a burst of messages at startup doesn't hide a new one a minute later" {
  var folder = Folder.new(), now = 0s
  for n in 0..20 {
    _ = folder.feed("INFO [main] {word_for(n)} {word_for(n + 50)}")
  }

  folder.flood_for(1m, edit now, _ => "INFO [main] scan ok")
  expect folder.feed("INFO [main] database corrupted", after: now) is not none
}

// Lines like the flood's, whose last two words run through so many values.
type Burst { lines: u8, subjects: u8, states: u8, pause_tenths: u8 }

test "whatever came before, a new word stands out in a flood that has been steady" (
  bursts: List<Burst>,
) {
  var folder = Folder.new(), now = 0s
  for burst in bursts.first_items(5) {
    for n in 0..Int(burst.lines) {
      (subject, state) = (n % (Int(burst.subjects) + 1), n % (Int(burst.states) + 1))
      _ = folder.feed("INFO [main] {word_for(subject)} {word_for(state)}", after: now)
    }

    now += 100ms * Int(burst.pause_tenths)
  }

  folder.flood_for(21s, edit now, _ => "INFO [main] a a")
  expect folder.feed("INFO [main] a a", after: now) is none
  expect folder.feed("INFO [main] {each("a NEW", "NEW a", "NEW NEW")}", after: now) is not none
}

test "a new status code is shown, even after nine rare ones that came a minute apart" {
  var folder = Folder.new(), now = 0s
  for code in 400..409 {
    folder.flood_for(1m, edit now, n => "scan PK{n} status=200")
    expect folder.feed("scan PK1 status={code}", after: now) is not none
  }

  expect folder.feed("scan PK1 status=500", after: now + 5s) is not none
}

// Up to seven lines, each with a value that has never been seen.
type Incident { lines: u8, has_digits: Bool }

test "a steady value's rare rivals are all shown, however many incidents there have been" (
  incidents: List<Incident>,
) {
  usual = each("200", "ok")
  var folder = Folder.new(), now = 0s, code = 300
  for incident in incidents.first_items(12) {
    folder.flood_for(11s, edit now, n => "scan PK{n} status={usual}")
    for _ in 0..incident.lines % 8 {
      code += 1
      value = if incident.has_digits { "{code}" } else { word_for(code) }
      expect folder.feed("scan PK1 status={value}", after: now) is not none
    }

    expect folder.feed("scan PK1 status={usual}", after: now) is none
  }
}

test "a number that moves on slowly comes to vary freely, even if the last one lingers" {
  var folder = Folder.new(), now = 0s
  for batch in 1..20 {
    shown = folder.shown
    folder.flood_for(30s, edit now, ms => "batch {batch - Int(ms % 30_000 == 200)} is open")
    if batch > 9 { expect folder.shown == shown }
  }
}

// ---- Words that have a digit ----

fn random_text(edit rng: random.Rng, alphabet: Str, size: Size) -> Text {
  List.filled_by(size, _ => "{Char(alphabet[rng.below(alphabet.size)])}").join("")
}

const hex_digits = "0123456789abcdef"
const letters_and_digits = "0123456789abcdefghijklmnopqrstuvwxyz"

test "an odd word with a digit is shown where numbers vary freely" {
  var folder = flooded()
  expect folder.feed("scan {each("E500_TIMEOUT", "error2=")} at York status ok") is not none
}

test "a new message is shown when its verb is joined to the parcel's number" {
  var folder = Folder.new()
  for parcel in 1000..1500 { _ = folder.feed("INFO scanned(PK{parcel})") }
  expect folder.feed("INFO destroyed(PK1500)") is not none
}

test "seven such messages at once are all shown, and so are two more 12 s later" {
  var folder = Folder.new()
  for parcel in 0..1400 {
    now = 10ms * parcel
    expect (folder.feed("scanned(PK{parcel})", after: now) is none) == (parcel >= 9)
    verbs = match parcel {
      100 => "lost stolen torn wet held late moved"
      1300 => "burnt destroyed"
      else => ""
    }

    for verb in verbs.words() { expect folder.feed("{verb}(PK7)", after: now) is not none }
  }

  expect folder.shown == 9 + 9
}

test "a new message is shown when the flood's words have a digit and many outlines" {
  chinese = "北京 上海 广州 深圳 天津 重庆 成都 武汉 南京 杭州"
  english = "Leeds York Hull Bath Derby Luton Ely Wells Truro Ripon"
  (shape, places, alarm) = each(
    ("包裹PKx已在C扫描", chinese, "错误：传送带3起火"),
    ("[tracker] 包裹PKx已在C扫描", chinese, "[tracker] 错误：传送带3起火"),
    ("scanned(PKx@C)", english, "FIRE(belt3)"),
  )
  cities = places.words().list()
  var folder = Folder.new()
  for n in 0..1000 {
    _ = folder.feed(shape.replace("x", "{100_000 + n}").replace("C", cities[n % 10]))
  }

  expect folder.feed(alarm) is not none
  expect (folder.received, folder.shown, folder.folded()) == (1001, 10, 991)
}

// What a word has before its first digit. Some differ only in letters that a hash could have.
table WordStart | text: Str {
  nothing       | ""
  parcel        | "PK"
  error         | "E"
  added         | "added(PK"
  dead          | "dead(PK"
  scanned       | "scanned(PK"
  fire          | "FIRE(belt"
  disk          | "/dev/sda"
  chinese       | "包裹PK"
  alarm         | "错误：传送带"
}

test "a word with an unusual start is shown, however freely the rest varies" (
  usual: (WordStart, WordStart),
  incidents: List<List<WordStart>>,
  tail_size: u8,
  tenths: u8,
) {
  var folder = Folder.new(), rng = random.new(1), now = 0s
  for odd in incidents.first_items(4) {
    others = odd.first_items(6).filter(each => each != usual.0 and each != usual.1)
    flood = List.filled_by(60, n => if n % 2 == 0 { usual.0 } else { usual.1 })
    for at, word_start in flood + Set.of(others).keys() {
      tail = random_text(edit rng, letters_and_digits, Int(tail_size) % 12 + 4)
      is_shown = folder.feed("{word_start.text}{rng.below(99_999)}@{tail}", after: now) is not none
      if at >= 30 { expect is_shown == (at >= 60) }
      if at < 60 { now += 200ms + 100ms * (Int(tenths) % 9) }
    }
  }
}

test "a flood of hashes is folded after nine lines" {
  var folder = Folder.new(), rng = random.new(each(0..10))
  for _ in 0..1000 {
    _ = folder.feed("stored {random_text(edit rng, hex_digits, 32)}")
  }

  expect (folder.received, folder.shown, folder.folded()) == (1000, 9, 991)
}

test "a flood of random ids is folded, however slowly it comes" {
  var folder = Folder.new(), rng = random.new(each(0..30))
  gap = each(0s, 200ms, 1s, 3s, 9s)
  for n in 0..100 {
    _ = folder.feed("stored {random_text(edit rng, letters_and_digits, 16)}", after: gap * n)
  }

  expect folder.counters.size == 1 and folder.shown <= 25
}

type Id = serial | parcel | clock | hash | uuid

fn Id.written(self, n: Int) -> Text {
  hex = (n * 2_654_435_761 % (1 << 32)).hex(8)
  match self {
    :serial => "{n}"
    :parcel => "PK{n}"
    :clock => "12:00:{n.zero_pad(2)}"
    :hash => "{hex}0"
    :uuid => "{hex}-{hex[..4]}-4{hex[5..]}"
  }
}

test "a new word is shown and the flood is folded, however the word is joined to an id" (
  id: Id,
  joint: List<u8>,
  is_word_first: Bool,
) {
  marks = " !#$%&'()*+,-./:;<=>?@[]^_|~"
  glue = joint.first_items(2).map(n => "{Char(marks[Int(n) % marks.size])}").join("")
  var folder = Folder.new()
  for n in 0..60 {
    word = if n == 40 { "lost" } else if n == 50 { "FATAL" } else { "scanned" }
    line = if is_word_first { "{word}{glue}{id.written(n)}" } else { "{id.written(n)}{glue}{word}" }
    is_shown = folder.feed(line) is not none
    if n >= 9 { expect is_shown == (word != "scanned") }
  }
}

// ---- Replies ----

test "a prompt reply of a new shape is shown whole, while the flood stays folded" {
  var folder = flooded()
  folder.expect_reply(time_zero)
  for row in 0..50 {
    expect folder.feed("van {row} is loading", after: 999ms) is not none
    expect folder.feed(scan(row), after: 999ms) is none
  }

  expect List.filled_by(4, _ => folder.feed("tick", after: 1s)).last() == some(none)
}

test "a reply with the flood's own shape is folded with it" {
  var folder = flooded()
  folder.expect_reply(time_zero)
  for row in 0..30 { expect folder.feed(scan(row)) is none }
}

test "a reply that comes after a second is learned and folded like any other output" {
  var folder = flooded()
  folder.expect_reply(time_zero)
  delay = each(1s, 1300ms)
  for row in 0..30 {
    expect (folder.feed("van {row} is loading", after: delay) is not none) == (row < 9)
  }
}
