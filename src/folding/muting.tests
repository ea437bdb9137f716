fn warning(n: Int) -> Text { "WARN label printer {n} is low on paper" }

test "a muted word's lines are counted, whether rare, common or a reply" {
  var folder = flooded()
  _ = folder.feed(warning(1))
  folder.mute("printer", time_zero)
  folder.mute("K77", time_zero)
  expect folder.feed(scan(77)) is none
  folder.expect_reply(time_zero)
  expect folder.feed(warning(2)) is none
  expect folder.feed(warning(3), after: 11s) is none
  expect folder.counts()
    == [("scan * at York status ok", 491), ("muted: printer", 2), ("muted: K77", 1)]
}

test "a line goes to the lowest-numbered counter that mutes it, even one that was resumed" {
  var folder = Folder.new()
  _ = folder.feed(warning(1))
  for word in ["PAPER", "printer", "paper"] { folder.mute(word, time_zero) }
  _ = folder.feed(warning(2))
  for _ in 0..2 { _ = folder.feed("WARN label printer 3 is low on ink") }
  expect folder.counts() == [("muted: PAPER", 1), ("muted: printer", 2)]

  expect folder.unmute("Paper") and not folder.unmute("PAPER") and not folder.unmute("print")
  _ = folder.feed(warning(4))
  expect folder.counts() == [("unmuted: PAPER", 1), ("muted: printer", 3)]

  folder.mute("paper", time_zero)
  _ = folder.feed(warning(5))
  expect folder.counts() == [("muted: PAPER", 2), ("muted: printer", 3)]
}

test "muted lines make neither their template nor their values common" {
  var folder = flooded()
  (line, word) = each((warning(1), "printer"), ("scan PK7 at York status LOST" + "", "lost"))
  _ = folder.feed(line)
  folder.mute(word, time_zero)
  for _ in 0..5 { expect folder.feed(line) is none }
  expect folder.unmute(word)
  expect List.filled_by(3, _ => folder.feed(line)) == [:rare, :rare, none]
}

test "a muted word hides all but the first line of a new template, even in a reply" {
  var folder = Folder.new()
  folder.mute("printer", time_zero)
  if each(false, true) { folder.expect_reply(time_zero) }
  expect List.filled_by(3, n => folder.feed(warning(n))) == [:new_template, none, none]
  expect List.filled_by(2, _ => folder.feed("printer on fire")) == [:new_template, none]
}

test "a muted word doesn't hide a followed parcel" {
  var folder = flooded()
  folder.follow("PK77")
  folder.mute(each("york", "PK77"), time_zero)
  expect folder.feed(scan(77)) == :followed
  expect folder.unfollow("PK77") and folder.feed(scan(77)) is none
  expect folder.counters[1].count == 1
}

test "one-off messages don't push out a muted one that keeps coming" {
  var folder = Folder.new()
  _ = folder.feed(warning(1))
  folder.mute("printer", time_zero)
  for n in 1..1100 {
    _ = folder.feed("{word_for(n)}= x", after: 1s * n)
    if n % 11 == 0 { expect folder.feed(warning(n), after: 1s * n) is none }
  }
}
