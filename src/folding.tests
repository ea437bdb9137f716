// The tests of one subject are beside its part, in folding/.

import ./plain_folder { PlainFolder }

// ---- Helpers, which those tests share ----

const time_zero = MonotonicTime.distant_past()

// Returns why the line was shown, or none if it was folded.
fn Folder.feed(edit self, line: Str, after: Duration = 0s) -> Reason? {
  printed = @receive(:whole(line), time_zero + after) else return none
  expect printed.text == line
  printed.reason
}

// Feeds a flood of five lines a second, and moves the time on.
fn Folder.flood_for(edit self, time: Duration, edit now: Duration, line: fn(Int) -> Text) {
  for _ in 0..time.ms() / 200 {
    _ = @feed(line(now.ms()), after: now)
    now += 200ms
  }
}

fn Folder.counts(self) -> List<(Text, Int)> {
  @counters.map(counter => (counter.label(), counter.count))
}

fn scan(parcel: Int) -> Text { "scan PK{parcel} at York status ok" }

fn flooded() -> Folder {
  var folder = Folder.new()
  for parcel in 1000..1500 { _ = folder.feed(scan(parcel)) }
  folder
}

// A different word for each number, with no digit in it.
fn word_for(n: Int) -> Text {
  "{n}".bytes.map(digit => "{Char(digit - '0' + 'a')}").join("")
}

// ---- The totals ----

test "a repeated line is shown three times, and then counted" {
  var folder = Folder.new()
  expect List.filled_by(5, _ => folder.feed("tick")) == [:new_template, :rare, :rare, none, none]
  expect (folder.received, folder.shown, folder.folded()) == (5, 3, 2)
}

test "a long line is shown in all its parts, and counts once" {
  var folder = Folder.new()
  for _ in 0..10 {
    expect folder.receive(:start_of_long_line("a"), time_zero)?.text == "a"
    expect folder.receive(:more_of_long_line("b"), time_zero)?.text == "b"
  }

  expect (folder.received, folder.shown) == (10, 10)
}

// ---- Drawn sessions, which mix all the subjects ----

// All but the first two have as many words as each other, and most of the same ones. But each has
// something of its own, so its first line with no muted word is news.
table Message | wording: Str {
  scan        | "scan"
  alarm       | "belt 4 has jammed on"
  load        | "loaded on van"
  load_bike   | "loaded on bike"
  load_bay    | "loaded on B7"
  lost        | "lost on van"
  found       | "found under van"
  load_to     | "loaded to= van"
  load_from   | "loaded from= van"
}

type Parcel = Int where 100 <= it < 112

// A few of these words have another start, with the same outline.
fn parcel_name(parcel: Int) -> Text {
  if parcel % 5 == 4 { "PKE{parcel}" } else { "PK{parcel}" }
}

// These overlap each other, the messages and the parcels.
table MutedWord | text: Str {
  van           | "van"
  van_capitals  | "VAN"
  part_of_word  | "Load"
  jammed        | "jammed"
  parcels       | "pk10"
}

type Step =
  | print(Message, Parcel, times: u8)
  | flood(Message)
  | follow(Parcel)
  | unfollow(Parcel)
  | mute(MutedWord)
  | unmute(MutedWord)
  | command
  | wait(u8)

fn Step.lines(self) -> List<(Message, Int)> {
  match self {
    :print(message, parcel, times) => List.filled(times % 8, (message, Int(parcel)))
    :flood(message) => List.filled_by(12, n => (message, 100 + n))
    else => []
  }
}

// Checks the spec's rules at each step, and that the plain model folds the same lines in the same
// counters.
fn check_session(steps: [Step]) {
  var folder = Folder.new(), model = PlainFolder.new(), now = 0s, replies_until = 0s
  var followed = Set<Int>(), seen = Set<Message>(), received = 0, shown = 0
  for step in steps {
    match step {
      :print(_, _, _) | :flood(_) => for (message, parcel) in step.lines() {
        line = "{message.wording} {parcel_name(parcel)}"
        is_shown = folder.feed(line, after: now) is not none
        is_first = not model.has_muted_word(line) and seen.add(message)
        if is_first or followed.has(parcel) { expect is_shown }
        if not followed.has(parcel) {
          expect is_shown == model.feed(line, now, now < replies_until)
        }

        received += 1
        shown += Int(is_shown)
      }
      :follow(parcel) => {
        folder.follow(parcel_name(parcel))
        _ = followed.add(parcel)
      }
      :unfollow(parcel) =>
        expect folder.unfollow(parcel_name(parcel)) == followed.swap_remove(parcel)
      :mute(word) => {
        folder.mute(word.text, time_zero + now)
        model.mute(word.text)
      }
      :unmute(word) => expect folder.unmute(word.text) == model.unmute(word.text)
      :command => {
        folder.expect_reply(time_zero + now)
        replies_until = now + 1s
      }
      :wait(tenths) => now += 100ms * Int(tenths)
    }

    expect (folder.received, folder.shown, folder.folded()) == (received, shown, received - shown)
  }

  expect folder.counters.map(counter => (counter.count, counter.latest.map(line => line)))
    == model.folded_lines().map(lines => (Int(lines.size), copy lines.last_items(200)))
}

test "the spec's rules hold through any session" (steps: List<Step>) { check_session(steps) }

test "a message isn't lost among floods of two others that look like it" {
  for first in Message.all {
    for second in Message.all {
      for third in Message.all {
        check_session([:flood(first), :flood(second), :flood(third)])
      }
    }
  }
}
