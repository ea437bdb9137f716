// A template is the shape of a repeated message. It learns which of its words vary, and which
// values are common in each place, so that an odd value stands out in an ordinary message. Its
// label is the text that its counter is drawn with.

import ./words { Word }

// Something is common once it has been seen this many times, until it goes quiet.
pub const sightings_to_be_common = 3
pub const quiet_time = 10s

// What a place keeps lists of. A list that's full forgets some of its quiet values, or a day's rare
// ones would add up to a place where anything goes. If there's still no room for a value, that list
// varies freely.
table ValueKind | full_size: Size | forgets: Forgetting {
  plain_word    | 16              | :all_quiet
  number        | 8               | :outlasted
  time_of_day   | 8               | :outlasted  // It joins the numbers, but only an empty list.
  outline       | 8               | :outlasted
  start         | 8               | :all_quiet
}

// A quiet value is outlasted if an earlier one or a plain word is still common in its place, as 200
// or `ok` is after a 404. A serial number that moves on slowly isn't, so it does come to vary
// freely.
type Forgetting = all_quiet | outlasted

// Starts also vary freely while this many of a place's last 32 were new. Random ids may come too
// slowly to keep a list full.
const new_starts_to_vary = 8

// A label gives a place's listed values that have been common, and any others that the counter has
// folded there. If that comes to more than this, the place is written as *.
const max_label_values = 3

pub type Template {
  slots: List<Slot>,
  streak: Streak,
  pub readonly last_seen: MonotonicTime,  // A muted line can move this on, but not the streak.
}
  // What a label has once had to cover, it always does.
  claim every method {
    every at: Int, text: Text {
      if (old self).covers(at, text) { @covers(at, text) }
    }
  }

// One place in a template. `first` is what the template's first line had there.
type Slot {
  first: Text,
  kind: words.Kind,
  follows_space: Bool,
  has_varied: Bool = false,
  numbers: Values = Values {},
  shapes: Box<Shapes>? = none,  // It's made for the first number. Most places never have one.
  plain_words: Values = Values {},

  // What the counter's lines have had here. Unlike the lists above, it's never forgotten, but it
  // stops growing once there's too much for a label. `first` has a flag in place of an entry, since
  // most places never hold anything else, and would each need a list and a second copy of it.
  has_folded_first: Bool = false,
  others_folded: List<Text> = [],
}
  claim @has_varied or (@numbers.has_only(@first) and @plain_words.has_only(@first))
  claim @has_varied or @others_folded.is_empty()

type Values {
  listed: List<Value> = [],
  last_overflow: MonotonicTime? = none,  // When a value last found no room in the list.
}

// What a place's numbers look like, since they may have a message joined to them. Their starts can
// tell messages apart even if the outlines vary freely.
type Shapes {
  outlines: Values = Values {},
  starts: Values = Values {},
  new_starts: u32 = 0,  // A bit for each of the latest, set if it was unlisted or had gone quiet.
}

type Value { text: Text, streak: Streak, was_common: Bool = false }

// A run of sightings with no quiet time between them.
type Streak { count: Int, last: MonotonicTime }

// To fit, a line needs as many words, the same keys, and agreement in at least half of the
// places. Numbers aren't compared, or a timestamp would make any two short messages look alike.
pub spec fn Template.fits(self, line: [Word]) -> Bool {
  line.size == @slots.size
    and 2 * @places_agreed(line, line.size) >= @places_compared(line, line.size)
    and (every at in 0..line.size {
      if line[at].kind is :key or @slots[at].kind is :key { @slots[at].agrees(line[at]) }
    })
}

spec fn Template.places_compared(self, line: [Word], end: Int) -> Int {
  require end <= line.size and end <= @slots.size

  range_list(0, end).count(at => @slots[at].is_compared(line[at]))
}

spec fn Template.places_agreed(self, line: [Word], end: Int) -> Int {
  require end <= line.size and end <= @slots.size

  range_list(0, end).count(at => @slots[at].is_compared(line[at]) and @slots[at].agrees(line[at]))
}

spec fn Slot.is_compared(self, word: Word) -> Bool {
  not (@kind is :number and word.kind is :number)
}

spec fn Slot.agrees(self, word: Word) -> Bool { not @has_varied and word.text == @first }

// Whether the line has the template's own word in each place that has never varied.
pub spec fn Template.fixed_words_match(self, line: [Word]) -> Bool {
  line.size == @slots.size
    and (every at in 0..line.size { @slots[at].has_varied or line[at].text == @slots[at].first })
}

// Whether the label has to have this text in that place, or else a *.
pub spec fn Template.covers(self, at: Int, text: Str) -> Bool {
  @slots.get(at) is some(slot) and slot.covers(text)
}

spec fn Slot.covers(self, text: Str) -> Bool {
  @others_folded.size > max_label_values
    or if text == @first { @has_folded_first } else { @others_folded.has(text) }
}

// The words of the line that started the template.
pub spec fn Template.first_words(self) -> [Text] { @slots.map(slot => slot.first) }

// Whether the two have learned the same, so that they agree on what fits and what's common.
pub spec fn Template.knows_same_as(self, other: Template) -> Bool {
  @slots == other.slots and @streak == other.streak
}

spec fn Values.has_only(self, text: Str) -> Bool {
  @last_overflow is none and (every value in @listed { value.text == text })
}

pub fn Template.new(line: [Word], now: MonotonicTime) -> Template {
  claim result.first_words() == line.map(word => word.text)
  claim every at, slot in result.slots { slot.kind == line[at].kind and not slot.has_varied }

  var slots =
    line.map(word => Slot { first: word.text, kind: word.kind, follows_space: word.follows_space })

  for at, word in line { slots[at].learn(word, now) }
  Template { slots, streak: Streak.new(now), last_seen: now }
}

// Returns how many of the line's words agree with the template, or none if the line doesn't fit it.
pub fn Template.agreement(self, line: [Word]) -> Int? {
  claim (result is not none) == @fits(line)
  claim if result is some(agreed) { agreed >= 0 }

  if line.size != @slots.size { return none }
  var agreed = 0, differed = 0
  for at, slot in @slots {
    invariant agreed == @places_agreed(line, at)
    invariant agreed + differed == @places_compared(line, at)

    word = line[at]
    if word.kind is :number and slot.kind is :number { continue }
    if not slot.has_varied and word.text == slot.first {
      agreed += 1
    } else if word.kind is :key or slot.kind is :key {
      return none
    } else {
      differed += 1
    }
  }

  if agreed >= differed { agreed } else { none }
}

// Whether the template is common, and each of the line's words is common in its place.
pub fn Template.is_routine(self, line: [Word], now: MonotonicTime) -> Bool {
  claim if result { @fixed_words_match(line) }

  @streak.is_common(now)
    and line.size == @slots.size
    and (every at in 0..line.size { @slots[at].is_common(line[at], now) })
}

pub fn Template.learn(edit self, line: [Word], now: MonotonicTime) {
  require line.size == @slots.size

  claim @first_words() == (old self).first_words()
  claim every at, slot in @slots { slot.kind == (old @slots)[at].kind }
  claim if (old self).fits(line) { @fits(line) }

  // A place only counts as varying once a line has had another word there.
  claim every at in 0..line.size {
    @slots[at].has_varied == ((old @slots)[at].has_varied or line[at].text != @slots[at].first)
  }

  @last_seen = now
  @streak.extend(now)
  for at, word in line { @slots[at].learn(word, now) }
}

// Has the label cover this line from now on.
pub fn Template.note_folded(edit self, line: [Word]) {
  proved require @fixed_words_match(line)
  claim every at, word in line { @covers(at, word.text) }
  claim @first_words() == (old self).first_words() and @fixed_words_match(line)
  claim if (old self).fits(line) { @fits(line) }

  for at, word in line { @slots[at].note_folded(word.text) }
}

// Notes that the template is still in use, and learns nothing.
pub fn Template.keep_fresh(edit self, now: MonotonicTime) { @last_seen = now }

pub fn Template.size(self) -> Size { @slots.size }

// The template as a person reads it, such as `scan * at {York|Leeds}`.
pub fn Template.label(self) -> Text {
  if @slots.is_empty() { return "(a blank line)" }
  var label = ""
  for slot in @slots {
    if slot.follows_space and not label.is_empty() { label.push(' ') }
    label.add(slot.label())
  }

  label
}

fn Slot.label(self) -> Text {
  values = @label_values() else return "*"
  if values is [only] { only } else { "\{{values.join("|")}}" }
}

// Returns none for a place that's written as *. Rare values are left out, since their lines were
// shown and aren't in the counter.
fn Slot.label_values(self) -> List<Text>? {
  claim if result is some(values) {
    every text: Text {
      if @covers(text) { values.has(text) }
    }
  }

  if not @has_varied { return [@first] }
  if @numbers.last_overflow is not none or @plain_words.last_overflow is not none { return none }
  listed = @numbers.listed + @plain_words.listed
  var values = listed.filter(value => value.was_common).map(value => value.text)
  if values.is_empty() or @others_folded.size > max_label_values { return none }
  if @has_folded_first { values.push_unique(@first) }
  for text in @others_folded { values.push_unique(text) }
  if values.size > max_label_values { none } else { values }
}

fn Slot.note_folded(edit self, text: Str) {
  proved require @has_varied or text == @first

  if text == @first {
    @has_folded_first = true
  } else if @others_folded.size <= max_label_values and not @others_folded.has(text) {
    @others_folded.push(text)
  }
}

fn Slot.is_common(self, word: Word, now: MonotonicTime) -> Bool {
  if word.kind is :number {
    @numbers.is_common(word.text, now) and @shapes is some(shapes) and shapes.is_common(word, now)
  } else {
    @plain_words.is_common(word.text, now)
  }
}

fn Slot.learn(edit self, word: Word, now: MonotonicTime) {
  if word.text != @first { @has_varied = true }
  if word.kind is not :number { return @plain_words.learn(:plain_word, word.text, now) }

  has_common_word = @plain_words.listed.any(value => value.streak.is_common(now))
  kind: ValueKind = if word.is_time() { :time_of_day } else { :number }
  @numbers.learn(kind, word.text, now, has_common_word)
  if @shapes is none { @shapes = Box.of(Shapes {}) }
  if edit @shapes is some(shapes) { shapes.learn(word, now, has_common_word) }
}

fn Shapes.is_common(self, number: Word, now: MonotonicTime) -> Bool {
  @outlines.is_common(number.outline(), now)
    and (@new_starts.count_ones() >= new_starts_to_vary or @starts.is_common(number.start(), now))
}

fn Shapes.learn(edit self, number: Word, now: MonotonicTime, has_common_word: Bool) {
  @outlines.learn(:outline, number.outline(), now, has_common_word)

  start = number.start()
  is_new = not @starts.listed.any(value => value.text == start and not value.streak.is_quiet(now))
  @new_starts = (@new_starts <<% 1) | u32(Int(is_new))
  @starts.learn(:start, start, now)
}

fn Values.is_common(self, text: Str, now: MonotonicTime) -> Bool {
  @varies_freely(now) or @listed.any(value => value.text == text and value.streak.is_common(now))
}

fn Values.varies_freely(self, now: MonotonicTime) -> Bool {
  @last_overflow is some(time) and now - time <= quiet_time
}

// `has_common_word` is whether a plain word is common in this place, which can outlast a value.
// This runs for every word, and inlining lets each caller's kind be worked out in advance.
inline fn Values.learn(
  edit self,
  kind: ValueKind,
  text: Str,
  now: MonotonicTime,
  has_common_word: Bool = false,
) {
  if @listed.size >= kind.full_size { @forget(kind.forgets, now, has_common_word) }
  room = if kind is :time_of_day { 1 } else { kind.full_size }
  if @listed.find_where(value => value.text == text) is some(at) {
    edit value = @listed[at]
    value.streak.extend(now)
    if value.streak.is_common(now) { value.was_common = true }
  } else if @listed.size < room {
    @listed.push(Value { text, streak: Streak.new(now) })
  } else {
    @last_overflow = now
  }
}

fn Values.forget(edit self, which: Forgetting, now: MonotonicTime, has_common_word: Bool) {
  match which {
    :all_quiet => @listed.retain(value => not value.streak.is_quiet(now))
    :outlasted => {
      var is_outlasted = has_common_word
      @listed.retain(value => {
        if value.streak.is_common(now) { is_outlasted = true }
        not (is_outlasted and value.streak.is_quiet(now))
      })
    }
  }
}

fn Streak.new(now: MonotonicTime) -> Streak { Streak { count: 1, last: now } }
fn Streak.is_quiet(self, now: MonotonicTime) -> Bool { now - @last > quiet_time }

fn Streak.is_common(self, now: MonotonicTime) -> Bool {
  @count >= sightings_to_be_common and not @is_quiet(now)
}

fn Streak.extend(edit self, now: MonotonicTime) {
  @count = if @is_quiet(now) { 1 } else { @count + 1 }
  @last = now
}
