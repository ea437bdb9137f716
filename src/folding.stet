// Decides whether each line is shown or folded, and keeps the count of both.

import ./lines { Piece }
import ./templates { Template }
import ./words { Word }

// How many of its latest lines a counter keeps. The log has all of them.
pub const lines_kept = 200

// How many templates without a counter are remembered, and how many words in all. Forgetting one
// only means that its next line is shown as new.
const max_candidates = 1000
const max_candidate_words = 100_000

// What the service prints this soon after a command is probably the reply.
const reply_time = 1s

pub type Folder {
  pub readonly received: Int = 0,
  pub readonly shown: Int = 0,
  pub readonly counters: List<Counter> = [],  // Counter number n is at n - 1, for good.
  pub readonly followed: List<Text> = [],
  candidates: List<Template> = [],
  replies_until: MonotonicTime = MonotonicTime.distant_past(),
  has_ever_muted: Bool = false,  // Until then, no time is spent looking for muted words.
  pub readonly pieces: ProofOnly<List<Piece>> = proof_only([]),  // All that it has received.
  pub readonly unfolded: ProofOnly<List<Piece>> = proof_only([]),  // Those that it returned.
}
  claim @received == @shown + @counters.sum(counter => counter.count)

  // No parcel is listed twice, so one :unfollow is always enough.
  claim every later in 0..@followed.size {
    every earlier in 0..later { not is_same_parcel(@followed[earlier], @followed[later]) }
  }

  // No word has two counters, so one :unmute is always enough.
  claim every later in 0..@counters.size {
    every earlier in 0..later { not have_same_word(@counters[earlier], @counters[later]) }
  }

  claim @has_ever_muted or (every counter in @counters { counter.lower_word() is none })

  // A parcel is followed until it's unfollowed.
  claim every method except [unfollow, unfollow_all] { (old @followed).is_prefix_of(@followed) }

pub type Counter {
  source: Source,
  pub readonly count: Int = 0,
  pub readonly latest: Deque<Text> = Deque(),
}
  claim @latest.size == min(@count, lines_kept)

// What brings lines to a counter. The box keeps counters small, since each line visits them all.
type Source = template(Template) | mute(Box<Mute>)

type Mute {
  word: Text,  // As it was first typed.
  lower_word: Text,
  is_on: Bool = true,
  last_active: MonotonicTime,  // When it last took a line, or else was made.
}
  claim @lower_word == @word.lower_ascii()

pub data ShownLine { text: Text, reason: Reason }
pub type Reason = new_template | rare | followed

type Verdict = show(Reason) | fold(Size)

pub fn Folder.new() -> Folder { Folder {} }

pub fn Folder.folded(self) -> Int {
  claim result + @shown == @received

  @counters.sum(counter => counter.count)
}

// Returns what to print, or none if the line was folded. A line that's too long to be held whole is
// never folded, since any part of it might name a parcel.
pub fn Folder.receive(edit self, piece: Piece, now: MonotonicTime) -> ShownLine? {
  claim @received == old @received + if piece is :more_of_long_line(_) { 0 } else { 1 }
  claim @followed == old @followed
  claim @pieces == old @pieces + [piece]
  claim @unfolded == if result is none { old @unfolded } else { old @unfolded + [piece] }

  // A line goes to the screen, or to one counter that it fits or that mutes it, and never to both.
  claim if result is some(printed) {
    printed.text == piece.content() and was_shown(old self, self, piece)
  } else {
    piece is :whole(line)
      and (was_folded(old self, self, line, words.split(line)) or was_muted(old self, self, line))
  }

  // A line that names a followed parcel is shown, in capitals or not.
  claim if piece is :whole(line) {
    every parcel: Text {
      if (old self).follows(parcel) and line.lower_ascii().contains(parcel.lower_ascii()) {
        result is not none
      }
    }
  }

  // Any other line with a muted word is muted, unless it fits no template.
  claim if piece is :whole(line) and (old self).mutes(line) {
    (any parcel in old @followed { line.lower_ascii().contains(parcel.lower_ascii()) })
      or is_unfamiliar(old self, words.split(line))
      or (result is none
        and was_muted(old self, self, line)
        and has_learned_nothing(old self, self))
  }

  // The service's output neither mutes a word nor unmutes one.
  claim has_same_mutes(old self, self)

  // A line that fits no template is shown.
  claim if piece is :whole(line) and is_unfamiliar(old self, words.split(line)) {
    result is not none
  }

  // However lines are matched, no counter or template comes into being unseen.
  claim if piece is :whole(_)
      and counters_and_candidates(self) > counters_and_candidates(old self) {
    result is not none
  }

  // That includes a template that takes a stale one's place. It's made of the very line that's
  // shown.
  claim every first_words: List<Text> {
    if @has_template(first_words) and not (old self).has_template(first_words) {
      piece is :whole(line)
        and first_words == words.split(line).map(word => word.text)
        and result is not none
    }
  }

  printed: ShownLine? = match piece {
    :whole(line) => @receive_line(line, now)
    :start_of_long_line(text) => @show(text, :rare)
    :more_of_long_line(text) => ShownLine { text, reason: :rare }
  }

  @pieces = proof_only(@pieces + [piece])
  @unfolded = proof_only(if printed is none { @unfolded } else { @unfolded + [piece] })
  printed
}

spec fn was_shown(before: Folder, after: Folder, piece: Piece) -> Bool {
  after.shown == before.shown + Int(piece.starts_line())
    and after.counters.size == before.counters.size
    and (every at in 0..after.counters.size { has_same_lines(before, after, at) })
}

spec fn was_folded(before: Folder, after: Folder, line: Str, its_words: [Word]) -> Bool {
  after.shown == before.shown
    and after.counters.size >= before.counters.size
    and (any at in 0..after.counters.size {
      after.counters[at].can_fold(its_words) and is_only_taker(before, after, line, at)
    })
}

spec fn Counter.can_fold(self, line: [Word]) -> Bool {
  @source is :template(template)
    and template.fits(line)
    and template.fixed_words_match(line)
    and (every at, word in line { template.covers(at, word.text) })
}

// The line went to the lowest-numbered of the counters that mute it.
spec fn was_muted(before: Folder, after: Folder, line: Str) -> Bool {
  after.shown == before.shown
    and after.counters.size == before.counters.size
    and (any at in 0..before.counters.size {
      before.is_first_to_mute(line, at) and is_only_taker(before, after, line, at)
    })
}

spec fn Folder.is_first_to_mute(self, line: Str, at: Int) -> Bool {
  0 <= at < @counters.size
    and @counters[at].mutes(line)
    and (every earlier in 0..at { not @counters[earlier].mutes(line) })
}

spec fn Folder.mutes(self, line: Str) -> Bool {
  any counter in @counters { counter.mutes(line) }
}

spec fn Counter.mutes(self, line: Str) -> Bool {
  @source is :mute(mute) and mute.is_on and line.lower_ascii().contains(mute.word.lower_ascii())
}

spec fn has_learned_nothing(before: Folder, after: Folder) -> Bool {
  after.counters.size == before.counters.size
    and after.candidates.size == before.candidates.size
    and (every at in 0..after.counters.size {
      if before.counters[at].source is :template(_) {
        after.counters[at].source == before.counters[at].source
      }
    })
    and (every at in 0..after.candidates.size {
      after.candidates[at].knows_same_as(before.candidates[at])
    })
}

// The counter at `at` has counted the line and kept it, and no other has.
spec fn is_only_taker(before: Folder, after: Folder, line: Str, at: Int) -> Bool {
  after.count_at(at) == before.count_at(at) + 1
    and after.latest_at(at) == before.latest_at(at).last_items(199) + [line]
    and (every other in 0..after.counters.size {
      other == at or has_same_lines(before, after, other)
    })
}

spec fn has_same_lines(before: Folder, after: Folder, at: Int) -> Bool {
  after.count_at(at) == before.count_at(at) and after.latest_at(at) == before.latest_at(at)
}

// A counter that doesn't exist yet has no lines.
spec fn Folder.count_at(self, at: Int) -> Int { @counters.get(at)?.count else 0 }

spec fn Folder.latest_at(self, at: Int) -> [Text] {
  if @counters.get(at) is some(counter) { counter.latest.items() } else { [] }
}

spec fn is_unfamiliar(folder: Folder, line: [Word]) -> Bool {
  (every counter in folder.counters { not counter.fits(line) })
    and (every template in folder.candidates { not template.fits(line) })
}

spec fn Counter.fits(self, line: [Word]) -> Bool {
  @source is :template(template) and template.fits(line)
}

// It stays the same when a candidate gets a counter.
spec fn counters_and_candidates(folder: Folder) -> Int {
  folder.counters.size + folder.candidates.size
}

spec fn Folder.has_template(self, first_words: [Text]) -> Bool {
  (any counter in @counters {
    counter.source is :template(template) and template.first_words() == first_words
  }) or (any template in @candidates { template.first_words() == first_words })
}

fn Folder.receive_line(edit self, line: Str, now: MonotonicTime) -> ShownLine? {
  if @names_followed_parcel(line) { return @show(line, :followed) }
  verdict = match @find_muting_counter(line) {
    some(at) => @classify_muted(words.split(line), at, now)
    none => @classify(words.split(line), now)
  }

  match verdict {
    :show(reason) => @show(line, reason)
    :fold(at) => {
      @fold(line, at, now)
      none
    }
  }
}

// Any mention counts, even inside a longer word, since showing too much is the smaller mistake.
fn Folder.names_followed_parcel(self, line: Str) -> Bool {
  @followed.any(parcel => line.lower_ascii().contains(parcel.lower_ascii()))
}

fn Folder.find_muting_counter(self, line: Str) -> Size? {
  claim if result is some(at) { @is_first_to_mute(line, at) } else { not @mutes(line) }

  if not @has_ever_muted { return none }
  lower = line.lower_ascii()
  @counters.find_where(
    counter => counter.source is :mute(mute) and mute.is_on and lower.contains(mute.lower_word)
  )
}

// Even a muted word can't hide the first line of a new template. That template is then remembered,
// in a reply too, and kept from going stale. Otherwise its later lines would be shown as new.
fn Folder.classify_muted(edit self, line: [Word], muted_at: Size, now: MonotonicTime) -> Verdict {
  claim @counters == old @counters
  claim if is_unfamiliar(old self, line) {
    result is :show(:new_template)
  } else {
    result == :fold(muted_at) and has_learned_nothing(old self, self)
  }

  claim starts_template_only_if_shown(old self, self, line, result)

  if @counters.any(counter => counter.agreement(line) is not none) { return :fold(muted_at) }
  if closest(@candidates.size, at => @candidates[at].agreement(line)) is some(at) {
    @candidates[at].keep_fresh(now)
    return :fold(muted_at)
  }

  remember(edit @candidates, Template.new(line, now))
  :show(:new_template)
}

// Learns from the line, and gives its template a counter if this is the first line to be folded.
// A reply starts no template.
fn Folder.classify(edit self, line: [Word], now: MonotonicTime) -> Verdict {
  claim if is_unfamiliar(old self, line) { result is :show(:new_template) }
  claim every at in 0..@counters.size { has_same_lines(old self, self, at) }
  claim if result is :fold(at) {
    at < @counters.size and @counters.size >= old @counters.size and @counters[at].can_fold(line)
  } else {
    @counters.size == old @counters.size
  }

  claim starts_template_only_if_shown(old self, self, line, result)
  claim has_same_mutes(old self, self)

  is_reply = now < @replies_until
  if closest(@counters.size, at => @counters[at].agreement(line)) is some(at)
      and edit @counters[at].source is :template(template) {
    return if offer(edit template, line, is_reply, now) { :fold(at) } else { :show(:rare) }
  }

  if closest(@candidates.size, at => @candidates[at].agreement(line)) is some(at) {
    if not offer(edit @candidates[at], line, is_reply, now) { return :show(:rare) }
    @counters.push(Counter { source: :template(@candidates.remove(at)) })
    return :fold(@counters.size - 1)
  }

  if not is_reply { remember(edit @candidates, Template.new(line, now)) }
  :show(:new_template)
}

// Gives a template a line that fits it, and returns whether that's to be folded. Nothing new is
// learned from a reply, so that a table in reply doesn't fold itself.
fn offer(edit template: Template, line: [Word], is_reply: Bool, now: MonotonicTime) -> Bool {
  is_routine = template.is_routine(line, now)
  if is_routine or not is_reply { template.learn(line, now) }
  if is_routine { template.note_folded(line) }
  is_routine
}

spec fn starts_template_only_if_shown(
  before: Folder,
  after: Folder,
  line: [Word],
  verdict: Verdict,
) -> Bool {
  every first_words: List<Text> {
    if after.has_template(first_words) and not before.has_template(first_words) {
      verdict is :show(:new_template) and first_words == line.map(word => word.text)
    }
  }
}

fn Counter.agreement(self, line: [Word]) -> Int? {
  if @source is :template(template) { template.agreement(line) } else { none }
}

// Returns the position with the most agreement, and the earliest of those that tie.
fn closest(count: Size, agreement: fn(Size) -> Int?) -> Size? {
  claim if result is some(at) { at < count and agreement(at) is not none }
  claim if result is none {
    every at in 0..count { (agreement(at) else -1) < 0 }
  }

  var best: Size? = none, best_score = -1
  for at in 0..count {
    invariant if best is none {
      best_score == -1 and (every earlier in 0..at { (agreement(earlier) else -1) < 0 })
    }

    if agreement(at) is some(score) and score > best_score { (best, best_score) = (at, score) }
  }

  best
}

fn remember(edit candidates: List<Template>, take template: Template) {
  claim every kept in candidates {
    kept.first_words() == template.first_words()
      or (any earlier in old candidates { earlier.first_words() == kept.first_words() })
  }

  while (candidates.size >= max_candidates
        or candidates.sum(each => each.size()) > max_candidate_words)
      and candidates.find_min_by(each => each.last_seen) is some(stalest) {
    _ = candidates.remove(stalest)
  }

  candidates.push(template)
}

fn Folder.show(edit self, text: Str, reason: Reason) -> ShownLine {
  @received += 1
  @shown += 1
  ShownLine { text, reason }
}

fn Folder.fold(edit self, line: Str, at: Size, now: MonotonicTime) {
  claim is_only_taker(old self, self, line, at)
  claim has_learned_nothing(old self, self) and has_same_mutes(old self, self)

  @received += 1
  @counters[at].add(line, now)
}

fn Counter.add(edit self, line: Str, now: MonotonicTime) {
  @count += 1
  if edit @source is :mute(mute) { mute.last_active = now }
  if @latest.size == lines_kept { _ = @latest.pop_front() }
  @latest.push_back(line)
}

pub fn Counter.label(self) -> Text {
  match @source {
    :template(template) => template.pattern()
    :mute(mute) => if mute.is_on { "muted: {mute.word}" } else { "unmuted: {mute.word}" }
  }
}

pub fn Counter.last_active(self) -> MonotonicTime {
  match @source {
    :template(template) => template.last_seen
    :mute(mute) => mute.last_active
  }
}

pub fn Folder.expect_reply(edit self, now: MonotonicTime) { @replies_until = now + reply_time }

pub spec fn Folder.follows(self, parcel: Str) -> Bool {
  any each in @followed { is_same_parcel(each, parcel) }
}

pub spec fn is_same_parcel(a: Str, b: Str) -> Bool { a.lower_ascii() == b.lower_ascii() }

pub fn Folder.follow(edit self, parcel: Str) {
  claim every other: Text {
    @follows(other) == ((old self).follows(other) or is_same_parcel(other, parcel))
  }

  if not @followed.any(each => each.equals_no_case_ascii(parcel)) { @followed.push(parcel) }
}

// Returns false if the parcel wasn't being followed.
pub fn Folder.unfollow(edit self, parcel: Str) -> Bool {
  claim result == (old self).follows(parcel)
  claim every other: Text {
    @follows(other) == ((old self).follows(other) and not is_same_parcel(other, parcel))
  }

  at = @followed.find_where(each => each.equals_no_case_ascii(parcel)) else return false
  _ = @followed.remove(at)
  true
}

pub fn Folder.unfollow_all(edit self) {
  claim @followed.is_empty()

  @followed.clear()
}

pub spec fn Folder.is_muted(self, word: Str) -> Bool {
  any counter in @counters {
    counter.is_on() and counter.lower_word() == word.lower_ascii()
  }
}

spec fn Counter.lower_word(self) -> Str? {
  if @source is :mute(mute) { mute.word.lower_ascii() } else { none }
}

spec fn Counter.is_on(self) -> Bool { @source is :mute(mute) and mute.is_on }

spec fn have_same_word(a: Counter, b: Counter) -> Bool {
  a.lower_word() is not none and a.lower_word() == b.lower_word()
}

// Each counter mutes the word that it did, if any, and a new one mutes none.
pub spec fn has_same_mutes(before: Folder, after: Folder) -> Bool {
  after.counters.size >= before.counters.size
    and (every at in 0..after.counters.size { after.muted_at(at) == before.muted_at(at) })
}

spec fn Folder.muted_at(self, at: Int) -> Str? {
  if @counters.get(at) is some(counter) and counter.is_on() { counter.lower_word() } else { none }
}

// The totals are the same, each counter has its number and its lines, and any new one is empty.
pub spec fn has_same_past(before: Folder, after: Folder) -> Bool {
  after.received == before.received
    and after.shown == before.shown
    and after.counters.size >= before.counters.size
    and (every at in 0..after.counters.size { has_same_lines(before, after, at) })
}

// Makes a counter for the word, or resumes the one that it has.
pub fn Folder.mute(edit self, word: Str, now: MonotonicTime) {
  claim every other: Text {
    @is_muted(other) == ((old self).is_muted(other) or other.lower_ascii() == word.lower_ascii())
  }

  claim has_same_past(old self, self)
  claim if (old self).is_muted(word) { identical(self, old self) }

  @has_ever_muted = true
  if @find_counter_for(word) is some(at) and edit @counters[at].source is :mute(mute) {
    mute.is_on = true
  } else {
    mute = Mute { word, lower_word: word.lower_ascii(), last_active: now }
    @counters.push(Counter { source: :mute(Box.of(mute)) })
  }
}

// Returns false if the word wasn't muted.
pub fn Folder.unmute(edit self, word: Str) -> Bool {
  claim result == (old self).is_muted(word)
  claim every other: Text {
    @is_muted(other) == ((old self).is_muted(other) and other.lower_ascii() != word.lower_ascii())
  }

  claim has_same_past(old self, self)

  if @find_counter_for(word) is some(at) and edit @counters[at].source is :mute(mute) {
    return replace(edit mute.is_on, false)
  }

  false
}

fn Folder.find_counter_for(self, word: Str) -> Size? {
  lower = word.lower_ascii()
  @counters.find_where(counter => counter.source is :mute(mute) and mute.lower_word == lower)
}
