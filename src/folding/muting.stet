// Muted words. Each has a counter, which takes the lines that have the word, however rare they are.

part of folding

type Mute {
  word: Text,  // As it was first typed.
  lower_word: Text,
  is_on: Bool = true,
  last_active: MonotonicTime,  // When it last took a line, or else was made.
}
  claim @lower_word == @word.lower_ascii()

fn Mute.label(self) -> Text {
  if @is_on { "muted: {@word}" } else { "unmuted: {@word}" }
}

// Makes a counter for the word, or resumes the one that it has.
pub fn Folder.mute(edit self, word: Str, now: MonotonicTime) {
  claim every other: Text {
    @is_muted(other) == ((old self).is_muted(other) or other.lower_ascii() == word.lower_ascii())
  }

  claim has_same_past(old self, self)
  claim if (old self).is_muted(word) { identical(self, old self) }

  @has_ever_muted = true
  if @find_counter_for(word) is some(at) and edit @counters[at].source is :mute(mute) {
    mute.is_on = true
  } else {
    mute = Mute { word, lower_word: word.lower_ascii(), last_active: now }
    @counters.push(Counter { source: :mute(Box.of(mute)) })
  }
}

// Returns false if the word wasn't muted.
pub fn Folder.unmute(edit self, word: Str) -> Bool {
  claim result == (old self).is_muted(word)
  claim every other: Text {
    @is_muted(other) == ((old self).is_muted(other) and other.lower_ascii() != word.lower_ascii())
  }

  claim has_same_past(old self, self)

  if @find_counter_for(word) is some(at) and edit @counters[at].source is :mute(mute) {
    return replace(edit mute.is_on, false)
  }

  false
}

fn Folder.find_counter_for(self, word: Str) -> Size? {
  lower = word.lower_ascii()
  @counters.find_where(counter => counter.source is :mute(mute) and mute.lower_word == lower)
}

fn Folder.find_muting_counter(self, line: Str) -> Size? {
  claim if result is some(at) { @is_first_to_mute(line, at) } else { not @mutes(line) }

  if not @has_ever_muted { return none }
  lower = line.lower_ascii()
  @counters.find_where(
    counter => counter.source is :mute(mute) and mute.is_on and lower.contains(mute.lower_word)
  )
}

// Even a muted word can't hide the first line of a new template. That template is then remembered,
// in a reply too, and kept from going stale. Otherwise its later lines would be shown as new.
fn Folder.classify_muted(edit self, line: [Word], muted_at: Size, now: MonotonicTime) -> Verdict {
  claim @counters == old @counters
  claim if is_unfamiliar(old self, line) {
    result is :show(:new_template)
  } else {
    result == :fold(muted_at) and has_learned_nothing(old self, self)
  }

  claim starts_template_only_if_shown(old self, self, line, result)

  if @counters.any(counter => counter.agreement(line) is not none) { return :fold(muted_at) }
  if closest(@candidates.size, at => @candidates[at].agreement(line)) is some(at) {
    @candidates[at].keep_fresh(now)
    return :fold(muted_at)
  }

  remember(edit @candidates, Template.new(line, now))
  :show(:new_template)
}

// The line went to the lowest-numbered of the counters that mute it.
spec fn was_muted(before: Folder, after: Folder, line: Str) -> Bool {
  after.shown == before.shown
    and after.counters.size == before.counters.size
    and (any at in 0..before.counters.size {
      before.is_first_to_mute(line, at) and is_only_taker(before, after, line, at)
    })
}

spec fn Folder.is_first_to_mute(self, line: Str, at: Int) -> Bool {
  0 <= at < @counters.size
    and @counters[at].mutes(line)
    and (every earlier in 0..at { not @counters[earlier].mutes(line) })
}

spec fn Folder.mutes(self, line: Str) -> Bool {
  any counter in @counters { counter.mutes(line) }
}

spec fn Counter.mutes(self, line: Str) -> Bool {
  @source is :mute(mute) and mute.is_on and line.lower_ascii().contains(mute.word.lower_ascii())
}

pub spec fn Folder.is_muted(self, word: Str) -> Bool {
  any counter in @counters {
    counter.is_on() and counter.lower_word() == word.lower_ascii()
  }
}

spec fn Counter.lower_word(self) -> Str? {
  if @source is :mute(mute) { mute.word.lower_ascii() } else { none }
}

spec fn Counter.is_on(self) -> Bool { @source is :mute(mute) and mute.is_on }

spec fn have_same_word(a: Counter, b: Counter) -> Bool {
  a.lower_word() is not none and a.lower_word() == b.lower_word()
}

// Each counter mutes the word that it did, if any, and a new one mutes none.
pub spec fn has_same_mutes(before: Folder, after: Folder) -> Bool {
  after.counters.size >= before.counters.size
    and (every at in 0..after.counters.size { after.muted_at(at) == before.muted_at(at) })
}

spec fn Folder.muted_at(self, at: Int) -> Str? {
  if @counters.get(at) is some(counter) and counter.is_on() { counter.lower_word() } else { none }
}
