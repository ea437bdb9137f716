// Finds the template that a line fits, or starts one. A template is a candidate until its first
// line is folded, and from then on it belongs to a counter.

part of folding

// How many templates without a counter are remembered, and how many words in all. Forgetting one
// only means that its next line is shown as new.
const max_candidates = 1000
const max_candidate_words = 100_000

// What the service prints this soon after a command is probably the reply.
const reply_time = 1s

pub fn Folder.expect_reply(edit self, now: MonotonicTime) { @replies_until = now + reply_time }

// Learns from the line, and gives its template a counter if this is the first line to be folded.
// A reply starts no template.
fn Folder.classify(edit self, line: [Word], now: MonotonicTime) -> Verdict {
  claim if is_unfamiliar(old self, line) { result is :show(:new_template) }
  claim every at in 0..@counters.size { has_same_lines(old self, self, at) }
  claim if result is :fold(at) {
    at < @counters.size and @counters.size >= old @counters.size and @counters[at].can_fold(line)
  } else {
    @counters.size == old @counters.size
  }

  claim starts_template_only_if_shown(old self, self, line, result)
  claim has_same_mutes(old self, self)

  is_reply = now < @replies_until
  if closest(@counters.size, at => @counters[at].agreement(line)) is some(at)
      and edit @counters[at].source is :template(template) {
    return if offer(edit template, line, is_reply, now) { :fold(at) } else { :show(:rare) }
  }

  if closest(@candidates.size, at => @candidates[at].agreement(line)) is some(at) {
    if not offer(edit @candidates[at], line, is_reply, now) { return :show(:rare) }
    @counters.push(Counter { source: :template(@candidates.remove(at)) })
    return :fold(@counters.size - 1)
  }

  if not is_reply { remember(edit @candidates, Template.new(line, now)) }
  :show(:new_template)
}

// Gives a template a line that fits it, and returns whether that's to be folded. Nothing new is
// learned from a reply, so that a table in reply doesn't fold itself.
fn offer(edit template: Template, line: [Word], is_reply: Bool, now: MonotonicTime) -> Bool {
  is_routine = template.is_routine(line, now)
  if is_routine or not is_reply { template.learn(line, now) }
  if is_routine { template.note_folded(line) }
  is_routine
}

fn Counter.agreement(self, line: [Word]) -> Int? {
  if @source is :template(template) { template.agreement(line) } else { none }
}

// Returns the position with the most agreement, and the earliest of those that tie.
fn closest(count: Size, agreement: fn(Size) -> Int?) -> Size? {
  claim if result is some(at) { at < count and agreement(at) is not none }
  claim if result is none {
    every at in 0..count { (agreement(at) else -1) < 0 }
  }

  var best: Size? = none, best_score = -1
  for at in 0..count {
    invariant if best is none {
      best_score == -1 and (every earlier in 0..at { (agreement(earlier) else -1) < 0 })
    }

    if agreement(at) is some(score) and score > best_score { (best, best_score) = (at, score) }
  }

  best
}

fn remember(edit candidates: List<Template>, take template: Template) {
  claim every kept in candidates {
    kept.first_words() == template.first_words()
      or (any earlier in old candidates { earlier.first_words() == kept.first_words() })
  }

  while (candidates.size >= max_candidates
        or candidates.sum(each => each.size()) > max_candidate_words)
      and candidates.find_min_by(each => each.last_seen) is some(stalest) {
    _ = candidates.remove(stalest)
  }

  candidates.push(template)
}

spec fn is_unfamiliar(folder: Folder, line: [Word]) -> Bool {
  (every counter in folder.counters { not counter.fits(line) })
    and (every template in folder.candidates { not template.fits(line) })
}

spec fn Counter.fits(self, line: [Word]) -> Bool {
  @source is :template(template) and template.fits(line)
}

spec fn Counter.can_fold(self, line: [Word]) -> Bool {
  @source is :template(template)
    and template.fits(line)
    and template.fixed_words_match(line)
    and (every at, word in line { template.covers(at, word.text) })
}

spec fn starts_template_only_if_shown(
  before: Folder,
  after: Folder,
  line: [Word],
  verdict: Verdict,
) -> Bool {
  every first_words: List<Text> {
    if after.has_template(first_words) and not before.has_template(first_words) {
      verdict is :show(:new_template) and first_words == line.map(word => word.text)
    }
  }
}

spec fn Folder.has_template(self, first_words: [Text]) -> Bool {
  (any counter in @counters {
    counter.source is :template(template) and template.first_words() == first_words
  }) or (any template in @candidates { template.first_words() == first_words })
}

// It stays the same when a candidate gets a counter.
spec fn counters_and_candidates(folder: Folder) -> Int {
  folder.counters.size + folder.candidates.size
}

spec fn has_learned_nothing(before: Folder, after: Folder) -> Bool {
  after.counters.size == before.counters.size
    and after.candidates.size == before.candidates.size
    and (every at in 0..after.counters.size {
      if before.counters[at].source is :template(_) {
        after.counters[at].source == before.counters[at].source
      }
    })
    and (every at in 0..after.candidates.size {
      after.candidates[at].knows_same_as(before.candidates[at])
    })
}
