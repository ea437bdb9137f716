// Decides whether each line is shown or folded, and keeps the count of both. This file has the
// order in which the rules apply, and the parts in folding/ have one subject each. In all of them,
// the spec functions come after the code.

part folding/counters, folding/following, folding/matching, folding/muting

import ./lines { Piece }
import ./templates { Template }
import ./words { Word }

pub type Folder {
  pub readonly received: Int = 0,
  pub readonly shown: Int = 0,
  pub readonly counters: List<Counter> = [],  // Counter number n is at n - 1, for good.
  pub readonly followed: List<Text> = [],
  candidates: List<Template> = [],
  replies_until: MonotonicTime = MonotonicTime.distant_past(),
  has_ever_muted: Bool = false,  // Until then, no time is spent looking for muted words.
  pub readonly pieces: ProofOnly<List<Piece>> = proof_only([]),  // All that it has received.
  pub readonly unfolded: ProofOnly<List<Piece>> = proof_only([]),  // Those that it returned.
}
  claim @received == @shown + @counters.sum(counter => counter.count)

  // No parcel is listed twice, so one :unfollow is always enough.
  claim every later in 0..@followed.size {
    every earlier in 0..later { not is_same_parcel(@followed[earlier], @followed[later]) }
  }

  // No word has two counters, so one :unmute is always enough.
  claim every later in 0..@counters.size {
    every earlier in 0..later { not have_same_word(@counters[earlier], @counters[later]) }
  }

  claim @has_ever_muted or (every counter in @counters { counter.lower_word() is none })

  // A parcel is followed until it's unfollowed.
  claim every method except [unfollow, unfollow_all] { (old @followed).is_prefix_of(@followed) }

pub data ShownLine { text: Text, reason: Reason }
pub type Reason = new_template | rare | followed

type Verdict = show(Reason) | fold(Size)

pub fn Folder.new() -> Folder { Folder {} }

pub fn Folder.folded(self) -> Int {
  claim result + @shown == @received

  @counters.sum(counter => counter.count)
}

// Returns what to print, or none if the line was folded. A line that's too long to be held whole is
// never folded, since any part of it might name a parcel.
pub fn Folder.receive(edit self, piece: Piece, now: MonotonicTime) -> ShownLine? {
  claim @received == old @received + if piece is :more_of_long_line(_) { 0 } else { 1 }
  claim @followed == old @followed
  claim @pieces == old @pieces + [piece]
  claim @unfolded == if result is none { old @unfolded } else { old @unfolded + [piece] }

  // A line goes to the screen, or to one counter that it fits or that mutes it, and never to both.
  claim if result is some(printed) {
    printed.text == piece.content() and was_shown(old self, self, piece)
  } else {
    piece is :whole(line)
      and (was_folded(old self, self, line, words.split(line)) or was_muted(old self, self, line))
  }

  // A line that names a followed parcel is shown, in capitals or not.
  claim if piece is :whole(line) {
    every parcel: Text {
      if (old self).follows(parcel) and line.lower_ascii().contains(parcel.lower_ascii()) {
        result is not none
      }
    }
  }

  // Any other line with a muted word is muted, unless it fits no template.
  claim if piece is :whole(line) and (old self).mutes(line) {
    (any parcel in old @followed { line.lower_ascii().contains(parcel.lower_ascii()) })
      or is_unfamiliar(old self, words.split(line))
      or (result is none
        and was_muted(old self, self, line)
        and has_learned_nothing(old self, self))
  }

  // The service's output neither mutes a word nor unmutes one.
  claim has_same_mutes(old self, self)

  // A line that fits no template is shown.
  claim if piece is :whole(line) and is_unfamiliar(old self, words.split(line)) {
    result is not none
  }

  // However lines are matched, no counter or template comes into being unseen.
  claim if piece is :whole(_)
      and counters_and_candidates(self) > counters_and_candidates(old self) {
    result is not none
  }

  // That includes a template that takes a stale one's place. It's made of the very line that's
  // shown.
  claim every first_words: List<Text> {
    if @has_template(first_words) and not (old self).has_template(first_words) {
      piece is :whole(line)
        and first_words == words.split(line).map(word => word.text)
        and result is not none
    }
  }

  printed: ShownLine? = match piece {
    :whole(line) => @receive_line(line, now)
    :start_of_long_line(text) => @show(text, :rare)
    :more_of_long_line(text) => ShownLine { text, reason: :rare }
  }

  @pieces = proof_only(@pieces + [piece])
  @unfolded = proof_only(if printed is none { @unfolded } else { @unfolded + [piece] })
  printed
}

fn Folder.receive_line(edit self, line: Str, now: MonotonicTime) -> ShownLine? {
  if @names_followed_parcel(line) { return @show(line, :followed) }
  verdict = match @find_muting_counter(line) {
    some(at) => @classify_muted(words.split(line), at, now)
    none => @classify(words.split(line), now)
  }

  match verdict {
    :show(reason) => @show(line, reason)
    :fold(at) => {
      @fold(line, at, now)
      none
    }
  }
}

fn Folder.show(edit self, text: Str, reason: Reason) -> ShownLine {
  @received += 1
  @shown += 1
  ShownLine { text, reason }
}

fn Folder.fold(edit self, line: Str, at: Size, now: MonotonicTime) {
  claim is_only_taker(old self, self, line, at)
  claim has_learned_nothing(old self, self) and has_same_mutes(old self, self)

  @received += 1
  @counters[at].add(line, now)
}

spec fn was_shown(before: Folder, after: Folder, piece: Piece) -> Bool {
  after.shown == before.shown + Int(piece.starts_line())
    and after.counters.size == before.counters.size
    and (every at in 0..after.counters.size { has_same_lines(before, after, at) })
}

spec fn was_folded(before: Folder, after: Folder, line: Str, its_words: [Word]) -> Bool {
  after.shown == before.shown
    and after.counters.size >= before.counters.size
    and (any at in 0..after.counters.size {
      after.counters[at].can_fold(its_words) and is_only_taker(before, after, line, at)
    })
}
