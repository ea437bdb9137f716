// A slow model of the rules on folding and muting in NOTES.md. It keeps every line that it has
// learned, and shares no code with the real thing. Words have to be separated by spaces. It leaves
// out times of day, outlines, hashes, places that hold 9 starts or 17 plain words, and forgetting
// templates, which have tests of their own.

pub type PlainFolder {
  counters: List<Group> = [],
  others: List<Group> = [],
  muted: Set<Text> = Set(),
}

// A template's lines, or else those of a word that has been muted, which learns none.
type Group { learned: List<Sighting> = [], folded: List<Text> = [], word: Text? = none }
type Sighting { words: List<Text>, time: Duration }

pub fn PlainFolder.new() -> PlainFolder { PlainFolder {} }

// Returns whether the line is shown.
pub fn PlainFolder.feed(edit self, line: Str, time: Duration, is_reply: Bool) -> Bool {
  sighting = Sighting { words: line.words().map(word => word + ""), time }
  is_new = best_fit(@counters, sighting.words) is none and best_fit(@others, sighting.words) is none
  for edit counter in @counters {
    if counter.word is some(word) and @muted.has(word) and line.upper_ascii().contains(word) {
      if is_new { @others.push(Group { learned: [sighting] }) } else { counter.folded.push(line) }
      return is_new
    }
  }

  if best_fit(@counters, sighting.words) is some(at) {
    return @counters[at].feed(line, sighting, is_reply)
  }

  if best_fit(@others, sighting.words) is some(at) {
    is_shown = @others[at].feed(line, sighting, is_reply)
    if not is_shown { @counters.push(@others.remove(at)) }
    return is_shown
  }

  if not is_reply { @others.push(Group { learned: [sighting] }) }
  true
}

pub fn PlainFolder.mute(edit self, word: Str) {
  upper = word.upper_ascii()
  if not @counters.any(group => group.word == upper) { @counters.push(Group { word: upper }) }
  _ = @muted.add(upper)
}

pub fn PlainFolder.unmute(edit self, word: Str) -> Bool { @muted.swap_remove(word.upper_ascii()) }

pub fn PlainFolder.has_muted_word(self, line: Str) -> Bool {
  @muted.any(word => line.upper_ascii().contains(word))
}

pub fn PlainFolder.folded_lines(self) -> List<List<Text>> { @counters.map(group => group.folded) }

fn Group.feed(edit self, line: Str, sighting: Sighting, is_reply: Bool) -> Bool {
  is_routine = @is_routine(sighting)
  if is_routine { @folded.push(line) }
  if is_routine or not is_reply { @learned.push(sighting) }
  not is_routine
}

fn best_fit(groups: [Group], words: [Text]) -> Size? {
  scores = groups.map(group => group.score(words) else -1)
  best = try scores.max()
  if best < 0 { none } else { scores.find(best) }
}

fn Group.score(self, words: [Text]) -> Int? {
  first = (try @learned.first()).words
  if words.size != first.size { return none }
  compared = List
    .filled_by(words.size, at => at)
    .filter(at => not (has_digit(words[at]) and has_digit(first[at])))
  differing = compared.filter(at => @learned.any(seen => seen.words[at] != words[at]))
  if differing.any(at => words[at].ends_with("=") or first[at].ends_with("=")) { return none }
  if differing.size * 2 > compared.size { none } else { compared.size - differing.size }
}

fn Group.is_routine(self, sighting: Sighting) -> Bool {
  now = sighting.time
  for at, word in sighting.words {
    history = @learned.map(seen => (seen.words[at], seen.time))
    is_usual = if has_digit(word) {
      is_usual_number(word, history, now) and has_usual_start(word, history, now)
    } else {
      is_common(history.filter(seen => seen.0 == word).map(seen => seen.1), now)
    }

    if not is_usual { return false }
  }

  is_common(@learned.map(seen => seen.time), now)
}

// Goes through all that a place has held, and when, to work out its list of 8 numbers.
fn is_usual_number(number: Str, history: [(Text, Duration)], now: Duration) -> Bool {
  var listed = Map<Text, List<Duration>>(), plain = Map<Text, List<Duration>>()
  for (word, time) in history {
    if not has_digit(word) {
      plain.get_or_insert(word, []).push(time)
      continue
    }

    if listed.size == 8 {
      steady = if plain.any((_, times) => is_common(times, time)) {
        0
      } else {
        listed.values().find_where(times => is_common(times, time)) else 8
      }

      numbers = listed.keys()
      listed.retain(
        (each, times) => numbers[..steady].has(each) or time - times[times.size - 1] <= 10s
      )
    }

    if listed.size < 8 or listed.has(word) {
      listed.get_or_insert(word, []).push(time)
    } else if now - time <= 10s {
      return true
    }
  }

  listed.get(number) is some(times) and is_common(times, now)
}

fn has_usual_start(number: Str, history: [(Text, Duration)], now: Duration) -> Bool {
  starts = history.filter(seen => has_digit(seen.0)).map(seen => (start_of(seen.0), seen.1))
  var last_seen = Map<Text, Duration>(), were_new = List<Bool>()
  for (start, time) in starts {
    were_new.push(not (last_seen.get(start) is some(earlier) and time - earlier <= 10s))
    last_seen[start] = time
  }

  were_new.last_items(32).count(was_new => was_new) >= 8
    or is_common(starts.filter(seen => seen.0 == start_of(number)).map(seen => seen.1), now)
}

fn start_of(word: Str) -> Text {
  word[..word.bytes.find_where(byte => byte.is_digit()) else 0]
}

fn is_common(times: [Duration], now: Duration) -> Bool {
  [a, b, c] = times.last_items(3) else return false
  b - a <= 10s and c - b <= 10s and now - c <= 10s
}

fn has_digit(word: Str) -> Bool { word.bytes.any(byte => byte.is_digit()) }
