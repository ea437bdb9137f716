// A slow model of the rules on folding in NOTES.md. It keeps every line that it has learned, and
// shares no code with the real thing. Words have to be separated by spaces. It leaves out times of
// day, places that hold 17 plain words, and forgetting, which have tests of their own.

pub type PlainFolder { counters: List<Group> = [], others: List<Group> = [] }

// A template's lines.
type Group { learned: List<Sighting>, folded: List<Text> = [] }
type Sighting { words: List<Text>, time: Duration }

pub fn PlainFolder.new() -> PlainFolder { PlainFolder {} }

// Returns whether the line is shown.
pub fn PlainFolder.feed(edit self, line: Str, time: Duration, is_reply: Bool) -> Bool {
  sighting = Sighting { words: line.words().map(word => word + ""), time }
  if best_fit(@counters, sighting.words) is some(at) {
    return @counters[at].feed(line, sighting, is_reply)
  }

  if best_fit(@others, sighting.words) is some(at) {
    is_shown = @others[at].feed(line, sighting, is_reply)
    if not is_shown { @counters.push(@others.remove(at)) }
    return is_shown
  }

  if not is_reply { @others.push(Group { learned: [sighting] }) }
  true
}

pub fn PlainFolder.folded_lines(self) -> List<List<Text>> { @counters.map(group => group.folded) }

fn Group.feed(edit self, line: Str, sighting: Sighting, is_reply: Bool) -> Bool {
  is_routine = @is_routine(sighting)
  if is_routine { @folded.push(line) }
  if is_routine or not is_reply { @learned.push(sighting) }
  not is_routine
}

fn best_fit(groups: [Group], words: [Text]) -> Size? {
  scores = groups.map(group => group.score(words) else -1)
  best = try scores.max()
  if best < 0 { none } else { scores.find(best) }
}

fn Group.score(self, words: [Text]) -> Int? {
  first = @learned[0].words
  if words.size != first.size { return none }
  compared = List
    .filled_by(words.size, at => at)
    .filter(at => not (has_digit(words[at]) and has_digit(first[at])))
  differing = compared.filter(at => @learned.any(seen => seen.words[at] != words[at]))
  if differing.any(at => words[at].ends_with("=") or first[at].ends_with("=")) { return none }
  if differing.size * 2 > compared.size { none } else { compared.size - differing.size }
}

fn Group.is_routine(self, sighting: Sighting) -> Bool {
  for at, word in sighting.words {
    if has_digit(word) and @varies_freely(at, sighting.time) { continue }
    if not is_common(@learned.filter(seen => seen.words[at] == word), sighting.time) {
      return false
    }
  }

  is_common(@learned, sighting.time)
}

// Whether the place has lately held a number that isn't one of its first 8.
fn Group.varies_freely(self, at: Size, now: Duration) -> Bool {
  var listed = Set<Text>()
  for seen in @learned {
    word = seen.words[at]
    if not has_digit(word) { continue }
    if listed.size < 8 { _ = listed.add(word) }
    if not listed.has(word) and now - seen.time <= 10s { return true }
  }

  false
}

fn is_common(sightings: [Sighting], now: Duration) -> Bool {
  [a, b, c] = sightings.last_items(3) else return false
  b.time - a.time <= 10s and c.time - b.time <= 10s and now - c.time <= 10s
}

fn has_digit(word: Str) -> Bool { word.bytes.any(byte => byte.is_digit()) }
