// Counts the lines that have a search's words, and keeps the first and the last of them.

const listed_at_each_end = 500

// A search for these words in the first `covered` lines of this run.
pub data Query { words: List<Text>, covered: Size }

// `text` is what's matched. It's also what's listed, unless the line is long and has a first part.
pub data Line { number: Size, text: Text, first_part: Text? = none }

pub type Results {
  pub readonly query: Query,
  pub readonly lower_words: List<Text>,
  searched: Size = 0,
  found: Size = 0,
  first: List<Text> = [],
  last: Deque<Text> = Deque(),
  pub readonly lines: ProofOnly<List<Line>> = proof_only([]),  // All that it has considered.
  listings: ProofOnly<List<Text>> = proof_only([]),            // One for each line that it found.
}
  // A line is counted just if it has every word, by the rule for a followed parcel.
  claim @found == @lines.count(line => has_words(line.text, @query.words))
  claim @lower_words.size == @query.words.size
    and (every at in 0..@lower_words.size { @lower_words[at] == @query.words[at].lower_ascii() })

  // No line is counted twice, or unless it's covered. So the rest are those that weren't searched.
  claim every at in 1..@lines.size { @lines[at - 1].number < @lines[at].number }
  claim every line in @lines { 1 <= line.number <= @query.covered }
  claim @searched == @lines.size

  claim @listings.size == @found and @first == @listings.first_items(500)
  claim @last.items() == @listings[@first.size..].last_items(500)

spec fn has_words(text: Str, words: [Text]) -> Bool {
  every word in words { text.lower_ascii().contains(word.lower_ascii()) }
}

pub fn Results.new(take query: Query) -> Results {
  Results { lower_words: query.words.map(word => word.lower_ascii()), query }
}

pub fn Results.consider(edit self, line: Line) {
  proved require 1 <= line.number <= @query.covered
  proved require every earlier in @lines { earlier.number < line.number }
  claim @lines == old @lines + [line] and @query == old @query

  @lines = proof_only(@lines + [line])
  @searched += 1
  lower = line.text.lower_ascii()
  if not @lower_words.all(word => lower.contains(word)) { return }

  listing = line.listing()
  @listings = proof_only(@listings + [listing])
  @found += 1
  if @first.size < listed_at_each_end { return @first.push(listing) }
  if @last.size == listed_at_each_end { _ = @last.pop_front() }
  @last.push_back(listing)
}

fn Line.listing(self) -> Text {
  number = @number.with_commas()
  if @first_part is some(part) { "{number}: {part}..." } else { "{number}: {@text}" }
}

pub fn Results.title(self) -> Text {
  missed = @query.covered - @searched
  warning = if missed > 0 { ", {missed.with_commas()} not searched" } else { "" }
  "{@found.with_commas()} of {@query.covered.with_commas()} found{warning}: {@query.words.join(" ")}"
}

pub fn Results.into_list(take self) -> List<Text> {
  unlisted = @found - @first.size - @last.size
  var list = take @first, last = take @last
  if unlisted > 0 { list.push("... {unlisted.with_commas()} more ...") }
  while last.pop_front() is some(listing) { list.push(listing) }
  list
}

test "over 1,000 lines are listed as the first 500 and the last 500" {
  count = each(0, 1, 500, 501, 1000, 1001, 2000)
  var results = Results.new(Query { words: ["x"], covered: count })
  for number in 1..=count { results.consider(Line { number, text: "X" }) }
  expect results.title() == "{count.with_commas()} of {count.with_commas()} found: x"

  all = List.filled_by(count, at => "{(at + 1).with_commas()}: X")
  gap: List<Text> = ["... {(count - 1000).with_commas()} more ..."]
  expect results.into_list()
    == if count <= 1000 { all } else { all[..500] + gap + all[count - 500..] }
}
