// Splits a line into the words that templates are made of.

pub type Kind =
  | key     // It ends in =, and names the word after it.
  | number  // It has a digit in it, as an id, a time or an amount does.
  | plain

pub data Word { text: Str, kind: Kind, follows_space: Bool }

// Besides spaces, any of = ; | : , ends a word, so each value in `depot=York`, `{"depot":"York"}`
// or `PK1,York` is a word of its own. But `12:30:05` and `1,200` stay whole.
pub fn split(line: Str) -> List<Word> {
  var words = List<Word>(), at = 0
  loop {
    start = line.skip(at, blanks)
    if start == line.size { return words }
    end = word_end(line, start)
    text = line[start..end]
    words.push(Word { text, kind: kind_of(text), follows_space: start > at })
    at = end
  }
}

// Whether the word has a time of day in it, such as 12:30:05.
pub fn Word.is_time(self) -> Bool {
  any at in 1..@text.size - 4 {
    @text[at] == ':' and @text[at + 3] == ':' and @text[at - 1].is_digit()
  }
}

// What's left without the digits, such as `lost(PK)`. Hexadecimal ones go too, so that all hashes
// have one outline.
pub fn Word.outline(self) -> Text {
  var outline = ""
  for c in @text.chars {
    if c.to_digit(16) is none { outline.push_char(c) }
  }

  outline
}

// What comes before the first digit, such as `lost(PK`. It ends sooner where a hash begins, so that
// all hashes have one start.
pub fn Word.start(self) -> Str {
  end = @text.find_in(digits) else @text.size
  for at in 0..end {
    if is_hash_at(@text, at) { return @text[..at] }
  }

  @text[..end]
}

const min_hash_size = 8

fn is_hash_at(text: Str, at: Size) -> Bool {
  text.size - at >= min_hash_size
    and text.bytes[at..at + min_hash_size].all(byte => byte.to_digit(16) is not none)
}

const blanks = ascii_set(" \t")
const digits = ascii_set("0123456789")

fn word_end(line: Str, start: Size) -> Int {
  for at in start..line.size {
    match line[at] {
      ' ' | '\t' => return at
      '=' | ';' | '|' => return at + 1
      ':' | ',' if not is_between_digits(line, at) => return at + 1
      else => {}
    }
  }

  line.size
}

fn is_between_digits(line: Str, at: Size) -> Bool {
  line.get(at - 1) is some('0'..='9') and line.get(at + 1) is some('0'..='9')
}

fn kind_of(text: Str) -> Kind {
  if text.find_in(digits) is not none {
    :number
  } else if text.ends_with("=") {
    :key
  } else {
    :plain
  }
}

expect split("  12:30:05 scan\tdepot=York ").map(word => (word.text, word.kind))
  == [("12:30:05", :number), ("scan", :plain), ("depot=", :key), ("York", :plain)]

expect split(`{"at":"York","kg":2}`).map(word => word.text) == [`{"at":`, `"York",`, `"kg":`, "2}"]
expect split("PK1,York|1,200;ok").map(word => word.text) == ["PK1,", "York|", "1,200;", "ok"]

expect split("17 E500 dead(PK7) 包裹PK7已 id-ab12cd34 id-ab12cd3 abcdefab-12")
    .map(word => word.start())
  == ["", "E", "dead(PK", "包裹PK", "id-", "id-ab", ""]

test "the words hold everything but the spaces" (line: Text) {
  expect split(line).map(word => word.text).join("") == line.replace(" ", "").replace("\t", "")
}
