// Splits a line into the words that templates are made of.

pub type Kind =
  | label   // It ends in =, and names the word after it.
  | number  // It has a digit in it, as an id, a time or an amount does.
  | plain

pub data Word { text: Str, kind: Kind, follows_space: Bool }

// Besides spaces, = ends a word, and so do : and , unless they follow a digit. So the values in
// `depot=York` and `{"depot":"York"}` are words of their own, but `12:30:05` stays whole.
pub fn split(line: Str) -> List<Word> {
  var words = List<Word>(), at = 0
  loop {
    start = line.skip(at, blanks)
    if start == line.size { return words }
    end = word_end(line, start)
    text = line[start..end]
    words.push(Word { text, kind: kind_of(text), follows_space: start > at })
    at = end
  }
}

// Whether the word has a time of day in it, such as 12:30:05.
pub fn Word.is_time(self) -> Bool {
  any at in 1..@text.size - 4 {
    @text[at] == ':' and @text[at + 3] == ':' and @text[at - 1].is_digit()
  }
}

const blanks = ascii_set(" \t")
const digits = ascii_set("0123456789")

fn word_end(line: Str, start: Size) -> Int {
  for at in start..line.size {
    match line[at] {
      ' ' | '\t' => return at
      '=' => return at + 1
      ':' | ',' if at == start or not line[at - 1].is_digit() => return at + 1
      else => {}
    }
  }

  line.size
}

// A word such as `5,depot=` has a value in it, so it isn't a label.
fn kind_of(text: Str) -> Kind {
  if text.find_in(digits) is not none {
    :number
  } else if text.ends_with("=") {
    :label
  } else {
    :plain
  }
}

expect split("  12:30:05 scan\tdepot=York ").map(word => (word.text, word.kind))
  == [("12:30:05", :number), ("scan", :plain), ("depot=", :label), ("York", :plain)]

expect split(`{"at":"York","kg":2}`).map(word => word.text) == [`{"at":`, `"York",`, `"kg":`, "2}"]

test "the words hold everything but the spaces" (line: Text) {
  expect split(line).map(word => word.text).join("") == line.replace(" ", "").replace("\t", "")
}
