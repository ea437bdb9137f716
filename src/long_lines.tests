const words: List<Text> = ["pk7", "]p", "[7", "é", "\u{fffd}", "7pk", "\\"]

fn words_in(line: [u8]) -> List<Text> {
  words.filter(word => lines.plain_text(line).lower_ascii().contains(word))
}

const fragments: List<List<u8>> = [
  concat(["PK"]),
  concat(["7"]),
  concat(["7777777777777"]),
  concat(["xxxxxxxxxxxxx"]),
  concat(["/////////////"]),
  concat(["\x1b"]),
  concat(["\x1b["]),
  concat(["\x1b]"]),
  concat(["\x07"]),
  concat(["\\"]),
  concat(["]"]),
  concat(["\r"]),
  [0xc3],
  [0xa9],
]

test "a line has the same words, wherever it's condensed" (steps: List<(u8, Bool)>) {
  var line = List<u8>(), stand_in = List<u8>()
  for (choice, condenses) in steps.first_items(30) {
    line.extend(fragments[choice % fragments.size])
    stand_in.extend(fragments[choice % fragments.size])
    if condenses { stand_in = condense(stand_in, words) }
    expect words_in(stand_in) == words_in(line)
  }
}

test "every line of four fragments has the same words, condensed after each" {
  first = each(0..fragments.size)
  for rest in 0..fragments.size.pow(3) {
    var line = List<u8>(), stand_in = List<u8>(), choices = rest * fragments.size + first
    for _ in 0..4 {
      line.extend(fragments[choices % fragments.size])
      stand_in = condense(stand_in, words) + fragments[choices % fragments.size]
      choices /= fragments.size
    }

    expect words_in(stand_in) == words_in(line)
  }
}

test "a stand-in is short, even inside a sequence that never ends" {
  opening = each("", "\x1b", "\x1b[", "\x1b]")
  expect condense("PK7{opening}{"/".repeat(10_000)}{each("", "\x1b")}", words).size < 100
}
