import extra/tui

fn footer(height: Size) -> Footer {
  Footer { rows: List.filled(height, row("counter")) + [row("> typed")], cursor_column: 7 }
}

// Everything on the terminal, with its scrollback and without its blank rows.
fn history(pane: tui.Pane) -> List<Text> {
  scrolled = pane.scrollback_size()
  rows = List.filled_by(scrolled, n => pane.frame(scrolled - n).text().cut('\n').0 + "")
  (rows + pane.frame(0).text().lines().map(line => line + "")).filter(line => not line.is_empty())
}

test "the input line stays on the last row, and each line is printed once" (
  frames: List<(u8, u8)>,
) {
  var screen = Screen.new((20, 8), :plain), pane = tui.Pane.new(20, 8, 1000)
  var printed: List<Text> = ["$ flood"]
  _ = pane.push("$ flood\r\n")
  for (lines, height) in frames.first_items(10) {
    for _ in 0..lines % 12 {
      printed.push("line {printed.size}")
      screen.print(row(printed[printed.size - 1]))
    }

    _ = pane.push(screen.draw("prompt>", footer(height % 12)))
    expect pane.frame(0).text().lines().get(7) == "> typed"
    expect pane.frame(0).cursor == (7, 7)
  }

  _ = pane.push(screen.close())
  expect history(pane) == printed
}

test "an unfinished line is shown whole if it's short, and otherwise by its end" (
  words: List<u8>,
  footer_height: u8,
) {
  var screen = Screen.new((20, 16), :plain), pane = tui.Pane.new(20, 16, 1000)
  var unfinished = each("", "é".repeat(5000)) + ""
  for at, n in words.first_items(20) {
    word = "{["x", "é", "荷"][n % 3].repeat(Int(n) % 4)}<{at}>"
    unfinished.add("{["", " ", "\t"][n / 3 % 3]}{word}")
    _ = pane.push(screen.draw(unfinished, footer(footer_height % 12)))
    drawn =
      pane.frame(0).text().replace("counter", "").replace("> typed", "").words().list().join("")
    wanted = unfinished.words().list().join("")
    expect wanted.ends_with(drawn) and drawn.ends_with(word)
    if unfinished.size <= 20 { expect drawn == wanted }
    expect pane.frame(0).cursor == (7, 15)
  }

  _ = pane.push(screen.close())
  expect history(pane).is_empty()
}

test "there's no room while many lines or bytes wait to be printed" {
  var screen = Screen.new((20, 8), :plain)
  for _ in 0..2000 { screen.print(row("")) }
  expect not screen.has_room()
  _ = screen.draw("", footer(0))
  expect screen.has_room()
  screen.print(row("x".repeat(256 << 10)))
  expect not screen.has_room()
}

test "after a resize, the input line is on the last row and no printed line is lost" {
  var screen = Screen.new((20, 8), :plain), pane = tui.Pane.new(20, 8, 1000)
  printed = List.filled_by(each(0, 2, 20), n => "{n}")
  for line in printed { screen.print(row(line)) }
  _ = pane.push(screen.draw("", footer(1)))

  (columns, rows) = each((3, 8), (20, 5), (30, 12))
  pane.resize(columns, rows)
  screen.resize((columns, rows))
  _ = pane.push(screen.draw("", footer(1)))
  expect pane.frame(0).text().lines().get(rows - 1) == "> typed".first_bytes(columns)
  expect history(pane).first_items(printed.size) == printed
}
