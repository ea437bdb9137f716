type Step = page_up | page_down | resize(u8)

test "it pages just as if every line had been wrapped at once" (
  word_counts: List<u8>,
  steps: List<Step>,
) {
  height = each(1, 3)
  lines = List.filled_by(word_counts.size, at => "{at} " + "word ".repeat(word_counts[at] % 12))
  var viewer = Viewer { subject: :counter(1, 0), lines, columns: 10 }, columns = 10, below = 0
  for step in steps.first_items(20) {
    if step is :resize(width) { columns = Int(width) % 30 + 1 }
    rows = lines.flat_map(line => tui.wrap(screen.row(line), columns))
    match step {
      :page_up => {
        viewer.page_up(height)
        below = min(below + height, max(rows.size - height, 0))
      }
      :page_down => {
        expect viewer.page_down(height) == (below > 0)
        below = max(below - height, 0)
      }
      :resize(_) => {
        viewer.resize(columns)
        below = 0
      }
    }

    expect viewer.draw([a_counter()], height)[1..] == rows[..rows.size - below].last_items(height)
  }
}

fn a_counter() -> Counter {
  var folder = folding.Folder.new()
  for _ in 0..4 {
    _ = folder.receive(:whole("tick"), MonotonicTime.distant_past())
  }

  folder.counters[0]
}
