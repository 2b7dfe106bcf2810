type Small = Int where 1 <= it <= 9

fn shown(text: Str, focus: Size, columns: Size, rows: Size) -> List<Text> {
  visible_rows(text, focus, Viewport { columns, rows }, Map()).map(row => "{row.text_in(text)}")
}

test "rows break after spaces, and inside a word only if it's too wide" {
  expect shown("one two three", 0, 7, 9) == ["one two ", "three"]
  expect shown("a bcdefgh", 0, 4, 9) == ["a ", "bcde", "fgh"]
  expect shown("日本語\n\n", 0, 5, 9) == ["日本", "語", "", ""]
  expect shown("", 0, 5, 9) == [""]
}

test "the focus is in the middle, except near an end" {
  text = "a\nb\nc\nd\ne"
  expect shown(text, 0, 9, 3) == ["a", "b", "c"]
  expect shown(text, 4, 9, 3) == ["b", "c", "d"]
  expect shown(text, 9, 9, 3) == ["c", "d", "e"]
}

test "turning pages from either end shows every row" (
  lines: List<Text>,
  columns: Small,
  rows: Small,
) {
  text = lines.join("\n")
  viewport = Viewport { columns, rows }
  all_rows = visible_rows(text, 0, Viewport { columns, rows: text.size + 1 }, Map())
  direction = each(Direction.all)
  var focus = if direction is :forward { 0 } else { text.size }, seen = Set<Int>()
  for _ in 0..all_rows.size.ceil_div(max(rows - 1, 1)) {
    for row in visible_rows(text, focus, viewport, Map()) { seen.add(row.start) }
    focus = turn_page(text, focus, viewport, direction)
  }

  expect all_rows.all(row => seen.has(row.start))
}
