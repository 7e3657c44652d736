fn expect_as_library(rows: [List<Text>]) {
  expect aligned(rows) == unicode.format_table(rows, []).trim_suffix("\n")
}

test "a table is laid out as `unicode.format_table` would" (rows: List<List<Text>>) {
  expect_as_library(rows)
}

const odd_cells = "| |a |a\tb\n|\u{1b}[0m|\u{200e}|1\u{200f}2\u{61c}|\u{202e}a\u{2066}|\u{2028}\u{85}|日本|e\u{301}|❤\u{fe0f}"

test "empty, wide and invisible cells are laid out as `unicode.format_table` would" {
  cells = odd_cells.split('|').list()
  (a, b) = (cells[each(0..cells.size)], cells[each(0..cells.size)])
  expect_as_library([[a, b, "x"], ["long", a, b], [b], [a, b]])
}
