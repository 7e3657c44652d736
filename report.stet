// The result of a search, finished or not, and the runs that would confirm it.
import unicode
import ./search/knowledge { Verdict }

// Each list is in the order of the first dial's levels, then the second's, and so on.
pub data Report<Level: Key + Copy + Owned> {
  dial_names: List<Text>,

  // A setting is known to pass if it's at or below one of these on every dial.
  highest_passing: List<List<Level>>,

  // A setting is known to fail if it's at or above one of these on every dial.
  lowest_failing: List<List<Level>>,

  // Every other setting is in exactly one of these.
  unknown: List<Region<Level>>,
}

// The settings from `lowest` to `highest` on every dial, including both. There are `size` of them.
pub data Region<Level: Key + Copy + Owned> { lowest: List<Level>, highest: List<Level>, size: Int }
  where lowest.size == highest.size

// The largest stake comes first. Ties go by the first dial's levels, then the second's, and so on.
pub data Checks<Level: Key + Copy + Owned> { dial_names: List<Text>, due: List<Check<Level>> }

// A highest passing or lowest failing setting that's worth running again.
pub data Check<Level: Key + Copy + Owned> {
  setting: List<Level>,
  verdict: Verdict,

  // How many standing trials the verdict follows from.
  backing: Int,

  // How many settings would become unknown if every trial of this one were withdrawn.
  stake: Int,
}

// Prints a table with a column for each dial.
Report<Level: Key + Copy + Owned + Shown> is Shown {
  fn text(self) -> Text {
    var rows = List<List<Text>>()
    add_row(edit rows, "", @dial_names)
    add_section(edit rows, "highest passing", @highest_passing.map(setting => level_cells(setting)))
    add_section(edit rows, "lowest failing", @lowest_failing.map(setting => level_cells(setting)))
    add_section(edit rows, "unknown", @unknown.map(region => region.range_cells()))
    aligned(rows)
  }
}

// So do the checks.
Checks<Level: Key + Copy + Owned + Shown> is Shown {
  fn text(self) -> Text {
    var rows: List<List<Text>> = [@dial_names + ["verdict", "backing", "stake"]]
    if @due.is_empty() { rows.push(["(none)"]) }
    for check in @due {
      rows.push(
        level_cells(check.setting) + [check.verdict.name, "{check.backing}", "{check.stake}"]
      )
    }

    aligned(rows)
  }
}

// The title goes beside the section's first row.
fn add_section(edit rows: List<List<Text>>, title: Str, section: [List<Text>]) {
  if section.is_empty() { add_row(edit rows, title, ["(none)"]) }
  for at, row in section {
    add_row(edit rows, if at == 0 { title } else { "" }, row)
  }
}

fn add_row(edit rows: List<List<Text>>, title: Str, cells: [Text]) {
  var row: List<Text> = [title]
  row.extend(cells)
  rows.push(row)
}

// This is what `unicode.format_table` gives, less the last newline.
//
// Release limit 2 (AGENTS.md): the package can't call that.
fn aligned(rows: [List<Text>]) -> Text {
  shown = rows.map(row => row.map(cell => printable(cell)))
  var widths = List<Int>()
  for at, row in shown {
    invariant every done in 0..at { shown[done].size <= widths.size }

    widths.grow_to(row.size, 0)
    for column, cell in row {
      widths[column] = max(widths[column], unicode.display_width(cell))
    }
  }

  lines = shown.map(row => {
    last = row.find_last_where(cell => not cell.is_empty()) else 0
    var line = ""
    for column, cell in row {
      line.add(if column < last { unicode.pad_end(cell, widths[column]) + "  " } else { cell })
    }

    line
  })

  lines.join("\n")
}

// Marks of direction are left out, and any other character that could break the table is replaced.
fn printable(cell: Str) -> Text {
  var shown = ""
  for char in cell.chars {
    if char is '\u{200e}' | '\u{200f}' | '\u{61c}' { continue }
    shown.push_char(if char.is_unsafe_to_print() { '\u{fffd}' } else { char })
  }

  shown
}

fn level_cells<Level: Shown>(setting: [Level]) -> List<Text> { setting.map(level => "{level}") }

fn Region.range_cells<Level: Key + Copy + Owned + Shown>(self) -> List<Text> {
  List.filled_by(@lowest.size, dial => {
    (low, high) = (@lowest[dial], @highest[dial])
    if low == high { "{low}" } else { "{low} to {high}" }
  })
}
