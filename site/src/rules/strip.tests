import ./register { Register }
import ./sheet { Sheet }
import ./survey { survey }

fn laid_out(addresses: Str, ranges: Str = "") -> List<Column> {
  columns(survey(Register.read(addresses).streets[0], Sheet.read(ranges).rules))
}

fn Slot.house(self) -> Text { @plot?.house.label() else "." }

fn Slot.bar(self, lane: Size) -> Text {
  piece = @lanes[lane] else return "."
  start = if piece.is_first { "(" } else { "" }
  end = if piece.is_last { ")" } else { "" }
  if piece.is_hole { "{start}x{end}" } else { "{start}{piece.line}{end}" }
}

test "houses face their neighbors across the road" {
  strip = laid_out("Mill, 1 to 3, 3A, 6, 9, 10, 10A, 10B")
  expect strip.map(column => column.odd.house()) == ["1", "3", "3A", ".", "9", ".", "."]
  expect strip.map(column => column.even.house()) == ["2", ".", ".", "6", "10", "10A", "10B"]
}

test "bars share a lane unless they overlap, and an exception is a hole" {
  ranges = "[N]\nMill, odd 1 to 7, except 3\nMill, 7 to 9\nMill, odd 9 to 99\nMill, 50"
  strip = laid_out("Mill, 1 to 4, 6 to 11", ranges: ranges)
  expect strip.map(column => column.odd.bar(0)) == ["(2", "x", "2", "2)", "(4", "4)"]
  expect strip.map(column => column.odd.bar(1)) == [".", ".", ".", "(3", "3)", "."]
  expect strip.map(column => column.even.bar(0)) == [".", ".", ".", "(3)", ".", "."]
}
