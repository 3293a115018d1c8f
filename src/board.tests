test "a fault map may have comments, blank lines, a byte-order mark and CR LF" {
  board = Board.parse("\u{feff}// Northbound\r\n\r\n.x.\r\n  *.. \r\n")
  expect board.width == 3
  expect board.rows == [[:working, :dead, :working], [:stuck_on, :working, :working]]
}

test "a bad fault map is refused, with the line that's wrong" {
  expect Board.parse("// Nothing\n") fails source.Error { line_number: none, .. }
  expect Board.parse("...\n\n..") fails source.Error { line_number: some(3), .. }
  expect Board.parse("...\n....") fails source.Error { line_number: some(2), .. }
  expect Board.parse(".é.") fails source.Error { line_number: some(1), .. }
}

test "a mistyped row isn't dropped as a comment, which would move the rows below it" {
  row = each("/..", "#..", "*/.", "... // worn")
  expect Board.parse("...\n{row}\n...") fails source.Error { line_number: some(2), .. }
}

test "nothing beyond the edges is stuck on" {
  board = Board.parse("*")
  expect board.is_stuck_on(0, 0)
  expect not board.is_stuck_on(each(-1, 1), 0) and not board.is_stuck_on(0, each(-1, 1))
}

test "columns are typed as the first and the last, counted from 1" {
  expect Columns.parse(each("31-60", "031-060"), 60) == Columns { first: 30, end: 60 }
  expect Columns.parse("1-60", 60) == Columns.all(60)
  expect Columns.parse("7-7", 60) == Columns { first: 6, end: 7 }
}
