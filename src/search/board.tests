fn has(board: Board, column: Int, row: Int) -> Bool {
  0 <= column < 16 and 0 <= row < 16 and (board.rows[row] >> column) & 1 == 1
}

test "a step from every cell at once is a step from each" (board: Board, passages: Passages) {
  next = board.neighbors(passages)
  for row in 0..16 {
    for column in 0..16 {
      expect has(next, column, row)
        == ((has(board, column - 1, row) and has(passages.right, column - 1, row))
          or (has(board, column + 1, row) and has(passages.right, column, row))
          or (has(board, column, row - 1) and has(passages.down, column, row - 1))
          or (has(board, column, row + 1) and has(passages.down, column, row)))
    }
  }
}

test "a crossing has the columns and rows that made it" (columns: Lines, rows: Lines) {
  board = Board.crossing(columns, rows)
  expect board.size() == columns.count_ones() * rows.count_ones()
  expect used_columns([board; 8])[0] == if rows == 0 { 0 } else { columns }
  expect board.used_rows() == if columns == 0 { 0 } else { rows }
}

test "each board of a block has its own rows and columns" (boards: [Board; 8]) {
  for i, board in boards {
    var rows: Lines = 0, columns: Lines = 0
    for row, cells in board.rows {
      rows |= u16(Int(cells != 0)) << row
      columns |= cells
    }

    expect board.used_rows() == rows
    expect used_columns(boards)[2 * i..2 * i + 2] == [columns, columns]
  }
}

test "the ways from a cell are those that a step takes" (
  spot: Spot,
  open: Passages,
  avoiding: Board,
) {
  var passages = copy open, start = Board {}, stepped = Board {}
  passages.down.rows[15] = 0
  for edit columns in passages.right.rows { columns &= 0x7fff }
  start.add(spot)
  var expected = start.neighbors(passages)
  expected.remove_all(avoiding)

  ways = passages.ways_from(spot, avoiding)
  for rank in 0..ways.count_ones() { stepped.add(spot.step(nth_way(ways, rank))) }
  expect stepped == expected
}
