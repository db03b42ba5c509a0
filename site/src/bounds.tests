import ./vector { xy }

test "bounds overlap only if they share both a column and a row" {
  square = Bounds.around([xy(4.0, 1.0), xy(2.0, 3.0), xy(3.0, 2.0)])
  expect square == Bounds { left: 2.0, right: 4.0, bottom: 1.0, top: 3.0 }
  for across in -3..=3 {
    for up in -3..=3 {
      (x, y) = (F64(across), F64(up))
      other = square + Bounds { left: x, right: x, bottom: y, top: y }
      expect square.overlaps(other) == (across.abs() < 2 and up.abs() < 2)
      expect square.distance_across(other) == x.abs() - 2.0
      expect square.has(xy(3.0 + x, 2.0 + y)) == (across == 0 and up == 0)
    }
  }
}
