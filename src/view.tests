import ./helpers { Desk }
import ./sample { sample }

test "a screen of any size can be drawn" {
  (columns, rows) = (each(0, 1, 28, 29, 33, 250), each(0, 1, 4, 7, 70))
  expect Desk.new(sample(), (columns, rows)).screen.lines().size <= rows
}
