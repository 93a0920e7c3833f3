import ./helpers { Desk }
import ./sample { sample }

test "a screen of any size can be drawn" {
  _ = Desk.new(sample(), (each(0, 1, 28, 29, 33, 250), each(0, 1, 4, 7, 70)))
}
