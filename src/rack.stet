// A theater's dimmers as text, such as "6x2400, 1x1200" for six of 2400 W and one of 1200 W.
import ./units { Watts }

// One DMX line's worth, so that a slip of the finger can't fill the memory. Runs can be repeated.
const longest_run = 512

pub fn write(ratings: [Watts]) -> Text {
  var runs = List<Text>()
  for equal in ratings.chunks_by(rating => rating) {
    for run in equal.chunks(longest_run) { runs.push("{run.size}x{run[0]}") }
  }

  runs.join(", ")
}

pub fn read(text: Str) -> List<Watts>? {
  var ratings = List<Watts>()
  if text.is_blank() { return ratings }
  for run in text.lower_ascii().split(',') {
    // The count is required, or "6x2,400" would be read as seven dimmers.
    (count_text, some(watts_text)) = run.cut('x') else return none
    count = try count_text.trim().to_int()
    if not 1 <= count <= longest_run { return none }
    ratings.grow_by(count, try Watts.of(try watts_text.trim().to_int()))
  }

  ratings
}

expect write([2400, 2400, 1200]) == "2x2400, 1x1200"
expect read(" 2 X 600,1x1200") == [600, 600, 1200]

test "a slip is refused" {
  expect read(each("6x2,400", "6x2.4", "2400x6", "0x600", "6x0", "6x-1", "6", "6x600,")) is none
}

test "what's written reads back" (ratings: List<Watts>) { expect read(write(ratings)) == ratings }

test "a run that's too long to type is written as two" {
  expect write(List<Watts>.filled(513, 600)) == "512x600, 1x600"
}
