test "a pipe is silent at its threshold, speaks just past it, and jumps in a strong gust" {
  flute = Pipe.tuned(:flute, 60)
  expect flute.note(10) is none
  expect flute.note(11) == 60 and flute.note(30) == 60 and flute.note(31) == 72

  horn = Pipe.tuned(:horn, 60)
  expect horn.note(20) is none
  expect horn.note(21) == 60 and horn.note(40) == 60 and horn.note(41) == 67

  reed = Pipe.tuned(:reed, 60)
  expect reed.note(8) is none
  expect reed.note(9) == 60 and reed.note(20) == 60 and reed.note(21) == 65
}

test "twice the length is an octave lower" {
  expect Pipe.tuned(:horn, 72).decimeters() == 40
  expect Pipe.tuned(:horn, 60).decimeters() == 80
}

test "a note that a kind can't reach gives its nearest pipe" {
  expect Pipe.tuned(:horn, 76).base_note() == 72
  expect Pipe.tuned(:reed, 53).base_note() == 57
}
