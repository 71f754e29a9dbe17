test "after a reversal the table waits for the play, each way" {
  var slide = Slide(100, 3)
  var places = List<Int>()
  for step in [1, -1, -1, -1, -1, -1, 1, 1, 1, 1] {
    slide.turn(step)
    places.push(slide.table)
  }

  expect places == [101, 101, 101, 101, 100, 99, 99, 99, 99, 100]
}

test "rocking the wheel inside the play moves nothing" {
  expect Slide(0, 6).turned(-4).turned(3).turned(-5).turned(6).table == 0
}

test "a slide with no play follows its wheel" (turns: List<i8>) {
  var slide = Slide(0, 0)
  for turn in turns { slide.turn(turn) }
  expect slide.table == turns.sum(turn => Int(turn))
}

test "the play that's left each way is known partway through a reversal" {
  slide = Slide(0, 6).turned(-2)
  expect slide.play_ahead() == 2 and slide.play_behind() == 4
}

test "the turn that's needed gets there" (play: u8, first: i8, table: i16) {
  slide = Slide(0, play).turned(first)
  expect slide.turned(slide.turn_needed(table)).table == table
}
