import ./drawings { through, traced }
import ./ear { features }

fn copy_of(call: Call) -> Sketch { traced(call.contour(), []) }

fn level_line() -> Sketch { traced(through([(0, 1000), (60, 1000)]), []) }

// Copies each pup exactly, or else draws a level line.
fn lesson_after(kind: Kind, seed: Int, are_copied: [Bool]) -> Lesson {
  var lesson = Lesson(kind, seed)
  for index, is_copied in are_copied {
    lesson.call_next_pup(seed * 6 + index)
    expect lesson.result() is none
    expect lesson.answer(if is_copied { copy_of(lesson.pup().call) } else { level_line() })
  }

  lesson
}

test "the middle move shrinks after a tick and grows after anything else, within its limits" {
  (copied, sizes, expected) = each(
    ("yyyyyy", [9, 7, 5, 3, 3, 3], Result { ticked: 6, smallest: 3 }),
    ("yynnny", [9, 7, 5, 7, 9, 9], Result { ticked: 3, smallest: 7 }),
    ("yyynyn", [9, 7, 5, 3, 5, 3], Result { ticked: 4, smallest: 5 }),
    ("nnnnnn", [9, 9, 9, 9, 9, 9], Result { ticked: 0, smallest: none }),
  )
  for seed, kind in features {
    lesson = lesson_after(kind, seed, copied.bytes.map(letter => letter == 'y'))
    expect lesson.calls.map(middle_size) == sizes and lesson.result() == expected
  }
}

test "the two opposites can come at any two places" {
  orders = List.filled_by(200, seed => Lesson(:fall, seed).order)
  expect Set.of(orders).size == 15
  expect orders.all(order => order.count(middle => middle == :rise) == 2)
}

test "a pup gets one try, which can't be skipped, and there's no seventh" {
  var lesson = Lesson(:break_up, 1)
  lesson.call_next_pup(2)
  expect lesson.number() == 1 and not lesson.answer(traced([500, 500, 500], []))
  expect lesson.answer(level_line()) and not lesson.answer(copy_of(lesson.pup().call))
  expect lesson.attempt()?.ink.contour() == level_line().contour()

  var finished = lesson_after(:rise, 1, [true; 6])
  finished.call_next_pup(2)
  expect finished.number() == 6 and finished.result() is not none
}
