fn at(tick: Int, pitch: Int) -> Spot { Spot { tick, pitch } }

test "a blank sketch has no contour" { expect Sketch().contour() == [] and Sketch().tip() is none }

test "a quick stroke inks every tick that it passes, whichever way it goes" {
  (from, to) = each((at(10, 100), at(14, 500)), (at(14, 500), at(10, 100)))
  sketch = Sketch().with_line(from, to)
  expect sketch.contour() == [100, 200, 300, 400, 500]
  expect sketch.start() == 10 and sketch.tip() == at(14, 500)
}

test "drawing over part of a line replaces just that part" {
  sketch = Sketch().with_line(at(0, 0), at(4, 0)).with_line(at(1, 700), at(2, 800))
  expect sketch.contour() == [0, 700, 800, 0, 0]
}

test "lifting the pen makes a break" {
  sketch = Sketch().with_line(at(3, 800), at(4, 900)).with_line(at(7, 200), at(8, 100))
  expect sketch.contour() == [800, 900, 900, 900, 200, 100]
}

test "a lift is wherever one stroke's ink follows another's, counted from the first ink" {
  var sketch = Sketch().with_line(at(10, 0), at(15, 0)).with_line(at(15, 0), at(20, 500))
  expect sketch.lifts() == []
  sketch.begin_stroke()
  expect sketch.with_line(at(21, 900), at(30, 900)).lifts() == [11]
  expect sketch.with_line(at(30, 900), at(24, 900)).lifts() == [14]
  expect sketch.with_line(at(13, 900), at(16, 900)).lifts() == [3, 7]
}

test "a gap is brief if it's under half a second, and is counted from the first ink" {
  sketch = Sketch().with_line(at(10, 0), at(11, 0)).with_line(at(14, 0), at(15, 0))
  expect sketch.brief_gaps() == [2, 3] and sketch.gaps()[..3] == [2, 3, 6]
  expect sketch.with_line(at(28, 900), at(30, 900)).brief_gaps().size == 2 + 12
  expect sketch.with_line(at(29, 900), at(30, 900)).brief_gaps() == [2, 3]
}

test "a stroke straight down makes a break" {
  sketch = Sketch().with_line(at(0, 900), at(2, 900)).with_line(at(2, 900), at(2, 300))
  expect sketch.contour() == [900, 900, 300]
}

test "ink goes on above the top of the sky" {
  expect Sketch().with_line(at(123, 2300), at(125, 2900)).contour() == [2300, 2600, 2900]
}

test "a stroke that leaves by the side is cut off there" {
  sketch = Sketch().with_line(at(124, 100), at(127, 400)).with_line(at(127, 400), at(130, 2000))
  expect sketch.contour() == [100, 200]
}
