import ./samples { classic }
import ./sketch { Spot }

fn tarn() -> Wolf { Wolf { name: "Tarn", call: classic() } }

test "half a second of ink is just enough for a review" {
  ticks = each(11, 12)
  ink = Sketch().with_line(Spot.nearest(40, 700), Spot.nearest(40 + ticks, 900))
  expect (Attempt.of(tarn(), ink, []) is not none) == (ticks == 12)
}

test "a pointer that's as far away as can be still gets a review" {
  (least, most) = (Int.min_value(), Int.max_value())
  ink = Sketch()
    .with_line(Spot.nearest(least, least), Spot.nearest(most, least))
    .with_line(Spot.nearest(0, least), Spot.nearest(30, most))
  expect Attempt.of(tarn(), ink, [])?.review.range == 0
}
