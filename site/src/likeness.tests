import ./call { Move }
import ./ear { Ear }
import ./reviewer { review_line }
import ./samples { break_down, classic, fall, hold, pack_of_calls, rise }

test "the same tune, higher, slower or with its hold left out, isn't clearly different" {
  moves: List<Move> = each(
    classic().moves,
    [rise(5, 12), hold(60), break_down(3), fall(4, 12)],
    [rise(10, 30), break_down(5), fall(7, 40)],
  )
  expect not differ_for_loading(classic(), Call { start: 9, moves })
}

test "the same arch with a small break added isn't clearly different" {
  arch = Call { start: 3, moves: [rise(12, 40), fall(12, 40)] }
  notched = Call { start: 3, moves: [rise(12, 40), break_down(3), fall(9, 40)] }
  expect not differ_for_loading(arch, notched)
}

test "two calls aren't told apart by a break that's only smoothed" {
  call = Call { start: 15, moves: [rise(4, 33), fall(12, 19), rise(12, 33), fall(12, 26)] }
  pack = pack_of_calls(17, Ear())
  expect not pack[..2].all(known => differ_for_loading(call, known))
  expect pack[2] == Call { start: 10, moves: [rise(9, 23), break_down(4), hold(43), rise(7, 43)] }
}

test "a dip is clearly different from an arch" {
  expect differ_for_loading(classic(), Call { start: 19, moves: [fall(9, 40), rise(9, 40)] })
}

test "no call in a pack gets more than half marks for shape as a copy of another" {
  set_time_limit(120s)
  pack = pack_of_calls(each(8..12), Ear())
  for call in pack {
    for other in pack {
      expect other == call or review_line(call, other.contour()).shape <= 50
    }
  }
}

test "a call that lies along another is refused, though the shape score tells them apart" {
  call = Call { start: 5, moves: [rise(5, 28), hold(28), rise(7, 18), fall(10, 33)] }
  other = Call { start: 7, moves: [rise(7, 31), fall(4, 22), rise(7, 26), fall(10, 31)] }
  expect differ_for_loading(call, other) and differ_in_new_wolf_shape(call, other)
  expect not stands_out(call, [other])
}
