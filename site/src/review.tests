test "a good copy reaches all three pass marks" {
  barely = Review { shape: 70, range: 50, timing: 50, notes: [], cuts: [] }
  expect barely.is_good_copy()
  expect not Review { ..barely, shape: 69 }.is_good_copy()
  expect not Review { ..barely, range: 49 }.is_good_copy()
  expect not Review { ..barely, timing: 49 }.is_good_copy()
}
