import ./drawings { through }

test "a hook is straightened, along with the gap that holds it" {
  hooked = through([(0, 0), (8, 0), (10, 100), (13, 100), (14, 500), (24, 900), (25, 840)])
  expect unhooked(hooked, Seams { lifts: [14], gaps: [11, 12, 13], brief_gaps: [11, 12, 13] })
    == through([(0, 0), (13, 0), (14, 500), (25, 940)])
}

test "a line with no hook is left alone, and so is a longer tail" {
  line = through([(0, 0), (20, 800), (21, 300), (40, 1060), (44, each(1220, 1060, 800))])
  expect unhooked(line, Seams { lifts: [21], gaps: [], brief_gaps: [] }) == line
}
