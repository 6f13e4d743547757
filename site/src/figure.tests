import random
import ./drawings { attempt_at, through, traced }
import ./samples { any_call }

test "any scribble's aligned points are in the sky, and so are its call's" (seed: u32) {
  var rng = random.new(seed)
  (call, reach) = (any_call(edit rng), [300, 2400, 100_000][rng.below(3)])
  corners = List.filled_by(6, index => (20 * index, rng.between(-reach, reach)))
  attempt = attempt_at(call, traced(through(corners), []))
  for point in aligned_points(attempt) + points_of(call.contour(), scale: aligned_scale(attempt)) {
    expect 0.0 <= point.x <= sky_width and 0.0 < point.y < sky_height
  }
}
