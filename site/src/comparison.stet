// The call and the drawing in the sky together, with the drawing stretching into alignment.

import ./attempt { Attempt }
import ./figure {
  aligned_points, aligned_scale, doubled_tick, drawn_points, morph, path_of, points_of, sky_height,
  sky_width, x_of,
}
import ./game
import ./trail { Trail }

const stretch_ms = 1100.0

pub view Comparison(attempt: Attempt) {
  // This goes from 0, as drawn, to 1, aligned.
  var stretch = 0.0

  live call = attempt.wolf.call
  live joints = @call.joints()
  live as_sung = points_of(@call.contour())
  live fitted = points_of(@call.contour(), scale: aligned_scale(attempt))
  live as_drawn = drawn_points(attempt)
  live aligned = aligned_points(attempt)
  live eased = @stretch * @stretch * (3.0 - 2.0 * @stretch)
  live sung = morph(@as_sung, @fitted, @eased)
  live drawn = morph(@as_drawn, @aligned, @eased)

  task follow_switch {
    restart on game.is_aligned

    (goal, direction) = if game.is_aligned { (1.0, 1.0) } else { (0.0, -1.0) }
    if Window.matches_media("(prefers-reduced-motion: reduce)") { @stretch = goal }
    var last_frame = await Window.next_frame()
    while @stretch != goal {
      now = await Window.next_frame()
      @stretch = (@stretch + direction * (now - last_frame) / stretch_ms).clamp(0.0, 1.0)
      last_frame = now
    }
  }

  for index, note in attempt.review.notes key index {
    (left, right) = (@sung[@joints[index]].x, @sung[@joints[index + 1]].x)
    <rect
      class="band"
      class.missed={note.verdict.is_miss}
      x={left}
      width={right - left}
      height={sky_height}
    />
  }
  for index, cut in attempt.review.cuts key index {
    is_past_doubled = attempt.review.left_out is some(absent) and index > absent
    point = @drawn[if is_past_doubled { cut + 1 } else { cut }]
    <path class="tie" d={path_of([@sung[@joints[index]], point])}/>
  }
  <Trail class="call" singer={game.soloist} points={@sung}/>
  <Trail class="drawing" singer={:listener} points={@drawn} doubled={doubled_tick(attempt)}/>
}

// The moves' numbers along the top of the sky. They're HTML, since the sky would stretch its own
// text.
pub view MoveNumbers(attempt: Attempt) {
  live joints = attempt.wolf.call.joints()

  for number in 1..@joints.size {
    middle = x_of(F64(@joints[number - 1] + @joints[number]) / 2.0)
    <span class="move-number" aria-hidden="true" style.left="{100.0 * middle / sky_width}%">
      "{number}"
    </span>
  }
}
