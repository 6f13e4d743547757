import ./figure { Point, path_of, point_after }
import ./playback
import ./voice { Singer }

// A glowing line in the sky. A spark runs along it while its singer sings.
pub view Trail(points: List<Point>, singer: Singer, doubled: Int? = none, ...g) {
  live path = path_of(points)

  <g ...>
    <path class="glow" d={@path}/>
    <path class="line" d={@path}/>
    if playback.position(singer) is some(ticks)
        and point_after(points, ticks, doubled) is some(point) {
      // The sky is stretched to fit the window, which would squash a circle but not a line's cap.
      <path class="glow around-spark" d={path_of([point, point])}/>
      <path class="spark" d={path_of([point, point])}/>
    }
  </g>
}
