import ./figure { Point, path_of, point_after, points_between, sky_height }
import ./playback
import ./voice { Singer }

// A glowing line in the sky. A spark runs along it while its singer sings, and an excerpt is lit.
pub view Trail(points: List<Point>, singer: Singer, doubled: Int? = none, ...g) {
  live path = path_of(points)
  live excerpt = playback.excerpt(singer)

  <g ...>
    if @excerpt is some((from, to)) { <Beam points={points_between(points, from, to, doubled)}/> }
    <path class="glow" d={@path}/>
    <path class="line" d={@path}/>
    if playback.position(singer) is some(ticks)
        and point_after(points, ticks, doubled) is some(point) {
      // The sky is stretched to fit the window, which would squash a circle but not a line's cap.
      <path class="glow around-spark" d={path_of([point, point])}/>
      <path class="spark" d={path_of([point, point])}/>
    }
  </g>
}

view Beam(points: List<Point>) {
  (left, right) = (points[0].x, points[points.size - 1].x)

  <rect class="beam" x={left} width={right - left} height={sky_height}/>
  <path class="aglow" d={path_of(points)}/>
}
