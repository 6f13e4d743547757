// The landscape: stars, the moon, a wolf on a far crag, and the pack.

import ./chorus { hue_of }
import ./game
import ./playback
import ./practice
import ./scenery { forest, ridge, stars, valley_height, valley_width }
import ./silhouette { Silhouette }

pub view Stars() {
  <svg class="stars" aria-hidden="true">
    for index, star in stars() key index {
      <circle cx="{star.left_percent}%" cy="{star.top_percent}%" r={star.radius}/>
    }
  </svg>
}

pub view Valley() {
  <svg
    class="valley"
    viewBox="{-valley_width / 2} 0 {valley_width} {valley_height}"
    preserveAspectRatio="xMidYMax slice"
    role="img"
    aria-label="A moonlit valley"
  >
    <Moon/>
    <Mountains/>
    if practice.is_on {
      <Caller size={0.46}/>
    } else if game.soloist == :caller and not game.tonight.is_complete() {
      <Caller size={0.74}/>
    }
    <path
      class="crag"
      d="M120 300L168 232L176 200L197 178L199 158L184 143L188 138H276L296 150L306 176L338 196L362 232L450 300Z"
    />
    <path class="forest" d={forest(282)}/>
    for seat in 0..game.tonight.pack.size { <Member seat={seat}/> }
    <path
      class="ledge"
      d="M-1600 301V280L-760 268L-520 256L-380 248H-120L70 250L104 258L122 276L190 292L700 288L1600 294V301Z"
    />
  </svg>
}

view Caller(size: F64) {
  <g class="caller" transform="translate(228 139) scale({-size} {size})">
    <Silhouette is_howling={playback.is_singing(:caller)}/>
  </g>
}

// The pack lines the near ledge, with the first wolf at its tip.
view Member(seat: Int) {
  live is_howling = playback.is_singing(:member(seat))

  <g
    class="seated"
    class.lit={@is_howling}
    style.color="oklch(82% 0.13 {hue_of(seat)})"
    transform="translate({52 - 54 * seat} 251) scale({0.72 - 0.06 * F64(seat * 2 % 3)})"
  >
    <Silhouette is_howling={@is_howling}/>
  </g>
}

view Moon() {
  <radialGradient id="halo">
    <stop offset="0.25" stop-color="#bfd6ff" stop-opacity="0.34"/>
    <stop offset="0.55" stop-color="#9fb8ff" stop-opacity="0.09"/>
    <stop offset="1" stop-color="#9fb8ff" stop-opacity="0"/>
  </radialGradient>
  <circle cx="232" cy="98" r="240" fill="url(#halo)"/>
  <circle class="moon" cx="232" cy="98" r="78"/>
  <g class="craters">
    <circle cx="266" cy="58" r="15"/>
    <circle cx="288" cy="96" r="8"/>
    <circle cx="186" cy="74" r="11"/>
    <circle cx="216" cy="40" r="6"/>
  </g>
}

view Mountains() {
  <linearGradient id="far-mist" x2="0" y2="1">
    <stop offset="0" stop-color="#24345f"/>
    <stop offset="0.7" stop-color="#4a6499"/>
  </linearGradient>
  <linearGradient id="near-mist" x2="0" y2="1">
    <stop offset="0" stop-color="#22325c"/>
    <stop offset="0.8" stop-color="#476197"/>
  </linearGradient>
  <path fill="url(#far-mist)" d={ridge(1, 138.0, 62.0)}/>
  <path fill="url(#near-mist)" d={ridge(2, 186.0, 42.0)}/>
}
