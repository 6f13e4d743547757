// The sky at the end of the night, with a place for each wolf's song.

import ./chorus { FadingRibbon, hue_of }
import ./figure { sky_height, sky_width }
import ./game

pub view Songs() {
  <ol class="songs" aria-label="The pack’s songs">
    for seat, wolf in game.tonight.pack key seat {
      <li style.color="oklch(82% 0.13 {hue_of(seat)})">
        <svg viewBox="0 0 {sky_width} {sky_height}" preserveAspectRatio="none" aria-hidden="true">
          <FadingRibbon seat={seat} wolf={wolf}/>
        </svg>
        <span class="name">{wolf.name}</span>
      </li>
    }
  </ol>
}
