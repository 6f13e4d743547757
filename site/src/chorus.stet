// The pack's calls: as ribbons across the sky, and as a card for each wolf.

import icons { Icon }
import ./figure { points_of, sky_height, sky_width }
import ./game
import ./night { Wolf, full_pack }
import ./playback
import ./trail { Trail }

// The seats' colors go evenly round the wheel, starting from green.
pub fn hue_of(seat: Int) -> Int { 165 + 360 * seat / full_pack }

pub view Ribbons() {
  for seat, wolf in game.tonight.pack key seat { <FadingRibbon seat={seat} wolf={wolf}/> }
}

// It fades while others in the pack sing without it.
pub view FadingRibbon(seat: Int, wolf: Wolf) {
  <g class="ribbon" class.resting={game.is_pack_singing and not playback.is_singing(:member(seat))}>
    <Ribbon seat={seat} wolf={wolf}/>
  </g>
}

view Ribbon(seat: Int, wolf: Wolf) {
  live points = points_of(wolf.call.contour())

  <Trail style.color="oklch(82% 0.13 {hue_of(seat)})" singer={:member(seat)} points={@points}/>
}

pub view ChorusButton() {
  <button
    class="chorus"
    disabled={game.tonight.pack.is_empty()}
    on.click={if game.is_pack_singing { playback.stop() } else { game.hear_chorus() }}
  >
    if game.is_pack_singing {
      <Icon name={icons.square}/>"Hush"
    } else {
      <Icon name={icons.music}/>"Chorus"
    }
  </button>
}

pub view Roster() {
  live pack = game.tonight.pack

  <section>
    <header>
      <h2>"Your pack " <small>"{@pack.size} of {full_pack}"</small></h2>
      <button class="ghost" disabled={@pack.is_empty()} on.click={game.start_new_night()}>
        "Start over"
      </button>
    </header>
    <ul>
      for seat in 0..full_pack {
        <li>
          if @pack.get(seat) is some(wolf) {
            <Card seat={seat} wolf={wolf}/>
          } else if seat == @pack.size {
            <p>"Copy a call well, and its wolf sits here."</p>
          } else {
            <Icon name={icons.paw_print}/>
          }
        </li>
      }
    </ul>
  </section>
}

view Card(seat: Int, wolf: Wolf) {
  <button class="member" aria-label="Hear {wolf.name}" on.click={game.hear_member(seat)}>
    <svg viewBox="0 0 {sky_width} {sky_height}" aria-hidden="true">
      <Ribbon seat={seat} wolf={wolf}/>
    </svg>
    {wolf.name}
  </button>
}
