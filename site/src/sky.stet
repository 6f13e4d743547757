// The patch of sky that the listener draws on.

import ./chorus { Ribbons }
import ./comparison { Comparison, MoveNumbers }
import ./contour { sky_cents, sky_ticks, ticks_per_second }
import ./ending { Songs }
import ./figure { points_of, sky_height, sky_width, x_of, y_of }
import ./game
import ./keys
import ./pen
import ./playback
import ./trail { Trail }

pub view Sky(children: view()) {
  <div class="frame" class.open={game.can_draw}>
    <svg
      id="sky"
      viewBox="0 0 {sky_width} {sky_height}"
      preserveAspectRatio="none"
      role="application"
      aria-label="The sky. Draw with the up, down and right arrows, and hold Shift for a break."
      tabindex="0"
      on.keydown={keys.press_on_sky(event)}
      on.pointerdown={if game.can_draw { pen.press(event) }}
      on.pointermove={pen.drag(event)}
      on.pointerup={pen.release(event)}
      on.pointercancel={pen.cancel(event)}
    >
      // A break may land above the sky. This reaches past the top of the page, where it's clipped.
      if game.can_draw {
        <rect class="headroom" y={-2.0 * sky_height} width={sky_width} height={2.0 * sky_height}/>
      }
      if not game.is_over {
        <Grid/>
        if game.is_pack_singing { <Ribbons/> }
      }
      <g class.upstaged={game.is_pack_singing}>
        match game.round {
          :waiting => {}
          :drawing(_) => <Draft/>
          :reviewing(attempt) => <Comparison attempt={attempt}/>
        }
      </g>
    </svg>
    if game.is_over { <Songs/> } else { <Axes/> }
    if game.round is :reviewing(attempt) and not game.is_pack_singing {
      <MoveNumbers attempt={attempt}/>
      <p class="legend">
        <span class="theirs">{attempt.wolf.name}</span><span class="drawing">"You"</span>
      </p>
    }
    <div class="overlay" class.upstaged={game.is_pack_singing}>children()</div>
  </div>
}

// While the wolf calls, the sky shows how far it has got, but nothing of its pitch.
view Draft() {
  if playback.position(:caller) is some(tick) {
    <rect class="elapsed" width={x_of(tick)} height={sky_height}/>
  }
  <Trail
    class="drawing"
    singer={:listener}
    points={points_of(pen.drawing, start: pen.ink.start())}
  />
}

view Axes() {
  <div class="axes" aria-hidden="true">
    <span class="high">"high"</span>
    <span class="low">"low"</span>
    for second in 1..sky_ticks / ticks_per_second {
      <span class="low" style.left="{100 * second * ticks_per_second / sky_ticks}%">
        "{second} s"
      </span>
    }
  </div>
}

view Grid() {
  <g class="grid">
    for tick in ticks_per_second..sky_ticks by ticks_per_second {
      <path d="M{x_of(F64(tick))} 0V{sky_height}"/>
    }
    for quarter in 1..4 { <path d="M0 {y_of(sky_cents * quarter / 4)}H{sky_width}"/> }
  </g>
}
