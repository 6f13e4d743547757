// The words that tell the listener what to do next.

import icons { Icon }
import ./game
import ./pen
import ./playback
import ./practice
import ./wording { outcome, pup_outcome }

pub view Prompt() {
  <p class="prompt" role="status">{prompt()}</p>
}

fn prompt() -> Text {
  if game.is_over { return "Eight wolves, eight songs. The valley is yours." }
  if game.is_pack_singing { return "Your pack is singing." }
  match game.round {
    :waiting => "Something stirs on the far crag."
    :drawing(wolf) if playback.is_singing(:caller) => "{wolf.name} is calling. Just listen…"
    :drawing(wolf) if pen.drawing.is_empty() => "Now draw {wolf.name}’s call from memory."
    :drawing(_) if not game.has_drawing => "Keep going. That’s too short to howl."
    :drawing(_) => "Draw over any part to change it, then howl back."
    :reviewing(attempt) if practice.is_on => pup_outcome(attempt.review)
    :reviewing(attempt) => outcome(attempt.wolf.name, attempt.review)
  }
}

// What's written across the sky while there's no line on it.
pub view Invitation() {
  if game.round is :waiting and not game.is_over {
    <p class="motto">"Hear the call. " <em>"Draw it from memory."</em> " Howl back."</p>
    <button class="primary" on.click={game.listen()}><Icon name={icons.ear}/>"Listen"</button>
    <p class="hint">"Turn your sound on."</p>
  } else if game.can_draw and pen.drawing.is_empty() {
    <p class="hint">
      "Drag from left to right, higher for a higher note."
      <br/>
      "For a break, lift off and start again at the new height."
    </p>
  }
}
