// The buttons under the sky.

import icons { Icon }
import ./game
import ./pen

pub view Controls() {
  <div class="controls">
    if game.round is :drawing(_) { <DrawingControls/> }
  </div>
}

view DrawingControls() {
  <button on.click={game.listen()}><Icon name={icons.ear}/>"Hear the wolf"</button>
  <button disabled={not game.has_drawing} on.click={game.hear_drawing()}>
    <Icon name={icons.play}/>"Hear mine"
  </button>
  <button class="ghost" disabled={not pen.can_undo} on.click={pen.take_back()}>
    <Icon name={icons.undo_2}/>"Undo"
  </button>
  <button class="ghost" disabled={pen.drawing.is_empty()} on.click={pen.clear()}>
    <Icon name={icons.eraser}/>"Clear"
  </button>
}
