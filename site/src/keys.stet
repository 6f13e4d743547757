// The keyboard: shortcuts for the buttons, and arrows that draw.

import icons { Icon }
import widgets/dialog
import widgets/shortcuts { Command }
import ./call { Kind, most_moves }
import ./game
import ./pen

type Shortcut = listen | hear_drawing | howl_back | hear_move(Int) | undo | draw(Kind)

const anywhere: List<Command<Shortcut>> = [
  Command { id: Shortcut.listen, label: "Hear the wolf", keys: "w" },
  Command { id: Shortcut.hear_drawing, label: "Hear mine", keys: "m" },
  Command { id: Shortcut.undo, label: "Undo", keys: "mod+z" },
]

// These need the focus to be on the sky, so that elsewhere they still scroll and press buttons.
const on_the_sky: List<Command<Shortcut>> = [
  Command { id: Shortcut.draw(:rise), label: "Draw a rise", keys: "up" },
  Command { id: Shortcut.draw(:fall), label: "Draw a fall", keys: "down" },
  Command { id: Shortcut.draw(:hold), label: "Draw a hold", keys: "right" },
  Command { id: Shortcut.draw(:break_up), label: "Draw a break up", keys: "shift+up" },
  Command { id: Shortcut.draw(:break_down), label: "Draw a break down", keys: "shift+down" },
  Command { id: Shortcut.howl_back, label: "Howl back", keys: "enter" },
]

const numbers: List<Command<Shortcut>> = List.filled_by(most_moves, index => Command {
  id: Shortcut.hear_move(index),
  label: "Hear move {index + 1} of a review",
  keys: "{index + 1}",
})

// The first number stands for them all.
const listed = on_the_sky + anywhere + [numbers[0]]

var listener = shortcuts.Listener()

pub fn press_anywhere(event: KeyEvent) {
  if @listener.press(event, anywhere + numbers) is some(shortcut) { run(shortcut) }
}

pub fn press_on_sky(event: KeyEvent) {
  if game.round is :drawing(_) and @listener.press(event, on_the_sky) is some(shortcut) {
    run(shortcut)
  }
}

fn run(shortcut: Shortcut) {
  match shortcut {
    :listen => if not game.is_over { game.listen() }
    :hear_drawing => game.hear_drawing()
    :hear_move(index) => game.hear_move(index)
    :howl_back => game.howl_back()
    :undo => if game.round is :drawing(_) { pen.take_back() }
    :draw(kind) => if game.can_draw { pen.extend(kind) }
  }
}

pub view KeysButton() {
  var is_open = false

  <button class="ghost wide-only" on.click={@is_open = true}>
    <Icon name={icons.keyboard}/>"Keys"
  </button>
  if @is_open {
    <dialog.Dialog aria-label="Keys" on.close={@is_open = false}>
      <h2>"Keys"</h2>
      <p>"The arrows and Enter work while the sky has the focus."</p>
      <shortcuts.Sheet commands={listed}/>
      <p>"The other numbers play the other moves."</p>
      <footer><button on.click={@is_open = false}>"Close"</button></footer>
    </dialog.Dialog>
  }
}
