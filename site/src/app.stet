import widgets/dialog
import widgets/toasts
import ./chorus { ChorusButton, Roster }
import ./controls { Controls }
import ./game
import ./guide { Guide }
import ./keys { KeysButton }
import ./practice
import ./prompt { Invitation, Prompt }
import ./report { Report }
import ./sky { Sky }
import ./synth { Synth }
import ./valley { Stars, Valley }
import ./voice { Speaker }

with Speaker = Synth {}

view Page() {
  <main on.keydown={keys.press_anywhere(event)}>
    <div class="scene" class.reviewing={game.round is :reviewing(_)}>
      <Stars/>
      <header id="top">
        <h1>"Draw That Howl"</h1><Prompt/><div class="row"><KeysButton/><ChorusButton/></div>
      </header>
      <Sky><Invitation/></Sky>
      <Controls/>
      <aside>
        if game.round is :reviewing(attempt) {
          <Report attempt={attempt}/>
        } else {
          <Guide ear={game.tonight.ear} results={practice.results}/>
        }
      </aside>
      <Valley/>
    </div>
    <Roster/>
    <dialog.ConfirmDialog/>
    <toasts.ToastList/>
  </main>
}
