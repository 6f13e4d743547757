import widgets/dialog
import widgets/toasts
import ./chorus { ChorusButton, Roster }
import ./controls { Controls }
import ./game
import ./prompt { Invitation, Prompt }
import ./report { Report }
import ./sky { Sky }
import ./synth { Synth }
import ./valley { Stars, Valley }
import ./voice { Speaker }

with Speaker = Synth {}

view Page() {
  <main>
    <div class="scene">
      <Stars/>
      <header><h1>"Draw That Howl"</h1><Prompt/><ChorusButton/></header>
      <Sky><Invitation/></Sky>
      <Controls/>
      <aside>
        if game.round is :reviewing(attempt) { <Report attempt={attempt}/> }
      </aside>
      <Valley/>
    </div>
    <Roster/>
    <dialog.ConfirmDialog/>
    <toasts.ToastList/>
  </main>
}
