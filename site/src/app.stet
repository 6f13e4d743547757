import widgets/toasts
import ./controls { Controls }
import ./game
import ./prompt { Invitation, Prompt }
import ./report { Report }
import ./sky { Sky }
import ./synth { Synth }
import ./valley { Stars, Valley }
import ./voice { Speaker }

with Speaker = Synth {}

view Page() {
  <main>
    <div class="scene">
      <Stars/>
      <header><h1>"Draw That Howl"</h1><Prompt/></header>
      <Sky><Invitation/></Sky>
      <Controls/>
      <aside>
        if game.round is :reviewing(attempt) { <Report attempt={attempt}/> }
      </aside>
      <Valley/>
    </div>
    <toasts.ToastList/>
  </main>
}
