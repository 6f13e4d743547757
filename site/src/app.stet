import widgets/toasts
import ./controls { Controls }
import ./prompt { Invitation, Prompt }
import ./sky { Sky }
import ./synth { Synth }
import ./valley { Stars, Valley }
import ./voice { Speaker }

with Speaker = Synth {}

view Page() {
  <main>
    <div class="scene">
      <Stars/>
      <header><h1>"Draw That Howl"</h1><Prompt/></header>
      <Sky><Invitation/></Sky>
      <Controls/>
      <Valley/>
    </div>
    <toasts.ToastList/>
  </main>
}
