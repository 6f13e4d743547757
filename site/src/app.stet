import widgets/toasts
import ./game
import ./synth { Synth }
import ./valley { Stars, Valley }
import ./voice { Speaker }

with Speaker = Synth {}

view Page() {
  <main>
    <div class="scene">
      <Stars/>
      <header><h1>"Draw That Howl"</h1></header>
      <button class="primary" on.click={game.listen()}>"Listen"</button>
      <Valley/>
    </div>
    <toasts.ToastList/>
  </main>
}
