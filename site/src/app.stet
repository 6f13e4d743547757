import ./valley { Stars, Valley }

view Page() {
  <main>
    <div class="scene">
      <Stars/>
      <header><h1>"Draw That Howl"</h1></header>
      <Valley/>
    </div>
  </main>
}
