// The Town in the Puddle: one town to build, for the people above the water and the people below.
import widgets/toasts
import ./game
import ./ledger { Ledger }
import ./stage { Stage }
import ./tray { Tray }

view Page() {
  <main class="game dark">
    <header class="intro">
      <h1>"The Town in the Puddle"</h1>
      <h2>{game.level.title}</h2>
      <p>{game.level.brief}</p>
    </header>
    <div class="stage"><Stage/></div>
    <Tray/>
    <Ledger/>
    <toasts.ToastList/>
  </main>
}
