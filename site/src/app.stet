// The Town in the Puddle: one town to build, for the people above the water and the people below.
import ./stage { Stage }

view Page() {
  <main class="game dark">
    <div class="stage"><Stage/></div>
  </main>
}
