// Sheep for the Sleepless: the frame of the page.
import ./game
import ./views/stage { Stage }
import ./words

view Page() {
  <div class="game dark">
    <header><h1>"Sheep for the Sleepless"</h1></header>
    <main>
      <Stage/>
      <h2>{words.headline(game.bedroom.run)}</h2>
      <p>{words.explanation(game.bedroom.run)}</p>
    </main>
  </div>
}
