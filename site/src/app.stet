// The page: a bar of buttons, the street, and the driver's controls.
import ./play
import ./stage { Stage }

view Page() {
  <main class="game dark">
    <header class="bar">
      <hgroup>
        <h1>"Parked on a Fountain"</h1>
        <p>{play.game.street.name}</p>
      </hgroup>
    </header>
    <div class="stage"><Stage/></div>
  </main>
}
