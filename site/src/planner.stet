// The plan: while the game is paused, the player marks changes and sees what they'd do to the jets.
import page
import ./draw/camera { Camera }
import ./play
import ./rules/marker { marker_of }
import ./rules/plan
import ./rules/vector { Vector, xy }
import ./words

pub var changes = Set<Int>()

// The place in the street that the plan is scrolled to.
var middle = 0.0

pub live sketch = plan.sketch(play.game.network, @changes)
pub live verdict = words.verdict(plan.clearance(play.game.street, @sketch))

// Each plan starts from the street as it now is, with the car in view.
pub fn open_or_close() {
  @changes = Set<Int>()
  @middle = play.game.car.position.x
  play.pause_or_resume()
}

pub fn toggle(pipe: Int) {
  if @changes.has(pipe) { _ = @changes.swap_remove(pipe) } else { @changes.add(pipe) }
}

// `size` is the canvas's, in pixels.
pub fn camera_for(size: Vector) -> Camera {
  Camera.for_plan(play.game.street, size, play.game.car.position, @middle)
}

pub fn drag(size: Vector, pixels: F64) {
  camera = camera_for(size)
  @middle = camera.middle() - pixels / camera.scale
}

fn toggle_and_show(pipe: Int) {
  toggle(pipe)
  canvas = page.rect("canvas") else return
  @middle =
    camera_for(xy(canvas.width, canvas.height)).middle_to_show(play.game.street.pipes[pipe].x)
}

pub view Choices() {
  <footer class="choices" aria-label="Changes to try">
    for pipe in play.game.street.landmarks() { <Choice pipe={pipe}/> }
    <button class="primary" on.click={open_or_close()}>"Drive on"</button>
  </footer>
}

view Choice(pipe: Int) {
  live label = "{plan.verb_for(play.game.network.fittings[pipe])} {play.game.street.label(pipe)}"
  live outcome = marker_of(play.game.street, @sketch, pipe)

  <button class="choice" aria-pressed={@changes.has(pipe)} on.click={toggle_and_show(pipe)}>
    <b>{@label}</b>
    if @outcome is some(marker) { <small>{marker.reading() else marker.status.word}</small> }
  </button>
}
