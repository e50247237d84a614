// The plan: while the game is paused, the player marks changes and sees what they'd do to the jets.
import ./play
import ./rules/marker { marker_of }
import ./rules/plan
import ./words

pub var changes = Set<Int>()

pub live sketch = plan.sketch(play.game.network, @changes)
pub live verdict = words.verdict(plan.clearance(play.game.street, @sketch))

// Each plan starts from the street as it now is.
pub fn open_or_close() {
  @changes = Set<Int>()
  play.pause_or_resume()
}

pub fn toggle(pipe: Int) {
  if @changes.has(pipe) { _ = @changes.swap_remove(pipe) } else { @changes.add(pipe) }
}

pub view Choices() {
  <footer class="choices" aria-label="Changes to try">
    for pipe in play.game.street.landmarks() { <Choice pipe={pipe}/> }
    <button class="primary" on.click={open_or_close()}>"Drive on"</button>
  </footer>
}

view Choice(pipe: Int) {
  live label = "{plan.verb_for(play.game.network.fittings[pipe])} {play.game.street.label(pipe)}"
  live outcome = marker_of(play.game.street, @sketch, pipe)

  <button class="choice" aria-pressed={@changes.has(pipe)} on.click={toggle(pipe)}>
    <b>{@label}</b>
    if @outcome is some(marker) { <small>{marker.reading() else marker.status.word}</small> }
  </button>
}
