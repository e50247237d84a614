// The part of the list of streets that has the player's own.
import icons { Icon }
import widgets/dialog
import ./navigation
import ./play
import ./rules/faults { faults_in }
import ./rules/shelf { Kept, most_streets }
import ./saved_shelf
import ./score { Score }
import ./sharing { CopyLink, WhyNoLink }
import ./workshop/bench

pub view YourStreets() {
  <section class="yours" aria-label="Your streets">
    <header class="row">
      <h3>"Your streets"</h3>
      <button
        class="primary end"
        disabled={saved_shelf.shelf.is_full()}
        on.click={navigation.build_copy()}
      >
        <Icon name={icons.hammer}/>"Build a street"
      </button>
    </header>
    if saved_shelf.shelf.is_full() {
      <p>"There's no room for more than {most_streets} streets. Delete one to make room."</p>
    } else if saved_shelf.shelf.streets.is_empty() {
      <p class="muted">"None yet. Yours begins as a copy of the street that you're on."</p>
    }
    <ul tabindex="-1">
      for kept in saved_shelf.shelf.streets { <Row kept={kept}/> }
    </ul>
  </section>
}

view Row(kept: Kept) {
  live faults = faults_in(kept.layout).size
  live is_current = bench.kept?.id == kept.id or play.kept?.id == kept.id

  <li class="tile {kept.layout.hour.name}" aria-current={@is_current}>
    <b>{kept.layout.name}</b>
    <div class="row">
      <Score stars={kept.stars()} best={kept.best}/>
      if @faults > 0 {
        <span class="badge danger">{@faults.with_noun("fault", "faults")}</span>
      }
    </div>
    <div class="row">
      <button
        aria-label="Drive {kept.layout.name}"
        disabled={@faults > 0}
        autofocus={@is_current}
        on.click={navigation.drive(:kept(kept.id, kept.layout))}
      >
        "Drive"
      </button>
      <button aria-label="Edit {kept.layout.name}" on.click={navigation.open_workshop(kept.id)}>
        "Edit"
      </button>
      <CopyLink kept={kept}/>
      <button
        class="ghost icon end"
        aria-label="Delete {kept.layout.name}"
        on.click={await ask_to_delete(kept.id, kept.layout.name)}
      >
        <Icon name={icons.trash}/>
      </button>
    </div>
    <WhyNoLink kept={kept}/>
  </li>
}

fn ask_to_delete(id: Int, take name: Text) {
  detail = "Its stars go with it, and this can't be undone."
  if await dialog.confirm(
    "Delete {name}?",
    detail: detail,
    accept: "Delete",
    is_destructive: true,
  ) {
    navigation.leave(id)
    saved_shelf.remove(id)
  }
}
