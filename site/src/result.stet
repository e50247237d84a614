// The card that appears when the car has parked.
import icons { Icon }
import ./navigation
import ./play
import ./rules/records { record_of }
import ./rules/streets { streets }
import ./saved_shelf
import ./sharing { CopyLink, WhyNoLink }
import ./words

pub view Result() {
  live record = record_of(play.game)
  live is_last = play.venue == :numbered(streets.size - 1)

  // This follows the shelf, since another tab's edit can clear a result while its card is showing.
  live why_unkept: Literal? = match play.venue {
    :numbered(_) => none
    :unkept(_) => "This street isn't in Your streets"
    :kept(id, layout) if not saved_shelf.has_result(id, layout, play.game, play.run) =>
      "This street has been changed or deleted"
    :kept(_, _) if saved_shelf.has_failed => "Your streets couldn't be saved on this device"
    :kept(_, _) => none
  }

  <section class="result" aria-label="Result">
    <h2>
      if @is_last { "The best space in town!" } else { "Parked!" }
    </h2>
    <ul class="goals">
      <Goal is_met={true}>"On the roof"</Goal>
      <Goal is_met={@record.has_duck}>
        if @record.has_duck { "Duck rescued" } else { "Duck missed" }
      </Goal>
      <Goal is_met={@record.is_within_par(play.par_seconds)}>
        "{words.clock(@record.ticks)} (par {play.par_seconds})"
      </Goal>
    </ul>
    if @why_unkept is some(reason) {
      <p class="why">"{reason}, so this result isn't kept."</p>
    } else if play.kept is some(kept) {
      <WhyNoLink kept={kept}/>
    }
    <div class="row">
      <button on.click={navigation.drive(play.venue)}>"Try again"</button>
      if play.kept is some(kept) { <CopyLink kept={kept}/> }
      if play.venue is :numbered(number) and not @is_last {
        <button class="primary" autofocus on.click={navigation.drive(:numbered(number + 1))}>
          "Next street"
        </button>
      } else if play.kept is some(kept) {
        <button class="primary" autofocus on.click={navigation.open_workshop(kept.id)}>
          "Edit street"
        </button>
      } else {
        <button class="primary" autofocus on.click={play.show(:streets)}>"See all streets"</button>
      }
    </div>
  </section>
}

view Goal(is_met: Bool, children: view()) {
  <li class.met={is_met}><Icon name={icons.star}/><span>children()</span></li>
}
