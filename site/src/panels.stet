// The cards and dialogs that appear over the street.
import icons { Icon }
import widgets/dialog
import ./play
import ./progress
import ./rules/records { record_of, stars_a_street }
import ./rules/streets { streets }
import ./words
import ./your_streets { YourStreets }

pub view Result() {
  live street = play.game.street
  live run = record_of(play.game)
  live is_last = play.street_number == streets.size - 1

  <section class="result" aria-label="Result">
    <h2>
      if @is_last { "The best space in town!" } else { "Parked!" }
    </h2>
    <ul class="goals">
      <Goal is_met={true}>"On the roof"</Goal>
      <Goal is_met={@run.has_duck}>
        if @run.has_duck { "Duck rescued" } else { "Duck missed" }
      </Goal>
      <Goal is_met={@run.is_within_par(@street)}>
        "{words.clock(@run.ticks)} (par {@street.par_seconds})"
      </Goal>
    </ul>
    <div class="row">
      <button on.click={play.restart()}>"Try again"</button>
      if @is_last {
        <button class="primary" autofocus on.click={play.show(:streets)}>"See all streets"</button>
      } else {
        <button class="primary" autofocus on.click={play.start(play.street_number + 1)}>
          "Next street"
        </button>
      }
    </div>
  </section>
}

view Goal(is_met: Bool, children: view()) {
  <li class.met={is_met}><Icon name={icons.star}/><span>children()</span></li>
}

pub view StreetList() {
  live earned = streets.sum(street => progress.best.stars(street))

  <dialog.Dialog class="streets" aria-label="Streets" on.close={play.close_dialog()}>
    <Heading>
      "Streets " <small>"{@earned} of {streets.size * stars_a_street} stars"</small>
    </Heading>
    <ol>
      for number in 0..streets.size { <li><StreetTile number={number}/></li> }
    </ol>
    <YourStreets/>
  </dialog.Dialog>
}

view StreetTile(number: Int) {
  live street = streets[number]
  live stars = progress.best.stars(@street)

  <button
    class="plain tile {@street.hour.name}"
    aria-current={number == play.street_number}
    autofocus={number == play.street_number}
    on.click={play.start(number)}
  >
    <b>"{number + 1}. {@street.name}"</b>
    <span class="stars" role="img" aria-label={@stars.with_noun("star", "stars")}>
      for star in 0..stars_a_street {
        <span class.met={star < @stars}><Icon name={icons.star}/></span>
      }
    </span>
    <small>
      if progress.best.by_street.get(@street.name) is some(best) {
        "Best {words.clock(best.ticks)}"
      } else {
        "Not parked yet"
      }
    </small>
  </button>
}

// The children list the page's shortcuts.
pub view Help(children: view()) {
  <dialog.Dialog class="help" aria-label="How to play" on.close={play.close_dialog()}>
    <Heading>"How to play"</Heading>
    <p>"A water main has burst under your car. The only free parking space is on the roof."</p>
    <div class="columns">
      <section>
        <h3>"The car"</h3>
        <p>
          <kbd>"←"</kbd>" "<kbd>"→"</kbd>" Lean to slide off a jet. On the ground, this drives."
        </p>
        <p>
          <kbd>"A"</kbd>" "
          <kbd>"D"</kbd>
          " Spin the wheels. In the air, the car turns the other way."
        </p>
        <p><kbd>"↓"</kbd>" Open the sunroof. Water goes straight through, and you sink."</p>
        children()
      </section>
      <section>
        <h3>"The pipes"</h3>
        <p><b>"Settle on a hole"</b>" to block it. Every other jet rises."</p>
        <p><b>"Land hard"</b>" to burst a crack, or to knock a plug out. Every other jet falls."</p>
        <p>
          <b>"Settle on a valve"</b>
          " to turn it. Nothing comes out beyond one that's shut, so blocking or opening a hole there moves no jet."
        </p>
        <p><b>"Earn stars"</b>" by parking, by rescuing the duck, and by beating par."</p>
      </section>
    </div>
  </dialog.Dialog>
}

view Heading(children: view()) {
  <header class="row">
    <h2>children()</h2>
    <button class="ghost icon end" aria-label="Close" on.click={play.close_dialog()}>
      <Icon name={icons.x}/>
    </button>
  </header>
}
