// The cards and dialogs that appear over the street.
import icons { Icon }
import widgets/dialog
import ./play
import ./rules/records { record_of, stars_a_street }
import ./rules/street { Street }
import ./rules/streets { streets }
import ./saved_records
import ./score { Score }
import ./sharing { CopyLink, WhyNoLink }
import ./words
import ./workshop/bench
import ./your_streets { YourStreets }

pub view Result() {
  live street = Street { ..play.game.street, par_seconds: play.par_seconds }
  live record = record_of(play.game)
  live is_last = play.venue == :numbered(streets.size - 1)

  <section class="result" aria-label="Result">
    <h2>
      if @is_last { "The best space in town!" } else { "Parked!" }
    </h2>
    <ul class="goals">
      <Goal is_met={true}>"On the roof"</Goal>
      <Goal is_met={@record.has_duck}>
        if @record.has_duck { "Duck rescued" } else { "Duck missed" }
      </Goal>
      <Goal is_met={@record.is_within_par(@street)}>
        "{words.clock(@record.ticks)} (par {@street.par_seconds})"
      </Goal>
    </ul>
    if play.why_unkept is some(reason) {
      <p class="why">"{reason.words}, so this result isn't kept."</p>
    } else if play.kept is some(kept) {
      <WhyNoLink kept={kept}/>
    }
    <div class="row">
      <button on.click={play.restart()}>"Try again"</button>
      if play.kept is some(kept) { <CopyLink kept={kept}/> }
      if play.venue is :numbered(number) and not @is_last {
        <button class="primary" autofocus on.click={play.start(number + 1)}>"Next street"</button>
      } else if play.kept is some(kept) {
        <button class="primary" autofocus on.click={bench.open(kept.id)}>"Edit street"</button>
      } else {
        <button class="primary" autofocus on.click={play.show(:streets)}>"See all streets"</button>
      }
    </div>
  </section>
}

view Goal(is_met: Bool, children: view()) {
  <li class.met={is_met}><Icon name={icons.star}/><span>children()</span></li>
}

pub view StreetList() {
  live earned = streets.sum(street => saved_records.records.stars(street))

  <dialog.Dialog class="streets" aria-label="Streets" on.close={play.close_dialog()}>
    <Heading>
      "Streets " <small>"{@earned} of {streets.size * stars_a_street} stars"</small>
    </Heading>
    <ol>
      for number in 0..streets.size { <li><StreetTile number={number}/></li> }
    </ol>
    <YourStreets/>
  </dialog.Dialog>
}

view StreetTile(number: Int) {
  live street = streets[number]
  live is_current = play.venue == :numbered(number) and bench.kept is none

  <button
    class="plain tile {@street.hour.name}"
    aria-current={@is_current}
    autofocus={@is_current}
    on.click={play.start(number)}
  >
    <b>"{number + 1}. {@street.name}"</b>
    <Score
      stars={saved_records.records.stars(@street)}
      best={saved_records.records.by_street.get(@street.name)}
    />
  </button>
}

// The children list the page's shortcuts.
pub view Help(children: view()) {
  <dialog.Dialog class="help" aria-label="How to play" on.close={play.close_dialog()}>
    <Heading>"How to play"</Heading>
    <p>"A water main has burst under your car. The only free parking space is on the roof."</p>
    <div class="columns">
      <section>
        <h3>"The car"</h3>
        <p>
          <kbd>"←"</kbd>" "<kbd>"→"</kbd>" Lean to slide off a jet. On the ground, this drives."
        </p>
        <p>
          <kbd>"A"</kbd>" "
          <kbd>"D"</kbd>
          " Spin the wheels. In the air, the car turns the other way."
        </p>
        <p><kbd>"↓"</kbd>" Open the sunroof. Water goes straight through, and you sink."</p>
        children()
      </section>
      <section>
        <h3>"The pipes"</h3>
        <p><b>"Settle on a hole"</b>" to block it. Every other jet rises."</p>
        <p><b>"Land hard"</b>" to burst a crack, or to knock a plug out. Every other jet falls."</p>
        <p>
          <b>"Settle on a valve"</b>
          " to turn it. Nothing comes out beyond one that's shut, so blocking or opening a hole there moves no jet."
        </p>
        <p><b>"Earn stars"</b>" by parking, by rescuing the duck, and by beating par."</p>
      </section>
    </div>
  </dialog.Dialog>
}

view Heading(children: view()) {
  <header class="row">
    <h2>children()</h2>
    <button class="ghost icon end" aria-label="Close" on.click={play.close_dialog()}>
      <Icon name={icons.x}/>
    </button>
  </header>
}
