// The dialogs that appear over the street.
import icons { Icon }
import widgets/dialog
import ./navigation
import ./play
import ./rules/records { stars_a_street }
import ./rules/streets { streets }
import ./saved_records
import ./score { Score }
import ./workshop/bench
import ./your_streets { YourStreets }

pub view StreetList() {
  live earned = streets.sum(street => saved_records.records.stars(street))

  <dialog.Dialog class="streets" aria-label="Streets" on.close={play.close_dialog()}>
    <Heading>
      "Streets " <small>"{@earned} of {streets.size * stars_a_street} stars"</small>
    </Heading>
    <ol>
      for number in 0..streets.size { <li><StreetTile number={number}/></li> }
    </ol>
    <YourStreets/>
  </dialog.Dialog>
}

view StreetTile(number: Int) {
  live street = streets[number]
  live is_current = play.venue == :numbered(number) and bench.kept is none

  <button
    class="plain tile {@street.hour.name}"
    aria-current={@is_current}
    autofocus={@is_current}
    on.click={navigation.drive(:numbered(number))}
  >
    <b>"{number + 1}. {@street.name}"</b>
    <Score
      stars={saved_records.records.stars(@street)}
      best={saved_records.records.by_street.get(@street.name)}
    />
  </button>
}

// The children list the page's shortcuts.
pub view Help(children: view()) {
  <dialog.Dialog class="help" aria-label="How to play" on.close={play.close_dialog()}>
    <Heading>"How to play"</Heading>
    <p>"A water main has burst under your car. The only free parking space is on the roof."</p>
    <div class="columns">
      <section>
        <h3>"The car"</h3>
        <p>
          <kbd>"←"</kbd>" "<kbd>"→"</kbd>" Lean to slide off a jet. On the ground, this drives."
        </p>
        <p>
          <kbd>"A"</kbd>" "
          <kbd>"D"</kbd>
          " Spin the wheels. In the air, the car turns the other way."
        </p>
        <p><kbd>"↓"</kbd>" Open the sunroof. Water goes straight through, and you sink."</p>
        children()
      </section>
      <section>
        <h3>"The pipes"</h3>
        <p><b>"Settle on a hole"</b>" to block it. Every other jet rises."</p>
        <p><b>"Land hard"</b>" to burst a crack, or to knock a plug out. Every other jet falls."</p>
        <p>
          <b>"Settle on a valve"</b>
          " to turn it. Nothing comes out beyond one that's shut, so blocking or opening a hole there moves no jet."
        </p>
        <p><b>"Earn stars"</b>" by parking, by rescuing the duck, and by beating par."</p>
      </section>
    </div>
  </dialog.Dialog>
}

view Heading(children: view()) {
  <header class="row">
    <h2>children()</h2>
    <button class="ghost icon end" aria-label="Close" on.click={play.close_dialog()}>
      <Icon name={icons.x}/>
    </button>
  </header>
}
