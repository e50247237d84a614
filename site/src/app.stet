// The page: a bar of buttons, the street, and the driver's controls.
import icons { Icon }
import widgets/dialog
import widgets/shortcuts
import widgets/toasts
import ./input { Pads }
import ./keys
import ./navigation
import ./panels { Help, StreetList }
import ./planner
import ./play
import ./result { Result }
import ./rules/faults { is_sound }
import ./rules/link
import ./rules/marker { markers }
import ./rules/network { Network }
import ./rules/shelf { Kept }
import ./rules/street { Street }
import ./saved_shelf
import ./sharing
import ./sound
import ./stage { Stage }
import ./words
import ./workshop/bench
import ./workshop/cutaway { Cutaway }
import ./workshop/dragging
import ./workshop/tools { Tools }

// Nothing of a link is kept unless it has passed its check.
claim before saved_shelf.receive(received) { link.open returned some(received) }

// No attempt starts on a built street that has a fault.
claim before play.start(venue) {
  if venue is :kept(_, layout) | :unkept(layout) { is_sound(layout) }
}

// A street is deleted only after a question.
claim before saved_shelf.remove(_) { dialog.confirm returned true }

fn press_key(event: KeyEvent) {
  sound.wake()

  // A Mac never reports a key that's let go while ⌘ is down.
  if event.meta { input.release_all() }
  if event.in_text_field { return }
  is_building = bench.kept is not none
  if is_building and keys.is_undo(event) { bench.take_back() }
  match keys.meaning_of(event) {
    some(:hold(_) | :order(:plan | :restart)) if is_building => {}
    some(:hold(control)) => input.hold_key(event, control)
    some(:order(order)) => if not event.repeat { obey(order) }
    none => {}
  }
}

fn obey(order: keys.Order) {
  match order {
    :plan => planner.open_or_close()
    :restart => navigation.drive(play.venue)
    :mute => sound.toggle()
    :help => play.show(:help)
  }
}

view Page() {
  <main
    class="game dark"
    on.keydown={press_key(event)}
    on.keyup={input.release_key(event)}
    on.pointerup={sound.wake()}
  >
    <Bar/>
    if bench.kept is some(kept) and dragging.shown is some(layout) {
      <Workshop key={kept.id} kept={Kept { ..kept, layout }}/>
    } else {
      <Drive/>
    }
    if play.dialog == :streets { <StreetList/> }
    if play.dialog == :help { <Help><shortcuts.Sheet commands={keys.commands}/></Help> }
    <sharing.UncopiedLink/>
    <dialog.ConfirmDialog/>
    <toasts.ToastList/>
  </main>
}

view Drive() {
  <div class="stage">
    <Stage/>
    if play.mode == :planning {
      <p class="tip banner" role="status">
        <small>"Paused. Pick changes below to try them out."</small>" "
        <span>{planner.verdict}</span>
      </p>
    } else if play.game.is_parked {
      <Result/>
    } else {
      <p class="tip" role="status">{words.tip(play.game)}</p>
    }
    <p id="whereabouts" class="sr-only">{words.whereabouts(play.game)}</p>
    <Markers street={play.game.street} network={play.game.network}/>
  </div>
  if play.mode == :planning { <planner.Choices/> } else { <Pads/> }
}

view Workshop(kept: Kept) {
  live street = kept.layout.street()

  <div class="workshop">
    <div class="stage"><Cutaway/><Markers street={@street} network={@street.network()}/></div>
    <Tools kept={kept}/>
  </div>
}

view Bar() {
  <header class="bar" class.crowded={play.kept is not none}>
    <hgroup>
      <h1>"Parked on a Fountain"</h1>
      <p>
        if bench.kept is some(kept) {
          {kept.layout.name}
        } else if play.venue is :numbered(number) {
          "{number + 1}. {play.game.street.name}"
        } else {
          {play.game.street.name}
        }
      </p>
    </hgroup>
    if bench.kept is none {
      <p class="clock">
        <b role="timer">{words.clock(play.game.ticks)}</b>
        <small>"par {play.par_seconds} s"</small>
      </p>
      <BarButton label="Plan" on.press={planner.open_or_close()}>
        <Icon name={icons.pencil_ruler}/>
      </BarButton>
      <BarButton label="Restart" on.press={navigation.drive(play.venue)}>
        <Icon name={icons.rotate_ccw}/>
      </BarButton>
      if play.kept is some(kept) {
        <BarButton label="Workshop" on.press={navigation.open_workshop(kept.id)}>
          <Icon name={icons.hammer}/>
        </BarButton>
      }
    } else {
      <button class="ghost undo" disabled={not bench.can_undo} on.click={bench.take_back()}>
        <Icon name={icons.undo_2}/>"Undo"
      </button>
    }
    <BarButton label="Streets" on.press={play.show(:streets)}>
      <Icon name={icons.signpost}/>
    </BarButton>
    <BarButton label={if sound.is_muted { "Unmute" } else { "Mute" }} on.press={sound.toggle()}>
      <Icon name={if sound.is_muted { icons.volume_x } else { icons.volume_2 }}/>
    </BarButton>
    <BarButton label="Help" on.press={play.show(:help)}><Icon name={icons.circle_help}/></BarButton>
  </header>
}

view BarButton(label: Str, children: view(), on.press) {
  <button class="ghost" aria-label={label} on.click={on.press()}>
    children()<span>{label}</span>
  </button>
}

// What the canvas shows, for a screen reader.
view Markers(street: Street, network: Network) {
  <ul id="markers" class="sr-only" aria-label="Holes and valves">
    for marker in markers(street, network) key marker.pipe { <li>{marker.sentence()}</li> }
  </ul>
}
