// A street that's being built, as it will be when a drive starts.
import ../rules/game { jets_of, starting_car }
import ../rules/street { Street }
import ../rules/vector { xy }
import ../rules/water { Hit }
import ./brush { Brush }
import ./camera { Camera }
import ./jets
import ./pipes
import ./scene
import ./solids
import ./vehicle

pub fn draw(brush: Brush, camera: Camera, street: Street, time: F64) {
  // The cutaway and the jets are those of the street's own network.
  claim pipes.draw called
  claim before pipes.draw(_, drawn, network, _) {
    identical(drawn, street) and network == street.network()
  }

  claim jets.draw.calls.size == jets_of(street, street.network()).size
  claim before jets.draw(_, jet, _, _) {
    identical(jets_of(street, street.network()).get(jets.draw.calls.size), some(jet))
  }

  network = street.network()
  solids.draw(brush, camera, street)
  draw_places(brush, camera, street)
  pipes.draw(brush, street, network, time)
  scene.draw_bay_arrow(brush, street.bay(), time)

  running = jets_of(street, network)
  car = if running.any(jet => street.start == jet.pipe) {
    starting_car(street, network)
  } else {
    none
  }

  hits = car.map(it => water.find_hits(it.outline(), running)) else List<Hit>()
  for jet in running { jets.draw(brush, jet, hits, time) }
  if car is some(afloat) { vehicle.draw(brush, afloat, true, time) }
  scene.draw_duck(brush, street.duck, time)
}

// A scale along the foot of the canvas, in meters from the street's left end.
fn draw_places(brush: Brush, camera: Camera, street: Street) {
  pixel = 1.0 / camera.scale
  for meter in 1..street.width.ceil().to_int_clamped() {
    foot = xy(F64(meter), camera.bottom)
    brush.line("#ffffff80", pixel, [foot, foot + xy(0.0, 5.0 * pixel)])
    if meter % 5 == 0 {
      brush.text("#ffffffc0", "{meter} m", foot + xy(0.0, 14.0 * pixel), 11.0 * pixel)
    }
  }
}
