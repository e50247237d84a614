import ./rules/game { jets_of }
import ./rules/streets { streets }

test "each jet that carries on is labeled with how far it moved" {
  street = streets[0]
  var network = street.network()
  before = jets_of(street, network)
  network.press(3)
  labels = changes(before, jets_of(street, network)).map(effect => {
    :change(meters) = effect.kind else return "another kind"
    "{meters.to_fixed(1)} at {effect.at.x}"
  })

  expect labels == ["0.9 at 23.5", "1.3 at 18", "1.8 at 12.5"]
  expect changes(before, before).is_empty()
}

test "the driver's latest remark replaces the last, and everything fades" {
  game = Game(streets[0])
  var effects = List<Effect>()
  add(edit effects, :blocked(0), game)
  add(edit effects, :parked, game)
  expect effects.map(effect => effect.kind) == [:sparkle, :confetti, :remark("Perfectly legal.")]
  age(edit effects, 3.0)
  expect effects.map(effect => effect.kind) == [:confetti]
}
