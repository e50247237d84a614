import ./streets { streets }

test "markers follow the network as it changes" {
  street = streets[7]
  var network = street.network()
  expect markers(street, network).map(marker => marker.sentence()) == [
    "A open, 2.7 m", "B open, 5.0 m", "C open, 5.6 m", "D open, 6.2 m", "E open, 7.0 m",
    "1 valve open", "F cracked",
  ]

  network.press(6)
  network.press(2)
  network.strike(1)
  expect markers(street, network).map(marker => marker.sentence()) == [
    "A open, cut off", "B blocked, cut off", "C open, cut off", "D open, cut off",
    "E open, cut off", "1 valve shut", "F open, 16.8 m",
  ]
}
