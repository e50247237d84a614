// What the marker on a hole, a crack or a valve says. The canvas and the page's list both show
// this.
import ./network { Fitting, Network }
import ./street { Street, meters }

pub table Status | word: Literal {
  open           | "open"
  blocked        | "blocked"
  cracked        | "cracked"
  valve_open     | "valve open"
  valve_shut     | "valve shut"
}

pub data Marker {
  pipe: Int,
  label: Text,
  status: Status,
  // The height of its jet, in centimeters.
  height: Int,
  is_supplied: Bool,
}

// A plain joint has no marker.
table status_of(fitting: Fitting) -> Status? {
  :hole(:open)    => :open
  :hole(:blocked) => :blocked
  :crack          => :cracked
  :valve(:open)   => :valve_open
  :valve(:shut)   => :valve_shut
  :joint          => none
}

pub fn marker_of(street: Street, network: Network, pipe: Int) -> Marker? {
  require 0 <= pipe < network.pipes.size

  // Every hole has a marker, which says "open" or "blocked", and nothing else has one that does.
  claim (result?.status.word == "open") == (network.fittings[pipe] == :hole(:open))
  claim (result?.status.word == "blocked") == (network.fittings[pipe] == :hole(:blocked))
  claim if result is some(marker) {
    marker.pipe == pipe and marker.height == network.height(pipe)
  }

  // Water never comes out beside a marker that says anything but "open".
  claim if network.height(pipe) > 0 { result?.status.word == "open" }

  Marker {
    pipe,
    label: street.label(pipe),
    status: try status_of(network.fittings[pipe]),
    height: network.height(pipe),
    is_supplied: network.is_supplied(pipe),
  }
}

// A street's markers, from left to right.
pub fn markers(street: Street, network: Network) -> List<Marker> {
  street.landmarks().filter_map(pipe => marker_of(street, network, pipe))
}

// What's coming out, for a marker where that isn't already plain from its status.
pub fn Marker.reading(self) -> Text? {
  if not @is_supplied { return "cut off" }
  if @status == :open { "{meters(@height).to_fixed(1)} m" } else { none }
}

pub fn Marker.sentence(self) -> Text {
  if @reading() is some(reading) {
    "{@label} {@status.word}, {reading}"
  } else {
    "{@label} {@status.word}"
  }
}
