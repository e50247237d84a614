// What the marker on a hole, a crack or a valve says. The canvas and the page's list both show
// this.
import ./network { Fitting, Network, is_cut_off, jet_height }
import ./street { Street, meters }

pub table Status | word: Literal {
  open           | "open"
  blocked        | "blocked"
  cracked        | "cracked"
  valve_open     | "valve open"
  valve_shut     | "valve shut"
}

pub data Marker {
  pipe: Int,
  label: Text,
  status: Status,
  // The height of its jet, in centimeters.
  height: Int,
  is_supplied: Bool,
}

// A plain joint has no marker.
table status_of(fitting: Fitting) -> Status? {
  :hole(:open)    => :open
  :hole(:blocked) => :blocked
  :crack          => :cracked
  :valve(:open)   => :valve_open
  :valve(:shut)   => :valve_shut
  :joint          => none
}

// Whether all that a marker says about its pipe is so.
pub spec fn Marker.is_true(self, street: Street, network: Network) -> Bool {
  0 <= @pipe < network.pipes.size
    and @label == street.label(@pipe)
    and @height == jet_height(network, @pipe)
    and @is_supplied == not is_cut_off(network, @pipe)
    and network.fittings[@pipe] == match @status {
      :open => :hole(:open)
      :blocked => :hole(:blocked)
      :cracked => :crack
      :valve_open => :valve(:open)
      :valve_shut => :valve(:shut)
    }
}

pub fn marker_of(street: Street, network: Network, pipe: Int) -> Marker? {
  require 0 <= pipe < network.pipes.size

  // Every hole has a marker, which says "open" or "blocked", and nothing else has one that does.
  claim (result?.status.word == "open") == (network.fittings[pipe] == :hole(:open))
  claim (result?.status.word == "blocked") == (network.fittings[pipe] == :hole(:blocked))
  claim if result is some(marker) {
    marker.pipe == pipe and marker.height == network.height(pipe)
  }

  claim (result is none) == (network.fittings[pipe] == :joint)
  claim if result is some(marker) { marker.is_true(street, network) }

  // Water never comes out beside a marker that says anything but "open".
  claim if network.height(pipe) > 0 { result?.status.word == "open" }

  Marker {
    pipe,
    label: street.label(pipe),
    status: try status_of(network.fittings[pipe]),
    height: network.height(pipe),
    is_supplied: network.is_supplied(pipe),
  }
}

// A street's markers, from left to right.
pub fn markers(street: Street, network: Network) -> List<Marker> {
  claim every marker in result { marker.is_true(street, network) }

  // Every hole, crack and valve has one, whether or not water gets to it.
  claim every pipe, fitting in network.fittings {
    if street.owns(network) and fitting != :joint {
      any marker in result { marker.pipe == pipe }
    }
  }

  street.landmarks().filter_map(pipe => marker_of(street, network, pipe))
}

// What's coming out, for a marker where that isn't already plain from its status.
pub fn Marker.reading(self) -> Text? {
  claim if not @is_supplied { result == "cut off" }
  claim if @is_supplied and @status == :open { result == "{meters(@height).to_fixed(1)} m" }
  claim if @is_supplied and @status != :open { result is none }

  if not @is_supplied { return "cut off" }
  if @status == :open { "{meters(@height).to_fixed(1)} m" } else { none }
}

pub fn Marker.sentence(self) -> Text {
  claim if @status == :open { result.starts_with("{@label} open") }
  claim if @status == :blocked { result.starts_with("{@label} blocked") }

  if @reading() is some(reading) {
    "{@label} {@status.word}, {reading}"
  } else {
    "{@label} {@status.word}"
  }
}
