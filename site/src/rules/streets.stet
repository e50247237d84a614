// The streets of the game, in the order in which they teach it.
import ./ground { Block }
import ./street { Look, StreetObstacle, StreetPipe, Street }
import ./vector { xy }

pub const streets: List<Street> = [
  puddle_lane(), plughole_parade(), market_day(), pothole_close(), stopcock_square(),
  dry_hill(), eggshell_row(), waterworks_tower(),
]

fn obstacle(look: Look, left: F64, right: F64, top: F64) -> StreetObstacle {
  StreetObstacle { look, block: Block { left, right, top } }
}

fn puddle_lane() -> Street {
  Street {
    name: "Puddle Lane",
    tip: "A burst main has your car. Lean (→) to hop from jet to jet, let each one lift you, and park on the roof.",
    hour: :morning,
    width: 36.0,
    pump_x: 32.5,
    supply: 1090,
    pipes: [
      StreetPipe { from: 0, x: 23.5, depth: 3.2, loss: 90 },
      StreetPipe { from: 0, x: 18.0, depth: 3.2, loss: 40 },
      StreetPipe { from: 1, x: 12.5, depth: 3.2, loss: 50 },
      StreetPipe { from: 2, x: 7.0, depth: 3.2, loss: 70 },
    ],
    garage: Block { left: 26.5, right: 36.0, top: 5.0 },
    start: 3,
    duck: xy(18.0, 6.9),
    par_seconds: 15,
  }
}

fn plughole_parade() -> Street {
  Street {
    name: "Plughole Parade",
    tip: "Hold the sunroof open (↓) to sink, and settle on a hole to block it. The other jets will rise.",
    hour: :morning,
    width: 36.0,
    pump_x: 2.5,
    supply: 1240,
    pipes: [
      StreetPipe { from: 0, x: 9.5, depth: 3.2, loss: 220 },
      StreetPipe { from: 0, x: 16.0, depth: 3.2, loss: 40 },
      StreetPipe { from: 1, x: 23.5, depth: 3.2, loss: 40 },
    ],
    garage: Block { left: 26.5, right: 36.0, top: 7.8 },
    start: 0,
    duck: xy(16.0, 8.0),
    par_seconds: 25,
  }
}

fn market_day() -> Street {
  Street {
    name: "Market Day",
    tip: "Leave yourself a jet to get over each obstacle. Open the plan (P) to try out a plug first.",
    hour: :noon,
    width: 48.0,
    pump_x: 23.0,
    supply: 1690,
    pipes: [
      StreetPipe { from: 0, x: 16.0, depth: 4.6, loss: 200, fitting: :joint },
      StreetPipe { from: 0, x: 9.0, depth: 2.7, loss: 60 },
      StreetPipe { from: 1, x: 5.0, depth: 2.7, loss: 50 },
      StreetPipe { from: 0, x: 20.0, depth: 2.7, loss: 30 },
      StreetPipe { from: 3, x: 26.0, depth: 2.7, loss: 30 },
      StreetPipe { from: 4, x: 37.0, depth: 2.7, loss: 20 },
    ],
    obstacles: [obstacle(:van, 12.0, 17.0, 2.8), obstacle(:shop, 29.0, 34.0, 5.6)],
    garage: Block { left: 40.0, right: 48.0, top: 8.0 },
    start: 2,
    duck: xy(5.0, 8.4),
    par_seconds: 35,
  }
}

fn pothole_close() -> Street {
  Street {
    name: "Pothole Close",
    tip: "There's no jet by the garage yet. Land hard on the crack, and make one.",
    hour: :noon,
    width: 42.0,
    pump_x: 38.5,
    supply: 1400,
    pipes: [
      StreetPipe { from: 0, x: 30.5, depth: 3.2, loss: 120, fitting: :crack },
      StreetPipe { from: 0, x: 17.5, depth: 3.2, loss: 170 },
      StreetPipe { from: 1, x: 12.0, depth: 3.2, loss: 20 },
      StreetPipe { from: 2, x: 6.5, depth: 3.2, loss: 20 },
    ],
    obstacles: [obstacle(:shop, 20.5, 26.0, 6.3)],
    garage: Block { left: 33.5, right: 42.0, top: 8.8 },
    start: 3,
    duck: xy(17.5, 11.7),
    par_seconds: 35,
  }
}

fn stopcock_square() -> Street {
  Street {
    name: "Stopcock Square",
    tip: "Settle on a valve to turn it. A pipe that's cut off gives nothing, and wastes nothing.",
    hour: :evening,
    width: 48.0,
    pump_x: 44.5,
    supply: 1400,
    pipes: [
      StreetPipe { from: 0, x: 37.0, depth: 3.2, loss: 170 },
      StreetPipe { from: 0, x: 31.5, depth: 3.2, loss: 15, fitting: :valve(:open) },
      StreetPipe { from: 1, x: 23.0, depth: 3.2, loss: 25 },
      StreetPipe { from: 2, x: 14.0, depth: 3.2, loss: 25 },
      StreetPipe { from: 3, x: 5.0, depth: 3.2, loss: 25 },
    ],
    obstacles: [
      obstacle(:hedge, 8.0, 10.0, 1.6), obstacle(:kiosk, 17.0, 20.0, 3.2),
      obstacle(:hedge, 26.0, 28.0, 2.2),
    ],
    garage: Block { left: 40.0, right: 48.0, top: 10.0 },
    start: 4,
    duck: xy(32.5, 12.4),
    par_seconds: 35,
  }
}

fn dry_hill() -> Street {
  Street {
    name: "Dry Hill",
    tip: "The hill's pipe is shut off, and its valve is on the kiosk. Spin the wheels (A, D) to land level.",
    hour: :evening,
    width: 50.0,
    pump_x: 20.0,
    supply: 2050,
    pipes: [
      StreetPipe { from: 0, x: 15.5, depth: 4.4, loss: 190, fitting: :joint },
      StreetPipe { from: 0, x: 12.5, depth: 4.4, loss: 20, fitting: :joint },
      StreetPipe { from: 0, x: 20.0, depth: 2.7, loss: 500 },
      StreetPipe { from: 1, x: 9.5, depth: 2.7, loss: 600 },
      StreetPipe { from: 1, x: 3.0, depth: 4.4, loss: 10, fitting: :valve(:shut) },
      StreetPipe { from: 4, x: 27.0, depth: 6.3, loss: 20 },
      StreetPipe { from: 5, x: 33.0, depth: 6.3, loss: 20 },
      StreetPipe { from: 6, x: 39.0, depth: 6.3, loss: 20 },
    ],
    obstacles: [
      obstacle(:kiosk, 0.0, 6.5, 3.4), obstacle(:terrace, 23.0, 36.0, 3.0),
      obstacle(:terrace, 36.0, 42.0, 5.0),
    ],
    garage: Block { left: 42.0, right: 50.0, top: 11.9 },
    start: 2,
    duck: xy(9.5, 11.2),
    par_seconds: 50,
  }
}

fn eggshell_row() -> Street {
  Street {
    name: "Eggshell Row",
    tip: "The road is as thin as a shell. Stay on the jets, since every new leak lowers them all.",
    hour: :night,
    width: 44.0,
    pump_x: 40.5,
    supply: 1550,
    pipes: [
      StreetPipe { from: 0, x: 33.0, depth: 3.2, loss: 110 },
      StreetPipe { from: 0, x: 29.5, depth: 3.2, loss: 10, fitting: :crack },
      StreetPipe { from: 1, x: 26.0, depth: 3.2, loss: 10 },
      StreetPipe { from: 2, x: 22.5, depth: 3.2, loss: 10, fitting: :crack },
      StreetPipe { from: 3, x: 19.0, depth: 3.2, loss: 10 },
      StreetPipe { from: 4, x: 15.5, depth: 3.2, loss: 10, fitting: :crack },
      StreetPipe { from: 5, x: 12.0, depth: 3.2, loss: 10 },
      StreetPipe { from: 6, x: 8.5, depth: 3.2, loss: 10, fitting: :crack },
      StreetPipe { from: 7, x: 5.0, depth: 3.2, loss: 10 },
    ],
    garage: Block { left: 36.0, right: 44.0, top: 8.6 },
    start: 8,
    duck: xy(19.0, 3.4),
    par_seconds: 25,
  }
}

fn waterworks_tower() -> Street {
  Street {
    name: "Waterworks Tower",
    tip: "The last space in town needs every drop. Make a plan before you move.",
    hour: :night,
    width: 54.0,
    pump_x: 50.5,
    supply: 1900,
    pipes: [
      StreetPipe { from: 0, x: 46.0, depth: 4.4, loss: 200, fitting: :joint },
      StreetPipe { from: 0, x: 43.0, depth: 2.8, loss: 20, fitting: :crack },
      StreetPipe { from: 0, x: 36.0, depth: 4.4, loss: 20, fitting: :valve(:open) },
      StreetPipe { from: 2, x: 30.0, depth: 4.4, loss: 20 },
      StreetPipe { from: 3, x: 25.0, depth: 4.4, loss: 20 },
      StreetPipe { from: 4, x: 15.0, depth: 4.4, loss: 20 },
      StreetPipe { from: 5, x: 10.0, depth: 2.8, loss: 30 },
      StreetPipe { from: 6, x: 4.0, depth: 2.8, loss: 30 },
    ],
    obstacles: [
      obstacle(:terrace, 0.0, 7.0, 2.0), obstacle(:van, 18.0, 22.0, 2.8),
      obstacle(:shop, 33.0, 39.0, 7.5),
    ],
    garage: Block { left: 46.0, right: 54.0, top: 14.5 },
    start: 7,
    duck: xy(10.0, 9.4),
    par_seconds: 55,
  }
}
