# Parked on a Fountain

A water main has burst under your car, with you inside. Hop from jet to jet and park on the roof.
All the jets share one network of pipes, so plugging a leak makes the others rise. There are eight
streets, and each has three stars: for parking, for rescuing the duck, and for making par.

    stet run --watch    # serves it at http://127.0.0.1:8080
    stet test           # the page tests need Chromium
    stet prove
    stet release        # writes the site to site/dist

It's written in Stet, whose pages are experimental. It has only been tried in Chromium.

## Playing

- **← →** lean, to slide off a jet. On the ground they drive, and rock a fallen car upright.
- **A D** spin the wheels. In the air, that turns the car the other way.
- **↓** or **S** holds the sunroof open. Most of the water goes straight through, and the car sinks.
- **P** pauses and opens the plan, where you can try out changes and see how high the jets would be.
- **R** restarts, **M** mutes and **?** shows the help. The pads under the street work by touch.

Keep still on a hole for a moment to block it, and it stays blocked when you leave. The same turns a
valve. A fall of about 3.5 m is a hard landing, which bursts a nearby crack into a new hole, or knocks
a plug out. It's possible to wall yourself in, and then you have to restart. The clock starts at your
first move. Records stay in the browser, and stars add up over several attempts.

The pipes are a game's model, and not an engineer's. They branch from one supply with no loops, and
each loses a fixed height of water for every leak that it feeds. Jets change height at once.

## The rules that it keeps

**Jet heights always come from the shared network.** No height is stored.
- Proved: for any tree of pipes, a jet's height is the supply, less the losses along its route and
  the height of its hole, and is never negative. Blocking a leak raises every other running jet. Any
  jet that hits the car is one that the network is throwing at that moment.
- Only tested: turning a street's layout into a network, and drawing each jet at its height.

**A pipe that's cut off gives nothing.**
- Proved: there's no jet anywhere beyond a shut valve, or at anything but an open hole.
- Only tested: that such a pipe is drawn empty.

**Water pushes the car only where it hits.**
- Proved: every hit is in one of a jet's five streams, between its hole and its top, and lies between
  the two corners of an edge of the car. With no hits, the water's push leaves the car as it was.
- Only tested: that a hit is exactly where its stream first touches the car, that none is missed, how
  hard it pushes, and that the game applies the push. The spray is decoration.

**Each hole is open or blocked, and its marker says which.** A crack isn't a hole until it bursts.
- Proved: a hole stays a hole throughout a game. The marker that's worked out for it says "open"
  exactly when it's open, and "blocked" exactly when it's blocked. No jet runs at any other marker.
- Only tested: that the canvas and the screen reader's list show those markers, and that a plan
  leaves them alone. The tests read a drawn marker's color, and not its letters.

It's also proved that parking freezes the time and the duck, and that adding a result to the records
never loses a best time or a duck.

The rest is only tested: collisions, when a car has settled or landed hard, the plan, the controls
and saving. A test driver with a player's controls finishes every street, with its duck and within
par. No test listens to the sound, or opens the last street's result card.

## The code

- site/src/rules has the game, with no vars or views. Start at network.stet, water.stet and
  game.stet. The streets are in streets.stet.
- site/src/draw paints the canvas, and changes nothing.
- The rest of site/src is the page. play.stet has the state, and app.stet the outermost view.

The page uses Stet's look, icons, dialogs and shortcuts. The driving keys don't go through
widgets/shortcuts, since that reports presses and these have to be held.
