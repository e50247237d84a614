# Parked on a Fountain

A water main has burst under your car, with you inside. Hop from jet to jet and park on the roof.
All the jets share one network of pipes, so plugging a leak makes the others rise. There are eight
streets, and each has three stars: for parking, for rescuing the duck, and for making par. You can
also build your own, and send it to a friend as a link.

    stet run --watch    # serves it at http://127.0.0.1:8080
    stet test           # the page tests need Chromium
    stet prove
    stet release        # writes the site to site/dist

It's written in Stet, whose pages are experimental. It has only been tried in Chromium.

## Playing

- **← →** lean, to slide off a jet. On the ground they drive, and rock a fallen car upright.
- **A D** spin the wheels. In the air, that turns the car the other way.
- **↓** or **S** holds the sunroof open. Most of the water goes straight through, and the car sinks.
- **P** pauses and opens the plan, where you can try out changes and see how high the jets would be.
  The plan stays as it is while you look at the help or the list of streets.
- **R** restarts, **M** mutes and **?** shows the help. The pads under the street work by touch.

A, S, D, P, R and M go by the letter that a key types, capital or small, though Shift with a Latin P, R or M does
nothing. A key that types no Latin letter, as on a Russian keyboard, goes by its place, unless it types **?**.
With Ctrl, Alt or ⌘ held, they're left to the browser. No key does two things at once, and letting
go of one always ends what it began. So does pressing ⌘, since a Mac then stops reporting that.

A screen that shows the whole street while driving shows all of it in a plan. On a narrower one, the plan
is about the size of driving, opens at the car, and scrolls sideways as far as the street's ends. An
edge has a sign while there's more street that way. A finger or a mouse drags the plan, and only a tap
picks a marker. A change's button scrolls just enough to show its marker. The scale of heights has a
strip of its own at the left, and it and the line at the roof's height stay in view. Looking around
changes nothing: not the picks, the car, the pipes or the clock.

In a plan, each jet's figure is in line with the jet, and joined to its top. It's just above that, or
else at the nearest height where it covers no marker, jet's top or other figure, nor the car or the
duck. On a small screen it may move a little to stay in the street, or under its marker to stay in view.
Its text is never under 11 pixels, and the banner covers none of the street. A jet that the plan
would stop is faint, while the markers still say what's really so.

Keep still on a hole for a moment to block it, and it stays blocked when you leave. The same turns a
valve, and you have to leave it before you can turn it back. A fall of about 3.5 m is a hard landing,
which bursts a nearby crack into a new hole, or knocks a plug out. It's possible to wall yourself in
with no jet, and then you're told to restart. A car that's on its wheels on the garage, but outside the
bay, is told which way to drive. The clock starts at your first move. Records stay in the browser, and
stars add up over several attempts.

Whether a car can get out is a guess. "High and dry!" is only for one that stands level on its wheels, between
walls with no jet. On a built street that can miss a trap, such as a terrace with a slit beside it, or be said of
a car that could scramble over a low wall. So there, once the clock has run for 10 s with no water hitting the car,
the tip ends with "Stuck? Restart the street (R).", until water hits it, whether or not the car is really stuck.
That isn't added to "High and dry!" or "Nearly!".

Leaning or spinning never works a corner of the car more than 30 cm into a wall. The car is 3.2 m long, and in a
gap that's narrower it stays tipped, though the tip still suggests leaning. An old link whose run worked the car
into a wall may no longer open, and that goes for a link that's copied now from such a run.

While you drive with the garage off the screen, a sign at the edge points to it. A plan's verdict is
about the hole or crack within 5 m of the garage, if there is one.

The pipes are a game's model, and not an engineer's. They branch from one supply with no loops, and
each loses a fixed height of water for every leak that it feeds. Jets change height at once.

## Building a street

**Build a street**, in the list of streets, keeps a copy of the current one and opens it in the workshop.
Drag a pipe's end or its marker, an obstacle, the supply or the duck, or type its place. The selected
obstacle's corner sizes it. A drag on anything else scrolls, and so does the wheel.
A typed value counts at Enter or on leaving its field, and one that's out of range is refused with its
limits. Lengths are kept to the centimeter, and a drag moves in steps of 10 cm and stays in the street.

| | Limits |
|-|-|
| Name | 1–24 characters (Unicode code points), without the spaces at its ends |
| Width, supply, par | 30–60 m, 5–25 m, 5–120 whole seconds |
| Garage | 3–16 m high. It stays at the right end, and keeps the width that it was copied with, 8–9.5 m |
| Pipes | 1–12, each 2.5–8 m deep, with a loss of 0.05–6 m a leak |
| Obstacles | Up to 6, each 2–30 m wide and 1–16 m high |
| Duck | 0.5–25 m above the road |
| Any place | 0–60 m from the left end. Narrowing a street moves nothing but its garage |

Removing a pipe removes all that it feeds, and the first pipe stays. **Undo** takes back edits in turn, and
a drag is one. So does Ctrl+Z or ⌘Z, outside a field. It remembers 1,000, through test drives, until another
street is edited, another tab or a link changes this one or the page is reloaded. There's no redo, so undoing
an edit loses the stars that were earned after it, unless it was to the name, the time of day or par.
An Undo, or another tab's edit to the street, lets go of whatever is held, and the rest of that drag does nothing.

**Faults** are listed by their markers' names, and a street that has one can't be driven:
- Two holes, cracks or valves are under 3.5 m apart, or one is under 2 m from an obstacle's side, the
  garage or the street's end. One that's under the garage is no distance from it.
- Obstacles overlap each other or the garage, or something lies outside the street. Touching is fine.
- There's no starting jet, or it's under 2 m high.

**Your streets** keeps up to twenty in the browser, as they're edited, faults and all. With twenty, none is
added and none is dropped, though a link's street can still be driven. Driving never changes what was built.
Each has its own stars and best time, which never count toward the 24. Any edit but to the name, the time
of day or par clears those, and Undo brings them back. The third star goes by the best time and par as it now
is. A copy starts with no stars and no link.

**Every attempt begins on the street as it's now saved,** even if another tab has edited it. If it has a fault, the
workshop opens instead, and if it has been deleted, the list of streets does. An attempt that's under way goes on, and
its bar and card use par as it now is. The card says so whenever its result isn't kept: because the street has been
changed or deleted, because there was no room for it, or because the browser wouldn't save it.

**Copy link** is on while someone has made one run on the street as it now is, apart from its par, that parked
with the duck and is within par as it now is. So raising par can turn it on, and lowering par under the quickest
such run turns it off until par is raised again. The run has to end within five minutes of the street's
starting, pauses aside, and its keys may change at most 3,000 times, so that twenty links take under 1.5 MB of
storage. In a hand-made link, every stretch of keys after the first counts as a change. A longer run that an earlier
version kept is dropped, though its street and stars stay.
The link holds the street and that run after its `#`, so no server sees them. Opening it
drives the run again, and only then keeps the street, with no stars, and starts it. A link that can't be read,
has a fault or breaks a limit, or whose run falls short, gets "This link doesn't work." and changes nothing.

**A link to a street that's already kept,** with the same name and time of day but any par, adds none. It starts
the kept street, with its stars and its own par. If several match, that's the first with the link's par, or else
the first. There's one exception, since any street that a link opens can be finished within par: if the kept par
is under the link's, and neither the link's run nor the kept one makes it, par goes up to the link's and the page says so.

## Limits that you could meet

- When a link raises the par of a street that you built, Undo can't take that back, though you can type the old par.
- A link with an easier par starts a street that you already have at your own par, and says nothing. So a maker
  can't ease par for someone who has the street.
- Another tab's edit turns Undo off even if it's only to par, so stars that Undo would have brought back are out of reach.
- The duck can be put over a marker and hide its letters. The marker's color still says open or blocked.
- A plan's verdict only compares one jet with the roof, so it can say "That'll do." with a wall in the way.
- If the saved streets can't be read, the list says "None yet", with no warning. The next save sets the old text
  aside in storage, where the page never shows it.
- The reason that's shown for having no link doesn't mention the limit of 3,000 changes of keys.
- Copy link passes on any query that the page was opened with, such as a `?fbclid=…` that another site added.
- On a phone, dragging a small, selected obstacle by its middle sizes it. Drag its left side or its foot to move it.
- On a screen that's about 300 pixels high or less, such as a phone on its side, the result's buttons are cut off and
  can't be scrolled to. The bar's buttons still work. A marker's letters may be only 4 pixels high there.

## The rules that it keeps

**Jet heights always come from the shared network.** No height is stored.
- Proved: for any tree of pipes, a jet's height is the supply, less the losses along its route and
  the height of its hole, and is never negative. A game keeps its street's supply and pipes
  throughout. The jets that can hit the car, and those that are drawn, are exactly the ones that the
  network is throwing at that moment.
- Proved: settling on a leak makes every other running jet rise. Bursting a crack or knocking out a
  plug makes every other running jet fall, unless its pipe is cut off.
- Only tested: the height of the ground at a hole, and that the canvas shows a jet at its height.

**A pipe that's cut off gives nothing.**
- Proved: a pipe is dry exactly when there's a shut valve between it and the supply. Nothing flows in
  it and it has no jet, and blocking or opening its hole changes no other jet. Nor is there a jet at
  anything but an open hole.
- Proved: a pipe or a riser is drawn full unless it's cut off, and then it's drawn empty and still.
- Only tested: where those are drawn, and that a hole has a riser at all.

**Water pushes the car only where it hits.** It pushes the body alone, which has a sloping nose, and
passes behind a wheel.
- Proved: every hit is in one of a jet's five streams, and lies between the two corners of an edge of
  the car. A stream runs from 20 cm down its hole to the top of its jet, since a tumbling car's corners
  dip a little into the road. Each stream that reaches the car's underside hits it once, whichever jet
  it belongs to, and each hit pushes once. Water never pulls the car down.
- Proved: in a whole tick, the jets affect the car only through those hits. If nothing hits it and
  nothing solid touches it, it falls freely, however near it is to a jet.
- Proved: each of a jet's streams is drawn in its own place, up to the car if it hits, and otherwise
  to the foam at its top.
- Only tested: that the car's body is drawn on the outline that's hit, exactly where on an edge a
  stream meets it, that no stream gets into the car unnoticed, and that a hit lifts the car at all, or
  by how much. The spray is decoration.

**Each hole is open or blocked, and its marker says which.** A crack isn't a hole until it bursts.
- Proved: a hole stays a hole throughout a game. Until the car is parked, a crack or a plug opens when
  the car lands hard beside it, and at no other time. A hole is blocked, or a valve turned, when the car
  has rested on it for long enough without a break, and at no other time. The valve that was last
  turned waits until the car has left it. Being cut off makes no difference to any of this. If two
  things are in reach, it's only proved that the car rests on one of them, but no street that can be
  driven has two so close.
- Proved: every hole has a marker drawn for it, even if it's cut off. That's lettered OPEN if the hole
  is open and BLOCKED if it's blocked, with nothing else but its label and its reading, which is its
  jet's height or "cut off". The sentence for a screen reader begins with the same label and word. No
  jet runs at any other marker.
- Only tested: which collisions count as a landing or as standing on the wheels, and the limits
  themselves, such as 0.7 s of rest and a fall of 3.5 m. The claims take those from the code.
- Only tested: that each marker is in its place, that neither a button nor a high jet takes it out of
  view, that the page lists all the sentences, and that a plan leaves both alone. A narrow screen
  follows the car, and shows only the markers near it. Nothing stops a maker from putting the duck over one.

**Those rules hold on every built street,** since it's played by the same code, whose proofs are about any street.
- Proved: a built street is within its limits, and its pipes are a tree, whether it comes from an edit,
  from storage or from a link. A number is refused if it's out of range, and otherwise it's taken.
- Proved: the list of faults is empty exactly when the street has none, and the call that starts a built
  street does nothing if it has one.
- Proved: the workshop draws the pipes, markers and jets of the street's own network.
- Only tested: the limits' own numbers, reading a typed one, turning centimeters into a street, which faults are listed and in
  what words, adding and removing, dragging and Undo. That an edit keeps to the limits is checked on every call.

**Any street that a link opens can be finished, with its duck and within par.** That's checked each time
one is opened, by driving the link's run again.
- Proved: a link opens exactly when it can be read, its street has no fault, and its run takes at most five
  minutes, changes keys at most 3,000 times and leaves the car parked with the duck within par. A street and a run
  read back as they were written. The page keeps nothing of a link that hasn't opened.
- Proved: if you already have the link's street, it's left with a par under the link's only if the run that's kept
  with it is quick enough for that par. A run is never timed as quicker than the game's clock would show.
- Only tested: that a kept run parks with the duck on its street, since it isn't driven again, and that it's timed
  no slower than the clock. A hand-made link whose run goes on after parking is timed to its end, so it opens,
  but Copy link may be off.
- Only tested: that the page records a run as it was driven, that a replay ends as the game did, that the
  page starts the link's street, that par makes no difference to a drive, when Copy link is on, and that twenty
  of the largest links leave room to save. Stet gives
  the same arithmetic in every browser, by its own account. A change to the car's physics would break old
  links, so tests pin it, on the eight streets and for a car that gets out of a gap.
- Measured by hand: the largest link, with twelve pipes and five minutes of driving, is refused in about
  0.2 s in Chromium on a desktop machine.

**Your streets are kept.**
- Proved: there are never over twenty, adding one drops none, and a new one has no stars. The page deletes a
  street only after a yes.
- Proved: a link that matches a kept street adds none, and no link takes away a best time or a duck. A link
  changes nothing that was built, except to raise the matching street's par when neither its run nor the kept
  one is quick enough. That streets match exactly when they differ in nothing but par is only tested.
- Proved: a result changes nothing that was built, and counts only for the street that was driven. It still counts
  if the name, the time of day or par has changed since, but not after any other edit. That a worse drive leaves
  the best time and the duck alone is only tested.
- Proved: the shelf only says that it has a result if the street that was driven is still there, with a time and a duck
  that are at least as good. That the card says so otherwise, and that an attempt begins on the saved street, are only tested.
- Proved: dropping an earlier version's long runs changes nothing else about any street.
- Proved: saving a street with a new par keeps its best time, its duck and its run. Its third star goes by the
  best time and par as it now is.
- Only tested: that the Par field and its Undo change nothing else, that the quickest run is the one that's kept,
  that other edits clear the stars and Undo brings them back, that they never count toward the 24, and
  saving, in one tab or two. If two tabs save within a few milliseconds, one change may be lost.

The proofs about drawing stop at the calls to draw/brush.stet, and to `draw_column` for a jet. They say
which words, colors and heights are asked for. Tests then read pixels from the canvas. They tell OPEN
from BLOCKED by color, and read one marker in both states, letter by letter from left to right. Every proof is about calls that return, and
a street whose pipes aren't a tree panics when it starts.

It's also proved that the car parks when it has settled in the bay and at no other time, that parking
freezes the time and the duck, and that a plan makes just the changes that were picked. On the eight
streets, adding a result to the records never loses a best time or a duck, and never awards one that wasn't earned.
While the game is muted, it's proved to start no note and to ask for silence from the water. No test
listens to the sound, and a note that's already under way plays out, for up to a second.

It's proved that each jet of a plan is given a place for its figure, and that those places are clear of
each other and of the boxes kept for the car and the duck. That there is such a place is checked on
every call. It's only tested that those boxes hold what's drawn, and that a figure is in view, large
enough, in line with its jet and clear of the markers. So are the plan's scrolling and its faint jets.

It's proved that "High and dry!" is only chosen for a car that's on a wheel and within 3° of level. It's also proved that
no tick in which the car touches something takes a corner of its body over 30 cm into a wall, measured from the
nearest side or the top. That holds because each such tick is checked, and taken back if it would. The measuring
itself is only tested, and so are the other ticks, and that the car stays tipped in a narrow gap.

The rest is only tested: bouncing and driving, picking up the duck, the stars that the page shows, the plan's verdict,
the rest of the advice to restart or to find the bay, the sign to the garage, the controls and saving. Other keyboards are
tested on what a key means, since a page test can only type on a US one. A test driver with a player's
controls finishes every street, with its duck and within par. Its keys for the last street are replayed in
the page, which has to finish in the same time.

## The code

- site/src/rules has the game, with no vars or views. Start at network.stet, water.stet and
  game.stet. The streets are in streets.stet. The two files that end in _model.stet define the words
  that the claims use. A built street is layout.stet, which edits.stet changes, faults.stet checks,
  shelf.stet keeps and link.stet sends.
- site/src/workshop is the workshop's part of the page, and bench.stet there has its state.
- site/src/draw paints the canvas, and changes nothing.
- The rest of site/src is the page. play.stet has the state, keys.stet says what each key does, and
  app.stet has the outermost view.

The page uses Stet's look, icons, dialogs, toasts, tabs, shortcuts, gestures and undo. The driving keys don't go through
widgets/shortcuts, since that reports presses and these have to be held. The plan doesn't use
extra/zoomable, which moves a whole picture in a frame, since its scale of heights has to stay put. Nor
does the workshop, where a drag has to move one thing in the picture. Pipes are chosen on the picture or from
a select, since extra/tree_view needs more height than a phone can spare.
