# Parked on a Fountain

A water main has burst under your car, with you inside. You hop from jet to jet and park on a roof.
All the jets share one network of pipes, so plugging a leak makes the others rise. There are eight
streets, and each has three stars: for parking, for rescuing the duck, and for making par. You can
also build a street of your own, and send it to a friend as a link.

The game is a web page written in Stet, whose pages are experimental. It has only been tried in
Chromium.

## Park on Puddle Lane

Run this in the project's folder, and open http://127.0.0.1:8080.

    stet run --watch

The first street is Puddle Lane, and your car is floating on jet A. Hold **→** for a little under a
second, and the car slides onto the next jet. Let go, and give that jet two or three seconds to lift
you. Do this four times in all. You pick up the duck on the way, and the last hop puts you on the
roof.

This command plays those keys in Chromium, and reads the three stars off the result card:

```sh
stet eval site/src/app.stet <<'END'
tab = open_tab("/"); tab.set_frame_rate(10)
  for _ in 0..4 { tab.key_down("right"); wait(800ms); tab.key_up("right"); wait(2500ms) }
    tab.texts(css(".goals .met"))
END
```

It prints what the page shows as it goes, and ends with this:

    tab.texts(css(".goals .met")) => ["On the roof", "Duck rescued", "12.8 s (par 15)"]

On later streets you'll need to hold **↓** to sink onto a hole and block it, and **P** lets you try
such changes out first. Press **?** for the help.

## What is proved, and what is only tested

`stet prove` checks the proofs, which hold for every call that returns. They hold on your streets as
well as on the eight. `stet test` runs the tests, which need Chromium. Whatever isn't called proved
here is at most tested.

### The game's four rules

**Jet heights come from the shared network.** It's proved that a jet's height is the supply, less
the losses along its route and the height of its hole, and is never negative. The jets that are
drawn, and those that can hit the car, are exactly the network's. Blocking a leak raises every other
running jet, and a new leak lowers them. The height of the ground at a hole is only tested.

**A pipe that's cut off gives nothing.** It's proved that a pipe is dry exactly when there's a shut
valve between it and the supply. It then has no flow and no jet, it's drawn empty, and blocking or
opening its hole changes no other jet. Only an open hole ever has a jet.

**Water pushes the car only where it hits.** It's proved that each of a jet's five streams that
reaches the car's underside hits it once, and pushes once, never downward. The jets move the car in
no other way, so a car that nothing hits or touches falls freely. Exactly where a stream meets the
car, that none gets into it unnoticed, and whether and how much a hit lifts it are only tested.

**Each hole is open or blocked, and its marker says which.** It's proved that every hole has a
marker that truly says OPEN or BLOCKED, as does its sentence for a screen reader. Until the car is
parked, a crack or a plug opens just when the car lands hard beside it. A hole is blocked, or a
valve turned, just when the car has settled on it. If two were in reach, the proof wouldn't say
which, but no street that can be driven has two so close. What counts as a landing or as standing on
the wheels is only tested, and so are the numbers, such as 0.7 s, which the claims take from the
code.

### Drawing and sound

The proofs about drawing only say which words, colors and heights are asked for. They also show that
each stream ends at the car or at its foam, and that the workshop draws its street's own network. A
plan's figures are clear of each other and of the boxes kept for the car and the duck, though that
there's room for them is checked on every call. Where things really appear, and whether they're in
view, is only tested, by reading the canvas's pixels.

It's proved that a muted game starts no note and asks for silence from the water. No test listens to
the sound.

### Driving

It's proved that the car parks just when it has settled in the bay, which freezes the time and the
duck, and that a plan makes just the changes that were picked. On the eight streets, a result never
loses a best time or a duck, and never awards one that wasn't earned. "High and dry!" is only chosen
for a car that's on a wheel and within 3° of level. Each tick in which the car touches something is
checked, and taken back if it sinks a corner too far into a wall.

The rest is only tested, including that measuring, the controls, the duck, the stars that are shown,
the other advice and a plan's verdict. A test driver finishes all eight streets with three stars.
Page tests can only type on a US keyboard, so other keyboards are tested on what each key means.

### Built streets

It's proved that a built street is within its limits and that its pipes form a tree, wherever it
comes from. A number is refused just when it's out of range, and that any other edit keeps to the
limits is checked on every call. The list of faults is empty exactly when the street has none, and
the page never starts an attempt on a built street that has one. The limits' own numbers, which
faults are listed, turning centimeters into a street, and the workshop's typing, buttons, dragging
and Undo are only tested.

It's proved that you never have over twenty streets, that adding one drops none, and that the page
deletes one only after a yes. A new street has no stars. A result changes nothing that was built,
counts just for the street that was driven, and is only reported as kept if that street has one at
least as good. Saving a new par keeps the best time, the duck and the run, and the third star goes
by it. What the card says, that an attempt begins on the saved street, that a worse drive takes
nothing away, the clearing of stars by other edits, and saving itself are only tested.

### Streets that arrive by link

Any street that a link opens can be finished with its duck and within par, because that's checked
each time. It's proved that a link reads back as it was written, that it opens exactly when [the
rules](#links) say so, and that the page keeps nothing of one that hasn't opened. A link adds no
street that matches one of yours, and takes away no best time or duck. It changes nothing that was
built but par, which it raises only if neither its run nor the kept one is timed as quick enough. It
leaves a par under its own only if the kept run makes that. A run is never timed as quicker than the
clock would show, and dropping a long one changes nothing else.

Recording a run, keeping the quickest, and that a kept one really parks with the duck are only
tested. So are which streets match, which one starts, when Copy link is on, that par makes no
difference to a drive, and that twenty links leave room to save. Tests also pin the car's physics,
since a change to that would break old links. Stet gives the same arithmetic in every browser, by
its own account.

## Every rule and limit

You don't need this part to play. It's here for looking things up, and [The code](#the-code) comes
after it.

### Keys

- **← →** lean, to slide off a jet. On the ground they drive, and rock a fallen car upright.
- **A D** spin the wheels. In the air, that turns the car the other way.
- **↓** or **S** holds the sunroof open. Most of the water goes straight through, and the car sinks.
- **P** pauses and opens the plan, **R** restarts, **M** mutes and **?** shows the help.
- The pads under the street work by touch.

A, S, D, P, R and M go by the letter that a key types, capital or small, though Shift with a Latin
P, R or M does nothing. A key that types no Latin letter, as on a Russian keyboard, goes by its
place, unless it types **?**. With Ctrl, Alt or ⌘ held, keys are left to the browser. No key does
two things at once, and letting go of one always ends what it began. So does pressing ⌘, since a Mac
then stops reporting that. After muting, a note that's under way plays out, for up to a second.

### Driving

The pipes are a game's model, and not an engineer's. They branch from one supply with no loops, and
each loses a fixed height of water for every leak that it feeds. Jets change height at once, and
driving never changes the supply or a pipe's loss. A jet's streams begin 20 cm down its hole, since
a tumbling car's corners dip into the road. They push only the car's body, which has a sloping nose,
and pass behind its wheels. The spray is decoration.

Keep still on a hole for 0.7 s to block it, and it stays blocked when you leave. The same turns a
valve, and you have to leave it before you can turn it back. A fall of about 3.5 m is a hard
landing, which bursts a nearby crack into a new hole, or knocks a plug out. All of this works on a
pipe that's cut off, too.

Leaning or spinning never works a corner of the car more than 30 cm into a wall, measured from the
nearest side or the top. The car is 3.2 m long, and in a narrower gap it stays tipped, though the
tip still suggests leaning.

The clock starts at your first move. Records stay in the browser, and stars add up over several
attempts.

### Advice

A car that's on its wheels on the garage, but outside the bay, is told "Nearly!" and which way to
drive. One that stands level on its wheels, walled in with no jet, is told "High and dry!" and to
restart.

"High and dry!" is only a guess. On a built street it can miss a trap, such as a terrace with a slit
beside it, or be said of a car that could scramble over a low wall. So there, once the clock has run
for 10 s with no water hitting the car, any tip but those two ends with "Stuck? Restart the street
(R).". It does so until water hits the car, whether or not it's really stuck.

### The screen and the plan

A hole's marker gives its letter, its state and any jet's height, or says "cut off". A narrow screen
follows the car, and shows only the markers near it. While the garage is off the screen, a sign at
the edge points to it. On a screen that's about 300 pixels high or less, a marker's letters may be
only 4 pixels high, and the result's buttons are cut off and can't be scrolled to. The bar's buttons
still work.

In the plan you try out changes, and see how high the jets would be. A jet that the plan would stop
is faint, while the markers still say what's really so. The verdict compares the roof with the jet
of the hole or crack that's within 5 m of the garage, if there is one. It looks at nothing else, so
it can say "That'll do." with a wall in the way. The plan stays as it is while you look at the help
or the list of streets.

A screen that shows the whole street while driving shows all of it in a plan. On a narrower one, the
plan is about the size of driving, opens at the car, and scrolls sideways as far as the street's
ends. An edge has a sign while there's more street that way. A finger or a mouse drags the plan, and
only a tap picks a marker. A change's button scrolls just enough to show its marker. The scale of
heights has its own strip at the left, and it and the line at the roof's height stay in view.
Looking around changes nothing, and the banner covers none of the street.

Each jet's figure is in line with the jet, and joined to its top. It's just above that, or else at
the nearest height where it covers no marker, jet's top or other figure, nor the car or the duck. On
a small screen it may move a little to stay in the street, or under its marker to stay in view. Its
text is never under 11 pixels.

### The workshop

**Build a street**, in the list of streets, keeps a copy of the current one and opens it in the
workshop. Drag a pipe's end or its marker, an obstacle, the supply or the duck, or type its place. A
drag on anything else scrolls, and so does the wheel. The selected obstacle's corner sizes it. On a
phone that corner covers the middle of a small obstacle, so move one by its left side or its foot.
Removing a pipe removes all that it feeds, and the first pipe stays. The selection and the view
start afresh whenever you open any street but the one that you last edited.

A drag moves in steps of 10 cm and stays in the street, and lengths are kept to the centimeter. A
typed value counts at Enter or on leaving its field, even for a drag, and one that's out of range is
refused with its limits.

| | Limits |
|-|-|
| Name | 1–24 characters (Unicode code points), without the spaces at its ends |
| Width, supply, par | 30–60 m, 5–25 m, 5–120 whole seconds |
| Garage | 3–16 m high. It stays at the right end, and keeps the width that it was copied with, 8–9.5 m |
| Pipes | 1–12, each 2.5–8 m deep, with a loss of 0.05–6 m a leak |
| Obstacles | Up to 6, each 2–30 m wide and 1–16 m high |
| Duck | 0.5–25 m above the road. It can hide a marker's letters, whose color still says open or blocked |
| Any place | 0–60 m from the left end. Narrowing a street moves nothing but its garage |

A street can't be driven while it has one of these **faults**, which are listed by their markers'
names:
- Two holes, cracks or valves are under 3.5 m apart, or one is under 2 m from an obstacle's side,
  the garage or the street's end. One that's under the garage is no distance from it.
- Obstacles overlap each other or the garage, or something lies outside the street. Touching is
  fine.
- There's no starting jet, or it's under 2 m high.

**Undo** takes back edits in turn, and a drag is one edit. So does Ctrl+Z or ⌘Z, outside a field. It
remembers 1,000 edits, through test drives, and there's no redo. It forgets them when another street
is edited, when the page is reloaded, or when another tab or a link changes this street, even if
only its par. An Undo, or another tab's edit to the street, lets go of whatever is held, and the
rest of that drag does nothing. Ctrl+Z with nothing to undo leaves a drag alone.

### Your streets

The browser keeps up to twenty of your streets as they're edited, faults and all. With twenty, none
is added and none is dropped. If two tabs save within a few milliseconds, one change may be lost. If
the saved streets can't be read, the list says "None yet" with no warning, and the next save sets
the old text aside where the page never shows it.

Each street has its own stars and best time, which never count toward the 24, and a copy starts with
none and with no link. The third star goes by the best time and par as it now is. An edit to the
name, the time of day or par leaves what has been earned alone, and so does undoing one. Any other
edit clears it. Undoing that edit brings back what was cleared, and loses what has been earned
since. Driving never changes what was built.

Every attempt begins on the street as it's now saved, even if another tab has edited it. If it has a
fault, the workshop opens instead, and if it has been deleted, the list of streets does. An attempt
that's under way goes on, and its bar and card use par as it now is. The card says whenever its
result isn't kept, which is when the street has been changed or deleted, when there was no room for
it, or when the browser wouldn't save it.

### Links

A link holds a street and one run on it. They come after its `#`, so no server sees them. A run is
**good** for a link if all of these are true:
- It parks with the duck, within par.
- It ends within five minutes of the street's starting, pauses aside.
- Its keys change at most 3,000 times, so that twenty links take under 1.5 MB of storage. In a
  hand-made link, every stretch of keys after the first counts as a change.

**Copy link** is on while someone has made a run on the street as it now is, apart from its par,
that's good at par as it now is. So raising par can turn it on, and lowering par under the quickest
such run turns it off. The reason that's shown for having no link doesn't mention the 3,000 changes
of keys. If an earlier version kept a run that's too long, the run is dropped, and its street and
stars stay. A copied link passes on any query that the page was opened with, such as a `?fbclid=…`
that another site added.

**Opening a link** drives its run again, which takes about 0.2 s for the largest on a desktop
machine. The link opens if it can be read, its street is within the limits and has no fault, and its
run is good. The street is then kept, with no stars, and started. If you have twenty already, it's
started without being kept. Any other link gets "This link doesn't work." and changes nothing.

**A link to a street that you already have,** with the same name and time of day but any par, adds
none. It starts your street, with your stars and your par, and says nothing about the link's par. So
a maker can't ease par for someone who has the street. If several match, it starts the first with
the link's par, or else the first. There's one exception. If your par is under the link's, and
neither the link's run nor the kept one makes it, par goes up to the link's and the page says so.
Undo can't take that back, though you can type the old par.

A kept run isn't driven again, which has two results. An old run that worked the car into a wall can
still be copied, though its link may no longer open. And a hand-made run that goes on after parking
is timed to its end, so its link opens, but Copy link may then be off.

## The code

Everything is in site/src, and `stet release` writes the finished site to site/dist.

**rules/** has the game, with no vars or views. Start at network.stet, water.stet and game.stet. The
eight streets are in streets.stet, and trouble.stet decides when to give advice. A built street is a
`Layout`, which edits.stet changes, faults.stet checks and shelf.stet keeps. link.stet sends one,
and says which runs are good. The two files that end in _model.stet define words that the claims
use, and are kept apart from the code that they check.

**draw/** paints the canvas, and changes nothing.

**workshop/** has the workshop's part of the page. bench.stet has its street and Undo, and
selection.stet, scrolling.stet and dragging.stet each have one more piece of its state. editing.stet
says what its fields and buttons do. The views are cutaway.stet and tools.stet.

**The other files** are the rest of the page. app.stet has the outermost view, and keys.stet says
what each key does. play.stet has the attempt that's under way, and result.stet has its card.
navigation.stet starts every attempt and opens the workshop. saved_records.stet saves the records on
the eight streets, and saved_shelf.stet saves the player's own streets.

**Tests** are beside the files that they test, and a few are named for a topic, as par.tests is. The
page tests share their steps in helpers.tests, read and press the canvas through picture.tests, and
read its letters by reader.tests.

The code keeps to these words:
- A **run** is the keys of one attempt, as a `Recording`. A **record** is a time and a duck, as a
  `Record`.
- A `Pipe` or an `Obstacle` is as it was built, in centimeters, and a `StreetPipe` or a
  `StreetObstacle` is the same in meters. A `NetworkPipe` has only what affects the pressure.
- A **fitting** is a pipe's joint, crack, hole or valve. `Pipe` calls it `end`, since saved streets
  and links depend on that name.

The page uses Stet's look, icons, dialogs, toasts, tabs, shortcuts, gestures and undo. The driving
keys don't go through widgets/shortcuts, since that reports presses and these have to be held. The
plan doesn't use extra/zoomable, which moves a whole picture in a frame, since its scale of heights
has to stay put. Nor does the workshop, where a drag has to move one thing in the picture. Pipes are
chosen on the picture or from a select, since extra/tree_view needs more height than a phone can
spare.
