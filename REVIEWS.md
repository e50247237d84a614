# Reviews

## 2027-01-09, at 01daec0

Two bugs, both on built streets. I found none in the jets, the cut-off pipes or the water's push, nor in
changing par within one tab. "A copy" is a copy of Puddle Lane. "The quick run" is → for 0.8 s and a wait of
2.5 s, four times over, and "the slow run" has waits of 4 s.

**Tried in Chromium:** a typed par followed straight away by a click or a tap on Copy link, Test drive, Undo or
another part; odd numbers and names; Ctrl+Z in fields and under dialogs; an edit typed back and then undone; one
street in two tabs; links with a higher and a lower par, and Back and Forward after one; full storage; saved text
that's cut short; and a phone's screen with the longest name.

**Tried on the rules:** 1,500 random drives on built streets with narrow gaps and low obstacles. The car's middle
never got inside anything solid, and every replay left the car where the drive did. In 3,200 random drives and 2,244 drops
onto edges on the eight streets, I saw no wrong advice to restart. A hand-made link that goes on after parking
opens with Copy link off, as README.md says.

### Bugs

**1. After another tab edits a street, Restart drives the old one, and shows stars that aren't kept.**
- Input: open a copy and press Test drive. In a second tab, edit that street and set Width to 36.1. Back in the
  first tab, press R, and drive the quick run.
- Right: an attempt that begins after the edit is on the street as it now is, and counts. Or else the page says
  that it won't count. README.md lets a result go uncounted if the street has changed, but nothing calls for showing
  it as earned. A maker gets here just by opening their own link in a second tab, and going on editing.
- Seen: "Parked!", three gold stars and 12.8 s, with no warning. The street still has no stars and says "Not parked
  yet". Copy link is off, and the card's reason is "all three stars have to come in one run", which they just did.
- The same goes for par. Set Par to 18 in the second tab instead, press R in the first, and drive the slow run.
  The card says "17.3 s (par 15)" and denies the third star, while the workshop awards it. After Try again, the bar
  still says "par 15 s".

**2. The driver is told to restart when the car can simply drive out.**
- Input: in a copy, press "+ hedge" under Obstacles, in a window of 900 × 600. The hedge has its left side at 3 m,
  and is 2 m wide and 1.6 m high. Press Test drive, hold ← for 1 s and wait 5 s. The car comes to rest with one end
  up on the hedge.
- Right: no advice to restart. README.md gives that to a car that's walled in with no jet, and this one isn't.
- Seen: "High and dry! No jet can reach you here, so restart the street (R)." Holding → for 2.9 s puts the car
  back on jet A, and the quick run then parks it with the duck. With a hedge 1 m high, it takes 1.1 s. In the random
  drives on built streets, 29 of the 531 cars that were told to restart went on to reach a jet or to park.

### For the owner to decide

- **A link can change the par of a street that you built, and Undo can't take that back.** Make a copy, set Par to
  14, and open someone's link to an unrenamed copy, made with the slow run and a par of 120 s. Your street's par is now
  120 s, a notice says so, and Undo is off. README.md gives this rule. The ticket only says that the kept street starts.
- **A friend isn't told of a new par.** With the street kept at 15 s from the quick run's link, a link with a par of
  120 s starts it at 15 s and says nothing. So a maker can't ease par for someone who already has the street.
- **Changing par in a second tab can put stars out of reach.** Earn three stars and set the supply to 11 m, which
  clears them until Undo. Change par in another tab, and the first tab's Undo is off. It only comes back if par
  is put back too. README.md says that another tab's change ends Undo, but the ticket says that changing par never loses a best time.
- **The duck can cover a marker.** In a copy, press "+ van", which goes under C with its left side at 16 m, and set the
  duck's height to 1.8 m. No fault is listed, and the marker reads "C  EN". SPEC.md has a marker always say which it
  is. Its color still does.
- **Saved streets that can't be read vanish without a word.** With the last ten bytes cut from the saved text, the
  list says "None yet". The next save sets that text aside, where the page never shows it.

## 2027-01-09, at 6e7b1ce

Five more bugs, all on built streets or their links. I found none on the eight streets, nor in the jets' heights, the cut-off
pipes or the water's push. The code is as it was for the review above, so its two bugs stand. Its words for a
copy and the two runs are used here too.

**Tried in Chromium, on the released page:** Undo, the help and a second finger during a drag; double clicks on
Build a street, Remove and Delete; a phone, either way up; changing street from an open plan; a tab that was frozen,
or left and gone back to, while another edited its street; storage that's blocked; links after `index.html` or a
query; links padded to 800 KB; and pits and narrow gaps between obstacles. In a page test, eight runs of up to 150
random steps from the workshop found nothing.

**Tried on the rules:** 1,200 random drives on the eight streets, looking for a car that's stuck and isn't told to
restart. There was none.

### Bugs

**1. Undo with the mouse down on a new obstacle or pipe panics, and blanks the workshop.**
- Input: in a copy, press "+ hedge" under Obstacles. Put the mouse down on the hedge and keep it still, press
  Ctrl+Z, and then move the mouse 20 pixels. The marker of a pipe that's just been added does the same.
- Right: the hedge is gone, and the move does nothing or scrolls. README.md allows Ctrl+Z anywhere outside a field.
- Seen: "Something went wrong.", with "index out of range" in the console. The picture and all the tools vanish.
  A click on the blank picture brings the tools back, but the picture stays blank, even after Streets and Edit.
  Test drive and then Workshop brings it back. The saved street isn't harmed.

**2. A stranger's link can stop your own streets from being saved.**
- Input: take a copy's link with the quick run, and put 300,000 of `Hold { keys: 8, ticks: 0 }` in front of the
  run, which makes it 800 KB. Make a copy named Mine, open that link in the same tab, edit Mine to set Width
  to 40, and reload. The page never writes such a link, so it has to be made by hand.
- Right: the link is refused, or is kept at an ordinary size, and Mine is 40 m wide. README.md says that streets are
  kept as they're edited, and its largest link is five minutes of driving, which is at most 36,000 holds.
- Seen: the link opens. It and the edit to Mine each get "Your changes couldn't be saved on this device.", which
  doesn't say why. After the reload, Mine is 36 m wide.
- With 240,000 holds there's no notice, and the link takes up 5 MB, nearly all the site's room. If you
  have the same street with a slower run, the padded run replaces yours, and your own Copy link is then 640 KB.

**3. A car that's walled in on a terrace is never told to restart, if there's a slit beside it.**
- Input: in a copy, set Width to 43.5. Add a hedge with its left side at 25.5 m and a height of 5 m, and a terrace
  with its left side at 27.5 m. That leaves 50 cm between the terrace and the garage. Drive the quick run.
- Right: "High and dry!". The car is on the terrace, between walls 3 m above it, with no jet, and it's too
  big for the slit. README.md says that a car that's walled in with no jet is told to restart.
- Seen: "Rescue the duck, and park on the roof." all the while, through 5 s each of →, ←, D and A. With a Width of
  43 there's no slit, and the advice is given. A test in trouble.tests expects no advice for a slit of 1 cm.

**4. Leaning pushes the car into solid walls.**
- Input: in a copy, set Width to 40, and add a kiosk with its left side at 25.5 m, which is 2 m from the garage.
  Drive the quick run, which drops the car into that gap. The tip says to lean, so hold → for 5 s.
- Right: a car that's 3.2 m long can't stand level in a gap of 2 m. It stays on its nose, and is told to restart.
- Seen: it turns level, and stays with its nose about 1 m inside the garage and its tail inside the kiosk. Only then
  is it told to restart. It didn't get through either wall.

**5. On a short screen, the result's buttons are cut off.**
- Input: in a touch screen of 740 × 280, about what a phone on its side has under the browser's bar, drive the
  slow run in a copy.
- Right: Try again, Copy link and Edit street can be read, or scrolled to. The page has a layout for a phone on its side.
- Seen: only the top 12 of their 44 pixels show, with none of their words, and a swipe doesn't scroll the card. It's
  the same at 740 × 300. Restart and Workshop are still in the bar. On Puddle Lane itself, 34 pixels show.

### For the owner to decide

- **On a phone, dragging a new hedge by its middle sizes it, and doesn't move it.** At 390 × 844, press "+ hedge" and
  drag its middle 30 pixels to the right. It goes from 2 m to 3.6 m wide. Its left side and its foot do move it.
- **A plan says "That'll do." with a wall in the way.** In a copy, set Width to 37, and add a hedge 16 m high with its
  left side at 25.5 m, between D and the garage. D is 7.3 m high. README.md says that the verdict is only about that jet.
- **Markers are too small to read on a phone on its side.** At 740 × 280, their letters on Waterworks Tower are
  about 4 pixels high, so only the color says open or blocked. The least size of 11 pixels is only for a plan's figures.
- **Copy link passes on the query that the page was opened with,** such as a `?fbclid=…` that another site added.
