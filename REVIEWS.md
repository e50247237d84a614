# Reviews

## 2027-01-09, at 01daec0

Two bugs, both on built streets. I found none in the jets, the cut-off pipes or the water's push, nor in
changing par within one tab. "A copy" is a copy of Puddle Lane. "The quick run" is → for 0.8 s and a wait of
2.5 s, four times over, and "the slow run" has waits of 4 s.

**Tried in Chromium:** a typed par followed straight away by a click or a tap on Copy link, Test drive, Undo or
another part; odd numbers and names; Ctrl+Z in fields and under dialogs; an edit typed back and then undone; one
street in two tabs; links with a higher and a lower par, and Back and Forward after one; full storage; saved text
that's cut short; and a phone's screen with the longest name.

**Tried on the rules:** 1,500 random drives on built streets with narrow gaps and low obstacles. The car's middle
never got inside anything solid, and every replay left the car where the drive did. In 3,200 random drives and 2,244 drops
onto edges on the eight streets, I saw no wrong advice to restart. A hand-made link that goes on after parking
opens with Copy link off, as README.md says.

### Bugs

**1. After another tab edits a street, Restart drives the old one, and shows stars that aren't kept.**
- Input: open a copy and press Test drive. In a second tab, edit that street and set Width to 36.1. Back in the
  first tab, press R, and drive the quick run.
- Right: an attempt that begins after the edit is on the street as it now is, and counts. Or else the page says
  that it won't count. README.md lets a result go uncounted if the street has changed, but nothing calls for showing
  it as earned. A maker gets here just by opening their own link in a second tab, and going on editing.
- Seen: "Parked!", three gold stars and 12.8 s, with no warning. The street still has no stars and says "Not parked
  yet". Copy link is off, and the card's reason is "all three stars have to come in one run", which they just did.
- The same goes for par. Set Par to 18 in the second tab instead, press R in the first, and drive the slow run.
  The card says "17.3 s (par 15)" and denies the third star, while the workshop awards it. After Try again, the bar
  still says "par 15 s".

**2. The driver is told to restart when the car can simply drive out.**
- Input: in a copy, press "+ hedge" under Obstacles, in a window of 900 × 600. The hedge has its left side at 3 m,
  and is 2 m wide and 1.6 m high. Press Test drive, hold ← for 1 s and wait 5 s. The car comes to rest with one end
  up on the hedge.
- Right: no advice to restart. README.md gives that to a car that's walled in with no jet, and this one isn't.
- Seen: "High and dry! No jet can reach you here, so restart the street (R)." Holding → for 2.9 s puts the car
  back on jet A, and the quick run then parks it with the duck. With a hedge 1 m high, it takes 1.1 s. In the random
  drives on built streets, 29 of the 531 cars that were told to restart went on to reach a jet or to park.

### For the owner to decide

- **A link can change the par of a street that you built, and Undo can't take that back.** Make a copy, set Par to
  14, and open someone's link to an unrenamed copy, made with the slow run and a par of 120 s. Your street's par is now
  120 s, a notice says so, and Undo is off. README.md gives this rule. The ticket only says that the kept street starts.
- **A friend isn't told of a new par.** With the street kept at 15 s from the quick run's link, a link with a par of
  120 s starts it at 15 s and says nothing. So a maker can't ease par for someone who already has the street.
- **Changing par in a second tab can put stars out of reach.** Earn three stars and set the supply to 11 m, which
  clears them until Undo. Change par in another tab, and the first tab's Undo is off. It only comes back if par
  is put back too. README.md says that another tab's change ends Undo, but the ticket says that changing par never loses a best time.
- **The duck can cover a marker.** In a copy, press "+ van", which goes under C with its left side at 16 m, and set the
  duck's height to 1.8 m. No fault is listed, and the marker reads "C  EN". SPEC.md has a marker always say which it
  is. Its color still does.
- **Saved streets that can't be read vanish without a word.** With the last ten bytes cut from the saved text, the
  list says "None yet". The next save sets that text aside, where the page never shows it.
