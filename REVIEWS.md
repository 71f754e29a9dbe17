# Reviews

## 2027-01-08, after the report in inches

One bug, in the instructor. None was found in the inches.

### What was tried

All of it was on the built page, in Chromium.

- 152 random drawings and mills, with 800 holes, made well, with slips, with the radius forgotten, and by both demonstrations. Each report was read in both units and checked by separate arithmetic: every figure, both sums, the verdict and the lessons. A student's holes were also checked against the table's place, by sines and cosines. All agreed.
- The form, with odd and huge figures, holes on each side of the limits, and 5,000 lines. Odd titles through saving and sharing, and odd mill numbers.
- A demonstration in the middle of a part, a reload, a worse pass after a better one, two tabs, Back, full storage, 300 saved drawings, and twelve holes with the widest title on a phone.
- Following the instructor by whole moves, and by single presses with the advice read again after each.

### Bug: the instructor can send a student back and forth for ever

**Input.** At `?mill=97`, enter a drawing with the form's own figures (80 by 50, front left, radius 3) and the holes `15, 38` and `15, 11`. Follow the instructor until they say "Hole A: crank Y up (+) to 38.00.", with the dials at 15.00 and −3.00. Then use Y's +5 and −5 buttons, and after each press do what the advice now says.

**The right answer.** The advice leads to a hole. README.md says that following the instructor makes any drawing, going 0.5 to 10 past each number, and this student goes 4 past.

**What it did.** It was still repeating the last two rows after 40 presses:

| Press | Y dial | The advice |
|-|-|-|
| +5, +5 | 7.00 | Hole A: crank Y up (+) to 38.00. |
| +5 | 12.00 | Hole B: crank Y down (−) past 11.00, by 0.5 or more. |
| −5 | 7.00 | Hole A: crank Y up (+) to 38.00. |

A plain rectangle does the same: `15, 39`, `65, 39`, `15, 11`, `65, 11`.

It also happens in X, one division at a time. With `30, 10`, `15, 30` and `15.3, 11`, drill A, and go on by the arrow keys. At 15.00 the advice is "Hole B: crank X down (−) past 15.00, by 0.5 or more." At 14.95 it's "Hole C: crank X up (+) to 15.30."

Nothing is lost, and a student who ignores the new advice until the move is over makes a good part. It wasn't seen on the three jobs.

### For the owner to decide

The first three follow from rules or gaps in README.md, and all are on mill 97.

1. **A forgotten radius on close holes is blamed on a wrong number.** Take a probe radius of 5, and the holes `30, 20` and `22, 20`. The hasty student dials both exactly, but each hole counts as the other. A's main cause is Wrong number, with a miss of 13.648, and the lesson says "the X dial showed 22.00 in place of 30.00". A real student who sets 0 at both touches drills on "Drill hole A." and gets B. The instructor then goes on saying "Drill hole A.", and the mill answers "There's a hole here already."
2. **The instructor accepts a bad touch.** On the Practice plate, go 0.5 past the first glow in X, and set the dial to −3 though they say "Too far". From then on, do all that they say. They say "Both dials are set.", and all three holes are scrap by 0.5. The report does name the right cause.
3. **After a second zero, the lesson can give a number that the student had no reason to dial.** On the Practice plate, set 0 at both touches, drill A, set X to 0 there, and drill B at 50.00. Both holes have the same miss, but B's main cause is Wrong number: "the X dial showed 50.00 in place of 53.00".
4. **Escape closes the drawing form without asking,** and what was typed is gone.

## 2027-01-08, again: the controls, the vise and the edges

One small bug, in Help. No wrong measurement or verdict was found. The instructor's bug above is still open.

### What was tried

All of it was on the built page, in Chromium, and where the last review didn't look.

- The controls, by mouse, touch and key events: wheels dragged inside and outside their rims, held buttons, two mouse buttons at once, scrolling from a control, and keys in and after dialogs. Clicks on the table at eight screen sizes, from 320 to 2560 wide. Double clicks on a button that has a crank, a dial's setting or the drill behind it.
- 141 random mills, with the smallest and largest blocks and holes in their corners. Each had random cranks, taps and changes of tool, before and between the instructor's steps, which were followed by the page's own power feed. Every part was accepted, and no move that the instructor asked for was refused.
- Both demonstrations of the Gearbox cover and the Bolt circle, played through with the sound on and keys being pressed. Each gave the same report as Skip ahead.
- A link with storage blocked, editing a linked drawing in the middle of a part, damaged settings, and phones held both ways.
- Two gaps that README.md names: working from a far edge, and allowing for the play by number.

### Bug: on a phone, Help opens at its end

**Input.** On a screen of 375 by 667, open the page and tap Help.

**The right answer.** Help starts at its heading, and the paragraph that says how to work the mill.

**What it did.** It opened scrolled all the way down. The first words on the screen are "touches an edge, the spindle is still one radius away", and most of the rest is the list of keyboard shortcuts. The heading, how to turn the wheels and the crooked vise are all out of sight above. It also opened at its end at 360 by 640, 390 by 664, 390 by 844 and 844 by 390. Scrolling up shows the rest, and nothing is lost.

### For the owner to decide

The first two follow from gaps in README.md, and are on the Practice plate and mill 97, with the vise squared.

1. **Shares that cancel earn lessons, once anything else spoils the hole.** Touch the right edge, set X to +3, and set Y properly. Drill A at −65.00, 12.00, which is perfect. Then crank straight to −15.00 and drill B, which misses by the 0.300 of play and nothing else. Besides Backlash, the report gives lessons on Zero off the edge and Wrong number, and says "the X dial showed −15.00 in place of 65.00". Dialing 65.00 would be off the block. In the same way, a student who comes down to 14.70 for A, to allow for the play, and slips in Y, gets a lesson on Backlash, though X is out by 0.002.
2. **A radius that's forgotten at a far edge is never named.** Do the same, but set X to 0 at the touch. A misses by exactly 3.000, and its main cause is Zero off the edge. There's no lesson on the radius.
3. **The gauge's face says "0.01 mm", but each mark is 0.02.** It has 100 marks, and goes round once in 2 mm. Its numerals and the printed reading are right, but a student who counts marks, as on a real gauge, reads half the error.
4. **A reload with the drawing form open doesn't ask,** if no part is begun, and what was typed is gone.
5. **One damaged value in the saved settings resets them all,** with the three jobs' best results. A damaged drawing costs only itself.
