# Reviews

## 2027-01-08, after the report in inches

One bug, in the instructor. None was found in the inches.

### What was tried

All of it was on the built page, in Chromium.

- 152 random drawings and mills, with 800 holes, made well, with slips, with the radius forgotten, and by both demonstrations. Each report was read in both units and checked by separate arithmetic: every figure, both sums, the verdict and the lessons. A student's holes were also checked against the table's place, by sines and cosines. All agreed.
- The form, with odd and huge figures, holes on each side of the limits, and 5,000 lines. Odd titles through saving and sharing, and odd mill numbers.
- A demonstration in the middle of a part, a reload, a worse pass after a better one, two tabs, Back, full storage, 300 saved drawings, and twelve holes with the widest title on a phone.
- Following the instructor by whole moves, and by single presses with the advice read again after each.

### Bug: the instructor can send a student back and forth for ever

**Input.** At `?mill=97`, enter a drawing with the form's own figures (80 by 50, front left, radius 3) and the holes `15, 38` and `15, 11`. Follow the instructor until they say "Hole A: crank Y up (+) to 38.00.", with the dials at 15.00 and −3.00. Then use Y's +5 and −5 buttons, and after each press do what the advice now says.

**The right answer.** The advice leads to a hole. README.md says that following the instructor makes any drawing, going 0.5 to 10 past each number, and this student goes 4 past.

**What it did.** It was still repeating the last two rows after 40 presses:

| Press | Y dial | The advice |
|-|-|-|
| +5, +5 | 7.00 | Hole A: crank Y up (+) to 38.00. |
| +5 | 12.00 | Hole B: crank Y down (−) past 11.00, by 0.5 or more. |
| −5 | 7.00 | Hole A: crank Y up (+) to 38.00. |

A plain rectangle does the same: `15, 39`, `65, 39`, `15, 11`, `65, 11`.

It also happens in X, one division at a time. With `30, 10`, `15, 30` and `15.3, 11`, drill A, and go on by the arrow keys. At 15.00 the advice is "Hole B: crank X down (−) past 15.00, by 0.5 or more." At 14.95 it's "Hole C: crank X up (+) to 15.30."

Nothing is lost, and a student who ignores the new advice until the move is over makes a good part. It wasn't seen on the three jobs.

### For the owner to decide

The first three follow from rules or gaps in README.md, and all are on mill 97.

1. **A forgotten radius on close holes is blamed on a wrong number.** Take a probe radius of 5, and the holes `30, 20` and `22, 20`. The hasty student dials both exactly, but each hole counts as the other. A's main cause is Wrong number, with a miss of 13.648, and the lesson says "the X dial showed 22.00 in place of 30.00". A real student who sets 0 at both touches drills on "Drill hole A." and gets B. The instructor then goes on saying "Drill hole A.", and the mill answers "There's a hole here already."
2. **The instructor accepts a bad touch.** On the Practice plate, go 0.5 past the first glow in X, and set the dial to −3 though they say "Too far". From then on, do all that they say. They say "Both dials are set.", and all three holes are scrap by 0.5. The report does name the right cause.
3. **After a second zero, the lesson can give a number that the student had no reason to dial.** On the Practice plate, set 0 at both touches, drill A, set X to 0 there, and drill B at 50.00. Both holes have the same miss, but B's main cause is Wrong number: "the X dial showed 50.00 in place of 53.00".
4. **Escape closes the drawing form without asking,** and what was typed is gone.
