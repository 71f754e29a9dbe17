# Milling Machine Setup

In a machining class, most ruined parts are lost before cutting starts. This web page lets a student practice the setup on a simulated mill: square the vise, find the block's edges, set the zero and drill. A report then shows where each hole really landed, and why. The usual causes are a crooked vise, a forgotten probe radius and backlash, which is the *play* that a handwheel has whenever it reverses.

## Running it

The page is written in Stet, whose pages are experimental, and it has no server of its own.

    stet run        # serves it, and prints its address (needs Node 22.15 or later)
    stet prove      # proves the claims
    stet test       # runs the tests, some of them in Chromium
    stet release    # writes the site to site/dist

## Making a part

To move the table, drag a handwheel round, hold its buttons or use the arrow keys. You can also click the table to power-feed there. An instructor talks you through each step until you switch that off. **Watch it go wrong** plays a hasty student's attempt, and **Jobs** has three parts to make, and any drawings of your own.

This example makes the Practice plate, with one mistake. Add `?mill=97` to the page's address, and open it.

1. **Square the vise.** Press **Sweep**, which runs the dial gauge along the jaw. It finds "0.60 out in 100 mm". Press **Knock forward** six times to cure that.
2. **Find the left edge.** Press **Find the edges**, **Feed there** and **Lower the probe**. Press X's **+0.5** three times, and then its **+0.05** until the probe lights. The spindle is still one probe radius outside the block, so set the X dial to **−3**.
3. **Find the front edge.** Press **Raise the probe**, **Feed there** and **Lower the probe**. Creep up in Y in the same way, and set the Y dial to **−3**.
4. **Drill.** Press **Fit the drill**, and take no notice of the instructor from here on. Crank X up to 65.00 and Y up to 12.00, and drill hole B. Crank X straight down to 15.00, and drill hole A. Crank X up to 40.00 and Y up to 38.00, and drill hole C.
5. **Read the report.** Press **Inspect**. The part is scrap, because hole A is at X 15.300, and its main cause is Backlash. The report draws each miss as a chain of arrows, one for each cause, and gives a *lesson* on what to do next time.

You found the left edge going up, but came to hole A going down, so the table stopped short by this mill's 0.30 mm of play. Go on to 14.50 and come back up to 15.00, and the part is accepted.

## What is proved, and what is only tested

A rule that's proved holds for every input and any drawing. One that's only tested has been tried on examples.

**The machine and its judgment are proved.** That covers how the table moves, what the tools show, when a move is refused, whether a part passes, and how a miss is divided among its causes and rounded to inches. It also covers the instructor's main advice, a drawing's limits and its best result. Each subject below says exactly which of its rules are proved.

**Everything that the page draws or prints is only tested.** So are the controls, saving in the browser, starting a new part, the demonstrations and the rest of the instructor's advice. Nobody has listened to the sounds, but test/sound.py checks when they start. It needs Python, and `stet test --scripts` runs it.

The proofs cover the code in site/src/rules, and Delete's question. They're about calls that return, so they say nothing of numbers that overflow 64 bits, which are checked at run time.

## The rules

Lengths are in millimeters. A drawing is measured from one corner of the block, its *datum*, and the two edges that meet there are its *datum edges*.

### The table, the vise and the tools

A handwheel's turn is 5 mm, in 100 *divisions* of 0.05. Each new part gets a mill with its own faults, unless the address names one, so `?mill=42` gives a whole class the same mill.

These rules are proved:

- A mill has 0.25 to 0.45 of play in each screw, and its vise starts 0.6 to 0.8 out in 100.
- The table is always on a whole division. Only cranking an axis moves it, and never against the wheel or further than it. A crank that isn't refused turns the wheel by all that was asked.
- After a reversal, the table stands still for exactly the play, and then follows the wheel division for division. That holds however a turn is cut into steps.
- Only a tap moves the vise. A knock is a firm tap.
- The gauge reads where the jaw really is. If a sweep since the last tap or move in Y shows the vise as square, it's out by no more than 0.035 in 100.
- A lowered probe lights exactly when it's within its radius of the block, and is pressed in by the difference.

It's only tested that a sweep keeps its widest ends, that a square vise does show as square, and that each mark on the gauge is worth the 0.01 that its face says. How far each tap swings the vise is only tested too.

### Refused moves

It's proved that a move is refused exactly when it would break one of the rules below, and that the reason that's given is true. A crank stops one division short of whatever is in its way, and any other refused move changes nothing.

- From the middle of the fixed jaw, the spindle can go 80 to each side, 75 forward and 30 back.
- No tool is ever crushed, whether by cranking, tapping or lowering. A lowered gauge stays within 50 of the middle, and presses in 5 at most. A lowered probe gives 1.
- A tap needs the gauge fitted, and can't swing the vise past 1.2 in 100.
- The drill goes down only to drill. It has to be fitted, and needs both dials set and a hole still to do.
- A hole's center has to be on the block, and it can't cut into another hole. One that breaks out of the block is drilled and scrapped.

### The dials

A *touch* is where the probe meets a datum edge. No other edge counts. These rules are proved:

- Only setting a dial changes its zero. It reads what it was set to, and then follows its wheel.
- A dial is set *at a touch* if its axis is within 1 mm of the touch, and the lowered probe has at some time stood beside that edge, within 1 mm of lighting. So you can raise the probe or change tools before you set it.
- Such a dial *counts from* that touch, even if it's later set again more than 1 mm away. Any other dial counts from where it was set.

It's only tested that a dial can be set to 0, or to one probe radius either side of it.

### Judging a part

You may inspect a part at any time, and carry on. These rules are proved:

- A hole goes where the spindle really is, and no later move changes it. Its place depends only on the table and the vise at that moment, and not on the dials.
- A hole counts as the undrilled hole of the drawing that's nearest to where it really is. A tie goes to the earlier letter.
- The report lists every hole once, by letter, measured from the block's true datum edges.
- A hole is good exactly when it's within the job's tolerance of the drawing's own figures, and a part is scrap exactly when a hole isn't good.
- A part is accepted exactly when there's a hole within tolerance of every place on the drawing, whatever the dials read and in whatever order it was drilled.

It's only tested that the drill's button and the drawing's "nearest" mark name the hole that yours will count as. The three jobs' figures are only tested too, and so is the formula for a crooked vise, which matches a true rotation to a micron.

### The causes of a miss

The report knows five mistakes, since a student can make more than the usual three. A *share* is the part of a hole's miss that's put down to one cause. Each is worked out by itself, and none is a remainder. A hole's *number* is the division nearest to the drawing's figure, such as 12.30 for 12.32.

These rules are proved, for the hole that yours counts as and for the guess below. Showing the shares, and the lessons' numbers and directions, are only tested.

**The shares add up exactly to the measured miss,** in X and in Y. Each is measured from where its dial counted from when the hole was drilled, and they're listed in this order:

- **Crooked vise** is how far the spindle has gone along the block, less how far the table has. It's zero if the vise was perfectly square at both the touch and the drilling. With no tap in between, it's the vise's slope times the distance from the touch along the other axis, to within 0.013.
- **Probe radius** is the error in a touch's setting, if that leaves the radius out, reverses it or doubles it. It's zero if you allowed for the radius, or never probed that edge. With the dial on its number, a forgotten radius leaves a hole one radius too near its datum edge, and a reversed one two.
- **Backlash** is the table's travel, less the wheel's. It's zero if the play was taken up as it was at the touch. Unless the wheel was eased back inside the play, a hole that's reached the same way as the touch loses nothing, and one that's reached the other way is short by the whole play.
- **Zero off the edge** is any other error in the touch or the setting.
- **Wrong number** is how far the dial was from its number.
- **Between divisions** is the number, less the drawing's figure. It's listed exactly when the drawing has such a figure. It's nobody's mistake, so it's never a main cause, and has no lesson.

**The report guesses whether you allowed for a dial's setting,** on each axis by itself. Setting 0 at the touch is no mistake if you then move over and zero again, or add the radius to every number. So a dial that counts from a touch has a second number for each hole, which allows for how it was set. If it was strictly nearer to that one when the drill went in, the setting gets no share, and Wrong number is measured from there. An error in the touch itself stays under Zero off the edge.

**Every misplaced hole has a main cause,** which pushed it in the direction of its miss. So a cause with no share is never blamed.

1. A share that's under one division in both X and Y is listed and drawn, but passed over, since nobody can crank finer than that. If none of the others pushes the hole some way along its miss, all five mistakes are considered.
2. If curing one of them alone would bring the hole within tolerance, it's the one whose cure brings the hole nearest.
3. Otherwise it's the one that pushes the hole furthest in the direction of its miss.
4. A tie goes to the cause that's listed first.

**A cause's lesson** names exactly the misplaced holes that have it as their main cause, or that its share would have spoiled alone.

### The report in inches

**Inches** is a switch on every report, including a demonstration's, and it's off at first. With it on, the two tables, the place where the traced hole was wanted and the tolerance are in inches, at 25.4 mm to the inch, with four decimals. The lessons and everything outside the report stay in millimeters.

These rules are proved:

- Every figure is less than 0.0001 in from the length that it stands for, and a place is always the nearest figure. So Real X less the wanted X can differ from the measured miss in its last digit.
- The shares add up to the measured miss as they're printed, in X and in Y.
- The figure under Miss is more than the tolerance's exactly when the hole is out of place, and is never less than the miss in X or in Y.

These are only tested:

- A figure is the nearest one unless those rules need another. If the shares' nearest figures don't add up, those that were rounded furthest the wrong way are rounded the other way, and a tie goes to the first listed. A share of zero is always 0.0000.
- The tolerance is rounded down, and a miss that's very near it is rounded toward its own side, as is the miss in X and in Y. So with 0.15 mm allowed, which is 0.0059 in, a miss of 0.151 mm is 0.0060. Miss is converted from its figure in millimeters, which is rounded up to a micron.
- The switch changes no verdict, main cause, lesson or best result, and it keeps the traced hole and the exaggeration.
- The figures fit a phone that's 320 pixels wide.

### The instructor

These rules are proved:

- They say "Square the vise first." exactly when the probe or the drill is fitted, a hole is still to do, and the vise is really out by more than 0.035 in 100, whether or not you've swept. So while a hole is still to do, they never tell you to drill or to set a dial in such a vise. They never send back a vise that they call square. It's only advice, and no move is refused because of it.
- They tell you to set a dial only at a *clean* touch. That's at the first glow, on the side of the edge, with the play taken up and the radius allowed for.
- If both dials count from clean touches, a hole that they tell you to drill is within 0.15 of its figures.
- They take the holes in order, unless you come up to another that's still to do. That's when the dials are within 3 of its numbers, and each can go straight on to its number the way that it has to end, with room to take up the play. If you then go past a number, they return to the next hole in order.
- They can't send you back and forth for ever. Once they tell you to crank to a hole, wherever the table is, each crank that does as they say leaves less to do. That holds for cranks of any length that don't pass a number to stop at, with the advice read after each.
- They never call for a hole that the mill would refuse, however the dials were set. They say "Hole A can't be drilled here." only when the dials are on its numbers, and they give a true reason.

These are only tested:

- Whenever they've led you to a hole that can't be drilled, they say what each dial should read at its touch.
- They work only in the drawing's numbers. So if a dial's 0 is more than a radius from its edge, they say so, and guide you to no more holes.
- A student who hasn't yet set a dial, and from then on does all that they say, makes an accepted part, even to the finer tolerances of the Gearbox cover and the Bolt circle. On the way, every hole can be drilled, a dial can land exactly on its number, and the end of the table's travel stops no crank.

That last rule is tried on generated mills and drawings, from each step, with stray moves on the way. It's tried going 0.5 to 10 past each number, and with any buttons, reading the advice after each press.

### The demonstrations

These rules are only tested. Both demonstrations reach the report. The hasty student takes no notice of "Square the vise first.", tries each hole once, in order, and skips any that the mill refuses. If that's all of them, the report says "The hasty student missed the block.", and blames the forgotten radius.

### Your own drawings

**New drawing**, in Jobs, takes a drawing with a datum at any corner. These rules are proved:

- Whether it's entered, loaded or opened from a link, a drawing has a title of 1 to 40 Unicode code points, a whole width of 20 to 100, a whole depth of 20 to 60, a probe radius of 2, 2.5, 3 or 5, and a tolerance of 0.15 to 1. It has one to twelve holes, each at least 4 inside every edge and at least 7 from any other. Its figures have two decimals at most.
- The form refuses a drawing exactly when it has a problem to show.
- Jobs never lists the same drawing twice, and Delete acts only after a yes.
- The text that goes in a link reads back as the same drawing.

These are only tested:

- Every drawing within those limits is taken, unless its title is all spaces. One that's refused isn't saved, rounded or corrected, and the form says what's wrong.
- Holes are typed one to a line, as "X, Y". A figure may have a plus sign, or no digit before its point. 12.320 is refused for its three decimals, and a width of 60.0 is whole.
- A title is kept as it's typed, with any spaces. A figure that's between divisions is shown as it was typed.
- Your drawings have their letters inside the holes, since there may be no room beside them.
- They follow the three jobs in the list, and are never the same as one of those, even with its title and figures.
- An edit keeps a drawing's place. If it makes the drawing the same as another, only that other stays, with its own result. Neither an edit nor Delete touches the part in the vise.
- **Share** shows a link that holds the whole drawing, and the address's mill number if it has one. Opening or reloading it starts the drawing, and adds it to Jobs. Once you edit or delete that drawing, it's taken out of the address, so that a reload doesn't bring it back.
- If a link's drawing is cut short or breaks a rule, the page says so, starts the Practice plate, and saves nothing.

### Best results, and what's saved

A *best result* is the worst miss on the best accepted part, and each job and drawing has its own. These rules are proved:

- The smaller miss wins, and a saved miss that no accepted part could have is ignored. Applying that to what's saved is only tested.
- An edit that makes a drawing into a new one clears its result, and so does Delete.
- Adding, editing, deleting or passing one drawing leaves the others' results alone. A pass counts only while its drawing is listed.

These are only tested:

- The browser keeps your settings, including Inches, your drawings and your best results. Only an accepted part earns a result.
- A damaged drawing is left out, and dropped at the next save, and the rest still open.
- A part isn't saved, and a reload starts a new one. So once you've tapped the vise or set a dial, the browser asks first, unless you're looking at the finished part's report.
- While the drawing form differs from how it opened, Escape asks "Throw away what you typed?", and the browser asks before a reload or leaving. Escape on the question means no. Save and Cancel don't ask.

## Limits

- **A dial that's set against the advice is left for the report to find.** The instructor tells you the right setting, but lets you set 0, or set it after "Too far", and find out.
- **The report can't know what you meant, so a cause or a lesson can mislead** in these four cases:
  - Where holes are close, one can count as its neighbor. A forgotten radius is then listed as Wrong number, even for the hasty student.
  - After a second zero, a forgotten radius may show as Wrong number, with a number in its lesson that you had no reason to dial.
  - If you work from a far edge, a perfect hole lists Zero off the edge and Wrong number that cancel, and both earn lessons if anything else spoils it. A radius that's forgotten there is listed as Zero off the edge.
  - If you allow for the play by dialing another number, that shows as Backlash and Wrong number that cancel, and they too can earn lessons.
- **A damaged setting resets the others,** and the three jobs' best results.

## The code

It's all in site/src.

- **rules/** has the machine, in whole microns, with no vars or views. Start with slide.stet, mill.stet and inspection.stet. method.stet is the instructor's method, and student.stet has the demonstrations' students. job.stet has a drawing's limits, and draft.stet, shelf.stet and link.stet read, keep and send one.
- **Five files in rules/ are only for proofs,** and say things a second time on purpose. good_part.stet, shares.stet and blame.stet say what the report has to find. makeable.stet and headway.stet are about a drawing's limits and the instructor's advice.
- **shop.stet, demo.stet, logbook.stet and address.stet** hold the state: the mill in use, the demonstrations, what's saved and what the address asks for.
- **views/** has the pictures and controls, each beside its style sheet. A report's measurements all come from printed_lengths.stet, which chooses between inches and millimeters.
- **The page's tests** are at the top, in a file for each subject, and their helpers are in classroom.tests. app.tests runs the example above. A rule's tests are beside its file.

The page uses Stet's look, icons, data tables, dialogs and shortcuts. These parts were left out:

- **Tabs** take the arrow keys, which here crank the table. The four steps are plain buttons.
- **Toasts** go away on a timer, and a held key would raise one after another. A refusal is one line over the table, until the next move. The warning about a bad link stays until it's dismissed.
- **dialog.confirm** asks Delete's question, but not the form's. It leaves Escape to the browser, which closes every open dialog after a few quick presses. So the form draws its question in an AlertDialog, and takes the key itself.
- **Zoomable** also takes the arrow keys and the pointer. The close-ups follow the spindle by themselves.
