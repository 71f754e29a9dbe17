# Milling Machine Setup

Square a vise, find a block's edges and set the zero on a simulated mill, then see where your holes really land. It's a web page with no server, written in Stet. Stet's pages are experimental.

    stet run        # serves it, and prints its address (needs Node 22.15 or later)
    stet prove      # proves the claims
    stet test       # runs the tests, some of them in Chromium
    stet release    # writes the site to site/dist

## Using it

1. **Square the vise.** Sweep the dial gauge along the jaw, and tap until the needle stands still.
2. **Find the edges.** Creep up with the probe until it lights, and set each dial, allowing for the probe's radius.
3. **Drill.** Crank to each hole on the drawing, and mind the play whenever you reverse.
4. **Inspect.** The report measures each hole, and draws its miss as a chain of arrows, one for each cause.

Drag a handwheel round, hold its buttons, or use the arrow keys. Click the table to power-feed there. An instructor talks you through it until you switch that off. **Watch it go wrong** plays a hasty student's attempt, and **Jobs** has three parts to make, and any drawings of your own.

Each new part gets a mill with its own skew and play. Add `?mill=42` to the address to give a whole class the same one. The browser keeps your settings, your drawings and your best result for each job. A part isn't saved, and a reload starts a new one. So once you've tapped the vise or set a dial, the browser asks first, unless you're looking at the finished part's report.

## Your own drawings

**New drawing**, in Jobs, takes a drawing in millimeters. It has a title of 1 to 40 characters that aren't all spaces, a whole width of 20 to 100, a whole depth of 20 to 60, a datum at any corner, a probe radius of 2, 2.5, 3 or 5, and a tolerance of 0.15 to 1. It has one to twelve holes, one to a line as "X, Y". Each is at least 4 inside every edge, and at least 7 from any other. Figures have two decimals at most. A drawing that breaks a rule isn't saved, rounded or corrected, and the form says what's wrong.

- **A figure between divisions,** such as 12.32, is shown and judged as it was typed. The number to dial is the nearest division, 12.30. The difference is a sixth cause, Between divisions, which is listed last, and only for drawings that have such a figure. It's never a main cause, and has no lesson.
- **While the form differs from how it opened,** Escape asks "Throw away what you typed?", and the browser asks before a reload or leaving. Escape on the question means no. Save and Cancel don't ask.
- **The hasty student** tries each hole once, in order, and skips any that the mill refuses. If that's all of them, the report says "The hasty student missed the block.", and blames the forgotten radius.
- **Saved drawings** follow the three jobs, and the same one is never listed twice. An edit that changes anything clears the best result, and so does Delete. Neither touches the part in the vise. A damaged drawing is left out, and the rest still open.
- **Share** shows a link that holds the whole drawing, and the address's mill number if it has one. Opening it starts the drawing, and adds it to Jobs. If its drawing is cut short or breaks a rule, the page says so, starts the Practice plate, and saves nothing.

## The report in inches

**Inches** is a switch on the report, and on a demonstration's too. It's off at first, and the browser keeps it with your other settings. With it on, the two tables, the place where the traced hole was wanted and the tolerance are in inches, at 25.4 mm to the inch, with four decimals. The lessons and everything outside the report stay in millimeters. The switch changes no verdict, main cause, lesson or best result, and keeps the traced hole and the exaggeration.

Every figure is less than 0.0001 in from the length that it stands for. It's the nearest one, except as these two rules need:

- **The causes add up to the measured miss as they're printed.** If their nearest figures don't, those that were rounded furthest the wrong way are rounded the other way, and a tie goes to the first listed. A share of zero is always 0.0000.
- **A miss prints as more than the tolerance exactly when its hole is out of place.** So the tolerance is rounded down, and a miss that's very near it is rounded toward its own side. With 0.15 mm allowed, which is 0.0059 in, a miss of 0.151 mm is 0.0060. With 0.20 mm allowed, both that and a miss of 0.200 mm are 0.0078. The measured miss in X and in Y is rounded in the same way. Miss is converted from its figure in millimeters, which is rounded up to a micron.

Places are always the nearest figure, so Real X less the wanted X can differ from the measured miss in its last digit.

## The rules it keeps

A *touch* is where the probe met a datum edge, and a dial that's set there *counts from* it. A *clean* touch is at the first glow, on the side of the edge, with the play taken up and the radius allowed for. A *share* is the part of a hole's miss that's put down to one cause. The next section has the details.

| Rule | Proved | Only tested |
|-|-|-|
| Any drawing that's accepted keeps the limits. | No drawing of your own breaks the limits above, since they're checked whenever one is entered, loaded or opened from a link. The form refuses one exactly when it has a problem to show. | That a title of only spaces is refused. Reading what's typed, that every drawing within the limits is taken, and the wording of the problems. |
| Following the instructor makes any drawing. | They tell you to set a dial only at a clean touch. If both dials count from clean touches, a hole that they tell you to drill is within 0.15 mm of its figures. | The finer tolerances of the Gearbox cover and the Bolt circle. That they find every hole drillable, and that both demonstrations reach the report. That the instructor gets to the end, which is tried on generated drawings and mills, going 0.5 to 10 past each number, and with any buttons, reading the advice after each press. |
| The advice always leads to a hole. | Once they tell you to crank to a hole, wherever the table is, each crank that does as they say leaves less to do, so they can't send you back and forth for ever. That holds for cranks of any length that don't pass a number to stop at, with the advice read after each. If you come up to a hole, it's the one that they choose. | That the end of the table's travel never stops such a crank, and that a dial can land exactly on its number. The advice on the vise and the edges. |
| The instructor never calls for a hole that the mill would refuse. | That holds however the dials were set. They say that a hole can't be drilled only when the dials are on its numbers, and the reason that they give is true. | Their words, and the two settings that they give. |
| A link opens exactly the drawing that was shared. | The text that goes in a link reads back as the same drawing. | Putting that text in the address and taking it out, and that a link that's cut short is refused. |
| A best result belongs to one drawing. | The list never has the same drawing twice. Adding, editing, deleting or passing one leaves the others' results alone. A drawing that's edited into a new one has no result. Delete acts only after a yes. | Saving the list and reading it back, damaged or not. That the part in the vise is left alone. |
| The table moves in whole dial divisions. | The table is always on a multiple of 0.05 mm. Only cranking an axis moves it, and never against the wheel or further than it. A crank that isn't refused turns the wheel by all that was asked. | Turning drags, clicks and keys into divisions, and the power feed. |
| After a reversal, it stays still until all the play is taken up. | The table stands still for exactly the play, and then follows the wheel division for division. That holds however a turn is cut into steps. | The cutaway that shows the play. |
| Only a tap moves the vise, and only setting a dial changes its zero. | Both, for every move. A dial reads what it was set to, and then follows its wheel. It counts from a touch only if the lowered probe has been to that edge. If it's then set again, more than 1 mm from where the probe would touch, it still counts from that touch. | How far each tap swings the vise, and the three numbers that a dial can be set to. |
| A move is refused only for a true reason. | A crank is refused exactly when something is in its way, and stops one division short of it. Any other move is refused exactly when one of the reasons below holds, and then changes nothing. The reason that's given is true. No tool is ever crushed, and no hole is centered off the block or cuts into another. | The wording of the commoner refusals. |
| The gauge and the probe tell the truth. | The gauge reads where the jaw really is. A lowered probe lights exactly when it's within its radius of the block, and is pressed in by the difference. A vise that a current sweep shows as square is out by no more than 0.035 mm in 100. | That a sweep keeps its widest ends, that a square vise does show as square, and that each mark on the gauge is worth the 0.01 mm that its face says. |
| Holes are judged from the block's true edges. | A hole goes where the spindle really is, and no later move changes it. The report lists every hole once, by letter, measured from the two edges at the drawing's corner. That place depends only on the table and the vise at that moment, and not on the dials. Each hole counts as the nearest one that was still undrilled, and is good exactly when it's within the job's tolerance of the drawing's own figures. A part is scrap exactly when a hole is bad. It's accepted exactly when there's a hole within tolerance of every place on the drawing, whatever the dials read and in whatever order it was drilled. | That the formula for a skewed vise is a true rotation, which is compared with sines and cosines to a micron. The three jobs' own figures. That only an accepted part is saved as your best. |
| The listed causes add up to the measured miss. | They add up exactly, in X and in Y. Each share has the size that's given below, from the dials as they were when the hole was drilled. Crooked vise is zero if the vise was perfectly square at both the touch and the drilling. Probe radius is zero if you allowed for it, or never probed that edge. Backlash is zero if the play was taken up as it was at the touch. Wrong number is zero if the dial showed the hole's number. Between divisions is listed exactly when the drawing has such a figure. | The causes' printed names, and the table and the arrows that show the shares. |
| A cause whose share of a miss is zero is never blamed for that hole. | Every misplaced hole has a main cause, which is chosen by the rule below, and which pushed it in the direction of its miss. A share that's under one division on both axes is chosen only if all that pushed that way are so small. A lesson names exactly the misplaced holes that have it as their main cause, or that its share would have spoiled alone. Between divisions is never a main cause, and has no lesson. | Printing them. The numbers and directions that the lessons give. |
| No figure in inches is as much as 0.0001 from its length. | That holds for every place, miss, share and tolerance, and places are the nearest figure. The causes' figures add up exactly to the measured miss, in X and in Y. The figure under Miss is more than the tolerance's exactly when the hole is out of place, and is never less than the miss in X or in Y. | Printing them, with four decimals and a sign. Which way a miss or a share is rounded, where either way would do. That they fit a phone 320 pixels wide. |
| The switch never changes a verdict, a main cause, a lesson or a best result. | Nothing. | All four, with the switch on and off. The code that judges a part and records it doesn't read the switch. That the switch is remembered, and that what was saved before it still opens. |
| The instructor sends a crooked vise back. | They do so exactly when the probe or the drill is fitted, a hole is still to do, and the vise is really out by more than 0.035 mm in 100. So while a hole is still to do, they never tell you to drill or to set a dial in such a vise. They never send back a vise that they call square. | Their words and their button, and that the hasty student takes no notice. That a student who hasn't yet set a dial, and from then on does all that they say, makes an accepted part. That's tried on generated mills, for each job, from each step, and with stray cranks, taps and changes of tool on the way. |

The three classic mistakes are proved to cost this much, on each axis:

- **A crooked vise** costs its skew times the distance from the touch along the other axis, to within 0.013 mm, if it wasn't tapped in between.
- **A forgotten radius** leaves a hole one probe radius too near its datum edge, if the dial showed the number to dial. A reversed one costs two.
- **A reversal** leaves a hole short by the screw's whole play, if the table came to it the other way from the touch. It costs nothing if the table came the same way. Both suppose that the wheel wasn't then eased back inside the play.

What's proved about causes is for the hole that yours counts as, which is the nearest undrilled one, and for the report's guess at whether you allowed for a dial's setting.

The proofs hold for any drawing. Apart from Delete's question, they cover only the code in site/src/rules. They cover every move at the mill, but starting a new part and lending the mill to a demonstration are only tested. The proofs cover calls that return, so they say nothing about numbers that overflow 64 bits, which are checked at run time. Everything that the page draws or prints is only tested. So is the rest of the instructor's advice. Nobody has listened to the sounds, but test/sound.py checks when they start. It needs Python, and `stet test --scripts` runs it.

## Limits

- **A dial that's set against the advice is left for the report to find.** The instructor tells you the right setting, but lets you set 0, or set it after "Too far", and find out.
- **The report can't know what you meant, so a cause or a lesson can mislead** in these four cases:
  - *Close holes.* A hole can count as its neighbor, and a forgotten radius is then listed as Wrong number, even for the hasty student.
  - *A second zero.* A forgotten radius may show as Wrong number, with a number in its lesson that you had no reason to dial.
  - *A far edge.* A perfect hole lists Zero off the edge and Wrong number that cancel, and both earn lessons if anything else spoils it. A radius that's forgotten there is listed as Zero off the edge.
  - *Allowing for the play by number.* That shows as Backlash and Wrong number that cancel, and they too can earn lessons.
- **A damaged setting resets the others,** and the three jobs' best results.

## Where the brief was silent

- **There are five mistakes, and not three.** A student can also set a zero off the edge, or crank to the wrong number, and blaming those on the other three would be false. Each is worked out by itself, and none is a remainder.
- **The shares** count from a dial's touch, or from where it was set if it has none. Crooked vise is how far the spindle has gone along the block, less how far the table has. Backlash is the table's travel, less the wheel's. Probe radius is the error in a touch's setting, if that leaves the radius out, reverses it or doubles it. Zero off the edge is any other error in the touch or the setting. Wrong number is how far the dial was from its number. Between divisions is the number to dial, less the drawing's figure.
- **The main cause.** A share is *small* if it's less than 0.050 mm either way in X, and also in Y, since nobody can crank finer than one division. Small shares are listed and drawn, but the main cause is chosen among the others. If none of those pushes the hole some way along its miss, it's chosen among all five mistakes. If curing one of them alone would bring the hole within tolerance, it's the one whose cure brings the hole nearest. Otherwise it's the one that pushes the hole furthest in the direction of its miss. A tie goes to the cause that's listed first.
- A turn is 5 mm, in 100 divisions. A mill has 0.25 to 0.45 mm of play in each screw, and its vise starts 0.6 to 0.8 mm out in 100.
- A crank stops one division short of whatever is in its way. From the middle of the fixed jaw, the spindle can go 80 mm to each side, 75 forward and 30 back. A lowered gauge stays within 50 mm of the middle, and presses in 5 mm at most. A lowered probe gives 1 mm.
- A dial can be set to 0, or to one probe radius either side of it. Zeroing at the touch is no mistake if you then move over and zero again, or add the radius to every number.
- A dial is set *at a datum edge* if its axis is within 1 mm of the touch, and the lowered probe has at some time stood beside that edge, within 1 mm of lighting. So you can raise the probe or change tools before you set the dial. Only the drawing's two datum edges count as touches.
- **Whether you allowed for a setting is a guess at what you meant,** made on each axis by itself. A dial that was set at a datum edge, and perhaps set again elsewhere since, has two numbers for a hole: the division nearest to the drawing's figure, and the one that allows for how the dial was set. If it was strictly nearer to the second when the drill went in, you allowed for the setting. The setting then gets no share, and Wrong number is measured from that second number. An error in the touch itself stays under Zero off the edge. Otherwise, and for a dial that was never set at a datum edge, Wrong number is measured from the first number, and the setting goes under Probe radius or Zero off the edge.
- A drilled hole counts as the undrilled hole of the drawing that's nearest to where it really is on the block. A tie goes to the earlier letter. The drill's button and the drawing's "nearest" mark name that same hole.
- A tap needs the gauge fitted, and can't crush it or swing the vise past 1.2 mm in 100. The gauge and the probe can't be lowered where they couldn't be cranked to, and the drill goes down only to drill.
- The drill has to be fitted, and needs both dials set and a hole still to do. Its center has to be on the block, and it won't cut into another hole. A hole that breaks out of the block is drilled and scrapped, as on a real mill.
- You may inspect a part at any time, and carry on. It's accepted only when every hole is drilled and good.
- "Square the vise first." comes before any advice on edges or holes, and goes by how the vise really is, whether or not you've swept. It's only advice, and no move is refused because of it.
- The instructor works only in the drawing's numbers, so if a dial's 0 is more than a radius from its edge, they say so and guide you to no more holes.
- If the dials are on a hole's numbers and the mill would refuse it, the instructor says "Hole A can't be drilled here.", with the mill's reason and what each dial should read at its touch.
- The instructor takes the holes in order, unless you come up to another that's still to do. That's when the dials are within 3 mm of its numbers, and each can go straight on to its number the way that it has to end, with room to take up the play. If you then go past a number, they return to the next hole in order.
- A title is kept as it's typed, with any spaces, and its characters are counted as Unicode code points. A figure may have a plus sign, or no digit before its point. 12.320 is refused for its three decimals, and a width of 60.0 is whole.
- An edit keeps a drawing's place in Jobs. If it makes the drawing the same as another, only that other stays, with its own result. A drawing is never the same as one of the three jobs, even with its title and figures. A pass counts only while its drawing is listed.
- Reloading a link opens its drawing again. Once you edit or delete that drawing, it's taken out of the address, so that a reload doesn't bring it back. A damaged saved drawing is dropped at the next save.
- Your own drawings have their letters inside the holes, since there may be no room beside them.

## The code

| In site/src | What it has |
|-|-|
| rules/ | The machine, in whole microns, with no vars or views. Start with slide.stet, mill.stet and inspection.stet. method.stet is the instructor's method, and inches.stet rounds a finding to inches. job.stet has a drawing's limits, and draft.stet, shelf.stet and link.stet read, keep and send one. good_part.stet, shares.stet and blame.stet are only for proofs, and say what the report has to find. So are makeable.stet, which is about a drawing's limits and the instructor's holes, and headway.stet, which shows that their advice leads to one. |
| shop.stet, demo.stet, logbook.stet, address.stet | The state: the mill in use, the demonstrations, what's saved, and what the address asks for |
| views/ | The pictures and controls, each beside its style sheet |

It uses Stet's look, icons, data tables, dialogs and shortcuts. These parts were left out:

- **Tabs** take the arrow keys, which here crank the table. The four steps are plain buttons.
- **Toasts** go away on a timer, and a held key would raise one after another. A refusal is one line over the table, until the next move. The warning about a bad link stays until it's dismissed.
- **dialog.confirm** asks Delete's question, but not the form's. It leaves Escape to the browser, which closes every open dialog after a few quick presses. So the form draws its question in an AlertDialog, and takes the key itself.
- **Zoomable** also takes the arrow keys and the pointer. The close-ups follow the spindle by themselves.
