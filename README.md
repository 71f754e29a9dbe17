# Milling Machine Setup

Square a vise, find a block's edges and set the zero on a simulated mill, then see where your holes really land. It's a web page with no server, written in Stet. Stet's pages are experimental.

    stet run        # serves it, and prints its address (needs Node 22.15 or later)
    stet prove      # proves the claims
    stet test       # runs the tests, some of them in Chromium
    stet release    # writes the site to site/dist

## Using it

1. **Square the vise.** Sweep the dial gauge along the jaw, and tap until the needle stands still.
2. **Find the edges.** Creep up with the probe until it lights, and set each dial, allowing for the probe's radius.
3. **Drill.** Crank to each hole on the drawing, and mind the play whenever you reverse.
4. **Inspect.** The report measures each hole, and draws its miss as a chain of arrows, one for each cause.

Drag a handwheel round, hold its buttons, or use the arrow keys. Click the table to power-feed there. An instructor talks you through it until you switch that off. **Watch it go wrong** plays a hasty student's attempt, and **Jobs** has three parts to make.

Each new part gets a mill with its own skew and play. Add `?mill=42` to the address to give a whole class the same one. The browser keeps your settings and your best result for each job. A reload starts a new part.

## The rules it keeps

| Rule | Proved | Only tested |
|-|-|-|
| The table moves in whole dial divisions. | The table is always on a multiple of 0.05 mm. Only cranking an axis moves it, and never against the wheel or further than it. A crank that isn't refused turns the wheel by all that was asked. | When a crank is refused: at the end of the travel or the jaw, or with a tool hard against the work. Turning drags, clicks and keys into divisions. |
| After a reversal, it stays still until all the play is taken up. | The table stands still for exactly the play, and then follows the wheel division for division. That holds however a turn is cut into steps. | The cutaway that shows the play. |
| Holes are judged from the block's true edges. | A hole goes where the spindle really is, and no later move changes it. Its measured place depends only on the table and the vise at that moment, and not on the dials. It's good exactly when it's within the job's tolerance. The report lists every hole, and says scrap exactly when one is bad. Each hole counts as the nearest one that was still undrilled. A part with a hole within tolerance of every place on the drawing is accepted, whatever the dials read and in whatever order it was drilled. | The geometry that turns a point on the table into a point on the block, which is compared with sines and cosines to a micron. |
| The listed causes add up to the measured miss. | They add up exactly, in X and in Y. A square vise, a radius that's allowed for, play that's taken up the same way and the right number on the dial each give a share of zero. So does a setting that was allowed for, by the rule below, which leaves just the touch's error and the slip from the second number. | The size of the other shares when there is a mistake, and the label and axis that any share is listed under. Keeping track of a dial's touch when it's set again. |
| A cause whose share of a miss is zero is never blamed for that hole. | Every misplaced hole has a main cause, whose share isn't zero. A lesson names only misplaced holes in which its cause has a share. | Of the causes that have a share, which is the main one and which get a lesson. |

The proofs cover calls that return, so they say nothing about numbers that overflow 64 bits. Everything that the page draws or prints is only tested. So is the instructor: on generated mills, following the advice makes an accepted part of each job. Nobody has listened to the sounds.

## Where the brief was silent

- **There are five causes, and not three.** A student can also set a zero off the edge, or crank to the wrong number, and blaming those on the other three would be false. Each is worked out by itself, and none is a remainder.
- **The main cause.** If curing one cause alone would bring a hole within tolerance, it's the one whose cure brings the hole nearest. Otherwise it's the one that pushes the hole furthest in the direction of its miss. A tie goes to the cause that's listed first.
- A turn is 5 mm, in 100 divisions. A mill has 0.25 to 0.45 mm of play in each screw, and its vise starts 0.6 to 0.8 mm out in 100.
- A crank stops one division short of whatever is in its way. From the middle of the fixed jaw, the spindle can go 80 mm to each side, 75 forward and 30 back. A lowered gauge stays within 50 mm of the middle, and presses in 5 mm at most. A lowered probe gives 1 mm.
- A dial can be set to 0, or to one probe radius either side of it. Zeroing at the touch is no mistake if you then move over and zero again, or add the radius to every number.
- **Whether you allowed for a setting is a guess at what you meant,** made on each axis by itself. A dial that was set at a datum edge (within 1 mm of the touch), and perhaps set again elsewhere since, has two numbers for a hole: the drawing's own, and the one that allows for how the dial was set. If it was strictly nearer to the second when the drill went in, you allowed for the setting. The setting then gets no share, and Wrong number is measured from that second number. An error in the touch itself stays under Zero off the edge. Otherwise, and for a dial that was never set at a datum edge, Wrong number is measured from the drawing's number, and the setting goes under Probe radius or Zero off the edge.
- A drilled hole counts as the undrilled hole of the drawing that's nearest to where it really is on the block. A tie goes to the earlier letter. The drill's button and the drawing's "nearest" mark name that same hole.
- The drill needs both dials set, and won't cut off the block or into another hole.
- You may inspect a part at any time, and carry on. It's accepted only when every hole is drilled and good.
- The instructor tells you the right setting for a dial, but lets you set 0 and find out.

## The code

| In site/src | What it has |
|-|-|
| rules/ | The machine, in whole microns, with no vars or views. Start with slide.stet, mill.stet and inspection.stet. method.stet is the instructor's method. |
| shop.stet, demo.stet, logbook.stet | The state: the mill in use, the demonstrations, and what's saved |
| views/ | The pictures and controls, each beside its style sheet |

It uses Stet's look, icons, data tables, dialogs and shortcuts. These parts were left out:

- **Tabs** take the arrow keys, which here crank the table. The four steps are plain buttons.
- **Toasts** go away on a timer, and a held key would raise one after another. A refusal is one line over the table, until the next move.
- **Zoomable** also takes the arrow keys and the pointer. The close-ups follow the spindle by themselves.
