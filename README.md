# Shadow Behind the Ridge

This command shows a radio planner how much of a hilltop transmitter's signal reaches the valleys
behind several ridges. You give it the heights of the ground along a line, and it estimates the
diffraction loss by Deygout's method. It can draw the field strength over that ground, and it can
report whether the link to a receiver works, and on which masts.

## Drawing a picture
Build the program, and draw the 12 km of hills that come with it:

    stet build
    tmp/main examples/three_ridges.txt --spacing 50 --tx-height 30 --frequency 150 --out shadow.ppm

The first argument is the *profile*, which has one height in metres on each line, starting under
the transmitter. Here those samples are 50 m apart, and the antenna is 30 m above the ground and
transmits at 150 MHz.

shadow.ppm is a side view, with distance along the bottom and height above sea level up the left.
- The ground is green, and the transmitter is the blue mast at the left.
- The air's color is the field strength. It's pale yellow where the signal is strong, and darkens
  through orange and purple in a ridge's shadow.
- The legend at the right gives the field in dBµV/m, and the caption at the top gives the settings.
  `--power` changes the legend's numbers, and not the colors.
- With `--need`, air whose field is weaker than that is grey. With `--at`, an orange arrowhead under
  the ground marks each receiver.

## Reporting on a link
`--at` places a receiver, and prints a report. A picture is then drawn only if `--out` is given too.
This receiver is 4000 m out and 90 m above the ground, and needs 25 dBµV/m. The `-` reads the
profile from standard input.

    $ printf '%s\n' 40 90 110 120 30 | tmp/main - -s 1000 -t 20 -f 900 --at 4000:90 --need 25
    receiver at 4000 m, 90.00 m up
      edge at 1000 m: level 2, v 0.55, 10.67 dB
      edge at 2000 m: level 1, v 1.55, 17.03 dB
      edge at 3000 m: level 2, v 0.55, 10.67 dB
      diffraction 38.37 dB, path loss 141.94 dB, field 24.36 dBuV/m
      margin -0.64 dB, not served
      receiver masts: 56-82, 92-300 m
    transmitter masts: 0-12, 22-300 m

- Each `edge` is a sample that costs signal. The one at level 1 blocks the path most, and those at
  level 2 block the paths to and from it. The Fresnel parameter, `v`, says how much it blocks.
- The `diffraction` is the edges' total, and the `path loss` is that plus the free-space loss. The
  `field` is the free-space field plus the power, less the diffraction.
- The `margin` is the field less the need, and 0.00 or more is served.
- The `receiver masts` are the heights at which that receiver is served, with the transmitter as
  given. The `transmitter masts` are those that serve all the receivers together, each at its given
  height. A taller mast isn't always better, so every whole height from 0 to 300 m is tried.

The margin and the masts appear only with `--need`.

## Allowing for the earth's curve
Without `--k-factor` the earth is flat, and long links look better than they are. Planners use a K
of 1.33 for ordinary weather and 0.67 for bad. This link has 5.79 dB to spare on a flat earth:

    $ printf '%s\n' 100 110 100 | tmp/main - -s 25000 -t 30 -f 5800 --at 50000:30 --power 30 --need 65 -k 1.33
    receiver at 50000 m, 30.00 m up
      edge at 25000 m: level 1, v 0.94, 13.53 dB
      diffraction 13.53 dB, path loss 155.23 dB, field 57.26 dBuV/m
      margin -7.74 dB, not served
      receiver masts: 65-300 m
    transmitter masts: 65-300 m

K changes only the diffraction. In the picture, the shadows bend and the hills don't sink.

## Options, input and output
| Option | Meaning | Default |
|-|-|-|
| `-t`, `--tx-height` | The antenna's height above the ground, in metres | required |
| `-f`, `--frequency` | In MHz | required |
| `-s`, `--spacing` | Whole metres from one height to the next | 1 |
| `-d`, `--depth` | Levels of edges: 0 is free space, 1 the main edge alone, 2 up to three edges | 2 |
| `-k`, `--k-factor` | The earth's effective radius, from 0.1 to 100 times 6,371,000 m | a flat earth |
| `--top` | The height above sea level of the picture's top, in metres | fits the terrain |
| `--width`, `--height` | The picture's size in pixels | 1200 by 600 |
| `-o`, `--out` | The picture's file | standard output |
| `--at` | A receiver as DISTANCE:HEIGHT, in whole metres out and 0 to 10000 metres up. It may be repeated | none |
| `--power` | The EIRP, from -100 to 100 dBW | 0, which is 1 W |
| `--need` | The least usable field, from -200 to 200 dBµV/m | none |

In a profile, `#` comments are skipped, and so are blank lines before the first height or after the
last. A missing height would move the hills, so each of these is refused by its line number:
- A line that begins with `#` and a letter from A to Z in either case, such as a spreadsheet's
  `#N/A`. Put a space after the `#` of a comment that has a line to itself.
- A blank line between two heights.
- A height that rounds to -9999.00, which marks a gap in elevation data.

Those are the only three signs. Other error cells, such as `#Н/Д` or `####`, are skipped as comments,
and any other mark for a gap, such as -999 or -9999.9, is taken as a height.

`--out` replaces a regular file, or one behind a link, only if it's empty or begins with `P6`, as a
picture does. Any other, or one that can't be read, is refused and left as it was, and no report is
printed. That's checked before the picture is drawn, and again when it's ready to save.

The command exits with 2 if it refuses an option or the profile, and with 3 if it can't write the
picture or the report.

## The method
A path's *main edge* is the sample between its ends that has the largest Fresnel parameter. It costs
the knife-edge loss of ITU-R P.526. The paths on either side of it are its *side paths*, and they're
treated in the same way, down to the depth.

A side path's own main edge counts only if it's more than 2 cm above the straight line between that
side path's ends, measured straight up. That allows for heights being rounded to the centimetre, so
a sharp ridge on a flat earth is charged once, however finely its straight slopes are sampled.

With K, a sample, a receiver or a pixel's point that's x metres out counts as lower by
x² / (2 × K × 6,371,000) metres, to the nearest centimetre, when edges are worked out. A profile
whose last sample would be lowered by more than 10,000 m is refused.

The ground runs straight between samples, and is rounded up to the centimetre under a receiver. K is
rounded to 0.01, and so are each edge's loss and each other term of a report, before they're added.

## Limits of the method
- **Over a long smooth stretch, the loss can be far too low, as well as too high,** however it's
  sampled. Water has no rule of its own, and a smooth surface is no knife edge.
- **A long level stretch, such as a lake, needs samples along it.** Only samples are edges, so with
  one at each shore and none between, the earth's bulge is missed.
- **A rounded crest can count several times,** at 6 dB or more each. So depths over 2 overstate the
  loss on finely sampled hills. Beyond the horizon, the earth's bulge is such a crest. Over 50 km of
  water at 450 MHz, with masts of 30 and 10 m, a sample every 30 m and a K of 1.33, depths 1, 2 and
  3 give 8, 22 and 46 dB.
- **With K, a long straight slope bulges too,** so samples along it can count. With
  `-t 10 -f 150 --at 10000:0 -k 1.33`, a ridge that's 100 m high at 5 km loses 18.76 dB by its
  corners, and 24.88 dB with a sample every 100 m.
- **K can lower the loss,** since it can change which ridges count. Heights 0, 50, 70, 80, 70, 60
  with `-s 1000 -t 20 -f 900 --at 5000:10` lose 43.78 dB, and 33.29 dB with `-k 1.33`.
- **The loss steps up by 6 dB or more** as a second ridge rises past 2 cm above its side path.
  Heights 40, 0, 90, 0, 45.02, 0, 0 with `-s 1000 -t 20 -f 900 --at 6000:0` lose 23.37 dB, and
  29.42 dB if the 45.02 is 45.03.
- **Rounding can change which sample is a main edge,** and so the loss. A sample that's close to a
  side path's end may be its main edge without counting, and then nothing else on that path counts.
- **On a very long profile, a receiver just behind a crest can be moved onto it,** since it may stand
  a millionth of the length from its distance. Heights 0, 0, 90, 0 with
  `-s 1000 -t 20 -f 900 --at 2001:0` lose 8.47 dB, and nothing if 3,000 more zeros follow them.

## How long it takes
A picture usually takes a second or so. It takes far longer on a profile that's sampled every metre,
if the depth is near 100, the ground is a long and perfectly straight slope, or it's sea with K.

| Job, with a sample every metre | Time |
|-|-|
| A picture of 50 km of water, with K | 2 s |
| A picture of 1,000 km of sea, with K | 35 s |
| A picture of 50 km of straight slope, with the antenna at its foot | 37 s |
| Ten receivers on the longest profile, over hills | 0.5 s |
| The same on one straight slope | 6 s |
| Listing masts across 1,000 km of sea, with K, at depth 100 | a minute |

## What's proved and what's only tested
What's proved holds for every input, and what's tested holds for the cases that were tried. In short,
it's proved that the method's edges are the ones that are added up, that the picture and the report
agree, and that a destination is checked before it's written to. The sizes of the figures are only
tested, and so are the labels and the text.

`stet prove --thorough` checks the proofs, and `stet test --thorough --scripts` runs the tests.
`stet prove --list-claims` gives each claim in full.

### Edges and loss
With K, these are about the lowered points. It's proved that:
- A path's main edge is the sample strictly between its ends whose Fresnel parameter is largest, by
  an exact comparison. A tie goes to the one nearest the transmitter.
- A point's loss is the sum over just the edges that the method names, down to the depth, and none
  counts twice. An edge that blocks more never costs less, and no loss is negative.
- At a depth of 1 or more, a point loses at least what any one sample before it would cost, and at
  least 6 dB if that sample reaches the line of sight. If no ground rises above that line, it loses
  the same at every depth from 1 up.
- An error of up to 1 cm at each point can't make an edge of ground that's on or under a side path.
- Working out a point's loss always ends, and can't overflow or panic, given enough stack and
  memory. The proofs don't rule out a panic in reading, setting up, drawing or reporting.

The proofs share the code that works out the Fresnel parameter, the losses and the field. So their
sizes are only tested, against cases worked by hand and a plain version of the method. It's also only
tested that finer samples along straight slopes don't change a blocked path's loss on a flat earth.
For heights that aren't whole centimetres, that's tried just on a single sharp ridge.

### The earth's curve
It's proved that:
- Each point is lowered by just the formula's amount, and by nothing without K. A profile can be
  given a K exactly when its last sample would be lowered by 10,000.00 m or less.
- A path that's blocked by a centimetre or more on a flat earth loses at least 6 dB with any K, at a
  depth of 1 or more.
- K changes a link's path loss and field only through its diffraction, and doesn't move the receiver.

That K is in the caption, and leaves the axes and the legend alone, is only tested.

### The picture and the report
It's proved that:
- A point gets a loss exactly when it isn't below the ground. A pixel has the terrain's color if its
  middle is below the ground, and otherwise the color for the field there and for whether it's served.
- The view reaches below the lowest ground, and up to the chosen top or else above the highest ground
  and the antenna.
- A receiver stands within a millionth of the length of its distance, and at its height above the
  ground. Its edges are in order, and add up to its diffraction exactly.
- A report and a pixel at the same point agree on the loss, and on whether it's served. A point
  that's served stays served with more power, a lower need or less loss.
- A mast is listed exactly when it's a whole height from 0 to 300 m that serves the receiver, or
  every receiver if it's the transmitter's.

The proofs stop at the cross-section's colors and the report's numbers. What those colors look like,
the axes, the legend, the marks, the PPM file and the report's text are only tested. So are the rules
that a margin of 0.00 is served, and that a new run with a listed mast prints `served`.

### Input and output
It's proved that:
- The parser never accepts a height that's missing in one of the three ways above.
- The picture and the report are given the heights that were read, and the depth, frequency, K and
  receivers that are in the options. The picture is given its size.
- Without `--out`, no picture is written if there's a report, or unless the system says that the
  output isn't a terminal.
- Neither is written if the system says, at the start, that it would go to the profile's file. Nor is
  the report if it would go to the picture's, unless that's a character device.
- The program saves nothing but the picture. It saves that only if, once it's ready, the system says
  that `--out` names no regular file, a link to standard output, or a file that's empty or begins
  with `P6`. The file could still be swapped between that look and the save.

The rest is only tested. That includes reading and rounding the heights and the options, giving the
parser every line and stopping at its first refusal, and the other options' effects. It also includes
recognizing a file behind a link or a redirection, replacing an old picture, the order of the
refusals, the messages, the exit codes, and running the largest inputs.

## Finding your way in the code
| Where | What's there |
|-|-|
| src/main.stet, destination.stet | The command's steps, and where its output may go |
| src/parser.stet, terrain.stet, curve.stet | Reading a profile, its ground, and the earth's curve |
| src/deygout.stet, ridges.stet, fresnel.stet, knife_edge.stet | The method, its search and its formulas |
| src/textbook.stet, guarantees.stet | What the method is proved against, and what follows from that |
| src/free_space.stet, link.stet, masts.stet, report.stet | A link's figures, and the report |
| src/section.stet, chart.stet | The cross-section, and the margins around it |
| src/command/, test/ | Tests of the whole command, on a simulated machine and on a real one |

NOTES.md lists the rules that a change has to keep.
