# Shadow Behind the Ridge

Draws how much of a hilltop transmitter's signal reaches the valleys behind several ridges. It reads
a terrain profile, estimates the diffraction loss at every point above it by Deygout's method, and
writes a PPM cross-section of field strength, with the terrain in green. It can also report on
the link to a receiver, and list the masts on which that link works.

    stet build
    tmp/main examples/three_ridges.txt --spacing 50 --tx-height 30 --frequency 150 --out shadow.ppm
    printf '%s\n' 40 0 90 0 70 0 0 | tmp/main - -s 1000 -t 20 -f 900 > valleys.ppm

A profile has one height in metres on each line, starting under the transmitter, and `-` reads
standard input. `#` comments are skipped, and so are blank lines before the first height or after
the last. A missing height would move the hills, so each of these is refused by its line number:
- A line that begins with `#` and a letter from A to Z in either case, such as a spreadsheet's
  `#N/A`. Put a space after the `#` of a comment that has a line to itself. Other error cells, such
  as `#Н/Д` or `####`, are skipped as comments.
- A blank line between two heights.
- A height that rounds to -9999.00, which marks a gap in elevation data.

Those are the only three signs. Any other mark for a gap, such as -999 or -9999.9, is taken as a
height.

| Option | Meaning | Default |
|-|-|-|
| `-t`, `--tx-height` | The antenna's height above the ground, in metres | required |
| `-f`, `--frequency` | In MHz | required |
| `-s`, `--spacing` | Whole metres from one height to the next | 1 |
| `-d`, `--depth` | Levels of edges: 0 is free space, 1 the main edge alone, 2 up to three edges | 2 |
| `-k`, `--k-factor` | The earth's effective radius, from 0.1 to 100 times 6,371,000 m | a flat earth |
| `--top` | The height above sea level of the picture's top, in metres | fits the terrain |
| `--width`, `--height` | The picture's size in pixels | 1200 by 600 |
| `-o`, `--out` | The picture's file | standard output |
| `--at` | A receiver as DISTANCE:HEIGHT, in whole metres out and 0 to 10000 metres up. It may be repeated | none |
| `--power` | The EIRP, from -100 to 100 dBW | 0, which is 1 W |
| `--need` | The least usable field, from -200 to 200 dBµV/m | none |

The legend is in dBµV/m at that power, which changes its numbers and not the colors. Air that
doesn't meet the need is grey, and an arrowhead under the section marks each receiver. Each edge's
loss is the knife-edge approximation of ITU-R P.526.

The paths on either side of a main edge are its side paths. A side path's own main edge counts only
if it's more than 2 cm above the straight line between that side path's ends, measured straight up.
That allows for heights being rounded to the centimetre, so a sharp ridge on a flat earth is charged
once, however finely its straight slopes are sampled. There are limits:
- The loss steps up by 6 dB or more as a second ridge rises past those 2 cm. In the second example
  above, the ground at 6 km loses 23.37 dB if the 70 is 45.02, and 29.42 dB if it's 45.03.
- Rounding can still change which sample is a main edge, and so the loss. A sample that's close to a
  side path's end may be its main edge without counting, and then nothing else on that path counts.
- With K, a long straight slope really does bulge, so samples along it can count. With
  `-t 10 -f 150 --at 10000:0 -k 1.33`, a ridge that's 100 m high at 5 km loses 18.76 dB by its
  corners, and 24.88 dB with a sample every 100 m.
- A rounded crest can still count several times, at 6 dB or more each. So depths over 2 overstate
  the loss on finely sampled hills.

A picture usually takes a second or so. On a profile that's sampled every metre, a depth near 100 or
an antenna at the foot of a long and perfectly straight slope takes far longer: 37 s for 50 km of
it.

`--out` replaces a regular file, or one behind a link, only if it's empty or begins with `P6`, as a
picture does. Any other, or one that can't be read, is refused and left as it was, and no report is
printed. That's checked before the picture is drawn, and again when it's ready to save.

It exits with 2 if it refuses an option or the profile, and with 3 if it can't write the picture or
the report.

## The link report
With `--at`, standard output gets a report, and a picture is drawn only if `--out` is given.

    $ printf '%s\n' 40 90 110 120 30 | tmp/main - -s 1000 -t 20 -f 900 --at 4000:90 --need 25
    receiver at 4000 m, 90.00 m up
      edge at 1000 m: level 2, v 0.55, 10.67 dB
      edge at 2000 m: level 1, v 1.55, 17.03 dB
      edge at 3000 m: level 2, v 0.55, 10.67 dB
      diffraction 38.37 dB, path loss 141.94 dB, field 24.36 dBuV/m
      margin -0.64 dB, not served
      receiver masts: 56-82, 92-300 m
    transmitter masts: 0-12, 22-300 m

A receiver's height is above the ground, which is rounded up to the centimetre between samples. The
edges are those that count, and v is the Fresnel parameter. Path loss is diffraction plus the
free-space loss. The field is the free-space field plus the power, less diffraction. Each term is
rounded to 0.01 before it's added.

The last three lines appear only with `--need`. The margin is the field less the need, and 0.00 or
more is served. A taller mast isn't always better, so every whole height from 0 to 300 m is tried:
- `receiver masts` are those at which that receiver is served, with the transmitter as given.
- `transmitter masts` are those that serve all the receivers together, each at its given height.

Ten receivers on the longest profile take about half a second over hills, and 6 s on one straight
slope.

## The earth's curve
Without `--k-factor` the earth is flat, and long links look better than they are. Planners use a K
of 1.33 for ordinary weather and 0.67 for bad. This link has 5.79 dB to spare on a flat earth:

    $ printf '%s\n' 100 110 100 | tmp/main - -s 25000 -t 30 -f 5800 --at 50000:30 --power 30 --need 65 -k 1.33
    receiver at 50000 m, 30.00 m up
      edge at 25000 m: level 1, v 0.94, 13.53 dB
      diffraction 13.53 dB, path loss 155.23 dB, field 57.26 dBuV/m
      margin -7.74 dB, not served
      receiver masts: 65-300 m
    transmitter masts: 65-300 m

K is rounded to 0.01. When edges are worked out, a sample, a receiver or a pixel's point that's x
metres out counts as lower by x² / (2 × K × 6,371,000) metres, to the nearest centimetre. A profile
whose last sample would be lowered by more than 10,000 m is refused. The free-space field and loss
don't change. Nor do the picture's axes, so the shadows bend and the hills don't sink.

Only samples are edges, so **a long level stretch, such as a lake, needs samples along it.** With
one at each shore and none between, its bulge is missed.

That bulge is a rounded crest, so beyond the horizon it counts again at each level. Over 50 km of
water at 450 MHz, with masts of 30 and 10 m, a sample every 30 m and a K of 1.33, depths 1, 2 and 3
give 8, 22 and 46 dB. Water has no rule of its own, and a smooth surface is no knife edge. So **over
a long smooth stretch the loss can be far too low, as well as too high,** however it's sampled.

It's slower too. With a sample every metre, the picture of those 50 km takes 2 s, and one of
1,000 km of sea takes 35 s. Listing masts across that sea at depth 100 takes a minute.

## What's proved
With K, a path's samples and its far end are the lowered ones.

Edges and loss:
- A path's main edge is a sample of the profile that's strictly between the path's ends, and one is
  found whenever there is such a sample. No other sample between them has a larger Fresnel
  parameter, and a tie goes to the one nearest the transmitter. That comparison is exact.
- A point's loss is the sum over just the edges that Deygout's method names: the main edge, and then
  those of the paths on either side of it, down to the depth. There are at most 2^depth - 1 edges,
  and none counts twice.
- Within that depth, a path adds nothing and isn't split in just three cases: it has no sample
  between its ends, its main edge has no loss, or it's a side path whose main edge isn't more than
  2 cm above it.
- A side path's edge would still be above that path if it were a centimetre lower and the path's
  ends a centimetre higher. That's the most that rounding the profile's heights and the curve's drop
  can do, so they never make an edge of ground that's on or under a side path. That those heights
  are read to the nearest centimetre is only tested.
- If no ground rises above a point's line of sight, it loses the same at every depth from 1 up.
- Of two edges that count, the one with the larger Fresnel parameter never has a smaller loss, even
  after rounding, and even if the two are on different paths. No edge's loss is negative, and nor is
  a point's total.
- At a depth of 1 or more, a point's total loss is at least what any one sample before it would cost
  by itself. It's at least 6 dB if that sample reaches the line of sight.
- Working out a point's loss always ends, and can't overflow or panic, given enough stack and memory.

The earth's curve:
- With K, each sample and each path's far end is lowered by just the formula's amount for where it
  stands, with a half rounded up. Without K, nothing is. A profile can be given a K exactly when its
  last sample would be lowered by 10,000.00 m or less.
- The curve never clears a blocked path. If a sample is a centimetre or more above a point's line of
  sight on a flat earth, that point loses at least 6 dB with any K, at a depth of 1 or more. It can
  still lose less than on a flat earth, since K can change which ridges count. Heights 0, 50, 70,
  80, 70, 60 with `-s 1000 -t 20 -f 900 --at 5000:10` lose 43.78 dB, and 33.29 dB with `-k 1.33`.
- K changes a link's path loss and field only by the change in its diffraction, and doesn't move the
  receiver. At depth 0, a link's numbers are the same with any K or none.

The picture and the report:
- A point gets a loss if and only if it isn't below the ground, which runs straight between samples
  and isn't lowered.
- Each pixel of the section stands for its middle, to the nearest centimetre of height and
  500,000th of the length. Below the ground, it has the terrain's color. Otherwise its color is the
  one for the field there, and for whether it's served.
- The section reaches below the lowest ground. It ends at the chosen top, or else above the highest
  ground and the antenna.
- A receiver stands within a millionth of the length of its distance, and at its height above the
  lowest centimetre of air there. Its edges are in order, and add up to its diffraction exactly.
- At any point in the air, a report and a pixel have the same loss, and agree on whether it's
  served. A point that's served stays served with more power, a lower need or less loss.
- A whole height from 0 to 300 m is among a receiver's masts exactly when a receiver at that height
  is served. It's among the transmitter's exactly when that mast serves every receiver. No other
  height is listed, and consecutive ones are joined. That a new run with such a mast prints `served`
  is only tested.

Input and output:
- The profile's parser never accepts a height that's missing in one of the three ways listed at the
  top. That the command gives it every line, and draws nothing once it refuses, is only tested.
- The picture and the report are given the depth, frequency, K and receivers that are in the
  options, and the picture its size. That the spacing, the antenna's height, the top, the power and
  the need reach them is only tested.
- With `--at`, no picture is written without `--out`.
- Without `--out`, no picture is written unless the system says that the output isn't a terminal.
- No picture is written if the system says, at the start, that the output is the profile's file.
- No picture is saved to `--out` unless, once it's ready, the system says that there's no regular
  file there, that it's a link to standard output, or that the file is empty or begins with `P6`.
  The program saves nothing else. The file could still be swapped between that look and the save.
- No report is written if the system says, at the start, that the output is the profile's file, or
  that it's the picture's and isn't a character device.

The proofs stop at the section's colors and the report's numbers. They rule out a panic only in
working out a point's loss, and not in reading, setting up, drawing or reporting.

## What's only tested
- The size of the Fresnel parameter, of each edge's loss and of the field strength. The proofs give
  only their order and the bounds above, and share the code that works them out. They're compared
  with cases worked by hand, and the loss with a plain version of the method over random hills.
- The size of the path loss, the rounding of K, the power and the need, and that a margin of 0.00 is
  served. The proofs about being served share that rule with the code.
- The report's text. Its lists of masts are read back, and compared with a new report at each
  height.
- That on a flat earth, a blocked path loses the same when more samples are added along the same
  straight slopes, if their heights are whole centimetres. With other heights, that's tested only
  for a single sharp ridge.
- That K leaves the picture's axes and legend alone, and is in its caption.
- That terrain is green and no field is, and that a color that's looked up in the legend gives the
  field. That only air that isn't served is grey, and that it's lighter for a stronger field.
- Putting the section into the picture, the mast, the marks, the legend and the PPM file. The labels
  are read back out of the pixels, and compared with where they stand.
- That a sound profile is accepted with all its heights, and which line a refusal names.
- The rest of reading the profile and the options, their defaults, and that each option has its
  effect on the picture. Their ranges are checked at run time, as they're read.
- That the profile's file and the picture's are recognized behind a link or a redirection.
- That an old picture or an empty file is replaced, and that a refused `--out` gets no report.
- That reading stops at the first fault, the messages and the exit codes.
- That the longest profile, and numbers at their limits, are drawn and reported on without running
  out of stack.
