# Shadow Behind the Ridge

Draws how much of a hilltop transmitter's signal reaches the valleys behind several ridges. It reads
a terrain profile, estimates the diffraction loss at every point above it by Deygout's method, and
writes a PPM cross-section of field strength, with the terrain in green.

    stet build
    tmp/main examples/three_ridges.txt --spacing 50 --tx-height 30 --frequency 150 --out shadow.ppm
    printf '%s\n' 40 0 90 0 70 0 0 | tmp/main - -s 1000 -t 20 -f 900 > valleys.ppm

A profile has one height in metres on each line, starting under the transmitter, and `-` reads
standard input. `#` comments are skipped, and so are blank lines before the first height or after
the last. A missing height would move the hills, so each of these is refused by its line number:
- A line that begins with `#` and a letter, such as a spreadsheet's `#N/A`. Put a space after the
  `#` of a comment that has a line to itself.
- A blank line between two heights.
- A height that rounds to -9999.00, which marks a gap in elevation data.

| Option | Meaning | Default |
|-|-|-|
| `-t`, `--tx-height` | The antenna's height above the ground, in metres | required |
| `-f`, `--frequency` | In MHz | required |
| `-s`, `--spacing` | Whole metres from one height to the next | 1 |
| `-d`, `--depth` | Levels of edges: 0 is free space, 1 the main edge alone, 2 up to three edges | 2 |
| `--top` | The height above sea level of the picture's top, in metres | fits the terrain |
| `--width`, `--height` | The picture's size in pixels | 1200 by 600 |
| `-o`, `--out` | The file to write | standard output |

The legend is in dBµV/m for 1 W EIRP, so add your own EIRP in dBW. Each edge's loss is the
knife-edge approximation of ITU-R P.526. The earth is taken as flat.

The paths on either side of a main edge are its side paths. A side path's own main edge counts only
if it's strictly above the straight line between that side path's ends. That has two limits:
- The loss steps up by 6 dB or more as a second ridge rises through that line. In the second example
  above, the ground at 6 km loses 23.37 dB if the 70 is changed to 45, and 29.41 dB if it's 45.01.
- A rounded crest can still count several times, at 6 dB or more each. So depths over 2 overstate
  the loss on finely sampled hills.

A picture usually takes a second or so. On a profile that's sampled every metre, a depth near 100 or
an antenna at the foot of a long and perfectly straight slope takes far longer: 37 s for 50 km of it.

It exits with 2 if it refuses an option or the profile, and with 3 if it can't write the picture.

## What's proved
- A path's main edge is a sample of the profile that's strictly between the path's ends, and one is
  found whenever there is such a sample. No other sample between them has a larger Fresnel
  parameter, and a tie goes to the one nearest the transmitter. That comparison is exact.
- A point's loss is the sum over just the edges that Deygout's method names: the main edge, and then
  those of the paths on either side of it, down to the depth. A path is only left unsplit sooner if
  it has no sample between its ends, its main edge has no loss, or it's a side path whose main edge
  isn't above it. It then adds nothing. There are at most 2^depth - 1 edges, and none counts twice.
- If no ground rises above a point's line of sight, it loses the same at every depth from 1 up.
- Of two edges that count, the one with the larger Fresnel parameter never has a smaller loss, even
  after rounding, and even if the two are on different paths. No edge's loss is negative, and nor is
  a point's total.
- At a depth of 1 or more, no ridge is overlooked. A point loses at least what any one sample before
  it would cost by itself, and at least 6 dB if that sample reaches the line of sight.
- A point gets a loss if and only if it isn't below the ground, which runs straight between samples.
  Each pixel of the section stands for its middle, to the nearest centimetre of height and
  500,000th of the length. It has the terrain's color if that point is below the ground, and
  otherwise the color of the field there.
- Working out a point's loss always ends, and can't overflow or panic, given enough stack and memory.
- The profile's parser never accepts lines that have a height missing in one of those three ways.
  That the command gives it every line, and draws nothing once it refuses, is only tested.
- The section reaches below the lowest ground. It ends at the chosen top, or else above the highest
  ground and the antenna.
- The command's `draw` hands the chart the depth, frequency and size that are in its options.
- Without `--out`, no picture is written unless the system says that the output isn't a terminal.
- No picture is written if the system says, at the start, that the output is the profile's file.

The proofs stop at the section's colors. Apart from the one about ending, they cover the calls that
return, so they don't rule out a panic in reading, setting up or drawing.

## What's only tested
- The size of the Fresnel parameter, of each edge's loss and of the field strength. The proofs give
  only their order and the bounds above, and share the code that works them out. They're compared
  with cases worked by hand, and the loss with a plain version of the method over random hills.
- That a blocked path loses the same when more samples are added along the same straight slopes.
- That terrain is green and no field is, and that a color that's looked up in the legend gives the
  field.
- Putting the section into the picture, the mast and the PPM file. The labels are read back out of
  the pixels, and compared with where they stand.
- That a sound profile is accepted with all its heights, and which line a refusal names.
- The rest of reading the profile and the options, their defaults, and that each option has its
  effect on the picture. Their ranges are checked at run time, as they're read.
- That the profile's file is recognized behind a link or a redirection.
- That reading stops at the first fault, the messages and the exit codes.
- That the longest profile, and numbers at their limits, are drawn without running out of stack.
