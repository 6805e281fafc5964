# Shadow Behind the Ridge

Draws how much of a hilltop transmitter's signal reaches the valleys behind several ridges. It reads
a terrain profile, estimates the diffraction loss at every point above it by Deygout's method, and
writes a PPM cross-section of field strength, with the terrain in green.

    stet build
    tmp/main examples/three_ridges.txt --spacing 50 --tx-height 30 --frequency 150 --out shadow.ppm
    printf '%s\n' 40 0 90 0 70 0 0 | tmp/main - -s 1000 -t 20 -f 900 > valleys.ppm

A profile has one height in metres on each line, starting under the transmitter. Blank lines and
`#` comments are skipped, and `-` reads standard input.

| Option | Meaning | Default |
|-|-|-|
| `-t`, `--tx-height` | The antenna's height above the ground, in metres | required |
| `-f`, `--frequency` | In MHz | required |
| `-s`, `--spacing` | Whole metres from one height to the next | 1 |
| `-d`, `--depth` | Levels of edges: 0 is free space, 1 the main edge alone, 2 up to three edges | 2 |
| `--top` | The height above sea level of the picture's top, in metres | fits the terrain |
| `--width`, `--height` | The picture's size in pixels | 1200 by 600 |
| `-o`, `--out` | The file to write | standard output |

The legend is in dBµV/m for 1 W EIRP, so add your own EIRP in dBW. Each edge's loss is the
knife-edge approximation of ITU-R P.526. The earth is taken as flat. On a finely sampled profile a
rounded crest counts as several edges, of up to about 6 dB extra each, so compare with `--depth 1`.

It exits with 2 if it refuses an option or the profile, and with 3 if it can't write the picture.

## What's proved
- A path's main edge is a sample strictly between the path's ends, and one is found whenever there
  is such a sample. No other sample between them has a larger Fresnel parameter. That comparison is
  exact, with no rounding.
- The recursion ends, and no branch goes past the depth: there are at most 2^depth - 1 edges. None
  counts twice, and within the depth a path's main edge is only left out if it has no loss.
- One edge's loss never decreases as its Fresnel parameter grows. It's never negative, and nor is a
  point's total.
- A point gets a loss if and only if it isn't below the ground, which runs straight between samples.

## What's only tested
- The size of the Fresnel parameter, of each loss and of the field strength, and that the right
  edges are added up. These are compared with cases worked by hand, and the loss with a plain
  version of the method over random hills.
- That each pixel stands for the right point, and is drawn as terrain just when that point is below
  the ground. So are the colors, the axes and the PPM file.
- Reading the profile and the options. Their ranges are checked as they're read.
