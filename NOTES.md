# Notes

## Rules that must always hold
1. A path's main edge lies strictly between the path's two ends, and no sample there has a larger
   Fresnel parameter.
2. A point's loss is the sum of the method's edges, on both sides of each main edge. No branch goes
   deeper than the depth that was asked for, and no edge counts twice.
3. A side path's main edge counts only if it's more than 2 cm above the straight line between that
   side path's ends, measured straight up on the rounded heights, and then costs its full loss.
   Otherwise that side path is clear: it adds nothing, and isn't split. Rounding the heights and the
   curve's drop never turns ground that's on or under a side path into a further edge.
4. Of the edges that count, one that blocks more never costs less, and no edge ever adds signal.
5. At a depth of 1 or more, a point never loses less than any one ridge before it would cost.
6. If no ground rises above a point's line of sight, it loses the same at every depth from 1 up.
7. A point below the ground is drawn as terrain and is never given a loss. Every other point gets one.
8. With `--k-factor`, each sample, receiver and pixel's point that's x metres out counts as lower by
   x² / (2 × K × 6,371,000) m, to the nearest centimetre with a half rounded up. Rules 1 to 6 are
   then about the lowered points. That changes only diffraction, so it moves neither the ground of
   rule 7 nor the picture's axes, and at depth 0 a report is the same with any K that's accepted.
9. A profile whose last sample would be lowered by more than 10,000.00 m is refused, wherever the
   receivers are and whatever the depth.
10. A profile with a missing height is never drawn. That's a line that begins, after any spaces or
    tabs, with `#` and a letter from A to Z in either case; an empty line, or one of white space
    alone, between two heights; or a height that rounds to -9999.00 m.
11. A receiver's listed edges add up to its diffraction exactly. The report and the picture agree at
    any point, on its loss and on whether it's served.
12. A mast from 0 to 300 m is listed exactly when running again with that height reports the
    receiver as served, or every receiver for a transmitter's mast.
13. The picture and the report go only where they spoil nothing.
    - Neither goes to the profile's file, even if standard input or output is redirected to it.
    - They don't share a file, a pipe or a terminal. Another device, such as /dev/null, may take both.
    - The picture goes to a terminal only if `--out` names it.
    - `--out` never replaces a file unless it can be read, and is empty or begins with `P6`. That
      goes for what's there when the picture is ready to save, but not for a swap at the very instant
      of saving.
    - An `--out` that's a link to standard output's file, as /dev/stdout is, counts as standard
      output, so `>>` adds the picture whatever the file holds. That file's own name doesn't count as
      standard output, and nor does a regular file behind /dev/stderr or /dev/fd/3.

## Other rules
The method:
- Any sample can be a main edge, whether or not it's a crest.
- The whole path's main edge counts even if it's below the line of sight. That path is clear only if
  the edge has no loss (a parameter of about -0.78 or less).
- Within a wavelength of the antenna, the free-space field and loss are those at one wavelength.
- A receiver stands at the nearest 500,000th of the length or finer, as a pixel does. The curve lowers
  it by that distance, so that it agrees with a pixel there. The report gives its distance as typed.

The picture:
- A pixel shows the point at its middle, so a ridge that's thinner than a pixel casts its shadow but
  may go undrawn. A point exactly on the ground is in the air.
- The colors span 100 dB, and depend only on the profile's length. A field beyond either end of the
  legend has that end's color or grey. The legend's numbers are multiples of 10 at any power, so a
  power such as 3.5 moves their ticks.
- The caption says 1 W for a power of 0, and otherwise gives it in dBW. It gives any K as rounded,
  with no trailing zeros. It takes two lines if it doesn't fit on one.
- A picture that's under 480 pixels wide or 200 high is just the section, with no axes or legend.
- A height whose label wouldn't fit in the margin, such as -10000.01, gets no tick.

Input and output:
- Only the first fault that comes to light is reported. A blank line is a fault once a height in
  range follows it, so an `#N/A` or an unreadable line that comes sooner is named in its place. A
  file that `--out` may not replace is the last thing to be refused.
- The picture is saved before the report is printed. If it can't be saved, there's no report.
- White space is spaces, tabs, carriage returns and form feeds. A line of any other, such as a
  no-break space, is refused as not being a height, wherever it is.
- An option's range is checked before it's rounded, so `--power 100.001` and `-k 0.099` are refused.
- A half that's typed may round either way, so `--power 1.005` is 1.00 and 99.975 m is 99.98.
- `--top` has to be above the lowest ground, and at most 30,000 m, even if no picture is drawn.
- So that the exact comparison fits in 128 bits, a profile has 2 to 1,000,001 heights, each within
  10,000 m of sea level, and the antenna is 0 to 10,000 m above the ground.
- The frequency is 3 kHz to 3 THz, the spacing up to 1,000,000 m, the depth up to 100, and a side of
  the picture up to 16,384 pixels.
