# Reviews

## 2027-01-07, after "Allow for the earth's curve"
**I found no bug in the program.** README.md promised more than is proved, above all in "The curve
never hides a ridge" (see 1 below), and I've corrected it.

### What I tried
- 2,500 random runs against a separate model in exact fractions, with and without K, at depths 0 to
  100. Every report, list of masts and refusal matched, and so did the terrain and the grey in 203
  small pictures.
- 1,500 pictures with the options and heights at their limits, and one of 16,384 by 16,384 (22 s).
  None panicked. I looked at four others, with the longest caption among them.
- Bad and odd values of K and `--at`. Profiles with a byte-order mark, CR line ends, decimal commas,
  `nan`, exponents and bytes that aren't UTF-8.
- A profile from a named pipe, one cut short, and the program piped into itself. An `--out` that links
  to the profile, a full disk, a refusal with an old picture in place, and four runs saving one file.
- Times over hills, coast and sea. Ten receivers with masts on the longest profile take 0.3 s.

### For the owner to decide
Each of these follows the rules as they're written, but could hurt a user. The worst is first.

1. **The curve can make a failing link pass.** Take heights 0, 50, 70, 80, 70, 60, with
   `-s 1000 -t 20 -f 900 --at 5000:10 --need 20`. On a flat earth it loses 43.78 dB and isn't served,
   by 2.99 dB. With `-k 1.33` it loses 33.29 dB and is served with 7.50 dB to spare, and `-k 0.67` is
   much the same. The main edge moves from 2000 m to 3000 m, and at depth 2 the ridge at 2000 m is
   then not counted at all. It's rare: 3 of 30,000 random short profiles gained over 1 dB.
2. **With K, a sharp ridge can again lose more when it's sampled more finely.** Take one that's 100 m
   high at 5 km, with straight slopes, and `-t 10 -f 150 --at 10000:1.5 -k 1.33`. As 0, 100, 0 with
   `-s 5000`, it loses 18.69 dB. As 0, 2, … 100, … 2, 0 with `-s 100`, it loses 24.73 dB, since the
   slope at 5100 m counts as a second edge. It's above its side path only by the rounding of the drop.
   With the receiver on the ground, even `-k 100` adds 6 dB. Without K, the finer one has one edge.
3. **Over water, the answer depends on the sampling and the depth.** Take 50 km of zeros, with
   `-t 30 -f 450 --at 50000:10 -k 1.33`. With samples at the shores alone it loses 0.00 dB, with no
   warning. With one every 50 m it loses 8.42, 21.50 and 46.14 dB at depths 1, 2 and 3. README.md says
   both. Should the bulge count just once?
4. **Some missing heights still move the hills without a word.** With `-s 1000`, the lines `0`,
   `#Н/Д`, `50`, `0`, `0` put the ridge at 1000 m and not 2000 m. That's a Russian spreadsheet's
   `#N/A`. A Spanish one's `#¡VALOR!` is skipped too, and so are `####` and an empty first cell.
5. **`cat hills | shadow - -t 10 -f 900 --out hills` replaces the profile with the picture,** and
   exits with 0. NOTES.md says so. Should `--out` refuse to replace a file that isn't a PPM?
6. **With K, a deep picture of the sea is slow well before depth 100.** On four cores, 100 km with a
   sample every 30 m takes 15 s at depth 10 (0.5 s without K). 50 km with one every metre takes 12 s
   at depth 5 and 29 s at depth 10 (about 1.3 s without K).
