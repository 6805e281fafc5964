# Reviews

## 2027-01-07, a second look after "Allow for the earth's curve"
**I found one bug.**

### Bug: on a flat earth, a finely sampled sharp ridge is still charged up to three times
Take one ridge, 100 m high at 4 km, with exactly straight slopes of 1 in 40. Give it by its corners,
and then with a sample every metre (0, 0.025, 0.05, … 99.975, 100, 99.975, … 0):

    printf '%s\n' 0 100 0 | tmp/main - -s 4000 -t 10 -f 150 --at 8000:1.5 --need 30
    awk 'BEGIN { for (i = 0; i <= 8000; i++) print (i < 4000 ? i : 8000 - i) / 40 }' |
      tmp/main - -t 10 -f 150 --at 8000:1.5 --need 30

**The right answer** is the first run's, for both: one edge, 19.47 dB, and served with 7.24 dB to
spare. README.md says that "on a flat earth, a blocked path loses the same when more samples are
added along the same straight slopes", and the owner's earlier ticket called this Fault 1. No height
in the file is above a side path. At 3999 and 4001 m the ground is 99.975 m, and the side paths are
at 99.9775 and 99.9754 m.

**The second run** adds 12.12 dB, and condemns the link without a warning:

      edge at 3999 m: level 2, v 0.00, 6.05 dB
      edge at 4000 m: level 1, v 2.11, 19.47 dB
      edge at 4001 m: level 2, v 0.00, 6.07 dB
      diffraction 31.59 dB, path loss 125.62 dB, field 25.12 dBuV/m
      margin -4.88 dB, not served

The picture is wrong too: with `--need 40`, most of the air behind the ridge turns grey. The same
ridge loses 25.51 dB with a sample every 5 m, and the right 19.47 dB with one every 10 m. With the
receiver on the ground, coarse sampling will do. A ridge 25 m high at 2 km, in steps of 0.625 m with
`-s 50 -t 10 -f 150 --at 4000:0`, loses 17.37 dB in place of 11.33 dB.

NOTES.md does say that heights are rounded to the centimetre. I count this as a bug even so, since
README.md's sentence makes no exception, and nothing warns that 5 mm can cost 12 dB. The review
below has a case like it with K (its 2), but this one needs no K.

### What else I tried
- 600 runs without K against builds from before the last two tickets. Every byte was the same.
- 4,000 profiles in round numbers, for their many ties: each shifted in height, reversed, extended
  past the receiver, taken a level deeper, and if blocked, sampled ten times as finely in whole
  centimetres. A deeper level never lowered the loss, and the rest moved it by 0.05 dB at most.
- About 50 odd command lines: repeated and joined options, closed streams, `>(…)`, and names that are
  255 bytes long or aren't UTF-8. UTF-16, quoted cells, and a comment of 300 MB.
- A run that's killed over an old picture, a profile that's replaced during a run, and one core
  against four. I looked at six pictures, with low tops and ground below the sea among them.
- Times on straight slopes, a dome, a bowl, a mesa, stairs and noise, with up to a million samples.
  The slowest picture took 11 s. Masts for 1,000 receivers over the dome took 31 s.

### For the owner to decide
Each of these follows the rules as they're written. The worst is first.

1. **Other marks for a gap pass as heights.** Take 0, 0, H, 0, 0 with
   `-s 1000 -t 10 -f 900 --at 4000:2 --need 50`. With H = 90 the link fails by 16.38 dB. With
   H = -9999.9 it's served by 9.68 dB, and a report shows no pit. -9999.99, -999 and 9999 are accepted
   too. Should any height under -9000 m, say, count as missing?
2. **On a very long profile, a receiver just behind a crest can be moved onto it.** Take 0, 0, 90, 0
   with `-s 1000 -t 20 -f 900 --at 2001:0`, which loses 8.47 dB. Add 3,000 more zeros beyond it, and
   it loses 0.00 dB, though the report still says 2001 m.
3. **The profile's file is recognized only at the start.** If the name given to `--out` becomes a
   link to the profile during the run, the picture replaces the profile. It's unlikely by accident.
4. **A typed half rounds either way.** `--at 3000:0.285` is 0.28 m up, and `--power 1.005` is 1.00,
   although 99.975 m becomes 99.98. The tickets give a rule for halves only for the curve's drop.

## 2027-01-07, after "Allow for the earth's curve"
**I found no bug in the program.** README.md promised more than is proved, above all in "The curve
never hides a ridge" (see 1 below), and I've corrected it.

### What I tried
- 2,500 random runs against a separate model in exact fractions, with and without K, at depths 0 to
  100. Every report, list of masts and refusal matched, and so did the terrain and the grey in 203
  small pictures.
- 1,500 pictures with the options and heights at their limits, and one of 16,384 by 16,384 (22 s).
  None panicked. I looked at four others, with the longest caption among them.
- Bad and odd values of K and `--at`. Profiles with a byte-order mark, CR line ends, decimal commas,
  `nan`, exponents and bytes that aren't UTF-8.
- A profile from a named pipe, one cut short, and the program piped into itself. An `--out` that links
  to the profile, a full disk, a refusal with an old picture in place, and four runs saving one file.
- Times over hills, coast and sea. Ten receivers with masts on the longest profile take 0.3 s.

### For the owner to decide
Each of these follows the rules as they're written, but could hurt a user. The worst is first.

1. **The curve can make a failing link pass.** Take heights 0, 50, 70, 80, 70, 60, with
   `-s 1000 -t 20 -f 900 --at 5000:10 --need 20`. On a flat earth it loses 43.78 dB and isn't served,
   by 2.99 dB. With `-k 1.33` it loses 33.29 dB and is served with 7.50 dB to spare, and `-k 0.67` is
   much the same. The main edge moves from 2000 m to 3000 m, and at depth 2 the ridge at 2000 m is
   then not counted at all. It's rare: 3 of 30,000 random short profiles gained over 1 dB.
2. **With K, a sharp ridge can again lose more when it's sampled more finely.** Take one that's 100 m
   high at 5 km, with straight slopes, and `-t 10 -f 150 --at 10000:1.5 -k 1.33`. As 0, 100, 0 with
   `-s 5000`, it loses 18.69 dB. As 0, 2, … 100, … 2, 0 with `-s 100`, it loses 24.73 dB, since the
   slope at 5100 m counts as a second edge. It's above its side path only by the rounding of the drop.
   With the receiver on the ground, even `-k 100` adds 6 dB. Without K, the finer one has one edge.
3. **Over water, the answer depends on the sampling and the depth.** Take 50 km of zeros, with
   `-t 30 -f 450 --at 50000:10 -k 1.33`. With samples at the shores alone it loses 0.00 dB, with no
   warning. With one every 50 m it loses 8.42, 21.50 and 46.14 dB at depths 1, 2 and 3. README.md says
   both. Should the bulge count just once?
4. **Some missing heights still move the hills without a word.** With `-s 1000`, the lines `0`,
   `#Н/Д`, `50`, `0`, `0` put the ridge at 1000 m and not 2000 m. That's a Russian spreadsheet's
   `#N/A`. A Spanish one's `#¡VALOR!` is skipped too, and so are `####` and an empty first cell.
5. **`cat hills | shadow - -t 10 -f 900 --out hills` replaces the profile with the picture,** and
   exits with 0. NOTES.md says so. Should `--out` refuse to replace a file that isn't a PPM?
6. **With K, a deep picture of the sea is slow well before depth 100.** On four cores, 100 km with a
   sample every 30 m takes 15 s at depth 10 (0.5 s without K). 50 km with one every metre takes 12 s
   at depth 5 and 29 s at depth 10 (about 1.3 s without K).
