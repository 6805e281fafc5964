#!/bin/sh
# Draws the longest profile that's allowed. Trying every sample for every pixel would take minutes.
set -eu

awk 'BEGIN { for (i = 0; i <= 1000000; i++) printf "%.2f\n", 900 * sin(i / 60000) + 40 * sin(i / 2300) }' > long
timeout 60 "$PROGRAM" long -t 100 -f 450 -o long.ppm
[ "$(wc -c < long.ppm)" -eq $((16 + 1200 * 600 * 3)) ]

# Every number at its limit.
printf '10000\n-10000\n10000\n-10000\n10000\n' > steep
"$PROGRAM" steep -t 10000 -f 3000000 -s 1 -d 100 --top 30000 --width 16384 --height 200 -o wide.ppm
"$PROGRAM" steep -t 0 -f 0.003 -s 1000000 -d 100 --width 480 --height 16384 -o tall.ppm
"$PROGRAM" steep -t 0 -f 1 --top -9999.99 --width 1 --height 1 -o dot.ppm
[ "$(wc -c < dot.ppm)" -eq 14 ]

# A profile that's too long is refused without being read to its end, which may not fit in memory.
code=0
{ yes 0 | head -n 3000000 && : > all_read; } | "$PROGRAM" - -t 1 -f 1 -o p 2> err || code=$?
[ "$code" -eq 2 ]
grep -q 'at most 1,000,001 heights' err
[ ! -e all_read ] || { echo 'it read on past the limit'; exit 1; }

# Ten receivers on the longest profile, with every mast tried for each.
receivers=$(seq -f '--at %.0f:10' 100000 100000 1000000)
timeout 20 "$PROGRAM" long -t 100 -f 450 --power 100 --need -200 $receivers > report
[ "$(grep -c '^  receiver masts: 0-300 m$' report)" -eq 10 ]
[ "$(tail -n 1 report)" = 'transmitter masts: 0-300 m' ]

# A report with every number at its limit.
"$PROGRAM" steep -t 10000 -f 3000000 -d 100 --at 1:0 --at 4:10000 --power -100 --need 200 > report
[ "$(tail -n 1 report)" = 'transmitter masts: none' ]
"$PROGRAM" long -t 0 -f 0.003 -s 1000000 --at 1:0 --at 1000000000000:0 --need 0 > report
grep -q '^receiver at 1000000000000 m' report

# The longest profile on a round earth, with the least K that it allows.
timeout 60 "$PROGRAM" long -t 100 -f 450 -k 7.85 --power 100 --need -200 $receivers -o round.ppm > report
[ "$(wc -c < round.ppm)" -eq $((16 + 1200 * 600 * 3)) ]
[ "$(tail -n 1 report)" = 'transmitter masts: 0-300 m' ]
code=0
"$PROGRAM" long -t 100 -f 450 -k 7.84 -o refused.ppm 2> err || code=$?
[ "$code" -eq 2 ]
grep -q -- --k-factor err
[ ! -e refused.ppm ]

# The lowest ground, lowered by almost as much as it may be.
printf '10000\n-10000\n10000\n-10000\n' > sunken
"$PROGRAM" sunken -t 10000 -f 3000000 -s 37626 -k 0.1 -d 100 --top 30000 --at 112878:0 --need 0 -o sunken.ppm > report
grep -q '^receiver at 112878 m' report
