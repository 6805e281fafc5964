// Which edges count, and which side paths are clear.
import server/scenarios
import ../main { expect_report }

test "of two ridges that tie, the nearer is the main edge" with scenarios {
  expect_report(
    "- -s 1000 -t 10 -f 900 --at 4000:10",
    "0\n50\n0\n50\n0\n",
    """
      receiver at 4000 m, 10.00 m up
        edge at 1000 m: level 1, v 3.58, 23.92 dB
        edge at 3000 m: level 2, v 2.53, 20.98 dB
        diffraction 44.90 dB, path loss 148.47 dB, field 17.83 dBuV/m
      """,
  )
}

test "a ridge that's just 2 cm above a side path doesn't count" with scenarios {
  expect_report(
    "- -s 1000 -t 20 -f 900 --at 6000:0",
    "40\n0\n90\n0\n45.02\n0\n0\n",
    """
      receiver at 6000 m, 0.00 m up
        edge at 2000 m: level 1, v 3.36, 23.37 dB
        diffraction 23.37 dB, path loss 130.47 dB, field 35.84 dBuV/m
      """,
  )
}

test "one that's 3 cm above it costs its full loss" with scenarios {
  expect_report(
    "- -s 1000 -t 20 -f 900 --at 6000:0",
    "40\n0\n90\n0\n45.03\n0\n0\n",
    """
      receiver at 6000 m, 0.00 m up
        edge at 2000 m: level 1, v 3.36, 23.37 dB
        edge at 4000 m: level 2, v 0.00, 6.05 dB
        diffraction 29.42 dB, path loss 136.52 dB, field 29.79 dBuV/m
      """,
  )
}

// A profile that rises from sea level in this many equal steps, and falls in the same way.
fn sharp_ridge(metres: Int, steps: Int) -> Text {
  List
    .filled_by(2 * steps + 1, i => "{F64(min(i, 2 * steps - i) * metres) / F64(steps)}\n")
    .join("")
}

test "a sharp ridge is charged once, even if its heights aren't whole centimetres" with scenarios {
  spacing = each(4000, 5, 1)
  expect_report("- -s {spacing} -t 10 -f 150 --at 8000:1.5", sharp_ridge(100, 4000 / spacing), """
    receiver at 8000 m, 1.50 m up
      edge at 4000 m: level 1, v 2.11, 19.47 dB
      diffraction 19.47 dB, path loss 113.50 dB, field 37.24 dBuV/m
    """)
}

test "a slope that runs along a side path costs nothing, on any mast" with scenarios {
  expect_report("- -s 50 -t 10 -f 150 --at 4000:0 --need 50", sharp_ridge(25, 40), """
    receiver at 4000 m, 0.00 m up
      edge at 2000 m: level 1, v 0.63, 11.33 dB
      diffraction 11.33 dB, path loss 99.34 dB, field 51.40 dBuV/m
      margin 1.40 dB, served
      receiver masts: 0-300 m
    transmitter masts: 0-300 m
    """)
}

test "rounding the curve's drop doesn't make a slope an edge" with scenarios {
  expect_report("- -s 100 -t 10 -f 150 --at 10000:1.5 -k 1.33", sharp_ridge(100, 50), """
    receiver at 10000 m, 1.50 m up
      edge at 5000 m: level 1, v 1.92, 18.69 dB
      diffraction 18.69 dB, path loss 114.66 dB, field 36.08 dBuV/m
    """)
}
