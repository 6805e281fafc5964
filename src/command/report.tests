// The link report's text: its receivers, their figures and their masts.
import server/scenarios { read_file_bytes, run_command, write_file }
import ../main { expect_report, two_ridges, with_tool }

// Receivers and their figures.

test "a report lists the edges that count" with scenarios {
  expect_report(
    "- -s 1000 -t 20 -f 900 --at 6000:0",
    "40\n0\n90\n0\n70\n0\n0\n",
    """
      receiver at 6000 m, 0.00 m up
        edge at 2000 m: level 1, v 3.36, 23.37 dB
        edge at 4000 m: level 2, v 1.94, 18.79 dB
        diffraction 42.16 dB, path loss 149.26 dB, field 17.05 dBuV/m
      """,
  )
}

test "receivers come in the order given, and the power adds to each field" with scenarios {
  expect_report(
    "- -s 1000 -t 30 -f 150 --at 700:5 --at 4000:40 --at 3333:0 --at 2000:1.5 --power -3.5",
    "0\n0\n20\n0\n7\n",
    """
      receiver at 700 m, 5.00 m up
        diffraction 0.00 dB, path loss 72.88 dB, field 74.36 dBuV/m
      receiver at 4000 m, 40.00 m up
        edge at 2000 m: level 1, v -0.59, 1.34 dB
        diffraction 1.34 dB, path loss 89.35 dB, field 57.89 dBuV/m
      receiver at 3333 m, 0.00 m up
        edge at 2000 m: level 1, v 0.23, 8.05 dB
        diffraction 8.05 dB, path loss 94.48 dB, field 52.76 dBuV/m
      receiver at 2000 m, 1.50 m up
        diffraction 0.00 dB, path loss 81.99 dB, field 65.25 dBuV/m
      """,
  )
}

test "a receiver may be at either end of both ranges" with scenarios {
  with_tool(() => {
    result = run_command("ridge -t 1 -f 1 --at 4:10000 --at 1:-0 --at 4:0.126")
    expect result.stdout.lines().filter(line => line.starts_with("receiver")) == [
      "receiver at 4 m, 10000.00 m up",
      "receiver at 1 m, 0.00 m up",
      "receiver at 4 m, 0.13 m up",
    ]
  })
}

test "within a wavelength, a receiver has the figures of one wavelength" with scenarios {
  expect_report(
    "- -s 1000 -t 0 -f 3 --at 50:0 --at 200:0",
    "0\n0\n",
    """
      receiver at 50 m, 0.00 m up
        diffraction 0.00 dB, path loss 21.98 dB, field 94.78 dBuV/m
      receiver at 200 m, 0.00 m up
        diffraction 0.00 dB, path loss 28.01 dB, field 88.75 dBuV/m
      """,
  )
}

// Margins and masts.

test "a report on two receivers, with its picture" with scenarios {
  with_tool(() => {
    write_file("hills.txt", two_ridges)
    result = run_command(
      "hills.txt -s 1000 -t 20 -f 900 --at 6000:2 --at 3000:10 --power 10 --need 40 -o out.ppm --width 16 --height 6"
    )
    expect result.exit_code == 0 and result.stderr == ""
    expect read_file_bytes("out.ppm") is not none
    expect result.stdout == """
      receiver at 6000 m, 2.00 m up
        edge at 2000 m: level 1, v 3.31, 23.26 dB
        edge at 4000 m: level 2, v 1.86, 18.46 dB
        diffraction 41.72 dB, path loss 148.82 dB, field 27.49 dBuV/m
        margin -12.51 dB, not served
        receiver masts: 43-300 m
      receiver at 3000 m, 10.00 m up
        edge at 2000 m: level 1, v 6.01, 28.41 dB
        diffraction 28.41 dB, path loss 129.49 dB, field 46.82 dBuV/m
        margin 6.82 dB, served
        receiver masts: 0-300 m
      transmitter masts: 62-300 m

      """
  })
}

test "a margin of zero is served" with scenarios {
  expect_report(
    "- -s 1000 -t 10 -f 150 -d 0 --at 2000:10 --power 0.25 --need 69",
    "0\n500\n0\n",
    """
      receiver at 2000 m, 10.00 m up
        diffraction 0.00 dB, path loss 81.99 dB, field 69.00 dBuV/m
        margin 0.00 dB, served
        receiver masts: 0-81 m
      transmitter masts: 0-81 m
      """,
  )
}

test "a taller mast isn't always better" with scenarios {
  expect_report(
    "- -s 1000 -t 20 -f 900 --at 4000:90 --need 25",
    "40\n90\n110\n120\n30\n",
    """
      receiver at 4000 m, 90.00 m up
        edge at 1000 m: level 2, v 0.55, 10.67 dB
        edge at 2000 m: level 1, v 1.55, 17.03 dB
        edge at 3000 m: level 2, v 0.55, 10.67 dB
        diffraction 38.37 dB, path loss 141.94 dB, field 24.36 dBuV/m
        margin -0.64 dB, not served
        receiver masts: 56-82, 92-300 m
      transmitter masts: 0-12, 22-300 m
      """,
  )
}

// The masts that are listed for this link are 56-82 and 92-300 m, and 0-12 and 22-300 m.
test "running again at either side of each boundary agrees with the list" with scenarios {
  (mast, height, is_served) = each(
    (20, 55, false),
    (20, 56, true),
    (20, 82, true),
    (20, 83, false),
    (20, 91, false),
    (20, 92, true),
    (12, 90, true),
    (13, 90, false),
    (21, 90, false),
    (22, 90, true),
  )
  with_tool(() => {
    arguments = "- -s 1000 -t {mast} -f 900 --at 4000:{height} --need 25"
    expect run_command(arguments, input: "40\n90\n110\n120\n30\n").stdout
      .contains(if is_served { "dB, served" } else { "dB, not served" })
  })
}

test "a transmitter's mast has to serve every receiver" with scenarios {
  expect_report(
    "- -s 1000 -t 25 -f 900 --at 4000:10 --at 2000:5 --need 20",
    "30\n100\n120\n120\n100\n",
    """
      receiver at 4000 m, 10.00 m up
        edge at 1000 m: level 2, v 1.37, 16.11 dB
        edge at 2000 m: level 1, v 2.91, 22.15 dB
        edge at 3000 m: level 2, v 0.55, 10.67 dB
        diffraction 48.93 dB, path loss 152.50 dB, field 13.80 dBuV/m
        margin -6.20 dB, not served
        receiver masts: 17-300 m
      receiver at 2000 m, 5.00 m up
        edge at 1000 m: level 1, v 1.10, 14.53 dB
        diffraction 14.53 dB, path loss 112.09 dB, field 54.22 dBuV/m
        margin 34.22 dB, served
        receiver masts: 0-300 m
      transmitter masts: 3-21, 39-300 m
      """,
  )
}

test "a list of masts may have just one height" with scenarios {
  expect_report(
    "- -s 5 -t 10 -f 900 --at 5:10 --need 120.7",
    "0\n0\n",
    """
      receiver at 5 m, 10.00 m up
        diffraction 0.00 dB, path loss 45.51 dB, field 120.79 dBuV/m
        margin 0.09 dB, served
        receiver masts: 10 m
      transmitter masts: 10 m
      """,
  )
}

test "no mast may work" with scenarios {
  expect_report(
    "- -s 500 -t 10 -f 433.92 -d 3 --at 4000:3 --need 70",
    "0\n100\n140\n160\n140\n100\n0\n0\n0\n",
    """
      receiver at 4000 m, 3.00 m up
        edge at 500 m: level 2, v 3.73, 24.27 dB
        edge at 1000 m: level 3, v 1.08, 14.41 dB
        edge at 1500 m: level 1, v 8.48, 31.42 dB
        edge at 2000 m: level 2, v 0.97, 13.73 dB
        diffraction 83.83 dB, path loss 181.07 dB, field -21.10 dBuV/m
        margin -91.10 dB, not served
        receiver masts: none
      transmitter masts: none
      """,
  )
}
