// What the earth's curve does to the report and the picture.
import server/scenarios { read_file_bytes, run_command }
import ../main { expect_report, sketch, with_tool }

test "a long link is clear on a flat earth" with scenarios {
  expect_report(
    "- -s 25000 -t 30 -f 5800 --at 50000:30 --power 30 --need 65",
    "100\n110\n100\n",
    """
      receiver at 50000 m, 30.00 m up
        diffraction 0.00 dB, path loss 141.70 dB, field 70.79 dBuV/m
        margin 5.79 dB, served
        receiver masts: 0-300 m
      transmitter masts: 0-300 m
      """,
  )
}

test "the same link fails on a round one" with scenarios {
  expect_report(
    "- -s 25000 -t 30 -f 5800 --at 50000:30 --power 30 --need 65 -k 1.33",
    "100\n110\n100\n",
    """
      receiver at 50000 m, 30.00 m up
        edge at 25000 m: level 1, v 0.94, 13.53 dB
        diffraction 13.53 dB, path loss 155.23 dB, field 57.26 dBuV/m
        margin -7.74 dB, not served
        receiver masts: 65-300 m
      transmitter masts: 65-300 m
      """,
  )
}

test "level ground bulges into the path, and K is rounded" with scenarios {
  expect_report(
    "- -s 10000 -t 20 -f 156.8 -d 3 --at 60000:10 --at 20000:10 -k {each("1.3333", "1.326")}",
    "0\n0\n0\n0\n0\n0\n0\n",
    """
      receiver at 60000 m, 10.00 m up
        edge at 20000 m: level 2, v 0.06, 6.59 dB
        edge at 30000 m: level 1, v 0.32, 8.78 dB
        edge at 40000 m: level 2, v 0.11, 6.95 dB
        edge at 50000 m: level 3, v 0.01, 6.15 dB
        diffraction 28.47 dB, path loss 140.39 dB, field 10.74 dBuV/m
      receiver at 20000 m, 10.00 m up
        edge at 10000 m: level 1, v -0.13, 4.91 dB
        diffraction 4.91 dB, path loss 107.29 dB, field 43.84 dBuV/m
      """,
  )
}

test "the curve can change which ridges count, and so lower the loss" with scenarios {
  expect_report(
    "- -s 1000 -t 20 -f 900 --at 5000:10 -k 1.33",
    "0\n50\n70\n80\n70\n60\n",
    """
      receiver at 5000 m, 10.00 m up
        edge at 1000 m: level 2, v 0.96, 13.67 dB
        edge at 3000 m: level 1, v 2.15, 19.62 dB
        diffraction 33.29 dB, path loss 138.80 dB, field 27.50 dBuV/m
      """,
  )
}

test "at depth 0, K makes no difference" with scenarios {
  expect_report(
    "- -s 100000 -t 10 -f 150 -d 0 --at 200000:10 {each("", "-k 1", "-k 0.32", "-k 100")}",
    "0\n500\n0\n",
    """
      receiver at 200000 m, 10.00 m up
        diffraction 0.00 dB, path loss 121.99 dB, field 28.75 dBuV/m
      """,
  )
}

test "K may be at either end of its range" with scenarios {
  with_tool(() => {
    expect run_command("ridge -t 1 -f 1 --at 4:1 -k {each("0.1", "100")}").exit_code == 0
  })
}

test "a receiver may be lowered by nearly 10,000 m" with scenarios {
  expect_report(
    "- -s 178000 -t 10000 -f 150 --at 356000:10 -k 1",
    "0\n0\n0\n",
    """
      receiver at 356000 m, 10.00 m up
        diffraction 0.00 dB, path loss 127.00 dB, field 23.74 dBuV/m
      """,
  )
}

const long_hills = "220\n90\n180\n60\n205\n80\n150\n40\n70\n"

test "every receiver and every mast allows for the curve" with scenarios {
  with_tool(() => {
    receivers = "--at 40000:15 --at 25000:10 --at 15000:2"
    options = "--power 20 --need 38 --k-factor 0.67 -o out.ppm --width 16 --height 6"
    result = run_command("- -s 5000 -t 25 -f 900 {receivers} {options}", input: long_hills)
    expect result.exit_code == 0 and result.stderr == ""
    expect read_file_bytes("out.ppm") is not none
    expect result.stdout == """
      receiver at 40000 m, 15.00 m up
        edge at 20000 m: level 1, v 2.13, 19.55 dB
        edge at 30000 m: level 2, v 0.58, 10.92 dB
        diffraction 30.47 dB, path loss 154.04 dB, field 32.26 dBuV/m
        margin -5.74 dB, not served
        receiver masts: 45-300 m
      receiver at 25000 m, 10.00 m up
        edge at 20000 m: level 1, v 3.71, 24.23 dB
        diffraction 24.23 dB, path loss 143.72 dB, field 42.58 dBuV/m
        margin 4.58 dB, served
        receiver masts: 0-300 m
      receiver at 15000 m, 2.00 m up
        edge at 10000 m: level 1, v 2.67, 21.42 dB
        diffraction 21.42 dB, path loss 136.48 dB, field 49.83 dBuV/m
        margin 11.83 dB, served
        receiver masts: 0-300 m
      transmitter masts: 115-300 m

      """
  })
}

test "the curve makes more of the air grey, and leaves the hills where they are" with scenarios {
  with_tool(() => {
    arguments = "- -s 5000 -t 25 -f 900 --power 20 --need 38"
    flat = sketch(arguments, input: long_hills).join("")
    round = sketch("{arguments} -k 0.67", input: long_hills).join("")
    expect round.count("-") > flat.count("-")
    expect round.bytes.map(pixel => pixel == '#') == flat.bytes.map(pixel => pixel == '#')
  })
}
