// These tests run the real main on a simulated machine.
import file_details
import server/scenarios {
  CommandResult, main_host, read_file, read_file_bytes, run_command, start_command, write_file,
}
import ./helpers { is_green, is_grey }

const ridge = "0\n0\n90\n0\n0\n"

fn with_tool(scene: fn()) {
  scenarios.run(main, autostart: false, files: [("ridge", ridge)], scene)
}

// Runs the command, and gives each pixel a letter: # for terrain, - for grey, and else . for a
// weak field, o for a middling one and O for a strong one.
fn sketch(arguments: Str, input: Str = "") -> List<Text> {
  expect run_command("{arguments} --width 16 --height 6 -o out.ppm", input: input)
    == CommandResult {}
  file = read_file_bytes("out.ppm") else panic("no picture was saved")
  pixels = file.strip_prefix("P6\n16 6\n255\n") else panic("the header is wrong")
  pixels.chunks(16 * 3).map(row => row.chunks(3).map(letter).join(""))
}

fn letter(rgb: [u8]) -> Text {
  pixel = canvas.Pixel { red: rgb[0], green: rgb[1], blue: rgb[2] }
  if is_green(pixel) {
    "#"
  } else if is_grey(pixel) {
    "-"
  } else if pixel.red > 235 {
    "O"
  } else if pixel.red > 150 {
    "o"
  } else {
    "."
  }
}

fn refusal(message: Str) -> CommandResult {
  CommandResult { exit_code: 2, stderr: "shadow: {message}\n" }
}

// In centimetres. Low ridges whose crests make an arch have edges at many levels, and their shadow
// stays within the legend's colors. Each crest is just over 2 cm above its neighbors' path.
const arch =
  List.filled_by(41, i => terrain.Height(if i % 2 == 1 { 300 + 5 * i * (40 - i) / 8 } else { 0 }))

fn arch_picture(spacing: Spacing, depth: Depth, top: geometry.Y?) -> List<u8> {
  site = Site(Profile(arch, spacing), 257, 433.92, depth)
  chart.draw(site, View.of(site, top) else panic("there's air"), 40, 12).to_ppm()
}

test "a ridge casts a shadow" with scenarios {
  with_tool(() => {
    expect sketch("ridge -t 20 -f 900 -s 500") == [
      "OOOOOOOOOOOooooo",
      "OOOOOOOOoooooooo",
      "OOOOOOO##ooooooo",
      "OOOOOO####oooooo",
      "OOOOO######.....",
      "OOOO########....",
    ]
  })
}

test "the air that doesn't meet the need is grey, and the rest is as it was" with scenarios {
  with_tool(() => {
    expect sketch("ridge -t 20 -f 900 -s 500 {each("--need 45", "--need -55 --power -100")}") == [
      "OOOOOOOOOOOooooo",
      "OOOOOOOOooooooo-",
      "OOOOOOO##-------",
      "OOOOOO####------",
      "OOOOO######-----",
      "OOOO########----",
    ]
  })
}

test "at depth 0 there's no shadow" with scenarios {
  with_tool(() => {
    expect sketch("- -t 20 -f 900 -s 500 -d 0", input: ridge) == [
      "OOOOOOOOOOOOOOOO",
      "OOOOOOOOOOOOOOOO",
      "OOOOOOO##OOOOOOO",
      "OOOOOO####OOOOOO",
      "OOOOO######OOOOO",
      "OOOO########OOOO",
    ]
  })
}

test "each option reaches the picture" with scenarios {
  (arguments, spacing, depth, top) = each(
    ("", 1, 2, none),
    ("-s 30", 30, 2, none),
    ("--spacing 7 -d 0", 7, 0, none),
    ("-s 30 -d 1", 30, 1, none),
    ("-s 30 --depth 3", 30, 3, none),
    ("-s 30 -d 4", 30, 4, none),
    ("-s 30 -d 100", 30, 100, none),
    ("-s 30 --top 61.5", 30, 2, some(6150)),
  )
  with_tool(() => {
    write_file("arch", arch.map(height => "{geometry.metres(height)}").join("\n"))
    expect run_command("arch -t 2.57 -f 433.92 --width 40 --height 12 -o p {arguments}")
      == CommandResult {}
    expect read_file_bytes("p") == arch_picture(spacing, depth, top)
  })
}

// Otherwise the test above couldn't tell a wrong depth or spacing from the right one.
test "the arch looks different at each depth and spacing" {
  spacing = each(1, 30)
  pictures = [0, 1, 2, 3, 4, 5, 100].map(depth => arch_picture(spacing, depth, none))
  expect Set.of(pictures).size == 7
  expect not pictures.has(arch_picture(spacing + 1, 2, none))
}

test "a byte-order mark, CR LF and a comment that isn't UTF-8 make no difference" with scenarios {
  with_tool(() => {
    write_file("windows", concat(["\u{feff}0\r\n0\r\n90 # H", [0xf6], "he\r\n0\r\n0"]))
    expect sketch("windows -t 20 -f 900 -s 500") == sketch("ridge -t 20 -f 900 -s 500")
  })
}

test "bad input is refused, and nothing is saved" with scenarios {
  with_tool(() => {
    write_file("bad", "1\ntall\n")
    expect run_command("bad -t 1 -f 1 -o p") == refusal("line 2: expected one height in metres")
    expect run_command("- -t 1 -f 1 -o p", input: "1\n\n-32768\n")
      == refusal("line 3: a height must be from -10000 to 10000 metres")
    expect run_command("- -t 1 -f 1 -o p") == refusal("a profile needs at least two heights")
    expect run_command("x -t 1 -f 1 -o p") == refusal("\"x\": no such file or folder")
    expect run_command("ridge -t 1 -f 1 --top 0 -o p")
      == refusal("--top must be above the lowest ground")
    expect read_file("p") is none
  })
}

fn missing_height(line: Int, reason: Str) -> CommandResult {
  refusal("line {line}: a height seems to be missing, {reason}")
}

const comment_reason = "or else a comment needs a space after its #"
const blank_reason = "since the line is blank"
const no_data_reason = "since -9999 marks a gap in the data"

test "a missing height is refused, and nothing is drawn" with scenarios {
  (input, line, reason) = each(
    ("0\n#N/A\n50\n0\n", 2, comment_reason),
    ("# from the survey\n\n  #VALUE!\n0\n50\n0\n", 3, comment_reason),
    ("\u{feff}#N/A\r\n50\r\n0\r\n", 1, comment_reason),
    ("0\n50\n\n0\n", 3, blank_reason),
    ("\r\n0\r\n50\r\n \t\r\n\r\n# the far side\r\n0\r\n", 4, blank_reason),
    ("0\n50\n0\n-9999.0 # void\n", 4, no_data_reason),
  )
  with_tool(() => {
    arguments = "- -s 100 -t 10 -f 900 --width 2 --height 1 {each("", "-o p")}"
    expect run_command(arguments, input: input) == missing_height(line, reason)
    expect read_file("p") is none
  })
}

test "other comments, and blank lines at either end, make no difference" with scenarios {
  with_tool(() => {
    arguments = "- -s 100 -t 10 -f 900 --width 40 --height 15"
    noted = "#------\n# A hill\n\n0 #mast\n#\n# the crest\n50#N/A\n-9998.99\n0\n\n# the end\n\n"
    expect run_command("{arguments} -o noted", input: noted) == CommandResult {}
    expect run_command("{arguments} -o bare", input: "0\n50\n-9998.99\n0\n") == CommandResult {}
    expect read_file_bytes("noted") is some(picture) and read_file_bytes("bare") == picture
  })
}

// The input is left open, so a command that held on to it until its end would never answer.
test "a bad line is refused as soon as it's read" (heights: List<terrain.Height>) with scenarios {
  (line, problem) = each(
    ("431000 5620000 87.5", "expected one height in metres"),
    ("-32768", "a height must be from -10000 to 10000 metres"),
    ("#N/A", "a height seems to be missing, {comment_reason}"),
    ("-9999", "a height seems to be missing, {no_data_reason}"),
  )
  sound = heights.filter(height => height != -999_900)
  with_tool(() => {
    command = start_command("- -t 1 -f 1 -o p")
    for height in sound { command.type_text("{geometry.metres(height)}\n") }
    command.type_text("{line}\n")
    expect command.wait_for_exit(1s) == 2
    expect command.stderr() == "shadow: line {sound.size + 1}: {problem}\n"
  })
}

test "an option that's out of range is refused by name" with scenarios {
  (arguments, option) = each(
    ("-t -1 -f 1", "--tx-height"),
    ("-t 1 -f 0", "--frequency"),
    ("-t 1 -f nan", "--frequency"),
    ("-t 1", "--frequency"),
    ("-t 1 -f 1 -s 0", "--spacing"),
    ("-t 1 -f 1 -s 2.5", "--spacing"),
    ("-t 1 -f 1 -d -1", "--depth"),
    ("-t 1 -f 1 --top 1e9", "--top"),
    ("-t 1 -f 1 --width 0", "--width"),
    ("-t 10000.01 -f 1", "--tx-height"),
    ("-t 1 -f 0.0029", "--frequency"),
    ("-t 1 -f 3000000.1", "--frequency"),
    ("-t 1 -f 1 -s 1000001", "--spacing"),
    ("-t 1 -f 1 -d 101", "--depth"),
    ("-t 1 -f 1 --top 30000.01", "--top"),
    ("-t 1 -f 1 --height 16385", "--height"),
    ("-t 1 -f 1 --power 100.001", "--power"),
    ("-t 1 -f 1 --power -100.01 --at 1:1", "--power"),
    ("-t 1 -f 1 --power nan", "--power"),
    ("-t 1 -f 1 --need 200.001", "--need"),
    ("-t 1 -f 1 --need -200.01 --at 1:1", "--need"),
    ("-t 1 -f 1 --need loud", "--need"),
    ("-t 1 -f 1 --k-factor 0.09 --at 1:1", "--k-factor"),
    ("-t 1 -f 1 -k 0.099", "--k-factor"),
    ("-t 1 -f 1 -k 100.001", "--k-factor"),
    ("-t 1 -f 1 -k -1", "--k-factor"),
    ("-t 1 -f 1 -k nan", "--k-factor"),
    ("-t 1 -f 1 -k 4/3", "--k-factor"),
    ("-t 1 -f 1 -k ''", "--k-factor"),
  )
  with_tool(() => {
    result = run_command("ridge {arguments}")
    expect result.exit_code == 2 and result.stdout == ""
    expect result.stderr.lines()[0].contains(option)
  })
}

test "the profile is never overwritten" with scenarios {
  with_tool(() => {
    expect run_command("ridge -t 1 -f 1 -o ./ridge")
      == refusal("the picture would overwrite the profile")
    expect read_file("ridge") == ridge
  })
}

test "the picture doesn't go to a terminal, but can be saved from one" with scenarios {
  with_tool(() => {
    expect run_command("ridge -t 1 -f 1 --width 2 --height 1", has_terminal: true)
      == refusal("a picture can't be shown here, so name a file with --out")

    expect run_command("ridge -t 1 -f 1 --width 2 --height 1 -o p", has_terminal: true)
      == CommandResult {}
    expect read_file_bytes("p")?.size == "P6\n2 1\n255\n".size + 6
  })
}

test "the picture can be piped from a terminal" with scenarios {
  with_tool(() => {
    arguments = "ridge -t 1 -f 1 --width 2 --height 1"
    piped = start_command(arguments, has_piped_output: true, has_terminal: true)
    expect piped.wait_for_exit(1s) == 0
    expect run_command("{arguments} -o p") == CommandResult {}
    expect read_file_bytes("p") == piped.stdout_bytes()
    expect piped.terminal_output() == ""
  })
}

test "a picture that can't be saved is reported" with scenarios {
  with_tool(() => {
    result = run_command("ridge -t 1 -f 1 --width 2 --height 1 -o missing/p")
    expect result.exit_code == 3 and result.stdout == ""
    expect result.stderr.starts_with("shadow: couldn't write the picture: ")
  })
}

// The rest of these tests are of the link report.

const two_ridges = "40\n0\n90\n0\n70\n0\n0\n"

fn expect_report(arguments: Str, input: Str, lines: Str) {
  with_tool(() => {
    expect run_command(arguments, input: input) == CommandResult { stdout: "{lines}\n" }
  })
}

test "a report lists the edges that count" with scenarios {
  expect_report(
    "- -s 1000 -t 20 -f 900 --at 6000:0",
    "40\n0\n90\n0\n70\n0\n0\n",
    """
      receiver at 6000 m, 0.00 m up
        edge at 2000 m: level 1, v 3.36, 23.37 dB
        edge at 4000 m: level 2, v 1.94, 18.79 dB
        diffraction 42.16 dB, path loss 149.26 dB, field 17.05 dBuV/m
      """,
  )
}

test "the report goes to a terminal too, and --out adds the picture" with scenarios {
  with_tool(() => {
    arguments = "ridge -t 20 -f 900 -s 500 --width 16 --height 6"
    piped = run_command("{arguments} --at 2000:1")
    expect piped.stdout.starts_with("receiver at 2000 m, 1.00 m up\n")
    shown = run_command("{arguments} --at 2000:1", has_terminal: true)
    expect shown.exit_code == 0 and shown.stdout.lines() == piped.stdout.lines()
    expect run_command("{arguments} --at 2000:1 -o both") == piped
    expect run_command("{arguments} -o alone") == CommandResult {}
    expect read_file_bytes("both") is some(picture) and read_file_bytes("alone") == picture
  })
}

test "a receiver that's malformed or out of range is refused by name" with scenarios {
  receiver = each(
    "6001:2",
    "0:2",
    "-1:2",
    "1.5:2",
    "99999999999999999999:2",
    "1:-0.001",
    "1:10000.001",
    "1:nan",
    "1:inf",
    "1",
    "1:",
    ":2",
    "1:2:3",
    "''",
  )
  with_tool(() => {
    result = run_command(
      "- -s 1000 -t 20 -f 900 --at 3000:2 --at {receiver} -o out.ppm",
      input: two_ridges,
    )
    expect result.exit_code == 2 and result.stdout == "" and result.stderr.contains("--at")
    expect read_file("out.ppm") is none
  })
}

test "a receiver may be at either end of both ranges" with scenarios {
  with_tool(() => {
    result = run_command("ridge -t 1 -f 1 --at 4:10000 --at 1:-0 --at 4:0.126")
    expect result.stdout.lines().filter(line => line.starts_with("receiver")) == [
      "receiver at 4 m, 10000.00 m up",
      "receiver at 1 m, 0.00 m up",
      "receiver at 4 m, 0.13 m up",
    ]
  })
}

test "there's no report if the top is refused or the picture can't be saved" with scenarios {
  with_tool(() => {
    expect run_command("ridge -t 1 -f 1 --at 4:1 --top 0")
      == refusal("--top must be above the lowest ground")
    result = run_command("ridge -t 1 -f 1 --at 4:1 --width 2 --height 1 -o missing/p")
    expect result.exit_code == 3 and result.stdout == ""
  })
}

test "receivers come in the order given, and the power adds to each field" with scenarios {
  expect_report(
    "- -s 1000 -t 30 -f 150 --at 700:5 --at 4000:40 --at 3333:0 --at 2000:1.5 --power -3.5",
    "0\n0\n20\n0\n7\n",
    """
      receiver at 700 m, 5.00 m up
        diffraction 0.00 dB, path loss 72.88 dB, field 74.36 dBuV/m
      receiver at 4000 m, 40.00 m up
        edge at 2000 m: level 1, v -0.59, 1.34 dB
        diffraction 1.34 dB, path loss 89.35 dB, field 57.89 dBuV/m
      receiver at 3333 m, 0.00 m up
        edge at 2000 m: level 1, v 0.23, 8.05 dB
        diffraction 8.05 dB, path loss 94.48 dB, field 52.76 dBuV/m
      receiver at 2000 m, 1.50 m up
        diffraction 0.00 dB, path loss 81.99 dB, field 65.25 dBuV/m
      """,
  )
}

test "a report on two receivers, with its picture" with scenarios {
  with_tool(() => {
    write_file("hills.txt", two_ridges)
    result = run_command(
      "hills.txt -s 1000 -t 20 -f 900 --at 6000:2 --at 3000:10 --power 10 --need 40 -o out.ppm --width 16 --height 6"
    )
    expect result.exit_code == 0 and result.stderr == ""
    expect read_file_bytes("out.ppm") is not none
    expect result.stdout == """
      receiver at 6000 m, 2.00 m up
        edge at 2000 m: level 1, v 3.31, 23.26 dB
        edge at 4000 m: level 2, v 1.86, 18.46 dB
        diffraction 41.72 dB, path loss 148.82 dB, field 27.49 dBuV/m
        margin -12.51 dB, not served
        receiver masts: 43-300 m
      receiver at 3000 m, 10.00 m up
        edge at 2000 m: level 1, v 6.01, 28.41 dB
        diffraction 28.41 dB, path loss 129.49 dB, field 46.82 dBuV/m
        margin 6.82 dB, served
        receiver masts: 0-300 m
      transmitter masts: 62-300 m

      """
  })
}

test "a taller mast isn't always better" with scenarios {
  expect_report(
    "- -s 1000 -t 20 -f 900 --at 4000:90 --need 25",
    "40\n90\n110\n120\n30\n",
    """
      receiver at 4000 m, 90.00 m up
        edge at 1000 m: level 2, v 0.55, 10.67 dB
        edge at 2000 m: level 1, v 1.55, 17.03 dB
        edge at 3000 m: level 2, v 0.55, 10.67 dB
        diffraction 38.37 dB, path loss 141.94 dB, field 24.36 dBuV/m
        margin -0.64 dB, not served
        receiver masts: 56-82, 92-300 m
      transmitter masts: 0-12, 22-300 m
      """,
  )
}

test "a transmitter's mast has to serve every receiver" with scenarios {
  expect_report(
    "- -s 1000 -t 25 -f 900 --at 4000:10 --at 2000:5 --need 20",
    "30\n100\n120\n120\n100\n",
    """
      receiver at 4000 m, 10.00 m up
        edge at 1000 m: level 2, v 1.37, 16.11 dB
        edge at 2000 m: level 1, v 2.91, 22.15 dB
        edge at 3000 m: level 2, v 0.55, 10.67 dB
        diffraction 48.93 dB, path loss 152.50 dB, field 13.80 dBuV/m
        margin -6.20 dB, not served
        receiver masts: 17-300 m
      receiver at 2000 m, 5.00 m up
        edge at 1000 m: level 1, v 1.10, 14.53 dB
        diffraction 14.53 dB, path loss 112.09 dB, field 54.22 dBuV/m
        margin 34.22 dB, served
        receiver masts: 0-300 m
      transmitter masts: 3-21, 39-300 m
      """,
  )
}

test "no mast may work" with scenarios {
  expect_report(
    "- -s 500 -t 10 -f 433.92 -d 3 --at 4000:3 --need 70",
    "0\n100\n140\n160\n140\n100\n0\n0\n0\n",
    """
      receiver at 4000 m, 3.00 m up
        edge at 500 m: level 2, v 3.73, 24.27 dB
        edge at 1000 m: level 3, v 1.08, 14.41 dB
        edge at 1500 m: level 1, v 8.48, 31.42 dB
        edge at 2000 m: level 2, v 0.97, 13.73 dB
        diffraction 83.83 dB, path loss 181.07 dB, field -21.10 dBuV/m
        margin -91.10 dB, not served
        receiver masts: none
      transmitter masts: none
      """,
  )
}

test "a margin of zero is served" with scenarios {
  expect_report(
    "- -s 1000 -t 10 -f 150 -d 0 --at 2000:10 --power 0.25 --need 69",
    "0\n500\n0\n",
    """
      receiver at 2000 m, 10.00 m up
        diffraction 0.00 dB, path loss 81.99 dB, field 69.00 dBuV/m
        margin 0.00 dB, served
        receiver masts: 0-81 m
      transmitter masts: 0-81 m
      """,
  )
}

test "of two ridges that tie, the nearer is the main edge" with scenarios {
  expect_report(
    "- -s 1000 -t 10 -f 900 --at 4000:10",
    "0\n50\n0\n50\n0\n",
    """
      receiver at 4000 m, 10.00 m up
        edge at 1000 m: level 1, v 3.58, 23.92 dB
        edge at 3000 m: level 2, v 2.53, 20.98 dB
        diffraction 44.90 dB, path loss 148.47 dB, field 17.83 dBuV/m
      """,
  )
}

test "within a wavelength, a receiver has the figures of one wavelength" with scenarios {
  expect_report(
    "- -s 1000 -t 0 -f 3 --at 50:0 --at 200:0",
    "0\n0\n",
    """
      receiver at 50 m, 0.00 m up
        diffraction 0.00 dB, path loss 21.98 dB, field 94.78 dBuV/m
      receiver at 200 m, 0.00 m up
        diffraction 0.00 dB, path loss 28.01 dB, field 88.75 dBuV/m
      """,
  )
}

test "a list of masts may have just one height" with scenarios {
  expect_report(
    "- -s 5 -t 10 -f 900 --at 5:10 --need 120.7",
    "0\n0\n",
    """
      receiver at 5 m, 10.00 m up
        diffraction 0.00 dB, path loss 45.51 dB, field 120.79 dBuV/m
        margin 0.09 dB, served
        receiver masts: 10 m
      transmitter masts: 10 m
      """,
  )
}

test "the command's picture has the power, the need and the receivers" with scenarios {
  with_tool(() => {
    options = "--at 2000:2 --at 700:10 --power 10.004 --need 40.006 --width 480 --height 200"
    expect run_command("ridge -s 500 -t 20 -f 900 {options} -o p").exit_code == 0
    site = Site(Profile([0, 0, 9000, 0, 0], 500), 2000, 900.0, 2)
    view = View.of(site, none) else panic("there's air")
    receivers = [Receiver { distance: 2000, height: 200 }, Receiver { distance: 700, height: 1000 }]
    expect read_file_bytes("p")
      == chart.draw(site, view, 480, 200, Budget { power: 1000, need: 4001 }, receivers).to_ppm()
  })
}

// The masts that are listed for this link are 56-82 and 92-300 m, and 0-12 and 22-300 m.
test "running again at either side of each boundary agrees with the list" with scenarios {
  (mast, height, is_served) = each(
    (20, 55, false),
    (20, 56, true),
    (20, 82, true),
    (20, 83, false),
    (20, 91, false),
    (20, 92, true),
    (12, 90, true),
    (13, 90, false),
    (21, 90, false),
    (22, 90, true),
  )
  with_tool(() => {
    arguments = "- -s 1000 -t {mast} -f 900 --at 4000:{height} --need 25"
    expect run_command(arguments, input: "40\n90\n110\n120\n30\n").stdout
      .contains(if is_served { "dB, served" } else { "dB, not served" })
  })
}

// The rest of these tests are of the earth's curve.

test "a long link is clear on a flat earth" with scenarios {
  expect_report(
    "- -s 25000 -t 30 -f 5800 --at 50000:30 --power 30 --need 65",
    "100\n110\n100\n",
    """
      receiver at 50000 m, 30.00 m up
        diffraction 0.00 dB, path loss 141.70 dB, field 70.79 dBuV/m
        margin 5.79 dB, served
        receiver masts: 0-300 m
      transmitter masts: 0-300 m
      """,
  )
}

test "the same link fails on a round one" with scenarios {
  expect_report(
    "- -s 25000 -t 30 -f 5800 --at 50000:30 --power 30 --need 65 -k 1.33",
    "100\n110\n100\n",
    """
      receiver at 50000 m, 30.00 m up
        edge at 25000 m: level 1, v 0.94, 13.53 dB
        diffraction 13.53 dB, path loss 155.23 dB, field 57.26 dBuV/m
        margin -7.74 dB, not served
        receiver masts: 65-300 m
      transmitter masts: 65-300 m
      """,
  )
}

test "level ground bulges into the path, and K is rounded" with scenarios {
  expect_report(
    "- -s 10000 -t 20 -f 156.8 -d 3 --at 60000:10 --at 20000:10 -k {each("1.3333", "1.326")}",
    "0\n0\n0\n0\n0\n0\n0\n",
    """
      receiver at 60000 m, 10.00 m up
        edge at 20000 m: level 2, v 0.06, 6.59 dB
        edge at 30000 m: level 1, v 0.32, 8.78 dB
        edge at 40000 m: level 2, v 0.11, 6.95 dB
        edge at 50000 m: level 3, v 0.01, 6.15 dB
        diffraction 28.47 dB, path loss 140.39 dB, field 10.74 dBuV/m
      receiver at 20000 m, 10.00 m up
        edge at 10000 m: level 1, v -0.13, 4.91 dB
        diffraction 4.91 dB, path loss 107.29 dB, field 43.84 dBuV/m
      """,
  )
}

test "at depth 0, K makes no difference" with scenarios {
  expect_report(
    "- -s 100000 -t 10 -f 150 -d 0 --at 200000:10 {each("", "-k 1", "-k 0.32", "-k 100")}",
    "0\n500\n0\n",
    """
      receiver at 200000 m, 10.00 m up
        diffraction 0.00 dB, path loss 121.99 dB, field 28.75 dBuV/m
      """,
  )
}

test "a receiver may be lowered by nearly 10,000 m" with scenarios {
  expect_report(
    "- -s 178000 -t 10000 -f 150 --at 356000:10 -k 1",
    "0\n0\n0\n",
    """
      receiver at 356000 m, 10.00 m up
        diffraction 0.00 dB, path loss 127.00 dB, field 23.74 dBuV/m
      """,
  )
}

const long_hills = "220\n90\n180\n60\n205\n80\n150\n40\n70\n"

test "every receiver and every mast allows for the curve" with scenarios {
  with_tool(() => {
    receivers = "--at 40000:15 --at 25000:10 --at 15000:2"
    options = "--power 20 --need 38 --k-factor 0.67 -o out.ppm --width 16 --height 6"
    result = run_command("- -s 5000 -t 25 -f 900 {receivers} {options}", input: long_hills)
    expect result.exit_code == 0 and result.stderr == ""
    expect read_file_bytes("out.ppm") is not none
    expect result.stdout == """
      receiver at 40000 m, 15.00 m up
        edge at 20000 m: level 1, v 2.13, 19.55 dB
        edge at 30000 m: level 2, v 0.58, 10.92 dB
        diffraction 30.47 dB, path loss 154.04 dB, field 32.26 dBuV/m
        margin -5.74 dB, not served
        receiver masts: 45-300 m
      receiver at 25000 m, 10.00 m up
        edge at 20000 m: level 1, v 3.71, 24.23 dB
        diffraction 24.23 dB, path loss 143.72 dB, field 42.58 dBuV/m
        margin 4.58 dB, served
        receiver masts: 0-300 m
      receiver at 15000 m, 2.00 m up
        edge at 10000 m: level 1, v 2.67, 21.42 dB
        diffraction 21.42 dB, path loss 136.48 dB, field 49.83 dBuV/m
        margin 11.83 dB, served
        receiver masts: 0-300 m
      transmitter masts: 115-300 m

      """
  })
}

test "the curve makes more of the air grey, and leaves the hills where they are" with scenarios {
  with_tool(() => {
    arguments = "- -s 5000 -t 25 -f 900 --power 20 --need 38"
    flat = sketch(arguments, input: long_hills).join("")
    round = sketch("{arguments} -k 0.67", input: long_hills).join("")
    expect round.count("-") > flat.count("-")
    expect round.bytes.map(pixel => pixel == '#') == flat.bytes.map(pixel => pixel == '#')
  })
}

test "a profile that would be lowered too far is refused, wherever the receivers are"
    with scenarios {
  options = each("--at 1000:10 -o out.ppm", "--at 1000:10 -d 0", "-o out.ppm", "")
  with_tool(() => {
    expect run_command("- -s 178500 -t 10 -f 150 -k 1 {options}", input: "0\n0\n0\n")
      == refusal("--k-factor would lower the last sample by more than 10000 m")
    expect read_file("out.ppm") is none
  })
}

test "the curve can change which ridges count, and so lower the loss" with scenarios {
  expect_report(
    "- -s 1000 -t 20 -f 900 --at 5000:10 -k 1.33",
    "0\n50\n70\n80\n70\n60\n",
    """
      receiver at 5000 m, 10.00 m up
        edge at 1000 m: level 2, v 0.96, 13.67 dB
        edge at 3000 m: level 1, v 2.15, 19.62 dB
        diffraction 33.29 dB, path loss 138.80 dB, field 27.50 dBuV/m
      """,
  )
}

test "K may be at either end of its range" with scenarios {
  with_tool(() => {
    expect run_command("ridge -t 1 -f 1 --at 4:1 -k {each("0.1", "100")}").exit_code == 0
  })
}

// The rest of these tests are of which side paths are clear.

// A profile that rises from sea level in this many equal steps, and falls in the same way.
fn sharp_ridge(metres: Int, steps: Int) -> Text {
  List
    .filled_by(2 * steps + 1, i => "{F64(min(i, 2 * steps - i) * metres) / F64(steps)}\n")
    .join("")
}

test "a sharp ridge is charged once, even if its heights aren't whole centimetres" with scenarios {
  spacing = each(4000, 5, 1)
  expect_report("- -s {spacing} -t 10 -f 150 --at 8000:1.5", sharp_ridge(100, 4000 / spacing), """
    receiver at 8000 m, 1.50 m up
      edge at 4000 m: level 1, v 2.11, 19.47 dB
      diffraction 19.47 dB, path loss 113.50 dB, field 37.24 dBuV/m
    """)
}

test "a slope that runs along a side path costs nothing, on any mast" with scenarios {
  expect_report("- -s 50 -t 10 -f 150 --at 4000:0 --need 50", sharp_ridge(25, 40), """
    receiver at 4000 m, 0.00 m up
      edge at 2000 m: level 1, v 0.63, 11.33 dB
      diffraction 11.33 dB, path loss 99.34 dB, field 51.40 dBuV/m
      margin 1.40 dB, served
      receiver masts: 0-300 m
    transmitter masts: 0-300 m
    """)
}

test "rounding the curve's drop doesn't make a slope an edge" with scenarios {
  expect_report("- -s 100 -t 10 -f 150 --at 10000:1.5 -k 1.33", sharp_ridge(100, 50), """
    receiver at 10000 m, 1.50 m up
      edge at 5000 m: level 1, v 1.92, 18.69 dB
      diffraction 18.69 dB, path loss 114.66 dB, field 36.08 dBuV/m
    """)
}

test "a ridge that's just 2 cm above a side path doesn't count" with scenarios {
  expect_report(
    "- -s 1000 -t 20 -f 900 --at 6000:0",
    "40\n0\n90\n0\n45.02\n0\n0\n",
    """
      receiver at 6000 m, 0.00 m up
        edge at 2000 m: level 1, v 3.36, 23.37 dB
        diffraction 23.37 dB, path loss 130.47 dB, field 35.84 dBuV/m
      """,
  )
}

test "one that's 3 cm above it costs its full loss" with scenarios {
  expect_report(
    "- -s 1000 -t 20 -f 900 --at 6000:0",
    "40\n0\n90\n0\n45.03\n0\n0\n",
    """
      receiver at 6000 m, 0.00 m up
        edge at 2000 m: level 1, v 3.36, 23.37 dB
        edge at 4000 m: level 2, v 0.00, 6.05 dB
        diffraction 29.42 dB, path loss 136.52 dB, field 29.79 dBuV/m
      """,
  )
}

// The rest of these tests are of what --out may replace.

const survey = "0\n50\n0\n"
const survey_link = "-s 1000 -t 10 -f 900 --at 2000:2"
const survey_report = """
  receiver at 2000 m, 2.00 m up
    edge at 1000 m: level 1, v 4.82, 26.50 dB
    diffraction 26.50 dB, path loss 124.05 dB, field 42.25 dBuV/m

  """

const not_a_picture = "--out names a file that isn't a picture, so it's been left as it was"

test "a survey that's piped in isn't replaced by its picture" with scenarios {
  with_tool(() => {
    write_file("hills.txt", survey)
    expect run_command("- {survey_link} --out hills.txt", input: survey) == refusal(not_a_picture)
    expect read_file("hills.txt") == survey
    expect run_command("hills.txt {survey_link}") == CommandResult { stdout: survey_report }
  })
}

test "an old picture or an empty file is replaced" with scenarios {
  (before, options, stdout) =
    each(("P6\n1 1\n255\nabc", survey_link, survey_report), ("", "-s 1000 -t 10 -f 900", ""))
  with_tool(() => {
    write_file("old", before)
    arguments = "- {options} --width 16 --height 6"
    expect run_command("{arguments} --out old", input: survey) == CommandResult { stdout }
    expect run_command("{arguments} --out new", input: survey) == CommandResult { stdout }
    expect read_file_bytes("new") is some(picture) and read_file_bytes("old") == picture
  })
}

fn set_mode(path: Path, mode: Int) {
  main_host().edit_disk(disk => with Fs, Disk, FileInfo, FileControl = edit disk {
    file_details.chmod(path, mode) catch e { panic("{e}") }
  })
}

fn make_link(target: Path, at: Path) {
  main_host().edit_disk(disk => with Fs, Disk, FileInfo, FileControl = edit disk {
    file_details.make_symlink(target, at) catch e { panic("{e}") }
  })
}

test "a file that can't be read is kept, whatever it holds" with scenarios {
  before = each(survey, "P6\n1 1\n255\nabc", "")
  with_tool(() => {
    write_file("out", before)
    set_mode("out", 0o200)
    expect run_command("- {survey_link} --out out", input: survey)
      == refusal("--out names a file that can't be read: \"out\": access is denied")
    set_mode("out", 0o600)
    expect read_file("out") == before
  })
}

test "any other refusal is named first" with scenarios {
  (arguments, input, message) = each(
    ("", "0\ntall\n", "line 2: expected one height in metres"),
    ("--at 3:1", survey, "--at must be within the profile's 2 m"),
    ("--top 0", survey, "--top must be above the lowest ground"),
  )
  with_tool(() => {
    expect run_command("- -t 1 -f 1 {arguments} --out ridge", input: input) == refusal(message)
    expect read_file("ridge") == ridge
  })
}

// The command waits for its profile, so the file can come after the run has begun.
test "whatever --out leads to is kept, unless it's empty or begins with P6" (rest: List<u8>)
    with scenarios {
  before = concat([each("", "P", "P6", "P3", "p6", " P6"), rest])
  (is_link, comes_late) = (each(false, true), each(false, true))
  with_tool(() => {
    name = if is_link { "kept" } else { "out" }
    if not comes_late { write_file(name, before) }
    if is_link { make_link("kept", "out") }
    command = start_command("- {survey_link} --width 1 --height 1 --out out")
    expect command.wait_for_exit(1s) is none
    if comes_late { write_file(name, before) }
    command.type_text(survey)
    command.close_input()
    exit_code = command.wait_for_exit(1s)
    after = read_file_bytes(name) else panic("the file is gone")
    if before.is_empty() or before.starts_with("P6") {
      expect exit_code == 0 and command.stdout() == survey_report
      expect after.starts_with("P6\n1 1\n255\n") and after.size == 14
    } else {
      expect after == before
      expect exit_code == 2 and command.stdout() == ""
      expect command.stderr() == "shadow: {not_a_picture}\n"
    }
  })
}

test "a bad top is named before a file that isn't a picture" with scenarios {
  with_tool(() => {
    write_file("notes.txt", "not a picture\n")
    expect run_command("- {survey_link} --top 20 --out notes.txt", input: "20\n50\n30\n")
      == refusal("--top must be above the lowest ground")
    expect read_file("notes.txt") == "not a picture\n"
  })
}

// Each run has the fault that's named, and the one that would be named next.
test "refusals come in the order of the steps" with scenarios {
  (arguments, input, message) = each(
    ("bad --out bad", "", "the picture would overwrite the profile"),
    ("- -s 178500 -k 1", "0\n0\n0\ntall\n", "line 4: expected one height in metres"),
    (
      "- -s 178500 -k 1 --at 357001:1",
      survey,
      "--k-factor would lower the last sample by more than 10000 m",
    ),
    ("- --at 3:1 --top 0", survey, "--at must be within the profile's 2 m"),
  )
  with_tool(() => {
    write_file("bad", "0\ntall\n")
    expect run_command("{arguments} -t 1 -f 1", input: input) == refusal(message)
  })
}

test "the picture isn't saved over the profile under another spelling" with scenarios {
  with_tool(() => {
    write_file("hills.txt", survey)
    expect run_command("hills.txt -s 1000 -t 10 -f 900 --out ./hills.txt")
      == refusal("the picture would overwrite the profile")
    expect read_file("hills.txt") == survey
  })
}

test "there's no report if the picture's folder is missing" with scenarios {
  with_tool(() => {
    result = run_command("- {survey_link} --out missing/out.ppm", input: survey)
    expect result.exit_code == 3 and result.stdout == ""
    expect result.stderr.starts_with("shadow: couldn't write the picture: ")
    expect read_file("missing/out.ppm") is none
  })
}

test "a bad height is refused even if it's beyond the last receiver" with scenarios {
  with_tool(() => {
    expect run_command("- -s 1000 -t 10 -f 900 --at 1000:2", input: "0\n50\n-32768\n0\n")
      == refusal("line 3: a height must be from -10000 to 10000 metres")
  })
}
