// Runs the real main on a simulated machine, for the tests in command/, which go by subject.
import server/scenarios { CommandResult, read_file_bytes, run_command }
import ./helpers { is_green, is_grey }

pub const ridge = "0\n0\n90\n0\n0\n"

pub const two_ridges = "40\n0\n90\n0\n70\n0\n0\n"

// A profile, the options for a link over it, and that link's report.
pub const survey = "0\n50\n0\n"
pub const survey_link = "-s 1000 -t 10 -f 900 --at 2000:2"
pub const survey_report = """
  receiver at 2000 m, 2.00 m up
    edge at 1000 m: level 1, v 4.82, 26.50 dB
    diffraction 26.50 dB, path loss 124.05 dB, field 42.25 dBuV/m

  """

pub fn with_tool(scene: fn()) {
  scenarios.run(main, autostart: false, files: [("ridge", ridge)], scene)
}

pub fn refusal(message: Str) -> CommandResult {
  CommandResult { exit_code: 2, stderr: "shadow: {message}\n" }
}

pub fn expect_report(arguments: Str, input: Str, lines: Str) {
  with_tool(() => {
    expect run_command(arguments, input: input) == CommandResult { stdout: "{lines}\n" }
  })
}

// Runs the command, and gives each pixel a letter: # for terrain, - for grey, and else . for a
// weak field, o for a middling one and O for a strong one.
pub fn sketch(arguments: Str, input: Str = "") -> List<Text> {
  expect run_command("{arguments} --width 16 --height 6 -o out.ppm", input: input)
    == CommandResult {}
  file = read_file_bytes("out.ppm") else panic("no picture was saved")
  pixels = file.strip_prefix("P6\n16 6\n255\n") else panic("the header is wrong")
  pixels.chunks(16 * 3).map(row => row.chunks(3).map(letter).join(""))
}

fn letter(rgb: [u8]) -> Text {
  pixel = canvas.Pixel { red: rgb[0], green: rgb[1], blue: rgb[2] }
  if is_green(pixel) {
    "#"
  } else if is_grey(pixel) {
    "-"
  } else if pixel.red > 235 {
    "O"
  } else if pixel.red > 150 {
    "o"
  } else {
    "."
  }
}
