// Which profiles and options are refused, and which fault is named if there are several.
// Refusals that are about where the output goes are in destination.tests.
import server/scenarios {
  CommandResult, read_file, read_file_bytes, run_command, start_command, write_file,
}
import ../geometry
import ../main { refusal, ridge, sketch, survey, survey_link, two_ridges, with_tool }
import ../terrain

// The profile.

test "a byte-order mark, CR LF and a comment that isn't UTF-8 make no difference" with scenarios {
  with_tool(() => {
    write_file("windows", concat(["\u{feff}0\r\n0\r\n90 # H", [0xf6], "he\r\n0\r\n0"]))
    expect sketch("windows -t 20 -f 900 -s 500") == sketch("ridge -t 20 -f 900 -s 500")
  })
}

test "other comments, and blank lines at either end, make no difference" with scenarios {
  with_tool(() => {
    arguments = "- -s 100 -t 10 -f 900 --width 40 --height 15"
    noted = "#------\n# A hill\n\n0 #mast\n#\n# the crest\n50#N/A\n-9998.99\n0\n\n# the end\n\n"
    expect run_command("{arguments} -o noted", input: noted) == CommandResult {}
    expect run_command("{arguments} -o bare", input: "0\n50\n-9998.99\n0\n") == CommandResult {}
    expect read_file_bytes("noted") is some(picture) and read_file_bytes("bare") == picture
  })
}

test "bad input is refused, and nothing is saved" with scenarios {
  with_tool(() => {
    write_file("bad", "1\ntall\n")
    expect run_command("bad -t 1 -f 1 -o p") == refusal("line 2: expected one height in metres")
    expect run_command("- -t 1 -f 1 -o p", input: "1\n\n-32768\n")
      == refusal("line 3: a height must be from -10000 to 10000 metres")
    expect run_command("- -t 1 -f 1 -o p") == refusal("a profile needs at least two heights")
    expect run_command("x -t 1 -f 1 -o p") == refusal("\"x\": no such file or folder")
    expect run_command("ridge -t 1 -f 1 --top 0 -o p")
      == refusal("--top must be above the lowest ground")
    expect read_file("p") is none
  })
}

test "a bad height is refused even if it's beyond the last receiver" with scenarios {
  with_tool(() => {
    expect run_command("- -s 1000 -t 10 -f 900 --at 1000:2", input: "0\n50\n-32768\n0\n")
      == refusal("line 3: a height must be from -10000 to 10000 metres")
  })
}

fn missing_height(line: Int, reason: Str) -> CommandResult {
  refusal("line {line}: a height seems to be missing, {reason}")
}

const comment_reason = "or else a comment needs a space after its #"
const blank_reason = "since the line is blank"
const no_data_reason = "since -9999 marks a gap in the data"

test "a missing height is refused, and nothing is drawn" with scenarios {
  (input, line, reason) = each(
    ("0\n#N/A\n50\n0\n", 2, comment_reason),
    ("# from the survey\n\n  #VALUE!\n0\n50\n0\n", 3, comment_reason),
    ("\u{feff}#N/A\r\n50\r\n0\r\n", 1, comment_reason),
    ("0\n50\n\n0\n", 3, blank_reason),
    ("\r\n0\r\n50\r\n \t\r\n\r\n# the far side\r\n0\r\n", 4, blank_reason),
    ("0\n50\n0\n-9999.0 # void\n", 4, no_data_reason),
  )
  with_tool(() => {
    arguments = "- -s 100 -t 10 -f 900 --width 2 --height 1 {each("", "-o p")}"
    expect run_command(arguments, input: input) == missing_height(line, reason)
    expect read_file("p") is none
  })
}

// The input is left open, so a command that held on to it until its end would never answer.
test "a bad line is refused as soon as it's read" (heights: List<terrain.Height>) with scenarios {
  (line, problem) = each(
    ("431000 5620000 87.5", "expected one height in metres"),
    ("-32768", "a height must be from -10000 to 10000 metres"),
    ("#N/A", "a height seems to be missing, {comment_reason}"),
    ("-9999", "a height seems to be missing, {no_data_reason}"),
  )
  sound = heights.filter(height => height != -999_900)
  with_tool(() => {
    command = start_command("- -t 1 -f 1 -o p")
    for height in sound { command.type_text("{geometry.metres(height)}\n") }
    command.type_text("{line}\n")
    expect command.wait_for_exit(1s) == 2
    expect command.stderr() == "shadow: line {sound.size + 1}: {problem}\n"
  })
}

// The options.

test "an option that's out of range is refused by name" with scenarios {
  (arguments, option) = each(
    ("-t -1 -f 1", "--tx-height"),
    ("-t 1 -f 0", "--frequency"),
    ("-t 1 -f nan", "--frequency"),
    ("-t 1", "--frequency"),
    ("-t 1 -f 1 -s 0", "--spacing"),
    ("-t 1 -f 1 -s 2.5", "--spacing"),
    ("-t 1 -f 1 -d -1", "--depth"),
    ("-t 1 -f 1 --top 1e9", "--top"),
    ("-t 1 -f 1 --width 0", "--width"),
    ("-t 10000.01 -f 1", "--tx-height"),
    ("-t 1 -f 0.0029", "--frequency"),
    ("-t 1 -f 3000000.1", "--frequency"),
    ("-t 1 -f 1 -s 1000001", "--spacing"),
    ("-t 1 -f 1 -d 101", "--depth"),
    ("-t 1 -f 1 --top 30000.01", "--top"),
    ("-t 1 -f 1 --height 16385", "--height"),
    ("-t 1 -f 1 --power 100.001", "--power"),
    ("-t 1 -f 1 --power -100.01 --at 1:1", "--power"),
    ("-t 1 -f 1 --power nan", "--power"),
    ("-t 1 -f 1 --need 200.001", "--need"),
    ("-t 1 -f 1 --need -200.01 --at 1:1", "--need"),
    ("-t 1 -f 1 --need loud", "--need"),
    ("-t 1 -f 1 --k-factor 0.09 --at 1:1", "--k-factor"),
    ("-t 1 -f 1 -k 0.099", "--k-factor"),
    ("-t 1 -f 1 -k 100.001", "--k-factor"),
    ("-t 1 -f 1 -k -1", "--k-factor"),
    ("-t 1 -f 1 -k nan", "--k-factor"),
    ("-t 1 -f 1 -k 4/3", "--k-factor"),
    ("-t 1 -f 1 -k ''", "--k-factor"),
  )
  with_tool(() => {
    result = run_command("ridge {arguments}")
    expect result.exit_code == 2 and result.stdout == ""
    expect result.stderr.lines()[0].contains(option)
  })
}

test "a receiver that's malformed or out of range is refused by name" with scenarios {
  receiver = each(
    "6001:2",
    "0:2",
    "-1:2",
    "1.5:2",
    "99999999999999999999:2",
    "1:-0.001",
    "1:10000.001",
    "1:nan",
    "1:inf",
    "1",
    "1:",
    ":2",
    "1:2:3",
    "''",
  )
  with_tool(() => {
    result = run_command(
      "- -s 1000 -t 20 -f 900 --at 3000:2 --at {receiver} -o out.ppm",
      input: two_ridges,
    )
    expect result.exit_code == 2 and result.stdout == "" and result.stderr.contains("--at")
    expect read_file("out.ppm") is none
  })
}

test "a profile that would be lowered too far is refused, wherever the receivers are"
    with scenarios {
  options = each("--at 1000:10 -o out.ppm", "--at 1000:10 -d 0", "-o out.ppm", "")
  with_tool(() => {
    expect run_command("- -s 178500 -t 10 -f 150 -k 1 {options}", input: "0\n0\n0\n")
      == refusal("--k-factor would lower the last sample by more than 10000 m")
    expect read_file("out.ppm") is none
  })
}

test "there's no report if the top is refused or the picture can't be saved" with scenarios {
  with_tool(() => {
    expect run_command("ridge -t 1 -f 1 --at 4:1 --top 0")
      == refusal("--top must be above the lowest ground")
    result = run_command("ridge -t 1 -f 1 --at 4:1 --width 2 --height 1 -o missing/p")
    expect result.exit_code == 3 and result.stdout == ""
  })
}

// Several faults at once.

// Each run has the fault that's named, and the one that would be named next.
test "refusals come in the order of the steps" with scenarios {
  (arguments, input, message) = each(
    ("bad --out bad", "", "the picture would overwrite the profile"),
    ("- -s 178500 -k 1", "0\n0\n0\ntall\n", "line 4: expected one height in metres"),
    (
      "- -s 178500 -k 1 --at 357001:1",
      survey,
      "--k-factor would lower the last sample by more than 10000 m",
    ),
    ("- --at 3:1 --top 0", survey, "--at must be within the profile's 2 m"),
  )
  with_tool(() => {
    write_file("bad", "0\ntall\n")
    expect run_command("{arguments} -t 1 -f 1", input: input) == refusal(message)
  })
}

test "any other refusal is named first" with scenarios {
  (arguments, input, message) = each(
    ("", "0\ntall\n", "line 2: expected one height in metres"),
    ("--at 3:1", survey, "--at must be within the profile's 2 m"),
    ("--top 0", survey, "--top must be above the lowest ground"),
  )
  with_tool(() => {
    expect run_command("- -t 1 -f 1 {arguments} --out ridge", input: input) == refusal(message)
    expect read_file("ridge") == ridge
  })
}

test "a bad top is named before a file that isn't a picture" with scenarios {
  with_tool(() => {
    write_file("notes.txt", "not a picture\n")
    expect run_command("- {survey_link} --top 20 --out notes.txt", input: "20\n50\n30\n")
      == refusal("--top must be above the lowest ground")
    expect read_file("notes.txt") == "not a picture\n"
  })
}
