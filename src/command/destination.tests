// Where the picture and the report may go. test/run.sh tries redirections and real devices.
import file_details
import server/scenarios {
  CommandResult, main_host, read_file, read_file_bytes, run_command, start_command, write_file,
}
import ../main { refusal, ridge, survey, survey_link, survey_report, with_tool }

// Terminals and pipes.

test "the picture doesn't go to a terminal, but can be saved from one" with scenarios {
  with_tool(() => {
    expect run_command("ridge -t 1 -f 1 --width 2 --height 1", has_terminal: true)
      == refusal("a picture can't be shown here, so name a file with --out")

    expect run_command("ridge -t 1 -f 1 --width 2 --height 1 -o p", has_terminal: true)
      == CommandResult {}
    expect read_file_bytes("p")?.size == "P6\n2 1\n255\n".size + 6
  })
}

test "the picture can be piped from a terminal" with scenarios {
  with_tool(() => {
    arguments = "ridge -t 1 -f 1 --width 2 --height 1"
    piped = start_command(arguments, has_piped_output: true, has_terminal: true)
    expect piped.wait_for_exit(1s) == 0
    expect run_command("{arguments} -o p") == CommandResult {}
    expect read_file_bytes("p") == piped.stdout_bytes()
    expect piped.terminal_output() == ""
  })
}

test "the report goes to a terminal too, and --out adds the picture" with scenarios {
  with_tool(() => {
    arguments = "ridge -t 20 -f 900 -s 500 --width 16 --height 6"
    piped = run_command("{arguments} --at 2000:1")
    expect piped.stdout.starts_with("receiver at 2000 m, 1.00 m up\n")
    shown = run_command("{arguments} --at 2000:1", has_terminal: true)
    expect shown.exit_code == 0 and shown.stdout.lines() == piped.stdout.lines()
    expect run_command("{arguments} --at 2000:1 -o both") == piped
    expect run_command("{arguments} -o alone") == CommandResult {}
    expect read_file_bytes("both") is some(picture) and read_file_bytes("alone") == picture
  })
}

// The profile's own file.

test "the profile is never overwritten" with scenarios {
  with_tool(() => {
    expect run_command("ridge -t 1 -f 1 -o ./ridge")
      == refusal("the picture would overwrite the profile")
    expect read_file("ridge") == ridge
  })
}

test "the picture isn't saved over the profile under another spelling" with scenarios {
  with_tool(() => {
    write_file("hills.txt", survey)
    expect run_command("hills.txt -s 1000 -t 10 -f 900 --out ./hills.txt")
      == refusal("the picture would overwrite the profile")
    expect read_file("hills.txt") == survey
  })
}

// What --out may replace.

const not_a_picture = "--out names a file that isn't a picture, so it's been left as it was"

test "a survey that's piped in isn't replaced by its picture" with scenarios {
  with_tool(() => {
    write_file("hills.txt", survey)
    expect run_command("- {survey_link} --out hills.txt", input: survey) == refusal(not_a_picture)
    expect read_file("hills.txt") == survey
    expect run_command("hills.txt {survey_link}") == CommandResult { stdout: survey_report }
  })
}

test "an old picture or an empty file is replaced" with scenarios {
  (before, options, stdout) =
    each(("P6\n1 1\n255\nabc", survey_link, survey_report), ("", "-s 1000 -t 10 -f 900", ""))
  with_tool(() => {
    write_file("old", before)
    arguments = "- {options} --width 16 --height 6"
    expect run_command("{arguments} --out old", input: survey) == CommandResult { stdout }
    expect run_command("{arguments} --out new", input: survey) == CommandResult { stdout }
    expect read_file_bytes("new") is some(picture) and read_file_bytes("old") == picture
  })
}

fn set_mode(path: Path, mode: Int) {
  main_host().edit_disk(disk => with Fs, Disk, FileInfo, FileControl = edit disk {
    file_details.chmod(path, mode) catch e { panic("{e}") }
  })
}

fn make_link(target: Path, at: Path) {
  main_host().edit_disk(disk => with Fs, Disk, FileInfo, FileControl = edit disk {
    file_details.make_symlink(target, at) catch e { panic("{e}") }
  })
}

test "a file that can't be read is kept, whatever it holds" with scenarios {
  before = each(survey, "P6\n1 1\n255\nabc", "")
  with_tool(() => {
    write_file("out", before)
    set_mode("out", 0o200)
    expect run_command("- {survey_link} --out out", input: survey)
      == refusal("--out names a file that can't be read: \"out\": access is denied")
    set_mode("out", 0o600)
    expect read_file("out") == before
  })
}

// The command waits for its profile, so the file can come after the run has begun.
test "whatever --out leads to is kept, unless it's empty or begins with P6" (rest: List<u8>)
    with scenarios {
  before = concat([each("", "P", "P6", "P3", "p6", " P6"), rest])
  (is_link, comes_late) = (each(false, true), each(false, true))
  with_tool(() => {
    name = if is_link { "kept" } else { "out" }
    if not comes_late { write_file(name, before) }
    if is_link { make_link("kept", "out") }
    command = start_command("- {survey_link} --width 1 --height 1 --out out")
    expect command.wait_for_exit(1s) is none
    if comes_late { write_file(name, before) }
    command.type_text(survey)
    command.close_input()
    exit_code = command.wait_for_exit(1s)
    after = read_file_bytes(name) else panic("the file is gone")
    if before.is_empty() or before.starts_with("P6") {
      expect exit_code == 0 and command.stdout() == survey_report
      expect after.starts_with("P6\n1 1\n255\n") and after.size == 14
    } else {
      expect after == before
      expect exit_code == 2 and command.stdout() == ""
      expect command.stderr() == "shadow: {not_a_picture}\n"
    }
  })
}

// A save that fails.

test "a picture that can't be saved is reported" with scenarios {
  with_tool(() => {
    result = run_command("ridge -t 1 -f 1 --width 2 --height 1 -o missing/p")
    expect result.exit_code == 3 and result.stdout == ""
    expect result.stderr.starts_with("shadow: couldn't write the picture: ")
  })
}

test "there's no report if the picture's folder is missing" with scenarios {
  with_tool(() => {
    result = run_command("- {survey_link} --out missing/out.ppm", input: survey)
    expect result.exit_code == 3 and result.stdout == ""
    expect result.stderr.starts_with("shadow: couldn't write the picture: ")
    expect read_file("missing/out.ppm") is none
  })
}
