// Where the picture and the report may go.
//
// This is a part of main, and not a module, since only main may use files.
part of main

// A standard stream may be redirected to a file, which these names then lead to.
fn source_name(profile: Path?) -> Path { profile else "/dev/stdin" }
fn destination_name(out: Path?) -> Path { out else "/dev/stdout" }

fn stat_source(profile: Path?) -> io.Stat? {
  io.stat(source_name(profile)) catch e { fail Failure.refused("{e}") }
}

fn stat_destination(out: Path?, what: Str) -> io.Stat? {
  io.stat(destination_name(out)) catch e { fail write_failure(what, e) }
}

// A terminal or a socket may be both, and holds nothing to lose.
fn would_overwrite(source: io.Stat?, destination: io.Stat?) -> Bool {
  (source, destination) is (some(profile), some(output))
    and profile.kind is :file
    and profile.is_same_file(output)
}

// The two would be mixed even in a pipe or on a terminal, but /dev/null can take both.
fn would_mix(saved: io.Stat?, printed: io.Stat?) -> Bool {
  (saved, printed) is (some(picture), some(output))
    and picture.is_same_file(output)
    and (picture.kind is not :char_device or Terminal.is_terminal(:output))
}

fn check_picture_destination(profile: Path?, out: Path?) {
  claim if succeeds and out is none { Terminal.is_terminal(:output) returned false }

  if out is none and Terminal.is_terminal(:output) {
    fail Failure.refused("a picture can't be shown here, so name a file with --out")
  }

  if would_overwrite(stat_source(profile), stat_destination(out, "picture")) {
    fail Failure.refused("the picture would overwrite the profile")
  }
}

fn check_report_destination(profile: Path?, out: Path?) {
  source = stat_source(profile)
  printed = stat_destination(none, "report")
  if would_overwrite(source, printed) {
    fail Failure.refused("the report would overwrite the profile")
  }

  if out is not none and would_mix(stat_destination(out, "picture"), printed) {
    fail Failure.refused("the report would go to the picture's file")
  }
}

// Any other file may be someone's survey, even if it isn't known to be the profile's.
fn check_out_is_empty_or_picture(out: Path?) {
  path = out else return
  is_saved_over = is_file_to_replace(path) catch e { fail write_failure("picture", e) }
  if not is_saved_over { return }

  var start: [u8; 2] = [0; 2]
  size = io.open(path).read_at(0, edit start) catch e {
    fail Failure.refused("--out names a file that can't be read: {e}")
  }

  if start[..size] is not [] | ['P', '6'] {
    fail Failure.refused("--out names a file that isn't a picture, so it's been left as it was")
  }
}

// A link to standard output, such as /dev/stdout, is printed to even if it leads to a regular file.
fn is_file_to_replace(path: Path) -> Bool {
  file = io.stat(path) else return false
  if file.kind is not :file { return false }
  is_link = io.stat_no_follow(path) is some(entry) and entry.kind is :link
  not (is_link and io.stat(destination_name(none)) is some(printed) and file.is_same_file(printed))
}

// The rest of this file has the terms of `run`'s claims. Each is about what the system has said so
// far, and calls none of the checks above.

// Standard output takes the picture only if it isn't a terminal, and there's no report.
spec fn is_free_for_picture(options: Options, out: Path?) -> Bool {
  if out is none {
    options.at.size == 0 and Terminal.is_terminal(:output) returned false
  }
}

// The picture doesn't go to the file that the profile came from, even by a standard stream.
spec fn picture_spares_profile(options: Options, out: Path?) -> Bool {
  any io.stat(name) returned output {
    identical(name, destination_name(out)) and is_apart_from_profile(options, output)
  }
}

// Nor does the report, which doesn't go to the picture's file either.
spec fn report_spares_profile_and_picture(options: Options) -> Bool {
  any io.stat(name) returned output {
    identical(name, destination_name(none))
      and is_apart_from_profile(options, output)
      and is_apart_from_picture(options, output)
  }
}

spec fn is_apart_from_profile(options: Options, output: io.Stat?) -> Bool {
  any io.stat(name) returned input {
    identical(name, source_name(options.profile.path()))
      and if (input, output) is (some(profile), some(written)) and profile.kind is :file {
        not are_one_file(profile, written)
      }
  }
}

spec fn is_apart_from_picture(options: Options, output: io.Stat?) -> Bool {
  if options.out is some(out) {
    any io.stat(name) returned saved {
      identical(name, out.path())
        and if (saved, output) is (some(picture), some(written))
            and picture.kind is not :char_device {
              not are_one_file(picture, written)
            }
    }
  }
}

spec fn are_one_file(a: io.Stat, b: io.Stat) -> Bool { (a.device, a.inode) == (b.device, b.inode) }

// What --out names holds nothing to lose, and that's been found out since the picture was ready.
spec fn is_safe_to_replace_now(out: Path?) -> Bool {
  Canvas.to_ppm returned _
    and after Canvas.to_ppm returned _ {
      if out is some(path) { has_nothing_to_lose(path) }
    }
}

// The system has said that there's no regular file at the path, or that it's a link to standard
// output, or else the file's first two bytes have been read, and are P6 or nothing.
spec fn has_nothing_to_lose(path: Path) -> Bool {
  any io.stat(name) returned found {
    identical(name, path)
      and if found is some(file) and file.kind is :file {
        is_link_to_standard_output(path, file) or is_empty_or_picture(path)
      }
  }
}

spec fn is_link_to_standard_output(path: Path, file: io.Stat) -> Bool {
  any io.stat_no_follow(name) returned some(entry) { identical(name, path) and entry.kind is :link }
    and any io.stat(name) returned some(printed) {
      identical(name, destination_name(none)) and are_one_file(printed, file)
    }
}

spec fn is_empty_or_picture(path: Path) -> Bool {
  any io.open(name) returned opened {
    identical(name, path) and any io.File.read_at(file, at, start) returned size {
      identical(file, opened)
        and at == 0
        and start.size == 2
        and (size == 0 or (size == 2 and start[0] == 'P' and start[1] == '6'))
    }
  }
}
