// The command: reads its options and the profile, and writes the picture and the report.
import cli
import io
import system
import ./canvas { Canvas, Side }
import ./chart
import ./deygout { Depth, Megahertz, Site }
import ./geometry { centimetres }
import ./link { Budget, Receiver, hundredths }
import ./report
import ./section { View }
import ./terrain { KFactor, Profile, Spacing }

type MastMetres = F64 where 0.0 <= it <= 10_000.0, "must be from 0 to 10000"
type TopMetres = F64 where -10_000.0 <= it <= 30_000.0, "must be from -10000 to 30000"
type PowerDbw = F64 where -100.0 <= it <= 100.0, "must be from -100 to 100"
type NeedField = F64 where -200.0 <= it <= 200.0, "must be from -200 to 200"
type KMultiple = F64 where 0.1 <= it <= 100.0, "must be from 0.1 to 100"

// Draws the field strength behind ridges as a PPM picture, by Deygout's method.
// With --at, it prints a link report, and draws only if --out is given.
// PROFILE has one height in metres on each line, starting under the transmitter.
data Options {
  profile: cli.FileOrDash,
  tx_height: MastMetres,  // the antenna's height above the ground
  frequency: Megahertz,   // the transmitter's frequency
  spacing: Spacing = 1,   // whole metres from one height to the next
  depth: Depth = 2,       // levels of edges: 1 is the main edge alone, and 2 adds one on each side
  k_factor: KMultiple?,   // allow for the earth's curve: 1.33 in ordinary weather, and 0.67 in bad
  top: TopMetres?,        // the height above sea level of the picture's top
  width: Side = 1200,     // the picture's width
  height: Side = 600,     // the picture's height
  out: cli.File?,         // where to save the picture, in place of standard output
  at: List<Receiver>,     // a receiver, in metres from the transmitter and above the ground
  power: PowerDbw = 0.0,  // the transmitter's EIRP
  need: NeedField?,       // the least usable field, in dBµV/m
}

Options is cli.Cli {
  profile as "PROFILE",
  tx_height as "-t --tx-height METRES",
  frequency as "-f --frequency MHZ",
  spacing as "-s --spacing METRES",
  depth as "-d --depth N",
  k_factor as "-k --k-factor K",
  top as "--top METRES",
  width as "--width PIXELS",
  height as "--height PIXELS",
  out as "-o --out FILE",
  at as "--at DISTANCE:HEIGHT",
  power as "--power DBW",
  need as "--need FIELD"
}

fn Options.budget(self) -> Budget {
  Budget { power: hundredths(@power), need: @need.map(need => link.Need(hundredths(need))) }
}

fn Options.has_report(self) -> Bool { not @at.is_empty() }
fn Options.has_picture(self) -> Bool { @at.is_empty() or @out is not none }

// Each case holds the message for the user.
type Failure = refused(Text) | write_failed(Text)

fn write_failure(what: Str, error: io.Error) -> Failure {
  :write_failed("couldn't write the {what}: {error}")
}

// A standard stream may be redirected to a file, which these names then lead to.
fn source_name(profile: Path?) -> Path { profile else "/dev/stdin" }
fn destination_name(out: Path?) -> Path { out else "/dev/stdout" }

fn check_destination(profile: Path?, out: Path?) {
  claim if succeeds and out is none { Terminal.is_terminal(:output) returned false }

  if out is none and Terminal.is_terminal(:output) {
    fail Failure.refused("a picture can't be shown here, so name a file with --out")
  }

  _ = check_profile_is_kept(profile, out, "picture")
}

// Returns what the system knows of the destination.
fn check_profile_is_kept(profile: Path?, out: Path?, what: Str) -> io.Stat? {
  input = io.stat(source_name(profile)) catch e { fail Failure.refused("{e}") }
  output = io.stat(destination_name(out)) catch e { fail write_failure(what, e) }

  // A terminal or a socket may be both, and holds nothing to lose.
  if (input, output) is (some(source), some(destination))
      and source.kind is :file
      and source.is_same_file(destination) {
    fail Failure.refused("the {what} would overwrite the profile")
  }

  output
}

fn check_report_destination(profile: Path?, out: Path?) {
  printed = check_profile_is_kept(profile, none, "report") else return
  path = out else return
  saved = (io.stat(path) catch e { fail write_failure("picture", e) }) else return

  // The two would be mixed even in a pipe or on a terminal, but /dev/null can take both.
  if saved.is_same_file(printed)
      and (saved.kind is not :char_device or Terminal.is_terminal(:output)) {
    fail Failure.refused("the report would go to the picture's file")
  }
}

// Any other file may be someone's survey, even if it isn't known to be the profile's.
fn check_out_is_empty_or_picture(out: Path?) {
  path = out else return
  is_saved_over = is_file_to_replace(path) catch e { fail write_failure("picture", e) }
  if not is_saved_over { return }

  var start: [u8; 2] = [0; 2]
  size = io.open(path).read_at(0, edit start) catch e {
    fail Failure.refused("--out names a file that can't be read: {e}")
  }

  if start[..size] is not [] | ['P', '6'] {
    fail Failure.refused("--out names a file that isn't a picture, so it's been left as it was")
  }
}

// A link to standard output, such as /dev/stdout, is printed to even if it leads to a regular file.
fn is_file_to_replace(path: Path) -> Bool {
  file = io.stat(path) else return false
  if file.kind is not :file { return false }
  is_link = io.stat_no_follow(path) is some(entry) and entry.kind is :link
  not (is_link and io.stat(destination_name(none)) is some(printed) and file.is_same_file(printed))
}

fn read_profile(path: Path?, spacing: Spacing) -> Profile {
  heights = {
    var parser = terrain.Parser.new()
    io.reader_or_stdin(path).each_line(line => parser.add(line))
    parser.finish()
  } catch e {
    fail Failure.refused(match e {
      terrain.ProfileError(problem) => problem.message()
      io.Error(error) => "{error}"
    })
  }

  Profile(heights, spacing)
}

fn allow_for_curve(take flat: Profile, k_factor: KMultiple?) -> Profile {
  claim if succeeds {
    result.heights == flat.heights and result.spacing == flat.spacing
  }

  k = k_factor else return flat
  flat.curved(KFactor(hundredths(k)))
    else fail Failure.refused("--k-factor would lower the last sample by more than 10000 m")
}

fn option_in_centimetres(metres: F64) -> Int {
  centimetres(metres) else panic("an option's range is checked when it's read")
}

data Outputs { picture: Canvas?, report: Text? }

fn outputs(options: Options, take profile: Profile) -> Outputs {
  claim if succeeds {
    (result.picture is not none) == options.has_picture()
      and (result.report is not none) == options.has_report()
  }

  // The method gets the depth and the rest just as they were asked for.
  claim before chart.draw(drawn, _, width, height, budget, receivers) {
    drawn.depth == options.depth
      and drawn.frequency == options.frequency
      and drawn.profile == profile
      and (width, height) == (options.width, options.height)
      and budget == options.budget()
      and receivers == options.at
  }

  claim before report.text(reported, budget, receivers) {
    reported.depth == options.depth
      and reported.frequency == options.frequency
      and reported.profile == profile
      and budget == options.budget()
      and receivers == options.at
  }

  if not options.at.all(receiver => receiver.is_on(profile)) {
    fail Failure.refused("--at must be within the profile's {profile.length_in_metres()} m")
  }

  site = Site(profile, option_in_centimetres(options.tx_height), options.frequency, options.depth)
  view = View.of(site, options.top.map(top => geometry.Y(option_in_centimetres(top))))
    else fail Failure.refused("--top must be above the lowest ground")

  // This is the last refusal, so nobody waits for a picture that couldn't be saved.
  check_out_is_empty_or_picture(options.out?.path())

  var made = Outputs { picture: none, report: none }
  if options.has_report() {
    made.report = report.text(site, options.budget(), options.at)
  }

  if options.has_picture() {
    made.picture =
      chart.draw(site, view, options.width, options.height, options.budget(), options.at)
  }

  made
}

// The system has said that there's no regular file at the path, or that it's a link to standard
// output, or else the file's first two bytes have been read, and are P6 or nothing.
spec fn has_nothing_to_lose(path: Path) -> Bool {
  any io.stat(name) returned found {
    identical(name, path)
      and if found is some(file) and file.kind is :file {
        is_link_to_standard_output(path, file) or is_empty_or_picture(path)
      }
  }
}

spec fn is_link_to_standard_output(path: Path, file: io.Stat) -> Bool {
  any io.stat_no_follow(name) returned some(entry) { identical(name, path) and entry.kind is :link }
    and any io.stat(name) returned some(printed) {
      identical(name, destination_name(none))
        and (printed.device, printed.inode) == (file.device, file.inode)
    }
}

spec fn is_empty_or_picture(path: Path) -> Bool {
  any io.open(name) returned opened {
    identical(name, path) and any io.File.read_at(file, at, start) returned size {
      identical(file, opened)
        and at == 0
        and start.size == 2
        and (size == 0 or (size == 2 and start[0] == 'P' and start[1] == '6'))
    }
  }
}

fn run(options: Options) {
  // The earth is flat unless K is given, and then it has that K.
  claim before outputs(_, profile) {
    match options.k_factor {
      some(k) => profile.k_factor is some(used) and used == hundredths(k)
      none => profile.k_factor is none
    }
  }

  // What --out names holds nothing to lose, and that's found out after the picture is ready.
  claim before io.save_or_print(out, _) {
    Canvas.to_ppm returned _
      and after Canvas.to_ppm returned _ {
        if out is some(path) { has_nothing_to_lose(path) }
      }
  }

  claim before io.save_or_print(_, _) { check_destination returned _ }
  claim before io.save_or_print(out, _) {
    if out is none { Terminal.is_terminal(:output) returned false }
  }

  // The picture never goes to the file that the profile came from, even by a standard stream.
  claim before io.save_or_print(out, _) {
    any io.stat(from) returned input {
      any io.stat(to) returned output {
        identical(from, source_name(options.profile.path()))
          and identical(to, destination_name(out))
          and if (input, output) is (some(profile), some(picture)) and profile.kind is :file {
            (profile.device, profile.inode) != (picture.device, picture.inode)
          }
      }
    }
  }

  // Nor does the report, which has standard output to itself.
  claim before io.save_or_print(out, _) { options.at.size == 0 or out is not none }
  claim before io.write_stdout(_) {
    any io.stat(to) returned output {
      identical(to, destination_name(none))
        and any io.stat(from) returned input {
          identical(from, source_name(options.profile.path()))
            and if (input, output) is (some(profile), some(printed)) and profile.kind is :file {
              (profile.device, profile.inode) != (printed.device, printed.inode)
            }
        }
        and if options.out is some(out) {
          any io.stat(name) returned saved {
            identical(name, out.path())
              and if (saved, output) is (some(picture), some(printed))
                  and picture.kind is not :char_device {
                    (picture.device, picture.inode) != (printed.device, printed.inode)
                  }
          }
        }
    }
  }

  if options.has_picture() {
    check_destination(options.profile.path(), options.out?.path())
  }

  if options.has_report() {
    check_report_destination(options.profile.path(), options.out?.path())
  }

  flat = read_profile(options.profile.path(), options.spacing)
  made = outputs(options, allow_for_curve(flat, options.k_factor))

  // The picture goes first, so that it's saved even if the report's reader stops early.
  if made.picture is some(picture) {
    ppm = picture.to_ppm()
    check_out_is_empty_or_picture(options.out?.path())  // It may have changed meanwhile.
    io.save_or_print(options.out?.path(), add => add(ppm)) catch e {
      fail write_failure("picture", e)
    }
  }

  if made.report is some(text) {
    io.write_stdout(text) catch e { fail write_failure("report", e) }
  }
}

fn report_error(exit_code: u8, message: Str) -> u8 {
  io.report(exit_code, "shadow: {system.unquoted_line(message)}")
}

fn main() -> u8 {
  // No file is changed but by the save that `run`'s claims are about.
  claim never uses files except [files.read, io.save_or_print]
  claim never uses io.save_or_print except [run]

  options = cli.read<Options>("shadow") catch e { return cli.report(e) }
  run(options) catch failure {
    return match failure {
      :refused(message) => report_error(2, message)
      :write_failed(message) => report_error(3, message)
    }
  }

  0
}
