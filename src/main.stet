// The command: reads its options and the profile, and writes the picture and the report.
part destination

import cli
import io
import system
import ./canvas { Canvas, Side }
import ./chart
import ./deygout { Depth, Megahertz, Site }
import ./geometry
import ./hundredths
import ./link { Budget, Receiver }
import ./parser { Parser, ProfileError }
import ./report
import ./section { View }
import ./terrain { KHundredths, Profile, Spacing }

type MastMetres = F64 where 0.0 <= it <= 10_000.0, "must be from 0 to 10000"
type TopMetres = F64 where -10_000.0 <= it <= 30_000.0, "must be from -10000 to 30000"
type PowerDbw = F64 where -100.0 <= it <= 100.0, "must be from -100 to 100"
type NeedField = F64 where -200.0 <= it <= 200.0, "must be from -200 to 200"
type KMultiple = F64 where 0.1 <= it <= 100.0, "must be from 0.1 to 100"

// Draws the field strength behind ridges as a PPM picture, by Deygout's method.
// With --at, it prints a link report, and draws only if --out is given.
// PROFILE has one height in metres on each line, starting under the transmitter.
data Options {
  profile: cli.FileOrDash,
  tx_height: MastMetres,  // the antenna's height above the ground
  frequency: Megahertz,   // the transmitter's frequency
  spacing: Spacing = 1,   // whole metres from one height to the next
  depth: Depth = 2,       // levels of edges: 1 is the main edge alone, and 2 adds one on each side
  k_factor: KMultiple?,   // allow for the earth's curve: 1.33 in ordinary weather, and 0.67 in bad
  top: TopMetres?,        // the height above sea level of the picture's top
  width: Side = 1200,     // the picture's width
  height: Side = 600,     // the picture's height
  out: cli.File?,         // where to save the picture, in place of standard output
  at: List<Receiver>,     // a receiver, in metres from the transmitter and above the ground
  power: PowerDbw = 0.0,  // the transmitter's EIRP
  need: NeedField?,       // the least usable field, in dBµV/m
}

Options is cli.Cli {
  profile as "PROFILE",
  tx_height as "-t --tx-height METRES",
  frequency as "-f --frequency MHZ",
  spacing as "-s --spacing METRES",
  depth as "-d --depth N",
  k_factor as "-k --k-factor K",
  top as "--top METRES",
  width as "--width PIXELS",
  height as "--height PIXELS",
  out as "-o --out FILE",
  at as "--at DISTANCE:HEIGHT",
  power as "--power DBW",
  need as "--need FIELD"
}

fn Options.budget(self) -> Budget {
  Budget { power: hundredths.of(@power), need: @need.map(need => link.Need(hundredths.of(need))) }
}

fn Options.has_report(self) -> Bool { not @at.is_empty() }
fn Options.has_picture(self) -> Bool { @at.is_empty() or @out is not none }

// Each case holds the message for the user.
type Failure = refused(Text) | write_failed(Text)

fn write_failure(what: Str, error: io.Error) -> Failure {
  :write_failed("couldn't write the {what}: {error}")
}

fn read_profile(path: Path?, spacing: Spacing) -> Profile {
  heights = {
    var parser = Parser.new()
    io.reader_or_stdin(path).each_line(line => parser.add(line))
    parser.finish()
  } catch e {
    fail Failure.refused(match e {
      ProfileError(problem) => problem.message()
      io.Error(error) => "{error}"
    })
  }

  Profile(heights, spacing)
}

fn allow_for_curve(take flat: Profile, k_factor: KMultiple?) -> Profile {
  claim if succeeds {
    result.heights == flat.heights and result.spacing == flat.spacing
  }

  k = k_factor else return flat
  flat.curved(KHundredths(hundredths.of(k)))
    else fail Failure.refused("--k-factor would lower the last sample by more than 10000 m")
}

fn check_receivers(receivers: [Receiver], profile: Profile) {
  if not receivers.all(receiver => receiver.is_on(profile)) {
    fail Failure.refused("--at must be within the profile's {profile.length_in_metres()} m")
  }
}

fn choose_view(site: Site, top: TopMetres?) -> View {
  View.of(site, top.map(metres => geometry.Y(hundredths.of(metres))))
    else fail Failure.refused("--top must be above the lowest ground")
}

data Outputs { picture: Canvas?, report: Text? }

// This is the slow step. It only computes, and refuses nothing.
fn outputs(options: Options, site: Site, view: View) -> Outputs uses nothing {
  claim (result.picture is not none) == options.has_picture()
  claim (result.report is not none) == options.has_report()

  claim before chart.draw(drawn, _, width, height, budget, receivers) {
    identical(drawn, site)
      and (width, height) == (options.width, options.height)
      and budget == options.budget()
      and receivers == options.at
  }

  claim before report.text(reported, budget, receivers) {
    identical(reported, site) and budget == options.budget() and receivers == options.at
  }

  var made = Outputs { picture: none, report: none }
  if options.has_report() {
    made.report = report.text(site, options.budget(), options.at)
  }

  if options.has_picture() {
    made.picture =
      chart.draw(site, view, options.width, options.height, options.budget(), options.at)
  }

  made
}

fn save_picture(picture: Canvas, out: Path?) {
  ppm = picture.to_ppm()
  check_out_is_empty_or_picture(out)  // It may have changed while the picture was drawn.
  io.save_or_print(out, add => add(ppm)) catch e { fail write_failure("picture", e) }
}

fn print_report(text: Str) {
  io.write_stdout(text) catch e { fail write_failure("report", e) }
}

// The site has the ground that was read, and the depth and the frequency that were asked for. The
// earth is flat unless K is given, and then it has that K.
spec fn is_as_asked(site: Site, options: Options) -> Bool {
  any read_profile returned flat {
    site.profile.heights == flat.heights and site.profile.spacing == flat.spacing
  }
    and site.depth == options.depth
    and site.frequency == options.frequency
    and match options.k_factor {
      some(k) => site.profile.k_factor is some(used) and used == hundredths.of(k)
      none => site.profile.k_factor is none
    }
}

fn run(options: Options) {
  claim before outputs(_, site, _) { is_as_asked(site, options) }
  claim before io.save_or_print(out, _) { is_free_for_picture(options, out) }
  claim before io.save_or_print(out, _) { picture_spares_profile(options, out) }
  claim before io.save_or_print(out, _) { is_safe_to_replace_now(out) }
  claim before io.write_stdout(_) { report_spares_profile_and_picture(options) }

  // The steps that may refuse come first. Only one refusal is reported, so their order matters.
  (profile_path, out_path) = (options.profile.path(), options.out?.path())
  if options.has_picture() { check_picture_destination(profile_path, out_path) }
  if options.has_report() { check_report_destination(profile_path, out_path) }
  flat = read_profile(profile_path, options.spacing)
  profile = allow_for_curve(flat, options.k_factor)
  check_receivers(options.at, profile)
  site = Site(profile, hundredths.of(options.tx_height), options.frequency, options.depth)
  view = choose_view(site, options.top)
  check_out_is_empty_or_picture(out_path)  // Nobody should wait for a picture that can't be saved.

  // The picture goes first, so that it's saved even if the report's reader stops early.
  made = outputs(options, site, view)
  if made.picture is some(picture) { save_picture(picture, out_path) }
  if made.report is some(text) { print_report(text) }
}

fn report_error(exit_code: u8, message: Str) -> u8 {
  io.report(exit_code, "shadow: {system.unquoted_line(message)}")
}

fn main() -> u8 {
  // No file is changed but by the save that `run`'s claims are about.
  claim never uses files except [files.read, io.save_or_print]
  claim never uses io.save_or_print except [run]

  options = cli.read<Options>("shadow") catch e { return cli.report(e) }
  run(options) catch failure {
    return match failure {
      :refused(message) => report_error(2, message)
      :write_failed(message) => report_error(3, message)
    }
  }

  0
}
